// Trains that change platform, on the example's files with some lines added.
import ./desk { Desk }
import ./example

with Fs, Disk, FileInfo, FileControl = example.disk()

fn add(file: Str, lines: Str) { Fs.files["day/{file}.csv"].extend("{lines}\n") }

test "a bad platform report is skipped, with a warning that can be read at 80 columns" {
  unknown = "event: must be arrives, departs, cancelled, restored or platform"
  nameless = "event: platform needs a name after it, as in platform 3"
  (line, reason) = each(
    ("Alder Junction,platform 9,", "the timetable has no platform 9 at Alder Junction"),
    ("Fenby,platform 3,", "the timetable has no platform 3 at Fenby"),
    ("Alder Junction,platform 3,5", "minutes: must be blank for platform"),
    ("Alder Junction,platform,3", nameless),
    ("Alder Junction,platform ,", nameless),
    ("Alder Junction,track 3,", unknown),
    ("Alder Junction,platform3,", unknown),
    ("Alder Junction,cancelled 3,", unknown),
  )
  without = Desk.new().app.board
  add("delays", "17:30,RE 9,{line}")
  var desk = Desk.new((80, 24))
  expect desk.press().replace("\n", " ").contains("Skipped 1 line. delays.csv, line 7: {reason} ")
  expect desk.app.board.outlook == without.outlook
}

test "a platform can be reported at a train's last station" {
  add("delays", "17:30,RE 9,Southport,platform 1,")
  expect Desk.new().app.warnings().is_empty()
}

test "a platform report doesn't restore a train" {
  add("delays", "17:30,RE 9,Alder Junction,cancelled,\n17:31,RE 9,Alder Junction,platform 3,")
  var desk = Desk.new((220, 50))
  screen = desk.press()
  expect screen.starts_with("Alder Junction 141 STRANDED") and screen.contains("RE 9 is cancelled.")
}
