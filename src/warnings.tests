// What the board does when something is wrong with delays.csv.
import ./desk { Desk, add, go_live, rehearse }
import ./example

with Fs, Disk, FileInfo, FileControl = example.disk()

test "a bad report is skipped, with a warning that can be read at 80 columns" {
  unknown = "event: must be arrives, departs, cancelled, restored or platform"
  nameless = "event: platform needs a name after it, as in platform 3"
  (line, reason) = each(
    ("RE 7,Fenby,cancelled,5", "minutes: must be blank for cancelled"),
    ("RE 7,Fenby,restored,0", "minutes: must be blank for restored"),
    ("RE 7,Southport,cancelled,", "Southport is RE 7's last station"),
    ("RE 7,Southport,restored,", "Southport is RE 7's last station"),
    ("RE 7,Fenby,departs,", "minutes: is empty, but must be a whole number"),
    ("RE 7,Fenby,canceled,", unknown),
    ("RE 9,Alder Junction,platform 9,", "the timetable has no platform 9 at Alder Junction"),
    ("RE 9,Fenby,platform 3,", "the timetable has no platform 3 at Fenby"),
    ("RE 9,Alder Junction,platform 3,5", "minutes: must be blank for platform"),
    ("RE 9,Alder Junction,platform,3", nameless),
    ("RE 9,Alder Junction,platform ,", nameless),
    ("RE 9,Alder Junction,track 3,", unknown),
    ("RE 9,Alder Junction,platform3,", unknown),
    ("RE 9,Alder Junction,cancelled 3,", unknown),
  )
  without = Desk.new().app.board
  add("delays", "17:30,{line}")
  var desk = Desk.new((80, 24))
  expect desk.press().replace("\n", " ").contains("Skipped 1 line. delays.csv, line 7: {reason} ")
  expect desk.app.board.outlook == without.outlook
}

test "a very long bad line leaves room for the board" {
  add("delays", "17:36,{"Ghost ".repeat(500)},Stowe,departs,3")
  var desk = Desk.new((80, 24))
  expect desk.press().lines()[3].contains("Hold or go: 3 to decide")
}

test "trouble with the delays file is shown, and the reports so far are kept" {
  var desk = Desk.new()
  add("delays", "17:36,IC 999,Stowe,departs,3")
  Fs.files["day/delays.csv"].extend("17:36,IC 2")
  screen = desk.wait(1s)
  expect screen.contains("Skipped 1 line. delays.csv, line 7: there's no train called IC 999")
  expect screen.contains("Waiting for the last line")
  _ = Fs.files.swap_remove("day/delays.csv")
  expect desk.wait(1s).contains("can't read delays.csv") and desk.app.board.decisions.size == 3
}

test "a delays file that's been emptied isn't taken for good news without a warning" {
  var desk = Desk.new()
  Fs.files["day/delays.csv"] = concat([each("", "time,train,station,event,minutes\n")])
  expect desk.wait(1s).contains("delays.csv has 5 fewer reports than it had")
}

test "wherever the delays file is cut, there's a warning until it's put back" {
  var desk = Desk.new()
  whole = copy Fs.files["day/delays.csv"]
  for size in 0..whole.size {
    Fs.files["day/delays.csv"] = copy whole[..size]
    desk.app.read_delays()
    expect not desk.app.warnings().is_empty()
    Fs.files["day/delays.csv"] = whole
    desk.app.read_delays()
    expect desk.app.warnings().is_empty()
  }
}

test "a live board uses a report from the future, and warns while it's over five minutes ahead" {
  var desk = go_live("17:50")
  for screen in [desk.press(), desk.wait(59s)] {
    expect screen.contains("17 for Kelby on IC 206 (Alder Junction 18:41) miss RB 33.")
    expect screen.contains("delays.csv, line 6: its time is ahead of the clock")
  }

  expect not desk.wait(1s).contains("delays.csv")
}

test "the warning names the first such line in the file, and a rehearsal never gives it" {
  add(
    "delays",
    "\n19:00,RE 9,Fenby,arrives,1\n18:30,RE 9,Fenby,arrives,2\n19:30,RE 9,Fenby,arrives,3",
  )
  (time, line) = each(("17:50", 6), ("17:51", 8), ("18:54", 8), ("18:55", 10))
  var live = go_live(time)
  expect live.press().contains("delays.csv, line {line}: its time is ahead")
  expect rehearse(time).app.warnings().is_empty()
}
