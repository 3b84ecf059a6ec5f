// A very late train, whose passengers could still have their connection held.
import ./clock
import ./desk { Desk }
import ./example
import ./samples

with Fs, Disk, FileInfo, FileControl = example.disk()

fn add(file: Str, lines: Str) { Fs.files["day/{file}.csv"].extend("{lines}\n") }

// No notice wraps at this size.
fn rehearse(time: Str) -> Desk {
  Desk.new((220, 50), now: clock.parse(time) else panic("that's no time"))
}

fn set_up(reports: Str = "16:55,F,A,departs,20") {
  calls = """
    F,A,1,,17:00,
    F,J,1,17:30,,
    C,J,2,,17:48,5
    C,B,1,18:10,,
    """
  Fs.files = samples.small_folder(calls, "40,A > F > J > C > B", reports)
}

const unless_held =
  "│Unless held: STRANDED 40 for B on F (J 17:50) miss C. There is no later service."

test "a train that leaves 20 minutes late still gets a hold for its connection" {
  set_up()
  var desk = rehearse(each("17:00", "17:45"))
  screen = desk.press()
  expect screen.contains("> Hold to 17:52 for F 0 0 40 0 advised") and screen.contains(unless_held)
  expect desk.press("h").contains("Nobody is missing a train.")
  expect desk.wait(1h).contains("Nobody is missing a train.")
}

test "so it does if there's a later service from the junction" {
  set_up()
  add("timetable", "E,J,2,,19:48,\nE,B,1,20:10,,")
  var desk = rehearse(each("17:00", "17:45"))
  expect desk.press().contains("> Hold to 17:52 for F 4,640 0 0 0 advised")
}

test "a hold that was chosen for them stays theirs" {
  set_up("17:00,F,J,arrives,20\n17:02,F,A,departs,20")
  var desk = rehearse("17:01")
  screen = desk.press("h+")
  expect screen.contains("C to B F (40) HOLD 17:52 hold 17:52") and not screen.contains("!")
  expect screen.contains("Nobody is missing a train.")
}

test "they lose the train if their connection couldn't wait that long" {
  set_up("16:55,F,A,departs,22")
  var desk = rehearse("17:00")
  screen = desk.press()
  expect screen.contains("No connection is threatened.")
  expect screen.contains("│STRANDED 40 for B starting at A (17:00): F is 22 minutes late.")
}

test "they lose it if another route beats riding on and missing the connection" {
  set_up()
  add("timetable", "D,A,1,,17:25,\nD,B,1,19:00,,")
  var desk = rehearse("17:00")
  screen = desk.press()
  expect screen.contains("No connection is threatened.")
  expect screen.contains("F is 20 minutes late. Please take D at 17:25")
}
