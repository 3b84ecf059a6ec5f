// A very late train, whose passengers could still have their connection held.
import ./desk { add, rehearse }
import ./example
import ./samples

with Fs, Disk, FileInfo, FileControl = example.disk()

fn set_up(reports: Str = "16:55,F,A,departs,20") {
  calls = """
    F,A,1,,17:00,
    F,J,1,17:30,,
    C,J,2,,17:48,5
    C,B,1,18:10,,
    """
  Fs.files = samples.small_folder(calls, "40,A > F > J > C > B", reports)
}

const unless_held =
  "│Unless held: STRANDED 40 for B on F (J 17:50) miss C. There is no later service."

test "a train that leaves 20 minutes late still gets a hold for its connection" {
  set_up()
  var desk = rehearse(each("17:00", "17:45"))
  screen = desk.press()
  expect screen.contains("> Hold to 17:52 for F 0 0 40 0 advised") and screen.contains(unless_held)
  expect desk.press("h").contains("Nobody is missing a train.")
  expect desk.wait(1h).contains("Nobody is missing a train.")
}

test "so it does if there's a later service from the junction" {
  set_up()
  add("timetable", "E,J,2,,19:48,\nE,B,1,20:10,,")
  var desk = rehearse(each("17:00", "17:45"))
  expect desk.press().contains("> Hold to 17:52 for F 4,640 0 0 0 advised")
}

test "a hold that was chosen for them stays theirs" {
  set_up("17:00,F,J,arrives,20\n17:02,F,A,departs,20")
  var desk = rehearse("17:01")
  screen = desk.press("h+")
  expect screen.contains("C to B F (40) HOLD 17:52 hold 17:52") and not screen.contains("!")
  expect screen.contains("Nobody is missing a train.")
}

test "they lose the train if their connection couldn't wait that long" {
  set_up("16:55,F,A,departs,22")
  var desk = rehearse("17:00")
  screen = desk.press()
  expect screen.contains("No connection is threatened.")
  expect screen.contains("│STRANDED 40 for B starting at A (17:00): F is 22 minutes late.")
}

test "they lose it if another route beats riding on and missing the connection" {
  set_up()
  add("timetable", "D,A,1,,17:25,\nD,B,1,19:00,,")
  var desk = rehearse("17:00")
  screen = desk.press()
  expect screen.contains("No connection is threatened.")
  expect screen.contains("F is 20 minutes late. Please take D at 17:25")
}

test "a train that they couldn't walk to after the news is no such route" {
  (time, is_sent) = each(("17:13", true), ("17:14", false))
  set_up("16:55,F,A,departs,19\n{time},F,A,departs,20")
  add("timetable", "D,A,2,,17:15,\nD,B,1,19:00,,")
  var desk = rehearse("17:14")
  screen = desk.press()
  expect screen.contains("Please take D at 17:15") == is_sent
  expect screen.contains(unless_held) != is_sent
}

test "nor is one that other news brings up when there's no time left to walk to it" {
  (time, is_sent) = each(("17:13", true), ("17:14", false))
  set_up("16:55,F,A,departs,20\n16:55,D,A,cancelled,\n{time},D,A,restored,")
  add("timetable", "D,A,2,,17:15,\nD,B,1,19:00,,")
  var desk = rehearse("17:14")
  expect desk.press().contains(if is_sent { "Please take D at 17:15" } else { unless_held })
}

// F takes five minutes, and is to leave A after C is due out of J.
fn set_up_short_trip() {
  Fs.files = samples.small_folder(
    "F,A,1,,17:00,\nF,J,1,17:05,,\nC,J,2,,17:15,20\nC,B,1,18:10,,",
    "40,A > F > J > C > B",
    "16:55,F,A,departs,20\n17:17,F,A,departs,21",
  )
}

test "they lose the train if their connection leaves before they've set off" {
  set_up_short_trip()
  var desk = rehearse("17:14")
  expect desk.press().contains("HOLD 17:27")
  expect desk.wait(1m).contains("│STRANDED 40 for B starting at A (17:00): F is 20 minutes late.")
}

test "but while it's held, it can be held longer for them" {
  set_up_short_trip()
  var desk = rehearse("17:14")
  expect desk.press("h+++").contains("F (40) HOLD 17:28 ! hold 17:27")
}

test "the connection can be two trains ahead" {
  set_up("16:30,P,Z,departs,20\n16:30,F,J,arrives,20")
  add("timetable", "P,Z,1,,16:30,\nP,A,1,16:40,,")
  add("groups", "5,Z > P > A > F > J > C > B")
  var desk = rehearse("16:30")
  expect desk.press().contains("> Hold to 17:52 for F 0 0 45 0 advised")
}

test "those who followed it to another platform set off from there, if they lose it after all" {
  set_up("16:40,F,A,departs,20\n16:45,F,A,platform 2,\n16:50,C,J,cancelled,")
  add("timetable", "D,A,1,,17:01,\nD,B,1,19:00,,\nE,A,2,,17:01,\nE,B,1,19:30,,")
  add(
    "delays",
    "16:30,D,A,cancelled,\n16:30,E,A,cancelled,\n16:50,D,A,restored,\n16:50,E,A,restored,",
  )
  var desk = rehearse("16:50")
  expect desk.press().contains("F is 20 minutes late. Please take E at 17:01 from platform 2")
}
