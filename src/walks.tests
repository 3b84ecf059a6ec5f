// News that comes when passengers are already waiting, on the example's files with some lines
// added.
import ./clock
import ./desk { Desk }
import ./example

with Fs, Disk, FileInfo, FileControl = example.disk()

fn add(file: Str, lines: Str) { Fs.files["day/{file}.csv"].extend("{lines}\n") }

fn at(time: Str) -> clock.Time { clock.parse(time) else panic("that's no time") }

// No notice wraps at this size.
const size = (220, 50)

fn rehearse(time: Str) -> Desk { Desk.new(size, now: at(time)) }

const take_re_9 = "Please take RE 9 at 18:01 from platform 2 to"

test "after a late cancellation, the walk to another train starts at the report" {
  add("timetable", "RE 5,Alder Junction,6,,17:56,5\nRE 5,Southport,1,18:40,,")
  add("delays", "17:35,RE 7,Alder Junction,departs,15\n17:55,RE 7,Alder Junction,cancelled,")
  var desk = rehearse("17:55")
  screen = desk.press()
  for who in [
    "Unless held: 190 for Southport starting at Alder Junction (17:41)",
    "Unless held: 12 for Southport on IC 204 (Alder Junction 17:44)",
    "45 for Lakeside starting at Alder Junction (17:41)",
  ] {
    expect screen.contains("│{who}: RE 7 is cancelled. {take_re_9}")
  }

  expect screen.contains("HOLD 18:00 to decide") and screen.contains(" 1,212 0 0 0 advised")
}

test "those whose train is moved at the last minute miss it, unless it's held for their walk" {
  (time, until) = each(("18:00", "18:05"), ("17:57", "18:02"))
  add("delays", "{time},RE 9,Alder Junction,platform 6,")
  var desk = rehearse(time)
  screen = desk.press()
  expect screen.starts_with("Alder Junction 158 STRANDED")
  expect screen.contains(
    "Unless held: STRANDED 120 for Southport starting at Alder Junction (18:01) miss RE 9."
  )
  expect screen.contains("Unless held: STRANDED 12 for Southport on IC 204")
  expect screen.contains("HOLD {until} to decide") and screen.contains(" 0 0 132 0 advised")
  expect desk.press("h").starts_with("Alder Junction 26 STRANDED")
  expect desk.wait(1h).starts_with("Alder Junction 26 STRANDED")
}

test "there's nothing to decide if the second walk just fits" {
  add("delays", "17:56,RE 9,Alder Junction,platform 6,")
  var desk = rehearse("17:56")
  screen = desk.press()
  expect screen.starts_with("Alder Junction 26 STRANDED") and not screen.contains("RE 9 to South")
}

test "those on their way to the old platform get there first, unless they hear as they arrive" {
  (time, is_missed) = each(("17:45", true), ("17:44", false))
  add("delays", "17:30,RE 7,Alder Junction,departs,9\n{time},RE 7,Alder Junction,platform 3,")
  var desk = rehearse("17:45")
  screen = desk.press()
  missed = "12 for Southport on IC 204 (Alder Junction 17:44) miss RE 7. {take_re_9} Southport"
  expect screen.contains(missed) == is_missed and screen.contains("miss RE 7") == is_missed
  expect screen.contains("Hold to 17:51 for IC 204") == is_missed and not screen.contains("190 for")
}
