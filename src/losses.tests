// Cancelled trains, and trains that aren't worth waiting for, on the example's files with some
// lines added.
import ./clock
import ./desk { Desk, down }
import ./example

with Fs, Disk, FileInfo, FileControl = example.disk()

fn add(file: Str, lines: Str) { Fs.files["day/{file}.csv"].extend("{lines}\n") }

// No notice wraps at this size.
fn rehearse(time: Str) -> Desk {
  Desk.new((220, 50), now: clock.parse(time) else panic("that's no time"))
}

fn notices(screen: Str) -> List<Text> {
  panel = screen.cut_text("Tell the passengers").1 else panic("there's no such panel")
  panel.lines().filter(line => line.contains(" for ")).map(line => line.replace("│", "").trim())
}

fn notices_with(screen: Str, words: Str) -> List<Text> {
  notices(screen).filter(notice => notice.contains(words))
}

fn listed(desk: Desk) -> List<Text> {
  desk.app.board.decisions.map(decision => desk.app.board.network.train_name(decision.stop))
}

const take_re_9 = "Please take RE 9 at 18:01 from platform 2 to"

fn sent_to_re_9(reason: Str) -> List<Text> {
  [
    "190 for Southport starting at Alder Junction (17:41): {reason} {take_re_9} Southport, arriving 18:50.",
    "45 for Lakeside starting at Alder Junction (17:41): {reason} {take_re_9} Fenby, "
      + "then take S 4 at 18:35 from platform 2 to Lakeside, arriving 18:55.",
    "12 for Southport on IC 204 (Alder Junction 17:43): {reason} {take_re_9} Southport, arriving 18:50.",
  ]
}

test "a cancelled train's passengers are sent to the next, and leave on it" {
  add("delays", "17:30,RE 7,Alder Junction,cancelled,")
  if each(false, true) { add("delays", "17:35,RE 7,Alder Junction,departs,4") }
  add("delays", "18:05,RE 7,Alder Junction,restored,\n18:05,RE 7,Alder Junction,departs,30")
  var desk = rehearse("17:36")
  screen = desk.press()
  expect listed(desk) == ["RB 31", "RB 58"] and screen.starts_with("Alder Junction 9 STRANDED")
  expect notices_with(screen, "RE 7") == sent_to_re_9("RE 7 is cancelled.")
  expect notices_with(desk.wait(24m), "RE 7").size == 3
  for wait in [1m, 4m] { expect notices_with(desk.wait(wait), "RE 7").is_empty() }
}

test "nobody has left on a train that turns out to be cancelled too" {
  add("delays", "17:30,RE 7,Alder Junction,cancelled,\n18:05,RE 9,Alder Junction,cancelled,")
  var desk = rehearse("18:04")
  expect desk.press().starts_with("Alder Junction 26 STRANDED")
  expect desk.wait(1m).starts_with("Alder Junction {26 + 190 + 45 + 12 + 120} STRANDED")
}

test "those on board change where their train ends short" {
  add("delays", "{each("17:42", "17:45")},RB 31,Millford,cancelled,")
  var desk = rehearse("17:45")
  expect notices_with(desk.press(), "ends at") == [
    "40 for Kelby on RB 31 (Millford 17:55): RB 31 ends at Millford. "
      + "Please take RB 33 at 19:00 from platform 1 to Kelby, arriving 19:19.",
  ]
  expect notices_with(desk.wait(74m), "ends at").size == 1
  expect notices_with(desk.wait(1m), "ends at").is_empty()
}

test "a train can start partway, and those it left behind can miss a change on their new route" {
  add("delays", "16:30,IC 204,Norhaven,cancelled,\n16:30,IC 204,Stowe,restored,")
  var desk = rehearse("16:40")
  why = "starting at Norhaven (16:50): IC 204 is cancelled."
  ic_206 = "Please take IC 206 at 17:50 from platform 1 to"
  expect notices(desk.press()) == [
    "STRANDED 12 for Southport {why} There is no later service.",
    "210 for Eastcliff {why} {ic_206} Eastcliff, arriving 19:10.",
    "30 for Kelby {why} {ic_206} Alder Junction, "
      + "then take RB 33 at 18:42 from platform 4 to Kelby, arriving 19:19.",
  ]
  screen = desk.wait(80m)
  expect screen.starts_with("Alder Junction 68 STRANDED") and listed(desk) == ["RB 33"]
  expect screen.contains("RB 33 to Kelby IC 206 (47) HOLD 18:45")
  expect screen.contains("> Hold to 18:45 for IC 206 0 24 47 0 advised")
}

test "a held train's passengers lose it while it's cancelled, and have it back when it's restored" {
  add("delays", "17:43,RB 31,Alder Junction,cancelled,\n17:45,RB 31,Alder Junction,restored,")
  var desk = rehearse("17:40")
  expect desk.press("{down}h").contains("Recorded: RB 31 hold 17:48.")
  lost = notices_with(desk.wait(3m), "RB 31 is cancelled. Please take RB 33 at 18:42")
  expect lost.map(notice => notice.cut(' ').0) == ["14", "55", "40", "30", "8"]
  expect not listed(desk).has("RB 31")
  screen = desk.wait(2m)
  expect screen.contains("HOLD 17:48 hold 17:48") and notices_with(screen, "RB 31").is_empty()
}

test "those who lose their train at the junction are offered a hold of another" {
  add("timetable", "RE 5,Alder Junction,6,,17:43,5\nRE 5,Southport,1,18:25,,")
  add("delays", "17:30,RE 7,Alder Junction,cancelled,")
  var desk = rehearse("17:36")
  screen = desk.press(down)
  expect screen.contains("RE 5 to Southport RE 7 (190) HOLD 17:46") and screen.count("Hold to") == 1
  expect screen.contains("> Hold to 17:46 for RE 7 4,180 0 0 0 advised")
  expect screen.contains("190 Southport 18:50 (loses RE 7) 18:28 (loses RE 7) -22")
  before = sent_to_re_9("RE 7 is cancelled.")
  expect notices_with(screen, "RE 7") == ["Unless held: {before[0]}", before[1], before[2]]
  expect notices_with(desk.press("h"), "190 for") == [
    "190 for Southport starting at Alder Junction (17:41): RE 7 is cancelled. "
      + "Please take RE 5 at 17:46 from platform 6 to Southport, arriving 18:28.",
  ]
}
