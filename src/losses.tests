// Cancelled trains, and trains that aren't worth waiting for, on the example's files with some
// lines added.
import random
import ./board { Board }
import ./choices { Record }
import ./days
import ./desk { Desk, add, down, notices_on, notices_with, rehearse, right }
import ./example
import ./loading
import ./samples { report_line }

with Fs, Disk, FileInfo, FileControl = example.disk()

fn listed(desk: Desk) -> List<Text> {
  desk.app.board.decisions.map(decision => desk.app.board.network.train_name(decision.stop))
}

const take_re_9 = "Please take RE 9 at 18:01 from platform 2 to"

pub fn sent_to_re_9(reason: Str) -> List<Text> {
  [
    "190 for Southport starting at Alder Junction (17:41): {reason} {take_re_9} Southport, arriving 18:50.",
    "45 for Lakeside starting at Alder Junction (17:41): {reason} {take_re_9} Fenby, "
      + "then take S 4 at 18:35 from platform 2 to Lakeside, arriving 18:55.",
    "12 for Southport on IC 204 (Alder Junction 17:43): {reason} {take_re_9} Southport, arriving 18:50.",
  ]
}

test "a cancelled train's passengers are sent to the next, and leave on it" {
  add("delays", "17:30,RE 7,Alder Junction,cancelled,")
  if each(false, true) { add("delays", "17:35,RE 7,Alder Junction,departs,4") }
  add("delays", "18:05,RE 7,Alder Junction,restored,\n18:05,RE 7,Alder Junction,departs,30")
  var desk = rehearse("17:36")
  screen = desk.press()
  expect listed(desk) == ["RB 31", "RB 58"] and screen.starts_with("Alder Junction 9 STRANDED")
  expect notices_with(screen, "RE 7") == sent_to_re_9("RE 7 is cancelled.")
  expect notices_with(desk.wait(24m), "RE 7").size == 3
  for wait in [1m, 4m] { expect notices_with(desk.wait(wait), "RE 7").is_empty() }
}

test "so are those of a train that's 90 minutes late" {
  add("delays", "17:30,RE 7,Alder Junction,departs,90")
  var desk = rehearse("17:36")
  screen = desk.press()
  expect listed(desk) == ["RB 31", "RB 58"] and screen.starts_with("Alder Junction 9 STRANDED")
  expect notices_with(screen, "RE 7") == sent_to_re_9("RE 7 is 90 minutes late.")
  expect notices_with(desk.wait(25m), "RE 7").is_empty()
}

test "a train is lost at 20 minutes late and not at 19, though it may still be the best" {
  late = each(19, 20)
  add("delays", "17:30,RB 31,Alder Junction,departs,{late}")
  var desk = rehearse("17:36")
  told = notices_with(desk.press(), "RB 31")
  expect not listed(desk).has("RB 31")
  take_it = ": RB 31 is 20 minutes late. Please take RB 31 at 18:02 from platform 4 to"
  (kelby, millford) = ("{take_it} Kelby, arriving 18:35.", "{take_it} Millford, arriving 18:15.")
  all_five: List<Text> = [
    "14 for Kelby on RE 12 (Alder Junction 17:42){kelby}",
    "55 for Millford starting at Alder Junction (17:42){millford}",
    "40 for Kelby starting at Alder Junction (17:42){kelby}",
    "30 for Kelby on IC 204 (Alder Junction 17:43){kelby}",
    "8 for Millford on IC 204 (Alder Junction 17:43){millford}",
  ]
  expect told == if late == 20 { all_five } else { [] }
  expect notices_with(desk.wait(25m), "RB 31").size == told.size
  expect notices_with(desk.wait(1m), "RB 31").is_empty()
}

test "a hold doesn't count as lateness" {
  timetable = Fs.files["day/timetable.csv"].replace("17:42,6", "17:42,30")
  Fs.files["day/timetable.csv"] = timetable
  add("delays", "17:31,IC 204,Alder Junction,arrives,25")
  var desk = rehearse("17:36")
  expect desk.press("{down}{right}h").contains("Recorded: RB 31 hold 18:04.")
  expect notices_with(desk.press(), "RB 31").is_empty()
}

const sent_to_rb_33 = "40 for Kelby starting at Alder Junction (17:42): RB 31 ends at Millford. "
  + "Please take RB 33 at 18:42 from platform 4 to Kelby, arriving 19:19."

test "those whose train ends short of their stop let it go, and a hold is weighed without them" {
  add("delays", "17:30,RB 31,Millford,cancelled,")
  var desk = rehearse("17:36")
  screen = desk.press(down)
  expect notices_with(screen, "starting at") == [sent_to_rb_33]
  expect screen.contains("Hold to 17:44 for RE 12 0 110 0 0 │")
  expect screen.contains("> Hold to 17:47 for IC 204 440 275 0 0 advised")
  expect screen.contains("30 Kelby 19:19 by RB 33 19:19 by RB 33 0")
    and not screen.contains("40 Kelby")
  expect notices_with(desk.wait(9m), "starting at") == [sent_to_rb_33]
}

test "a train that both ends short and is late is said to end short" {
  add("delays", "17:30,RB 31,Millford,cancelled,\n17:31,RB 31,Alder Junction,departs,25")
  var desk = rehearse("17:36")
  expect notices_with(desk.press(), "40 for") == [sent_to_rb_33]
}

test "it's the last report before a train leaves that decides who's on it" {
  (time, is_on_it) = each(("17:41", true), ("17:42", false), ("17:50", false))
  add("delays", "17:30,RB 31,Millford,cancelled,\n{time},RB 31,Millford,restored,")
  var desk = rehearse("17:55")
  expect notices_with(desk.press(), "40 for") == if is_on_it { [] } else { [sent_to_rb_33] }
}

test "so a late train that turns out to have left on time took only those who'd heard nothing" {
  (time, has_heard) = each(("17:40", true), ("17:41", false))
  add("delays", "{time},RE 7,Alder Junction,departs,90\n17:45,RE 7,Alder Junction,departs,95")
  add("delays", "17:50,RE 7,Alder Junction,departs,0")
  var desk = rehearse("17:50")
  told = notices_with(desk.press(), "starting at")
  expect told == if has_heard { sent_to_re_9("RE 7 is 90 minutes late.")[..2] } else { [] }
}

test "those who turn out not to have missed a train that ends short have still let it go" {
  add("delays", "17:30,RB 31,Millford,cancelled,\n17:45,RE 12,Alder Junction,arrives,0")
  var desk = rehearse("17:45")
  expect notices_with(desk.press(), "14 for")[0]
    .starts_with("14 for Kelby on RE 12 (Alder Junction 17:37): RB 31 ends at Millford.")
}

test "a train that's restored after its departure is taken to have left, without those who'd lost it" {
  add("delays", "17:30,RE 7,Alder Junction,cancelled,\n17:50,RE 7,Alder Junction,restored,")
  add("delays", "17:45,RB 31,Millford,cancelled,\n18:00,RB 31,Millford,restored,")
  var desk = rehearse("18:00")
  screen = desk.press()
  expect notices_with(screen, "starting at") == sent_to_re_9("RE 7 is cancelled.")[..2]
  expect notices_with(screen, "40 for Kelby on RB 31 (Millford 17:55): RB 31 ends at").size == 1

  // A report of when it will leave brings it back.
  add("delays", "18:00,RB 31,Millford,departs,5")
  expect notices_with(desk.wait(1s), "40 for").is_empty()
}

test "nobody has left on a train that turns out to be cancelled too" {
  add("delays", "17:30,RE 7,Alder Junction,cancelled,\n18:05,RE 9,Alder Junction,cancelled,")
  var desk = rehearse("18:04")
  expect desk.press().starts_with("Alder Junction 26 STRANDED")
  expect desk.wait(1m).starts_with("Alder Junction {26 + 190 + 45 + 12 + 120} STRANDED")
}

test "those on board change where their train ends short" {
  add("delays", "{each("17:42", "17:45")},RB 31,Millford,cancelled,")
  var desk = rehearse("17:45")
  expect notices_with(desk.press(), "ends at") == [
    "40 for Kelby on RB 31 (Millford 17:55): RB 31 ends at Millford. "
      + "Please take RB 33 at 19:00 from platform 1 to Kelby, arriving 19:19.",
  ]
  expect notices_with(desk.wait(74m), "ends at").size == 1
  expect notices_with(desk.wait(1m), "ends at").is_empty()
}

test "a train can start partway, and those it left behind can miss a change on their new route" {
  add("delays", "16:30,IC 204,Norhaven,cancelled,\n16:30,IC 204,Stowe,restored,")
  var desk = rehearse("16:40")
  why = "starting at Norhaven (16:50): IC 204 is cancelled."
  ic_206 = "Please take IC 206 at 17:50 from platform 1 to"
  expect notices_on(desk.press()) == [
    "STRANDED 12 for Southport {why} There is no later service.",
    "210 for Eastcliff {why} {ic_206} Eastcliff, arriving 19:10.",
    "30 for Kelby {why} {ic_206} Alder Junction, "
      + "then take RB 33 at 18:42 from platform 4 to Kelby, arriving 19:19.",
  ]
  screen = desk.wait(80m)
  expect screen.starts_with("Alder Junction 68 STRANDED") and listed(desk) == ["RB 33"]
  expect screen.contains("RB 33 to Kelby IC 206 (47) HOLD 18:45")
  expect screen.contains("> Hold to 18:45 for IC 206 0 24 47 0 advised")
}

test "a held train's passengers lose it while it's cancelled, and have it back when it's restored" {
  add("delays", "17:43,RB 31,Alder Junction,cancelled,\n17:45,RB 31,Alder Junction,restored,")
  var desk = rehearse("17:40")
  expect desk.press("{down}h").contains("Recorded: RB 31 hold 17:48.")
  lost = notices_with(desk.wait(3m), "RB 31 is cancelled. Please take RB 33 at 18:42")
  expect lost.map(notice => notice.cut(' ').0) == ["14", "55", "40", "30", "8"]
  expect not listed(desk).has("RB 31")
  screen = desk.wait(2m)
  expect screen.contains("HOLD 17:48 hold 17:48") and notices_with(screen, "RB 31").is_empty()
}

test "a train that's cancelled isn't said to have left with no choice recorded" {
  add("delays", "{each("17:40", "17:41")},RE 7,Alder Junction,cancelled,")
  var desk = rehearse("17:39")
  for screen in [desk.wait(1m), desk.wait(1m)] { expect not screen.contains("Left with no choice") }
}

test "nobody loses a train on a day with no cancellation and no train 20 minutes late" {
  var rng = random.new(u32(each(0..20)))
  network = loading.load(samples.random_files(edit rng))
  var board = Board.new(network, :live, Record.new(), 595), delays: Text = samples.delays_header
  for now in 596..700 by 3 {
    var report = samples.random_report(edit rng, network)
    late = min(rng.below(25), 19)
    report.event = if report.event is :arrives(_) { :arrives(late) } else { :departs(late) }
    delays.add(report_line(network, board.now, report))
    board.set_delays(copy delays.bytes)
    days.choose_at_random(edit rng, edit board)
    board.set_time(now)
    expect board.notices.all(notice => notice.outcome.setback()?.cause == :missed)
  }
}
