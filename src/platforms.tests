// Trains that change platform, on the example's files with some lines added.
import random
import ./board { Board }
import ./choices { Record }
import ./clock { Time }
import ./days
import ./desk { Desk, add, down, go_live, rehearse, right }
import ./example
import ./loading
import ./model
import ./network { Stop }
import ./samples { report_line }

with Fs, Disk, FileInfo, FileControl = example.disk()

const re_9_moved = "17:30,RE 9,Alder Junction,platform 3,"

// What the 12 for Southport on IC 204 are told.
fn sent_to_re_9(platform: Str) -> Text {
  "miss RE 7. Please take RE 9 at 18:01 from platform {platform} to Southport, arriving 18:50."
}

test "directions give the new platform and then the timetable's, and there's no other notice" {
  add("delays", re_9_moved)
  var desk = rehearse("17:36")
  screen = desk.press()
  expect screen.contains(
    "12 for Southport on IC 204 (Alder Junction 17:43) {sent_to_re_9("3 (not 2)")}"
  )
  expect screen.contains("Tell the passengers (5)") and screen.contains("RE 7, platform 2, due")
}

test "the newest report decides, and has no brackets if it names the timetable's platform" {
  add("delays", "17:39,RE 9,Alder Junction,platform 2,\n17:38,RE 9,Alder Junction,platform 4,")
  add("delays", re_9_moved)
  var desk = rehearse("17:36")
  expect desk.press().contains(sent_to_re_9("3 (not 2)"))
  expect desk.wait(2m).contains(sent_to_re_9("4 (not 2)"))
  expect desk.wait(1m).contains(sent_to_re_9("2"))
}

test "a live board uses a report at once, and in a tie the later line wins" {
  add("delays", "17:38,RE 9,Alder Junction,platform 4,\n17:38,RE 9,Alder Junction,platform 3,")
  var desk = go_live("17:36")
  expect desk.press().contains(sent_to_re_9("3 (not 2)"))
}

test "a later train on a route has its new platform too" {
  add("delays", "17:30,RE 7,Alder Junction,cancelled,\n17:30,S 4,Fenby,platform 1,")
  var desk = rehearse("17:36")
  expect desk.press().contains(
    "45 for Lakeside starting at Alder Junction (17:41): RE 7 is cancelled. "
      + "Please take RE 9 at 18:01 from platform 2 to Fenby, "
      + "then take S 4 at 18:35 from platform 1 (not 2) to Lakeside, arriving 18:55."
  )
}

test "a report is for one station alone" {
  add("delays", "17:30,RB 33,Alder Junction,platform 6,\n17:45,RB 31,Millford,cancelled,")
  var desk = rehearse("17:45")
  screen = desk.press()
  at_junction = "Please take RB 33 at 18:42 from platform 6 (not 4) to"
  (who, directions) = each(
    ("14 for Kelby", at_junction),
    ("30 for Kelby", at_junction),
    ("8 for Millford", at_junction),
    ("40 for Kelby on RB 31", "Please take RB 33 at 19:00 from platform 1 to"),
  )
  expect screen.lines().any(line => line.starts_with("│{who}") and line.contains(directions))
}

test "a train's title gives its new platform, as do the directions once it's held" {
  add("timetable", "RE 5,Alder Junction,6,,17:43,5\nRE 5,Southport,1,18:25,,")
  add("delays", "17:30,RE 7,Alder Junction,cancelled,\n17:30,RE 5,Alder Junction,platform 3,")
  var desk = rehearse("17:40")
  expect desk.press(down).contains("RE 5, platform 3 (not 6), due 17:43, limit 17:48")
  expect desk.press("h").contains(
    "190 for Southport starting at Alder Junction (17:41): RE 7 is cancelled. "
      + "Please take RE 5 at 17:46 from platform 3 (not 6) to Southport, arriving 18:28."
  )
}

test "a platform report keeps a delay, and outlasts a cancellation" {
  add("delays", "17:30,RE 9,Alder Junction,departs,4\n17:31,RE 9,Alder Junction,platform 3,")
  add("delays", "17:32,RE 9,Alder Junction,cancelled,\n17:33,RE 9,Alder Junction,restored,")
  var desk = rehearse("17:36")
  expect desk.press().contains(
    "miss RE 7. Please take RE 9 at 18:05 from platform 3 (not 2) to Southport, arriving 18:54."
  )
}

test "a platform can be reported at a train's last station" {
  add("delays", "17:30,RE 9,Southport,platform 1,")
  expect Desk.new().app.warnings().is_empty()
}

test "a platform report doesn't restore a train" {
  add("delays", "17:30,RE 9,Alder Junction,cancelled,\n17:31,RE 9,Alder Junction,platform 3,")
  var desk = rehearse("17:36")
  screen = desk.press()
  expect screen.starts_with("Alder Junction 141 STRANDED") and screen.contains("RE 9 is cancelled.")
}

test "a move can save a connection" {
  missed = "12 for Southport on IC 204 (Alder Junction 17:43) miss RE 7."
  add("delays", "17:30,RE 7,Alder Junction,departs,2")
  add(
    "delays",
    "17:37,{each("RE 7,Alder Junction,platform 1", "IC 204,Alder Junction,platform 2")},",
  )
  var desk = rehearse("17:36")
  expect desk.press().contains(missed) and not desk.wait(1m).contains("miss RE 7")
}

test "a move can break a connection, on a train's last call or farther down the line" {
  add("delays", "17:31,RE 12,Alder Junction,arrives,1\n17:31,RE 7,Alder Junction,departs,4")
  add("delays", "17:31,RE 7,Fenby,platform 2,")
  (report, missed) = each(
    ("RE 12,Alder Junction,platform 6", "14 for Kelby on RE 12 (Alder Junction 17:38) miss RB 31."),
    ("S 2,Fenby,platform 1", "45 for Lakeside on RE 7 (Fenby 18:04) miss S 2."),
  )
  add("delays", "17:37,{report},")
  var desk = rehearse("17:36")
  expect not desk.press().contains(missed) and desk.wait(1m).contains(missed)
}

test "nobody is sent to a train that has moved out of their reach" {
  (walk, is_stranded) = each((18, false), (19, true))
  add("walks", "Alder Junction,1,3,{walk}")
  add("delays", re_9_moved)
  var desk = rehearse("17:36")
  expect desk.press().contains("STRANDED 12 for Southport on IC 204") == is_stranded
}

test "a hold is weighed for the new walk, and one that's now too short is flagged" {
  add("delays", "17:41,RB 31,Alder Junction,platform 6,")
  var desk = rehearse("17:40")
  expect desk.press("{down}h").contains("Recorded: RB 31 hold 17:48.")
  screen = desk.wait(1m)
  expect screen.contains("! hold 17:48") and desk.press(right).contains("Hold to 17:50 for IC 204")
  expect screen.contains("30 for Kelby on IC 204 (Alder Junction 17:44) miss RB 31.")
}

test "those starting out set off from the platform that their own train was moved to" {
  add("timetable", "RE 5,Alder Junction,6,,17:43,5\nRE 5,Southport,1,18:25,,")
  add("delays", "17:30,RE 7,Alder Junction,platform 6,\n17:31,RE 7,Alder Junction,cancelled,")
  var desk = rehearse("17:36")
  expect desk.press().contains("(17:41): RE 7 is cancelled. Please take RE 5 at 17:43")
}

test "the stranded stay so when the train that they got off is moved later" {
  add("delays", "17:45,IC 204,Alder Junction,departs,30\n18:00,IC 204,Alder Junction,platform 6,")
  var desk = rehearse("18:00")
  screen = desk.press()
  expect screen.starts_with("Alder Junction 26 STRANDED")
  expect screen.contains("STRANDED 9 for Port Sill on IC 204")
}

test "those who have left don't come back when the train that they lost is moved" {
  add("timetable", "RE 5,Alder Junction,2,,17:44,\nRE 5,Southport,1,18:25,,")
  add("delays", "17:30,RE 7,Alder Junction,{each("cancelled,", "departs,90")}")
  add("delays", "18:10,RE 7,Alder Junction,platform 3,")
  var desk = rehearse("18:10")
  screen = desk.press()
  expect screen.starts_with("Alder Junction 26 STRANDED") and not screen.contains("190 for")
}

test "people get off at the platform that their train had in the minute that it arrived" {
  (time, is_stranded) = each(("17:44", false), ("17:45", true))
  add("delays", "17:40,RB 58,Alder Junction,departs,2\n{time},IC 204,Alder Junction,platform 6,")
  var desk = rehearse("17:45")
  expect desk.press().contains("STRANDED 9 for Port Sill") == is_stranded
}

// Where each group has boarded a train that left before this time.
fn boardings_before(board: Board, time: Time) -> List<List<Stop>> {
  List.filled_by(board.network.groups.size, group => {
    days.boarded_legs(board, group)
      .map(leg => leg.from)
      .filter(stop => model.times(board.outlook.forecast(), stop).departs < time)
  })
}

test "a platform report never changes who caught a train that left before its time" {
  var rng = random.new(u32(each(0..20))), delays: Text = samples.delays_header
  network = loading.load(samples.random_files(edit rng))
  var board = Board.new(network, :live, Record.new(), 595)
  for now in 598..680 by 3 {
    delays.add(report_line(network, board.now, samples.random_news(edit rng, network, :chaotic)))
    board.set_delays(copy delays.bytes)
    days.choose_at_random(edit rng, edit board)
    board.set_time(now)

    moves = List.filled_by(20, _ => samples.random_move(edit rng, network))
    var moved = copy board, unmoved = copy board
    moved.set_delays(concat([delays, moves.map(move => report_line(network, now, move)).join("")]))
    for time in [now, now + 30] {
      moved.set_time(time)
      unmoved.set_time(time)
      expect boardings_before(moved, now) == boardings_before(unmoved, now)
    }

    // Moving a train that has left changes nothing for anyone.
    late = moves.filter(move => model.times(board.outlook.forecast(), move.stop).departs < now)
    moved = copy board
    moved.set_delays(concat([delays, late.map(move => report_line(network, now, move)).join("")]))
    expect moved.notices == board.notices and moved.decisions == board.decisions
  }
}
