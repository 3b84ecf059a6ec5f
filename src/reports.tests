// Which reports the board believes, on the example's files with some lines added.
import random
import ./board { Board, Mode }
import ./choices { Record }
import ./clock
import ./days
import ./desk { Desk, add, down, open, rehearse }
import ./example
import ./loading
import ./samples { Day, report_line }

with Fs, Disk, FileInfo, FileControl = example.disk()

test "an old report that's written late doesn't overrule a newer one" {
  // A live board already has the 17:56 report, which strands 17 more.
  (mode, stranded) = each((Mode.rehearsal, 9), (Mode.live, 26))
  var without = open(mode, "17:40")
  add("delays", "17:10,IC 204,Norhaven,departs,1")
  var desk = open(mode, "17:40")
  screen = desk.press()
  expect screen == without.press() and screen.starts_with("Alder Junction {stranded} STRANDED")
  expect screen.contains("RE 7 to Southport IC 204 (12) GO")
  expect screen.contains("RB 31 to Kelby RE 12 (14), IC 204 (38) HOLD 17:48")
  expect screen.contains("RB 58 to Port Sill IC 204 (9) GO")
}

test "of two reports with the same time, the later line wins" {
  add("delays", "17:40,IC 204,Alder Junction,arrives,1")
  var desk = rehearse("17:40")
  screen = desk.press()
  expect not screen.contains("STRANDED") and desk.app.board.decisions.size == 1
  expect screen.contains("RB 31 to Kelby RE 12 (14) HOLD 17:44")
}

// The notices for RB 31's 52 passengers, once it has left without them.
const left_behind = [
  "│30 for Kelby on IC 204 (Alder Junction 17:44) miss RB 31. Please take RB 33 at 18:42",
  "│8 for Millford on IC 204 (Alder Junction 17:44) miss RB 31. Please take RB 33 at 18:42",
  "│14 for Kelby on RE 12 (Alder Junction 17:42) miss RB 31. Please take RB 33 at 18:42",
]

fn notices_shown(screen: Str) -> List<Bool> { left_behind.map(notice => screen.contains(notice)) }

// When RB 31 is taken to leave a station.
fn departure(desk: Desk, station: Str = "Alder Junction") -> Text {
  board = desk.app.board
  clock.show(board.outlook.forecast.departure(board.network.find_stop("RB 31", station)))
}

test "a train that's reported on time farther on didn't get there in no minutes" {
  add("delays", "17:40,RB 31,Alder Junction,departs,20\n17:55,RB 31,Millford,arrives,0")
  var desk = rehearse("17:55")
  expect departure(desk) == "17:42" and notices_shown(desk.press()) == [true, true, true]
}

test "a train that made up time still left when it was reported to" {
  add("delays", "17:40,RB 31,Alder Junction,departs,6\n17:58,RB 31,Millford,arrives,3")
  var desk = rehearse("17:58")
  expect departure(desk) == "17:48" and not desk.press().contains("miss RB 31")
}

fn holding_rb_31(mode: Mode = :rehearsal) -> Desk {
  var desk = open(mode, "17:40")
  expect desk.press("{down}h").contains("Recorded: RB 31 hold 17:48.")
  desk
}

test "a held train that's reported gone has gone, and the choice stays in the record" {
  (time, wait) = each(("17:43", 3m), ("17:42", 2m))
  add("delays", "{time},RB 31,Alder Junction,departs,0")
  var desk = holding_rb_31()
  expect notices_shown(desk.wait(wait - 1m)) == [false, false, false]
  screen = desk.wait(1m)
  expect notices_shown(screen) == [true, true, true] and not screen.contains("RB 31 to Kelby")
  expect departure(desk, "Millford") == "18:00"
  expect desk.app.board.record.to_csv(desk.app.board.network)
    == "time,train,choice,advice\n17:40,RB 31,hold 17:48,hold 17:48\n"
}

test "a forecast, or any other report, leaves the hold standing" {
  add(
    "delays",
    each(
      "17:41,RB 31,Alder Junction,departs,0",
      "17:43,RB 31,Alder Junction,arrives,0",
      "17:43,RB 31,Millford,departs,0",
    ),
  )
  var desk = holding_rb_31()
  screen = desk.wait(3m)
  expect screen.contains("5:00 RB 31 to Kelby") and not screen.contains("miss RB 31")
}

test "a held train that left part way through its hold took those who were there by then" {
  add("delays", "17:45,RB 31,Alder Junction,departs,2")
  var desk = holding_rb_31()
  screen = desk.wait(5m)
  expect departure(desk) == "17:44" and notices_shown(screen) == [true, true, false]
  expect not screen.contains("on RE 12")
}

test "on a live board, the hold is beaten from the minute of the departure" {
  add("delays", "17:45,RB 31,Alder Junction,departs,1")
  var desk = holding_rb_31(:live)
  _ = desk.wait(2m)
  expect departure(desk) == "17:48"
  expect notices_shown(desk.wait(1m)) == [true, true, true] and departure(desk) == "17:43"
}

test "the hold stands again once a newer report replaces that departure" {
  (report, leaves) = each(
    ("17:44,RB 31,Alder Junction,departs,5", "17:48"),
    ("17:43,RB 31,Alder Junction,arrives,0", "17:48"),
    ("17:41,RB 31,Alder Junction,departs,5", "17:42"),
    ("17:44,RB 31,Millford,arrives,3", "17:42"),
    ("17:44,RB 31,Alder Junction,departs,1", "17:43"),
  )
  add("delays", "17:43,RB 31,Alder Junction,departs,0\n{report}")
  var desk = holding_rb_31()
  _ = desk.wait(4m)
  expect departure(desk) == leaves
}

test "a train that's reported to have left early has gone, from its timetabled minute" {
  add("delays", "17:41,RB 31,Alder Junction,departs,-1")
  var desk = holding_rb_31()
  _ = desk.wait(1m)
  expect departure(desk) == "17:48"
  expect notices_shown(desk.wait(1m)) == [true, true, true] and departure(desk) == "17:42"

  // They were told about RB 33, so they leave on it.
  expect not desk.wait(1h).contains("miss RB 31")
}

// Five people reach RB 31's platform at 17:40 and miss K 1, but the board only hears so at 17:44.
fn add_late_news(home: Str) {
  add("timetable", "K 1,Alder Junction,6,,17:41,\nK 1,{home},1,18:10,,")
  add("timetable", "F 1,Brook,1,,17:00,\nF 1,Alder Junction,4,17:35,,")
  add("groups", "5,Brook > F 1 > Alder Junction > K 1 > {home}")
  add("delays", "17:44,F 1,Alder Junction,arrives,5")
}

test "those who were sent to a held train after it had gone aren't counted on board" {
  add_late_news("Kelby")
  add("delays", "17:46,RB 31,Alder Junction,departs,0")
  var desk = holding_rb_31()

  // They were in the station at 17:42, but nobody had told them to take RB 31.
  expect desk.wait(4m).contains("miss K 1. Please take RB 31 at 17:48")
  expect desk.wait(2m).contains("miss K 1. Please take RB 33 at 18:42")
}

test "nor are they counted on a train that they were later sent to from that one" {
  add_late_news("Seaview")
  add("timetable", "M 1,Millford,1,,18:05,\nM 1,Seaview,1,18:25,,")
  add("timetable", "M 2,Millford,1,,18:15,\nM 2,Seaview,1,18:35,,")
  add("delays", "17:50,RB 31,Millford,arrives,12\n18:20,RB 31,Alder Junction,departs,0")
  var desk = holding_rb_31()
  expect desk.wait(10m).contains("miss M 1. Please take M 2 at 18:15")
  expect desk.wait(30m).contains("STRANDED 5 for Seaview on F 1 (Alder Junction 17:40) miss K 1.")
}

test "a platform change doesn't replace the report that a held train has gone" {
  add("delays", "17:43,RB 31,Alder Junction,departs,0\n17:44,RB 31,Alder Junction,platform 4,")
  var desk = holding_rb_31()
  expect notices_shown(desk.wait(4m)) == [true, true, true] and departure(desk) == "17:42"
}

test "a cancellation that's taken back doesn't replace the report that a held train has gone" {
  add("delays", "17:43,RB 31,Alder Junction,departs,0")
  add("delays", "17:44,RB 31,Alder Junction,cancelled,\n17:44,RB 31,Alder Junction,restored,")
  var desk = holding_rb_31()
  expect notices_shown(desk.wait(4m)) == [true, true, true] and departure(desk) == "17:42"
}

test "a train that's cancelled here is off the list, and its hold does nothing until it's restored" {
  add("delays", "17:43,RB 31,Alder Junction,cancelled,\n17:45,RB 31,Alder Junction,restored,")
  var desk = holding_rb_31()
  expect departure(desk, "Millford") == "18:02"
  expect not desk.wait(3m).contains("RB 31 to Kelby")
  expect departure(desk) == "17:42" and departure(desk, "Millford") == "18:00"
  expect desk.wait(2m).contains("3:00 RB 31 to Kelby IC 204 (38) HOLD 17:48 hold 17:48")
  expect departure(desk, "Millford") == "18:02"
}

test "a train that's cancelled isn't said to have left with no choice recorded" {
  add("delays", "{each("17:40", "17:41")},RE 7,Alder Junction,cancelled,")
  var desk = rehearse("17:39")
  for screen in [desk.wait(1m), desk.wait(1m)] { expect not screen.contains("Left with no choice") }
}

test "if reports have different times, the order of their lines changes nothing" {
  kind = each(Day.all)
  var rng = random.new(u32(each(0..20)))
  network = loading.load(samples.random_files(edit rng))
  var lines = List.filled_by(
    50,
    i => report_line(network, 595 + i, samples.random_news(edit rng, network, kind)),
  )
  var in_order = Board.new(network, each(Mode.all), Record.new(), 600)
  var shuffled = copy in_order
  in_order.set_delays(concat([samples.delays_header, lines.join("")]))

  // The other file is read in two parts, so that old reports come after newer ones have been used.
  rng.shuffle(edit lines)
  for count in [25, 50] {
    shuffled.set_delays(concat([samples.delays_header, lines[..count].join("")]))
  }

  for now in 600..660 by 10 {
    in_order.set_time(now)
    days.choose_at_random(edit rng, edit in_order)
    shuffled.set_time(now)
    shuffled.set_record(in_order.record)
    expect shuffled.outlook == in_order.outlook
    expect shuffled.decisions == in_order.decisions and shuffled.notices == in_order.notices
  }
}
