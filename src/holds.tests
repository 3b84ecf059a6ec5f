// A hold that has been chosen: while it stays advised, and which reports undo it.
import ./board { Board }
import ./boards { choose, first_status, new_board, report_late }
import ./days
import ./desk { Desk, add, down, rehearse }
import ./example
import ./forecast { Forecast }
import ./model { Crowd }
import ./rb_31 { departure, holding_rb_31, notices_shown }
import ./samples { Day }

with Fs, Disk, FileInfo, FileControl = example.disk()

// C is held to 17:40 for 10 people at J. At 17:31 they no longer need it, but 60 at K do.
fn set_up_two_feeders() {
  calls = """
    F,A,1,,17:00,
    F,J,1,17:30,,
    C,J,2,,17:35,10
    C,K,2,17:50,17:51,
    C,B,1,18:10,,
    G,D,1,,17:20,
    G,K,1,17:45,,
    """
  Fs.files = samples.small_folder(
    calls,
    "10,A > F > J > C > B\n60,D > G > K > C > B",
    "17:25,F,J,arrives,8\n17:25,G,K,arrives,8\n17:31,F,J,arrives,3",
  )
}

test "a hold stays advised for those who board farther down the line" {
  set_up_two_feeders()
  var desk = rehearse("17:30")
  expect desk.press("h").contains("Recorded: C hold 17:40.")
  screen = desk.press("+")
  expect screen.contains("HOLD 17:40 hold 17:40") and not screen.contains("!")
  expect screen.contains("> Hold to 17:40 as chosen 0 50 60 0 advised")
  expect screen.contains("60 B STRANDED, K 18:15")
}

test "a hold stays advised for those who have just been sent to its train" {
  calls = """
    F,A,1,,17:00,
    F,J,1,17:30,,
    C,J,2,,17:35,10
    C,B,1,18:00,,
    U,J,2,,17:39,
    U,B,1,18:10,,
    """
  Fs.files = samples.small_folder(
    calls,
    "10,A > F > J > C > B\n100,J > U > B",
    "17:20,F,J,arrives,10\n17:39,F,J,arrives,20\n17:39,U,J,cancelled,",
  )
  var desk = rehearse("17:30")
  expect desk.press("h").contains("Recorded: C hold 17:42.")
  screen = desk.press("+".repeat(9))
  expect screen.starts_with("J 10 STRANDED")
  expect screen.contains("HOLD 17:42 hold 17:42") and not screen.contains("!")
  expect screen.contains("> Hold to 17:42 as chosen 0 0 100 0 advised")
  expect screen.contains("Hold to 17:52 for F 0 0 110 0 over limit")
}

test "a held train that's reported gone has gone, and the choice stays in the record" {
  (time, wait) = each(("17:43", 3m), ("17:42", 2m))
  add("delays", "{time},RB 31,Alder Junction,departs,0")
  var desk = holding_rb_31()
  expect notices_shown(desk.wait(wait - 1m)) == [false, false, false]
  screen = desk.wait(1m)
  expect notices_shown(screen) == [true, true, true] and not screen.contains("RB 31 to Kelby")
  expect departure(desk, "Millford") == "18:00"
  expect desk.app.board.record.to_csv(desk.app.board.network)
    == "time,train,choice,advice\n17:40,RB 31,hold 17:48,hold 17:48\n"
}

test "a forecast, or any other report, leaves the hold standing" {
  add(
    "delays",
    each(
      "17:41,RB 31,Alder Junction,departs,0",
      "17:43,RB 31,Alder Junction,arrives,0",
      "17:43,RB 31,Millford,departs,0",
    ),
  )
  var desk = holding_rb_31()
  screen = desk.wait(3m)
  expect screen.contains("5:00 RB 31 to Kelby") and not screen.contains("miss RB 31")
}

test "a held train that left part way through its hold took those who were there by then" {
  add("delays", "17:45,RB 31,Alder Junction,departs,2")
  var desk = holding_rb_31()
  screen = desk.wait(5m)
  expect departure(desk) == "17:44" and notices_shown(screen) == [true, true, false]
  expect not screen.contains("on RE 12")
}

test "on a live board, the hold is beaten from the minute of the departure" {
  add("delays", "17:45,RB 31,Alder Junction,departs,1")
  var desk = holding_rb_31(:live)
  _ = desk.wait(2m)
  expect departure(desk) == "17:48"
  expect notices_shown(desk.wait(1m)) == [true, true, true] and departure(desk) == "17:43"
}

test "the hold stands again once a newer report replaces that departure" {
  (report, leaves) = each(
    ("17:44,RB 31,Alder Junction,departs,5", "17:48"),
    ("17:43,RB 31,Alder Junction,arrives,0", "17:48"),
    ("17:41,RB 31,Alder Junction,departs,5", "17:42"),
    ("17:44,RB 31,Millford,arrives,3", "17:42"),
    ("17:44,RB 31,Alder Junction,departs,1", "17:43"),
  )
  add("delays", "17:43,RB 31,Alder Junction,departs,0\n{report}")
  var desk = holding_rb_31()
  _ = desk.wait(4m)
  expect departure(desk) == leaves
}

test "a train that's reported to have left early has gone, from its timetabled minute" {
  add("delays", "17:41,RB 31,Alder Junction,departs,-1")
  var desk = holding_rb_31()
  _ = desk.wait(1m)
  expect departure(desk) == "17:48"
  expect notices_shown(desk.wait(1m)) == [true, true, true] and departure(desk) == "17:42"

  // They were told about RB 33, so they leave on it.
  expect not desk.wait(1h).contains("miss RB 31")
}

test "a platform change doesn't replace the report that a held train has gone" {
  add("delays", "17:43,RB 31,Alder Junction,departs,0\n17:44,RB 31,Alder Junction,platform 4,")
  var desk = holding_rb_31()
  expect notices_shown(desk.wait(4m)) == [true, true, true] and departure(desk) == "17:42"
}

test "a cancellation that's taken back doesn't replace the report that a held train has gone" {
  add("delays", "17:43,RB 31,Alder Junction,departs,0")
  add("delays", "17:44,RB 31,Alder Junction,cancelled,\n17:44,RB 31,Alder Junction,restored,")
  var desk = holding_rb_31()
  expect notices_shown(desk.wait(4m)) == [true, true, true] and departure(desk) == "17:42"
}

test "a train that's cancelled here is off the list, and its hold does nothing until it's restored" {
  add("delays", "17:43,RB 31,Alder Junction,cancelled,\n17:45,RB 31,Alder Junction,restored,")
  var desk = holding_rb_31()
  expect departure(desk, "Millford") == "18:02"
  expect not desk.wait(3m).contains("RB 31 to Kelby")
  expect departure(desk) == "17:42" and departure(desk, "Millford") == "18:00"
  expect desk.wait(2m).contains("3:00 RB 31 to Kelby IC 204 (38) HOLD 17:48 hold 17:48")
  expect departure(desk, "Millford") == "18:02"
}

test "nobody counts on the hold of a cancelled train where it starts again" {
  add("timetable", "M 1,Millford,1,,18:01,\nM 1,Kelby,1,18:30,,")
  add("groups", "6,Millford > M 1 > Kelby")
  add("delays", "17:43,RB 31,Alder Junction,cancelled,\n17:43,RB 31,Millford,restored,")
  add("delays", "17:43,M 1,Millford,cancelled,")
  var desk = rehearse("17:40")
  expect desk.press("{down}h").contains("Recorded: RB 31 hold 17:48.")
  expect desk.wait(3m).contains("M 1 is cancelled. Please take RB 33 at 19:00")
  expect not desk.wait(77m).contains("M 1")
}

test "a train that's held for nobody can be released, but not held again" {
  var desk = Desk.new()
  _ = desk.press("{down}{down}h")
  add("delays", "17:36,IC 204,Alder Junction,arrives,0")
  _ = desk.wait(1s)
  expect desk.wait(2s).contains("GO ! hold 17:49")
  expect desk.press("h").contains("│ Nobody needs this train to wait now.")
  expect desk.app.board.record.choices.size == 1
  expect desk.press("g").contains("Recorded: RB 58 go.")
}

test "a held train stays on the board until it leaves or is released" {
  var board = new_board()
  report_late(edit board, 4)
  choose(edit board, :hold(608))
  board.set_time(607)
  expect first_status(board) == :settled(:hold(608))
  choose(edit board, :go)
  expect board.decisions.is_empty() and board.notices.size == 1
}

test "a recorded hold is taken to be carried out, unless a report says that the train has gone" {
  var board = new_board()
  report_late(edit board, 4)
  choose(edit board, :hold(608))
  board.set_time(607)
  (time, notice_count, leaves_market) = each(("10:04", 0, 624), ("10:05", 1, 621))
  board.set_delays(concat([samples.main_is_late(4), "{time},Branch,Junction,departs,0\n"]))
  expect board.feed.entries.size == 2 and board.notices.size == notice_count
  expect board.outlook.forecast().departure(samples.stop(board.network, "Branch", "Market"))
    == leaves_market
}

fn stranded_count(board: Board, forecast: Forecast, crowd: Crowd) -> Int {
  model.parties(board.network, forecast, crowd)
    .sum(party => if party.arrives is none { party.passengers } else { 0 })
}

// Expects following the advice to strand no more people than leaving things as they are, and a hold
// to stay an option while it does anyone good. Returns how many of those are for no connection.
fn check_holds_in_force(board: Board, crowd: Crowd) -> Int {
  (network, forecast, holds) = (board.network, board.outlook.forecast(), days.holds_on(board))
  var unmatched = 0
  for stop in network.stations[network.junction].stops {
    leaves = model.times(forecast, stop).departs
    if leaves <= max(model.times(board.outlook.reported(), stop).departs, board.now) { continue }
    [decision] = board.decisions.filter(decision => decision.stop == stop)
      else panic("a train that's being held is on the list")
    gone = holds.day_with(stop, board.now)
    advised = if decision.advice() is :hold(until) { holds.day_with(stop, until) } else { gone }
    expect stranded_count(board, advised, crowd) <= stranded_count(board, forecast, crowd)

    balance = model.weigh(network, gone, forecast, crowd)
    waiting = model.waiting_for(network, stop, gone, crowd, until => holds.day_with(stop, until))
    is_matched = waiting.any(party => party.ready == leaves)
    does_good = balance.saved > 0 or balance.rescued > 0
    expect decision.holds.count(hold => hold.until == leaves) == Int(is_matched or does_good)
    if decision.advice() == :hold(leaves) { expect board.status(decision) is :settled(_) }
    if does_good and not is_matched { unmatched += 1 }
  }

  unmatched
}

test "all day, the advice strands no more people than the hold that's in force" {
  set_time_limit(120s)
  kind = each(Day.all)
  var unmatched = 0
  days.each_minute(kind, (board, crowd) => { unmatched += check_holds_in_force(board, crowd) })
  expect unmatched > 30
}
