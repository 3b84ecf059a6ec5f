// Where passengers have gone, once they've acted on the board's directions.
import ./board { Board }
import ./days
import ./desk { add, rehearse }
import ./example
import ./model { Crowd }
import ./rb_31 { holding_rb_31 }
import ./samples { Day }

with Fs, Disk, FileInfo, FileControl = example.disk()

test "those who are still waiting aren't taken to have caught a train that they let go by" {
  add("timetable", "X 1,Alder Junction,2,,18:10,\nX 1,Southport,1,18:40,,")
  add("delays", "18:05,X 1,Alder Junction,departs,60")
  var desk = rehearse("18:00")
  expect desk.press().contains("miss RE 7. Please take X 1 at 18:10")

  // RE 9 would now have been quicker, but it left at 18:01.
  expect desk.wait(5m).contains("miss RE 7. Please take X 1 at 19:10")
}

test "those who took the train that they were told to can be stranded farther on" {
  add("timetable", "L 1,Alder Junction,2,,18:30,\nL 1,Lakeside,1,19:10,,")
  add("groups", "3,Stowe > IC 204 > Alder Junction > RE 7 > Fenby > S 2 > Lakeside")
  add("delays", "18:10,RE 9,Fenby,arrives,20")
  var desk = rehearse("18:00")
  expect desk.press().contains("Please take RE 9 at 18:01 from platform 2 to Fenby, then take S 4")

  // L 1 is no use to them now. A board that has only just started knows that too.
  var restarted = rehearse("18:10")
  for screen in [desk.wait(10m), restarted.press()] {
    expect screen.contains("STRANDED 3 for Lakeside on RE 9 (Fenby 18:40) miss S 4.")
    expect not screen.contains("L 1")
  }
}

// Five people reach RB 31's platform at 17:40 and miss K 1, but the board only hears so at 17:44.
fn add_late_news(home: Str) {
  add("timetable", "K 1,Alder Junction,6,,17:41,\nK 1,{home},1,18:10,,")
  add("timetable", "F 1,Brook,1,,17:00,\nF 1,Alder Junction,4,17:35,,")
  add("groups", "5,Brook > F 1 > Alder Junction > K 1 > {home}")
  add("delays", "17:44,F 1,Alder Junction,arrives,5")
}

test "those who were sent to a held train after it had gone aren't counted on board" {
  add_late_news("Kelby")
  add("delays", "17:46,RB 31,Alder Junction,departs,0")
  var desk = holding_rb_31()

  // They were in the station at 17:42, but nobody had told them to take RB 31.
  expect desk.wait(4m).contains("miss K 1. Please take RB 31 at 17:48")
  expect desk.wait(2m).contains("miss K 1. Please take RB 33 at 18:42")
}

test "nor are they counted on a train that they were later sent to from that one" {
  add_late_news("Seaview")
  add("timetable", "M 1,Millford,1,,18:05,\nM 1,Seaview,1,18:25,,")
  add("timetable", "M 2,Millford,1,,18:15,\nM 2,Seaview,1,18:35,,")
  add("delays", "17:50,RB 31,Millford,arrives,12\n18:20,RB 31,Alder Junction,departs,0")
  var desk = holding_rb_31()
  expect desk.wait(10m).contains("miss M 1. Please take M 2 at 18:15")
  expect desk.wait(30m).contains("STRANDED 5 for Seaview on F 1 (Alder Junction 17:40) miss K 1.")
}

// Returns how many groups are on a detour that has gone wrong in its turn.
fn check(board: Board, crowd: Crowd) -> Int {
  (network, forecast, holds) = (board.network, board.outlook.forecast(), days.holds_on(board))
  expect forecast == holds.day()
  var twice_missed = 0
  for i, group in network.groups {
    outcome = board.outlook.prospects[i].outcome
    setback = model.first_setback(network, forecast, group, crowd)
    expect outcome.setback() == setback
    expect outcome.arrival() == model.homecoming(network, forecast, group, crowd)?.0
    if setback is not none and crowd.journey(network, forecast, group) != group {
      twice_missed += 1
    }
  }

  for decision in board.decisions {
    gone = holds.day_with(decision.stop, board.now)
    for hold in decision.holds {
      held = holds.day_with(decision.stop, hold.until)
      expect hold.balance == model.weigh(network, gone, held, crowd)
    }
  }

  twice_missed
}

test "all day, each group is where the board's directions have taken it" {
  set_time_limit(120s)
  kind = each(Day.all)
  var twice_missed = 0, riding_on = 0
  days.each_minute(kind, (board, crowd) => {
    twice_missed += check(board, crowd)
    riding_on += board.network.groups.count(
      group => model.rides_on(board.network, board.outlook.forecast(), group, crowd)
    )
  })

  expect twice_missed > 100
  if kind is :bad | :chaotic { expect riding_on > 50 }
}
