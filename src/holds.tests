// What the board makes of a choice once there's more news.
import ./board { Board }
import ./days
import ./desk { add, down, go_live, rehearse, right }
import ./example
import ./forecast { Forecast }
import ./model { Crowd }
import ./samples { Day }

with Fs, Disk, FileInfo, FileControl = example.disk()

// C is held to 17:40 for 10 people at J. At 17:31 they no longer need it, but 60 at K do.
fn set_up_two_feeders() {
  calls = """
    F,A,1,,17:00,
    F,J,1,17:30,,
    C,J,2,,17:35,10
    C,K,2,17:50,17:51,
    C,B,1,18:10,,
    G,D,1,,17:20,
    G,K,1,17:45,,
    """
  Fs.files = samples.small_folder(
    calls,
    "10,A > F > J > C > B\n60,D > G > K > C > B",
    "17:25,F,J,arrives,8\n17:25,G,K,arrives,8\n17:31,F,J,arrives,3",
  )
}

test "a hold stays advised for those who board farther down the line" {
  set_up_two_feeders()
  var desk = rehearse("17:30")
  expect desk.press("h").contains("Recorded: C hold 17:40.")
  screen = desk.press("+")
  expect screen.contains("HOLD 17:40 hold 17:40") and not screen.contains("!")
  expect screen.contains("> Hold to 17:40 as chosen 0 50 60 0 advised")
  expect screen.contains("60 B STRANDED, K 18:15")
}

test "a hold stays advised for those who have just been sent to its train" {
  calls = """
    F,A,1,,17:00,
    F,J,1,17:30,,
    C,J,2,,17:35,10
    C,B,1,18:00,,
    U,J,2,,17:39,
    U,B,1,18:10,,
    """
  Fs.files = samples.small_folder(
    calls,
    "10,A > F > J > C > B\n100,J > U > B",
    "17:20,F,J,arrives,10\n17:39,F,J,arrives,20\n17:39,U,J,cancelled,",
  )
  var desk = rehearse("17:30")
  expect desk.press("h").contains("Recorded: C hold 17:42.")
  screen = desk.press("+".repeat(9))
  expect screen.starts_with("J 10 STRANDED")
  expect screen.contains("HOLD 17:42 hold 17:42") and not screen.contains("!")
  expect screen.contains("> Hold to 17:42 as chosen 0 0 100 0 advised")
  expect screen.contains("Hold to 17:52 for F 0 0 110 0 over limit")
}

// Without it, those who miss RB 31 are stranded.
const no_later_service = "17:41,RB 33,Alder Junction,cancelled,"

test "letting a train go is flagged once that strands people, until it's chosen again" {
  add("delays", no_later_service)
  var desk = rehearse("17:40")
  expect desk.press("{down}g").contains("HOLD 17:48 go")
  flagged = desk.press("+")
  expect flagged.contains("HOLD 17:48 ! go") and flagged.contains("2 to decide")
  expect flagged.contains("Unless held: STRANDED 30 for Kelby")
  _ = desk.wait(2s)
  cleared = desk.press("g")
  expect not cleared.contains("!") and cleared.contains("1 to decide")
}

test "it isn't flagged while only minutes are at stake" {
  var desk = rehearse("17:40")
  screen = desk.press("{down}g+")
  expect screen.contains("HOLD 17:48 go") and screen.contains("1 to decide")
}

test "a restart keeps both the flag and its clearing, even within one minute" {
  var desk = go_live("17:41")
  expect desk.press("g").contains("HOLD 17:48 go")
  add("delays", no_later_service)
  desk = go_live("17:41")
  expect desk.press().contains("HOLD 17:48 ! go")
  expect desk.press("g").contains("HOLD 17:48 go")
  desk = go_live("17:41")
  expect desk.press().contains("HOLD 17:48 go")
}

test "a record that doesn't say what was at stake still opens, and is flagged if people are" {
  Fs.files["day/decisions-2027-01-07.csv"] =
    concat(["time,train,choice,advice\n17:40,RB 31,go,hold 17:48\n"])
  var desk = go_live("17:41")
  expect desk.press().contains("HOLD 17:48 go")
  add("delays", no_later_service)
  expect desk.wait(1s).contains("HOLD 17:48 ! go")
}

test "a hold that's longer than it need be is flagged until it's chosen again" {
  add("delays", "17:41,IC 204,Alder Junction,arrives,8")
  var desk = rehearse("17:40")
  expect desk.press("{down}h+").contains("HOLD 17:47 ! hold 17:48")
  _ = desk.wait(2s)
  expect desk.press("{right}h").contains("HOLD 17:47 hold 17:48")
}

fn stranded_count(board: Board, forecast: Forecast, crowd: Crowd) -> Int {
  model.parties(board.network, forecast, crowd)
    .sum(party => if party.arrives is none { party.passengers } else { 0 })
}

// Expects following the advice to strand no more people than leaving things as they are, and a hold
// to stay an option while it does anyone good. Returns how many of those are for no connection.
fn check_holds_in_force(board: Board, crowd: Crowd) -> Int {
  (network, forecast, holds) = (board.network, board.outlook.forecast, days.holds_on(board))
  var unmatched = 0
  for stop in network.stations[network.junction].stops {
    leaves = model.times(forecast, stop).departs
    if leaves <= max(model.times(board.outlook.reported, stop).departs, board.now) { continue }
    [decision] = board.decisions.filter(decision => decision.stop == stop)
      else panic("a train that's being held is on the list")
    gone = holds.day_with(stop, board.now)
    advised = if decision.advice() is :hold(until) { holds.day_with(stop, until) } else { gone }
    expect stranded_count(board, advised, crowd) <= stranded_count(board, forecast, crowd)

    balance = model.weigh(network, gone, forecast, crowd)
    waiting = model.waiting_for(network, stop, gone, crowd, until => holds.day_with(stop, until))
    is_matched = waiting.any(party => party.ready == leaves)
    does_good = balance.saved > 0 or balance.rescued > 0
    expect decision.holds.count(hold => hold.until == leaves) == Int(is_matched or does_good)
    if decision.advice() == :hold(leaves) { expect board.status(decision) is :settled(_) }
    if does_good and not is_matched { unmatched += 1 }
  }

  unmatched
}

test "all day, the advice strands no more people than the hold that's in force" {
  set_time_limit(120s)
  kind = each(Day.all)
  var unmatched = 0
  days.each_minute(kind, (board, crowd) => { unmatched += check_holds_in_force(board, crowd) })
  expect unmatched > 30
}
