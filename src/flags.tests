// The `!` beside a choice that news has overtaken.
import random
import ./boards { choose, first_status, new_board, report_late }
import ./decision { Plan }
import ./desk { add, down, go_live, notices_on, rehearse, right }
import ./example
import ./forecast { Report }
import ./samples
import ./shift { Shift }

with Fs, Disk, FileInfo, FileControl = example.disk()

// Without it, those who miss RB 31 are stranded.
const no_later_service = "17:41,RB 33,Alder Junction,cancelled,"

test "letting a train go is flagged once that strands people, until it's chosen again" {
  add("delays", no_later_service)
  var desk = rehearse("17:40")
  expect desk.press("{down}g").contains("HOLD 17:48 go")
  flagged = desk.press("+")
  expect flagged.contains("HOLD 17:48 ! go") and flagged.contains("2 to decide")
  expect flagged.contains("Unless held: STRANDED 30 for Kelby")
  _ = desk.wait(2s)
  cleared = desk.press("g")
  expect not cleared.contains("!") and cleared.contains("1 to decide")
}

test "it isn't flagged while only minutes are at stake" {
  var desk = rehearse("17:40")
  screen = desk.press("{down}g+")
  expect screen.contains("HOLD 17:48 go") and screen.contains("1 to decide")
}

test "a restart keeps both the flag and its clearing, even within one minute" {
  var desk = go_live("17:41")
  expect desk.press("g").contains("HOLD 17:48 go")
  add("delays", no_later_service)
  desk = go_live("17:41")
  expect desk.press().contains("HOLD 17:48 ! go")
  expect desk.press("g").contains("HOLD 17:48 go")
  desk = go_live("17:41")
  expect desk.press().contains("HOLD 17:48 go")
}

test "a record that doesn't say what was at stake still opens, and is flagged if people are" {
  Fs.files["day/decisions-2027-01-07.csv"] =
    concat(["time,train,choice,advice\n17:40,RB 31,go,hold 17:48\n"])
  var desk = go_live("17:41")
  expect desk.press().contains("HOLD 17:48 go")
  add("delays", no_later_service)
  expect desk.wait(1s).contains("HOLD 17:48 ! go")
}

test "a hold that's longer than it need be is flagged until it's chosen again" {
  add("delays", "17:41,IC 204,Alder Junction,arrives,8")
  var desk = rehearse("17:40")
  expect desk.press("{down}h+").contains("HOLD 17:47 ! hold 17:48")
  _ = desk.wait(2s)
  expect desk.press("{right}h").contains("HOLD 17:47 hold 17:48")
}

test "a hold is flagged once the train that it was for ends short" {
  calls = """
    F,A,1,,17:00,
    F,M,1,17:15,17:16,
    F,J,1,17:30,,
    C,J,2,,17:48,5
    C,B,1,18:10,,
    """
  reports = "16:55,F,A,departs,20\n17:05,F,M,cancelled,"
  Fs.files = samples.small_folder(calls, "40,A > F > J > C > B", reports)
  var desk = rehearse("17:04")
  expect desk.press("h").contains("HOLD 17:52 hold 17:52")
  screen = desk.press("+")
  expect notices_on(screen)
    == ["STRANDED 40 for B starting at A (17:00): F ends at M. There is no later service."]
  expect screen.contains("GO ! hold 17:52")
  expect screen.contains("Nobody needs this train to wait now.")
}

test "a hold needs another look if the late train loses more time, or makes some up" {
  var board = new_board()
  report_late(edit board, 4)
  choose(edit board, :hold(608))
  (late, advice, notice_count) = each((5, Plan.hold(609), 1), (20, Plan.go, 1), (0, Plan.go, 0))
  report_late(edit board, late)
  expect first_status(board) == :needs_review(:hold(608))
  expect board.decisions[0].advice() == advice and board.notices.size == notice_count
}

test "a hold that matches no connection is flagged, even if the advice is the same" {
  var board = new_board()
  report_late(edit board, 4)
  choose(edit board, :hold(609))
  expect first_status(board) == :needs_review(:hold(609))
}

test "a notice may change again once its choice has been overtaken" {
  var board = new_board()
  report_late(edit board, 4)
  choose(edit board, :go)
  report_late(edit board, 3)
  expect first_status(board) == :needs_review(:go) and board.is_provisional(board.notices[0])
}

test "overruling the advice is final until the advice changes" {
  var board = new_board()
  report_late(edit board, 4)
  choose(edit board, :go)
  board.set_time(595)
  expect first_status(board) == :settled(:go)
  report_late(edit board, 2)
  expect first_status(board) == :needs_review(:go)
}

test "a choice is flagged just when it's overtaken, through bad news, restarts and choosing again" {
  set_time_limit(120s)
  var raised_stakes = 0
  for seed in 0..20 {
    var rng = random.new(u32(seed))
    var shift = Shift.new(edit rng)
    for _ in 0..12 {
      _ = shift.check()
      shift.select(edit rng)
      shift.choose(is_hold: rng.below(4) == 0)
      shift.report(samples.random_news(edit rng, shift.network, :bad))

      // The stakes mostly rise when someone's later service is cancelled.
      services = shift.desk.app.board.notices.filter_map(
        notice => if notice.outcome is :rerouted(_, route, _) { route[0].from } else { none }
      )
      if rng.choice(services) is some(stop) { shift.report(Report { stop, event: :cancelled }) }

      if rng.below(3) == 0 { shift.restart() }
    }

    raised_stakes += shift.raised_stakes
  }

  expect raised_stakes > 5
}
