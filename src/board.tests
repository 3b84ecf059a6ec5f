import ./choices { Choice }
import ./loading
import ./samples

fn new_board(mode: Mode = :live) -> Board {
  Board.new(samples.network("10,West > Main > Junction > Branch > Hill"), mode, Record.new(), 590)
}

fn Board.report(edit self, late: Int) { @set_delays(samples.main_is_late(late)) }

fn Board.choose(edit self, plan: Plan) {
  var record = @record
  decision = @decisions[0]
  record.add(@network, Choice {
    made_at: @now,
    stop: decision.stop,
    plan,
    advice: decision.advice(),
  })

  @set_record(record)
}

fn Board.first_status(self) -> Status { @status(@decisions[0]) }

test "a report raises a decision, and a hold takes its passengers off the notices" {
  var board = new_board()
  expect board.decisions.is_empty() and board.notices.is_empty()
  board.report(4)
  expect board.first_status() == :undecided and board.is_provisional(board.notices[0])
  board.choose(:hold(608))
  expect board.first_status() == :settled(:hold(608)) and board.notices.is_empty()
}

test "a notice is final once the train is let go, has left or can't wait long enough" {
  var board = new_board()
  board.report(4)
  match each(0..3) {
    0 => board.choose(:go)
    1 => board.set_time(605)
    else => board.report(7)
  }

  expect not board.is_provisional(board.notices[0])
}

test "a hold needs another look if the late train loses more time, or makes some up" {
  var board = new_board()
  board.report(4)
  board.choose(:hold(608))
  (late, advice, notice_count) = each((5, Plan.hold(609), 1), (20, Plan.go, 1), (0, Plan.go, 0))
  board.report(late)
  expect board.first_status() == :needs_review(:hold(608))
  expect board.decisions[0].advice() == advice and board.notices.size == notice_count
}

test "a hold that matches no connection is flagged, even if the advice is the same" {
  var board = new_board()
  board.report(4)
  board.choose(:hold(609))
  expect board.first_status() == :needs_review(:hold(609))
}

test "a notice may change again once its choice has been overtaken" {
  var board = new_board()
  board.report(4)
  board.choose(:go)
  board.report(3)
  expect board.first_status() == :needs_review(:go) and board.is_provisional(board.notices[0])
}

test "overruling the advice is final until the advice changes" {
  var board = new_board()
  board.report(4)
  board.choose(:go)
  board.set_time(595)
  expect board.first_status() == :settled(:go)
  board.report(2)
  expect board.first_status() == :needs_review(:go)
}

test "a held train stays on the board until it leaves or is released" {
  var board = new_board()
  board.report(4)
  board.choose(:hold(608))
  board.set_time(607)
  expect board.first_status() == :settled(:hold(608))
  board.choose(:go)
  expect board.decisions.is_empty() and board.notices.size == 1
}

test "a decision goes once its passengers have left by another train, unless it's held for them" {
  files = samples.files("10,West > Main > Junction > Branch > Hill")
  timetable = "{files.timetable}Link,East,2,,10:40,\nLink,Hill,1,10:55,,\n"
  var board =
    Board.new(loading.load(loading.Files { ..files, timetable }), :live, Record.new(), 602)
  board.report(2)
  is_held = each(true, false)
  if is_held { board.choose(:hold(606)) }

  // Main leaves, and the board had said to stay on it.
  board.set_time(603)
  expect board.decisions.is_empty() != is_held and board.notices.is_empty()
  expect board.outlook.outcomes[0].arrival() == if is_held { 641 } else { 655 }
}

test "a recorded hold is taken to be carried out, unless a report says that the train has gone" {
  var board = new_board()
  board.report(4)
  board.choose(:hold(608))
  board.set_time(607)
  (time, notice_count, leaves_market) = each(("10:04", 0, 624), ("10:05", 1, 621))
  board.set_delays(concat([samples.main_is_late(4), "{time},Branch,Junction,departs,0\n"]))
  expect board.feed.entries.size == 2 and board.notices.size == notice_count
  expect board.outlook.forecast.departure(samples.stop(board.network, "Branch", "Market"))
    == leaves_market
}

test "only a rehearsal waits for a report's time" {
  var live = new_board(), rehearsal = new_board(:rehearsal)
  live.set_time(579)
  live.report(4)
  rehearsal.set_time(579)
  rehearsal.report(4)
  expect live.decisions.size == 1 and rehearsal.decisions.is_empty()
  rehearsal.set_time(580)
  expect rehearsal.decisions.size == 1
}

test "the day goes on past midnight while a train is still to leave" {
  var board = new_board()
  board.set_time(1439)
  expect not board.is_day_over()
  board.set_time(1440)
  expect board.is_day_over()
  board.report(900)
  expect not board.is_day_over()
}

// Whatever loads has to be safe to show.
test "a damaged file is refused, or else makes a working board" (file: u8, edits: List<(u16, u8)>) {
  replacements = "0123456789:,>*\n \"-M"
  var files = samples.files("10,West > Main > Junction > Branch > Market > Coast > Harbor\n")
  edit text = match file % 3 {
    0 => files.timetable
    1 => files.walks
    else => files.groups
  }

  var bytes = copy text.bytes
  for (at, pick) in edits.first_items(2) {
    bytes[at % bytes.size] = replacements[pick % replacements.size]
  }

  text = bytes.utf8_lossy()

  network = loading.load(files) catch _ { return }
  var board = Board.new(network, :live, Record.new(), 0)
  board.report(4)
  for notice in board.notices {
    expect not notice.audience(board.network, board.outlook.forecast).is_empty()
    expect not notice.directions(board.network, board.outlook.forecast).is_empty()
  }
}
