import ./boards { choose, first_status, new_board, report_late }
import ./loading
import ./samples

test "a report raises a decision, and a hold takes its passengers off the notices" {
  var board = new_board()
  expect board.decisions.is_empty() and board.notices.is_empty()
  report_late(edit board, 4)
  expect first_status(board) == :undecided and board.is_provisional(board.notices[0])
  choose(edit board, :hold(608))
  expect first_status(board) == :settled(:hold(608)) and board.notices.is_empty()
}

test "a notice is final once the train is let go, has left or can't wait long enough" {
  var board = new_board()
  report_late(edit board, 4)
  match each(0..3) {
    0 => choose(edit board, :go)
    1 => board.set_time(605)
    else => report_late(edit board, 7)
  }

  expect not board.is_provisional(board.notices[0])
}

test "a decision goes once its passengers have left by another train, unless it's held for them" {
  files = samples.files("10,West > Main > Junction > Branch > Hill")
  timetable = "{files.timetable}Link,East,2,,10:40,\nLink,Hill,1,10:55,,\n"
  var board =
    Board.new(loading.load(loading.Files { ..files, timetable }), :live, Record.new(), 602)
  report_late(edit board, 2)
  is_held = each(true, false)
  if is_held { choose(edit board, :hold(606)) }

  // Main leaves, and the board had said to stay on it.
  board.set_time(603)
  expect board.decisions.is_empty() != is_held and board.notices.is_empty()
  expect board.outlook.prospects[0].outcome.arrival() == if is_held { 641 } else { 655 }
}

// Whatever loads has to be safe to show.
test "a damaged file is refused, or else makes a working board" (file: u8, edits: List<(u16, u8)>) {
  replacements = "0123456789:,>*\n \"-M"
  var files = samples.files("10,West > Main > Junction > Branch > Market > Coast > Harbor\n")
  edit text = match file % 3 {
    0 => files.timetable
    1 => files.walks
    else => files.groups
  }

  var bytes = copy text.bytes
  for (at, pick) in edits.first_items(2) {
    bytes[at % bytes.size] = replacements[pick % replacements.size]
  }

  text = bytes.utf8_lossy()

  network = loading.load(files) catch _ { return }
  var board = Board.new(network, :live, Record.new(), 0)
  report_late(edit board, 4)
  for notice in board.notices {
    expect not notice.audience(board.network, board.outlook.forecast()).is_empty()
    expect not notice.directions(board.network, board.outlook.forecast()).is_empty()
  }
}
