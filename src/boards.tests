// A board with no screen, on the sample railway. Ten people change from Main to Branch.
import ./board { Board, Mode, Status }
import ./choices { Choice, Record }
import ./decision { Plan }
import ./samples

// The time is 9:50.
pub fn new_board(mode: Mode = :live) -> Board {
  Board.new(samples.network("10,West > Main > Junction > Branch > Hill"), mode, Record.new(), 590)
}

pub fn report_late(edit board: Board, minutes: Int) {
  board.set_delays(samples.main_is_late(minutes))
}

// Records a choice for the first train on the list.
pub fn choose(edit board: Board, plan: Plan) {
  var record = board.record
  decision = board.decisions[0]
  choice = Choice { made_at: board.now, stop: decision.stop, plan, advice: decision.advice() }
  record.add(board.network, choice)
  board.set_record(record)
}

pub fn first_status(board: Board) -> Status { board.status(board.decisions[0]) }
