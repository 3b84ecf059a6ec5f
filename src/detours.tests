// Where passengers have gone, once they've acted on the board's directions.
import ./board { Board }
import ./days
import ./model { Crowd }
import ./samples { Day }

// Returns how many groups are on a detour that has gone wrong in its turn.
fn check(board: Board, crowd: Crowd) -> Int {
  (network, forecast, holds) = (board.network, board.outlook.forecast, days.holds_on(board))
  expect forecast == holds.day()
  var twice_missed = 0
  for i, group in network.groups {
    outcome = board.outlook.outcomes[i]
    setback = model.first_setback(network, forecast, group, crowd)
    expect outcome.setback() == setback
    expect outcome.arrival() == model.homecoming(network, forecast, group, crowd)?.0
    if setback is not none and crowd.journey(network, forecast, group) != group {
      twice_missed += 1
    }
  }

  for decision in board.decisions {
    gone = holds.day_with(decision.stop, board.now)
    for hold in decision.holds {
      held = holds.day_with(decision.stop, hold.until)
      expect hold.balance == model.weigh(network, gone, held, crowd)
    }
  }

  twice_missed
}

test "all day, each group is where the board's directions have taken it" {
  set_time_limit(120s)
  kind = each(Day.all)
  var twice_missed = 0, riding_on = 0
  days.each_minute(kind, (board, crowd) => {
    twice_missed += check(board, crowd)
    riding_on += board.network.groups.count(
      group => model.rides_on(board.network, board.outlook.forecast, group, crowd)
    )
  })

  expect twice_missed > 100
  if kind is :bad | :chaotic { expect riding_on > 50 }
}
