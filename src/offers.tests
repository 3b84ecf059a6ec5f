// Whom a hold is offered for.
import ./board { Board }
import ./days
import ./model { Crowd }
import ./samples { Day }

// Tries every hold of every train for those who are stranded at the junction, and expects to be
// offered each train that would get them home. Returns how many of those aren't their own train.
fn check_rescues(board: Board, crowd: Crowd) -> Int {
  (network, forecast, holds) = (board.network, board.outlook.forecast, days.holds_on(board))
  var rescues = 0
  for i, group in network.groups {
    :stranded(setback) = board.outlook.outcomes[i] else continue
    if network.call(setback.from.stop).station != network.junction { continue }
    for stop in network.stations[network.junction].stops {
      (call, leaves) = (network.call(stop), model.times(forecast, stop).departs)
      if leaves <= board.now or model.is_cancelled(forecast, stop) { continue }
      for until in leaves + 1..=call.planned.departs + call.hold_limit {
        held = holds.day_with(stop, until)
        if not model.can_change(
          network,
          held,
          setback.from,
          stop,
          crowd.turns_at(group, setback.from),
        ) {
          continue
        }

        if model.homecoming(network, held, group, crowd) is none { continue }
        expect board.decisions.any(
          decision => decision.stop == stop and decision.holds.any(hold => {
            hold.until <= until
              and hold.effects.any(
                effect => effect.group == i and effect.if_held.arrival() is not none
              )
          })
        )
        if stop != setback.to { rescues += 1 }
        break
      }
    }
  }

  rescues
}

test "all day, no hold that would rescue those stranded at the junction is missed" {
  set_time_limit(120s)
  kind = each(Day.all)
  var rescues = 0
  days.each_minute(kind, (board, crowd) => { rescues += check_rescues(board, crowd) })
  expect rescues > 30
}
