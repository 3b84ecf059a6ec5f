// Who keeps to a very late train, because their connection at the junction could wait for them.
import ./forecast { Forecast, Forecasts }
import ./journey { Outcome }
import ./network { Group, Network, Stop }
import ./setbacks { History, long_delay }
import ./walks { Change }

// What becomes of a group on one forecast. `spared_legs` is how many legs they keep to however late
// those are: all before their connection, or else none. It's judged afresh for each forecast.
pub data Prospect { outcome: Outcome, spared_legs: Size }

// `trial` is the forecast with holds, or that with one train rescheduled.
pub fn Prospect.of(
  network: Network,
  forecasts: Forecasts,
  trial: Forecast,
  group: Group,
  history: History,
) -> Prospect {
  claim result.outcome.is_right(network, trial, group, history, result.spared_legs)
  claim if network.is_sound() and trial.is_for(network) {
    result.outcome.is_best(network, trial, group, history)
  }

  spared_legs = count_spared_legs(network, forecasts, trial, group, history)
  Prospect { outcome: journey.travel(network, trial, group, history, spared_legs), spared_legs }
}

pub fn Prospect.is_riding_on(self) -> Bool { @spared_legs > 0 }

fn count_spared_legs(
  network: Network,
  forecasts: Forecasts,
  trial: Forecast,
  group: Group,
  history: History,
) -> Size {
  legs = group.legs
  late = legs.find_where(leg => {
    trial.lateness(leg.from) >= long_delay and not trial.has_left(leg.from)
  }) else return 0

  farther = legs[late + 1..].find_where(leg => network.call(leg.from).station == network.junction)
  count = late + 1 + (farther else return 0)
  connection = legs[count].from
  if forecasts.with_holds.has_left(connection) { return 0 }

  // A hold that has been chosen for them mustn't change the answer, so it's taken off.
  is_spared = if trial.departure(connection)
      > max(forecasts.reported.departure(connection), trial.now) {
    var gone = copy trial
    gone.reschedule(forecasts.reported, connection, gone.now)
    should_ride_on(network, gone, group, history, count)
  } else {
    should_ride_on(network, trial, group, history, count)
  }

  if is_spared { count } else { 0 }
}

// Whether they'd miss the train after this many legs, though it could wait for them within its
// limit, and no route gets them home sooner than riding on and missing it.
fn should_ride_on(
  network: Network,
  gone: Forecast,
  group: Group,
  history: History,
  count: Size,
) -> Bool {
  to = group.legs[count].from
  setback = setbacks.first(network, gone, group.legs, history, spared_legs: count) else return false
  if setback.to != to or setback.cause != :missed { return false }
  ready = Change { from: setback.from, to }.ready(network, gone, history.waypoints)
  if ready > network.call(to).planned.departs + network.call(to).hold_limit { return false }
  by_any_route = journey.travel(network, gone, group, history)
  riding_on = journey.travel(network, gone, group, history, spared_legs: count)
  not by_any_route.is_better_than(riding_on)
}
