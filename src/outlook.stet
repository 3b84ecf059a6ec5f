// How the day will go as things stand.
import ./clock { Time }
import ./decision { Decision, Window }
import ./detours { Detours }
import ./forecast { Forecast, Forecasts }
import ./lateness { Prospect }
import ./network { Network, Stop }
import ./walks { Change, Waypoint }

pub type Outlook {
  pub readonly forecasts: Forecasts,
  pub readonly detours: Detours,
  // This has an entry for each of the network's groups.
  pub readonly prospects: List<Prospect>,
}

// Whether `held` is `reported` with these holds. A train runs as reported, and leaves a call where
// it's held when that hold ends, unless a hold farther back has made it late.
pub spec fn is_held_by(held: Forecast, reported: Forecast, holds: Map<Stop, Time>) -> Bool {
  held.is_no_earlier_than(reported) and every stop: Stop {
    (held.arrives(stop) == reported.arrives(stop)
        and held.departs(stop) == max(reported.departs(stop), holds.get(stop) else 0))
      or any other, _ in holds { other.train == stop.train and other.call < stop.call }
  }
}

pub fn Outlook.new(
  network: Network,
  take reported: Forecast,
  holds: Map<Stop, Time>,
  take detours: Detours = Detours.new(),
) -> Outlook {
  // **A hold keeps its train until the time that was chosen, and moves no other train.**
  claim result.reported() == old reported
    and is_held_by(result.forecast(), result.reported(), holds)

  // Every group's journey is followed on those times.
  claim identical(result.detours, old detours)
  claim result.prospects.size == network.groups.size
  claim if network.is_sound() and result.reported().is_for(network) {
    every i, prospect in result.prospects {
      group = result.detours.journey(network, result.forecast(), i)
      history = result.detours.history(i)
      prospect.outcome.is_right(network, result.forecast(), group, history, prospect.spared_legs)
        and prospect.outcome.is_best(network, result.forecast(), group, history)
    }
  }

  var forecast = reported
  for stop, until in holds {
    invariant forecast.is_no_earlier_than(reported)
    invariant every at: Stop {
      applied = if _rest.has(at) { 0 } else { holds.get(at) else 0 }
      (forecast.arrives(at) == reported.arrives(at)
          and forecast.departs(at) == max(reported.departs(at), applied))
        or any other, _ in holds { other.train == at.train and other.call < at.call }
    }

    forecast.hold(stop, until)
  }

  forecasts = Forecasts { reported, with_holds: forecast }
  prospects = List.filled_by(network.groups.size, i => {
    group = detours.journey(network, forecasts.with_holds, i)
    Prospect.of(network, forecasts, forecasts.with_holds, group, detours.history(i))
  })

  Outlook { forecasts, detours, prospects }
}

// The times that the board shows.
pub fn Outlook.forecast(self) -> read Forecast { @forecasts.with_holds }

pub fn Outlook.reported(self) -> read Forecast { @forecasts.reported }

// Whether the decision has the timetable's departure and limit for its train, and has that train go
// no sooner than it's reported to, or than now.
pub spec fn Outlook.is_basis_of(self, decision: Decision, network: Network) -> Bool {
  network.listed(decision.stop) is some(call)
    and decision.window.planned == call.planned.departs
    and decision.window.limit == call.hold_limit
    and decision.window.earliest == max(@reported().departs(decision.stop), @forecast().now)
}

pub fn Outlook.waypoints(self, group: Size) -> [Waypoint] { @detours.history(group).waypoints }

pub fn Outlook.window(self, network: Network, stop: Stop) -> Window {
  call = network.call(stop)
  earliest = max(@reported().departure(stop), @forecast().now)
  Window { planned: call.planned.departs, earliest, limit: call.hold_limit }
}

// Returns the end of the hold that this change needs, if it's at one station and the limit allows.
pub fn Outlook.wait_for(
  self,
  network: Network,
  gone: Forecast,
  change: Change,
  waypoints: [Waypoint],
) -> Time? {
  if network.call(change.from.stop).station != network.call(change.to).station { return none }
  ready = change.ready(network, gone, waypoints)
  if @window(network, change.to).allows(ready) { ready } else { none }
}
