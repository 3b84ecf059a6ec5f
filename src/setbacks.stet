// Where a journey first goes wrong, and why.
import ./clock { Time }
import ./forecast { Forecast }
import ./network { Leg, Network, Place, Stop, place_before }
import ./routes { walk_fits }
import ./walks { Change, Waypoint }

// Those who are about to board a train that's this many minutes late are given a route afresh.
pub const long_delay = 20

// A train is missed if the walk doesn't fit. For any other cause, it's lost.
pub type Cause = missed | cancelled | ends_short(at: Stop) | late(minutes: Int)

// Passengers at `from` can't go on as they meant to, by the departure at `to`. Those are the same
// stop if they're starting out, or are on board where the train ends short. `has_got_off` is
// whether they've left the train that they arrived on, and would have to walk back to it.
pub data Setback { from: Place, to: Stop, cause: Cause, has_got_off: Bool = false }

// In each minute from `since` until just before `until`, a group was to let this departure go
// without them. If the train left straight after one of those, they weren't on it, whatever has
// been reported since.
pub data LetGo { stop: Stop, cause: Cause, since: Time, until: Time }

// What has happened to a group so far, oldest first.
pub data History { let_go: [LetGo] = [], waypoints: [Waypoint] = [] }

fn LetGo.stands(self, forecast: Forecast) -> Bool { @since < forecast.departure(@stop) <= @until }

spec fn LetGo.applies(self, forecast: Forecast, stop: Stop) -> Bool {
  @stop == stop and @since < forecast.departs(stop) <= @until
}

// Whether they were told that their train ended here, and it has gone on without them.
spec fn got_off_at(forecast: Forecast, let_go: [LetGo], stop: Stop) -> Bool {
  any told in let_go {
    told.applies(forecast, stop) and told.cause == :ends_short(stop)
  }
}

// Where they are before this leg.
spec fn comes_from(legs: [Leg], i: Int) -> Place {
  require 0 <= i < legs.size

  Place { stop: if i == 0 { legs[0].from } else { legs[i - 1].to }, is_origin: i == 0 }
}

// Whether this leg's train leaves, and the full walk to it fits.
spec fn can_board(
  network: Network,
  forecast: Forecast,
  legs: [Leg],
  waypoints: [Waypoint],
  i: Int,
) -> Bool {
  leg = legs.get(i) else return false
  not forecast.cancels(leg.from)
    and walk_fits(network, forecast, comes_from(legs, i), waypoints, leg.from)
}

// Whether those who can board keep to this train.
spec fn is_kept(forecast: Forecast, history: History, spared_legs: Size, leg: Leg, i: Int) -> Bool {
  if forecast.departs(leg.from) > forecast.now {
    forecast.runs_through(leg) and (forecast.late_by(leg.from) < 20 or i < spared_legs)
  } else {
    every told in history.let_go { not told.applies(forecast, leg.from) }
  }
}

// Whether this is why they don't.
spec fn is_reason(forecast: Forecast, let_go: [LetGo], leg: Leg, cause: Cause) -> Bool {
  if forecast.departs(leg.from) <= forecast.now {
    return any told in let_go { told.applies(forecast, leg.from) and told.cause == cause }
  }

  match cause {
    :ends_short(end) => forecast.is_first_cancelled(leg, end)
    :late(minutes) =>
      forecast.runs_through(leg) and minutes == forecast.late_by(leg.from) and minutes >= 20
    :missed | :cancelled => false
  }
}

// Whether they ride the whole of this leg.
pub spec fn is_clear(
  network: Network,
  forecast: Forecast,
  legs: [Leg],
  history: History,
  spared_legs: Size,
  i: Int,
) -> Bool {
  can_board(network, forecast, legs, history.waypoints, i)
    and is_kept(forecast, history, spared_legs, legs[i], i)
    and forecast.runs_through(legs[i])
    and every stop: Stop {
      if legs[i].leaves(stop) and stop != legs[i].from {
        not got_off_at(forecast, history.let_go, stop)
      }
    }
}

// Whether this is the first thing to go wrong on that leg.
spec fn Setback.is_on(
  self,
  network: Network,
  forecast: Forecast,
  legs: [Leg],
  history: History,
  spared_legs: Size,
  i: Int,
) -> Bool {
  leg = legs.get(i) else return false
  is_boarding = @from == comes_from(legs, i) and @to == leg.from
  if forecast.cancels(leg.from) { return is_boarding and @cause is :cancelled }
  if not can_board(network, forecast, legs, history.waypoints, i) {
    return is_boarding and @cause is :missed
  }

  if not is_kept(forecast, history, spared_legs, leg, i) {
    return is_boarding and is_reason(forecast, history.let_go, leg, @cause)
  }

  @cause == :ends_short(@to)
    and @from == Place { stop: @to }
    and leg.leaves(@to)
    and @to != leg.from
    and forecast.runs_through(Leg { ..leg, to: @to })
    and (forecast.cancels(@to) or got_off_at(forecast, history.let_go, @to))
}

pub spec fn Setback.is_first(
  self,
  network: Network,
  forecast: Forecast,
  legs: [Leg],
  history: History,
  spared_legs: Size,
) -> Bool {
  any i in 0..legs.size {
    @is_on(network, forecast, legs, history, spared_legs, i)
      and every j in 0..i { is_clear(network, forecast, legs, history, spared_legs, j) }
  }
}

// They keep to their first `spared_legs` however late those are, as lateness.stet decides.
pub fn first(
  network: Network,
  forecast: Forecast,
  legs: [Leg],
  history: History,
  spared_legs: Size = 0,
) -> Setback? {
  claim (result is none)
    == every i in 0..legs.size { is_clear(network, forecast, legs, history, spared_legs, i) }
  claim if result is some(setback) {
    setback.is_first(network, forecast, legs, history, spared_legs)
  }

  // **Nobody loses a train on an ordinary day.**
  claim if history.let_go.is_empty()
      and every stop: Stop { not forecast.cancels(stop) and forecast.late_by(stop) < 20 } {
    if result is some(setback) { setback.cause is :missed }
  }

  for i in 0..legs.size {
    if on_leg(network, forecast, legs, history, spared_legs, i) is some(setback) { return setback }
  }

  none
}

fn on_leg(
  network: Network,
  forecast: Forecast,
  legs: [Leg],
  history: History,
  spared_legs: Size,
  i: Size,
) -> Setback? {
  claim (result is none) == is_clear(network, forecast, legs, history, spared_legs, i)
  claim if result is some(setback) {
    setback.is_on(network, forecast, legs, history, spared_legs, i)
  }

  (leg, from, to) = (legs[i], place_before(legs, i), legs[i].from)
  reason: Cause? = if forecast.is_cancelled(to) {
    :cancelled
  } else if not Change { from, to }.is_made(network, forecast, history.waypoints) {
    :missed
  } else if forecast.has_left(to) {
    history.let_go.first_where(told => told.stop == to and told.stands(forecast))?.cause
  } else if i < spared_legs and forecast.ends_at(leg) is none {
    none
  } else {
    drawback(forecast, leg)
  }

  if reason is some(cause) { return Setback.new(forecast, history, from, to, cause) }

  // They're on board. A train that's restored after it was to go on has gone on without them.
  short = forecast.ends_at(leg)
  last = short?.call else leg.to.call
  got_off = history.let_go.first_where(told => {
    told.cause == :ends_short(told.stop)
      and told.stop.train == to.train
      and to.call < told.stop.call < last
      and told.stands(forecast)
  })

  end = got_off?.stop else try short
  Setback.new(forecast, history, Place { stop: end }, end, :ends_short(end))
}

fn Setback.new(
  forecast: Forecast,
  history: History,
  from: Place,
  to: Stop,
  cause: Cause,
) -> Setback {
  Setback { from, to, cause, has_got_off: walks.has_got_off(forecast, from, history.waypoints) }
}

// Returns why someone who could board this leg's train would lose it, as the reports stand.
pub fn drawback(forecast: Forecast, leg: Leg) -> Cause? {
  if forecast.ends_at(leg) is some(end) { return :ends_short(end) }
  late_cause(forecast, leg.from)
}

// Returns how late this departure is, if that's enough for its train to be lost.
pub fn late_cause(forecast: Forecast, stop: Stop) -> Cause? {
  minutes = forecast.lateness(stop)
  if minutes >= long_delay { :late(minutes) } else { none }
}
