// Which train each group is waiting for, and so which news starts their walk again.
import ./clock { Time }
import ./forecast { Forecast }
import ./journey { Outcome }
import ./network { Leg, Network, Place, Stop }
import ./setbacks { Cause, Setback }
import ./walks { Change, Reason, Waypoint }

// What the reports with this `time` have changed.
pub data News { time: Time, before: read Forecast, after: read Forecast }

// A quick test, which rules out most trains.
pub fn News.may_upset(self, train: Size) -> Bool {
  run = @after.runs[train]
  run.moves.size > @before.runs[train].moves.size
    or not run.cancelled.is_empty()
    or run.lateness.any(minutes => minutes >= setbacks.long_delay)
}

// Whether it could start a walk again for someone who's to make this ride.
pub fn News.concerns(self, leg: Leg) -> Bool {
  @moves(leg.from) or @loses(leg) or @after.ends_at(leg) != @before.ends_at(leg)
}

fn News.old_platform(self, stop: Stop) -> Size { @before.platform_at(stop, @time) }

fn News.moves(self, stop: Stop) -> Bool { @after.platform_at(stop, @time) != @old_platform(stop) }

// A route may use a train that's very late. If that gets later still, it's lost again.
fn News.loses(self, leg: Leg) -> Bool {
  match (why_lost(@before, leg), why_lost(@after, leg)) {
    (_, none) => false
    (some(:late(was)), some(:late(minutes))) => minutes > was
    (was, cause) => cause != was
  }
}

fn why_lost(forecast: Forecast, leg: Leg) -> Cause? {
  if forecast.is_cancelled(leg.from) { return :cancelled }
  if forecast.has_left(leg.from) { none } else { setbacks.drawback(forecast, leg) }
}

// Tells a group that set off from `origin`, and is making this journey, with this outcome so far.
// It covers all their stations, since a later report may change which one they had reached.
pub fn News.tell(
  self,
  network: Network,
  origin: Place,
  legs: [Leg],
  outcome: Outcome,
  edit waypoints: List<Waypoint>,
) {
  for i, leg in legs {
    if outcome.setback()?.to != leg.from {
      place = if i == 0 { origin } else { Place { stop: legs[i - 1].to } }
      if @waypoint(place, leg) is some(waypoint) { waypoints.push(waypoint) }
    }

    // They may be on board, at the station where it's now to end.
    end = @after.ends_at(leg) else continue
    if end != leg.from and not @before.is_cancelled(end) {
      waypoints.push(@waypoint_at(Place { stop: end }, end))
    }
  }

  setback = outcome.setback() else return
  next = @next_ride(network, legs, setback, outcome, waypoints)
  if next is some(leg) and @waypoint(setback.from, leg) is some(waypoint) {
    waypoints.push(waypoint)
  }

  // A move may bring back a train that they had given up, but they still have to walk to it.
  var given_up = Set.of([setback.to])
  for waypoint in waypoints {
    if waypoint.place == setback.from { given_up.add(waypoint.train) }
  }

  for train in given_up {
    if next?.from == train or not @moves(train) { continue }
    here = if next is some(leg) {
      @waypoint_at(setback.from, leg.from)
    } else {
      start = Change { from: setback.from, to: train }.start(network, @before, waypoints, @time)
      Waypoint {
        place: setback.from,
        train: start.train,
        platform: start.platform,
        time: @time,
        reason: :upset,
      }
    }

    waypoints.push(Waypoint { ..here, reason: :given_up_train_moved(train) })
  }
}

fn News.waypoint_at(self, place: Place, train: Stop) -> Waypoint {
  Waypoint { place, train, platform: @old_platform(train), time: @time, reason: :upset }
}

// Returns what this means for those who are waiting to ride that leg.
fn News.waypoint(self, place: Place, leg: Leg) -> Waypoint? {
  if @loses(leg) { return @waypoint_at(place, leg.from) }
  if not @moves(leg.from) { return none }

  reason: Reason = if @after.departure(leg.from) < @time { :moved_after_leaving } else { :upset }
  Waypoint { ..@waypoint_at(place, leg.from), reason }
}

// Returns the ride that those with a setback are waiting for, if they've set off for one.
fn News.next_ride(
  self,
  network: Network,
  legs: [Leg],
  setback: Setback,
  outcome: Outcome,
  waypoints: [Waypoint],
) -> Leg? {
  Setback { from, to, cause, .. } = setback
  if outcome is :rerouted(_, route, _) {
    is_too_soon =
      from.is_origin and route[0].from != from.stop and @time <= @before.time_at(network, from)
    return if is_too_soon { none } else { route[0] }
  }

  // The stranded keep to the train that they were last heading for, in case it's held.
  start = Change { from, to }.start(network, @before, waypoints, @time)
  train = if start.is_aboard { to } else { start.train }
  if @before.has_left(train) or @before.is_cancelled(train) { return none }
  if train != to { return Leg { from: train, to: train } }
  if cause is :missed { legs.first_where(leg => leg.from == to) } else { none }
}

// Those who keep to a very late train could lose it with any news, and would only set off for
// another then. So they're taken to stay on its platform until the next minute. `late` is the
// setback that they're being spared.
pub fn keep_waiting(forecast: Forecast, late: Setback, edit waypoints: List<Waypoint>) {
  if not late.from.is_origin and forecast.now < forecast.arrival(late.from.stop) { return }
  (place, train, platform) = (late.from, late.to, forecast.platform_at(late.to, forecast.now))

  // A long wait in one spot is one waypoint, with the time that it ends.
  if waypoints.last() is some(last)
      and (last.place, last.train, last.platform) == (place, train, platform)
      and last.only_for() is none {
    _ = waypoints.pop()
  }

  waypoints.push(Waypoint {
    place,
    train,
    platform,
    time: forecast.now + 1,
    reason: :still_waiting,
  })
}
