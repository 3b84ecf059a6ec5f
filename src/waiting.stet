// Which train each group is waiting for, and so which news starts their walk again.
import ./clock { Time }
import ./forecast { Forecast }
import ./journey { Outcome }
import ./network { Leg, Network, Place, Stop, place_before }
import ./setbacks { Cause, Setback }
import ./walks { Change, Reason, Waypoint }

// What the reports with this `time` have changed.
pub data News { time: Time, before: read Forecast, after: read Forecast }

// What a group is waiting for. A train that's outside their journey has no stop where they'd get
// off, so it can't end short for them, and only its departure matters.
pub type Awaited = ride(Leg) | departure(Stop)

fn Awaited.train(self) -> Stop {
  match self {
    :ride(leg) => leg.from
    :departure(stop) => stop
  }
}

// A quick test, which rules out most trains.
pub fn News.may_upset(self, train: Size) -> Bool {
  run = @after.runs[train]
  run.moves.size > @before.runs[train].moves.size
    or not run.cancelled.is_empty()
    or run.lateness.any(minutes => minutes >= setbacks.long_delay)
}

// Whether it could start a walk again for someone who's waiting for this.
pub fn News.concerns(self, awaited: Awaited) -> Bool {
  @moves(awaited.train())
    or @loses(awaited)
    or (awaited is :ride(leg) and @after.ends_at(leg) != @before.ends_at(leg))
}

fn News.old_platform(self, stop: Stop) -> Size { @before.platform_at(stop, @time) }

fn News.moves(self, stop: Stop) -> Bool { @after.platform_at(stop, @time) != @old_platform(stop) }

// A route may use a train that's very late. If that gets later still, it's lost again.
fn News.loses(self, awaited: Awaited) -> Bool {
  match (why_lost(@before, awaited), why_lost(@after, awaited)) {
    (_, none) => false
    (some(:late(was)), some(:late(minutes))) => minutes > was
    (was, cause) => cause != was
  }
}

fn why_lost(forecast: Forecast, awaited: Awaited) -> Cause? {
  if forecast.is_cancelled(awaited.train()) { return :cancelled }
  if forecast.has_left(awaited.train()) { return none }
  match awaited {
    :ride(leg) => setbacks.drawback(forecast, leg)
    :departure(stop) => setbacks.late_cause(forecast, stop)
  }
}

// Tells a group whose `plan` has become these `legs`, with this outcome so far. It covers all their
// stations, since a later report may change which one they had reached.
pub fn News.tell(
  self,
  network: Network,
  plan: [Leg],
  legs: [Leg],
  outcome: Outcome,
  edit waypoints: List<Waypoint>,
) {
  for i, leg in legs {
    // They started out at their plan's first train, even if they were then sent to another.
    place = place_before(if i == 0 { plan } else { legs }, i)
    if outcome.setback()?.to != leg.from { @tell_waiting(place, :ride(leg), edit waypoints) }
    @tell_on_board(leg, edit waypoints)
  }

  setback = outcome.setback() else return
  next = @awaited_after(network, legs, setback, outcome, waypoints)
  if next is some(awaited) { @tell_waiting(setback.from, awaited, edit waypoints) }
  @tell_of_given_up(network, setback, next?.train(), edit waypoints)
}

// Their walk starts again if the train that they're waiting for is moved or lost.
fn News.tell_waiting(self, place: Place, awaited: Awaited, edit waypoints: List<Waypoint>) {
  train = awaited.train()
  if @loses(awaited) {
    waypoints.push(@waypoint(place, train, :upset))
  } else if @moves(train) {
    has_left = @after.departure(train) < @time
    waypoints.push(@waypoint(place, train, if has_left { :moved_after_leaving } else { :upset }))
  }
}

// They may be on board already, at the station where the train is now to end.
fn News.tell_on_board(self, leg: Leg, edit waypoints: List<Waypoint>) {
  end = @after.ends_at(leg) else return
  if end != leg.from and not @before.is_cancelled(end) {
    waypoints.push(@waypoint(Place { stop: end }, end, :upset))
  }
}

// A move may bring back a train that they had given up, but they still have to walk to it. They set
// off from their `next` train, or if there's none, from wherever they last were.
fn News.tell_of_given_up(
  self,
  network: Network,
  setback: Setback,
  next: Stop?,
  edit waypoints: List<Waypoint>,
) {
  place = setback.from
  var given_up = Set.of([setback.to])
  for waypoint in waypoints {
    if waypoint.place == place { given_up.add(waypoint.train) }
  }

  for moved in given_up {
    if next == moved or not @moves(moved) { continue }
    reason: Reason = :given_up_train_moved(moved)
    if next is some(train) {
      waypoints.push(@waypoint(place, train, reason))
    } else {
      start = Change { from: place, to: moved }.start(network, @before, waypoints, @time)
      waypoints.push(Waypoint {
        place,
        train: start.train,
        platform: start.platform,
        time: @time,
        reason,
      })
    }
  }
}

// The news finds them at the platform that this train had.
fn News.waypoint(self, place: Place, train: Stop, reason: Reason) -> Waypoint {
  Waypoint { place, train, platform: @old_platform(train), time: @time, reason }
}

// Returns what those with a setback are waiting for, if they've set off for anything.
fn News.awaited_after(
  self,
  network: Network,
  legs: [Leg],
  setback: Setback,
  outcome: Outcome,
  waypoints: [Waypoint],
) -> Awaited? {
  Setback { from, to, cause, .. } = setback
  if outcome is :rerouted(_, route, _) {
    is_too_soon =
      from.is_origin and route[0].from != from.stop and @time <= @before.time_at(network, from)
    return if is_too_soon { none } else { :ride(route[0]) }
  }

  // The stranded keep to the train that they were last heading for, in case it's held.
  start = Change { from, to }.start(network, @before, waypoints, @time)
  train = if start.is_aboard { to } else { start.train }
  if @before.has_left(train) or @before.is_cancelled(train) { return none }
  if train != to { return :departure(train) }
  if cause is :missed { :ride(try legs.first_where(leg => leg.from == to)) } else { none }
}

// Those who keep to a very late train could lose it with any news, and would only set off for
// another then. So they're taken to stay on its platform until the next minute. `late` is the
// setback that they're being spared.
pub fn keep_waiting(forecast: Forecast, late: Setback, edit waypoints: List<Waypoint>) {
  if not late.from.is_origin and forecast.now < forecast.arrival(late.from.stop) { return }
  (place, train, platform) = (late.from, late.to, forecast.platform_at(late.to, forecast.now))

  // A long wait in one spot is one waypoint, with the time that it ends.
  if waypoints.last() is some(last)
      and (last.place, last.train, last.platform) == (place, train, platform)
      and last.only_for() is none {
    _ = waypoints.pop()
  }

  waypoints.push(Waypoint {
    place,
    train,
    platform,
    time: forecast.now + 1,
    reason: :still_waiting,
  })
}
