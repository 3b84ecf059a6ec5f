// A slow, plain account of where passengers get to, which calls none of the program's logic.
import ./balance { Balance }
import ./clock { Time }
import ./forecast { Forecast, Report }
import ./journey { Outcome }
import ./network { Group, Leg, Network, Place, Stop, Times }
import ./setbacks { Cause, Setback }

// The holds that still stand after these reports, which are oldest first and have all been made.
pub fn standing_holds(
  network: Network,
  holds: Map<Stop, Time>,
  reports: [(Time, Report)],
) -> Map<Stop, Time> {
  var standing = holds
  var cancelled = Map<Stop, Bool>()
  for (time, report) in reports {
    for stop, until in holds {
      if stop.train != report.stop.train or stop.call < report.stop.call { continue }
      if report.event is :platform(_) { continue }
      if report.event is :cancelled | :restored {
        cancelled[stop] = report.event is :cancelled
        continue
      }

      planned = network.trains[stop.train].calls[stop.call].planned.departs
      if stop == report.stop and report.event is :departs(late) and time >= planned + late {
        _ = standing.swap_remove(stop)
      } else {
        standing[stop] = until
      }
    }
  }

  standing.retain((stop, _) => cancelled.get(stop) != true)
  standing
}

// The trains as reported, and the holds that stand.
pub data Holds { reported: Forecast, standing: Map<Stop, Time> }

// Runs the whole day again from nothing, with these holds.
pub fn Holds.day(self) -> Forecast {
  var forecast = @reported
  for stop, until in @standing { forecast.hold(stop, until) }
  forecast
}

// The same, with one train leaving at another time.
pub fn Holds.day_with(self, stop: Stop, leaves: Time) -> Forecast {
  var changed = self
  changed.standing[stop] = leaves
  changed.day()
}

// The whole journey of a group that gets off at `from` and takes the train at `to`. They've been
// told to make that change in every minute `since` then.
data Directions { from: Place, to: Stop, journey: Group, since: Int }

// At `time`, news had a group make for `platform`, where `train` was, and walk on from there. If it
// was news of a train that they had given up, only their walk to that one is affected.
pub data Turn { time: Int, train: Stop, platform: Size, only_for: Stop? = none }

// Passengers who do as the board tells them. By default, the day hasn't begun.
pub type Crowd {
  now: Int = -1,
  told: Map<Group, List<Directions>> = Map(),
  // Why a group wasn't to be on a train if it left in the given minute.
  warned: Map<(Group, Stop, Int), Cause> = Map(),
  // What the board showed at the end of the last minute.
  shown: ((Forecast, Forecast), List<Outcome>)? = none,
  turns: Map<(Group, Place), List<Turn>> = Map(),
  // The trains as they stand, without the holds and with them. It's none if nothing is held.
  trains: (Forecast, Forecast)? = none,
}

pub fn Crowd.new(now: Int = -1) -> Crowd { Crowd { now } }

pub fn Crowd.watch(edit self, reported: Forecast, forecast: Forecast) {
  @trains = (reported, forecast)
}

pub fn Crowd.turns_at(self, group: Group, place: Place) -> [Turn] {
  @turns.get((group, place)) else return []
}

// Takes in this minute's news so far, in place of any that they've heard in it already.
pub fn Crowd.hear(edit self, network: Network, forecast: Forecast) {
  for _, edit turns in @turns { turns.retain(turn => turn.time < @now) }
  on_time = Forecast.on_time(network)
  (trains, outcomes) = copy (@shown else ((on_time, on_time), List<Outcome>()))
  (was, earlier) = (trains.1, Crowd { ..self, now: @now - 1, trains })
  var heard = Set<Group>()
  for i, group in network.groups {
    if heard.has(group) { continue }
    heard.add(group)
    for (place, turn) in earlier.reactions(network, was, forecast, group, outcomes.get(i)) {
      @turns.get_or_insert((group, place), []).push(turn)
    }
  }
}

// What the next minute's news does to a group, at each of the places where they may be.
fn Crowd.reactions(
  self,
  network: Network,
  was: Forecast,
  forecast: Forecast,
  group: Group,
  outcome: read Outcome?,
) -> List<(Place, Turn)> {
  (time, setback) = (@now + 1, if outcome is some(shown) { shown.setback() } else { none })
  var waits = List<(Place, Leg)>(), turns = List<(Place, Turn)>()
  var place = Place { stop: group.legs[0].from, is_origin: true }
  legs = @journey(network, was, group).legs
  for leg in legs {
    if setback?.to != leg.from { waits.push((place, leg)) }
    place = Place { stop: leg.to }
    if not is_cancelled(forecast, leg.from)
        and reason_not_to_board(forecast, leg) is some(:ends_short(end))
        and not is_cancelled(was, end) {
      turns.push(
        (Place { stop: end }, Turn { time, train: end, platform: platform(was, end, time) })
      )
    }
  }

  // Those who keep to a very late train only set off for another once they hear that they've lost
  // it.
  if rides_on(network, was, group, self)
      and follow(network, was, group, self, none) is some((here, train, _))
      and (here.is_origin or time_at(network, was, here) < time) {
    turns.push((here, Turn { time, train, platform: platform(was, train, time) }))
  }

  if setback is some(Setback { from, to, cause, .. }) {
    so_far = @turns_at(group, from)
    var next: Leg? = none
    if outcome is some(:rerouted(_, route, _)) {
      if route[0].from == from.stop or not from.is_origin or time > time_at(network, was, from) {
        next = route[0]
      }
    } else {
      last = stand(network, was, from, so_far, to, time)
      train = if last.is_aboard { to } else { last.train }
      if times(was, train).departs > @now and not is_cancelled(was, train) {
        if train != to { next = Leg { from: train, to: train } }
        if train == to and cause is :missed { next = legs.first_where(leg => leg.from == to) }
      }
    }

    if next is some(leg) { waits.push((from, leg)) }
    for train in Set.of([to] + so_far.map(turn => turn.train)) {
      if next?.from == train or platform(was, train, time) == platform(forecast, train, time) {
        continue
      }

      last = stand(network, was, from, so_far, train, time)
      (beside, on) = if next is some(leg) {
        (leg.from, platform(was, leg.from, time))
      } else {
        (last.train, last.platform)
      }

      turns.push((from, Turn { time, train: beside, platform: on, only_for: train }))
    }
  }

  for (here, leg) in waits {
    (train, old_platform) = (leg.from, platform(was, leg.from, time))
    is_lost = match (loss(was, leg, @now), loss(forecast, leg, time)) {
      (some(:late(before)), some(:late(after))) => after > before
      (before, after) => after is not none and after != before
    }

    if is_lost or platform(forecast, train, time) != old_platform {
      is_over = not is_lost and times(forecast, train).departs < time
      turns.push(
        (
          here,
          Turn {
            time,
            train,
            platform: old_platform,
            only_for: if is_over { train } else { none },
          },
        )
      )
    }
  }

  turns
}

fn loss(forecast: Forecast, leg: Leg, now: Int) -> Cause? {
  if is_cancelled(forecast, leg.from) { return :cancelled }
  if times(forecast, leg.from).departs > now { reason_not_to_board(forecast, leg) } else { none }
}

// Ends a minute, with these outcomes on the board. They replace any directions that are still to be
// acted on.
pub fn Crowd.listen(edit self, network: Network, forecast: Forecast, outcomes: [Outcome]) {
  @hear(network, forecast)
  @shown = (@trains else (forecast, forecast), copy outcomes)
  var told = Map<Group, List<Directions>>()
  for i, group in network.groups {
    told[group] = @obeyed(network, forecast, group)
    setback = outcomes[i].setback() else continue
    route = if outcomes[i] is :rerouted(_, legs, _) { legs } else { [] }
    if not route.any(leg => leg.from == setback.to)
        and @reason_to_avoid(network, forecast, group, setback) is some(cause) {
      @warned[(group, setback.to, @now + 1)] = cause
    }

    if route.is_empty() { continue }
    (from, to) = (setback.from, route[0].from)
    journey = Group {
      ..group,
      legs: joined(as_far_as(@journey(network, forecast, group).legs, from) + route),
    }

    same = @told.get(group)?.first_where(earlier => earlier.from == from and earlier.to == to)
    told[group].push(Directions { from, to, journey, since: same?.since else @now })
  }

  (@now, @told) = (@now + 1, told)
}

fn Crowd.reason_to_avoid(
  self,
  network: Network,
  forecast: Forecast,
  group: Group,
  setback: Setback,
) -> Cause? {
  if setback.cause != :missed { return setback.cause }
  legs = @journey(network, forecast, group).legs
  reason_not_to_board(forecast, try legs.first_where(leg => leg.from == setback.to))
}

// Why a group wasn't on a train that has left this stop, if they were there.
fn Crowd.warning(self, forecast: Forecast, group: Group, stop: Stop) -> Cause? {
  @warned.get((group, stop, times(forecast, stop).departs))
}

fn reason_not_to_board(forecast: Forecast, leg: Leg) -> Cause? {
  for call in leg.from.call + 1..leg.to.call {
    stop = Stop { ..leg.from, call }
    if is_cancelled(forecast, stop) { return :ends_short(stop) }
  }

  late = forecast.runs[leg.from.train].lateness[leg.from.call]
  if late < 20 { none } else { :late(late) }
}

// The part of a journey that takes them to this place.
fn as_far_as(legs: [Leg], place: Place) -> List<Leg> {
  var done = List<Leg>()
  if place.is_origin { return done }
  for leg in legs {
    for call in leg.from.call + 1..=leg.to.call {
      if place.stop == Stop { ..leg.from, call } { return done + [Leg { ..leg, to: place.stop }] }
    }

    done.push(leg)
  }

  panic("they aren't on that train")
}

// Staying on board is one ride.
fn joined(legs: [Leg]) -> List<Leg> {
  var rides = List<Leg>()
  for leg in legs {
    if edit rides.last() is some(last) and last.to == leg.from {
      last.to = leg.to
    } else {
      rides.push(leg)
    }
  }

  rides
}

fn Crowd.obeyed(self, network: Network, forecast: Forecast, group: Group) -> List<Directions> {
  told = @told.get(group) else return []
  var obeyed = List<Directions>()
  for directions in told {
    (from, to) = (directions.from, directions.to)
    if not directions.since < times(forecast, to).departs <= @now or is_cancelled(forecast, to) {
      break
    }

    if not can_change(network, forecast, from, to, @turns_at(group, from)) { break }
    obeyed.push(directions)
  }

  obeyed
}

// The trains that a group has taken, and those that it means to.
pub fn Crowd.journey(self, network: Network, forecast: Forecast, group: Group) -> Group {
  @obeyed(network, forecast, group).last()?.journey else group
}

// Their arrival, or the timetabled departure if they're starting out.
pub fn time_at(network: Network, forecast: Forecast, place: Place) -> Time {
  Place { stop, is_origin } = place
  if is_origin {
    return network.trains[stop.train].calls[stop.call].planned.departs
  }

  times(forecast, stop).arrives
}

pub fn can_change(
  network: Network,
  forecast: Forecast,
  from: Place,
  to: Stop,
  turns: [Turn] = [],
) -> Bool {
  station(network, from.stop) == station(network, to)
    and is_in_time(network, forecast, from, turns, to, times(forecast, to).departs)
}

// Whether they'd catch the train if it left at that time.
fn is_in_time(
  network: Network,
  forecast: Forecast,
  from: Place,
  turns: [Turn],
  to: Stop,
  leaving: Int,
) -> Bool {
  var walker = stand(network, forecast, from, turns, to, leaving)
  walker.walk(network, forecast, from, to, platform(forecast, to, leaving))
  walker.time <= leaving
}

data Walker { train: Stop, platform: Size, time: Int, is_aboard: Bool }

fn Walker.walk(
  edit self,
  network: Network,
  forecast: Forecast,
  from: Place,
  train: Stop,
  platform: Size,
) {
  if train != from.stop { @time = max(@time, time_at(network, forecast, from)) }
  if train != @train { @is_aboard = false }
  if not @is_aboard and (train, platform) != (@train, @platform) {
    here = network.stations[network.trains[train.train].calls[train.call].station]
    @time += here.walks[@platform][platform]
  }

  (@train, @platform) = (train, platform)
}

// Where they are after the last turn that comes before their walk to this train.
fn stand(
  network: Network,
  forecast: Forecast,
  from: Place,
  turns: [Turn],
  to: Stop,
  leaving: Int,
) -> Walker {
  (own, arrives) = (from.stop, times(forecast, from.stop).arrives)
  var walker = if from.is_origin {
    Walker {
      train: own,
      platform: network.trains[own.train].calls[own.call].platform,
      time: 0,
      is_aboard: false,
    }
  } else {
    Walker {
      train: own,
      platform: platform(forecast, own, arrives),
      time: arrives,
      is_aboard: true,
    }
  }

  var path = List<Turn>()
  for turn in reverse turns {
    if turn.time > leaving or (turn.time <= arrives and not from.is_origin) { continue }
    if turn.only_for is none or turn.only_for == (path.last()?.train else to) { path.push(turn) }
  }

  for turn in reverse path {
    walker.walk(network, forecast, from, turn.train, turn.platform)
    walker.time = max(walker.time, turn.time)
  }

  walker
}

// Lists every stop that someone could still arrive at, with the number of changes that it takes.
pub fn reachable(
  network: Network,
  forecast: Forecast,
  start: Place,
  turns: [Turn],
  now: Int,
) -> Map<Stop, Int> {
  var reached = Map<Stop, Int>(), changes = 0
  own = start.stop
  for call in own.call + 1..network.trains[own.train].calls.size {
    if is_cancelled(forecast, Stop { ..own, call: call - 1 }) { break }
    if times(forecast, own).departs > now and can_change(network, forecast, start, own, turns) {
      reached[Stop { ..own, call }] = 0
    }
  }

  loop {
    before = reached.keys().map(stop => Place { stop })
    changes += 1
    for train, details in network.trains {
      for board in 0..details.calls.size {
        to = Stop { train, call: board }
        if times(forecast, to).departs <= now { continue }
        if not can_change(network, forecast, start, to, turns)
            and not before.any(from => can_change(network, forecast, from, to)) {
          continue
        }

        for call in board + 1..details.calls.size {
          if is_cancelled(forecast, Stop { train, call: call - 1 }) { break }
          _ = reached.get_or_insert(Stop { train, call }, changes)
        }
      }
    }

    if reached.size == before.size { return reached }
  }
}

pub fn first_setback(
  network: Network,
  forecast: Forecast,
  group: Group,
  crowd: Crowd = Crowd {},
) -> Setback? {
  kept = if rides_on(network, forecast, group, crowd) {
    connection_at_stake(network, forecast, group, crowd)
  } else {
    none
  }

  (from, to, cause) = try follow(network, forecast, group, crowd, kept)
  elsewhere =
    crowd.turns_at(group, from).filter(turn => turn.train != from.stop and turn.only_for is none)
  has_got_off =
    not from.is_origin and elsewhere.any(turn => turn.time > time_at(network, forecast, from))
  Setback { from, to, cause, has_got_off }
}

// A group's next train at the junction, after the one that they'd lose for its lateness.
fn connection_at_stake(network: Network, forecast: Forecast, group: Group, crowd: Crowd) -> Stop? {
  some((_, late, :late(_))) = follow(network, forecast, group, crowd, none) else return none
  if times(forecast, late).departs <= crowd.now { return none }
  stops = crowd.journey(network, forecast, group).legs.map(leg => leg.from)
  stops[(try stops.find(late)) + 1..].first_where(
    stop => network.trains[stop.train].calls[stop.call].station == network.junction
  )
}

// Whether a group keeps to a very late train, since their connection could wait for them.
pub fn rides_on(network: Network, forecast: Forecast, group: Group, crowd: Crowd) -> Bool {
  connection = connection_at_stake(network, forecast, group, crowd) else return false
  (reported, actual) = crowd.trains else (forecast, forecast)
  if times(actual, connection).departs <= crowd.now { return false }
  var gone = copy forecast
  gone.runs[connection.train] = reported.runs[connection.train]
  gone.hold(connection, max(crowd.now, 0))
  some((at_junction, to, :missed)) =
    follow(network, gone, group, crowd, connection) else return false
  call = network.trains[to.train].calls[to.call]
  limit = call.planned.departs + call.hold_limit
  turns = crowd.turns_at(group, at_junction)
  could_wait = List
    .filled_by(max(limit - times(gone, to).departs, 0), i => limit - i)
    .any(until => is_in_time(network, gone, at_junction, turns, to, until))
  if to != connection or not could_wait { return false }

  (here, _, _) = follow(network, gone, group, crowd, none) else panic("they'd lose a train")
  (by_any_route, _) = way_home(network, gone, group, crowd, here) else return true
  way_home(network, gone, group, crowd, at_junction) is some((arrives, _))
    and arrives <= by_any_route
}

// Follows a group from call to call, until it misses or loses a train. On the way to `connection`,
// they don't mind how late a train is.
fn follow(
  network: Network,
  forecast: Forecast,
  group: Group,
  crowd: Crowd,
  connection: Stop?,
) -> (Place, Stop, Cause)? {
  legs = crowd.journey(network, forecast, group).legs
  var from = Place { stop: legs[0].from, is_origin: true }
  var is_patient = connection is not none
  for leg in legs {
    to = leg.from
    if to == connection { is_patient = false }
    if is_cancelled(forecast, to) { return (from, to, :cancelled) }
    if not can_change(network, forecast, from, to, crowd.turns_at(group, from)) {
      return (from, to, :missed)
    }

    is_to_come = times(forecast, to).departs > crowd.now
    reason = if is_to_come {
      reason_not_to_board(forecast, leg)
    } else {
      crowd.warning(forecast, group, to)
    }

    if reason is some(cause) and not (is_patient and is_to_come and cause is :late(_)) {
      return (from, to, cause)
    }

    for call in to.call + 1..=leg.to.call {
      stop = Stop { ..to, call }
      from = Place { stop }
      if stop != leg.to
          and (is_cancelled(forecast, stop)
            or crowd.warning(forecast, group, stop) == :ends_short(stop)) {
        return (from, stop, :ends_short(stop))
      }
    }
  }

  none
}

// When a group gets home, and after how many unplanned changes. It's none if they never do.
pub fn homecoming(
  network: Network,
  forecast: Forecast,
  group: Group,
  crowd: Crowd = Crowd {},
) -> (Int, Int)? {
  start = first_setback(network, forecast, group, crowd)?.from else {
    legs = crowd.journey(network, forecast, group).legs
    return (times(forecast, legs[legs.size - 1].to).arrives, 0)
  }

  way_home(network, forecast, group, crowd, start)
}

fn way_home(
  network: Network,
  forecast: Forecast,
  group: Group,
  crowd: Crowd,
  start: Place,
) -> (Int, Int)? {
  home = group.legs[group.legs.size - 1].to
  var ways = List<(Int, Int)>()
  for stop, changes in reachable(
    network,
    forecast,
    start,
    crowd.turns_at(group, start),
    crowd.now,
  ) {
    if station(network, stop) == station(network, home) {
      ways.push((times(forecast, stop).arrives, changes))
    }
  }

  ways.sorted().first()
}

// What everyone gains and loses between two forecasts.
pub fn weigh(network: Network, gone: Forecast, held: Forecast, crowd: Crowd = Crowd {}) -> Balance {
  var balance = Balance {}
  for group in network.groups {
    match (homecoming(network, gone, group, crowd), homecoming(network, held, group, crowd)) {
      (some((without, _)), some((with_hold, _))) => {
        balance.saved += group.passengers * max(without - with_hold, 0)
        balance.lost += group.passengers * max(with_hold - without, 0)
      }
      (none, some(_)) => balance.rescued += group.passengers
      (some(_), none) => balance.stranded += group.passengers
      (none, none) => {}
    }
  }

  balance
}

// A group that gets off at `from`, and reaches another train's platform when it's `ready`.
pub data Waiting { group: Group, from: Place, ready: Time }

// Everyone that the train could be held for: those who'd miss it, and those who miss or lose
// another at the junction and would do better if it waited for them within its limit.
pub fn waiting_for(
  network: Network,
  stop: Stop,
  gone: Forecast,
  crowd: Crowd,
  held_until: fn(Time) -> Forecast,
) -> List<Waiting> {
  call = network.trains[stop.train].calls[stop.call]
  var waiting = List<Waiting>()
  if is_cancelled(gone, stop) { return waiting }
  for group in network.groups {
    Setback { from, to, cause, .. } = first_setback(network, gone, group, crowd) else continue
    off = network.trains[from.stop.train].calls[from.stop.call]
    if off.station != network.junction { continue }
    var ready = times(gone, stop).departs
    while not is_in_time(network, gone, from, crowd.turns_at(group, from), stop, ready) {
      ready += 1
    }

    if to != stop or cause != :missed {
      if not times(gone, stop).departs < ready <= call.planned.departs + call.hold_limit {
        continue
      }

      (with_hold, _) = homecoming(network, held_until(ready), group, crowd) else continue
      if homecoming(network, gone, group, crowd) is some((without, _)) and without <= with_hold {
        continue
      }
    }

    waiting.push(Waiting { group, from, ready })
  }

  waiting
}

// People who need the same news. `arrives` is none if they're stranded.
pub data Party { setback: Setback, home: Text, arrives: Int?, passengers: Int = 0 }

// Everyone who misses or loses a train.
pub fn parties(network: Network, forecast: Forecast, crowd: Crowd = Crowd {}) -> List<Party> {
  var counts = Map<Party, Int>()
  for group in network.groups {
    setback = first_setback(network, forecast, group, crowd) else continue
    home = station(network, group.legs[group.legs.size - 1].to)
    arrives = homecoming(network, forecast, group, crowd)?.0
    counts.get_or_insert(Party { setback, home, arrives }, 0) += group.passengers
  }

  counts.map((party, passengers) => Party { ..party, passengers })
}

pub fn times(forecast: Forecast, stop: Stop) -> Times {
  forecast.runs[stop.train].expected[stop.call]
}

// What the screen should call a train's platform.
pub fn platform_words(network: Network, forecast: Forecast, stop: Stop) -> Text {
  call = network.trains[stop.train].calls[stop.call]
  names = network.stations[call.station].platforms
  (actual, timetabled) = (names[platform(forecast, stop, Int.max_value())], names[call.platform])
  actual + if actual == timetabled { "" } else { " (not {timetabled})" }
}

pub fn platform(forecast: Forecast, stop: Stop, time: Int) -> Size {
  run = forecast.runs[stop.train]
  so_far = run.moves.filter(move => move.call == stop.call and move.time <= time)
  so_far.last()?.platform else run.platforms[stop.call]
}

pub fn is_cancelled(forecast: Forecast, stop: Stop) -> Bool {
  forecast.runs[stop.train].cancelled.has(stop.call)
}

pub fn station(network: Network, stop: Stop) -> Text {
  network.stations[network.trains[stop.train].calls[stop.call].station].name
}
