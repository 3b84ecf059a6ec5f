// A slow, plain account of where passengers get to, which calls none of the program's logic.
import ./balance { Balance }
import ./clock { Time }
import ./forecast { Forecast, Report }
import ./journey { Outcome }
import ./network { Group, Leg, Network, Place, Stop, Times }
import ./setbacks { Cause, Setback }

// The holds that still stand after these reports, which are oldest first and have all been made.
pub fn standing_holds(
  network: Network,
  holds: Map<Stop, Time>,
  reports: [(Time, Report)],
) -> Map<Stop, Time> {
  var standing = holds
  var cancelled = Map<Stop, Bool>()
  for (time, report) in reports {
    for stop, until in holds {
      if stop.train != report.stop.train or stop.call < report.stop.call { continue }
      if report.event is :platform { continue }
      if report.event is :cancelled | :restored {
        cancelled[stop] = report.event is :cancelled
        continue
      }

      departure = network.trains[stop.train].calls[stop.call].planned.departs + report.late
      if stop == report.stop and report.event is :departs and time >= departure {
        _ = standing.swap_remove(stop)
      } else {
        standing[stop] = until
      }
    }
  }

  standing.retain((stop, _) => cancelled.get(stop) != true)
  standing
}

// The whole journey of a group that gets off at `from` and takes the train at `to`. They've been
// told to make that change in every minute `since` then.
data Directions { from: Place, to: Stop, journey: Group, since: Int }

// Passengers who do as the board tells them. By default, the day hasn't begun.
pub type Crowd {
  now: Int = -1,
  told: Map<Group, List<Directions>> = Map(),
  // Why a group wasn't to be on a train if it left in the given minute.
  warned: Map<(Group, Stop, Int), Cause> = Map(),
}

pub fn Crowd.new(now: Int = -1) -> Crowd { Crowd { now } }

// Ends a minute, with these outcomes on the board. They replace any directions that are still to be
// acted on.
pub fn Crowd.listen(edit self, network: Network, forecast: Forecast, outcomes: [Outcome]) {
  var told = Map<Group, List<Directions>>()
  for i, group in network.groups {
    told[group] = @obeyed(network, forecast, group)
    setback = outcomes[i].setback() else continue
    route = if outcomes[i] is :rerouted(_, legs, _) { legs } else { [] }
    if not route.any(leg => leg.from == setback.to)
        and @reason_to_avoid(network, forecast, group, setback) is some(cause) {
      @warned[(group, setback.to, @now + 1)] = cause
    }

    if route.is_empty() { continue }
    (from, to) = (setback.from, route[0].from)
    journey = Group {
      ..group,
      legs: as_far_as(@journey(network, forecast, group).legs, from) + route,
    }

    same = @told.get(group)?.first_where(earlier => earlier.from == from and earlier.to == to)
    told[group].push(Directions { from, to, journey, since: same?.since else @now })
  }

  (@now, @told) = (@now + 1, told)
}

fn Crowd.reason_to_avoid(
  self,
  network: Network,
  forecast: Forecast,
  group: Group,
  setback: Setback,
) -> Cause? {
  if setback.cause != :missed { return setback.cause }
  legs = @journey(network, forecast, group).legs
  reason_not_to_board(forecast, try legs.first_where(leg => leg.from == setback.to))
}

// Why a group wasn't on a train that has left this stop, if they were there.
fn Crowd.warning(self, forecast: Forecast, group: Group, stop: Stop) -> Cause? {
  @warned.get((group, stop, times(forecast, stop).departs))
}

fn reason_not_to_board(forecast: Forecast, leg: Leg) -> Cause? {
  for call in leg.from.call + 1..leg.to.call {
    stop = Stop { ..leg.from, call }
    if is_cancelled(forecast, stop) { return :ends_short(stop) }
  }

  late = forecast.runs[leg.from.train].lateness[leg.from.call]
  if late < 20 { none } else { :late(late) }
}

// The part of a journey that takes them to this place.
fn as_far_as(legs: [Leg], place: Place) -> List<Leg> {
  var done = List<Leg>()
  if place.is_origin { return done }
  for leg in legs {
    for call in leg.from.call + 1..=leg.to.call {
      if place.stop == Stop { ..leg.from, call } { return done + [Leg { ..leg, to: place.stop }] }
    }

    done.push(leg)
  }

  panic("they aren't on that train")
}

fn Crowd.obeyed(self, network: Network, forecast: Forecast, group: Group) -> List<Directions> {
  told = @told.get(group) else return []
  var obeyed = List<Directions>()
  for directions in told {
    (from, to) = (directions.from, directions.to)
    if not directions.since < times(forecast, to).departs <= @now or is_cancelled(forecast, to) {
      break
    }

    if from.stop != to and not can_change(network, forecast, from, to) { break }
    obeyed.push(directions)
  }

  obeyed
}

// The trains that a group has taken, and those that it means to.
pub fn Crowd.journey(self, network: Network, forecast: Forecast, group: Group) -> Group {
  @obeyed(network, forecast, group).last()?.journey else group
}

// Their arrival, or the timetabled departure if they're starting out.
pub fn time_at(network: Network, forecast: Forecast, place: Place) -> Time {
  Place { stop, is_origin } = place
  if is_origin {
    return network.trains[stop.train].calls[stop.call].planned.departs
  }

  times(forecast, stop).arrives
}

pub fn can_change(network: Network, forecast: Forecast, from: Place, to: Stop) -> Bool {
  station(network, from.stop) == station(network, to)
    and is_in_time(network, forecast, from, to, times(forecast, to).departs)
}

// Whether they'd catch the train if it left at that time.
fn is_in_time(network: Network, forecast: Forecast, from: Place, to: Stop, leaving: Int) -> Bool {
  here = network.stations[network.trains[to.train].calls[to.call].station]
  arrives = time_at(network, forecast, from)
  leaving - arrives
    >= here.walks[platform(forecast, from.stop, arrives)][platform(forecast, to, leaving)]
}

// Lists every stop that someone could still arrive at, with the number of changes that it takes.
pub fn reachable(network: Network, forecast: Forecast, start: Place, now: Int) -> Map<Stop, Int> {
  var reached = Map<Stop, Int>(), changes = 0
  own = start.stop
  for call in own.call + 1..network.trains[own.train].calls.size {
    if is_cancelled(forecast, Stop { ..own, call: call - 1 }) { break }
    if times(forecast, own).departs > now { reached[Stop { ..own, call }] = 0 }
  }

  loop {
    before = reached.keys().map(stop => Place { stop }) + [start]
    changes += 1
    for train, details in network.trains {
      for board in 0..details.calls.size {
        to = Stop { train, call: board }
        if times(forecast, to).departs <= now { continue }
        if not before.any(from => can_change(network, forecast, from, to)) { continue }

        for call in board + 1..details.calls.size {
          if is_cancelled(forecast, Stop { train, call: call - 1 }) { break }
          _ = reached.get_or_insert(Stop { train, call }, changes)
        }
      }
    }

    if reached.size + 1 == before.size { return reached }
  }
}

// Follows a group from call to call, until it misses or loses a train.
pub fn first_setback(
  network: Network,
  forecast: Forecast,
  group: Group,
  crowd: Crowd = Crowd {},
) -> Setback? {
  legs = crowd.journey(network, forecast, group).legs
  var from = Place { stop: legs[0].from, is_origin: true }
  for leg in legs {
    to = leg.from
    if is_cancelled(forecast, to) { return Setback { from, to, cause: :cancelled } }
    if from.stop != to and not can_change(network, forecast, from, to) {
      return Setback { from, to, cause: :missed }
    }

    is_to_come = times(forecast, to).departs > crowd.now
    reason = if is_to_come {
      reason_not_to_board(forecast, leg)
    } else {
      crowd.warning(forecast, group, to)
    }

    if reason is some(cause) { return Setback { from, to, cause } }

    for call in to.call + 1..=leg.to.call {
      stop = Stop { ..to, call }
      from = Place { stop }
      if stop != leg.to
          and (is_cancelled(forecast, stop)
            or crowd.warning(forecast, group, stop) == :ends_short(stop)) {
        return Setback { from, to: stop, cause: :ends_short(stop) }
      }
    }
  }

  none
}

// When a group gets home, and after how many unplanned changes. It's none if they never do.
pub fn homecoming(
  network: Network,
  forecast: Forecast,
  group: Group,
  crowd: Crowd = Crowd {},
) -> (Int, Int)? {
  home = group.legs[group.legs.size - 1].to
  start = first_setback(network, forecast, group, crowd)?.from else {
    legs = crowd.journey(network, forecast, group).legs
    return (times(forecast, legs[legs.size - 1].to).arrives, 0)
  }

  var ways = List<(Int, Int)>()
  for stop, changes in reachable(network, forecast, start, crowd.now) {
    if station(network, stop) == station(network, home) {
      ways.push((times(forecast, stop).arrives, changes))
    }
  }

  ways.sorted().first()
}

// What everyone gains and loses between two forecasts.
pub fn weigh(network: Network, gone: Forecast, held: Forecast, crowd: Crowd = Crowd {}) -> Balance {
  var balance = Balance {}
  for group in network.groups {
    match (homecoming(network, gone, group, crowd), homecoming(network, held, group, crowd)) {
      (some((without, _)), some((with_hold, _))) => {
        balance.saved += group.passengers * max(without - with_hold, 0)
        balance.lost += group.passengers * max(with_hold - without, 0)
      }
      (none, some(_)) => balance.rescued += group.passengers
      (some(_), none) => balance.stranded += group.passengers
      (none, none) => {}
    }
  }

  balance
}

// A group that gets off at `from`, and reaches another train's platform when it's `ready`.
pub data Waiting { group: Group, from: Place, ready: Time }

// Everyone that the train could be held for: those who'd miss it, and those who miss or lose
// another at the junction and would do better if it waited for them within its limit.
pub fn waiting_for(
  network: Network,
  stop: Stop,
  gone: Forecast,
  crowd: Crowd,
  held_until: fn(Time) -> Forecast,
) -> List<Waiting> {
  call = network.trains[stop.train].calls[stop.call]
  var waiting = List<Waiting>()
  if is_cancelled(gone, stop) { return waiting }
  for group in network.groups {
    Setback { from, to, cause } = first_setback(network, gone, group, crowd) else continue
    off = network.trains[from.stop.train].calls[from.stop.call]
    if off.station != network.junction { continue }
    var ready = times(gone, stop).departs
    while not is_in_time(network, gone, from, stop, ready) { ready += 1 }
    if to != stop or cause != :missed {
      if from.stop == stop { continue }
      if not times(gone, stop).departs < ready <= call.planned.departs + call.hold_limit {
        continue
      }

      (with_hold, _) = homecoming(network, held_until(ready), group, crowd) else continue
      if homecoming(network, gone, group, crowd) is some((without, _)) and without <= with_hold {
        continue
      }
    }

    waiting.push(Waiting { group, from, ready })
  }

  waiting
}

// People who need the same news. `arrives` is none if they're stranded.
pub data Party { setback: Setback, home: Text, arrives: Int?, passengers: Int = 0 }

// Everyone who misses or loses a train.
pub fn parties(network: Network, forecast: Forecast, crowd: Crowd = Crowd {}) -> List<Party> {
  var counts = Map<Party, Int>()
  for group in network.groups {
    setback = first_setback(network, forecast, group, crowd) else continue
    home = station(network, group.legs[group.legs.size - 1].to)
    arrives = homecoming(network, forecast, group, crowd)?.0
    counts.get_or_insert(Party { setback, home, arrives }, 0) += group.passengers
  }

  counts.map((party, passengers) => Party { ..party, passengers })
}

pub fn times(forecast: Forecast, stop: Stop) -> Times {
  forecast.runs[stop.train].expected[stop.call]
}

// What the screen should call a train's platform.
pub fn platform_words(network: Network, forecast: Forecast, stop: Stop) -> Text {
  call = network.trains[stop.train].calls[stop.call]
  names = network.stations[call.station].platforms
  (actual, timetabled) = (names[platform(forecast, stop, Int.max_value())], names[call.platform])
  actual + if actual == timetabled { "" } else { " (not {timetabled})" }
}

pub fn platform(forecast: Forecast, stop: Stop, time: Int) -> Size {
  run = forecast.runs[stop.train]
  so_far = run.moves.filter(move => move.call == stop.call and move.time <= time)
  so_far.last()?.platform else run.platforms[stop.call]
}

pub fn is_cancelled(forecast: Forecast, stop: Stop) -> Bool {
  forecast.runs[stop.train].cancelled.has(stop.call)
}

pub fn station(network: Network, stop: Stop) -> Text {
  network.stations[network.trains[stop.train].calls[stop.call].station].name
}
