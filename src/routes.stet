// What it means to make a change or follow a route. These terms are only for claims. They read the
// timetable and the forecast for themselves, so a slip in the code's helpers can't be in them too.
import ./forecast { Forecast }
import ./network { Leg, Network, Place, Stop, due_out }
import ./walks { Waypoint }

pub spec fn sets_off(network: Network, forecast: Forecast, from: Place) -> Int {
  if from.is_origin { due_out(network.trains, from.stop) } else { forecast.arrives(from.stop) }
}

// The same as `walks.Start`.
pub spec data Footing { train: Stop, platform: Size, time: Int, is_aboard: Bool }

// Whether this waypoint has a bearing on the walk to a train that leaves at that time.
spec fn bears_on(
  forecast: Forecast,
  waypoint: Waypoint,
  from: Place,
  to: Stop,
  leaving: Int,
) -> Bool {
  waypoint.place == from
    and (from.is_origin or forecast.arrives(from.stop) < waypoint.time)
    and match waypoint.reason {
      :upset | :still_waiting =>
        waypoint.time <= leaving or (waypoint.train != to and forecast.now <= leaving)
      :moved_after_leaving => waypoint.train == to and waypoint.time <= leaving
      :given_up_train_moved(train) => train == to and waypoint.time <= leaving
    }
}

pub spec fn is_last_news(
  forecast: Forecast,
  waypoints: [Waypoint],
  i: Int,
  from: Place,
  to: Stop,
  leaving: Int,
) -> Bool {
  0 <= i < waypoints.size
    and bears_on(forecast, waypoints[i], from, to, leaving)
    and every j in i + 1..waypoints.size { not bears_on(forecast, waypoints[j], from, to, leaving) }
}

// Where that walk starts: where they arrive, or else where the last such waypoint has them.
pub spec fn walk_start(
  network: Network,
  forecast: Forecast,
  from: Place,
  waypoints: [Waypoint],
  to: Stop,
  leaving: Int,
) -> Footing? {
  claim if result is some(start) and start.is_aboard { from == Place { stop: start.train } }
  claim every i, news in waypoints {
    if result is some(start) and is_last_news(forecast, waypoints, i, from, to, leaving) {
      start.train == news.train and start.platform == news.platform and start.time >= news.time
    }
  }

  last = waypoints.last() else {
    (train, is_aboard) = (from.stop, not from.is_origin)
    time = if is_aboard { forecast.arrives(train) } else { 0 }
    platform = if is_aboard {
      forecast.stands_at(train, time)
    } else {
      network.listed(train)?.platform
    }

    return Footing { train, platform: try platform, time, is_aboard }
  }

  earlier = waypoints[..waypoints.size - 1]
  if not bears_on(forecast, last, from, to, leaving) {
    return walk_start(network, forecast, from, earlier, to, leaving)
  }

  start = try walk_start(network, forecast, from, earlier, last.train, last.time)
  Footing {
    train: last.train,
    platform: last.platform,
    time: max(last.time, try gets_to(network, forecast, from, start, last.train, last.platform)),
    is_aboard: start.is_aboard and last.train == from.stop,
  }
}

// When they reach a train's platform from there.
spec fn gets_to(
  network: Network,
  forecast: Forecast,
  from: Place,
  start: Footing,
  to: Stop,
  platform: Size,
) -> Int? {
  time = if to == from.stop {
    start.time
  } else {
    max(start.time, sets_off(network, forecast, from))
  }

  if to == start.train and (platform == start.platform or start.is_aboard) { return time }
  time + try walk_time(network, from.stop, start.platform, platform)
}

pub spec fn walk_time(network: Network, stop: Stop, from: Size, to: Size) -> Int? {
  call = try network.listed(stop)
  Int(try network.stations.get(call.station)?.walks.get(from)?.get(to))
}

// When they reach the platform that the train has if it leaves at that time.
pub spec fn walk_ends(
  network: Network,
  forecast: Forecast,
  from: Place,
  waypoints: [Waypoint],
  to: Stop,
  leaving: Int,
) -> Int? {
  start = try walk_start(network, forecast, from, waypoints, to, leaving)
  gets_to(network, forecast, from, start, to, try forecast.stands_at(to, leaving))
}

pub spec fn fits_by(
  network: Network,
  forecast: Forecast,
  from: Place,
  waypoints: [Waypoint],
  to: Stop,
  leaving: Int,
) -> Bool {
  walk_ends(network, forecast, from, waypoints, to, leaving) is some(time) and time <= leaving
}

pub spec fn walk_fits(
  network: Network,
  forecast: Forecast,
  from: Place,
  waypoints: [Waypoint],
  to: Stop,
) -> Bool {
  fits_by(network, forecast, from, waypoints, to, forecast.departs(to))
}

// Whether the train has to wait until just then for the full walk to fit.
pub spec fn is_just_enough(
  network: Network,
  forecast: Forecast,
  from: Place,
  waypoints: [Waypoint],
  to: Stop,
  until: Int,
) -> Bool {
  fits_by(network, forecast, from, waypoints, to, until)
    and (until == forecast.departs(to)
      or not fits_by(network, forecast, from, waypoints, to, until - 1))
}

pub spec fn can_change(
  network: Network,
  forecast: Forecast,
  from: Place,
  waypoints: [Waypoint],
  to: Stop,
) -> Bool {
  network.listed(from.stop)?.station == network.listed(to)?.station
    and walk_fits(network, forecast, from, waypoints, to)
}

// Whether someone who's `here` can still ride this leg.
pub spec fn can_ride(
  network: Network,
  forecast: Forecast,
  here: Place,
  waypoints: [Waypoint],
  leg: Leg,
) -> Bool {
  can_change(network, forecast, here, waypoints, leg.from)
    and forecast.departs(leg.from) > forecast.now
    and leg.from.train == leg.to.train
    and leg.from.call < leg.to.call
    and forecast.runs_through(leg)
}

pub spec fn end_of(start: Stop, route: [Leg]) -> Stop { route.last()?.to else start }

// They have yet to reach its later stations, so only its first walk may have been started again.
pub spec fn is_route(
  network: Network,
  forecast: Forecast,
  start: Place,
  waypoints: [Waypoint],
  route: [Leg],
) -> Bool {
  every i, leg in route {
    if i == 0 {
      can_ride(network, forecast, start, waypoints, leg)
    } else {
      can_ride(network, forecast, Place { stop: route[i - 1].to }, [], leg)
    }
  }
}

pub spec fn leads_to(
  network: Network,
  forecast: Forecast,
  start: Place,
  waypoints: [Waypoint],
  route: [Leg],
  destination: Int,
) -> Bool {
  route.size > 0
    and is_route(network, forecast, start, waypoints, route)
    and network.listed(end_of(start.stop, route)) is some(call)
    and call.station == destination
}
