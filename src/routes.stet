// What it means to make a change or follow a route. These terms are only for claims. They read the
// timetable and the forecast for themselves, so a slip in the code's helpers can't be in them too.
import ./forecast { Forecast }
import ./network { Leg, Network, Place, Stop, due_out }

pub spec fn sets_off(network: Network, forecast: Forecast, from: Place) -> Int {
  if from.is_origin { due_out(network.trains, from.stop) } else { forecast.arrives(from.stop) }
}

// When they reach the platform that the train has if it leaves at that time.
pub spec fn walk_ends(
  network: Network,
  forecast: Forecast,
  from: Place,
  to: Stop,
  leaving: Int,
) -> Int? {
  (call, start) = (try network.listed(from.stop), sets_off(network, forecast, from))
  (off, on) = (try forecast.stands_at(from.stop, start), try forecast.stands_at(to, leaving))
  start + try network.stations.get(call.station)?.walks.get(off)?.get(on)
}

pub spec fn fits_by(
  network: Network,
  forecast: Forecast,
  from: Place,
  to: Stop,
  leaving: Int,
) -> Bool {
  walk_ends(network, forecast, from, to, leaving) is some(time) and time <= leaving
}

pub spec fn walk_fits(network: Network, forecast: Forecast, from: Place, to: Stop) -> Bool {
  fits_by(network, forecast, from, to, forecast.departs(to))
}

// Whether the train has to wait until just then for the full walk to fit.
pub spec fn is_just_enough(
  network: Network,
  forecast: Forecast,
  from: Place,
  to: Stop,
  until: Int,
) -> Bool {
  fits_by(network, forecast, from, to, until)
    and (until == forecast.departs(to) or not fits_by(network, forecast, from, to, until - 1))
}

pub spec fn can_change(network: Network, forecast: Forecast, from: Place, to: Stop) -> Bool {
  network.listed(from.stop)?.station == network.listed(to)?.station
    and walk_fits(network, forecast, from, to)
}

// Whether someone who's `here` can still ride this leg. Their own train takes no walk.
pub spec fn can_ride(network: Network, forecast: Forecast, here: Place, leg: Leg) -> Bool {
  (leg.from == here.stop or can_change(network, forecast, here, leg.from))
    and forecast.departs(leg.from) > forecast.now
    and leg.from.train == leg.to.train
    and leg.from.call < leg.to.call
    and forecast.runs_through(leg)
}

pub spec fn end_of(start: Stop, route: [Leg]) -> Stop { route.last()?.to else start }

pub spec fn is_route(network: Network, forecast: Forecast, start: Place, route: [Leg]) -> Bool {
  every i, leg in route {
    can_ride(network, forecast, if i == 0 { start } else { Place { stop: route[i - 1].to } }, leg)
  }
}

pub spec fn leads_to(
  network: Network,
  forecast: Forecast,
  start: Place,
  route: [Leg],
  destination: Int,
) -> Bool {
  route.size > 0
    and is_route(network, forecast, start, route)
    and network.listed(end_of(start.stop, route)) is some(call)
    and call.station == destination
}
