// What it means to make a change or follow a route. These terms are only for claims. They read the
// timetable and the forecast for themselves, so a slip in the code's helpers can't be in them too.
import ./forecast { Forecast }
import ./network { Leg, Network, Stop }

pub spec fn walk_time(network: Network, from: Stop, to: Stop) -> Int? {
  (off, on) = (try network.listed(from), try network.listed(to))
  Int(try network.stations.get(off.station)?.walks.get(off.platform)?.get(on.platform))
}

pub spec fn walk_fits(network: Network, forecast: Forecast, from: Stop, to: Stop) -> Bool {
  walk_time(network, from, to) is some(walk)
    and forecast.departs(to) - forecast.arrives(from) >= walk
}

pub spec fn can_change(network: Network, forecast: Forecast, from: Stop, to: Stop) -> Bool {
  network.listed(from)?.station == network.listed(to)?.station
    and walk_fits(network, forecast, from, to)
}

// Whether someone who arrives at `here` can still ride this leg, by staying on board or by
// changing.
pub spec fn can_ride(network: Network, forecast: Forecast, here: Stop, leg: Leg) -> Bool {
  (leg.from == here or can_change(network, forecast, here, leg.from))
    and forecast.departs(leg.from) > forecast.now
    and leg.from.train == leg.to.train
    and leg.from.call < leg.to.call
    and forecast.runs_through(leg)
}

pub spec fn end_of(start: Stop, route: [Leg]) -> Stop { route.last()?.to else start }

pub spec fn is_route(network: Network, forecast: Forecast, start: Stop, route: [Leg]) -> Bool {
  every i, leg in route {
    can_ride(network, forecast, if i == 0 { start } else { route[i - 1].to }, leg)
  }
}

pub spec fn leads_to(
  network: Network,
  forecast: Forecast,
  start: Stop,
  route: [Leg],
  destination: Int,
) -> Bool {
  route.size > 0
    and is_route(network, forecast, start, route)
    and network.listed(end_of(start, route)) is some(call)
    and call.station == destination
}
