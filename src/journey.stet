// What becomes of a group of passengers, if the trains run as forecast.
import ./clock { Time }
import ./forecast { Forecast }
import ./network { Group, Leg, Network, Stop }
import ./search

// Getting off one train and onto another, at the same station.
pub data Change { from: Stop, to: Stop }

// A group keeps to its plan until it misses a train. It then takes the quickest route from there.
pub type Outcome =
  | as_planned(arrives: Time)
  | rerouted(missed: Change, route: List<Leg>, arrives: Time)
  | stranded(missed: Change)

// When the passengers reach the platform of the train that they're changing to.
pub fn Change.ready(self, network: Network, forecast: Forecast) -> Time {
  forecast.arrival(@from) + network.walk(@from, @to)
}

pub fn Change.is_made(self, network: Network, forecast: Forecast) -> Bool {
  // **The full walk has to fit.**
  spec off = network.trains[@from.train].calls[@from.call]
  spec on = network.trains[@to.train].calls[@to.call]
  spec gap = forecast.runs[@to.train].expected[@to.call].departs
    - forecast.runs[@from.train].expected[@from.call].arrives
  claim result == (gap >= network.stations[off.station].walks[off.platform][on.platform])

  @ready(network, forecast) <= forecast.departure(@to)
}

// The change that follows one leg of a journey.
fn change_after(legs: [Leg], leg: Size) -> Change {
  Change { from: legs[leg].to, to: legs[leg + 1].from }
}

pub fn travel(network: Network, forecast: Forecast, group: Group) -> Outcome {
  claim (result is :as_planned(_)) == every leg in 0..group.legs.size - 1 {
    Change { from: group.legs[leg].to, to: group.legs[leg + 1].from }.is_made(network, forecast)
  }

  claim if result is :rerouted(missed, route, _) {
    can_follow(network, forecast, missed.from, route, network.destination(group))
  }

  for leg in 0..group.legs.size - 1 {
    change = change_after(group.legs, leg)
    if change.is_made(network, forecast) { continue }

    destination = network.destination(group)
    route = search.quickest_route(network, forecast, change.from, destination)
      else return :stranded(change)
    if not can_follow(network, forecast, change.from, route, destination) {
      panic("the search found a route that can't be followed")
    }

    return :rerouted(change, route, forecast.arrival(route[route.size - 1].to))
  }

  :as_planned(forecast.arrival(group.legs[group.legs.size - 1].to))
}

// Whether someone who arrives at `start` reaches the destination by this route. Its first leg may
// be to stay on board.
fn can_follow(
  network: Network,
  forecast: Forecast,
  start: Stop,
  route: [Leg],
  destination: Size,
) -> Bool {
  var here = start
  for leg in route {
    change = Change { from: here, to: leg.from }
    can_board = leg.from == here
      or (network.call(here).station == network.call(leg.from).station
        and change.is_made(network, forecast))
    if not can_board or leg.from.train != leg.to.train or leg.from.call >= leg.to.call {
      return false
    }

    here = leg.to
  }

  network.call(here).station == destination
}

pub fn Outcome.missed(self) -> Change? {
  match self {
    :as_planned(_) => none
    :rerouted(missed, _, _) | :stranded(missed) => missed
  }
}

// Stranded passengers have no arrival time, so they can't be counted in minutes by mistake.
pub fn Outcome.arrival(self) -> Time? {
  match self {
    :as_planned(arrives) | :rerouted(_, _, arrives) => arrives
    :stranded(_) => none
  }
}
