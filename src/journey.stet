// What becomes of a group of passengers, if the trains run as forecast.
import ./clock { Time }
import ./forecast { Forecast }
import ./network { Group, Leg, Network, Place, Stop }
import ./routes { end_of, is_route, leads_to }
import ./search
import ./setbacks { History, Setback, is_clear }
import ./walks { Change, Waypoint }

// A group keeps to its plan until it misses or loses a train. It then takes the quickest route from
// there, by trains that are still to leave.
pub type Outcome =
  | as_planned(arrives: Time)
  | rerouted(setback: Setback, route: List<Leg>, arrives: Time)
  | stranded(setback: Setback)

// Whether this is what becomes of the group.
pub spec fn Outcome.is_right(
  self,
  network: Network,
  forecast: Forecast,
  group: Group,
  history: History,
  spared_legs: Size,
) -> Bool {
  (legs, end) = (group.legs, group.last_stop())
  match self {
    :as_planned(arrives) => arrives == forecast.arrives(end)
      and every i in 0..legs.size { is_clear(network, forecast, legs, history, spared_legs, i) }
    :rerouted(setback, route, arrives) => setback.is_first(
      network, forecast, legs, history, spared_legs,
    )
      and network.listed(end) is some(home)
      and leads_to(network, forecast, setback.from, history.waypoints, route, home.station)
      and arrives == forecast.arrives(end_of(setback.from.stop, route))
    :stranded(setback) => setback.is_first(network, forecast, legs, history, spared_legs)
  }
}

// Whether those who miss or lose a train have no better way home: none at all if they're called
// stranded.
pub spec fn Outcome.is_best(
  self,
  network: Network,
  forecast: Forecast,
  group: Group,
  history: History,
) -> Bool {
  home = network.listed(group.last_stop())?.station else return self is :as_planned(_)
  every route: List<Leg> {
    match self {
      :as_planned(_) => true
      :rerouted(setback, _, arrives) => if leads_to(
        network, forecast, setback.from, history.waypoints, route, home,
      ) {
        arrives <= forecast.arrives(end_of(setback.from.stop, route))
      }
      :stranded(setback) =>
        not leads_to(network, forecast, setback.from, history.waypoints, route, home)
    }
  }
}

// They keep to their first `spared_legs` however late those are.
pub fn travel(
  network: Network,
  forecast: Forecast,
  group: Group,
  history: History = History {},
  spared_legs: Size = 0,
) -> Outcome {
  claim (result is :as_planned(_)) == every i in 0..group.legs.size {
    is_clear(network, forecast, group.legs, history, spared_legs, i)
  }

  claim if result is :rerouted(setback, route, _) {
    can_follow(
      network,
      forecast,
      setback.from,
      history.waypoints,
      route,
      network.destination(group),
    )
  }

  // **No journey, planned or offered, has a change that the full walk doesn't fit, or a cancelled
  // part.**
  claim result.is_right(network, forecast, group, history, spared_legs)

  // **Nobody is called stranded who could still get there,** or sent by a slower way than need be.
  claim if network.is_sound() and forecast.is_for(network) {
    result.is_best(network, forecast, group, history)
  }

  setback = setbacks.first(network, forecast, group.legs, history, spared_legs)
    else return :as_planned(forecast.arrival(group.legs[group.legs.size - 1].to))

  destination = network.destination(group)
  route = search.quickest_route(network, forecast, setback.from, history.waypoints, destination)
    else return :stranded(setback)
  if not can_follow(network, forecast, setback.from, history.waypoints, route, destination) {
    panic("the search found a route that can't be followed")
  }

  :rerouted(setback, route, forecast.arrival(route[route.size - 1].to))
}

// Whether someone who's at `start` reaches the destination by this route. Its first leg may be on
// their own train.
fn can_follow(
  network: Network,
  forecast: Forecast,
  start: Place,
  waypoints: [Waypoint],
  route: [Leg],
  destination: Size,
) -> Bool {
  claim if route.size > 0 {
    result == leads_to(network, forecast, start, waypoints, route, destination)
  }

  var here = start
  for done, leg in route {
    invariant here == (if done == 0 { start } else { Place { stop: route[done - 1].to } })
      and is_route(network, forecast, start, waypoints, route[..done])

    change = Change { from: here, to: leg.from }
    can_board = network.call(here.stop).station == network.call(leg.from).station
      and change.is_made(network, forecast, if done == 0 { waypoints } else { [] })
    if not can_board or forecast.has_left(leg.from) { return false }
    if leg.from.train != leg.to.train or leg.from.call >= leg.to.call { return false }
    if forecast.ends_at(leg) is not none { return false }

    here = Place { stop: leg.to }
  }

  network.call(here.stop).station == destination
}

pub fn Outcome.setback(self) -> Setback? {
  match self {
    :as_planned(_) => none
    :rerouted(setback, _, _) | :stranded(setback) => setback
  }
}

// It's none for a train that's lost.
pub fn Outcome.missed_train(self) -> Stop? {
  if @setback() is some(setback) and setback.cause is :missed { setback.to } else { none }
}

// Stranded passengers have no arrival time, so they can't be counted in minutes by mistake.
pub fn Outcome.arrival(self) -> Time? {
  match self {
    :as_planned(arrives) | :rerouted(_, _, arrives) => arrives
    :stranded(_) => none
  }
}

// Whether they get home sooner, or at all.
pub fn Outcome.is_better_than(self, other: Outcome) -> Bool {
  arrives = @arrival() else return false
  not (other.arrival() is some(otherwise) and otherwise <= arrives)
}
