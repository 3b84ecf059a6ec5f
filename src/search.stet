// Finds the next available service for passengers who have missed or lost a train.
part proofs/search

import ./clock { Time }
import ./forecast { Forecast }
import ./network { Leg, Network, Place, Stop }
import ./routes { can_change, can_ride, end_of, is_route, leads_to, sets_off }
import ./walks { Change, Waypoint }

// A stop where the passengers could get off. `previous` is the position of the arrival from which
// they walked to `boarded`.
data Arrival { place: Place, boarded: Stop, previous: Size }

type Search {
  // With none, the search goes everywhere.
  destination: Size?,
  // These are explored in order, so routes with fewer changes are found first. The first is the
  // start.
  arrivals: List<Arrival>,
  // The earliest arrival so far, by `Forecast.platform_id`. A later one there can't do better.
  earliest: List<Time?>,
  // For each train, the first call from which it has been ridden to the end of the line, or else
  // its last call.
  boarded_at: List<Size>,
  best: Arrival? = none,
}

// Returns the route that arrives first, with the fewest changes if several do. No train that has
// left is any use, and nor is a cancelled part of a run.
pub fn quickest_route(
  network: Network,
  forecast: Forecast,
  start: Place,
  waypoints: [Waypoint],
  destination: Size,
) -> List<Leg>? {
  // **If there's any route, it finds one, and no other arrives sooner.**
  claim if network.is_sound() and forecast.is_for(network) {
    every other: List<Leg> {
      if leads_to(network, forecast, start, waypoints, other, destination) {
        result is some(found)
          and forecast.arrives(end_of(start.stop, found))
            <= forecast.arrives(end_of(start.stop, other))
      }
    }
  }

  // This is the usual way to be stranded, and it would take the longest search to find that out.
  if not network.stations[destination].stops.any(stop => is_still_to_arrive(forecast, stop)) {
    return none
  }

  var search = Search.new(network, start, destination)
  own = Change { from: start, to: start.stop }
  if not forecast.has_left(own.to) and own.is_made(network, forecast, waypoints) {
    search.ride(network, forecast, own.to, 0)
  }

  search.change_trains(network, forecast, 0, waypoints)
  search.explore(network, forecast)

  // A route that arrived before the best one would have been ridden to its end, and be the best.
  prove every other: List<Leg> {
    if search.is_finished(network, forecast, start, waypoints)
        and leads_to(network, forecast, start, waypoints, other, destination) {
      not search.is_open(forecast, forecast.arrives(end_of(start.stop, other)))
    }
  } by {
    covers_route(search, network, forecast, start, waypoints, other, other.size)
  }

  search.route_to(try search.best)
}

fn is_still_to_arrive(forecast: Forecast, stop: Stop) -> Bool {
  claim result == can_arrive(forecast, stop)

  stop.call > 0
    and forecast.arrival(stop) > forecast.now
    and not forecast.is_cancelled(Stop { ..stop, call: stop.call - 1 })
}

// Returns the earliest arrival at each station, for someone who leaves on this train, here or where
// it starts again after a cancelled part.
pub fn arrivals_by_way_of(network: Network, forecast: Forecast, start: Stop) -> List<Time?> {
  var search = Search.new(network, Place { stop: start }, none)
  for call in start.call..network.trains[start.train].calls.size {
    if call == start.call or forecast.is_cancelled(Stop { ..start, call: call - 1 }) {
      search.ride(network, forecast, Stop { ..start, call }, 0)
    }
  }

  search.explore(network, forecast)
  network.stations.map(station => {
    search.earliest[station.first_platform_id..][..station.platforms.size]
      .filter_map(time => time)
      .min()
  })
}

fn Search.new(network: Network, start: Place, destination: Size?) -> Search {
  Search {
    destination,
    arrivals: [Arrival { place: start, boarded: start.stop, previous: 0 }],
    earliest: List.filled(network.platform_count, none),
    boarded_at: network.trains.map(train => train.calls.size - 1),
  }
}

// Tries every change from the arrivals after the start, including those that it adds.
fn Search.explore(edit self, network: Network, forecast: Forecast) {
  claim @builds_on(forecast, old self)
  claim if (old self).is_sound(network, forecast) {
    @is_sound(network, forecast)
      and every i in 1..@arrivals.size { @has_explored(network, forecast, @arrivals[i].place, []) }
  }

  spec was_sound = @is_sound(network, forecast)
  var next: Size = 1
  while next < @arrivals.size {
    invariant if was_sound { @is_sound(network, forecast) }
    invariant if was_sound {
      every i in 1..min(next, @arrivals.size) {
        @has_explored(network, forecast, @arrivals[i].place, [])
      }
    }

    @change_trains(network, forecast, next, [])
    next += 1
  }
}

// Rides each train that can be reached from the arrival at this position.
fn Search.change_trains(
  edit self,
  network: Network,
  forecast: Forecast,
  position: Size,
  waypoints: [Waypoint],
) {
  claim position < old @arrivals.size and @builds_on(forecast, old self)
  claim if (old self).is_sound(network, forecast) {
    @is_sound(network, forecast)
      and @has_explored(network, forecast, @arrivals[position].place, waypoints)
  }

  from = @arrivals[position].place
  time = forecast.time_at(network, from)
  if not @could_improve(forecast, time) { return }
  stops = network.stations[network.call(from.stop).station].stops
  for done, to in stops {
    // Riding another train loses nothing that has been found.
    invariant @builds_on(forecast, old self)
    invariant if (old self).is_sound(network, forecast) { @is_sound(network, forecast) }
    invariant if (old self).is_sound(network, forecast) {
      every i in 0..done {
        if can_catch(network, forecast, from, waypoints, stops[i]) {
          @has_ridden(network, forecast, stops[i])
        }
      }
    }

    if forecast.has_left(to) or forecast.departure(to) < time { continue }

    // The stops are in timetable order, and no train leaves early.
    if not @could_improve(forecast, network.call(to).planned.departs) { return }
    if to.call >= @boarded_at[to.train] { continue }

    if Change { from, to }.is_made(network, forecast, waypoints) {
      @ride(network, forecast, to, position)
    }
  }
}

fn Search.could_improve(self, forecast: Forecast, time: Time) -> Bool {
  if @best is some(best) { time < forecast.arrival(best.place.stop) } else { true }
}

// Notes an arrival at each later call of the train, as far as where it was boarded before, or where
// it ends short.
fn Search.ride(edit self, network: Network, forecast: Forecast, boarded: Stop, previous: Size) {
  claim @destination == old @destination and (old @arrivals).is_prefix_of(@arrivals)
  claim if boarded.call <= (old @boarded_at)[boarded.train] { @builds_on(forecast, old self) }
  claim if (old self).is_sound(network, forecast) {
    @is_sound(network, forecast) and @has_ridden(network, forecast, boarded)
  }

  // A train that ends short may start again, so it can still be worth boarding farther on.
  unridden = Leg { from: boarded, to: Stop { ..boarded, call: @boarded_at[boarded.train] } }
  last =
    forecast.ends_at(unridden)?.call else replace(edit @boarded_at[boarded.train], boarded.call)
  for index in boarded.call + 1..=last {
    // Each call so far is covered. If it stops early, so are the rest, which are later still.
    invariant if (old self).is_sound(network, forecast) { @is_earliest_real(network, forecast) }
    invariant if (old self).is_sound(network, forecast) {
      every at: Stop {
        if (old self).covers(network, forecast, at)
            or (at.train == boarded.train and boarded.call < at.call < index) {
          @covers(network, forecast, at)
        }
      }
    }

    stop = Stop { train: boarded.train, call: index }
    time = forecast.arrival(stop)
    if not @could_improve(forecast, time) { return }

    platform = forecast.platform_id(network, stop)
    if some(network.call(stop).station) == @destination {
      @best = Arrival { place: Place { stop }, boarded, previous }
    } else if not (@earliest[platform] is some(known) and known <= time) {
      @earliest[platform] = time
      @arrivals.push(Arrival { place: Place { stop }, boarded, previous })
    }
  }
}

fn Search.route_to(self, end: Arrival) -> List<Leg> {
  claim result.last()?.to == end.place.stop

  var legs = List<Leg>(), arrival = end
  loop {
    legs.push(Leg { from: arrival.boarded, to: arrival.place.stop })
    if arrival.previous == 0 { return legs.reversed() }
    arrival = @arrivals[arrival.previous]
  }
}
