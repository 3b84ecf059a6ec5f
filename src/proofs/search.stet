// Why the search misses nothing. It keeps track of every call that could beat its best route so
// far, and by the end it has tried every change from those. So no route can leave what it has
// covered.
part of search

// What the search relies on: a sound timetable, and trains that run in order, never early, and at
// platforms that their stations have.
spec fn is_searchable(network: Network, forecast: Forecast) -> Bool {
  network.is_sound()
    and (every stop: Stop {
      if network.listed(stop) is some(call) {
        call.planned.departs <= forecast.departs(stop)
          and forecast.arrives(stop) <= forecast.departs(stop)
          and arrives_at(forecast, stop) is some(platform)
          and network.has_platform(stop, platform)
      }
    })
    and every a: Stop {
      every b: Stop {
        if a.train == b.train and a.call < b.call and network.listed(b) is not none {
          forecast.departs(a) <= forecast.arrives(b)
        }
      }
    }
}

spec fn arrives_at(forecast: Forecast, stop: Stop) -> Size? {
  forecast.stands_at(stop, forecast.arrives(stop))
}

spec fn can_arrive(forecast: Forecast, stop: Stop) -> Bool {
  stop.call > 0
    and forecast.arrives(stop) > forecast.now
    and not forecast.cancels(Stop { ..stop, call: stop.call - 1 })
}

// Whether something at this time could still lead to a better route.
spec fn Search.is_open(self, forecast: Forecast, time: Int) -> Bool {
  if @best is some(best) { time < forecast.arrives(best.place.stop) }
}

// Whether the passengers are known to reach this stop's platform by that time.
spec fn Search.reaches(self, network: Network, forecast: Forecast, stop: Stop, time: Int) -> Bool {
  any i in 1..@arrivals.size {
    arrival = @arrivals[i]
    not arrival.place.is_origin
      and network.listed(arrival.place.stop) is some(known)
      and network.listed(stop)?.station == known.station
      and forecast.stands_at(arrival.place.stop, sets_off(network, forecast, arrival.place))
        == arrives_at(forecast, stop)
      and sets_off(network, forecast, arrival.place) <= time
  }
}

// Whether getting off here is too late to matter, or no better than an arrival that's been noted.
spec fn Search.covers(self, network: Network, forecast: Forecast, stop: Stop) -> Bool {
  if network.listed(stop) is some(call) and @is_open(forecast, forecast.arrives(stop)) {
    some(call.station) != @destination and @reaches(network, forecast, stop, forecast.arrives(stop))
  }
}

spec fn Search.is_earliest_real(self, network: Network, forecast: Forecast) -> Bool {
  every stop: Stop {
    if network.listed(stop) is some(call)
        and network.stations.get(call.station) is some(station)
        and arrives_at(forecast, stop) is some(platform)
        and @earliest.get(station.first_platform_id + platform) is some(some(time)) {
      @reaches(network, forecast, stop, time)
    }
  }
}

// Whether it covers every call that the train runs through to from this one.
spec fn Search.has_ridden(self, network: Network, forecast: Forecast, from: Stop) -> Bool {
  every to: Stop {
    if to.train == from.train and to.call > from.call and forecast.runs_through(Leg { from, to }) {
      @covers(network, forecast, to)
    }
  }
}

// Whether it covers every call of each train after the one where that was boarded.
spec fn Search.is_sound(self, network: Network, forecast: Forecast) -> Bool {
  @arrivals.size > 0
    and is_searchable(network, forecast)
    and @is_earliest_real(network, forecast)
    and every stop: Stop {
      if @boarded_at.get(stop.train) is some(call) and call < stop.call {
        @covers(network, forecast, stop)
      }
    }
}

spec fn can_catch(
  network: Network,
  forecast: Forecast,
  from: Place,
  waypoints: [Waypoint],
  to: Stop,
) -> Bool {
  can_change(network, forecast, from, waypoints, to) and forecast.departs(to) > forecast.now
}

// Whether it has boarded every train that's worth changing to from here.
spec fn Search.has_explored(
  self,
  network: Network,
  forecast: Forecast,
  from: Place,
  waypoints: [Waypoint],
) -> Bool {
  every to: Stop {
    if can_catch(network, forecast, from, waypoints, to)
        and @is_open(forecast, forecast.departs(to)) {
      @has_ridden(network, forecast, to)
    }
  }
}

// Whether it has kept all that an earlier state of it had found.
spec fn Search.builds_on(self, forecast: Forecast, earlier: Search) -> Bool {
  @destination == earlier.destination
    and earlier.arrivals.is_prefix_of(@arrivals)
    and @boarded_at.size == earlier.boarded_at.size
    and (every train, call in earlier.boarded_at { @boarded_at[train] <= call })
    and if earlier.best is some(was) { not @is_open(forecast, forecast.arrives(was.place.stop)) }
}

spec fn Search.is_finished(
  self,
  network: Network,
  forecast: Forecast,
  start: Place,
  waypoints: [Waypoint],
) -> Bool {
  @is_sound(network, forecast)
    and @has_explored(network, forecast, start, waypoints)
    and every i in 1..@arrivals.size { @has_explored(network, forecast, @arrivals[i].place, []) }
}

// A route that arrives early enough to matter only uses trains that the search has boarded.
proof fn covers_route(
  search: Search,
  network: Network,
  forecast: Forecast,
  start: Place,
  waypoints: [Waypoint],
  route: [Leg],
  count: Int,
) {
  require search.is_finished(network, forecast, start, waypoints)
  require is_route(network, forecast, start, waypoints, route), 0 < count <= route.size

  spec leg = route[count - 1]
  claim if network.listed(leg.to) is not none
      and search.is_open(forecast, forecast.arrives(leg.to)) {
    search.has_ridden(network, forecast, leg.from)
  }

  if count > 1 {
    covers_route(search, network, forecast, start, waypoints, route, count - 1)
    prove can_ride(network, forecast, Place { stop: route[count - 2].to }, [], leg)
  }
}
