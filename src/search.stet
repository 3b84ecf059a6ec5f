// Finds the next available service for passengers who have missed a train.
import ./clock { Time }
import ./forecast { Forecast }
import ./journey { Change }
import ./network { Leg, Network, Stop }

// A stop where the passengers could get off. `previous` is the position of the arrival from which
// they walked to `boarded`.
data Arrival { stop: Stop, boarded: Stop, previous: Size }

type Search {
  // With none, the search goes everywhere.
  destination: Size?,
  // These are explored in order, so routes with fewer changes are found first. The first is the
  // start.
  arrivals: List<Arrival>,
  // The earliest arrival so far, by `Network.platform_id`. A later one there can't do better.
  earliest: List<Time?>,
  // For each train, the first call at which it has been boarded, or else its last call.
  boarded_at: List<Size>,
  best: Arrival? = none,
}

// Returns the route that arrives first, with the fewest changes if several do. The passengers are
// on the train that arrives at `start`, and may stay on it.
pub fn quickest_route(
  network: Network,
  forecast: Forecast,
  start: Stop,
  destination: Size,
) -> List<Leg>? {
  var search = Search.from_train(network, forecast, start, destination)
  search.explore(network, forecast, 0)
  search.route_to(try search.best)
}

// Returns the earliest arrival at each station, for someone who leaves on this train.
pub fn arrivals_by_way_of(network: Network, forecast: Forecast, start: Stop) -> List<Time?> {
  var search = Search.from_train(network, forecast, start, none)
  search.explore(network, forecast, 1)
  network.stations.map(station => {
    search.earliest[station.first_platform_id..][..station.platforms.size]
      .filter_map(time => time)
      .min()
  })
}

fn Search.from_train(
  network: Network,
  forecast: Forecast,
  start: Stop,
  destination: Size?,
) -> Search {
  var search = Search {
    destination,
    arrivals: [Arrival { stop: start, boarded: start, previous: 0 }],
    earliest: List.filled(network.platform_count, none),
    boarded_at: network.trains.map(train => train.calls.size - 1),
  }

  search.ride(network, forecast, start, 0)
  search
}

// Tries every change from the arrivals at this position and after it, including those that it adds.
fn Search.explore(edit self, network: Network, forecast: Forecast, first: Size) {
  var next = first
  while next < @arrivals.size {
    from = @arrivals[next].stop
    if @could_improve(forecast, forecast.arrival(from)) {
      for to in network.stations[network.call(from).station].stops {
        // The stops are in timetable order, and no train leaves early.
        if not @could_improve(forecast, network.call(to).planned.departs) { break }
        if to.call < @boarded_at[to.train] and Change { from, to }.is_made(network, forecast) {
          @ride(network, forecast, to, next)
        }
      }
    }

    next += 1
  }
}

fn Search.could_improve(self, forecast: Forecast, time: Time) -> Bool {
  if @best is some(best) { time < forecast.arrival(best.stop) } else { true }
}

// Notes an arrival at each later call of the train, as far as where it was boarded before.
fn Search.ride(edit self, network: Network, forecast: Forecast, boarded: Stop, previous: Size) {
  last = replace(edit @boarded_at[boarded.train], boarded.call)
  for index in boarded.call + 1..=last {
    stop = Stop { train: boarded.train, call: index }
    time = forecast.arrival(stop)
    if not @could_improve(forecast, time) { return }

    platform = network.platform_id(stop)
    if some(network.call(stop).station) == @destination {
      @best = Arrival { stop, boarded, previous }
    } else if not (@earliest[platform] is some(known) and known <= time) {
      @earliest[platform] = time
      @arrivals.push(Arrival { stop, boarded, previous })
    }
  }
}

fn Search.route_to(self, end: Arrival) -> List<Leg> {
  var legs = List<Leg>(), arrival = end
  loop {
    legs.push(Leg { from: arrival.boarded, to: arrival.stop })
    if arrival.previous == 0 { return legs.reversed() }
    arrival = @arrivals[arrival.previous]
  }
}
