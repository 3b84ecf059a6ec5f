// A slow, plain account of where passengers get to, which calls none of the program's logic.
import ./balance { Balance }
import ./forecast { Forecast }
import ./network { Group, Network, Stop, Times }

pub fn can_change(network: Network, forecast: Forecast, from: Stop, to: Stop) -> Bool {
  (off, on) = (network.trains[from.train].calls[from.call], network.trains[to.train].calls[to.call])
  gap = forecast.runs[to.train].expected[to.call].departs
    - forecast.runs[from.train].expected[from.call].arrives
  off.station == on.station
    and gap >= network.stations[off.station].walks[off.platform][on.platform]
}

// Lists every stop that someone could arrive at, with the number of changes that it takes.
pub fn reachable(network: Network, forecast: Forecast, start: Stop) -> Map<Stop, Int> {
  var reached = Map<Stop, Int>(), changes = 0
  for call in start.call..network.trains[start.train].calls.size {
    reached[Stop { ..start, call }] = 0
  }

  loop {
    before = reached.keys()
    changes += 1
    for train, details in network.trains {
      for board in 0..details.calls.size {
        if not before.any(from => can_change(network, forecast, from, Stop {
          train,
          call: board,
        })) {
          continue
        }

        for call in board + 1..details.calls.size {
          _ = reached.get_or_insert(Stop { train, call }, changes)
        }
      }
    }

    if reached.size == before.size { return reached }
  }
}

// The first change that a group can't make: where they get off, and the train that they miss.
pub fn first_miss(network: Network, forecast: Forecast, group: Group) -> (Stop, Stop)? {
  for i in 1..group.legs.size {
    (from, to) = (group.legs[i - 1].to, group.legs[i].from)
    if not can_change(network, forecast, from, to) { return (from, to) }
  }

  none
}

// When a group gets home, and after how many unplanned changes. It's none if they never do.
pub fn homecoming(network: Network, forecast: Forecast, group: Group) -> (Int, Int)? {
  home = group.legs[group.legs.size - 1].to
  (start, _) = first_miss(network, forecast, group) else return (times(forecast, home).arrives, 0)

  var ways = List<(Int, Int)>()
  for stop, changes in reachable(network, forecast, start) {
    if station(network, stop) == station(network, home) {
      ways.push((times(forecast, stop).arrives, changes))
    }
  }

  ways.sorted().first()
}

// What everyone gains and loses between two forecasts.
pub fn weigh(network: Network, gone: Forecast, held: Forecast) -> Balance {
  var balance = Balance {}
  for group in network.groups {
    match (homecoming(network, gone, group), homecoming(network, held, group)) {
      (some((without, _)), some((with_hold, _))) => {
        balance.saved += group.passengers * max(without - with_hold, 0)
        balance.lost += group.passengers * max(with_hold - without, 0)
      }
      (none, some(_)) => balance.rescued += group.passengers
      (some(_), none) => balance.stranded += group.passengers
      (none, none) => {}
    }
  }

  balance
}

// People who need the same news. `arrives` is none if they're stranded.
pub data Party { from: Stop, missed: Stop, home: Text, arrives: Int?, passengers: Int = 0 }

// Everyone who misses a train.
pub fn parties(network: Network, forecast: Forecast) -> List<Party> {
  var counts = Map<Party, Int>()
  for group in network.groups {
    (from, missed) = first_miss(network, forecast, group) else continue
    home = station(network, group.legs[group.legs.size - 1].to)
    arrives = homecoming(network, forecast, group)?.0
    counts.get_or_insert(Party { from, missed, home, arrives }, 0) += group.passengers
  }

  counts.map((party, passengers) => Party { ..party, passengers })
}

pub fn times(forecast: Forecast, stop: Stop) -> Times {
  forecast.runs[stop.train].expected[stop.call]
}

pub fn station(network: Network, stop: Stop) -> Text {
  network.stations[network.trains[stop.train].calls[stop.call].station].name
}
