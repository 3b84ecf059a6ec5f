// A slow, plain account of where passengers get to, which calls none of the program's logic.
import ./forecast { Forecast }
import ./network { Group, Network, Stop }

pub fn can_change(network: Network, forecast: Forecast, from: Stop, to: Stop) -> Bool {
  (off, on) = (network.trains[from.train].calls[from.call], network.trains[to.train].calls[to.call])
  gap = forecast.runs[to.train].expected[to.call].departs
    - forecast.runs[from.train].expected[from.call].arrives
  off.station == on.station
    and gap >= network.stations[off.station].walks[off.platform][on.platform]
}

// Lists every stop that someone could arrive at, with the number of changes that it takes.
pub fn reachable(network: Network, forecast: Forecast, start: Stop) -> Map<Stop, Int> {
  var reached = Map<Stop, Int>(), changes = 0
  for call in start.call..network.trains[start.train].calls.size {
    reached[Stop { ..start, call }] = 0
  }

  loop {
    before = reached.keys()
    changes += 1
    for train, details in network.trains {
      for board in 0..details.calls.size {
        if not before.any(from => can_change(network, forecast, from, Stop {
          train,
          call: board,
        })) {
          continue
        }

        for call in board + 1..details.calls.size {
          _ = reached.get_or_insert(Stop { train, call }, changes)
        }
      }
    }

    if reached.size == before.size { return reached }
  }
}

// When a group gets home, and after how many unplanned changes. It's none if they never do.
pub fn homecoming(network: Network, forecast: Forecast, group: Group) -> (Int, Int)? {
  home = group.legs[group.legs.size - 1].to
  station = network.trains[home.train].calls[home.call].station
  for i in 1..group.legs.size {
    if can_change(network, forecast, group.legs[i - 1].to, group.legs[i].from) { continue }
    var ways = List<(Int, Int)>()
    for stop, changes in reachable(network, forecast, group.legs[i - 1].to) {
      if network.trains[stop.train].calls[stop.call].station == station {
        ways.push((forecast.runs[stop.train].expected[stop.call].arrives, changes))
      }
    }

    return ways.sorted().first()
  }

  (forecast.runs[home.train].expected[home.call].arrives, 0)
}
