// The railway as it was planned for one day. Stations, platforms and trains are known by their
// positions in these lists.
import time
import ./clock { Minutes, Time }
import ./sheet { BadRow }

pub data Network {
  date: time.Date,
  // The station whose board this is.
  junction: Size,
  stations: List<Station>,
  platform_count: Size,
  trains: List<Train>,
  train_ids: Map<Text, Size>,
  groups: List<Group> = [],
}

pub data Station {
  name: Text,
  platforms: List<Text> = [],
  // `walks[a][b]` is the time from platform a to platform b.
  walks: List<List<Minutes>> = [],
  // These are in order of planned departure.
  stops: List<Stop> = [],
  first_platform_id: Size = 0,
}

// A train has two calls or more, in order, and no two at one station.
pub data Train { name: Text, calls: List<Call> = [] }

pub data Times { arrives: Time, departs: Time }

// `platform` is the timetable's, and a forecast has the one in use. `hold_limit` counts from the
// planned departure.
pub data Call { station: Size, platform: Size, planned: Times, hold_limit: Minutes }

// One call of one train.
pub data Stop { train: Size, call: Size }

// Where passengers set off from to find a train. They've arrived on this one, or else their journey
// starts here, and they're on its platform at its timetabled departure.
pub data Place { stop: Stop, is_origin: Bool = false }

// A ride on one train.
pub data Leg { from: Stop, to: Stop }

// Whether the ride takes in the departure from this stop.
pub spec fn Leg.leaves(self, stop: Stop) -> Bool {
  stop.train == @from.train and @from.call <= stop.call < @to.call
}

// Where passengers are before this leg: at the end of the last one, or else starting out.
pub fn place_before(legs: [Leg], i: Size) -> Place {
  if i == 0 {
    Place { stop: legs[0].from, is_origin: true }
  } else {
    Place { stop: legs[i - 1].to }
  }
}

pub type Passengers = Int where 0 <= it <= 1_000_000

// People who are making the same journey. Each leg begins at the station where the last one ended.
pub data Group { passengers: Passengers, legs: List<Leg> } where legs.size > 0

// What the rest of the program takes for granted. `loading.load` is proved to give it.
pub spec fn Network.is_sound(self) -> Bool {
  (every train in @trains { train.is_sound() })
    and are_stops_listed(@stations, @trains)
    and are_platforms_numbered(@stations)
    and (every j, station in @stations {
      every i in 0..j { @stations[i].name != station.name }
    })
    and every station in @stations { are_in_order(station.stops, @trains) }
}

// Its times are in order, and it calls at no station twice.
pub spec fn Train.is_sound(self) -> Bool {
  every j, call in @calls {
    call.planned.arrives <= call.planned.departs and every i in 0..j {
      @calls[i].planned.departs <= call.planned.arrives and @calls[i].station != call.station
    }
  }
}

// Each station lists all the calls that are made there, and no others.
pub spec fn are_stops_listed(stations: [Station], trains: [Train]) -> Bool {
  (every stop: Stop {
    if call_at(trains, stop) is some(call) {
      stations.get(call.station) is some(station)
        and station.stops.has(stop)
        and call.platform < station.platforms.size
    }
  })
    and every id, station in stations {
      every stop in station.stops { call_at(trains, stop)?.station == id }
    }
}

// No two platforms share a number.
pub spec fn are_platforms_numbered(stations: [Station]) -> Bool {
  every j, station in stations {
    every i in 0..j {
      stations[i].first_platform_id + stations[i].platforms.size <= station.first_platform_id
    }
  }
}

pub spec fn are_in_order(stops: [Stop], trains: [Train]) -> Bool {
  every j, stop in stops {
    every i in 0..j { due_out(trains, stops[i]) <= due_out(trains, stop) }
  }
}

pub spec fn call_at(trains: [Train], stop: Stop) -> Call? {
  trains.get(stop.train)?.calls.get(stop.call)
}

pub spec fn due_out(trains: [Train], stop: Stop) -> Int {
  call_at(trains, stop)?.planned.departs else 0
}

pub proof fn lists_own_stops(network: Network, id: Size) {
  require network.is_sound()

  claim if network.stations.get(id) is some(station) {
    every stop: Stop {
      station.stops.has(stop) == (network.listed(stop)?.station == id)
    }
  }
}

pub fn Network.destination(self, group: Group) -> Size {
  @call(group.legs[group.legs.size - 1].to).station
}

pub spec fn Group.last_stop(self) -> Stop { @legs[@legs.size - 1].to }

pub fn Network.call(self, stop: Stop) -> Call { @trains[stop.train].calls[stop.call] }

// The same for claims, which keep clear of the helpers that the code uses.
pub spec fn Network.listed(self, stop: Stop) -> Call? { call_at(@trains, stop) }

// Whether the timetable has this platform at the stop's station.
pub spec fn Network.has_platform(self, stop: Stop, platform: Size) -> Bool {
  @listed(stop) is some(call)
    and @stations.get(call.station) is some(station)
    and platform < station.platforms.size
}

pub fn Network.find_train(self, name: Str) -> Size {
  @train_ids.get(name) else fail BadRow { message: "there's no train called {name}" }
}

pub fn Network.find_stop(self, train_name: Str, station: Str) -> Stop {
  train = @find_train(train_name)
  call = @trains[train].calls.find_where(call => @stations[call.station].name == station)
    else fail BadRow { message: "{train_name} doesn't call at {station}" }
  Stop { train, call }
}

pub fn Station.find_platform(self, name: Str) -> Size {
  @platforms.find_where(platform => platform == name)
    else fail BadRow { message: "the timetable has no platform {name} at {@name}" }
}

// The time to walk from one platform to another, at the stop's station.
pub fn Network.walk(self, stop: Stop, from: Size, to: Size) -> Minutes {
  @stations[@call(stop).station].walks[from][to]
}

pub fn Network.train_name(self, stop: Stop) -> Str { @trains[stop.train].name }

pub fn Network.station_name(self, stop: Stop) -> Str { @stations[@call(stop).station].name }

// Where the train ends its trip.
pub fn Network.terminus_name(self, stop: Stop) -> Str {
  @station_name(Stop { ..stop, call: @trains[stop.train].calls.size - 1 })
}
