// The railway as it was planned for one day. Stations, platforms and trains are known by their
// positions in these lists.
import time
import ./clock { Minutes, Time }
import ./sheet { BadRow }

pub data Network {
  date: time.Date,
  // The station whose board this is.
  junction: Size,
  stations: List<Station>,
  platform_count: Size,
  trains: List<Train>,
  train_ids: Map<Text, Size>,
  groups: List<Group> = [],
}

pub data Station {
  name: Text,
  platforms: List<Text> = [],
  // `walks[a][b]` is the time from platform a to platform b.
  walks: List<List<Minutes>> = [],
  // These are in order of planned departure.
  stops: List<Stop> = [],
  first_platform_id: Size = 0,
}

// A train has two calls or more, in order, and no two at one station.
pub data Train { name: Text, calls: List<Call> = [] }

pub data Times { arrives: Time, departs: Time }

// `hold_limit` counts from the planned departure.
pub data Call { station: Size, platform: Size, planned: Times, hold_limit: Minutes }

// One call of one train.
pub data Stop { train: Size, call: Size }

// A ride on one train.
pub data Leg { from: Stop, to: Stop }

pub type Passengers = Int where 0 <= it <= 1_000_000

// People who are making the same journey. Each leg begins at the station where the last one ended.
pub data Group { passengers: Passengers, legs: List<Leg> } where legs.size > 0

pub fn Network.destination(self, group: Group) -> Size {
  @call(group.legs[group.legs.size - 1].to).station
}

pub fn Network.call(self, stop: Stop) -> Call { @trains[stop.train].calls[stop.call] }

// The same for claims, which keep clear of the helpers that the code uses.
pub spec fn Network.listed(self, stop: Stop) -> Call? {
  @trains.get(stop.train)?.calls.get(stop.call)
}

pub fn Network.find_train(self, name: Str) -> Size {
  @train_ids.get(name) else fail BadRow { message: "there's no train called {name}" }
}

pub fn Network.find_stop(self, train_name: Str, station: Str) -> Stop {
  train = @find_train(train_name)
  call = @trains[train].calls.find_where(call => @stations[call.station].name == station)
    else fail BadRow { message: "{train_name} doesn't call at {station}" }
  Stop { train, call }
}

// Numbers the platforms of all the stations together, from 0.
pub fn Network.platform_id(self, stop: Stop) -> Size {
  @stations[@call(stop).station].first_platform_id + @call(stop).platform
}

// The time to walk from one train to another at the same station.
pub fn Network.walk(self, from: Stop, to: Stop) -> Minutes {
  @stations[@call(from).station].walks[@call(from).platform][@call(to).platform]
}

pub fn Network.train_name(self, stop: Stop) -> Str { @trains[stop.train].name }

pub fn Network.station_name(self, stop: Stop) -> Str { @stations[@call(stop).station].name }

pub fn Network.platform_name(self, stop: Stop) -> Str {
  @stations[@call(stop).station].platforms[@call(stop).platform]
}

// Where the train ends its trip.
pub fn Network.terminus_name(self, stop: Stop) -> Str {
  @station_name(Stop { ..stop, call: @trains[stop.train].calls.size - 1 })
}
