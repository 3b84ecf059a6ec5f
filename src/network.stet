// The railway as it was planned for one day. Stations, platforms and trains are known by their
// positions in these lists.
import time
import ./clock { Minutes, Time }

pub data Network {
  date: time.Date,
  // The station whose board this is.
  junction: Size,
  stations: List<Station>,
  trains: List<Train>,
}

pub data Station {
  name: Text,
  platforms: List<Text> = [],
  // `walks[a][b]` is the time from platform a to platform b.
  walks: List<List<Minutes>> = [],
  stops: List<Stop> = [],
}

// A train has two calls or more, in order, and no two at one station.
pub data Train { name: Text, calls: List<Call> = [] }

pub data Times { arrives: Time, departs: Time }

// `hold_limit` counts from the planned departure.
pub data Call { station: Size, platform: Size, planned: Times, hold_limit: Minutes }

// One call of one train.
pub data Stop { train: Size, call: Size }

pub fn Network.call(self, stop: Stop) -> Call { @trains[stop.train].calls[stop.call] }

pub fn Network.find_train(self, name: Str) -> Size? {
  @trains.find_where(train => train.name == name)
}

// Returns where that train calls at the station with that name.
pub fn Network.find_stop(self, train: Size, station: Str) -> Stop? {
  call = try @trains[train].calls.find_where(call => @stations[call.station].name == station)
  Stop { train, call }
}

// The time to walk from one train to another at the same station.
pub fn Network.walk(self, from: Stop, to: Stop) -> Minutes {
  @stations[@call(from).station].walks[@call(from).platform][@call(to).platform]
}
