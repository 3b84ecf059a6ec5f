// Builds a Network from the day's files. README.md describes them.
import csv
import time
import ./clock { Minutes, Time }
import ./network {
  Call, Group, Leg, Network, Passengers, Station, Stop, Times, Train, are_in_order,
  are_platforms_numbered, are_stops_listed,
}
import ./sheet { BadRow, Mistake }

// The contents of each file.
pub data Files { junction: Text, timetable: Text, walks: Text, groups: Text }

type Name = Text where not it.is_empty(), "can't be blank"

data JunctionRow is csv.Csv { station: Name, date: time.Date }

data CallRow is csv.Csv {
  train: Name,
  station: Name,
  platform: Name,
  arrives: clock.Written?,
  departs: clock.Written?,
  hold_limit: Minutes?,
}

data WalkRow is csv.Csv { station: Name, from: Name, to: Name, minutes: Minutes }

data GroupRow is csv.Csv { passengers: Passengers, journey: Text }

// The timetable so far, with the position of each name.
type Draft {
  stations: List<Station> = [],
  trains: List<Train> = [],
  station_ids: Map<Text, Size> = Map(),
  train_ids: Map<Text, Size> = Map(),
}

spec fn Draft.is_sound(self) -> Bool {
  (every train in @trains { train.is_sound() })
    and are_stops_listed(@stations, @trains)
    and every id, station in @stations { @station_ids.get(station.name) == id }
}

// The key is a station and two of its platforms.
type Walks = Map<(Text, Text, Text), Minutes>

const wildcard = "*"

// This leaves room for the longest hold or delay in a time that `clock.parse` can read back.
const last_time = 99 * 60 + 59

pub fn load(files: Files) -> Network {
  claim if succeeds { result.is_sound() }

  var draft = read_timetable(files.timetable)
  walks = read_walks(files.walks, draft)
  var platform_count: Size = 0
  for done, edit station in draft.stations {
    // Sorting a station's stops neither adds nor drops one.
    invariant are_stops_listed(draft.stations, draft.trains)
    invariant every j in 0..done {
      are_in_order(draft.stations[j].stops, draft.trains)
        and draft.stations[j].first_platform_id + draft.stations[j].platforms.size <= platform_count
    }

    invariant every j in 0..done {
      every i in 0..j {
        draft.stations[i].first_platform_id + draft.stations[i].platforms.size
          <= draft.stations[j].first_platform_id
      }
    }

    station.walks = walking_times(station, walks)
    station.stops.sort_by(stop => draft.trains[stop.train].calls[stop.call].planned.departs)
    station.first_platform_id = platform_count
    platform_count += station.platforms.size
  }

  (junction, date) = read_junction(files.junction, draft)
  Draft { stations, trains, train_ids, .. } = take draft
  var network = Network { date, junction, stations, platform_count, trains, train_ids }
  network.groups = read_groups(files.groups, network)
  network
}

fn read_junction(text: Str, draft: Draft) -> (Size, time.Date) {
  var rows = List<(Size, time.Date)>()
  sheet.each_row<JunctionRow>("junction.csv", text, row => {
    rows.push((draft.station_id(row.station), row.date))
  })

  [only] = rows else fail Mistake { file: "junction.csv", message: "it needs exactly one row" }
  only
}

fn Draft.station_id(self, name: Str) -> Size {
  @station_ids.get(name) else fail BadRow { message: "no train calls at {name}" }
}

fn read_timetable(text: Str) -> Draft {
  claim if succeeds { result.is_sound() }

  var draft = Draft {}
  sheet.each_row<CallRow>("timetable.csv", text, row => draft.add_call(row))
  if draft.trains.first_where(train => train.calls.size < 2) is some(train) {
    fail Mistake { file: "timetable.csv", message: "{train.name} calls at only one station" }
  }

  draft
}

fn Draft.add_call(edit self, row: CallRow) {
  claim if (old self).is_sound() { @is_sound() }

  planned = row.times()
  station_id = @station_ids.get_or_insert(row.station, @stations.size)
  if station_id == @stations.size { @stations.push(Station { name: row.station }) }
  train_id = @train_ids.get_or_insert(row.train, @trains.size)
  if train_id == @trains.size { @trains.push(Train { name: row.train }) }

  edit train = @trains[train_id]
  if train.calls.any(call => call.station == station_id) {
    fail BadRow {
      message: "{row.train} already calls at {row.station}, so give this trip its own name",
    }
  }

  if train.calls.last() is some(previous) and planned.arrives < previous.planned.departs {
    fail BadRow {
      message: "{row.train} arrives before it has left its last station (write 00:10 after midnight as 24:10)",
    }
  }

  edit station = @stations[station_id]
  station.platforms.push_unique(row.platform)
  platform = station.platforms.find(row.platform) else panic("it was just added")
  station.stops.push(Stop { train: train_id, call: train.calls.size })
  train.calls.push(Call {
    station: station_id,
    platform,
    planned,
    hold_limit: row.hold_limit else 0,
  })
}

// If only one time is given, as at either end of a trip, it stands for both.
fn CallRow.times(self) -> Times {
  arrives = (@arrives else @departs) else fail BadRow { message: "a call needs a time" }
  departs = @departs else arrives
  if departs.time < arrives.time {
    fail BadRow { message: "{@train} departs before it arrives" }
  }

  if departs.time > last_time {
    fail BadRow { message: "a timetable ends at {clock.show(last_time)}" }
  }

  Times { arrives: arrives.time, departs: departs.time }
}

fn read_walks(text: Str, draft: Draft) -> Walks {
  var walks = Walks()
  sheet.each_row<WalkRow>("walks.csv", text, row => {
    check_walk(row, draft)
    key: (Text, Text, Text) = (row.station, row.from, row.to)
    if walks.has(key) { fail BadRow { message: "this walk is listed twice" } }
    walks[key] = row.minutes
  })

  walks
}

// A misspelled name is refused, since its walk would otherwise get a default that may be too short.
fn check_walk(row: WalkRow, draft: Draft) {
  is_default = row.from == wildcard and row.to == wildcard
  if is_default and row.station == wildcard { return }
  station = draft.stations[draft.station_id(row.station)]
  if is_default { return }
  for platform in [row.from, row.to] {
    if not station.platforms.has(platform) {
      fail BadRow { message: "no train uses platform {platform} at {station.name}" }
    }
  }
}

fn walking_times(station: Station, walks: Walks) -> List<List<Minutes>> {
  station.platforms.map(from => station.platforms.map(to => {
    walking_time(walks, station.name, from, to) else fail Mistake {
      file: "walks.csv",
      message: "there's no time from platform {from} to {to} at {station.name}",
    }
  }))
}

fn walking_time(walks: Walks, station: Text, from: Text, to: Text) -> Minutes? {
  listed = walks.get((station, from, to)) else walks.get((station, to, from))
  if listed is not none { return listed }
  if from == to { return 0 }
  walks.get((station, wildcard, wildcard)) else walks.get((wildcard, wildcard, wildcard))
}

// A group of nobody is checked like any other, and then left out.
fn read_groups(text: Str, network: Network) -> List<Group> {
  var groups = List<Group>()
  sheet.each_row<GroupRow>("groups.csv", text, row => {
    legs = read_journey(row.journey, network)
    if row.passengers > 0 { groups.push(Group { passengers: row.passengers, legs }) }
  })

  groups
}

// Reads stations and trains in turn, as in "West > Main > Junction > Branch > Hill".
fn read_journey(journey: Str, network: Network) -> List<Leg> {
  names = journey.split('>').map(name => name.trim())
  if names.size < 3 or names.size % 2 == 0 {
    fail BadRow { message: "write a journey as station > train > station > train > station" }
  }

  var legs = List<Leg>(), visited: List<Text> = [names[0]]
  for at in 1..names.size by 2 {
    (origin, train, end) = (names[at - 1], names[at], names[at + 1])
    leg = Leg { from: network.find_stop(train, origin), to: network.find_stop(train, end) }
    if visited.has(end) { fail BadRow { message: "this journey comes back to {end}" } }
    if leg.to.call < leg.from.call {
      fail BadRow { message: "{train} calls at {end} before {origin}" }
    }

    if legs.last()?.to == some(leg.from) {
      fail BadRow { message: "staying on {train} isn't a change, so leave out {origin}" }
    }

    visited.push(end)
    legs.push(leg)
  }

  legs
}
