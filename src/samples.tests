// A small railway for the tests.
//
//     West ── Junction ── East
//                │
//              Market ── Harbor
//                │
//               Hill
import random
import ./clock
import ./forecast { Forecast, Report }
import ./loading { Files }
import ./network { Network, Stop }

pub const calls = """
  Main,West,1,,9:30,
  Main,Junction,1,10:00,10:01,
  Main,East,1,10:30,,
  Branch,Junction,2,,10:05,5
  Branch,Market,1,10:20,10:21,
  Branch,Hill,1,10:40,,
  Later,Junction,3,,10:35,5
  Later,Market,1,10:50,10:51,
  Later,Hill,1,11:10,,
  Coast,Market,2,,10:25,
  Coast,Harbor,1,10:45,,

  """

pub fn timetable(rows: Str) -> Text { "train,station,platform,arrives,departs,hold_limit\n{rows}" }

// Each line of `groups` is a row of groups.csv.
pub fn files(groups: Str = "") -> Files {
  Files {
    junction: "station,date\nJunction,2027-01-08\n",
    timetable: timetable(calls),
    walks: "station,from,to,minutes\nJunction,*,*,4\n*,*,*,2\n",
    groups: "passengers,journey\n{groups}",
  }
}

pub fn network(groups: Str = "") -> Network {
  loading.load(files(groups)) catch e { panic("{e}") }
}

pub fn stop(network: Network, train: Str, station: Str) -> Stop {
  network.find_stop(train, station) catch e { panic("{e.message}") }
}

pub fn arriving_late(network: Network, train: Str, station: Str, late: clock.Minutes) -> Forecast {
  var forecast = Forecast.on_time(network)
  forecast.apply(Report { stop: stop(network, train, station), event: :arrives(late) }, 0)
  forecast
}

// A crowded railway of five stations. Many of its times tie, and some of its trips and walks take
// no time at all. S0 is the junction.
pub fn random_files(edit rng: random.Rng) -> Files {
  var rows = "", routes = List<List<Int>>(), platforms = List.filled(5, List<Int>())
  for train in 0..14 {
    var route: List<Int> = [0, 1, 2, 3, 4], time = 600 + rng.below(50)

    // The first train calls everywhere, so that every station exists.
    rng.shuffle(edit route)
    if train > 0 { route.truncate(2 + rng.below(3)) }
    for station in route {
      (platform, departs) = (rng.below(3), time + rng.below(4))
      platforms[station].push_unique(platform)
      rows.add(
        "T{train},S{station},{platform},{clock.show(time)},{clock.show(departs)},{rng.below(12)}\n"
      )
      time = departs + rng.below(10)
    }

    routes.push(route)
  }

  var files = Files {
    junction: "station,date\nS0,2027-01-08\n",
    timetable: timetable(rows),
    walks: random_walks(edit rng, platforms),
    groups: "passengers,journey\n",
  }

  for _ in 0..25 {
    files.groups.add("{1 + rng.below(30)},{random_journey(edit rng, routes)}\n")
  }

  // A random journey usually misses its train by far more than any limit. These few change at the
  // junction with minutes to spare or to find, so that there are holds worth advising.
  var tight = junction_journeys(files, -3, 8)
  rng.shuffle(edit tight)
  for journey in tight.first_items(8) { files.groups.add("{1 + rng.below(30)},{journey}\n") }

  // And these could be held for, even if their first train is 20 minutes late.
  for journey in junction_journeys(files, 18, 30).last_items(3) {
    files.groups.add("7,{journey}\n")
  }

  files
}

// A bad day has cancellations and long delays. On a chaotic one, trains change platform too.
pub type Day = ordinary | bad | chaotic

// Such a railway, with a day's reports.
pub fn random_day(seed: u32, kind: Day = :ordinary) -> (Network, Forecast) {
  var rng = random.new(seed)
  day = loading.load(random_files(edit rng)) catch e { panic("{e}") }
  var forecast = Forecast.on_time(day)
  for _ in 0..6 { forecast.apply(random_report(edit rng, day), 0) }
  if kind is :bad | :chaotic {
    for _ in 0..12 { forecast.apply(random_disruption(edit rng, day), 0) }
    for _ in 0..2 { forecast.apply(random_near_miss(edit rng, day), 0) }
  }

  if kind is :chaotic {
    for i in 0..20 { forecast.apply(random_move(edit rng, day), 580 + 4 * i) }
  }

  (day, forecast)
}

// A cancellation, a restoration, or a delay of around 20 minutes. The first train has the most
// calls, so it gets more than its share, and often has a gap in its run.
pub fn random_disruption(edit rng: random.Rng, network: Network) -> Report {
  train = if rng.below(4) == 0 { 0 } else { rng.below(network.trains.size) }
  stop = Stop { train, call: rng.below(network.trains[train].calls.size - 1) }
  match rng.below(5) {
    0..=1 => Report { stop, event: :cancelled }
    2..=3 => Report { stop, event: :restored }
    else => Report { stop, event: :departs(18 + rng.below(8)) }
  }
}

// Makes someone's train so late that they lose it, unless their next can be held at the junction.
// That would take a hold of up to its limit, or just over.
pub fn random_near_miss(edit rng: random.Rng, network: Network) -> Report {
  var reports = List<Report>()
  for group in network.groups {
    for i in 1..group.legs.size {
      (feeder, next) = (group.legs[i - 1], network.call(group.legs[i].from))
      off = network.call(feeder.to)
      walk = network.stations[off.station].walks[off.platform][next.platform]
      late = next.planned.departs - off.planned.arrives - walk + 1 + rng.below(next.hold_limit + 2)
      if off.station == network.junction and late >= 20 {
        reports.push(Report { stop: feeder.from, event: :departs(late) })
      }
    }
  }

  rng.choice(reports) else random_disruption(edit rng, network)
}

// An arrival or a departure, up to 14 minutes late.
pub fn random_report(edit rng: random.Rng, network: Network) -> Report {
  train = rng.below(network.trains.size)
  stop = Stop { train, call: rng.below(network.trains[train].calls.size) }
  (is_arrival, late) = (rng.below(2) == 0, rng.below(15))
  Report { stop, event: if is_arrival { :arrives(late) } else { :departs(late) } }
}

// Half of these are at the junction. Some name the platform that the train has already.
pub fn random_move(edit rng: random.Rng, network: Network) -> Report {
  station = network.stations[
    if rng.below(2) == 0 { network.junction } else { rng.below(network.stations.size) }
  ]
  stop = station.stops[rng.below(station.stops.size)]
  Report { stop, event: :platform(rng.below(station.platforms.size)) }
}

// On a chaotic day, half of the reports are platform changes. Unless the day is ordinary, half of
// the others are disruptions.
pub fn random_news(edit rng: random.Rng, network: Network, kind: Day) -> Report {
  if kind is :chaotic and rng.below(2) == 0 { return random_move(edit rng, network) }
  if kind is :bad | :chaotic and rng.below(2) == 0 { return random_disruption(edit rng, network) }
  random_report(edit rng, network)
}

// A line of delays.csv.
pub fn report_line(network: Network, time: clock.Time, report: Report) -> Text {
  place = "{network.train_name(report.stop)},{network.station_name(report.stop)}"
  platforms = network.stations[network.call(report.stop).station].platforms
  cells = match report.event {
    :arrives(late) => "arrives,{late}"
    :departs(late) => "departs,{late}"
    :cancelled => "cancelled,"
    :restored => "restored,"
    :platform(platform) => "platform {platforms[platform]},"
  }

  "{clock.show(time)},{place},{cells}\n"
}

// Says that the train left this stop at some time up to now, or is just about to.
pub fn random_departure(edit rng: random.Rng, network: Network, stop: Stop, now: Int) -> Report {
  overdue = max(now - network.call(stop).planned.departs, 0)
  Report { stop, event: :departs(rng.below(overdue + 2)) }
}

// A station may have only a default. At the others, a pair of platforms may be listed one way, both
// ways or not at all, and so may a platform with itself. The times are unrelated, so the long way
// round can be quicker.
fn random_walks(edit rng: random.Rng, platforms: [List<Int>]) -> Text {
  var walks = "station,from,to,minutes\n*,*,*,{rng.below(7)}\n"
  for station, used in platforms {
    if rng.below(4) > 0 { walks.add("S{station},*,*,{rng.below(7)}\n") }
    if rng.below(4) == 0 { continue }
    for from in used {
      for to in used {
        if rng.below(3) > 0 { walks.add("S{station},{from},{to},{rng.below(12)}\n") }
      }
    }
  }

  walks
}

// Journeys that change at the junction, with this many minutes between their trains.
fn junction_journeys(files: Files, least: Int, most: Int) -> List<Text> {
  day = loading.load(files) catch e { panic("{e}") }
  stops = day.stations[day.junction].stops
  var journeys = List<Text>()
  for from in stops {
    for to in stops {
      gap = day.call(to).planned.departs - day.call(from).planned.arrives
      if from.call == 0 or from == to or not least <= gap <= most { continue }
      origin = day.station_name(Stop { ..from, call: 0 })
      end = day.terminus_name(to)
      if end == origin or end == "S0" { continue }
      journeys.push("{origin} > {day.train_name(from)} > S0 > {day.train_name(to)} > {end}")
    }
  }

  journeys
}

fn random_journey(edit rng: random.Rng, routes: [List<Int>]) -> Text {
  var train = rng.below(routes.size)
  var visited: List<Int> = [routes[train][0], routes[train][1]]
  var journey = "S{visited[0]} > T{train} > S{visited[1]}"
  for _ in 0..6 {
    next = rng.below(routes.size)
    board = routes[next].find(visited[visited.size - 1]) else continue
    end = routes[next].get(board + 1 + rng.below(2)) else continue
    if next == train or visited.has(end) { continue }
    journey.add(" > T{next} > S{end}")
    visited.push(end)
    train = next
  }

  journey
}

pub const delays_header = "time,train,station,event,minutes\n"

// A delays file with one report, made at 9:40.
pub fn main_is_late(minutes: Int) -> List<u8> {
  concat(["{delays_header}9:40,Main,Junction,arrives,{minutes}\n"])
}

// The files of a folder called "day", with these rows. Its junction is J, and a walk between two
// platforms takes two minutes.
pub fn small_folder(rows: Str, groups: Str, reports: Str) -> Map<Text, List<u8>> {
  Map.of_pairs([
    ("day/junction.csv", concat(["station,date\nJ,2027-01-08\n"])),
    ("day/timetable.csv", concat([timetable("{rows}\n")])),
    ("day/walks.csv", concat(["station,from,to,minutes\n*,*,*,2\n"])),
    ("day/groups.csv", concat(["passengers,journey\n{groups}\n"])),
    ("day/delays.csv", concat(["{delays_header}{reports}\n"])),
  ])
}
