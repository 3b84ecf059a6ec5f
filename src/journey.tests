import ./clock
import ./forecast { Report }
import ./loading { Files }
import ./model
import ./samples { Day }

// Describes the trip of one group, when Main reaches the junction this late.
fn trip(journey: Str, late: clock.Minutes) -> Text {
  network = samples.network("1,{journey}\n")
  forecast = samples.arriving_late(network, "Main", "Junction", late)
  outcome = travel(network, forecast, network.groups[0])
  arrival = outcome.arrival() else return "stranded"
  trains = if outcome is :rerouted(_, route, _) {
    route.map(leg => network.trains[leg.from.train].name)
  } else {
    []
  }

  (trains + [clock.show(arrival)]).join(" ")
}

test "a walk that just fits is made, and one that's a minute short isn't" {
  expect trip("West > Main > Junction > Branch > Hill", 1) == "10:40"
  expect trip("West > Main > Junction > Branch > Hill", 2) == "Later 11:10"
}

test "it's the walk in the passengers' own direction that has to fit" {
  walks = "station,from,to,minutes\n*,*,*,2\nJunction,1,2,6\nJunction,2,1,1\n"
  network =
    loading.load(Files { ..samples.files("1,West > Main > Junction > Branch > Hill"), walks })
  expect travel(network, Forecast.on_time(network), network.groups[0]).arrival() == 670
}

test "the next service needs its full walk too" {
  expect trip("West > Main > Junction > Branch > Hill", 31) == "Later 11:10"
  expect trip("West > Main > Junction > Branch > Hill", 32) == "stranded"
}

test "a later train is no use if the last one from farther on has gone" {
  expect trip("West > Main > Junction > Branch > Market > Coast > Harbor", 2) == "stranded"
}

test "the check rejects routes that can't be followed" {
  network = samples.network()
  forecast = samples.arriving_late(network, "Main", "Junction", 2)
  start = Place { stop: samples.stop(network, "Main", "Junction") }
  (train, from, to, is_possible) = each(
    ("Later", "Junction", "Hill", true),
    ("Branch", "Junction", "Hill", false),
    ("Later", "Market", "Hill", false),
    ("Later", "Junction", "Market", false),
  )
  leg = Leg { from: samples.stop(network, train, from), to: samples.stop(network, train, to) }
  hill = network.call(samples.stop(network, "Later", "Hill")).station
  expect can_follow(network, forecast, start, [], [leg], hill) == is_possible
  expect not can_follow(network, forecast, start, [], [], hill)
}

test "no route has a cancelled part, but a train can be boarded where it starts again" {
  rows = """
    Slow,Junction,1,,10:10,
    Slow,Market,1,10:22,10:23,
    Slow,Harbor,1,10:50,10:51,
    Slow,Hill,1,11:00,,
    """
  files = samples.files("1,West > Main > Junction > Branch > Hill")
  network = loading.load(Files { ..files, timetable: files.timetable + rows })
  stop_at =
    ["Junction", "Market", "Harbor", "Hill"].map(name => samples.stop(network, "Slow", name))
  var forecast = samples.arriving_late(network, "Main", "Junction", 2)
  forecast.apply(Report { stop: stop_at[1], event: :cancelled }, 0)
  expect travel(network, forecast, network.groups[0]).arrival() == 670
  expect not can_follow(
    network,
    forecast,
    Place { stop: samples.stop(network, "Main", "Junction") },
    [],
    [Leg { from: stop_at[0], to: stop_at[3] }],
    network.call(stop_at[3]).station,
  )

  // Coast bridges the gap.
  forecast.apply(Report { stop: stop_at[2], event: :restored }, 0)
  :rerouted(_, route, 660) = travel(network, forecast, network.groups[0]) else panic("it's quicker")
  expect route.map(leg => network.train_name(leg.from)) == ["Slow", "Coast", "Slow"]
}

test "those starting out need no walk to their own train, and leave its platform at its time" {
  (walk, late, arrives) = each((30, 99, 670), (31, 99, 739), (99, 0, 640))
  walks = "station,from,to,minutes\n*,*,*,2\nJunction,2,2,99\nJunction,2,3,{walk}\n"
  network = loading.load(Files { ..samples.files("1,Junction > Branch > Hill"), walks })
  start = Place { stop: samples.stop(network, "Branch", "Junction"), is_origin: true }
  var forecast = Forecast.on_time(network)
  forecast.apply(Report { stop: start.stop, event: :departs(late) }, 0)
  hill = network.destination(network.groups[0])
  some([leg]) =
    search.quickest_route(network, forecast, start, [], hill) else panic("one train will do")
  expect forecast.arrival(leg.to) == arrives
    and can_follow(network, forecast, start, [], [leg], hill)
}

test "every group arrives when the model says, with as few changes, or is stranded in both" {
  (network, forecast) = samples.random_day(u32(each(0..150)), each(Day.all))
  for group in network.groups {
    outcome = travel(network, forecast, group)
    changes = if outcome is :rerouted(setback, route, _) {
      route.count(leg => leg.from != setback.from.stop)
    } else {
      0
    }

    expect outcome.arrival().map(time => (Int(time), Int(changes)))
      == model.homecoming(network, forecast, group)
  }
}
