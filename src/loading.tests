import random
import ./samples

fn mistake_in(files: Files) -> Text {
  _ = load(files) catch mistake { return "{mistake}" }
  "none"
}

fn with_calls(rows: Str) -> Files {
  Files { ..samples.files(), timetable: samples.timetable(rows) }
}

fn with_walks(rows: Str) -> Files {
  Files { ..samples.files(), walks: "station,from,to,minutes\n{rows}" }
}

test "a train's calls are read in order, and one time stands for both" {
  network = samples.network()
  expect network.stations[network.junction].name == "Junction"
  expect network.trains[0].calls.map(call => call.planned) == [
    Times { arrives: 570, departs: 570 },
    Times { arrives: 600, departs: 601 },
    Times { arrives: 630, departs: 630 },
  ]
  expect network.call(samples.stop(network, "Branch", "Junction")).hold_limit == 5
}

test "a blank limit allows no hold" {
  network = samples.network()
  expect network.call(samples.stop(network, "Main", "Junction")).hold_limit == 0
}

test "a mistake in the timetable is reported with its line" {
  expect mistake_in(with_calls("A,X,1,,10:00,\nA,Y,1,9:59,,\n"))
    .starts_with("timetable.csv, line 3: A arrives before it has left")
  expect mistake_in(with_calls("A,X,1,10:01,10:00,\n"))
    == "timetable.csv, line 2: A departs before it arrives"
  expect mistake_in(with_calls("A,X,1,,,\n")) == "timetable.csv, line 2: a call needs a time"
  expect mistake_in(with_calls("A,X,1,,100:00,\n")).ends_with("a timetable ends at 99:59")
  expect mistake_in(with_calls("A,X,1,,noon,\n"))
    == "timetable.csv, line 2: departs: must be a time such as 17:42"
  expect mistake_in(with_calls("A,X,1,,10:00,-1\n"))
    .starts_with("timetable.csv, line 2: hold_limit:")
  expect mistake_in(with_calls("A,X,1,,10:00,\nA,X,2,10:30,,\n")).contains("already calls at X")
  expect mistake_in(with_calls("A,X,1,,10:00,\n")) == "timetable.csv: A calls at only one station"
  expect mistake_in(Files { ..samples.files(), timetable: "" })
    == "timetable.csv, line 1: there's no column called train"
}

test "the junction has to be one station of the timetable" {
  expect mistake_in(Files { ..samples.files(), junction: "station,date\nMars,2027-01-08\n" })
    == "junction.csv, line 2: no train calls at Mars"
  expect mistake_in(Files { ..samples.files(), junction: "station,date\n" })
    == "junction.csv: it needs exactly one row"
}

test "a walk's own row comes first, then the way back, then the defaults" {
  network = load(
    with_walks(
      "*,*,*,9\nJunction,*,*,7\nJunction,1,2,4\nJunction,1,3,5\nJunction,3,1,6\nJunction,3,3,1\n"
    )
  )
  expect network.stations[network.junction].walks == [[0, 4, 5], [4, 0, 7], [6, 7, 1]]
  expect network.walk(samples.stop(network, "Branch", "Market"), 0, 1) == 9
}

// The model takes its walks from the loaded network, so this ties those to the file.
test "every walk on a generated railway is the one that its file gives" {
  var rng = random.new(u32(each(0..50)))
  files = samples.random_files(edit rng)
  network = load(files)
  rows = files.walks.lines()
  for station in network.stations {
    for a, from in station.platforms {
      for b, to in station.platforms {
        name = station.name
        var keys: List<Text> = ["{name},{from},{to},", "{name},{to},{from},"]
        if a != b { keys.append(["{name},*,*,", "*,*,*,"]) }
        times = keys.flat_map(key => rows.filter_map(row => row.strip_prefix(key)?.to_int()))
        expect station.walks[a][b] == (times.first() else 0)
      }
    }
  }
}

test "no walking time is guessed" {
  expect mistake_in(with_walks("Junction,1,2,4\n"))
    == "walks.csv: there's no time from platform 1 to 3 at Junction"
  expect mistake_in(with_walks("*,*,*,2\nJunction,1,22,4\n"))
    == "walks.csv, line 3: no train uses platform 22 at Junction"
  expect mistake_in(with_walks("*,*,*,2\nJuncton,*,*,4\n"))
    == "walks.csv, line 3: no train calls at Juncton"
  expect mistake_in(with_walks("*,*,*,2\n*,*,*,4\n"))
    == "walks.csv, line 3: this walk is listed twice"
}

test "a journey becomes a leg for each train" {
  network = samples.network("20,West > Main > Junction>Branch>Hill\n0,West > Main > East\n")
  legs = [
    Leg { from: Stop { train: 0, call: 0 }, to: Stop { train: 0, call: 1 } },
    Leg { from: Stop { train: 1, call: 0 }, to: Stop { train: 1, call: 2 } },
  ]
  expect network.groups == [Group { passengers: 20, legs }]
  expect network.stations[network.destination(network.groups[0])].name == "Hill"
}

test "a journey that can't be traveled is refused" {
  (row, message) = each(
    ("1,West > Main", "write a journey as"),
    ("1,West > Express > East", "there's no train called Express"),
    ("1,West > Main > Hill", "Main doesn't call at Hill"),
    ("1,East > Main > West", "Main calls at West before East"),
    ("1,West > Main > West", "this journey comes back to West"),
    ("1,West > Main > Junction > Main > East", "staying on Main isn't a change"),
    ("-1,West > Main > East", "passengers:"),
  )
  expect mistake_in(samples.files(row)).starts_with("groups.csv, line 2: {message}")
}
