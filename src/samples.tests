// A small railway for the tests.
//
//     West ── Junction ── East
//                │
//              Market ── Harbor
//                │
//               Hill
import ./loading { Files }
import ./network { Network, Stop }

pub const calls = """
  Main,West,1,,9:30,
  Main,Junction,1,10:00,10:01,
  Main,East,1,10:30,,
  Branch,Junction,2,,10:05,5
  Branch,Market,1,10:20,10:21,
  Branch,Hill,1,10:40,,
  Later,Junction,3,,10:35,5
  Later,Market,1,10:50,10:51,
  Later,Hill,1,11:10,,
  Coast,Market,2,,10:25,
  Coast,Harbor,1,10:45,,

  """

pub fn timetable(rows: Str) -> Text { "train,station,platform,arrives,departs,hold_limit\n{rows}" }

// Each line of `groups` is a row of groups.csv.
pub fn files(groups: Str = "") -> Files {
  Files {
    junction: "station,date\nJunction,2027-01-08\n",
    timetable: timetable(calls),
    walks: "station,from,to,minutes\nJunction,*,*,4\n*,*,*,2\n",
    groups: "passengers,journey\n{groups}",
  }
}

pub fn network(groups: Str = "") -> Network {
  loading.load(files(groups)) catch e { panic("{e}") }
}

pub fn stop(network: Network, train: Str, station: Str) -> Stop {
  network.find_stop(train, station) catch e { panic("{e.message}") }
}
