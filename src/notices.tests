import ./board { Board }
import ./choices { Choice, Record }
import ./days
import ./lateness { Prospect }
import ./loading { Files }
import ./model { Crowd, Party }
import ./network { Place, Stop }
import ./outlook { Outlook }
import ./samples { Day }
import ./setbacks { Setback }

const groups = """
  10,West > Main > Junction > Branch > Hill
  5,West > Main > Junction > Branch > Hill
  1,West > Main > Junction > Branch > Market > Coast > Harbor
  80,West > Main > East
  """

// Main reaches the junction at 10:08.
fn board_at(
  network: Network,
  now: Time,
  take record: Record = Record.new(),
  reports: Str = "",
) -> Board {
  var board = Board.new(network, :live, record, now)
  board.set_delays(concat([samples.main_is_late(8), reports]))
  board
}

fn words(board: Board) -> List<Text> {
  (network, forecast) = (board.network, board.outlook.forecast())
  board.notices.map(
    notice => "{notice.audience(network, forecast)} {notice.directions(network, forecast)}"
  )
}

fn notices_at(network: Network, now: Time) -> List<Text> { words(board_at(network, now)) }

const stranded = "1 for Harbor on Main (Junction 10:08) misses Branch. There is no later service."

test "stranded passengers come first, and groups with the same news share it" {
  expect notices_at(samples.network(groups), 600) == [
    stranded,
    "15 for Hill on Main (Junction 10:08) miss Branch. "
      + "Please take Later at 10:35 from platform 3 to Hill, arriving 11:10.",
  ]
}

test "directions go when their train has left, but the stranded stay all day" {
  expect notices_at(samples.network(groups), 634).size == 2
  expect notices_at(samples.network(groups), each(635, 1400)) == [stranded]
}

test "passengers are told to stay on board if that's quicker" {
  timetable = samples.timetable(samples.calls + "Link,East,2,,10:40,\nLink,Hill,1,10:55,,\n")
  network = loading.load(Files { ..samples.files(groups), timetable })
  expect notices_at(network, 600)[1].ends_with(
    "Please stay on Main to East, then take Link at 10:40 from platform 2 to Hill, arriving 10:55."
  )
}

test "a next train that's late or held is announced for when it will leave, and until then" {
  network = samples.network("10,West > Main > Junction > Branch > Hill")
  later = samples.stop(network, "Later", "Junction")
  var record = Record.new(), reports = ""
  if each(true, false) {
    record.add(network, Choice { made_at: 600, stop: later, plan: :hold(639), advice: :go })
  } else {
    // The second comes just after it should have left.
    reports = "{each("10:00", "10:37")},Later,Junction,departs,4\n"
  }

  [notice] = words(board_at(network, 638, record, reports)) else panic("there should be one")
  expect notice.ends_with("Please take Later at 10:39 from platform 3 to Hill, arriving 11:14.")
  expect board_at(network, 639, record, reports).notices.is_empty()
}

test "stranded passengers move to the bottom once they've been there for 30 minutes" {
  timetable = samples.timetable(samples.calls.replace("10:35", "10:45"))
  network = loading.load(Files { ..samples.files(groups), timetable })
  expect notices_at(network, 638)[0] == stranded and notices_at(network, 639)[1] == stranded
}

fn audience_of(network: Network, forecast: Forecast, party: Party) -> Text {
  Setback { from, to, cause, .. } = party.setback
  (feeder, train) = (network.trains[from.stop.train].name, network.trains[to.train].name)
  (station, time) =
    (model.station(network, from.stop), clock.show(model.time_at(network, forecast, from)))
  place = if from.is_origin {
    "starting at {station} ({time})"
  } else {
    "on {feeder} ({station} {time})"
  }

  "{party.passengers} for {party.home} {place}" + match cause {
    :missed if party.passengers == 1 => " misses {train}."
    :missed => " miss {train}."
    :cancelled => ": {train} is cancelled."
    :ends_short(end) => ": {train} ends at {model.station(network, end)}."
    :late(minutes) => ": {train} is {minutes} minutes late."
  }
}

// Does what the words say, as a passenger would, and expects every part of them to be true. Returns
// when the first train leaves, or none if there's said to be no service.
fn follow(network: Network, forecast: Forecast, party: Party, directions: Str) -> Time? {
  arrives = party.arrives else {
    expect directions == "There is no later service."
    return none
  }

  steps = directions.strip_prefix("Please ")?.strip_suffix(", arriving {clock.show(arrives)}.")
    else panic("they should arrive at {clock.show(arrives)}: {directions}")

  var here = party.setback.from, departures = List<Time>()
  for step in steps.split_text(", then ") {
    match step.words().list() {
      ["stay", "on", train, "to", end] => {
        expect train == network.trains[here.stop.train].name and not here.is_origin
        departures.push(model.times(forecast, here.stop).departs)
        here = ride(network, forecast, here.stop, end)
      }
      ["take", train, "at", time, "from", "platform", .., "to", end] => {
        boarded = samples.stop(network, train, model.station(network, here.stop))
        platform = model.platform_words(network, forecast, boarded)
        expect step == "take {train} at {time} from platform {platform} to {end}"
        expect time == clock.show(model.times(forecast, boarded).departs)
        expect model.can_change(network, forecast, here, boarded)
        departures.push(model.times(forecast, boarded).departs)
        here = ride(network, forecast, boarded, end)
      }
      else => panic("nobody could follow this: {step}")
    }
  }

  expect model.station(network, here.stop) == party.home
  expect model.times(forecast, here.stop).arrives == arrives
  departures[0]
}

fn ride(network: Network, forecast: Forecast, from: Stop, end: Str) -> Place {
  to = samples.stop(network, network.trains[from.train].name, end)
  expect to.call > from.call
  for call in from.call..to.call {
    expect not model.is_cancelled(forecast, Stop { ..from, call })
  }

  Place { stop: to }
}

// Checks the notices against the model, and their order at every minute, and returns how many
// notices it followed.
fn compare_with_model(seed: u32, kind: Day) -> Int {
  (network, reported) = samples.random_day(seed, kind)
  stops = network.stations[network.junction].stops.last_items(seed % 5)
  holds = Map.of(stops, stop => (stop, Time(reported.departure(stop) + 4)))
  outlook = Outlook.new(network, reported, holds)
  forecast = outlook.forecast()
  notices = gather(network, outlook.prospects)
  var crowd = Crowd.new()
  crowd.watch(reported, forecast)
  parties = model.parties(network, forecast, crowd)
  expect notices.size == parties.size

  // Each party's notice, when they reach the station, and when they leave it again.
  visits = parties.map(party => {
    audience = audience_of(network, forecast, party)
    [notice] = notices.filter(notice => notice.audience(network, forecast) == audience)
      else panic("there should be one notice: {audience}")
    leaves = follow(network, forecast, party, notice.directions(network, forecast))
    (copy notice, model.time_at(network, forecast, party.setback.from), leaves)
  })

  for now in 595..740 {
    by_arrival = visits.sorted_by(((_, arrives, _)) => arrives)
    fresh = by_arrival.filter(((_, arrives, leaves)) => leaves is none and now <= arrives + 30)
    waiting = by_arrival.filter(((_, _, leaves)) => leaves is some(time) and now < time)
    stale = by_arrival.filter(((_, arrives, leaves)) => leaves is none and now > arrives + 30)
    listed = visits.filter(((_, _, leaves)) => not (leaves is some(time) and time <= now))
    expect in_order(listed.map(visit => visit.0), network, Forecast { ..forecast, now })
      == (fresh + waiting + stale).map(visit => visit.0)
  }

  visits.count(visit => visit.2 is not none)
}

test "on generated railways, everyone who misses a train is told the truth, most pressing first" {
  kind = each(Day.all)
  var followed = 0
  for seed in 0..100 { followed += compare_with_model(u32(seed), kind) }
  expect followed > 200
}

// Lets a minute pass with no news, and expects it to take away only the notices of those whose next
// train leaves in it. Returns how many groups saw the train that they'd lost go without them.
fn check_notices_stay(take board: Board) -> Int {
  before = copy board.outlook.prospects
  board.set_time(board.now + 1)
  var left_behind = 0
  for i, Prospect { outcome: was, spared_legs } in before {
    setback = was.setback() else continue
    outcome = board.outlook.prospects[i].outcome
    if was is :rerouted(_, route, _)
        and model.times(board.outlook.forecast(), route[0].from).departs == board.now {
      expect outcome.setback() != setback
      continue
    }

    // A train that leaves can change whether a very late one is lost, but not when they get home.
    if spared_legs != board.outlook.prospects[i].spared_legs and outcome.setback() != setback {
      expect outcome.arrival() == was.arrival()
      expect setback.cause is :late(_) or outcome.setback()?.cause is some(:late(_))
      continue
    }

    expect outcome.setback() == setback and outcome.arrival() == was.arrival()
    if setback.cause is :ends_short(_) | :late(_)
        and model.times(board.outlook.forecast(), setback.to).departs == board.now {
      left_behind += 1
    }
  }

  left_behind
}

test "all day, with no news, a notice stays until its next train leaves" {
  set_time_limit(120s)
  kind = each(Day.all)
  var left_behind = 0
  days.each_minute(kind, (board, _) => { left_behind += check_notices_stay(board) })
  if kind is :bad | :chaotic { expect left_behind > 10 }
}
