// When and where each train is expected at each of its calls, given the reports and the holds.
import ./clock { Minutes, Time }
import ./network { Call, Leg, Network, Place, Stop, Times }

// A late train cuts a longer stop down to this many minutes. It makes up no time between stations.
const shortest_stop = 1

// A platform is a position in the station's list.
pub type Event =
  | arrives(late: Minutes)
  | departs(late: Minutes)
  | cancelled
  | restored
  | platform(Size)

// Whether it says how late the train is.
pub fn Event.is_timed(self) -> Bool { self is :arrives(_) | :departs(_) }

pub data Report { stop: Stop, event: Event }

// From this minute, a train uses this platform at one of its calls.
pub data Move { call: Size, time: Time, platform: Size }

// One train's times, with an entry for each call. They carry on where it's cancelled.
pub type Run {
  pub readonly planned: List<Times>,
  pub readonly expected: List<Times>,
  // How late it's reported to leave each call. A hold doesn't add to this.
  pub readonly lateness: List<Int>,
  // The calls that it doesn't leave.
  pub readonly cancelled: List<Size> = [],
  // The timetable's platform at each call, and the reports of others, oldest first.
  pub readonly platforms: List<Size>,
  pub readonly moves: List<Move> = [],
}
  // **No train is early,** whatever is reported and whatever is held.
  claim @expected.size == @planned.size and every i in 0..@planned.size {
    @expected[i].arrives >= @planned[i].arrives and @expected[i].departs >= @planned[i].departs
  }
  // **A train's times stay in order,** so it never reaches a station before it has left the last.
  claim if is_in_order(@planned) { is_in_order(@expected) }
  // **No trip takes no minutes,** unless it does in the timetable.
  claim if is_in_order(@planned) {
    every i in 1..@planned.size {
      if @planned[i - 1].departs < @planned[i].arrives {
        @expected[i - 1].departs < @expected[i].arrives
      }
    }
  }

pub spec fn is_in_order(calls: [Times]) -> Bool {
  (every times in calls { times.arrives <= times.departs })
    and every i in 1..calls.size { calls[i - 1].departs <= calls[i].arrives }
}

// Whether all that it's expected to be late by has been reported.
pub spec fn Run.is_unheld(self) -> Bool {
  @lateness.size == @planned.size
    and every i in 0..@planned.size { @lateness[i] == @expected[i].departs - @planned[i].departs }
}

// `now` is the minute on the board's clock, so a train that's expected out by then has left.
pub data Forecast { runs: List<Run>, now: Time = 0 }

// The trains' times as things stand: without the dispatcher's holds, and with them.
pub data Forecasts { reported: Forecast, with_holds: Forecast }

pub fn Forecasts.set_now(edit self, now: Time) { (@reported.now, @with_holds.now) = (now, now) }

pub fn Forecasts.is_held(self, stop: Stop) -> Bool {
  @with_holds.departure(stop) > @reported.departure(stop)
}

// The same as `arrival` and `departure`, for claims. They're 0 if there's no such stop.
pub spec fn Forecast.arrives(self, stop: Stop) -> Int {
  @runs.get(stop.train)?.expected.get(stop.call)?.arrives else 0
}

pub spec fn Forecast.departs(self, stop: Stop) -> Int {
  @runs.get(stop.train)?.expected.get(stop.call)?.departs else 0
}

// The same as `lateness`, for claims.
pub spec fn Forecast.late_by(self, stop: Stop) -> Int {
  @runs.get(stop.train)?.lateness.get(stop.call) else 0
}

// The same as `platform_at`, for claims.
pub spec fn Forecast.stands_at(self, stop: Stop, time: Int) -> Size? {
  run = try @runs.get(stop.train)
  moved_to(run.moves, stop.call, time) else run.platforms.get(stop.call)
}

spec fn moved_to(moves: [Move], call: Size, time: Int) -> Size? {
  newest = try moves.last()
  if newest.call == call and newest.time <= time { return newest.platform }
  moved_to(moves[..moves.size - 1], call, time)
}

// The same as `is_cancelled`, for claims.
pub spec fn Forecast.cancels(self, stop: Stop) -> Bool {
  @runs.get(stop.train) is some(run) and run.cancelled.has(stop.call)
}

// Whether no part of this leg is cancelled.
pub spec fn Forecast.runs_through(self, leg: Leg) -> Bool {
  every stop: Stop {
    if leg.leaves(stop) { not @cancels(stop) }
  }
}

pub spec fn Forecast.is_first_cancelled(self, leg: Leg, end: Stop) -> Bool {
  leg.leaves(end) and @cancels(end) and @runs_through(Leg { ..leg, to: end })
}

// Whether it was made from this timetable, and has each train at a platform that its station has.
pub spec fn Forecast.is_for(self, network: Network) -> Bool {
  @runs.size == network.trains.size
    and (every i, train in network.trains {
      @runs[i].planned == train.calls.map(call => call.planned)
    })
    and every stop: Stop {
      if network.listed(stop) is not none {
        every time: Int {
          @stands_at(stop, time) is some(platform) and network.has_platform(stop, platform)
        }
      }
    }
}

// Whether it's for the same timetable, minute, lateness, cancellations and platforms, and brings
// none of the other's times forward.
pub spec fn Forecast.is_no_earlier_than(self, other: Forecast) -> Bool {
  @now == other.now
    and @runs.size == other.runs.size
    and (every train, run in other.runs {
      @runs[train].planned == run.planned
        and @runs[train].cancelled == run.cancelled
        and @runs[train].lateness == run.lateness
        and @runs[train].platforms == run.platforms
        and @runs[train].moves == run.moves
    })
    and every stop: Stop {
      @arrives(stop) >= other.arrives(stop) and @departs(stop) >= other.departs(stop)
    }
}

pub fn Forecast.on_time(network: Network) -> Forecast {
  claim result.runs.size == network.trains.size and every run in result.runs { run.is_unheld() }
  claim every i, train in network.trains {
    result.runs[i].planned == train.calls.map(call => call.planned)
  }

  claim every stop: Stop {
    every time: Int {
      result.stands_at(stop, time) == network.listed(stop)?.platform
    }
  }

  Forecast { runs: network.trains.map(train => Run.on_time(train.calls)) }
}

pub fn Forecast.arrival(self, stop: Stop) -> Time { @runs[stop.train].expected[stop.call].arrives }

pub fn Forecast.departure(self, stop: Stop) -> Time {
  @runs[stop.train].expected[stop.call].departs
}

// When passengers are there, and can set off for another train.
pub fn Forecast.time_at(self, network: Network, place: Place) -> Time {
  if place.is_origin { network.call(place.stop).planned.departs } else { @arrival(place.stop) }
}

pub fn Forecast.has_left(self, stop: Stop) -> Bool { @departure(stop) <= @now }

pub fn Forecast.lateness(self, stop: Stop) -> Int { @runs[stop.train].lateness[stop.call] }

// The platform that a train has in this minute.
pub fn Forecast.platform_at(self, stop: Stop, time: Time) -> Size {
  claim @stands_at(stop, time) == result

  run = @runs[stop.train]
  for move in reverse run.moves {
    if move.call == stop.call and move.time <= time { return move.platform }
  }

  run.platforms[stop.call]
}

// The last one reported, as in "2", or "3 (not 2)" for a train that has been moved.
pub fn Forecast.platform_text(self, network: Network, stop: Stop) -> Text {
  (call, used) = (network.call(stop), @platform_at(stop, Int.max_value()))
  names = network.stations[call.station].platforms
  if used == call.platform { names[used] } else { "{names[used]} (not {names[call.platform]})" }
}

// The platform that a train arrives at, with those of all the stations numbered together from 0.
pub fn Forecast.platform_id(self, network: Network, stop: Stop) -> Size {
  first = network.stations[network.call(stop).station].first_platform_id
  first + @platform_at(stop, @arrival(stop))
}

pub fn Forecast.is_cancelled(self, stop: Stop) -> Bool {
  @runs[stop.train].cancelled.has(stop.call)
}

// Returns the first call on this leg that the train doesn't leave, if there's one before its end.
pub fn Forecast.ends_at(self, leg: Leg) -> Stop? {
  claim (result is none) == @runs_through(leg)
  claim if result is some(end) { @is_first_cancelled(leg, end) }

  run = @runs[leg.from.train]
  if run.cancelled.is_empty() { return none }
  for call in leg.from.call..leg.to.call {
    if run.cancelled.has(call) { return Stop { ..leg.from, call } }
  }

  none
}

pub fn Forecast.apply(edit self, report: Report, made_at: Time) {
  // **The newest `cancelled` or `restored` decides for its own departure and every later one,** and
  // no other report cancels or restores anything.
  claim every train, run in @runs {
    every call in 0..run.planned.size {
      run.cancelled.has(call)
        == if report.event is :cancelled | :restored
            and train == report.stop.train
            and call >= report.stop.call {
              report.event is :cancelled
            } else {
              (old @runs)[train].cancelled.has(call)
            }
    }
  }

  // **A platform report moves that train at that station alone, and only from its own time.** No
  // other report moves any.
  claim every stop: Stop {
    every time: Int {
      @stands_at(stop, time)
        == if report.event is :platform(platform) and stop == report.stop and made_at <= time {
          some(platform)
        } else {
          (old self).stands_at(stop, time)
        }
    }
  }

  // **None of the three changes an expected time.**
  claim if report.event is :cancelled | :restored | :platform(_) {
    every train, run in @runs { run.expected == (old @runs)[train].expected }
  }

  edit run = @runs[report.stop.train]
  match report.event {
    :arrives(_) | :departs(_) => run.report(report.stop.call, report.event)
    :cancelled => run.cancel(report.stop.call)
    :restored => run.restore(report.stop.call)
    :platform(platform) => run.moves.push(Move { call: report.stop.call, time: made_at, platform })
  }
}

pub fn Forecast.hold(edit self, stop: Stop, until: Time) {
  claim @is_no_earlier_than(old self)
  claim @departs(stop) == max((old self).departs(stop), until)
  claim @arrives(stop) == (old self).arrives(stop)
  claim every other: Stop {
    if other.train != stop.train or other.call < stop.call {
      @arrives(other) == (old self).arrives(other) and @departs(other) == (old self).departs(other)
    }
  }

  @runs[stop.train].hold(stop.call, until)
}

// Makes this the day on which a train leaves at that time, in place of any hold that it had. It
// still leaves no sooner than it's reported to.
pub fn Forecast.reschedule(edit self, reported: Forecast, stop: Stop, leaves: Time) {
  @runs[stop.train] = reported.runs[stop.train]
  @hold(stop, leaves)
}

// When a train would reach its last station, if it were held at this stop until then.
pub fn Forecast.trip_end_if_held(self, stop: Stop, until: Time) -> Time {
  var run = copy @runs[stop.train]
  run.hold(stop.call, until)
  run.expected[run.expected.size - 1].arrives
}

fn Run.on_time(calls: [Call]) -> Run {
  (planned, platforms) = (calls.map(call => call.planned), calls.map(call => call.platform))
  Run { planned, expected: planned, lateness: List.filled(planned.size, 0), platforms }
}

fn Run.cancel(edit self, from: Size) {
  claim every call: Size {
    @cancelled.has(call) == ((old @cancelled).has(call) or from <= call < @planned.size)
  }

  for call in from..@planned.size { @cancelled.push_unique(call) }
}

fn Run.restore(edit self, from: Size) { @cancelled.retain(call => call < from) }

// The times at a call, for a train that arrives this late.
fn after_arriving(planned: Times, late: Time) -> Times {
  arrives = planned.arrives + late
  stop = min(planned.departs - planned.arrives, shortest_stop)
  Times { arrives, departs: max(planned.departs, arrives + stop) }
}

// The times at a call, for a train that leaves then. It arrived no later than it left.
fn leaving_at(planned: Times, expected: Times, departs: Time) -> Times {
  Times { arrives: max(min(expected.arrives, departs), planned.arrives), departs }
}

spec fn carries_on(planned: [Times], expected: [Times], i: Int) -> Bool {
  0 < i < min(planned.size, expected.size)
    and expected[i].arrives - planned[i].arrives == expected[i - 1].departs - planned[i - 1].departs
    and expected[i].departs == max(
      planned[i].departs,
      expected[i].arrives + min(planned[i].departs - planned[i].arrives, 1),
    )
}

// Whether a call's times are as they were, or else, if the train would leave no sooner than it
// reaches the next call, have it leave as late as it arrives there.
spec fn Run.is_worked_back(self, was: [Times], i: Int) -> Bool {
  0 <= i < min(was.size, @planned.size) - 1
    and @expected[i].arrives == min(was[i].arrives, @expected[i].departs)
    and if was[i].departs < @expected[i + 1].arrives {
      @expected[i].departs == was[i].departs
    } else {
      @expected[i].departs - @planned[i].departs
        == @expected[i + 1].arrives - @planned[i + 1].arrives
    }
}

// The newest report replaces what was expected from its call onward.
fn Run.report(edit self, at: Size, event: Event) {
  require event.is_timed()

  claim @planned == old @planned and @cancelled == old @cancelled
  claim @platforms == old @platforms and @moves == old @moves
  claim if is_in_order(@planned) {
    match event {
      :arrives(late) => @expected[at].arrives == @planned[at].arrives + late
      :departs(late) => @expected[at].departs == @planned[at].departs + late
      else => false
    }
  }

  claim @is_unheld()

  // **The delay carries to the end of the line.** Only a stop of over a minute makes any of it up.
  claim every i in at + 1..@planned.size { carries_on(@planned, @expected, i) }

  // **An earlier departure stands, unless it's too late to be true.**
  claim if is_in_order(@planned) {
    every i in 0..at { @is_worked_back(old @expected, i) }
  }

  @expected[at] = match event {
    :arrives(late) => after_arriving(@planned[at], late)
    :departs(late) => leaving_at(@planned[at], @expected[at], @planned[at].departs + late)
    else => panic("the event is timed")
  }

  spec reported = @expected[at]
  for i in at + 1..@planned.size {
    invariant @expected[at] == reported

    @expected[i] = after_arriving(@planned[i], @expected[i - 1].departs - @planned[i - 1].departs)
  }

  // An older report may have the train farther back at a time when this one has it here.
  for i in reverse 0..at {
    // The calls before this one are as they were, and those after it have been worked back.
    invariant every j in 0..i { @expected[j] == (old @expected)[j] }
    invariant if is_in_order(@planned) {
      every j in i..at { @is_worked_back(old @expected, j) }
    }

    var departs = @expected[i].departs
    if departs >= @expected[i + 1].arrives {
      departs = @expected[i + 1].arrives - (@planned[i + 1].arrives - @planned[i].departs)
    }

    @expected[i] = leaving_at(@planned[i], @expected[i], departs)
  }

  @lateness = List.filled_by(@planned.size, i => @expected[i].departs - @planned[i].departs)
}

// How late a train leaves call `i`, if it left call `at` this late.
spec fn still_late(planned: [Times], at: Size, late: Int, i: Int) -> Int {
  if i <= at or i >= planned.size { return late }
  spare = max(planned[i].departs - planned[i].arrives - 1, 0)
  max(still_late(planned, at, late, i - 1) - spare, 0)
}

// Whether a call's times are the later of what was expected and what a hold makes them.
spec fn Run.passes_on(self, was: [Times], at: Size, late: Int, i: Int) -> Bool {
  0 <= i < min(was.size, @planned.size)
    and @expected[i].arrives
      == max(was[i].arrives, @planned[i].arrives + still_late(@planned, at, late, i - 1))
    and @expected[i].departs
      == max(was[i].departs, @planned[i].departs + still_late(@planned, at, late, i))
}

// Keeps the train at a call until that time, and passes the delay down the line.
pub fn Run.hold(edit self, at: Size, until: Time) {
  require at < @planned.size

  claim @planned == old @planned and @cancelled == old @cancelled and @lateness == old @lateness
  claim @platforms == old @platforms and @moves == old @moves
  claim @expected[at].departs == max((old @expected)[at].departs, until)

  // **Its cost reaches the end of the line,** and isn't added to a delay that's already expected.
  claim if until > (old @expected)[at].departs {
    every i in at + 1..@planned.size {
      @passes_on(old @expected, at, until - @planned[at].departs, i)
    }
  } else {
    @expected == old @expected
  }

  // It changes nothing that comes before that departure.
  claim every i in 0..at { @expected[i] == (old @expected)[i] }
  claim @expected[at].arrives == (old @expected)[at].arrives

  // **A hold brings nothing forward.**
  claim every i in 0..@planned.size {
    @expected[i].arrives >= (old @expected)[i].arrives
      and @expected[i].departs >= (old @expected)[i].departs
  }

  if until <= @expected[at].departs { return }
  @expected[at].departs = until
  var late = until - @planned[at].departs
  for i in at + 1..@planned.size {
    invariant late == still_late(@planned, at, until - @planned[at].departs, i - 1)

    held = after_arriving(@planned[i], late)
    late = held.departs - @planned[i].departs
    @expected[i] = Times {
      arrives: max(@expected[i].arrives, held.arrives),
      departs: max(@expected[i].departs, held.departs),
    }
  }
}
