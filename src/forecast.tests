// The train stops for one minute at its second call, and for six at its third.
fn sample_run() -> Run {
  pairs: List<(Time, Time)> = [(0, 0), (10, 11), (20, 26), (40, 40)]
  Run.on_time(pairs.map(((arrives, departs)) => {
    Call { station: arrives, platform: 1, planned: Times { arrives, departs }, hold_limit: 0 }
  }))
}

fn Run.times(self) -> List<Int> {
  var times = List<Int>()
  for call in @expected { times.extend([call.arrives, call.departs]) }
  times
}

test "a delay carries on down the line, less what a long stop makes up" {
  var run = sample_run()
  run.report(0, :departs(8))
  expect run.times() == [0, 8, 18, 19, 28, 29, 43, 43]
  run.report(0, :departs(3))
  expect run.times() == [0, 3, 13, 14, 23, 26, 40, 40]
}

test "a late departure leaves the arrival alone" {
  var run = sample_run()
  run.report(2, :departs(4))
  expect run.times() == [0, 0, 10, 11, 20, 30, 44, 44]
}

test "a newer report from farther on overrules an older one" {
  var run = sample_run()
  run.report(0, :departs(90))
  run.report(2, :arrives(2))
  expect run.times() == [0, 3, 13, 13, 22, 26, 40, 40]
}

test "an earlier departure stands, however quick that makes the trip" {
  var run = sample_run()
  run.report(1, :departs(10))
  (late, left) = each((2, 21), (1, 12))
  run.report(2, :arrives(late))
  expect run.times() == [0, 0, 10, left, 20 + late, 26, 40, 40]
}

test "a hold is passed down the line, and isn't added to a delay" {
  var run = sample_run()
  run.hold(1, 18)
  expect run.times() == [0, 0, 10, 18, 27, 28, 42, 42]

  var late = sample_run()
  late.report(1, :arrives(7))
  late.hold(1, each(0, 15, 18))
  expect late.times() == [0, 0, 17, 18, 27, 28, 42, 42]
}

type SampleCall = Int where 0 <= it < 4
type Timed = Event where it.is_timed()
type Step = report(SampleCall, Timed) | hold(SampleCall, u8)

test "a train's times stay in order, and the newest report is believed" (steps: List<Step>) {
  var run = sample_run()
  for step in steps {
    match step {
      :report(at, event) => {
        run.report(at, event)
        :arrives(late) | :departs(late) = event else panic("it's timed")
        position = at * 2 + Int(event is :departs(_))
        expect run.times()[position] == sample_run().times()[position] + late
      }
      :hold(at, until) => run.hold(at, until)
    }

    expect run.times().is_sorted()
  }
}

test "the newest cancellation or restoration at or before a call decides, and moves no time" (
  reports: List<(SampleCall, Event)>,
) {
  var forecast = Forecast { runs: [sample_run()] }, only_delayed = sample_run()
  for (call, event) in reports {
    forecast.apply(Report { stop: Stop { train: 0, call }, event }, 0)
    if event is :arrives(_) | :departs(_) { only_delayed.report(call, event) }
  }

  expect forecast.runs[0].times() == only_delayed.times()
  for call in 0..4 {
    newest = reports.last_where(((at, event)) => at <= call and event is :cancelled | :restored)
    expect forecast.is_cancelled(Stop { train: 0, call }) == (newest?.1 == :cancelled)
  }
}

test "the newest platform report so far for a call decides, and no other report or hold does" (
  reports: List<(SampleCall, Event)>,
  held_until: u8,
) {
  var forecast = Forecast { runs: [sample_run()] }
  for time, (call, event) in reports {
    forecast.apply(Report { stop: Stop { train: 0, call }, event }, time + 1)
  }

  forecast.hold(Stop { train: 0, call: 1 }, held_until)
  for call in 0..4 {
    for time in 0..=reports.size {
      newest = reports[..time].last_where(((at, event)) => at == call and event is :platform(_))
      expected = if newest is some((_, :platform(platform))) { platform } else { 1 }
      expect forecast.platform_at(Stop { train: 0, call }, time) == expected
    }
  }
}
