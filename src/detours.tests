// Runs generated days to their end, a minute at a time, with a crowd that does as it's told.
import random
import ./board { Board, Mode }
import ./choices { Choice }
import ./decision { Plan }
import ./forecast { Report }
import ./loading
import ./model { Crowd, Holds }
import ./network { Leg, Network, Place, Stop }
import ./samples { Day, report_line }

const header = "time,train,station,event,minutes\n"

// Holds a train as long as it may be, or releases it.
fn choose(edit rng: random.Rng, edit board: Board) {
  decision = rng.choice(board.decisions) else return
  latest = decision.window.latest()
  is_hold = decision.window.allows(latest) and not board.outlook.is_held(decision.stop)
  plan: Plan = if is_hold { :hold(latest) } else { :go }
  var record = board.record
  record.add(board.network, Choice { made_at: board.now, stop: decision.stop, plan, advice: :go })
  board.set_record(record)
}

fn holds_on(board: Board) -> Holds {
  reports = board.feed.entries.map(entry => (entry.reported_at, entry.report))
  standing = model.standing_holds(board.network, board.record.holds(), reports)
  Holds { reported: board.outlook.reported, standing }
}

// Returns how many groups are on a detour that has gone wrong in its turn.
fn check(board: Board, crowd: Crowd) -> Int {
  (network, forecast, holds) = (board.network, board.outlook.forecast, holds_on(board))
  expect forecast == holds.day()
  var twice_missed = 0
  for i, group in network.groups {
    outcome = board.outlook.outcomes[i]
    setback = model.first_setback(network, forecast, group, crowd)
    expect outcome.setback() == setback
    expect outcome.arrival() == model.homecoming(network, forecast, group, crowd)?.0
    if setback is not none and crowd.journey(network, forecast, group) != group {
      twice_missed += 1
    }
  }

  for decision in board.decisions {
    gone = holds.day_with(decision.stop, board.now)
    for hold in decision.holds {
      held = holds.day_with(decision.stop, hold.until)
      expect hold.balance == model.weigh(network, gone, held, crowd)
    }
  }

  twice_missed
}

// Tries every hold of every train for those who are stranded at the junction, and expects to be
// offered each train that would get them home. Returns how many of those aren't their own train.
fn check_rescues(board: Board, crowd: Crowd) -> Int {
  (network, forecast, holds) = (board.network, board.outlook.forecast, holds_on(board))
  var rescues = 0
  for i, group in network.groups {
    :stranded(setback) = board.outlook.outcomes[i] else continue
    if network.call(setback.from.stop).station != network.junction { continue }
    for stop in network.stations[network.junction].stops {
      (call, leaves) = (network.call(stop), model.times(forecast, stop).departs)
      if leaves <= board.now or model.is_cancelled(forecast, stop) { continue }
      for until in leaves + 1..=call.planned.departs + call.hold_limit {
        held = holds.day_with(stop, until)
        if not model.can_change(
          network,
          held,
          setback.from,
          stop,
          crowd.turns_at(group, setback.from),
        ) {
          continue
        }

        if model.homecoming(network, held, group, crowd) is none { continue }
        expect board.decisions.any(
          decision => decision.stop == stop and decision.holds.any(hold => {
            hold.until <= until
              and hold.effects.any(
                effect => effect.group == i and effect.if_held.arrival() is not none
              )
          })
        )
        if stop != setback.to { rescues += 1 }
        break
      }
    }
  }

  rescues
}

fn stranded_count(board: Board, forecast: Forecast, crowd: Crowd) -> Int {
  model.parties(board.network, forecast, crowd)
    .sum(party => if party.arrives is none { party.passengers } else { 0 })
}

// Expects following the advice to strand no more people than leaving things as they are, and a hold
// to stay an option while it does anyone good. Returns how many of those are for no connection.
fn check_holds_in_force(board: Board, crowd: Crowd) -> Int {
  (network, forecast, holds) = (board.network, board.outlook.forecast, holds_on(board))
  var unmatched = 0
  for stop in network.stations[network.junction].stops {
    leaves = model.times(forecast, stop).departs
    if leaves <= max(model.times(board.outlook.reported, stop).departs, board.now) { continue }
    [decision] = board.decisions.filter(decision => decision.stop == stop)
      else panic("a train that's being held is on the list")
    gone = holds.day_with(stop, board.now)
    advised = if decision.advice() is :hold(until) { holds.day_with(stop, until) } else { gone }
    expect stranded_count(board, advised, crowd) <= stranded_count(board, forecast, crowd)

    balance = model.weigh(network, gone, forecast, crowd)
    waiting = model.waiting_for(network, stop, gone, crowd, until => holds.day_with(stop, until))
    is_matched = waiting.any(party => party.ready == leaves)
    does_good = balance.saved > 0 or balance.rescued > 0
    expect decision.holds.count(hold => hold.until == leaves) == Int(is_matched or does_good)
    if decision.advice() == :hold(leaves) { expect board.status(decision) is :settled(_) }
    if does_good and not is_matched { unmatched += 1 }
  }

  unmatched
}

// Lets a minute pass with no news, and expects it to take away only the notices of those whose next
// train leaves in it. Returns how many groups saw the train that they'd lost go without them.
fn check_notices_stay(edit board: Board) -> Int {
  before = copy board.outlook.outcomes
  were_spared = copy board.outlook.spared_legs
  board.set_time(board.now + 1)
  var left_behind = 0
  for i, was in before {
    setback = was.setback() else continue
    outcome = board.outlook.outcomes[i]
    if was is :rerouted(_, route, _)
        and model.times(board.outlook.forecast, route[0].from).departs == board.now {
      expect outcome.setback() != setback
      continue
    }

    // A train that leaves can change whether a very late one is lost, but not when they get home.
    if were_spared[i] != board.outlook.spared_legs[i] and outcome.setback() != setback {
      expect outcome.arrival() == was.arrival()
      expect setback.cause is :late(_) or outcome.setback()?.cause is some(:late(_))
      continue
    }

    expect outcome.setback() == setback and outcome.arrival() == was.arrival()
    if setback.cause is :ends_short(_) | :late(_)
        and model.times(board.outlook.forecast, setback.to).departs == board.now {
      left_behind += 1
    }
  }

  left_behind
}

test "all day, each group is where the board's directions have taken it, and no rescue is missed" {
  set_time_limit(120s)
  kind = each(Day.all)
  var twice_missed = 0, rescues = 0, unmatched = 0, left_behind = 0, riding_on = 0
  for seed in 0..20 {
    var rng = random.new(u32(seed)), delays: Text = header
    network = loading.load(samples.random_files(edit rng))
    var board = Board.new(network, :live, Record.new(), 595), crowd = Crowd.new(595)
    for _ in 596..700 {
      if rng.below(2) == 0 {
        delays.add(report_line(network, board.now, samples.random_news(edit rng, network, kind)))
      }

      if kind is :bad | :chaotic and rng.below(if board.now < 615 { 3 } else { 12 }) == 0 {
        delays.add(report_line(network, board.now, samples.random_near_miss(edit rng, network)))
      }

      if rng.below(6) == 0 and rng.choice(board.record.choices.last_items(2)) is some(choice) {
        report = samples.random_departure(edit rng, network, choice.stop, board.now)
        delays.add(report_line(network, board.now, report))
      }

      board.set_delays(copy delays.bytes)
      if rng.below(4) == 0 { choose(edit rng, edit board) }
      crowd.watch(board.outlook.reported, board.outlook.forecast)
      crowd.hear(network, board.outlook.forecast)
      twice_missed += check(board, crowd)
      rescues += check_rescues(board, crowd)
      unmatched += check_holds_in_force(board, crowd)
      riding_on += network.groups.count(
        group => model.rides_on(network, board.outlook.forecast, group, crowd)
      )
      crowd.listen(network, board.outlook.forecast, board.outlook.outcomes)
      left_behind += check_notices_stay(edit board)
    }
  }

  expect twice_missed > 100 and rescues > 30 and unmatched > 30
  if kind is :bad | :chaotic { expect left_behind > 10 and riding_on > 50 }
}

// The legs that a group boards as it meant to, up to its first setback.
fn boarded_legs(board: Board, group: Size) -> List<Leg> {
  legs = board.outlook.detours.journey(board.network, board.outlook.forecast, group).legs
  lost = board.outlook.outcomes[group].setback()?.to else return legs
  for i, leg in legs {
    if leg.from == lost { return legs[..i] }
    if leg.from.train == lost.train and leg.from.call < lost.call < leg.to.call {
      return legs[..i + 1]
    }
  }

  panic("a setback is on the journey")
}

// Where each group has boarded a train that left before this time.
fn boardings_before(board: Board, time: Time) -> List<List<Stop>> {
  List.filled_by(board.network.groups.size, group => {
    boarded_legs(board, group)
      .map(leg => leg.from)
      .filter(stop => model.times(board.outlook.forecast, stop).departs < time)
  })
}

test "a platform report never changes who caught a train that left before its time" {
  var rng = random.new(u32(each(0..20))), delays: Text = header
  network = loading.load(samples.random_files(edit rng))
  var board = Board.new(network, :live, Record.new(), 595)
  for now in 598..680 by 3 {
    delays.add(report_line(network, board.now, samples.random_news(edit rng, network, :chaotic)))
    board.set_delays(copy delays.bytes)
    choose(edit rng, edit board)
    board.set_time(now)

    moves = List.filled_by(20, _ => samples.random_move(edit rng, network))
    var moved = copy board, unmoved = copy board
    moved.set_delays(concat([delays, moves.map(move => report_line(network, now, move)).join("")]))
    for time in [now, now + 30] {
      moved.set_time(time)
      unmoved.set_time(time)
      expect boardings_before(moved, now) == boardings_before(unmoved, now)
    }

    // Moving a train that has left changes nothing for anyone.
    late = moves.filter(move => model.times(board.outlook.forecast, move.stop).departs < now)
    moved = copy board
    moved.set_delays(concat([delays, late.map(move => report_line(network, now, move)).join("")]))
    expect moved.notices == board.notices and moved.decisions == board.decisions
  }
}

// The train that a group is to leave on next, as the board has it, and where they wait for it.
fn next_ride(board: Board, group: Size) -> (Place, Leg)? {
  legs = boarded_legs(board, group)
  for i, leg in legs {
    if model.times(board.outlook.forecast, leg.from).departs <= board.now { continue }
    return (
      if i == 0 {
        Place { stop: leg.from, is_origin: true }
      } else {
        Place { stop: legs[i - 1].to }
      },
      leg,
    )
  }

  :rerouted(setback, route, _) = board.outlook.outcomes[group] else return none
  (setback.from, route[0])
}

// Moves a waiting group's train, or makes them lose it, with a report of each kind in turn.
fn upsets(edit rng: random.Rng, board: Board, leg: Leg) -> List<Report> {
  (stop, station) = (leg.from, board.network.stations[board.network.call(leg.from).station])
  late = max(board.outlook.forecast.lateness(stop) + 1, 20)
  [
    Report { stop, event: :platform, platform: rng.below(station.platforms.size) },
    Report { stop, event: :cancelled },
    Report { stop: Stop { ..stop, call: leg.to.call - 1 }, event: :cancelled },
    Report { stop, event: :departs, late },
  ]
}

test "nobody whose train is moved or lost is counted on one that they can't walk to after the news" {
  set_time_limit(120s)
  var walks = 0
  for seed in 0..20 {
    var rng = random.new(u32(seed)), delays: Text = header
    network = loading.load(samples.random_files(edit rng))
    var board = Board.new(network, :live, Record.new(), 595)
    for now in 597..680 by 2 {
      delays.add(report_line(network, board.now, samples.random_news(edit rng, network, :chaotic)))
      board.set_delays(copy delays.bytes)
      if rng.below(3) == 0 { choose(edit rng, edit board) }
      board.set_time(now)
      forecast = copy board.outlook.forecast
      waiting = List
        .filled_by(network.groups.size, group => group)
        .filter(
          group => next_ride(board, group) is some((place, _))
            and model.time_at(network, forecast, place) < now
        )
      group = rng.choice(waiting) else continue
      (place, leg) = next_ride(board, group) else panic("they're waiting for one")
      stands_at = model.platform(forecast, leg.from, now)
      for report in upsets(edit rng, board, leg) {
        var after = copy board
        after.set_delays(concat([delays, report_line(network, now, report)]))
        (from, next) = next_ride(after, group) else continue
        goes_to = model.platform(after.outlook.forecast, next.from, now)

        // Those who stay on board go wherever their train does.
        is_aboard = leg.from == place.stop and not place.is_origin
        is_news = report.event != :platform or (report.platform != stands_at and not is_aboard)
        if from != place or not is_news or (next.from == leg.from and goes_to == stands_at) {
          continue
        }

        walk = network.stations[network.call(leg.from).station].walks[stands_at][goes_to]
        expect model.times(after.outlook.forecast, next.from).departs >= now + walk
        walks += 1
      }
    }
  }

  expect walks > 300
}

test "if reports have different times, the order of their lines changes nothing" {
  kind = each(Day.all)
  var rng = random.new(u32(each(0..20)))
  network = loading.load(samples.random_files(edit rng))
  var lines = List.filled_by(
    50,
    i => report_line(network, 595 + i, samples.random_news(edit rng, network, kind)),
  )
  var in_order = Board.new(network, each(Mode.all), Record.new(), 600)
  var shuffled = copy in_order
  in_order.set_delays(concat([header, lines.join("")]))

  // The other file is read in two parts, so that old reports come after newer ones have been used.
  rng.shuffle(edit lines)
  for count in [25, 50] {
    shuffled.set_delays(concat([header, lines[..count].join("")]))
  }

  for now in 600..660 by 10 {
    in_order.set_time(now)
    choose(edit rng, edit in_order)
    shuffled.set_time(now)
    shuffled.set_record(in_order.record)
    expect shuffled.outlook == in_order.outlook
    expect shuffled.decisions == in_order.decisions and shuffled.notices == in_order.notices
  }
}

test "nobody loses a train on a day with no cancellation and no train 20 minutes late" {
  var rng = random.new(u32(each(0..20)))
  network = loading.load(samples.random_files(edit rng))
  var board = Board.new(network, :live, Record.new(), 595), delays: Text = header
  for now in 596..700 by 3 {
    report = Report { ..samples.random_report(edit rng, network), late: min(rng.below(25), 19) }
    delays.add(report_line(network, board.now, report))
    board.set_delays(copy delays.bytes)
    choose(edit rng, edit board)
    board.set_time(now)
    expect board.notices.all(notice => notice.outcome.setback()?.cause == :missed)
  }
}
