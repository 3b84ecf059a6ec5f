// Runs generated days on a board with no screen, for the tests of several rules.
import random
import ./board { Board }
import ./choices { Choice, Record }
import ./decision { Plan }
import ./loading
import ./model { Crowd, Holds }
import ./network { Leg }
import ./samples { Day, report_line }

// Runs twenty days to their end, with a crowd that does as it's told. Each minute is checked once
// its reports and choices are in.
pub fn each_minute(kind: Day, check: fn(Board, Crowd)) {
  for seed in 0..20 {
    var rng = random.new(u32(seed)), delays: Text = samples.delays_header
    network = loading.load(samples.random_files(edit rng))
    var board = Board.new(network, :live, Record.new(), 595), crowd = Crowd.new(595)
    for next in 596..700 {
      if rng.below(2) == 0 {
        delays.add(report_line(network, board.now, samples.random_news(edit rng, network, kind)))
      }

      if kind is :bad | :chaotic and rng.below(if board.now < 615 { 3 } else { 12 }) == 0 {
        delays.add(report_line(network, board.now, samples.random_near_miss(edit rng, network)))
      }

      if rng.below(6) == 0 and rng.choice(board.record.choices.last_items(2)) is some(choice) {
        report = samples.random_departure(edit rng, network, choice.stop, board.now)
        delays.add(report_line(network, board.now, report))
      }

      board.set_delays(copy delays.bytes)
      if rng.below(4) == 0 { choose_at_random(edit rng, edit board) }
      crowd.watch(board.outlook.reported(), board.outlook.forecast())
      crowd.hear(network, board.outlook.forecast())
      check(board, crowd)
      crowd.listen(
        network,
        board.outlook.forecast(),
        board.outlook.prospects.map(prospect => prospect.outcome),
      )
      board.set_time(next)
    }
  }
}

// Holds a train as long as it may be, or releases it.
pub fn choose_at_random(edit rng: random.Rng, edit board: Board) {
  decision = rng.choice(board.decisions) else return
  latest = decision.window.latest()
  is_hold = decision.window.allows(latest) and not board.outlook.forecasts.is_held(decision.stop)
  plan: Plan = if is_hold { :hold(latest) } else { :go }
  var record = board.record
  record.add(board.network, Choice { made_at: board.now, stop: decision.stop, plan, advice: :go })
  board.set_record(record)
}

pub fn holds_on(board: Board) -> Holds {
  reports = board.feed.entries.map(entry => (entry.reported_at, entry.report))
  standing = model.standing_holds(board.network, board.record.holds(), reports)
  Holds { reported: board.outlook.reported(), standing }
}

// The legs that a group boards as it meant to, up to its first setback.
pub fn boarded_legs(board: Board, group: Size) -> List<Leg> {
  legs = board.outlook.detours.journey(board.network, board.outlook.forecast(), group).legs
  lost = board.outlook.prospects[group].outcome.setback()?.to else return legs
  for i, leg in legs {
    if leg.from == lost { return legs[..i] }
    if leg.from.train == lost.train and leg.from.call < lost.call < leg.to.call {
      return legs[..i + 1]
    }
  }

  panic("a setback is on the journey")
}
