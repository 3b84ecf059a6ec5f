// Works a dispatcher's shift on generated railways, from the files to the screen. The test keeps
// its own note of the reports, the holds and where the passengers were sent, and after every step
// it checks the screen against those.
import random
import system { FakeDisk }
import ./balance { Balance }
import ./clock { Time }
import ./decision { Decision, Hold, Plan }
import ./desk { Desk, add, down, left, right, up }
import ./forecast { Forecast, Report }
import ./model { Crowd, Holds, Party, Waiting }
import ./network { Group, Network, Stop }
import ./notices { Notice }
import ./samples { Day }
import ./setbacks { Setback }

with Fs, Disk, FileInfo, FileControl = FakeDisk.new()

// Nothing has to scroll or wrap at this size, apart from the list of trains.
const size = (300, 120)

// How a choice compares with the advice. `margin` is how many more people it strands.
data Standing { plan: Plan, advice: Plan, margin: Int, is_matched: Bool }

pub type Shift {
  pub readonly desk: Desk,
  pub readonly network: Network,
  reported: Forecast,
  reports: List<(Time, Report)> = [],
  holds: Map<Stop, Time> = Map(),
  // Each train's latest choice, as it stood when it was made.
  chosen: Map<Stop, Standing> = Map(),
  crowd: Crowd,
  refusals: Int = 0,
  // How often a choice was flagged for no reason but its margin.
  pub readonly raised_stakes: Int = 0,
}

pub fn Shift.new(edit rng: random.Rng) -> Shift {
  files = samples.random_files(edit rng)
  Fs.files = Map.of_pairs([
    ("day/junction.csv", concat([files.junction])),
    ("day/timetable.csv", concat([files.timetable])),
    ("day/walks.csv", concat([files.walks])),
    ("day/groups.csv", concat([files.groups])),
    ("day/delays.csv", concat([samples.delays_header])),
  ])

  desk = Desk.new(size, :live, 595)
  network = copy desk.app.board.network
  Shift { desk, reported: Forecast.on_time(network), network, crowd: Crowd.new(595) }
}

fn Shift.now(self) -> Time { @desk.clock_time.seconds() / 60 }

fn Shift.step(edit self, edit rng: random.Rng, kind: Day) {
  match rng.below(11) {
    0..=1 => @report(samples.random_news(edit rng, @network, kind))
    2..=3 => @pass(1s * rng.below(600))
    4 => @restart()
    5 => if rng.choice(@holds.keys()) is some(stop) {
      @pass(1m * max(@network.call(stop).planned.departs - @now(), 0))
      @report(samples.random_departure(edit rng, @network, stop, @now()))
    }
    else => {
      @select(edit rng)
      @choose(is_hold: rng.below(4) > 0)
    }
  }
}

pub fn Shift.restart(edit self) {
  @pass(1m)
  @desk = Desk.new(size, :live, @now())
}

// Most holds here are over the limit, so it usually moves on to a train that has one that isn't.
pub fn Shift.select(edit self, edit rng: random.Rng) {
  decisions = @desk.app.board.decisions
  start = rng.below(decisions.size + 1)
  skipped = decisions[start..].find_where(
    decision => decision.holds.any(hold => decision.window.allows(hold.until))
  )
  rows = up.repeat(decisions.size) + down.repeat(start + (skipped else 0))
  _ = @desk.press(rows + ["", "", left, right][rng.below(4)])
}

// The passengers hear what the board has for them at the end of each minute.
fn Shift.pass(edit self, time: Duration) {
  before = @now()
  @desk.clock_time += time
  for minute in before..@now() {
    @crowd.watch(@reported, @in_force().day())
    @crowd.listen(
      @network,
      @in_force().day(),
      @desk.app.board.outlook.prospects.map(prospect => prospect.outcome),
    )
    @desk.app.set_clock(1m * (minute + 1))
  }
}

pub fn Shift.report(edit self, report: Report) {
  @reported.apply(report, @now())
  @reports.push((@now(), report))
  add("delays", samples.report_line(@network, @now(), report).trim_end())
}

// Presses h or g, and notes what that should do, going by what was on the screen.
pub fn Shift.choose(edit self, is_hold: Bool) {
  decision = copy (@desk.app.decision() else return)
  (stop, marked) = (decision.stop, marked_time(@desk.press()))
  screen = @desk.press(if is_hold { "h" } else { "g" })
  plan: Plan? = if is_hold { marked.map(until => Plan.hold(until)) } else { Plan.go }
  if plan is some(made)
      and not screen.contains("can't be held")
      and not @is_settled(decision, made) {
    @chosen[stop] = @standing(decision, made)
  }

  call = @network.trains[stop.train].calls[stop.call]
  if not is_hold {
    if @holds.get(stop) is some(until) { @holds[stop] = min(until, @now()) }
    return
  }

  until = marked else return
  if until <= call.planned.departs + call.hold_limit {
    @holds[stop] = until
  } else {
    expect screen.contains(
      "can't be held past {clock.show(call.planned.departs + call.hold_limit)}"
    )
    @refusals += 1
  }
}

fn marked_time(screen: Str) -> Time? {
  clock.parse((try screen.cut_text("> Hold to ").1).first_bytes(5))
}

fn Shift.in_force(self) -> Holds {
  Holds {
    reported: Forecast { ..@reported, now: @now() },
    standing: model.standing_holds(@network, @holds, @reports),
  }
}

// Returns whether it had a decision to check.
pub fn Shift.check(edit self) -> Bool {
  // Leave the time to react, with no new minute in it, so that the next key isn't refused.
  _ = @desk.wait(0s)
  if @desk.clock_time.seconds() % 60 >= 57 {
    @pass(3s)
    _ = @desk.press()
  }

  screen = @desk.wait(3s)
  board = copy @desk.app.board
  forecast = @in_force().day()
  expect board.outlook.forecast() == forecast
  @crowd.watch(@reported, forecast)
  @crowd.hear(@network, forecast)

  // **Everyone who's waiting for another train, or is stranded, has a notice that's true for
  // them.**
  parties = model.parties(@network, forecast, @crowd)
  expect Set.of(board.notices.map(notice => party_of(@network, notice))) == Set.of(parties)
  stranded = parties.sum(party => if party.arrives is none { party.passengers } else { 0 })
  expect screen.starts_with(if stranded > 0 { "S0 {stranded} STRANDED 2027" } else { "S0 2027" })
  expect screen.contains("Tell the passengers ({board.notices.size})")
  hopeful = @hopeful(forecast)
  for notice in board.notices {
    party = party_of(@network, notice)
    unless = if hopeful.has((party.setback, party.home)) { "Unless held: " } else { "" }
    mark = if notice.outcome is :stranded(_) { "STRANDED " } else { "" }
    words = "{notice.audience(@network, forecast)} {notice.directions(@network, forecast)}"
    expect screen.contains("│{unless}{mark}{words}")
  }

  for decision in board.decisions { @check_flag(decision) }

  // Wherever the list has scrolled to, the next choice to be made is counted down to.
  waiting = board.decisions.filter(decision => board.status(decision) is not :settled(_))
  if waiting.min_by(decision => model.times(forecast, decision.stop).departs) is some(next) {
    (train, countdown) = (@network.trains[next.stop.train].name, @countdown(next.stop))
    expect screen.contains("{countdown} {train} to ") or screen.contains("{train} in {countdown} ")
  }

  decision = @desk.app.decision() else return false
  @check_decision(screen, decision)
  true
}

fn Shift.waiting_for(self, stop: Stop) -> List<Waiting> {
  gone = @in_force().day_with(stop, @now())
  model.waiting_for(@network, stop, gone, @crowd, until => @in_force().day_with(stop, until))
}

// Those whom a choice that's still to be made could help: their setback and their home.
fn Shift.hopeful(self, forecast: Forecast) -> Set<(Setback, Text)> {
  board = @desk.app.board
  var hopeful = Set<(Setback, Text)>()
  for decision in board.decisions {
    if board.status(decision) is :settled(_) { continue }
    call = @network.trains[decision.stop.train].calls[decision.stop.call]
    for Waiting { group, ready, .. } in @waiting_for(decision.stop) {
      leaves = model.times(forecast, decision.stop).departs
      if not leaves < ready <= call.planned.departs + call.hold_limit { continue }
      setback = model.first_setback(@network, forecast, group, @crowd) else continue
      hopeful.add((setback, model.station(@network, group.legs[group.legs.size - 1].to)))
    }
  }

  hopeful
}

fn party_of(network: Network, notice: Notice) -> Party {
  Party {
    setback: notice.outcome.setback() else panic("a notice is about a setback"),
    home: network.stations[notice.destination].name,
    arrives: notice.outcome.arrival().map(time => Int(time)),
    passengers: notice.passengers,
  }
}

fn Shift.countdown(self, stop: Stop) -> Text {
  seconds = model.times(@in_force().day(), stop).departs * 60 - @desk.clock_time.seconds()
  "{seconds / 60}:{(seconds % 60).zero_pad(2)}"
}

// The end of the best hold within the limit, unless it's best to go.
fn Shift.advised(self, decision: Decision) -> Time? {
  stop = decision.stop
  call = @network.trains[stop.train].calls[stop.call]
  gone = @in_force().day_with(stop, @now())
  var advised: Time? = none, best = (0, 0)
  for hold in decision.holds {
    if hold.until > call.planned.departs + call.hold_limit { continue }
    balance = model.weigh(@network, gone, @in_force().day_with(stop, hold.until), @crowd)
    worth = (balance.rescued - balance.stranded, balance.saved - balance.lost)
    if worth > best { (advised, best) = (hold.until, worth) }
  }

  advised
}

fn Shift.stranded_by(self, stop: Stop, plan: Plan) -> Int {
  leaves = if plan is :hold(until) { max(until, @now()) } else { @now() }
  model.parties(@network, @in_force().day_with(stop, leaves), @crowd)
    .sum(party => if party.arrives is none { party.passengers } else { 0 })
}

fn Shift.standing(self, decision: Decision, plan: Plan) -> Standing {
  advice: Plan = if @advised(decision) is some(until) { :hold(until) } else { :go }
  Standing {
    plan,
    advice,
    margin: @stranded_by(decision.stop, plan) - @stranded_by(decision.stop, advice),
    is_matched: plan == :go or @waiting_for(decision.stop).any(party => plan == :hold(party.ready)),
  }
}

// Whether this is the train's latest choice, and nothing has overtaken it.
fn Shift.is_settled(self, decision: Decision, plan: Plan) -> Bool {
  was = @chosen.get(decision.stop) else return false
  if was.plan != plan { return false }
  now = @standing(decision, plan)
  is_option = plan == :go or decision.holds.any(hold => plan == :hold(hold.until))
  now.advice == plan
    or (now.advice == was.advice
      and now.margin <= was.margin
      and is_option
      and (now.is_matched or not was.is_matched))
}

fn Shift.check_flag(edit self, decision: Decision) {
  status = @desk.app.board.status(decision)
  was = copy (@chosen.get(decision.stop) else {
    expect status == :undecided
    return
  })

  is_settled = @is_settled(decision, was.plan)
  expect status == if is_settled { :settled(was.plan) } else { :needs_review(was.plan) }
  now = @standing(decision, was.plan)
  if not is_settled and Standing { ..now, margin: was.margin } == was { @raised_stakes += 1 }
}

fn Shift.check_decision(self, screen: Str, decision: Decision) {
  (stop, advised) = (decision.stop, @advised(decision))
  call = @network.trains[stop.train].calls[stop.call]
  latest = call.planned.departs + call.hold_limit
  gone = @in_force().day_with(stop, @now())
  platform = model.platform_words(@network, @reported, stop)
  expect screen.contains("{@network.trains[stop.train].name}, platform {platform}, due ")

  train_row = row(screen, "{@countdown(stop)} {@network.trains[stop.train].name} to ")
  expect train_row.contains(
    if advised is some(time) { " HOLD {clock.show(time)} " } else { " GO " }
  )
  go_row = row(screen, "Go at {clock.show(model.times(gone, stop).departs)}")
  expect go_row.contains("advised") == (advised is none)
  missing = @waiting_for(stop).sum(party => party.group.passengers)
  expect go_row.contains(if missing > 0 { ", without {missing} passenger" } else { "advised" })

  until = marked_time(screen) else {
    expect decision.holds.is_empty()
    return
  }

  held = @in_force().day_with(stop, until)
  Balance { saved, lost, rescued, stranded } = model.weigh(@network, gone, held, @crowd)
  figures = [saved, lost, rescued, stranded].map(figure => figure.with_commas()).join(" ")
  verdict = if until > latest { " over limit" } else if advised == until { " advised" } else { " " }
  expect row(screen, "> Hold to").ends_with(" {figures}{verdict}│")
  @check_groups(screen, gone, held)
}

// Each group that the hold matters to has a row, with when they arrive either way.
fn Shift.check_groups(self, screen: Str, gone: Forecast, held: Forecast) {
  for group in @network.groups {
    (without, with_hold) = (@arrival(gone, group), @arrival(held, group))
    if without == with_hold { continue }
    home = model.station(@network, group.legs[group.legs.size - 1].to)
    expect screen.lines().any(line => {
      line.strip_prefix("│ {group.passengers} {home} {without}") is some(rest)
        and rest.contains(with_hold)
    })
  }
}

fn Shift.arrival(self, forecast: Forecast, group: Group) -> Text {
  clock.show(model.homecoming(@network, forecast, group, @crowd)?.0 else return "STRANDED")
}

fn row(screen: Str, text: Str) -> Str {
  screen.lines().first_where(line => line.contains(text)) else panic("no \"{text}\" in\n{screen}")
}

test "through a shift, the screen agrees with the model, and a restart loses nothing" {
  set_time_limit(120s)
  kind = each(Day.all)
  var decisions = 0, holds = 0, refusals = 0, beaten = 0
  for seed in 0..20 {
    var rng = random.new(u32(seed))
    var shift = Shift.new(edit rng)
    for _ in 0..33 {
      if shift.check() { decisions += 1 }
      shift.step(edit rng, kind)
    }

    holds += shift.holds.size
    refusals += shift.refusals
    beaten += shift.holds.size
      - model.standing_holds(shift.network, shift.holds, shift.reports).size
  }

  expect decisions > 300 and holds > 20 and refusals > 20 and beaten > 5
}
