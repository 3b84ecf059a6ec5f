// Everything that the board knows, kept up to date as reports come in, choices are made and time
// passes. There are no ports here.
import ./choices { Record }
import ./clock { Time }
import ./decision { Decision, Plan }
import ./delays { Feed }
import ./forecast { Forecast }
import ./network { Network }
import ./notices { Notice }
import ./outlook { Outlook }

// A rehearsal replays the delays file, so each report waits for its time. On a live board it counts
// at once, in case its sender's clock is fast.
pub type Mode = live | rehearsal

pub type Board {
  pub readonly network: Network,
  pub readonly mode: Mode,
  pub readonly feed: Feed,
  pub readonly record: Record,
  pub readonly now: Time,
  // The rest follows from those, by `refresh`.
  pub readonly outlook: Outlook,
  pub readonly decisions: List<Decision> = [],
  pub readonly notices: List<Notice> = [],
}

pub type Status = undecided | settled(Plan) | needs_review(Plan)

pub fn Board.new(take network: Network, mode: Mode, take record: Record, now: Time) -> Board {
  outlook = Outlook.new(network, Forecast.on_time(network), Map())
  var board = Board { network, mode, feed: Feed.new(), record, now, outlook }
  board.refresh()
  board
}

pub fn Board.set_time(edit self, now: Time) {
  if now == @now { return }
  @now = now
  @refresh()
}

// Takes the whole contents of the delays file.
pub fn Board.set_delays(edit self, take contents: List<u8>) {
  if @feed.is_current(contents) { return }
  @feed.update(@network, contents)
  @refresh()
}

pub fn Board.set_record(edit self, take record: Record) {
  @record = record
  @refresh()
}

fn Board.refresh(edit self) {
  var reported = Forecast.on_time(@network)
  for entry in @feed.entries {
    if @mode is :live or entry.reported_at <= @now { reported.apply(entry.report) }
  }

  @outlook = Outlook.new(@network, reported, @record.holds())
  @decisions = @outlook.decisions(@network, @now)
  @notices = notices.current(notices.gather(@network, @outlook.outcomes), @outlook.forecast, @now)
}

// The dispatcher may overrule the advice, and is only asked again if the facts have changed:
// there's new advice, or the hold no longer matches any connection.
pub fn Board.status(self, decision: Decision) -> Status {
  choice = @record.latest(decision.stop) else return :undecided
  advice = decision.advice()
  is_stale = choice.plan is :hold(until) and not decision.holds.any(hold => hold.until == until)
  if is_stale or (advice != choice.plan and advice != choice.advice) {
    :needs_review(choice.plan)
  } else {
    :settled(choice.plan)
  }
}

// Whether the notice depends on a choice that the dispatcher still has to make.
pub fn Board.is_provisional(self, notice: Notice) -> Bool {
  missed = notice.outcome.missed() else return false
  decision = @decisions.first_where(decision => decision.stop == missed.to) else return false
  @status(decision) is not :settled(_)
    and decision.window.allows(missed.ready(@network, @outlook.forecast))
}

// Whether it's past midnight, and every train has left the junction.
pub fn Board.is_day_over(self) -> Bool {
  @now >= 24 * 60
    and @network.stations[@network.junction].stops.all(
      stop => @outlook.forecast.departure(stop) < @now
    )
}
