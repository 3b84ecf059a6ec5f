// The state of the interface, and what the dispatcher can do to it.
import ./board { Board }
import ./choices { Choice }
import ./clock { Time }
import ./decision { Decision, Plan }
import ./folder
import ./network { Stop }

const message_time = 5s

// If the board changes what h and g would do, it refuses them for this long. A key that was already
// on its way down was meant for something else.
const reaction_time = 2s

// A report that's dated further ahead of a live board's clock than this may have been mistyped.
const minutes_ahead = 5

// What the keys would act on: a train, and the time of its highlighted hold.
type Target = (Stop?, Time?)

data Message { text: Text, shown_at: Duration }

pub type App {
  pub readonly board: Board,
  folder: Path,
  // The time since the service day began, and how much of it a rehearsal has skipped.
  pub readonly elapsed: Duration,
  skipped: Duration = 0s,
  // The train is remembered, and not its row, since rows move as delays come in.
  selected: Stop? = none,
  // The time of the hold that the dispatcher has moved to, if any.
  picked: Time? = none,
  // The target on the screen, and when it last changed other than by the arrow keys.
  shown: Target = (none, none),
  shifted_at: Duration? = none,
  // Why the delays file couldn't be read just now.
  feed_failure: Text? = none,
  // This stays until a choice has been saved.
  save_failure: Text? = none,
  message: Message? = none,
}

pub fn App.new(take board: Board, folder: Path, elapsed: Duration) -> App {
  var app = App { board, folder, elapsed }
  app.read_delays()
  app.shown = app.target()
  app
}

// A clock that's been set back to before the day began stands at its first minute.
pub fn minute_of(elapsed: Duration) -> Time { max(elapsed.seconds(), 0) / 60 }

pub fn App.set_clock(edit self, clock_time: Duration) {
  @elapsed = clock_time + @skipped
  now = minute_of(@elapsed)
  if now == @board.now { return }

  var unanswered = @board.decisions.filter(decision => {
    @board.status(decision) is :undecided
      and @board.outlook.forecast().departure(decision.stop) <= now
  })

  @board.set_time(now)
  @keep_selection()
  unanswered.retain(decision => not @board.outlook.forecast().is_cancelled(decision.stop))
  if not unanswered.is_empty() {
    trains = unanswered.map(decision => @board.network.train_name(decision.stop)).join(", ")
    @say("Left with no choice recorded: {trains}.")
  }
}

pub fn App.skip_minute(edit self) { @skipped += 1m }

// If the file can't be read, the reports so far still stand.
pub fn App.read_delays(edit self) {
  contents = folder.read_delays(@folder) catch e {
    @feed_failure = "{e.reason}"
    return
  }

  @feed_failure = none
  @board.set_delays(contents)
  @keep_selection()
}

fn App.target(self) -> Target {
  position = @highlighted_hold() else return (@selected, none)
  (@selected, @decision()?.holds.get(position)?.until)
}

// Call this just before drawing. It takes the time afresh, since updating a large board is slow,
// and the dispatcher can't react until they see it.
pub fn App.note_target(edit self, clock_time: Duration) {
  if @target() != @shown { (@shown, @shifted_at) = (@target(), clock_time + @skipped) }
}

fn App.keep_selection(edit self) {
  if @selected_row() is none {
    (@selected, @picked) = (@board.decisions.first()?.stop, none)
  }
}

pub fn App.selected_row(self) -> Size? {
  @board.decisions.find_where(decision => some(decision.stop) == @selected)
}

pub fn App.decision(self) -> read Decision? { @board.decisions[try @selected_row()] }

pub fn App.select_row(edit self, row: Size) {
  (@selected, @picked) = (@board.decisions[row].stop, none)
  @shown = @target()
}

// Until the dispatcher picks one of the selected train's holds, it's the one that's advised, or
// else the shortest.
pub fn App.highlighted_hold(self) -> Size? {
  decision = try @decision()
  if decision.holds.is_empty() { return none }
  (decision.holds.find_where(hold => some(hold.until) == @picked) else decision.advised) else 0
}

pub fn App.move_highlight(edit self, step: Int) {
  position = @highlighted_hold() else return
  if @decision()?.holds.get(position + step) is some(hold) { @picked = hold.until }
  @shown = @target()
}

pub fn App.hold(edit self) {
  decision = @decision() else return
  position = @highlighted_hold() else return @say("Nobody needs this train to wait.")
  @choose(:hold(decision.holds[position].until))
}

pub fn App.let_go(edit self) { @choose(:go) }

fn App.choose(edit self, plan: Plan) {
  // **A live board acts on a choice only once it's been saved.**
  claim before Board.set_record(changed, adopted) {
    changed.mode is :rehearsal or folder.save_record(record: adopted) returned _
  }

  // A rehearsal never touches the day's record, and no earlier choice is dropped from it.
  claim if (old @board).mode is :rehearsal { folder.save_record never called }
  claim (old @board).record.choices.is_prefix_of(@board.record.choices)

  decision = @decision() else return
  if @shifted_at is some(time) and @is_within(reaction_time, time) {
    return @say("Not recorded: the board had just changed. Look, and press again.")
  }

  train: Text = @board.network.train_name(decision.stop)
  if @board.status(decision) == :settled(plan) { return @say("Already recorded: {train} {plan}.") }

  var record = @board.record
  record.add(@board.network, Choice.new(@board.now, decision, plan)) catch refusal {
    return @say("{train} can't be held past {clock.show(refusal.latest)}.")
  }

  if @board.mode is :live {
    folder.save_record(@folder, @board.network, record) catch e {
      @save_failure = "NOT RECORDED: {train} {plan} ({e.reason}). Choose again."
      return
    }
  }

  @save_failure = none
  @board.set_record(record)
  @keep_selection()
  @say("Recorded: {train} {plan}.")
}

fn App.say(edit self, text: Str) { @message = Message { text, shown_at: @elapsed } }

pub fn App.current_message(self) -> Text? {
  if @message is some(message) and @is_within(message_time, message.shown_at) {
    message.text
  } else {
    none
  }
}

// The clock may have been set back since then.
fn App.is_within(self, span: Duration, since: Duration) -> Bool { -span < @elapsed - since < span }

// Reasons to doubt what the board shows.
pub fn App.warnings(self) -> List<Text> {
  var warnings = List<Text>()
  feed = @board.feed
  if @save_failure is some(failure) { warnings.push(failure) }
  if @board.is_day_over() {
    warnings.push("The last train of {@board.network.date} has left.")
  }

  if @feed_failure is some(reason) {
    warnings.push("No new delays: can't read delays.csv ({reason}).")
  }

  if feed.lost_count() > 0 {
    lost = feed.lost_count().with_noun("fewer report", "fewer reports")
    warnings.push("delays.csv has {lost} than it had. Late trains may show as on time.")
  }

  if @board.mode is :live and feed.first_line_after(@board.now + minutes_ahead) is some(line) {
    warnings.push(
      "delays.csv, line {line}: its time is ahead of the clock, and may hide later news."
    )
  }

  if feed.last_mistake is some(mistake) {
    warnings.push("Skipped {feed.skipped_count.with_noun("line", "lines")}. {mistake}")
  }

  if feed.has_unfinished_line() {
    warnings.push("Waiting for the last line of delays.csv to end.")
  }

  warnings
}
