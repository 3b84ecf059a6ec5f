// The state of the interface, and what the dispatcher can do to it.
import ./board { Board }
import ./clock { Time }
import ./decision { Decision }
import ./folder
import ./network { Stop }

pub type App {
  pub readonly board: Board,
  folder: Path,
  // The time since the service day began, and how much of it a rehearsal has skipped.
  pub readonly elapsed: Duration,
  skipped: Duration = 0s,
  // The train is remembered, and not its row, since rows move as delays come in.
  selected: Stop? = none,
  // Why the delays file couldn't be read just now.
  feed_failure: Text? = none,
}

pub fn App.new(take board: Board, folder: Path, elapsed: Duration) -> App {
  var app = App { board, folder, elapsed }
  app.read_delays()
  app
}

// A clock that's been set back to before the day began stands at its first minute.
pub fn minute_of(elapsed: Duration) -> Time { max(elapsed.seconds(), 0) / 60 }

pub fn App.set_clock(edit self, clock_time: Duration) {
  @elapsed = clock_time + @skipped
  @board.set_time(minute_of(@elapsed))
  @keep_selection()
}

pub fn App.skip_minute(edit self) { @skipped += 1m }

// If the file can't be read, the reports so far still stand.
pub fn App.read_delays(edit self) {
  contents = folder.read_delays(@folder) catch e {
    @feed_failure = "{e.reason}"
    return
  }

  @feed_failure = none
  @board.set_delays(contents)
  @keep_selection()
}

fn App.keep_selection(edit self) {
  if @selected_row() is none { @selected = @board.decisions.first()?.stop }
}

pub fn App.selected_row(self) -> Size? {
  @board.decisions.find_where(decision => some(decision.stop) == @selected)
}

pub fn App.decision(self) -> read Decision? { @board.decisions[try @selected_row()] }

pub fn App.select_row(edit self, row: Size) { @selected = @board.decisions[row].stop }

// Reasons to doubt what the board shows.
pub fn App.warnings(self) -> List<Text> {
  var warnings = List<Text>()
  feed = @board.feed
  if @board.is_day_over() {
    warnings.push("The last train of {@board.network.date} has left.")
  }

  if @feed_failure is some(reason) {
    warnings.push("No new delays: can't read delays.csv ({reason}).")
  }

  if feed.last_mistake is some(mistake) {
    warnings.push("Skipped {feed.skipped_count.with_noun("line", "lines")}. {mistake}")
  }

  if feed.has_unfinished_line() {
    warnings.push("Waiting for the last line of delays.csv to end.")
  }

  warnings
}
