// What the screen shows, and what each key does.
import extra/term_ui as ui
import extra/tui { Run, Style }
import ./app { App }
import ./board { Board, Status }
import ./clock
import ./comparison
import ./decision { Decision }
import ./network { Stop }
import ./notices { Notice }
import ./styles { alarm, caution, good, muted, plain, strong }

// A countdown turns yellow and then red when it gets this short.
const caution_time = 3m
const alarm_time = 1m

const decision_columns = [
  ui.TableColumn { title: "Leaves in", width: :fixed(9), align: :right },
  ui.TableColumn { title: "Train", width: :weighted(4) },
  ui.TableColumn { title: "Changing from", width: :weighted(5) },
  ui.TableColumn { title: "Advice", width: :fixed(10) },
  ui.TableColumn { title: "Your choice", width: :fixed(12) },
]

// This runs again after every key or timer, so it changes the state only inside a handler.
pub fn show(edit app: App) {
  header(app)
  for warning in app.warnings() { warning_text(warning) }
  decision_list(edit app)
  if app.decision() is some(decision) {
    comparison.show(
      app.board.network,
      app.board.outlook.forecast(),
      decision,
      app.highlighted_hold(),
    )
  }

  notice_list(app.board)
  status_line(app)

  if ui.is_pressed(:char('h')) { app.hold() }
  if ui.is_pressed(:char('g')) { app.let_go() }
  if ui.is_pressed(:left) { app.move_highlight(-1) }
  if ui.is_pressed(:right) { app.move_highlight(1) }
  if app.board.mode is :rehearsal and ui.is_pressed(:char('+')) { app.skip_minute() }
  if ui.is_pressed(:char('q')) { ui.quit() }
}

// A long warning wraps, but only once, since a bad line could otherwise fill the screen.
fn warning_text(warning: Str) {
  ui.row(height: :at_most(2), () => {
    ui.label(" ")
    ui.text(warning, style: caution, width: :fill)
  })
}

fn status_line(app: App) {
  if app.current_message() is some(message) { return ui.label(" {message}", style: strong) }
  skip = if app.board.mode is :rehearsal { "  + skip 1 min" } else { "" }
  ui.label(" h hold  g go  ↑↓ train  ←→ which hold  tab next panel{skip}  q quit", style: muted)
}

fn header(app: App) {
  network = app.board.network
  stranded = notices.stranded_count(app.board.notices)
  ui.row(gap: 2, padding: (1, 0), () => {
    ui.label(network.stations[network.junction].name, style: strong, width: :fill)
    if stranded > 0 {
      ui.label(" {stranded.with_commas()} STRANDED ", style: Style { ..alarm, reverse: true })
    }

    if app.board.mode is :rehearsal { ui.label("REHEARSAL", style: caution) }
    ui.label("{network.date}", style: muted)
    ui.label(
      "{clock.show(app.board.now)}:{app.elapsed.seconds().floor_mod(60).zero_pad(2)}",
      style: strong,
    )
  })
}

fn decision_list(edit app: App) {
  count = app.board.decisions.size
  ui.panel(list_title(app), height: :fit, () => {
    row = app.selected_row() else return ui.label("No connection is threatened.", style: muted)

    // While there was no list, the focus went to the notices.
    ui.autofocus("decisions")
    chosen = ui.table_list(
      "decisions",
      decision_columns,
      count,
      row,
      height: :fixed(min(count, 5) + 1),
      (index, column) => { decision_cell(app, app.board.decisions[index], column) },
    )
    if chosen != row { app.select_row(chosen) }
  })
}

// The list scrolls, so its title counts down to the next choice that's needed.
fn list_title(app: App) -> Text {
  board = app.board
  waiting = board.decisions.filter_map(decision => if board.status(decision) is :settled(_) {
    none
  } else {
    decision.stop
  })

  next = waiting.min_by(stop => board.outlook.forecast().departure(stop)) else return "Hold or go"
  left = countdown_text(time_left(app, next))
  "Hold or go: {waiting.size} to decide, next {board.network.train_name(next)} in {left}"
}

fn decision_cell(app: App, decision: Decision, column: Size) {
  network = app.board.network
  match column {
    0 => countdown(time_left(app, decision.stop))
    1 => ui.label("{network.train_name(decision.stop)} to {network.terminus_name(decision.stop)}")
    2 => {
      feeders = decision.holds.flat_map(hold => hold.connections().map(connection => {
        "{network.train_name(connection.feeder.stop)} ({connection.passengers.with_commas()})"
      }))

      ui.label(feeders.join(", "))
    }
    3 => ui.label("{decision.advice()}".upper_ascii(), style: strong)
    else => choice_cell(app.board.status(decision))
  }
}

fn choice_cell(status: Status) {
  match status {
    :undecided => ui.label("to decide", style: caution)
    :settled(plan) => ui.label("{plan}", style: good)
    :needs_review(plan) => ui.label("! {plan}", style: Style { ..alarm, reverse: true })
  }
}

fn time_left(app: App, stop: Stop) -> Duration {
  1m * app.board.outlook.forecast().departure(stop) - app.elapsed
}

fn countdown(left: Duration) {
  style = if left <= alarm_time { alarm } else if left <= caution_time { caution } else { plain }
  ui.label(countdown_text(left), style: style, align: :right)
}

// This rounds up, so that the countdown and the clock add up to the departure time.
fn countdown_text(left: Duration) -> Text {
  seconds = left.ms().ceil_div(1000)
  "{seconds / 60}:{(seconds % 60).zero_pad(2)}"
}

fn notice_list(board: Board) {
  ui.panel("Tell the passengers ({board.notices.size})", height: :fill, () => {
    if board.notices.is_empty() { return ui.label("Nobody is missing a train.", style: muted) }
    ui.scroll_list("notices", board.notices.size, index => notice_text(board, board.notices[index]))
  })
}

fn notice_text(board: Board, notice: Notice) {
  var runs = List<Run>()
  if board.is_provisional(notice) { runs.push(Run { text: "Unless held: ", style: caution }) }
  if notice.outcome is :stranded(_) { runs.push(Run { text: "STRANDED ", style: alarm }) }
  runs.push(Run { text: notice.audience(board.network, board.outlook.forecast()), style: strong })

  runs.push(Run { text: " {notice.directions(board.network, board.outlook.forecast())}" })
  ui.styled_text(runs)
}
