// holdgo FOLDER [--rehearse TIME]
//
// Shows a junction's board until the dispatcher quits.
import cli
import io
import screen_io { ScreenIo }
import system
import terminal
import time
import zone
import extra/term_ui as ui
import ./app { App }
import ./board { Board }
import ./choices { Record }
import ./clock
import ./folder
import ./view

// **Only a key press changes the record,** and that's the only file that the program writes.
claim never uses Board.set_record except [App.choose]
claim never uses folder.save_record except [App.choose]
claim never uses files except [files.read, io.lock, folder.save_record]

// Weighs holding a train for a late connection against letting it go.
data Options {
  folder: cli.File,          // the day's timetable, walks, groups and delays
  rehearse: clock.Written?,  // replay the day from this time, and save nothing
}

Options is cli.Cli { folder as "FOLDER", rehearse as "--rehearse TIME" }

// How long the program has to finish after a signal such as SIGTERM.
const time_to_stop = 5s
const redraw_interval = 200ms
const poll_interval = 1s

type Refusal { message: Text }

Refusal is Shown {
  fn text(self) -> Text { @message }
}

// As in GTFS, a service day begins twelve hours before noon. That's midnight, except on a day when
// the clocks change, and it keeps every minute of the timetable sixty seconds long.
fn day_start(date: time.Date, local: zone.Zone) -> Moment {
  noon = zone.LocalTime { date, time: time.TimeOfDay { hour: 12, minute: 0, second: 0, ms: 0 } }
  match local.to_moment(noon) {
    :unique(moment) | :ambiguous(moment, _) | :skipped(moment, _) => moment - 12h
  }
}

// Takes over the terminal, runs the view until it ends, and then puts the terminal back. There's no
// undo after a panic, because a board that had stopped updating would look like one that hadn't.
fn run_on_screen(edit state: App, began: Moment) -> ui.Ending {
  (ending, received) = terminal.full_screen(time_to_stop, screen => with ScreenIo = screen.io() {
    ui.run_without_undo((edit provider) => with ui.View = edit provider {
      _ = ui.every("redraw", redraw_interval)
      state.set_clock(Clock.now() - began)
      if ui.every("poll", poll_interval) { state.read_delays() }
      state.note_target(Clock.now() - began)
      view.show(edit state)
    })
  }) catch e {
    fail Refusal { message: "can't use the terminal: {e}" }
  }

  // If a signal stopped the program, it exits by that signal once main has returned.
  if received is some(signal) { Signals.exit_with_signal(signal) }
  ending
}

fn run_live(path: Path) -> ui.Ending {
  network = folder.read_network(path)
  date = network.date
  began = day_start(date, zone.local(system.time_zone()))

  // Two boards would overwrite each other's choices.
  _lock = io.lock("{path}/", 0s) catch io.Error { reason: :busy, .. } {
    fail Refusal { message: "another board is already running on this folder" }
  }

  record = folder.read_record(path, network)
  elapsed = Clock.now() - began
  var state = App.new(Board.new(network, :live, record, app.minute_of(elapsed)), path, elapsed)
  if elapsed < 0s or state.board.is_day_over() {
    fail Refusal {
      message: "this folder is for {date}, so it can only be replayed, by --rehearse TIME",
    }
  }

  run_on_screen(edit state, began)
}

// Prints the choices at the end, instead of saving them.
fn rehearse(path: Path, start: clock.Time) -> ui.Ending {
  network = folder.read_network(path)
  var state = App.new(Board.new(network, :rehearsal, Record.new(), start), path, 1m * start)
  ending = run_on_screen(edit state, Clock.now() - 1m * start)
  if not state.board.record.choices.is_empty() {
    Console.print(state.board.record.to_csv(state.board.network).trim_end())
  }

  ending
}

fn main() -> u8 {
  options = cli.read<Options>("holdgo") catch e { return cli.report(e) }
  path = options.folder.path()
  ending = (if options.rehearse is some(start) {
    rehearse(path, start.time)
  } else {
    run_live(path)
  }) catch e {
    return io.report(1, "holdgo: {system.unquoted_line("{e}")}")
  }

  match ending {
    :quit => 0
    :interrupted => 130  // as a shell reports Ctrl-C
  }
}
