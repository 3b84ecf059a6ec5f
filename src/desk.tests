// A dispatcher's desk for the tests. It runs the view with no terminal, on the folder called "day".
import extra/term_ui as ui
import ./app { App }
import ./board { Board, Mode }
import ./choices { Record }
import ./clock { Time }
import ./example
import ./folder
import ./view

with Fs, Disk, FileInfo, FileControl = example.disk()

pub const up = "\x1b[A"
pub const down = "\x1b[B"
pub const right = "\x1b[C"
pub const left = "\x1b[D"

// No notice wraps at this size.
const wide = (220, 50)

pub data Desk { app: App, session: ui.Session, clock_time: Duration }

// The default time is 17:36. A live board carries on from the folder's record.
pub fn Desk.new(size: (Int, Int) = (100, 40), mode: Mode = :rehearsal, now: Time = 1056) -> Desk {
  network = folder.read_network("day")
  record = if mode is :live { folder.read_record("day", network) } else { Record.new() }
  app = App.new(Board.new(network, mode, record, now), "day", 1m * now)
  Desk { app, session: ui.Session.new(size), clock_time: 1m * now }
}

pub fn open(mode: Mode, time: Str) -> Desk {
  Desk.new(wide, mode, clock.parse(time) else panic("that's no time"))
}

pub fn rehearse(time: Str) -> Desk { open(:rehearsal, time) }

pub fn go_live(time: Str) -> Desk { open(:live, time) }

// Adds lines to one of the folder's files, such as "delays".
pub fn add(file: Str, lines: Str) { Fs.files["day/{file}.csv"].extend("{lines}\n") }

// Types the keys, and returns the screen with each run of spaces as one.
pub fn Desk.press(edit self, keys: Str = "") -> Text {
  @session.send_keys(keys)
  frame = @session.render((edit provider) => with ui.View = edit provider {
    @app.set_clock(@clock_time)
    @app.note_target(@clock_time)
    view.show(edit @app)
  })

  frame.text().lines().map(line => line.words().list().join(" ")).join("\n")
}

pub fn Desk.wait(edit self, time: Duration) -> Text {
  @clock_time += time
  @app.read_delays()
  @press()
}

pub fn Desk.selected_train(self) -> Str {
  @app.board.network.train_name((@app.decision() else panic("nothing is selected")).stop)
}

pub fn notices_on(screen: Str) -> List<Text> {
  panel = screen.cut_text("Tell the passengers").1 else panic("there's no such panel")
  panel.lines().filter(line => line.contains(" for ")).map(line => line.replace("│", "").trim())
}

pub fn notices_with(screen: Str, words: Str) -> List<Text> {
  notices_on(screen).filter(notice => notice.contains(words))
}
