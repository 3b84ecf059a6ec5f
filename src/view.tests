// A Session runs the view with no terminal, on the example's files.
import ./choices { Record }
import ./example
import ./folder

with Fs, Disk, FileInfo, FileControl = example.disk()

const down = "\x1b[B"
const right = "\x1b[C"
const left = "\x1b[D"

type Desk { app: App, session: ui.Session, clock_time: Duration }

// Starts a rehearsal at 17:36.
fn Desk.new(size: (Int, Int) = (80, 40)) -> Desk {
  board = Board.new(folder.read_network("day"), :rehearsal, Record.new(), 1056)
  Desk { app: App.new(board, "day", 1056m), session: ui.Session.new(size), clock_time: 1056m }
}

// Types the keys, and returns the screen with each run of spaces as one.
fn Desk.press(edit self, keys: Str = "") -> Text {
  @session.send_keys(keys)
  frame = @session.render((edit provider) => with ui.View = edit provider {
    @app.set_clock(@clock_time)
    show(edit @app)
  })

  frame.text().lines().map(line => line.words().list().join(" ")).join("\n")
}

fn Desk.wait(edit self, time: Duration) -> Text {
  @clock_time += time
  @app.read_delays()
  @press()
}

fn Desk.selected_train(self) -> Str {
  @app.board.network.train_name((@app.decision() else panic("nothing is selected")).stop)
}

fn add_to_delays(text: Str) { Fs.files.get_or_insert("day/delays.csv", []).extend(text) }

test "each threatened train has a countdown and advice, the next to leave first" {
  var desk = Desk.new()
  screen = desk.wait(1500ms)
  expect screen.starts_with("Alder Junction 9 STRANDED REHEARSAL 2027-01-07 17:36:01")
  rows = screen.lines()[3..6]
  expect rows[0].contains("4:59 RE 7 to Southport IC 204 (12) GO")
  expect rows[1].contains("5:59 RB 31 to Kelby RE 12 (14),") and rows[1].contains("HOLD 17:47")
  expect rows[2].contains("7:59 RB 58 to Port Sill IC 204 (9) HOLD 17:49")
}

test "a hold's cost includes a connection that it breaks farther down the line" {
  var desk = Desk.new()
  screen = desk.press()
  expect screen.contains("RE 7, platform 2, due 17:41, limit 17:46")
  expect screen.contains("Go at 17:41, without 12 passengers advised")

  // 12 people save 16 minutes. 190 lose 4, and 45 lose 30.
  expect screen.contains("> Hold to 17:45 for IC 204 192 2,110 0 0")
  expect screen.contains("45 Lakeside 18:25 18:55 (misses S 2) +30")
  expect screen.contains("12 Southport 18:50 by RE 9 18:34 -16")
}

test "the arrows move between a train's holds, starting at the one that's advised" {
  var desk = Desk.new()
  expect desk.press(down).contains("> Hold to 17:47 for IC 204")
  shorter = desk.press(left + left)
  expect shorter.contains("> Hold to 17:44 for RE 12") and shorter.contains("If held to 17:44")
  expect desk.press(right + right).contains("> Hold to 17:47 for IC 204")
}

test "a hold that's over the limit is shown with the people that it would have rescued" {
  var desk = Desk.new()
  screen = desk.press("++++{down}{down}")
  expect screen.contains("> Hold to 17:50 for IC 204 0 330 9 0 over limit")
  expect screen.contains("9 Port Sill STRANDED, Alder Junction 18:46")
}

test "stranded passengers head the notices, and stay after their train has left" {
  var desk = Desk.new()
  expect desk.press().contains("Unless held: STRANDED 9 for Port Sill on IC 204")
  later = desk.press("+".repeat(10))
  expect later.contains("No connection is threatened.") and later.contains("17:46:00")
  expect later.contains("│STRANDED 9 for Port Sill on IC 204")
}

test "the selection stays with its train when the rows move" {
  var desk = Desk.new()
  _ = desk.press(down)
  expect desk.selected_train() == "RB 31"
  add_to_delays("17:36,RB 31,Alder Junction,departs,3\n")
  _ = desk.wait(1s)
  expect desk.selected_train() == "RB 31" and desk.app.selected_row() == 2
}

test "trouble with the delays file is shown, and the reports so far are kept" {
  var desk = Desk.new()
  add_to_delays("17:36,IC 999,Stowe,departs,3\n17:36,IC 2")
  screen = desk.wait(1s)
  expect screen.contains("Skipped 1 line. delays.csv, line 7: there's no train called IC 999")
  expect screen.contains("Waiting for the last line")
  _ = Fs.files.swap_remove("day/delays.csv")
  expect desk.wait(1s).contains("can't read delays.csv") and desk.app.board.decisions.size == 3
}

test "a screen of any size can be drawn" (columns: u8, rows: u8) {
  var desk = Desk.new((Int(columns), Int(rows)))
  _ = desk.press(down)
}
