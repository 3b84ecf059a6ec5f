// These tests run the real main as a live board, on a simulated machine.
import sim
import extra/tui
import server/scenarios {
  HostProcess, becomes_true, move_clock, power_loss, read_file, start_command, wait, write_file,
}
import ./example
import ./main

const record_file = "day/decisions-2027-03-01.csv"

// Sets the example up as today's folder. A scene starts just after 9:00, so this makes it 17:36.
fn set_up_live_day() {
  for (name, bytes) in example.files { write_file("day/{name}", bytes) }
  write_file("day/junction.csv", "station,date\nAlder Junction,2027-03-01\n")
  write_file("day/delays.csv", "time,train,station,event,minutes\n17:24,IC 204,Stowe,departs,8\n")
  move_clock(8h + 36m)
}

fn screen(board: HostProcess) -> Text {
  var pane = tui.Pane.new(80, 24, 0)
  _ = pane.push(board.terminal_output().bytes)
  pane.frame(0).text()
}

fn shows(board: HostProcess, text: Str) -> Bool {
  becomes_true(3s, () => screen(board).contains(text))
}

fn open_board() -> HostProcess {
  board = start_command("day", has_terminal: true)
  expect shows(board, "Hold or go")
  board
}

test "a new line in the delays file reaches the screen by itself" with scenarios {
  scenarios.run(main.main, autostart: false, () => {
    set_up_live_day()
    board = open_board()
    expect shows(board, "HOLD 17:47")
    delays = read_file("day/delays.csv") else panic("it was written")
    write_file("day/delays.csv", "{delays}17:36,IC 204,Alder Junction,arrives,0\n")
    expect shows(board, "No connection is threatened.")
  })
}

test "a recorded hold outlasts a power cut" with scenarios {
  scenarios.run(main.main, autostart: false, () => {
    set_up_live_day()
    board = open_board()
    board.type_text("\x1b[Bh")
    expect shows(board, "Recorded: RB 31 hold 17:47.")
    power_loss()
    expect shows(open_board(), "hold 17:47")
    expect read_file(record_file) == "time,train,choice,advice\n17:36,RB 31,hold 17:47,hold 17:47\n"
  })
}

test "whenever it's killed or the disk fails, a choice that it showed as recorded is kept"
    with scenarios {
  scenarios.run(main.main, autostart: false, () => {
    set_up_live_day()
    board = open_board()
    board.type_text("g\x1b[B")
    expect shows(board, "Recorded: RE 7 go.") and shows(board, "RB 31, platform 4")
    was_shown = simulate(() => {
      // Otherwise it may pause the board mid-save for longer than the wait, which isn't a fault.
      sim.set_max_delay(5ms)
      board.type_text("h")
      wait(100ms)
      screen(board).contains("Recorded: RB 31")
    })

    expect was_shown or Sim.has_faults()

    // A choice that wasn't shown may have been kept too, but never a part of it.
    power_loss()
    earlier = "time,train,choice,advice\n17:36,RE 7,go,go\n"
    expect read_file(record_file) == "{earlier}17:36,RB 31,hold 17:47,hold 17:47\n"
      or (not was_shown and read_file(record_file) == earlier)
    _ = open_board()
  })
}

test "only one live board runs on a folder, though anyone may rehearse" with scenarios {
  scenarios.run(main.main, autostart: false, () => {
    set_up_live_day()
    first = open_board()
    second = start_command("day", has_terminal: true)
    rehearsal = start_command("day --rehearse 17:36", has_terminal: true)
    expect second.wait_for_exit(1s) == 1 and shows(rehearsal, "REHEARSAL")
    rehearsal.type_text("hq")
    first.type_text("gq")
    expect first.wait_for_exit(1s) == 0 and rehearsal.wait_for_exit(1s) == 0
    expect read_file(record_file) == "time,train,choice,advice\n17:36,RE 7,go,go\n"
  })
}

test "a damaged record is left alone" with scenarios {
  scenarios.run(main.main, autostart: false, () => {
    set_up_live_day()
    write_file(record_file, "shopping list")
    expect start_command("day", has_terminal: true).wait_for_exit(1s) == 1
    expect read_file(record_file) == "shopping list"
  })
}

test "a record that can't be read isn't taken for a day with no choices" with scenarios {
  scenarios.run(main.main, autostart: false, () => {
    set_up_live_day()
    write_file(record_file, concat(["time,train,choice,advice\n17:36,RE 7,go,go\n", [u8(0xff)]]))
    expect start_command("day", has_terminal: true).wait_for_exit(1s) == 1
  })
}
