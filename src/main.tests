// These tests run the real main on a fake terminal. Time is simulated, so waiting takes no time.
import sockets { FakeSignals }
import system { FakeEnv, FakeLog, FakeStdin, FakeStdout }
import unix { FakeTerminal }
import extra/tui
import ./desk { add, down }
import ./example

with Env = FakeEnv { vars: Map(), arguments: ["day", "--rehearse", "17:36"] },
  Fs, Disk, FileInfo, FileControl = example.disk(),
  Log = FakeLog.new(),
  Signals = FakeSignals.new(),
  Stdin = FakeStdin { input: [], stays_open: true },
  Stdout, Console = FakeStdout.new(),
  Terminal = FakeTerminal.new()

test "q quits, and the terminal is put back" {
  // If the q were lost, the program would rightly keep running.
  run_as_written()
  Stdin.after(2s, "q")
  expect main() == 0 and Terminal.mode is :normal
  expect Stdout.out.contains("Alder Junction")
}

test "a rehearsal prints its choices, and saves nothing" {
  run_as_written()
  Stdin.after(1s, "gq")
  expect main() == 0 and Stdout.out.ends_with("time,train,choice,advice\n17:36,RE 7,go,go\n")
  expect Fs.files == example.disk().files
}

test "a rehearsal prints what was at stake, once one of its choices strands people" {
  run_as_written()
  add("delays", "17:41,RB 33,Alder Junction,cancelled,")
  Env.arguments = ["day", "--rehearse", "17:40"]
  files = copy Fs.files
  Stdin.after(1s, "{down}g+")
  Stdin.after(4s, "gq")
  expect main() == 0 and Fs.files == files
  expect Stdout.out.ends_with(
    "time,train,choice,advice,margin,unmatched\n"
      + "17:40,RB 31,go,hold 17:48,0,false\n"
      + "17:41,RB 31,go,hold 17:48,52,false\n"
  )
}

test "a rehearsal ignores the day's record, and leaves it alone" {
  run_as_written()
  Fs.files["day/decisions-2027-01-07.csv"] =
    concat(["time,train,choice,advice\n17:30,RB 31,hold 17:47,hold 17:47\n"])
  files = copy Fs.files
  Stdin.after(1s, "q")
  expect main() == 0 and Fs.files == files

  // This is the screen as it was just before the terminal was put back.
  var pane = tui.Pane.new(80, 24, 0)
  _ = pane.push(Stdout.out.cut_bytes("\x1b[?1049l").0)
  screen = pane.frame(0).text()
  expect screen.contains("3 to decide")
  expect screen.lines().any(line => line.contains("RB 31 to Kelby") and line.contains("to decide"))
}

test "Ctrl-C isn't a success" {
  run_as_written()
  Stdin.after(1s, "\x03")
  expect main() == 130
}

test "the terminal is put back after SIGTERM" {
  run_as_written()  // If the signal were lost, the program would rightly keep running.
  Signals.after(1s, :term)
  _ = main()
  expect Terminal.mode is :normal and Signals.exit_signal == :term
}

test "it says so if there's no terminal" {
  Terminal.attached = false
  expect main() == 1 and Log.lines.any(line => line.contains("can't use the terminal"))
}

test "a mistake in a file stops it from starting" {
  run_as_written()
  Fs.files["day/groups.csv"] = concat(["passengers,journey\n3,Stowe > IC 1 > Kelby\n"])
  expect main() == 1 and Log.lines == ["holdgo: groups.csv, line 2: there's no train called IC 1"]
}

test "another day's folder can't be taken for today's" {
  run_as_written()
  date = time.date(Clock.now() + each(24h, -24h))
  Fs.files["day/junction.csv"] = concat(["station,date\nAlder Junction,{date}\n"])
  Env.arguments = ["day"]
  expect main() == 1 and Log.lines[0].contains("this folder is for {date}")
}

test "the timetable keeps to the local clock, even on the day that it changes" {
  berlin = zone.parse_posix("CET-1CEST,M3.5.0,M10.5.0/3") else panic("that's a zone")
  date = time.Date.read(each("2027-01-08", "2027-03-28", "2027-10-31")) else panic("that's a date")
  expect berlin.format("%H:%M", day_start(date, berlin) + 1062m) == "17:42"
}
