// These tests run the real main on a fake terminal. Time is simulated, so waiting takes no time.
import sockets { FakeSignals }
import system { FakeEnv, FakeLog, FakeStdin, FakeStdout }
import unix { FakeTerminal }
import ./example

with Env = FakeEnv { vars: Map(), arguments: ["day", "--rehearse", "17:36"] },
  Fs, Disk, FileInfo, FileControl = example.disk(),
  Log = FakeLog.new(),
  Signals = FakeSignals.new(),
  Stdin = FakeStdin { input: [], stays_open: true },
  Stdout, Console = FakeStdout.new(),
  Terminal = FakeTerminal.new()

test "q quits, and the terminal is put back" {
  // If the q were lost, the program would rightly keep running.
  run_as_written()
  Stdin.after(2s, "q")
  expect main() == 0 and Terminal.mode is :normal
  expect Stdout.out.contains("Alder Junction")
}

test "a rehearsal prints its choices, and saves nothing" {
  run_as_written()
  Stdin.after(1s, "gq")
  expect main() == 0 and Stdout.out.ends_with("time,train,choice,advice\n17:36,RE 7,go,go\n")
  expect Fs.files == example.disk().files
}

test "Ctrl-C isn't a success" {
  run_as_written()
  Stdin.after(1s, "\x03")
  expect main() == 130
}

test "the terminal is put back after SIGTERM" {
  run_as_written()  // If the signal were lost, the program would rightly keep running.
  Signals.after(1s, :term)
  _ = main()
  expect Terminal.mode is :normal and Signals.exit_signal == :term
}

test "it says so if there's no terminal" {
  Terminal.attached = false
  expect main() == 1 and Log.lines.any(line => line.contains("can't use the terminal"))
}

test "a mistake in a file stops it from starting" {
  run_as_written()
  Fs.files["day/groups.csv"] = concat(["passengers,journey\n3,Stowe > IC 1 > Kelby\n"])
  expect main() == 1 and Log.lines == ["holdgo: groups.csv, line 2: there's no train called IC 1"]
}

test "another day's folder can't be taken for today's" {
  run_as_written()
  date = time.date(Clock.now() + each(24h, -24h))
  Fs.files["day/junction.csv"] = concat(["station,date\nAlder Junction,{date}\n"])
  Env.arguments = ["day"]
  expect main() == 1 and Log.lines[0].contains("this folder is for {date}")
}

test "the timetable keeps to the local clock, even on the day that it changes" {
  berlin = zone.parse_posix("CET-1CEST,M3.5.0,M10.5.0/3") else panic("that's a zone")
  date = time.Date.read(each("2027-01-08", "2027-03-28", "2027-10-31")) else panic("that's a date")
  expect berlin.format("%H:%M", day_start(date, berlin) + 1062m) == "17:42"
}
