// The screen and the keys, on the example's files.
import random
import ./board { Mode }
import ./desk { Desk, add, down, left, notices_on, notices_with, open, right, up }
import ./example

with Fs, Disk, FileInfo, FileControl = example.disk()

test "each threatened train has a countdown and advice, the next to leave first" {
  var desk = Desk.new()
  screen = desk.wait(1500ms)
  expect screen.starts_with("Alder Junction 9 STRANDED REHEARSAL 2027-01-07 17:36:01")
  rows = screen.lines()[3..6]
  expect rows[0].contains("4:59 RE 7 to Southport IC 204 (12) GO")
  expect rows[1].contains("5:59 RB 31 to Kelby RE 12 (14),") and rows[1].contains("HOLD 17:47")
  expect rows[2].contains("7:59 RB 58 to Port Sill IC 204 (9) HOLD 17:49")
}

test "a hold's cost includes a connection that it breaks farther down the line" {
  var desk = Desk.new()
  screen = desk.press()
  expect screen.contains("RE 7, platform 2, due 17:41, limit 17:46")
  expect screen.contains("Go at 17:41, without 12 passengers advised")

  // 12 people save 16 minutes. 190 lose 4, and 45 lose 30.
  expect screen.contains("> Hold to 17:45 for IC 204 192 2,110 0 0")
  expect screen.contains("45 Lakeside 18:25 18:55 (misses S 2) +30")
  expect screen.contains("12 Southport 18:50 by RE 9 18:34 -16")
}

test "the arrows move between a train's holds, starting at the one that's advised" {
  var desk = Desk.new()
  expect desk.press(down).contains("> Hold to 17:47 for IC 204")
  shorter = desk.press(left + left)
  expect shorter.contains("> Hold to 17:44 for RE 12") and shorter.contains("If held to 17:44")
  expect desk.press(right + right).contains("> Hold to 17:47 for IC 204")
}

test "the marked hold stays in view when a train has more than fit" {
  rows = [
    "Feeder 1,Brook,1,,17:00,",
    "Feeder 1,Alder Junction,3,17:48,,",
    "Feeder 2,Brook,1,,17:00,",
    "Feeder 2,Alder Junction,3,17:49,,",
  ]
  for row in rows { add("timetable", row) }
  for train in 1..=2 {
    add("groups", "1,Brook > Feeder {train} > Alder Junction > RB 31 > Kelby")
  }

  var desk = Desk.new()
  expect desk.press(down + left).contains("> Hold to 17:44 for RE 12")
  for hold in ["17:47 for IC 204", "17:50 for Feeder 1", "17:51 for Feeder 2"] {
    expect desk.press(right).contains("> Hold to {hold}")
  }
}

test "those who miss the train are shown with the first train of their new route" {
  add("groups", "3,Stowe > IC 204 > Alder Junction > RE 7 > Fenby > S 2 > Lakeside")
  var desk = Desk.new()
  expect desk.press().contains("3 Lakeside 18:55 by RE 9 18:55 (misses S 2) 0")
}

test "stranded passengers head the notices, and stay after their train has left" {
  var desk = Desk.new()
  expect desk.press().contains("Unless held: STRANDED 9 for Port Sill on IC 204")
  later = desk.press("+".repeat(10))
  expect later.contains("No connection is threatened.") and later.contains("17:46:00")
  expect later.contains("│STRANDED 9 for Port Sill on IC 204")
}

test "the header counts the stranded on every notice, at the top of the list or the bottom" {
  add("groups", "1000,Stowe > IC 204 > Alder Junction > RB 58 > Dunmoor")
  add("groups", "1,Norhaven > IC 206 > Alder Junction > RB 33 > Millford")
  var desk = Desk.new()
  expect desk.press().starts_with("Alder Junction 1,009 STRANDED")

  // IC 206 is now late for the last train to Kelby, too.
  expect desk.wait(each(20m, 1h, 6h)).starts_with("Alder Junction 1,027 STRANDED")
}

test "one stranded passenger is enough for the header" {
  Fs.files["day/groups.csv"] = concat(["passengers,journey\n"])
  add("groups", "1,Stowe > IC 204 > Alder Junction > RB 58 > Dunmoor")
  var desk = Desk.new()
  expect desk.press().starts_with("Alder Junction 1 STRANDED")
}

test "the stranded head a hold's groups, however many minutes the others have at stake" {
  var desk = Desk.new()
  (_, some(groups)) = desk.press("{down}{down}").cut_text("If it goes") else panic("there's a list")
  expect groups.lines()[1].contains("9 Port Sill STRANDED, Alder Junction 18:45")
}

test "scrolling one train's groups doesn't hide the stranded of the next" {
  for _ in 0..3 { add("groups", "1,Alder Junction > RB 58 > Dunmoor") }
  var desk = Desk.new((80, 24))
  expect not desk.press("{down}\t{down.repeat(9)}").contains("30 Kelby 19:19 by RB 33")
  expect desk.press("\t\t{down}").contains("9 Port Sill STRANDED, Alder Junction")
}

fn first_group(screen: Str) -> Str? { screen.cut_text("If it goes").1?.lines().get(1) }

test "each hold's groups open at the top, whether a key, a report or the clock brought it up" {
  for train in ["RE 7 > Fenby", "RB 31 > Kelby", "RB 58 > Dunmoor"] {
    for size in 1..=6 { add("groups", "{size},Alder Junction > {train}") }
  }

  // Only one of the two desks scrolls its groups.
  (first, keys, report, wait) = each(
    ("", down, "", 0m),
    (down, left, "", 0m),
    (down, "", "17:36,IC 204,Alder Junction,arrives,9", 0m),
    ("", "", "", 5m),
  )
  var scrolled = Desk.new((80, 24)), untouched = Desk.new((80, 24))
  expect first_group(scrolled.press("{first}\t{down}{down}\t\t"))
    != first_group(untouched.press(first))
  if not report.is_empty() { add("delays", report) }
  _ = (scrolled.press(keys), untouched.press(keys))
  expect first_group(scrolled.wait(wait)) == first_group(untouched.wait(wait))
}

test "the keys record nothing when there's nothing to choose" {
  var desk = Desk.new(now: 1440)
  expect desk.press("hg{left}{right}").contains("The last train of 2027-01-07 has left.")
  expect desk.app.board.record.choices.is_empty()
}

test "the selection stays with its train when the rows move" {
  var desk = Desk.new()
  _ = desk.press(down)
  expect desk.selected_train() == "RB 31"
  add("delays", "17:36,RB 31,Alder Junction,departs,3")
  _ = desk.wait(1s)
  expect desk.selected_train() == "RB 31" and desk.app.selected_row() == 2
}

test "a train that's about to leave has a countdown, even if its row is out of sight" {
  for train in 1..=3 {
    add("timetable", "U {train},Alder Junction,2,,17:45,\nU {train},Fenby,1,18:30,,")
    add("groups", "5,Stowe > IC 204 > Alder Junction > U {train} > Fenby")
  }

  Fs.files["day/delays.csv"] = concat(["time,train,station,event,minutes\n"])
  add("delays", "17:00,IC 206,Norhaven,departs,6\n17:37,IC 204,Stowe,departs,11")
  var desk = Desk.new((80, 24))
  expect desk.press().contains("66:00 RB 33 to Kelby")
  expect desk.wait(1m).contains("Hold or go: 7 to decide, next RE 7 in 4:00")
}

test "the arrows still choose a train after a spell with nothing to decide" {
  var desk = Desk.new()
  _ = desk.press()
  expect desk.wait(10m).contains("No connection is threatened.")
  add("delays", "17:46,RE 7,Alder Junction,departs,9\n17:46,RB 31,Alder Junction,departs,9")
  add("delays", "17:46,IC 204,Alder Junction,arrives,14")
  _ = desk.wait(1s)
  expect desk.selected_train() == "RE 7"
  _ = desk.press(down)
  expect desk.selected_train() == "RB 31"
}

test "until Tab is pressed, the arrows choose a train, whatever panels come and go" {
  var rng = random.new(u32(each(0..20)))
  var desk = Desk.new(now: 1056 + rng.below(12))
  for _ in 0..20 {
    train = ["IC 204", "RE 7", "RB 31", "RB 58"][rng.below(4)]
    add("delays", "17:40,{train},Alder Junction,arrives,{rng.below(4) * 10}")
    _ = desk.wait(1m * rng.below(3))
    row = desk.app.selected_row() else continue
    below = min(row + 1, desk.app.board.decisions.size - 1)
    _ = desk.press(down)
    expect desk.app.selected_row() == below
    _ = desk.press(up)
    expect desk.app.selected_row() == max(below - 1, 0)
  }
}

test "h holds the train for the highlighted connection, and g lets it go" {
  var desk = Desk.new()
  expect desk.press("g").contains("IC 204 (12) GO go")
  screen = desk.press("{down}{left}h")
  expect screen.contains("HOLD 17:47 hold 17:44") and screen.contains("Recorded: RB 31 hold 17:44.")
  expect not screen.contains("for Kelby on RE 12") and screen.contains("│30 for Kelby on IC 204")
  expect desk.press("h").contains("Already recorded") and desk.app.board.record.choices.size == 2
  expect desk.wait(5s).contains("h hold g go")
}

test "the dispatcher can work down the list, since a hold doesn't move its row" {
  var desk = Desk.new((80, 24))
  screen = desk.press("g{down}h{down}h")
  expect screen.lines()[4]
    .contains("11:00 RB 31 to Kelby RE 12 (14), IC 204 (38) HOLD 17:47 hold 17:47")
  expect screen.lines()[5].contains("13:00 RB 58 to Port Sill IC 204 (9) HOLD 17:49 hold 17:49")
}

test "a key that comes just too late doesn't fall on the next train" {
  var desk = Desk.new()
  _ = desk.wait(299s)
  expect desk.selected_train() == "RE 7"
  expect desk.wait(1s).contains("Left with no choice recorded: RE 7.")
  expect desk.press(each("g", "h")).contains("the board had just changed")
  expect desk.app.board.record.choices.is_empty()
  _ = desk.wait(2s)
  expect desk.press("h").contains("Recorded: RB 31")
}

test "h doesn't take a hold that has only just been changed by a report" {
  var desk = Desk.new()
  _ = desk.press(down)
  add("delays", "17:36,IC 204,Alder Junction,arrives,9")
  _ = desk.wait(1s)
  expect desk.press("h").contains("the board had just changed")
}

test "the time to react starts when a slow update reaches the screen" {
  var desk = Desk.new()
  desk.app.set_clock(desk.clock_time + 5m)
  desk.clock_time += 5m + 10s
  expect desk.press("g").contains("the board had just changed")
}

test "a choice that can't be saved isn't acted on, and can be made again" {
  var desk = Desk.new(mode: :live)
  Fs.free_bytes = 0
  _ = desk.press("{down}h")
  expect desk.wait(1m).contains("NOT RECORDED: RB 31 hold 17:48")
  expect desk.app.board.record.choices.is_empty()
  Fs.free_bytes = 1_000_000
  expect not desk.press("h").contains("NOT RECORDED")
  expect Fs.files["day/decisions-2027-01-07.csv"]
    == "time,train,choice,advice\n17:37,RB 31,hold 17:48,hold 17:48\n"
}

test "only a rehearsal can skip a minute" {
  (mode, clock_after) = each((Mode.live, "17:36:00"), (Mode.rehearsal, "17:37:00"))
  var desk = open(mode, "17:36")
  screen = desk.press("+")
  expect screen.lines()[0].ends_with(clock_after)
  [keys] =
    screen.lines().filter(line => line.contains("q quit")) else panic("there's one such line")
  expect keys.contains("+") == (mode is :rehearsal)
}

test "Tab moves on to the notices so that they scroll, and then back to the trains" {
  var desk = Desk.new((80, 24))
  first = desk.press()
  expect first.contains("Tell the passengers (5)")
  expect notices_on(first).size == 2 and notices_with(first, "12 for Southport").is_empty()
  scrolled = desk.press("\t\t{down.repeat(20)}")
  expect notices_with(scrolled, "12 for Southport").size == 1 and desk.selected_train() == "RE 7"
  _ = desk.press("\t{down}")
  expect desk.selected_train() == "RB 31"
}

test "a screen of any size can be drawn" (columns: u8, rows: u8) {
  var desk = Desk.new((Int(columns), Int(rows)))
  _ = desk.press(down)
}
