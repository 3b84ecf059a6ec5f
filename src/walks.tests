// News that comes when passengers are already waiting, on the example's files with some lines
// added.
import random
import ./board { Board }
import ./choices { Record }
import ./days
import ./desk { add, go_live, left, rehearse }
import ./example
import ./forecast { Report }
import ./loading
import ./model
import ./network { Leg }
import ./samples { report_line }

with Fs, Disk, FileInfo, FileControl = example.disk()

const take_re_9 = "Please take RE 9 at 18:01 from platform 2 to"

test "after a late cancellation, the walk to another train starts at the report" {
  add("timetable", "RE 5,Alder Junction,6,,17:56,5\nRE 5,Southport,1,18:40,,")
  add("delays", "17:35,RE 7,Alder Junction,departs,15\n17:55,RE 7,Alder Junction,cancelled,")
  var desk = rehearse("17:55")
  screen = desk.press()
  for who in [
    "Unless held: 190 for Southport starting at Alder Junction (17:41)",
    "Unless held: 12 for Southport on IC 204 (Alder Junction 17:44)",
    "45 for Lakeside starting at Alder Junction (17:41)",
  ] {
    expect screen.contains("│{who}: RE 7 is cancelled. {take_re_9}")
  }

  expect screen.contains("HOLD 18:00 to decide") and screen.contains(" 1,212 0 0 0 advised")
}

test "those whose train is moved at the last minute miss it, unless it's held for their walk" {
  (time, until) = each(("18:00", "18:05"), ("17:57", "18:02"))
  add("delays", "{time},RE 9,Alder Junction,platform 6,")
  var desk = rehearse(time)
  screen = desk.press()
  expect screen.starts_with("Alder Junction 158 STRANDED")
  expect screen.contains(
    "Unless held: STRANDED 120 for Southport starting at Alder Junction (18:01) miss RE 9."
  )
  expect screen.contains("Unless held: STRANDED 12 for Southport on IC 204")
  expect screen.contains("HOLD {until} to decide") and screen.contains(" 0 0 132 0 advised")
  expect desk.press("h").starts_with("Alder Junction 26 STRANDED")
  expect desk.wait(1h).starts_with("Alder Junction 26 STRANDED")
}

test "there's nothing to decide if the second walk just fits" {
  add("delays", "17:56,RE 9,Alder Junction,platform 6,")
  var desk = rehearse("17:56")
  screen = desk.press()
  expect screen.starts_with("Alder Junction 26 STRANDED") and not screen.contains("RE 9 to South")
}

test "those on their way to the old platform get there first, unless they hear as they arrive" {
  (time, is_missed) = each(("17:45", true), ("17:44", false))
  add("delays", "17:30,RE 7,Alder Junction,departs,9\n{time},RE 7,Alder Junction,platform 3,")
  var desk = rehearse("17:45")
  screen = desk.press()
  missed = "12 for Southport on IC 204 (Alder Junction 17:44) miss RE 7. {take_re_9} Southport"
  expect screen.contains(missed) == is_missed and screen.contains("miss RE 7") == is_missed
  expect screen.contains("Hold to 17:51 for IC 204") == is_missed and not screen.contains("190 for")
}

test "a move in the minute that a train leaves counts, and a later one doesn't" {
  (time, stranded) = each(("18:01", 158), ("18:02", 26))
  add("delays", "{time},RE 9,Alder Junction,platform 6,")
  var desk = rehearse("18:02")
  expect desk.press().starts_with("Alder Junction {stranded} STRANDED")
}

test "a second move finds them on their way to the first, and going at once would strand them" {
  add("delays", "17:57,RE 9,Alder Junction,platform 6,\n18:01,RE 9,Alder Junction,platform 1,")
  add("walks", "Alder Junction,6,1,3")
  var desk = rehearse("17:57")
  expect desk.press("h").contains("Recorded: RE 9 hold 18:02.")
  screen = desk.wait(4m)
  expect screen.contains("HOLD 18:05 ! hold 18:02") and screen.contains(" 0 0 132 0 advised")
}

test "a move counts after all if the train turns out not to have left" {
  add("delays", "18:02,RE 9,Alder Junction,platform 6,\n18:03,RE 9,Alder Junction,departs,4")
  var desk = rehearse("18:03")
  expect desk.press().contains("Hold to 18:07 for RE 9")
}

test "a live board counts the walk from a report's time, even if that's still to come" {
  add("delays", "18:00,RE 9,Alder Junction,platform 6,")
  var desk = go_live("17:57")
  screen = desk.press()
  expect screen.starts_with("Alder Junction 158 STRANDED") and screen.contains("HOLD 18:05")
}

test "those who lose a train that's to come on a live board wait for it until the report's time" {
  add("timetable", "RE 5,Alder Junction,2,,17:42,\nRE 5,Southport,1,18:25,,")
  add("delays", "17:30,RE 7,Alder Junction,departs,5\n17:43,RE 7,Alder Junction,cancelled,")
  var desk = go_live("17:41")
  expect desk.press().contains("(17:41): RE 7 is cancelled. {take_re_9} Southport")
}

test "it's the same at another station" {
  (time, is_missed) = each(("18:02", false), ("18:03", true))
  add("delays", "17:30,RE 7,Fenby,platform 2,\n{time},S 2,Fenby,platform 1,")
  var desk = rehearse("18:03")
  expect desk.press().contains("45 for Lakeside on RE 7 (Fenby 18:00) miss S 2.") == is_missed
}

test "those on board walk from when they hear that their train ends here" {
  (time, train) = each(("17:56", "M 1"), ("17:59", "RB 33"))
  add("timetable", "M 1,Millford,2,,18:00,\nM 1,Kelby,1,18:30,,")
  add("walks", "Millford,*,*,4")
  add("delays", "{time},RB 31,Millford,cancelled,")
  var desk = rehearse(time)
  expect desk.press().contains("RB 31 ends at Millford. Please take {train} at")
}

test "those who got off a train have to walk back to it, and aren't told to stay on" {
  (time, directions) = each(
    ("17:53", "Please take IC 204 at 17:55 from platform 1 to Eastcliff"),
    ("17:54", "There is no later service."),
  )
  add("timetable", "E 1,Eastcliff,1,,18:40,\nE 1,Southport,1,19:00,,")
  add("delays", "17:40,RE 7,Alder Junction,departs,15\n17:41,IC 204,Alder Junction,departs,18")
  add("delays", "17:30,RE 9,Alder Junction,cancelled,\n17:30,IC 206,Stowe,cancelled,")
  add("delays", "{time},RE 7,Alder Junction,cancelled,")
  var desk = rehearse(time)
  expect desk.press().contains("IC 204 (Alder Junction 17:44): RE 7 is cancelled. {directions}")
}

test "a move brings back a train that they'd missed only if they can walk to it from the news" {
  // They've been sent to RE 9, and are two minutes from platform 1.
  (time, is_missed) = each(("17:47", false), ("17:48", true))
  add("delays", "17:30,RE 7,Alder Junction,platform 6,\n17:30,RE 7,Alder Junction,departs,8")
  add("delays", "{time},RE 7,Alder Junction,platform 1,")
  var desk = rehearse("17:48")
  expect desk.press().contains("on IC 204 (Alder Junction 17:44) miss RE 7.") == is_missed
}

test "a very late train that they were still to take is lost again if it gets later" {
  add("timetable", "M 1,Alder Junction,6,,18:01,5\nM 1,Millford,1,18:30,,")
  add("delays", "17:30,RB 31,Alder Junction,departs,20\n18:00,RB 31,Alder Junction,departs,50")
  var desk = rehearse("18:00")
  expect desk.press().contains("HOLD 18:05")
}

test "no other report starts a walk again, and nor does a choice" {
  add("timetable", "RE 5,Alder Junction,6,,17:45,5\nRE 5,Southport,1,18:25,,")
  add("delays", "17:30,RE 7,Alder Junction,departs,90")
  news = each(
    "RE 7,Alder Junction,platform 3,",
    "RE 7,Alder Junction,departs,95",
    "RE 9,Alder Junction,departs,19",
    "RE 9,Alder Junction,platform 2,",
    "RE 5,Alder Junction,platform 3,",
  )
  add("delays", "17:43,{news}\n17:43,RB 58,Alder Junction,cancelled,")
  var desk = rehearse("17:44")
  expect desk.press().contains("Hold to 17:46 for RE 7")
  expect desk.press("{left}h").contains("Please take RE 5 at 17:46")
  expect not desk.wait(2m).contains("190 for")
}

// The train that a group is to leave on next, as the board has it, and where they wait for it.
fn next_ride(board: Board, group: Size) -> (Place, Leg)? {
  legs = days.boarded_legs(board, group)
  for i, leg in legs {
    if model.times(board.outlook.forecast(), leg.from).departs <= board.now { continue }
    return (
      if i == 0 {
        Place { stop: leg.from, is_origin: true }
      } else {
        Place { stop: legs[i - 1].to }
      },
      leg,
    )
  }

  :rerouted(setback, route, _) = board.outlook.prospects[group].outcome else return none
  (setback.from, route[0])
}

// Moves a waiting group's train, or makes them lose it, with a report of each kind in turn.
fn upsets(edit rng: random.Rng, board: Board, leg: Leg) -> List<Report> {
  (stop, station) = (leg.from, board.network.stations[board.network.call(leg.from).station])
  late = max(board.outlook.forecast().lateness(stop) + 1, 20)
  [
    Report { stop, event: :platform(rng.below(station.platforms.size)) },
    Report { stop, event: :cancelled },
    Report { stop: Stop { ..stop, call: leg.to.call - 1 }, event: :cancelled },
    Report { stop, event: :departs(late) },
  ]
}

test "nobody whose train is moved or lost is counted on one that they can't walk to after the news" {
  set_time_limit(120s)
  var walks = 0
  for seed in 0..20 {
    var rng = random.new(u32(seed)), delays: Text = samples.delays_header
    network = loading.load(samples.random_files(edit rng))
    var board = Board.new(network, :live, Record.new(), 595)
    for now in 597..680 by 2 {
      delays.add(report_line(network, board.now, samples.random_news(edit rng, network, :chaotic)))
      board.set_delays(copy delays.bytes)
      if rng.below(3) == 0 { days.choose_at_random(edit rng, edit board) }
      board.set_time(now)
      forecast = copy board.outlook.forecast()
      waiting = List
        .filled_by(network.groups.size, group => group)
        .filter(
          group => next_ride(board, group) is some((place, _))
            and model.time_at(network, forecast, place) < now
        )
      group = rng.choice(waiting) else continue
      (place, leg) = next_ride(board, group) else panic("they're waiting for one")
      stands_at = model.platform(forecast, leg.from, now)
      for report in upsets(edit rng, board, leg) {
        var after = copy board
        after.set_delays(concat([delays, report_line(network, now, report)]))
        (from, next) = next_ride(after, group) else continue
        goes_to = model.platform(after.outlook.forecast(), next.from, now)

        // Those who stay on board go wherever their train does.
        is_aboard = leg.from == place.stop and not place.is_origin
        is_news = if report.event is :platform(platform) {
          platform != stands_at and not is_aboard
        } else {
          true
        }

        if from != place or not is_news or (next.from == leg.from and goes_to == stands_at) {
          continue
        }

        walk = network.stations[network.call(leg.from).station].walks[stands_at][goes_to]
        expect model.times(after.outlook.forecast(), next.from).departs >= now + walk
        walks += 1
      }
    }
  }

  expect walks > 300
}
