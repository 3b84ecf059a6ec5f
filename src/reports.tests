// Which reports the board believes, on the example's files with some lines added.
import random
import ./board { Board, Mode }
import ./boards { new_board, report_late }
import ./choices { Record }
import ./days
import ./desk { add, open, rehearse }
import ./example
import ./loading
import ./rb_31 { departure, notices_shown }
import ./samples { Day, report_line }

with Fs, Disk, FileInfo, FileControl = example.disk()

test "an old report that's written late doesn't overrule a newer one" {
  // A live board already has the 17:56 report, which strands 17 more.
  (mode, stranded) = each((Mode.rehearsal, 9), (Mode.live, 26))
  var without = open(mode, "17:40")
  add("delays", "17:10,IC 204,Norhaven,departs,1")
  var desk = open(mode, "17:40")
  screen = desk.press()
  expect screen == without.press() and screen.starts_with("Alder Junction {stranded} STRANDED")
  expect screen.contains("RE 7 to Southport IC 204 (12) GO")
  expect screen.contains("RB 31 to Kelby RE 12 (14), IC 204 (38) HOLD 17:48")
  expect screen.contains("RB 58 to Port Sill IC 204 (9) GO")
}

test "of two reports with the same time, the later line wins" {
  add("delays", "17:40,IC 204,Alder Junction,arrives,1")
  var desk = rehearse("17:40")
  screen = desk.press()
  expect not screen.contains("STRANDED") and desk.app.board.decisions.size == 1
  expect screen.contains("RB 31 to Kelby RE 12 (14) HOLD 17:44")
}

test "only a rehearsal waits for a report's time" {
  var live = new_board(), rehearsal = new_board(:rehearsal)
  live.set_time(579)
  report_late(edit live, 4)
  rehearsal.set_time(579)
  report_late(edit rehearsal, 4)
  expect live.decisions.size == 1 and rehearsal.decisions.is_empty()
  rehearsal.set_time(580)
  expect rehearsal.decisions.size == 1
}

test "a train that's reported on time farther on didn't get there in no minutes" {
  add("delays", "17:40,RB 31,Alder Junction,departs,20\n17:55,RB 31,Millford,arrives,0")
  var desk = rehearse("17:55")
  expect departure(desk) == "17:42" and notices_shown(desk.press()) == [true, true, true]
}

test "a train that made up time still left when it was reported to" {
  add("delays", "17:40,RB 31,Alder Junction,departs,6\n17:58,RB 31,Millford,arrives,3")
  var desk = rehearse("17:58")
  expect departure(desk) == "17:48" and not desk.press().contains("miss RB 31")
}

test "if reports have different times, the order of their lines changes nothing" {
  kind = each(Day.all)
  var rng = random.new(u32(each(0..20)))
  network = loading.load(samples.random_files(edit rng))
  var lines = List.filled_by(
    50,
    i => report_line(network, 595 + i, samples.random_news(edit rng, network, kind)),
  )
  var in_order = Board.new(network, each(Mode.all), Record.new(), 600)
  var shuffled = copy in_order
  in_order.set_delays(concat([samples.delays_header, lines.join("")]))

  // The other file is read in two parts, so that old reports come after newer ones have been used.
  rng.shuffle(edit lines)
  for count in [25, 50] {
    shuffled.set_delays(concat([samples.delays_header, lines[..count].join("")]))
  }

  for now in 600..660 by 10 {
    in_order.set_time(now)
    days.choose_at_random(edit rng, edit in_order)
    shuffled.set_time(now)
    shuffled.set_record(in_order.record)
    expect shuffled.outlook == in_order.outlook
    expect shuffled.decisions == in_order.decisions and shuffled.notices == in_order.notices
  }
}
