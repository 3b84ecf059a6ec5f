// Whom a hold is offered for.
import ./board { Board }
import ./days
import ./desk { Desk, add, down, notices_with, rehearse }
import ./example
import ./losses
import ./model { Crowd }
import ./samples { Day }

with Fs, Disk, FileInfo, FileControl = example.disk()

// IC 204's passengers have long missed their trains, and RB 33 is the last to Millford and Kelby.
fn desk_at_18_30(late: Int) -> Desk {
  add("delays", "17:41,IC 204,Alder Junction,arrives,{late}\n17:57,IC 206,Norhaven,departs,0")
  rehearse("18:30")
}

test "a hold is offered for people who've already missed their own train" {
  var desk = desk_at_18_30(64)
  screen = desk.press()
  expect screen.starts_with("Alder Junction 59 STRANDED")
  expect screen.contains("RB 33 to Kelby IC 204 (38) HOLD 18:43 to decide")
  expect screen.contains("Go at 18:42, without 38 passengers") and screen.count("Hold to") == 1
  expect screen.contains("> Hold to 18:43 for IC 204 0 0 38 0 advised")
  for notice in ["30 for Kelby", "8 for Millford"] {
    expect screen.contains("│Unless held: STRANDED {notice}")
  }

  for notice in ["12 for Southport", "9 for Port Sill"] {
    expect screen.contains("│STRANDED {notice}")
  }

  held = desk.press("h")
  expect held.starts_with("Alder Junction 21 STRANDED") and held.contains("HOLD 18:43 hold 18:43")
  expect held.contains("Please take RB 33 at 18:43 from platform 4 to Kelby, arriving 19:19.")
  expect held.contains("Please take RB 33 at 18:43 from platform 4 to Millford, arriving 18:56.")
  expect not held.contains("Unless held")

  // The choice isn't flagged while the train waits, and they leave on it.
  expect desk.wait(12m).contains("HOLD 18:43 hold 18:43")
  gone = desk.wait(1m)
  expect gone.starts_with("Alder Junction 21 STRANDED") and not gone.contains("miss RB 31")
}

test "such a hold may run right up to the limit, and isn't shown past it" {
  late = each(69, 70)
  var desk = desk_at_18_30(late)
  screen = desk.press()
  expect screen.contains("> Hold to 18:48 for IC 204 0 112 38 0 advised") == (late == 69)
  expect screen.contains("No connection is threatened.") == (late == 70)
  expect screen.contains("Unless held") == (late == 69)
}

test "their notice says Unless held only while a hold that they need is still to be chosen" {
  var desk = desk_at_18_30(65)
  expect desk.press().contains("Unless held")
  expect not desk.press("g").contains("Unless held") and not desk.press("h").contains("Unless held")
  (late, is_needed) = each((66, true), (64, false))
  add("delays", "18:30,IC 204,Alder Junction,arrives,{late}")
  screen = desk.wait(1s)
  expect screen.contains("! hold 18:44") and screen.contains("Unless held") == is_needed
}

test "those who lose their train at the junction are offered a hold of another" {
  add("timetable", "RE 5,Alder Junction,6,,17:43,5\nRE 5,Southport,1,18:25,,")
  add("delays", "17:30,RE 7,Alder Junction,cancelled,")
  var desk = rehearse("17:36")
  screen = desk.press(down)
  expect screen.contains("RE 5 to Southport RE 7 (190) HOLD 17:46") and screen.count("Hold to") == 1
  expect screen.contains("> Hold to 17:46 for RE 7 4,180 0 0 0 advised")
  expect screen.contains("190 Southport 18:50 (loses RE 7) 18:28 (loses RE 7) -22")
  before = losses.sent_to_re_9("RE 7 is cancelled.")
  expect notices_with(screen, "RE 7") == ["Unless held: {before[0]}", before[1], before[2]]
  expect notices_with(desk.press("h"), "190 for") == [
    "190 for Southport starting at Alder Junction (17:41): RE 7 is cancelled. "
      + "Please take RE 5 at 17:46 from platform 6 to Southport, arriving 18:28.",
  ]
}

test "they're offered one even if their own train comes in after the other's trip is over" {
  add("timetable", "X 1,Alder Junction,1,,17:36,5\nX 1,Eastcliff,1,18:10,,")
  add("groups", "7,Alder Junction > IC 204 > Eastcliff")
  add("delays", "17:31,IC 204,Alder Junction,arrives,90")
  var desk = rehearse("17:32")
  expect desk.press().contains("> Hold to 17:37 for IC 204 413 0 0 0 advised")
}

// Tries every hold of every train for those who are stranded at the junction, and expects to be
// offered each train that would get them home. Returns how many of those aren't their own train.
fn check_rescues(board: Board, crowd: Crowd) -> Int {
  (network, forecast, holds) = (board.network, board.outlook.forecast(), days.holds_on(board))
  var rescues = 0
  for i, group in network.groups {
    :stranded(setback) = board.outlook.prospects[i].outcome else continue
    if network.call(setback.from.stop).station != network.junction { continue }
    for stop in network.stations[network.junction].stops {
      (call, leaves) = (network.call(stop), model.times(forecast, stop).departs)
      if leaves <= board.now or model.is_cancelled(forecast, stop) { continue }
      for until in leaves + 1..=call.planned.departs + call.hold_limit {
        held = holds.day_with(stop, until)
        if not model.can_change(
          network,
          held,
          setback.from,
          stop,
          crowd.turns_at(group, setback.from),
        ) {
          continue
        }

        if model.homecoming(network, held, group, crowd) is none { continue }
        expect board.decisions.any(
          decision => decision.stop == stop and decision.holds.any(hold => {
            hold.until <= until
              and hold.effects.any(
                effect => effect.group == i and effect.if_held.arrival() is not none
              )
          })
        )
        if stop != setback.to { rescues += 1 }
        break
      }
    }
  }

  rescues
}

test "all day, no hold that would rescue those stranded at the junction is missed" {
  set_time_limit(120s)
  kind = each(Day.all)
  var rescues = 0
  days.each_minute(kind, (board, crowd) => { rescues += check_rescues(board, crowd) })
  expect rescues > 30
}
