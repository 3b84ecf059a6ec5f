// No hold goes past its train's limit.
import ./desk { Desk, add, down, notices_with, rehearse }
import ./example

with Fs, Disk, FileInfo, FileControl = example.disk()

test "a hold that's over the limit is shown with the people that it would have rescued" {
  var desk = Desk.new()
  screen = desk.press("++++{down}{down}")
  expect screen.contains("> Hold to 17:50 for IC 204 0 330 9 0 over limit")
  expect screen.contains("9 Port Sill STRANDED, Alder Junction 18:46")
}

test "a hold that's overtaken is flagged, and can't be stretched past the limit" {
  var desk = Desk.new()
  expect not desk.press("{down}{down}h").contains("9 STRANDED")
  screen = desk.wait(4m)
  expect screen.contains("GO ! hold 17:49") and screen.contains("9 STRANDED")
  _ = desk.wait(5s)
  expect desk.press("h").contains("RB 58 can't be held past 17:49.")
  expect desk.app.board.record.choices.size == 1
}

test "a train with no limit may not be held, though the board shows what a hold would do" {
  add("groups", "5,Brook > RE 12 > Alder Junction > IC 204 > Eastcliff")
  var desk = rehearse("17:36")
  screen = desk.press(down + down)
  expect screen.contains("IC 204, platform 1, due 17:37, may not be held")
  expect screen.contains("> Hold to 17:47 for RE 12 250 630 0 0 over limit")
  expect screen.contains("IC 204 to Eastcliff RE 12 (5) GO")
  [notice] = notices_with(screen, "5 for Eastcliff") else panic("they have one notice")
  expect not notice.contains("Unless held")
  expect desk.press("h").contains("IC 204 can't be held past 17:37.")
  expect desk.app.board.record.choices.is_empty()
}

test "no keys, clicks or waits record a hold that's over its limit" (steps: List<u8>) {
  var desk = Desk.new()
  _ = desk.press()
  for step in steps.first_items(60) {
    events = desk.session.active_events()
    desk.session.send_event(events[step % events.size])
    _ = desk.wait(1s * (step % 7))
    network = desk.app.board.network
    for stop in network.stations[network.junction].stops {
      if not desk.app.board.outlook.forecasts.is_held(stop) { continue }
      late = desk.app.board.outlook.forecast().departure(stop) - network.call(stop).planned.departs
      expect 0 < late <= network.call(stop).hold_limit
    }
  }
}
