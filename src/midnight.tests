// The day goes on past midnight, and its times go on past 24:00.
import ./boards { new_board, report_late }
import ./desk { rehearse }
import ./example
import ./samples

with Fs, Disk, FileInfo, FileControl = example.disk()

test "a hold runs on past midnight" {
  calls = """
    F,A,1,,23:25,
    F,J,1,23:55,,
    C,J,2,,23:59,6
    C,B,1,24:30,,
    """
  Fs.files =
    samples.small_folder(calls, "10,A > F > J > C > B\n20,J > C > B", "23:50,F,J,arrives,6")
  var desk = rehearse("23:57")
  before = desk.press()
  expect before.contains("C, platform 2, due 23:59, limit 24:05") and before.contains("HOLD 24:03")
  expect before.contains("> Hold to 24:03 for F 0 80 10 0 advised")
  after = desk.press("h++++")
  expect after.starts_with("J REHEARSAL 2027-01-08 24:01:00")
  expect after.contains(" 2:00 C to B F (10) HOLD 24:03 hold 24:03")
  expect after.contains("> Hold to 24:03 for F 0 40 10 0 advised")
  expect not after.contains("!") and desk.app.warnings().is_empty()
}

test "the day goes on past midnight while a train is still to leave" {
  var board = new_board()
  board.set_time(1439)
  expect not board.is_day_over()
  board.set_time(1440)
  expect board.is_day_over()
  report_late(edit board, 900)
  expect not board.is_day_over()
}
