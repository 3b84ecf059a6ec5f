// The example's RB 31, which 52 passengers will miss unless it's held.
import ./board { Mode }
import ./clock
import ./desk { Desk, down, open }

// The notices for RB 31's 52 passengers, once it has left without them.
const left_behind = [
  "│30 for Kelby on IC 204 (Alder Junction 17:44) miss RB 31. Please take RB 33 at 18:42",
  "│8 for Millford on IC 204 (Alder Junction 17:44) miss RB 31. Please take RB 33 at 18:42",
  "│14 for Kelby on RE 12 (Alder Junction 17:42) miss RB 31. Please take RB 33 at 18:42",
]

pub fn notices_shown(screen: Str) -> List<Bool> {
  left_behind.map(notice => screen.contains(notice))
}

// When RB 31 is taken to leave a station.
pub fn departure(desk: Desk, station: Str = "Alder Junction") -> Text {
  board = desk.app.board
  clock.show(board.outlook.forecast().departure(board.network.find_stop("RB 31", station)))
}

pub fn holding_rb_31(mode: Mode = :rehearsal) -> Desk {
  var desk = open(mode, "17:40")
  expect desk.press("{down}h").contains("Recorded: RB 31 hold 17:48.")
  desk
}
