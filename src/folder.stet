// The files in the day's folder.
import io
import ./loading { Files }
import ./network { Network }

pub fn read_network(folder: Path) -> Network {
  loading.load(Files {
    junction: io.read_text("{folder}/junction.csv"),
    timetable: io.read_text("{folder}/timetable.csv"),
    walks: io.read_text("{folder}/walks.csv"),
    groups: io.read_text("{folder}/groups.csv"),
  })
}

pub fn read_delays(folder: Path) -> List<u8> { io.read("{folder}/delays.csv") }
