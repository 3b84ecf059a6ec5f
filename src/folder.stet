// The files in the day's folder.
import io
import ./choices { Record }
import ./loading { Files }
import ./network { Network }

pub fn read_network(folder: Path) -> Network {
  loading.load(Files {
    junction: io.read_text("{folder}/junction.csv"),
    timetable: io.read_text("{folder}/timetable.csv"),
    walks: io.read_text("{folder}/walks.csv"),
    groups: io.read_text("{folder}/groups.csv"),
  })
}

pub fn read_delays(folder: Path) -> List<u8> { io.read("{folder}/delays.csv") }

// The name has the date, so that yesterday's holds can't be taken for today's.
fn record_name(network: Network) -> Text { "decisions-{network.date}.csv" }

pub fn read_record(folder: Path, network: Network) -> Record {
  name = record_name(network)
  text = io.read_text("{folder}/{name}") catch io.Error { reason: :missing, .. } {
    return Record.new()
  }

  Record.from_csv(network, name, text)
}

// A day's record is small, so it's replaced whole, and a crash can't leave half a line in it.
pub fn save_record(folder: Path, network: Network, record: Record) {
  // **It only returns once this record is on the disk for good.**
  claim if succeeds {
    any io.save(_, contents, durable) returned _ {
      durable and contents == record.to_csv(network).bytes
    }
  }

  io.save("{folder}/{record_name(network)}", record.to_csv(network))
}
