// Reads delays.csv, which another program adds to while the board runs. A bad line mustn't take the
// board down, so it's skipped and counted.
import csv
import ./clock { Minutes, Time }
import ./forecast { Event, Forecast, Report }
import ./network { Network, Stop }
import ./sheet { BadRow, Mistake }

const file = "delays.csv"

// A train that's ahead of time has negative minutes.
type Lateness = Int where -9999 <= it <= 9999

// The first word of an event in the file.
type Kind = arrives | departs | cancelled | restored | platform

// An event in the file, with a message that names them all. Only `platform` is followed by a name.
data WrittenEvent { kind: Kind, platform: Text = "" }

WrittenEvent is Shown {
  fn text(self) -> Text { "{@kind.name} {@platform}".trim_end() }
}

WrittenEvent is FromText {
  misfit = "must be arrives, departs, cancelled, restored or platform"
  fn read(text: Str) -> WrittenEvent? {
    if text.strip_prefix("platform ") is some(name) {
      return WrittenEvent { kind: :platform, platform: name.trim() }
    }

    WrittenEvent { kind: try Kind.from_name(text) }
  }
}

data Row is csv.Csv {
  time: clock.Written,
  train: Text,
  station: Text,
  event: WrittenEvent,
  minutes: Lateness?,
}

// `early` is by how much the line has the train ahead of time, which `report` leaves out.
pub data Entry { line: Int, reported_at: Time, report: Report, early: Minutes = 0 }

// Whether one of these says that the train had left this stop when it was made, that minute has
// come, and no newer one replaces the departure.
pub spec fn is_reported_gone(network: Network, entries: [Entry], stop: Stop, now: Int) -> Bool {
  network.listed(stop) is some(call) and any i, entry in entries {
    entry.report.stop == stop
      and entry.report.event is :departs(late)
      and call.planned.departs + late - entry.early <= entry.reported_at
      and call.planned.departs + late <= now
      and every newer in entries[i + 1..] {
        newer.report.stop.train != stop.train
          or newer.report.stop.call > stop.call
          or newer.report.event is :cancelled | :restored | :platform(_)
      }
  }
}

// The platform that the newest of these to be made by that time gives for this stop, if any does.
// They're oldest first.
pub spec fn reported_platform(entries: [Entry], stop: Stop, time: Int) -> Size? {
  newest = try entries.last()
  if newest.report.stop == stop
      and newest.report.event is :platform(platform)
      and newest.reported_at <= time {
    return platform
  }

  reported_platform(entries[..entries.size - 1], stop, time)
}

// Whether every platform that they name is one that its station has.
pub spec fn name_real_platforms(network: Network, entries: [Entry]) -> Bool {
  every entry in entries {
    if entry.report.event is :platform(platform) {
      network.has_platform(entry.report.stop, platform)
    }
  }
}

// A hold does nothing while its train is cancelled at that stop, or is reported gone from it. The
// entries are oldest first, and need only be that train's.
pub fn hold_stands(network: Network, reported: Forecast, entries: [Entry], stop: Stop) -> Bool {
  not reported.is_cancelled(stop) and not has_gone(network, entries, stop, reported.now)
}

fn has_gone(network: Network, entries: [Entry], stop: Stop, now: Time) -> Bool {
  claim result == is_reported_gone(network, entries, stop, now)

  planned = network.call(stop).planned.departs
  newest = entries.last_where(entry => {
    entry.report.stop.train == stop.train
      and entry.report.stop.call <= stop.call
      and entry.report.event.is_timed()
  }) else return false

  :departs(late) = newest.report.event else return false
  departs = planned + late
  newest.report.stop == stop and departs - newest.early <= newest.reported_at and departs <= now
}

pub type Feed {
  pub readonly entries: List<Entry> = [],
  pub readonly skipped_count: Int = 0,
  pub readonly last_mistake: Mistake? = none,
  // The file's contents when it was last read, which may end in part of a line.
  contents: List<u8> = [],
  header: Text? = none,
  line_count: Int = 0,
  // The most entries that any version of the file has had.
  most_entries: Size = 0,
}
  // **Reports are in order of time,** and in a tie the later line is newer.
  claim every j, newer in @entries {
    every older in @entries[..j] {
      older.reported_at < newer.reported_at
        or (older.reported_at == newer.reported_at and older.line <= newer.line)
    }
  }

pub fn Feed.new() -> Feed { Feed {} }

pub fn Feed.is_current(self, contents: [u8]) -> Bool { contents == @contents }

pub fn Feed.has_unfinished_line(self) -> Bool { whole_lines(@contents).size < @contents.size }

// The file should only grow, so if this isn't 0, it may have been cut short or replaced.
pub fn Feed.lost_count(self) -> Int { @most_entries - @entries.size }

// The reports that had been made by then.
pub fn Feed.as_of(self, time: Time) -> [Entry] {
  claim result.is_prefix_of(@entries)
  claim every i, entry in @entries { (i < result.size) == (entry.reported_at <= time) }

  @entries[..@entries.find_where(entry => entry.reported_at > time) else @entries.size]
}

// Returns the number of the first line whose `time` is after this one.
pub fn Feed.first_line_after(self, time: Int) -> Int? {
  claim (result is none) == every entry in @entries { entry.reported_at <= time }
  claim if result is some(line) {
    (any entry in @entries { entry.line == line and entry.reported_at > time })
      and every entry in @entries {
        if entry.reported_at > time { line <= entry.line }
      }
  }

  @entries.filter(entry => entry.reported_at > time).min_by(entry => entry.line)?.line
}

// Half of "12" is "1", so a line doesn't count until its line break has been written.
fn whole_lines(contents: [u8]) -> [u8] {
  last_break = contents.find_last('\n') else return contents[..0]
  contents[..last_break + 1]
}

// Reads the lines that were added, or starts again if the file was changed in another way.
pub fn Feed.update(edit self, network: Network, take contents: List<u8>) {
  claim if name_real_platforms(network, old @entries) { name_real_platforms(network, @entries) }

  if not contents.starts_with(@contents) { self = Feed { most_entries: @most_entries } }
  done = whole_lines(@contents).size
  var entries = @entries
  if whole_lines(contents[done..]).strip_suffix("\n") is some(added) {
    for line in added.split('\n') {
      @line_count += 1
      @read_line(network, line, edit entries) catch mistake {
        @skipped_count += 1
        @last_mistake = Mistake { ..mistake, line: @line_count }
      }
    }
  }

  entries.sort_by(entry => (entry.reported_at, entry.line))
  @entries = entries
  @contents = contents
  @most_entries = max(@most_entries, @entries.size)
}

// Each line is parsed by itself, so that a stray quote can't swallow the reports after it.
fn Feed.read_line(edit self, network: Network, bytes: [u8], edit entries: List<Entry>) {
  claim if name_real_platforms(network, old entries) { name_real_platforms(network, entries) }

  line = bytes.trim().utf8() else fail Mistake { file, message: "it isn't UTF-8" }
  if line.is_empty() { return }
  header = @header else {
    @header = line
    return sheet.each_row<Row>(file, line, _ => {})
  }

  sheet.each_row<Row>(file, "{header}\n{line}", row => {
    entries.push(row.entry(network, @line_count))
  })
}

fn Row.entry(self, network: Network, line: Int) -> Entry {
  claim if succeeds { name_real_platforms(network, [result]) }

  stop = network.find_stop(@train, @station)
  event: Event = match @event.kind {
    :arrives => :arrives(@minutes_late())
    :departs => :departs(@minutes_late())
    :cancelled | :restored => @cancellation(network, stop)
    :platform => :platform(@new_platform(network, stop))
  }

  early = if @minutes is some(minutes) { max(-minutes, 0) } else { 0 }
  Entry { line, reported_at: @time.time, report: Report { stop, event }, early }
}

// Nobody is promised a connection on the strength of a train running early.
fn Row.minutes_late(self) -> Minutes {
  minutes = @minutes else fail BadRow { message: "minutes: is empty, but must be a whole number" }
  max(minutes, 0)
}

// It's either made or taken back.
fn Row.cancellation(self, network: Network, stop: Stop) -> Event {
  @refuse_minutes()
  if stop.call == network.trains[stop.train].calls.size - 1 {
    fail BadRow { message: "{@station} is {@train}'s last station" }
  }

  if @event.kind is :cancelled { :cancelled } else { :restored }
}

fn Row.new_platform(self, network: Network, stop: Stop) -> Size {
  if @event.platform.is_empty() {
    fail BadRow { message: "event: platform needs a name after it, as in platform 3" }
  }

  @refuse_minutes()
  network.stations[network.call(stop).station].find_platform(@event.platform)
}

fn Row.refuse_minutes(self) {
  if @minutes is not none {
    fail BadRow { message: "minutes: must be blank for {@event.kind.name}" }
  }
}
