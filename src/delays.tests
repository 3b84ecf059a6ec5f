import ./loading { Files }
import ./samples { delays_header }

fn Feed.read(edit self, text: Str) { @update(samples.network(), copy text.bytes) }

fn Feed.minutes(self) -> List<Int> {
  @entries.map(entry => if entry.report.event is :arrives(late) | :departs(late) {
    Int(late)
  } else {
    0
  })
}

test "a report names a train, a station and an event" {
  var feed = Feed.new()
  feed.read("\u{feff}{delays_header}9:40, Main, Junction, arrives, 6\r\n\n")
  stop = samples.stop(samples.network(), "Main", "Junction")
  expect feed.entries
    == [Entry { line: 2, reported_at: 580, report: Report { stop, event: :arrives(6) } }]
  expect feed.skipped_count == 0
}

test "a platform's name follows the event, and may have spaces in it" {
  files = samples.files()
  timetable = files.timetable.replace("Later,Junction,3", "Later,Junction,3 north")
  network = loading.load(Files { ..files, timetable })
  var feed = Feed.new()
  event = each("platform 3 north", " platform  3 north ")
  feed.update(network, concat([delays_header, "9:40,Main,Junction,{event},\n"]))
  stop = samples.stop(network, "Main", "Junction")
  expect feed.entries.map(entry => entry.report) == [Report { stop, event: :platform(2) }]
}

test "an early train counts as on time" {
  var feed = Feed.new()
  feed.read("{delays_header}9:40,Main,Junction,arrives,-3\n")
  expect feed.minutes() == [0]
}

test "a line that's half written waits for the rest" {
  var feed = Feed.new()
  feed.read("{delays_header}9:40,Main,West,departs,1")
  expect feed.entries.is_empty() and feed.has_unfinished_line()
  feed.read("{delays_header}9:40,Main,West,departs,12\n")
  expect feed.minutes() == [12] and not feed.has_unfinished_line()
}

test "a bad line is counted, and the next one is still read" {
  bad = each(
    "9:40,Ghost,West,departs,1",
    "9:40,Main,Hill,departs,1",
    "9:40,Main,West,explodes,1",
    "9:40,Main,West,departs,99999999999999999999",
    "9:40,\"Main,West,departs,1",
    "9:40,Main",
  )
  var feed = Feed.new()
  feed.read("{delays_header}{bad}\n9:41,Main,West,departs,7\n")
  expect feed.minutes() == [7] and feed.skipped_count == 1 and feed.last_mistake?.line == 2
}

test "a file with no header isn't taken for a day with no delays" {
  var feed = Feed.new()
  feed.read("9:41,Main,West,departs,7\n")
  expect feed.last_mistake?.message == "there's no column called time"
}

test "a file that's been corrected is read again" {
  var feed = Feed.new()
  feed.read("{delays_header}9:40,Main,West,departs,70\nnonsense\n")
  feed.read("{delays_header}9:40,Main,West,departs,7\n")
  expect feed.minutes() == [7] and feed.last_mistake is none
}

test "it doesn't matter how the file grew" (junk: List<u8>, cuts: List<u8>) {
  network = samples.network()
  contents =
    concat([delays_header, "9:40,Main,West,departs,12\n", junk, "\n9:50,Later,Hill,arrives,3\n"])
  var whole = Feed.new(), grown = Feed.new()
  whole.update(network, contents)
  for cut in cuts.sorted() { grown.update(network, copy contents.first_items(cut)) }
  grown.update(network, contents)
  expect grown == whole and whole.minutes().first() == 12 and whole.minutes().last() == 3
}
