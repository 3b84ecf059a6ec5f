// The trains' times as they stood in each minute of the day, with each report and choice made at
// its own time.
import ./choices { Record }
import ./clock { Time }
import ./delays { Entry, hold_stands }
import ./forecast { Forecast, Forecasts }
import ./network { Network }

pub type Timeline {
  network: read Network,
  record: read Record,
  // The board's clock, which the forecasts never get ahead of.
  now: Time,
  on_time: Forecast,
  // Each train's reports, oldest first.
  reports: Map<Size, List<Entry>>,
  trains_with_news: Map<Time, Set<Size>>,
  // The trains that have news in the minute that it has reached, and the times before and after it.
  pub readonly changed: Set<Size> = Set(),
  pub readonly before: Forecasts,
  pub readonly after: Forecasts,
}

pub fn Timeline.new(network: Network, entries: [Entry], record: Record, now: Time) -> Timeline {
  on_time = Forecast.on_time(network)
  Timeline {
    network,
    record,
    now,
    reports: entries.group_by(entry => entry.report.stop.train),
    trains_with_news: trains_with_news(network, entries, record),
    before: Forecasts { reported: on_time, with_holds: on_time },
    after: Forecasts { reported: on_time, with_holds: on_time },
    on_time,
  }
}

// Call this for each minute in turn. It only touches the trains that have news, since copying a
// whole forecast in every minute would be slow.
pub fn Timeline.advance(edit self, minute: Time) {
  for train in @changed {
    @before.reported.runs[train] = @after.reported.runs[train]
    @before.with_holds.runs[train] = @after.with_holds.runs[train]
  }

  @before.set_now(@after.with_holds.now)
  @after.set_now(min(minute, @now))
  @changed = @trains_with_news.swap_remove(minute) else Set()
  if @changed.is_empty() { return }
  @apply_reports(minute)
  @apply_holds(minute)
}

// Starts each changed train again from its timetable, which takes off any hold.
fn Timeline.apply_reports(edit self, minute: Time) {
  for train in @changed {
    @after.reported.runs[train] = @on_time.runs[train]
    for entry in made_by(@reports, train, minute) {
      @after.reported.apply(entry.report, entry.reported_at)
    }

    @after.with_holds.runs[train] = @after.reported.runs[train]
  }
}

fn Timeline.apply_holds(edit self, minute: Time) {
  for stop, until in @record.as_of(minute).holds() {
    if @changed.has(stop.train)
        and hold_stands(@network, @after.reported, made_by(@reports, stop.train, minute), stop) {
      @after.with_holds.hold(stop, until)
    }
  }
}

fn made_by(reports: Map<Size, List<Entry>>, train: Size, minute: Time) -> [Entry] {
  entries = reports.get(train) else return []
  entries[..entries.partition_point(entry => entry.reported_at <= minute)]
}

fn trains_with_news(network: Network, entries: [Entry], record: Record) -> Map<Time, Set<Size>> {
  var trains = Map<Time, Set<Size>>()
  for entry in entries {
    stop = entry.report.stop
    trains.get_or_insert(entry.reported_at, Set()).add(stop.train)

    // A train that's reported to have left early only counts as gone when it's due out.
    if entry.early > 0 {
      trains.get_or_insert(network.call(stop).planned.departs, Set()).add(stop.train)
    }
  }

  for choice in record.choices {
    trains.get_or_insert(choice.made_at, Set()).add(choice.stop.train)
  }

  trains
}
