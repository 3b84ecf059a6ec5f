import ./forecast { Report }
import ./loading { Files }
import ./outlook { Outlook }
import ./samples

const groups = """
  10,West > Main > Junction > Branch > Hill
  5,West > Main > Junction > Branch > Hill
  1,West > Main > Junction > Branch > Market > Coast > Harbor
  80,West > Main > East
  """

// Main reaches the junction at 10:08.
fn notices_at(network: Network, now: Time) -> List<Text> {
  outlook = Outlook.new(network, samples.arriving_late(network, "Main", "Junction", 8), Map())
  current(gather(network, outlook.outcomes), outlook.forecast, now).map(notice => {
    "{notice.audience(network, outlook.forecast)} {notice.directions(network, outlook.forecast)}"
  })
}

const stranded = "1 for Harbor on Main (Junction 10:08) misses Branch. There is no later service."

test "stranded passengers come first, and groups with the same news share it" {
  expect notices_at(samples.network(groups), 600) == [
    stranded,
    "15 for Hill on Main (Junction 10:08) miss Branch. "
      + "Please take Later at 10:35 from platform 3 to Hill, arriving 11:10.",
  ]
}

test "directions go when their train has left, but the stranded stay all day" {
  expect notices_at(samples.network(groups), 634).size == 2
  expect notices_at(samples.network(groups), each(635, 1400)) == [stranded]
}

test "passengers are told to stay on board if that's quicker" {
  timetable = samples.timetable(samples.calls + "Link,East,2,,10:40,\nLink,Hill,1,10:55,,\n")
  network = loading.load(Files { ..samples.files(groups), timetable })
  expect notices_at(network, 600)[1].ends_with(
    "Please stay on Main to East, then take Link at 10:40 from platform 2 to Hill, arriving 10:55."
  )
}

test "a next train that's late or held is announced for when it will leave, and until then" {
  network = samples.network("10,West > Main > Junction > Branch > Hill")
  later = samples.stop(network, "Later", "Junction")
  var forecast = samples.arriving_late(network, "Main", "Junction", 8)
  if each(true, false) {
    forecast.hold(later, 639)
  } else {
    forecast.apply(Report { stop: later, event: :departs, late: 4 })
  }

  notices = gather(network, Outlook.new(network, forecast, Map()).outcomes)
  expect notices[0].directions(network, forecast)
    == "Please take Later at 10:39 from platform 3 to Hill, arriving 11:14."
  expect current(notices, forecast, 638) == notices and current(notices, forecast, 639).is_empty()
}

test "stranded passengers move to the bottom once they've been there for 30 minutes" {
  timetable = samples.timetable(samples.calls.replace("10:35", "10:45"))
  network = loading.load(Files { ..samples.files(groups), timetable })
  expect notices_at(network, 638)[0] == stranded and notices_at(network, 639)[1] == stranded
}
