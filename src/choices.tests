import ./loading { Files }
import ./samples

const header = "time,train,choice,advice\n"

fn read(rows: Str) -> Record {
  Record.from_csv(samples.network(), "decisions.csv", header + rows)
}

fn branch_waits_until(rows: Str) -> Time? {
  read(rows).holds().get(samples.stop(samples.network(), "Branch", "Junction"))
}

test "a record is written as it was read" {
  rows = "09:58,Branch,hold 10:08,go\n10:06,Branch,go,hold 10:12\n"
  expect read(rows).to_csv(samples.network()) == header + rows
}

test "so is one that says what was at stake" {
  rows = "09:58,Branch,go,hold 10:08,{each("7,false", "0,true")}\n10:06,Branch,go,go,0,false\n"
  text = "time,train,choice,advice,margin,unmatched\n{rows}"
  expect Record.from_csv(samples.network(), "decisions.csv", text).to_csv(samples.network()) == text
}

test "the latest choice counts, but a release can't undo the waiting so far" {
  expect branch_waits_until("9:58,Branch,go,go\n") is none
  expect branch_waits_until("9:58,Branch,hold 10:10,go\n9:59,Branch,hold 10:07,go\n") == 607
  expect branch_waits_until("9:58,Branch,hold 10:10,go\n10:06,Branch,go,go\n") == 606
}

test "a file can't bring in a hold that's over the limit or before the timetable" {
  until = each("10:11", "10:05", "09:00")
  expect read("9:58,Branch,hold {until},go\n") fails sheet.Mistake { line: 2, .. }
}

test "a train that isn't at the junction, or a choice that isn't one, is refused" {
  expect read(each("9:58,Coast,go,go\n", "9:58,Branch,wait,go\n")) fails sheet.Mistake { .. }
}

test "the longest hold of the latest train can be read back, whatever the train is called" {
  name = `"A, ""the last"""`
  timetable = samples.timetable("{name},Junction,1,,99:59,9999\n{name},Hill,1,99:59,,\n")
  network = loading.load(Files { ..samples.files(), timetable })
  var record = Record.new()
  stop = Stop { train: 0, call: 0 }
  record.add(network, Choice { made_at: 6000, stop, plan: :hold(5999 + 9999), advice: :go })
  expect Record.from_csv(network, "decisions.csv", record.to_csv(network)) == record
}
