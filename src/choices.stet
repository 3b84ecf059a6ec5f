// The record of what the dispatcher has chosen. Nothing is removed from it: a change of mind is
// another entry.
import csv
import ./clock { Time }
import ./decision { Plan }
import ./network { Network, Stop }
import ./sheet { BadRow }

// `advice` is what the board recommended at the time.
pub data Choice { made_at: Time, stop: Stop, plan: Plan, advice: Plan }

pub type Record { pub readonly choices: List<Choice> }

pub data OutsideLimit { latest: Time }

data Row { time: clock.Written, train: Text, choice: Plan, advice: Plan }
Row is csv.Csv { is_saved = true }

// Whether every choice is about a train at the junction, and every hold is within its limit.
pub spec fn Record.is_for(self, network: Network) -> Bool {
  every choice in @choices {
    network.listed(choice.stop) is some(call)
      and call.station == network.junction
      and if choice.plan is :hold(until) { 1 <= until - call.planned.departs <= call.hold_limit }
  }
}

pub fn Record.new() -> Record { Record { choices: [] } }

// This is the only way in, for a key press or a line of the file.
pub fn Record.add(edit self, network: Network, choice: Choice) {
  // **A hold is recorded just when it's after the timetabled departure and within the limit.**
  spec call = network.trains[choice.stop.train].calls[choice.stop.call]
  claim fails
    == (choice.plan is :hold(until) and not 1 <= until - call.planned.departs <= call.hold_limit)
  claim @choices == if succeeds { old @choices + [choice] } else { old @choices }

  departs = network.call(choice.stop).planned.departs
  latest = departs + network.call(choice.stop).hold_limit
  if choice.plan is :hold(until) and (until <= departs or until > latest) {
    fail OutsideLimit { latest }
  }

  @choices.push(choice)
}

pub fn Record.latest(self, stop: Stop) -> Choice? {
  @choices.last_where(choice => choice.stop == stop)
}

pub fn Record.as_of(self, time: Time) -> Record {
  Record { choices: @choices.filter(choice => choice.made_at <= time) }
}

// Returns when each held train may leave. One that's released has still waited until then.
pub fn Record.holds(self) -> Map<Stop, Time> {
  // **No train waits unless it was held, or for longer than it was held for.**
  claim every stop, until in result {
    any choice in @choices {
      choice.stop == stop and choice.plan is :hold(time) and until <= time
    }
  }

  // **A train's latest choice is the one that counts.**
  claim every i, choice in @choices {
    if every later in @choices[i + 1..] { later.stop != choice.stop } {
      match choice.plan {
        :hold(until) => result.get(choice.stop) == until
        :go => (result.get(choice.stop) else 0) <= choice.made_at
      }
    }
  }

  var holds = Map<Stop, Time>()
  for choice in @choices {
    match choice.plan {
      :hold(until) => holds[choice.stop] = until
      :go => if edit holds.get(choice.stop) is some(until) { until = min(until, choice.made_at) }
    }
  }

  holds
}

pub fn Record.to_csv(self, network: Network) -> Text {
  var writer = csv.Writer.for_programs(',', line_ending: :lf)
  writer.write_header<Row>()
  for choice in @choices {
    writer.write_row([
      clock.show(choice.made_at),
      network.train_name(choice.stop),
      "{choice.plan}",
      "{choice.advice}",
    ])
  }

  writer.take_text()
}

pub fn Record.from_csv(network: Network, file: Str, text: Str) -> Record {
  claim if succeeds and network.is_sound() { result.is_for(network) }

  var record = Record.new()
  sheet.each_row<Row>(file, text, row => {
    stop = network.find_stop(row.train, network.stations[network.junction].name)
    record.add(network, Choice {
      made_at: row.time.time,
      stop,
      plan: row.choice,
      advice: row.advice,
    }) catch _ {
      fail BadRow { message: "the timetable doesn't let {row.train} {row.choice}" }
    }
  })

  record
}
