// The record of what the dispatcher has chosen. Nothing is removed from it: a change of mind is
// another entry.
import csv
import ./clock { Time }
import ./decision { Decision, Plan }
import ./network { Network, Stop }
import ./sheet { BadRow }

// The last three say how it stood at the time: what the board recommended, how many more people
// this stranded than that, and whether it was a hold that matched no connection.
pub data Choice {
  made_at: Time,
  stop: Stop,
  plan: Plan,
  advice: Plan,
  margin: Int = 0,
  is_unmatched: Bool = false,
}

pub fn Choice.new(made_at: Time, decision: Decision, plan: Plan) -> Choice {
  Choice {
    made_at,
    stop: decision.stop,
    plan,
    advice: decision.advice(),
    margin: decision.margin(plan) else panic("only an option can be chosen"),
    is_unmatched: decision.is_unmatched(plan),
  }
}

// The dispatcher may overrule the advice, and is only asked again if the facts have changed since.
pub fn Choice.is_overtaken(self, decision: Decision) -> Bool {
  advice = decision.advice()
  if advice == @plan { return false }
  margin = decision.margin(@plan) else return true
  advice != @advice or margin > @margin or (decision.is_unmatched(@plan) and not @is_unmatched)
}

pub type Record { pub readonly choices: List<Choice> }

pub data OutsideLimit { latest: Time }

data Row {
  time: clock.Written,
  train: Text,
  choice: Plan,
  advice: Plan,
  margin: Int = 0,
  unmatched: Bool = false,
}

Row is csv.Csv { is_saved = true }

// A record only has these last columns once one of its choices needs them.
const optional_columns: [Str] = ["margin", "unmatched"]

// Whether every choice is about a train at the junction, and every hold is within its limit.
pub spec fn Record.is_for(self, network: Network) -> Bool {
  every choice in @choices {
    network.listed(choice.stop) is some(call)
      and call.station == network.junction
      and if choice.plan is :hold(until) { 1 <= until - call.planned.departs <= call.hold_limit }
  }
}

pub fn Record.new() -> Record { Record { choices: [] } }

// This is the only way in, for a key press or a line of the file.
pub fn Record.add(edit self, network: Network, choice: Choice) {
  // **A hold is recorded just when it's after the timetabled departure and within the limit.**
  spec call = network.trains[choice.stop.train].calls[choice.stop.call]
  claim fails
    == (choice.plan is :hold(until) and not 1 <= until - call.planned.departs <= call.hold_limit)
  claim @choices == if succeeds { old @choices + [choice] } else { old @choices }

  departs = network.call(choice.stop).planned.departs
  latest = departs + network.call(choice.stop).hold_limit
  if choice.plan is :hold(until) and (until <= departs or until > latest) {
    fail OutsideLimit { latest }
  }

  @choices.push(choice)
}

pub fn Record.latest(self, stop: Stop) -> Choice? {
  @choices.last_where(choice => choice.stop == stop)
}

pub fn Record.as_of(self, time: Time) -> Record {
  Record { choices: @choices.filter(choice => choice.made_at <= time) }
}

// Returns when each held train may leave. One that's released has still waited until then.
pub fn Record.holds(self) -> Map<Stop, Time> {
  // **No train waits unless it was held, or for longer than it was held for.**
  claim every stop, until in result {
    any choice in @choices {
      choice.stop == stop and choice.plan is :hold(time) and until <= time
    }
  }

  // **A train's latest choice is the one that counts.**
  claim every i, choice in @choices {
    if every later in @choices[i + 1..] { later.stop != choice.stop } {
      match choice.plan {
        :hold(until) => result.get(choice.stop) == until
        :go => (result.get(choice.stop) else 0) <= choice.made_at
      }
    }
  }

  var holds = Map<Stop, Time>()
  for choice in @choices {
    match choice.plan {
      :hold(until) => holds[choice.stop] = until
      :go => if edit holds.get(choice.stop) is some(until) { until = min(until, choice.made_at) }
    }
  }

  holds
}

pub fn Record.to_csv(self, network: Network) -> Text {
  var writer = csv.Writer.for_programs(',', line_ending: :lf)
  columns = csv.column_names<Row>()
  is_full = @choices.any(choice => choice.margin != 0 or choice.is_unmatched)
  width = if is_full { columns.size } else { columns.size - optional_columns.size }
  writer.write_row(columns[..width])
  for choice in @choices {
    cells: List<Text> = [
      clock.show(choice.made_at),
      network.train_name(choice.stop),
      "{choice.plan}",
      "{choice.advice}",
      "{choice.margin}",
      "{choice.is_unmatched}",
    ]
    writer.write_row(cells[..width])
  }

  writer.take_text()
}

pub fn Record.from_csv(network: Network, file: Str, text: Str) -> Record {
  claim if succeeds and network.is_sound() { result.is_for(network) }

  var record = Record.new()
  sheet.each_row<Row>(file, text, optional_columns, row => {
    stop = network.find_stop(row.train, network.stations[network.junction].name)
    record.add(network, Choice {
      made_at: row.time.time,
      stop,
      plan: row.choice,
      advice: row.advice,
      margin: row.margin,
      is_unmatched: row.unmatched,
    }) catch _ {
      fail BadRow { message: "the timetable doesn't let {row.train} {row.choice}" }
    }
  })

  record
}
