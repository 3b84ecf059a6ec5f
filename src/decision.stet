// One train's options at the junction, and which of them the board recommends.
import ./balance { Balance, Effect }
import ./clock { Minutes, Time }
import ./network { Place, Stop }

pub type Plan = go | hold(until: Time)

pub Plan is Shown {
  fn text(self) -> Text {
    if self is :hold(until) { "hold {clock.show(until)}" } else { "go" }
  }
}

pub Plan is FromText {
  misfit = "must be go, or hold and a time"
  fn read(text: Str) -> Plan? {
    if text == "go" { :go } else { :hold(try clock.parse(try text.strip_prefix("hold "))) }
  }
}

// The passengers on one arriving train, or who were to start out on one, who want to change to this
// one, by plan or because they miss or lose their own. `groups` has their positions in the
// network's list.
pub data Connection { feeder: Place, passengers: Int = 0, groups: List<Size> = [] }

// A hold is just long enough for its `connections`, which takes in those of any shorter hold too.
// The hold that's in force is weighed `as_chosen` if it matches none.
pub type Purpose = connections(List<Connection>) | as_chosen

pub data Hold { until: Time, purpose: Purpose, effects: List<Effect>, balance: Balance }

pub fn Hold.connections(self) -> [Connection] {
  match @purpose {
    :connections(connections) => connections
    :as_chosen => []
  }
}

// `planned` is the timetabled departure, and `earliest` is when the train leaves if it isn't held.
pub data Window { planned: Time, earliest: Time, limit: Minutes }

pub fn Window.latest(self) -> Time { @planned + @limit }

pub fn Window.allows(self, until: Time) -> Bool { @planned <= @earliest < until <= @latest() }

// `holds` has the shortest first, and includes those that are over the limit, so that the
// dispatcher can see what the limit costs. `advised` is a position in it, or none to let the train
// go.
pub type Decision {
  pub readonly stop: Stop,
  pub readonly window: Window,
  pub readonly holds: List<Hold>,
  pub readonly advised: Size?,
}
  // **A recommended hold is within the train's limit, and never has it leave early.**
  claim if @advised is some(i) {
    i < @holds.size
      and @holds[i].until - @window.planned <= @window.limit
      and @holds[i].until > @window.planned
      and @holds[i].until > @window.earliest
  }
  // **It never strands more people than it rescues.**
  claim if @advised is some(i) {
    i < @holds.size and @holds[i].balance.stranded <= @holds[i].balance.rescued
  }
  // **The advice is the best option within the limit.** Going has a balance of nothing.
  claim if @advised is some(i) {
    i < @holds.size and is_best(@holds[i], @window, @holds)
  } else {
    is_going_best(@window, @holds)
  }

spec fn is_better(a: Balance, b: Balance) -> Bool {
  (a_people, b_people) = (a.rescued - a.stranded, b.rescued - b.stranded)
  a_people > b_people or (a_people == b_people and a.saved - a.lost > b.saved - b.lost)
}

spec fn is_within(window: Window, until: Int) -> Bool {
  window.planned <= window.earliest < until <= window.planned + window.limit
}

spec fn is_going_best(window: Window, holds: [Hold]) -> Bool {
  every hold in holds {
    if is_within(window, hold.until) { not is_better(hold.balance, Balance {}) }
  }
}

spec fn is_best(chosen: Hold, window: Window, holds: [Hold]) -> Bool {
  is_better(chosen.balance, Balance {}) and every hold in holds {
    if is_within(window, hold.until) { not is_better(hold.balance, chosen.balance) }
  }
}

// Between options that are equally good, the train leaves sooner.
pub fn Decision.new(stop: Stop, window: Window, take holds: List<Hold>) -> Decision {
  claim result.stop == stop and result.window == window and result.holds == old holds
  claim if result.advised is some(i) {
    every hold in result.holds[..i] {
      if is_within(window, hold.until) { is_better(result.holds[i].balance, hold.balance) }
    }
  }

  var best = Balance {}, position: Size? = none
  for i, hold in holds {
    invariant if position is some(at) {
      at < i
        and window.allows(holds[at].until)
        and best == holds[at].balance
        and is_better(best, Balance {})
    } else {
      best == Balance {}
    }

    if window.allows(hold.until) and hold.balance.beats(best) {
      (best, position) = (hold.balance, i)
    }
  }

  Decision { stop, window, holds, advised: position }
}

// How many more people this strands than the advice does. It's none if it isn't an option.
pub fn Decision.margin(self, plan: Plan) -> Int? {
  best = if @advised is some(i) { @holds[i].balance.net_rescued() } else { 0 }
  :hold(until) = plan else return best
  best - (try @holds.first_where(hold => hold.until == until)).balance.net_rescued()
}

// Whether this is a hold that no connection needs just as it is.
pub fn Decision.is_unmatched(self, plan: Plan) -> Bool {
  plan is :hold(until)
    and not @holds.any(hold => hold.until == until and hold.purpose is :connections(_))
}

// This is what the screen shows and the record keeps.
pub fn Decision.advice(self) -> Plan {
  // **The time that's shown is within the limit, and is that of the best hold.**
  claim if result is :hold(until) {
    @window.earliest < until and 1 <= until - @window.planned <= @window.limit
  }

  claim match result {
    :hold(until) => any hold in @holds { hold.until == until and is_best(hold, @window, @holds) }
    :go => is_going_best(@window, @holds)
  }

  if @advised is some(i) { :hold(@holds[i].until) } else { :go }
}
