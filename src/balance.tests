import ./clock { Time }
import ./network { Place, Stop }
import ./setbacks { Setback }

fn effect(passengers: Passengers, if_gone: Time?, if_held: Time?) -> Effect {
  Effect { group: 0, passengers, if_gone: outcome(if_gone), if_held: outcome(if_held) }
}

fn outcome(arrival: Time?) -> Outcome {
  stop = Stop { train: 0, call: 0 }
  :as_planned(arrival
    else return :stranded(Setback { from: Place { stop }, to: stop, cause: :missed }))
}

test "gains, losses and stranded passengers are each kept apart" {
  effects = [
    effect(10, 90, 60),
    effect(100, 60, 62),
    effect(7, none, 60),
    effect(3, 60, none),
    effect(5, none, none),
  ]
  expect Balance.of(effects) == Balance { saved: 300, lost: 200, rescued: 7, stranded: 3 }
}

expect Balance { rescued: 1, lost: 1_000_000 }.beats(Balance {})
expect not Balance { stranded: 1, saved: 1_000_000 }.beats(Balance {})
expect not Balance { saved: 5, lost: 5 }.beats(Balance {})
