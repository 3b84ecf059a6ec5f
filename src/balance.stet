// Adds up what a hold does to the passengers, compared with letting the train go.
import ./journey { Outcome }
import ./network { Passengers }

// What becomes of one group either way. `group` is its position in the network's list.
pub data Effect { group: Size, passengers: Passengers, if_gone: Outcome, if_held: Outcome }

// `saved` and `lost` are passenger-minutes, and cover only those who arrive either way. `rescued`
// counts the people who arrive only with the hold, and `stranded` those who arrive only without it.
pub data Balance { saved: Int = 0, lost: Int = 0, rescued: Int = 0, stranded: Int = 0 }

// Negative if the hold makes them later, and none if they're stranded in either case.
pub fn Effect.minutes_saved(self) -> Int? { (try @if_gone.arrival()) - (try @if_held.arrival()) }

spec fn stranded_count(effect: Effect, outcome: Outcome) -> Int {
  if outcome is :stranded(_) { effect.passengers } else { 0 }
}

spec fn net_minutes(effect: Effect) -> Int {
  if effect.if_gone is :as_planned(gone) | :rerouted(_, _, gone)
      and effect.if_held is :as_planned(held) | :rerouted(_, _, held) {
    effect.passengers * (gone - held)
  } else {
    0
  }
}

// Whether each of the four figures is its own total, with nothing set off against it.
pub spec fn Balance.adds_up(self, effects: [Effect]) -> Bool {
  @saved == effects.sum(effect => max(net_minutes(effect), 0))
    and @lost == effects.sum(effect => max(-net_minutes(effect), 0))
    and @rescued == effects.sum(effect => if effect.if_held is :stranded(_) {
      0
    } else {
      stranded_count(effect, effect.if_gone)
    })
    and @stranded == effects.sum(effect => if effect.if_gone is :stranded(_) {
      0
    } else {
      stranded_count(effect, effect.if_held)
    })
}

pub fn Balance.of(effects: [Effect]) -> Balance {
  // **Stranded passengers are counted as people, and never as minutes.**
  claim result.rescued - result.stranded == effects.sum(
    effect => stranded_count(effect, effect.if_gone) - stranded_count(effect, effect.if_held)
  )
  claim result.saved - result.lost == effects.sum(effect => net_minutes(effect))

  // **Those whom a hold strands are never hidden behind those whom it rescues.**
  claim result.adds_up(effects)

  var balance = Balance {}
  for effect in effects {
    if effect.minutes_saved() is some(minutes) {
      if minutes > 0 {
        balance.saved += effect.passengers * minutes
      } else {
        balance.lost -= effect.passengers * minutes
      }
    } else if effect.if_held is not :stranded(_) {
      balance.rescued += effect.passengers
    } else if effect.if_gone is not :stranded(_) {
      balance.stranded += effect.passengers
    }
  }

  balance
}

pub fn Balance.net_rescued(self) -> Int { @rescued - @stranded }

pub fn Balance.net_saved(self) -> Int { @saved - @lost }

// No number of minutes makes up for stranding someone.
pub fn Balance.beats(self, other: Balance) -> Bool {
  @net_rescued() > other.net_rescued()
    or (@net_rescued() == other.net_rescued() and @net_saved() > other.net_saved())
}
