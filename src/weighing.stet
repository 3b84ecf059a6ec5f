// How the day would go if one train were held or let go. Other trains keep the holds that they've
// been given.
import ./balance { Balance, Effect }
import ./clock { Time }
import ./decision { Connection, Decision, Hold, Purpose, Window }
import ./forecast { Forecast }
import ./journey { Outcome }
import ./lateness { Prospect }
import ./network { Network, Place, Stop, place_before }
import ./outlook { Outlook }
import ./routes { is_just_enough }
import ./search
import ./walks { Change }

type Weighing {
  network: read Network,
  outlook: read Outlook,
  stop: Stop,
  window: Window,
  // The day if the train goes as soon as it can.
  gone: Forecast,
  // The day with the hold that's being tried. It's reused, since a forecast is slow to copy.
  held: Forecast,
}

// Someone that a decision could affect, and what becomes of them if the train isn't held.
data Party { group: Size, if_gone: Outcome }

// A hold that's yet to be weighed.
data Wait { until: Time, purpose: Purpose }

pub fn weigh(network: Network, outlook: Outlook, stop: Stop) -> Decision {
  // **The decision is held to the timetable's own departure and limit for this train.**
  claim result.stop == stop
  claim outlook.is_basis_of(result, network)

  // A hold's figures are the totals for the groups that are listed with it.
  claim every hold in result.holds { hold.balance.adds_up(hold.effects) }

  window = outlook.window(network, stop)
  var gone = copy outlook.forecast()
  gone.reschedule(outlook.reported(), stop, window.earliest)
  var weighing = Weighing { network, outlook, stop, window, held: gone, gone }

  parties = weighing.parties()
  waits = weighing.waits(parties)
  var holds = List<Hold>()
  for wait in take waits {
    hold = weighing.try_hold(wait, parties)
    if is_worth_showing(hold) { holds.push(hold) }
  }

  Decision.new(stop, window, holds)
}

// Returns everyone who may ride this train, and then the others that a hold could affect.
fn Weighing.parties(self) -> List<Party> {
  var parties = List<Party>()
  for group in 0..@network.groups.size {
    if @outlook.detours.may_ride(@network, group, @stop.train) { parties.push(@party(group)) }
  }

  for group in @latecomers(@longest_wait(parties)) { parties.push(@party(group)) }
  parties
}

fn Weighing.party(self, group: Size) -> Party { Party { group, if_gone: @outcome(@gone, group) } }

fn Weighing.outcome(self, trial: Forecast, group: Size) -> Outcome {
  (detours, forecasts) = (@outlook.detours, @outlook.forecasts)
  current = detours.journey(@network, trial, group)
  Prospect.of(@network, forecasts, trial, current, detours.history(group)).outcome
}

// When the train could leave with this group, who are coming from there.
fn Weighing.ready(self, group: Size, from: Place) -> Time {
  Change { from, to: @stop }.ready(@network, @gone, @outlook.waypoints(group))
}

// A hold is only weighed past the limit for those who'd miss this train.
fn Weighing.longest_wait(self, riders: [Party]) -> Time {
  var longest = @window.latest()
  for Party { group, if_gone } in riders {
    if if_gone.setback() is some(setback) and if_gone.missed_train() == some(@stop) {
      longest = max(longest, @ready(group, setback.from))
    }
  }

  longest
}

// Returns the other groups that a hold of up to `longest` could affect: those who have missed or
// lost a train, or are riding on in a very late one, and might use this one instead. To keep the
// searches few, it leaves out anyone whose setback comes after this train's trip is over, or who
// gets home sooner than it could ever take them.
fn Weighing.latecomers(self, longest: Time) -> List<Size> {
  soonest = search.arrivals_by_way_of(@network, @gone, @stop)
  trip_ends = @outlook.forecast().trip_end_if_held(@stop, longest)
  var groups = List<Size>()
  for group, prospect in @outlook.prospects {
    (plan, outcome) = (@network.groups[group], prospect.outcome)
    setback = outcome.setback()
    from = if prospect.is_riding_on() {
      place_before(plan.legs, 0)
    } else {
      setback?.from else continue
    }

    if @gone.time_at(@network, from) > trip_ends { continue }
    if @outlook.detours.may_ride(@network, group, @stop.train) { continue }
    at_best = soonest[@network.destination(plan)]
    could_gain =
      at_best is some(time) and not (outcome.arrival() is some(arrives) and arrives < time)

    // Whether they ride on in a very late train is judged as if their connection weren't held, so
    // their arrival doesn't say which routes could matter.
    may_switch =
      (prospect.is_riding_on() or setback?.cause is some(:late(_))) and @has_held_leg(group)
    if could_gain or may_switch { groups.push(group) }
  }

  groups
}

fn Weighing.has_held_leg(self, group: Size) -> Bool {
  current = @outlook.detours.journey(@network, @outlook.forecast(), group)
  current.legs.any(leg => @outlook.forecasts.is_held(leg.from))
}

// Returns the holds to try, the shortest first.
fn Weighing.waits(edit self, parties: [Party]) -> List<Wait> {
  // **A hold is just long enough for the full walk of each group that it's for.**
  claim every wait in result {
    if wait.purpose is :connections(together) { @all_just_fit(wait.until, together) }
  }

  hopefuls = @hopefuls(parties)
  var waits = @by_ready_time(hopefuls)
    .map((until, connections) => Wait { until, purpose: :connections(connections) })

  // People may have come to depend on the hold that's in force, wherever they board.
  leaves = @outlook.forecast().departure(@stop)
  if leaves > @window.earliest and not waits.any(wait => wait.until == leaves) {
    waits.push(Wait { until: leaves, purpose: :as_chosen })
  }

  waits.sort_by(wait => wait.until)
  waits
}

// Returns those that this train could be held for: everyone who'd miss it, and anyone who misses or
// loses another train here and would get home sooner, or at all, if this one waited within its
// limit. Each group comes with the place where they are.
fn Weighing.hopefuls(edit self, parties: [Party]) -> List<(Size, Place)> {
  var hopefuls = List<(Size, Place)>()
  for Party { group, if_gone } in parties {
    from = if_gone.setback()?.from else continue
    if if_gone.missed_train() != some(@stop) {
      change = Change { from, to: @stop }
      until = @outlook.wait_for(@network, @gone, change, @outlook.waypoints(group)) else continue
      @held.reschedule(@outlook.reported(), @stop, until)
      if not @outcome(@held, group).is_better_than(if_gone) { continue }
    }

    hopefuls.push((group, from))
  }

  hopefuls
}

spec fn Weighing.all_just_fit(self, until: Int, connections: [Connection]) -> Bool {
  every connection in connections {
    every group in connection.groups {
      is_just_enough(@network, @gone, connection.feeder, @outlook.waypoints(group), @stop, until)
    }
  }
}

// Groups them by when they reach this train's platform, and then by where they come from.
fn Weighing.by_ready_time(self, hopefuls: [(Size, Place)]) -> Map<Time, List<Connection>> {
  claim every time, together in result { @all_just_fit(time, together) }

  var by_time = Map<Time, List<Connection>>()
  for (group, feeder) in hopefuls {
    invariant every time, together in by_time { @all_just_fit(time, together) }

    edit together = by_time.get_or_insert(@ready(group, feeder), [])
    at = together.find_where(connection => connection.feeder == feeder) else together.size
    if at == together.size { together.push(Connection { feeder }) }
    together[at].passengers += @network.groups[group].passengers
    together[at].groups.push(group)
  }

  by_time
}

fn Weighing.try_hold(edit self, take wait: Wait, parties: [Party]) -> Hold {
  claim result.balance.adds_up(result.effects)

  @held.reschedule(@outlook.reported(), @stop, wait.until)
  effects = parties.filter_map(party => @effect(party))
  Hold { until: wait.until, purpose: wait.purpose, balance: Balance.of(effects), effects }
}

// Those who miss this train are listed even if the hold does nothing for them.
fn Weighing.effect(self, party: Party) -> Effect? {
  Party { group, if_gone } = party
  if_held = @outcome(@held, group)
  if if_held == if_gone and if_held.missed_train() != some(@stop) { return none }
  Effect { group, passengers: @network.groups[group].passengers, if_gone, if_held }
}

// A hold that matches no connection only stays an option while it does someone good.
fn is_worth_showing(hold: Hold) -> Bool {
  match hold.purpose {
    :connections(_) => true
    :as_chosen => hold.effects.any(effect => effect.if_held.is_better_than(effect.if_gone))
  }
}
