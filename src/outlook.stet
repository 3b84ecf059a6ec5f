// How the day will go as things stand, and how it would go if one train were held or let go.
import ./balance { Balance, Effect }
import ./clock { Time }
import ./decision { Connection, Decision, Hold, Purpose, Window }
import ./detours { Detours }
import ./forecast { Forecast, Forecasts }
import ./journey { Outcome }
import ./lateness { Prospect }
import ./network { Network, Place, Stop, place_before }
import ./routes { is_just_enough }
import ./search
import ./walks { Change, Waypoint }

pub type Outlook {
  pub readonly forecasts: Forecasts,
  pub readonly detours: Detours,
  // This has an entry for each of the network's groups.
  pub readonly prospects: List<Prospect>,
}

// Someone that a decision could affect, and what becomes of them if the train isn't held.
data Party { group: Size, if_gone: Outcome }

// Whether `held` is `reported` with these holds. A train runs as reported, and leaves a call where
// it's held when that hold ends, unless a hold farther back has made it late.
pub spec fn is_held_by(held: Forecast, reported: Forecast, holds: Map<Stop, Time>) -> Bool {
  held.is_no_earlier_than(reported) and every stop: Stop {
    (held.arrives(stop) == reported.arrives(stop)
        and held.departs(stop) == max(reported.departs(stop), holds.get(stop) else 0))
      or any other, _ in holds { other.train == stop.train and other.call < stop.call }
  }
}

pub fn Outlook.new(
  network: Network,
  take reported: Forecast,
  holds: Map<Stop, Time>,
  take detours: Detours = Detours.new(),
) -> Outlook {
  // **A hold keeps its train until the time that was chosen, and moves no other train.**
  claim result.reported() == old reported
    and is_held_by(result.forecast(), result.reported(), holds)

  // Every group's journey is followed on those times.
  claim identical(result.detours, old detours)
  claim result.prospects.size == network.groups.size
  claim if network.is_sound() and result.reported().is_for(network) {
    every i, prospect in result.prospects {
      group = result.detours.journey(network, result.forecast(), i)
      history = result.detours.history(i)
      prospect.outcome.is_right(network, result.forecast(), group, history, prospect.spared_legs)
        and prospect.outcome.is_best(network, result.forecast(), group, history)
    }
  }

  var forecast = reported
  for stop, until in holds {
    invariant forecast.is_no_earlier_than(reported)
    invariant every at: Stop {
      applied = if _rest.has(at) { 0 } else { holds.get(at) else 0 }
      (forecast.arrives(at) == reported.arrives(at)
          and forecast.departs(at) == max(reported.departs(at), applied))
        or any other, _ in holds { other.train == at.train and other.call < at.call }
    }

    forecast.hold(stop, until)
  }

  forecasts = Forecasts { reported, with_holds: forecast }
  prospects = List.filled_by(network.groups.size, i => {
    group = detours.journey(network, forecasts.with_holds, i)
    Prospect.of(network, forecasts, forecasts.with_holds, group, detours.history(i))
  })

  Outlook { forecasts, detours, prospects }
}

// The times that the board shows.
pub fn Outlook.forecast(self) -> read Forecast { @forecasts.with_holds }

pub fn Outlook.reported(self) -> read Forecast { @forecasts.reported }

// Whether the decision has the timetable's departure and limit for its train, and has that train go
// no sooner than it's reported to, or than now.
pub spec fn Outlook.is_basis_of(self, decision: Decision, network: Network) -> Bool {
  network.listed(decision.stop) is some(call)
    and decision.window.planned == call.planned.departs
    and decision.window.limit == call.hold_limit
    and decision.window.earliest == max(@reported().departs(decision.stop), @forecast().now)
}

// Returns a decision for each train that's still to leave the junction, if it's being held,
// someone will miss it, or it could wait for someone who misses or loses another. They're in the
// order that they'd leave without holds, so that a choice doesn't shuffle the list under the
// dispatcher's hands.
pub fn Outlook.decisions(self, network: Network) -> List<Decision> {
  claim network.junction < network.stations.size
  claim every decision in result {
    @is_basis_of(decision, network) and network.stations[network.junction].stops.has(decision.stop)
  }

  claim every decision in result { not @forecast().cancels(decision.stop) }

  // **The dispatcher is asked about every train that someone will miss,** until it has left.
  claim every prospect in @prospects {
    if prospect.outcome is :rerouted(setback, _, _) | :stranded(setback)
        and setback.cause is :missed
        and network.stations[network.junction].stops.has(setback.to)
        and not @forecast().cancels(setback.to)
        and @forecast().departs(setback.to) > @forecast().now {
      any decision in result { decision.stop == setback.to }
    }
  }

  missed = Set.of(@prospects.filter_map(prospect => prospect.outcome.missed_train()))
  prove every prospect in @prospects {
    if prospect.outcome is :rerouted(setback, _, _) | :stranded(setback)
        and setback.cause is :missed {
      missed.has(setback.to)
    }
  }

  feeders = @feeders(network)
  var stops = network.stations[network.junction].stops.filter(stop => {
    not @forecast().has_left(stop)
      and not @forecast().is_cancelled(stop)
      and (missed.has(stop)
        or @forecasts.is_held(stop)
        or feeders.any(
          ((from, waypoints)) => @wait_for(
            network,
            @forecast(),
            Change { from, to: stop },
            waypoints,
          ) is not none
        ))
  })

  stops.sort_by(stop => @reported().departure(stop))
  var decisions: List<Decision?> = List.filled(stops.size, none)
  decisions.parallel_each((i, edit decision) => {
    invariant decisions.size == stops.size and every j in 0..i {
      decisions[j] is some(done) and done.stop == stops[j] and @is_basis_of(done, network)
    }

    decision = @weigh(network, stops[i])
  })

  var weighed = List<Decision>()
  for i, decision in take decisions {
    invariant weighed.size == i and every j in 0..i {
      weighed[j].stop == stops[j] and @is_basis_of(weighed[j], network)
    }

    weighed.push(decision else panic("each one was weighed"))
  }

  // A train that could wait for someone is only listed if that turns out to help them.
  spec all_weighed = weighed
  weighed.retain(
    decision => missed.has(decision.stop)
      or @forecasts.is_held(decision.stop)
      or not decision.holds.is_empty()
  )

  // Without these steps, the claim about missed trains takes a long search.
  prove every i, stop in stops {
    if missed.has(stop) { weighed.has(all_weighed[i]) }
  }

  prove every stop in stops {
    if missed.has(stop) {
      any decision in weighed { decision.stop == stop }
    }
  }

  weighed
}

// Where those who miss or lose a train at the junction are, with their waypoints there.
fn Outlook.feeders(self, network: Network) -> Set<(Place, List<Waypoint>)> {
  var feeders = Set<(Place, List<Waypoint>)>()
  for group, prospect in @prospects {
    from = prospect.outcome.setback()?.from else continue
    if network.call(from.stop).station != network.junction { continue }
    feeders.add((from, @waypoints(group).filter(waypoint => waypoint.place == from)))
  }

  feeders
}

fn Outlook.waypoints(self, group: Size) -> [Waypoint] { @detours.history(group).waypoints }

fn Outlook.window(self, network: Network, stop: Stop) -> Window {
  call = network.call(stop)
  earliest = max(@reported().departure(stop), @forecast().now)
  Window { planned: call.planned.departs, earliest, limit: call.hold_limit }
}

// Returns the end of the hold that this change needs, if it's at one station and the limit allows.
fn Outlook.wait_for(
  self,
  network: Network,
  gone: Forecast,
  change: Change,
  waypoints: [Waypoint],
) -> Time? {
  if network.call(change.from.stop).station != network.call(change.to).station { return none }
  ready = change.ready(network, gone, waypoints)
  if @window(network, change.to).allows(ready) { ready } else { none }
}

// Other trains keep the holds that they've been given.
fn Outlook.weigh(self, network: Network, stop: Stop) -> Decision {
  // **The decision is held to the timetable's own departure and limit for this train.**
  claim result.stop == stop
  claim @is_basis_of(result, network)

  // A hold's figures are the totals for the groups that are listed with it.
  claim every hold in result.holds { hold.balance.adds_up(hold.effects) }

  window = @window(network, stop)
  var trial = copy @forecast()
  trial.reschedule(@reported(), stop, window.earliest)

  var parties = List<Party>()
  for group in 0..network.groups.size {
    if @detours.may_ride(network, group, stop.train) { parties.push(@party(network, trial, group)) }
  }

  var longest = window.latest()
  for party in parties {
    if party.if_gone.setback() is some(setback) and party.if_gone.missed_train() == some(stop) {
      change = Change { from: setback.from, to: stop }
      longest = max(longest, change.ready(network, trial, @waypoints(party.group)))
    }
  }

  for group in @latecomers(network, trial, stop, longest) {
    parties.push(@party(network, trial, group))
  }

  var waits: List<(Time, Purpose)> = @by_ready_time(
    network,
    trial,
    stop,
    @hopefuls(network, trial, stop, parties),
  ).map(((until, connections)) => (until, Purpose.connections(connections)))

  // People may have come to depend on the hold that's in force, wherever they board.
  leaves = @forecast().departure(stop)
  if leaves > window.earliest and not waits.any(((until, _)) => until == leaves) {
    waits.insert(waits.partition_point(((until, _)) => until < leaves), (leaves, :as_chosen))
  }

  // Each hold is longer than the last, so it can be laid over it.
  var holds = List<Hold>()
  for (until, purpose) in waits {
    trial.hold(stop, until)
    effects = parties.filter_map(party => @effect(network, trial, stop, party))
    if purpose is :as_chosen
        and not effects.any(effect => effect.if_held.is_better_than(effect.if_gone)) {
      continue
    }

    holds.push(Hold { until, purpose, balance: Balance.of(effects), effects })
  }

  Decision.new(stop, window, holds)
}

fn Outlook.party(self, network: Network, gone: Forecast, group: Size) -> Party {
  Party { group, if_gone: @outcome(network, gone, group) }
}

fn Outlook.outcome(self, network: Network, trial: Forecast, group: Size) -> Outcome {
  (current, history) = (@detours.journey(network, trial, group), @detours.history(group))
  Prospect.of(network, @forecasts, trial, current, history).outcome
}

// Returns the other groups that a hold of up to `longest` could affect: those who have missed or
// lost a train, or are riding on in a very late one, and might use this one instead. To keep the
// searches few, it leaves out anyone whose setback comes after this train's trip is over, or who
// gets home sooner than it could ever take them.
fn Outlook.latecomers(
  self,
  network: Network,
  gone: Forecast,
  stop: Stop,
  longest: Time,
) -> List<Size> {
  soonest = search.arrivals_by_way_of(network, gone, stop)
  var run = copy @forecast().runs[stop.train]
  run.hold(stop.call, longest)
  trip_ends = run.expected[run.expected.size - 1].arrives

  var groups = List<Size>()
  for index, prospect in @prospects {
    (outcome, setback) = (prospect.outcome, prospect.outcome.setback())
    origin = place_before(network.groups[index].legs, 0)
    from = if prospect.is_riding_on() { origin } else { setback?.from else continue }
    if gone.time_at(network, from) > trip_ends { continue }
    if @detours.may_ride(network, index, stop.train) { continue }
    at_best = soonest[network.destination(network.groups[index])]
    could_gain =
      at_best is some(time) and not (outcome.arrival() is some(arrives) and arrives < time)

    // Whether they ride on in a very late train is judged as if their connection weren't held, so
    // their arrival doesn't say which routes could matter.
    may_switch = (prospect.is_riding_on() or setback?.cause is some(:late(_)))
      and @detours.journey(network, @forecast(), index).legs
        .any(leg => @forecasts.is_held(leg.from))
    if could_gain or may_switch { groups.push(index) }
  }

  groups
}

// Returns those that this train could be held for: everyone who'd miss it, and anyone who misses or
// loses another train here and would get home sooner, or at all, if this one waited within its
// limit. Each group comes with the place where they are.
fn Outlook.hopefuls(
  self,
  network: Network,
  gone: Forecast,
  stop: Stop,
  parties: [Party],
) -> List<(Size, Place)> {
  var hopefuls = List<(Size, Place)>(), held = copy gone
  for Party { group, if_gone } in parties {
    from = if_gone.setback()?.from else continue
    if if_gone.missed_train() != some(stop) {
      until = @wait_for(network, gone, Change { from, to: stop }, @waypoints(group)) else continue
      held.reschedule(@reported(), stop, until)
      if not @outcome(network, held, group).is_better_than(if_gone) { continue }
    }

    hopefuls.push((group, from))
  }

  hopefuls
}

spec fn Outlook.all_just_fit(
  self,
  network: Network,
  gone: Forecast,
  stop: Stop,
  until: Int,
  connections: [Connection],
) -> Bool {
  every connection in connections {
    every group in connection.groups {
      is_just_enough(network, gone, connection.feeder, @waypoints(group), stop, until)
    }
  }
}

// Sorts them by when they reach this train's platform, and then by where they come from.
fn Outlook.by_ready_time(
  self,
  network: Network,
  gone: Forecast,
  stop: Stop,
  hopefuls: [(Size, Place)],
) -> List<(Time, List<Connection>)> {
  // **A hold is just long enough for the full walk of each group that it's for.**
  claim every wait in result { @all_just_fit(network, gone, stop, wait.0, wait.1) }

  var by_time = Map<Time, List<Connection>>()
  for (group, feeder) in hopefuls {
    invariant every time, together in by_time { @all_just_fit(network, gone, stop, time, together) }

    ready = Change { from: feeder, to: stop }.ready(network, gone, @waypoints(group))
    edit together = by_time.get_or_insert(ready, [])
    at = together.find_where(connection => connection.feeder == feeder) else together.size
    if at == together.size { together.push(Connection { feeder }) }
    together[at].passengers += network.groups[group].passengers
    together[at].groups.push(group)
  }

  by_time.map((ready, together) => (ready, together)).sorted_by(((ready, _)) => ready)
}

// Those who miss this train are listed even if the hold does nothing for them.
fn Outlook.effect(self, network: Network, held: Forecast, stop: Stop, party: Party) -> Effect? {
  Party { group, if_gone } = party
  if_held = @outcome(network, held, group)
  if if_held == if_gone and if_held.missed_train() != some(stop) { return none }
  Effect { group, passengers: network.groups[group].passengers, if_gone, if_held }
}
