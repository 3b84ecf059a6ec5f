import ./agenda
import ./clock
import ./forecast { Report }
import ./model { Crowd, Holds, Waiting }
import ./samples { Day }
import ./setbacks { Setback }

const to_hill = "West > Main > Junction > Branch > Hill"

fn decisions_at(
  now: Time,
  network: Network,
  reported: Forecast,
  holds: Map<Stop, Time> = Map(),
) -> List<Decision> {
  agenda.decisions(network, Outlook.new(network, Forecast { ..reported, now }, holds))
}

// Main reaches the junction this late, and the time is 9:50.
fn only_decision(groups: [Str], late: clock.Minutes) -> Decision {
  network = samples.network(groups.join("\n"))
  reported = samples.arriving_late(network, "Main", "Junction", late)
  [decision] = decisions_at(590, network, reported) else panic("there should be one decision")
  decision
}

test "a few minutes for those on board are weighed against the wait for the next train" {
  worth_it = only_decision(["10,{to_hill}", "50,Junction > Branch > Hill"], 4)
  expect worth_it.holds[0].balance == Balance { saved: 10 * 27, lost: 50 * 3 }
  expect worth_it.advice() == :hold(608)
  expect only_decision(["10,{to_hill}", "91,Junction > Branch > Hill"], 4).advice() == :go
}

test "a hold isn't advised if it strands someone farther down the line" {
  groups: List<Str> = ["500,{to_hill}", "1,Junction > Branch > Market > Coast > Harbor"]
  expect only_decision(groups, 4).advice() == :hold(608)
  too_long = only_decision(groups, 5)
  expect too_long.holds[0].balance == Balance { saved: 500 * 26, stranded: 1 }
  expect too_long.advice() == :go
}

test "the last train waits for a few, even though it's full" {
  groups: List<Str> = ["2,West > Main > Junction > Later > Hill", "900,Junction > Later > Hill"]
  expect only_decision(groups, 36).advice() == :hold(640)
  over_limit = only_decision(groups, 37)
  expect over_limit.holds[0].balance.rescued == 2 and over_limit.advice() == :go
}

test "there's nothing to decide if everyone makes it, or once the train has left" {
  network = samples.network("10,{to_hill}")
  expect decisions_at(590, network, Forecast.on_time(network)).is_empty()
  late = samples.arriving_late(network, "Main", "Junction", 4)
  expect decisions_at(604, network, late).size == 1 and decisions_at(605, network, late).is_empty()
}

test "a train that's being held can go now, but not in the past" {
  network = samples.network("10,{to_hill}")
  holds = Map.of_pairs([(samples.stop(network, "Branch", "Junction"), Time(610))])
  late = samples.arriving_late(network, "Main", "Junction", 6)
  decision = decisions_at(607, network, late, holds)[0]
  expect decision.window.earliest == 607
  expect decision.holds[0].balance == Balance { saved: 10 * 25 }
}

// A hold lists each group that it makes a difference to, and each that misses its train.
fn check_groups(
  network: Network,
  gone: Forecast,
  held: Forecast,
  crowd: Crowd,
  stop: Stop,
  hold: Hold,
) {
  for index, group in network.groups {
    arrivals = (
      model.homecoming(network, gone, group, crowd)?.0,
      model.homecoming(network, held, group, crowd)?.0,
    )
    match hold.effects.filter(effect => effect.group == index) {
      [] => {
        setback = model.first_setback(network, gone, group, crowd)
        expect arrivals.0 == arrivals.1 and not (setback?.to == stop and setback?.cause == :missed)
      }
      [effect] => {
        expect effect.passengers == group.passengers
        expect effect.if_gone.arrival() == arrivals.0 and effect.if_held.arrival() == arrivals.1
      }
      else => panic("group {index} is listed twice")
    }
  }
}

// Everyone that the train could wait for is under just one of its holds, the shortest first.
fn check_connections(waiting: [Waiting], decision: Decision) {
  var missing = Map<Place, Int>()
  for party in waiting {
    missing.get_or_insert(party.from, 0) += party.group.passengers
  }

  connections = decision.holds.flat_map(hold => hold.connections())
  expect connections.size == missing.size
  expect Map.of(connections, connection => (connection.feeder, connection.passengers)) == missing
  times = decision.holds.map(hold => hold.until)
  expect times.is_sorted() and Set.of(times).size == times.size
}

// Checks every decision against the model, and returns how many holds it compared.
fn compare_with_model(seed: u32, kind: Day) -> Int {
  (network, reported) = samples.random_day(seed, kind)
  now: Time = 595 + seed % 30
  stops =
    network.stations[network.junction].stops.filter(stop => not model.is_cancelled(reported, stop))
  holds = Map.of(stops.first_items(seed % 4), stop => (stop, Time(reported.departure(stop) + 4)))
  actual = Outlook.new(network, reported, holds).forecast()
  in_force = Holds { reported, standing: holds }
  var crowd = Crowd.new(now)
  crowd.watch(reported, actual)
  decisions = decisions_at(now, network, reported, holds)
  waiting = Map.of(stops, stop => {
    gone = in_force.day_with(stop, now)
    (stop, model.waiting_for(network, stop, gone, crowd, until => in_force.day_with(stop, until)))
  })

  for decision in decisions {
    gone = in_force.day_with(decision.stop, now)
    expect gone.departure(decision.stop) == decision.window.earliest
    check_connections(waiting[decision.stop], decision)
    for hold in decision.holds {
      held = in_force.day_with(decision.stop, hold.until)
      expect hold.balance == model.weigh(network, gone, held, crowd)
      check_groups(network, gone, held, crowd, decision.stop, hold)
      too_short = in_force.day_with(decision.stop, hold.until - 1)
      for connection in hold.connections() {
        expect model.can_change(network, held, connection.feeder, decision.stop)
        expect not model.can_change(network, too_short, connection.feeder, decision.stop)
      }
    }
  }

  // The list has the trains that are held or could be, in the order that they'd leave unheld.
  listed = stops.filter(
    stop => actual.departure(stop) > now and (holds.has(stop) or not waiting[stop].is_empty())
  )
  expect decisions.map(decision => decision.stop)
    == listed.sorted_by(stop => reported.departure(stop))

  // Nobody's first missed train is one that the dispatcher wasn't asked about.
  for group in network.groups {
    Setback { from, to, cause, .. } =
      model.first_setback(network, actual, group, crowd) else continue
    if cause is :missed
        and network.call(to).station == network.junction
        and actual.departure(to) > now {
      expect decisions.any(
        decision => decision.stop == to
          and decision.holds.any(
            hold => hold.connections().any(connection => connection.feeder == from)
          )
      )
    }
  }

  decisions.sum(decision => decision.holds.size)
}

test "every figure agrees with running the whole day again in the model" {
  kind = each(Day.all)
  var compared = 0
  for seed in 0..200 { compared += compare_with_model(u32(seed), kind) }
  expect compared > 200
}
