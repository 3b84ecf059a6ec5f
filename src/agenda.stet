// Which trains the dispatcher is asked about.
import ./decision { Decision }
import ./network { Network, Place }
import ./outlook { Outlook }
import ./walks { Change, Waypoint }
import ./weighing

// Returns a decision for each train that's still to leave the junction, if it's being held,
// someone will miss it, or it could wait for someone who misses or loses another. They're in the
// order that they'd leave without holds, so that a choice doesn't shuffle the list under the
// dispatcher's hands.
pub fn decisions(network: Network, outlook: Outlook) -> List<Decision> {
  claim network.junction < network.stations.size
  claim every decision in result {
    outlook.is_basis_of(decision, network)
      and network.stations[network.junction].stops.has(decision.stop)
  }

  claim every decision in result { not outlook.forecast().cancels(decision.stop) }

  // **The dispatcher is asked about every train that someone will miss,** until it has left.
  claim every prospect in outlook.prospects {
    if prospect.outcome is :rerouted(setback, _, _) | :stranded(setback)
        and setback.cause is :missed
        and network.stations[network.junction].stops.has(setback.to)
        and not outlook.forecast().cancels(setback.to)
        and outlook.forecast().departs(setback.to) > outlook.forecast().now {
      any decision in result { decision.stop == setback.to }
    }
  }

  missed = Set.of(outlook.prospects.filter_map(prospect => prospect.outcome.missed_train()))
  prove every prospect in outlook.prospects {
    if prospect.outcome is :rerouted(setback, _, _) | :stranded(setback)
        and setback.cause is :missed {
      missed.has(setback.to)
    }
  }

  feeders = feeders_at_junction(network, outlook)
  var stops = network.stations[network.junction].stops.filter(stop => {
    not outlook.forecast().has_left(stop)
      and not outlook.forecast().is_cancelled(stop)
      and (missed.has(stop)
        or outlook.forecasts.is_held(stop)
        or feeders.any(
          ((from, waypoints)) => outlook.wait_for(
            network,
            outlook.forecast(),
            Change { from, to: stop },
            waypoints,
          ) is not none
        ))
  })

  stops.sort_by(stop => outlook.reported().departure(stop))
  var decisions: List<Decision?> = List.filled(stops.size, none)
  decisions.parallel_each((i, edit decision) => {
    invariant decisions.size == stops.size and every j in 0..i {
      decisions[j] is some(done) and done.stop == stops[j] and outlook.is_basis_of(done, network)
    }

    decision = weighing.weigh(network, outlook, stops[i])
  })

  var weighed = List<Decision>()
  for i, decision in take decisions {
    invariant weighed.size == i and every j in 0..i {
      weighed[j].stop == stops[j] and outlook.is_basis_of(weighed[j], network)
    }

    weighed.push(decision else panic("each one was weighed"))
  }

  // A train that could wait for someone is only listed if that turns out to help them.
  spec all_weighed = weighed
  weighed.retain(
    decision => missed.has(decision.stop)
      or outlook.forecasts.is_held(decision.stop)
      or not decision.holds.is_empty()
  )

  // Without these steps, the claim about missed trains takes a long search.
  prove every i, stop in stops {
    if missed.has(stop) { weighed.has(all_weighed[i]) }
  }

  prove every stop in stops {
    if missed.has(stop) {
      any decision in weighed { decision.stop == stop }
    }
  }

  weighed
}

// Where those who miss or lose a train at the junction are, with their waypoints there.
fn feeders_at_junction(network: Network, outlook: Outlook) -> Set<(Place, List<Waypoint>)> {
  var feeders = Set<(Place, List<Waypoint>)>()
  for group, prospect in outlook.prospects {
    from = prospect.outcome.setback()?.from else continue
    if network.call(from.stop).station != network.junction { continue }
    feeders.add((from, outlook.waypoints(group).filter(waypoint => waypoint.place == from)))
  }

  feeders
}
