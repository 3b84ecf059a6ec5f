// What to tell the passengers who will miss or lose a train.
import ./clock { Time }
import ./forecast { Forecast }
import ./journey { Outcome }
import ./lateness { Prospect }
import ./network { Group, Network }
import ./setbacks { Setback }

// For this many minutes after their train arrives, stranded passengers stay at the top of the list.
const urgent_minutes = 30

// Groups that have the same setback on the way to the same place share a notice.
pub data Notice { destination: Size, outcome: Outcome, passengers: Int }

pub spec fn stranded_on(notices: [Notice]) -> Int {
  notices.sum(notice => if notice.outcome is :stranded(_) { notice.passengers } else { 0 })
}

pub spec fn stranded_in(groups: [Group], prospects: [Prospect]) -> Int {
  range_list(0, min(groups.size, prospects.size))
    .sum(i => if prospects[i].outcome is :stranded(_) { groups[i].passengers } else { 0 })
}

pub fn stranded_count(notices: [Notice]) -> Int {
  claim result == stranded_on(notices)

  notices.sum(notice => if notice.outcome is :stranded(_) { notice.passengers } else { 0 })
}

// `prospects` has an entry for each of the network's groups.
pub fn gather(network: Network, prospects: [Prospect]) -> List<Notice> {
  require prospects.size == network.groups.size

  // **Everyone who misses or loses a train has a notice** that says what becomes of them.
  claim every i, prospect in prospects {
    prospect.outcome is :as_planned(_) or any notice in result {
      notice.outcome == prospect.outcome
        and notice.destination == network.destination(network.groups[i])
    }
  }

  // **Every stranded passenger is counted, once.**
  claim stranded_on(result) == stranded_in(network.groups, prospects)

  // So is everyone else who misses or loses a train, and nobody who doesn't.
  claim every notice in result { notice.outcome is not :as_planned(_) }
  claim result.sum(notice => notice.passengers)
    == range_list(0, prospects.size).sum(i => if prospects[i].outcome is :as_planned(_) {
      0
    } else {
      network.groups[i].passengers
    })

  var notices = List<Notice>()
  for i, Prospect { outcome, .. } in prospects {
    if outcome is :as_planned(_) { continue }
    group = network.groups[i]
    destination = network.destination(group)
    if notices.find_where(notice => notice.destination == destination and notice.outcome == outcome)
        is some(at) {
      notices[at].passengers += group.passengers
    } else {
      notices.push(Notice { destination, outcome, passengers: group.passengers })
    }
  }

  notices
}

// Puts the most pressing first.
pub fn in_order(take notices: List<Notice>, network: Network, forecast: Forecast) -> List<Notice> {
  claim every notice in old notices { result.has(notice) }
  claim every notice in result { (old notices).has(notice) }
  claim stranded_on(result) == stranded_on(old notices)

  notices.sort_by(notice => notice.rank(network, forecast))
  notices
}

fn Notice.rank(self, network: Network, forecast: Forecast) -> (Int, Time) {
  setback = @outcome.setback() else panic("a notice is about a setback")
  arrives = forecast.time_at(network, setback.from)
  if @outcome is not :stranded(_) { return (1, arrives) }
  (if forecast.now - arrives <= urgent_minutes { 0 } else { 2 }, arrives)
}

// Says who the notice is for and why, as in "12 for Kelby on IC 204 (Wexford 17:44) miss RB 31."
pub fn Notice.audience(self, network: Network, forecast: Forecast) -> Text {
  Setback { from, to, cause, .. } = @outcome.setback() else panic("a notice is about a setback")
  (station, time) = (network.station_name(from.stop), clock.show(forecast.time_at(network, from)))
  place = if from.is_origin {
    "starting at {station} ({time})"
  } else {
    "on {network.train_name(from.stop)} ({station} {time})"
  }

  who = "{@passengers.with_commas()} for {network.stations[@destination].name} {place}"
  train = network.train_name(to)
  match cause {
    :missed => "{who} {if @passengers == 1 { "misses" } else { "miss" }} {train}."
    :cancelled => "{who}: {train} is cancelled."
    :ends_short(end) => "{who}: {train} ends at {network.station_name(end)}."
    :late(minutes) => "{who}: {train} is {minutes} minutes late."
  }
}

// Says what they should do instead.
pub fn Notice.directions(self, network: Network, forecast: Forecast) -> Text {
  :rerouted(setback, route, arrives) = @outcome else return "There is no later service."
  steps = route.map(leg => {
    (train, end) = (network.train_name(leg.from), network.station_name(leg.to))
    if leg.from == setback.from.stop and not (setback.from.is_origin or setback.has_got_off) {
      return "stay on {train} to {end}"
    }

    departs = clock.show(forecast.departure(leg.from))
    "take {train} at {departs} from platform {forecast.platform_text(network, leg.from)} to {end}"
  })

  "Please {steps.join(", then ")}, arriving {clock.show(arrives)}."
}
