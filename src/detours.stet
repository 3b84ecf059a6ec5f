// Where the passengers who missed or lost a train have gone since. They're taken to do as the board
// said at the time, so a later report can't put them on a train that they let go by, or take them
// off one.
import ./choices { Record }
import ./clock { Time }
import ./delays { Entry }
import ./forecast { Forecast, Forecasts }
import ./journey { Outcome }
import ./lateness { Prospect }
import ./network { Group, Leg, Network, Place, Stop }
import ./setbacks { History, LetGo, Setback }
import ./timeline { Timeline }
import ./waiting { News }
import ./walks { Change, Waypoint }

// Directions that a group was given. They begin with `change`, whose two stops are the same if it's
// to take their own train. `journey` is their whole trip, if they follow them. `since` is when they
// were first told to make that change.
data Detour { change: Change, journey: Group, since: Time }

// What one group has been told, oldest first. Only the last detour may be yet to begin.
data Told { detours: List<Detour> = [], let_go: List<LetGo> = [], waypoints: List<Waypoint> = [] }

const untold = Told {}

// By the group's position in the network.
pub type Detours { by_group: Map<Size, Told> }

// Whether the two journeys set off from one station, and end at one station.
pub spec fn has_same_ends(network: Network, a: Group, b: Group) -> Bool {
  network.listed(a.legs[0].from)?.station == network.listed(b.legs[0].from)?.station
    and network.listed(a.last_stop())?.station == network.listed(b.last_stop())?.station
}

spec fn all_lead_home(network: Network, group: Group, detours: [Detour]) -> Bool {
  every detour in detours { has_same_ends(network, detour.journey, group) }
}

pub spec fn Detours.is_for(self, network: Network) -> Bool {
  every i, told in @by_group {
    network.groups.get(i) is some(group) and all_lead_home(network, group, told.detours)
  }
}

pub fn Detours.new() -> Detours { Detours { by_group: Map() } }

// Goes through the day up to this minute, with each report and choice made at its own time. That
// takes only the files, so a board that's restarted knows as much as one that never stopped. Any
// reports that are dated later are taken in turn within this minute.
pub fn Detours.replay(network: Network, entries: [Entry], record: Record, now: Time) -> Detours {
  claim result.is_for(network)

  var timeline = Timeline.new(network, entries, record, now)
  var given = List.filled(network.groups.size, untold)
  for minute in 0..max(now, entries.last()?.reported_at else 0) + 1 {
    invariant given.size == network.groups.size
      and every i, told in given { all_lead_home(network, network.groups[i], told.detours) }

    timeline.advance(minute)
    announce(network, timeline, minute, edit given)
    if minute < now {
      given.parallel_each(
        (i, edit told) => told.end_minute(network, timeline.after, network.groups[i])
      )
    }
  }

  var by_group = Map<Size, Told>()
  for group, told in take given {
    if told != untold { by_group[group] = told }
  }

  Detours { by_group }
}

// Passes this minute's news to the groups that it could concern.
fn announce(network: Network, timeline: Timeline, minute: Time, edit given: List<Told>) {
  claim given.size == (old given).size
    and every i, told in given { told.detours == (old given)[i].detours }

  if timeline.changed.is_empty() { return }
  news = News { time: minute, before: timeline.before.with_holds, after: timeline.after.with_holds }
  var is_upset = List.filled(network.trains.size, false)
  for train in timeline.changed { is_upset[train] = news.may_upset(train) }
  if not is_upset.has(true) { return }
  given.parallel_each((i, edit told) => {
    plan = network.groups[i]
    if told.has_leg(plan, leg => is_upset[leg.from.train] and news.concerns(:ride(leg)))
        or told.has_waited_for(stop => is_upset[stop.train] and news.concerns(:departure(stop))) {
      current = told.journey(network, news.before, plan)
      outcome = Prospect.of(network, timeline.before, news.before, current, told.history()).outcome
      news.tell(network, plan.legs, current.legs, outcome, edit told.waypoints)
    }
  })
}

// Notes what they're told or wait for in this minute, once all its news is in.
fn Told.end_minute(edit self, network: Network, forecasts: Forecasts, plan: Group) {
  claim if all_lead_home(network, plan, old @detours) { all_lead_home(network, plan, @detours) }

  forecast = forecasts.with_holds
  if not @is_too_soon(network, forecast, plan) {
    @direct(network, forecasts, plan)
  } else if @waypoints.last()?.time == some(forecast.now) {
    // They can't act on directions yet, but may have followed a very late train that was moved.
    prospect = Prospect.of(network, forecasts, forecast, plan, @history())
    late = @spared_setback(network, forecast, plan, prospect) else return
    waiting.keep_waiting(forecast, late, edit @waypoints)
  }
}

// Gives them this minute's directions, in place of any that they haven't acted on.
fn Told.direct(edit self, network: Network, forecasts: Forecasts, plan: Group) {
  claim if all_lead_home(network, plan, old @detours) { all_lead_home(network, plan, @detours) }

  forecast = forecasts.with_holds
  unused = @detours.split_off(@begun_count(network, forecast))
  current = @detours.last()?.journey else plan
  prospect = Prospect.of(network, forecasts, forecast, current, @history())
  if @spared_setback(network, forecast, current, prospect) is some(late) {
    waiting.keep_waiting(forecast, late, edit @waypoints)
  }

  note_let_go(forecast, current, prospect.outcome, edit @let_go)
  :rerouted(setback, route, _) = prospect.outcome else return
  var next = Detour.new(current, setback.from, route, forecast.now)
  if unused.first_where(detour => detour.change == next.change) is some(same) {
    next.since = same.since
  }

  @detours.push(next)
}

// Returns what they'd lose, if they weren't keeping to a very late train.
fn Told.spared_setback(
  self,
  network: Network,
  forecast: Forecast,
  group: Group,
  prospect: Prospect,
) -> Setback? {
  if not prospect.is_riding_on() { return none }
  setbacks.first(network, forecast, group.legs, @history())
}

// Notes that the group is to let a train go in this minute, if it has lost one that its route
// doesn't use.
fn note_let_go(forecast: Forecast, group: Group, outcome: Outcome, edit let_go: List<LetGo>) {
  Setback { to: stop, cause: reason, .. } = outcome.setback() else return
  if outcome is :rerouted(_, route, _) and route.any(leg => leg.from == stop) { return }

  // If it turns out that they didn't miss it, they may still have lost it.
  cause = if reason is :missed {
    leg = group.legs.first_where(leg => leg.from == stop) else panic("they were to board there")
    setbacks.drawback(forecast, leg) else return
  } else {
    reason
  }

  if edit let_go.last() is some(last)
      and (last.stop, last.cause, last.until) == (stop, cause, forecast.now) {
    last.until += 1
  } else {
    let_go.push(LetGo { stop, cause, since: forecast.now, until: forecast.now + 1 })
  }
}

// No train is early, so those who have had no directions can't act on any until their first train
// is due out, and until it's due in, only on losing it.
fn Told.is_too_soon(self, network: Network, forecast: Forecast, plan: Group) -> Bool {
  if not @detours.is_empty() { return false }
  network.call(plan.legs[0].from).planned.departs > forecast.now + 1
    or (network.call(plan.legs[0].to).planned.arrives > forecast.now + 1
      and setbacks.first(network, forecast, plan.legs[..1], @history()) is none)
}

fn Detour.new(group: Group, from: Place, route: [Leg], since: Time) -> Detour {
  claim result.journey.legs[0].from
    == if from.is_origin { route[0].from } else { group.legs[0].from }
  claim route.last()?.to == result.journey.last_stop()

  change = Change { from, to: route[0].from }
  if from.is_origin {
    return Detour { change, journey: Group { ..group, legs: copy route }, since }
  }

  last = group.legs.find_where(
    leg => leg.from.train == from.stop.train and leg.from.call < from.stop.call <= leg.to.call
  ) else panic("they're on that train")
  legs = if route[0].from == from.stop {
    group.legs[..last] + [Leg { ..group.legs[last], to: route[0].to }] + route[1..]
  } else {
    group.legs[..last] + [Leg { ..group.legs[last], to: from.stop }] + route
  }

  Detour { change, journey: Group { ..group, legs }, since }
}

// Whether its first train has left, with them on it. It may turn out to have gone before they were
// told to take it, or not to have run.
fn Detour.has_begun(self, network: Network, forecast: Forecast, waypoints: [Waypoint]) -> Bool {
  @since < forecast.departure(@change.to)
    and forecast.has_left(@change.to)
    and not forecast.is_cancelled(@change.to)
    and @change.is_made(network, forecast, waypoints)
}

// Each detour sets off from the one before, so it only counts if that one does. This is inline
// because the replay calls it for every group in every minute.
inline fn Told.begun_count(self, network: Network, forecast: Forecast) -> Size {
  claim result <= @detours.size

  @detours.find_where(detour => not detour.has_begun(network, forecast, @waypoints))
    else @detours.size
}

fn Told.journey(self, network: Network, forecast: Forecast, plan: Group) -> Group {
  @detours[..@begun_count(network, forecast)].last()?.journey else plan
}

fn Told.history(self) -> History { History { let_go: @let_go, waypoints: @waypoints } }

// Tries each leg of their plan, and of the directions that they've been given.
fn Told.has_leg(self, plan: Group, is_wanted: fn(Leg) -> Bool) -> Bool {
  plan.legs.any(is_wanted) or @detours.any(detour => detour.journey.legs.any(is_wanted))
}

// Tries each train that they've waited for outside their plan, which may be the one that they're
// on.
fn Told.has_waited_for(self, is_wanted: fn(Stop) -> Bool) -> Bool {
  @detours.any(detour => is_wanted(detour.change.to))
    or @waypoints.any(waypoint => is_wanted(waypoint.train))
}

// The trip that a group is on: their plan, until they leave by another route.
pub fn Detours.journey(self, network: Network, forecast: Forecast, group: Size) -> Group {
  claim if @is_for(network) and network.groups.get(group) is some(plan) {
    has_same_ends(network, result, plan)
  }

  told = @by_group.get(group) else return network.groups[group]
  told.journey(network, forecast, network.groups[group])
}

pub fn Detours.history(self, group: Size) -> History {
  told = @by_group.get(group) else return History {}
  told.history()
}

// Whether the train is in a group's plan, or in directions that they've been given.
pub fn Detours.may_ride(self, network: Network, group: Size, train: Size) -> Bool {
  (@by_group.get(group) else untold).has_leg(network.groups[group], leg => leg.from.train == train)
}
