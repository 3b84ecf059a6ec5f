// Everything that the board knows, kept up to date as reports come in, choices are made and time
// passes. There are no ports here.
import ./agenda
import ./choices { Record }
import ./clock { Time }
import ./decision { Connection, Decision, Plan }
import ./delays {
  Entry, Feed, hold_stands, is_reported_gone, name_real_platforms, reported_platform,
}
import ./detours { Detours, has_same_ends }
import ./forecast { Forecast }
import ./network { Network, Stop, lists_own_stops }
import ./notices { Notice }
import ./outlook { Outlook }
import ./routes { is_route }

// A rehearsal replays the delays file, so each report waits for its time. On a live board it counts
// at once, in case its sender's clock is fast.
pub type Mode = live | rehearsal

pub type Board {
  pub readonly network: Network,
  pub readonly mode: Mode,
  pub readonly feed: Feed,
  pub readonly record: Record,
  pub readonly now: Time,
  // The rest follows from those, by `Board.of`.
  pub readonly outlook: Outlook,
  pub readonly decisions: List<Decision>,
  pub readonly notices: List<Notice>,
}
  claim @network.is_sound() and @record.is_for(@network)
  claim name_real_platforms(@network, @feed.entries)

  // It's never behind the reports that it has read.
  claim @outlook.reported() == as_reported(@network, @mode, @feed, @now)
  claim @outlook.forecast().now == @now

  // **No train is expected to leave before its timetable, or before the reports say that it can.**
  claim every stop: Stop {
    if @network.listed(stop) is some(call) {
      call.planned.departs <= @outlook.reported().departs(stop) <= @outlook.forecast().departs(stop)
    }
  }

  // A hold cancels nothing, and restores nothing.
  claim every stop: Stop {
    @outlook.forecast().cancels(stop) == @outlook.reported().cancels(stop)
  }

  // **In each minute, a train is at the platform last reported for it by then at that station, or
  // else the timetable's.**
  claim every stop: Stop {
    if @network.listed(stop) is some(call) {
      every time: Int {
        @outlook.forecast().stands_at(stop, time)
          == (reported_platform(counted(@mode, @feed, @now), stop, time) else call.platform)
      }
    }
  }

  // Nobody is sent to a platform that the station doesn't have.
  claim @outlook.forecast().is_for(@network)

  // **Holds don't count as lateness.**
  claim every stop: Stop {
    if @network.listed(stop) is some(call) {
      @outlook.forecast().late_by(stop) == @outlook.reported().departs(stop) - call.planned.departs
    }
  }

  // **No countdown runs past the train's limit,** unless the train is that late by itself.
  claim every stop: Stop {
    if @network.listed(stop) is some(call) and call.station == @network.junction {
      @outlook.forecast().departs(stop)
        <= max(@outlook.reported().departs(stop), call.planned.departs + call.hold_limit)
    }
  }

  // **The countdown is to what the dispatcher last chose,** unless the train is reported gone or
  // cancelled.
  claim every i, choice in @record.choices {
    if every later in @record.choices[i + 1..] { later.stop != choice.stop } {
      (reported, leaves) =
        (@outlook.reported().departs(choice.stop), @outlook.forecast().departs(choice.stop))
      match choice.plan {
        :hold(until) => leaves == max(reported, until)
          or is_reported_gone(@network, counted(@mode, @feed, @now), choice.stop, @now)
          or @outlook.reported().cancels(choice.stop)
        :go => leaves <= max(reported, choice.made_at)
      }
    }
  }

  // **A train that's reported gone, or is cancelled here, runs as reported,** all down the line,
  // whatever was chosen.
  claim every junction: Stop {
    if (is_reported_gone(@network, counted(@mode, @feed, @now), junction, @now)
          or @outlook.reported().cancels(junction))
        and @network.listed(junction)?.station == @network.junction {
      every stop: Stop {
        if stop.train == junction.train {
          @outlook.forecast().arrives(stop) == @outlook.reported().arrives(stop)
            and @outlook.forecast().departs(stop) == @outlook.reported().departs(stop)
        }
      }
    }
  }

  // A train that the dispatcher has never held runs as reported.
  claim every stop: Stop {
    @outlook.forecast().departs(stop) == @outlook.reported().departs(stop)
      or any choice in @record.choices {
        choice.stop.train == stop.train and choice.plan is :hold(_)
      }
  }

  // **Advice is held to the timetable's limit for that train,** and is never for a time gone by.
  claim every decision in @decisions {
    @outlook.is_basis_of(decision, @network)
      and @network.listed(decision.stop)?.station == @network.junction
  }

  // **A train that's cancelled here is off the list.**
  claim every decision in @decisions { not @outlook.reported().cancels(decision.stop) }

  // **The dispatcher is asked about every train that someone will miss here,** until it has left.
  claim every prospect in @outlook.prospects {
    if prospect.outcome is :rerouted(setback, _, _) | :stranded(setback)
        and setback.cause is :missed
        and @network.listed(setback.to)?.station == @network.junction
        and @outlook.forecast().departs(setback.to) > @now {
      any decision in @decisions { decision.stop == setback.to }
    }
  }

  // **Each group's journey is right for the times that are shown.**
  claim @outlook.prospects.size == @network.groups.size
    and every i, prospect in @outlook.prospects {
      group = @outlook.detours.journey(@network, @outlook.forecast(), i)
      history = @outlook.detours.history(i)
      prospect.outcome.is_right(@network, @outlook.forecast(), group, history, prospect.spared_legs)
        and prospect.outcome.is_best(@network, @outlook.forecast(), group, history)
    }

  // A detour never changes where a group is going.
  claim every i, plan in @network.groups {
    has_same_ends(@network, @outlook.detours.journey(@network, @outlook.forecast(), i), plan)
  }

  // **Nobody is sent to a train that has already left, or on a cancelled part of a run.**
  claim every prospect in @outlook.prospects {
    if prospect.outcome is :rerouted(_, route, _) {
      every leg in route {
        @outlook.forecast().departs(leg.from) > @now and @outlook.forecast().runs_through(leg)
      }
    }
  }

  // **Nobody is counted as riding a cancelled part of a run.**
  claim every i, prospect in @outlook.prospects {
    if prospect.outcome is :as_planned(_) {
      every leg in @outlook.detours.journey(@network, @outlook.forecast(), i).legs {
        @outlook.forecast().runs_through(leg)
      }
    }
  }

  // **Everyone who misses or loses a train is on the list,** until they've left by another.
  claim @outlook.prospects.size == @network.groups.size
    and every i, prospect in @outlook.prospects {
      prospect.outcome is :as_planned(_) or any notice in @notices {
        notice.outcome == prospect.outcome
          and @network.listed(@network.groups[i].last_stop())?.station == notice.destination
      }
    }

  // **The list has every stranded passenger, once.**
  claim notices.stranded_on(@notices) == notices.stranded_in(@network.groups, @outlook.prospects)

pub type Status = undecided | settled(Plan) | needs_review(Plan)

pub fn Board.new(take network: Network, mode: Mode, take record: Record, now: Time) -> Board {
  proved require network.is_sound() and record.is_for(network)

  Board.of(network, mode, Feed.new(), record, now)
}

pub fn Board.set_time(edit self, now: Time) {
  claim @now == now and @record == old @record

  if now == @now { return }
  self = Board.of(@network, @mode, @feed, @record, now)
}

// Takes the whole contents of the delays file.
pub fn Board.set_delays(edit self, take contents: List<u8>) {
  claim @record == old @record and @now == old @now

  if @feed.is_current(contents) { return }
  var feed = @feed
  feed.update(@network, contents)
  self = Board.of(@network, @mode, feed, @record, @now)
}

pub fn Board.set_record(edit self, take record: Record) {
  proved require record.is_for(@network)
  claim @record == old record and @now == old @now

  self = Board.of(@network, @mode, @feed, record, @now)
}

fn Board.of(
  take network: Network,
  mode: Mode,
  take feed: Feed,
  take record: Record,
  now: Time,
) -> Board {
  proved require network.is_sound() and record.is_for(network)
  proved require name_real_platforms(network, feed.entries)

  detours = Detours.replay(network, counted(mode, feed, now), record, now)
  reported = as_reported(network, mode, feed, now)
  var holds = record.holds()
  holds.retain((stop, _) => hold_stands(network, reported, counted(mode, feed, now), stop))

  // Without this step, the claim about trains that are gone or cancelled takes a long search.
  prove every stop, _ in holds {
    network.listed(stop)?.station == network.junction
      and not reported.cancels(stop)
      and not is_reported_gone(network, counted(mode, feed, now), stop, now)
  }

  outlook = Outlook.new(network, reported, holds, detours)

  // The search for this reaches its limit if it's left until the end.
  prove every i, plan in network.groups {
    has_same_ends(network, outlook.detours.journey(network, outlook.forecast(), i), plan)
  }

  // The claim about the countdown needs this step to stay within the search's limit.
  prove every choice in record.choices {
    outlook.forecast().departs(choice.stop)
      == max(outlook.reported().departs(choice.stop), holds.get(choice.stop) else 0)
  }

  // So does the claim that nobody is sent to a train that has left.
  prove every i, prospect in outlook.prospects {
    if prospect.outcome is :rerouted(setback, route, _) {
      is_route(
        network,
        outlook.forecast(),
        setback.from,
        outlook.detours.history(i).waypoints,
        route,
      )
    }
  }

  decisions = agenda.decisions(network, outlook)

  // Without this step, the claims about decisions take a long search.
  proof lists_own_stops(network, network.junction)

  listed = notices.in_order(notices.gather(network, outlook.prospects), network, outlook.forecast())
  Board { network, mode, feed, record, now, outlook, decisions, notices: listed }
}

// The reports that the board goes by.
fn counted(mode: Mode, feed: Feed, now: Time) -> [Entry] {
  if mode is :live { feed.entries } else { feed.as_of(now) }
}

fn as_reported(network: Network, mode: Mode, feed: Feed, now: Time) -> Forecast {
  claim if network.is_sound() and name_real_platforms(network, feed.entries) {
    result.is_for(network)
  }

  claim result.now == now and every run in result.runs { run.is_unheld() }
  claim every stop: Stop {
    if network.listed(stop) is some(call) {
      every time: Int {
        result.stands_at(stop, time)
          == (reported_platform(counted(mode, feed, now), stop, time) else call.platform)
      }
    }
  }

  var reported = Forecast { ..Forecast.on_time(network), now }
  entries = counted(mode, feed, now)
  for done, entry in entries {
    invariant every stop: Stop {
      if network.listed(stop) is some(call) {
        every time: Int {
          reported.stands_at(stop, time)
            == (reported_platform(entries[..done], stop, time) else call.platform)
        }
      }
    }

    reported.apply(entry.report, entry.reported_at)
  }

  reported
}

pub fn Board.status(self, decision: Decision) -> Status {
  choice = @record.latest(decision.stop) else return :undecided
  if choice.is_overtaken(decision) { :needs_review(choice.plan) } else { :settled(choice.plan) }
}

// Whether the notice depends on a choice that the dispatcher still has to make.
pub fn Board.is_provisional(self, notice: Notice) -> Bool {
  @decisions.any(decision => {
    leaves = @outlook.forecast().departure(decision.stop)
    decision.holds.any(hold => {
      hold.until > leaves
        and decision.window.allows(hold.until)
        and hold.connections().any(connection => @shares_a_group(connection, notice))
        and @status(decision) is not :settled(_)
    })
  })
}

// Whether the notice is the one that any of this connection's groups is given.
fn Board.shares_a_group(self, connection: Connection, notice: Notice) -> Bool {
  connection.groups.any(group => {
    @outlook.prospects[group].outcome == notice.outcome
      and @network.destination(@network.groups[group]) == notice.destination
  })
}

// Whether it's past midnight, and every train has left the junction.
pub fn Board.is_day_over(self) -> Bool {
  @now >= 24 * 60
    and @network.stations[@network.junction].stops.all(
      stop => @outlook.forecast().departure(stop) < @now
    )
}
