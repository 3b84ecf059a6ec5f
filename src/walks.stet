// When passengers can be on the platform of their next train. They walk there as soon as they
// arrive, and start again if that train is moved or lost.
import ./clock { Time }
import ./forecast { Forecast }
import ./network { Network, Place, Stop }
import ./routes { is_just_enough, is_last_news, walk_ends, walk_fits, walk_start, walk_time }

// Going from one train to another, at the same station.
pub data Change { from: Place, to: Stop }

// A point that a group's walk at `place` goes by. They're on `platform` for `train`, or get there
// first, and set off again from it no sooner than `time`.
pub data Waypoint { place: Place, train: Stop, platform: Size, time: Time, reason: Reason }

pub type Reason =
  // The train that they were waiting for was moved or lost, or the one that they're on ends here.
  | upset
  // Their train was moved after it had left, which only matters if it turns out not to have.
  | moved_after_leaving
  // A train that they had given up was moved. They could take it after all, but have to walk to it.
  | given_up_train_moved(Stop)
  // There's no news, and they're still waiting for a very late train.
  | still_waiting

// The one train whose walk goes by it. It's none if their walks to all trains do.
pub fn Waypoint.only_for(self) -> Stop? {
  match @reason {
    :upset | :still_waiting => none
    :moved_after_leaving => @train
    :given_up_train_moved(train) => train
  }
}

// Where a walk starts: they've been on `platform` for `train` from that `time`. Until they head for
// another train, those who have arrived can stay on board, wherever their own is moved.
pub data Start { train: Stop, platform: Size, time: Time, is_aboard: Bool }

// A group's waypoints are oldest first. This takes the train to leave at `leaving`.
pub fn Change.start(
  self,
  network: Network,
  forecast: Forecast,
  waypoints: [Waypoint],
  leaving: Time,
) -> Start {
  claim walk_start(network, forecast, @from, waypoints, @to, leaving) is some(start)
    and (start.train, start.platform) == (result.train, result.platform)
    and (start.time, start.is_aboard) == (result.time, result.is_aboard)

  last = waypoints.last() else return first_start(network, forecast, @from)
  earlier = waypoints[..waypoints.size - 1]
  if not @goes_by(forecast, last, leaving) { return @start(network, forecast, earlier, leaving) }

  Waypoint { train, platform, time, .. } = last
  walk = Change { from: @from, to: train }
  start = walk.start(network, forecast, earlier, time)
  Start {
    train,
    platform,
    time: max(time, walk.reach(network, forecast, start, platform)),
    is_aboard: start.is_aboard and train == @from.stop,
  }
}

// Those starting out are on their own train's platform all along. Anyone else gets off at the one
// that their train has when it arrives.
fn first_start(network: Network, forecast: Forecast, place: Place) -> Start {
  train = place.stop
  if place.is_origin {
    return Start { train, platform: network.call(train).platform, time: 0, is_aboard: false }
  }

  time = forecast.arrival(train)
  Start { train, platform: forecast.platform_at(train, time), time, is_aboard: true }
}

// Whether the walk goes by this waypoint, if the train leaves at that time.
fn Change.goes_by(self, forecast: Forecast, waypoint: Waypoint, leaving: Time) -> Bool {
  if waypoint.place != @from { return false }
  if not @from.is_origin and waypoint.time <= forecast.arrival(@from.stop) { return false }
  if waypoint.only_for() is some(train) { return train == @to and waypoint.time <= leaving }

  // A live board may know of news that's yet to come. Until then, they wait for their own train.
  waypoint.time <= leaving or (waypoint.train != @to and forecast.now <= leaving)
}

// When they reach this platform, for the train that they're changing to.
fn Change.reach(self, network: Network, forecast: Forecast, start: Start, platform: Size) -> Time {
  time = if @to == @from.stop {
    start.time
  } else {
    max(start.time, forecast.time_at(network, @from))
  }

  is_there = @to == start.train and (platform == start.platform or start.is_aboard)
  if is_there { time } else { time + network.walk(@from.stop, start.platform, platform) }
}

// When they reach the platform that the train has, if it leaves at that time.
fn Change.walk_end(
  self,
  network: Network,
  forecast: Forecast,
  waypoints: [Waypoint],
  leaving: Time,
) -> Time {
  claim walk_ends(network, forecast, @from, waypoints, @to, leaving) == result

  start = @start(network, forecast, waypoints, leaving)
  @reach(network, forecast, start, forecast.platform_at(@to, leaving))
}

pub fn Change.is_made(self, network: Network, forecast: Forecast, waypoints: [Waypoint]) -> Bool {
  // **The full walk has to fit.**
  claim result == walk_fits(network, forecast, @from, waypoints, @to)

  // **Nobody is counted on a train that they couldn't walk to after the last news that they had.**
  spec departs = forecast.departs(@to)
  claim every i, news in waypoints {
    if result and is_last_news(forecast, waypoints, i, @from, @to, departs) {
      forecast.stands_at(@to, departs) is some(platform)
        and if news.train == @to and (news.platform == platform or @from == Place { stop: @to }) {
          news.time <= departs
        } else {
          walk_time(network, @from.stop, news.platform, platform) is some(walk)
            and news.time + walk <= departs
        }
    }
  }

  leaving = forecast.departure(@to)
  @walk_end(network, forecast, waypoints, leaving) <= leaving
}

// When the train can leave with these passengers on it. That's its departure, if they make it.
pub fn Change.ready(self, network: Network, forecast: Forecast, waypoints: [Waypoint]) -> Time {
  claim is_just_enough(network, forecast, @from, waypoints, @to, result)

  // A live board may know of a move that comes while the train waits, and changes the walk.
  departure = forecast.departure(@to)
  var time = departure
  loop {
    invariant time >= departure

    end = @walk_end(network, forecast, waypoints, time)
    if end <= time { break }
    time = end
  }

  while time > departure and @walk_end(network, forecast, waypoints, time - 1) < time { time -= 1 }
  time
}

// Whether news has found them waiting for another train than the one that they arrived on.
pub fn has_got_off(forecast: Forecast, from: Place, waypoints: [Waypoint]) -> Bool {
  not from.is_origin and waypoints.any(waypoint => {
    waypoint.place == from
      and waypoint.train != from.stop
      and waypoint.only_for() is none
      and waypoint.time > forecast.arrival(from.stop)
  })
}
