// When passengers can be on the platform of their next train. They walk there as soon as they
// arrive, and start again if that train is moved or lost.
import ./clock { Time }
import ./forecast { Forecast }
import ./network { Network, Place, Stop }
import ./routes { is_just_enough, is_last_news, walk_ends, walk_fits, walk_start, walk_time }

// Going from one train to another, at the same station.
pub data Change { from: Place, to: Stop }

// News that reached a group at `place`, when they were on `platform` for `train`, or on their way
// there. They get there first, and then start their walk again. If the news was of another train,
// which they had given up, it's `only_for` their walk back to that one.
pub data Restart { place: Place, train: Stop, platform: Size, time: Time, only_for: Stop? = none }

// Where a walk starts: they've been on `platform` for `train` from that `time`. Until they head for
// another train, those who have arrived can stay on board, wherever their own is moved.
pub data Start { train: Stop, platform: Size, time: Time, is_aboard: Bool }

// A group's restarts are oldest first. This takes the train to leave at `leaving`.
pub fn Change.start(
  self,
  network: Network,
  forecast: Forecast,
  restarts: [Restart],
  leaving: Time,
) -> Start {
  claim walk_start(network, forecast, @from, restarts, @to, leaving) is some(start)
    and (start.train, start.platform) == (result.train, result.platform)
    and (start.time, start.is_aboard) == (result.time, result.is_aboard)

  last = restarts.last() else return first_start(network, forecast, @from)
  earlier = restarts[..restarts.size - 1]
  if not @is_restarted_by(forecast, last, leaving) {
    return @start(network, forecast, earlier, leaving)
  }

  Restart { train, platform, time, .. } = last
  walk = Change { from: @from, to: train }
  start = walk.start(network, forecast, earlier, time)
  Start {
    train,
    platform,
    time: max(time, walk.reach(network, forecast, start, platform)),
    is_aboard: start.is_aboard and train == @from.stop,
  }
}

// Those starting out are on their own train's platform all along. Anyone else gets off at the one
// that their train has when it arrives.
fn first_start(network: Network, forecast: Forecast, place: Place) -> Start {
  train = place.stop
  if place.is_origin {
    return Start { train, platform: network.call(train).platform, time: 0, is_aboard: false }
  }

  time = forecast.arrival(train)
  Start { train, platform: forecast.platform_at(train, time), time, is_aboard: true }
}

fn Change.is_restarted_by(self, forecast: Forecast, restart: Restart, leaving: Time) -> Bool {
  if restart.place != @from { return false }
  if not @from.is_origin and restart.time <= forecast.arrival(@from.stop) { return false }
  if restart.only_for is some(train) { return train == @to and restart.time <= leaving }

  // A live board may know of news that's yet to come. Until then, they wait for their own train.
  restart.time <= leaving or (restart.train != @to and forecast.now <= leaving)
}

// When they reach this platform, for the train that they're changing to.
fn Change.reach(self, network: Network, forecast: Forecast, start: Start, platform: Size) -> Time {
  time = if @to == @from.stop {
    start.time
  } else {
    max(start.time, forecast.time_at(network, @from))
  }

  is_there = @to == start.train and (platform == start.platform or start.is_aboard)
  if is_there { time } else { time + network.walk(@from.stop, start.platform, platform) }
}

// When they reach the platform that the train has, if it leaves at that time.
fn Change.walk_end(
  self,
  network: Network,
  forecast: Forecast,
  restarts: [Restart],
  leaving: Time,
) -> Time {
  claim walk_ends(network, forecast, @from, restarts, @to, leaving) == result

  start = @start(network, forecast, restarts, leaving)
  @reach(network, forecast, start, forecast.platform_at(@to, leaving))
}

pub fn Change.is_made(self, network: Network, forecast: Forecast, restarts: [Restart]) -> Bool {
  // **The full walk has to fit.**
  claim result == walk_fits(network, forecast, @from, restarts, @to)

  // **Nobody is counted on a train that they couldn't walk to after the last news that they had.**
  spec departs = forecast.departs(@to)
  claim every i, news in restarts {
    if result and is_last_news(forecast, restarts, i, @from, @to, departs) {
      forecast.stands_at(@to, departs) is some(platform)
        and if news.train == @to and (news.platform == platform or @from == Place { stop: @to }) {
          news.time <= departs
        } else {
          walk_time(network, @from.stop, news.platform, platform) is some(walk)
            and news.time + walk <= departs
        }
    }
  }

  leaving = forecast.departure(@to)
  @walk_end(network, forecast, restarts, leaving) <= leaving
}

// When the train can leave with these passengers on it. That's its departure, if they make it.
pub fn Change.ready(self, network: Network, forecast: Forecast, restarts: [Restart]) -> Time {
  claim is_just_enough(network, forecast, @from, restarts, @to, result)

  // A live board may know of a move that comes while the train waits, and changes the walk.
  departure = forecast.departure(@to)
  var time = departure
  loop {
    invariant time >= departure

    end = @walk_end(network, forecast, restarts, time)
    if end <= time { break }
    time = end
  }

  while time > departure and @walk_end(network, forecast, restarts, time - 1) < time { time -= 1 }
  time
}

// Whether news has found them waiting for another train than the one that they arrived on.
pub fn has_got_off(forecast: Forecast, from: Place, restarts: [Restart]) -> Bool {
  not from.is_origin and restarts.any(restart => {
    restart.place == from
      and restart.train != from.stop
      and restart.only_for is none
      and restart.time > forecast.arrival(from.stop)
  })
}
