// Where a journey first goes wrong, and why.
import ./forecast { Forecast }
import ./journey { Change }
import ./network { Leg, Network, Place, Stop }
import ./routes { walk_fits }

// A train is missed if the walk doesn't fit. For any other cause, it's lost.
pub type Cause = missed | cancelled | ends_short(at: Stop)

// Passengers at `from` can't go on as they meant to, by the departure at `to`. Those are the same
// stop if they're starting out, or are on board where the train ends short.
pub data Setback { from: Place, to: Stop, cause: Cause }

// Where they are before this leg.
spec fn comes_from(legs: [Leg], i: Int, from: Place) -> Bool {
  0 <= i < legs.size
    and from.is_origin == (i == 0)
    and from.stop == if i == 0 { legs[0].from } else { legs[i - 1].to }
}

// Whether this leg's train leaves, and the full walk to it fits.
spec fn can_board(network: Network, forecast: Forecast, legs: [Leg], i: Int) -> Bool {
  0 <= i < legs.size
    and not forecast.cancels(legs[i].from)
    and (i == 0 or walk_fits(network, forecast, Place { stop: legs[i - 1].to }, legs[i].from))
}

// Whether they ride the whole of this leg.
pub spec fn is_clear(network: Network, forecast: Forecast, legs: [Leg], i: Int) -> Bool {
  can_board(network, forecast, legs, i) and forecast.runs_through(legs[i])
}

// Whether this is the first thing to go wrong on that leg.
spec fn Setback.is_on(self, network: Network, forecast: Forecast, legs: [Leg], i: Int) -> Bool {
  leg = legs.get(i) else return false
  is_boarding = comes_from(legs, i, @from) and @to == leg.from
  match @cause {
    :cancelled => is_boarding and forecast.cancels(@to)
    :missed =>
      is_boarding and not forecast.cancels(@to) and not can_board(network, forecast, legs, i)
    :ends_short(end) => can_board(network, forecast, legs, i)
      and forecast.is_first_cancelled(leg, end)
      and @from == Place { stop: end }
      and @to == end
  }
}

pub spec fn Setback.is_first(self, network: Network, forecast: Forecast, legs: [Leg]) -> Bool {
  any i in 0..legs.size {
    @is_on(network, forecast, legs, i) and every j in 0..i { is_clear(network, forecast, legs, j) }
  }
}

pub fn first(network: Network, forecast: Forecast, legs: [Leg]) -> Setback? {
  claim (result is none) == every i in 0..legs.size { is_clear(network, forecast, legs, i) }
  claim if result is some(setback) { setback.is_first(network, forecast, legs) }

  for i in 0..legs.size {
    if on_leg(network, forecast, legs, i) is some(setback) { return setback }
  }

  none
}

fn on_leg(network: Network, forecast: Forecast, legs: [Leg], i: Size) -> Setback? {
  claim (result is none) == is_clear(network, forecast, legs, i)
  claim if result is some(setback) { setback.is_on(network, forecast, legs, i) }

  (leg, to) = (legs[i], legs[i].from)
  from = if i == 0 { Place { stop: to, is_origin: true } } else { Place { stop: legs[i - 1].to } }
  if forecast.is_cancelled(to) { return Setback { from, to, cause: :cancelled } }
  if i > 0 and not Change { from, to }.is_made(network, forecast) {
    return Setback { from, to, cause: :missed }
  }

  end = try forecast.ends_at(leg)
  Setback { from: Place { stop: end }, to: end, cause: :ends_short(end) }
}
