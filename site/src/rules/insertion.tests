import ./badness
import ./fleet { Fleet }
import ./orders { Order }
import ./samples { at_front, drop_off, order, pickup }
import ./town

const open_roads = Roads()

// Bo's van holds four crates. It's on High Street, where each block takes two minutes.
fn bo_with(stops: [Stop], load: Int) -> Run {
  Run { van: :bo, start: Start { junction: town.junction_at((1, 2)), minute: 100 }, load, stops }
}

fn best(run: Run, order: Order, goal: Goal = :promises) -> Offer {
  cheapest(open_roads, run, Parcel { order, place: :shop }, goal) else panic("it should fit")
}

test "an order that's on the way adds no miles, and two stops' time" {
  offer = best(bo_with([drop_off(order(0, to: (6, 2)))], 1), order(1))
  expect offer.slots == at_front and offer.is_safe_for_route()
  expect offer.cost == Cost { late_stops: 0, minutes_late: 0, distance: 0, delivered: 109 }
  expect (offer.before[0].at, offer.after[2].at) == (110, 116)
}

test "it drives further to keep a promise, and the shorter way names the one that it breaks" {
  urgent = drop_off(order(0, to: (6, 2), due: 115))
  careful = best(bo_with([urgent], 1), order(1))
  expect careful.slots == Slots { pickup: 0, drop_off: 1 }
  expect careful.is_safe_for_route() and careful.cost.distance > 0
  short = best(bo_with([urgent], 1), order(1), goal: :miles)
  expect short.newly_late.map(visit => (visit.stop, visit.minutes_late())) == [(urgent, 1)]
  expect not short.is_safe_for_route()
}

test "an offer isn't safe if its own order would be late" {
  offer = best(bo_with([], 0), order(0, due: 108))
  expect offer.newly_late.is_empty() and not offer.is_safe_for_route()
}

test "an offer is safe beside a late stop only if it doesn't delay that" {
  run = bo_with([drop_off(order(0, to: (6, 2), due: 105))], 1)
  parcel = Parcel { order: order(1), place: :shop }
  (slot, is_safe) = each((0, false), (1, true))
  offer = offer_at(open_roads, run, parcel, Slots { pickup: slot, drop_off: 1 })
  expect offer?.is_safe_for_route() == is_safe
}

test "a full van makes room first, and a small one can't take a large order at all" {
  run = bo_with([drop_off(order(0, to: (6, 2), crates: 4))], 4)
  expect best(run, order(1)).slots == Slots { pickup: 1, drop_off: 1 }
  large = Parcel { order: order(1, crates: 5), place: :shop }
  expect cheapest(open_roads, run, large, :promises) is none
}

data Sketch { from: u8, to: u8, crates: u8, opens: u8 }

fn Sketch.order(self, id: Int) -> Order {
  (from, to) = (Int(@from) * 7 % town.junctions.size, Int(@to) * 13 % town.junctions.size)
  opens = 100 + Int(@opens)
  Order { id, from, to, crates: 1 + Int(@crates) % 4, placed: 0, opens, due: opens + 30 }
}

test "no insertion that the fleet allows is cheaper" (sketches: [Sketch; 5], goal: Goal) {
  var fleet = Fleet()
  for id, sketch in sketches {
    new = sketch.order(id)
    fleet.receive(new)
    run = bo_with(fleet.stops(:bo), 0)
    offer = best(run, new, goal: goal)
    for last in 0..=run.stops.size {
      for first in 0..=last {
        route = run.stops[..first]
          + [pickup(new)]
          + run.stops[first..last]
          + [drop_off(new)]
          + run.stops[last..]
        fleet.reroute(:bo, route) catch :overloaded { continue }
        expect badness.of_visits(offer.after, goal)
          <= badness.of_visits(forecast(open_roads, run.start, route), goal)
      }
    }

    fleet.reroute(:bo, offer.after.map(visit => visit.stop))
  }
}

test "the pricer's cost is the whole timetable's, in any slots" (
  sketches: [Sketch; 5],
  new: Sketch,
) {
  stops = List.filled_by(5, id => sketches[id].order(id)).flat_map(it => [pickup(it), drop_off(it)])
  (run, added) = (bo_with(stops, 0), new.order(5))
  pricer = Pricer(run.start, forecast(open_roads, run.start, stops), pickup(added), drop_off(added))
  for last in 0..=stops.size {
    for first in 0..=last {
      slots = Slots { pickup: first, drop_off: last }
      expect pricer.cost(open_roads, slots)
        == offer_at(open_roads, run, Parcel { order: added, place: :shop }, slots)?.cost
    }
  }
}
