// Everything that the dispatcher can decide, as a value that can be tried out first.
import json { Json }
import ./advice
import ./day { Day, Refusal }
import ./fleet { Routes }
import ./insertion { Offer, Slots }
import ./orders { Errand, RecountedCrates }
import ./timetable { Visit, breaks_promise }
import ./town { Distance }
import ./vans { Van }

pub type Decision =
  | assign(order: Int, van: Van, slots: Slots)
  | dispatch_morning
  | accept_all
  | take_back(order: Int)
  | move_stop(van: Van, from: Int, to: Int)
  | close(block: Int)
  | reopen(block: Int)
  | break_down(van: Van)
  | lock(order: Int, van: Van)
  | unlock(order: Int)
  | replan(routes: List<List<SavedStop>>)
  | recount(order: Int, crates: RecountedCrates)

// The days that are already saved have this case under its first name.
pub Decision is Json { dispatch_morning as "accept_safe" }

pub data SavedStop is Json { order: Int, errand: Errand }

pub fn accepting(offer: Offer) -> Decision {
  :assign(offer.parcel.order.id, offer.van, offer.slots)
}

// The routes themselves are saved, so they come back the same even if the search for them changes.
pub fn replanning(routes: Routes) -> Decision {
  :replan(routes.map(route => route.map(it => SavedStop { order: it.order.id, errand: it.errand })))
}

fn restored(day: Day, saved: [List<SavedStop>]) -> Routes? {
  var routes = fleet.empty_routes()
  if saved.size != routes.size { return none }
  for i, route in saved {
    for stop in route {
      parcel = try day.fleet.parcels.get(stop.order)
      routes[i].push(if stop.errand == :pickup { try parcel.pickup() } else { parcel.drop_off() })
    }
  }

  routes
}

pub fn apply(edit day: Day, decision: Decision) {
  claim if decision is :dispatch_morning | :accept_all { succeeds }
  claim if fails { identical(day, old day) }

  match decision {
    :assign(order, van, slots) => {
      parcel = day.fleet.parcels.get(order) else fail Refusal.out_of_date
      offer =
        insertion.offer_at(day.roads, day.run(van), parcel, slots) else fail Refusal.out_of_date
      day.accept(offer)
    }
    :dispatch_morning => advice.dispatch_morning(edit day)
    :accept_all => advice.accept_all(edit day)
    :take_back(order) => day.take_back(order)
    :move_stop(van, from, to) => day.move_stop(van, from, to)
    :close(block) => day.close(block)
    :reopen(block) => day.reopen(block)
    :break_down(van) => day.break_down(van)
    :lock(order, van) => day.lock(order, van)
    :unlock(order) => day.unlock(order)
    :replan(saved) => day.replan(restored(day, saved) else fail Refusal.out_of_date)
    :recount(order, crates) => day.recount(order, crates)
  }
}

// The day as the decision would leave it, or none if that would be refused.
pub fn try_out(day: Day, decision: Decision) -> Day? {
  var after = copy day
  apply(edit after, decision) catch _ { return none }
  after
}

// The stops in any van that were on time, and are now late.
pub fn newly_late(before: Day, after: Day) -> List<Visit> {
  claim every van: Van {
    every visit in after.visits(van) {
      if breaks_promise(before.visits(van), visit) { result.has(visit) }
    }
  }

  claim every visit in result {
    any van: Van {
      after.visits(van).has(visit) and breaks_promise(before.visits(van), visit)
    }
  }

  Van.all.flat_map(van => timetable.newly_late(before.visits(van), after.visits(van)))
}

pub fn added_distance(before: Day, after: Day) -> Distance {
  distance_ahead(after) - distance_ahead(before)
}

fn distance_ahead(day: Day) -> Distance {
  Van.all.sum(van => day.visits(van).sum(visit => visit.distance))
}
