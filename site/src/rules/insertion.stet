// Finds where a waiting parcel fits into a route that's under way, and what that would cost.
import json { Json }
import ./orders { Minute, Parcel, Stop }
import ./pricing { Pricer }
import ./roads { Roads }
import ./timetable { Start, Visit, breaks_promise, forecast, is_later_still, is_timed }
import ./town { Distance }
import ./vans { Van }

// What a van has left to do, and how many crates it has aboard.
pub data Run { van: Van, start: Start, load: Int, stops: List<Stop> }

// How many of the route's present stops come before each of the two new ones.
pub data Slots is Json { pickup: Int, drop_off: Int }

// With `promises`, the cheapest insertion has the fewest late stops, then the fewest minutes late,
// and then the fewest miles. With `miles`, the miles come first.
pub type Goal = promises | miles

// What an insertion adds to its route. `late_stops` includes the new drop-off.
pub data Cost { late_stops: Int, minutes_late: Int, distance: Distance, delivered: Minute }

pub fn Cost.rank(self, goal: Goal) -> (Int, Int, Int, Int) {
  match goal {
    :promises => (@late_stops, @minutes_late, @distance, @delivered)
    :miles => (@distance, @late_stops, @minutes_late, @delivered)
  }
}

// One way for a van to take an order, with its timetable before and after.
pub type Offer {
  pub readonly van: Van,
  pub readonly parcel: Parcel,
  pub readonly slots: Slots,
  pub readonly before: List<Visit>,
  pub readonly after: List<Visit>,
  pub readonly newly_late: List<Visit>,
  pub readonly cost: Cost,
}
  // It names every stop that it turns from on time to late, and no others.
  claim every visit in @after { @newly_late.has(visit) == breaks_promise(@before, visit) }
  claim every visit in @newly_late { @after.has(visit) }
  // It can't avoid naming a stop by leaving it out of the route.
  claim @after.size == @before.size + 2
  claim every i, visit in @before { @after[moved(i, @slots)].stop == visit.stop }
  // The two new stops are its own parcel's pickup, and then that parcel's drop-off.
  claim 0 <= @slots.pickup <= @slots.drop_off <= @before.size
  claim @parcel.pickup() == @after[@slots.pickup].stop
  claim @parcel.drop_off() == @after[@slots.drop_off + 1].stop
  claim @cost.delivered == @after[@slots.drop_off + 1].at

// Where a stop of the present route is, once the two new ones have gone in.
pub spec fn moved(position: Int, slots: Slots) -> Int {
  position + if position < slots.pickup { 0 } else if position < slots.drop_off { 1 } else { 2 }
}

// Whether it was worked out for this route, by the times that these roads give.
pub spec fn Offer.is_for(self, roads: Roads, start: Start, stops: [Stop]) -> Bool {
  @before.map(visit => visit.stop) == stops
    and is_timed(roads, start, @before)
    and is_timed(roads, start, @after)
}

// Whether it keeps the new promise, and makes nothing late or any later than it already is.
// That leaves out the orders that have no van, which an Appraisal adds.
pub fn Offer.is_safe_for_route(self) -> Bool {
  claim result
    == (not @drop_off().is_late() and every visit in @after {
      not breaks_promise(@before, visit) and not is_later_still(@before, visit)
    })

  // From the customer's side: each parcel comes on time, or else no later than it would have.
  claim if result { @after[@slots.drop_off + 1].at <= @parcel.order.due }
  claim every i, visit in @before {
    if result and visit.stop.errand == :drop_off {
      @after[moved(i, @slots)].at <= max(visit.stop.order.due, visit.at)
    }
  }

  @newly_late.is_empty() and not @drop_off().is_late() and @later_still().is_empty()
}

pub fn Offer.drop_off(self) -> Visit {
  claim result.stop == @parcel.drop_off() and @after.has(result)

  @after[@slots.drop_off + 1]
}

// The stops that were late already, and that this delays.
pub fn Offer.later_still(self) -> List<Visit> {
  claim every visit in @after { result.has(visit) == is_later_still(@before, visit) }
  claim every visit in result { @after.has(visit) }

  were_late = @before.filter(visit => visit.is_late())
  @after.filter(visit => were_late.any(it => it.stop == visit.stop and it.at < visit.at))
}

// The other drop-offs that would have been made today, and with this wouldn't.
pub fn Offer.pushed_out(self) -> List<Visit> {
  claim every visit in result { @after.has(visit) }
  claim every visit in @after { result.has(visit) == timetable.is_pushed_out(@before, visit) }

  were_today =
    @before.filter(visit => visit.stop.errand == :drop_off and not visit.is_after_hours())
  @after.filter(visit => visit.is_after_hours() and were_today.any(it => it.stop == visit.stop))
}

// Returns none if the parcel isn't waiting, or the route has no such slots.
pub fn offer_at(roads: Roads, run: Run, parcel: Parcel, slots: Slots) -> Offer? {
  claim (result is not none)
    == (parcel.pickup() is not none and 0 <= slots.pickup <= slots.drop_off <= run.stops.size)
  claim if result is some(offer) {
    offer.van == run.van
      and offer.parcel == parcel
      and offer.is_for(roads, run.start, run.stops)
      and offer.slots == slots
  }

  pickup = try parcel.pickup()
  if not 0 <= slots.pickup <= slots.drop_off <= run.stops.size { return none }
  before = forecast(roads, run.start, run.stops)
  after = forecast(roads, run.start, inserted(run.stops, pickup, parcel.drop_off(), slots))
  newly_late = timetable.newly_late(before, after)
  cost = cost_of(before, after, slots)
  Offer { van: run.van, parcel, slots, before, after, newly_late, cost }
}

// Returns none if the parcel isn't waiting, or is too large for the van.
pub fn cheapest(roads: Roads, run: Run, parcel: Parcel, goal: Goal) -> Offer? {
  claim (result is not none)
    == (parcel.pickup() is not none
      and any slots: Slots { run.has_room(slots, parcel.order.crates) })
  claim if result is some(offer) {
    offer.van == run.van
      and offer.parcel == parcel
      and offer.is_for(roads, run.start, run.stops)
      and run.has_room(offer.slots, parcel.order.crates)
  }

  pickup = try parcel.pickup()
  choices = slots_with_room(run, parcel.order.crates)
  pricer = Pricer(run.start, forecast(roads, run.start, run.stops), pickup, parcel.drop_off())
  best = try choices.min_by(slots => pricer.cost(roads, slots).rank(goal))
  offer_at(roads, run, parcel, best)
}

// Whether the crates fit on each leg from the pickup to the drop-off, in a van that has `room` now.
pub spec fn fits(crates: Int, room: Int, stops: [Stop], slots: Slots) -> Bool {
  0 <= slots.pickup <= slots.drop_off <= stops.size and every leg in slots.pickup..=slots.drop_off {
    stops[..leg].sum(stop => stop.load_change()) + crates <= room
  }
}

spec fn Run.has_room(self, slots: Slots, crates: Int) -> Bool {
  fits(crates, @van.capacity - @load, @stops, slots)
}

fn slots_with_room(run: Run, crates: Int) -> List<Slots> {
  claim every slots in result { run.has_room(slots, crates) }
  claim every slots: Slots {
    if run.has_room(slots, crates) { result.has(slots) }
  }

  loads = run.loads()
  var found = List<Slots>()
  for pickup in 0..loads.size {
    for drop_off in pickup..loads.size {
      invariant every slots: Slots {
        if run.has_room(slots, crates) and (slots.pickup, slots.drop_off) < (pickup, drop_off) {
          found.has(slots)
        }
      }

      if loads[drop_off] + crates > run.van.capacity { break }
      found.push(Slots { pickup, drop_off })
    }
  }

  found
}

// The crates aboard now, and then after each stop.
pub fn Run.loads(self) -> List<Int> {
  claim result.size == @stops.size + 1
  claim every leg, load in result {
    load == @load + @stops[..leg].sum(stop => stop.load_change())
  }

  var loads: List<Int> = [@load]
  for i, stop in @stops { loads.push(loads[i] + stop.load_change()) }
  loads
}

fn inserted(stops: [Stop], pickup: Stop, drop_off: Stop, slots: Slots) -> List<Stop> {
  var route: List<Stop> = stops
  route.insert(slots.drop_off, drop_off)
  route.insert(slots.pickup, pickup)
  route
}

fn cost_of(before: [Visit], after: [Visit], slots: Slots) -> Cost {
  Cost {
    late_stops: after.count(visit => visit.is_late()) - before.count(visit => visit.is_late()),
    minutes_late: after.sum(visit => visit.minutes_late())
      - before.sum(visit => visit.minutes_late()),
    distance: after.sum(visit => visit.distance) - before.sum(visit => visit.distance),
    delivered: after[slots.drop_off + 1].at,
  }
}
