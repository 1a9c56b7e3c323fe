// The figures that a day is judged by.
import ./advice { Advice }
import ./day { Day }
import ./orders { Minute, Order, Parcel }
import ./timetable { Visit }
import ./town { Distance }
import ./vans { Van }

pub type Outcome = open | kept | missed

// A promise is missed as soon as its window has closed, whether or not the parcel ever arrives.
pub fn outcome(parcel: Parcel, now: Minute) -> Outcome {
  if parcel.place is :delivered(_, at) {
    return if at <= parcel.order.due { :kept } else { :missed }
  }

  if now <= parcel.order.due { :open } else { :missed }
}

pub data Tally { distance: Distance, kept: Int, missed: Int }

pub fn Tally.new(day: Day) -> Tally {
  claim result.kept
    == day.fleet.parcels.count(it => it.place is :delivered(_, at) and at <= it.order.due)
  claim result.missed == day.fleet.parcels.count(it => {
    it.order.due < if it.place is :delivered(_, at) { at } else { day.now }
  })

  Tally {
    distance: Van.all.sum(van => day.driver(van).driven),
    kept: day.fleet.parcels.count(parcel => outcome(parcel, day.now) == :kept),
    missed: day.fleet.parcels.count(parcel => outcome(parcel, day.now) == :missed),
  }
}

// This counts only the parcels that the van delivered.
pub fn Tally.of_van(day: Day, van: Van) -> Tally {
  delivered = day.fleet.parcels.filter(it => it.place is :delivered(carrier, _) and carrier == van)
  kept = delivered.count(parcel => outcome(parcel, day.now) == :kept)
  Tally { distance: day.driver(van).driven, kept, missed: delivered.size - kept }
}

// The drop-offs that are planned to be late, though their windows haven't closed yet.
pub fn running_late(day: Day) -> List<Visit> {
  claim every van: Van {
    every visit in day.visits(van) { result.has(visit) == is_heading_late(visit, day.now) }
  }

  claim every visit in result {
    any van: Van { day.visits(van).has(visit) }
  }

  day.all_visits().filter(visit => visit.is_late() and day.now <= visit.stop.order.due)
}

spec fn is_heading_late(visit: Visit, now: Minute) -> Bool {
  visit.stop.errand == :drop_off and now <= visit.stop.order.due < visit.at
}

// The parcels that are at risk with no van. Even the suggestion would deliver them late, or no van
// can take them, though their windows haven't closed yet.
pub fn stranded(waiting: [Advice], now: Minute) -> List<Parcel> {
  claim every it in waiting {
    if is_hopeless(it, now) { result.has(it.parcel) }
  }

  claim every parcel in result {
    any it in waiting { it.parcel == parcel and is_hopeless(it, now) }
  }

  hopeless = waiting.filter(it => it.suggestion?.drop_off().is_late() else true)
  hopeless.map(it => it.parcel).filter(parcel => outcome(parcel, now) == :open)
}

spec fn is_hopeless(it: Advice, now: Minute) -> Bool {
  it.parcel.place is not :delivered(_, _)
    and now <= it.parcel.order.due
    and not (it.suggestion is some(offer) and offer.cost.delivered <= offer.parcel.order.due)
}

// The orders that a decision strands, though they weren't at risk before it.
pub fn newly_stranded(before: Day, after: Day) -> List<Order> {
  found = stranded_orders(after)
  if found.is_empty() { return [] }
  were_at_risk = running_late(before).map(visit => visit.stop.order) + stranded_orders(before)

  // An order that has been recounted is still the same order.
  found.filter(order => were_at_risk.all(other => other.id != order.id))
}

fn stranded_orders(day: Day) -> List<Order> {
  stranded(advice.for_waiting(day), day.now).map(parcel => parcel.order)
}
