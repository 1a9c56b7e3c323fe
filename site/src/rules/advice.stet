// What the page suggests for a waiting order.
import ./day { Day }
import ./insertion { Goal, Offer }
import ./orders { Parcel }
import ./vans { Van }

// The cheapest insertion in each van that can take the parcel, with the cheapest of all first.
pub fn offers(day: Day, parcel: Parcel, goal: Goal = :promises) -> List<Offer> {
  claim every offer in result { is_advised(day, parcel, offer) }

  working = Van.all.filter(van => not day.is_broken_down(van))
  found = working.filter_map(van => insertion.cheapest(day.roads, day.run(van), parcel, goal))
  found.sorted_by(offer => offer.cost.rank(goal))
}

// The offer is for this parcel, and if that's waiting, then the day will accept it.
spec fn is_advised(day: Day, parcel: Parcel, offer: Offer) -> Bool {
  offer.parcel == parcel
    and if day.fleet.parcels.has(parcel) and day.is_waiting(parcel) { day.is_fresh(offer) }
}

// Each van's cheapest offer, and also the one with the fewest miles if that breaks more promises.
pub fn choices(day: Day, parcel: Parcel) -> List<Offer> {
  claim every offer in result { is_advised(day, parcel, offer) }

  var found = offers(day, parcel)
  shortest = offers(day, parcel, goal: :miles).first() else return found
  if found.all(offer => shortest.cost.distance < offer.cost.distance) { found.insert(1, shortest) }
  found
}

// It's none if no working van is large enough.
pub fn suggestion(day: Day, parcel: Parcel) -> Offer? {
  claim if result is some(offer) { is_advised(day, parcel, offer) }

  offers(day, parcel).first()
}

pub data Advice { parcel: Parcel, suggestion: Offer? }

pub fn for_waiting(day: Day) -> List<Advice> {
  claim result.map(it => it.parcel) == day.waiting()
  claim every it in result {
    if it.suggestion is some(offer) { offer.parcel == it.parcel and day.is_fresh(offer) }
  }

  day.waiting().map(parcel => Advice { parcel, suggestion: suggestion(day, parcel) })
}

// The order in which suggestions are taken for her.
pub fn earliest_due_first(day: Day) -> List<Parcel> {
  claim every i in 0..result.size {
    every j in 0..i { result[i].order.id != result[j].order.id }
  }

  day.waiting().sorted_by(it => it.order.due)
}

// One pass through the waiting orders, earliest due first. `left` has their ids, in reverse. Each
// caller does its own accepting, since the proofs of what it accepts are about that very call.
pub type Round { left: List<Int> }

pub fn Round.new(day: Day) -> Round {
  Round { left: earliest_due_first(day).map(parcel => parcel.order.id).reversed() }
}

// The suggestion for the next order that's still waiting and has one. It's for the day as it is
// now, so it allows for those that have been accepted meanwhile.
pub fn Round.next(edit self, day: Day) -> Offer? {
  claim if result is some(offer) { day.is_fresh(offer) }

  while @left.pop() is some(id) {
    parcel = day.fleet.parcels[id]
    if day.is_waiting(parcel) and suggestion(day, parcel) is some(offer) { return offer }
  }

  none
}

// Gives the vans their work before she takes over, by accepting each suggestion that's safe for its
// route, in one pass. Every logbook is played back through this, so it mustn't change. An older
// version's may have it later in the day too.
pub fn dispatch_morning(edit day: Day) {
  claim before Day.accept(_, offer) { offer.is_safe_for_route() }

  accept_where(edit day, offer => offer.is_safe_for_route())
}

pub fn accept_all(edit day: Day) { accept_where(edit day, _ => true) }

fn accept_where(edit day: Day, is_wanted: fn(Offer) -> Bool) {
  claim Day.accept never failed

  var round = Round(day)
  while round.next(day) is some(offer) {
    if is_wanted(offer) {
      day.accept(offer) catch _ { panic("a fresh offer is never refused") }
    }
  }
}
