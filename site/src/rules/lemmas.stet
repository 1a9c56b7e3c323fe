// Why a van's route is still sound after it has made a stop, or taken an order. None of this is
// built.
import ./day { Day }
import ./insertion { Offer, Slots }
import ./orders { Parcel, Stop }
import ./routes { carried, is_in_order, is_possible, never_overloads }
import ./vans { Van }

// The parcels before and after a van makes a stop.
pub spec data Served { before: [Parcel], after: [Parcel], van: Van, stop: Stop }

// The stop's parcel has moved as it should, and no other has.
spec fn moves_one_parcel(served: Served) -> Bool {
  Served { before, after, van, stop } = served
  moved = stop.order.id
  after.size == before.size
    and 0 <= moved < before.size
    and (every id in 0..before.size { id == moved or after[id] == before[id] })
    and after[moved].order == before[moved].order
    and match stop.errand {
      :pickup => after[moved].place == :aboard(van)
      :drop_off => after[moved].place is :delivered(_, _)
    }
}

pub proof fn rest_stays_in_order(served: Served, stops: [Stop], rest: [Stop]) {
  require stops.first() == served.stop and rest == stops[1..] and moves_one_parcel(served)
  require every id, parcel in served.before { parcel.order.id == id }
  require is_in_order(served.before, served.van, stops)
  claim is_in_order(served.after, served.van, rest)

  prove every i in 0..rest.size { is_possible(served.after, served.van, rest, i) } by {
    prove is_possible(served.before, served.van, stops, i + 1)
  }
}

pub proof fn rest_has_room(served: Served, stops: [Stop], rest: [Stop]) {
  require stops.first() == served.stop and rest == stops[1..]
  require carried(served.after, served.van)
    == carried(served.before, served.van) + served.stop.load_change()
  require never_overloads(served.before, served.van, stops)
  claim never_overloads(served.after, served.van, rest)

  prove every leg in 0..=rest.size {
    stops[..leg + 1].sum(stop => stop.load_change())
      == served.stop.load_change() + rest[..leg].sum(stop => stop.load_change())
  }
}

pub proof fn fresh_route_is_allowed(day: Day, offer: Offer, stops: [Stop]) {
  require day.is_fresh(offer) and stops == offer.after.map(visit => visit.stop)
  claim day.fleet.allows(offer.van, stops)

  before = day.fleet.stops(offer.van)
  inserted = Inserted { before, after: stops, parcel: offer.parcel, slots: offer.slots }
  adds_no_other_stop(inserted)
  insertion_is_in_order(day.fleet.parcels, offer.van, inserted)
  insertion_has_room(day.fleet.parcels, offer.van, inserted)
}

// A route before and after a parcel's two stops go into it.
pub spec data Inserted { before: [Stop], after: [Stop], parcel: Parcel, slots: Slots }

spec fn adds_two_stops(inserted: Inserted) -> Bool {
  Inserted { before, after, parcel, slots } = inserted
  after.size == before.size + 2
    and 0 <= slots.pickup <= slots.drop_off <= before.size
    and (every i, stop in before { after[insertion.moved(i, slots)] == stop })
    and parcel.pickup() == after[slots.pickup]
    and parcel.drop_off() == after[slots.drop_off + 1]
}

proof fn comes_from(inserted: Inserted) {
  require adds_two_stops(inserted)
  claim every i in 0..inserted.slots.pickup { inserted.after[i] == inserted.before[i] }
  claim every i in inserted.slots.pickup + 1..=inserted.slots.drop_off {
    inserted.after[i] == inserted.before[i - 1]
  }

  claim every i in inserted.slots.drop_off + 2..inserted.after.size {
    inserted.after[i] == inserted.before[i - 2]
  }
}

pub proof fn adds_no_other_stop(inserted: Inserted) {
  require adds_two_stops(inserted)
  claim every stop in inserted.after {
    stop.order == inserted.parcel.order or inserted.before.has(stop)
  }

  comes_from(inserted)
}

proof fn insertion_is_in_order(parcels: [Parcel], van: Van, inserted: Inserted) {
  require adds_two_stops(inserted) and is_in_order(parcels, van, inserted.before)
  require parcels.get(inserted.parcel.order.id) == inserted.parcel
  require every stop in inserted.before { stop.order.id != inserted.parcel.order.id }
  require inserted.after.size <= Size.max_items()
  claim is_in_order(parcels, van, inserted.after)

  comes_from(inserted)
  Inserted { before, after, slots, .. } = inserted
  prove every i in 0..before.size { is_possible(parcels, van, after, insertion.moved(i, slots)) }
}

proof fn insertion_has_room(parcels: [Parcel], van: Van, inserted: Inserted) {
  require adds_two_stops(inserted) and never_overloads(parcels, van, inserted.before)

  spec room = van.capacity - carried(parcels, van)

  require insertion.fits(inserted.parcel.order.crates, room, inserted.before, inserted.slots)

  claim never_overloads(parcels, van, inserted.after)

  prove every leg in 0..=inserted.after.size { gained(inserted.after[..leg]) <= room } by {
    load_on_leg(inserted, leg)
  }
}

// Only the legs between the two new stops carry any more than they did.
proof fn load_on_leg(inserted: Inserted, leg: Int) {
  require adds_two_stops(inserted) and 0 <= leg <= inserted.after.size
  claim gained(inserted.after[..leg])
    == if leg <= inserted.slots.pickup {
      gained(inserted.before[..leg])
    } else if leg <= inserted.slots.drop_off + 1 {
      gained(inserted.before[..leg - 1]) + inserted.parcel.order.crates
    } else {
      gained(inserted.before[..leg - 2])
    }

  if leg > 0 { load_on_leg(inserted, leg - 1) }
}

spec fn gained(stops: [Stop]) -> Int { stops.sum(stop => stop.load_change()) }
