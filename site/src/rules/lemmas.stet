// Why a van's route is still sound after it has made a stop or taken an order, or an order has been
// recounted. None of this is built.
import ./day { Day }
import ./insertion { Offer, Slots }
import ./orders { Order, Parcel, RecountedCrates, Stop }
import ./routes { carried, is_in_order, is_possible, never_overloads }
import ./vans { Van }

// The parcels before and after a van makes a stop.
pub spec data Served { before: [Parcel], after: [Parcel], van: Van, stop: Stop }

// The stop's parcel has moved as it should, and no other has.
spec fn moves_one_parcel(served: Served) -> Bool {
  Served { before, after, van, stop } = served
  moved = stop.order.id
  after.size == before.size
    and 0 <= moved < before.size
    and (every id in 0..before.size { id == moved or after[id] == before[id] })
    and after[moved].order == before[moved].order
    and match stop.errand {
      :pickup => after[moved].place == :aboard(van)
      :drop_off => after[moved].place is :delivered(_, _)
    }
}

pub proof fn rest_stays_in_order(served: Served, stops: [Stop], rest: [Stop]) {
  require stops.first() == served.stop and rest == stops[1..] and moves_one_parcel(served)
  require every id, parcel in served.before { parcel.order.id == id }
  require is_in_order(served.before, served.van, stops)
  claim is_in_order(served.after, served.van, rest)

  prove every i in 0..rest.size { is_possible(served.after, served.van, rest, i) } by {
    prove is_possible(served.before, served.van, stops, i + 1)
  }
}

pub proof fn rest_has_room(served: Served, stops: [Stop], rest: [Stop]) {
  require stops.first() == served.stop and rest == stops[1..]
  require carried(served.after, served.van)
    == carried(served.before, served.van) + served.stop.load_change()
  require never_overloads(served.before, served.van, stops)
  claim never_overloads(served.after, served.van, rest)

  prove every leg in 0..=rest.size {
    stops[..leg + 1].sum(stop => stop.load_change())
      == served.stop.load_change() + rest[..leg].sum(stop => stop.load_change())
  }
}

pub proof fn fresh_route_is_allowed(day: Day, offer: Offer, stops: [Stop]) {
  require day.is_fresh(offer) and stops == offer.after.map(visit => visit.stop)
  claim day.fleet.allows(offer.van, stops)

  before = day.fleet.stops(offer.van)
  inserted = Inserted { before, after: stops, parcel: offer.parcel, slots: offer.slots }
  adds_no_other_stop(inserted)
  insertion_is_in_order(day.fleet.parcels, offer.van, inserted)
  insertion_has_room(day.fleet.parcels, offer.van, inserted)
}

// A route before and after a parcel's two stops go into it.
pub spec data Inserted { before: [Stop], after: [Stop], parcel: Parcel, slots: Slots }

spec fn adds_two_stops(inserted: Inserted) -> Bool {
  Inserted { before, after, parcel, slots } = inserted
  after.size == before.size + 2
    and 0 <= slots.pickup <= slots.drop_off <= before.size
    and (every i, stop in before { after[insertion.moved(i, slots)] == stop })
    and parcel.pickup() == after[slots.pickup]
    and parcel.drop_off() == after[slots.drop_off + 1]
}

proof fn comes_from(inserted: Inserted) {
  require adds_two_stops(inserted)
  claim every i in 0..inserted.slots.pickup { inserted.after[i] == inserted.before[i] }
  claim every i in inserted.slots.pickup + 1..=inserted.slots.drop_off {
    inserted.after[i] == inserted.before[i - 1]
  }

  claim every i in inserted.slots.drop_off + 2..inserted.after.size {
    inserted.after[i] == inserted.before[i - 2]
  }
}

pub proof fn adds_no_other_stop(inserted: Inserted) {
  require adds_two_stops(inserted)
  claim every stop in inserted.after {
    stop.order == inserted.parcel.order or inserted.before.has(stop)
  }

  comes_from(inserted)
}

proof fn insertion_is_in_order(parcels: [Parcel], van: Van, inserted: Inserted) {
  require adds_two_stops(inserted) and is_in_order(parcels, van, inserted.before)
  require parcels.get(inserted.parcel.order.id) == inserted.parcel
  require every stop in inserted.before { stop.order.id != inserted.parcel.order.id }
  require inserted.after.size <= Size.max_items()
  claim is_in_order(parcels, van, inserted.after)

  comes_from(inserted)
  Inserted { before, after, slots, .. } = inserted
  prove every i in 0..before.size { is_possible(parcels, van, after, insertion.moved(i, slots)) }
}

proof fn insertion_has_room(parcels: [Parcel], van: Van, inserted: Inserted) {
  require adds_two_stops(inserted) and never_overloads(parcels, van, inserted.before)

  spec room = van.capacity - carried(parcels, van)

  require insertion.fits(inserted.parcel.order.crates, room, inserted.before, inserted.slots)

  claim never_overloads(parcels, van, inserted.after)

  prove every leg in 0..=inserted.after.size { gained(inserted.after[..leg]) <= room } by {
    load_on_leg(inserted, leg)
  }
}

// Only the legs between the two new stops carry any more than they did.
proof fn load_on_leg(inserted: Inserted, leg: Int) {
  require adds_two_stops(inserted) and 0 <= leg <= inserted.after.size
  claim gained(inserted.after[..leg])
    == if leg <= inserted.slots.pickup {
      gained(inserted.before[..leg])
    } else if leg <= inserted.slots.drop_off + 1 {
      gained(inserted.before[..leg - 1]) + inserted.parcel.order.crates
    } else {
      gained(inserted.before[..leg - 2])
    }

  if leg > 0 { load_on_leg(inserted, leg - 1) }
}

spec fn gained(stops: [Stop]) -> Int { stops.sum(stop => stop.load_change()) }

// The parcels before and after one that's at its shop is recounted.
pub spec data Recounted { before: [Parcel], after: [Parcel], id: Int, crates: RecountedCrates }

spec fn changes_one_count(recounted: Recounted) -> Bool {
  Recounted { before, after, id, crates } = recounted
  after.size == before.size
    and 0 <= id < before.size
    and (every i, parcel in before { parcel.order.id == i and (i == id or after[i] == parcel) })
    and before[id].place == :shop
    and after[id] == Parcel { order: Order { ..before[id].order, crates }, place: :shop }
}

pub proof fn recounted_stays_in_order(recounted: Recounted, van: Van, stops: [Stop], kept: [Stop]) {
  require changes_one_count(recounted) and is_in_order(recounted.before, van, stops)
  require kept == stops.map(stop => stop.recounted(recounted.id, recounted.crates))
  claim is_in_order(recounted.after, van, kept)

  prove every i in 0..kept.size { is_possible(recounted.after, van, kept, i) }
}

// The route with one order taken back.
spec fn others(stops: [Stop], id: Int) -> [Stop] { stops.filter(stop => stop.order.id != id) }

// How many of the first `n` stops are left.
spec fn left(stops: [Stop], id: Int, n: Int) -> Int {
  if n <= 0 or n > stops.size { return 0 }
  left(stops, id, n - 1) + if stops[n - 1].order.id != id { 1 } else { 0 }
}

// The stops that are left close up, and keep their order.
proof fn close_up(stops: [Stop], id: Int, n: Int) {
  require 0 <= n <= stops.size

  spec rest = others(stops[..n], id)
  claim rest.size == left(stops, id, n)
  claim every i in 0..n {
    stops[i].order.id == id
      or (0 <= left(stops, id, i) < rest.size and rest[left(stops, id, i)] == stops[i])
  }

  claim every i in 0..n {
    every j in 0..i {
      stops[j].order.id == id or left(stops, id, j) < left(stops, id, i)
    }
  }

  claim every k in 0..rest.size {
    any i in 0..n { stops[i].order.id != id and left(stops, id, i) == k }
  }

  if n > 0 { close_up(stops, id, n - 1) }
}

pub proof fn others_stay_in_order(
  parcels: [Parcel],
  van: Van,
  stops: [Stop],
  id: Int,
  rest: [Stop],
) {
  require every i, parcel in parcels { parcel.order.id == i }
  require parcels.get(id)?.place == :shop and is_in_order(parcels, van, stops)
  require rest == others(stops, id)
  claim is_in_order(parcels, van, rest)

  close_up(stops, id, stops.size)
  prove every i in 0..stops.size {
    stops[i].order.id == id or is_possible(parcels, van, rest, left(stops, id, i))
  } by {
    prove is_possible(parcels, van, stops, i)
  }
}

pub proof fn others_have_room(parcels: [Parcel], van: Van, stops: [Stop], id: Int, rest: [Stop]) {
  require every i, parcel in parcels { parcel.order.id == i }
  require parcels.get(id)?.place == :shop and is_in_order(parcels, van, stops)
  require never_overloads(parcels, van, stops) and rest == others(stops, id)
  claim never_overloads(parcels, van, rest)

  close_up(stops, id, stops.size)
  prove every n in 0..=stops.size { gained(rest[..left(stops, id, n)]) <= gained(stops[..n]) } by {
    load_without(parcels, van, stops, id, n)
  }
}

// Only the legs between the order's two stops carried any more.
proof fn load_without(parcels: [Parcel], van: Van, stops: [Stop], id: Int, n: Int) {
  require every i, parcel in parcels { parcel.order.id == i }
  require parcels.get(id)?.place == :shop and is_in_order(parcels, van, stops)
  require 0 <= n <= stops.size

  spec is_aboard = (any i in 0..n { parcels[id].pickup() == stops[i] })
    and not any i in 0..n { parcels[id].drop_off() == stops[i] }
  claim others(stops[..n], id).is_prefix_of(others(stops, id))
  claim others(stops[..n], id).size == left(stops, id, n)
  claim gained(stops[..n])
    == gained(others(stops[..n], id)) + if is_aboard { parcels[id].order.crates } else { 0 }

  if n > 0 {
    load_without(parcels, van, stops, id, n - 1)
    prove is_possible(parcels, van, stops, n - 1)
  }
}
