// Why the rest of a van's route is still sound after it has made a stop. None of this is built.
import ./orders { Parcel, Stop }
import ./routes { carried, is_in_order, is_possible, never_overloads }
import ./vans { Van }

// The parcels before and after a van makes a stop.
pub spec data Served { before: [Parcel], after: [Parcel], van: Van, stop: Stop }

// The stop's parcel has moved as it should, and no other has.
spec fn moves_one_parcel(served: Served) -> Bool {
  Served { before, after, van, stop } = served
  moved = stop.order.id
  after.size == before.size
    and 0 <= moved < before.size
    and (every id in 0..before.size { id == moved or after[id] == before[id] })
    and after[moved].order == before[moved].order
    and match stop.errand {
      :pickup => after[moved].place == :aboard(van)
      :drop_off => after[moved].place is :delivered(_, _)
    }
}

pub proof fn rest_stays_in_order(served: Served, stops: [Stop], rest: [Stop]) {
  require stops.first() == served.stop and rest == stops[1..] and moves_one_parcel(served)
  require every id, parcel in served.before { parcel.order.id == id }
  require is_in_order(served.before, served.van, stops)
  claim is_in_order(served.after, served.van, rest)

  prove every i in 0..rest.size { is_possible(served.after, served.van, rest, i) } by {
    prove is_possible(served.before, served.van, stops, i + 1)
  }
}

pub proof fn rest_has_room(served: Served, stops: [Stop], rest: [Stop]) {
  require stops.first() == served.stop and rest == stops[1..]
  require carried(served.after, served.van)
    == carried(served.before, served.van) + served.stop.load_change()
  require never_overloads(served.before, served.van, stops)
  claim never_overloads(served.after, served.van, rest)

  prove every leg in 0..=rest.size {
    stops[..leg + 1].sum(stop => stop.load_change())
      == served.stop.load_change() + rest[..leg].sum(stop => stop.load_change())
  }
}
