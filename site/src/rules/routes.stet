// What makes a list of stops a route that a van can really drive.
import ./orders { Parcel, Stop }
import ./vans { Van }

pub spec fn carried(parcels: [Parcel], van: Van) -> Int {
  parcels.sum(parcel => if parcel.place == :aboard(van) { parcel.order.crates } else { 0 })
}

// The van has room on every leg, from the one that it's on to the one after its last stop.
pub spec fn never_overloads(parcels: [Parcel], van: Van, stops: [Stop]) -> Bool {
  every leg in 0..=stops.size {
    carried(parcels, van) + stops[..leg].sum(stop => stop.load_change()) <= van.capacity
  }
}

pub fn crates_aboard(parcels: [Parcel], van: Van) -> Int {
  claim result == carried(parcels, van)

  parcels.filter(parcel => parcel.place == :aboard(van)).sum(parcel => Int(parcel.order.crates))
}

pub fn has_room(parcels: [Parcel], van: Van, stops: [Stop]) -> Bool {
  claim result == never_overloads(parcels, van, stops)

  var load = crates_aboard(parcels, van)
  for leg, stop in stops {
    // `load` is what the van carries on this leg.
    invariant load == carried(parcels, van) + stops[..leg].sum(it => it.load_change())

    if load > van.capacity { return false }
    load += stop.load_change()
  }

  load <= van.capacity
}

// Whether the van drops off all that it has or picks up, once each, and nothing else.
pub fn is_in_order(parcels: [Parcel], van: Van, stops: [Stop]) -> Bool {
  (every i in 0..stops.size { is_possible(parcels, van, stops, i) })
    and has_no_repeats(stops)
    and parcels.all(parcel => parcel.place != :aboard(van) or stops.has(parcel.drop_off()))
}

fn has_no_repeats(stops: [Stop]) -> Bool {
  every i in 0..stops.size {
    every j in 0..i { stops[j] != stops[i] }
  }
}

// A pickup needs its drop-off later on. A drop-off needs an earlier pickup, or the parcel aboard.
pub fn is_possible(parcels: [Parcel], van: Van, stops: [Stop], i: Int) -> Bool {
  require 0 <= i < stops.size

  parcel = parcels.get(stops[i].order.id) else return false
  drop_off = parcel.drop_off()
  pickup = parcel.pickup() else return stops[i] == drop_off and parcel.place == :aboard(van)
  (stops[i] == pickup and any later in i + 1..stops.size { stops[later] == drop_off })
    or (stops[i] == drop_off and any earlier in 0..i { stops[earlier] == pickup })
}
