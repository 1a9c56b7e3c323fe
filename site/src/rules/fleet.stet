// Where every parcel is, and the stops that each van has left. Only this file can change either.
import ./lemmas { Recounted, Served }
import ./orders { Minute, Order, Parcel, RecountedCrates, Stop, may_move }
import ./routes { carried, crates_aboard, has_room, is_in_order, is_possible, never_overloads }
import ./town { Junction }
import ./vans { Van, van_count }

pub type Unworkable =
  | out_of_order
  | overloaded
  | taken
  | not_lockable
  | fixed
  | abandoned
  | collected

// The stops of each van, in the order of `Van.all`.
pub type Routes = [List<Stop>; van_count]

pub fn empty_routes() -> Routes { [List<Stop>(); van_count] }

// A parcel's `place` is the only record of where it is. A van's cargo is worked out from that.
// `locked` has the ids of the orders that she has locked to their vans.
pub type Fleet {
  pub readonly parcels: List<Parcel>,
  pub readonly routes: Routes,
  pub readonly locked: List<Int> = [],
}
  claim every id, parcel in @parcels { parcel.order.id == id }
  claim every van: Van { is_in_order(@parcels, van, @routes[Int(van)]) }
  claim every van: Van { never_overloads(@parcels, van, @routes[Int(van)]) }
  // Two vans are never sent for the same parcel.
  claim every van: Van {
    every other: Van {
      van == other or are_apart(@routes[Int(van)], @routes[Int(other)])
    }
  }
  // No lock outlasts its order's pickup.
  claim every id in @locked {
    any van: Van { collects(@routes[Int(van)], id) }
  }
  // A recount has its own rule, which lets it change one count.
  claim every method except [recount] { is_honest_change(old @parcels, @parcels) }

// No parcel is lost, no promise is rewritten, and nothing is delivered without being picked up.
spec fn is_honest_change(before: [Parcel], after: [Parcel]) -> Bool {
  before.size <= after.size and every id, parcel in before {
    after[id].order == parcel.order and may_move(parcel.place, after[id].place)
  }
}

fn are_apart(stops: [Stop], others: [Stop]) -> Bool {
  stops.all(stop => others.all(other => stop.order.id != other.order.id))
}

fn collects(stops: [Stop], id: Int) -> Bool {
  stops.any(stop => stop.order.id == id and stop.errand == :pickup)
}

pub fn Fleet.new() -> Fleet { Fleet { parcels: [], routes: empty_routes() } }

pub fn Fleet.stops(self, van: Van) -> [Stop] { @routes[Int(van)] }

pub fn Fleet.load(self, van: Van) -> Int {
  claim result == carried(@parcels, van)
  claim 0 <= result <= van.capacity

  crates_aboard(@parcels, van)
}

// The van that still has a stop to make for this order.
pub fn Fleet.van_for(self, id: Int) -> Van? {
  claim every van: Van {
    (result == van) == any stop in @stops(van) { stop.order.id == id }
  }

  Van.all.first_where(van => @stops(van).any(stop => stop.order.id == id))
}

// Orders have to come in the order of their ids.
pub fn Fleet.receive(edit self, order: Order) {
  require order.id == @parcels.size

  @parcels.push(Parcel { order, place: :shop })
}

// Whether the van could drive this route in place of its own.
pub spec fn Fleet.allows(self, van: Van, stops: [Stop]) -> Bool {
  is_in_order(@parcels, van, stops)
    and never_overloads(@parcels, van, stops)
    and every other: Van { other == van or are_apart(stops, @stops(other)) }
}

// Refuses stops that the van couldn't make while the others drive theirs in `routes`.
fn check_route(parcels: [Parcel], van: Van, stops: [Stop], routes: Routes) {
  if not is_in_order(parcels, van, stops) { fail Unworkable.out_of_order }
  if not has_room(parcels, van, stops) { fail Unworkable.overloaded }
  if not every other in 0..van_count { other == Int(van) or are_apart(stops, routes[other]) } {
    fail Unworkable.taken
  }
}

// Gives the van a new route, or refuses it. Planning never moves a parcel.
pub fn Fleet.reroute(edit self, van: Van, stops: [Stop]) {
  claim succeeds == (old self).allows(van, stops)
  claim @parcels == old @parcels
  claim every other: Van { other == van or @stops(other) == (old self).stops(other) }
  claim @stops(van) == if fails { (old self).stops(van) } else { stops }
  claim every id: Int {
    @locked.has(id) == ((old @locked).has(id) and any it: Van { collects(@stops(it), id) })
  }

  check_route(@parcels, van, stops, @routes)
  @routes[Int(van)] = stops
  @locked.retain(id => @routes.any(route => collects(route, id)))
}

// Whether a replan has to leave the stop with its van, and in order among others like it.
pub fn Fleet.is_fixed(self, stop: Stop) -> Bool {
  @locked.has(stop.order.id) or (@parcels.get(stop.order.id) is some(it) and it.place is :aboard(_))
}

// The van keeps its fixed stops, in their order, and each of its others is in some van's route.
pub spec fn keeps_faith(fleet: Fleet, routes: Routes, van: Van) -> Bool {
  routes[Int(van)].filter(it => fleet.is_fixed(it))
      == fleet.stops(van).filter(it => fleet.is_fixed(it))
    and every stop in fleet.stops(van) {
      any other: Van { routes[Int(other)].has(stop) }
    }
}

// Gives every van a new route at once, or refuses them all.
pub fn Fleet.replan(edit self, routes: Routes) {
  claim identical(self, if fails { old self } else { Fleet { ..old self, routes } })
  claim every van: Van {
    if succeeds { keeps_faith(old self, routes, van) }
  }

  for done, van in Van.all {
    invariant every it: Van { Int(it) >= done or keeps_faith(self, routes, it) }

    stops = routes[Int(van)]
    check_route(@parcels, van, stops, routes)
    if stops.filter(it => @is_fixed(it)) != @stops(van).filter(it => @is_fixed(it)) {
      fail Unworkable.fixed
    }

    if not @stops(van).all(stop => routes.any(route => route.has(stop))) {
      fail Unworkable.abandoned
    }
  }

  @routes = routes
}

// An order can be locked only to the van that's going to collect it.
pub fn Fleet.lock(edit self, id: Int, van: Van) {
  claim succeeds == collects((old self).stops(van), id)
  claim identical(self, Fleet { ..old self, locked: @locked })
  claim @locked == if fails { old @locked } else { old @locked + [id] }

  if not collects(@stops(van), id) { fail Unworkable.not_lockable }
  @locked.push(id)
}

pub fn Fleet.unlock(edit self, id: Int) {
  claim identical(self, Fleet { ..old self, locked: (old @locked).filter(other => other != id) })

  @locked.retain(other => other != id)
}

// All that a recount may do. One order has its new count, and no parcel moves. That order keeps its
// stops and its lock if its van still has room on every leg, and otherwise loses them.
pub spec fn is_fair_recount(before: Fleet, after: Fleet, id: Int, crates: RecountedCrates) -> Bool {
  after.parcels.size == before.parcels.size
    and (every i, was in before.parcels {
      after.parcels[i]
        == if i == id { Parcel { ..was, order: Order { ..was.order, crates } } } else { was }
    })
    and (every van: Van {
      kept = before.stops(van).map(stop => stop.recounted(id, crates))
      after.stops(van)
        == if never_overloads(after.parcels, van, kept) {
          kept
        } else {
          before.stops(van).filter(stop => stop.order.id != id)
        }
    })
    and every other: Int {
      after.locked.has(other)
        == (before.locked.has(other) and (other != id or after.van_for(id) is not none))
    }
}

// Corrects the count of a parcel that's still at its shop. If its van would then be overloaded, the
// order is taken back.
pub fn Fleet.recount(edit self, id: Int, crates: RecountedCrates) {
  claim succeeds == ((old @parcels).get(id)?.place == :shop)
  claim if fails { identical(self, old self) } else { is_fair_recount(old self, self, id, crates) }

  // No van is given an order, and no other order loses its van.
  claim every other: Int {
    @van_for(other) == (old self).van_for(other) or (other == id and @van_for(id) is none)
  }

  if @parcels.get(id)?.place != :shop { fail Unworkable.collected }
  carrier = @van_for(id)
  @parcels[id].order.crates = crates
  van = carrier else return
  stops = @routes[Int(van)].map(stop => stop.recounted(id, crates))
  spec was = (old self).stops(van)
  if has_room(@parcels, van, stops) {
    @routes[Int(van)] = stops
    spec recounted = Recounted { before: old @parcels, after: @parcels, id, crates }
    proof lemmas.recounted_stays_in_order(recounted, van, was, @routes[Int(van)])
  } else {
    @routes[Int(van)].retain(stop => stop.order.id != id)
    @locked.retain(other => other != id)
    proof lemmas.others_stay_in_order(old @parcels, van, was, id, @routes[Int(van)])
    proof lemmas.others_have_room(old @parcels, van, was, id, @routes[Int(van)])
  }
}

// The van makes its next stop.
pub fn Fleet.serve(edit self, van: Van, now: Minute) {
  require not @stops(van).is_empty()
  spec next = (old self).stops(van)[0]
  claim @stops(van) == (old self).stops(van)[1..]
  claim @locked == (old @locked).filter(id => id != next.order.id)
  claim every id, parcel in old @parcels { (@parcels[id] != parcel) == (id == next.order.id) }
  claim @parcels[next.order.id].place
    == if next.errand == :pickup { :aboard(van) } else { :delivered(van, now) }

  stop = @routes[Int(van)].remove(0)
  @parcels[stop.order.id].place = match stop.errand {
    :pickup => :aboard(van)
    :drop_off => :delivered(van, now)
  }

  @locked.retain(id => id != stop.order.id)

  // The stop was possible, so its parcel was where the van expected it.
  spec served = Served { before: old @parcels, after: @parcels, van, stop }
  prove is_possible(old @parcels, van, old @routes[Int(van)], 0)

  proof lemmas.rest_stays_in_order(served, old @routes[Int(van)], @routes[Int(van)])
  proof lemmas.rest_has_room(served, old @routes[Int(van)], @routes[Int(van)])
}

// The van puts all that it carries at the roadside, and gives up its route.
pub fn Fleet.unload(edit self, van: Van, junction: Junction) {
  claim @stops(van).is_empty()
  claim @locked == (old @locked).filter(id => not collects((old self).stops(van), id))
  claim every id, parcel in old @parcels {
    @parcels[id].place
      == if parcel.place == :aboard(van) { :roadside(junction) } else { parcel.place }
  }

  @locked.retain(id => not collects(@routes[Int(van)], id))
  @routes[Int(van)].clear()
  @parcels = @parcels.map(parcel => {
    if parcel.place == :aboard(van) {
      Parcel { ..parcel, place: :roadside(junction) }
    } else {
      parcel
    }
  })
}

// These say, without the definitions above, that the harm a customer fears can't happen.
pub proof fn no_parcel_goes_astray(fleet: Fleet, van: Van) {
  // A van never drives off with a parcel and no plan to deliver it.
  claim every parcel in fleet.parcels {
    if parcel.place == :aboard(van) { fleet.stops(van).has(parcel.drop_off()) }
  }

  // A van never works to another promise than the one that was made.
  claim if fleet.stops(van).first() is some(next) {
    fleet.parcels[next.order.id].order == next.order
  }

  // A van never comes for a parcel that's somewhere else.
  claim if fleet.stops(van).first() is some(next) and next.errand == :pickup {
    parcel = fleet.parcels[next.order.id]
    parcel.place == :roadside(next.junction)
      or (parcel.place == :shop and parcel.order.from == next.junction)
  }

  // A van never comes to the wrong door, or to the right one without the parcel.
  claim if fleet.stops(van).first() is some(next) and next.errand == :drop_off {
    fleet.parcels[next.order.id].place == :aboard(van)
      and next.junction == fleet.parcels[next.order.id].order.to
  }

  prove fleet.stops(van).is_empty() or is_possible(fleet.parcels, van, fleet.stops(van), 0)
}

// Every stop is planned with the count that its order has now, which is the one that she sees.
pub proof fn plans_with_the_latest_count(fleet: Fleet, van: Van) {
  claim every stop in fleet.stops(van) { stop.order == fleet.parcels[stop.order.id].order }
}
