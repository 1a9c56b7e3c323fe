// A working day, which goes by a minute at a time.
import ./driver { Driver }
import ./fleet { Fleet, Routes }
import ./insertion { Offer, Run }
import ./laws {
  hands_over_on_the_spot, is_untouched, is_work_of, keeps_time, keeps_to_open_streets,
  waits_for_repair,
}
import ./lemmas
import ./orders { Minute, Order, Parcel, RecountedCrates, Stop }
import ./roads { Roads }
import ./routes { carried }
import ./timetable { Start, Visit, breaks_promise, forecast, handling_minutes }
import ./town
import ./vans { Van }

pub const closing_time: Minute = 17 * 60
pub const repair_minutes = 90

pub type Refusal = out_of_date | broken_down | cuts_off_town

// `orders` has the whole day's, in the order that they're placed. The fleet has those so far, and
// only it has their recounts.
pub type Day {
  pub readonly now: Minute,
  pub readonly fleet: Fleet,
  pub readonly roads: Roads,
  drivers: List<Driver>,
  orders: List<Order>,
}
  claim @drivers.size == Van.all.size
  claim every driver in @drivers { (driver.activity == :standing) == (driver.free_at <= @now) }
  // A broken van has no stops and no parcels.
  claim every van: Van {
    if @drivers[Int(van)].activity == :broken_down {
      @fleet.stops(van).is_empty()
        and every parcel in @fleet.parcels { parcel.place != :aboard(van) }
    }
  }
  claim every method {
    if fails { identical(self, old self) }
  }
  // A recount moves no parcel, and has its own rule for what it does to an order.
  claim every method except [recount] { hands_over_on_the_spot(old self, self) }
  claim every method {
    every van: Van { keeps_to_open_streets(old self, self, van) }
  }
  claim every method {
    every van: Van { waits_for_repair(old self, self, van) }
  }

pub fn Day.new(now: Minute, take orders: List<Order>) -> Day {
  drivers = Van.all.map(van => Driver { junction: town.junction_at(van.stand), free_at: now })
  var day = Day { now, fleet: Fleet(), roads: Roads(), drivers, orders }
  day.receive_orders()
  day
}

pub fn Day.driver(self, van: Van) -> Driver { @drivers[Int(van)] }

pub fn Day.is_broken_down(self, van: Van) -> Bool { @driver(van).activity == :broken_down }

pub fn Day.start(self, van: Van) -> Start {
  Start { junction: @driver(van).junction, minute: max(@now, @driver(van).free_at) }
}

pub fn Day.run(self, van: Van) -> Run {
  Run { van, start: @start(van), load: @fleet.load(van), stops: @fleet.stops(van) }
}

pub fn Day.visits(self, van: Van) -> List<Visit> {
  forecast(@roads, @start(van), @fleet.stops(van))
}

pub fn Day.all_visits(self) -> List<Visit> {
  claim every van: Van {
    every visit in @visits(van) { result.has(visit) }
  }

  claim every visit in result {
    any van: Van { @visits(van).has(visit) }
  }

  Van.all.flat_map(van => @visits(van))
}

// Whether the parcel has yet to be collected, and no van has been sent for it.
pub fn Day.is_waiting(self, parcel: Parcel) -> Bool {
  claim result
    == (parcel.place is :shop | :roadside(_) and every van: Van {
      every stop in @fleet.stops(van) { stop.order.id != parcel.order.id }
    })

  parcel.pickup() is not none and @fleet.van_for(parcel.order.id) is none
}

pub fn Day.waiting(self) -> List<Parcel> {
  // No parcel is forgotten. It's listed unless it has been delivered, or a van has a stop for it.
  claim every parcel in @fleet.parcels {
    result.has(parcel)
      == (parcel.place is not :delivered(_, _) and every van: Van {
        every stop in @fleet.stops(van) { stop.order.id != parcel.order.id }
      })
  }

  // None is listed twice.
  claim every i in 0..result.size {
    every j in 0..i { result[i].order.id != result[j].order.id }
  }

  @fleet.parcels.filter(parcel => @is_waiting(parcel))
}

pub fn Day.has_more_orders(self) -> Bool { @fleet.parcels.size < @orders.size }

pub fn Day.is_over(self) -> Bool {
  is_all_delivered = @fleet.parcels.all(parcel => parcel.place is :delivered(_, _))
  @now >= closing_time or (is_all_delivered and not @has_more_orders())
}

// Whether the offer was worked out from the day as it is now, for a working van that has room.
pub spec fn Day.is_fresh(self, offer: Offer) -> Bool {
  stops = @fleet.stops(offer.van)
  room = offer.van.capacity - carried(@fleet.parcels, offer.van)
  @fleet.parcels.has(offer.parcel)
    and @is_waiting(offer.parcel)
    and not @is_broken_down(offer.van)
    and offer.is_for(@roads, @start(offer.van), stops)
    and insertion.fits(offer.parcel.order.crates, room, stops, offer.slots)
}

// An offer is refused if its times no longer hold, since it might then break a promise that it
// doesn't name.
pub fn Day.accept(edit self, offer: Offer) {
  claim if (old self).is_fresh(offer) { succeeds }
  claim @fleet.parcels == old @fleet.parcels
  claim every parcel in @fleet.parcels {
    if (old self).is_waiting(parcel) and parcel.order.id != offer.parcel.order.id {
      @is_waiting(parcel)
    }
  }

  claim if succeeds { @visits(offer.van) == offer.after }
  claim if succeeds {
    every visit in @visits(offer.van) {
      offer.newly_late.has(visit) == breaks_promise((old self).visits(offer.van), visit)
    }
  }

  claim every van: Van {
    if fails or van != offer.van { @visits(van) == (old self).visits(van) }
  }

  if @is_broken_down(offer.van) { fail Refusal.broken_down }
  stops = offer.after.map(visit => visit.stop)
  after = forecast(@roads, @start(offer.van), stops)
  before = @visits(offer.van)
  prove if @is_fresh(offer) {
    offer.before == before and offer.after == after and @fleet.allows(offer.van, stops)
  } by {
    timetable.has_one_timetable(@roads, @start(offer.van), offer.before, before)
    timetable.has_one_timetable(@roads, @start(offer.van), offer.after, after)
    lemmas.fresh_route_is_allowed(self, offer, stops)
  }

  if offer.before != before or offer.after != after { fail Refusal.out_of_date }
  @fleet.reroute(offer.van, stops)
  proof lemmas.adds_no_other_stop(lemmas.Inserted {
    before: (old @fleet).stops(offer.van),
    after: stops,
    parcel: offer.parcel,
    slots: offer.slots,
  })
}

// The fleet refuses this once the parcel is aboard.
pub fn Day.take_back(edit self, order: Int) {
  claim identical(self, Day { ..old self, fleet: @fleet }) and @fleet.parcels == old @fleet.parcels
  claim every van: Van {
    if succeeds {
      @fleet.stops(van) == (old @fleet).stops(van).filter(stop => stop.order.id != order)
    }
  }

  van = @fleet.van_for(order) else fail Refusal.out_of_date
  @fleet.reroute(van, @fleet.stops(van).filter(stop => stop.order.id != order))
}

pub fn Day.move_stop(edit self, van: Van, from: Int, to: Int) {
  spec was = (old @fleet).stops(van)
  claim identical(self, Day { ..old self, fleet: @fleet }) and @fleet.parcels == old @fleet.parcels
  claim every other: Van { other == van or is_untouched(old self, self, other) }
  claim if succeeds {
    @fleet.stops(van)[to] == was[from] and @fleet.stops(van).without(to) == was.without(from)
  }

  var stops: List<Stop> = copy @fleet.stops(van)
  if not (0 <= from < stops.size and 0 <= to < stops.size) { fail Refusal.out_of_date }
  moved = stops.remove(from)
  stops.insert(to, moved)
  @fleet.reroute(van, stops)
}

pub fn Day.replan(edit self, routes: Routes) {
  claim identical(self, Day { ..old self, fleet: @fleet })
  claim if succeeds {
    @fleet.routes == routes and laws.is_fair_replan(old self, self)
  }

  if Van.all.any(van => @is_broken_down(van) and not routes[Int(van)].is_empty()) {
    fail Refusal.broken_down
  }

  @fleet.replan(routes)
}

pub fn Day.lock(edit self, order: Int, van: Van) {
  if @fleet.locked.has(order) { fail Refusal.out_of_date }
  @fleet.lock(order, van)
}

pub fn Day.unlock(edit self, order: Int) {
  if not @fleet.locked.has(order) { fail Refusal.out_of_date }
  @fleet.unlock(order)
}

// A parcel that has left its shop was counted when it was collected.
pub fn Day.can_recount(self, order: Int) -> Bool {
  @fleet.parcels.get(order)?.place == :shop and not @is_over()
}

pub fn Day.recount(edit self, order: Int, crates: RecountedCrates) {
  claim succeeds == (old self).can_recount(order)
  claim identical(self, Day { ..old self, fleet: @fleet })
  claim if succeeds { fleet.is_fair_recount(old @fleet, @fleet, order, crates) }

  if @is_over() { fail Refusal.out_of_date }
  @fleet.recount(order, crates)
}

// A van that's already in the block drives on to its end.
pub fn Day.close(edit self, block: Int) {
  claim identical(self, Day { ..old self, roads: if fails { old @roads } else { @roads } })
  claim every other: Int {
    if succeeds {
      @roads.closed.has(other) == (other == block or (old @roads).closed.has(other))
    }
  }

  if town.blocks.get(block) is none or @roads.closed.has(block) { fail Refusal.out_of_date }
  closed = @roads.closed + [block]
  @roads = Roads.without(closed) else fail Refusal.cuts_off_town
}

pub fn Day.reopen(edit self, block: Int) {
  claim succeeds == (old @roads).closed.has(block)
  claim identical(self, Day { ..old self, roads: if fails { old @roads } else { @roads } })
  claim every other: Int {
    @roads.closed.has(other) == (other != block and (old @roads).closed.has(other))
  }

  if not @roads.closed.has(block) { fail Refusal.out_of_date }
  still_closed = @roads.closed.filter(other => other != block)
  @roads = Roads.without(still_closed) else panic("opening a block can't cut anything off")
}

// The van coasts to the next corner, and its parcels wait there to be collected.
pub fn Day.break_down(edit self, van: Van) {
  spec corner = (old self).driver(van).junction
  claim fails == (old self).is_broken_down(van)
  claim if succeeds {
    @is_broken_down(van) and @driver(van).free_at == @now + repair_minutes
  }

  claim every id, parcel in old @fleet.parcels {
    @fleet.parcels[id].place
      == if parcel.place == :aboard(van) { :roadside(corner) } else { parcel.place }
  }

  claim every other: Van { other == van or is_untouched(old self, self, other) }

  if @is_broken_down(van) { fail Refusal.broken_down }
  edit driver = @drivers[Int(van)]
  driver.finish()
  driver.begin(:broken_down, @now + repair_minutes)
  @fleet.unload(van, driver.junction)
}

pub fn Day.tick(edit self) {
  claim @now == old @now + if (old self).is_over() { 0 } else { 1 }
  claim identical(@roads, old @roads)
  claim every van: Van { keeps_time(old self, self, van) }

  if @is_over() { return }
  @set_all_to_work()
  @now += 1
  for edit driver in @drivers {
    if driver.free_at <= @now { driver.finish() }
  }

  @receive_orders()
}

fn Day.set_all_to_work(edit self) {
  claim is_work_of(old self, self, 0, Van.all.size)
  claim every van: Van {
    keeps_time(old self, self, van) and laws.is_occupied(self, van)
  }

  for done, van in Van.all {
    invariant is_work_of(old self, self, 0, done)
    invariant hands_over_on_the_spot(old self, self)
    invariant every it: Van {
      Int(it) >= done or (keeps_time(old self, self, it) and laws.is_occupied(self, it))
    }

    @set_to_work(van)
  }
}

fn Day.set_to_work(edit self, van: Van) {
  claim is_work_of(old self, self, Int(van), Int(van) + 1)
  claim keeps_time(old self, self, van) and laws.is_occupied(self, van)

  if @driver(van).activity != :standing { return }
  proof fleet.no_parcel_goes_astray(@fleet, van)
  stop = @fleet.stops(van).first() else return
  edit driver = @drivers[Int(van)]
  way = @roads.way(driver.junction, stop.junction)
  proof @roads.lead_on(driver.junction, stop.junction)
  if way.first_block is some(block) {
    proof town.blocks_are_sound()
    driver.enter(town.blocks[block], @now)
  } else if stop.errand == :pickup or @now >= stop.order.opens {
    driver.begin(:handling(stop), @now + handling_minutes)
    @fleet.serve(van, @now)
  }
}

fn Day.receive_orders(edit self) {
  claim identical(self, Day { ..old self, fleet: @fleet })
  claim (old @fleet.parcels).is_prefix_of(@fleet.parcels)
  claim every van: Van { @fleet.stops(van) == (old @fleet).stops(van) }

  while @orders.get(@fleet.parcels.size) is some(order) and order.placed <= @now {
    @fleet.receive(order)
  }
}
