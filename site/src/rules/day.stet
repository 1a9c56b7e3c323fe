// A working day, which goes by a minute at a time.
import ./driver { Driver }
import ./fleet { Fleet }
import ./insertion { Offer, Run }
import ./orders { Minute, Order, Parcel }
import ./roads { Roads }
import ./timetable { Start, Visit, breaks_promise, forecast, handling_minutes }
import ./town
import ./vans { Van }

pub const closing_time: Minute = 17 * 60

pub type Refusal = out_of_date

// `orders` has the whole day's, in the order that they're placed. The fleet has those so far.
pub type Day {
  pub readonly now: Minute,
  pub readonly fleet: Fleet,
  pub readonly roads: Roads,
  drivers: List<Driver>,
  orders: List<Order>,
}

pub fn Day.new(now: Minute, take orders: List<Order>) -> Day {
  drivers = Van.all.map(van => Driver { junction: town.junction_at(van.stand) })
  var day = Day { now, fleet: Fleet(), roads: Roads(), drivers, orders }
  day.receive_orders()
  day
}

pub fn Day.driver(self, van: Van) -> Driver { @drivers[Int(van)] }

pub fn Day.start(self, van: Van) -> Start {
  Start { junction: @driver(van).junction, minute: max(@now, @driver(van).free_at) }
}

pub fn Day.run(self, van: Van) -> Run {
  Run { van, start: @start(van), load: @fleet.load(van), stops: @fleet.stops(van) }
}

pub fn Day.visits(self, van: Van) -> List<Visit> {
  forecast(@roads, @start(van), @fleet.stops(van))
}

// The parcels that no van has been sent for.
pub fn Day.waiting(self) -> List<Parcel> {
  @fleet.parcels.filter(
    parcel => parcel.pickup() is not none and @fleet.van_for(parcel.order.id) is none
  )
}

pub fn Day.has_more_orders(self) -> Bool { @fleet.parcels.size < @orders.size }

pub fn Day.is_over(self) -> Bool {
  is_all_delivered = @fleet.parcels.all(parcel => parcel.place is :delivered(_, _))
  @now >= closing_time or (is_all_delivered and not @has_more_orders())
}

// An offer is refused if its times no longer hold, since it might then break a promise that it
// doesn't name.
pub fn Day.accept(edit self, offer: Offer) {
  claim if succeeds { @visits(offer.van) == offer.after }
  claim if succeeds {
    every visit in @visits(offer.van) {
      offer.at_risk.has(visit) == breaks_promise((old self).visits(offer.van), visit)
    }
  }

  claim every van: Van {
    if fails or van != offer.van { @visits(van) == (old self).visits(van) }
  }

  stops = offer.after.map(visit => visit.stop)
  after = forecast(@roads, @start(offer.van), stops)
  if offer.before != @visits(offer.van) or offer.after != after { fail Refusal.out_of_date }
  @fleet.replan(offer.van, stops)
}

pub fn Day.tick(edit self) {
  if @is_over() { return }
  for van in Van.all {
    if @driver(van).activity == :standing { @set_to_work(van) }
  }

  @now += 1
  for edit driver in @drivers {
    if driver.free_at <= @now { driver.finish() }
  }

  @receive_orders()
}

fn Day.set_to_work(edit self, van: Van) {
  stop = @fleet.stops(van).first() else return
  edit driver = @drivers[Int(van)]
  if @roads.way(driver.junction, stop.junction).first_block is some(block) {
    driver.enter(town.blocks[block], @now)
  } else if stop.errand == :pickup or @now >= stop.order.opens {
    driver.begin(:handling(stop), @now + handling_minutes)
    @fleet.serve(van, @now)
  }
}

fn Day.receive_orders(edit self) {
  while @orders.get(@fleet.parcels.size) is some(order) and order.placed <= @now {
    @fleet.receive(order)
  }
}
