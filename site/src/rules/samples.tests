// Orders, days and random steps for tests.
import ./advice
import ./day { Day }
import ./decisions { Decision }
import ./insertion { Goal, Offer, Slots }
import ./orders { Crates, Minute, Order, RecountedCrates, Stop }
import ./roads { Roads }
import ./shift { Shift }
import ./survey { Cell }
import ./tally
import ./town
import ./vans { Van }

// Both new stops go ahead of any that the van has.
pub const at_front = Slots { pickup: 0, drop_off: 0 }

// By default it goes east along High Street, and has all day.
pub fn order(
  id: Int,
  from: Cell = (2, 2),
  to: Cell = (4, 2),
  crates: Crates = 1,
  opens: Minute = 0,
  due: Minute = 1440,
) -> Order {
  Order {
    id,
    from: town.junction_at(from),
    to: town.junction_at(to),
    crates,
    placed: 0,
    opens,
    due,
  }
}

pub fn pickup(order: Order) -> Stop { Stop { order, errand: :pickup, junction: order.from } }

pub fn drop_off(order: Order) -> Stop { Stop { order, errand: :drop_off, junction: order.to } }

// The id of a street's block, counting from its west or north end.
pub fn block(street: Str, along: Int = 0) -> Int {
  town.blocks.filter(it => it.street == street)[along].id
}

// Each van takes an order from its stand to the far end of Town Bridge. The order's id is the van's
// number, and it's due `spare` minutes after the van would get there.
pub fn all_crossing_the_river(spare: Int) -> Day {
  roads = Roads()
  orders = Van.all.map(van => {
    it = order(Int(van), from: van.stand, to: if van.stand.1 <= 3 { (5, 4) } else { (5, 3) })
    Order { ..it, due: 103 + roads.way(it.from, it.to).minutes + spare }
  })

  var day = Day(100, orders)
  for van in Van.all { decisions.apply(edit day, :assign(Int(van), van, at_front)) }

  day
}

pub type Step =
  | wait(u8)
  | give(Van, Goal)
  | accept_all
  | close(u8)
  | reopen
  | break_down(Van)
  | swap(Van)
  | recount(u8, RecountedCrates)

// A step that the shift refuses does nothing.
pub fn take_step(edit shift: Shift, step: Step) {
  decision: Decision = match step {
    :wait(minutes) => {
      for _ in 0..=minutes % 16 { shift.tick() }
      return
    }
    :give(van, goal) => decisions.accepting(next_offer(shift.day, van, goal) else return)
    :accept_all => :accept_all
    :close(n) => :close(Int(n) * 29 % town.blocks.size)
    :reopen => :reopen(shift.day.roads.closed.first() else return)
    :break_down(van) => :break_down(van)
    :swap(van) => :move_stop(van, 0, 1)
    :recount(n, crates) => :recount(at_its_shop(shift.day, n) else return, crates)
  }

  shift.decide(decision) catch _ { return }
}

// One of the page's own days, after those steps.
pub fn shift_after(number: u8, steps: [Step]) -> Shift {
  var shift = Shift(1 + Int(number))
  for step in steps { take_step(edit shift, step) }
  shift
}

// The van's offer for the first waiting order.
pub fn next_offer(day: Day, van: Van, goal: Goal) -> Offer? {
  advice.offers(day, try day.waiting().first(), goal: goal).first_where(it => it.van == van)
}

// The id of one of the orders that have yet to be collected.
fn at_its_shop(day: Day, n: u8) -> Int? {
  found = day.fleet.parcels.filter(parcel => parcel.place == :shop)
  if found.is_empty() { none } else { found[Int(n) % found.size].order.id }
}

// The ids of the orders that the page counts as at risk, with or without a van.
pub fn at_risk(day: Day) -> List<Int> {
  tally.running_late(day).map(visit => visit.stop.order.id)
    + tally.stranded(advice.for_waiting(day), day.now).map(parcel => parcel.order.id)
}

// One of the page's own days, with what was decided at 9:00.
pub fn day_after(number: Int, decided: [Decision]) -> Day {
  var shift = Shift(number)
  for decision in decided { shift.decide(decision) }
  shift.day
}

// Gives each order, by the number that she sees, to that van or else to the suggested one.
pub fn giving(day_number: Int, gifts: [(Int, Van?)]) -> List<Decision> {
  var decided = List<Decision>()
  for (number, van) in gifts {
    day = day_after(day_number, decided)
    offers = advice.offers(day, day.fleet.parcels[number - 1])
    offer = offers.first_where(it => van is none or van == it.van) else panic("it has no offer")
    decided.push(decisions.accepting(offer))
  }

  decided
}

// On day 2 this leaves nothing waiting, and #19 late by 57 minutes.
pub fn with_19_late() -> List<Decision> { giving(2, [(17, :dev), (19, :gus), (18, :gus)]) }

pub fn breaking_all_but(spared: [Van]) -> List<Decision> {
  Van.all.filter(van => not spared.has(van)).map(van => Decision.break_down(van))
}

// Locks each order that can be, if the bit for its id is set.
pub fn with_locks(take shift: Shift, bits: u32) -> Shift {
  var locked = shift
  for id in 0..locked.day.fleet.parcels.size {
    van = locked.day.fleet.van_for(id) else continue
    if (bits >> (id % 32)) & 1 == 1 {
      locked.decide(:lock(id, van)) catch :not_lockable { continue }
    }
  }

  locked
}
