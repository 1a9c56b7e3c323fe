// The dispatcher's shift: a day, and a logbook from which that day can be played again.
import json { Json }
import ./advice { Round }
import ./day { Day, Refusal, closing_time }
import ./decisions { Decision }
import ./demand
import ./insertion { Offer }
import ./laws
import ./orders { Minute, Order }
import ./replans { Replan }
import ./tally { Tally }
import ./town
import ./vans { Van }

const start_time: Minute = 9 * 60

pub data Entry is Json { at: Minute, decision: Decision }

// This is what's saved. Reading it back goes through the same rules as the decisions first did, so
// no saved text can break them.
pub data Logbook is Json {
  day_number: Int,
  opened: Minute,
  now: Minute,
  orders: List<Order>,
  entries: List<Entry>,
}

pub type Shift { pub readonly day: Day, pub readonly logbook: Logbook }
  claim @logbook.now == @day.now
  claim every method {
    if fails { identical(self, old self) }
  }

// The shift begins with the morning's routes already under way.
pub fn Shift.new(day_number: Int) -> Shift {
  opened = demand.first_orders
  entries: List<Entry> = [Entry { at: opened, decision: :dispatch_morning }]
  logbook = Logbook {
    day_number,
    opened,
    now: start_time,
    orders: demand.orders_for(day_number),
    entries,
  }

  Shift.replay(logbook) else panic("a new logbook is sound")
}

// Returns none if the logbook tells of something that couldn't have happened.
pub fn Shift.replay(logbook: Logbook) -> Shift? {
  if not logbook.is_plausible() { return none }
  var day = Day(logbook.opened, logbook.orders)
  for entry in logbook.entries {
    if not run_until(edit day, entry.at) { return none }
    decisions.apply(edit day, entry.decision) catch _ { return none }
  }

  if run_until(edit day, logbook.now) { Shift { day, logbook } } else { none }
}

fn run_until(edit day: Day, minute: Minute) -> Bool {
  while day.now < minute and not day.is_over() { day.tick() }
  day.now == minute
}

fn Logbook.is_plausible(self) -> Bool {
  @day_number >= 1
    and is_in_the_day(@opened)
    and every id in 0..@orders.size { @orders[id].id == id and is_plausible_order(@orders[id]) }
}

fn is_plausible_order(order: Order) -> Bool {
  [order.from, order.to].all(junction => 0 <= junction < town.junctions.size)
    and [order.placed, order.opens, order.due].all(is_in_the_day)
    and Van.all.any(van => order.crates <= van.capacity)
}

fn is_in_the_day(minute: Minute) -> Bool { 0 <= minute < closing_time }

pub fn Shift.tick(edit self) {
  @day.tick()
  @logbook.now = @day.now
}

// This takes the offer that she was shown, so that it's refused if it has gone out of date.
pub fn Shift.accept(edit self, offer: Offer) {
  @day.accept(offer)
  @logbook.entries.push(Entry { at: @day.now, decision: decisions.accepting(offer) })
}

// A replan holds only for the very day that it was worked out for.
pub fn Shift.adopt(edit self, replan: Replan) {
  claim if succeeds {
    replan.before == old @day and laws.is_fair_replan(old @day, @day)
  }

  claim every van: Van {
    if succeeds { @day.visits(van) == replan.after.visits(van) }
  }

  if replan.before != @day { fail Refusal.out_of_date }
  routes = replan.after.fleet.routes
  @day.replan(routes)
  @logbook.entries.push(Entry { at: @day.now, decision: decisions.replanning(routes) })
}

pub fn Shift.decide(edit self, decision: Decision) {
  claim if decision is :dispatch_morning | :accept_all { succeeds }

  decisions.apply(edit @day, decision)
  @logbook.entries.push(Entry { at: @day.now, decision })
}

// Runs the day on, and accepts each suggestion as soon as it's made, until one would make an
// on-time stop late. Returns that one.
pub fn Shift.skip(edit self) -> Offer? {
  claim never uses Day.replan
  claim Shift.accept never failed
  claim (result is none) == @day.is_over()
  claim if result is some(offer) { not offer.newly_late.is_empty() }

  while not @day.is_over() {
    var round = Round(@day)
    while round.next(@day) is some(offer) {
      if not offer.newly_late.is_empty() { return offer }
      @accept(offer) catch _ { panic("a fresh offer is never refused") }
    }

    @tick()
  }

  none
}

// Runs the rest of the day, and accepts every suggestion as soon as it's made.
fn Shift.play_out(edit self) {
  claim Day.replan never called
  claim Shift.decide never failed
  claim @day.is_over()

  while not @day.is_over() {
    if not @day.waiting().is_empty() {
      @decide(:accept_all) catch _ { panic("a fresh offer is never refused") }
    }

    @tick()
  }
}

// The score to beat.
pub fn par(day_number: Int) -> Tally {
  var shift = Shift(day_number)
  shift.play_out()
  Tally(shift.day)
}
