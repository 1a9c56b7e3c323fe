// These tests drive the vans, and compare what really happens with what the page had forecast.
import ./orders { Minute, Order }
import ./samples
import ./shift { Shift }
import ./tally { Tally }

const morning = Shift(1)

// The day once every van has finished its route, with nothing more decided.
fn driven_out(day: Day) -> Day {
  var later = copy day
  while not later.is_over()
      and Van.all.any(
        van => not later.fleet.stops(van).is_empty() or later.driver(van).activity is :driving(_)
      ) {
    later.tick()
  }

  later
}

fn delivery_time(day: Day, order: Int) -> Minute? {
  if day.fleet.parcels[order].place is :delivered(_, at) { at } else { none }
}

fn expect_it_names_the_promises_that_it_breaks(day: Day, offer: Offer) {
  var after = copy day
  after.accept(offer)
  (without, with_it) = (driven_out(day), driven_out(after))
  for id, other in day.fleet.parcels {
    was_kept = delivery_time(without, id) is some(at) and at <= other.order.due
    is_kept = delivery_time(with_it, id) is some(at) and at <= other.order.due
    expect (was_kept and not is_kept) == offer.newly_late.any(visit => visit.stop.order.id == id)
  }
}

test "after any decisions, the vans do just what was forecast" (steps: [samples.Step; 12]) {
  set_time_limit(120s)
  var shift = copy morning
  for step in steps {
    if step is :give(van, goal) and samples.next_offer(shift.day, van, goal) is some(offer) {
      expect_it_names_the_promises_that_it_breaks(shift.day, offer)
    }

    samples.take_step(edit shift, step)
  }

  day = shift.day
  ended = driven_out(day)
  for van in Van.all {
    visits = day.visits(van)
    for visit in visits.filter(it => it.stop.errand == :drop_off) {
      expect delivery_time(ended, visit.stop.order.id) == visit.at
    }

    under_way = if day.driver(van).activity is :driving(block) {
      town.blocks[block].length
    } else {
      0
    }

    expect ended.driver(van).driven - day.driver(van).driven
      == under_way + visits.sum(it => it.distance)
  }
}

test "accepting the safe suggestions never makes a stop late, all day" {
  var day = Shift(each(1, 2)).day
  while day.has_more_orders() {
    apply(edit day, :dispatch_morning)
    expect Van.all.all(van => not day.visits(van).any(visit => visit.is_late()))
    day.tick()
  }

  expect Tally(day).kept > 40
}

test "a closure names the promises that it breaks in all eight vans, and the miles that it adds" {
  before = samples.all_crossing_the_river(0)
  after = try_out(before, :close(samples.block("Town Bridge"))) else panic("two bridges are left")
  expect newly_late(before, after).map(visit => visit.stop.order.id) == [0, 1, 2, 3, 4, 5, 6, 7]
  expect newly_late(after, before).is_empty() and newly_late(after, after).is_empty()
  (direct, round) = (Tally(driven_out(before)), Tally(driven_out(after)))
  expect (direct.kept, round.missed) == (8, 8)
  expect added_distance(before, after) == round.distance - direct.distance
}

// A slow model, which follows the parcels on and off the van. `counts` has each order's crates.
fn would_overload(day: Day, van: Van, counts: [Int]) -> Bool {
  var aboard = day.fleet.parcels.filter(it => it.place == :aboard(van)).map(it => it.order.id)
  for stop in day.fleet.stops(van) {
    id = stop.order.id
    if stop.errand == :pickup { aboard.push(id) } else { aboard.retain(other => other != id) }
    if aboard.sum(it => counts[it]) > van.capacity { return true }
  }

  false
}

fn errands(day: Day, van: Van) -> List<(Int, Errand)> {
  day.fleet.stops(van).map(stop => (stop.order.id, stop.errand))
}

test "a recount changes one count, and takes its order back just if the van would be overloaded" (
  number: u8,
  steps: [samples.Step; 8],
  locks: u32,
  crates: RecountedCrates,
) {
  set_time_limit(120s)
  before = samples.with_locks(samples.shift_after(number, steps), locks).day
  for id, parcel in before.fleet.parcels {
    tried = try_out(before, :recount(id, crates))
    expect (tried is not none) == (parcel.place == :shop)
    after = tried else continue
    var parcels = copy before.fleet.parcels
    parcels[id].order = Order { ..parcel.order, crates }
    expect after.fleet.parcels == parcels
    counts = parcels.map(it => Int(it.order.crates))
    is_taken_back = Van.all.any(van => would_overload(before, van, counts))
    expect after.fleet.locked == before.fleet.locked.filter(it => not (is_taken_back and it == id))
    for van in Van.all {
      expect errands(after, van)
        == errands(before, van).filter(it => not (is_taken_back and it.0 == id))
      expect after.fleet.stops(van).all(stop => stop.order == parcels[stop.order.id].order)
    }

    expect newly_late(before, after).is_empty()
  }
}
