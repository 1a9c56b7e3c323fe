import ./advice
import ./decisions
import ./fleet { Unworkable }
import ./samples { at_front, block, order }

fn offer(day: Day, id: Int, van: Van) -> Offer {
  offers = advice.offers(day, day.fleet.parcels[id])
  offers.first_where(it => it.van == van) else panic("that van has no offer")
}

fn run_until(edit day: Day, minute: Minute) {
  for _ in day.now..minute { day.tick() }
}

// Ada's stand is one block of High Street from the shop, and three from the door.
test "a van drives to the shop, loads, and delivers" {
  var day = Day(100, [order(0)])
  day.accept(offer(day, 0, :ada))
  day.tick()
  (stand, shop) = (town.junctions[town.junction_at((1, 2))], town.junctions[order(0).from])
  expect day.driver(:ada).position(day.now).distance_to(stand.toward(shop, 0.5)) < 0.001
  run_until(edit day, 109)
  expect day.fleet.parcels[0].place == :aboard(:ada) and not day.is_over()
  day.tick()
  expect day.fleet.parcels[0].place == :delivered(:ada, 109) and day.is_over()
  high_street = town.blocks.filter(block => block.street == "High Street")
  expect day.driver(:ada).driven == high_street[1..4].sum(block => block.length)
}

test "an order arrives when it's placed, and one that's ignored keeps the day open until closing" {
  var day = Day(100, [Order { ..order(0), placed: 102 }])
  day.tick()
  expect day.waiting().is_empty() and not day.is_over()
  day.tick()
  expect day.waiting().size == 1
  run_until(edit day, 2000)
  expect day.is_over() and day.now == closing_time
}

test "an offer can't be taken twice, or once its times have slipped" {
  var day = Day(100, [order(0), order(1)])
  (first, second) = (offer(day, 0, :ada), offer(day, 1, :bo))
  day.accept(first)
  expect day.accept(first) fails Refusal.out_of_date
  day.tick()
  expect day.accept(second) fails Refusal.out_of_date
}

test "an offer is refused once a closure has changed its times, and holds again on reopening" {
  var day = Day(100, [order(0)])
  (shown, ahead) = (offer(day, 0, :ada), block("High Street", along: 3))
  day.close(ahead)
  expect day.accept(shown) fails Refusal.out_of_date
  day.reopen(ahead)
  expect day.accept(shown) succeeds
}

test "the nearest van has the cheapest offer" {
  day = Day(100, [order(0, from: (10, 5), to: (11, 5), crates: 5)])
  vans = advice.offers(day, day.fleet.parcels[0]).map(it => it.van)
  expect vans[0] == :hana and vans.size == 6 and not vans.has(:bo) and not vans.has(:gus)
}

test "a broken van's parcel is collected from the roadside by another" {
  var day = Day(100, [order(0, to: (6, 2)), order(1, from: (7, 2), to: (8, 2))])
  for id in 0..2 { day.accept(offer(day, id, :ada)) }
  run_until(edit day, 106)
  day.break_down(:ada)
  corner = town.junction_at((3, 2))
  expect day.waiting().map(parcel => parcel.place) == [:roadside(corner), :shop]
  expect day.break_down(:ada) fails Refusal.broken_down
  expect advice.offers(day, day.waiting()[0]).all(it => it.van != :ada)
  day.accept(offer(day, 0, :cleo))
  expect day.fleet.stops(:cleo)[0].junction == corner
  run_until(edit day, 195)
  expect day.fleet.parcels[0].place == :delivered(:cleo, 106 + 8 + 3 + 6)
  expect day.is_broken_down(:ada)
  day.tick()
  expect not day.is_broken_down(:ada)
}

test "a broken van takes no order until it's repaired, and can then collect its own parcel" {
  var day = Day(100, [order(0)])
  day.accept(offer(day, 0, :ada))
  run_until(edit day, 103)
  day.break_down(:ada)
  run_until(edit day, 192)
  parcel = day.waiting()[0]
  early = insertion.offer_at(day.roads, day.run(:ada), parcel, at_front) else panic("it's waiting")
  expect day.accept(early) fails Refusal.broken_down
  day.tick()
  day.accept(offer(day, 0, :ada))
  run_until(edit day, 300)
  expect day.fleet.parcels[0].place == :delivered(:ada, 193 + 3 + 4)
}

test "a van finishes the block that's closed under it, and goes round one that's ahead" {
  var day = Day(100, [order(0)])
  day.accept(offer(day, 0, :ada))
  day.tick()
  day.close(block("High Street", along: 1))
  expect day.visits(:ada).map(visit => visit.at) == [102, 109]
  day.close(block("High Street", along: 3))
  expect day.visits(:ada)[1].at > 115
  day.reopen(block("High Street", along: 3))
  expect day.visits(:ada)[1].at == 109
}

test "closing the last bridge is refused, and changes nothing" {
  var day = Day(100, [order(0)])
  for bridge in ["Abbey Bridge", "Town Bridge"] { day.close(block(bridge)) }
  expect day.close(block("Swing Bridge")) fails Refusal.cuts_off_town
  expect day.roads.closed.size == 2
}

test "reopening a block leaves the others closed, and the van still goes round those" {
  var day = Day(100, [order(0, to: (9, 2))])
  day.accept(offer(day, 0, :ada))
  closed = [0, 4, 7].map(along => block("High Street", along: along))
  reopened = closed[each(0..3)]
  var never_closed = copy day
  for id in closed {
    day.close(id)
    if id != reopened { never_closed.close(id) }
  }

  expect day.close(reopened) fails Refusal.out_of_date
  day.reopen(reopened)
  expect day.roads.closed.size == 2 and day == never_closed
  expect day.reopen(reopened) fails Refusal.out_of_date
}

test "an order can be taken back until it has been picked up" {
  var day = Day(100, [order(0)])
  day.accept(offer(day, 0, :bo))
  day.take_back(0)
  expect day.waiting().size == 1 and day.visits(:bo).is_empty()
  day.accept(offer(day, 0, :ada))
  expect day.move_stop(:ada, 1, 0) fails Unworkable.out_of_order
  run_until(edit day, 103)
  expect day.take_back(0) fails Unworkable.out_of_order
}

test "a stop moves past several others, and taking an order back leaves the rest in order" {
  var day = Day(100, [order(0), order(1), order(2)])
  van = Van.all[each(0..Van.all.size)]
  for id in 0..3 {
    last = insertion.Slots { pickup: 2 * id, drop_off: 2 * id }
    decisions.apply(edit day, :assign(id, van, last))
  }

  day.move_stop(van, 1, 5)
  day.move_stop(van, 3, 0)
  expect day.fleet.stops(van).map(stop => stop.order.id) == [2, 0, 1, 1, 2, 0]
  day.take_back(0)
  expect day.fleet.stops(van).map(stop => stop.order.id) == [2, 1, 1, 2]
  expect day.take_back(0) fails Refusal.out_of_date
  expect day.move_stop(van, 0, 4) fails Refusal.out_of_date
}

// Ada collects #1 at 102 and #2 at 105. Bo has #3.
fn with_three_locked() -> Day {
  var day = Day(100, [order(0), order(1), order(2)])
  for (id, van) in [(1, Van.ada), (0, Van.ada), (2, Van.bo)] {
    decisions.apply(edit day, :assign(id, van, at_front))
    day.lock(id, van)
  }

  day.move_stop(:ada, 2, 1)
  day
}

test "a lock ends when its parcel is collected, and no sooner" {
  var day = with_three_locked()
  run_until(edit day, 102)
  expect day.fleet.locked.sorted() == [0, 1, 2]
  day.tick()
  expect day.fleet.parcels[0].place == :aboard(:ada) and day.fleet.locked.sorted() == [1, 2]
  expect day.lock(0, :ada) fails Unworkable.not_lockable
}

test "a lock ends when it's unlocked, the order is taken back or the van breaks down" {
  (decision, left): (decisions.Decision, List<Int>) = each(
    (:unlock(1), [0, 2]),
    (:take_back(1), [0, 2]),
    (:break_down(:ada), [2]),
    (:break_down(:cleo), [0, 1, 2]),
    (:move_stop(:ada, 1, 0), [0, 1, 2]),
  )
  var day = with_three_locked()
  decisions.apply(edit day, decision)
  advice.accept_all(edit day)
  expect day.fleet.locked.sorted() == left
}

test "an order can be locked only once, and only to the van that has it" {
  var day = Day(100, [order(0)])
  expect day.lock(each(-1, 0, 1), :ada) fails Unworkable.not_lockable
  day.accept(offer(day, 0, :ada))
  expect day.lock(0, :bo) fails Unworkable.not_lockable
  expect day.unlock(0) fails Refusal.out_of_date
  day.lock(0, :ada)
  expect day.lock(0, :ada) fails Refusal.out_of_date
}

test "an order can be recounted until the day is over" {
  var day = Day(100, [order(0)])
  run_until(edit day, closing_time - 1)
  expect day.can_recount(0) and day.recount(0, 2) succeeds
  day.tick()
  expect not day.can_recount(0) and day.recount(0, 3) fails Refusal.out_of_date
}
