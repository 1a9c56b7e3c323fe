import ./samples { order }

test "a promise is at risk until its window closes, and is then missed just once" {
  var day = Day(100, [order(0, due: 105), order(1)])
  expect stranded(advice.for_waiting(day), day.now).map(parcel => parcel.order.id) == [0]
  day.accept(advice.offers(day, day.waiting()[0])[0])
  for _ in 100..105 { day.tick() }
  expect running_late(day).size == 1 and Tally(day).missed == 0
  day.tick()
  expect running_late(day).size == 0 and Tally(day).missed == 1
  for _ in 106..120 { day.tick() }
  expect Tally(day).kept == 0 and Tally(day).missed == 1
}

test "every van's late drop-off is at risk, and ends up in its own row and in the totals" {
  (spare, late) = each((0, 0), (-1, 1))
  var day = samples.all_crossing_the_river(spare)
  at_risk = running_late(day).map(visit => visit.stop.order.id)
  expect at_risk == List.filled_by(8 * late, id => Int(id))
  legs = Van.all.map(van => day.visits(van)[1].distance)
  while not day.is_over() { day.tick() }
  for i, van in Van.all {
    expect Tally.of_van(day, van) == Tally { distance: legs[i], kept: 1 - late, missed: late }
  }

  expect Tally(day) == Tally { distance: legs.sum(), kept: 8 - 8 * late, missed: 8 * late }
}

test "a waiting order is at risk only while its window is open and no van could meet it" {
  day = Day(100, [order(0, due: 99), order(1, due: 100), order(2, due: 108), order(3, due: 109)])
  expect stranded(advice.for_waiting(day), day.now).map(parcel => parcel.order.id) == [1, 2]
}

test "a breakdown newly strands an order only if that was going to be on time" {
  (due, count) = each((109, 1), (108, 0))
  var day = Day(100, [order(0, due: due)])
  advice.accept_all(edit day)
  var after = copy day
  after.break_down(:ada)
  expect newly_stranded(day, after).size == count
}

expect outcome(Parcel { order: order(0, due: 105), place: :delivered(:ada, 105) }, 200) == :kept
expect outcome(Parcel { order: order(0, due: 105), place: :shop }, 106) == :missed

// Only Ada, whose van holds six, could be in time, and only if it's due at 109.
test "a recount newly strands an order only if that was going to be on time" {
  (due, count) = each((109, 1), (108, 0))
  var day = Day(100, [order(0, due: due)])
  if each(true, false) { advice.accept_all(edit day) }
  var after = copy day
  after.recount(0, 7)
  expect newly_stranded(day, after).size == count
}
