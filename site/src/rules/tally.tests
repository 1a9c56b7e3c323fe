import ./samples { order }

test "a promise is at risk until its window closes, and is then missed just once" {
  var day = Day(100, [order(0, due: 105), order(1)])
  expect stranded(advice.for_waiting(day), day.now).map(parcel => parcel.order.id) == [0]
  day.accept(advice.offers(day, day.waiting()[0])[0])
  for _ in 100..105 { day.tick() }
  expect running_late(day).size == 1 and Tally(day).missed == 0
  day.tick()
  expect running_late(day).size == 0 and Tally(day).missed == 1
  for _ in 106..120 { day.tick() }
  expect Tally(day).kept == 0 and Tally(day).missed == 1
}

expect outcome(Parcel { order: order(0, due: 105), place: :delivered(:ada, 105) }, 200) == :kept
expect outcome(Parcel { order: order(0, due: 105), place: :shop }, 106) == :missed
