import ./badness { Badness }
import ./decisions
import ./insertion { Slots }
import ./samples { order }
import ./shift { Shift }

// By 9:40 the vans are loaded and between corners, and several orders have waited too long.
fn neglected_morning(day_number: Int) -> Day {
  var day = Shift(day_number).day
  for minute in 0..40 {
    if minute == 30 { accept_all(edit day) }
    day.tick()
  }

  day
}

// Tries every place in the van's route, and leaves it to the day to refuse those that can't be
// done.
fn least_badness(day: Day, parcel: Parcel, van: Van, goal: Goal) -> Badness? {
  var found = List<Badness>()
  for drop_off in 0..=day.fleet.stops(van).size {
    for pickup in 0..=drop_off {
      tried = decisions.try_out(day, :assign(parcel.order.id, van, Slots { pickup, drop_off }))
      found.push(badness.of_day(tried else continue, goal: goal))
    }
  }

  found.min()
}

test "after any breakdown, the offers are each working van's best, with the best of all first" {
  (broken, goal) = (Van.all[each(0..Van.all.size)], each(Goal.promises, Goal.miles))
  var day = neglected_morning(each(1..=3))
  day.break_down(broken)
  expect not day.waiting().is_empty()
  for parcel in day.waiting() {
    offered = offers(day, parcel, goal: goal).map(offer => {
      var after = copy day
      after.accept(offer)
      badness.of_day(after, goal: goal)
    })

    expect offered == Van.all.filter_map(van => least_badness(day, parcel, van, goal)).sorted()
    if goal == :promises {
      expect suggestion(day, parcel) == offers(day, parcel, goal: goal)[0]
    }
  }
}

// Only Ada can get to either door in time, and she can't do both.
test "the morning's dispatch takes the most urgent order first, and leaves one that's then unsafe" {
  var day = Day(100, [order(0, due: 110), order(1, due: 109)])
  expect for_waiting(day).all(it => it.suggestion?.is_safe_for_route() == true)
  dispatch_morning(edit day)
  expect day.waiting().map(parcel => parcel.order.id) == [0]
  accept_all(edit day)
  expect day.waiting().is_empty()
}

test "an order that no working van can hold doesn't hold up the others" {
  var day = Day(100, [order(0, crates: 8, due: 200), order(1)])
  for van in [Van.cleo, :finn] { day.break_down(van) }
  accept_all(edit day)
  expect for_waiting(day) == [Advice { parcel: day.fleet.parcels[0], suggestion: none }]
  expect choices(day, day.fleet.parcels[0]).is_empty()
}
