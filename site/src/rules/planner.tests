import ./badness { Badness }
import ./decisions
import ./samples { at_front, day_after, order }

fn replanned(day: Day) -> Day {
  var after = copy day
  after.replan(better_routes(day) else return after)
  after
}

// Each order whose van changes, the added miles in hundredths, and each late order with its
// minutes.
fn outcome(day: Day) -> (List<(Int, Van)>, Distance, List<(Int, Int)>) {
  after = replanned(day)
  changed = day.fleet.parcels
    .map(it => it.order.id)
    .filter(id => day.fleet.van_for(id) != after.fleet.van_for(id))
  late = Van.all.flat_map(van => after.visits(van)).filter(visit => visit.is_late())
  (
    changed.map(id => (id + 1, after.fleet.van_for(id) else panic("no order loses its van"))),
    decisions.added_distance(day, after),
    late.map(visit => (visit.stop.order.id + 1, visit.minutes_late())),
  )
}

test "three waiting orders are placed in whichever order turns out best" {
  expect outcome(day_after(6, [])) == ([(17, :bo), (18, :esme), (19, :gus)], 1893, [])
  expect outcome(day_after(1, [])) == ([(17, :dev), (18, :bo), (19, :hana)], 2147, [(2, 1)])
}

test "after Hana breaks down, #7 moves to Gus unless it's locked" {
  expect outcome(day_after(1, [:break_down(:hana)]))
    == ([(2, :dev), (4, :esme), (7, :gus), (17, :cleo), (18, :bo), (19, :dev)], 3361, [(17, 14)])
  expect outcome(day_after(1, [:break_down(:hana), :lock(6, :cleo)]))
    == ([(2, :dev), (4, :esme), (17, :cleo), (18, :bo), (19, :dev)], 2661, [(17, 29)])
}

test "with nothing waiting, an order moves only if that's better" {
  expect outcome(day_after(2, samples.with_19_late())) == ([(19, :ada)], -472, [(19, 19)])
  expect better_routes(day_after(4, samples.giving(4, [(17, none), (18, none), (19, none)])))
    is none
}

// On High Street, Cleo is at corner 7 and Dev at 10. Corner 9 is 0.60 miles nearer to Dev, and
// corner 10 is 1.86 nearer.
test "a gain of under a mile is worth a change only if it saves a minute of lateness" {
  (corner, due, is_moved) = each((9, 200, false), (10, 200, true), (9, 110, true))
  var day = Day(100, [order(0, from: (corner, 2), to: (11, 2), due: due)])
  decisions.apply(edit day, :assign(0, :cleo, at_front))
  expect (better_routes(day) is not none) == is_moved
  expect replanned(day).fleet.van_for(0) == if is_moved { Van.dev } else { Van.cleo }
}

test "an order that no working van can hold stays waiting" {
  day = day_after(1, samples.breaking_all_but([:bo, :gus]))
  expect day.waiting().size == 16 and replanned(day).waiting().map(it => it.order.id) == [4, 16]
  expect better_routes(replanned(day)) is none
  expect better_routes(day_after(1, samples.breaking_all_but([]))) is none
}

// The rest is a slow model, written from the rules for replans in README.md.
fn is_real_gain(from: Badness, to: Badness) -> Bool {
  if (to.0, to.1) == (from.0, from.1) { from.2 - to.2 >= 100 } else { to < from }
}

// The best that accepting the suggestions can do, in any order.
fn best_by_suggestions(day: Day) -> Badness {
  ends = advice.for_waiting(day).filter_map(it => {
    best_by_suggestions(try decisions.try_out(day, decisions.accepting(try it.suggestion)))
  })

  ends.min() else badness.of_day(day)
}

fn can_move_one_more(day: Day) -> Bool {
  present = badness.of_day(day)
  for id in 0..day.fleet.parcels.size {
    if day.fleet.locked.has(id) { continue }
    without = decisions.try_out(day, :take_back(id)) else continue
    for van in Van.all {
      for drop_off in 0..=without.fleet.stops(van).size {
        for pickup in 0..=drop_off {
          slots = insertion.Slots { pickup, drop_off }
          moved = decisions.try_out(without, :assign(id, van, slots)) else continue
          if is_real_gain(present, badness.of_day(moved)) { return true }
        }
      }
    }
  }

  false
}

test "a replan places all that it can, beats the suggestions, and leaves no move worth making" (
  number: u8,
  steps: [samples.Step; 8],
  locks: u32,
) {
  set_time_limit(120s)
  day = samples.with_locks(samples.shift_after(number, steps), locks).day
  after = replanned(day)
  expect advice.for_waiting(after).all(it => it.suggestion is none)
  var by_due_time = copy day
  advice.accept_all(edit by_due_time)
  expect badness.of_day(after) <= badness.of_day(by_due_time)
  if day.waiting().size <= 4 { expect badness.of_day(after) <= best_by_suggestions(day) }
  expect not can_move_one_more(after)
  has_placed = after.waiting().size < day.waiting().size
  expect (better_routes(day) is not none)
    == (has_placed or is_real_gain(badness.of_day(day), badness.of_day(after)))
}

test "with every order of the day waiting for one van, it still beats the suggestions" {
  set_time_limit(120s)
  var day = day_after(1, samples.breaking_all_but([]))
  while day.has_more_orders() { day.tick() }
  for van in Van.all.filter(it => it != :cleo) { day.break_down(van) }
  after = replanned(day)
  expect day.waiting().size == 80 and after.fleet.stops(:cleo).size == 160
  advice.accept_all(edit day)
  expect badness.of_day(after) < badness.of_day(day)
}
