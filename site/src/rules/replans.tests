import json
import ./decisions
import ./insertion { Slots }
import ./samples { at_front, day_after, order }
import ./shift { Logbook, Shift }

fn proposed(day: Day) -> Replan { propose(day) else panic("there's something better") }

fn numbered(moves: [Move]) -> List<(Int, Van?, Van)> {
  moves.map(it => (it.order.id + 1, it.from, it.to))
}

test "it lists each order that's given or moved, and none that's only delayed" {
  replan = proposed(day_after(1, [:break_down(:hana)]))
  expect numbered(replan.moves()) == [
    (2, none, :dev), (4, none, :esme), (7, :cleo, :gus), (17, none, :cleo), (18, none, :bo),
    (19, none, :dev),
  ]
  expect Van.all.filter(van => replan.changes(van)) == [:bo, :cleo, :dev, :esme, :gus]
}

// Ada would drive past #2's shop and door to fetch #1, and then come back.
test "an order that only changes its place is listed, but not the locked one that it passes" {
  var day = Day(100, [order(0, from: (5, 2), to: (6, 2)), order(1)])
  for van in Van.all[1..] { day.break_down(van) }
  decisions.apply(edit day, :assign(0, :ada, at_front))
  decisions.apply(edit day, :assign(1, :ada, Slots { pickup: 2, drop_off: 2 }))
  day.lock(0, :ada)
  expect numbered(proposed(day).moves()) == [(2, :ada, :ada)]
  day.lock(1, :ada)
  expect propose(day) is none
}

test "a replan is refused once anything has changed, even if its routes are still possible" {
  var shift = Shift(1)
  shift.decide(:break_down(:hana))
  replan = proposed(shift.day)
  match each(0..5) {
    0 => shift.tick()
    1 => shift.decide(:lock(0, :ada))
    2 => shift.decide(:close(samples.block("Town Bridge")))
    3 => shift.decide(:take_back(6))
    else => shift.decide(:accept_all)
  }

  untouched = copy shift
  expect shift.adopt(replan) fails day.Refusal.out_of_date
  expect shift == untouched
}

// When each parcel that has a van is really delivered, if nothing more is decided.
fn deliveries(day: Day) -> Map<Int, Int> {
  var later = copy day, found = Map<Int, Int>()
  while not later.is_over() and not later.all_visits().is_empty() { later.tick() }
  for id, parcel in later.fleet.parcels {
    if parcel.place is :delivered(_, at) and day.fleet.van_for(id) is not none { found[id] = at }
  }

  found
}

fn lateness(visits: [Visit]) -> List<(Int, Int)> {
  visits.map(visit => (visit.stop.order.id, visit.minutes_late())).sorted()
}

test "a replan names just what happens when the day is driven out, and survives a reload" (
  number: u8,
  steps: [samples.Step; 11],
  locks: u32,
) {
  set_time_limit(120s)
  var shift = samples.with_locks(samples.shift_after(number, steps), locks)
  replan = propose(shift.day) else return
  shift.adopt(replan)
  expect shift.day == replan.after
  expect Shift.replay(json.decode<Logbook>(json.encode(shift.logbook))) == shift
  (without, with_it) = (deliveries(replan.before), deliveries(shift.day))
  for id, parcel in shift.day.fleet.parcels {
    at = with_it.get(id) else continue
    (was, due) = (without.get(id), parcel.order.due)
    is_new = replan.before.is_waiting(replan.before.fleet.parcels[id])
    expect lateness(replan.newly_late()).has((id, at - due))
      == (was is some(then) and then <= due < at)
    expect lateness(replan.late_arrivals()).has((id, at - due)) == (is_new and due < at)
    if was is some(then) {
      expect replan.retimed().any(((it, by)) => it.stop.order.id == id and by == at - then)
        == (due < then and then != at)
    }
  }
}
