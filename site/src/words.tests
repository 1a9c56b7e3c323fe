import ./rules/decisions
import ./rules/insertion { Slots }
import ./rules/replans
import ./rules/samples { at_front, day_after, order }

// Ada has loaded #1 to #4 by minute 100, and would deliver them at 110, 113, 116 and 119. Taking #5
// first, by 109, delays each of them by six minutes.
fn verdict_when_due(dues: [Minute; 5], later_by: Int = 0) -> Text {
  loaded = List.filled_by(4, id => order(id, from: Van.ada.stand, to: (6, 2), due: dues[id]))
  var day = Day(88 + later_by, loaded + [order(4, due: dues[4])])
  for id in 0..4 {
    decisions.apply(edit day, :assign(id, :ada, Slots { pickup: id, drop_off: 2 * id }))
  }

  for _ in 0..12 { day.tick() }
  offer = insertion.offer_at(day.roads, day.run(:ada), day.waiting()[0], at_front)
  verdict(Appraisal(day, offer else panic("the parcel is waiting")))
}

test verdict_when_due {
  [116, 119, 122, 125, 109] => "Breaks no promise"
  [116, 119, 122, 125, 108] => "Arrives 1 min late"
  [110, 119, 121, 121, 109] => "Makes #1 late by 6 min, #3 late by 1 min, #4 late by 4 min"
  [109, 119, 100, 125, 109] => "Makes #1, #3 later still"
  [116, 112, 122, 123, 104] => "Makes #4 late by 2 min. Arrives 5 min late. Makes #2 later still"
}

// Every order is long overdue. #4 would be delivered 19 minutes after Ada sets off.
fn verdict_with_minutes_left(minutes: Int) -> Text {
  whole = verdict_when_due([600; 5], later_by: 17 * 60 - minutes - 100)
  whole.replace("Makes #1, #2, #3, #4 later still", "…")
}

test verdict_with_minutes_left {
  26 => "Arrives 403 min late. …"
  25 => "Arrives 404 min late. …. Pushes #4 past the day's end"
  20 => "Arrives 409 min late. …. Pushes #3, #4 past the day's end"
  19 => "Arrives 410 min late. …. Pushes #2, #3 past the day's end"
  10 => "Arrives 419 min late. …"
  9  => "#5 won't be delivered today. …"
}

expect verdict_when_due([1019; 5], later_by: 895)
  == "Makes #4 late by 1 min. Pushes #4 past the day's end"

expect whereabouts(Parcel { order: order(0, due: 600), place: :delivered(:bo, 600) })
  == "Delivered by Bo at 10:00, on time"

fn said_of(day: Day) -> List<Text> {
  replan = replans.propose(day) else panic("there's something better")
  harms(replan) + gains(replan)
}

// Only Ada is working, and each order fills her van. She has #1, and would deliver it in 9 minutes,
// and then #2 in 23. If #2 went first, it would take 5 minutes and #1 would take 19.
fn replan_at(now: Minute, dues: [Minute; 2]) -> List<Text> {
  var day = Day(now, [
    order(0, crates: 6, due: dues[0]),
    order(1, from: (1, 2), to: (0, 2), crates: 6, due: dues[1]),
  ])
  for van in Van.all[1..] { day.break_down(van) }
  decisions.apply(edit day, :assign(0, :ada, at_front))
  said_of(day)
}

test replan_at {
  600, [619, 605]    => []
  600, [618, 605]    => ["Makes #1 late by 1 min."]
  600, [609, 622]    => ["Delivers #2 late by 1 min."]
  600, [605, 605]    => ["#1 is 10 min later, and is now 14 min late."]
  600, [605, 623]    => []
  1000, [1019, 1005] => []
  1001, [1019, 1006] => ["Makes #1 late by 1 min.", "#1 won't be delivered today."]
  996, [1005, 1018]  => ["Delivers #2 late by 1 min."]
  997, [1006, 1018]  => ["#2 won't be delivered today."]
  1011, [600, 1016]  => ["#1 is 10 min later, and won't be delivered today."]
}

test "a replan names a stop that it makes late in another van than it was in" {
  replan = replans.propose(day_after(10, [:break_down(:bo)])) else panic("orders are waiting")
  expect replan.moves().map(move).has("#10 from Finn to Ada")
  expect harms(replan)
    == ["Makes #10 late by 16 min.", "Delivers #18 late by 5 min, #17 late by 2 min."]
}

test "a replan names the late stops that it brings forward, after those that it harms" {
  expect said_of(day_after(1, [:break_down(:cleo), :break_down(:finn), :accept_all])) == [
    "Makes #18 late by 33 min.",
    "#14 is 57 min earlier, and is now on time.",
    "#8 is 19 min earlier, and is now 42 min late.",
  ]
}

expect move(Move { order: order(2), from: :bo, to: :bo }) == "#3 moves within Bo's route"
