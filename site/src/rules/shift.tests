import ./samples { at_front }

test "a saved logbook plays back to the same day" {
  var shift = Shift(2)
  shift.decide(:close(samples.block("Town Bridge")))
  for minute in 0..60 {
    if minute == 20 { shift.decide(:break_down(:cleo)) }
    for parcel in shift.day.waiting() { shift.accept(advice.offers(shift.day, parcel)[1]) }
    shift.tick()
  }

  replayed = Shift.replay(json.decode<Logbook>(json.encode(shift.logbook)))
  expect replayed == shift
}

// These are recorded, since the days that are already saved have to resume in every version.
test "each decision is saved in the words that it always was" {
  (decision, saved): (Decision, Str) = each(
    (
      :assign(2, :bo, insertion.Slots { pickup: 0, drop_off: 1 }),
      `{"assign":[2,"bo",{"pickup":0,"drop_off":1}]}`,
    ),
    (:dispatch_morning, `"accept_safe"`),
    (:accept_all, `"accept_all"`),
    (:take_back(2), `{"take_back":2}`),
    (:move_stop(:bo, 1, 2), `{"move_stop":["bo",1,2]}`),
    (:close(4), `{"close":4}`),
    (:reopen(4), `{"reopen":4}`),
    (:break_down(:bo), `{"break_down":"bo"}`),
    (:lock(2, :bo), `{"lock":[2,"bo"]}`),
    (:unlock(2), `{"unlock":2}`),
    (
      :replan([[decisions.SavedStop { order: 2, errand: :pickup }]]),
      `{"replan":[[{"order":2,"errand":"pickup"}]]}`,
    ),
    (:recount(2, 7), `{"recount":[2,7]}`),
  )
  expect json.encode(decision) == saved and json.decode<Decision>(saved) == decision
}

test "a logbook that breaks the rules isn't played back" {
  sound = Logbook {
    day_number: 1,
    opened: 100,
    now: 105,
    orders: [samples.order(0, crates: 5, due: 200)],
    entries: [],
  }

  expect Shift.replay(sound) is not none
  overload = Entry { at: 100, decision: :assign(0, :bo, at_front) }

  expect Shift.replay(Logbook { ..sound, entries: [overload] }) is none
  expect Shift.replay(Logbook { ..sound, now: 99 }) is none
  expect Shift.replay(Logbook { ..sound, orders: [samples.order(1, due: 200)] }) is none
  expect Shift.replay(Logbook { ..sound, orders: [Order { ..sound.orders[0], to: 999 }] }) is none
  for unsound in [Order { ..sound.orders[0], from: -1 }, Order { ..sound.orders[0], due: 1020 }] {
    expect Shift.replay(Logbook { ..sound, orders: [unsound] }) is none
  }

  backward = [103, 102].map(at => Entry { at, decision: :dispatch_morning })
  expect Shift.replay(Logbook { ..sound, entries: backward }) is none
}

test "no saved decision makes the page panic" (decided: [Decision; 3]) {
  entries = decided.map(decision => Entry { at: 100, decision })
  orders: List<Order> = [samples.order(0, due: 200), samples.order(1, due: 200)]
  _ = Shift.replay(Logbook { day_number: 1, opened: 100, now: 110, orders, entries })
}

// How many orders are waiting at 9:00, and the sums of the planned stops' times and distances. Then
// par's distance and missed promises.
fn figures(day_number: Int) -> (Int, Int, Int, Int, Int) {
  (day, to_beat) = (Shift(day_number).day, par(day_number))
  visits = Van.all.flat_map(van => day.visits(van))
  (minutes, distance) = (visits.sum(it => it.at), visits.sum(it => it.distance))
  (day.waiting().size, minutes, distance, to_beat.distance, to_beat.missed)
}

// These are recorded, since a day has to begin the same, and have the same par, in every version.
test figures {
  1  => (3, 10751, 4101, 39760, 4)
  2  => (3, 11274, 5151, 45327, 7)
  3  => (3, 11243, 3941, 39566, 1)
  4  => (3, 10095, 3631, 40337, 7)
  5  => (3, 10576, 3550, 37438, 1)
  6  => (3, 11230, 3596, 43594, 8)
  7  => (3, 11243, 4558, 40472, 3)
  8  => (3, 12896, 3436, 37409, 5)
  9  => (3, 11287, 4982, 41842, 6)
  10 => (4, 9606, 4028, 39202, 4)
  11 => (3, 10705, 4173, 38841, 2)
  12 => (3, 10712, 4351, 39510, 7)
}

test "a skip goes the way of par, and stops only where an on-time stop would be made late" {
  var skipped = Shift(each(1..=12))
  var played = copy skipped
  played.play_out()
  while skipped.skip() is some(offer) {
    stopped = copy skipped
    expect skipped.skip() == offer
    expect skipped == stopped
    skipped.accept(offer)
    expect not decisions.newly_late(stopped.day, skipped.day).is_empty()
  }

  expect skipped.day == played.day and Shift.replay(skipped.logbook) == skipped

  // This is how a skip used to be saved.
  expect Shift.replay(played.logbook) == played
}

test "a skip doesn't stop for orders that no van can take yet" {
  var shift = Shift(1)
  for van in Van.all { shift.decide(:break_down(van)) }
  _ = shift.skip()
  expect shift.day.now >= start_time + day.repair_minutes
}

// Hana's #2 and #4 are at the roadside.
test "a replan's routes are saved, and are checked when they're played back" {
  var shift = Shift(1)
  shift.decide(:break_down(:hana))
  shift.decide(:lock(6, :cleo))
  var wanted = copy shift.day
  advice.accept_all(edit wanted)
  var routes = copy wanted.fleet.routes
  routes.swap(Int(Van.dev), Int(Van.hana))
  expect shift.decide(decisions.replanning(routes)) fails day.Refusal.broken_down
  expect shift.decide(:replan([])) fails day.Refusal.out_of_date
  shift.decide(decisions.replanning(wanted.fleet.routes))
  expect shift.day == wanted
  expect Shift.replay(json.decode<Logbook>(json.encode(shift.logbook))) == shift
}

// Esme has #3, and her van holds six.
test "recounts are saved as decisions, and leave the orders in the logbook as they were placed" {
  var shift = Shift(1)
  shift.decide(:recount(2, 7))
  shift.decide(:recount(16, 2))
  shift.decide(:accept_all)
  expect shift.day.fleet.van_for(2) is some(van) and van.capacity == 8
  for _ in 0..60 { shift.tick() }
  expect shift.logbook.orders == demand.orders_for(1)
  saved = json.encode(shift.logbook)
  expect Shift.replay(json.decode<Logbook>(saved)) == shift
  expect json.try_decode<Logbook>(saved.replace("[2,7]", each("[2,0]", "[2,9]"))) is none
}
