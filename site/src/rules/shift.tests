import ./samples

test "a saved logbook plays back to the same day" {
  var shift = Shift(2)
  shift.decide(:close(samples.block("Town Bridge")))
  for minute in 0..60 {
    if minute == 20 { shift.decide(:break_down(:cleo)) }
    for parcel in shift.day.waiting() { shift.accept(advice.offers(shift.day, parcel)[1]) }
    shift.tick()
  }

  replayed = Shift.replay(json.decode<Logbook>(json.encode(shift.logbook)))
  expect replayed == shift
}

test "a logbook that breaks the rules isn't played back" {
  sound = Logbook {
    day_number: 1,
    opened: 100,
    now: 105,
    orders: [samples.order(0, crates: 5, due: 200)],
    entries: [],
  }

  expect Shift.replay(sound) is not none
  overload = Entry {
    at: 100,
    decision: :assign(0, :bo, insertion.Slots { pickup: 0, drop_off: 0 }),
  }

  expect Shift.replay(Logbook { ..sound, entries: [overload] }) is none
  expect Shift.replay(Logbook { ..sound, now: 99 }) is none
  expect Shift.replay(Logbook { ..sound, orders: [samples.order(1, due: 200)] }) is none
  expect Shift.replay(Logbook { ..sound, orders: [Order { ..sound.orders[0], to: 999 }] }) is none
  for unsound in [Order { ..sound.orders[0], from: -1 }, Order { ..sound.orders[0], due: 1020 }] {
    expect Shift.replay(Logbook { ..sound, orders: [unsound] }) is none
  }

  backward = [103, 102].map(at => Entry { at, decision: :accept_safe })
  expect Shift.replay(Logbook { ..sound, entries: backward }) is none
}

test "no saved decision makes the page panic" (decided: [Decision; 3]) {
  entries = decided.map(decision => Entry { at: 100, decision })
  orders: List<Order> = [samples.order(0, due: 200), samples.order(1, due: 200)]
  _ = Shift.replay(Logbook { day_number: 1, opened: 100, now: 110, orders, entries })
}
