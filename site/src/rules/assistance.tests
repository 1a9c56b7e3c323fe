import ./samples

test "the assistant puts nothing newly at risk, and leaves no safe suggestion" (
  number: u8,
  steps: [samples.Step; 11],
) {
  set_time_limit(120s)
  var shift = samples.shift_after(number, steps)
  were_at_risk = samples.at_risk(shift.day)
  take_safe_suggestions(edit shift)
  expect samples.at_risk(shift.day).all(id => were_at_risk.has(id))
  left = advice.for_waiting(shift.day).filter_map(it => it.suggestion)
  expect not left.any(offer => Appraisal(shift.day, offer).is_safe())
  expect Shift.replay(shift.logbook) == shift
}

// #19 is due first, but is safe only once #18 has a van.
test "the assistant takes the earliest due first, and ends its round before it looks again" {
  var shift = Shift(6)
  expect advice.earliest_due_first(shift.day).map(it => it.order.id) == [18, 17, 16]
  take_safe_suggestions(edit shift)
  expect shift.logbook.entries[1..].map(it => it.decision)
    is [:assign(17, :esme, _), :assign(16, :bo, _), :assign(18, :gus, _)]
}
