import ./decisions
import ./samples { Step, at_risk, shift_after }

test "an appraisal agrees with the preview, and a safe offer puts nothing newly at risk" (
  number: u8,
  steps: [Step; 11],
) {
  set_time_limit(120s)
  day = shift_after(number, steps).day
  for parcel in day.waiting() {
    for it in appraise(day, advice.choices(day, parcel)) {
      after = decisions.try_out(day, decisions.accepting(it.offer)) else panic("it's fresh")
      expect it.newly_stranded == tally.newly_stranded(day, after)
      if it.is_safe() {
        were_at_risk = at_risk(day)
        expect at_risk(after).all(id => were_at_risk.has(id))
      }
    }
  }
}
