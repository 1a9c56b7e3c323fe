// The day that's being dispatched. Every change to it goes through this file.
import storage
import ./rules/shift { Logbook, Shift }
import ./rules/tally { Tally }

live saved = storage.slot<Logbook?>("logbook", none)
var current = resume(@saved.value)

pub live day = @current.day
pub live day_number = @current.logbook.day_number
pub live totals = Tally(@day)

fn resume(logbook: Logbook?) -> Shift {
  if logbook is some(found) and Shift.replay(found) is some(resumed) { resumed } else { Shift(1) }
}

fn save() { @saved.set(@current.logbook) }

pub fn tick() {
  @current.tick()
  save()
}
