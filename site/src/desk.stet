// The day that's being dispatched. Every change to it goes through this file.
import ./rules/shift
import ./rules/tally { Tally }

pub var day_number = 1
pub var day = shift.morning(1)
pub live totals = Tally(@day)

pub fn tick() { @day.tick() }
