// The day that's being dispatched. Every change to it goes through this file.
import storage
import widgets/toasts
import ./rules/day { Refusal }
import ./rules/decisions { Decision }
import ./rules/fleet { Unworkable }
import ./rules/insertion { Offer }
import ./rules/shift { Logbook, Shift }
import ./rules/tally { Tally }
import ./words

live saved = storage.slot<Logbook?>("logbook", none)
var current = resume(@saved.value)

pub live day = @current.day
pub live day_number = @current.logbook.day_number
pub live totals = Tally(@day)

fn resume(logbook: Logbook?) -> Shift {
  if logbook is some(found) and Shift.replay(found) is some(resumed) { resumed } else { Shift(1) }
}

fn save() { @saved.set(@current.logbook) }

pub fn tick() {
  @current.tick()
  save()
}

// Returns false, and tells her why, if the rules refuse the change.
fn change(make: fn(edit Shift) fails Refusal | Unworkable) -> Bool {
  make(edit @current) catch e {
    reason = match e {
      Refusal(why) => words.refusal(why)
      Unworkable(why) => words.unworkable(why)
    }

    toasts.show(reason, kind: :error)
    return false
  }

  save()
  true
}

pub fn accept(offer: Offer) {
  if not change((edit it) => it.accept(offer)) { return }
  news = words.news(decisions.accepting(offer))
  if offer.is_safe() {
    toasts.show(news, kind: :success, duration: 2s)
  } else {
    toasts.show("{news} {words.verdict(offer)}.", kind: :warning)
  }
}

pub fn decide(decision: Decision) {
  before = copy @day
  if not change((edit it) => it.decide(decision)) { return }
  late = decisions.newly_late(before, @day)
  if late.is_empty() {
    toasts.show(words.news(decision), duration: 3s)
  } else {
    toasts.show("{words.news(decision)} {words.makes_late(late)}.", kind: :warning)
  }
}
