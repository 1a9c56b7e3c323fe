// The assistant, "Accept the safe ones for me". It takes the safe suggestions, and pauses the clock
// to name the orders that it can't take. Its rules are in rules/assistance.stet.
import widgets/toasts
import ./attention
import ./clock
import ./desk
import ./rules/appraisals { Appraisal }
import ./rules/assistance { Pauses, Reason }
import ./rules/orders { Order }
import ./rules/shift { Shift }
import ./words

pub var is_on = false
var pauses = Pauses()

pub fn switch(is_wanted: Bool) {
  @is_on = is_wanted
  if is_wanted {
    attention.look_away()
    work()
  }
}

// The clock calls this just before and after each minute.
pub fn work() {
  if not @is_on { return }
  take_what_is_safe()
  pause_for(:passed_over, assistance.passed_over(desk.suggestions))
  pause_for(:hard, assistance.hard(desk.waiting))
}

fn take_what_is_safe() {
  claim before Shift.accept(_, offer) {
    last Appraisal.new returned it and it.offer == offer and it.is_safe()
  }

  claim before Shift.accept(_, offer) { offer.is_safe_for_route() }
  claim never uses Shift.decide
  claim never uses Shift.adopt
  claim Shift.accept never failed

  if not desk.suggestions.any(it => it.is_safe()) { return }
  desk.change_without_undo((edit it) => assistance.take_safe_suggestions(edit it))
}

fn pause_for(reason: Reason, orders: [Order]) {
  named = @pauses.add_new(desk.current, reason, orders)
  if named.is_empty() { return }
  why = match reason {
    :passed_over =>
      desk.suggestions.filter(it => named.has(it.offer.parcel.order)).map(words.dilemma).join(" ")
    :hard => "No van can take {words.numbers(named)} without a late stop."
  }

  toasts.show("Paused. {why}", kind: :warning)
  clock.pause()
}

pub fn forget_pauses() { @pauses = Pauses() }

// For when the day has gone back, to before they happened.
pub fn forget_later_pauses() { @pauses.forget_later(desk.current) }
