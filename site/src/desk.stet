// The day that's being dispatched. Every change to it goes through this file.
import storage
import extra/undo { History }
import widgets/toasts
import ./rules/advice
import ./rules/appraisals { Appraisal, appraise }
import ./rules/day { Day, Refusal }
import ./rules/decisions { Decision }
import ./rules/fleet { Unworkable }
import ./rules/harm { Harm }
import ./rules/insertion { Offer }
import ./rules/orders { Order }
import ./rules/replans { Replan }
import ./rules/shift { Logbook, Shift }
import ./rules/tally { Tally }
import ./words

live saved = storage.slot<Logbook?>("logbook", none, on.outside_change: look_for_other_saves())
pub var current = resume(@saved.value)
var history = History<Shift>.new(max_steps: 100)

// What this tab last read or saved. Once another tab has saved something else, this one has been
// overtaken, and saves nothing until it has caught up.
var last_seen = saved_text()
pub var is_overtaken = false

pub live day = @current.day
pub live day_number = @current.logbook.day_number
pub live next_day_number = @day_number.checked_add(1) else 1
pub live totals = Tally(@day)
pub live visits = @day.all_visits()
pub live waiting = advice.for_waiting(@day)
pub live suggestions = appraise(@day, @waiting.filter_map(it => it.suggestion))
pub live running_late = tally.running_late(@day)
pub live stranded = tally.stranded(@waiting, @day.now)
pub live can_undo = @history.can_undo()

pub fn is_locked(order: Order) -> Bool { @day.fleet.locked.has(order.id) }

fn saved_text() -> Text? { Storage.get(:local, "logbook") }

fn look_for_other_saves() {
  if saved_text() is some(text) and text != @last_seen { @is_overtaken = true }
}

fn resume(logbook: Logbook?) -> Shift {
  if logbook is some(found) and Shift.replay(found) is some(resumed) { resumed } else { Shift(1) }
}

// Another version of the page may be able to resume a day that this one can't. So the text goes
// where the slot itself keeps any that it can't decode.
fn set_aside_unless_resumed() {
  text = saved_text() else return
  if @saved.value == @current.logbook { return }
  _ = Storage.set(:local, "logbook.unread", text)
  toasts.show("The saved day couldn't be read, so this is a fresh one.", kind: :error, duration: 0s)
}

task check_first_save { set_aside_unless_resumed() }

fn save() {
  // A tab that was frozen hasn't heard of the saves that it slept through.
  look_for_other_saves()
  if @is_overtaken { return }
  @saved.set(@current.logbook)
  @last_seen = saved_text()
}

// Undo's steps are forgotten, since going back to one would erase the other tab's work.
pub fn catch_up() {
  @saved.read_again()
  @current = resume(@saved.value)
  (@last_seen, @is_overtaken) = (saved_text(), false)
  @history.clear()
  set_aside_unless_resumed()
}

// For what isn't one of her decisions, and so isn't a step for Undo.
pub fn change_without_undo(make: fn(edit Shift)) {
  make(edit @current)
  save()
}

pub fn tick() { change_without_undo((edit it) => it.tick()) }

// Returns false, and tells her why, if the rules refuse the change or another tab has the day.
fn change(make: fn(edit Shift) fails Refusal | Unworkable) -> Bool {
  before = copy @current
  make(edit @current) catch e {
    reason = match e {
      Refusal(why) => words.refusal(why)
      Unworkable(why) => words.unworkable(why)
    }

    toasts.show(reason, kind: :error)
    return false
  }

  @history.record(before)
  save()
  not @is_overtaken
}

pub fn accept(offer: Offer) {
  before = copy @day
  if not change((edit it) => it.accept(offer)) { return }
  (decision, appraisal) = (decisions.accepting(offer), Appraisal(before, offer))
  if appraisal.is_safe() {
    toasts.show(words.notice(decision, []), kind: :success, duration: 2s)
  } else {
    toasts.show(words.notice(decision, ["{words.verdict(appraisal)}."]), kind: :warning)
  }
}

pub fn adopt(replan: Replan) {
  if not change((edit it) => it.adopt(replan)) { return }
  warnings = words.harms(replan)
  notice = words.notice(decisions.replanning(replan.after.fleet.routes), warnings)
  if warnings.is_empty() {
    toasts.show(notice, kind: :success, duration: 3s)
  } else {
    toasts.show(notice, kind: :warning, duration: 10s)
  }
}

pub fn decide(decision: Decision) {
  before = copy @day
  if not change((edit it) => it.decide(decision)) { return }
  warnings = words.warnings(Harm(before, @day))
  notice = words.notice(decision, warnings)
  if warnings.is_empty() {
    toasts.show(notice, duration: 3s)
  } else {
    toasts.show(notice, kind: :warning)
  }
}

pub fn go_back() {
  @history.undo(edit @current)
  save()
}

// Returns the suggestion that it stopped at. If it got nowhere, there's no step for Undo.
pub fn skip() -> Offer? {
  // Only she may make an on-time stop late.
  claim before Day.accept(_, offer) { offer.newly_late.is_empty() }

  var later = copy @current
  obstacle = later.skip()
  if later != @current and not change((edit it) => it = copy later) { return none }
  obstacle
}

pub fn start_day(number: Int) { _ = change((edit it) => it = Shift(number)) }
