// Runs the day's clock, and the assistant who works as it runs.
import tab as browser_tab
import widgets/toasts
import ./attention
import ./desk
import ./rules/orders { Minute, Order }
import ./rules/shift { Spell }
import ./words

// `beat` is how long one of the day's minutes lasts.
pub table Speed | label: Str | beat: Duration {
  steady        | "1×"       | 1s
  brisk         | "4×"       | 250ms
  racing        | "20×"      | 50ms
}

pub var is_playing = false
pub var speed = Speed.steady
pub var has_assistant = false

// When the assistant paused for each order that it passed over, and for each spell of an order that
// no van could take without a late stop. It does each only once, so that Play can carry on.
var paused_for = Map<(Int, Int), Minute>()
var paused_in = Map<Spell, Minute>()

// A recount doesn't make it another order. Undo can go back to another day, which has the same ids.
fn identity(order: Order) -> (Int, Int) { (desk.day_number, order.id) }

live is_in_sight = browser_tab.visible and not attention.shows_help

// The clock waits while she weighs a decision, so that what she reads is still true when she acts.
pub live is_running = @is_playing
  and @is_in_sight
  and not attention.is_deciding
  and not desk.day.is_over()
  and not desk.is_overtaken

pub fn play_or_pause() { @is_playing = not @is_playing }

pub fn pause() { @is_playing = false }

pub fn set_assistant(is_wanted: Bool) {
  @has_assistant = is_wanted
  if is_wanted {
    attention.look_away()
    assist()
  }
}

pub fn forget_pauses() {
  @paused_for.clear()
  @paused_in.clear()
}

// For when the day has gone back, to before they happened.
pub fn forget_later_pauses() {
  @paused_for.retain((_, at) => at <= desk.day.now)
  @paused_in.retain((spell, at) => at <= desk.day.now and desk.has_begun(spell))
}

pub fn set_speed(chosen: Speed) { @speed = chosen }

task keep_time {
  run while @is_running
  restart on @speed

  loop {
    await sleep(@speed.beat)
    pass_minute()
  }
}

fn pass_minute() {
  // One of her decisions may have left an order to name, or a suggestion that's safe now and won't
  // be in a minute.
  if @has_assistant { assist() }
  if not @is_playing { return }
  desk.tick()
  if @has_assistant and not desk.day.is_over() { assist() }
}

fn assist() {
  desk.assist()
  pause_for_passed_over()
  pause_for_hard_orders()
}

fn pause_for_passed_over() {
  passed_over = desk.suggestions.filter(
    it => it.only_strands() and not @paused_for.has(identity(it.offer.parcel.order))
  )
  if passed_over.is_empty() { return }
  for it in passed_over { @paused_for[identity(it.offer.parcel.order)] = desk.day.now }
  toasts.show("Paused. {passed_over.map(words.dilemma).join(" ")}", kind: :warning)
  pause()
}

fn pause_for_hard_orders() {
  unfit = desk.waiting.filter(it => it.suggestion?.is_safe_for_route() != true)
  hard = unfit.map(it => it.parcel.order).filter(order => not @paused_in.has(desk.spell(order)))
  if hard.is_empty() { return }
  for order in hard { @paused_in[desk.spell(order)] = desk.day.now }
  toasts.show("Paused. No van can take {words.numbers(hard)} without a late stop.", kind: :warning)
  pause()
}
