// Runs the day's clock.
import tab as browser_tab
import ./assistant
import ./attention
import ./desk

// `beat` is how long one of the day's minutes lasts.
pub table Speed | label: Str | beat: Duration {
  steady        | "1×"       | 1s
  brisk         | "4×"       | 250ms
  racing        | "20×"      | 50ms
}

pub var is_playing = false
pub var speed = Speed.steady

live is_in_sight = browser_tab.visible and not attention.shows_help

// The clock waits while she weighs a decision, so that what she reads is still true when she acts.
pub live is_running = @is_playing
  and @is_in_sight
  and not attention.is_deciding
  and not desk.day.is_over()
  and not desk.is_overtaken

pub fn play_or_pause() { @is_playing = not @is_playing }

pub fn pause() { @is_playing = false }

pub fn set_speed(chosen: Speed) { @speed = chosen }

task keep_time {
  run while @is_running
  restart on @speed

  loop {
    await sleep(@speed.beat)
    pass_minute()
  }
}

fn pass_minute() {
  // One of her decisions may have left an order to name, or a suggestion that's safe now and won't
  // be in a minute.
  assistant.work()
  if not @is_playing { return }
  desk.tick()
  if not desk.day.is_over() { assistant.work() }
}
