// Runs the day's clock.
import ./attention
import ./desk

// `beat` is how long one of the day's minutes lasts.
pub table Speed | label: Str | beat: Duration {
  steady        | "1×"       | 1s
  brisk         | "4×"       | 250ms
  racing        | "20×"      | 50ms
}

pub var is_playing = false
pub var speed = Speed.steady

// The clock waits while she weighs a decision, so that what she reads is still true when she acts.
pub live is_running = @is_playing and attention.weighed is none and not desk.day.is_over()

pub fn play_or_pause() { @is_playing = not @is_playing }

pub fn set_speed(chosen: Speed) { @speed = chosen }

task keep_time {
  run while @is_running
  restart on @speed

  loop {
    await sleep(@speed.beat)
    desk.tick()
  }
}
