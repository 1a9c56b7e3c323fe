import random
import test_tabs { role, wait }
import ./rules/samples { order }
import ./scenes { figure, open_day, open_real_day, stored }

with test_tabs

test "the day waits while the page is hidden or the keys are listed, and then carries on" {
  tab = open_real_day(1)
  (is_hidden, is_paused) = (each(true, false), each(false, true))
  tab.click("Play")
  wait(2100ms)
  if is_paused { tab.click("Pause") }
  if is_hidden { tab.hide() } else { tab.click("Keys") }
  wait(2m)
  if is_hidden { tab.show() } else { tab.click("Close") }
  expect tab.texts(role(:timer)) == ["9:02"] and figure(tab, "Missed") == "0"
  wait(1s)
  expect tab.texts(role(:timer)) == [if is_paused { "9:02" } else { "9:03" }]
}

type Distraction = hide_or_show | open_or_close_keys | change_speed | play_or_pause

// A stretch out of sight passes no minute, and any other passes just as many as its beats.
test "minutes pass exactly while the day is playing and in sight, in whatever order that changes" {
  set_time_limit(120s)
  var rng = random.new(each(1..=4))
  tab = open_day([order(0, due: 900)], [])
  tab.click("Play")
  var is_hidden = false, shows_keys = false, plays = true, pace = Speed.steady
  for _ in 0..16 {
    match Distraction.all[rng.below(Distraction.all.size)] {
      :hide_or_show => {
        is_hidden = not is_hidden
        if is_hidden { tab.hide() } else { tab.show() }
      }
      _ if is_hidden => {}
      :open_or_close_keys => {
        shows_keys = not shows_keys
        tab.press(if shows_keys { "?" } else { "escape" })
      }
      _ if shows_keys => {}
      :change_speed => {
        pace = Speed.all[rng.below(Speed.all.size)]
        tab.click(pace.label)
      }
      :play_or_pause => {
        plays = not plays
        tab.press("p")
      }
    }

    before = stored(tab).now
    wait(pace.beat * 2)
    expect stored(tab).now - before
      == if plays and not is_hidden and not shows_keys { 2 } else { 0 }
  }
}
