import test_tabs { css, role, wait }
import ./scenes { open_high_street, open_real_day, play, skip }

with test_tabs

test "Undo goes back to the minute of the last decision, and that's what is saved" {
  tab = open_high_street()
  expect tab.is_disabled("Undo")
  play(tab, 2)
  tab.click("Accept #3")
  tab.press("p")
  wait(5100ms)
  expect tab.texts(role(:timer)) == ["9:07"]
  tab.press("ctrl+z")
  wait(3s)
  expect tab.texts(role(:timer)) == ["9:02"] and tab.is_disabled("Undo")
  tab.reload()
  expect tab.texts(role(:timer)) == ["9:02"] and tab.is_visible("Accept #3")
}

test "a decision is saved at once, though the clock hasn't moved" {
  tab = open_high_street()
  tab.click("Accept #3")
  tab.reload()
  expect tab.texts(css(".lane.van-cleo .stop")) == ["3", "3"]
}

test "N goes round the waiting orders, and Escape closes the details" {
  tab = open_high_street()
  for heading in ["Order #2", "Order #3", "Order #2"] {
    tab.press("n")
    expect tab.texts(css(".details h2")) == [heading]
  }

  tab.press("escape")
  expect tab.texts(css(".details h2")) == ["Promises at risk"]
  tab.press("?")
  expect tab.is_visible("Play or pause")
}

test "a skip stops before a suggestion that makes an on-time stop late, and shows her the choice" {
  tab = open_real_day(1)
  skip(tab)
  expect tab.texts(role(:timer)) == ["9:00"] and tab.texts(css(".details h2")) == ["Order #19"]
  expect tab.texts(css(".lane.van-dev .stop")).has("17")
  expect tab.texts(css(".lane.van-bo .stop")).has("18")
  expect tab.texts(css(".chosen.van-hana .verdict")) == ["Makes #2 late by 1 min"]
  expect tab.is_visible("Stopped at Hana's offer for #19. Makes #2 late by 1 min.")
  tab.click("Give #19 to Hana")
  skip(tab)
  expect tab.is_visible("Day 1 ended at 14:26")
  expect tab.texts(css(".totals dd")) == ["397.6", "76", "4"]
}

test "skipping again without deciding changes nothing, and one Undo takes the skip back" {
  (number, stops_at, heading) = each((1, "9:00", "Order #19"), (6, "12:04", "Order #62"))
  tab = open_real_day(number)
  fresh = tab.stored(:local, "logbook")
  tab.click("Play")
  skip(tab)
  stopped = tab.stored(:local, "logbook")
  tab.click("Close details")
  wait(3s)
  expect tab.texts(role(:timer)) == [stops_at]
  skip(tab)
  expect tab.stored(:local, "logbook") == stopped and tab.texts(css(".details h2")) == [heading]
  expect tab.is_focused(css(".details"))
  tab.click("Undo")
  expect tab.stored(:local, "logbook") == fresh and tab.is_disabled("Undo")
}

test "a skip stops at each such suggestion in turn, and accepting them all matches par" {
  tab = open_real_day(6)
  skip(tab)
  expect tab.texts(role(:timer)) == ["12:04"]
  expect tab.is_visible("Stopped at Gus's offer for #62. Makes #60 late by 4 min.")
  tab.click("Give #62 to Gus")
  skip(tab)
  expect tab.texts(role(:timer)) == ["12:25"]
  expect tab.is_visible("Stopped at Hana's offer for #71. Makes #66 late by 17 min.")
  tab.click("Give #71 to Hana")
  skip(tab)
  expect tab.is_visible("Day 6 ended at 14:28") and tab.is_visible("You matched par.")
  expect tab.texts(css(".totals dd")) == ["435.9", "72", "8"]
}

test "a skip doesn't stop for an order that's only late itself" {
  tab = open_real_day(5)
  skip(tab)
  expect tab.is_visible("Day 5 ended at 14:17") and tab.texts(css(".misses b")) == ["#71"]
  expect tab.texts(css(".totals dd")) == ["374.4", "79", "1"]
}

test "the Day menu's words fit on a phone" {
  tab = open_high_street()
  tab.resize(360, 800)
  tab.click("Day")
  expect not tab.overflows_horizontally(role(:menu))
}

test "the keys 1, 2 and 3 choose the clock's speed" {
  tab = open_real_day(1)
  for (key, time) in [("2", "9:04"), ("3", "9:24"), ("1", "9:25")] {
    tab.press(key)
    tab.click("Play")
    wait(1010ms)
    tab.click("Pause")
    expect tab.texts(role(:timer)) == [time]
  }
}

test "a jump in time closes the details" {
  tab = open_high_street()
  for target in ["Accept #3", css(".van-ada .label")] { tab.click(target) }
  expect tab.texts(css(".details h2")) == ["Ada's van"]
  way: List<Text> = each(["Undo"], ["Day", "Start this day again"])
  for target in way { tab.click(target) }
  expect tab.texts(css(".details h2")) == ["Promises at risk"]
}
