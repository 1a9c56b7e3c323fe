import test_tabs { css, open_tab, role, wait }

with test_tabs

test "the plan names its streets and shops" {
  tab = open_tab("/")
  expect tab.count(css(".street-name")) == 40 and tab.count(css(".shop")) == 12
}

test "the clock runs only while it's playing, at the chosen speed" {
  tab = open_tab("/")
  wait(3s)
  expect tab.texts(role(:timer)) == ["9:00"]
  tab.click("Play")
  wait(3100ms)
  expect tab.texts(role(:timer)) == ["9:03"]
  tab.click("4×")
  wait(2100ms)
  tab.click("Pause")
  wait(3s)
  expect tab.texts(role(:timer)) == ["9:11"]
}

test "a reload comes back to the same minute, paused" {
  tab = open_tab("/")
  tab.click("Play")
  wait(5100ms)
  figures = tab.texts(css(".figures dd"))
  tab.reload()
  wait(3s)
  expect tab.texts(role(:timer)) == ["9:05"] and tab.texts(css(".figures dd")) == figures
}

test "a save that can't be read gives a fresh day" {
  tab = open_tab("/")
  tab.store(:local, "logbook", "[1, 2")
  tab.reload()
  expect tab.texts(role(:timer)) == ["9:00"]
}

test "clicking about at random never breaks the page" {
  set_time_limit(120s)
  open_tab("/").run_random_steps(80)
}
