import test_tabs { css, open_tab, role, wait }
import ./scenes { open_high_street, play }

with test_tabs

test "a tab that was left open doesn't save over what she has since done in another" {
  tab = open_high_street()
  forgotten = open_tab("/")
  tab.click("Accept #3")
  play(tab, 5)
  forgotten.press("p")
  wait(1100ms)
  tab.reload()
  expect tab.texts(role(:timer)) == ["9:05"] and tab.texts(css(".lane.van-cleo .stop")) == ["3"]
}
