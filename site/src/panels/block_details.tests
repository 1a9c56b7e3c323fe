import test_tabs { BrowserTab, css }
import ../rules/samples { block }
import ../scenes { open_high_street }

with test_tabs

fn find(tab: BrowserTab, street: Str) {
  tab.type("Find a street", street)
  tab.press("enter")
}

// The way round is by Bell Lane, College Street and Northgate, which take 3, 3 and 2 minutes.
test "closing a block first names the promise that it risks, and reopening it saves that" {
  tab = open_high_street()
  tab.click(css("[data-block='{block("High Street", along: 4)}']"))
  expect tab.texts(css(".effect")) == ["+1.1 mi. Makes #1 late by 1 min."]
  expect tab.count(css(".barrier")) == 0
  tab.click("Close this block")
  expect tab.count(css(".barrier")) == 1 and tab.texts(css(".van-stop time")) == ["9:19"]
  expect tab.texts(css(".closure")) == ["High Street Bell Lane to Northgate"]
  tab.click(css(".closure"))
  expect tab.texts(css(".van-stop .shift")) == ["−6"]
  tab.click("Reopen this block")
  expect tab.count(css(".barrier")) == 0 and tab.count(css(".van-stop")) == 0
}

test "the last bridge has to stay open" {
  tab = open_high_street()
  for bridge in ["abbey b", " Town"] {
    find(tab, bridge)
    tab.click("Close this block")
  }

  find(tab, "swing")
  expect tab.is_visible("It has to stay open, or part of the town would be cut off.")
  expect not tab.is_visible("Close this block")
}
