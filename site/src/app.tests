import test_tabs { css, open_tab }

with test_tabs

test "the plan names its streets and shops" {
  tab = open_tab("/")
  expect tab.count(css(".street-name")) == 40 and tab.count(css(".shop")) == 12
}
