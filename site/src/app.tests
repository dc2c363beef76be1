import test_tabs { css, open_tab }

with test_tabs

test "the cliff and the notebook fit a phone" {
  tab = open_tab("/")
  tab.resize(360, 740)
  expect tab.is_visible("A Line Worth Climbing") and tab.is_visible(css(".scenery"))
  expect not tab.overflows_horizontally(css("html"))
}
