import test_tabs { css, open_tab }

with test_tabs

test "a first visit shows a whole season that has been shared out" {
  tab = open_tab("/")
  expect tab.count(css(".night")) >= 181
  expect tab.count(css(".night .nobody")) == 0
}
