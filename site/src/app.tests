import test_tabs { css, open_tab }

with test_tabs

test "the first level opens with three lanes and two seesaws" {
  tab = open_tab("/")
  expect tab.is_visible("One Short")
  expect tab.count(css(".groove")) == 3 and tab.count(css(".seesaw")) == 2
}
