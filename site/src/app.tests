import test_tabs { css, open_tab }

test "the first flight's six snapshots are pegged out in order" with test_tabs {
  tab = open_tab("/")
  expect tab.texts(css(".peg")) == ["1", "2", "3", "4", "5", "6"]
}
