import test_tabs { css }
import ./playing { open_game }

test "the first flight's six snapshots are pegged out in order" with test_tabs {
  tab = open_game()
  expect tab.texts(css(".peg")) == ["1", "2", "3", "4", "5", "6"]
}
