// No sequence of presses, keys and reloads makes the page panic or hang.
import test_tabs
import ./helpers { open_game }

with test_tabs

test "the page survives being used at random" {
  set_time_limit(120s)
  tab = open_game()
  tab.set_frame_rate(4)
  tab.run_random_steps(70)
}
