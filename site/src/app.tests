// The page as a whole. Every other test is filed by its subject.
import test_tabs
import ./helpers/opening { open_page }

with test_tabs

test "random use never breaks the page" {
  set_time_limit(5m)
  open_page().run_random_steps(40)
}
