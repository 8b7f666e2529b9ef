// A shape that nothing could fit is the declarer's mistake, so it mustn't be blamed on each sender.

import headervalues { ItemHeader }
import sim
import tasks

test "a range that's empty is a panic, even if it's written as a case" {
  sim.allow_panics(1)
  (low, high) = each((10, 1), (0, -1))
  expect tasks.isolated(() => ItemHeader(:integer(low, high))) fails report
    and report.reason == :panic
}
