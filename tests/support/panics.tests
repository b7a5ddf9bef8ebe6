// Checks the panic for another heap's root or draft.

import frozengraph { Refusal }
import runtime
import sim
import tasks

pub fn expect_panic(message: Str, work: concurrent fn() fails Refusal) {
  sim.allow_panics(1)
  expect tasks.isolated(() => work()) fails tasks.StopReport { .. }
  expect runtime.last_stop() is some(stop) and stop.message.contains(message)
}

pub fn expect_panic_at_foreign_root(work: concurrent fn() fails Refusal) {
  expect_panic("the root is from another heap", work)
}
