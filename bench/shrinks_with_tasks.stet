// The same loads as shrinks.stet, in a program that uses tasks, which keeps freed memory for
// longer.

import tasks
import ./shrinks { run_load }

fn main() {
  run_load()
  _ = tasks.sleep(1ms)
}
