// What a freeze counts as it searches, so that it can tell afterward whether it has frozen a run.

import ./proofs/search { Tally }
import ./runs { Run, min_run_size }

pub data Totals {
  frozen_count: Int,
  // The lowest and highest slots of those objects.
  lowest: u32,
  highest: u32,
  // The fields that led back to an open group.
  cycle_count: Int,
  // The groups that have been sealed.
  group_count: Int,
}

// Returns the run that a finished search has frozen, if its objects fill enough consecutive slots.
pub inline fn Totals.run(self) -> Run? {
  if @frozen_count < min_run_size or @highest - @lowest + 1 != @frozen_count { return none }

  // One field was found to lie inside a group for each cycle, and one for each union.
  uncounted_fields = @cycle_count + @frozen_count - @group_count
  Run { first: @lowest, end: @highest + 1, uncounted_fields }
}

// The freezer keeps these numbers in place of the proof's Tally.
pub spec fn Totals.agree_with(self, tally: Tally) -> Bool {
  tally.visited.size == @frozen_count > 0
    and tally.cycle_count == @cycle_count
    and tally.group_count == @group_count
    and every object in tally.visited { @lowest <= object <= @highest }
}
