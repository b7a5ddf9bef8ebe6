// Records which freeze froze each object. A frozen object only points to those from the same freeze
// or an earlier one, so a search for an object can skip all that was frozen before it.

// All later freezes share this number. That makes a search longer, but never wrong.
pub const last_freeze: u32 = 0xffff_ffff

pub data FreezeOrder {
  // For each slot, the number of the freeze that froze its object, if that's frozen.
  numbers: List<u32> = [],
  latest: u32 = 0,
}

pub inline fn FreezeOrder.add_slot(edit self) { @numbers.push(0) }

pub inline fn FreezeOrder.begin_freeze(edit self) {
  if @latest < last_freeze { @latest += 1 }
}

// Notes that the latest freeze has reached an object.
pub inline fn FreezeOrder.add(edit self, index: u32) { @numbers[index] = @latest }
