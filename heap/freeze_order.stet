// Records which freeze froze each object. A frozen object only points to those from the same freeze
// or an earlier one, so a search for an object can skip all that was frozen before it.

import ./proofs/model { Model }

// All later freezes share this number. That makes a search longer, but never wrong.
pub const last_freeze: u32 = 0xffff_ffff

pub data FreezeOrder {
  // For each slot, the number of the freeze that froze its object, if that's frozen.
  numbers: List<u32> = [],
  latest: u32 = 0,
}

pub inline fn FreezeOrder.add_slot(edit self) { @numbers.push(0) }

pub inline fn FreezeOrder.begin_freeze(edit self) {
  if @latest < last_freeze { @latest += 1 }
}

// Notes that the latest freeze has reached an object.
pub inline fn FreezeOrder.add(edit self, index: u32) { @numbers[index] = @latest }

pub spec fn FreezeOrder.number(self, object: Int) -> Int { @numbers.get(object) else 0 }

// No field of a frozen object leads to a later freeze.
pub spec fn FreezeOrder.is_valid(self, model: Model) -> Bool {
  opaque

  @numbers.size == model.slots.size and every object, number in @numbers {
    if model.is_frozen(object) {
      number <= @latest and every target in model.fields(object) { @number(target) <= number }
    }
  }
}

// These objects have the latest number, and the rest are as they were.
pub spec fn FreezeOrder.has_numbered(self, before: FreezeOrder, objects: [u32]) -> Bool {
  opaque

  @latest >= before.latest and @numbers.size == before.numbers.size and every object: u32 {
    @number(object) == if objects.has(object) { Int(@latest) } else { before.number(object) }
  }
}

// The only change is that this many slots have been added.
pub spec fn FreezeOrder.has_padded(self, before: FreezeOrder, count: Int) -> Bool {
  @latest == before.latest
    and @numbers.size == before.numbers.size + count
    and every object, number in @numbers { number == before.number(object) }
}

// A call that freezes nothing keeps the order valid.
pub proof fn order_lasts(order: FreezeOrder, before: Model, after: Model) {
  require order.is_valid(before), after.follows(before), after.slots.size == before.slots.size
  require every object in 0..after.slots.size {
    if after.is_frozen(object) { before.is_frozen(object) }
  }

  claim order.is_valid(after)
}

// So does a freeze that numbers just what it freezes.
pub proof fn order_extended(
  earlier: FreezeOrder,
  order: FreezeOrder,
  before: Model,
  after: Model,
  frozen: [u32],
) {
  require earlier.is_valid(before), order.has_numbered(earlier, frozen)
  require before.is_sound(), after.is_sound(), after.contents == before.contents
  require every object: u32 {
    if frozen.has(object) {
      before.is_mutable(object) and after.is_frozen(object)
    } else {
      after.is_frozen(object) == before.is_frozen(object)
    }
  }

  claim order.is_valid(after)
}

// And so does a shrink.
pub proof fn order_outlasts_shrink(
  earlier: FreezeOrder,
  order: FreezeOrder,
  before: Model,
  after: Model,
) {
  require earlier.is_valid(before), before.is_padding_of(after), after.is_sound()
  require order.latest == earlier.latest, order.numbers == earlier.numbers[..after.slots.size]

  claim order.is_valid(after)
}
