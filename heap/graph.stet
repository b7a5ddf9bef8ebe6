// The shape of a heap: each object's header and fields, and the counts that decide when it's freed.
// Objects are known here by their indexes, which the caller has checked. Each of the graph's jobs
// has its own file in graph/.
//
// A count can be behind. When a field is written, its target's header is often out of the cache, so
// `retain_later` just lists the target in `deferred`, and its count goes up later. Only retains are
// deferred, so a stored count is never too high. That makes it safe to lower one that's above 1,
// and `reference_count` adds the deferred references to its answer.
//
// Anything else that goes by the stored counts has to call `count_deferred` first. Otherwise a
// release or a discard could free an object that a field still holds. A freeze does too, since it
// merges the counts of a group's members.

part graph/counts, graph/fields, graph/shrinking, graph/slots, proofs/shrinking, proofs/storage

import ./field_pool { Block, FieldPool, capacity_for, empty_field }
import ./first_objects { FirstObjects }
import ./former_slots { FormerSlots }
import ./header {
  Header, Stamp, is_generation, last_generation, mutable_stamp, pack, pooled, row_size, unpack,
  vacant_header,
}
import ./memory { cut_to }
import ./proofs/changes { fields_written, object_added }
import ./proofs/lists { added, is_distinct, updated }
import ./proofs/model { Model, Slot, is_in_group, share }
import ./proofs/padding { padding_changes_nothing }

// An index takes 32 bits, and the last one stands for an empty field.
const max_objects = 0xffff_ffff

// A header has this in place of any count that's at least as large.
pub const large_count: u32 = 0xffff_ffff

type LargeCount = Int where it >= large_count

// How many references may wait to be counted.
const max_deferred = 64

type DeferredCount = Int where 0 <= it <= max_deferred

// An object's fields, padded with empty ones. If they don't fit, it has their block's start and
// size.
pub type Row = [u32; row_size]

const empty_row: Row = [empty_field; row_size]

pub data Graph {
  headers: List<Header> = [],
  rows: List<Row> = [],
  pool: FieldPool = FieldPool(),
  // The true count of each leader whose header has `large_count`.
  large_counts: Map<u32, LargeCount> = Map(),
  // The first deferred_count of these each have a reference that their counts don't include yet.
  deferred: [u32; max_deferred] = [0; max_deferred],
  deferred_count: DeferredCount = 0,
  first_objects: FirstObjects = FirstObjects(),
  // The slots that can be reused. A freeze or a release borrows its end while it runs.
  vacant: List<u32> = [],
  // The slots after the last header that a shrink has given back.
  former: FormerSlots = FormerSlots(),
  max_slots: u32 = max_objects,
  // These are the model's, and only proofs read them.
  contents: ProofOnly<List<List<u32>?>> = proof_only([]),
  roots: ProofOnly<List<u32>> = proof_only([]),
} where rows.size == headers.size
