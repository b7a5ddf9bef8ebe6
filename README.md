# frozengraph
A heap for tangled data that's built once and then shared, such as a grammar or a configuration. Freezing an object makes all that it reaches immutable, and gives one reference count to each group of objects that all reach one another. Releasing a group's last reference frees the whole group and passes the release on, so frozen cycles need no tracing collector.

Add it with `stet add PATH local/frozengraph`, where PATH is this folder. Each heap draws a random tag, so grant that in your package.stet, below the line that `stet add` wrote:

<!-- example: grant -->
```text
package local/frozengraph sha384:…
  may use Random
```

Then this runs:

<!-- example: first -->
```stet
import local/frozengraph { GraphHeap }

fn main() {
  var heap = GraphHeap<Text>()
  hen = heap.allocate("hen")
  egg = heap.allocate("egg")
  heap.add_field(hen.id, egg.id)
  heap.add_field(egg.id, hen.id)
  heap.release(egg)  // The hen's field keeps the egg alive.

  heap.freeze(hen.id)
  Console.print("{heap.reference_count(hen.id)}")  // 1, since the cycle's own fields don't count
  heap.set_value(hen.id, "duck") catch e { Console.print("{e}") }  // the object is frozen
  Console.print("{heap.release(hen)} freed")  // 2 freed
}
```

demo/main.stet freezes a recursive grammar, and then builds another on top of it.

## Calls
An object has a value of your own type, and numbered fields that are empty or refer to objects. A **`Root`** is a counted reference that you hold. It can't be copied, so releasing it twice doesn't compile. An **`Id`**, such as `root.id`, names an object without keeping it alive, and can be copied, compared and used as a key.

| Call | What it does |
|-|-|
| `allocate(value, field_count = 0)` | Creates a mutable object with empty fields, and returns its root. |
| `set_value(id, value)`, `edit_value(id, change)` | Replaces a mutable object's value, or edits it in place. |
| `set_field(id, number, target)`, `add_field(id, target)` | Writes a mutable object's field, or adds one. A target of `none` leaves it empty. |
| `freeze(id)` | Freezes all that an object reaches, and returns how many weren't frozen already. On a frozen object it does nothing, and returns 0. |
| `retain(id)` | Returns another root. |
| `release(root)` | Gives up a root, and returns how many objects that freed. |
| `thaw(top, changing)` | Makes a mutable draft of a frozen graph, in which you can change the listed objects. Returns its root, and a map from originals to their copies. |
| `discard(root)` | Gives up a root as `release` does, but frees mutable cycles too. |
| `discard_all(roots, copies = Map())` | Gives up any number of roots together, and frees what discarding each would. Given a thaw's map, it also frees the copies that nothing needs. |
| `shrink()` | Gives back memory that the heap isn't using, and returns how many slots went. |
| `value(id)`, `field(id, number)`, `field_count(id)` | Reads an object. |
| `has(id)`, `is_frozen(id)`, `size` | Whether an object is alive, whether it's frozen, and how many are alive. |
| `group_leader(id)`, `reference_count(id)` | The member that stands for an object's group, and the group's count. |

A call that can't be done fails with a `Refusal`: `:frozen`, `:not_frozen`, `:freed`, `:wrong_heap`, `:no_such_field`, `:not_reached` or `:full`. A heap is `:full` at 2^32 - 1 object slots, or 2^32 - 1 words of fields.

- **Release or discard every root.** One that's just dropped, as when a failure leaves your function early, still compiles, and keeps its object until the heap is dropped. So link objects by their fields, and not by roots inside their values.
- **Discard a mutable graph that you abandon.** Mutable objects are counted one by one, so after a `release`, an unfrozen cycle keeps itself alive until it's frozen or broken. You can still retain one of its objects, and discard that root.
- **Don't discard many roots one by one.** Each `discard` searches all the mutable objects that its root reaches, so giving up a root for each rule of a tangled grammar takes quadratic time, which is over a minute for 20,000 rules. Put them in a list, and call `heap.discard_all(roots)`. That searches once, and takes a few milliseconds.
- **Use ids and roots only with their own heap.** Every other heap refuses them, even once their object is freed or their heap dropped. There `has` and `is_frozen` answer false, `release`, `discard` and `discard_all` panic before they change anything, and the other calls fail with `:wrong_heap`. Ids from different heaps are unequal, and are different keys. Heaps are told apart by their 32-bit tags, so two given heaps are taken for one by a chance of 1 in 2^32, or about 4.3 billion. **That adds up if you have many heaps.** Among a thousand, the chance that some two share a tag is about 1 in 8,600, and among 100,000 it's about 69%. Those two give out equal ids, and take each other's ids and roots for their own. So if you mix the ids of many heaps, as keys in one map for example, keep your own record of each one's heap.

To release a root on a path that fails, catch the refusal and pass it on:

<!-- example: add_child -->
```stet
import local/frozengraph { GraphHeap, Id }

fn add_child(edit heap: GraphHeap<Text>, parent: Id<Text>, name: Str) {
  child = heap.allocate(name)
  heap.add_field(parent, child.id) catch refusal {
    heap.release(child)
    fail refusal
  }

  heap.release(child)
}
```

## Drafts
To change part of a frozen graph, thaw it and edit the copies. Then end the draft in one of two ways:

- **To finish it,** call `heap.freeze(draft.id)`, and then `heap.discard_all([], copies)`. You keep the draft's root.
- **To give it up,** call `heap.discard_all([draft], copies)`.

Always pass the map. An edit can cut a cycle of copies off from the draft's top, where neither `freeze` nor `discard` would find it. With the map, a copy only stays if a root reaches it, or a live object from outside the draft does.

<!-- example: revise -->
```stet
import local/frozengraph { GraphHeap, Id, Root }

// Returns a new version of a frozen grammar, in which a rule is renamed and begins with the top one.
fn revise(edit heap: GraphHeap<Text>, top: Id<Text>, rule: Id<Text>, name: Str) -> Root<Text> {
  (draft, copies) = heap.thaw(top, [rule])
  {
    heap.set_value(copies[rule], name)
    heap.set_field(copies[rule], 0, draft.id)
    heap.freeze(draft.id)
  } catch refusal {
    heap.discard_all([draft], copies)
    fail refusal
  }

  heap.discard_all([], copies)  // This frees any copies that the edits have cut off.
  draft
}

fn main() {
  var heap = GraphHeap<Text>()
  sum = heap.allocate("sum")
  product = heap.allocate("product", field_count: 1)
  number = heap.allocate("number")
  heap.add_field(sum.id, product.id)
  for part in [sum.id, number.id] { heap.add_field(product.id, part) }
  (product_id, number_id) = (product.id, number.id)
  heap.release(product)
  heap.release(number)
  heap.freeze(sum.id)

  // This fails, since number has no field to set.
  _ = revise(edit heap, sum.id, number_id, "integer") catch e { Console.print("{e}") }
  Console.print("{heap.size} objects")  // 3 objects

  revised = revise(edit heap, sum.id, product_id, "term")
  if heap.field(revised.id, 0) is some(rule) { Console.print(heap.value(rule)) }  // term
  Console.print("{heap.release(sum)} freed")  // 2 freed, since both versions share number
  Console.print("{heap.release(revised)} freed")  // 3 freed
}
```

**If you add objects to a draft, keep their roots until it ends,** and put them in the list: `heap.discard_all(added, copies)` after the freeze, or `added.push(draft)` first if you're giving up. Those that the finished draft reaches stay. The map doesn't know about them, so if you release their roots early and then cut off a cycle of them, it stays alive, with all that it reaches.

**`thaw(top, changing)`** copies each object that top reaches and that reaches a listed one, once. An object reaches itself, and top always counts as listed. A copy is an ordinary mutable object, with its original's value and fields. A field whose target was copied points at the copy, and the others share the frozen target. Ids inside values aren't redirected. The map keeps nothing alive, and drafts are independent of each other and outlive their original.

Top and the listed objects have to be frozen, or it fails with `:not_frozen`. If top doesn't reach one of them, it fails with `:not_reached`. It's only offered if your values can be copied.

**`discard(root)`** takes any root. Of the objects that it reaches, it frees those that nothing else needs, and returns how many. An object is needed if another root reaches it, or if a live object that this root doesn't reach does, even an abandoned one. Whatever survives is unchanged.

**`discard_all(roots, copies)`** frees just what discarding each root would, in any order, and returns how many. The roots may be frozen or mutable, and several may be for one object. Each copy in the map that's still alive counts as having one more root in the list, and those that have been freed are skipped. It panics before it changes anything if a root or a copy is another heap's.

## Giving memory back
A heap keeps what it frees for reuse, and never shrinks by itself. Call **`shrink()`** after a large release or discard:

<!-- example: shrink -->
```stet
import local/frozengraph { GraphHeap }

fn main() {
  var heap = GraphHeap<Text>()
  grammar = heap.allocate("grammar")
  tree = heap.allocate("tree")
  note = heap.allocate("note")

  heap.release(tree)
  Console.print("{heap.shrink()} slots")  // 0 slots, since the note comes after the tree's
  heap.release(note)
  Console.print("{heap.shrink()} slots")  // 2 slots
  heap.release(grammar)
}
```

It gives back every slot after the last one that holds a live object, the heap's scratch space, and all the freed blocks of fields, wherever they lie. It's never refused, and changes no object, so ids, roots and open drafts stay good. The heap then grows again as needed.

- **Live objects don't move, so vacant slots before the last live one stay,** and are reused as before. One object that outlives a large graph, and was allocated after it, can keep all of that graph's slots. An abandoned mutable cycle is alive, and does the same.
- **Shrink before you allocate again.** A new object takes the slot that was freed last, which may be the heap's last slot, and then keeps all those before it. After you discard a mutable ring of four million, `shrink()` returns 4,000,000, but if you allocate one object first, it returns 0.
- **The heap keeps 4 bytes for each slot that it gives back,** so that the id of a freed object still finds nothing once the slot is in use again.
- **The rest of your program can reuse what a shrink gives back, but the system may not get it.** Stet's allocator keeps some of what's freed, and more so in a program that uses tasks.

### When shrinking helps
Shrink when a heap has finished with a large graph, and won't soon need that room again. It helps if other parts of your program need memory next, if the graph had several million objects, or if the program has no tasks and only does this once.

**Don't shrink a heap that's about to grow back. That can leave more resident than never shrinking,** since the allocator keeps the old lists and doesn't always fit the new ones in their place. Here a heap keeps a frozen ring of a thousand Ints, and 60 times builds, freezes and releases a large ring, and shrinks. These are resident megabytes on Linux, before and after the shrink:

| The large ring | Tasks | Round 1 | Round 4 | Round 60 | Most after any shrink | With no shrinks |
|-|-|-:|-:|-:|-:|-:|
| 300,000 | no | 21 to 1 | 33 to 33 | 36 to 36 | 36 | 21 |
| 300,000 | yes | 23 to 23 | 32 to 32 | 65 to 65 | 67 | 23 |
| A million | no | 69 to 12 | 82 to 82 | 102 to 102 | 102 | 69 |
| A million | yes | 67 to 67 | 81 to 81 | 128 to 128 | 136 | 67 |
| Two million | no | 136 to 15 | 162 to 116 | 168 to 36 | 171 | 136 |
| Two million | yes | 131 to 60 | 146 to 100 | 204 to 158 | 158 | 131 |
| Four million | no | 262 to 23 | 291 to 64 | 291 to 60 | 64 | 262 |
| Four million | yes | 258 to 51 | 272 to 83 | 286 to 97 | 98 | 258 |

With tasks, the later rounds vary by about 10 MB from run to run. To repeat a row, build bench/shrinks.stet or bench/shrinks_with_tasks.stet, and run it with `rounds 1000000` or `unshrunk_rounds 1000000`.

- **What's kept isn't lost.** After 20 rounds of a million, filling other lists with 95 MB of Ints left 104 MB resident, or 132 MB with tasks. Without the shrinks, both took 163 MB.
- **A program with tasks gives it back when it sleeps.** After the 60 rounds of a million, a `tasks.sleep` of 3 s took it from 131 MB to 5 MB.
- **Values that own memory can leave more.** One shrink after a ring of four million Texts of 40 bytes went from 343 MB to 48 MB, but with tasks only from 499 MB to 237 MB.

## Speed
`freeze` is one depth-first search with union-find, and takes nearly linear time in the newly frozen objects and their fields. `release`, `set_field` and `freeze` take linear time in what they free, and `allocate` in its fields. `thaw`, the discards and `shrink` are described below, and the rest take constant time. Times are amortized for calls that change the heap, since its lists sometimes have to grow. Nothing recurses, so a graph can be of any depth.

The release that frees the object where a freeze started may also read all that it froze, once, to see whether it can all be freed together in slot order.

`thaw` takes linear time in its list, and in the objects that top reaches and their fields. It leaves out whatever was frozen by an earlier freeze than every listed object, so revising a small layer costs nothing for the base under it. `discard` takes linear time in the mutable objects that it reaches and their fields, and frees frozen groups as `release` does. `discard_all` does the same for all its roots and copies at once, and also takes linear time in those. So ending a draft takes linear time in the draft, counting any other mutable objects that you've pointed it at, and in what's freed. In test/large_discards.stet, giving up a million tangled rules with a root for each takes about a second. All three keep what they find in hash tables, which they drop when they return. In test/large_drafts.stet, thawing and discarding a layer of 200 objects takes 30 to 40 microseconds, on a base of a thousand or of a million. Copying the million too takes about 0.5 s, and discarding that takes 0.1 s, with a peak of about 220 MB for the whole program. A large tangle misses the cache, so one of four million objects with four fields each took 10 s to thaw and 4 s to discard.

`shrink` takes linear time in the heap's slots and fields. It copies all that stays, so it takes that time even if there's nothing to give back, and may need that much more memory while it runs, or more for the blocks. bench/shrinks.stet measures it:

| | Resident before | After | Time |
|-|-:|-:|-:|
| A ring of four million is released, and one of a thousand stays | 262 MB | 23 MB | 30 ms |
| The same with a hundred million | 6,224 MB | 389 MB | 470 ms |
| Eight rings with different sizes of block are released | 176 MB | 8 MB | 8 ms |
| A frozen ring of four million stays, and only scratch space goes | 262 MB | 143 MB | 90 ms |

An object takes 28 bytes, which include up to four fields, and its value as an optional, so 37 for an Int. Freezing or freeing it takes 4 more, and scratch space that depends on the graph's shape. An id or a root takes 12 bytes. Creating a heap asks the system for its tag, which takes about 0.4 microseconds.

An object with more than four fields keeps them in a block, at 4 bytes each, rounded up to a power of two. **A freed block is only reused at the same power of two,** so a heap keeps the most that it has ever needed of each size. If your objects keep changing size, it can take many times the memory that it's using, and once its blocks total 16 GB it can be `:full` even while it's empty. `shrink` gives that memory back, and those blocks then no longer count toward `:full`.

bench/grammars.stet is the load that the heap is tuned on. It freezes a grammar of two million rules, and then builds, freezes, reads and releases 50,000 small ones that point into it. Run it with `stet build bench/grammars.stet -o tmp/grammars && tmp/grammars`. Over a third of its time is the benchmark's own wait for a random id from its list. These were run side by side, on one shared machine:

| | Before `shrink` was added | After | Change in time, by paired runs |
|-|-:|-:|-:|
| bench/grammars.stet | 4.29 s, 130 MB | 4.27 s, 130 MB | between 1% less and 1% more |
| test/large_graphs.stet, with four million objects | 13.33 s, 354 MB | 13.48 s, 354 MB | up to 2% more |

Measured in the same way, drafts cost up to 2% in time and 4 MB, and tags cost 4 to 7% in time, and 12 MB for the benchmark's own lists of ids.

test/large_graphs.stet prints times for other shapes. With four million objects:

| Nanoseconds per object | Freeze | Free in slot order | Free by following fields |
|-|-:|-:|-:|
| Chains, rings, stars and small cycles | 12 to 40 | 11 to 15 | 9 to 13 |
| A tangle, with three random links from each object, which miss the cache | about 300 | 12 | about 75 |

## What's proved and what's tested
**Proved** of the tuned code itself, for any series of calls on a new heap:
- `freeze` freezes all that an object reaches and nothing else, and returns how many weren't frozen already. It changes no value or field. If it freezes an abandoned cycle that nothing else points to, it frees it.
- Two frozen objects share a count exactly when each reaches the other.
- `reference_count` equals the roots and fields that enter the group from outside it.
- A frozen object refuses all four writes. Until it's freed it stays frozen, with the same value, fields and leader.
- When `release` or `set_field` removes a group's last reference, all of the group is freed, and so is each group that this leaves with none. Nothing is freed that the group doesn't reach. Removing any other reference frees nothing.
- `thaw` copies exactly the objects that top reaches and that reach a listed one, once each, and maps them to their copies. Each copy is new and mutable, with its original's value and with its fields redirected. The only new root is for top's copy, and no other object's value, fields or group changes. It makes its checks in the order that NOTES.md gives.
- An unedited draft reads the same as its original along every path of fields, and no path from its top leads to an original that was copied.
- `discard` frees exactly the objects that its root reaches and that nothing else needs, and returns how many. Whatever survives keeps its value and fields, and stays mutable if it was. Discarding a fresh draft restores the heap's size and every count.
- `discard_all` gives up just the roots that it's given, frees exactly the objects that they or the map's live copies reach and that nothing else needs, and returns how many. Whatever survives is unchanged, as for `discard`. Giving up some roots together and then discarding one more frees the same objects as giving them all up together, which makes it the same as discarding each.
- After `discard_all` with a thaw's map, however the draft was edited or frozen, a copy is only alive if a root reaches it, or a live object that isn't one of the copies does.
- `shrink` removes exactly the slots after the last live object, and returns how many. It frees no object, and each keeps its id, value, fields, leader and count, and stays frozen or mutable. A second one straight after returns 0. Afterward freed blocks no longer count toward `:full`.
- Nothing that a root reaches is ever freed, and no field leads to a freed object. A frozen object is only alive if a root or a mutable object reaches it, and a mutable one only if a root or a field refers to it.
- A freed object's id never finds anything again, even if its slot is given back and then used again. `has`, the reads and the writes agree on which ids are alive.
- Every id and root that a heap returns has its tag, which never changes. Given an id with another tag, `has` and `is_frozen` answer false, `release`, `discard` and `discard_all` don't return, and every other call is refused, whether the id is its object or its target.
- An accepted `set_value`, `set_field` or `add_field` stores what it was given, the reads return it, and no other value or field changes. `size`, and the number that `release` returns, are exact.
- A call is only refused for the reason that it reports, and then changes nothing.
- A call is only `:full` if what it needs would take the heap past 2^32 - 1 slots, or past 16 GB of blocks, allowing 8 bytes for each field of the objects that it makes or grows. Those totals include freed slots and blocks that the heap has kept, and the retired slots that NOTES.md describes.

The proofs cover the shortcuts that the code takes for speed, such as freeing a whole graph in slot order, and a thaw's skipping of earlier freezes. They hold for counts past 2^32, and after any number of freezes.

**Where the proofs stop:**
- They're about calls that return. That no call panics or loops forever is only tested. Indexes and arithmetic that aren't proved safe are checked at run time.
- They don't rule out every leak. An abandoned mutable cycle stays alive, and keeps all that it reaches, even a draft's copies. You can abandon one without releasing a root, by overwriting the last field that leads into it. Ending a draft finds such a cycle only if a live copy or one of the roots that you pass reaches it.
- They suppose that no two heaps have the same tag, and say nothing about the chance of that. Two that do take each other's ids and roots for their own, and can free an object that you still hold. If you provide your own `Random`, the chance depends on it.
- They suppose that each root that you release or discard came from that heap, and hasn't been given up before. Those calls check the first by the root's tag, and the compiler ensures the second, as test/misuse.sh checks.
- All the calls are proved for a heap of Int. Other types of value run the same code.
- They take the definitions of "reaches" and "enters" in heap/proofs/model.stet as given.

**Only tested:**
- That a freeze never rescans a frozen group, by spoiling that group's fields first.
- That a thaw never reads an earlier freeze's fields, nor a discard those of a frozen object that it doesn't free, in the same way.
- That a thaw's check for room is exact, and counts the slots and blocks that are kept for reuse. If it let through a draft that didn't fit, the thaw would panic.
- That a shrink really frees the memory of the slots, blocks and scratch space, by reading a built program's resident memory. The tests that it falls use large loads and no tasks. That the rest of the program can reuse it is tested with tasks and without.
- That tags differ and use all 32 bits, and that ids from different heaps are different keys.
- The messages that `release` and the discards panic with. They change nothing first, but no claim or test says so.
- Running time, on graphs of a million objects.
- That a call's work doesn't grow with the rest of the heap, and that giving up many roots takes linear time, by counting steps.
- That freed slots and blocks are reused before the heap grows or is `:full`, that vacant slots are reused in the same order after a shrink, and that the shortcuts are taken.
- That `edit_value` gives your function the object's value, and keeps its change. It's proved to change nothing else.
- That the demo's helpers, and `add_child` above, leave nothing behind when they're refused, and that `revise` above leaves nothing either way.
- That an abandoned mutable cycle, and all that it reaches, is never freed early by `freeze`, or by a `release` or `set_field` that frees something that reaches it. For the discards and `shrink` that's proved.

The tests also compare the heap with a plain model that works everything out from reachability, on generated calls, random layered graphs, every graph of three objects and every graph of four that has no links from an object to itself. On larger graphs, such as grammars of 10,000 rules, they compare all but `thaw` and the discards with a plain counting heap. Neither shares anything with the proofs.

### Reading the proofs
Start with rules.stet and the claims in frozengraph.stet and drafts.stet. terms.stet and heap/proofs/model.stet define their words. The rest of heap/proofs/ only matters when you change the code:

| If you change | Its proof is in |
|-|-|
| heap/field_pool.stet | free_lists |
| heap/graph.stet | storage, changes for the counts, and shrinking and padding for slots that go and come back |
| heap/freezer.stet | search and agenda for the algorithm, and stacks, stack_steps and union_find for how the code follows it |
| heap/sweeper.stet | sweep and scope for the algorithm, and queue for how the code follows it |
| heap/runs.stet | run_sums |
| heap/thawer.stet | originals_found |
| heap/garbage.stet | garbage_found and garbage_freed |
| frozengraph.stet | calls and lifetimes |
| drafts.stet | copies and draft_paths for `thaw`, and calls for the discards |

A helper's claims begin with `if is_ready`, where you might expect a `proved require`. That would pass up to `release`, and every program that calls it would have to prove where its root came from.
