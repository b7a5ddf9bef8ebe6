# frozengraph
This is a heap for tangled data that you build once and then share unchanged, such as a grammar or a configuration. Reference counting can't usually free such data, because the objects in a cycle keep each other alive.

Here you freeze the graph once it's built. That makes it immutable, and gives one reference count to each **group** of objects that all reach one another. Releasing a group's last reference frees the whole group and passes the release on, so frozen cycles need no tracing collector.

## Build, freeze and release a graph
Add the package with `stet add PATH local/frozengraph`, where PATH is this folder. Each heap draws a random tag, so grant that in your package.stet, below the line that `stet add` wrote:

<!-- example: grant -->
```text
package local/frozengraph sha384:…
  may use Random
```

This program builds a cycle of two objects, freezes it and frees it:

<!-- example: first -->
```stet
import local/frozengraph { GraphHeap }

fn main() {
  var heap = GraphHeap<Text>()
  hen = heap.allocate("hen")
  egg = heap.allocate("egg")
  heap.add_field(hen.id, egg.id)
  heap.add_field(egg.id, hen.id)
  heap.release(egg)  // The hen's field keeps the egg alive.

  heap.freeze(hen.id)
  Console.print("{heap.reference_count(hen.id)}")  // 1, since the cycle's own fields don't count
  heap.set_value(hen.id, "duck") catch e { Console.print("{e}") }  // the object is frozen
  Console.print("{heap.release(hen)} freed")  // 2 freed
}
```

An object has a value of your own type, and numbered fields that are empty or refer to objects. A **`Root`** is a counted reference that you hold. It can't be copied, so releasing it twice doesn't compile. An **`Id`**, such as `hen.id`, names an object without keeping it alive, and can be copied, compared and used as a key.

For a longer example, demo/main.stet freezes a recursive grammar, and then builds another on top of it.

### Calls
| Call | What it does |
|-|-|
| `allocate(value, field_count = 0)` | Creates a mutable object with empty fields, and returns its root. |
| `set_value(id, value)`, `edit_value(id, change)` | Replaces a mutable object's value, or edits it in place. |
| `set_field(id, number, target)`, `add_field(id, target)` | Writes a mutable object's field, or adds one. A target of `none` leaves it empty. |
| `freeze(id)` | Freezes all that an object reaches, and returns how many weren't frozen already. On a frozen object it does nothing, and returns 0. |
| `retain(id)` | Returns another root. |
| `release(root)` | Gives up a root, and returns how many objects that freed. |
| `thaw(top, changing)` | Makes a mutable draft of a frozen graph, in which you can change the listed objects. Returns its root, and a map from originals to their copies. |
| `discard(root)` | Gives up a root as `release` does, but frees mutable cycles too. |
| `discard_all(roots, copies = Map())` | Gives up any number of roots together, and frees what discarding each would. Given a thaw's map, it also frees the copies that nothing needs. |
| `shrink()` | Gives back memory that the heap isn't using, and returns how many slots went. |
| `value(id)`, `field(id, number)`, `field_count(id)` | Reads an object. |
| `has(id)`, `is_frozen(id)`, `size` | Says whether an object is alive, whether it's frozen, and how many are alive. |
| `group_leader(id)`, `reference_count(id)` | Returns the member that stands for an object's group, or the group's count. |

A call that can't be done changes nothing, and fails with a `Refusal`: `:frozen`, `:not_frozen`, `:freed`, `:wrong_heap`, `:no_such_field`, `:not_reached` or `:full`. A heap is `:full` at 2^32 - 1 slots, each of which holds one object, or at 2^32 - 1 words (16 GB) of blocks, which hold the fields of objects that have more than four. NOTES.md has the finer rules.

### Give up every root
A root that's just dropped, as when a failure leaves your function early, still compiles, and keeps its object until the heap is dropped. So link objects by their fields, and not by roots inside their values. On a path that fails, catch the refusal, release the root and pass the refusal on:

<!-- example: add_child -->
```stet
import local/frozengraph { GraphHeap, Id }

fn add_child(edit heap: GraphHeap<Text>, parent: Id<Text>, name: Str) {
  child = heap.allocate(name)
  heap.add_field(parent, child.id) catch refusal {
    heap.release(child)
    fail refusal
  }

  heap.release(child)
}
```

**Discard a mutable graph that you abandon.** Mutable objects are counted one by one, so after a `release`, an unfrozen cycle keeps itself alive until it's frozen or broken. You can still retain one of its objects, and discard that root.

`discard` takes any root. Of the objects that it reaches, it frees those that nothing else needs, and leaves the rest unchanged. An object is needed if another root reaches it, or if a live object that this root doesn't reach does, even an abandoned one.

**Don't discard many roots one by one.** Each `discard` searches all the mutable objects that its root reaches, so giving up a root for each of 20,000 tangled rules takes over a minute. `discard_all(roots)` frees the same objects with one search, in a few milliseconds. Its roots may be frozen or mutable, in any order, and several may be for one object.

### Use ids and roots only with their own heap
Every other heap refuses them, even once their object is freed or their heap dropped. There `has` and `is_frozen` answer false, `release` and the discards panic before they change anything, and the other calls fail with `:wrong_heap`. Ids from different heaps are unequal, and are different keys.

Heaps are told apart by their 32-bit tags, so two given heaps are taken for one by a chance of 1 in 4.3 billion. **That adds up if you have many heaps.** The chance that some two share a tag is about 1 in 8,600 among a thousand, and 69% among 100,000. Those two give out equal ids, take each other's ids and roots for their own, and can free an object that you still hold. So if you mix the ids of many heaps, as keys in one map for example, keep your own record of each one's heap.

## What's proved and what's tested
These are **proved** of the code that runs, with all its shortcuts, for any series of calls on a new heap:
- `freeze` freezes all that an object reaches and nothing else, and changes no value or field. It frees an abandoned cycle that it has frozen, if nothing else points to that.
- Two frozen objects share a count exactly when each reaches the other, and that count equals the roots and fields that enter their group from outside. This holds past 2^32.
- A frozen object refuses every write. Until it's freed it stays frozen, with the same value, fields and leader.
- Removing a group's last reference frees all of it, and each group that this leaves with none, but nothing that it doesn't reach. Removing any other reference frees nothing.
- Nothing that a root reaches is ever freed, and no field leads to a freed object. A frozen object is only alive if a root or a mutable object reaches it, and a mutable one only if a root or a field refers to it.
- A freed object's id never finds anything again, and another heap's ids and roots are never accepted.
- `set_value`, `set_field` and `add_field` store what they're given, and change no other value or field. The reads return what was stored.
- A call is only refused for the reason that it reports, and then changes nothing. It's only `:full` if it would take the heap past one of the two limits, allowing 8 bytes for each field of the objects that it makes or grows. Freed slots and blocks that the heap has kept count toward those, and so do the retired slots that NOTES.md describes.
- The discards free exactly the objects that their roots, or a map's live copies, reach and that nothing else needs. The survivors are unchanged, and giving up roots together frees what discarding each would.
- `thaw` copies just the objects that the next section describes, and changes no other object's value, fields or group. It makes its checks in the order that NOTES.md gives. An unedited draft reads the same as its original along every path, and leads to no original that was copied. Discarding it restores the heap's size and every count.
- After a draft is ended with its map, however it was edited, a copy is only alive if a root reaches it, or a live object that isn't one of the copies does.
- `shrink` removes exactly the slots after the last live object, and frees or changes no object. Freed blocks then no longer count toward `:full`, and a second shrink straight after returns 0.
- `size` is exact, and so are the numbers that `freeze`, `release`, the discards and `shrink` return.

**The proofs have limits:**
- They're about calls that return. That no call panics or loops forever is only tested. Indexes and arithmetic that aren't proved safe are checked at run time.
- They don't rule out every leak. An abandoned mutable cycle stays alive, and keeps all that it reaches, even a draft's copies. You can abandon one without releasing a root, by overwriting the last field that leads into it. Ending a draft finds such a cycle only if a live copy or one of the roots that you pass reaches it.
- They suppose that no two heaps have the same tag, and say nothing about the chance of that. If you provide your own `Random`, the chance depends on it.
- They suppose that each root that you give up came from that heap, and hasn't been given up before. The heap checks the first by the root's tag, and the compiler ensures the second.
- All the calls are proved for a heap of Int. Other types of value run the same code.
- They take the definitions of "reaches" and "enters" in heap/proofs/model.stet as given.

These are **only tested:**
- The calls take the times that are given below, and their shortcuts are taken. A freeze never rescans a frozen group, a thaw doesn't read the fields of an earlier freeze, and a discard doesn't read those of a frozen object that it doesn't free.
- Freed slots and blocks are reused before the heap grows or is `:full`, and vacant slots are reused in the same order after a shrink.
- A thaw's check for room is exact. If it let through a draft that didn't fit, the thaw would panic.
- A shrink really frees memory. That resident memory falls is tested with large loads and no tasks, and that the program can reuse it is tested with tasks and without.
- Tags differ and use all 32 bits, and ids from different heaps are different keys.
- `release` and the discards panic with the right messages. They change nothing first, but no claim or test says so.
- `edit_value` gives your function the object's value, and keeps its change. It's proved to change nothing else.
- `freeze`, `release` and `set_field` never free an abandoned mutable cycle early, or what it reaches. For the discards and `shrink` that's proved.
- This page's examples run as shown. `add_child` and the demo's helpers leave nothing behind when they're refused, and `revise` leaves nothing either way.

The tests also compare the heap with two plain models, which share nothing with the proofs. One checks every call on small graphs. The other checks all but `thaw` and the discards on graphs of up to 10,000 rules.

## Drafts
To change part of a frozen graph, call `thaw(top, changing)` and edit the copies. It copies top, and each object that top reaches and that reaches top or a listed one, once each. An object counts as reaching itself. A copy is an ordinary mutable object, with its original's value and fields. A field whose target was copied points at the copy, and the others share the frozen target. Ids inside values aren't redirected. Drafts are independent of each other, and outlive their original.

Top and the listed objects have to be frozen, or the thaw fails with `:not_frozen`. If top doesn't reach one of them, it fails with `:not_reached`. It's only offered if your values can be copied.

You get the draft's root, and a map from originals to copies, which keeps nothing alive. End the draft in one of two ways:

- **To finish it,** call `heap.freeze(draft.id)`, and then `heap.discard_all([], copies)`. You keep the draft's root.
- **To give it up,** call `heap.discard_all([draft], copies)`.

**Always pass the map.** An edit can cut a cycle of copies off from the draft's top, where neither `freeze` nor `discard` would find it. `discard_all` treats each live copy in the map as one more root in its list, and skips those that have been freed. If the map is another heap's, it panics before it changes anything.

<!-- example: revise -->
```stet
import local/frozengraph { GraphHeap, Id, Root }

// Returns a new version of a frozen grammar, in which a rule is renamed and begins with the top one.
fn revise(edit heap: GraphHeap<Text>, top: Id<Text>, rule: Id<Text>, name: Str) -> Root<Text> {
  (draft, copies) = heap.thaw(top, [rule])
  {
    heap.set_value(copies[rule], name)
    heap.set_field(copies[rule], 0, draft.id)
    heap.freeze(draft.id)
  } catch refusal {
    heap.discard_all([draft], copies)
    fail refusal
  }

  heap.discard_all([], copies)  // This frees any copies that the edits have cut off.
  draft
}

fn main() {
  var heap = GraphHeap<Text>()
  sum = heap.allocate("sum")
  product = heap.allocate("product", field_count: 1)
  number = heap.allocate("number")
  heap.add_field(sum.id, product.id)
  for part in [sum.id, number.id] { heap.add_field(product.id, part) }
  (product_id, number_id) = (product.id, number.id)
  heap.release(product)
  heap.release(number)
  heap.freeze(sum.id)

  // This fails, since number has no field to set.
  _ = revise(edit heap, sum.id, number_id, "integer") catch e { Console.print("{e}") }
  Console.print("{heap.size} objects")  // 3 objects

  revised = revise(edit heap, sum.id, product_id, "term")
  if heap.field(revised.id, 0) is some(rule) { Console.print(heap.value(rule)) }  // term
  Console.print("{heap.release(sum)} freed")  // 2 freed, since both versions share number
  Console.print("{heap.release(revised)} freed")  // 3 freed
}
```

**If you add objects to a draft, keep their roots until it ends,** and put them in the list. Call `heap.discard_all(added, copies)` after the freeze, or `added.push(draft)` first if you're giving up. Those that the finished draft reaches stay. The map doesn't know about them, so if you release their roots early and then cut off a cycle of them, it stays alive, with all that it reaches.

## Giving memory back
A heap keeps what it frees for reuse, and never shrinks by itself. Call `shrink()` after a large release or discard:

<!-- example: shrink -->
```stet
import local/frozengraph { GraphHeap }

fn main() {
  var heap = GraphHeap<Text>()
  grammar = heap.allocate("grammar")
  tree = heap.allocate("tree")
  note = heap.allocate("note")

  heap.release(tree)
  Console.print("{heap.shrink()} slots")  // 0 slots, since the note comes after the tree's
  heap.release(note)
  Console.print("{heap.shrink()} slots")  // 2 slots
  heap.release(grammar)
}
```

It gives back every slot after the last live object, the heap's scratch space, and all the freed blocks of fields. It's never refused, and changes no object, so ids, roots and open drafts stay good. The heap then grows again as needed.

- **Live objects don't move, so vacant slots before the last live one stay.** One object that outlives a large graph, and was allocated after it, can keep all of that graph's slots. An abandoned mutable cycle does the same.
- **Shrink before you allocate again.** A new object takes the slot that was freed last, which may be the heap's last slot, and then keeps all those before it.
- **The heap keeps 4 bytes for each slot that it gives back,** so that a freed object's id still finds nothing once the slot is in use again.
- **The rest of your program can reuse the memory, but the system may not get it.** Stet's allocator keeps some of what's freed, and more so in a program that uses tasks.

### When shrinking helps
Shrink when a heap has finished with a large graph, and won't soon need that room again. It helps if other parts of your program need memory next, if the graph had several million objects, or if the program has no tasks and only does this once.

**Don't shrink a heap that's about to grow back. That can leave more resident than never shrinking,** since the allocator keeps the old lists and doesn't always fit the new ones in their place. Here a heap keeps a frozen ring of a thousand Ints, and 60 times builds, freezes and releases a large ring, and shrinks. These are resident megabytes on Linux, before and after the shrink:

| The large ring | Tasks | Round 1 | Round 4 | Round 60 | Most after any shrink | With no shrinks |
|-|-|-:|-:|-:|-:|-:|
| 300,000 | no | 21 to 1 | 33 to 33 | 36 to 36 | 36 | 21 |
| 300,000 | yes | 23 to 23 | 32 to 32 | 65 to 65 | 67 | 23 |
| A million | no | 69 to 12 | 82 to 82 | 102 to 102 | 102 | 69 |
| A million | yes | 67 to 67 | 81 to 81 | 128 to 128 | 136 | 67 |
| Two million | no | 136 to 15 | 162 to 116 | 168 to 36 | 171 | 136 |
| Two million | yes | 131 to 60 | 146 to 100 | 204 to 158 | 158 | 131 |
| Four million | no | 262 to 23 | 291 to 64 | 291 to 60 | 64 | 262 |
| Four million | yes | 258 to 51 | 272 to 83 | 286 to 97 | 98 | 258 |

With tasks, the later rounds vary by about 10 MB from run to run. To repeat a row, build bench/shrinks.stet or bench/shrinks_with_tasks.stet, and run it with `rounds 1000000` or `unshrunk_rounds 1000000`.

- **What's kept isn't lost.** After 20 rounds of a million, filling other lists with 95 MB of Ints left 104 MB resident, or 132 MB with tasks. Without the shrinks, both took 163 MB.
- **A program with tasks gives it back when it sleeps.** After the 60 rounds of a million, a `tasks.sleep` of 3 s took it from 131 MB to 5 MB.
- **Values that own memory can leave more.** One shrink after a ring of four million Texts of 40 bytes went from 343 MB to 48 MB, but with tasks only from 499 MB to 237 MB.

## Speed and size
Times are amortized for calls that change the heap, since its lists sometimes have to grow. Nothing recurses, so a graph can be of any depth. The calls that aren't listed here take constant time.

- **`allocate`** takes linear time in its fields.
- **`freeze`** takes nearly linear time in the newly frozen objects and their fields. That's 12 to 40 ns for each object of a large chain or ring, and about 300 ns in a random tangle, which misses the cache.
- **`release`, `set_field` and `freeze`** take linear time in what they free, at about 10 to 75 ns an object. The call that frees the object where a freeze started may also read all that it froze, once, to see whether it can all go together.
- **`thaw`** takes linear time in its list, and in the objects that top reaches and their fields. It leaves out whatever was frozen earlier than top and every listed object, so revising a small layer costs nothing for the base under it. Copying a ring of a million takes about 0.5 s, and a tangle of four million about 10 s.
- **`discard`** takes linear time in the mutable objects that it reaches and their fields, and in what it frees. For those two drafts that's about 0.1 s and 4 s.
- **`discard_all`** does the same for all its roots and copies at once, and also takes linear time in those. So ending a draft searches the draft, and any other mutable objects that you've pointed it at. Giving up a million tangled rules takes about a second.
- **`shrink`** takes linear time in the heap's slots and fields, even if there's nothing to give back, since it copies all that stays. After a ring of four million was released, it took 30 ms, and resident memory fell from 262 MB to 23 MB.

Some calls need extra memory while they run. `thaw` and the discards keep what they find in hash tables, so a program that drafts a million objects peaks at about 220 MB. `shrink` may need as much again as what stays, or more for the blocks.

An object takes 28 bytes, which include up to four fields, and its value as an optional, so 37 for an Int. Freezing or freeing it takes 4 more, and scratch space that depends on the graph's shape. An id or a root takes 12 bytes. Creating a heap asks the system for its tag, which takes about 0.4 microseconds.

An object with more than four fields keeps them in a block, at 4 bytes each, rounded up to a power of two. **A freed block is only reused at the same power of two,** so a heap keeps the most that it has ever needed of each size. If your objects keep changing size, it can take many times the memory that it's using, and can be `:full` even while it's empty. `shrink` gives those blocks back.

## Changing the package
CONTRIBUTING.md says where the code, the proofs, the tests and the benchmarks are.
