# Reviews

## 2027-01-08, at 64d0e54
One bug, in README.md's example of a draft. I found no wrong answer, panic or slow call in the library's own calls.

### Bug: README.md's `revise` leaks the grammar that it returns
**Input.** In a heap of Text, freeze two rules whose fields are call: [list] and list: [call, list], and hold only call's root. Then run this, with `revise` just as README.md has it:

```stet
revised = revise(edit heap, call.id, call.id, "apply")
heap.release(call)
heap.release(revised)  // Or discard it.
```

**Right answer.** The heap is empty. The revision succeeded, and the caller has given up every root that it was given. README.md offers this as the way to revise a recursive grammar, and callers will copy it.

**What it did.** The first release returns 2, the second 0, and the size stays 2. The caller has no id that leads to the copy of list, so nothing can free either object while the heap lives. If call has a second field, to a ring of a million objects that nothing else holds, the size stays 1,000,002 and `shrink()` returns 0.

Giving up on such a draft leaks too. After `thaw(call.id, [])` and emptying field 0 of call's copy, discarding the draft returns 0, and both copies stay. Each call does what its own rule says, but README.md doesn't warn that an ordinary edit of a draft can have this effect.

### For the owner to decide
README.md names each of these gaps, and I tried them.

1. **In a program that uses tasks, a shrink may give back no memory until the program sleeps.** The ticket asks for three quarters of the slots' memory, and sets no least size. Each row is case 6 with another ring or value. The only difference between the two programs is a call of `tasks.sleep` at the end.

   | The large ring | Without tasks | With tasks | After 10 s more of work | After a sleep of 3 s |
   |-|-:|-:|-:|-:|
   | 500,000 Ints | 34 to 2 MB | 35 to 35 MB | 35 MB | 3 MB |
   | A million Ints | 69 to 12 MB | 67 to 67 MB | 67 MB | 5 MB |
   | Four million Texts of 40 bytes | 343 to 48 MB | 499 to 237 MB | 237 MB | 20 MB |
   | Twenty million of those | 1,589 to 130 MB | 2,464 to 1,007 MB | 1,007 MB | 79 MB |

   README.md says that the allocator was seen to keep "up to about 90 MB", but with Texts it kept over 900 MB. Case 6 itself holds with tasks (258 to 51 MB), but just misses its third when it's repeated 25 times (286 to 97 MB). With a million objects alive, a shrink also raised the memory, from 49 to 63 MB.
2. **One new object can keep all of a discarded graph's slots.** Discard a mutable ring of four million, and allocate one object. `shrink()` returns 0. If the ring was frozen first, it returns 3,999,999. So it matters whether you shrink before the next allocation, even though that object goes in a heap that's empty.

### What I tried
All of it was from an importing project, which isn't committed.

- About 40 million random calls, in 2,476 runs, against a model that I wrote from the rules. They used every call, with values that are optional records, graphs around 64 and 1,024 objects, up to 200 fields added at once, freed ids and extreme field numbers. Every answer agreed. The model didn't predict the number that a first shrink returns.
- The limits: an object with 2^31 fields (set, frozen, thawed, released and shrunk), larger ones, a count past 2^32 through a discard, a freeze and a shrink, and two slots worn out by 2^27 allocations, with shrinks on either side of each retirement.
- Times, changing one thing at once: a thaw of a star of one or four million with each id listed twice, four million layers that were each thawed, slots at strides of 1,000, 1,024 and 4,096, and small drafts after a heap of eight million. All were about linear in what they touched.
- Heaps and `()` as values, two heaps in an importer's generated and simulated tests, and ten ways to copy or forge a root or a heap, none of which compiled.
