# Reviews

## 2027-01-08, at 64d0e54
One bug, in README.md's example of a draft. I found no wrong answer, panic or slow call in the library's own calls.

### Bug: README.md's `revise` leaks the grammar that it returns
**Input.** In a heap of Text, freeze two rules whose fields are call: [list] and list: [call, list], and hold only call's root. Then run this, with `revise` just as README.md has it:

```stet
revised = revise(edit heap, call.id, call.id, "apply")
heap.release(call)
heap.release(revised)  // Or discard it.
```

**Right answer.** The heap is empty. The revision succeeded, and the caller has given up every root that it was given. README.md offers this as the way to revise a recursive grammar, and callers will copy it.

**What it did.** The first release returns 2, the second 0, and the size stays 2. The caller has no id that leads to the copy of list, so nothing can free either object while the heap lives. If call has a second field, to a ring of a million objects that nothing else holds, the size stays 1,000,002 and `shrink()` returns 0.

Giving up on such a draft leaks too. After `thaw(call.id, [])` and emptying field 0 of call's copy, discarding the draft returns 0, and both copies stay. Each call does what its own rule says, but README.md doesn't warn that an ordinary edit of a draft can have this effect.

### For the owner to decide
README.md names each of these gaps, and I tried them.

1. **In a program that uses tasks, a shrink may give back no memory until the program sleeps.** The ticket asks for three quarters of the slots' memory, and sets no least size. Each row is case 6 with another ring or value. The only difference between the two programs is a call of `tasks.sleep` at the end.

   | The large ring | Without tasks | With tasks | After 10 s more of work | After a sleep of 3 s |
   |-|-:|-:|-:|-:|
   | 500,000 Ints | 34 to 2 MB | 35 to 35 MB | 35 MB | 3 MB |
   | A million Ints | 69 to 12 MB | 67 to 67 MB | 67 MB | 5 MB |
   | Four million Texts of 40 bytes | 343 to 48 MB | 499 to 237 MB | 237 MB | 20 MB |
   | Twenty million of those | 1,589 to 130 MB | 2,464 to 1,007 MB | 1,007 MB | 79 MB |

   README.md says that the allocator was seen to keep "up to about 90 MB", but with Texts it kept over 900 MB. Case 6 itself holds with tasks (258 to 51 MB), but just misses its third when it's repeated 25 times (286 to 97 MB). With a million objects alive, a shrink also raised the memory, from 49 to 63 MB.
2. **One new object can keep all of a discarded graph's slots.** Discard a mutable ring of four million, and allocate one object. `shrink()` returns 0. If the ring was frozen first, it returns 3,999,999. So it matters whether you shrink before the next allocation, even though that object goes in a heap that's empty.

### What I tried
All of it was from an importing project, which isn't committed.

- About 40 million random calls, in 2,476 runs, against a model that I wrote from the rules. They used every call, with values that are optional records, graphs around 64 and 1,024 objects, up to 200 fields added at once, freed ids and extreme field numbers. Every answer agreed. The model didn't predict the number that a first shrink returns.
- The limits: an object with 2^31 fields (set, frozen, thawed, released and shrunk), larger ones, a count past 2^32 through a discard, a freeze and a shrink, and two slots worn out by 2^27 allocations, with shrinks on either side of each retirement.
- Times, changing one thing at once: a thaw of a star of one or four million with each id listed twice, four million layers that were each thawed, slots at strides of 1,000, 1,024 and 4,096, and small drafts after a heap of eight million. All were about linear in what they touched.
- Heaps and `()` as values, two heaps in an importer's generated and simulated tests, and ten ways to copy or forge a root or a heap, none of which compiled.

## 2027-01-08, at 4cb5c03
A second review, of what the first didn't try. One bug, in the memory that `shrink` gives back. I found no wrong answer or panic, apart from two heaps that draw the same tag. The leak in `revise`, above, hasn't been mended.

### Bug: after a few rounds, `shrink` can give back no memory, and leave more in use than never shrinking
**Input.** The ticket's case 6 with a smaller ring, repeated, in a built program that uses no tasks. Freeze a ring of a thousand Ints, and keep it. Then run this with bench/shrinks.stet's `frozen_ring`, or one like it, and read the resident memory on each side of the shrink:

```stet
for _ in 0..60 {
  heap.release(frozen_ring(edit heap, 1, 1_000_000))
  heap.shrink()  // This returns 1,000,000 each time, which is right.
}
```

**Right answer.** Each shrink gives back most of the memory, as the first does. The ticket is for a program that keeps one heap for its whole life, and says that at least three quarters of the slots' memory has to go.

**What it did.** With a ring of a million, no shrink after the third lowered the memory at all. These are megabytes, before and after the shrink:

| The large ring | Round 1 | Round 4 | Round 8 | Round 17 | Round 60 | With no shrinks |
|-|-:|-:|-:|-:|-:|-:|
| A million | 69 to 12 | 82 to 82 | 86 to 86 | 102 to 102 | 102 to 102 | 69 |
| Two million | 136 to 15 | 162 to 116 | 168 to 122 | 171 to 171 | 167 to 36 | 136 |

So a heap of a thousand objects can leave the program with more than its busiest moment would have cost without `shrink`. A release build does the same. Rings of 300,000 and 500,000 give back nothing from round 3 on, and one of four million met case 6's third in all 60 rounds.

README.md says that memory "may fall later, or by less", and gives "up to about 90 MB". Here it was 171 MB, and that stayed through 15 s of small calls, and through a blocking read of over 15 s. Another shrink after those calls left 96 MB. Unlike the first review's case, this needs no tasks. A program that does use them fell to 1 MB after a `tasks.sleep` of 3 s.

### For the owner to decide
The first two cost what README.md and the ticket for drafts allow, and the third is a gap that README.md names.

1. **Discarding each root of an unfinished grammar takes quadratic time.** README.md says to "release or discard every root", and to "discard a mutable graph that you abandon". Take a builder that holds a root for each rule, with three random links from each, and gives up. Discarding them all took 4 s for 5,000 rules, 17 s for 10,000 and 72 s for 20,000. Releasing all but one and discarding that one is quick, but left 18,802 of the 20,000 alive. Pointing a new object at every rule, releasing their roots and discarding the new one frees them all in 5 ms, but README.md doesn't show that.
2. **Revising one leaf can cost as much as reading the whole graph.** In a binary tree of a million objects that was frozen at once, 100 revisions of random leaves took 19 s, though each thaw copied only 20 objects. Revising the same leaf 100 times took 0.2 s.
3. **A program with very many heaps does meet two with one tag.** I made heaps of one object each, and kept their ids in a map. In three runs, two ids were equal after 97,000, 118,000 and 181,000 heaps. The older heap then read its own value for the newer one's id, and releasing the newer one's root there freed an object that I still held. README.md only gives the chance for one pair, which is 1 in 4.3 billion.

### What I tried
I used an importing project and a copy of this one, and neither is committed.

- Up to 60 rounds of growing and shrinking, with rings of 100,000 to eight million, of Ints, Texts and arrays, with and without blocks, and with up to a million objects staying. Building a grammar in slots that had come back took about a quarter longer than in vacant ones.
- Eighteen types of value through a freeze, a thaw, the writes, shrinks and a discard, in optimized, development and JavaScript builds. They included the extremes of u8 and Int, optionals, arrays of 4 KB, maps and `Frozen`. All read back rightly.
- Values with a cleanup, which ran once and at the right time, even for a refused call. Also values that hold ids, and passing a value that's borrowed from the heap to `allocate`, `set_value` and `thaw`.
- The project's tests with `--optimized`, `--js` and `--wasm`, and an importer's `stet prove`, `stet prove deps` and `stet release`. All passed.
- Reading one frozen heap from several cores at once, and creating 8,000 heaps across cores and 8,000 in isolated tasks, whose ids all differed.
- A complete graph of 4,096 objects, which took 0.1 s to freeze, 1 s to thaw and 0.6 s to discard.
