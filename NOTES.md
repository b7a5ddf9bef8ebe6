# Notes

## Open questions
None.

## Rules that must always hold
1. Freezing an object freezes everything that it reaches, and nothing else.
2. Two frozen objects share a count exactly when each can reach the other.
3. A group's count equals the references that enter it from outside.
4. A frozen object rejects every write, and never changes.
5. Releasing a group's last reference frees all of it, and passes the release on. Nothing that I can still reach is ever freed.
6. Freezing takes nearly linear time in what's newly frozen, and never rescans a frozen group.
7. The id of a freed object never finds another object.
8. Nothing that I do with one heap's id or root reads, changes or frees an object in another heap, unless the two have drawn the same tag.
9. A refused call changes nothing.
10. An unedited draft reads the same as its original along every path of fields, and no path from its top leads to an original that was copied.
11. Nothing that I do with a draft changes a frozen object's value, fields or group.
12. Discarding a fresh draft restores the heap's size and every count, and no discard frees anything that I can still reach.
13. A shrink frees no object. Each live one keeps its id, value, fields, group and count, and stays frozen or mutable as it was.
14. A second shrink straight after the first returns 0.
15. Giving up roots together frees just what discarding each would, and nothing that I can still reach. It takes linear time in the roots, the mutable objects that they reach, their fields and what's freed.
16. However I edit a draft's fields, finishing it or giving it up as README.md shows leaves no copy that nothing needs. A copy stays only if a root, or a live object from outside the draft, still reaches it.
17. The rest of my program can reuse the memory that a shrink gives back. Resident memory needn't fall.

## Other rules
- A heap is `:full` at 2^32 - 1 object slots, or 2^32 - 1 words of fields. Freed blocks count toward those words until a shrink. Up to four fields fit in an object's slot and take no words. More take the next power of two, so one object has at most 2^31.
- A slot is retired once it has held 2^26 objects, so a heap loses at most 37 bytes for every 67 million that it frees. A shrink gives back a retired slot like any other. It still counts toward `:full`, and comes back retired if the heap grows past it.
- A freed object's value is dropped at once. Its slot and fields are kept for reuse, as is the freezer's scratch space, until `shrink` is called or the heap is dropped.
- A write that's wrong in several ways reports its object first (`:wrong_heap`, `:freed` or `:frozen`), then its field number, and then its target (`:wrong_heap` or `:freed`).
- Freezing a frozen object does nothing, and returns 0.
- Which member leads a group is unspecified, but it never changes.
- An id inside a value isn't a field: it isn't counted, and a freeze doesn't follow it.
- Mutable objects may point into a graph that's being frozen. They stay mutable, and their fields count as references from outside.
- A thaw checks its top, and then each listed id in order (`:wrong_heap`, `:freed` or `:not_frozen`). Then it reports `:not_reached`, and last `:full`.
- A thaw is only `:full` if its copies couldn't all be allocated, counting the slots and blocks that are kept for reuse.
- The order of the entries in a thaw's map is unspecified.
- A heap numbers its first 2^32 - 1 freezes, and gives all later ones the last number. A thaw may search more of what those froze, but copies the same objects.
