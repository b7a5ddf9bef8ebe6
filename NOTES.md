# Notes

## Open questions
None.

## Rules that must always hold
1. Freezing an object freezes everything that it reaches, and nothing else.
2. Two frozen objects share a count exactly when each can reach the other.
3. A group's count equals the references that enter it from outside.
4. A frozen object rejects every write. Its value, fields, group and leader never change, whatever I do with a draft.
5. No call frees anything that I can still reach.
6. Releasing a group's last reference frees all of it, and passes the release on.
7. Freezing takes nearly linear time in what's newly frozen, and never rescans a frozen group.
8. The id of a freed object never finds another object.
9. Nothing that I do with one heap's id or root reads, changes or frees an object in another heap, unless the two have drawn the same tag.
10. A refused call changes nothing.
11. An unedited draft reads the same as its original along every path of fields, and no path from its top leads to an original that was copied.
12. Discarding a fresh draft restores the heap's size and every count.
13. Giving up roots together frees just what discarding each would. It takes linear time in the roots, the mutable objects that they reach, their fields and what's freed.
14. However I edit a draft's fields, finishing it or giving it up as README.md shows leaves no copy that nothing needs. A copy stays only if a root, or a live object from outside the draft, still reaches it.
15. Every live object outlasts a shrink with its id, value, fields, group and count, and stays frozen or mutable as it was. A second shrink straight after the first returns 0.
16. The rest of my program can reuse the memory that a shrink gives back. Resident memory needn't fall.

## Other rules
- One object has at most 2^31 fields.
- A slot is retired once it has held 2^26 objects, so a heap loses at most 37 bytes for every 67 million that it frees. A shrink gives back a retired slot like any other. It still counts toward `:full`, and comes back retired if the heap grows past it.
- A freed object's value is dropped at once.
- A write that's wrong in several ways reports its object first (`:wrong_heap`, `:freed` or `:frozen`), then its field number, and then its target (`:wrong_heap` or `:freed`).
- Which member leads a group is unspecified.
- An id inside a value isn't a field: it isn't counted, and a freeze doesn't follow it.
- Mutable objects may point into a graph that's being frozen. They stay mutable, and their fields count as references from outside.
- A thaw checks its top, and then each listed id in order (`:wrong_heap`, `:freed` or `:not_frozen`). Then it reports `:not_reached`, and last `:full`.
- A thaw is only `:full` if its copies couldn't all be allocated, counting the slots and blocks that are kept for reuse.
- The order of the entries in a thaw's map is unspecified.
- A heap numbers its first 2^32 - 1 freezes, and gives all later ones the last number. A thaw may search more of what those froze, but copies the same objects.
