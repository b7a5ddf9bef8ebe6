# Notes

## Open questions
- **Should a cycle that's abandoned before it's frozen be collected?** SPEC.md only says how frozen objects are freed. Here each mutable object has a plain count of its own, and nothing traces, so such a cycle stays until it's frozen or broken, or the heap is dropped.
- **May a graph be frozen while other mutable objects point into it?** Here it may. They stay mutable, and their fields count as references from outside.

## Rules that must always hold
1. Freezing an object freezes everything that it reaches, and nothing else.
2. Two frozen objects share a count exactly when each can reach the other.
3. A group's count equals the references that enter it from outside.
4. A frozen object rejects every write, and never changes.
5. Releasing a group's last reference frees all of it, and passes the release on. Nothing that I can still reach is ever freed.
6. Freezing takes nearly linear time in what's newly frozen, and never rescans a frozen group.
7. The id of a freed object never finds another object.
