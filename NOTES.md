# Notes

## Open questions
None.

## Rules that must always hold
1. No update is lost, however many threads call at once, and whether or not the map is growing.
2. A moved value is never under both keys or neither.
3. Iteration returns every entry that was present throughout exactly once.
4. Growth starts only past the chosen load.
5. No call migrates more than its quota. `remove_keys` is one call, however long its list.
6. The slowest call stays short: none rehashes, copies, clears or frees a whole table. A slice of a sweep takes as long as its budget asks, and `remove_keys` as long as its list asks, but they hold up other callers only briefly.
7. `check` and `sweep` remove an entry only on a verdict about the value that it has at that instant, so a session that was just refreshed is never lost.
8. Each value that `check`, `sweep` or `remove_keys` removes is handed to exactly one caller, with every update that was made to it, and is then under no key, even if it was being moved. That's about calls that return.
9. A finished pass has removed every entry that was there and expired from its start, unless another call changed, moved or removed it first, however the map grew.
10. `remove_keys` removes no entry whose key isn't on its list.
11. A move whose two keys nobody else touches takes one try, however many others are moving in its stripe.
12. A task that's stopped in a call drops the values that the call had taken out of the map, and no other value is lost. A stopped mover loses nothing and blocks nobody.
13. Whether a program can be released doesn't depend on which allowed key, value or test it sweeps with.

## Other rules
- The load is judged for each stripe, so the first one starts to grow before the whole map is past the load.
- A move onto a key that's in use, or onto itself, is refused and changes nothing.
- A move whose keys are fought over may try again without limit, since nobody waits for a mover.
- Iteration and `size` aren't snapshots. They can count a value that's moved meanwhile twice or not at all, unless they're inside `atomic`.
- A panic in the function of an `update` or a `check`, or in a sweep's test, ends the process.
- Every call on a key helps its stripe grow, even a `get` or a call that finds nothing. A move helps the stripe of its new key, or of its old key if that's missing. `remove_keys` helps the stripe of its first key, and no other, so an empty list migrates nothing. `sweep`, `for_each`, `size` and `stats` migrate nothing.
- `get`, `for_each`, `size` and `stats` never make a move start again. A change to the moving key can, and so can a `check` of it, a sweep that finds it expired, or another move from or onto it.
- `remove_keys` gives the same values, and leaves the same entries, as removing its keys one after another. Each key goes at an instant of its own, so a value that's moved meanwhile to a key that has had its turn stays.
- An entry whose mover was stopped halfway doesn't count toward the load until a call changes it, or finds it expired. `size`, `stats`, `for_each` and `sweep` take longer the more of those there are, but a call on a key doesn't.
- A stripe that no call reaches stays half grown, and works as usual.
- If both keys of a move are wrong, the result is `:missing` and not `:occupied`.
- Iteration may visit keys that are added meanwhile, but it doesn't follow them without end. If the map had n entries at the start, it makes at most n visits before it has read every block. Should it find more entries than that, it copies the rest, a block at a time, and only then visits them. So a visitor that adds k keys at each visit gets at most n + kn visits. Those copies are at most one block, and one entry for each key that was added meanwhile.
- A slice covers at least its budget of buckets, empty or not, unless it finishes the pass. It goes over by an amount that depends only on the map's options.
- An entry is judged by the test of the slice that reaches it. One that stays is unchanged, and its value isn't copied.
- An entry that's added or moved during a pass may be left for the next. A move that's refused, or whose thread stops before it takes effect, doesn't shelter one.
- Between slices a pass holds nothing of the map's. A slice of a finished pass does nothing, on any map. An unfinished pass that's taken to another map may miss entries there, but does no other harm.
- A map never shrinks. A removed entry's room is reused, and memory is freed when the map's `with` ends.
- A map has 1 to 128 stripes, as the runtime has no more locks for one port. A stripe holds at least 2^32 - 1 entries, and one that has no more room ends the process, as running out of memory does.
