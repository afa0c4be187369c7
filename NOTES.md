# Notes

## Open questions
None.

## Rules that must always hold
1. No update is lost, however many threads call at once, and whether or not the map is growing.
2. A moved value is never under both keys or neither.
3. Iteration returns every entry that was present throughout exactly once.
4. Growth starts only past the chosen load.
5. No call migrates more than its quota. `remove_keys` is one call, however long its list.
6. The slowest call stays short: none rehashes, copies, clears or frees a whole table. A slice of a sweep takes as long as its budget asks, and `remove_keys` as long as its list asks, but they hold up other callers only briefly.
7. Nobody waits for a mover, even one that was stopped. A move whose two keys nobody else touches takes one try, however many others are moving in its stripe.
8. An entry is removed only if a call asks for that. `remove_keys` removes only the keys on its list. `check` and `sweep` go by a verdict on the value that the entry has at that instant, so a session that was just refreshed is never lost.
9. A value that's removed is handed to exactly one caller, with every update that was made to it, and is then under no key, even if it was being moved. If that caller's task is stopped, the values that its call had taken out are dropped, and no other value is lost. So a stopped mover loses nothing.
10. A finished pass has removed every entry that was there and expired from its start, unless another call changed, moved or removed it first, however the map grew. A move that's refused, or whose thread stops before it takes effect, doesn't shelter an entry.
11. Whether a program can be released doesn't depend on which allowed key, value or test it sweeps with.

## Other rules
- A move from a key with no value says `:missing`, even if the new key is in use. A move of a value onto its own key says `:occupied`.
- A move can be made to start again by a change to the moving key, a `check` of it, a sweep that finds it expired, or another move from or onto it. `get`, `for_each`, `size` and `stats` never do that.
- Every call on a key helps its stripe grow, even a `get` or a call that finds nothing. A move helps the stripe of its new key, or of its old key if that's missing. `remove_keys` helps only the stripe of its first key, so an empty list migrates nothing. A stripe that no call reaches stays half grown, and works as usual.
- An entry whose mover was stopped halfway doesn't count toward the load until a call changes it, or finds it expired. `size`, `stats`, `for_each` and `sweep` take longer the more of those there are, but a call on a key doesn't.
- Outside `atomic`, iteration and `size` can count a value that's moved meanwhile more than once, or not at all.
- Iteration may visit keys that are added meanwhile, but it doesn't follow them without end. If the map had n entries at the start, it makes at most n visits before it has read the whole map. Should it find more entries than that, it copies the rest, a block of buckets at a time, and only then visits them. So a visitor that adds k keys at each visit gets at most n + kn visits. Those copies are at most one block, and one entry for each key that was added meanwhile.
- An entry is judged by the test of the slice that reaches it. One that stays is unchanged, and its value isn't copied.
