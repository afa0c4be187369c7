# Notes

## Open questions
- **Whose load?** SPEC.md says that the map grows "when it fills". Here each stripe grows when its own entries pass the chosen load, and the callers that pass through that stripe do the work. A count for the whole map would put every insert behind one lock. So the first stripe starts before the whole map is past the load. With the default of 75%, that was at 19% for the first growth, about 55% up to 5,000 entries, and over 70% from 200,000.
- **A move onto a key that's in use.** SPEC.md doesn't say. It's refused and changes nothing, since overwriting would lose an update. That includes a move of a key onto itself.
- **May a move be kept trying?** Nobody waits for a mover, so a change to its key or another move from its stripe makes it start again, with no limit. With 64 threads on four cores moving 800 KB values in one stripe, the slowest move took over a second. A limit would mean that callers wait for a mover, even one that's been stopped.
- **Does "never under both keys or neither" cover iteration and `size`?** Here it's about each instant. They look at stripes at different times, so they can count a value that's moved meanwhile twice or not at all. Inside `atomic` they're exact, but hold up every other caller.
- **Should a panic in `update`'s function end the process?** It does, since the value is changed in place under the lock. Changing a copy would contain the panic, and cost a copy for each update.

## Rules that must always hold
1. No update is lost, however many threads call at once, and whether or not the map is growing.
2. A moved value is never under both keys or neither.
3. Iteration returns every entry that was present throughout exactly once.
4. Growth starts only past the chosen load.
5. No call migrates more than its quota.
6. The slowest call stays short: none rehashes, copies, clears or frees a whole table.

## Other rules
- Every call on a key helps its stripe grow, even a `get` or a call that finds nothing. A move helps the stripe of its new key, or of its old key if that's missing. `for_each`, `size` and `stats` migrate nothing.
- `get`, `for_each`, `size` and `stats` never make a move start again. A change to the moving key can, and so can another move from its stripe.
- A stripe that no call reaches stays half grown, and works as usual.
- If both keys of a move are wrong, the result is `:missing` and not `:occupied`.
- Iteration may visit keys that are added meanwhile, but it doesn't follow them without end. If the map had n entries at the start, it makes at most n visits before it has read every block. Should it find more entries than that, it copies the rest, a block at a time, and only then visits them. So a visitor that adds k keys at each visit gets at most n + kn visits. Those copies are at most one block, and one entry for each key that was added meanwhile.
- Iteration may see a value that's moved meanwhile under both keys or neither, since it looks at them at different times.
- A map never shrinks. A removed entry's room is reused, and memory is freed when the map's `with` ends.
- A map has 1 to 128 stripes, as the runtime has no more locks for one port. A stripe holds at least 2^32 - 1 entries, and one that has no more room ends the process, as running out of memory does.
