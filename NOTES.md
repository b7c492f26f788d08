# Notes

Each copy of a pool counts as a thread, everywhere in these notes.

## Rules that must always hold
1. Every critical pair has a strong enough fence on every path between its two accesses.
2. The fenced code, atomics included, can't do anything that it couldn't do on a processor that never reorders.
3. I never pay for a full fence where a light one would do, or for a fence that could be left out.
4. Memory that only one thread or copy touches never causes a fence, and every fence comes with a real cycle.
5. A second run adds nothing.
6. A fence isn't put in a loop if its pair can be ordered outside it. That goes for an inner loop too.
7. Apart from its fences, my code does what it did before.
8. The one saved copy of a pool's code is safe on all its cores: pasted out for each, it needs no further fence.
9. A trimmed listing has no spare fence left: without any one of its fences, it would need a new one.
10. The report names exactly the fences that were taken out.
11. No given fence is moved or made lighter, and none is removed without `--trim`.
12. A fence in a loop is shown with a pair that needs it in that loop.

## Other rules

### What's assumed about the processor
- All cores see a store at the same moment, apart from its own core, which may see it early. On a processor such as POWER, where they don't, these fences aren't enough.
- An atomic loads and stores at one moment for all cores, its own included, and a failed `cas` stores the old value back.
- Two accesses to the same cell are never reordered.
- A dependency doesn't keep two accesses in order. That assumption can only add fences.
- A light fence orders the kinds of pair that the table says it does, and a full fence orders them all.
- One thread's code runs on several cores at once only if it's listed as a pool.

### Three kinds of needless fence are acceptable
Each falls short of rule 3, and the first two of rule 4, but none can lose a fence.

- **Ten or more threads.** A cycle visits each thread at most once, but a search that has already had to rule out repeats of eight threads accepts a cycle that repeats another. An exact search could take twice as long for each further thread.
- **An array with both fixed and computed indexes.** Each link of a cycle is judged alone. So one `store a[r1]` may link `load a[0]` to a third thread's `load a[1]`, and a pair of `load a[r1]` and `load a[r2]` may be fenced though its cycle meets both at `a[0]`. Searching each cell separately would be slower on large arrays.
- **Order through a third access.** Only a fence, or an atomic that stands in for the first access, counts as ordering a pair that the table lets be reordered. So `load x`, `load y`, `store y` may be fenced for its first and last accesses even if loads are `kept`, which already orders them. The processor isn't relied on to chain such orders.

### What gets a fence
- The goal is in-order behavior for all shared memory, so some fences may guard an order that the algorithm doesn't rely on.
- A cycle that stays on one cell causes no fence, even if its indexes are computed. So two lookups in an array need none between them if the only store to it is to a fixed cell, or runs just once.
- Code that can't be reached gets no fences and causes none.
- An atomic that stands in on the very cell of a pair's second access leaves that path needing no fence, whatever atomics follow.
- Fences in the given code are counted when new ones are placed, even those that `--trim` then removes. Where a light one is given and a full one is needed, a full one is added.

### Where a fence goes
- A site is busier the more loops are around it, and at one depth it's busier in a wait. In a wait, it's busiest on the trip that does the least, counting shared accesses and steps in inner loops. A site in a pool is as busy as it is in the copy where it's busiest.
- A site is in a *wait* if the thread can go round through it without a store that another thread can see. An atomic counts as a store, unless the straight code after it ends in `jz` or `jnz`, since then it may be a failed try at a lock.
- Leaving an inner loop comes before leaving a wait. So if a poll's only test for work is the test at the top of its inner loop, the fence goes before that loop, and an idle poll passes it.
- Rules 3 and 6 pull apart when an atomic in a loop stands in for an access before the loop. The quieter site wins, so a full fence goes ahead of the loop or the wait, where a light one wouldn't do. Between equally busy sites, the light fence wins.
- If both arms of a branch need the same fence, one goes before the branch. It runs just as often as the two would, though the report may then put it in a busier loop.
- A fence that's needed only when a branch is taken turns that branch round, to skip over the fence and a jump. The new label begins with `past_fence_`. If `--trim` later removes that fence, it doesn't turn the branch back.

### What the report shows
- A fence is shown with its nearest pair. If, without it, fences outside its innermost loop could order that pair, it's shown with the nearest that they couldn't.
- A pool's fence is reported with the lowest copy that needs it, in its loop if it has one, for the pair that's shown. If the cycle's other rows compete for the last free copy, their numbers are valid, but may not be the lowest.
- The report says "may spin" of any site in a wait, even one that's off the trip that does the least.
- An atomic's own row reads as a store's would. A store or an atomic "may be seen by" an atomic, and is never "overwritten by" it.

### Files
- A listing's lines end with LF or CR LF. One with a CR in the middle of a line is refused. A byte-order mark is ignored, and isn't saved.
- `--out` may name the input listing, which is then replaced all at once. It may not name the table.
