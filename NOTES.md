# Notes

## Open questions
- **Are two labels of one instruction still two loops if the code first comes in by the later label?** It's assumed that they are, which keeps fences out of the inner one. With a real `nop` between the labels they count as one, as do any two nested loops that are entered in the middle of the inner one.

## Settled
SPEC.md invents a processor but doesn't describe it. The owner has accepted these answers.

- **What does the bytecode look like?** It's read and written as a text listing, with one instruction on a line. There's no binary encoding, and there are no calls.
- **Do all cores see a store at the same moment?** Yes, apart from its own core, which may see it early. An atomic loads and stores at one moment for all cores, its own included, and a failed `cas` stores the old value back. On a processor such as POWER, these fences aren't enough.
- **Can two accesses to the same cell be reordered?** No.
- **Does a dependency keep two accesses in order?** No, which can only add fences.
- **What does a light fence order?** The table says, for each of the four kinds of pair. A full fence orders them all.
- **Can one thread's code run on several cores at once?** Only if it's listed as a pool. Each copy counts as a thread, everywhere in these notes.
- **A light fence in a loop, or a full one outside it?** Rules 3 and 6 pull apart when an atomic in a loop stands in for an access before the loop. The quieter site wins, so the full fence goes ahead of the loop or the wait, where a light one wouldn't do. Between equally busy sites, the light fence wins.
- **Which loops with an atomic are waits?** Every atomic stores, yet a spin on a lock is a wait. An atomic may be a failed try, which doesn't end a wait, if the straight code after it ends in `jz` or `jnz`. Any other counts as a store.
- **How is a link into an atomic worded?** An atomic's own row reads as a store's would, and a store or an atomic "may be seen by" an atomic, not "overwritten by" it.
- **Does a cycle always name the lowest copies?** Not if its rows compete for the last free copy. Its numbers are then valid, but may not be the lowest.
- **Are pools and atomics fast enough?** Yes, at the speeds that README.md gives.
- **Which fence does `--trim` remove, where either of two would do?** The busier, then the full one, then the earlier, even if more paths skip that one.
- **Does `--trim` keep a fence whose other side isn't in the listing?** No, even if it's meant for a device, or a thread in another file.
- **Is data under a lock, or at an index that's computed from `self`, private?** No. Values aren't tracked, so it may be fenced within the lock, and such an index may name any cell.
- **Are loops that begin at one instruction different loops?** Only if they jump back to different labels. The later label's is the inner one.

**A needless fence is acceptable in these three cases.** Each falls short of rule 3, and the first two of rule 4, but none can lose a fence.

- **Ten or more threads.** A cycle visits each thread at most once, but a search that has already had to rule out repeats of eight threads accepts a cycle that repeats another. `samples.decoys(9)` shows it. An exact search could take twice as long for each further thread.
- **An array with both fixed and computed indexes.** Each link of a cycle is judged alone. So one `store a[r1]` may link `load a[0]` to a third thread's `load a[1]`, and a pair of `load a[r1]` and `load a[r2]` may be fenced though its cycle meets both at `a[0]`. The alternative is to search each cell separately, which is slower on large arrays.
- **Order through a third access.** Only a fence, or an atomic that stands in for the first access, counts as ordering a pair that the table lets be reordered. So `load x`, `load y`, `store y` may be fenced for its first and last accesses even if loads are `kept`, which already orders them. The alternative is to rely on the processor to chain such orders.

## Rules that must always hold
1. Every critical pair has a strong enough fence on every path between its two accesses.
2. The fenced code, atomics included, can't do anything that it couldn't do on a processor that never reorders.
3. I never pay for a full fence where a light one would do, or for a fence that could be left out.
4. Memory that only one thread or copy touches never causes a fence, and every fence comes with a real cycle.
5. A second run adds nothing.
6. A fence isn't put in a loop if its pair can be ordered outside it. That goes for an inner loop too.
7. Apart from its fences, my code does what it did before.
8. The one saved copy of a pool's code is safe on all its cores: pasted out for each, it needs no further fence.
9. A trimmed listing has no spare fence left: without any one of its fences, it would need a new one.
10. The report names exactly the fences that were taken out.
11. No given fence is moved or made lighter, and none is removed without `--trim`.
12. A fence in a loop is shown with a pair that needs it in that loop.

## Other rules
- Values aren't tracked. Either way of a branch may be taken, and a computed index may name any cell of its own array, but nothing outside it. So an array that two threads index by register counts as shared, even if they keep to different cells.
- The goal is in-order behavior for all shared memory, so some fences may guard an order that the algorithm doesn't rely on.
- A cycle that stays on one cell causes no fence, even if its indexes are computed. So two lookups in an array need none between them if the only store to it is to a fixed cell, or runs just once.
- A site is busier the more loops are around it. At one depth, it's busier if it's in a wait, where the thread can go round through it without a store that another thread can see. In a wait, it's busiest on the trip that does the least, counting shared accesses and steps in inner loops. The report says "may spin" of any wait, even off that trip.
- A jump *back* is one to its own instruction, or one above it. Jumps down to different labels of an instruction don't make different loops.
- A site in a pool is as busy as it is in the copy where it's busiest.
- A fence is shown with its nearest pair. If, without it, fences outside its innermost loop could order that pair, it's shown with the nearest that they couldn't.
- A pool's fence is reported with the lowest copy that needs it, in its loop if it has one, for the pair that's shown.
- An atomic that stands in on the very cell of a pair's second access leaves that path needing no fence, whatever atomics follow.
- Leaving an inner loop comes before leaving a wait. So if a poll's only test for work is the test at the top of its inner loop, the fence goes before that loop, and an idle poll passes it.
- If both arms of a branch need the same fence, one goes before the branch. It runs just as often as the two would, though the report may then put it in a busier loop.
- Fences in the given code are counted when new ones are placed, even those that `--trim` then removes. Where a light one is given and a full one is needed, a full one is added.
- A removed fence's labels stay, on a line of their own. A branch that was once turned round for it isn't turned back.
- A fence that's needed only when a branch is taken turns that branch round, to skip over the fence and a jump. The new label begins with `past_fence_`.
- Code that can't be reached gets no fences and causes none.
- A listing's lines end with LF or CR LF. One with a CR in the middle of a line is refused. A byte-order mark is ignored, and isn't saved.
- `--out` may name the input listing, which is then replaced all at once. It may not name the table.
- `--trim` may be given twice, which changes nothing.
