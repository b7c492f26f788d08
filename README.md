# fences

Finds where a multicore processor's reordering of loads and stores could break threads that cooperate, and inserts fences there. It keeps them out of busy loops where it can, uses a light fence wherever one is enough, and prints the cycle of accesses that justifies each.

    stet build -o tmp/fences
    tmp/fences examples/message.code --table examples/weak.table --out tmp/fenced.code

That prints:

    control: fence.light before line 5
      control    line 4   store route, 42  has to stay before
      control    line 5   store ready, 1   may be seen by
      forwarder  line 8   load r0, ready   comes before
      forwarder  line 10  load r1, route   may miss line 4

    forwarder: fence.light before line 10
      forwarder  line 8   load r0, ready   has to stay before
      forwarder  line 10  load r1, route   may miss
      control    line 4   store route, 42  comes before
      control    line 5   store ready, 1   may be seen by line 8

    2 fences to add: 2 light and 0 full, with 0 in loops.

Read each cycle downward. Its links can't all hold on a processor that keeps order, but they can if the first two accesses are swapped. For a fence in a loop, they're a pair that fences outside that loop couldn't order. Line numbers are the input's, and every count is in plain digits. In tmp/fenced.code, the forwarder's fence comes after its wait:

    thread forwarder
    wait: load r0, ready
          jz r0, wait
          fence.light  # keeps 'load r0, ready' before 'load r1, route'
          load r1, route

Without `--out`, only the report is printed. `--table` and `--out` may each be given only once, but a second `--trim` is harmless. The exit code is 0 on success, 2 for a bad command line or input, and 3 if output couldn't be written. examples/ also has a packet ring, Peterson's lock and a pool of workers.

## Trimming
Fences in the given code normally stay. After an edit or a change of processor, `--trim` adds the same fences as usual, and also takes out the *spare* ones. A fence is spare if the fenced listing would need no new fence without it, whoever wrote it.

    tmp/fences examples/ring.code --table examples/weak.table --out tmp/ring.code
    tmp/fences tmp/ring.code --table examples/buffered.table --trim --out tmp/ring.code

The second command prints:

    receiver: fence.light on line 12 is spare
    receiver: fence.light on line 14 is spare
    forwarder: fence.light on line 28 is spare
    forwarder: fence.light on line 32 is spare

    No fences to add.
    4 fences to remove.

A removed fence goes with the comment on its line, but its labels stay, on a line of their own. A fence that stays isn't moved or made lighter, and a pool's stays if any copy needs it.

## The table
There's one row for each kind of pair: the earlier access, the later one, and the weakest fence that orders them, or `kept` if the processor never reorders them. In both files, `#` starts a comment.

    load   load   kept
    load   store  light
    store  store  light
    store  load   full

## The bytecode
One text listing holds all the threads, with one instruction on a line. There's no binary encoding, and there are no calls.

| Line | Meaning |
|-|-|
| `memory ready, ring[256]` | Declares variables and arrays, before they're used |
| `thread NAME` | Begins a thread, which runs from its first line until `halt` or its end |
| `thread NAME * 8` | Begins a pool of copies, numbered from 0. The count is decimal, from 1 to 64 |
| `LABEL:` | Names the next instruction, on this line or a later one. Each thread has its own labels |
| `load REGISTER, CELL` and `store CELL, VALUE` | A cell is `ready`, `ring[3]`, `ring[self]` or `ring[r1]` |
| `swap REGISTER, CELL, VALUE` | An atomic, which loads and stores its cell at one moment. Likewise `fetch_add` |
| `cas REGISTER, CELL, VALUE, VALUE` | An atomic with the expected value, and then the new one. If it fails, it stores the old value back |
| `move REGISTER, VALUE` | A register is `r` and a number. A value is a register, `-7`, `0xff` or `self` |
| `add REGISTER, VALUE, VALUE` | Likewise `sub`, `mul`, `and`, `or`, `xor`, `shl`, `shr`, `eq` and `lt` |
| `jump LABEL`, `jz REGISTER, LABEL`, `jnz REGISTER, LABEL` | Jumps always, if the register is zero, or if it isn't |
| `fence.light`, `fence.full`, `nop`, `halt` | |

NOTES.md lists what's assumed about the processor. Check that against yours.

## Pools and atomics
examples/pool.code has eight workers that share a lock. With examples/weak.table, it's saved with two light fences, and neither is in the wait:

    thread worker * 8
    take:   cas r0, lock, 0, 1
            jnz r0, take            # Wait for the lock.
            fence.light  # keeps 'cas r0, lock, 0, 1' before 'load r1, flows'
            load r1, flows
            add r1, r1, 1
            store flows, r1
            fence.light  # keeps 'store flows, r1' before 'store lock, 0'
            store lock, 0
            load r2, sent[self]
            add r2, r2, 1
            store sent[self], r2
            jump take

Each copy is a thread, and `self` is its number, or 0 in a plain thread. So `sent[self]` is private here, and `sent` has to have a cell for every copy. A fence serves all the copies, and is reported once. Its cycle names the lowest copies that give it:

    worker: fence.light before line 7, in a loop
      worker.0  line 5  cas r0, lock, 0, 1  has to stay before
      worker.0  line 7  load r1, flows      may miss
      worker.1  line 9  store flows, r1     comes before
      worker.1  line 5  cas r0, lock, 0, 1  may be seen by line 5

An atomic conflicts as a store does. In a pair it's both a load and a store, so the weakest row that fits applies.

On a path between a pair, an atomic *stands in* for the first access if the two are surely to one cell, or the table keeps them in order. From there the path needs only what the atomic and the second access would, and a later atomic can stand in again. Above, `store lock, 0` would need a full fence before the next trip's `load r1, flows`, but the `cas` stands in for it, so a light one after the `cas` will do. Atomics on private memory stand in too. Plain loads and stores never do.

## Limits
- **Loops are told apart by their labels.** Only a jump back, to its own instruction or one above it, tells them apart. Jumps back to one label make one loop, so give an inner loop its own label, or a fence may land in it. Jumps back to two labels of one instruction make two loops, and the later label's is the inner one. That's as if a `nop` stood between the labels, except that they're two loops even if the code first comes in by the later label, where a real `nop` would make them one.
- **`--trim` doesn't count paths.** Of two fences that would each do, it removes the busier, then the full one, then the earlier, even if more paths skip that one.
- **`--trim` sees only the listing.** It removes a fence that's meant for a device, or for a thread in another file.
- **Values aren't tracked.** Either way of a branch may be taken, so data under a lock may be fenced within the lock. An index in a register may name any cell of its own array, even if it was computed from `self`, but nothing outside it. So an array that two threads index by register counts as shared, even if they keep to different cells.

## How it works
1. **Sharing** (src/pass/sharing.stet). Two accesses conflict if they're in different threads, may be to one cell, and aren't both loads. The rest are ignored.
2. **Cycles** (src/pass/cycles.stet). Two accesses of a thread are *critical* if the table lets them be reordered, and conflicts and the other threads' program order lead from the second back to the first, by way of more than one cell. If many threads are nearly copies, one map of where they all lead (src/pass/atlas.stet) spares most of that search.
3. **Placement** (src/pass/placement.stet, src/pass/hoisting.stet). A pool's copies have their critical pairs merged (src/pass/demands.stet). Starting from a fence everywhere, it removes each that isn't needed, busiest first, and then moves the rest to where they run less often. If any moved, it sweeps once more. No fence in the result can be dropped or weakened, but another placement might have fewer.
4. **Checks** (src/fencing.stet). The fenced listing is read back from its text, and checked as described below.
5. **Trimming** (src/pass/spares.stet, src/trimming.stet). With `--trim`, each given fence that the fenced listing can do without is then removed, busiest first. That text is read back and checked too.

On four cores, 8 threads of 2,000 instructions take under 0.1 s, and 16 threads of 20,000 that all share 1,000 variables take about 4 s and 230 MB. Time and memory grow with the square of the number of shared cells. Time also grows with the square of a thread's branches, if a path can skip them all without passing a fence, or of the depth of its loops: 5,000 conditional stores in a row take about 5 s. Making a third of the stores atomic adds about half to the time, and more if they're on thousands of cells.

A pool of 64 takes about half as long as its pasted copies. Copies in which `self` and a number name the same atomic's cell have to be followed one at a time, and a pool where all do can take up to a third longer than pasted.

With no main loop, 64 workers that each update 600 counters, or run one of 150 handlers, take under a second, as a pool or pasted out. Such code can still take tens of seconds or more if its shortest cycles depend on one thread or copy, as when `self` and a number name the same cell, or a control thread uses the workers' cells in its own order.

`--trim` usually takes up to twice as long, and up to a third more memory. It traces every fence that stays, so the conditional stores take seconds even when they're already fenced.

## What's proved, and what's tested
The claims are on `fence_listing` in src/fencing.stet, and `trim_listing` in src/trimming.stet. src/spec/paths.stet, src/spec/debts.stet and src/spec/criticality.stet say what they mean by a path, a stand-in and a cycle. Each copy of a pool counts as a thread, so the one saved copy is checked for all its cores.

**Checked on every run,** by checkers that are proved never to pass a result that breaks these rules. If one fails, the program panics, and neither saves nor reports anything.

| Rule | Checker, in src/checks/ |
|-|-|
| In the fenced listing, every pair that's on a cycle and may be reordered has a strong enough fence on every path between its two accesses, however often the path loops, unless a stand-in leaves that path needing none. That covers all cycles that visit each thread at most once and don't stay on one cell, and not just those that the search found | exhaustion, confinement, conflicts, orders, coverage and atomic_coverage, joined in safety |
| So does any other pair that was judged critical | coverage and atomic_coverage |
| Each thread of the fenced listing is the given one with just the fences reported for it or its pool, at their sites and strengths. No instruction is lost, moved or changed, except that a branch may be turned round for its fence, and each jump leads where it did | insertion |
| Each added fence has a cycle, so none is added for private memory. The cycle's accesses can all be reached, are in program order within each thread, and may conflict between threads. At least two of its threads each make two accesses that may be to different cells. With up to nine threads, the cycle visits none twice. With more it may, and then that fence may be needless | justification |
| No added fence could be left out, or made lighter where it is. Its pair would then lack a fence, in at least one copy | justification, necessity and atomic_reach |
| The first two rules still hold once the listing is trimmed | the same as for those |
| Each thread of a trimmed listing is the fenced one, less just the given fences on the lines that go to the report as spare. Nothing else is lost, moved or changed, and each jump leads where it did | removal |
| No fence in a trimmed listing is spare: with a `nop` in its place, a pair that was judged critical would lack its fence in at least one copy. For a given fence, it's only tested that this pair is really on a cycle | reliance |

**Proved,** for runs that get past those checks:
- A second run, without `--trim`, on the fenced or trimmed listing with the same table, adds no fence and gives back the same text. That holds for any number of threads.
- `--trim` adds the same fences as a run without it, and a run without it removes none.
- In code with no atomics, only a strong enough fence counts as ordering a path.
- The command hands only a checked listing to the one function that writes files, and makes its report from the added and removed fences of that same run.

**Where the proofs stop.** They don't show:
- That a listing and a table are read correctly. So they don't cover comments, layout, the sizes in `memory` lines, or how a pool is read as its copies.
- That the command reads the files that you named, trims when you ask it to, or saves at all.
- That a run ends, or that its checks pass.
- That a real run needs each fence. A path may be one that no real values would follow, a cycle may need one computed index to name two cells, and a pair may already be in order through a third access. NOTES.md describes these.
- That fencing every cycle is enough for the processor. That rests on Shasha and Snir's argument, and the assumptions in NOTES.md.

**Only tested,** on examples and generated programs:
- On a simulated processor that reorders all that its table allows, fenced or trimmed code, with or without pools and atomics, gives only results that an in-order one could. Every schedule is tried for up to four threads with nine accesses in all. For up to twelve threads with twelve accesses each, some hostile schedules are.
- The checks pass, and the search judges no more pairs critical than trying every cycle does, with up to nine threads. The two are also compared on up to twelve, and on both sides of the search's limit. The search finds the same pairs and cycles with its map as without.
- A fence is in a loop, at any depth, only if no fences outside that loop could replace it, even for just the pair that it's shown with. Nested loops that begin at one instruction have the depths and waits that they would with a `nop` after each label. A poll that branches round its work passes no fence when there's nothing to do, unless its own loads are critical. As first placed, a fence is in a wait only if no quieter sites would do, and moving fences never makes a run pass more of them, except to take one out of a loop.
- A pool reads as its pasted copies do, and once it's saved and pasted out, it gets no more fences. A cycle goes through the lowest copies that it can, unless its rows compete for the last free one.
- Deleting any one fence from a trimmed listing's text makes the next run add one, and a second trim changes nothing. A given fence stays in a loop only if those in fewer loops can't do its job.
- The two files are read correctly, comments and layout are kept, and the printed report reads back as the fences and cycles that were checked. It names exactly the fences that are gone from the saved text.
- The listing is saved whole or not at all.
