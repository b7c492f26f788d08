# fences

A multicore processor may reorder a thread's loads and stores, and that can break threads that cooperate through memory. `fences` reads the threads' bytecode, and a table of the reorderings that the processor allows. It finds the pairs of accesses whose order matters, and inserts *fences*, which are instructions that enforce order. It keeps them out of busy loops where it can, uses a light fence wherever one is enough, and prints the cycle of accesses that justifies each.

## Fencing a listing
In examples/message.code, one thread writes a route and then says that it's ready. The other waits for that, and then reads the route:

    memory route, ready

    thread control
          store route, 42
          store ready, 1

    thread forwarder
    wait: load r0, ready
          jz r0, wait
          load r1, route

On the processor in examples/weak.table, the forwarder could read the old route:

    # A processor that may reorder anything. Each row has an earlier access, a later one, and the
    # weakest fence that keeps them in order.
    load   load   light
    load   store  light
    store  store  light
    store  load   full

From the top of this project, build the program and run it on those two files:

    stet build -o tmp/fences
    tmp/fences examples/message.code --table examples/weak.table --out tmp/fenced.code

It prints this report:

    control: fence.light before line 5
      control    line 4   store route, 42  has to stay before
      control    line 5   store ready, 1   may be seen by
      forwarder  line 8   load r0, ready   comes before
      forwarder  line 10  load r1, route   may miss line 4

    forwarder: fence.light before line 10
      forwarder  line 8   load r0, ready   has to stay before
      forwarder  line 10  load r1, route   may miss
      control    line 4   store route, 42  comes before
      control    line 5   store ready, 1   may be seen by line 8

    2 fences to add: 2 light and 0 full, with 0 in loops.

Each fence is followed by its cycle, which you read downward. The links of a cycle can't all hold on a processor that keeps order, but they can if its first two accesses are swapped. Such a pair is called *critical*. A fence in a loop is shown with a pair that fences outside that loop couldn't order. Line numbers are the input's, and every count is in plain digits.

The fenced listing is saved in tmp/fenced.code, where the forwarder's fence comes after its wait:

    thread forwarder
    wait: load r0, ready
          jz r0, wait
          fence.light  # keeps 'load r0, ready' before 'load r1, route'
          load r1, route

Without `--out`, only the report is printed. `--table` and `--out` may each be given only once, but a second `--trim` is harmless. The exit code is 0 on success, 2 for a bad command line or input, and 3 if output couldn't be written. The examples folder also has a packet ring, Peterson's lock and a pool of workers.

## Trimming
Fences in the given code normally stay. After an edit or a change of processor, `--trim` adds the same fences as usual, and also takes out the *spare* ones. A fence is spare if the fenced listing would need no new fence without it, whoever wrote it.

    tmp/fences examples/ring.code --table examples/weak.table --out tmp/ring.code
    tmp/fences tmp/ring.code --table examples/buffered.table --trim --out tmp/ring.code

The second command prints:

    receiver: fence.light on line 12 is spare
    receiver: fence.light on line 14 is spare
    forwarder: fence.light on line 28 is spare
    forwarder: fence.light on line 32 is spare

    No fences to add.
    4 fences to remove.

A removed fence goes with the comment on its line, but its labels stay, on a line of their own. A fence that stays isn't moved or made lighter, and a pool's stays if any copy needs it.

## The table
A table has one row for each of the four kinds of pair, as in the example above. A row gives the earlier access, the later one, and the weakest fence that orders them. That's `light` or `full`, or else `kept` if the processor never reorders them. In both a table and a listing, `#` starts a comment.

## The bytecode
One text listing holds all the threads, with one instruction on a line.

| Line | Meaning |
|-|-|
| `memory ready, ring[256]` | Declares variables and arrays, before they're used |
| `thread NAME` | Begins a thread, which runs from its first line until `halt` or its end |
| `thread NAME * 8` | Begins a pool of copies, numbered from 0. The count is decimal, from 1 to 64 |
| `LABEL:` | Names the next instruction, on this line or a later one. Each thread has its own labels |
| `load REGISTER, CELL` and `store CELL, VALUE` | A cell is `ready`, `ring[3]`, `ring[self]` or `ring[r1]` |
| `swap REGISTER, CELL, VALUE` | An atomic, which loads and stores its cell at one moment. Likewise `fetch_add` |
| `cas REGISTER, CELL, VALUE, VALUE` | An atomic with the expected value, and then the new one. If it fails, it stores the old value back |
| `move REGISTER, VALUE` | A register is `r` and a number. A value is a register, `-7`, `0xff` or `self` |
| `add REGISTER, VALUE, VALUE` | Likewise `sub`, `mul`, `and`, `or`, `xor`, `shl`, `shr`, `eq` and `lt` |
| `jump LABEL`, `jz REGISTER, LABEL`, `jnz REGISTER, LABEL` | Jumps always, if the register is zero, or if it isn't |
| `fence.light`, `fence.full`, `nop`, `halt` | |

## Pools and atomics
examples/pool.code has eight workers that share a lock. With examples/weak.table, it's saved with two light fences, and neither is in the wait:

    thread worker * 8
    take:   cas r0, lock, 0, 1
            jnz r0, take            # Wait for the lock.
            fence.light  # keeps 'cas r0, lock, 0, 1' before 'load r1, flows'
            load r1, flows
            add r1, r1, 1
            store flows, r1
            fence.light  # keeps 'store flows, r1' before 'store lock, 0'
            store lock, 0
            load r2, sent[self]
            add r2, r2, 1
            store sent[self], r2
            jump take

Each copy is a thread, and `self` is its number, or 0 in a plain thread. So `sent[self]` is private here, and `sent` has to have a cell for every copy. A fence serves all the copies, and is reported once. Its cycle names the lowest copies that give it:

    worker: fence.light before line 7, in a loop
      worker.0  line 5  cas r0, lock, 0, 1  has to stay before
      worker.0  line 7  load r1, flows      may miss
      worker.1  line 9  store flows, r1     comes before
      worker.1  line 5  cas r0, lock, 0, 1  may be seen by line 5

An atomic conflicts as a store does. In a pair it's both a load and a store, so the weakest row that fits applies.

On a path between a pair, an atomic *stands in* for the first access if the two are surely to one cell, or the table keeps them in order. From there the path needs only what the atomic and the second access would, and a later atomic can stand in again. Above, `store lock, 0` would need a full fence before the next trip's `load r1, flows`, but the `cas` stands in for it, so a light one after the `cas` will do. Atomics on private memory stand in too. Plain loads and stores never do.

## What's proved, and what's only tested
Each copy of a pool counts as a thread here, so the one saved copy is checked for all its cores.

### Checked on every run
The code that chooses the fences isn't proved. Instead, every run checks its own result, with checkers that are proved never to pass one that breaks the rules below. If a check fails, the program panics, and neither saves nor reports anything.

- **No fence is missing.** In the saved listing, trimmed or not, every pair that's on a cycle and may be reordered has a strong enough fence on every path between its two accesses, however often the path loops. The exception is a path that a stand-in leaves needing none. This covers all cycles that visit each thread at most once and don't stay on one cell, and not just those that the program found. It also covers any other pair that the program judged critical.
- **Your code gains just the reported fences.** Each is at the reported place and strength. No instruction is lost, moved or changed, except that a branch may be turned round for its fence, and each jump leads where it did.
- **Each added fence has a cycle,** so none is added for private memory. The cycle's accesses can all be reached, are in program order within each thread, and may conflict between threads. At least two of its threads each make two accesses that may be to different cells. With up to nine threads, the cycle visits none twice.
- **No added fence could be left out, or made lighter where it is.** Its pair would then lack a fence, in at least one copy.
- **Trimming removes just the given fences that it reports as spare.** Nothing else is lost, moved or changed, and each jump leads where it did.
- **Trimming leaves no spare fence.** With a `nop` in place of any that's left, a pair that was judged critical would lack its fence in at least one copy. For a given fence, it's only tested that this pair is really on a cycle.

### Proved
These hold for every run that gets past those checks.

- A second run, without `--trim`, on the fenced or trimmed listing with the same table, adds no fence and gives back the same text. That holds for any number of threads.
- `--trim` adds the same fences as a run without it, and a run without it removes none.
- In code with no atomics, only a strong enough fence counts as ordering a path.
- The command hands only a checked listing to the code that saves it, and makes its report from the added and removed fences of that same run.

### Only tested
These are tested on examples and on generated programs.

- Fenced or trimmed code gives only results that an in-order processor could, when it's run on a simulated processor that reorders all that its table allows. That includes pools and atomics. Every schedule is tried for up to four threads with nine accesses in all, and some hostile schedules are tried for up to twelve threads with twelve accesses each.
- A run ends, and its checks pass.
- With up to nine threads, no more pairs are judged critical than trying every cycle would find. The two are also compared on up to twelve threads. The shortcut for large pools changes no pair and no cycle.
- A fence is in a loop, at any depth, only if no fences outside that loop could replace it, even for just the pair that it's shown with. Loops are told apart as the limits below describe.
- A poll that branches round its work passes no fence when there's nothing to do, unless its own loads are critical. As first placed, a fence is in a wait only if no quieter places would do. Moving fences afterward never makes a run pass more of them, except to take one out of a loop.
- A pool is read as its pasted copies are, and once it's saved and pasted out, it gets no more fences. A cycle goes through the lowest copies that it can, unless its rows compete for the last free one.
- Deleting any one fence from a trimmed listing's text makes the next run add one, and a second trim changes nothing. A given fence stays in a loop only if those in fewer loops can't do its job.
- The listing and the table are read correctly, including the sizes in `memory` lines. Comments and layout are kept.
- The printed report reads back as the fences and cycles that were checked, and names exactly the fences that are gone from the saved text.
- The command reads the files that you named, trims when you ask it to, and saves the listing whole or not at all.

## Limits
- **Your processor has to fit the assumptions in NOTES.md,** so check them against it. That fencing every cycle is enough rests on those and on Shasha and Snir's argument, which isn't proved here.
- **The bytecode is only text.** It has no binary encoding, and no calls.
- **Values aren't tracked.** Either way of a branch may be taken, so data under a lock may be fenced within the lock. An index in a register may name any cell of its own array, even if it was computed from `self`, but nothing outside it. So an array that two threads index by register counts as shared, even if they keep to different cells.
- **A fence may be needless.** Its path may be one that no real values would follow. With ten or more threads, its cycle may visit one of them twice. The cycle may also need one computed index to name two cells, or the pair may already be in order through a third access. NOTES.md describes the last three.
- **The fences may not be the fewest possible.** None can be dropped or weakened, but another placement might have fewer.
- **Loops are told apart by their labels.** Only a jump back, to its own instruction or one above it, tells them apart. Jumps back to one label make one loop, so give an inner loop its own label, or a fence may land in it. Jumps back to two labels of one instruction make two loops, and the later label's is the inner one. That's as if a `nop` stood between the labels, except that they're two loops even if the code first comes in by the later label, where a real `nop` would make them one.
- **`--trim` doesn't count paths.** Of two fences that would each do, it removes the busier, then the full one, then the earlier, even if more paths skip that one.
- **`--trim` sees only the listing.** It removes a fence that's meant for a device, or for a thread in another file.

### Speed
On four cores, 8 threads of 2,000 instructions take under 0.1 s, and 16 threads of 20,000 that all share 1,000 variables take about 4 s and 230 MB. A pool of 64 usually takes about half as long as its pasted copies. These things make a run slower:

- **Many shared cells.** Time and memory grow with the square of their number.
- **Many branches, or deep loops.** Time grows with the square of a thread's branches, if a path can skip them all without passing a fence, and with the square of the depth of its loops. So 5,000 conditional stores in a row take about 5 s.
- **Atomics.** Making a third of the stores atomic adds about half to the time, and more if they're on thousands of cells.
- **An atomic's cell that's named both by `self` and by a number.** Such copies have to be followed one at a time, and a pool made up of them can take up to a third longer than its pasted copies.
- **Large pools with no main loop.** 64 workers that each update 600 counters, or run one of 150 handlers, take under a second, as a pool or pasted out. But such code can take tens of seconds or more if its shortest cycles depend on one thread or copy. That happens when `self` and a number name the same cell, or a control thread uses the workers' cells in its own order.
- **`--trim`.** It usually takes up to twice as long, and up to a third more memory. It traces every fence that stays, so the conditional stores take seconds even when they're already fenced.

## For programmers
Start with `fence_listing` in src/fencing.stet and `trim_listing` in src/trimming.stet. They run the pass and then its checks, and have the main claims. src/main.stet is the command around them.

| Folder | What it holds |
|-|-|
| src/input/ | The types for bytecode and tables, and the code that reads them |
| src/pass/ | The pass, which chooses the fences to add or remove |
| src/checks/ | The proved checkers. They may take hints from the pass, but trust none |
| src/spec/ | What the claims mean by a path, a stand-in and a cycle. None of it runs |
| src/output/ | The code that writes the report and the saved listing |
| src/testing/ | The slow model, the simulated processor, and what the tests share |

The spec functions, the model and the simulated processor are kept apart from the code that they check, however alike they look, so that one slip can't change both. To check a change, run `stet prove --thorough` and `stet test --thorough --scripts`.

### The pass
1. **Sharing** (flow, sharing). Two accesses conflict if they're in different threads, may be to one cell, and aren't both loads. The rest are ignored.
2. **Cycles** (cycles, search, atlas). Two accesses of a thread are critical if the table lets them be reordered, and conflicts and the other threads' program order lead from the second back to the first, by way of more than one cell. If many threads are nearly copies, one atlas of where they all lead spares most of that search.
3. **Pools** (pools, demands, loops). A pool's copies have their critical pairs merged, and each place in its code is rated by how busy it is.
4. **Placement** (placement, sweep, flood, hoisting). Starting from a fence everywhere, the pass removes each that isn't needed, busiest first, and then moves the rest to where they run less often. If any moved, it sweeps once more.
5. **Reasons** (reasons, tracing, locating, numbering). Each fence is given a pair that needs it, and that pair's cycle is turned into instructions and copies.
6. **Trimming** (spares). With `--trim`, once the fenced listing has been checked, each given fence that it can do without is removed, busiest first.

### The checks
The fenced listing is read back from its text before it's checked, and so is the trimmed one.

| Modules | What they check |
|-|-|
| conflicts, orders | The search was told of every conflict and every order in the code |
| exhaustion, confinement | A pair that the search or the atlas ruled out is on no cycle |
| coverage, atomic_coverage | Every pair that was judged critical is ordered on every path |
| safety | This is the proof that, by the three rows above, no fence is missing |
| justification | Each added fence has a real cycle |
| necessity, reliance | No added fence could be lighter or left out, and a trim leaves no spare one |
| need, reach, atomic_reach | The paths that justification, necessity and reliance depend on are really there |
| insertion, removal | The code has gained and lost just the reported fences |
