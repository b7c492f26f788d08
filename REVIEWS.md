# Reviews

## 2027-01-08, second review, at 4e921cd
Two bugs were found: minutes of work on a small listing, and a misleading cycle in the report. No missing fence, lost data or panic was seen. The code hasn't changed since the first review, below, so its bug is still open.

### Bug 1: a large pool takes minutes if its code has no main loop
This prints 1,953 lines: a worker that runs one of 150 handlers, each of ten accesses, and then halts. Fence them with examples/weak.table.

    import random
    random.seed(1)
    print("memory v[1000]\nthread worker * 64\ntop:")
    for n in range(150):
        print(f"jz r0, next{n}")
        for _ in range(10):
            print(("store v[%d], 1" if random.random() < 0.3 else "load r1, v[%d]") % random.randrange(1000))
        print(f"halt\nnext{n}:")

- **Right answer:** a report within seconds. README.md gives about 4 s for 16 threads of 20,000 instructions on as many variables, which is more code than all 64 copies have. Those are the speeds that the owner accepted. With `jump top` for each `halt`, this listing takes 0.25 s.
- **What it did:** it had printed nothing when it was stopped, after 9.5 minutes on four cores. A pool of 16 takes 44 s, and a pool of 8 takes 9 s.
- **With no branches, too:** give `thread worker * 64` the lines `load r1, count[N]`, `add r1, r1, 1` and `store count[N], r1`, for each cell of `count[600]`. It takes 148 s to say `No fences to add.`, but 0.8 s to fence the same code in a loop. 150 cells take 4 s and 300 take 22 s, so time grows faster than README.md's square. Pasted copies are as slow.

### Bug 2: a fence in a loop is shown with a pair that doesn't need it there
Fence this with examples/weak.table.

    memory ring[256], head
    thread producer
    copy: store ring[r0], r7
          sub r0, r0, 1
          jnz r0, copy
          store head, 1
    thread consumer
          load r1, head
          load r2, ring[1]
          load r3, ring[2]

- **Right answer:** the producer's fence is in the loop to keep line 3 before the next trip's line 3, so that cycle, through lines 9 and 10, is the one to print. SPEC.md asks for the cycle that justifies each fence, and by rule 6 of NOTES.md, a fence isn't in a loop if its pair can be ordered outside it.
- **What it did:** the site is right, but `producer: fence.light before line 5, in a loop` is shown with the pair of lines 3 and 6. The saved comment is `# keeps 'store ring[r0], r7' before 'store head, 1'`. That pair can be ordered outside the loop: delete line 10, and the very same cycle is printed for a fence `before line 6`.
- **The harm:** a reader who trusts the comment, and moves the costly fence below the loop, leaves a critical pair unfenced. Only a run on that edited listing shows the real pair for it.

### For the owner to decide
The first two follow from "Other rules" in NOTES.md.

- **Should data under a lock be fenced within the lock?** Take a pool that updates three counters between `cas r0, lock, 0, 1` and `store lock, 0`. Even with examples/buffered.table, it gets a full fence between each counter and the next, though the lock keeps the other copies out. With the weak table it gets three full fences and a light one. README.md's example has one counter, so it doesn't show this cost.
- **Should a cell that's computed from `self` count as private?** After `shl r1, self, 1`, a pool that loads and stores only `stats[r1]` in its main loop gets a light and a full fence on every trip, with the weak table. Each cell is touched by one copy, which SPEC.md says never causes a fence. With `stats[self]`, it gets none.
- **Should a second `--table` be refused?** The last one wins, with no warning. `-t weak.table -t buffered.table` says that examples/message.code needs no fence, and with `--trim` it calls both of the weak table's fences spare.
- **Should the summary write its numbers one way?** It prints `1,086 fences to add: 1054 light and 32 full, with 1086 in loops.`, as it did before the last two tickets. A script could misread the total.

### What was tried
- **Rule 2, by a model that knows nothing of critical pairs or stand-ins.** 87,000 small programs with random tables, pools, atomics and loops were fenced, and half were trimmed. For 324,000 sets of paths through the saved code, with up to twelve accesses, every order of the stores and every source of each load was tried. None gave a result that an in-order processor couldn't. The model found one in 16,000 of the programs before they were fenced.
- **The tickets' promise that output is as before.** 16,800 programs gave the same report and saved bytes as a build of 6348ccc. The 6,600 with no pools or atomics also matched f9233ce.
- **Odd text, and one table after another.** Those programs had keywords as names, labels that begin with `past_fence_`, mixed line endings, and comments in other scripts. Each was then trimmed for four random tables in turn, and still ran the same instructions on the paths tried. All 102,000 printed cycles had the right lines, links and wording. Two repeated a thread, both with over nine threads, as NOTES.md allows.
- **Real shapes:** ticket, bakery, back-off and test-and-test-and-set locks, a seqlock, loops tested at the bottom, pipelines, mailboxes, work stealing, and 12 line cards with 205 threads. With main loops, none took over 6 s.
- **The command line:** repeated and malformed options, `-`, pipes as inputs, `--out /dev/stdout`, and a saved file's mode. Only the second table was a surprise.

## 2027-01-08, at 506be38
One bug was found, which slows the fenced code. No missing fence, lost data or panic was seen.

### Bug: a fence goes in an inner loop that begins where its outer loop does
Fence this with examples/weak.table. Lines 4 to 7 run 1,000 times for each run of lines 8 to 10.

    memory slot, batches
    thread producer
    batch:
    item: jz r3, done
          store slot, r3
          sub r3, r3, 1
          jump item
    done: store batches, 1
          move r3, 1000
          jump batch
    thread monitor
          load r0, slot
          load r1, batches

- **Right answer:** the fence that keeps line 8 before line 5 goes between lines 8 and 10, and runs once a batch. Rule 6 of NOTES.md says that a fence isn't put in a loop if its pair can be ordered outside it. It can: with a light fence written there, the program adds none to the producer. No note says that two such loops count as one.
- **What it did:** `producer: fence.light before line 5, in a loop`, which runs once an item. With `batch: nop` on line 3, it rightly says `before line 10`.
- **With `--trim`, too:** write `fence.light` above `store slot, r3` and below `store batches, 1`. README.md says that the busier one goes, which is line 5. It prints `producer: fence.light on line 10 is spare`, and keeps the inner loop's.

### For the owner to decide
- **Should `--trim` prefer a fence that only some packets pass?** Below, with examples/buffered.table, it removes the fence that a packet can skip, and keeps the one that all of them pass. That follows the open question in NOTES.md, since between equally busy fences the earlier goes. But it isn't the choice that's made for a new fence: given neither, the program adds just the one that can be skipped.

      memory x, y
      thread a
            jz r0, skip
            store x, 1
            fence.full
      skip: fence.full
            load r1, y
      thread b
            store y, 1
            fence.full
            load r1, x

- **Should there be a way to keep a fence whose other side isn't in the listing?** Fence the ring example, cut off its forwarder, and trim it: all three of the receiver's fences go. That's as the ticket asks, but the same would happen to a hand-written fence for a device, or for a thread in another file.

### What was tried
- **22,000 random programs against a separate brute-force model,** with up to five threads, random tables, pools, atomics, given fences, tangled jumps, CR LF, and comments that look like code. Every fenced and trimmed listing was safe, no added fence could be lighter, and no spare one was left. The spare lines and counts matched, and a second trim changed nothing.
- **47,000 more for placement.** No fence was in a loop that it could have left, if loops with one first instruction count as one. In threads without loops, no light fences could have replaced a full one.
- **70,000 larger ones with `--trim`,** some with six pools of up to 64, for panics and slow runs. There were none.
- **Large shapes:** dispatch chains, early exits and conditional stores or atomics. README.md's 16 threads of 20,000 took 4 s with `--trim`. The slowest was a pool of 64 with conditional stores to 2,000 cells, at 48 s, against 8 s for 1,000. That's near the square growth that the owner has accepted.
- **Files:** saving in place, through links, to a FIFO, over the table and with a write that fails partway; a full standard output; and input that's empty, cut off in a line or not UTF-8. All were handled or refused cleanly.
- **The gaps that NOTES.md names:** the three needless fences, and the branch that stays turned round after a trim. Each is as described.
