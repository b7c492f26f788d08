# Reviews

## 2027-01-08, at 506be38
One bug was found, which slows the fenced code. No missing fence, lost data or panic was seen.

### Bug: a fence goes in an inner loop that begins where its outer loop does
Fence this with examples/weak.table. Lines 4 to 7 run 1,000 times for each run of lines 8 to 10.

    memory slot, batches
    thread producer
    batch:
    item: jz r3, done
          store slot, r3
          sub r3, r3, 1
          jump item
    done: store batches, 1
          move r3, 1000
          jump batch
    thread monitor
          load r0, slot
          load r1, batches

- **Right answer:** the fence that keeps line 8 before line 5 goes between lines 8 and 10, and runs once a batch. Rule 6 of NOTES.md says that a fence isn't put in a loop if its pair can be ordered outside it. It can: with a light fence written there, the program adds none to the producer. No note says that two such loops count as one.
- **What it did:** `producer: fence.light before line 5, in a loop`, which runs once an item. With `batch: nop` on line 3, it rightly says `before line 10`.
- **With `--trim`, too:** write `fence.light` above `store slot, r3` and below `store batches, 1`. README.md says that the busier one goes, which is line 5. It prints `producer: fence.light on line 10 is spare`, and keeps the inner loop's.

### For the owner to decide
- **Should `--trim` prefer a fence that only some packets pass?** Below, with examples/buffered.table, it removes the fence that a packet can skip, and keeps the one that all of them pass. That follows the open question in NOTES.md, since between equally busy fences the earlier goes. But it isn't the choice that's made for a new fence: given neither, the program adds just the one that can be skipped.

      memory x, y
      thread a
            jz r0, skip
            store x, 1
            fence.full
      skip: fence.full
            load r1, y
      thread b
            store y, 1
            fence.full
            load r1, x

- **Should there be a way to keep a fence whose other side isn't in the listing?** Fence the ring example, cut off its forwarder, and trim it: all three of the receiver's fences go. That's as the ticket asks, but the same would happen to a hand-written fence for a device, or for a thread in another file.

### What was tried
- **22,000 random programs against a separate brute-force model,** with up to five threads, random tables, pools, atomics, given fences, tangled jumps, CR LF, and comments that look like code. Every fenced and trimmed listing was safe, no added fence could be lighter, and no spare one was left. The spare lines and counts matched, and a second trim changed nothing.
- **47,000 more for placement.** No fence was in a loop that it could have left, if loops with one first instruction count as one. In threads without loops, no light fences could have replaced a full one.
- **70,000 larger ones with `--trim`,** some with six pools of up to 64, for panics and slow runs. There were none.
- **Large shapes:** dispatch chains, early exits and conditional stores or atomics. README.md's 16 threads of 20,000 took 4 s with `--trim`. The slowest was a pool of 64 with conditional stores to 2,000 cells, at 48 s, against 8 s for 1,000. That's near the square growth that the owner has accepted.
- **Files:** saving in place, through links, to a FIFO, over the table and with a write that fails partway; a full standard output; and input that's empty, cut off in a line or not UTF-8. All were handled or refused cleanly.
- **The gaps that NOTES.md names:** the three needless fences, and the branch that stays turned round after a trim. Each is as described.
