// Tests the rules in NOTES.md on the fenced listing, using only the model and the simulated
// machine.
import random
import ./input/bytecode { Instruction, Thread }
import ./input/listing
import ./input/reordering { Table }
import ./testing/expectations { Fences, expect_just_enough }
import ./testing/machine
import ./testing/model
import ./testing/samples { buffered, listing_of, weak }
import ./fencing
import ./trimming

fn fenced_text(source: Str, reorderings: Table) -> Text {
  fencing.fence_listing(source, reorderings).listing
}

fn fenced(source: Str, reorderings: Table) -> List<Thread> {
  listing.parse(fenced_text(source, reorderings))
}

// The code that's left when fences are strewn through a listing, and it's then trimmed.
fn strewn_and_trimmed(edit rng: random.Rng, source: Str, reorderings: Table) -> List<Thread> {
  strewn = samples.with_stray_fences(edit rng, source)
  listing.parse(trimming.trim_listing(strewn, reorderings).listing)
}

fn is_in_one_loop(code: [Instruction], a: Int, b: Int) -> Bool {
  model.reached_from(code, a, _ => false).has(b) and model.reached_from(code, b, _ => false).has(a)
}

test "the fences are enough, and none could be weaker or left out" (seed: u64) {
  var rng = random.new(seed)
  source = samples.random_listing(edit rng, 4, 12)
  reorderings = samples.random_table(edit rng)
  expect_just_enough(fenced_text(source, reorderings), reorderings, :added)
}

test "in tangled code, a fence is in a loop only if a whole critical pair is" (seed: u64) {
  var rng = random.new(seed)
  source = samples.random_listing(edit rng, 4, 12)
  reorderings = samples.random_table(edit rng)
  output = fenced_text(source, reorderings)
  threads = listing.parse(output)
  for home, Thread { code, .. } in threads {
    pairs = model.critical_pairs(threads, reorderings, home)
    for at in Fences.added.positions(output, code).filter(at => is_in_one_loop(code, at, at)) {
      expect pairs.any(pair => {
        is_in_one_loop(code, at, pair.first) and is_in_one_loop(code, at, pair.second)
      })
    }
  }
}

test "a pool's fences are enough for every copy, and each is needed by one" (seed: u64) {
  var rng = random.new(seed)
  reorderings = samples.random_table(edit rng)
  count = rng.between(2, 5)
  source = samples.random_pools(edit rng, count, 10)
  expect_just_enough(fenced_text(source, reorderings), reorderings, :added)
}

fn listing_with_atomics(edit rng: random.Rng, max_threads: Int, max_size: Int) -> Text {
  count = rng.between(2, max_threads)
  source = if rng.chance(0.5) {
    samples.random_pools(edit rng, count, max_size)
  } else {
    samples.random_listing(edit rng, count, max_size)
  }

  samples.with_atomics(edit rng, source)
}

test "with atomics, the fences are enough, and each is needed" (seed: u64) {
  var rng = random.new(seed)
  for _ in 0..5 {
    reorderings = samples.random_table(edit rng)
    source = listing_with_atomics(edit rng, 4, 12)
    expect_just_enough(fenced_text(source, reorderings), reorderings, :added)
  }
}

test "with stand-ins on their own cells, the fences are just enough to keep order" (seed: u64) {
  var rng = random.new(seed)
  for _ in 0..10 {
    reorderings = samples.random_loose_table(edit rng)
    source = samples.random_crowded_pool(edit rng, 10)
    output = fenced_text(source, reorderings)
    expect_just_enough(output, reorderings, :added)
    expect acts_in_order(listing.parse(output), reorderings, edit rng)
  }
}

// The model finds the loops, so this doesn't depend on how the pass rates them.
test "no fence outside a loop, however deep, could stand in for one that's inside" (seed: u64) {
  var rng = random.new(seed)
  reorderings = samples.random_table(edit rng)
  plain = samples.random_nested_listing(edit rng)
  source = samples.with_and_without_atomics(edit rng, plain)
  output = samples.with_labels_apart(fenced_text(source, reorderings))
  threads = listing.parse(output)
  for home, Thread { code, .. } in threads {
    pairs = model.critical_pairs(threads, reorderings, home)
    fences = Fences.added.positions(output, code)
    for head in 0..code.size {
      inside = model.loop_at(code, head)
      for at in fences.filter(at => inside.has(at)) {
        walled = walled_in(Fences.added.weakened(code, at), inside)
        own = pairs.filter(pair => inside.has(pair.first) and inside.has(pair.second))
        expect not model.all_are_ordered(walled, reorderings, own)
      }
    }
  }
}

// No path gets past an instruction outside the loop, as if each had a full fence.
fn walled_in(take code: List<Instruction>, inside: Set<Int>) -> List<Instruction> {
  for position, edit instruction in code {
    if not inside.has(position) { instruction.op = :halt }
  }

  code
}

test "a fence is shown with a pair, and a copy, that needs it in every loop around it" (seed: u64) {
  var rng = random.new(seed)
  reorderings = samples.random_table(edit rng)
  var source = samples.random_nested_listing(edit rng)
  if rng.chance(0.5) {
    source = source.replace("t0", "t0 * 2").replace("r0, x", "r0, ring[0]")
    source = source.replace("store x", "store ring[self]").replace("store y", "store ring[r1]")
  }

  source = samples.with_and_without_atomics(edit rng, source)
  output = fencing.fence_listing(source, reorderings)
  for home, Thread { code, .. } in output.written {
    layout = output.layouts[home]
    pairs = model.critical_pairs(output.written, reorderings, home)
    loops = List.filled_by(code.size, head => model.loop_at(code, head))
    for placed in output.outcome.fences[home] {
      ends = (layout.position_of(placed.pair.first), layout.position_of(placed.pair.second))
      shown = pairs.filter(pair => (pair.first, pair.second) == ends)
      at = layout.fence_position(placed.site)
      var without = copy code
      without[at].op = :compute
      for inside in loops.filter(each => each.has(at)) {
        expect inside.has(ends.0) and inside.has(ends.1)
        expect not model.all_are_ordered(walled_in(without, inside), reorderings, shown)
      }
    }
  }
}

// The ways that people write a main loop. It has nothing to do while r5 is zero.
const main_loops: List<Text> = [
  "top: POLL; jz r5, top; WORK; next: jump top",
  "top: POLL; jz r5, next; WORK; next: jump top",
  "top: POLL; jz r5, next; WORK; next: jz r5, top",
  "top: POLL; jnz r5, work; jump top; work: WORK; next: jump top",
  "top: POLL; jnz r5, work; next: nop; jump top; work: WORK; jump next",
]

test "a poll that finds nothing to do passes no fence, whatever the work would be" (seed: u64) {
  var rng = random.new(seed), label_count = 0
  var work = samples.random_block(edit rng, 2, edit label_count)
  for _ in 0..rng.below(3) {
    work.add("jz r0, next\n{samples.random_block(edit rng, 2, edit label_count)}")
  }

  if each(false, true) {
    work = work.replace("store x", "swap r0, x").replace("store z", "swap r0, z")
  }

  // No cycle goes through v, so the poll has no critical pair of its own.
  poll = if rng.chance(0.5) { "load r5, u" } else { "load r6, v; load r5, u" }
  shape = main_loops[rng.below(main_loops.size)]
  source = listing_of([
    shape.replace("POLL", poll).replace("WORK", work),
    "top: store u, 1; {samples.random_block(edit rng, 2, edit label_count)}jump top",
    "store v, 1",
  ])

  code = fenced(source, samples.random_table(edit rng))[0].code
  var at = 0
  for _ in 0..code.size {
    expect code[at].op is not :fence(_)
    at = match code[at].op {
      :jump(target) => target
      :branch(target) if code[at].text.starts_with("jz") => target
      else => at + 1
    }
  }
}

const in_order = Table { load_load: none, load_store: none, store_load: none, store_store: none }

// Whether a random path of each thread gives only results that an in-order processor could.
fn acts_in_order(threads: [Thread], reorderings: Table, edit rng: random.Rng) -> Bool {
  var traces = List<List<machine.Event>>()
  for thread in threads {
    traces.push(machine.random_trace(thread, edit rng, 9 / threads.size))
  }

  machine.outcomes(traces, reorderings) == machine.outcomes(traces, in_order)
}

// The kinds of program that are small enough to try every schedule of.
type Shape = plain | one_array | pools | atomics

fn Shape.draw(self, edit rng: random.Rng) -> Text {
  match self {
    :plain => samples.random_listing(edit rng, 3, 7)
    :one_array => samples.random_array_listing(edit rng)
    :pools => {
      count = rng.between(2, 3)
      samples.random_pools(edit rng, count, 7)
    }
    :atomics => listing_with_atomics(edit rng, 3, 7)
  }
}

fn expect_in_order(seed: u64, shape: Shape, is_trimmed: Bool = false) {
  var rng = random.new(seed)
  for _ in 0..10 {
    reorderings = samples.random_table(edit rng)
    source = shape.draw(edit rng)
    threads = if is_trimmed {
      strewn_and_trimmed(edit rng, source, reorderings)
    } else {
      fenced(source, reorderings)
    }

    expect acts_in_order(threads, reorderings, edit rng)
  }
}

// These are separate tests because the slower a test is, the fewer seeds it's given.
test "fenced plain threads act in order" (seed: u64) { expect_in_order(seed, :plain) }
test "fenced code on just one array acts in order" (seed: u64) { expect_in_order(seed, :one_array) }
test "fenced pools act in order" (seed: u64) { expect_in_order(seed, :pools) }
test "fenced code with atomics acts in order" (seed: u64) { expect_in_order(seed, :atomics) }
test "trimmed code acts in order" (seed: u64) { expect_in_order(seed, :atomics, is_trimmed: true) }

fn count_wrong_unfenced(shape: Shape, draws: Int) -> Int {
  var rng = random.new(1), wrong = 0
  for _ in 0..draws {
    reorderings = samples.random_table(edit rng)
    threads = listing.parse(shape.draw(edit rng))
    if not acts_in_order(threads, reorderings, edit rng) { wrong += 1 }
  }

  wrong
}

// The tests above would show little if random programs seldom needed their fences.
test "random programs often go wrong without fences" {
  expect count_wrong_unfenced(:plain, draws: 300) >= 30
  expect count_wrong_unfenced(:one_array, draws: 1000) >= 50
  expect count_wrong_unfenced(:atomics, draws: 1000) >= 50
}

test "the classic litmus tests go wrong without their fences, and not with them" {
  programs: List<List<Str>> = [
    ["store x, 1; store y, 1", "load r0, y; load r1, x"],
    ["store x, 1; load r0, y", "store y, 1; load r0, x"],
    ["load r0, x; store y, 1", "load r0, y; store x, 1"],
    ["store x, 1; store y, 1", "store y, 2; store x, 2"],
    ["store x, 1; store y, 1", "store y, 2; load r0, x"],
    ["store x, 1", "load r0, x; store y, 1", "load r0, y; load r1, x"],
    ["store x, 1", "store y, 1", "load r0, x; load r1, y", "load r0, y; load r1, x"],
  ]

  var rng = random.new(1)
  for program in programs {
    expect not acts_in_order(listing.parse(listing_of(program)), weak, edit rng)
    expect acts_in_order(fenced(listing_of(program), weak), weak, edit rng)
  }
}

test "a light fence after a stand-in is enough for the processor, and one before it isn't" {
  other = "store y, 1; fence.full; load r0, x"
  after = listing_of(["store x, 1; swap r0, x, 2; fence.light; load r0, y", other])
  before = listing_of(["store x, 1; fence.light; swap r0, x, 2; load r0, y", other])
  var rng = random.new(1)
  expect acts_in_order(listing.parse(after), weak, edit rng)
  expect not acts_in_order(listing.parse(before), weak, edit rng)
}

test "reading your own store early doesn't keep a later load behind it" {
  source = listing_of(["store x, 1; load r0, x; load r1, y", "store y, 1; load r0, y; load r1, x"])
  var rng = random.new(1)
  expect not acts_in_order(listing.parse(source), buffered, edit rng)
  expect acts_in_order(fenced(source, buffered), buffered, edit rng)
}

// Whether some runs of a random path of each thread, each with one access held back, look in order.
fn survives_hostile_runs(
  threads: [Thread],
  reorderings: Table,
  runs: Int,
  edit rng: random.Rng,
) -> Bool {
  traces = threads.map(thread => machine.random_trace(thread, edit rng, 12))
  for _ in 0..runs {
    thread = rng.below(traces.size)
    if traces[thread].size < 2 { continue }
    held = machine.Turn { thread, at: rng.below(traces[thread].size - 1) }
    run = machine.hostile_run(traces, reorderings, held, edit rng)
    if not machine.looks_in_order(traces, run) { return false }
  }

  true
}

fn larger_listing(edit rng: random.Rng) -> Text {
  count = rng.between(4, 12)
  if rng.chance(0.7) {
    samples.random_circle(edit rng, count, 5)
  } else {
    samples.random_listing(edit rng, count, 16)
  }
}

test "fenced code of up to twelve threads looks in order on hostile schedules" (seed: u64) {
  var rng = random.new(seed)
  reorderings = samples.random_table(edit rng)
  plain = larger_listing(edit rng)
  source = samples.with_and_without_atomics(edit rng, plain)
  threads = fenced(source, reorderings)
  expect survives_hostile_runs(threads, reorderings, 20, edit rng)
}

test "trimmed code of up to twelve threads looks in order on hostile schedules" (seed: u64) {
  var rng = random.new(seed)
  reorderings = samples.random_table(edit rng)
  plain = larger_listing(edit rng)
  bare = samples.with_and_without_atomics(edit rng, plain)
  threads = strewn_and_trimmed(edit rng, bare, reorderings)
  expect survives_hostile_runs(threads, reorderings, 20, edit rng)
}

test "hostile schedules often break unfenced code of up to twelve threads" {
  var rng = random.new(1), wrong = 0
  for _ in 0..100 {
    reorderings = samples.random_table(edit rng)
    threads = listing.parse(larger_listing(edit rng))
    if not survives_hostile_runs(threads, reorderings, 20, edit rng) { wrong += 1 }
  }

  expect wrong >= 50
}

test "a message that's relayed by twelve threads goes wrong without any one of its fences" {
  var source = "memory data, flag[11]\nthread first\nstore data, 1\nstore flag[0], 1\n"
  for relay in 0..10 {
    source.add("thread relay{relay}\nload r0, flag[{relay}]\nstore flag[{relay + 1}], 1\n")
  }

  source.add("thread last\nload r0, flag[10]\nload r1, data\n")
  threads = fenced(source, weak)
  var rng = random.new(1)
  expect survives_hostile_runs(threads, weak, 300, edit rng)
  for home in 0..12 {
    var weaker = copy threads
    weaker[home].code[1].op = :compute
    expect not survives_hostile_runs(weaker, weak, 300, edit rng)
  }
}

test "a hostile run that looks in order ends as an in-order one can" (seed: u64) {
  var rng = random.new(seed)
  threads = listing.parse(samples.random_listing(edit rng, 3, 7))
  traces = threads.map(thread => machine.random_trace(thread, edit rng, 3))
  ends = machine.outcomes(traces, in_order)
  for thread, events in traces {
    for at in 0..events.size {
      held = machine.Turn { thread, at }
      run = machine.hostile_run(traces, weak, held, edit rng)
      expect ends.has(run.end) or not machine.looks_in_order(traces, run)
      expect machine.looks_in_order(traces, machine.hostile_run(traces, in_order, held, edit rng))
    }
  }
}

test "a fence whose cycle repeats a thread passes the checks, and isn't added again" {
  count = each(8, 9, 12)
  once = fencing.fence_listing(samples.decoys(count), weak)
  expect once.outcome.fences[0].size == Int(count > 8)
  expect fencing.fence_listing(once.listing, weak).listing == once.listing
}

// The claims say nothing about a run that panics, as it does if a check fails.
test "the checks pass on larger programs, and on their output" (seed: u64) {
  var rng = random.new(seed)
  reorderings = samples.random_table(edit rng)
  count = rng.between(2, 16)
  for source in [
    samples.random_listing(edit rng, 12, 30),
    samples.random_circle(edit rng, count, 12),
    listing_with_atomics(edit rng, 12, 30),
  ] {
    once = fenced_text(source, reorderings)
    expect fenced_text(once, reorderings) == once
  }
}
