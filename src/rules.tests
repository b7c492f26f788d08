// Tests the rules in NOTES.md on the fenced listing, using only the model and the simulated
// machine.
import random
import ./bytecode { Instruction, Thread }
import ./fencing
import ./listing
import ./machine
import ./model
import ./reordering { Table }
import ./samples { buffered, listing_of, weak }
import ./trimming

fn fenced(source: Str, reorderings: Table) -> List<Thread> {
  listing.parse(fencing.fence_listing(source, reorderings).listing)
}

fn is_in_one_loop(code: [Instruction], a: Int, b: Int) -> Bool {
  model.reached_from(code, a, _ => false).has(b) and model.reached_from(code, b, _ => false).has(a)
}

test "the fences are enough, and none could be weaker, left out or moved out of its loop" (
  seed: u64,
) {
  var rng = random.new(seed)
  source = samples.random_listing(edit rng, 4, 12)
  reorderings = samples.random_table(edit rng)
  output = fencing.fence_listing(source, reorderings).listing
  threads = listing.parse(output)
  for home, thread in threads {
    pairs = model.critical_pairs(threads, reorderings, home)
    expect model.all_are_ordered(thread.code, reorderings, pairs)

    for at in added_fences(output, thread.code) {
      expect not model.all_are_ordered(with_weaker_fence(thread.code, at), reorderings, pairs)

      if is_in_one_loop(thread.code, at, at) {
        expect pairs.any(pair => {
          is_in_one_loop(thread.code, at, pair.first)
            and is_in_one_loop(thread.code, at, pair.second)
        })
      }
    }
  }
}

test "a pool's fences are enough for every copy, and each is needed by one" (seed: u64) {
  var rng = random.new(seed)
  reorderings = samples.random_table(edit rng)
  count = rng.between(2, 5)
  expect_just_enough(samples.random_pools(edit rng, count, 10), reorderings)
}

fn listing_with_atomics(edit rng: random.Rng, max_threads: Int, max_size: Int) -> Text {
  count = rng.between(2, max_threads)
  source = if rng.chance(0.5) {
    samples.random_pools(edit rng, count, max_size)
  } else {
    samples.random_listing(edit rng, count, max_size)
  }

  samples.with_atomics(edit rng, source)
}

test "with atomics too, the fences are enough, and each is needed" (seed: u64) {
  var rng = random.new(seed)
  for _ in 0..5 {
    reorderings = samples.random_table(edit rng)
    expect_just_enough(listing_with_atomics(edit rng, 4, 12), reorderings)
  }
}

test "likewise where atomics stand in on their own cells, and the code acts in order" (seed: u64) {
  var rng = random.new(seed)
  for _ in 0..10 {
    reorderings = samples.random_loose_table(edit rng)
    source = samples.random_crowded_pool(edit rng, 10)
    expect_just_enough(source, reorderings)
    expect acts_in_order(fenced(source, reorderings), reorderings, edit rng)
  }
}

fn expect_just_enough(source: Str, reorderings: Table) {
  output = fencing.fence_listing(source, reorderings).listing
  threads = listing.parse(output)
  var needed_lines = Set<Int>()
  for home, Thread { code, .. } in threads {
    pairs = model.critical_pairs(threads, reorderings, home)
    expect model.all_are_ordered(code, reorderings, pairs)
    for at in added_fences(output, code) {
      if not model.all_are_ordered(with_weaker_fence(code, at), reorderings, pairs) {
        needed_lines.add(code[at].line)
      }
    }
  }

  expect needed_lines.size == output.count("# keeps")
}

// The positions of a thread's added fences, which are told from given ones by their comments.
fn added_fences(output: Str, code: [Instruction]) -> List<Int> {
  lines = output.lines()
  List.filled_by(code.size, at => at).filter(at => lines[code[at].line - 1].contains("# keeps"))
}

fn with_weaker_fence(code: [Instruction], at: Int) -> List<Instruction> {
  var weaker = copy code
  weaker[at].op = if code[at].op == :fence(:full) { :fence(:light) } else { :compute }
  weaker
}

// The model finds the loops, so this doesn't depend on how the pass rates them.
test "no fence outside a loop, however deep, could stand in for one that's inside" (seed: u64) {
  var rng = random.new(seed)
  reorderings = samples.random_table(edit rng)
  plain = samples.random_nested_listing(edit rng)
  source = samples.with_and_without_atomics(edit rng, plain)
  output = samples.with_labels_apart(fencing.fence_listing(source, reorderings).listing)
  threads = listing.parse(output)
  for home, Thread { code, .. } in threads {
    pairs = model.critical_pairs(threads, reorderings, home)
    fences = added_fences(output, code)
    for head in 0..code.size {
      inside = model.loop_at(code, head)
      for at in fences.filter(at => inside.has(at)) {
        walled = walled_in(with_weaker_fence(code, at), inside)
        own = pairs.filter(pair => inside.has(pair.first) and inside.has(pair.second))
        expect not model.all_are_ordered(walled, reorderings, own)
      }
    }
  }
}

// No path gets past an instruction outside the loop, as if each had a full fence.
fn walled_in(take code: List<Instruction>, inside: Set<Int>) -> List<Instruction> {
  for position, edit instruction in code {
    if not inside.has(position) { instruction.op = :halt }
  }

  code
}

test "a fence is shown with a pair, and a copy, that needs it in every loop around it" (seed: u64) {
  var rng = random.new(seed)
  reorderings = samples.random_table(edit rng)
  var source = samples.random_nested_listing(edit rng)
  if rng.chance(0.5) {
    source = source.replace("t0", "t0 * 2").replace("r0, x", "r0, ring[0]")
    source = source.replace("store x", "store ring[self]").replace("store y", "store ring[r1]")
  }

  source = samples.with_and_without_atomics(edit rng, source)
  output = fencing.fence_listing(source, reorderings)
  for home, Thread { code, .. } in output.written {
    layout = output.layouts[home]
    pairs = model.critical_pairs(output.written, reorderings, home)
    loops = List.filled_by(code.size, head => model.loop_at(code, head))
    for placed in output.outcome.fences[home] {
      ends = (layout.position_of(placed.pair.first), layout.position_of(placed.pair.second))
      shown = pairs.filter(pair => (pair.first, pair.second) == ends)
      at = layout.fence_position(placed.site)
      var without = copy code
      without[at].op = :compute
      for inside in loops.filter(each => each.has(at)) {
        expect inside.has(ends.0) and inside.has(ends.1)
        expect not model.all_are_ordered(walled_in(without, inside), reorderings, shown)
      }
    }
  }
}

// The ways that people write a main loop. It has nothing to do while r5 is zero.
const main_loops: List<Text> = [
  "top: POLL; jz r5, top; WORK; next: jump top",
  "top: POLL; jz r5, next; WORK; next: jump top",
  "top: POLL; jz r5, next; WORK; next: jz r5, top",
  "top: POLL; jnz r5, work; jump top; work: WORK; next: jump top",
  "top: POLL; jnz r5, work; next: nop; jump top; work: WORK; jump next",
]

test "a poll that finds nothing to do passes no fence, whatever the work would be" (seed: u64) {
  var rng = random.new(seed), label_count = 0
  var work = samples.random_block(edit rng, 2, edit label_count)
  for _ in 0..rng.below(3) {
    work.add("jz r0, next\n{samples.random_block(edit rng, 2, edit label_count)}")
  }

  if each(false, true) {
    work = work.replace("store x", "swap r0, x").replace("store z", "swap r0, z")
  }

  // No cycle goes through v, so the poll has no critical pair of its own.
  poll = if rng.chance(0.5) { "load r5, u" } else { "load r6, v; load r5, u" }
  shape = main_loops[rng.below(main_loops.size)]
  source = listing_of([
    shape.replace("POLL", poll).replace("WORK", work),
    "top: store u, 1; {samples.random_block(edit rng, 2, edit label_count)}jump top",
    "store v, 1",
  ])

  code = fenced(source, samples.random_table(edit rng))[0].code
  var at = 0
  for _ in 0..code.size {
    expect code[at].op is not :fence(_)
    at = match code[at].op {
      :jump(target) => target
      :branch(target) if code[at].text.starts_with("jz") => target
      else => at + 1
    }
  }
}

const in_order = Table { load_load: none, load_store: none, store_load: none, store_store: none }

// Whether a random path of each thread gives only results that an in-order processor could.
fn acts_in_order(threads: [Thread], reorderings: Table, edit rng: random.Rng) -> Bool {
  var traces = List<List<machine.Event>>()
  for thread in threads {
    traces.push(machine.random_trace(thread, edit rng, 9 / threads.size))
  }

  machine.outcomes(traces, reorderings) == machine.outcomes(traces, in_order)
}

test "fenced code does nothing that an in-order processor couldn't" (seed: u64) {
  var rng = random.new(seed)
  for _ in 0..10 {
    reorderings = samples.random_table(edit rng)
    threads = fenced(samples.random_listing(edit rng, 3, 7), reorderings)
    expect acts_in_order(threads, reorderings, edit rng)
  }
}

test "nor does code that shares just one array" (seed: u64) {
  var rng = random.new(seed)
  for _ in 0..10 {
    reorderings = samples.random_table(edit rng)
    threads = fenced(samples.random_array_listing(edit rng), reorderings)
    expect acts_in_order(threads, reorderings, edit rng)
  }
}

test "nor do pools" (seed: u64) {
  var rng = random.new(seed)
  for _ in 0..10 {
    reorderings = samples.random_table(edit rng)
    count = rng.between(2, 3)
    threads = fenced(samples.random_pools(edit rng, count, 7), reorderings)
    expect acts_in_order(threads, reorderings, edit rng)
  }
}

test "nor does code with atomics" (seed: u64) {
  var rng = random.new(seed)
  for _ in 0..10 {
    reorderings = samples.random_table(edit rng)
    threads = fenced(listing_with_atomics(edit rng, 3, 7), reorderings)
    expect acts_in_order(threads, reorderings, edit rng)
  }
}

test "nor does trimmed code" (seed: u64) {
  var rng = random.new(seed)
  for _ in 0..10 {
    reorderings = samples.random_table(edit rng)
    bare = listing_with_atomics(edit rng, 3, 7)
    output = trimming.trim_listing(samples.with_stray_fences(edit rng, bare), reorderings).listing
    expect acts_in_order(listing.parse(output), reorderings, edit rng)
  }
}

// The tests above would show little if random programs seldom needed their fences.
test "random programs often go wrong without fences" {
  var rng = random.new(1), wrong = 0
  for _ in 0..300 {
    reorderings = samples.random_table(edit rng)
    threads = listing.parse(samples.random_listing(edit rng, 3, 7))
    if not acts_in_order(threads, reorderings, edit rng) { wrong += 1 }
  }

  expect wrong >= 30
}

test "so do some that share just one array" {
  var rng = random.new(1), wrong = 0
  for _ in 0..1000 {
    reorderings = samples.random_table(edit rng)
    threads = listing.parse(samples.random_array_listing(edit rng))
    if not acts_in_order(threads, reorderings, edit rng) { wrong += 1 }
  }

  expect wrong >= 50
}

test "and some with atomics" {
  var rng = random.new(1), wrong = 0
  for _ in 0..1000 {
    reorderings = samples.random_table(edit rng)
    threads = listing.parse(listing_with_atomics(edit rng, 3, 7))
    if not acts_in_order(threads, reorderings, edit rng) { wrong += 1 }
  }

  expect wrong >= 50
}

test "the classic litmus tests go wrong without their fences, and not with them" {
  programs: List<List<Str>> = [
    ["store x, 1; store y, 1", "load r0, y; load r1, x"],
    ["store x, 1; load r0, y", "store y, 1; load r0, x"],
    ["load r0, x; store y, 1", "load r0, y; store x, 1"],
    ["store x, 1; store y, 1", "store y, 2; store x, 2"],
    ["store x, 1; store y, 1", "store y, 2; load r0, x"],
    ["store x, 1", "load r0, x; store y, 1", "load r0, y; load r1, x"],
    ["store x, 1", "store y, 1", "load r0, x; load r1, y", "load r0, y; load r1, x"],
  ]

  var rng = random.new(1)
  for program in programs {
    expect not acts_in_order(listing.parse(listing_of(program)), weak, edit rng)
    expect acts_in_order(fenced(listing_of(program), weak), weak, edit rng)
  }
}

test "a light fence after a stand-in is enough for the processor, and one before it isn't" {
  other = "store y, 1; fence.full; load r0, x"
  after = listing_of(["store x, 1; swap r0, x, 2; fence.light; load r0, y", other])
  before = listing_of(["store x, 1; fence.light; swap r0, x, 2; load r0, y", other])
  var rng = random.new(1)
  expect acts_in_order(listing.parse(after), weak, edit rng)
  expect not acts_in_order(listing.parse(before), weak, edit rng)
}

test "reading your own store early doesn't keep a later load behind it" {
  source = listing_of(["store x, 1; load r0, x; load r1, y", "store y, 1; load r0, y; load r1, x"])
  var rng = random.new(1)
  expect not acts_in_order(listing.parse(source), buffered, edit rng)
  expect acts_in_order(fenced(source, buffered), buffered, edit rng)
}

// Whether some runs of a random path of each thread, each with one access held back, look in order.
fn survives_hostile_runs(
  threads: [Thread],
  reorderings: Table,
  runs: Int,
  edit rng: random.Rng,
) -> Bool {
  traces = threads.map(thread => machine.random_trace(thread, edit rng, 12))
  for _ in 0..runs {
    thread = rng.below(traces.size)
    if traces[thread].size < 2 { continue }
    held = machine.Turn { thread, at: rng.below(traces[thread].size - 1) }
    run = machine.hostile_run(traces, reorderings, held, edit rng)
    if not machine.looks_in_order(traces, run) { return false }
  }

  true
}

fn larger_listing(edit rng: random.Rng) -> Text {
  count = rng.between(4, 12)
  if rng.chance(0.7) {
    samples.random_circle(edit rng, count, 5)
  } else {
    samples.random_listing(edit rng, count, 16)
  }
}

test "fenced code of up to twelve threads looks in order on hostile schedules" (seed: u64) {
  var rng = random.new(seed)
  reorderings = samples.random_table(edit rng)
  plain = larger_listing(edit rng)
  source = samples.with_and_without_atomics(edit rng, plain)
  threads = fenced(source, reorderings)
  expect survives_hostile_runs(threads, reorderings, 20, edit rng)
}

test "so does trimmed code" (seed: u64) {
  var rng = random.new(seed)
  reorderings = samples.random_table(edit rng)
  plain = larger_listing(edit rng)
  bare = samples.with_and_without_atomics(edit rng, plain)
  output = trimming.trim_listing(samples.with_stray_fences(edit rng, bare), reorderings).listing
  expect survives_hostile_runs(listing.parse(output), reorderings, 20, edit rng)
}

test "hostile schedules often break such code without its fences" {
  var rng = random.new(1), wrong = 0
  for _ in 0..100 {
    reorderings = samples.random_table(edit rng)
    threads = listing.parse(larger_listing(edit rng))
    if not survives_hostile_runs(threads, reorderings, 20, edit rng) { wrong += 1 }
  }

  expect wrong >= 50
}

test "a message that's relayed by twelve threads goes wrong without any one of its fences" {
  var source = "memory data, flag[11]\nthread first\nstore data, 1\nstore flag[0], 1\n"
  for relay in 0..10 {
    source.add("thread relay{relay}\nload r0, flag[{relay}]\nstore flag[{relay + 1}], 1\n")
  }

  source.add("thread last\nload r0, flag[10]\nload r1, data\n")
  threads = fenced(source, weak)
  var rng = random.new(1)
  expect survives_hostile_runs(threads, weak, 300, edit rng)
  for home in 0..12 {
    var weaker = copy threads
    weaker[home].code[1].op = :compute
    expect not survives_hostile_runs(weaker, weak, 300, edit rng)
  }
}

test "a hostile run that looks in order ends as an in-order one can" (seed: u64) {
  var rng = random.new(seed)
  threads = listing.parse(samples.random_listing(edit rng, 3, 7))
  traces = threads.map(thread => machine.random_trace(thread, edit rng, 3))
  ends = machine.outcomes(traces, in_order)
  for thread, events in traces {
    for at in 0..events.size {
      held = machine.Turn { thread, at }
      run = machine.hostile_run(traces, weak, held, edit rng)
      expect ends.has(run.end) or not machine.looks_in_order(traces, run)
      expect machine.looks_in_order(traces, machine.hostile_run(traces, in_order, held, edit rng))
    }
  }
}

test "a fence whose cycle repeats a thread passes the checks, and isn't added again" {
  count = each(8, 9, 12)
  once = fencing.fence_listing(samples.decoys(count), weak)
  expect once.outcome.fences[0].size == Int(count > 8)
  expect fencing.fence_listing(once.listing, weak).listing == once.listing
}

// The claims say nothing about a run that panics, as it does if a check fails.
test "the checks pass on larger programs, and on their output" (seed: u64) {
  var rng = random.new(seed)
  reorderings = samples.random_table(edit rng)
  count = rng.between(2, 16)
  for source in [
    samples.random_listing(edit rng, 12, 30),
    samples.random_circle(edit rng, count, 12),
    listing_with_atomics(edit rng, 12, 30),
  ] {
    once = fencing.fence_listing(source, reorderings).listing
    expect fencing.fence_listing(once, reorderings).listing == once
  }
}
