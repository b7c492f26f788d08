import random
import ./testing/expectations { expect_just_enough }
import ./testing/model
import ./testing/samples

// Its fences are strewn at random, or are left from a run for another processor, or both.
fn overfenced_listing(edit rng: random.Rng) -> Text {
  count = rng.between(2, 4)
  plain = match rng.below(3) {
    0 => samples.random_listing(edit rng, count, 12)
    1 => samples.random_pools(edit rng, count, 10)
    else => samples.random_nested_listing(edit rng)
  }

  var source = match rng.below(4) {
    0 => samples.random_crowded_pool(edit rng, 10)
    1 => samples.with_atomics(edit rng, plain)
    else => plain
  }

  if rng.chance(0.5) {
    source = fence_listing(source, samples.random_table(edit rng)).listing
    if rng.chance(0.5) { return source }
  }

  samples.with_stray_fences(edit rng, source)
}

test "by the model, the fences that are left are enough, and each is needed" (seed: u64) {
  var rng = random.new(seed)
  for _ in 0..3 {
    reorderings = samples.random_table(edit rng)
    output = trim_listing(overfenced_listing(edit rng), reorderings).listing
    expect_just_enough(output, reorderings, :left_by_trim)
  }
}

test "a given fence stays in a loop only if the fences outside all loops can't do its job" (
  seed: u64,
) {
  var rng = random.new(seed)
  reorderings = samples.random_table(edit rng)
  plain = samples.random_listing(edit rng, 3, 14)
  source = samples.with_and_without_atomics(edit rng, plain)
  Trimmed { fenced, cuts, .. } =
    trim_listing(samples.with_stray_fences(edit rng, source), reorderings)
  for home, Thread { code, .. } in fenced.written {
    pairs = model.critical_pairs(fenced.written, reorderings, home)
    in_loops = List
      .filled_by(code.size, at => at)
      .filter(at => code[at].op is :fence(_) and model.reached_from(code, at, _ => false).has(at))
    for kept in in_loops.filter(at => not cuts[home].is_cut[at]) {
      var without = copy code
      for at in in_loops {
        if at == kept or cuts[home].is_cut[at] { without[at].op = :compute }
      }

      expect not model.all_are_ordered(without, reorderings, pairs)
    }
  }
}

test "a given fence stays in nested loops only if those in fewer can't do its job" (seed: u64) {
  var rng = random.new(seed)
  reorderings = samples.random_table(edit rng)
  plain = samples.random_nested_listing(edit rng)
  source = fence_listing(samples.with_stray_fences(edit rng, plain), reorderings).listing
  Trimmed { fenced, cuts, .. } = trim_listing(source, reorderings)
  threads = listing.parse(samples.with_labels_apart(source))
  for home, Thread { code, .. } in threads {
    pairs = model.critical_pairs(threads, reorderings, home)
    heads = code.filter_map(each => if each.op is :jump(to) | :branch(to) { to } else { none })
    loops = Set.of(heads).map(head => model.loop_at(code, head))
    fences = fence_positions(code)
    depths = fences.map(at => loops.count(inside => inside.has(at)))
    is_cut = fence_positions(fenced.written[home].code).map(at => cuts[home].is_cut[at])
    for kept in 0..fences.size {
      if is_cut[kept] { continue }
      var without = copy code
      for other, at in fences {
        if other == kept or (is_cut[other] and depths[other] >= depths[kept]) {
          without[at].op = :compute
        }
      }

      expect not model.all_are_ordered(without, reorderings, pairs)
    }
  }
}

fn fence_positions(code: [Instruction]) -> List<Int> {
  List.filled_by(code.size, at => at).filter(at => code[at].op is :fence(_))
}

fn needs_a_fence(source: Str, reorderings: Table) -> Bool {
  fence_listing(source, reorderings).listing != source
}

test "a trimmed listing needs no new fence, but would without any one of its own" (seed: u64) {
  var rng = random.new(seed)
  reorderings = samples.random_table(edit rng)
  output = trim_listing(overfenced_listing(edit rng), reorderings).listing
  expect not needs_a_fence(output, reorderings)
  expect not needs_a_fence(samples.pasted(output), reorderings)

  lines = output.lines()
  for at, line in lines {
    (labels, some(_)) = line.cut_text("fence.") else continue
    var without = copy lines
    without[at] = labels
    expect needs_a_fence(without.join("\n"), reorderings)
  }
}

test "a listing with no fences of its own is saved just as it is without trimming" (seed: u64) {
  var rng = random.new(seed)
  reorderings = samples.random_table(edit rng)
  source = samples.random_nested_listing(edit rng)
  expect trim_listing(source, reorderings).listing == fence_listing(source, reorderings).listing
}

test "an added fence stays where it was put when the spare one beside it goes" {
  top = "memory x, y\nthread b\nstore y, 1\nfence.full\nload r0, x\nthread a\n  store x, 1\n"
  bottom = "sum: load r0, y\n  jnz r0, sum\n"
  added = "fence.full  # keeps 'store x, 1' before 'load r0, y'"
  expect trim_listing("{top}  fence.light # old\n{bottom}", samples.weak).listing
    == "{top}  {added}\n{bottom}"
  expect trim_listing("{top}l: fence.light # old\n{bottom}", samples.weak).listing
    == "{top}l:\n   {added}\n{bottom}"
}

test "a fence whose cycle repeats a thread isn't spare, since it would be added again" {
  once = fence_listing(samples.decoys(9), samples.weak).listing
  expect once.contains("fence.") and trim_listing(once, samples.weak).listing == once
}

// The claims say nothing about a run that panics, as it does if a check fails.
test "the checks pass on larger programs, and a second trim changes nothing" (seed: u64) {
  var rng = random.new(seed)
  reorderings = samples.random_table(edit rng)
  for plain in [samples.random_listing(edit rng, 12, 30), samples.random_pools(edit rng, 12, 20)] {
    source = samples.sometimes_with_atomics(edit rng, plain, chance: 0.5)
    once = trim_listing(samples.with_stray_fences(edit rng, source), reorderings).listing
    expect trim_listing(once, reorderings).listing == once
  }
}
