import random
import ../input/listing
import ../pass/pass
import ../testing/model
import ../testing/samples { dekker, listing_of, weak }

// Whether code is fenced well enough to run beside Dekker's other half.
fn passes(code: Str) -> Bool {
  threads = listing.parse(listing_of([code, dekker]))
  has_every_fence(
    threads[0].code,
    Flow(threads[0].code),
    weak,
    pass.place_fences(threads, weak).judgments[0],
  )
}

test "a fence that's missing, too weak or on the wrong side is refused" {
  expect passes("store x, 1; fence.full; load r0, y")
  expect not passes("store x, 1; load r0, y")
  expect not passes("store x, 1; fence.light; load r0, y")
  expect not passes("fence.full; store x, 1; load r0, y; fence.full")
}

test "a way round the fence is refused, unless it can't be reached" {
  expect not passes("store x, 1; jz r0, on; fence.full; on: load r0, y")
  expect not passes("top: load r0, y; fence.full; store x, 1; jump top")
  expect passes("store x, 1; fence.full; on: load r0, y; halt; store x, 1; jump on")
}

test "agrees with the model on code that's fenced at random" (seed: u64) {
  var rng = random.new(seed)
  reorderings = samples.random_table(edit rng)
  threads = listing.parse(samples.random_listing(edit rng, 4, 8))
  for home, judgment in pass.place_fences(threads, reorderings).judgments {
    expect has_every_fence(threads[home].code, Flow(threads[home].code), reorderings, judgment)
      == model.all_are_ordered(
        threads[home].code,
        reorderings,
        model.critical_pairs(threads, reorderings, home),
      )
  }
}

test "a light fence is enough only after an atomic that stands in on every path" {
  expect passes("store x, 1; swap r0, x, 1; fence.light; load r0, y")
  expect not passes("store x, 1; fence.light; swap r0, x, 1; load r0, y")
  expect not passes("store x, 1; swap r0, z, 1; fence.light; load r0, y")
  expect not passes("store x, 1; jz r0, on; swap r0, x, 1; on: fence.light; load r0, y")
}

test "agrees with the model on code with atomics" (seed: u64) {
  var rng = random.new(seed)
  for _ in 0..10 {
    reorderings = samples.random_table(edit rng)
    plain = samples.random_listing(edit rng, 4, 8)
    threads = listing.parse(samples.with_atomics(edit rng, plain))
    for home, judgment in pass.place_fences(threads, reorderings).judgments {
      code = threads[home].code
      expect has_every_fence(code, Flow(code), reorderings, judgment)
        == model.critical_pairs(threads, reorderings, home)
          .all(pair => model.is_ordered(code, reorderings, pair))
    }
  }
}
