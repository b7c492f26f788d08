import random
import ../input/listing
import ../input/reordering { Fence }
import ../testing/model
import ../testing/samples { buffered, listing_of, weak }

fn still_needed(thread: bytecode.Thread, reorderings: Table, at: Size, end: Size) -> Fence? {
  (first, second) = (thread.access_at(at), thread.access_at(end))
  debt = Debt { first, needed: try first.fence_before(second, reorderings) }
  quest = Quest { reorderings, from: Stop { at, debt }, second }
  debt_at(thread.code, quest, end)?.needed
}

// What the code's first and last instructions still need between them.
fn needs(code: Str, reorderings: Table = weak) -> Fence? {
  thread = listing.parse(listing_of([code]))[0]
  still_needed(thread, reorderings, 0, thread.code.size - 1)
}

const stores_kept = Table { ..weak, store_store: none }

test "an atomic stands in on the same cell, or where the table keeps the order" {
  expect needs("store x, 1; swap r0, x, 2; load r0, y") == :light
  expect needs("store x, 1; swap r0, z, 2; load r0, y") == :full
  expect needs("store x, 1; swap r0, z, 2; load r0, y", stores_kept) == :light
  expect needs("store x, 1; swap r0, z, 2; load r0, y", buffered) is none
}

test "a computed cell isn't surely the same, and plain accesses never stand in" {
  expect needs("store ring[r1], 1; swap r0, ring[r1], 2; load r0, y") == :full
  expect needs("store x, 1; load r0, x; load r0, y", buffered) == :full
}

test "a fence counts at the strength that's needed where it is" {
  expect needs("store x, 1; fence.light; swap r0, x, 2; load r0, y") == :light
  expect needs("store x, 1; fence.full; swap r0, x, 2; load r0, y") is none
  expect needs("store x, 1; swap r0, x, 2; fence.light; load r0, y") is none
}

test "a later atomic on the second's cell settles the debt, if it stands in" {
  code = "store x, 1; swap r0, x, 2; swap r0, y, 2; swap r0, z, 2; load r0, y"
  expect needs(code, stores_kept) is none and needs(code) == :light
}

expect needs("store x, 1; jz r0, on; swap r0, z, 2; on: load r0, y", buffered) == :full

// The proofs only cover a yes. This shows that no path is missed.
test "finds a debt just where the model does" (seed: u64) {
  var rng = random.new(seed)
  reorderings = samples.random_table(edit rng)
  plain = samples.random_listing(edit rng, 3, 14)
  threads = listing.parse(samples.with_atomics(edit rng, plain))
  for home, thread in threads {
    for pair in model.critical_pairs(threads, reorderings, home) {
      expect (still_needed(thread, reorderings, pair.first, pair.second) is none)
        == model.is_ordered(thread.code, reorderings, pair)
    }
  }
}
