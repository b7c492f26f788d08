import ../input/listing
import ../input/reordering { Fence }
import ../pass/pass
import ../testing/samples { dekker, listing_of, weak, writer }

// Whether the check can be made to pass. It's offered every need that it would take by itself.
fn can_pass(code: Str, other: Str) -> Bool {
  threads = listing.parse(listing_of([code, other]))
  judgments = pass.place_fences(threads, weak).judgments
  size = threads[0].code.size
  var needs = List<Need>()
  for first in 0..size {
    for second in 0..size {
      for at in 0..size {
        for fence in Fence.all { needs.push(Need { at, fence, pair: Pair { first, second } }) }
      }
    }
  }

  expect not are_all_relied_on(threads, weak, judgments, [needs, []])
  needs.retain(need => are_real(threads[0].code, weak, judgments[0], [need]))
  are_all_relied_on(threads, weak, judgments, [needs, []])
}

test "a fence that a pair relies on passes, even if it's stronger than it has to be" {
  fence = each("fence.light", "fence.full")
  expect can_pass("load r0, y; {fence}; load r0, x", writer)
  expect can_pass("store x, 1; swap r0, x, 2; {fence}; load r0, y", dekker)
}

test "a spare fence is refused" {
  code = each(
    "load r0, y; fence.light; fence.light; load r0, x",
    "load r0, y; fence.light; fence.full; load r0, x",
    "load r0, x; fence.light; load r0, y",
    "load r0, y; fence.light; load r0, x; fence.light",
    "load r0, y; fence.light; load r0, x; halt; load r0, y; fence.light; load r0, x",
  )

  expect not can_pass(code, writer)
}

test "a fence is refused if it's too light to help, or a stand-in makes it spare" {
  expect not can_pass("store x, 1; fence.light; fence.full; load r0, y", dekker)
  expect not can_pass("store x, 1; fence.full; swap r0, x, 2; fence.light; load r0, y", dekker)
}
