import ../input/listing
import ../input/reordering { Fence }
import ../output/rewrite
import ../testing/samples { listing_of, placed_at }

// Whether these fences are all needed to order the code's first instruction before its last.
fn passes(code: Str, added: [(Site, Fence)]) -> Bool {
  source = listing_of([code])
  threads = listing.parse(source)
  size = threads[0].code.size
  fences = added.map(((site, fence)) => placed_at(site, fence, 0, size - 1))
  written = listing.parse(rewrite.with_fences(source, threads, [fences]))
  are_needed(written[0].code, samples.weak, Layout(size, fences), fences)
}

test "a fence that another makes spare is refused" {
  code = "store x, 1; nop; store y, 1"
  expect passes(code, [(each(:before(1), :after(1), :before(2)), :light)])
  expect not passes(code, [(:before(1), :light), (:before(2), each(:light, :full))])
  expect not passes(code, [(:before(1), :full), (:before(2), each(:light, :full))])
}

test "a given fence makes one spare only if it's as strong" {
  expect passes("store x, 1; fence.light; load r0, y", [(:before(2), :full)])
  expect not passes("store x, 1; fence.full; load r0, y", [(:before(each(1, 2)), :full)])
}

test "a fence that's on no path between its pair is refused" {
  code = "store x, 1; jz r0, on; halt; on: store y, 1"
  expect passes(code, [(:taken(1), :light)])
  expect not passes(code, [(each(:before(0), :after(1), :before(2), :after(3)), :light)])
}

test "after a stand-in, only the lighter fence is needed" {
  code = "store x, 1; swap r0, x, 1; load r0, y"
  expect passes(code, [(:before(1), :full)]) and passes(code, [(:before(2), :light)])
  expect not passes(code, [(:before(1), :light)]) and not passes(code, [(:before(2), :full)])
  expect not passes(code, [(:before(1), :full), (:before(2), :light)])
}

test "each arm of a branch may have its own fence" {
  expect passes("store x, 1; jz r0, on; nop; on: store y, 1", [
    (:taken(1), :light),
    (:after(1), :light),
  ])
}

test "a fence is refused for a pair that's harmless, or that the given code orders" {
  threads = listing.parse(listing_of([
    "store x, 1; store y, 1; fence.light; store y, 2; store x, 2; store z, 1",
    "load r0, y; load r1, x",
  ]))

  judgment = pass.place_fences(threads, samples.weak).judgments[0]
  (first, second, fence) = (each(0..5), each(0..5), each(Fence.all))
  expect were_missing(threads[0].code, samples.weak, judgment, [
    placed_at(:before(second), fence, first, second),
  ]) == (first == 0 and second == 1 and fence == :light)
}
