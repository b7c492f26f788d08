import ../input/listing
import ../testing/samples { listing_of }

fn passes(given: Str, added: [(Site, Fence)], written: Str) -> Bool {
  threads = listing.parse(listing_of([given, written]))
  fences = added.map(((site, fence)) => samples.placed_at(site, fence, 0, 0))
  check_copy(threads[0].code, Layout(threads[0].code.size, fences), threads[1].code)
}

const stores = "store x, 1; store y, 1"

expect passes(
  stores,
  [(each(:before(1), :after(0)), :light)],
  "store x, 1; fence.light; store y, 1",
)

expect passes("", [], "") and not passes("", [], "nop")

test "a fence that's extra, missing, misplaced or of another strength is refused" {
  written = each(
    "store x, 1; fence.light; fence.light; store y, 1",
    "store x, 1; fence.light; store y, 1; fence.light",
    "store x, 1; store y, 1",
    "fence.light; store x, 1; store y, 1",
    "store x, 1; fence.full; store y, 1",
  )

  expect not passes(stores, [(each(:before(1), :after(0)), :light)], written)
}

test "an instruction that's lost, changed or moved is refused" {
  expect not passes(
    stores,
    [],
    each("store x, 1", "store x, 1; nop", "store x, 1; store y, 2", "store y, 1; store x, 1"),
  )
  expect not passes("add r0, r0, 1", [], "sub r0, r0, 1")
  expect not passes("fence.light", [], "fence.full")
}

test "a label has to be on the right side of the fence" {
  given = "nop; l: nop; jump l"
  (inside, outside) = ("nop; l: fence.full; nop; jump l", "nop; fence.full; l: nop; jump l")
  expect passes(given, [(:before(1), :full)], inside)
  expect passes(given, [(:after(0), :full)], outside)
  expect not passes(given, [(:before(1), :full)], outside)
  expect not passes(given, [(:after(0), :full)], inside)
}

test "a branch has to be turned round exactly" {
  given = "jz r0, l; nop; l: halt"
  expect passes(given, [(:taken(0), :light)], "jnz r0, s; fence.light; jump l; s: nop; l: halt")

  written = each(
    "jz r0, s; fence.light; jump l; s: nop; l: halt",
    "jnz r1, s; fence.light; jump l; s: nop; l: halt",
    "jnz r0, l; fence.light; jump l; s: nop; l: halt",
    "jnz r0, s; fence.light; jump s; s: nop; l: halt",
    "jnz r0, s; fence.full; jump l; s: nop; l: halt",
  )

  expect not passes(given, [(:taken(0), :light)], written)
}

test "a branch may have a fence at each of its sites" {
  expect passes(
    "l: jnz r0, l",
    [(:before(0), :light), (:taken(0), :full), (:after(0), :light)],
    "l: fence.light; jz r0, s; fence.full; jump l; s: fence.light",
  )
}
