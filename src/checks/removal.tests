import ../input/listing
import ../testing/samples { listing_of, placed_at }

fn code_of(text: Str) -> List<Instruction> { listing.parse(listing_of([text]))[0].code }

// Whether `left` is the fenced code below, less the given instructions at these positions.
fn passes(removed: [Int], left: Str) -> Bool {
  given = code_of("nop; top: fence.light; load r0, x; fence.light; jz r0, top")
  written = code_of("nop; fence.full; top: fence.light; load r0, x; fence.light; jz r0, top")
  layout = Layout(given.size, [placed_at(:after(0), :full, 0, 2)])
  lines = Set.of(removed.map(at => given[at].line))
  check_remainder(written, Cuts(given, layout, lines), code_of(left))
}

test "the fences that are gone have to be the ones that are named" {
  left = "nop; fence.full; top: load r0, x; fence.light; jz r0, top"
  expect passes([1], left)
  expect not passes([], left) and not passes([3], left) and not passes([1, 3], left)
  expect passes([1, 3], "nop; fence.full; top: load r0, x; jz r0, top")
}

test "nothing else may be lost, moved or changed" {
  expect not passes([0], "fence.full; top: fence.light; load r0, x; fence.light; jz r0, top")
  expect not passes(
    [1],
    each(
      "nop; top: load r0, x; fence.light; jz r0, top",
      "nop; fence.light; top: load r0, x; fence.light; jz r0, top",
      "nop; top: fence.full; load r0, x; fence.light; jz r0, top",
      "nop; fence.full; top: load r1, x; fence.light; jz r0, top",
      "nop; fence.full; top: fence.light; load r0, x; jz r0, top",
      "nop; fence.full; top: load r0, x; fence.light; jz r0, top; nop",
    ),
  )
}
