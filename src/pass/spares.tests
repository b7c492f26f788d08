import ../testing/samples { buffered, dekker, listing_of, weak, writer }

// The positions of the spare fences in a listing's first thread.
fn spares_in(source: Str, reorderings: Table = weak) -> List<Int> {
  fenced = fencing.fence_listing(source, reorderings)
  lines = choose(fenced, reorderings).lines
  code = fenced.threads[0].code
  List.filled_by(code.size, at => at).filter(at => lines.has(code[at].line))
}

fn spares_of(code: Str, other: Str, reorderings: Table = weak) -> List<Int> {
  spares_in(listing_of([code, other]), reorderings)
}

test "a fence is spare if the processor keeps its pair in order" {
  code = "load r0, y; fence.{each("light", "full")}; load r0, x"
  expect spares_of(code, writer).is_empty()
  expect spares_of(code, writer, buffered) == [1]
}

test "a fence is spare if it's outside every pair, or can't be reached" {
  code = "fence.full; load r0, y; fence.light; load r0, x; fence.light; halt; fence.full"
  expect spares_of(code, writer) == [0, 4, 6]
}

test "of fences that do one job, a light one stays, or else the last" {
  expect spares_of("load r0, y; fence.light; fence.light; fence.light; load r0, x", writer)
    == [1, 2]
  expect spares_of("load r0, y; fence.full; fence.light; fence.full; load r0, x", writer) == [1, 3]
  expect spares_of("store x, 1; fence.light; fence.full; fence.light; load r0, y", dekker) == [1, 3]
}

test "the one outside a loop or a wait stays, even if it's full" {
  quiet = "fence.{each("light", "full")}"
  expect spares_of("load r0, y; {quiet}; sum: fence.light; load r1, x; jnz r1, sum", writer) == [2]
  expect spares_of("wait: load r0, y; fence.light; jz r0, wait; {quiet}; load r1, x", writer) == [1]
}

test "an added fence can make a given one spare" {
  expect spares_of("store x, 1; fence.light; load r0, y", dekker) == [1]
  expect spares_of("load r0, y; jz r0, on; fence.full; on: load r0, x", writer) == [2]
}

test "a full fence that stays for a light pair still does a full one's job" {
  code = "store x, 1; fence.full; store z, 1; fence.full; load r0, y"
  expect spares_in(listing_of([code, dekker, "load r0, z; load r0, x"])) == [3]
}

test "after a stand-in, the light fence stays and the full one goes" {
  expect spares_of("store x, 1; fence.full; swap r0, x, 2; fence.light; load r0, y", dekker) == [1]
  expect spares_of("store x, 1; fence.light; swap r0, x, 2; fence.full; load r0, y", dekker) == [1]
}

test "a pool keeps a fence that just one copy needs" {
  source = "memory a[4], b[4]; thread w * 4; load r0, a[self]; fence.light; load r0, b[self]; "
    + "thread control; store b[3], 1; store a[3], 1"
  expect spares_in(source.replace("; ", "\n")).is_empty()
  expect spares_in(source.replace("; ", "\n").replace("* 4", "* 3")) == [1]
}
