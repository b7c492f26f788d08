// Tests that a pool is fenced as its pasted copies need.
import random
import ../fencing
import ../input/listing
import ../output/report
import ../testing/samples { pasted, weak }

test "a pool is read as its pasted copies are" (seed: u64) {
  var rng = random.new(seed)
  source = samples.random_pools(edit rng, 6, 8)
  expect listing.parse(source).map(thread => thread.code.map(each => each.op))
    == listing.parse(pasted(source)).map(thread => thread.code.map(each => each.op))
}

test "a saved pool needs no further fence, as it is or pasted out" (seed: u64) {
  var rng = random.new(seed)
  reorderings = samples.random_table(edit rng)
  count = rng.between(2, 14)
  plain = samples.random_pools(edit rng, count, 14)
  source = samples.with_and_without_atomics(edit rng, plain)
  saved = fencing.fence_listing(source, reorderings).listing
  for text in [saved, pasted(saved)] {
    expect fencing.fence_listing(text, reorderings).listing == text
  }
}

test "a pool is saved once, as it was written" {
  top = "memory x, y\nthread worker  *  8  # all cores\n  store x, self\n"
  expect fencing.fence_listing("{top}  store y, 1\n  load r0, x\n", samples.buffered).listing
    == "{top}  store y, 1\n  fence.full  # keeps 'store y, 1' before 'load r0, x'\n  load r0, x\n"
}

fn report_lines(source: Str) -> List<Text> {
  fenced = fencing.fence_listing(source.replace("; ", "\n"), weak)
  report.text(fenced.threads, fenced.outcome.fences).lines().map(line => "{line}")
}

test "fences that different copies need are reported in the order of the listing" {
  lines = report_lines(
    "memory a[4], b[4], c[4]; thread w * 4; load r0, a[self]; load r0, b[self]; load r0, c[self]; "
      + "thread control; store b[3], 1; store a[3], 1; store c[1], 1; store b[1], 1"
  )

  expect lines.filter(line => line.starts_with("w:"))
    == ["w: fence.light before line 4", "w: fence.light before line 5"]
  expect lines[1].starts_with("  w.3 ") and lines[7].starts_with("  w.1 ")
}

test "cells that each copy keeps to itself cause no fence" {
  code = "top: store a[self], 1; load r0, b[self]; store b[self], 1; store x, 1; jump top"
  expect report_lines("memory a[64], b[64], x; thread w * 64; {code}") == ["No fences to add."]
}

test "a loop is a wait if it's one in any copy" {
  lines = report_lines(
    "memory x, y, idle[2]; thread w * 2; top: load r0, y; load r0, x; store idle[self], 1; "
      + "jump top; thread control; store x, 1; store y, 1; thread meter; load r0, idle[{each(0, 1)}]"
  )

  expect lines[0] == "w: fence.light before line 4, in a loop that may spin"
}

test "an atomic that stands in for only one copy leaves the others their full fence" {
  code = "store a[self], 1; swap r0, a[0], 1; load r0, y; thread b; store y, 1; load r0, a[r1]"
  expect report_lines("memory a[3], y; thread w; {code}")[0] == "w: fence.light before line 5"

  lines = report_lines("memory a[3], y; thread w * 3; {code}")
  expect lines[0] == "w: fence.light before line 4"  // The copies now share the atomic's cell.
  expect lines[8] == "w: fence.full before line 5" and lines[9].starts_with("  w.1 ")
}
