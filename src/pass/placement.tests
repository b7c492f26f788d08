import random
import ../input/listing
import ../input/reordering { Table }
import ../testing/samples { dekker, listing_of, weak, writer }
import ./cycles
import ./sharing { Sharing }
import ./tracing { Gap, tracers_for }

// The fences for some code, given a thread that it shares memory with.
fn fences_for(code: Str, other: Str, reorderings: Table = weak) -> List<Text> {
  flows = listing.parse(listing_of([code, other])).map(thread => Flow(thread.code))
  judgments = cycles.judge(Sharing(flows), reorderings)
  pool = Pool(flows[..1], judgments[..1], reorderings)
  plan = Plan(flows[0], pool)
  var fences = List<Text>()
  for node in flows[0].order {
    if plan.added[node] is some(fence) { fences.push("{fence.name} {flows[0].sites[node]}") }
  }

  fences
}

// With this beside it, any two accesses to x, y or z are on a cycle.
const any_order = "top: store x, 1; store y, 1; store z, 1; jump top"

test "one fence serves pairs that overlap" {
  expect fences_for("store x, 1; store y, 1; load r0, z", "store z, 1; load r0, x; load r0, y")
    == ["full before(2)"]
}

test "a full fence stands in for a light one, but not the other way round" {
  expect fences_for("load r0, x; store y, 1; load r0, z", any_order)
    == ["light before(1)", "full before(2)"]
  expect fences_for("load r0, y; fence.full; load r0, x", writer).is_empty()
  expect fences_for("load r0, y; fence.light; load r0, x", writer).is_empty()
  expect fences_for("store x, 1; fence.light; load r0, y", any_order) == ["full before(2)"]
}

test "a fence on one path isn't enough" {
  expect fences_for("load r0, y; jz r0, on; fence.full; on: load r0, x", writer)
    == ["light before(3)"]
}

test "a fence goes after a wait, and not in it" {
  expect fences_for("wait: load r0, y; jz r0, wait; load r1, x", writer) == ["light before(2)"]
}

test "a fence goes before a loop, and not in it" {
  expect fences_for("load r0, y; sum: load r1, x; jnz r1, sum", writer) == ["light after(0)"]
}

test "a branch from one loop straight into another gets the fence" {
  code = "wait: load r0, y; jnz r0, sum; jump wait; sum: load r1, x; jnz r1, sum"
  expect fences_for(code, writer) == ["light taken(1)"]
}

test "a wait that shares its label with the main loop stays free of fences" {
  expect fences_for("top: load r0, y; jz r0, top; store x, 1; jump top", any_order)
    == ["light before(2)", "full before(3)"]
}

test "a fence goes before an inner loop, even if the main loop can skip its stores" {
  code = "top: load r0, y; jz r0, top; send: jz r0, done; store x, 1; jump send; done: jump top"
  expect fences_for(code, "load r0, x; store y, 1") == ["light after(1)"]
}

test "a fence goes before an inner loop, even in a poll that has no test of its own" {
  code = "top: load r0, y; send: jz r0, top; store x, 1; jump send"
  expect fences_for(code, "load r0, x; store y, 1") == ["light after(0)"]
}

test "a fence is lighter after an atomic that stands in, unless a path skips it" {
  expect fences_for("store x, 1; swap r0, x, 1; load r0, y", dekker) == ["light before(2)"]
  expect fences_for("store x, 1; jz r0, on; swap r0, x, 1; on: load r0, y", dekker)
    == ["full before(3)"]
}

test "a full fence outside a loop or a wait is preferred to a light one inside" {
  stores_kept = Table { ..weak, store_store: none }
  wait = "wait: swap r0, z, 1; load r0, y; jz r0, wait"
  expect fences_for("store x, 1; {wait}", dekker, stores_kept) == ["full after(0)"]
  expect fences_for("{wait}; store x, 1; jump wait", dekker, stores_kept) == ["full before(4)"]
}

test "a pair that's only ordered round a loop is fenced there" {
  expect fences_for("top: load r0, x; load r0, y; jnz r0, top", writer) == ["light before(2)"]
}

// rules.tests checks this for loops, by the model. Here it's by the pass's own heats, which also
// tell a wait from the loop that shares its label.
test "each fence would still be needed with a full one at every quieter site" (seed: u64) {
  var rng = random.new(seed)
  plain = samples.random_listing(edit rng, 4, 20)
  source = samples.with_and_without_atomics(edit rng, plain)
  flows = listing.parse(source).map(thread => Flow(thread.code))
  reorderings = samples.random_table(edit rng)
  judgments = cycles.judge(Sharing(flows), reorderings)
  for home, flow in flows {
    pool = Pool(flows[home..home + 1], judgments[home..home + 1], reorderings)
    added = Plan(flow, pool).added
    var tracers = tracers_for(flow, pool)
    for node, chosen in added {
      fence = chosen else continue
      quieter: List<Fence?> =
        pool.heats.map(heat => if heat.level() < pool.heats[node].level() { :full } else { none })
      plan = Plan { heats: pool.heats, added: quieter }
      expect tracers[0].nearest_exposed(Gap { plan, site: u32(node), fence }) is not none
    }
  }
}
