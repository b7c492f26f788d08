import random
import ../input/listing
import ../input/reordering { Table }
import ../testing/samples { listing_of, weak, writer }
import ./pass
import ./pools { Pool }

fn fences_for(code: Str, other: Str, reorderings: Table = weak) -> List<Text> {
  fences = pass.place_fences(listing.parse(listing_of([code, other])), reorderings).fences[0]
  fences.map(placed => "{placed.fence.name} {placed.site}")
}

const reader = "load r0, y; load r1, x"

test "a fence that only one arm needs goes in that arm" {
  expect fences_for("jz r0, on; store x, 1; on: nop; store y, 1", reader) == ["light after(1)"]
  expect fences_for("jz r0, b; jz r1, a; store x, 1; a: nop; b: store y, 1", reader)
    == ["light after(2)"]
}

test "a fence that both arms need stays after they join" {
  expect fences_for("store x, 1; jz r0, on; nop; on: store y, 1", reader) == ["light before(3)"]
}

// This makes x before y critical, and x before z, but not y before z.
const two_cycles = "jz r0, b; load r0, y; load r0, x; halt; b: store z, 1; load r0, x"

test "a full fence takes over from a light one just before it" {
  expect fences_for("store x, 1; store y, 1; load r0, z", two_cycles) == ["full before(1)"]
}

test "a full fence doesn't take over from a light one if it would then run on more paths" {
  expect fences_for("store x, 1; store y, 1; jz r0, end; load r0, z; end:", two_cycles)
    == ["light before(1)", "full before(3)"]
}

test "a fence that every arm needs goes before the branches" {
  arms = "jz r0, a; jz r1, b; store y, 1; halt; a: store y, 2; halt; b: nop; store y, 3"
  expect fences_for("store x, 1; {arms}", reader) == ["light before(1)"]
}

test "arms that need different fences keep their own" {
  expect fences_for("store x, 1; jz r0, a; store y, 1; halt; a: load r0, z", two_cycles)
    == ["light before(2)", "full before(4)"]
}

test "the one way in that needs a fence is found among many" {
  for needy in 0..5 {
    var code = "jz r0, a1; jz r0, a2; jz r0, a3; jz r0, a4"
    for arm in 0..5 {
      code.add("; a{arm}: {if arm == needy { "store x, 1" } else { "nop" }}; jump end")
    }

    expect fences_for("{code}; end: store y, 1", reader) == ["light before({5 + 2 * needy})"]
  }
}

test "a fence leaves its loop once one that has moved does its job there" {
  inner = "inner: jz r0, on; store w, 1; load r0, y; store y, 1; jump inner"
  code = "top: jz r0, out; {inner}; on: load r0, z; jump top; out: load r0, x"

  // This makes w before y critical, and z before y, and z before x.
  other = "jz r0, a; store y, 2; store w, 2; halt; a: jz r0, b; store y, 2; store z, 2; halt; "
    + "b: store x, 2; store z, 2"
  reorderings = Table {
    load_load: :full,
    load_store: :full,
    store_load: :light,
    store_store: :full,
  }

  expect fences_for(code, other, reorderings) == ["full before(3)", "full before(8)"]
}

test "an idle poll passes no fence where it rejoins the paths that did some work" {
  code = "top: load r0, y; jz r0, next; load r1, x; jz r1, next; store z, 1; next: jump top"
  expect fences_for(code, "top: store x, 1; store y, 1; load r0, z; jump top")
    == ["light before(2)", "light before(3)", "full after(4)"]
}

test "an idle poll passes no fence before its branch into a loop that only reads" {
  code = "top: load r0, y; jnz r0, sum; jump top; sum: load r1, x; jnz r1, sum; jump top"
  expect fences_for(code, writer) == ["light taken(1)"]
}

// The nodes of a random run, if it comes to an end soon enough.
fn random_run(flow: Flow, edit rng: random.Rng) -> List<u32>? {
  var nodes: List<u32> = [0]
  while nodes.size < 200 {
    next = rng.choice(flow.forward.successors(nodes[nodes.size - 1])) else return nodes
    nodes.push(next)
  }

  none
}

fn expect_no_slower_run(seed: u64) {
  var rng = random.new(seed)
  threads = listing.parse(samples.random_listing(edit rng, 4, 20))
  reorderings = samples.random_table(edit rng)
  flows = threads.map(thread => Flow(thread.code))
  judgments = pass.place_fences(threads, reorderings).judgments
  for home, flow in flows {
    pool = Pool(flows[home..home + 1], judgments[home..home + 1], reorderings)
    plain = Plan(flow, pool)
    var moved = copy plain, tracers = tracing.tracers_for(flow, pool)
    _ = improve(edit moved, flow, edit tracers)

    for _ in 0..20 {
      run = random_run(flow, edit rng) else continue
      for fence in Fence.all {
        expect run.count(node => moved.added[node]?.is_enough_for(fence) == true)
          <= run.count(node => plain.added[node]?.is_enough_for(fence) == true)
      }
    }
  }
}

test "moving fences never has a run pass more of them, or more full ones" (seed: u64) {
  expect_no_slower_run(seed)
}

test "merging two arms' fences slows no run, even at a branch that looks busier than either" {
  expect_no_slower_run(13636677397772341730)
}

// Whether a plan has a fence at this node that the other lacks, or has only a weaker one for.
fn exceeds(plan: Plan, other: Plan, node: Size) -> Bool {
  plan.added[node] is some(fence) and other.added[node]?.is_enough_for(fence) != true
}

test "settling again adds a fence only to take one out of a deeper loop" (seed: u64) {
  var rng = random.new(seed)
  threads = listing.parse(samples.random_nested_listing(edit rng))
  reorderings = samples.random_table(edit rng)
  flows = threads.map(thread => Flow(thread.code))
  judgments = pass.place_fences(threads, reorderings).judgments
  for home, flow in flows {
    pool = Pool(flows[home..home + 1], judgments[home..home + 1], reorderings)
    var moved = Plan(flow, pool)
    var tracers = tracing.tracers_for(flow, pool)
    _ = improve(edit moved, flow, edit tracers)
    var settled = copy moved
    settled.settle(flow, pool)

    gained = flow.order.filter(node => exceeds(settled, moved, node))
    lost = flow.order.filter(node => exceeds(moved, settled, node))
    expect gained.all(node => lost.any(other => moved.heats[other].depth > moved.heats[node].depth))
  }
}
