import random
import ../input/listing
import ../pass/flow { flows_of }
import ../testing/samples { listing_of, weak, writer }

// Whether a listing's Sharing still passes after it has been damaged.
fn passes(source: Str, damage: fn(edit Sharing)) -> Bool {
  threads = listing.parse(source)
  flows = flows_of(threads)
  var sharing = Sharing(flows)
  judgments = cycles.judge(sharing, weak)
  damage(edit sharing)
  is_complete(sharing, judgments, threads, flows)
}

test "any program's own Sharing passes" (seed: u64) {
  var rng = random.new(seed)
  expect passes(samples.random_listing(edit rng, 6, 12), _ => {})
}

test "a Sharing that lacks a conflict, a member, a thread or an order is refused" {
  source = listing_of(["store x, 1; store ring[r1], 1", "load r0, ring[1]; load r1, x"])
  group = each(0..4)
  expect not passes(source, (edit sharing) => sharing.conflicts[group].clear())
  expect not passes(source, (edit sharing) => sharing.members[group].clear())
  expect not passes(source, (edit sharing) => sharing.groups[group].threads.clear())
  expect not passes(source, (edit sharing) => sharing.threads[group / 2].later[0].clear())
}

// Whether the Sharing that's made with one version of a thread passes for another version.
fn passes_for(supposed: Str, actual: Str) -> Bool {
  flows = flows_of(listing.parse(listing_of([writer, supposed])))
  sharing = Sharing(flows)
  is_complete(
    sharing,
    cycles.judge(sharing, weak),
    listing.parse(listing_of([writer, actual])),
    flows,
  )
}

test "an access that's wrongly taken to be dead or absent is caught" {
  actual = "load r0, x; nop; load r0, y"
  expect passes_for(actual, actual)
  expect not passes_for("load r0, x; halt; load r0, y", actual)
  expect not passes_for("load r0, x; nop; nop", actual)
}

test "an access that's wrongly taken to be private is caught" {
  threads = listing.parse(listing_of(["store ring[r1], 1", "load r0, ring[1]"]))
  flows = flows_of(threads)
  sharing = Sharing(flows)
  var judgments = cycles.judge(sharing, weak)
  judgments[each(0, 1)].classes = Map()
  expect not is_complete(sharing, judgments, threads, flows)
}
