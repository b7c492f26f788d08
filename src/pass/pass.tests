import random
import ../input/bytecode { Access }
import ../input/listing
import ../testing/model
import ../testing/samples

fn access_at(thread: Thread, position: Int) -> Access {
  :access(access) = thread.code[position].op else panic("it isn't an access")
  access
}

fn can_follow(thread: Thread, first: Int, second: Int) -> Bool {
  model.reached_from(thread.code, first, _ => false).has(second)
}

test "each fence comes with a critical pair and a real cycle" (seed: u64) {
  var rng = random.new(seed)
  threads = listing.parse(samples.random_listing(edit rng, 5, 8))
  reorderings = samples.random_table(edit rng)
  for home, fences in place_fences(threads, reorderings).fences {
    critical = model.critical_pairs(threads, reorderings, home)
    for Placed { fence, pair, way_back, .. } in fences {
      expect critical.has(model.Pair { first: pair.first, second: pair.second, needs: fence })
      expect not way_back.is_empty()

      var visited = Set.of([home]), last = access_at(threads[home], pair.second)
      for stretch in way_back {
        thread = threads[stretch.thread]
        expect visited.add(stretch.thread)
        expect stretch.first == 0 or can_follow(thread, 0, stretch.first)
        expect model.conflict(last, access_at(thread, stretch.first))
        if stretch.second is some(second) { expect can_follow(thread, stretch.first, second) }
        last = access_at(thread, stretch.second else stretch.first)
      }

      expect model.conflict(last, access_at(threads[home], pair.first))
    }
  }
}

fn first_fences(threads: [Str]) -> List<Placed> {
  place_fences(listing.parse(samples.listing_of(threads)), samples.weak).fences[0]
}

const lookups = "top: load r0, ring[r1]; jump top"

test "lookups in a table need no fence if only one of its cells can change" {
  expect first_fences([lookups, "top: store ring[0], 1; jump top"]).is_empty()
  expect first_fences([lookups, "store ring[r2], 1"]).is_empty()
  expect first_fences(["load r0, ring[0]; load r1, ring[1]", "store ring[r2], 1"]).is_empty()
}

test "if two cells of a table can change, the cycle has both stores" {
  expect first_fences([lookups, "store ring[0], 1; store ring[1], 1"])
      .map(placed => placed.way_back)
    == [[Stretch { thread: 1, first: 0, second: 1 }]]
  expect first_fences([lookups, "top: store ring[r2], 1; jump top"]).map(placed => placed.way_back)
    == [[Stretch { thread: 1, first: 0, second: 0 }]]
}

test "private memory changes nothing" (seed: u64) {
  var rng = random.new(seed)
  text = samples.random_listing(edit rng, 4, 8)
  reorderings = samples.random_table(edit rng)

  // Each thread has a variable of its own, and a cell of its own in an array that they all use.
  var plain = "", busy = "memory own0, own1, own2, own3, slots[4]\n", thread = -1
  for line in text.lines() {
    plain.add("{line}\n")
    busy.add("{line}\n")
    if line.starts_with("thread") { thread += 1 }
    if thread < 0 { continue }
    cell = if rng.chance(0.5) { "own{thread}" } else { "slots[{thread}]" }
    plain.add("nop\n")
    busy.add(if rng.chance(0.5) { "load r2, {cell}\n" } else { "store {cell}, 1\n" })
  }

  expect place_fences(listing.parse(busy), reorderings).fences
    == place_fences(listing.parse(plain), reorderings).fences
}
