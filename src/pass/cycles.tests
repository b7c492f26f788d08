import random
import ../input/listing
import ../testing/model
import ../testing/samples { buffered, dekker, listing_of, weak, writer }
import ./flow { Flow }
import ./sharing { Occurrences }

// The critical pairs of a thread, as "first second fence" with the classes' numbers.
fn pairs_in(text: Str, reorderings: Table, home: Size, limit: Size = max_tracked) -> Set<Text> {
  sharing = Sharing(listing.parse(text).map(thread => Flow(thread.code)))
  critical = Finder { ..Finder(sharing, reorderings), tracking_limit: limit }.critical_pairs(home)
  var pairs = Set<Text>()
  for fence in Fence.all {
    for second, firsts in critical.needing(fence) {
      for first in firsts.iter() { pairs.add("{first} {second} {fence.name}") }
    }
  }

  pairs
}

fn pairs_of_first(threads: [Str], reorderings: Table = weak) -> List<Text> {
  pairs_in(listing_of(threads), reorderings, 0).keys()
}

test "passing a message" {
  threads = [writer, "load r0, y; load r1, x"]
  expect pairs_of_first(threads) == ["0 1 light"]
  expect pairs_of_first(threads, buffered).is_empty()
}

test "reading in the order of writing makes no cycle" {
  expect pairs_of_first([writer, "load r0, x; load r1, y"]).is_empty()
}

test "Dekker's flags" {
  expect pairs_of_first(["store x, 1; load r0, y", dekker], each(weak, buffered)) == ["0 1 full"]
}

test "two readers have to agree on the order of two writers" {
  threads = ["load r0, x; load r1, y", "load r0, y; load r1, x", "store x, 1", "store y, 1"]
  expect pairs_of_first(threads) == ["0 1 light"]
  expect pairs_of_first(threads[..3]).is_empty()
}

test "a cycle can't visit a thread twice, unless too many are tracked" {
  text =
    listing_of([writer, "load r0, w; load r0, x; load r0, y; store z, 1", "load r0, z; store w, 1"])

  expect pairs_in(text, weak, 0).is_empty()
  expect pairs_in(text, weak, 0, limit: 0).keys() == ["0 1 light"]
}

// The threads that lead from the first thread's second class back to its first.
fn threads_on_way_back(text: Str) -> List<Int> {
  sharing = Sharing(listing.parse(text).map(thread => Flow(thread.code)))
  var search = Search(sharing, 0)
  Finder(sharing, weak).ways_back(edit search, BitSet.of([0]), 1)[0].map(leg => Int(leg.thread))
}

test "a longer cycle is found when the shortest visits a thread twice" {
  text = listing_of([
    writer,
    "load r0, w; load r0, x; load r0, y; store z, 1",
    "load r0, z; store w, 1; store v, 1",
    "load r0, v; store u, 1",
    "load r0, u; load r0, x",
  ])

  expect threads_on_way_back(text) == [1, 2, 3, 4]
}

// What `pairs_in` should give for each thread, found by trying every cycle.
fn model_pairs(text: Str, reorderings: Table) -> List<Set<Text>> {
  threads = listing.parse(text)
  flows = threads.map(thread => Flow(thread.code))
  sharing = Sharing(flows)
  List.filled_by(threads.size, home => {
    occurrences = Occurrences(flows[home], sharing.threads[home].numbers())
    Set.of(model.critical_pairs(threads, reorderings, home).map(pair => {
      "{occurrences.class_at(pair.first)} {occurrences.class_at(pair.second)} {pair.needs.name}"
    }))
  })
}

test "agrees with trying every cycle" (seed: u64) {
  var rng = random.new(seed)
  for _ in 0..5 {
    text = samples.random_listing(edit rng, 5, 6)
    reorderings = samples.random_table(edit rng)
    for home, expected in model_pairs(text, reorderings) {
      expect pairs_in(text, reorderings, home) == expected
      expect pairs_in(text, reorderings, home, limit: rng.below(2)).has_all(expected)
    }
  }
}

// With the program's own limit, no pair is lost, and up to nine threads none is gained.
fn agrees_with_model(text: Str, reorderings: Table) -> Bool {
  expected = model_pairs(text, reorderings)
  every home, pairs in expected {
    found = pairs_in(text, reorderings, home)
    found.has_all(pairs) and (expected.size > 9 or found == pairs)
  }
}

test "agrees with trying every cycle, in circles of up to twelve threads" (seed: u64) {
  var rng = random.new(seed)
  count = rng.between(6, 12)
  expect agrees_with_model(
    samples.random_circle(edit rng, count, 4),
    samples.random_table(edit rng),
  )
}

test "agrees with trying every cycle, through pools and atomics" (seed: u64) {
  var rng = random.new(seed)
  pools = samples.random_pools(edit rng, 4, 6)
  expect agrees_with_model(samples.with_atomics(edit rng, pools), samples.random_table(edit rng))
}

test "eight decoys are ruled out, and a ninth is accepted" {
  expect model_pairs(samples.decoys(each(8, 9)), weak)[0].is_empty()
  expect pairs_in(samples.decoys(8), weak, 0).is_empty()
  expect pairs_in(samples.decoys(9), weak, 0).keys() == ["0 1 light"]
}

test "a real cycle is found behind the decoys, through whichever of them it goes" {
  exit = each(0..7)
  text = samples.decoys(7) + """
    memory far[3]
    thread a
    load r0, y
    store far[0], 1
    thread b
    load r0, far[0]
    store far[1], 1
    thread c
    load r0, far[1]
    store back[{exit}], 1
    """

  expect threads_on_way_back(text) == [8, 9, 10, exit + 1]
}

test "agrees with trying every cycle, on both sides of the limit" (seed: u64) {
  var rng = random.new(seed)
  count = rng.between(7, 10)

  // Crossed wires may turn a decoy's way back into a real one.
  var text = samples.decoys(count)
  for _ in 0..rng.below(3) {
    store = if rng.chance(0.5) { "store back" } else { "store out" }
    text = text.replace("{store}[{rng.below(count)}]", "{store}[{rng.below(count)}]")
  }

  expect agrees_with_model(text, weak)
}

test "a pair that's judged critical has a way back, however few threads are tracked" (seed: u64) {
  var rng = random.new(seed)
  threads = listing.parse(samples.random_listing(edit rng, 8, 10))
  sharing = Sharing(threads.map(thread => Flow(thread.code)))
  for home in 0..threads.size {
    finder = Finder { ..Finder(sharing, weak), tracking_limit: rng.below(3) }
    var search = Search(sharing, home)
    for second, firsts in finder.critical_pairs(home).light {
      for first in firsts.iter() {
        expect finder.ways_back(edit search, BitSet.of([first]), second).has(first)
      }
    }
  }
}

// Judges a thread with an atlas and without one, and compares the pairs and their ways back.
fn expect_same_search(sharing: Sharing, reorderings: Table, home: Size, tracking_limit: Size) {
  plain = Finder { sharing, reorderings, atlas: none, tracking_limit }
  guided = Finder { sharing, reorderings, atlas: Atlas(sharing), tracking_limit }
  critical = plain.critical_pairs(home)
  expect guided.critical_pairs(home) == critical

  var search = Search(sharing, home)
  for fence in Fence.all {
    for second, firsts in critical.needing(fence) {
      expect guided.ways_back(edit search, firsts, second)
        == plain.ways_back(edit search, firsts, second)
    }
  }
}

test "an atlas changes no pair and no way back, however few threads are tracked" (seed: u64) {
  var rng = random.new(seed)
  count = rng.between(2, 12)
  plain = match each(0..5) {
    0 => samples.random_handlers(edit rng, count)
    1 => samples.random_pools(edit rng, count, 12)
    2 => samples.random_listing(edit rng, count, 8)
    3 => samples.random_circle(edit rng, count, 4)
    else => samples.random_array_listing(edit rng)
  }

  source = samples.sometimes_with_atomics(edit rng, plain, chance: 0.3)
  sharing = Sharing(listing.parse(source).map(thread => Flow(thread.code)))
  reorderings = samples.random_table(edit rng)
  home = rng.below(sharing.threads.size)
  expect_same_search(sharing, reorderings, home, [0, 1, 2, max_tracked][rng.below(4)])
}

test "an atlas changes nothing for a cycle that's longer than its distances can say" {
  size = each(255, 256, 257)
  var source = "memory v[{size}]\nthread worker * 3\n"
  for at in 0..size {
    source.add(
      "jz r0, next{at}\nload r0, v[{at}]\nstore v[{(at + 1) % size}], 1\nhalt\nnext{at}:\n"
    )
  }

  sharing = Sharing(listing.parse(source).map(thread => Flow(thread.code)))
  expect_same_search(sharing, weak, 0, 0)
}

// Random programs above have too few classes to fill one word of a bit set.
test "threads with hundreds of classes" {
  names = List.filled_by(200, n => "m{n}")
  stores = names.map(name => "store {name}, 1").join("\n")

  // Only these two loads are in the opposite order to their stores.
  var loaded = copy names
  loaded.swap(127, 128)
  loads = loaded.map(name => "load r0, {name}").join("\n")
  text = "memory {names.join(", ")}\nthread a\n{stores}\nthread b\n{loads}"
  expect pairs_in(text, weak, each(0, 1)).keys() == ["127 128 light"]
}
