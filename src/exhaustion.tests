import ./flow { flows_of }
import ./listing
import ./samples { listing_of }

// Whether a round that began at the first thread's second class rules out its first. The round is
// given by each thread's exits, and each group that it came to with the thread that it came from.
// Groups are numbered as their accesses first appear.
fn passes(threads: [Str], exits: [List<Size>], visits: [(Size, u32)]) -> Bool {
  sharing = Sharing(flows_of(listing.parse(listing_of(threads))))
  var opened = BitSet.new(), exhausted = BitSet.new()
  var opened_by = List.filled(sharing.members.size, u32(0))
  for (group, visitor) in visits {
    if opened.add(group) { opened_by[group] = visitor } else { exhausted.add(group) }
  }

  layer = Covered { exits: exits.map(classes => BitSet.of(classes)), opened, opened_by, exhausted }
  rules_out(sharing, Round { home: 0, second: 1, tracked: [], layers: [layer] }, BitSet.of([0]))
}

// A store conflicts with its own group too, so each round below first comes to group 1.
const writer = "store x, 1; store y, 1"

test "a round has to be finished, even if there's no cycle" {
  threads = [writer, "load r0, x; load r1, y"]
  expect passes(threads, [[], []], [(1, 0), (3, 0)])
  expect not passes(threads, [[], []], [(1, 0)])
}

test "a round that stops anywhere on a cycle is refused" {
  threads = [writer, "load r0, y; load r1, x"]
  expect not passes(threads, [[], []], [(1, 0)])
  expect not passes(threads, [[], []], [(1, 0), (2, each(0, 1))])
  expect not passes(threads, [[], [1]], [(1, 0), (2, 0)])
  expect not passes(threads, [[], [1]], [(1, 0), (2, 0), (0, each(0, 1))])
}
