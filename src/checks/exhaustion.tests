import ../input/listing
import ../pass/flow { flows_of }
import ../testing/samples { listing_of, writer }

// A layer of a round: each thread's exits, and each group that it came to with the thread that it
// came from. Groups are numbered as their accesses first appear.
type Marks { exits: List<BitSet>, opened: BitSet, opened_by: List<u32>, exhausted: BitSet }

fn marks(exits: [List<Size>], visits: [(Size, u32)]) -> Marks {
  var opened = BitSet.new(), exhausted = BitSet.new(), opened_by = List.filled(4, u32(0))
  for (group, visitor) in visits {
    if opened.add(group) { opened_by[group] = visitor } else { exhausted.add(group) }
  }

  Marks { exits: exits.map(classes => BitSet.of(classes)), opened, opened_by, exhausted }
}

fn Marks.covered(self) -> Covered {
  Covered { exits: @exits, opened: @opened, opened_by: @opened_by, exhausted: @exhausted }
}

// Whether a round that began at the first thread's second class rules out its first, given where it
// has been before and after changing cell.
fn passes(threads: [Str], before: Marks, after: Marks = marks([[], []], [])) -> Bool {
  sharing = Sharing(flows_of(listing.parse(listing_of(threads))))
  round = Round { home: 0, second: 1, tracked: [], layers: [before.covered(), after.covered()] }
  rules_out(sharing, round, BitSet.of([0]))
}

// A store conflicts with its own group too, so each round below first comes to group 1.
test "a round has to be finished, even if there's no cycle" {
  threads = [writer, "load r0, x; load r1, y"]
  expect passes(threads, marks([[], []], [(1, 0), (3, 0)]))
  expect not passes(threads, marks([[], []], [(1, 0)]))
}

test "a round that stops anywhere on a cycle is refused" {
  threads = [writer, "load r0, y; load r1, x"]
  start = marks([[], []], [(1, 0), (2, 0)])
  expect not passes(threads, marks([[], []], [(1, 0)]))
  expect not passes(threads, marks([[], []], [(1, 0), (2, each(0, 1))]))
  expect not passes(threads, start, marks([[], [1]], []))
  expect not passes(threads, start, marks([[], [1]], [(0, each(0, 1))]))
}

test "a way home doesn't count until it has changed cell" {
  reader = "load r0, ring[0]; load r1, ring[1]"
  staying = marks([[], [0]], [(2, 0), (0, 1), (1, 1), (2, 1)])
  expect passes([reader, "store ring[r1], 1"], staying)
  expect not passes([reader, "top: store ring[r1], 1; jump top"], staying)
}
