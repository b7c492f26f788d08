import ../input/listing
import ../testing/samples { buffered, listing_of, weak, writer }

test "a fence with the wrong strength or a broken cycle is refused" {
  threads = listing.parse(listing_of([writer, "load r0, y; store z, 1", "load r0, z; load r0, x"]))

  placed = pass.place_fences(threads, weak).fences[0][0]
  expect are_justified(threads, weak, [[placed]])
  expect not are_justified(threads, buffered, [[placed]])
  expect not are_justified(threads, weak, [[Placed { ..placed, fence: :full }]])

  ways: List<List<Stretch>> = [
    [],
    [placed.way_back[0]],
    [placed.way_back[1]],
    [Stretch { thread: 1, first: 0, second: none }, placed.way_back[1]],
    [Stretch { thread: 0, first: 1, second: 0 }],
  ]

  for way_back in ways {
    expect not are_justified(threads, weak, [[Placed { ..placed, way_back }]])
  }
}

// Whether a light fence for the first thread's second and third instructions would pass, with this
// way back. Each stretch is a thread and its positions.
fn accepts(threads: [Str], way_back: [(Size, Size, Size?)]) -> Bool {
  placed = Placed {
    ..samples.placed_at(:before(2), :light, 1, 2),
    way_back: way_back.map(((thread, first, second)) => Stretch { thread, first, second }),
  }

  are_justified(listing.parse(listing_of(threads)), weak, [[placed]])
}

const late_writer = "nop; {writer}"

test "a cycle that goes against program order is refused" {
  expect accepts([late_writer, "top: load r0, x; load r0, y; jump top"], [(1, 1, 0)])
  expect not accepts([late_writer, "load r0, x; load r0, y"], [(1, 1, 0)])
  expect not accepts([late_writer, "jz r0, b; load r0, y; halt; b: load r0, x"], [(1, 1, 3)])
}

test "a cycle through code that can't be reached is refused" {
  expect accepts([late_writer, "nop; load r0, y; load r0, x"], [(1, 1, 2)])
  expect not accepts([late_writer, "halt; load r0, y; load r0, x"], [(1, 1, 2)])
  expect not accepts(["halt; store x, 1; store y, 1", "load r0, y; load r0, x"], [(1, 0, 1)])
}

test "a cycle can't pass through a lone load, or two accesses to one cell" {
  closer = "store y, 2; load r0, x"
  expect accepts([late_writer, "store y, 3", closer], [(1, 0, none), (2, 0, 1)])
  expect not accepts([late_writer, "load r0, y", closer], [(1, 0, none), (2, 0, 1)])
  expect not accepts([late_writer, "load r0, y; store y, 3", closer], [(1, 0, 1), (2, 0, 1)])
}

test "a cycle that stays on one cell is refused" {
  threads = ["nop; store ring[0], 1; store ring[1], 1", "top: store ring[r1], 2; jump top"]
  expect accepts(threads, [(1, 0, 0)])
  expect not accepts(threads, [(1, 0, none)])
}

test "a cycle may visit a thread twice only if there are ten threads or more" {
  var threads: List<Str> = [
    late_writer,
    "load r0, w; load r0, x; load r0, y; store z, 1",
    "load r0, z; store w, 1",
  ]
  count = each(3, 9, 10)
  threads.grow_to(count, "nop")
  expect accepts(threads, [(1, 2, 3), (2, 0, 1), (1, 0, 1)]) == (count == 10)
}
