import ./listing
import ./pass { Stretch }
import ./samples { buffered, listing_of, weak }

test "a fence with the wrong strength or a broken cycle is refused" {
  threads = listing.parse(listing_of([
    "store x, 1; store y, 1",
    "load r0, y; store z, 1",
    "load r0, z; load r0, x",
  ]))

  placed = pass.place_fences(threads, weak).fences[0][0]
  expect is_justified(threads, weak, 0, placed)
  expect not is_justified(threads, buffered, 0, placed)
  expect not is_justified(threads, weak, 0, Placed { ..placed, fence: :full })

  ways: List<List<Stretch>> = [
    [],
    [placed.way_back[0]],
    [placed.way_back[1]],
    [Stretch { thread: 1, first: 0, second: none }, placed.way_back[1]],
    [Stretch { thread: 0, first: 1, second: 0 }],
  ]

  for way_back in ways {
    expect not is_justified(threads, weak, 0, Placed { ..placed, way_back })
  }
}
