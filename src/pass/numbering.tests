import random
import ../checks/justification
import ../input/listing
import ../testing/samples { buffered, weak }
import ./pass

// The copies that each cycle of the first thread goes through.
fn copies_on_cycles(source: Str) -> List<List<Size>> {
  threads = listing.parse(source.replace("; ", "\n"))
  pass.place_fences(threads, buffered).fences[0].map(placed => {
    placed.way_back.map(stretch => threads[stretch.thread].number)
  })
}

test "a computed index leads to the lowest copy, whichever cell is named first" {
  expect copies_on_cycles(
    "memory x, a[4]; thread reader; store x, 1; load r0, a[r1]; thread other; store a[3], 1; "
      + "thread w * 4; store a[self], 1; load r0, x"
  ) == [[0]]
}

test "a long cycle goes through the copies in order, past the limit on tracked threads too" {
  count = each(5, 12)
  var source = "memory a[{count}]; thread w * {count}"
  for arm in 0..count {
    source.add("; jz r0, l{arm}; store a[{arm}], 1; load r0, a[{(arm + 1) % count}]; halt; l{arm}:")
  }

  expect copies_on_cycles(source)
    == List.filled(count, List.filled_by(count - 1, at => Size(at + 1)))
}

// Every way to put these stretches in copies of their pools, lowest first.
fn renumberings(threads: [Thread], way_back: [Stretch]) -> List<List<Stretch>> {
  stretch = way_back.first() else return [[]]
  var ways = List<List<Stretch>>()
  for thread, other in threads {
    if other.name != threads[stretch.thread].name { continue }
    for rest in renumberings(threads, way_back[1..]) {
      ways.push([Stretch { ..stretch, thread }] + rest)
    }
  }

  ways
}

test "no lower copies would give the same cycle" (seed: u64) {
  var rng = random.new(seed)
  threads = listing.parse(samples.random_pools(edit rng, 6, 8))
  for home, fences in pass.place_fences(threads, weak).fences {
    for placed in fences {
      ways = renumberings(threads, placed.way_back).filter(way_back => {
        var trial = List.filled(threads.size, List<pass.Placed>())
        trial[home].push(pass.Placed { ..placed, way_back })
        justification.are_justified(threads, weak, trial)
      })

      expect ways[0] == placed.way_back
    }
  }
}
