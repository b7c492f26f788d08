import random
import ../input/listing
import ../pass/flow { flows_of }
import ../pass/sharing { Sharing }
import ../testing/samples { listing_of, writer }

test "a thread's classes pass, until any one order is taken from either list" (seed: u64) {
  var rng = random.new(seed)
  threads = listing.parse(samples.random_listing(edit rng, 3, 10))
  flows = flows_of(threads)
  for home, classes in Sharing(flows).threads {
    (numbers, code) = (classes.numbers(), threads[home].code)
    expect are_complete(classes, numbers, code, flows[home])

    for first, seconds in classes.later {
      for second in seconds.iter() {
        var damaged = copy classes
        choice = rng.below(3)
        if choice != 0 { damaged.later[first].remove(second) }
        if choice != 1 { damaged.earlier[second].remove(first) }
        expect not are_complete(damaged, numbers, code, flows[home])
      }
    }
  }
}

test "a lost order is caught, even if the flow graph has lost it too" {
  once = "top: load r0, x; load r0, y"
  threads = listing.parse(listing_of(["{once}; nop", "{once}; jump top", writer]))
  flows = flows_of(threads)
  classes = Sharing(flows).threads[0]
  expect not are_complete(classes, classes.numbers(), threads[1].code, flows[0])
}
