import random
import ../input/listing
import ../testing/model
import ../testing/samples
import ./demands { Runner }
import ./pass

test "a first access gets to its second unfenced just where the model says" (seed: u64) {
  var rng = random.new(seed)
  reorderings = samples.random_table(edit rng)
  plain = samples.random_listing(edit rng, 3, 14)
  threads = listing.parse(samples.with_atomics(edit rng, plain))
  for home, judgment in pass.place_fences(threads, reorderings).judgments {
    flow = Flow(threads[home].code)
    demands = Demands([Runner(0, flow, judgment)], reorderings)
    var flood = Flood(flow, demands)
    for pair in model.critical_pairs(threads, reorderings, home) {
      class = demands.class_of[pair.first] else panic("a critical access is shared")
      lane = Lane { fence: pair.needs, side: :firsts }
      flood.clear()
      flood.start_at(flow.forward.successors(pair.first), lane, BitSet.of([class]))
      found = flood.forward(
        (spot, _) => not flow.ops[spot.node].orders(spot.lane.fence),
        (spot, classes) => spot.node == pair.second and spot.is_unfenced(demands, classes),
      )

      expect (found is none) == model.is_ordered(threads[home].code, reorderings, pair)
    }
  }
}
