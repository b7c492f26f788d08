import random
import ../input/listing
import ../testing/model
import ../testing/samples

// The proofs only cover a yes. This shows that no path is missed.
test "finds just the paths that the model does" (seed: u64, avoided: Fence) {
  var rng = random.new(seed), explorer = Explorer()
  for thread in listing.parse(samples.random_listing(edit rng, 3, 14)) {
    code = thread.code
    landmarks = Landmarks(code)
    live = model.reached_from(code, 0, _ => false)
    var real = List<Route>()
    for from in 0..code.size {
      expect landmarks.show_live(code, from) == (from == 0 or live.has(from))

      later = model.reached_from(code, from, _ => false)
      unfenced = model.reached_from(code, from, at => code[at].op.orders(avoided))
      for to in 0..code.size {
        expect landmarks.show_order(code, from, to, edit explorer) == later.has(to)

        route = Route { from, to, avoided }
        expect all_exist(code, real.last_items(3) + [route]) == unfenced.has(to)
        if unfenced.has(to) {
          real.push(Route { ..route, avoided: if rng.chance(0.3) { :full } else { avoided } })
        }
      }
    }
  }
}

expect not Landmarks([]).show_live([], 0)
