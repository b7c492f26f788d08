// Estimates how busy each place in a thread is, from the loops around it.
import ./flow { Flow }

pub data Heat {
  depth: Size,       // how many loops are around it
  is_waiting: Bool,  // whether the thread can go round through it without a store that others see
}

// A wait often shares its first instruction with the main loop, and so adds nothing to the depth.
// It's still the busier of the two. But it's never as busy as a loop inside it: if the main loop
// can skip its stores, then all of it counts as a wait, and so does the way into an inner loop.
pub fn Heat.level(self) -> Int { 2 * @depth + Int(@is_waiting) }

// Returns each node's heat. `publishes` says whether a node is a store that another thread can see.
pub fn measure(flow: Flow, publishes: fn(Int) -> Bool) -> List<Heat> {
  quiet = flow.forward.filter_edges((from, _) => not publishes(from))
  components = quiet.strongly_connected_components()
  depths = nesting_depths(flow)
  List.filled_by(depths.size, node => {
    Heat { depth: depths[node], is_waiting: quiet.is_on_cycle(components, node) }
  })
}

// Peels off the outermost loops, a level at a time, by cutting the edges into their first nodes.
// That works for a loop with several entrances too.
fn nesting_depths(flow: Flow) -> List<Size> {
  var depths = List.filled(flow.ops.size, Size(0))
  var edges = copy flow.forward
  while not edges.targets.is_empty() {
    components = edges.strongly_connected_components()
    labels = components.labels
    var headers = List.filled(components.count, u32(0))
    for node in reverse flow.order {
      headers[labels[node]] = node
      if edges.is_on_cycle(components, node) { depths[node] += 1 }
    }

    edges = edges.filter_edges((from, edge) => {
      labels[from] == labels[edge.target] and edge.target != headers[labels[from]]
    })
  }

  depths
}
