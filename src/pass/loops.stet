// Estimates how busy each place in a thread is, from the loops around it.
import graph { Graph, Search, Step }
import parallel
import ../input/reordering { Kind }
import ./demands { Runner }
import ./flow { Flow }

pub data Heat {
  depth: Size,       // how many loops are around it
  is_waiting: Bool,  // whether the thread can go round through it without a store that others see
  work: Size,        // in a wait, the least work on a trip through it; the idle trip has the least
}

// A wait often shares its label with the main loop, and so adds nothing to the depth.
// It's still the busier of the two. But it's never as busy as a loop inside it: if the main loop
// can skip its stores, then all of it counts as a wait, and so does the way into an inner loop.
pub fn Heat.level(self) -> Int { 2 * @depth + Int(@is_waiting) }

// A key that sorts the busiest first.
pub fn Heat.rank(self) -> (Int, Int) { (-@level(), @work) }

// Returns each node's heat, in the copy where it's busiest. Copies differ if a cell that's indexed
// by `self` is shared in only some of them.
pub fn busiest(runners: [Runner]) -> List<Heat> {
  var views = List<List<Kind?>>()
  for runner in runners { views.push_unique(shared_kinds(runner)) }

  var others = parallel.map(views, shared => measure(runners[0].flow, shared))
  var heats = others.pop() else panic("some thread runs the code")
  for other in others {
    for node, edit heat in heats {
      if other[node].rank() < heat.rank() { heat = other[node] }
    }
  }

  heats
}

fn shared_kinds(runner: Runner) -> List<Kind?> {
  List.filled_by(runner.class_of.size, node => {
    if runner.class_of[node] is not none and runner.flow.ops[node] is :access(access) {
      access.kind
    } else {
      none
    }
  })
}

// Returns each node's heat. `shared` has the kind of each node's access, if it's to shared memory.
fn measure(flow: Flow, shared: [Kind?]) -> List<Heat> {
  ends_wait = find_sure_stores(flow, shared)
  quiet = flow.forward.filter_edges((from, _) => not ends_wait[from])
  components = quiet.strongly_connected_components()
  Nesting { depths, loops } = Nesting(flow)
  var heats = List.filled_by(depths.size, node => {
    Heat { depth: depths[node], is_waiting: quiet.is_on_cycle(components, node), work: 0 }
  })

  var outward = Search(flow.forward.node_count), homeward = Search(flow.forward.node_count)
  for Loop { header, depth } in loops {
    if not heats[header].is_waiting { continue }
    trip = Trip { depths, shared, depth }
    nodes = trip.explore(edit outward, flow.forward, [header])
    ways_back = flow.backward.successors(header).filter(node => depths[node] == depth)
    _ = trip.explore(edit homeward, flow.backward, ways_back)
    for node in nodes {
      if depths[node] > trip.depth or not heats[node].is_waiting { continue }
      there = outward.paths.cost(node) else panic("the search reached it")
      back = homeward.paths.cost(node) else panic("all of a loop leads to its header")
      heats[node].work = there + back - trip.work_at(node)
    }
  }

  heats
}

// Marks the stores that others see. An atomic that runs straight on to a branch may be a failed try
// at a lock, which leaves memory as it was.
fn find_sure_stores(flow: Flow, shared: [Kind?]) -> List<Bool> {
  var is_store = List.filled(shared.size, false), leads_to_branch = false
  for node, op in reverse flow.ops {
    if op is :branch(_) | :jump(_) | :halt { leads_to_branch = op is :branch(_) }
    is_store[node] = shared[node] == :store or (shared[node] == :update and not leads_to_branch)
  }

  is_store
}

// A trip once round a loop of this depth. Its *work* is its shared accesses, and its steps in inner
// loops.
type Trip { depths: [Size], shared: [Kind?], depth: Size }

fn Trip.work_at(self, node: Size) -> u32 {
  if @shared[node] is not none or @depths[node] > @depth { 1 } else { 0 }
}

// Returns the loop's nodes, and leaves the least work from the starts to each in `search`. The way
// from one loop to the next is in neither, so keeping to this depth keeps to this loop.
fn Trip.explore(self, edit search: Search, edges: Graph, starts: [u32]) -> List<Size> {
  require search.paths.node_count == @depths.size

  var nodes = List<Size>()
  search.start(starts.filter_map(node => @step_to(node)))
  while search.next() is some((node, _)) {
    nodes.push(node)
    for next in edges.successors(node) {
      if @step_to(next) is some(step) { _ = search.relax(step) }
    }
  }

  nodes
}

fn Trip.step_to(self, node: u32) -> Step? {
  claim if result is some(step) { step.to < @depths.size }

  if @depths[node] >= @depth { Step { to: node, cost: @work_at(node) } } else { none }
}

// How many loops are around each node, and the loops themselves.
type Nesting { depths: List<Size>, loops: List<Loop> }

// `header` is its first node, which may be an inner loop's too.
type Loop { header: u32, depth: Size }

// Peels off the outermost loops, a level at a time, by cutting the edges into their first nodes,
// apart from those to an inner loop's label. That works for a loop with several entrances too.
fn Nesting.new(flow: Flow) -> Nesting {
  var depths = List.filled(flow.ops.size, Size(0)), loops = List<Loop>()
  var edges = copy flow.forward
  while not edges.targets.is_empty() {
    components = edges.strongly_connected_components()
    labels = components.labels
    var is_found = List.filled(components.count, false), is_cut = List.filled(depths.size, false)
    for node in flow.order {
      if not edges.is_on_cycle(components, node) { continue }
      depths[node] += 1
      if replace(edit is_found[labels[node]], true) { continue }

      loops.push(Loop { header: node, depth: depths[node] })
      ways_back = flow.backward.successors(node).filter(from => labels[from] == labels[node])
      outermost = ways_back.map(from => flow.loop_ranks[from]).min()
      for from in ways_back { is_cut[from] = flow.loop_ranks[from] == outermost }
    }

    edges =
      edges.filter_edges((from, edge) => labels[from] == labels[edge.target] and not is_cut[from])
  }

  Nesting { depths, loops }
}
