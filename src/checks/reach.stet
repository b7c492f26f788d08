// Confirms that one instruction leads to another. It's proved never to confirm a path that isn't
// there.
import graph { Graph }
import ../input/bytecode { Instruction }
import ../input/reordering { Fence }
import ../spec/paths { can_run, can_step, is_open, leads_to }

// A path that should exist, with no fence between its ends that's as strong as `avoided`.
pub data Route { from: Size, to: Size, avoided: Fence }

pub spec fn Route.exists_in(self, code: [Instruction]) -> Bool {
  leads_to(code, @from, @to, @avoided)
}

// Routes with the same start share one search, or the arms of a large dispatch would each walk the
// whole of it.
pub fn all_exist(code: [Instruction], routes: [Route]) -> Bool {
  claim if result {
    every route in routes { route.exists_in(code) }
  }

  sorted = routes.sorted_by(route => (route.from, route.avoided == :full))
  var explorer = Explorer()
  for at, route in sorted {
    invariant every done in sorted[..at] { done.exists_in(code) }
    invariant at == 0 or explorer.is_true_of(code, sorted[at - 1].from, sorted[at - 1].avoided)

    if at == 0 or sorted[at - 1].from != route.from or sorted[at - 1].avoided != route.avoided {
      explorer.start(code, route.from, route.avoided)
    }

    if not explorer.go_on_to(code, route.from, route.to, route.avoided) { return false }
  }

  true
}

// A breadth-first search whose buffers are kept, so that a short search costs little. `ranks` has
// each position's place in `reached`. A stale one does no harm, so it's never cleared.
pub type Explorer { reached: List<Size> = [], ranks: List<Size> = [], done: Size = 0 }

pub fn Explorer.new() -> Explorer { Explorer {} }

spec fn Explorer.is_true_of(self, code: [Instruction], from: Int, avoided: Fence?) -> Bool {
  every at in @reached { leads_to(code, from, at, avoided) }
}

fn Explorer.has_reached(self, at: Size) -> Bool { @reached.get(@ranks[at]) == at }

fn Explorer.start(edit self, code: [Instruction], from: Size, avoided: Fence?) {
  claim @is_true_of(code, from, avoided)

  @reached.clear()
  @done = 0
  if @ranks.size < code.size { @ranks.grow_to(code.size, 0) }
  @step_from(code, from, from, avoided)
}

fn Explorer.go_on_to(
  edit self,
  code: [Instruction],
  from: Size,
  to: Size,
  avoided: Fence?,
) -> Bool {
  proved require @is_true_of(code, from, avoided)
  claim @is_true_of(code, from, avoided)
  claim if result { leads_to(code, from, to, avoided) }

  while not @has_reached(to) {
    at = @reached.get(@done) else return false
    @done += 1
    if not code[at].op.orders(avoided) { @step_from(code, from, at, avoided) }
  }

  true
}

fn Explorer.step_from(edit self, code: [Instruction], from: Size, at: Size, avoided: Fence?) {
  proved require @is_true_of(code, from, avoided)
  proved require at == from or (leads_to(code, from, at, avoided) and is_open(code, at, avoided))
  claim @is_true_of(code, from, avoided)

  (one_way, other_way) = code[at].op.ways_out(at) else return
  for next in [one_way, other_way] {
    if next >= code.size or @has_reached(next) { continue }
    proof paths.one_step(code, at, next, avoided)
    proof paths.join(code, from, at, next, avoided)
    @ranks[next] = @reached.size
    @reached.push(next)
  }
}

spec fn reaches(code: [Instruction], from: Int, to: Int) -> Bool {
  from == to or leads_to(code, from, to, none)
}

// Facts about each instruction of a thread, which settle most questions without a search. A loop's
// *hub* is any one of its instructions.
pub type Landmarks {
  origins: List<Size>,   // 0, if it can run
  from_hub: List<Size>,  // a hub that leads to it
  to_hub: List<Size>,    // a hub that it leads to
  run_ends: List<Size>,  // how far it can go on without jumping
}

pub spec fn Landmarks.are_true_of(self, code: [Instruction]) -> Bool {
  (every at, origin in @origins { reaches(code, origin, at) })
    and (every at, hub in @from_hub { reaches(code, hub, at) })
    and (every at, hub in @to_hub { reaches(code, at, hub) })
    and every at, end in @run_ends { falls_through(code, at, end) }
}

spec fn falls_through(code: [Instruction], from: Int, to: Int) -> Bool {
  every at in from..to { can_step(code, at, at + 1) }
}

pub fn Landmarks.new(code: [Instruction]) -> Landmarks {
  claim result.are_true_of(code)

  steps = step_graph(code)
  components = steps.strongly_connected_components()
  hubs = List.filled_by(components.count, component => Int(components.members(component)[0]))
  in_loops =
    steps.filter_edges((from, edge) => components.labels[from] == components.labels[edge.target])

  Landmarks {
    origins: spread_forward(code, edges_from(steps, [0])),
    from_hub: spread_forward(code, edges_from(in_loops, hubs)),
    to_hub: spread_backward(code, edges_from(in_loops.reversed(), hubs)),
    run_ends: find_run_ends(code),
  }
}

pub fn Landmarks.show_live(self, code: [Instruction], at: Size) -> Bool {
  proved require @are_true_of(code)
  claim if result { can_run(code, at) }

  at < code.size and @origins[at] == 0
}

pub fn Landmarks.show_order(
  self,
  code: [Instruction],
  first: Size,
  second: Size,
  edit explorer: Explorer,
) -> Bool {
  proved require @are_true_of(code)
  claim if result { leads_to(code, first, second, none) }

  if first < second <= @run_ends[first] {
    proof run_leads_on(code, first, second)
    return true
  }

  if first != second and @to_hub[first] == @from_hub[second] and @to_hub[first] < code.size {
    proof paths.join(code, first, @to_hub[first], second, none)
    return true
  }

  explorer.start(code, first, none)
  explorer.go_on_to(code, first, second, none)
}

// It has a last node for the thread's end.
fn step_graph(code: [Instruction]) -> Graph {
  Graph.filled_by(code.size + 1, (edit edges, at) => {
    if at < code.size and code[at].op.ways_out(at) is some((one_way, other_way)) {
      edges.add(one_way)
      if other_way != one_way { edges.add(other_way) }
    }
  })
}

// The edges that can be reached from the starts, nearest first.
fn edges_from(edges: Graph, starts: [Int]) -> List<(u32, u32)> {
  var found = List<(u32, u32)>()

  // allow(slow-guard): the starts are checked once for the whole search.
  for from in edges.reachable(starts) {
    for to in edges.successors(from) { found.push((from, to)) }
  }

  found
}

fn is_step(code: [Instruction], from: Size, to: Size) -> Bool {
  claim result == can_step(code, from, to)

  from < code.size
    and to < code.size
    and code[from].op.ways_out(from) is some((one_way, other_way))
    and (to == one_way or to == other_way)
}

// For each instruction, the start of the steps that lead to it. Any step that isn't real is
// ignored.
fn spread_forward(code: [Instruction], steps: [(u32, u32)]) -> List<Size> {
  claim every at, start in result { reaches(code, start, at) }

  var starts = List.filled_by(code.size, at => Size(at))
  for (from, to) in steps {
    if not is_step(code, from, to) { continue }
    proof paths.one_step(code, from, to, none)
    proof paths.join(code, starts[from], from, to, none)
    starts[to] = starts[from]
  }

  starts
}

// The same for steps that are given backward, so it finds where each instruction leads.
fn spread_backward(code: [Instruction], steps: [(u32, u32)]) -> List<Size> {
  claim every at, end in result { reaches(code, at, end) }

  var ends = List.filled_by(code.size, at => Size(at))
  for (to, from) in steps {
    if not is_step(code, from, to) { continue }
    proof paths.one_step(code, from, to, none)
    proof paths.join(code, from, to, ends[to], none)
    ends[from] = ends[to]
  }

  ends
}

fn find_run_ends(code: [Instruction]) -> List<Size> {
  claim every at, end in result { falls_through(code, at, end) }

  var ends = List.filled_by(code.size, at => Size(at))
  for next in reverse 1..code.size {
    if is_step(code, next - 1, next) { ends[next - 1] = ends[next] }
  }

  ends
}

proof fn run_leads_on(code: [Instruction], from: Int, to: Int) {
  require from < to, falls_through(code, from, to)
  claim leads_to(code, from, to, none)

  paths.one_step(code, to - 1, to, none)
  if from < to - 1 {
    run_leads_on(code, from, to - 1)
    paths.join(code, from, to - 1, to, none)
  }
}
