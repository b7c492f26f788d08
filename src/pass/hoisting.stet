// Moves fences earlier where that makes them fewer, or run less often.
//
// A plan has each fence as late as it can be. That may be past a join, where it also slows paths
// that don't need it, or past a branch, so that each arm has its own. Or a full fence may be just
// after a light one, whose job it could do too.
import ../input/reordering { Fence }
import ./flow { Flow }
import ./placement { Plan }
import ./tracing { Gap, Tracer, nearest_exposed }

// Returns whether any fence moved.
pub fn improve(edit plan: Plan, flow: Flow, edit tracers: [Tracer]) -> Bool {
  var ranks = List.filled(flow.ops.size, u32(0)), has_moved = false
  for rank, node in flow.order { ranks[node] = u32(rank) }

  for node in flow.order {
    var at = node
    while hoist(edit plan, flow, edit tracers, at, ranks) is some(earlier) {
      at = earlier
      has_moved = true
    }
  }

  has_moved
}

// Moves the fence at a node, if it has one and there's a better site, and returns where to. No site
// that it tries runs more often than the fences that it would replace.
fn hoist(edit plan: Plan, flow: Flow, edit tracers: [Tracer], node: u32, ranks: [u32]) -> u32? {
  fence = try plan.added[node]
  ways_in = ways_into_run(plan, flow, node)
  var sources: List<u32> = [node]
  if ways_in is [branch] and flow.forward.successors(branch) is [one_arm, other_arm] {
    sources = [try first_fence(plan, flow, one_arm), try first_fence(plan, flow, other_arm)]
    if sources.any(source => plan.added[source] != fence) { return none }
  }

  // Moving round a loop might never end, and a taken branch would cost a jump.
  var sites =
    ways_in.filter(site => ranks[site] < ranks[node] and flow.sites[site] is not :taken(_))

  // At most one way into a join can do the job alone, so halving finds it.
  while sites.size > 1 {
    rest = sites.split_off(sites.size / 2)
    if not can_move(edit plan, edit tracers, fence, sources, sites) { sites = rest }
  }

  if sites.is_empty() or not can_move(edit plan, edit tracers, fence, sources, sites) {
    return none
  }

  move(edit plan, fence, sources, sites)
  sites[0]
}

fn move(edit plan: Plan, fence: Fence, sources: [u32], sites: [u32]) {
  for source in sources { plan.added[source] = none }
  for site in sites {
    if plan.added[site] != :full { plan.added[site] = fence }
  }
}

// Tries a move, and undoes it. Any path that it leaves unfenced has to pass through a source.
fn can_move(
  edit plan: Plan,
  edit tracers: [Tracer],
  fence: Fence,
  sources: [u32],
  sites: [u32],
) -> Bool {
  were_there = sites.map(site => plan.added[site])
  move(edit plan, fence, sources, sites)
  is_safe = sources.all(source => {
    Fence.all.all(needed => {
      nearest_exposed(edit tracers, Gap { plan, site: source, fence: needed }) is none
    })
  })

  for at, site in sites { plan.added[site] = were_there[at] }
  for source in sources { plan.added[source] = fence }
  is_safe
}

// Goes back through straight-line code to an added fence, a branch, or the ways into a join.
fn ways_into_run(plan: Plan, flow: Flow, node: u32) -> List<u32> {
  var at = node
  while at != 0 {
    ways_in = flow.backward.successors(at)
    [previous] = ways_in else return copy ways_in
    if plan.added[previous] is not none or flow.forward.successors(previous).size > 1 {
      return [previous]
    }

    at = previous
  }

  []
}

// The first added fence in the straight-line code that begins a branch's arm.
fn first_fence(plan: Plan, flow: Flow, arm: u32) -> u32? {
  var at = arm
  while at != 0 and flow.backward.successors(at).size == 1 {
    if plan.added[at] is not none { return at }
    [next] = flow.forward.successors(at) else break
    at = next
  }

  none
}
