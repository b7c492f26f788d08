// Chooses where the fences of one thread or pool go.
//
// It imagines a fence at every site, and takes them away one at a time, busiest first, unless that
// would leave a critical pair with an unfenced path. So a fence stays in a loop only for a path
// that has no quieter site. Among equally busy sites, full fences are settled first, for just the
// pairs that need them, and light ones then cover what's left.
import ../input/reordering { Fence }
import ./flow { Flow }
import ./loops { Heat }
import ./pools { Pool }
import ./sweep { Sweep }

// The fences to add, by node.
pub data Plan { heats: [Heat], added: List<Fence?> }

pub fn Plan.new(flow: Flow, pool: Pool) -> Plan {
  var plan = Plan { heats: pool.heats, added: List.filled(flow.ops.size, none) }
  plan.settle(flow, pool)
  plan
}

// Chooses the fences afresh. Those that it has already are the last to go at their depth, so each
// stays unless it's spare, or fences in fewer loops can do its job.
pub fn Plan.settle(edit self, flow: Flow, pool: Pool) {
  earlier = replace(edit @added, List.filled(flow.ops.size, none))
  var sweeps = pool.teams.map(team => Sweep(flow, team.demands))
  for (node, fence) in removal_order(flow, @heats, earlier) {
    if not @has_fence(flow, node, fence) and not try_weaken(edit sweeps, flow, node, fence) {
      @added[node] = fence
    }
  }
}

fn try_weaken(edit sweeps: [Sweep], flow: Flow, node: u32, fence: Fence) -> Bool {
  if flow.forward.successors(node) is [next]
      and sweeps.all(sweep => sweep.can_slide(node, next, fence)) {
    for edit sweep in sweeps { sweep.slide(node, next, fence) }
    return true
  }

  for edit sweep in sweeps {
    if not sweep.can_weaken(node, fence) { return false }
  }

  for edit sweep in sweeps { sweep.weaken(node, fence) }
  true
}

// Takes away those of the candidates that the plan can do without, in the order that `settle`
// would. The plan has to order every critical pair already, and `flow` must have no fences of its
// own.
pub fn Plan.trim(edit self, flow: Flow, pool: Pool, is_candidate: fn(u32) -> Bool) {
  var sweeps = pool.teams.map(team => Sweep(flow, team.demands))
  for fence in [Fence.full, Fence.light] {
    for node in flow.order {
      if not @has_fence(flow, node, fence) and not try_weaken(edit sweeps, flow, node, fence) {
        panic("the plan needs no more fences")
      }
    }
  }

  for (node, fence) in removal_order(flow, @heats, @added) {
    if @added[node] == fence and is_candidate(node) and try_remove(edit sweeps, flow, node, fence) {
      @added[node] = none
    }
  }
}

// A full fence goes whole or not at all, and a sweep can't be undone. So it's only made light once
// it's known that the light one could go too. That can't change in between: a path that gets
// through it, and comes round again with a stand-in, would be no better ordered if it skipped that
// trip.
fn try_remove(edit sweeps: [Sweep], flow: Flow, node: u32, fence: Fence) -> Bool {
  if fence == :light { return try_weaken(edit sweeps, flow, node, :light) }

  for edit sweep in sweeps {
    if not sweep.can_weaken(node, :light) { return false }
  }

  if not try_weaken(edit sweeps, flow, node, :full) { return false }
  if not try_weaken(edit sweeps, flow, node, :light) { panic("no light fence was needed here") }
  true
}

// Whether a node has a fence that's at least this strong, either added or in the given code.
pub fn Plan.has_fence(self, flow: Flow, node: Size, needed: Fence) -> Bool {
  if @added[node] is some(fence) and fence.is_enough_for(needed) { return true }
  flow.ops[node].orders(needed)
}

// In a wait, the sites on the idlest trip go first. Among equally busy sites, those on a taken
// branch go first, since they cost a jump too. The rest go in program order, which leaves each
// fence as late as it can be. There it's shared by the most pairs, and skipped by the paths that
// branch away before the second access.
fn removal_order(flow: Flow, heats: [Heat], earlier: [Fence?]) -> List<(u32, Fence)> {
  var nodes = copy flow.order, order = List<(u32, Fence)>()
  nodes.sort_by(node => (heats[node].rank(), flow.sites[node] is not :taken(_)))
  for equals in nodes.chunks_by(node => heats[node]) {
    for fence in [Fence.full, Fence.light] {
      for node in equals { order.push((node, fence)) }
    }
  }

  order.sort_by_int(((node, fence)) => {
    -2 * heats[node].depth + Int(earlier[node]?.is_enough_for(fence) == true)
  })

  order
}
