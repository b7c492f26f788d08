// Moves fences earlier where that makes them run less often.
//
// A plan has each fence as late as it can be. That may be past a join, where it also slows paths
// that don't need it. Or a full fence may be just after a light one, whose job it could do too.
import ./flow { Flow }
import ./placement { Plan }
import ./reordering { Fence }
import ./tracing { Tracer }

pub fn improve(edit plan: Plan, flow: Flow, edit tracer: Tracer) {
  var ranks = List.filled(flow.ops.size, u32(0)), has_moved = false
  for rank, node in flow.order { ranks[node] = u32(rank) }

  for node in flow.order {
    var at = node
    while hoist(edit plan, flow, edit tracer, at, ranks) is some(earlier) {
      at = earlier
      has_moved = true
    }
  }

  if has_moved { drop_spare(edit plan, edit tracer) }
}

// Moves the fence at a node, if it has one and there's a better site, and returns where to.
fn hoist(edit plan: Plan, flow: Flow, edit tracer: Tracer, node: u32, ranks: [u32]) -> u32? {
  fence = try plan.added[node]
  for site in better_sites(plan, flow, node) {
    // Moving round a loop might never end, and a taken branch would cost a jump.
    if ranks[site] >= ranks[node] or flow.sites[site] is :taken(_) { continue }

    was_there = plan.added[site]
    if was_there != :full { plan.added[site] = fence }
    plan.added[node] = none
    if Fence.all.all(needed => tracer.pair_through(plan, node, needed) is none) { return site }
    plan.added[site] = was_there
    plan.added[node] = fence
  }

  none
}

// Goes back through straight-line code to the last added fence, or to the ways into the last join.
// None of those runs more often than this node does.
fn better_sites(plan: Plan, flow: Flow, node: u32) -> List<u32> {
  var at = node
  while at != 0 {
    ways_in = flow.backward.successors(at)
    [previous] = ways_in else return copy ways_in
    if flow.forward.successors(previous).size > 1 { break }
    if plan.added[previous] is not none { return [previous] }
    at = previous
  }

  []
}

// A fence that has moved may do another's job as well. Full fences are weakened first, since that
// can only make the light ones more necessary.
fn drop_spare(edit plan: Plan, edit tracer: Tracer) {
  for fence in [Fence.full, Fence.light] {
    for node in 0..plan.added.size {
      if plan.added[node] == fence and tracer.pair_through(plan, u32(node), fence) is none {
        plan.added[node] = if fence == :full { :light } else { none }
      }
    }
  }
}
