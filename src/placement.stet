// Chooses where the fences of one thread or pool go.
//
// It imagines a fence at every site, and takes them away one at a time, busiest first, unless that
// would leave a critical pair with an unfenced path. So a fence stays in a loop only for a path
// that has no quieter site. Full fences are settled first, for just the pairs that need them, and
// light ones then cover what's left.
import bitset { BitSet }
import ./demands { Demands }
import ./flow { Flow }
import ./loops { Heat }
import ./reordering { Fence }

// The fences to add, by node.
pub data Plan { heats: List<Heat>, added: List<Fence?> }

pub fn Plan.new(flow: Flow, take heats: List<Heat>, demands: Demands) -> Plan {
  var plan = Plan { heats, added: List.filled(flow.ops.size, none) }
  plan.settle(flow, demands)
  plan
}

// Chooses the fences afresh. Those that it has already are the last to go at their depth, so each
// stays unless it's spare, or fences in fewer loops can do its job.
pub fn Plan.settle(edit self, flow: Flow, demands: Demands) {
  earlier = replace(edit @added, List.filled(flow.ops.size, none))
  for fence in [Fence.full, Fence.light] {
    var order = removal_order(flow, @heats)
    order.sort_by_int(node => {
      -2 * @heats[node].depth + Int(earlier[node]?.is_enough_for(fence) == true)
    })

    var sweep = Sweep(flow, demands.class_of, demands.critical.needing(fence))
    for node in order {
      if not @has_fence(flow, node, fence) and not sweep.try_remove(node) { @added[node] = fence }
    }
  }
}

// Whether a node has a fence that's at least this strong, either added or in the given code.
pub fn Plan.has_fence(self, flow: Flow, node: Size, needed: Fence) -> Bool {
  if @added[node] is some(fence) and fence.is_enough_for(needed) { return true }
  flow.ops[node].orders(needed)
}

// In a wait, the sites on the idlest trip go first. Among equally busy sites, those on a taken
// branch go first, since they cost a jump too. The rest go in program order, which leaves each
// fence as late as it can be. There it's shared by the most pairs, and skipped by the paths that
// branch away before the second access.
fn removal_order(flow: Flow, heats: [Heat]) -> List<u32> {
  var order = copy flow.order
  order.sort_by(node => (heats[node].rank(), flow.sites[node] is not :taken(_)))
  order
}

// The removal of the imagined fences of one strength.
type Sweep {
  flow: read Flow,
  class_of: [u32?],
  must_follow: [BitSet],   // by class, the classes that need this fence before it
  is_open: List<Bool>,     // whether a node's fence has gone
  arriving: List<BitSet>,  // by node, the classes that can reach its site without passing a fence

  // The nodes that one attempt has reached.
  reached: List<u32> = [],
  is_reached: List<Bool>,
}

fn Sweep.new(flow: Flow, class_of: [u32?], must_follow: [BitSet]) -> Sweep {
  var firsts = BitSet.new()
  for set in must_follow { firsts.add_all(set) }

  var arriving = List.filled(class_of.size, BitSet.new())
  for node, mark in class_of {
    if mark is some(class) and firsts.has(class) {
      for next in flow.forward.successors(node) { arriving[next].add(class) }
    }
  }

  closed = List.filled(class_of.size, false)
  Sweep { flow, class_of, must_follow, is_open: closed, arriving, is_reached: closed }
}

// Removes the fence at a node, unless something that it holds back would reach a critical partner.
fn Sweep.try_remove(edit self, node: u32) -> Bool {
  is_safe = @arriving[node].is_empty() or @can_release(node)
  for next in @reached {
    @is_reached[next] = false
    if is_safe {
      @arriving.edit_two(next, node, (to, from) => to.add_all(from))
    }
  }

  @reached.clear()
  @is_open[node] = is_safe
  is_safe
}

// Follows the classes that are held at `start` as far as the next fences. It can stop at a node
// that they all reach already, since whatever lies beyond has been checked.
fn Sweep.can_release(edit self, start: u32) -> Bool {
  held = @arriving[start]
  var node = start, done = 0
  loop {
    if node == start or @is_open[node] {
      if @class_of[node] is some(class) and @must_follow[class].has_any(held) { return false }
      for next in @flow.forward.successors(node) {
        if not @is_reached[next] and not @arriving[next].has_all(held) {
          @is_reached[next] = true
          @reached.push(next)
        }
      }
    }

    node = @reached.get(done) else return true
    done += 1
  }
}
