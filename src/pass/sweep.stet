// Starts with a full fence imagined at every site, and keeps track of what gets past as they go.
import bitset { BitSet }
import ../input/reordering { Fence }
import ./demands { Demands }
import ./flood { Flood, Lane, Side, lane_count }
import ./flow { Flow }

pub type Sweep {
  demands: read Demands,
  flood: Flood,
  standing: List<Fence?>,  // by node, what's left of its fence

  // By lane and node, the classes that can reach the node's site while they're still owed a fence.
  pub readonly arriving: List<List<BitSet>>,
}

pub fn Sweep.new(flow: Flow, demands: Demands) -> Sweep {
  var arriving = List.filled_by(lane_count, _ => List.filled(flow.ops.size, BitSet.new()))
  for fence in Fence.all {
    firsts = demands.critical.firsts_needing(fence)
    lane = Lane { fence, side: :firsts }
    for from, mark in demands.class_of {
      if mark is some(class) and firsts.has(class) {
        for node in flow.forward.successors(from) { arriving[lane.index()][node].add(class) }
      }
    }
  }

  standing = List<Fence?>.filled(flow.ops.size, :full)
  Sweep { demands, flood: Flood(flow, demands), standing, arriving }
}

fn weakened(fence: Fence) -> Fence? {
  if fence == :full { :light } else { none }
}

// Whether this fence can be made light, or go if it's light, without something that it holds back
// reaching a critical partner. It can stop at a spot that those classes all reach already, since
// whatever lies beyond has been checked.
pub fn Sweep.can_weaken(edit self, node: u32, fence: Fence) -> Bool {
  @flood.clear()
  for side in Side.all {
    if side == :seconds and @demands.stand_ins.is_empty() { continue }
    lane = Lane { fence, side }
    @flood.start_at([node], lane, @arriving[lane.index()][node])
  }

  unfenced = @flood.forward(
    (spot, classes) => (spot.node == node and spot.lane.fence == fence)
      or (@standing[spot.node]?.is_enough_for(spot.lane.fence) != true
        and not @arriving[spot.lane.index()][spot.node].has_all(classes)),
    (spot, classes) => spot.is_unfenced(@demands, classes),
  )

  unfenced is none
}

// This has to be the fence that `can_weaken` last allowed.
pub fn Sweep.weaken(edit self, node: u32, fence: Fence) {
  @standing[node] = weakened(fence)
  @flood.each_reached((spot, classes) => @arriving[spot.lane.index()][spot.node].add_all(classes))
}

// Whether the node does nothing that matters, and the only one after it still has this fence.
pub fn Sweep.can_slide(self, node: u32, next: u32, fence: Fence) -> Bool {
  @demands.class_of[node] is none
    and @demands.stand_in_of[node] is none
    and next != node
    and @standing[next]?.is_enough_for(fence) == true
}

// Weakens such a node's fence by moving its sets on, which saves copying them. `arriving` is then
// incomplete, though only where a fence has gone.
pub fn Sweep.slide(edit self, node: u32, next: u32, fence: Fence) {
  for side in Side.all {
    @arriving[Lane { fence, side }.index()].edit_two(next, node, (to, from) => {
      swap(edit to, edit from)
      to.add_all(from)
      from.clear()
    })
  }

  @standing[node] = weakened(fence)
}
