// Starts with a full fence imagined at every site, and keeps track of what gets past as they go.
import bitset { BitSet }
import ./demands { Demands }
import ./flood { Flood, Lane, Side, Spot, lane_count }
import ./flow { Flow }
import ./reordering { Fence }

pub type Sweep {
  demands: read Demands,
  flood: Flood,
  standing: List<Fence?>,  // by node, what's left of its fence

  // By spot, the classes that can reach the node's site while they're still owed a fence.
  pub readonly arriving: List<BitSet>,
}

pub fn Sweep.new(flow: Flow, demands: Demands) -> Sweep {
  var arriving = List.filled(lane_count * flow.ops.size, BitSet.new())
  for fence in Fence.all {
    firsts = demands.critical.firsts_needing(fence)
    lane = Lane { fence, side: :firsts }
    for from, mark in demands.class_of {
      if mark is some(class) and firsts.has(class) {
        for node in flow.forward.successors(from) {
          arriving[Spot { node, lane }.index()].add(class)
        }
      }
    }
  }

  standing = List<Fence?>.filled(flow.ops.size, :full)
  Sweep { demands, flood: Flood(flow, demands), standing, arriving }
}

fn weakened(fence: Fence) -> Fence? {
  if fence == :full { :light } else { none }
}

// Whether this fence can be made light, or go if it's light, without something that it holds back
// reaching a critical partner. It can stop at a spot that those classes all reach already, since
// whatever lies beyond has been checked.
pub fn Sweep.can_weaken(edit self, node: u32, fence: Fence) -> Bool {
  @flood.clear()
  for side in Side.all {
    lane = Lane { fence, side }
    @flood.start_at([node], lane, @arriving[Spot { node, lane }.index()])
  }

  unfenced = @flood.forward(
    (spot, classes) => (spot.node == node and spot.lane.fence == fence)
      or (@standing[spot.node]?.is_enough_for(spot.lane.fence) != true
        and not @arriving[spot.index()].has_all(classes)),
    (spot, classes) => spot.is_unfenced(@demands, classes),
  )

  unfenced is none
}

// This has to be the fence that `can_weaken` last allowed.
pub fn Sweep.weaken(edit self, node: u32, fence: Fence) {
  @standing[node] = weakened(fence)
  @flood.each_reached((spot, classes) => @arriving[spot.index()].add_all(classes))
}
