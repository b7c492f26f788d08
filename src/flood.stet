// Follows the debts of many pairs at once through a flow graph, in either direction.
//
// Until an atomic stands in, what happens to a debt depends only on the pair's first access, and
// after that only on its second. So it's enough to carry sets of classes, in separate *lanes*.
import bitset { BitSet }
import ./demands { Demands }
import ./flow { Flow }
import ./reordering { Fence }

// A lane has the firsts of pairs that need this fence, or the seconds of those that still need it
// from a stand-in.
pub data Lane { fence: Fence, side: Side }
pub type Side = firsts | seconds

pub const lane_count = 4

pub data Spot { node: u32, lane: Lane }

pub fn Spot.index(self) -> Size {
  lane_count * Int(@node) + 2 * Int(@lane.side) + Int(@lane.fence)
}

// Whether classes that arrive at this spot's access are still owed a fence before it.
pub fn Spot.is_unfenced(self, demands: Demands, classes: BitSet) -> Bool {
  class = demands.class_of[@node] else return false
  match @lane.side {
    :firsts => demands.critical.needing(@lane.fence)[class].has_any(classes)
    :seconds => classes.has(class)
  }
}

// Its buffers are kept, so that a short search costs little.
pub type Flood {
  flow: read Flow,
  demands: read Demands,
  frontier: Frontier,
  carried: BitSet = BitSet.new(),  // the classes at the spot that's being visited
}

pub fn Flood.new(flow: Flow, demands: Demands) -> Flood {
  ranks = List.filled(lane_count * flow.ops.size, u32(0))
  Flood { flow, demands, frontier: Frontier { has_sets: not demands.stand_ins.is_empty(), ranks } }
}

pub fn Flood.clear(edit self) {
  @frontier.spots.clear()
  @frontier.queue.clear()
  @frontier.done = 0
  @carried.clear()
}

pub fn Flood.start_at(edit self, nodes: [u32], lane: Lane, classes: BitSet) {
  if classes.is_empty() { return }
  @carried.add_all(classes)
  @frontier.add(nodes, lane, classes)
}

// Returns the nearest goal that the classes get to. A node's site comes before its access, so it's
// only a goal if it's open.
pub fn Flood.forward(
  edit self,
  is_open: fn(Spot, BitSet) -> Bool,
  is_goal: fn(Spot, BitSet) -> Bool,
) -> u32? {
  while @frontier.next(edit @carried) is some(spot) {
    if not is_open(spot, @carried) { continue }
    if is_goal(spot, @carried) { return spot.node }

    ahead = @flow.forward.successors(spot.node)
    if @demands.stand_in_at(spot.node) is some(stand_in) {
      if spot.lane.side == :firsts and @carried.has_any(stand_in.firsts) {
        for fence in Fence.all {
          seconds =
            stand_in.seconds_for(@carried, @demands.critical.needing(spot.lane.fence), fence)
          @frontier.add(ahead, Lane { fence, side: :seconds }, seconds)
        }
      }

      @carried.remove_all(
        if spot.lane.side == :firsts { stand_in.firsts } else { stand_in.settled }
      )
    }

    @frontier.add(ahead, spot.lane, @carried)
  }

  none
}

// The same in reverse. A spot's classes are those that would get to the start if they left its
// node.
pub fn Flood.backward(
  edit self,
  is_open: fn(u32, Fence) -> Bool,
  is_goal: fn(Spot, BitSet) -> Bool,
) -> u32? {
  while @frontier.next(edit @carried) is some(spot) {
    if is_goal(spot, @carried) { return spot.node }

    behind = @flow.backward.successors(spot.node)
    if @demands.stand_in_at(spot.node) is some(stand_in) {
      for fence in Fence.all {
        if spot.lane.side == :firsts or not is_open(spot.node, fence) { continue }
        firsts = stand_in.firsts_for(@carried, @demands.critical.needing(fence), spot.lane.fence)
        @frontier.add(behind, Lane { fence, side: :firsts }, firsts)
      }

      @carried.remove_all(
        if spot.lane.side == :firsts { stand_in.firsts } else { stand_in.settled }
      )
    }

    if is_open(spot.node, spot.lane.fence) { @frontier.add(behind, spot.lane, @carried) }
  }

  none
}

pub fn Flood.each_reached(self, visit: fn(Spot, BitSet)) {
  for rank, spot in @frontier.spots {
    if @frontier.has_sets {
      visit(spot, @frontier.cargoes[rank].classes)
    } else {
      visit(spot, @carried)
    }
  }
}

// The spots that have been reached. Without atomics, the same classes reach them all, and so no
// sets are kept. With them, a spot is visited again whenever its set has grown.
type Frontier {
  has_sets: Bool,
  spots: List<Spot> = [],
  ranks: List<u32>,           // Each spot's place in `spots`. A stale one does no harm.
  cargoes: List<Cargo> = [],  // by rank
  queue: List<u32> = [],      // of ranks
  done: Size = 0,
}

type Cargo { classes: BitSet = BitSet.new(), is_queued: Bool = false }

fn Frontier.add(edit self, nodes: [u32], lane: Lane, classes: BitSet) {
  if @has_sets and classes.is_empty() { return }
  for node in nodes {
    spot = Spot { node, lane }
    edit rank = @ranks[spot.index()]
    is_new = @spots.get(rank) != spot
    if is_new {
      rank = u32(@spots.size)
      @spots.push(spot)
      @queue.push(rank)
    }

    if not @has_sets { continue }
    if rank == @cargoes.size { @cargoes.push(Cargo {}) }
    edit cargo = @cargoes[rank]
    if is_new {
      cargo.classes.clear()
    } else if cargo.classes.has_all(classes) {
      continue
    } else if not cargo.is_queued {
      @queue.push(rank)
    }

    cargo.classes.add_all(classes)
    cargo.is_queued = true
  }
}

// Returns the next spot to visit, and leaves its classes in `carried`.
fn Frontier.next(edit self, edit carried: BitSet) -> Spot? {
  rank = try @queue.get(@done)
  @done += 1
  if @has_sets {
    @cargoes[rank].is_queued = false
    carried.clear()
    carried.add_all(@cargoes[rank].classes)
  }

  @spots[rank]
}
