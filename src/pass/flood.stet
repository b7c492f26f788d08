// Follows the debts of many pairs at once through a flow graph, in either direction.
//
// Until an atomic stands in, what happens to a debt depends only on the pair's first access, and
// after that only on its second. So it's enough to carry sets of classes, in separate *lanes*.
import bitset { BitSet }
import ../input/reordering { Fence }
import ./demands { Demands }
import ./flow { Flow }

// A lane has the firsts of pairs that need this fence, or the seconds of those that still need it
// from a stand-in.
pub data Lane { fence: Fence, side: Side }
pub type Side = firsts | seconds

pub const lane_count = 4

pub fn Lane.index(self) -> Size { 2 * Int(@side) + Int(@fence) }

pub data Spot { node: u32, lane: Lane }

fn Spot.index(self) -> Size { lane_count * Int(@node) + @lane.index() }

// Whether classes that arrive at this spot's access are still owed a fence before it.
pub fn Spot.is_unfenced(self, demands: Demands, classes: BitSet) -> Bool {
  class = demands.class_of[@node] else return false
  match @lane.side {
    :firsts => demands.critical.needing(@lane.fence)[class].has_any(classes)
    :seconds => classes.has(class)
  }
}

// Its buffers are kept, so that a short search costs little.
pub type Flood {
  flow: read Flow,
  demands: read Demands,
  frontier: Frontier,
  carried: BitSet = BitSet.new(),  // the classes at the spot that's being visited
  last_goal: Spot? = none,         // where it stopped, if it hasn't gone on from there
}

pub fn Flood.new(flow: Flow, demands: Demands) -> Flood {
  spot_count = lane_count * flow.ops.size
  has_sets = not demands.stand_ins.is_empty()
  frontier = Frontier {
    has_sets,
    is_reached: List.filled(spot_count, false),
    ranks: if has_sets { List.filled(spot_count, u32(0)) } else { [] },
  }

  Flood { flow, demands, frontier }
}

pub fn Flood.clear(edit self) {
  @frontier.clear()
  @carried.clear()
  @last_goal = none
}

pub fn Flood.start_at(edit self, nodes: [u32], lane: Lane, classes: BitSet) {
  if classes.is_empty() { return }
  if not @frontier.has_sets { @carried.add_all(classes) }
  @frontier.add(nodes, lane, classes)
}

// Returns the nearest goal that the classes get to, and on each further call the next nearest. A
// node's site comes before its access, so it's only a goal if it's open.
pub fn Flood.forward(
  edit self,
  is_open: fn(Spot, BitSet) -> Bool,
  is_goal: fn(Spot, BitSet) -> Bool,
) -> u32? {
  if @last_goal.take() is some(spot) { @spread_ahead(spot) }
  while @frontier.next() is some(spot) {
    if not is_open(spot, @classes_at(spot)) { continue }
    if is_goal(spot, @classes_at(spot)) {
      @last_goal = spot
      return spot.node
    }

    @spread_ahead(spot)
  }

  none
}

inline fn Flood.spread_ahead(edit self, spot: Spot) {
  @pick_up(spot)
  ahead = @flow.forward.successors(spot.node)
  if @frontier.has_sets and @demands.stand_in_at(spot.node) is some(stand_in) {
    if spot.lane.side == :firsts and @carried.has_any(stand_in.firsts) {
      for fence in Fence.all {
        seconds = stand_in.seconds_for(@carried, @demands.critical.needing(spot.lane.fence), fence)
        @frontier.add(ahead, Lane { fence, side: :seconds }, seconds)
      }
    }

    @carried.remove_all(if spot.lane.side == :firsts { stand_in.firsts } else { stand_in.settled })
  }

  @frontier.add(ahead, spot.lane, @carried)
}

// The same in reverse. A spot's classes are those that would get to the start if they left its
// node.
pub fn Flood.backward(
  edit self,
  is_open: fn(u32, Fence) -> Bool,
  is_goal: fn(Spot, BitSet) -> Bool,
) -> u32? {
  if @last_goal.take() is some(spot) { @spread_behind(spot, is_open) }
  while @frontier.next() is some(spot) {
    if is_goal(spot, @classes_at(spot)) {
      @last_goal = spot
      return spot.node
    }

    @spread_behind(spot, is_open)
  }

  none
}

inline fn Flood.spread_behind(edit self, spot: Spot, is_open: fn(u32, Fence) -> Bool) {
  @pick_up(spot)
  behind = @flow.backward.successors(spot.node)
  if @frontier.has_sets and @demands.stand_in_at(spot.node) is some(stand_in) {
    for fence in Fence.all {
      if spot.lane.side == :firsts or not is_open(spot.node, fence) { continue }
      firsts = stand_in.firsts_for(@carried, @demands.critical.needing(fence), spot.lane.fence)
      @frontier.add(behind, Lane { fence, side: :firsts }, firsts)
    }

    @carried.remove_all(if spot.lane.side == :firsts { stand_in.firsts } else { stand_in.settled })
  }

  if is_open(spot.node, spot.lane.fence) { @frontier.add(behind, spot.lane, @carried) }
}

pub fn Flood.each_reached(self, visit: fn(Spot, BitSet)) {
  for spot in @frontier.queue { visit(spot, @classes_at(spot)) }
}

fn Flood.classes_at(self, spot: Spot) -> read BitSet {
  if @frontier.has_sets {
    @frontier.cargoes[@frontier.ranks[spot.index()]].classes
  } else {
    @carried
  }
}

fn Flood.pick_up(edit self, spot: Spot) {
  if not @frontier.has_sets { return }
  cargo = @frontier.cargoes[@frontier.ranks[spot.index()]]
  @carried.clear()
  @carried.add_all(cargo.classes)
}

// The spots that have been reached. Without atomics, the same classes reach them all, and so no
// sets are kept. With them, a spot is queued again whenever its set has grown since its visit.
type Frontier {
  has_sets: Bool,
  queue: List<Spot> = [],
  done: Size = 0,
  is_reached: List<Bool>,  // by spot
  ranks: List<u32>,        // by spot, its place in `cargoes`
  cargoes: List<Cargo> = [],
  cargo_count: Size = 0,  // The rest are spare.
}

// `turn` is the spot's latest place in the queue.
type Cargo { classes: BitSet = BitSet.new(), turn: Size = 0 }

fn Frontier.clear(edit self) {
  for spot in @queue { @is_reached[spot.index()] = false }
  @queue.clear()
  @done = 0
  @cargo_count = 0
}

fn Frontier.next(edit self) -> Spot? {
  spot = try @queue.get(@done)
  @done += 1
  spot
}

inline fn Frontier.add(edit self, nodes: [u32], lane: Lane, classes: BitSet) {
  for node in nodes {
    spot = Spot { node, lane }
    if @has_sets {
      @add_cargo(spot, classes)
    } else if not replace(edit @is_reached[spot.index()], true) {
      @queue.push(spot)
    }
  }
}

fn Frontier.add_cargo(edit self, spot: Spot, classes: BitSet) {
  if not @is_reached[spot.index()] {
    if classes.is_empty() { return }
    if @cargo_count == @cargoes.size { @cargoes.push(Cargo {}) }
    edit cargo = @cargoes[@cargo_count]
    cargo.classes.clear()
    cargo.classes.add_all(classes)
    cargo.turn = @queue.size
    @is_reached[spot.index()] = true
    @ranks[spot.index()] = u32(@cargo_count)
    @cargo_count += 1
    @queue.push(spot)
    return
  }

  edit cargo = @cargoes[@ranks[spot.index()]]
  if cargo.classes.has_all(classes) { return }
  cargo.classes.add_all(classes)
  if cargo.turn < @done {
    cargo.turn = @queue.size
    @queue.push(spot)
  }
}
