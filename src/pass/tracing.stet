// Finds the critical pairs that would be left unordered if one fence were taken away.
import bitset { BitSet }
import ../input/bytecode { Pair }
import ../input/reordering { Fence }
import ./flood { Flood, Lane, Side }
import ./flow { Flow }
import ./placement { Plan }
import ./pools { Pool, Team }

// A plan, less the fence of this strength at `site`. A gap *exposes* a pair if a path between the
// two needs that fence there, and nothing else orders it.
pub data Gap { plan: read Plan, site: u32, fence: Fence, scope: Scope = :whole_thread }

// Which paths through a gap count: all of them, or just those that stay in its innermost loop.
pub type Scope = whole_thread | own_loop

// How many loops are around it.
pub fn Gap.depth(self) -> Size { @plan.heats[@site].depth }

// Whether a path that needs this fence gets past a node's site.
fn Gap.is_open(self, flow: Flow, node: u32, fence: Fence) -> Bool {
  // Every way into or out of a loop has a site that's in fewer loops.
  if @scope == :own_loop and @plan.heats[node].depth < @depth() { return false }
  (node == @site and fence == @fence) or not @plan.has_fence(flow, node, fence)
}

// Follows the critical pairs of one team.
pub type Tracer {
  pub readonly flow: read Flow,
  pub readonly team: read Team,
  flood: Flood,
  every_class: BitSet,
}

pub fn tracers_for(flow: Flow, pool: Pool) -> List<Tracer> {
  pool.teams.map(team => {
    every_class = BitSet.new().complement(team.demands.critical.light.size)
    Tracer { flow, team, flood: Flood(flow, team.demands), every_class }
  })
}

// The nearest pair that the gap exposes, in the first team that has one.
pub fn nearest_exposed(edit tracers: [Tracer], gap: Gap) -> Pair? {
  for edit tracer in tracers {
    if tracer.nearest_exposed(gap) is some(pair) { return pair }
  }

  none
}

pub fn Tracer.nearest_exposed(edit self, gap: Gap) -> Pair? {
  if @flow.ops[gap.site].orders(gap.fence) { return none }
  @pair_without_stand_in(gap) else @pair_with_stand_in(gap)
}

// Whether the gap exposes this pair, which has to be one of the team's critical ones.
pub fn Tracer.is_exposed(edit self, gap: Gap, pair: Pair) -> Bool {
  if @flow.ops[gap.site].orders(gap.fence) { return false }
  @crosses(gap, pair, :firsts) or (@has_stand_ins() and @crosses(gap, pair, :seconds))
}

// Whether the pair's debt gets from its first access to its second, on this side at the gap.
fn Tracer.crosses(edit self, gap: Gap, pair: Pair, side: Side) -> Bool {
  own_class = BitSet.of([@class_at(if side == :firsts { pair.first } else { pair.second })])
  @start_backward(gap, side, own_class)
  loop {
    first = @next_first(gap) else return false
    if first == pair.first { break }
  }

  @start_forward(gap, side, own_class)
  loop {
    second = @next_second(gap) else return false
    if second == pair.second { return true }
  }
}

// The nearest second, and then the nearest first, for which no atomic has stood in by the gap.
fn Tracer.pair_without_stand_in(edit self, gap: Gap) -> Pair? {
  var firsts = Nearest {}
  @start_backward(gap, :firsts, @every_class)
  while @next_first(gap, skipped: firsts.classes) is some(node) {
    firsts.note(node, @class_at(node))
  }

  @start_forward(gap, :firsts, firsts.classes)
  nearest = try @next_second(gap)
  partners = @team.demands.critical.needing(gap.fence)[@class_at(nearest)]
  for (first, class) in firsts.nodes {
    if not partners.has(class) { continue }
    @start_forward(gap, :firsts, BitSet.of([class]))
    if @next_second(gap) is some(second) { return Pair { first, second } }
  }

  panic("one of the firsts got there")
}

// The same, for a pair that has a stand-in by then.
fn Tracer.pair_with_stand_in(edit self, gap: Gap) -> Pair? {
  if not @has_stand_ins() { return none }

  var seconds = Nearest {}
  @start_forward(gap, :seconds, @every_class)
  while @next_second(gap, skipped: seconds.classes) is some(node) {
    seconds.note(node, @class_at(node))
  }

  @start_backward(gap, :seconds, seconds.classes)
  if @next_first(gap) is none { return none }
  for (second, class) in seconds.nodes {
    @start_backward(gap, :seconds, BitSet.of([class]))
    if @next_first(gap) is some(first) { return Pair { first, second } }
  }

  panic("it was one of the seconds' first")
}

// Begins to go back from the gap, to the accesses whose debts would be in `classes` there.
fn Tracer.start_backward(edit self, gap: Gap, side: Side, classes: BitSet) {
  @flood.clear()
  @flood.start_at(@flow.backward.successors(gap.site), Lane { fence: gap.fence, side }, classes)
}

// Returns those accesses in turn, nearest first, apart from any in a skipped class.
fn Tracer.next_first(edit self, gap: Gap, skipped: BitSet = BitSet.new()) -> u32? {
  @flood.backward(
    (node, fence) => gap.is_open(@flow, node, fence),
    (spot, carried) => spot.lane.side == :firsts
      and @team.demands.class_of[spot.node] is some(class)
      and not skipped.has(class)
      and carried.has(class),
  )
}

// Begins to go on from the gap, to the accesses that are owed a fence for `classes`.
fn Tracer.start_forward(edit self, gap: Gap, side: Side, classes: BitSet) {
  @flood.clear()
  @flood.start_at([gap.site], Lane { fence: gap.fence, side }, classes)
}

// Returns those accesses in turn, nearest first, apart from any in a skipped class.
fn Tracer.next_second(edit self, gap: Gap, skipped: BitSet = BitSet.new()) -> u32? {
  @flood.forward(
    (spot, _) => gap.is_open(@flow, spot.node, spot.lane.fence),
    (spot, carried) => @team.demands.class_of[spot.node] is some(class)
      and not skipped.has(class)
      and spot.is_unfenced(@team.demands, carried),
  )
}

fn Tracer.has_stand_ins(self) -> Bool { not @team.demands.stand_ins.is_empty() }

fn Tracer.class_at(self, node: Size) -> u32 {
  @team.demands.class_of[node] else panic("it's an access")
}

// The first node of each class that a search came to, with that class.
type Nearest { classes: BitSet = BitSet.new(), nodes: List<(u32, u32)> = [] }

fn Nearest.note(edit self, node: u32, class: u32) {
  @classes.add(class)
  @nodes.push((node, class))
}
