// Finds the critical pair that a fence is there for.
import bitset { BitSet }
import ./bytecode { Pair }
import ./flood { Flood, Lane, Side }
import ./flow { Flow }
import ./placement { Plan }
import ./pools { Pool, Team }
import ./reordering { Fence }

// Follows the critical pairs of one team.
pub type Tracer {
  flow: read Flow,
  pub readonly team: read Team,
  flood: Flood,
  every_class: BitSet,
  wanted: Pair? = none,  // If it's set, a search looks for just this pair, and stops there.
}

pub fn tracers_for(flow: Flow, pool: Pool) -> List<Tracer> {
  pool.teams.map(team => {
    every_class = BitSet.new().complement(team.demands.critical.light.size)
    Tracer { flow, team, flood: Flood(flow, team.demands), every_class }
  })
}

// Which paths through a site count: all of them, or just those that stay in its innermost loop.
pub type Scope = whole_thread | own_loop

pub fn first_pair_through(
  edit tracers: [Tracer],
  plan: Plan,
  site: u32,
  fence: Fence,
  scope: Scope = :whole_thread,
) -> Pair? {
  for edit tracer in tracers {
    if tracer.pair_through(plan, site, fence, scope) is some(pair) { return pair }
  }

  none
}

// Returns a pair with a path that needs this fence at `site`, and that nothing else orders.
pub fn Tracer.pair_through(
  edit self,
  plan: Plan,
  site: u32,
  fence: Fence,
  scope: Scope = :whole_thread,
  wanted: Pair? = none,
) -> Pair? {
  if @flow.ops[site].orders(fence) { return none }
  @wanted = wanted
  least_depth = if scope == :own_loop { plan.heats[site].depth } else { 0 }
  gap = Gap { flow: @flow, plan, site, fence, least_depth }
  @pair_without_stand_in(gap) else @pair_with_stand_in(gap)
}

// Whether a pair that needs this fence would be left unordered if it moved out of its loop, if it's
// in one. After a stand-in, the path within the loop may need only a light one.
pub fn Tracer.ties_to_loop(edit self, plan: Plan, site: u32, fence: Fence, pair: Pair) -> Bool {
  depth = plan.heats[site].depth
  if depth == 0 { return true }

  // No path that leaves an outermost loop comes back, so that needs no search.
  components = @flow.components
  if [pair.first, pair.second].any(end => components[end] != components[site]) { return false }
  depth == 1
    or @pair_through(plan, site, fence, :own_loop, pair) == pair
    or (fence == :full and @pair_through(plan, site, :light, :own_loop, pair) == pair)
}

// A plan, less one fence. No path gets past a site in fewer loops than `least_depth`, and there's
// such a site on every way into or out of a loop of that depth.
type Gap { flow: read Flow, plan: read Plan, site: u32, fence: Fence, least_depth: Size }

fn Gap.is_open(self, node: u32, fence: Fence) -> Bool {
  if @least_depth > 0 and @plan.heats[node].depth < @least_depth { return false }
  (node == @site and fence == @fence) or not @plan.has_fence(@flow, node, fence)
}

// The nearest second, and then the nearest first, for which no atomic has stood in by the gap.
fn Tracer.pair_without_stand_in(edit self, gap: Gap) -> Pair? {
  var firsts = Nearest {}
  _ = @find_first(gap, :firsts, @every_class, (node, class) => firsts.note(node, class))
  nearest = try @find_second(gap, :firsts, firsts.classes, (_, _) => true)
  partners = @team.demands.critical.needing(gap.fence)[
    @team.demands.class_of[nearest] else panic("it's an access")
  ]
  for (first, class) in firsts.nodes {
    if partners.has(class)
        and @find_second(gap, :firsts, BitSet.of([class]), (_, _) => true) is some(second) {
      return Pair { first, second }
    }
  }

  panic("one of the firsts got there")
}

// The same, for a pair that has a stand-in by then.
fn Tracer.pair_with_stand_in(edit self, gap: Gap) -> Pair? {
  if @team.demands.stand_ins.is_empty() { return none }

  var seconds = Nearest {}
  _ = @find_second(gap, :seconds, @every_class, (node, class) => seconds.note(node, class))
  if @find_first(gap, :seconds, seconds.classes, (_, _) => true) is none { return none }
  for (second, class) in seconds.nodes {
    if @find_first(gap, :seconds, BitSet.of([class]), (_, _) => true) is some(first) {
      return Pair { first, second }
    }
  }

  panic("it was one of the seconds' first")
}

// Goes back from the gap, to an access whose debt would be in `classes` there.
fn Tracer.find_first(
  edit self,
  gap: Gap,
  side: Side,
  classes: BitSet,
  stops: fn(u32, u32) -> Bool,
) -> u32? {
  @flood.clear()
  @flood.start_at(@flow.backward.successors(gap.site), Lane { fence: gap.fence, side }, classes)
  @flood.backward(
    (node, fence) => gap.is_open(node, fence),
    (spot, carried) => spot.lane.side == :firsts
      and @team.demands.class_of[spot.node] is some(class)
      and carried.has(class)
      and (@wanted is none or @wanted?.first == spot.node)
      and (stops(spot.node, class) or @wanted is not none),
  )
}

// Goes on from the gap, to an access that's owed a fence for `classes`.
fn Tracer.find_second(
  edit self,
  gap: Gap,
  side: Side,
  classes: BitSet,
  stops: fn(u32, u32) -> Bool,
) -> u32? {
  @flood.clear()
  @flood.start_at([gap.site], Lane { fence: gap.fence, side }, classes)
  @flood.forward(
    (spot, _) => gap.is_open(spot.node, spot.lane.fence),
    (spot, carried) => @team.demands.class_of[spot.node] is some(class)
      and spot.is_unfenced(@team.demands, carried)
      and (@wanted is none or @wanted?.second == spot.node)
      and (stops(spot.node, class) or @wanted is not none),
  )
}

// The first node of each class that a search came to, with that class.
type Nearest { classes: BitSet = BitSet.new(), nodes: List<(u32, u32)> = [] }

// Returns false, so that the search goes on.
fn Nearest.note(edit self, node: u32, class: u32) -> Bool {
  if @classes.add(class) { @nodes.push((node, class)) }
  false
}
