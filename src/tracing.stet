// Finds the critical pair that a fence is there for.
import bitset { BitSet }
import graph { Graph }
import ./cycles { Critical }
import ./flow { Flow }
import ./placement { Plan }
import ./reordering { Fence }

// Two accesses of a thread, by their positions.
pub data Pair { first: Size, second: Size }

// A breadth-first search whose buffers are kept, so that a short search costs little.
pub type Walk { nodes: List<u32> = [], seen: BitSet = BitSet.new() }

pub fn Walk.new() -> Walk { Walk {} }

// Returns the nearest node that's a goal, going on past only the nodes that are open.
pub fn Walk.find(
  edit self,
  edges: Graph,
  starts: [u32],
  is_open: fn(u32) -> Bool,
  is_goal: fn(u32) -> Bool,
) -> u32? {
  for node in @nodes { @seen.remove(node) }
  @nodes.clear()
  for node in starts { @visit(node) }

  var done = 0
  while done < @nodes.size {
    node = @nodes[done]
    done += 1
    if is_goal(node) { return node }
    if is_open(node) {
      for next in edges.successors(node) { @visit(next) }
    }
  }

  none
}

fn Walk.visit(edit self, node: u32) {
  if @seen.add(node) { @nodes.push(node) }
}

pub type Tracer { flow: read Flow, class_of: [u32?], critical: read Critical, walk: Walk }

pub fn Tracer.new(flow: Flow, class_of: [u32?], critical: Critical) -> Tracer {
  Tracer { flow, class_of, critical, walk: Walk() }
}

// Returns a pair that needs this fence, and has a path through `site` with no such fence elsewhere.
pub fn Tracer.pair_through(edit self, plan: Plan, site: u32, fence: Fence) -> Pair? {
  flow = @flow
  class_of = @class_of
  must_follow = @critical.needing(fence)
  if flow.ops[site].orders(fence) { return none }

  var held = BitSet.new()
  behind = flow.backward.successors(site)
  _ = @walk.find(
    flow.backward,
    behind,
    node => not plan.has_fence(flow, node, fence),
    node => {
      if class_of[node] is some(class) { held.add(class) }
      false
    },
  )

  // A node's fence comes before its access, so going forward, it guards that access too.
  second = try @walk.find(
    flow.forward,
    [site],
    node => node == site or not plan.has_fence(flow, node, fence),
    node => (node == site or not plan.has_fence(flow, node, fence))
      and class_of[node] is some(class)
      and must_follow[class].has_any(held),
  )

  partners = must_follow[class_of[second] else panic("it's an access")]
  first = @walk.find(
    flow.backward,
    behind,
    node => not plan.has_fence(flow, node, fence),
    node => class_of[node] is some(class) and partners.has(class),
  )

  Pair { first: first else panic("a partner was held"), second }
}
