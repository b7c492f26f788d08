// A thread's control flow graph, with a node for each place where a fence can go.
import bitset { BitSet }
import graph { Graph }
import parallel
import ../input/bytecode { Instruction, Op, Site, Thread }

// Passing through a node means passing its site, and then doing its op. Node i is instruction i,
// and the next node is the thread's end. The rest are the ways into a join, which do nothing. So no
// node with two successors leads straight to one with two predecessors.
pub data Flow {
  sites: List<Site>,
  ops: List<Op>,  // Code that can't be reached does nothing here, and has no edges.
  forward: Graph,
  backward: Graph,
  order: List<u32>,        // The nodes that can be reached, in reverse postorder.
  components: List<u32>,   // Two nodes have the same number if each leads to the other.
  loop_ranks: List<Size>,  // For a jump or a taken branch's site, its `loop_rank`. Otherwise 0.
}

pub fn Flow.new(code: [Instruction]) -> Flow {
  var ops = code.map(instruction => instruction.op)
  ops.push(:halt)
  var sites = List.filled_by(ops.size, at => Site.before(at))

  plain = instruction_graph(ops)

  // allow(slow-guard): there's only one start to check.
  is_live = plain.reached([0])
  var ways_in = List.filled(ops.size, 0)
  ways_in[0] = 1
  for at in 0..ops.size {
    if not is_live[at] {
      ops[at] = :compute
      continue
    }

    for next in plain.successors(at) { ways_in[next] += 1 }
  }

  var forward = Graph.new(), joins = List<Int>()
  for at in 0..plain.node_count {
    if is_live[at] {
      for way, next in plain.successors(at) {
        // A jump's own site is already on just this way in.
        if ways_in[next] == 1 or ops[at] is :jump(_) {
          forward.add(next)
          continue
        }

        forward.add(sites.size)
        sites.push(if way == 0 { :after(at) } else { :taken(at) })
        joins.push(next)
      }
    }

    forward.end_node()
  }

  for join in joins {
    ops.push(:compute)
    forward.add(join)
    forward.end_node()
  }

  backward = forward.reversed()
  order = forward.postorder([0]).reversed()
  components = forward.strongly_connected_components().labels
  loop_ranks: List<Size> = List.filled_by(sites.size, node => {
    is_jump = ops[node] is :jump(_) or sites[node] is :taken(_)
    if is_jump { code[sites[node].position()].loop_rank } else { 0 }
  })

  Flow { sites, ops, forward, backward, order, components, loop_ranks }
}

pub fn flows_of(threads: [Thread]) -> List<Flow> {
  parallel.map(threads, thread => Flow(thread.code))
}

pub fn Flow.is_in_one_loop(self, a: Size, b: Size) -> Bool {
  a != b and @components[a] == @components[b]
}

// A branch's first edge is to the instruction below it.
fn instruction_graph(ops: [Op]) -> Graph {
  Graph.filled_by(ops.size, (edit edges, at) => match ops[at] {
    :halt => {}
    :jump(target) => edges.add(target)
    :branch(target) => edges.add_all([at + 1, target])
    :access(_) | :fence(_) | :compute => edges.add(at + 1)
  })
}

// For each node of a graph, the marks on it and on all the nodes that it leads to.
pub type Gathered { components: List<u32>, marks: List<BitSet> }

pub fn Gathered.new(edges: Graph, marks: [u32?]) -> Gathered {
  components = edges.strongly_connected_components()
  var sets = List<BitSet>()
  for component in 0..components.count {
    var set = BitSet.new()
    for node in components.members(component) {
      if marks[node] is some(mark) { set.add(mark) }
      for next in edges.successors(node) {
        other = components.labels[next]
        if other != component { set.add_all(sets[other]) }
      }
    }

    sets.push(set)
  }

  Gathered { components: components.labels, marks: sets }
}

pub fn Gathered.at(self, node: Size) -> read BitSet { @marks[@components[node]] }
