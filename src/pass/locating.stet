// Finds a cycle for each pair that got a fence. The search gives a cycle as classes of access, so
// this also picks the instructions that the report shows for them.
import bitset { BitSet }
import graph { Graph }
import parallel
import ../input/bytecode { Pair, Stretch, Thread }
import ./cycles { Finder, Judgment }
import ./flow { Flow }
import ./numbering
import ./search { Search }
import ./sharing { Leg, Occurrences }

pub type Locator {
  threads: [Thread],
  flows: [Flow],
  finder: read Finder,
  occurrences: List<Occurrences>,
}

pub fn Locator.new(
  threads: [Thread],
  flows: [Flow],
  finder: Finder,
  judgments: [Judgment],
) -> Locator {
  occurrences =
    parallel.filled_by(flows.size, home => Occurrences(flows[home], judgments[home].classes))
  Locator { threads, flows, finder, occurrences }
}

// For each of these critical pairs of one thread, the way back from its second access to its first.
// Judging keeps no cycles, since there's one for every critical pair, so this searches again.
pub fn Locator.ways_back(self, home: Size, pairs: [Pair]) -> List<List<Stretch>> {
  classes = @occurrences[home]
  var by_second = Map<Size, List<Size>>()
  for at, pair in pairs {
    by_second.get_or_insert(classes.class_at(pair.second), []).push(at)
  }

  var ways = List.filled(pairs.size, List<Stretch>())
  var search = Search(@finder.sharing, home), walk = Walk {}
  for second, its_pairs in by_second {
    firsts = its_pairs.map(at => classes.class_at(pairs[at].first))
    legs = @finder.ways_back(edit search, BitSet.of(firsts), second)
    for index, at in its_pairs {
      found = legs[firsts[index]].map(leg => @locate(leg, edit walk))
      pair = Stretch { thread: home, first: pairs[at].first, second: pairs[at].second }
      ways[at] = numbering.with_lowest_copies(@threads, pair, found)
    }
  }

  ways
}

// Picks instructions for a leg's two classes, such that the second can run after the first.
fn Locator.locate(self, leg: Leg, edit walk: Walk) -> Stretch {
  flow = @flows[leg.thread]
  classes = @occurrences[leg.thread]
  entries = classes.nodes[leg.entry]
  if not @finder.sharing.can_change_cell(leg) {
    return Stretch { thread: leg.thread, first: entries[0], second: none }
  }

  // Most code is in one main loop, where any two instructions will do, and no search is needed.
  last = classes.nodes[leg.exit].last() else panic("a class has a node")
  if entries.last_where(node => flow.is_in_one_loop(node, last)) is some(first) {
    above = entries.last_where(node => node < last and flow.is_in_one_loop(node, last))
    return Stretch { thread: leg.thread, first: above else first, second: last }
  }

  starts = entries.flat_map(node => flow.forward.successors(node))
  second = walk.find(flow.forward, starts, node => classes.of_node[node] == leg.exit)
    else panic("a leg is in program order")
  behind = flow.backward.successors(second)
  first = walk.find(flow.backward, behind, node => classes.of_node[node] == leg.entry)
    else panic("the second was reached from one")
  Stretch { thread: leg.thread, first, second }
}

// A breadth-first search whose buffers are kept, so that a short search costs little.
type Walk { nodes: List<u32> = [], seen: BitSet = BitSet.new() }

// Returns the nearest node that's a goal.
fn Walk.find(edit self, edges: Graph, starts: [u32], is_goal: fn(u32) -> Bool) -> u32? {
  for node in @nodes { @seen.remove(node) }
  @nodes.clear()
  for node in starts { @visit(node) }

  var done = 0
  while done < @nodes.size {
    node = @nodes[done]
    done += 1
    if is_goal(node) { return node }
    for next in edges.successors(node) { @visit(next) }
  }

  none
}

fn Walk.visit(edit self, node: u32) {
  if @seen.add(node) { @nodes.push(node) }
}
