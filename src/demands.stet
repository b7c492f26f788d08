// What the fences in one piece of code have to do, for all the copies that run it.
import bitset { BitSet }
import parallel
import ./bytecode { Op }
import ./cycles { Critical }
import ./flow { Flow }
import ./reordering { Fence }

// One of the threads that run the code, with its own classes and critical pairs.
pub data Runner { thread: Size, flow: read Flow, class_of: [u32?], critical: read Critical }

// Whether the accesses at these two nodes are a critical pair.
pub fn Runner.has_pair(self, first: Size, second: Size) -> Bool {
  @class_of[first] is some(earlier)
    and @class_of[second] is some(later)
    and Fence.all.any(fence => @critical.needing(fence)[later].has(earlier))
}

// Two nodes have the same class here if their accesses are the same in every copy. A pair is
// critical if it is in any.
pub data Demands { class_of: List<u32?>, critical: Critical }

pub fn Demands.new(runners: [Runner]) -> Demands {
  if runners is [only] {
    return Demands { class_of: only.class_of, critical: only.critical }
  }

  // Copies differ only in `self`, so any two of them tell it from every other index.
  var numbers = Map<(Op, Op), u32>(), examples = List<Size>()
  var class_of = List<u32?>.filled(runners[0].class_of.size, none)
  for node, edit class in class_of {
    if runners[0].flow.ops[node] is not :access(_) { continue }
    if runners.all(runner => runner.class_of[node] is none) { continue }
    key = (runners[0].flow.ops[node], runners[1].flow.ops[node])
    class = numbers.get_or_insert(key, u32(examples.size))
    if numbers.size > examples.size { examples.push(node) }
  }

  critical = Critical {
    light: merged_rows(runners, examples, :light),
    full: merged_rows(runners, examples, :full),
  }

  Demands { class_of, critical }
}

// `examples` has a node of each merged class.
fn merged_rows(runners: [Runner], examples: [Size], fence: Fence) -> List<BitSet> {
  var merged = List.filled(examples.size, BitSet.new())
  for rows in parallel.map(runners, runner => renumbered_rows(runner, examples, fence)) {
    for second, firsts in rows { merged[second].add_all(firsts) }
  }

  merged
}

fn renumbered_rows(runner: Runner, examples: [Size], fence: Fence) -> List<BitSet> {
  rows = runner.critical.needing(fence)
  if (every class, node in examples { runner.class_of[node] == u32(class) }) { return rows }

  // In one copy, `sent[self]` and `sent[2]` are one class.
  var merged_classes = List.filled(rows.size, List<Size>())
  for class, node in examples {
    if runner.class_of[node] is some(own) { merged_classes[own].push(class) }
  }

  examples.map(node => {
    var firsts = BitSet.new()
    second = runner.class_of[node] else return firsts
    for own in rows[second].iter() {
      for class in merged_classes[own] { firsts.add(class) }
    }

    firsts
  })
}
