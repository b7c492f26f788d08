// What the fences in one piece of code have to do, for all the copies that run it.
import bitset { BitSet }
import parallel
import ../input/bytecode { Access, Op, Pair }
import ../input/reordering { Fence, Table }
import ./cycles { Critical, Judgment }
import ./flow { Flow }
import ./sharing

// One of the copies that run the code, with its own classes and critical pairs.
pub data Runner { number: Size, flow: read Flow, class_of: List<u32?>, critical: read Critical }

pub fn Runner.new(number: Size, flow: Flow, judgment: Judgment) -> Runner {
  class_of = flow.ops.map(op => sharing.class_of(judgment.classes, op))
  Runner { number, flow, class_of, critical: judgment.critical }
}

// Whether the pair is critical in this copy.
pub fn Runner.has_pair(self, pair: Pair) -> Bool {
  @class_of[pair.first] is some(earlier)
    and @class_of[pair.second] is some(later)
    and Fence.all.any(fence => @critical.needing(fence)[later].has(earlier))
}

// Two nodes have the same class here if their accesses are the same in every copy. Classes are
// numbered as they first appear. A pair is critical if it is in any copy.
pub data Demands {
  class_of: List<u32?>,
  critical: Critical,
  stand_in_of: List<u32?>,  // by node
  stand_ins: List<StandIn>,
}

// The runners have to be one team.
pub fn Demands.new(runners: [Runner], reorderings: Table) -> Demands {
  (class_of, critical) = merged_classes(runners)
  var accesses = List<Access>(), atomics = List<Access>()
  var numbers = Map<(Op, Op), u32>(), stand_in_of = List<u32?>.filled(class_of.size, none)
  for node, op in runners[0].flow.ops {
    :access(access) = op else continue
    if class_of[node] == u32(accesses.size) { accesses.push(access) }
    if access.kind != :update { continue }
    stand_in_of[node] = numbers.get_or_insert(as_written(runners, node), u32(atomics.size))
    if numbers.size > atomics.size { atomics.push(access) }
  }

  stand_ins = atomics.map(access => StandIn(access, accesses, reorderings))
  Demands { class_of, critical, stand_in_of, stand_ins }
}

pub fn Demands.stand_in_at(self, node: Size) -> read StandIn? { @stand_ins[try @stand_in_of[node]] }

// Copies differ only in `self`, so any two of them tell it from every other index.
fn as_written(runners: [Runner], node: Size) -> (Op, Op) {
  (runners[0].flow.ops[node], runners[runners.size - 1].flow.ops[node])
}

fn merged_classes(runners: [Runner]) -> (List<u32?>, Critical) {
  if runners is [only] { return (only.class_of, only.critical) }

  var numbers = Map<(Op, Op), u32>(), examples = List<Size>()
  var class_of = List<u32?>.filled(runners[0].class_of.size, none)
  for node, edit class in class_of {
    if runners[0].flow.ops[node] is not :access(_) { continue }
    if runners.all(runner => runner.class_of[node] is none) { continue }
    class = numbers.get_or_insert(as_written(runners, node), u32(examples.size))
    if numbers.size > examples.size { examples.push(node) }
  }

  critical = Critical {
    light: merged_rows(runners, examples, :light),
    full: merged_rows(runners, examples, :full),
  }

  (class_of, critical)
}

// `examples` has a node of each merged class.
fn merged_rows(runners: [Runner], examples: [Size], fence: Fence) -> List<BitSet> {
  var merged = List.filled(examples.size, BitSet.new())
  for rows in parallel.map(runners, runner => renumbered_rows(runner, examples, fence)) {
    for second, firsts in rows { merged[second].add_all(firsts) }
  }

  merged
}

fn renumbered_rows(runner: Runner, examples: [Size], fence: Fence) -> List<BitSet> {
  rows = runner.critical.needing(fence)
  if (every class, node in examples { runner.class_of[node] == u32(class) }) { return rows }

  // In one copy, `sent[self]` and `sent[2]` are one class.
  var twins = List.filled(rows.size, List<Size>())
  for class, node in examples {
    if runner.class_of[node] is some(own) { twins[own].push(class) }
  }

  examples.map(node => {
    var firsts = BitSet.new()
    second = runner.class_of[node] else return firsts
    for own in rows[second].iter() {
      for class in twins[own] { firsts.add(class) }
    }

    firsts
  })
}

// What one atomic does for the pairs whose paths go through it. Each field is a set of classes.
pub data StandIn {
  firsts: BitSet = BitSet.new(),   // those that it stands in for
  light: BitSet = BitSet.new(),    // those that need a light fence after it
  full: BitSet = BitSet.new(),     // those that need a full one
  settled: BitSet = BitSet.new(),  // those that need none, if it can stand in for any other atomic
}

// If the table keeps no order, an atomic only takes over from one on its own cell, which changes
// nothing. If it keeps any, then it keeps every two atomics in order.
fn StandIn.new(own: Access, accesses: [Access], reorderings: Table) -> StandIn {
  var stand_in = StandIn {}
  takes_over = reorderings.fence_for(:update, :update) is none
  for class, access in accesses {
    if own.can_stand_in_for(access, reorderings) { stand_in.firsts.add(class) }
    match own.fence_before(access, reorderings) {
      some(:light) => stand_in.light.add(class)
      some(:full) => stand_in.full.add(class)
      none => if takes_over { stand_in.settled.add(class) }
    }
  }

  stand_in
}

fn StandIn.needing(self, fence: Fence) -> read BitSet {
  if fence == :light { @light } else { @full }
}

// The seconds that need `fence` after it, once it has stood in for all of `arriving` that it can.
// `rows` has each second's critical firsts.
pub fn StandIn.seconds_for(self, arriving: BitSet, rows: [BitSet], fence: Fence) -> BitSet {
  var replaced = copy arriving, seconds = BitSet.new()
  replaced.retain_all(@firsts)
  for second in @needing(fence).iter() {
    if rows[second].has_any(replaced) { seconds.add(second) }
  }

  seconds
}

// The reverse: the firsts that would leave one of `seconds` needing `fence` after it.
pub fn StandIn.firsts_for(self, seconds: BitSet, rows: [BitSet], fence: Fence) -> BitSet {
  var firsts = BitSet.new()
  for second in seconds.iter() {
    if @needing(fence).has(second) { firsts.add_all(rows[second]) }
  }

  firsts.retain_all(@firsts)
  firsts
}
