// The check that every critical pair has a strong enough fence on every path between its accesses.
// It's proved, and it trusts nothing from the steps that placed the fences.
import bitset { BitSet }
import ../input/bytecode { Access, Instruction, Op, has_atomics }
import ../input/reordering { Fence, Table }
import ../pass/cycles { Judgment }
import ../pass/flow { Flow, Gathered }
import ../pass/sharing { class_of }
import ../spec/debts { is_exposed }
import ../spec/paths { can_run, can_step, is_open, leads_to }
import ./atomic_coverage

// `rows` has, for each class, the classes that are listed before it.
pub spec fn is_listed(classes: Map<Access, u32>, rows: [BitSet], first: Op, second: Op) -> Bool {
  first is :access(a)
    and classes.get(a) is some(earlier)
    and second is :access(b)
    and classes.get(b) is some(later)
    and later < rows.size
    and rows[later].has(earlier)
}

// Every path between a listed pair has a strong enough fence. If `needed` is none, no fence will
// do, so there's no such path at all.
pub spec fn are_apart(
  code: [Instruction],
  classes: Map<Access, u32>,
  rows: [BitSet],
  needed: Fence?,
) -> Bool {
  every first in 0..code.size {
    every second in 0..code.size {
      if can_run(code, first) and leads_to(code, first, second, needed) {
        not is_listed(classes, rows, code[first].op, code[second].op)
      }
    }
  }
}

pub spec fn is_judged(judgment: Judgment, needed: Fence, first: Op, second: Op) -> Bool {
  rows = if needed == :full { judgment.critical.full } else { judgment.critical.light }
  is_listed(judgment.classes, rows, first, second)
}

pub fn check_judged(judgment: Judgment, needed: Fence, first: Op, second: Op) -> Bool {
  claim result == is_judged(judgment, needed, first, second)

  class_of(judgment.classes, first) is some(earlier)
    and class_of(judgment.classes, second) is some(later)
    and judgment.critical.needing(needed)[later].has(earlier)
}

// No path between a judged pair ends still needing a fence.
pub spec fn is_fenced(code: [Instruction], reorderings: Table, judgment: Judgment) -> Bool {
  every first in 0..code.size {
    every second in 0..code.size {
      every needed: Fence {
        if can_run(code, first) and is_judged(judgment, needed, code[first].op, code[second].op) {
          not is_exposed(code, reorderings, first, second, needed)
        }
      }
    }
  }
}

pub fn has_every_fence(
  code: [Instruction],
  flow: Flow,
  reorderings: Table,
  judgment: Judgment,
) -> Bool {
  claim if result { is_fenced(code, reorderings, judgment) }

  if has_atomics(code) {
    return atomic_coverage.has_every_fence(code, flow, reorderings, judgment)
  }

  proof debts.only_fences_order_plain_code(code, reorderings)
  keeps_apart(code, flow, judgment.classes, judgment.critical.light, :light)
    and keeps_apart(code, flow, judgment.classes, judgment.critical.full, :full)
}

// `flow` only guides the check, which can't be made to pass by a wrong one.
pub fn keeps_apart(
  code: [Instruction],
  flow: Flow,
  classes: Map<Access, u32>,
  rows: [BitSet],
  needed: Fence?,
) -> Bool {
  claim if result { are_apart(code, classes, rows, needed) }

  evidence = gather_evidence(flow, code.size, classes, needed)
  is_shown(code, classes, rows, needed, evidence)
}

// For each instruction that can run, the classes that may have run since the last strong enough
// fence, once it's done. It's none for an instruction that can't run.
type Evidence = List<BitSet?>

// This needs no proof, since `is_shown` checks what it returns.
fn gather_evidence(
  flow: Flow,
  code_size: Size,
  classes: Map<Access, u32>,
  needed: Fence?,
) -> Evidence {
  unfenced = flow.backward.filter_edges((node, _) => not flow.ops[node].orders(needed))
  gathered = Gathered(unfenced, flow.ops.map(op => class_of(classes, op)))
  var evidence = List<BitSet?>.filled(code_size, none)
  for node in flow.order {
    if node < code_size { evidence[node] = gathered.at(node) }
  }

  evidence
}

// Whether the evidence holds at the start and across every step, and shows no listed pair.
fn is_shown(
  code: [Instruction],
  classes: Map<Access, u32>,
  rows: [BitSet],
  needed: Fence?,
  evidence: [BitSet?],
) -> Bool {
  require evidence.size == code.size
  claim if result { are_apart(code, classes, rows, needed) }

  if code.size > 0 and evidence[0] is none { return false }
  for at in 0..code.size {
    if not check_at(code, classes, rows, needed, evidence, at) { return false }
  }

  proof evidence_suffices(code, classes, rows, needed, evidence)
  true
}

fn check_at(
  code: [Instruction],
  classes: Map<Access, u32>,
  rows: [BitSet],
  needed: Fence?,
  evidence: [BitSet?],
  at: Size,
) -> Bool {
  require evidence.size == code.size, at < code.size
  claim if result { holds_at(code, classes, rows, needed, evidence, at) }

  held = evidence[at] else return true
  if class_of(classes, code[at].op) is some(class) and not held.has(class) { return false }
  (one_way, other_way) = code[at].op.ways_out(at) else return true
  (one_way >= code.size
      or can_enter(code[one_way].op, classes, rows, needed, held, evidence[one_way]))
    and (other_way == one_way
      or other_way >= code.size
      or can_enter(code[other_way].op, classes, rows, needed, held, evidence[other_way]))
}

// Whether an instruction can be entered with `held` unfenced, given its own evidence.
fn can_enter(
  op: Op,
  classes: Map<Access, u32>,
  rows: [BitSet],
  needed: Fence?,
  held: BitSet,
  next: BitSet?,
) -> Bool {
  claim if result { is_safe_step(op, classes, rows, needed, held, next) }

  held_next = next else return false
  if op.orders(needed) { return true }
  if class_of(classes, op) is some(class) and rows[class].has_any(held) { return false }
  held_next.has_all(held)
}

spec fn is_safe_step(
  op: Op,
  classes: Map<Access, u32>,
  rows: [BitSet],
  needed: Fence?,
  held: BitSet,
  next: BitSet?,
) -> Bool {
  next is some(held_next) and every earlier: Access {
    if classes.get(earlier) is some(class) and held.has(class) {
      not is_listed(classes, rows, :access(earlier), op)
        and (paths.is_strong_enough(op, needed) or held_next.has(class))
    }
  }
}

spec fn holds_at(
  code: [Instruction],
  classes: Map<Access, u32>,
  rows: [BitSet],
  needed: Fence?,
  evidence: [BitSet?],
  at: Int,
) -> Bool {
  if not (0 <= at < code.size and evidence.size == code.size) { return false }
  held = evidence[at] else return true
  is_held(classes, code[at].op, held) and every to in 0..code.size {
    if can_step(code, at, to) {
      is_safe_step(code[to].op, classes, rows, needed, held, evidence[to])
    }
  }
}

spec fn is_held(classes: Map<Access, u32>, op: Op, held: BitSet) -> Bool {
  if op is :access(access) and classes.get(access) is some(class) { held.has(class) } else { true }
}

proof fn evidence_suffices(
  code: [Instruction],
  classes: Map<Access, u32>,
  rows: [BitSet],
  needed: Fence?,
  evidence: [BitSet?],
) {
  require evidence.size == code.size, code.size == 0 or evidence[0] is not none
  require every at in 0..code.size { holds_at(code, classes, rows, needed, evidence, at) }
  claim are_apart(code, classes, rows, needed)

  prove every first in 0..code.size {
    if can_run(code, first) {
      every second in 0..code.size {
        if leads_to(code, first, second, needed) {
          not is_listed(classes, rows, code[first].op, code[second].op)
        }
      }
    }
  } by {
    paths.stays_enclosed(code, evidence.map(held => held is not none), 0, first, none)

    // Along an unfenced path, the first access stays in the evidence, and so meets no partner.
    is_clear = range_list(0, code.size).map(at => {
      evidence[at] is some(held)
        and not is_listed(classes, rows, code[first].op, code[at].op)
        and (is_held(classes, code[first].op, held) or not is_open(code, at, needed))
    })

    prove paths.encloses(code, is_clear, first, needed)

    // So that's true wherever such a path ends.
    prove every second in 0..code.size {
      if leads_to(code, first, second, needed) { is_clear[second] }
    } by {
      paths.stays_enclosed(code, is_clear, first, second, needed)
    }
  }
}
