// The check that every critical pair has a strong enough fence on every path between its accesses.
// It's proved, and it trusts nothing from the steps that placed the fences.
import bitset { BitSet }
import ./bytecode { Access, Instruction, Op }
import ./cycles { Critical }
import ./flow { Flow, Gathered }
import ./reordering { Fence }

// The pairs of one thread that were judged critical. They're named by what their accesses do, so
// they still apply once fences have moved the instructions down.
pub data Judgment { classes: Map<Access, u32>, critical: Critical }

fn Judgment.class_of(self, op: Op) -> u32? {
  if op is :access(access) { @classes.get(access) } else { none }
}

pub spec fn is_critical(judgment: Judgment, first: Op, second: Op, needed: Fence) -> Bool {
  rows = if needed == :full { judgment.critical.full } else { judgment.critical.light }
  first is :access(a)
    and judgment.classes.get(a) is some(earlier)
    and second is :access(b)
    and judgment.classes.get(b) is some(later)
    and later < rows.size
    and rows[later].has(earlier)
}

pub spec fn is_strong_enough(op: Op, needed: Fence) -> Bool {
  op is :fence(:full) or (op is :fence(:light) and needed == :light)
}

pub spec fn can_step(op: Op, from: Int, to: Int) -> Bool {
  match op {
    :halt => false
    :jump(target) => to == target
    :branch(target) => to == target or to == from + 1
    :access(_) | :fence(_) | :compute => to == from + 1
  }
}

// Whether a thread could run these positions in turn, from its start, for some values.
pub spec fn is_run(code: [Instruction], run: [Size]) -> Bool {
  run.size > 0
    and run[0] == 0
    and (every position in run { position < code.size })
    and every at in 1..run.size { can_step(code[run[at - 1]].op, run[at - 1], run[at]) }
}

// In every run, however long, there's a strong enough fence between any two critical accesses.
pub spec fn is_fenced(code: [Instruction], judgment: Judgment, needed: Fence) -> Bool {
  every run: List<Size> {
    if is_run(code, run) {
      every second in 0..run.size {
        every first in 0..second {
          if is_critical(judgment, code[run[first]].op, code[run[second]].op, needed) {
            any between in first + 1..second { is_strong_enough(code[run[between]].op, needed) }
          }
        }
      }
    }
  }
}

pub fn has_every_fence(code: [Instruction], judgment: Judgment) -> Bool {
  claim if result {
    is_fenced(code, judgment, :light) and is_fenced(code, judgment, :full)
  }

  flow = Flow(code)
  is_shown(code, judgment, :light, gather_evidence(flow, code.size, judgment, :light))
    and is_shown(code, judgment, :full, gather_evidence(flow, code.size, judgment, :full))
}

// For each instruction that can run, the classes that may have run since the last strong enough
// fence, once it's done. It's none for an instruction that can't run.
type Evidence = List<BitSet?>

// This needs no proof, since `is_shown` checks what it returns.
fn gather_evidence(flow: Flow, code_size: Size, judgment: Judgment, needed: Fence) -> Evidence {
  unfenced = flow.backward.filter_edges((node, _) => not flow.ops[node].orders(needed))
  gathered = Gathered(unfenced, flow.ops.map(op => judgment.class_of(op)))
  var evidence = List<BitSet?>.filled(code_size, none)
  for node in flow.order {
    if node < code_size { evidence[node] = gathered.at(node) }
  }

  evidence
}

// Whether the evidence holds at the start and across every step, and shows no critical pair.
fn is_shown(code: [Instruction], judgment: Judgment, needed: Fence, evidence: [BitSet?]) -> Bool {
  require evidence.size == code.size
  claim if result { is_fenced(code, judgment, needed) }

  if code.size > 0 and evidence[0] is none { return false }
  for at in 0..code.size {
    if not check_at(code, judgment, needed, evidence, at) { return false }
  }

  proof evidence_suffices(code, judgment, needed, evidence)
  true
}

fn check_at(
  code: [Instruction],
  judgment: Judgment,
  needed: Fence,
  evidence: [BitSet?],
  at: Size,
) -> Bool {
  require evidence.size == code.size, at < code.size
  claim if result { holds_at(code, judgment, needed, evidence, at) }

  held = evidence[at] else return true
  if judgment.class_of(code[at].op) is some(class) and not held.has(class) { return false }
  (one_way, other_way) = match code[at].op {
    :halt => return true
    :jump(target) => (target, target)
    :branch(target) => (target, at + 1)
    :access(_) | :fence(_) | :compute => (at + 1, at + 1)
  }

  (one_way >= code.size or can_enter(code[one_way].op, judgment, needed, held, evidence[one_way]))
    and (other_way == one_way
      or other_way >= code.size
      or can_enter(code[other_way].op, judgment, needed, held, evidence[other_way]))
}

// Whether an instruction can be entered with `held` unfenced, given its own evidence.
fn can_enter(op: Op, judgment: Judgment, needed: Fence, held: BitSet, next: BitSet?) -> Bool {
  claim if result { is_safe_step(op, judgment, needed, held, next) }

  held_next = next else return false
  if op.orders(needed) { return true }
  rows = judgment.critical.needing(needed)
  if judgment.class_of(op) is some(class) and rows[class].has_any(held) { return false }
  held_next.has_all(held)
}

spec fn is_safe_step(
  op: Op,
  judgment: Judgment,
  needed: Fence,
  held: BitSet,
  next: BitSet?,
) -> Bool {
  next is some(held_next) and every earlier: Access {
    if judgment.classes.get(earlier) is some(class) and held.has(class) {
      not is_critical(judgment, :access(earlier), op, needed)
        and (is_strong_enough(op, needed) or held_next.has(class))
    }
  }
}

spec fn holds_at(
  code: [Instruction],
  judgment: Judgment,
  needed: Fence,
  evidence: [BitSet?],
  at: Int,
) -> Bool {
  if not (0 <= at < code.size and evidence.size == code.size) { return false }
  held = evidence[at] else return true
  is_held(judgment, code[at].op, held) and every to in 0..code.size {
    if can_step(code[at].op, at, to) {
      is_safe_step(code[to].op, judgment, needed, held, evidence[to])
    }
  }
}

spec fn is_held(judgment: Judgment, op: Op, held: BitSet) -> Bool {
  if op is :access(access) and judgment.classes.get(access) is some(class) {
    held.has(class)
  } else {
    true
  }
}

spec fn holds(code: [Instruction], judgment: Judgment, needed: Fence, evidence: [BitSet?]) -> Bool {
  evidence.size == code.size
    and (code.size == 0 or evidence[0] is not none)
    and every at in 0..code.size { holds_at(code, judgment, needed, evidence, at) }
}

// At each point of a run, the evidence has every earlier access that no fence has followed.
proof fn evidence_follows_run(
  code: [Instruction],
  judgment: Judgment,
  needed: Fence,
  evidence: [BitSet?],
  run: [Size],
  now: Int,
) {
  require holds(code, judgment, needed, evidence), is_run(code, run), 0 <= now < run.size
  claim evidence[run[now]] is some(held) and every first in 0..=now {
    is_held(judgment, code[run[first]].op, held)
      or any between in first + 1..=now { is_strong_enough(code[run[between]].op, needed) }
  }

  if now > 0 {
    evidence_follows_run(code, judgment, needed, evidence, run, now - 1)
  }
}

proof fn evidence_suffices(
  code: [Instruction],
  judgment: Judgment,
  needed: Fence,
  evidence: [BitSet?],
) {
  require holds(code, judgment, needed, evidence)
  claim is_fenced(code, judgment, needed)

  prove every run: List<Size> {
    if is_run(code, run) {
      every second in 0..run.size {
        every first in 0..second {
          if is_critical(judgment, code[run[first]].op, code[run[second]].op, needed) {
            any between in first + 1..second { is_strong_enough(code[run[between]].op, needed) }
          }
        }
      }
    }
  } by {
    prove every second in 1..run.size {
      every first in 0..second {
        if is_critical(judgment, code[run[first]].op, code[run[second]].op, needed) {
          any between in first + 1..second { is_strong_enough(code[run[between]].op, needed) }
        }
      }
    } by {
      evidence_follows_run(code, judgment, needed, evidence, run, second - 1)
      prove holds_at(code, judgment, needed, evidence, run[second - 1])
    }
  }
}
