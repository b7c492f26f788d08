// The check that every critical pair is ordered on every path, for code that has atomics. It's
// proved, and it trusts nothing from the sweep that supplies its evidence.
import bitset { BitSet }
import ../input/bytecode { Access, Instruction, Op }
import ../input/reordering { Fence, Table }
import ../pass/cycles { Judgment }
import ../pass/demands { Demands, Runner }
import ../pass/flood { Lane }
import ../pass/flow { Flow }
import ../pass/sharing { class_of }
import ../pass/sweep { Sweep }
import ../spec/criticality { fence_between }
import ../spec/debts { Debt, Stop, DebtPath, debt_after, is_exposed, is_debt_path, need_between }
import ../spec/paths { can_run, can_step }
import ./conflicts
import ./coverage { is_fenced, is_judged }

// The debts with which paths may arrive at one instruction.
data Entry { light: Owed, full: Owed }

// The firsts of pairs that may still need one fence, and the seconds that a stand-in may owe it to.
data Owed { firsts: read BitSet, seconds: read BitSet }

fn Entry.owed(self, fence: Fence) -> Owed {
  if fence == :full { @full } else { @light }
}

// `flow` only guides the check, which can't be made to pass by a wrong one.
pub fn has_every_fence(
  code: [Instruction],
  flow: Flow,
  reorderings: Table,
  judgment: Judgment,
) -> Bool {
  claim if result { is_fenced(code, reorderings, judgment) }

  demands = Demands([Runner(0, flow, judgment)], reorderings)
  sweep = gather_evidence(flow, demands) else return false
  entries = List.filled_by(code.size, at => Entry {
    light: owed_at(sweep, u32(at), :light),
    full: owed_at(sweep, u32(at), :full),
  })

  if not check_steps(code, flow, reorderings, judgment, entries, :light) { return false }
  if not check_steps(code, flow, reorderings, judgment, entries, :full) { return false }
  proof entries_suffice(code, reorderings, judgment, entries)
  true
}

// This needs no proof, since what it returns is checked.
fn gather_evidence(flow: Flow, demands: Demands) -> Sweep? {
  var sweep = Sweep(flow, demands)
  for fence in [Fence.full, Fence.light] {
    for node in flow.order {
      if flow.ops[node].orders(fence) { continue }
      if not sweep.can_weaken(node, fence) { return none }
      sweep.weaken(node, fence)
    }
  }

  sweep
}

fn owed_at(sweep: Sweep, node: u32, fence: Fence) -> Owed {
  Owed {
    firsts: sweep.arriving[Lane { fence, side: :firsts }.index()][node],
    seconds: sweep.arriving[Lane { fence, side: :seconds }.index()][node],
  }
}

// Whether the sets allow for this debt to `second`, either from a judged first or from an atomic.
spec fn Owed.has(self, reorderings: Table, judgment: Judgment, second: Access, debt: Debt) -> Bool {
  (is_judged(judgment, debt.needed, :access(debt.first), :access(second))
      and judgment.classes.get(debt.first) is some(earlier)
      and @firsts.has(earlier))
    or (debt.first.kind == :update
      and fence_between(reorderings, debt.first, second) == debt.needed
      and judgment.classes.get(second) is some(later)
      and @seconds.has(later))
}

// The entries account for every debt that needs this fence, across every step that can run.
spec fn is_balanced(
  code: [Instruction],
  reorderings: Table,
  judgment: Judgment,
  entries: [Entry],
  fence: Fence,
) -> Bool {
  entries.size == code.size and every at in 0..code.size {
    if can_run(code, at) { holds_at(code, reorderings, judgment, entries, fence, at) }
  }
}

spec fn holds_at(
  code: [Instruction],
  reorderings: Table,
  judgment: Judgment,
  entries: [Entry],
  fence: Fence,
  at: Int,
) -> Bool {
  if not (0 <= at < code.size and entries.size == code.size) { return false }
  (op, owed) = (code[at].op, entries[at].owed(fence))
  is_paid(reorderings, judgment, fence, op, owed) and every to in 0..code.size {
    if can_step(code, at, to) {
      opens_debts(judgment, fence, op, entries[to].owed(fence))
        and passes_debts(reorderings, judgment, fence, op, owed, entries[to])
    }
  }
}

spec fn is_paid(reorderings: Table, judgment: Judgment, fence: Fence, op: Op, owed: Owed) -> Bool {
  :access(second) = op else return true
  every debt: Debt {
    if debt.needed == fence { not owed.has(reorderings, judgment, second, debt) }
  }
}

spec fn opens_debts(judgment: Judgment, fence: Fence, op: Op, next: Owed) -> Bool {
  :access(first) = op else return true
  class = judgment.classes.get(first) else return true
  next.firsts.has(class) or every row in judgment.critical.needing(fence) { not row.has(class) }
}

spec fn passes_debts(
  reorderings: Table,
  judgment: Judgment,
  fence: Fence,
  op: Op,
  owed: Owed,
  next: Entry,
) -> Bool {
  every second: Access {
    every debt: Debt {
      if debt.needed == fence
          and owed.has(reorderings, judgment, second, debt)
          and debt_after(reorderings, second, debt, op) is some(left) {
        next.owed(left.needed).has(reorderings, judgment, second, left)
      }
    }
  }
}

fn check_steps(
  code: [Instruction],
  flow: Flow,
  reorderings: Table,
  judgment: Judgment,
  entries: [Entry],
  fence: Fence,
) -> Bool {
  require entries.size == code.size
  claim if result { is_balanced(code, reorderings, judgment, entries, fence) }

  is_live = conflicts.live_positions(code, flow) else return false
  firsts = judgment.critical.firsts_needing(fence)
  every at in 0..code.size {
    not is_live[at] or check_at(code, reorderings, judgment, entries, fence, firsts, at)
  }
}

fn check_at(
  code: [Instruction],
  reorderings: Table,
  judgment: Judgment,
  entries: [Entry],
  fence: Fence,
  firsts: BitSet,
  at: Size,
) -> Bool {
  require entries.size == code.size, at < code.size
  proved require cycles.has_every_row(firsts, judgment.critical.needing(fence))
  claim if result { holds_at(code, reorderings, judgment, entries, fence, at) }

  (op, owed) = (code[at].op, entries[at].owed(fence))
  own_class = class_of(judgment.classes, op)
  if own_class is some(class)
      and (owed.seconds.has(class)
        or judgment.critical.needing(fence)[class].has_any(owed.firsts)) {
    return false
  }

  (one_way, other_way) = op.ways_out(at) else return true
  [one_way, other_way].all(to => {
    next = entries.get(to) else return true
    if own_class is some(class) and firsts.has(class) and not next.owed(fence).firsts.has(class) {
      return false
    }

    check_passing(reorderings, judgment, fence, op, owed, next)
  })
}

fn check_passing(
  reorderings: Table,
  judgment: Judgment,
  fence: Fence,
  op: Op,
  owed: Owed,
  next: Entry,
) -> Bool {
  claim if result { passes_debts(reorderings, judgment, fence, op, owed, next) }

  if op is :access(access) and access.kind == :update {
    return check_atomic(reorderings, judgment, fence, access, owed, next)
  }

  kept = next.owed(fence)
  op.orders(fence) or (kept.firsts.has_all(owed.firsts) and kept.seconds.has_all(owed.seconds))
}

fn check_atomic(
  reorderings: Table,
  judgment: Judgment,
  fence: Fence,
  own: Access,
  owed: Owed,
  next: Entry,
) -> Bool {
  require own.kind == :update
  claim if result {
    passes_debts(reorderings, judgment, fence, :access(own), owed, next)
  }

  kept = next.owed(fence)
  replaced = replaced_by(reorderings, judgment.classes, own, owed.firsts)
  takes_over = reorderings.fence_for(:update, :update) is none
  judgment.classes.all((access, class) => {
    if owed.firsts.has(class)
        and not kept.firsts.has(class)
        and not own.can_stand_in_for(access, reorderings) {
      return false
    }

    is_dropped = owed.seconds.has(class) and not kept.seconds.has(class)
    needed = own.fence_before(access, reorderings) else return takes_over or not is_dropped
    not is_dropped
      and (next.owed(needed).seconds.has(class)
        or not judgment.critical.needing(fence)[class].has_any(replaced))
  })
}

// Those of the firsts that an atomic stands in for.
fn replaced_by(
  reorderings: Table,
  classes: Map<Access, u32>,
  own: Access,
  firsts: BitSet,
) -> BitSet {
  claim every access, class in classes {
    if firsts.has(class) and need_between(reorderings, access, own) is none { result.has(class) }
  }

  var replaced = BitSet.new()
  for access, class in classes {
    if firsts.has(class) and access.fence_before(own, reorderings) is none { replaced.add(class) }
  }

  replaced
}

proof fn entries_suffice(
  code: [Instruction],
  reorderings: Table,
  judgment: Judgment,
  entries: [Entry],
) {
  require is_balanced(code, reorderings, judgment, entries, :light)
  require is_balanced(code, reorderings, judgment, entries, :full)
  require code.size <= 1 << 48
  claim is_fenced(code, reorderings, judgment)

  prove every first in 0..code.size {
    every second in 0..code.size {
      every needed: Fence {
        if can_run(code, first) and is_judged(judgment, needed, code[first].op, code[second].op) {
          not is_exposed(code, reorderings, first, second, needed)
        }
      }
    }
  } by {
    if code[first].op is :access(a) and code[second].op is :access(b) {
      from = Stop { at: first, debt: Debt { first: a, needed } }
      prove every debt: Debt {
        not debts.carries(code, reorderings, b, from, Stop { at: second, debt })
      } by {
        to = Stop { at: second, debt }
        prove every path: DebtPath {
          not is_debt_path(code, reorderings, b, path.stops, from, to)
        } by {
          if is_debt_path(code, reorderings, b, path.stops, from, to) {
            path_is_entered(
              code,
              reorderings,
              judgment,
              entries,
              b,
              path.stops,
              path.stops.size - 1,
            )
          }
        }
      }
    }
  }
}

// A judged pair's debt is in the entry of each instruction on its way.
proof fn path_is_entered(
  code: [Instruction],
  reorderings: Table,
  judgment: Judgment,
  entries: [Entry],
  second: Access,
  stops: [Stop],
  now: Int,
) {
  require is_balanced(code, reorderings, judgment, entries, :light)
  require is_balanced(code, reorderings, judgment, entries, :full)
  require 1 <= now < stops.size, can_run(code, stops[0].at)
  require is_debt_path(code, reorderings, second, stops, stops[0], stops[stops.size - 1])
  require code[stops[0].at].op == :access(stops[0].debt.first)
  require is_judged(judgment, stops[0].debt.needed, code[stops[0].at].op, :access(second))

  spec stop = stops[now]
  claim can_run(code, stop.at)
    and entries[stop.at].owed(stop.debt.needed).has(reorderings, judgment, second, stop.debt)

  last = stops[now - 1]
  if now > 1 {
    path_is_entered(code, reorderings, judgment, entries, second, stops, now - 1)
  }

  paths.one_step(code, last.at, stop.at, none)
  paths.join(code, 0, last.at, stop.at, none)
  prove holds_at(code, reorderings, judgment, entries, last.debt.needed, last.at)
}
