// What the claims mean by a path that leaves a pair unordered, given that an atomic may stand in
// for the pair's first access. Only the two records are built into the program.
import ../input/bytecode { Access, Instruction, Op }
import ../input/reordering { Fence, Table }
import ./criticality { fence_between, is_one_cell }
import ./paths { can_step, is_strong_enough, leads_to }

// The fence that a path still needs, and the pair's first access or the atomic that stands in for
// it.
pub data Debt { first: Access, needed: Fence }

// A position on a path, and the debt with which the path arrives there.
pub data Stop { at: Size, debt: Debt }

pub spec fn need_between(reorderings: Table, first: Access, second: Access) -> Fence? {
  if is_one_cell(first, second) { none } else { fence_between(reorderings, first, second) }
}

// What's left of a debt to `second` after one more instruction.
pub spec fn debt_after(reorderings: Table, second: Access, debt: Debt, op: Op) -> Debt? {
  if is_strong_enough(op, debt.needed) { return none }
  :access(access) = op else return debt
  if access.kind != :update or need_between(reorderings, debt.first, access) is not none {
    return debt
  }

  Debt { first: access, needed: try need_between(reorderings, access, second) }
}

// It may be of any length, and go round a loop any number of times.
pub spec data DebtPath { stops: List<Stop> }

pub spec fn is_debt_path(
  code: [Instruction],
  reorderings: Table,
  second: Access,
  stops: [Stop],
  from: Stop,
  to: Stop,
) -> Bool {
  stops.size >= 2
    and stops[0] == from
    and stops[1].debt == from.debt
    and stops[stops.size - 1] == to
    and (every now in 1..stops.size { can_step(code, stops[now - 1].at, stops[now].at) })
    and every now in 2..stops.size {
      goes_on(code, reorderings, second, stops[now - 1], stops[now])
    }
}

pub spec fn goes_on(
  code: [Instruction],
  reorderings: Table,
  second: Access,
  from: Stop,
  to: Stop,
) -> Bool {
  can_step(code, from.at, to.at)
    and debt_after(reorderings, second, from.debt, code[from.at].op) == to.debt
}

// Whether a path of one step or more leaves `from` with its debt, and arrives at `to` with that
// one.
pub spec fn carries(
  code: [Instruction],
  reorderings: Table,
  second: Access,
  from: Stop,
  to: Stop,
) -> Bool {
  opaque
  any path: DebtPath {
    is_debt_path(code, reorderings, second, path.stops, from, to)
  }
}

// Whether some path between two accesses, which sets out needing this fence, still needs one when
// it ends.
pub spec fn is_exposed(
  code: [Instruction],
  reorderings: Table,
  first: Int,
  second: Int,
  needed: Fence,
) -> Bool {
  0 <= first < code.size
    and 0 <= second < code.size
    and code[first].op is :access(a)
    and code[second].op is :access(b)
    and any debt: Debt {
      carries(
        code,
        reorderings,
        b,
        Stop { at: first, debt: Debt { first: a, needed } },
        Stop { at: second, debt },
      )
    }
}

// Whether some path between two accesses needs just this fence at `via`, and is ordered nowhere
// else.
pub spec fn is_exposed_at(
  code: [Instruction],
  reorderings: Table,
  first: Int,
  via: Int,
  second: Int,
  fence: Fence,
) -> Bool {
  0 <= first < code.size
    and 0 <= via < code.size
    and 0 <= second < code.size
    and code[first].op is :access(a)
    and code[second].op is :access(b)
    and fence_between(reorderings, a, b) is some(needed)
    and any debt: Debt {
      start = Stop { at: first, debt: Debt { first: a, needed } }
      middle = Stop { at: via, debt }
      debt.needed == fence and carries(code, reorderings, b, start, middle) and any left: Debt {
        carries(code, reorderings, b, middle, Stop { at: second, debt: left })
      }
    }
}

pub proof fn first_step(
  code: [Instruction],
  reorderings: Table,
  second: Access,
  from: Stop,
  to: Stop,
) {
  claim if can_step(code, from.at, to.at) and from.debt == to.debt {
    carries(code, reorderings, second, from, to)
  }

  debt_path_carries(code, reorderings, second, DebtPath { stops: [from, to] }, from, to)
}

pub proof fn next_step(
  code: [Instruction],
  reorderings: Table,
  second: Access,
  from: Stop,
  via: Stop,
  to: Stop,
) {
  claim if carries(code, reorderings, second, from, via)
      and goes_on(code, reorderings, second, via, to) {
    carries(code, reorderings, second, from, to)
  }

  prove every path: DebtPath {
    if is_debt_path(code, reorderings, second, path.stops, from, via)
        and goes_on(code, reorderings, second, via, to) {
      carries(code, reorderings, second, from, to)
    }
  } by {
    debt_path_carries(code, reorderings, second, DebtPath { stops: path.stops + [to] }, from, to)
  }
}

proof fn debt_path_carries(
  code: [Instruction],
  reorderings: Table,
  second: Access,
  path: DebtPath,
  from: Stop,
  to: Stop,
) {
  claim if is_debt_path(code, reorderings, second, path.stops, from, to) {
    carries(code, reorderings, second, from, to)
  }
}

pub proof fn neighbors_are_exposed(
  code: [Instruction],
  reorderings: Table,
  a: Access,
  b: Access,
  needed: Fence,
) {
  require code.size >= 2, code[0].op == :access(a), code[1].op == :access(b)
  claim is_exposed(code, reorderings, 0, 1, needed)

  debt = Debt { first: a, needed }
  first_step(code, reorderings, b, Stop { at: 0, debt }, Stop { at: 1, debt })
}

pub spec fn is_plain(code: [Instruction]) -> Bool {
  every instruction in code {
    not (instruction.op is :access(access) and access.kind == :update)
  }
}

// Without atomics, a pair is exposed just if some path has no strong enough fence.
pub proof fn only_fences_order_plain_code(code: [Instruction], reorderings: Table) {
  require is_plain(code), code.size <= 1 << 48
  claim every first in 0..code.size {
    every second in 0..code.size {
      every needed: Fence {
        if code[first].op is :access(_) and code[second].op is :access(_) {
          is_exposed(code, reorderings, first, second, needed)
            == leads_to(code, first, second, needed)
        }
      }
    }
  } by {
    plain_pair(code, reorderings, first, second, needed)
  }
}

proof fn plain_pair(
  code: [Instruction],
  reorderings: Table,
  first: Size,
  second: Size,
  needed: Fence,
) {
  require is_plain(code), code.size <= 1 << 48, first < code.size, second < code.size
  claim if code[first].op is :access(_) and code[second].op is :access(_) {
    is_exposed(code, reorderings, first, second, needed) == leads_to(code, first, second, needed)
  }

  if code[first].op is :access(a) and code[second].op is :access(b) {
    from = Stop { at: first, debt: Debt { first: a, needed } }
    plain_path_carries(code, reorderings, b, from, second)
    prove every debt: Debt {
      if carries(code, reorderings, b, from, Stop { at: second, debt }) {
        leads_to(code, first, second, needed)
      }
    } by {
      to = Stop { at: second, debt }
      prove every path: DebtPath {
        if is_debt_path(code, reorderings, b, path.stops, from, to) {
          leads_to(code, first, second, needed)
        }
      } by {
        plain_debt_path_leads(code, reorderings, b, path.stops, from, to, path.stops.size - 1)
      }
    }
  }
}

proof fn plain_debt_path_leads(
  code: [Instruction],
  reorderings: Table,
  second: Access,
  stops: [Stop],
  from: Stop,
  to: Stop,
  now: Int,
) {
  require is_plain(code),
    is_debt_path(code, reorderings, second, stops, from, to),
    1 <= now < stops.size
  claim stops[now].debt == from.debt and leads_to(code, from.at, stops[now].at, from.debt.needed)

  paths.one_step(code, stops[now - 1].at, stops[now].at, from.debt.needed)
  if now > 1 {
    plain_debt_path_leads(code, reorderings, second, stops, from, to, now - 1)
    paths.join(code, from.at, stops[now - 1].at, stops[now].at, from.debt.needed)
  }
}

proof fn plain_path_carries(
  code: [Instruction],
  reorderings: Table,
  second: Access,
  from: Stop,
  to: Size,
) {
  require is_plain(code), code.size <= 1 << 48

  spec debt = from.debt
  claim if leads_to(code, from.at, to, debt.needed) {
    carries(code, reorderings, second, from, Stop { at: to, debt })
  }

  is_reached =
    range_list(0, code.size).map(at => carries(code, reorderings, second, from, Stop { at, debt }))
  prove every at in 0..code.size {
    every next in 0..code.size {
      if can_step(code, at, next)
          and (at == from.at or (is_reached[at] and paths.is_open(code, at, debt.needed))) {
        is_reached[next]
      }
    }
  } by {
    first_step(code, reorderings, second, from, Stop { at: next, debt })
    next_step(code, reorderings, second, from, Stop { at, debt }, Stop { at: next, debt })
  }

  paths.stays_enclosed(code, is_reached, from.at, to, debt.needed)
}

pub proof fn plain_paths_expose(
  code: [Instruction],
  reorderings: Table,
  first: Size,
  via: Size,
  second: Size,
  fence: Fence,
) {
  require is_plain(code), code.size <= 1 << 48, max(first, max(via, second)) < code.size
  claim if code[first].op is :access(a)
      and code[second].op is :access(b)
      and fence_between(reorderings, a, b) == fence
      and leads_to(code, first, via, fence)
      and leads_to(code, via, second, fence) {
    is_exposed_at(code, reorderings, first, via, second, fence)
  }

  if code[first].op is :access(a) and code[second].op is :access(b) {
    debt = Debt { first: a, needed: fence }
    plain_path_carries(code, reorderings, b, Stop { at: first, debt }, via)
    plain_path_carries(code, reorderings, b, Stop { at: via, debt }, second)
  }
}

// The harm would be to take an atomic for a fence. On a processor that keeps no order, one on some
// other variable does nothing for the accesses on either side of it.
pub proof fn an_atomic_is_no_fence(
  code: [Instruction],
  reorderings: Table,
  a: Access,
  between: Access,
  b: Access,
  needed: Fence,
) {
  require code.size >= 3,
    code[0].op == :access(a),
    code[1].op == :access(between),
    code[2].op == :access(b)
  require between.variable != a.variable
  require reorderings.load_load is not none, reorderings.load_store is not none
  require reorderings.store_load is not none, reorderings.store_store is not none
  claim is_exposed(code, reorderings, 0, 2, needed)

  debt = Debt { first: a, needed }
  (from, via) = (Stop { at: 0, debt }, Stop { at: 1, debt })
  first_step(code, reorderings, b, from, via)
  next_step(code, reorderings, b, from, via, Stop { at: 2, debt })
}
