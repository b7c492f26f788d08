// The check that no fence in a trimmed listing is spare.
import parallel
import ../input/bytecode { Access, Instruction, Pair, Thread }
import ../input/reordering { Table }
import ../pass/cycles { Judgment }
import ../spec/criticality
import ../spec/debts { Debt, Stop, DebtPath, carries, is_exposed, is_debt_path }
import ../spec/paths { can_run }
import ./coverage
import ./need { Need, have_paths }
import ./reach { Landmarks }

// Each fence is relied on by its thread, or by one of the copies that share its line.
pub spec fn has_no_spare(threads: [Thread], reorderings: Table, judgments: [Judgment]) -> Bool {
  judgments.size == threads.size and every thread in threads {
    every fence in thread.code {
      if fence.op is :fence(_) {
        is_line_relied_on(threads, reorderings, judgments, fence.line)
      }
    }
  }
}

spec fn is_line_relied_on(
  threads: [Thread],
  reorderings: Table,
  judgments: [Judgment],
  line: Size,
) -> Bool {
  judgments.size == threads.size and any home, thread in threads {
    any at, instruction in thread.code {
      instruction.line == line and is_relied_on(thread.code, reorderings, judgments[home], at)
    }
  }
}

// With a `nop` in place of this instruction, a pair that was judged critical would lack its fence.
spec fn is_relied_on(code: [Instruction], reorderings: Table, judgment: Judgment, at: Int) -> Bool {
  opaque
  0 <= at < code.size and not coverage.is_fenced(with_nop(code, at), reorderings, judgment)
}

spec fn with_nop(code: [Instruction], at: Int) -> [Instruction] {
  range_list(0, code.size)
    .map(each => if each == at { Instruction { ..code[each], op: :compute } } else { code[each] })
}

// `needs` has a list for each thread. It only guides the check, which a wrong one can't make pass.
pub fn are_all_relied_on(
  threads: [Thread],
  reorderings: Table,
  judgments: [Judgment],
  needs: [List<Need>],
) -> Bool {
  require judgments.size == threads.size, needs.size == threads.size
  claim if result { has_no_spare(threads, reorderings, judgments) }

  verdicts = parallel.filled_by(threads.size, home => {
    are_real(threads[home].code, reorderings, judgments[home], needs[home])
  })

  if verdicts.has(false) { return false }

  var lines = Set<Size>()
  for home, thread in threads {
    for need in needs[home] { lines.add(thread.code[need.at].line) }
  }

  threads.all(thread => thread.code.all(each => each.op is not :fence(_) or lines.has(each.line)))
}

fn are_real(code: [Instruction], reorderings: Table, judgment: Judgment, needs: [Need]) -> Bool {
  claim if result {
    every need in needs { is_relied_on(code, reorderings, judgment, need.at) }
  }

  landmarks = Landmarks(code)
  for need in needs {
    if code[need.at].op is not :fence(_)
        or not landmarks.show_live(code, need.pair.first)
        or not check_critical(code, reorderings, judgment, need.pair) {
      return false
    }
  }

  if not have_paths(code, reorderings, needs) { return false }

  prove every need in needs { is_relied_on(code, reorderings, judgment, need.at) } by {
    need_shows_reliance(code, reorderings, judgment, need)
  }

  true
}

// The pair was judged to need the fence that the table gives for it.
spec fn is_critical(
  code: [Instruction],
  reorderings: Table,
  judgment: Judgment,
  pair: Pair,
) -> Bool {
  max(pair.first, pair.second) < code.size
    and code[pair.first].op is :access(a)
    and code[pair.second].op is :access(b)
    and criticality.fence_between(reorderings, a, b) is some(needed)
    and coverage.is_judged(judgment, needed, :access(a), :access(b))
}

fn check_critical(code: [Instruction], reorderings: Table, judgment: Judgment, pair: Pair) -> Bool {
  claim if result { is_critical(code, reorderings, judgment, pair) }

  (:access(a), :access(b)) = (code[pair.first].op, code[pair.second].op) else return false
  reorderings.fence_for(a.kind, b.kind) is some(needed)
    and coverage.check_judged(judgment, needed, :access(a), :access(b))
}

// Whether `bare` is the code with one fence, and nothing else, turned into a `nop`.
spec fn lacks_fence(code: [Instruction], at: Int, bare: [Instruction]) -> Bool {
  0 <= at < code.size
    and bare.size == code.size
    and code[at].op is :fence(_)
    and every each in 0..code.size {
      bare[each].op == if each == at { :compute } else { code[each].op }
    }
}

proof fn need_shows_reliance(
  code: [Instruction],
  reorderings: Table,
  judgment: Judgment,
  need: Need,
) {
  require need.has_path(code, reorderings), code[need.at].op is :fence(_)
  require can_run(code, need.pair.first), is_critical(code, reorderings, judgment, need.pair)
  claim is_relied_on(code, reorderings, judgment, need.at)

  bare = with_nop(code, need.at)
  still_runs(code, need.at, bare, need.pair.first)
  path_is_opened(code, reorderings, need, bare)
}

proof fn still_runs(code: [Instruction], gone: Int, bare: [Instruction], first: Int) {
  require lacks_fence(code, gone, bare), can_run(code, first)
  claim can_run(bare, first)
}

// Without the fence, the debt that came to it goes on to the second access.
proof fn path_is_opened(code: [Instruction], reorderings: Table, need: Need, bare: [Instruction]) {
  require lacks_fence(code, need.at, bare), need.has_path(code, reorderings)
  claim if code[need.pair.first].op is :access(a)
      and code[need.pair.second].op is :access(b)
      and criticality.fence_between(reorderings, a, b) is some(needed) {
    is_exposed(bare, reorderings, need.pair.first, need.pair.second, needed)
  }

  if code[need.pair.first].op is :access(a)
      and code[need.pair.second].op is :access(b)
      and criticality.fence_between(reorderings, a, b) is some(needed) {
    start = Stop { at: need.pair.first, debt: Debt { first: a, needed } }
    prove every middle: Stop {
      every end: Stop {
        if middle.at == need.at
            and carries(code, reorderings, b, start, middle)
            and carries(code, reorderings, b, middle, end) {
          carries(bare, reorderings, b, start, end)
        }
      }
    } by {
      still_carries(code, reorderings, b, need.at, bare, start, start, middle)
      still_carries(code, reorderings, b, need.at, bare, start, middle, end)
    }
  }
}

// Whether a path that sets out from `start` leaves `stop` with that stop's debt.
spec fn passes(
  bare: [Instruction],
  reorderings: Table,
  second: Access,
  gone: Int,
  start: Stop,
  stop: Stop,
) -> Bool {
  stop == start or (stop.at == gone and carries(bare, reorderings, second, start, stop))
}

proof fn still_carries(
  code: [Instruction],
  reorderings: Table,
  second: Access,
  gone: Int,
  bare: [Instruction],
  start: Stop,
  from: Stop,
  to: Stop,
) {
  require lacks_fence(code, gone, bare), passes(bare, reorderings, second, gone, start, from)
  require carries(code, reorderings, second, from, to)
  claim carries(bare, reorderings, second, start, to)

  prove every path: DebtPath {
    if is_debt_path(code, reorderings, second, path.stops, from, to) {
      carries(bare, reorderings, second, start, to)
    }
  } by {
    path_still_carries(
      code,
      reorderings,
      second,
      gone,
      bare,
      start,
      path.stops,
      path.stops.size - 1,
    )
  }
}

proof fn path_still_carries(
  code: [Instruction],
  reorderings: Table,
  second: Access,
  gone: Int,
  bare: [Instruction],
  start: Stop,
  stops: [Stop],
  now: Int,
) {
  require 1 <= now < stops.size, lacks_fence(code, gone, bare)
  require is_debt_path(code, reorderings, second, stops, stops[0], stops[stops.size - 1])
  require passes(bare, reorderings, second, gone, start, stops[0])
  claim carries(bare, reorderings, second, start, stops[now])

  if now > 1 {
    path_still_carries(code, reorderings, second, gone, bare, start, stops, now - 1)
  }

  debts.first_step(bare, reorderings, second, start, stops[now])
  debts.next_step(bare, reorderings, second, start, stops[now - 1], stops[now])
}
