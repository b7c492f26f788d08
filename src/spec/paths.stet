// What the claims mean by a path through a thread's code. Nothing here is built into the program.
import ../input/bytecode { Instruction, Op }
import ../input/reordering { Fence }

// Whether one instruction can run straight after another, for some values.
pub spec fn can_step(code: [Instruction], from: Int, to: Int) -> Bool {
  0 <= from < code.size and 0 <= to < code.size and match code[from].op {
    :halt => false
    :jump(target) => to == target
    :branch(target) => to == target or to == from + 1
    :access(_) | :fence(_) | :compute => to == from + 1
  }
}

pub spec fn is_strong_enough(op: Op, needed: Fence?) -> Bool {
  (op is :fence(:full) and needed is not none) or (op is :fence(:light) and needed == :light)
}

// Whether a path may go through this position, if it has to avoid fences of this strength or more.
pub spec fn is_open(code: [Instruction], at: Int, avoided: Fence?) -> Bool {
  0 <= at < code.size and not is_strong_enough(code[at].op, avoided)
}

// It may be of any length, and go round a loop any number of times.
spec data Trail { positions: List<Int> }

spec fn is_path(code: [Instruction], path: [Int], from: Int, to: Int, avoided: Fence?) -> Bool {
  path.size >= 2
    and path[0] == from
    and path[path.size - 1] == to
    and (every at in 1..path.size { can_step(code, path[at - 1], path[at]) })
    and every at in 1..path.size - 1 { is_open(code, path[at], avoided) }
}

// Whether a path of one step or more joins two instructions, with no fence between them that's as
// strong as `avoided`. If that's none, any path will do.
pub spec fn leads_to(code: [Instruction], from: Int, to: Int, avoided: Fence?) -> Bool {
  opaque
  any trail: Trail { is_path(code, trail.positions, from, to, avoided) }
}

pub spec fn can_run(code: [Instruction], at: Int) -> Bool {
  0 <= at < code.size and (at == 0 or leads_to(code, 0, at, none))
}

proof fn path_leads(code: [Instruction], trail: Trail, from: Int, to: Int, avoided: Fence?) {
  require is_path(code, trail.positions, from, to, avoided)
  claim leads_to(code, from, to, avoided)
}

pub proof fn one_step(code: [Instruction], from: Int, to: Int, avoided: Fence?) {
  require can_step(code, from, to)
  claim leads_to(code, from, to, avoided)

  path_leads(code, Trail { positions: [from, to] }, from, to, avoided)
}

pub proof fn join(code: [Instruction], from: Int, via: Int, to: Int, avoided: Fence?) {
  claim if leads_to(code, from, via, avoided)
      and is_open(code, via, avoided)
      and leads_to(code, via, to, avoided) {
    leads_to(code, from, to, avoided)
  }

  prove every head: Trail {
    if is_path(code, head.positions, from, via, avoided)
        and is_open(code, via, avoided)
        and leads_to(code, via, to, avoided) {
      leads_to(code, from, to, avoided)
    }
  } by {
    prove every tail: Trail {
      if is_path(code, tail.positions, via, to, avoided) { leads_to(code, from, to, avoided) }
    } by {
      path_leads(code, Trail { positions: head.positions + tail.positions[1..] }, from, to, avoided)
    }
  }
}

// Whether the marks are on every instruction that follows `from`, or follows an open, marked one.
pub spec fn encloses(code: [Instruction], is_marked: [Bool], from: Int, avoided: Fence?) -> Bool {
  is_marked.size == code.size and every at in 0..code.size {
    every next in 0..code.size {
      if can_step(code, at, next)
          and (at == from or (is_marked[at] and is_open(code, at, avoided))) {
        is_marked[next]
      }
    }
  }
}

// No path leaves such marks.
pub proof fn stays_enclosed(
  code: [Instruction],
  is_marked: [Bool],
  from: Int,
  to: Int,
  avoided: Fence?,
) {
  require encloses(code, is_marked, from, avoided)
  claim if leads_to(code, from, to, avoided) { 0 <= to < code.size and is_marked[to] }

  prove every trail: Trail {
    if is_path(code, trail.positions, from, to, avoided) { 0 <= to < code.size and is_marked[to] }
  } by {
    path_stays_enclosed(
      code,
      is_marked,
      trail.positions,
      from,
      to,
      avoided,
      trail.positions.size - 1,
    )
  }
}

proof fn path_stays_enclosed(
  code: [Instruction],
  is_marked: [Bool],
  path: [Int],
  from: Int,
  to: Int,
  avoided: Fence?,
  now: Int,
) {
  require encloses(code, is_marked, from, avoided), is_path(code, path, from, to, avoided)
  require 1 <= now < path.size
  claim 0 <= path[now] < code.size and is_marked[path[now]]

  if now > 1 {
    path_stays_enclosed(code, is_marked, path, from, to, avoided, now - 1)
  }
}
