// The check that the written code is the given code with the reported fences, and nothing else.
import ../input/bytecode { Instruction, Op, Site }
import ../input/reordering { Fence }
import ../pass/pass { Placed }
import ../spec/criticality { access_at }
import ../spec/paths { can_run, can_step, leads_to }

// Where a thread's instructions and fences should be in the written code. `starts` has the place
// where each instruction's labels lead, and then the thread's end.
pub data Layout { added: Map<Site, Fence>, starts: List<Size> }

pub spec fn Layout.has_just(self, fences: [Placed]) -> Bool {
  @added.size == fences.size
    and (every placed in fences { @added.get(placed.site) == placed.fence })
    and every site: Site {
      if @added.has(site) {
        any placed in fences { placed.site == site }
      }
    }
}

pub fn Layout.new(code_size: Size, fences: [Placed]) -> Layout {
  claim result.has_just(fences)

  var added = Map<Site, Fence>()
  for at, placed in fences {
    invariant added.size == at
      and every done in 0..at { added.get(fences[done].site) == fences[done].fence }

    if added.put(placed.site, placed.fence) is not none { panic("a site has two fences") }
  }

  var sizes = List.filled(code_size, 1), starts: List<Size> = [0]
  for site, _ in added {
    sizes[site.position()] += if site is :taken(_) { 2 } else { 1 }
  }

  for at, size in sizes { starts.push(starts[at] + size) }
  Layout { added, starts }
}

// Where a given instruction is in the written code.
pub fn Layout.position_of(self, at: Size) -> Int { @starts[at] + Int(@added.has(:before(at))) }

pub fn Layout.fence_position(self, site: Site) -> Int {
  match site {
    :before(at) => @starts[at]
    :taken(at) => @position_of(at) + 1
    :after(at) => @starts[at + 1] - 1
  }
}

pub spec fn is_copy(given: [Instruction], layout: Layout, written: [Instruction]) -> Bool {
  layout.starts.size == given.size + 1
    and layout.starts[0] == 0
    and layout.starts[given.size] == written.size
    and (every site, _ in layout.added { site.position() < given.size })
    and every at in 0..given.size { is_copied(given, layout, written, at) }
}

pub fn check_copy(given: [Instruction], layout: Layout, written: [Instruction]) -> Bool {
  claim if result { is_copy(given, layout, written) }

  layout.starts.size == given.size + 1
    and layout.starts[0] == 0
    and layout.starts[given.size] == written.size
    and layout.added.all((site, _) => site.position() < given.size)
    and every at in 0..given.size { is_copied(given, layout, written, at) }
}

// Whether the written code has just this instruction and its fences, from its start to the next.
fn is_copied(given: [Instruction], layout: Layout, written: [Instruction], at: Size) -> Bool {
  require at < given.size, layout.starts.size == given.size + 1

  if layout.added.get(:before(at)) is some(fence)
      and not has_op(written, layout.starts[at], :fence(fence)) {
    return false
  }

  here = layout.position_of(at)
  instruction = written.get(here) else return false
  op = retargeted(given[at].op, layout.starts) else return false
  var next = here + 1
  if layout.added.get(:taken(at)) is some(fence) {
    next += 2
    :branch(target) = op else return false
    :branch(skip) = instruction.op else return false
    if skip != next or not are_opposite(given[at].text, instruction.text) { return false }
    if not has_op(written, here + 1, :fence(fence)) { return false }
    if not has_op(written, here + 2, :jump(target)) { return false }
  } else if instruction.op != op or instruction.text != given[at].text {
    return false
  }

  if layout.added.get(:after(at)) is some(fence) {
    if not has_op(written, next, :fence(fence)) { return false }
    next += 1
  }

  layout.starts[at + 1] == next
}

fn has_op(code: [Instruction], at: Int, op: Op) -> Bool {
  0 <= at < code.size and code[at].op == op
}

pub fn retargeted(op: Op, starts: [Size]) -> Op? {
  match op {
    :jump(target) => :jump(try starts.get(target))
    :branch(target) => :branch(try starts.get(target))
    :access(_) | :fence(_) | :halt | :compute => op
  }
}

// Whether one branch is a jz and the other a jnz, on the same register.
fn are_opposite(one: Str, other: Str) -> Bool {
  (a, b) = (one.cut(',').0, other.cut(',').0)
  (a.strip_prefix("jz") is some(zero) and b.strip_prefix("jnz") == zero)
    or (a.strip_prefix("jnz") is some(nonzero) and b.strip_prefix("jz") == nonzero)
}

// A copy loses nothing: each access that could run still can, and so can each path between two.
pub proof fn copy_loses_nothing(
  given: [Instruction],
  layout: Layout,
  written: [Instruction],
  first: Size,
  second: Size,
) {
  require is_copy(given, layout, written), first < given.size, second < given.size
  claim if access_at(given, first) is some(access) {
    access_at(written, layout.position_of(first)) == access
  }

  claim if leads_to(given, first, second, none) {
    leads_to(written, layout.position_of(first), layout.position_of(second), none)
  }

  // The path between the two is kept.
  path_is_kept(given, layout, written, first, second)

  // So is the one from the thread's start, which may now begin with a fence.
  path_is_kept(given, layout, written, 0, first)
  if layout.position_of(0) == 1 {
    paths.one_step(written, 0, 1, none)
    paths.join(written, 0, 1, layout.position_of(first), none)
  }
}

proof fn path_is_kept(
  given: [Instruction],
  layout: Layout,
  written: [Instruction],
  from: Size,
  to: Size,
) {
  require is_copy(given, layout, written), from < given.size, to < given.size
  claim if leads_to(given, from, to, none) { is_joined(layout, written, from, to) }

  is_reached = range_list(0, given.size).map(at => is_joined(layout, written, from, at))
  prove every at in 0..given.size {
    every next in 0..given.size {
      if can_step(given, at, next) and (at == from or is_reached[at]) { is_reached[next] }
    }
  } by {
    step_is_kept(given, layout, written, at, next)
    paths.join(
      written,
      layout.position_of(from),
      layout.position_of(at),
      layout.position_of(next),
      none,
    )
  }

  paths.stays_enclosed(given, is_reached, from, to, none)
}

// Whether one given instruction leads to another in the written code.
spec fn is_joined(layout: Layout, written: [Instruction], from: Int, to: Int) -> Bool {
  0 <= from < layout.starts.size
    and 0 <= to < layout.starts.size
    and leads_to(written, layout.position_of(from), layout.position_of(to), none)
}

proof fn step_is_kept(
  given: [Instruction],
  layout: Layout,
  written: [Instruction],
  from: Size,
  to: Size,
) {
  require is_copy(given, layout, written), can_step(given, from, to)
  claim layout.position_of(from) < written.size and is_joined(layout, written, from, to)

  here = layout.position_of(from)
  start = layout.starts[to]

  // The step is direct, or goes through a fence after the instruction.
  extend(written, here, here, start)
  extend(written, here, here, here + 1)
  extend(written, here, here + 1, start)  // This goes on from that fence.

  // A branch that's turned round goes through its fence and its jump, or else skips them.
  extend(written, here, here + 1, here + 2)
  extend(written, here, here + 2, start)
  extend(written, here, here, here + 3)
  extend(written, here, here + 3, start)

  // Last, there may be a fence before the next instruction.
  extend(written, here, start, layout.position_of(to))
}

proof fn extend(code: [Instruction], from: Int, via: Int, to: Int) {
  claim if (via == from or leads_to(code, from, via, none)) and can_step(code, via, to) {
    leads_to(code, from, to, none)
  }

  if can_step(code, via, to) { paths.one_step(code, via, to, none) }
  paths.join(code, from, via, to, none)
}
