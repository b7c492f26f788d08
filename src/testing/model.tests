// A slow and obvious version of the definitions, which works on single instructions and tries every
// cycle. It shares only its types with the real code.
import ../input/bytecode { Access, Instruction, Thread }
import ../input/reordering { Fence, Kind, Table }

// Two instructions of a thread, by position, and the fence that they need.
pub data Pair { first: Int, second: Int, needs: Fence }

pub fn successors(code: [Instruction], at: Int) -> List<Int> {
  targets: List<Int> = match code[at].op {
    :halt => []
    :jump(target) => [target]
    :branch(target) => [at + 1, target]
    else => [at + 1]
  }

  targets.filter(target => target < code.size)
}

// The instructions that can run after this one, without going past any that `stops`.
pub fn reached_from(code: [Instruction], start: Int, stops: fn(Int) -> Bool) -> Set<Int> {
  var reached = Set<Int>(), todo = successors(code, start)
  while todo.pop() is some(at) {
    if reached.add(at) and not stops(at) { todo.extend(successors(code, at)) }
  }

  reached
}

// The loop that begins at this instruction, which may be empty: all that can be reached only
// through it, and can then come back to it without leaving such code.
pub fn loop_at(code: [Instruction], head: Int) -> Set<Int> {
  var outside = Set<Int>()
  if head != 0 {
    outside = reached_from(code, 0, at => at == head)
    outside.add(0)
    _ = outside.swap_remove(head)
  }

  reached_from(code, head, _ => false).filter(at => {
    not outside.has(at) and reached_from(code, at, next => outside.has(next)).has(head)
  })
}

// An access that can run, and the accesses that can run after it, to what may be another cell.
type Event { position: Int, access: Access, followers: List<(Int, Access)> }

fn events_of(code: [Instruction]) -> List<Event> {
  var events = List<Event>()
  for position, instruction in code {
    :access(access) = instruction.op else continue
    if position != 0 and not reached_from(code, 0, _ => false).has(position) { continue }

    var followers = List<(Int, Access)>()
    for at in reached_from(code, position, _ => false) {
      :access(other) = code[at].op else continue
      if access.variable != other.variable or access.index != other.index or access.index is none {
        followers.push((at, other))
      }
    }

    events.push(Event { position, access, followers })
  }

  events
}

pub fn conflict(a: Access, b: Access) -> Bool {
  if a.variable != b.variable or (a.kind == :load and b.kind == :load) { return false }
  if a.index is some(one) and b.index is some(other) { one == other } else { true }
}

// Whether a cycle can go on from one access to another, through one or more of the unused threads.
// It can't end while it's still on the cell that it began with.
fn leads_back(
  threads: [List<Event>],
  unused: [Int],
  from: Access,
  to: Access,
  is_on_first_cell: Bool = true,
) -> Bool {
  for thread in unused {
    others = unused.filter(other => other != thread)
    var exits = Set<(Access, Bool)>()
    for event in threads[thread] {
      if not conflict(from, event.access) { continue }
      if event.access.kind != :load { exits.add((event.access, is_on_first_cell)) }
      for (_, access) in event.followers { exits.add((access, false)) }
    }

    for (exit, has_stayed) in exits {
      if conflict(exit, to) and not has_stayed { return true }
      if leads_back(threads, others, exit, to, has_stayed) { return true }
    }
  }

  false
}

// The rows that fit a pair. An atomic is both a load and a store.
pub fn rows_for(reorderings: Table, first: Kind, second: Kind) -> List<Fence?> {
  var rows = List<Fence?>()
  if first is :load | :update and second is :load | :update { rows.push(reorderings.load_load) }
  if first is :load | :update and second is :store | :update { rows.push(reorderings.load_store) }
  if first is :store | :update and second is :load | :update { rows.push(reorderings.store_load) }
  if first is :store | :update and second is :store | :update { rows.push(reorderings.store_store) }
  rows
}

fn weakest_row(reorderings: Table, first: Access, second: Access) -> Fence? {
  rows = rows_for(reorderings, first.kind, second.kind)
  if rows.has(none) { none } else if rows.has(:light) { :light } else { :full }
}

pub fn critical_pairs(program: [Thread], reorderings: Table, home: Int) -> List<Pair> {
  threads = program.map(thread => events_of(thread.code))
  others = List.filled_by(threads.size, thread => thread).filter(thread => thread != home)
  var pairs = List<Pair>()
  for event in threads[home] {
    for (second, access) in event.followers {
      row = weakest_row(reorderings, event.access, access)
      if row is some(needs) and leads_back(threads, others, access, event.access) {
        pairs.push(Pair { first: event.position, second, needs })
      }
    }
  }

  pairs
}

pub fn all_are_ordered(code: [Instruction], reorderings: Table, pairs: [Pair]) -> Bool {
  pairs.all(pair => is_ordered(code, reorderings, pair))
}

fn is_one_cell(a: Access, b: Access) -> Bool {
  a.variable == b.variable and a.index == b.index and a.index is not none
}

// Follows every path, with the access that stands for the pair's first and the fence that it needs.
pub fn is_ordered(code: [Instruction], reorderings: Table, pair: Pair) -> Bool {
  (:access(first), :access(second)) =
    (code[pair.first].op, code[pair.second].op) else panic("a pair is two accesses")
  var seen = Set<(Int, Access, Fence)>()
  var todo = successors(code, pair.first).map(at => (at, first, pair.needs))
  while todo.pop() is some(state) {
    if not seen.add(state) { continue }
    var (at, standing, needs) = state
    if at == pair.second { return false }
    if code[at].op is :fence(fence) and (fence == :full or fence == needs) { continue }
    if code[at].op is :access(access)
        and access.kind == :update
        and (is_one_cell(standing, access) or weakest_row(reorderings, standing, access) is none) {
      if is_one_cell(access, second) { continue }
      standing = access
      needs = weakest_row(reorderings, access, second) else continue
    }

    for next in successors(code, at) { todo.push((next, standing, needs)) }
  }

  true
}
