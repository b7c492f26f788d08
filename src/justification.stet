// The check that a fence has a reason: a pair that needs just that fence, on a cycle of conflicts.
import ./bytecode { Access, Thread }
import ./pass { Placed }
import ./reordering { Table }
import ./sharing

// Whether another thread has an access that may be to the same cell, and one of the two is a store.
pub spec fn is_contended(threads: [Thread], home: Int, access: Access) -> Bool {
  any other, thread in threads {
    other != home and any instruction in thread.code {
      instruction.op is :access(rival)
        and rival.variable == access.variable
        and not (rival.index is some(one) and access.index is some(another) and one != another)
        and not (rival.kind == :load and access.kind == :load)
    }
  }
}

// The fence's pair is two accesses to contended memory, and the table asks for exactly this fence.
pub spec fn has_cause(threads: [Thread], reorderings: Table, home: Int, placed: Placed) -> Bool {
  if not 0 <= home < threads.size { return false }
  code = threads[home].code
  placed.pair.first < code.size
    and code[placed.pair.first].op is :access(first)
    and placed.pair.second < code.size
    and code[placed.pair.second].op is :access(second)
    and is_contended(threads, home, first)
    and is_contended(threads, home, second)
    and reorderings.fence_for(first.kind, second.kind) == placed.fence
}

pub fn is_justified(threads: [Thread], reorderings: Table, home: Size, placed: Placed) -> Bool {
  claim if result { has_cause(threads, reorderings, home, placed) }

  :access(first) = threads[home].code[placed.pair.first].op else return false
  :access(second) = threads[home].code[placed.pair.second].op else return false
  if reorderings.fence_for(first.kind, second.kind) != placed.fence { return false }

  way = placed.way_back
  if way.is_empty() or way.any(stretch => stretch.thread == home) { return false }
  for at in 1..way.size {
    :access(exit) = threads[way[at - 1].thread].code[way[at - 1].exit()].op else return false
    if way[at].thread == way[at - 1].thread { return false }
    if not conflicts_with(exit, threads[way[at].thread], way[at].first) { return false }
  }

  last = way[way.size - 1]
  conflicts_with(second, threads[way[0].thread], way[0].first)
    and conflicts_with(first, threads[last.thread], last.exit())
}

fn conflicts_with(access: Access, thread: Thread, position: Size) -> Bool {
  thread.code[position].op is :access(rival) and sharing.may_conflict(access, rival)
}
