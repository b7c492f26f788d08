// What the claims mean by a critical pair. It's stated on the instructions themselves, and calls
// nothing that the pass does, so that a slip there can't change it.
import ../input/bytecode { Access, Instruction, Stretch, Thread }
import ../input/reordering { Fence, Table }
import ./debts { is_exposed }
import ./paths { can_run, leads_to }

// The weakest of the rows that fit. An atomic fits both as a load and as a store.
pub spec fn fence_between(reorderings: Table, first: Access, second: Access) -> Fence? {
  if has_row(reorderings, first, second, none) { return none }
  if has_row(reorderings, first, second, :light) { :light } else { :full }
}

spec fn has_row(reorderings: Table, first: Access, second: Access, order: Fence?) -> Bool {
  (first.kind != :store and second.kind != :store and reorderings.load_load == order)
    or (first.kind != :store and second.kind != :load and reorderings.load_store == order)
    or (first.kind != :load and second.kind != :store and reorderings.store_load == order)
    or (first.kind != :load and second.kind != :load and reorderings.store_store == order)
}

// They may be to the same cell, and they aren't both loads.
pub spec fn conflict(a: Access, b: Access) -> Bool {
  a.variable == b.variable
    and not (a.index is some(one) and b.index is some(another) and one != another)
    and not (a.kind == :load and b.kind == :load)
}

// The processor keeps such accesses in order by itself.
pub spec fn is_one_cell(a: Access, b: Access) -> Bool {
  a.variable == b.variable and a.index is some(one) and b.index is some(another) and one == another
}

// The access at a position, if there is one and it can run.
pub spec fn access_at(code: [Instruction], at: Int) -> Access? {
  if can_run(code, at) and code[at].op is :access(access) { access } else { none }
}

// Both are accesses, the second can run after the first, and they may be to different cells.
pub spec fn is_in_order(code: [Instruction], first: Int, second: Int) -> Bool {
  access_at(code, first) is some(a)
    and access_at(code, second) is some(b)
    and leads_to(code, first, second, none)
    and not is_one_cell(a, b)
}

// Two accesses of one thread in program order, or a single store or atomic.
pub spec fn is_stretch(threads: [Thread], stretch: Stretch) -> Bool {
  if stretch.thread >= threads.size { return false }
  code = threads[stretch.thread].code
  if stretch.second is some(second) { return is_in_order(code, stretch.first, second) }
  access_at(code, stretch.first) is some(access) and access.kind != :load
}

// One stretch ends with an access that conflicts with the start of the next, in another thread.
pub spec fn is_link(threads: [Thread], from: Stretch, to: Stretch) -> Bool {
  from.thread < threads.size
    and to.thread < threads.size
    and from.thread != to.thread
    and access_at(threads[from.thread].code, from.second else from.first) is some(exit)
    and access_at(threads[to.thread].code, to.first) is some(entry)
    and conflict(exit, entry)
}

// Stretches of other threads lead from the end of `pair` round to its start. They aren't all single
// stores, or the whole cycle would be on one cell, whatever its indexes might be.
pub spec fn is_cycle(threads: [Thread], pair: Stretch, way_back: [Stretch]) -> Bool {
  is_stretch(threads, pair)
    and (any stretch in way_back { stretch.second is not none })
    and (every stretch in way_back {
      is_stretch(threads, stretch) and stretch.thread != pair.thread
    })
    and is_link(threads, pair, way_back[0])
    and (every at in 1..way_back.size { is_link(threads, way_back[at - 1], way_back[at]) })
    and is_link(threads, way_back[way_back.size - 1], pair)
}

pub spec fn repeats_no_thread(way_back: [Stretch]) -> Bool {
  every later in 0..way_back.size {
    every earlier in 0..later { way_back[earlier].thread != way_back[later].thread }
  }
}

// If the table asks for a fence between these two, every path has one that's strong enough where it
// is, or an atomic that stands in and needs none.
pub spec fn is_ordered(code: [Instruction], reorderings: Table, first: Int, second: Int) -> Bool {
  a = access_at(code, first) else return true
  b = access_at(code, second) else return true
  needed = fence_between(reorderings, a, b) else return true
  not is_exposed(code, reorderings, first, second, needed)
}

// Every pair that's on a cycle is ordered, whatever the pass may have judged.
pub spec fn is_safe(threads: [Thread], reorderings: Table) -> Bool {
  opaque
  every pair: Stretch {
    every way_back: List<Stretch> {
      if is_cycle(threads, pair, way_back)
          and repeats_no_thread(way_back)
          and pair.second is some(second) {
        is_ordered(threads[pair.thread].code, reorderings, pair.first, second)
      }
    }
  }
}

// `is_safe` would say nothing if the definitions above allowed no cycle. So here's the harm in its
// plainest form: with no fence, one thread stores data and then a flag, and another loads the flag
// and then the data. The two may be in one array.
pub proof fn crossed_accesses_are_unsafe(
  threads: [Thread],
  reorderings: Table,
  a: Access,
  b: Access,
  c: Access,
  d: Access,
) {
  require threads.size >= 2, threads[0].code.size >= 2, threads[1].code.size >= 2
  require threads[0].code[0].op == :access(a), threads[0].code[1].op == :access(b)
  require threads[1].code[0].op == :access(c), threads[1].code[1].op == :access(d)
  require a.variable != b.variable or a.index != b.index or a.index is none
  require a.kind == :store, b.kind == :store
  require c == Access { ..b, kind: :load }, d == Access { ..a, kind: :load }
  claim if reorderings.store_store is not none or reorderings.load_load is not none {
    not is_safe(threads, reorderings)
  }

  paths.one_step(threads[0].code, 0, 1, none)
  debts.neighbors_are_exposed(
    threads[0].code,
    reorderings,
    a,
    b,
    reorderings.store_store else :full,
  )
  debts.neighbors_are_exposed(threads[1].code, reorderings, c, d, reorderings.load_load else :full)
  writer = Stretch { thread: 0, first: 0, second: 1 }
  reader = Stretch { thread: 1, first: 0, second: 1 }
  prove is_cycle(threads, writer, [reader]) and repeats_no_thread([reader])
  prove is_cycle(threads, reader, [writer]) and repeats_no_thread([writer])
}
