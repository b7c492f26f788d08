// The check that no added fence could be lighter, or left out.
import ./bytecode { Instruction, Site, has_atomics }
import ./coverage
import ./cycles { Judgment }
import ./debts
import ./insertion { Layout }
import ./pass { Placed }
import ./paths
import ./pursuit
import ./reach { Route }
import ./reordering { Fence, Table }
import ./sharing { class_of }

// In the written code, a path from the pair's first access to its second goes through this fence,
// needs just that strength there, and is ordered by nothing else.
pub spec fn is_needed(
  written: [Instruction],
  reorderings: Table,
  layout: Layout,
  placed: Placed,
) -> Bool {
  if max(placed.site.position() + 1, max(placed.pair.first, placed.pair.second))
      >= layout.starts.size {
    return false
  }

  at = layout.fence_position(placed.site)
  (first, second) = (layout.position_of(placed.pair.first), layout.position_of(placed.pair.second))
  0 <= at < written.size
    and written[at].op == :fence(placed.fence)
    and debts.is_exposed_at(written, reorderings, first, at, second, placed.fence)
}

// Without atomics, a path doesn't depend on its pair, and so the fences can share their searches.
pub fn are_needed(
  written: [Instruction],
  reorderings: Table,
  layout: Layout,
  fences: [Placed],
) -> Bool {
  claim if result {
    every placed in fences { is_needed(written, reorderings, layout, placed) }
  }

  if not has_atomics(written) {
    return are_needed_in_plain_code(written, reorderings, layout, fences)
  }

  fences.all(placed => check_needed(written, reorderings, layout, placed))
}

fn check_needed(
  written: [Instruction],
  reorderings: Table,
  layout: Layout,
  placed: Placed,
) -> Bool {
  claim if result { is_needed(written, reorderings, layout, placed) }

  if placed.site.position() + 1 >= layout.starts.size { return false }
  at = layout.fence_position(placed.site)
  (first, second) = (layout.position_of(placed.pair.first), layout.position_of(placed.pair.second))
  written[at].op == :fence(placed.fence)
    and pursuit.finds_path_via(written, reorderings, first, at, second, placed.fence)
}

fn are_needed_in_plain_code(
  written: [Instruction],
  reorderings: Table,
  layout: Layout,
  fences: [Placed],
) -> Bool {
  proved require debts.is_plain(written)
  claim if result {
    every placed in fences { is_needed(written, reorderings, layout, placed) }
  }

  var ways_in = List<Route>(), ways_out = List<Route>()
  for done, placed in fences {
    invariant ways_in.size == done and ways_out.size == done
    invariant every each in 0..done {
      if ways_in[each].exists_in(written) and ways_out[each].exists_in(written) {
        is_needed(written, reorderings, layout, fences[each])
      }
    }

    if placed.site.position() + 1 >= layout.starts.size { return false }
    at = layout.fence_position(placed.site)
    if written[at].op != :fence(placed.fence) { return false }

    (first, second) =
      (layout.position_of(placed.pair.first), layout.position_of(placed.pair.second))
    (:access(a), :access(b)) = (written[first].op, written[second].op) else return false
    if reorderings.fence_for(a.kind, b.kind) != placed.fence { return false }

    proof debts.plain_paths_expose(written, reorderings, first, at, second, placed.fence)
    ways_in.push(Route { from: first, to: at, avoided: placed.fence })
    ways_out.push(Route { from: at, to: second, avoided: placed.fence })
  }

  reach.all_exist(written, ways_in) and reach.all_exist(written, ways_out)
}

// The fence's pair was judged critical, and the given code has a path that doesn't order it.
pub spec fn was_missing(
  given: [Instruction],
  reorderings: Table,
  judgment: Judgment,
  placed: Placed,
) -> Bool {
  (first, second) = (placed.pair.first, placed.pair.second)
  max(first, second) < given.size and any needed: Fence {
    needed.is_enough_for(placed.fence)
      and coverage.is_judged(judgment, needed, given[first].op, given[second].op)
      and debts.is_exposed(given, reorderings, first, second, needed)
  }
}

pub fn were_missing(
  given: [Instruction],
  reorderings: Table,
  judgment: Judgment,
  fences: [Placed],
) -> Bool {
  claim if result {
    every placed in fences { was_missing(given, reorderings, judgment, placed) }
  }

  if has_atomics(given) {
    return fences.all(placed => check_missing(given, reorderings, judgment, placed))
  }

  proof debts.only_fences_order_plain_code(given, reorderings)
  routes = fences.map(placed => Route {
    from: placed.pair.first,
    to: placed.pair.second,
    avoided: placed.fence,
  })

  fences.all(placed => is_judged(given, judgment, placed, placed.fence))
    and reach.all_exist(given, routes)
}

// A light fence may be for a pair that would need a full one but for a stand-in.
fn check_missing(
  given: [Instruction],
  reorderings: Table,
  judgment: Judgment,
  placed: Placed,
) -> Bool {
  claim if result { was_missing(given, reorderings, judgment, placed) }

  needed: Fence = if is_judged(given, judgment, placed, :full) { :full } else { placed.fence }
  is_judged(given, judgment, placed, needed)
    and pursuit.finds_path(given, reorderings, placed.pair.first, placed.pair.second, needed)
}

fn is_judged(given: [Instruction], judgment: Judgment, placed: Placed, needed: Fence) -> Bool {
  class_of(judgment.classes, given[placed.pair.first].op) is some(earlier)
    and class_of(judgment.classes, given[placed.pair.second].op) is some(later)
    and judgment.critical.needing(needed)[later].has(earlier)
}

pub proof fn fenced_code_lacks_nothing(
  code: [Instruction],
  reorderings: Table,
  judgment: Judgment,
  placed: Placed,
) {
  require coverage.is_fenced(code, reorderings, judgment), paths.can_run(code, placed.pair.first)
  claim not was_missing(code, reorderings, judgment, placed)
}
