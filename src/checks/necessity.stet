// The check that no added fence could be lighter, or left out.
import ../input/bytecode { Instruction, Pair, Site, has_atomics }
import ../input/reordering { Fence, Table }
import ../pass/cycles { Judgment }
import ../pass/pass { Placed }
import ../spec/debts
import ../spec/paths
import ./atomic_reach
import ./coverage { check_judged }
import ./insertion { Layout }
import ./need { Need, have_paths }
import ./reach { Route }

// In the written code, a path from the pair's first access to its second goes through this fence,
// needs just that strength there, and is ordered by nothing else.
pub spec fn is_needed(
  written: [Instruction],
  reorderings: Table,
  layout: Layout,
  placed: Placed,
) -> Bool {
  if max(placed.site.position() + 1, max(placed.pair.first, placed.pair.second))
      >= layout.starts.size {
    return false
  }

  at = layout.fence_position(placed.site)
  (first, second) = (layout.position_of(placed.pair.first), layout.position_of(placed.pair.second))
  0 <= at < written.size
    and written[at].op == :fence(placed.fence)
    and debts.is_exposed_at(written, reorderings, first, at, second, placed.fence)
}

pub fn are_needed(
  written: [Instruction],
  reorderings: Table,
  layout: Layout,
  fences: [Placed],
) -> Bool {
  claim if result {
    every placed in fences { is_needed(written, reorderings, layout, placed) }
  }

  if fences.any(placed => placed.site.position() + 1 >= layout.starts.size) { return false }
  needs = fences.map(placed => need_for(layout, placed))
  needs.all(need => written[need.at].op == :fence(need.fence))
    and have_paths(written, reorderings, needs)
}

// What a fence is there for, by positions in the written code.
fn need_for(layout: Layout, placed: Placed) -> Need {
  Pair { first, second } = placed.pair
  pair = Pair { first: layout.position_of(first), second: layout.position_of(second) }
  Need { at: layout.fence_position(placed.site), fence: placed.fence, pair }
}

// The fence's pair was judged critical, and the given code has a path that doesn't order it.
pub spec fn was_missing(
  given: [Instruction],
  reorderings: Table,
  judgment: Judgment,
  placed: Placed,
) -> Bool {
  (first, second) = (placed.pair.first, placed.pair.second)
  max(first, second) < given.size and any needed: Fence {
    needed.is_enough_for(placed.fence)
      and coverage.is_judged(judgment, needed, given[first].op, given[second].op)
      and debts.is_exposed(given, reorderings, first, second, needed)
  }
}

pub fn were_missing(
  given: [Instruction],
  reorderings: Table,
  judgment: Judgment,
  fences: [Placed],
) -> Bool {
  claim if result {
    every placed in fences { was_missing(given, reorderings, judgment, placed) }
  }

  if has_atomics(given) {
    return fences.all(placed => check_missing(given, reorderings, judgment, placed))
  }

  proof debts.only_fences_order_plain_code(given, reorderings)
  routes = fences.map(placed => Route {
    from: placed.pair.first,
    to: placed.pair.second,
    avoided: placed.fence,
  })

  routes.all(
    route => check_judged(judgment, route.avoided, given[route.from].op, given[route.to].op)
  ) and reach.all_exist(given, routes)
}

// A light fence may be for a pair that would need a full one but for a stand-in.
fn check_missing(
  given: [Instruction],
  reorderings: Table,
  judgment: Judgment,
  placed: Placed,
) -> Bool {
  claim if result { was_missing(given, reorderings, judgment, placed) }

  (first, second) = (given[placed.pair.first].op, given[placed.pair.second].op)
  needed: Fence = if check_judged(judgment, :full, first, second) { :full } else { placed.fence }
  check_judged(judgment, needed, first, second)
    and atomic_reach.finds_path(given, reorderings, placed.pair.first, placed.pair.second, needed)
}

pub proof fn fenced_code_lacks_nothing(
  code: [Instruction],
  reorderings: Table,
  judgment: Judgment,
  placed: Placed,
) {
  require coverage.is_fenced(code, reorderings, judgment), paths.can_run(code, placed.pair.first)
  claim not was_missing(code, reorderings, judgment, placed)
}
