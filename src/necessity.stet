// The check that no added fence could be lighter, or left out.
import ./bytecode { Instruction, Site }
import ./coverage
import ./cycles { Judgment }
import ./insertion { Layout }
import ./pass { Placed }
import ./paths { leads_to }
import ./reach { Route }
import ./reordering { Table }
import ./sharing { class_of }

// In the written code, a path from the pair's first access to its second goes through this fence,
// and through no other that's as strong.
pub spec fn is_needed(written: [Instruction], layout: Layout, placed: Placed) -> Bool {
  if max(placed.site.position() + 1, max(placed.pair.first, placed.pair.second))
      >= layout.starts.size {
    return false
  }

  at = layout.fence_position(placed.site)
  0 <= at < written.size
    and written[at].op == :fence(placed.fence)
    and leads_to(written, layout.position_of(placed.pair.first), at, placed.fence)
    and leads_to(written, at, layout.position_of(placed.pair.second), placed.fence)
}

pub fn are_needed(written: [Instruction], layout: Layout, fences: [Placed]) -> Bool {
  claim if result {
    every placed in fences { is_needed(written, layout, placed) }
  }

  var ways_in = List<Route>(), ways_out = List<Route>()
  for done, placed in fences {
    invariant ways_in.size == done and ways_out.size == done
    invariant every each in 0..done {
      if ways_in[each].exists_in(written) and ways_out[each].exists_in(written) {
        is_needed(written, layout, fences[each])
      }
    }

    if placed.site.position() + 1 >= layout.starts.size { return false }
    at = layout.fence_position(placed.site)
    if written[at].op != :fence(placed.fence) { return false }

    avoided = placed.fence
    ways_in.push(Route { from: layout.position_of(placed.pair.first), to: at, avoided })
    ways_out.push(Route { from: at, to: layout.position_of(placed.pair.second), avoided })
  }

  reach.all_exist(written, ways_in) and reach.all_exist(written, ways_out)
}

// The fence's pair was judged critical, and the given code has a path that doesn't order it.
pub spec fn was_missing(given: [Instruction], judgment: Judgment, placed: Placed) -> Bool {
  (first, second) = (placed.pair.first, placed.pair.second)
  rows = if placed.fence == :full { judgment.critical.full } else { judgment.critical.light }
  max(first, second) < given.size
    and coverage.is_listed(judgment.classes, rows, given[first].op, given[second].op)
    and leads_to(given, first, second, placed.fence)
}

pub fn were_missing(given: [Instruction], judgment: Judgment, fences: [Placed]) -> Bool {
  claim if result {
    every placed in fences { was_missing(given, judgment, placed) }
  }

  routes = fences.map(placed => Route {
    from: placed.pair.first,
    to: placed.pair.second,
    avoided: placed.fence,
  })

  fences.all(placed => is_judged(given, judgment, placed)) and reach.all_exist(given, routes)
}

fn is_judged(given: [Instruction], judgment: Judgment, placed: Placed) -> Bool {
  class_of(judgment.classes, given[placed.pair.first].op) is some(earlier)
    and class_of(judgment.classes, given[placed.pair.second].op) is some(later)
    and judgment.critical.needing(placed.fence)[later].has(earlier)
}

pub proof fn fenced_code_lacks_nothing(
  code: [Instruction],
  reorderings: Table,
  judgment: Judgment,
  placed: Placed,
) {
  require coverage.is_fenced(code, reorderings, judgment), paths.can_run(code, placed.pair.first)
  claim not was_missing(code, judgment, placed)
}
