// The check that no added fence could be lighter, or left out.
import ./bytecode { Instruction, Site }
import ./coverage
import ./cycles { Judgment }
import ./insertion { Layout }
import ./pass { Placed }
import ./paths { leads_to }
import ./reach { Explorer }
import ./sharing { class_of }

// In the written code, a path from the pair's first access to its second goes through this fence,
// and through no other that's as strong.
pub spec fn is_needed(written: [Instruction], layout: Layout, placed: Placed) -> Bool {
  if max(placed.site.position() + 1, max(placed.pair.first, placed.pair.second))
      >= layout.starts.size {
    return false
  }

  at = layout.fence_position(placed.site)
  0 <= at < written.size
    and written[at].op == :fence(placed.fence)
    and leads_to(written, layout.position_of(placed.pair.first), at, placed.fence)
    and leads_to(written, at, layout.position_of(placed.pair.second), placed.fence)
}

pub fn are_needed(written: [Instruction], layout: Layout, fences: [Placed]) -> Bool {
  claim if result {
    every placed in fences { is_needed(written, layout, placed) }
  }

  var explorer = Explorer()
  for done, placed in fences {
    invariant every each in 0..done { is_needed(written, layout, fences[each]) }

    if placed.site.position() + 1 >= layout.starts.size { return false }
    at = layout.fence_position(placed.site)
    (first, second) =
      (layout.position_of(placed.pair.first), layout.position_of(placed.pair.second))
    if written[at].op != :fence(placed.fence) { return false }
    if not explorer.finds_path(written, first, at, placed.fence) { return false }
    if not explorer.finds_path(written, at, second, placed.fence) { return false }
  }

  true
}

// The fence's pair was judged critical, and the given code has a path that doesn't order it.
pub spec fn was_missing(given: [Instruction], judgment: Judgment, placed: Placed) -> Bool {
  (first, second) = (placed.pair.first, placed.pair.second)
  rows = if placed.fence == :full { judgment.critical.full } else { judgment.critical.light }
  max(first, second) < given.size
    and coverage.is_listed(judgment.classes, rows, given[first].op, given[second].op)
    and leads_to(given, first, second, placed.fence)
}

pub fn were_missing(given: [Instruction], judgment: Judgment, fences: [Placed]) -> Bool {
  claim if result {
    every placed in fences { was_missing(given, judgment, placed) }
  }

  var explorer = Explorer()
  for done, placed in fences {
    invariant every each in 0..done { was_missing(given, judgment, fences[each]) }

    (first, second) = (placed.pair.first, placed.pair.second)
    earlier = class_of(judgment.classes, given[first].op) else return false
    later = class_of(judgment.classes, given[second].op) else return false
    if not judgment.critical.needing(placed.fence)[later].has(earlier) { return false }
    if not explorer.finds_path(given, first, second, placed.fence) { return false }
  }

  true
}

pub proof fn fenced_code_lacks_nothing(code: [Instruction], judgment: Judgment, placed: Placed) {
  require coverage.is_fenced(code, judgment), paths.can_run(code, placed.pair.first)
  claim not was_missing(code, judgment, placed)
}
