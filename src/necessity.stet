// The check that no added fence could be lighter, or left out.
import ./bytecode { Instruction, Site }
import ./insertion { Layout }
import ./pass { Placed }
import ./paths { leads_to }
import ./reach { Explorer }

// In the written code, a path from the pair's first access to its second goes through this fence,
// and through no other that's as strong.
pub spec fn is_needed(written: [Instruction], layout: Layout, placed: Placed) -> Bool {
  if max(placed.site.position() + 1, max(placed.pair.first, placed.pair.second))
      >= layout.starts.size {
    return false
  }

  at = layout.fence_position(placed.site)
  0 <= at < written.size
    and written[at].op == :fence(placed.fence)
    and leads_to(written, layout.position_of(placed.pair.first), at, placed.fence)
    and leads_to(written, at, layout.position_of(placed.pair.second), placed.fence)
}

pub fn are_needed(written: [Instruction], layout: Layout, fences: [Placed]) -> Bool {
  claim if result {
    every placed in fences { is_needed(written, layout, placed) }
  }

  var explorer = Explorer()
  for done, placed in fences {
    invariant every each in 0..done { is_needed(written, layout, fences[each]) }

    if placed.site.position() + 1 >= layout.starts.size { return false }
    at = layout.fence_position(placed.site)
    (first, second) =
      (layout.position_of(placed.pair.first), layout.position_of(placed.pair.second))
    if written[at].op != :fence(placed.fence) { return false }
    if not explorer.finds_path(written, first, at, placed.fence) { return false }
    if not explorer.finds_path(written, at, second, placed.fence) { return false }
  }

  true
}
