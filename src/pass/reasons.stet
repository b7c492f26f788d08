// Chooses the pair that a fence is shown with, and the copy of its pool.
//
// A fence in a loop is shown with a pair that needs it in that loop. With any other, a reader might
// think that it could be moved out.
import ../input/bytecode { Pair }
import ./tracing { Gap, Tracer, nearest_exposed }

// `number` is the lowest copy in which the pair needs the fence.
pub data Reason { pair: Pair, number: Size }

// The reason for the fence that the gap leaves out. It's the nearest pair, unless fences outside
// the loop could order that one, and then it's the nearest that's exposed within the loop.
pub fn choose(edit tracers: [Tracer], gap: Gap) -> Reason {
  nearest = nearest_exposed(edit tracers, gap) else panic("every fence is needed")
  if as_reason(edit tracers, gap, nearest) is some(reason) { return reason }

  nearest_in_loop = nearest_exposed(edit tracers, Gap { ..gap, scope: :own_loop })
    else panic("every fence is needed in its own loop")
  as_reason(edit tracers, gap, nearest_in_loop) else panic("some copy needs it")
}

// It's none if no copy needs the fence in its loop for this pair, which one of the tracers found.
fn as_reason(edit tracers: [Tracer], gap: Gap, pair: Pair) -> Reason? {
  // An atomic may order the pair in one team and not in another, so each has to be asked. A lone
  // team is the one that found it, which saves that search.
  is_lone_team = tracers.size == 1
  var numbers = List<Size>()
  for edit tracer in tracers {
    number = tracer.team.lowest_copy_with(pair) else continue
    is_exposed = is_lone_team or tracer.is_exposed(gap, pair)
    if is_exposed and not can_leave_loop(edit tracer, gap, pair) { numbers.push(number) }
  }

  Reason { pair, number: try numbers.min() }
}

// Whether fences outside the gap's innermost loop could order a pair that it exposes.
fn can_leave_loop(edit tracer: Tracer, gap: Gap, pair: Pair) -> Bool {
  if gap.depth() == 0 { return false }

  // No path that leaves an outermost loop comes back, so that needs no search.
  components = tracer.flow.components
  if [pair.first, pair.second].any(end => components[end] != components[gap.site]) { return true }
  if gap.depth() == 1 { return false }

  // After a stand-in, the path within the loop may need only a light fence.
  in_loop = Gap { ..gap, scope: :own_loop }
  is_needed_in_loop = tracer.is_exposed(in_loop, pair)
    or (gap.fence == :full and tracer.is_exposed(Gap { ..in_loop, fence: :light }, pair))
  not is_needed_in_loop
}
