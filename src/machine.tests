// A simulated processor that reorders all that its table allows. It knows nothing about cycles or
// critical pairs, so it shows whether the fences really do their job.
import random
import ./bytecode { Thread }
import ./model
import ./reordering { Fence, Kind, Table }

// An access that runs, and the strongest fence since the one before it.
pub data Event { kind: Kind, cell: (Int, Int), fence: Fence? }

// Follows one random path through a thread. Any path will do, since the processor may guess at
// branches. A computed index picks one of two cells.
pub fn random_trace(thread: Thread, edit rng: random.Rng, max_events: Int) -> List<Event> {
  var events = List<Event>(), fence: Fence? = none, at = 0
  for _ in 0..40 {
    if at >= thread.code.size or events.size == max_events { break }
    match thread.code[at].op {
      :access(access) => {
        cell = (access.variable, access.index else rng.below(2))
        events.push(Event { kind: access.kind, cell, fence: fence.take() })
      }
      :fence(passed) => if fence != :full { fence = passed }
      else => {}
    }

    at = rng.choice(model.successors(thread.code, at)) else break
  }

  events
}

// Each store writes a number of its own. `results` has what each event read or wrote, once it has.
pub data State { results: List<List<Int?>>, memory: List<Int> }

// Every way that these traces can end.
pub fn outcomes(traces: [List<Event>], reorderings: Table) -> Set<State> {
  cells = Set.of(traces.flat_map(trace => trace.map(event => event.cell))).keys()
  start = State {
    results: traces.map(trace => List<Int?>.filled(trace.size, none)),
    memory: List.filled(cells.size, 0),
  }

  var seen = Set.of([start]), todo: List<State> = [start], ends = Set<State>()
  while todo.pop() is some(state) {
    if state.results.all(results => not results.has(none)) { ends.add(state) }
    for thread, events in traces {
      for at, event in events {
        if not can_perform(events, state.results[thread], at, reorderings) { continue }
        cell = cells.find(event.cell) else panic("every cell is listed")
        var next = copy state
        if event.kind == :store { next.memory[cell] = stored_value(thread, at) }

        // A load reads its own core's last store to the cell, if the others can't see that yet.
        own = events[..at].find_last_where(
          other => other.kind == :store and other.cell == event.cell
        )
        next.results[thread][at] = match own {
          some(store) if state.results[thread][store] is none => stored_value(thread, store)
          else => next.memory[cell]
        }

        if seen.add(next) { todo.push(next) }
      }
    }
  }

  ends
}

fn stored_value(thread: Int, at: Int) -> Int { 100 * thread + at + 1 }

// Whether an event can go next, ahead of any earlier ones that haven't been performed.
fn can_perform(events: [Event], results: [Int?], at: Int, reorderings: Table) -> Bool {
  if results[at] is not none { return false }
  later = events[at]
  for position, earlier in events[..at] {
    if results[position] is not none { continue }
    is_forwarded = earlier.kind == :store and later.kind == :load
    if earlier.cell == later.cell and not is_forwarded { return false }
    needed = reorderings.fence_for(earlier.kind, later.kind) else return false
    if events[position + 1..at + 1].any(event => event.fence == :full or event.fence == needed) {
      return false
    }
  }

  true
}
