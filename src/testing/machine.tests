// A simulated processor that reorders all that its table allows. It knows nothing about cycles or
// critical pairs, so it shows whether the fences really do their job.
import graph
import random
import ../input/bytecode { Thread }
import ../input/reordering { Fence, Kind, Table }
import ./model

// An access that runs, and the strongest fence since the one before it.
pub data Event { kind: Kind, cell: (Int, Int), fence: Fence? }

// Follows one random path through a thread. Any path will do, since the processor may guess at
// branches. A computed index picks one of two cells.
pub fn random_trace(thread: Thread, edit rng: random.Rng, max_events: Int) -> List<Event> {
  var events = List<Event>(), fence: Fence? = none, at = 0
  for _ in 0..40 {
    if at >= thread.code.size or events.size == max_events { break }
    match thread.code[at].op {
      :access(access) => {
        cell = (access.variable, access.index else rng.below(2))
        events.push(Event { kind: access.kind, cell, fence: fence.take() })
      }
      :fence(passed) => if fence != :full { fence = passed }
      else => {}
    }

    at = rng.choice(model.successors(thread.code, at)) else break
  }

  events
}

// Each store writes a number of its own. `results` has what each event read or wrote, once it has.
pub data State { results: List<List<Int?>>, memory: List<Int> }

fn cells_of(traces: [List<Event>]) -> List<(Int, Int)> {
  Set.of(traces.flat_map(trace => trace.map(event => event.cell))).keys()
}

fn first_state(traces: [List<Event>], cell_count: Size) -> State {
  State {
    results: traces.map(trace => List<Int?>.filled(trace.size, none)),
    memory: List.filled(cell_count, 0),
  }
}

fn State.perform(edit self, events: [Event], cells: [(Int, Int)], thread: Int, at: Int) {
  event = events[at]
  cell = cells.find(event.cell) else panic("every cell is listed")
  if event.kind == :update {
    @results[thread][at] = replace(edit @memory[cell], stored_value(thread, at))
    return
  }

  if event.kind == :store { @memory[cell] = stored_value(thread, at) }

  // A load reads its own core's last store to the cell, if the others can't see that yet.
  own = events[..at].find_last_where(other => other.kind == :store and other.cell == event.cell)
  @results[thread][at] = match own {
    some(store) if @results[thread][store] is none => stored_value(thread, store)
    else => @memory[cell]
  }
}

// Every way that these traces can end.
pub fn outcomes(traces: [List<Event>], reorderings: Table) -> Set<State> {
  cells = cells_of(traces)
  start = first_state(traces, cells.size)
  var seen = Set.of([start]), todo: List<State> = [start], ends = Set<State>()
  while todo.pop() is some(state) {
    if state.results.all(results => not results.has(none)) { ends.add(state) }
    for thread, events in traces {
      for at in 0..events.size {
        if not can_perform(events, state.results[thread], at, reorderings) { continue }
        var next = copy state
        next.perform(events, cells, thread, at)
        if seen.add(next) { todo.push(next) }
      }
    }
  }

  ends
}

// A thread, and the position of an event in its trace.
pub data Turn { thread: Int, at: Int }

// One way that some traces went, for when there are too many to try them all.
pub data Run { turns: List<Turn>, end: State }

// Holds one event back for as long as it can. Meanwhile it mostly follows a conflict into another
// thread, or stays in the same one, since a schedule that's wholly random seldom closes a long
// cycle.
pub fn hostile_run(
  traces: [List<Event>],
  reorderings: Table,
  held: Turn,
  edit rng: random.Rng,
) -> Run {
  cells = cells_of(traces)
  var state = first_state(traces, cells.size), turns = List<Turn>()
  var ready = List.filled_by(traces.size, thread => ready_turns(traces, state, thread, reorderings))
  while ready.any(its_turns => not its_turns.is_empty()) {
    last = turns.last() else held
    options = ready.flat_map(its_turns => its_turns.filter(turn => turn != held))
    staying = options.filter(turn => turn.thread == last.thread)
    chasing = options.filter(turn => {
      turns.last_items(2).any(recent => {
        recent.thread != turn.thread
          and traces[recent.thread][recent.at].cell == traces[turn.thread][turn.at].cell
      })
    })

    preferred = if not staying.is_empty() and (chasing.is_empty() or rng.chance(0.7)) {
      staying
    } else {
      chasing
    }

    turn = rng.choice(if preferred.is_empty() or rng.chance(0.03) { options } else { preferred })
      else held
    state.perform(traces[turn.thread], cells, turn.thread, turn.at)
    ready[turn.thread] = ready_turns(traces, state, turn.thread, reorderings)
    turns.push(turn)
  }

  Run { turns, end: state }
}

fn ready_turns(traces: [List<Event>], state: State, thread: Int, reorderings: Table) -> List<Turn> {
  List
    .filled_by(traces[thread].size, at => Turn { thread, at })
    .filter(turn => can_perform(traces[thread], state.results[thread], turn.at, reorderings))
}

// Whether an in-order processor could have each load read what it did in this run, with each
// cell's stores in the same order. It could unless the orders that this would take form a cycle.
pub fn looks_in_order(traces: [List<Event>], run: Run) -> Bool {
  var edges = List<(Int, Int)>(), stores = Map<(Int, Int), List<Int>>()
  for Turn { thread, at } in run.turns {
    if at > 0 {
      edges.push((stored_value(thread, at - 1), stored_value(thread, at)))
    }

    edit history = stores.get_or_insert(traces[thread][at].cell, [0])
    if traces[thread][at].kind != :load {
      edges.push((history[history.size - 1], stored_value(thread, at)))
      history.push(stored_value(thread, at))
    }
  }

  // A load comes after the store that it read, and before the next one. An atomic reads the one
  // just before its own, so it has those orders already.
  for Turn { thread, at } in run.turns {
    if traces[thread][at].kind != :load { continue }
    history = stores[traces[thread][at].cell]
    source = history.find_where(value => value == run.end.results[thread][at])
      else panic("it read a store")
    edges.push((history[source], stored_value(thread, at)))
    if history.get(source + 1) is some(next) { edges.push((stored_value(thread, at), next)) }
  }

  nodes = run.turns.map(turn => stored_value(turn.thread, turn.at))
  graph.dependency_order(nodes + [0], edges) is :sorted(_)
}

// It also serves as a name for the event. No trace has as many as 100.
fn stored_value(thread: Int, at: Int) -> Int { 100 * thread + at + 1 }

// Whether an event can go next, ahead of any earlier ones that haven't been performed.
fn can_perform(events: [Event], results: [Int?], at: Int, reorderings: Table) -> Bool {
  if results[at] is not none { return false }
  later = events[at]
  for position, earlier in events[..at] {
    if results[position] is not none { continue }
    is_forwarded = earlier.kind == :store and later.kind == :load
    if earlier.cell == later.cell and not is_forwarded { return false }
    for row in model.rows_for(reorderings, earlier.kind, later.kind) {
      needed = row else return false
      if events[position + 1..at + 1].any(event => event.fence == :full or event.fence == needed) {
        return false
      }
    }
  }

  true
}
