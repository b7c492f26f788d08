// Chooses which copies of a pool a cycle goes through, where several would give the same one.
import ../input/bytecode { Access, Stretch, Thread }
import ./sharing { may_conflict }

// Moves each stretch in turn to the lowest copy that still lets the cycle close. If the copies run
// out, as they do for a cycle that has to repeat a thread, it keeps those that the search chose.
pub fn with_lowest_copies(
  threads: [Thread],
  pair: Stretch,
  take way_back: List<Stretch>,
) -> List<Stretch> {
  if way_back.all(stretch => threads[stretch.thread].pool_size == 1) { return way_back }

  var cycle: List<Stretch> = [pair]
  for at, stretch in way_back {
    options = unused_copies(threads, stretch, cycle)
    lowest = options.first_where(option => {
      is_linked(threads, cycle[at], option)
        and can_close(threads, copy cycle + [option], way_back[at + 1..])
    }) else return way_back

    cycle.push(lowest)
  }

  cycle[1..]
}

fn can_close(threads: [Thread], chosen: [Stretch], rest: [Stretch]) -> Bool {
  var ends = copy chosen.last_items(1)
  for stretch in rest {
    ends = unused_copies(threads, stretch, chosen)
      .filter(option => ends.any(end => is_linked(threads, end, option)))
  }

  ends.any(end => is_linked(threads, end, chosen[0]))
}

// The same instructions in each copy that isn't taken, unless `self` puts them on one cell there.
fn unused_copies(threads: [Thread], stretch: Stretch, taken: [Stretch]) -> List<Stretch> {
  first = stretch.thread - threads[stretch.thread].number
  copies = List.filled_by(threads[first].pool_size, number => Stretch {
    ..stretch,
    thread: first + number,
  })

  copies.filter(option => {
    taken.all(other => other.thread != option.thread)
      and (option.second is none
        or not entry_of(threads, option).has_cell_of(exit_of(threads, option)))
  })
}

fn is_linked(threads: [Thread], from: Stretch, to: Stretch) -> Bool {
  from.thread != to.thread and may_conflict(exit_of(threads, from), entry_of(threads, to))
}

fn entry_of(threads: [Thread], stretch: Stretch) -> Access {
  threads[stretch.thread].access_at(stretch.first)
}

fn exit_of(threads: [Thread], stretch: Stretch) -> Access {
  threads[stretch.thread].access_at(stretch.exit())
}
