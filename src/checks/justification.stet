// The check that a fence has a reason: a pair that needs just that fence, on a real cycle.
import parallel
import ../input/bytecode { Access, Stretch, Thread }
import ../input/reordering { Table }
import ../pass/pass { Placed }
import ../pass/sharing
import ../spec/criticality { access_at, is_cycle, is_link, is_stretch, repeats_no_thread }
import ./reach { Explorer, Landmarks }

// With more threads than this, NOTES.md lets a cycle visit one of them twice. It's one more than
// `exhaustion.max_tracked`, but is written out, so that lowering that can't weaken the claim.
const max_exact_threads = 9

// Whether another thread can make an access that conflicts with this one.
pub spec fn is_contended(threads: [Thread], home: Int, access: Access) -> Bool {
  any other, thread in threads {
    other != home and any at in 0..thread.code.size {
      access_at(thread.code, at) is some(rival) and criticality.conflict(access, rival)
    }
  }
}

// The fence's pair is two accesses to contended memory, and the table asks for exactly this fence,
// either for the pair, or for an atomic in place of its first access.
pub spec fn has_cause(threads: [Thread], reorderings: Table, home: Size, placed: Placed) -> Bool {
  home < threads.size
    and access_at(threads[home].code, placed.pair.first) is some(first)
    and access_at(threads[home].code, placed.pair.second) is some(second)
    and is_contended(threads, home, first)
    and is_contended(threads, home, second)
    and (criticality.fence_between(reorderings, first, second) == placed.fence
      or criticality.fence_between(reorderings, Access { ..first, kind: :update }, second)
        == placed.fence)
}

// The cycle that's printed for the fence is a real one.
pub spec fn has_cycle(threads: [Thread], home: Size, placed: Placed) -> Bool {
  pair = Stretch { thread: home, first: placed.pair.first, second: placed.pair.second }
  is_cycle(threads, pair, placed.way_back)
    and (threads.size > max_exact_threads or repeats_no_thread(placed.way_back))
}

pub fn are_justified(threads: [Thread], reorderings: Table, fences: [List<Placed>]) -> Bool {
  claim if result {
    every home, its_fences in fences {
      every placed in its_fences {
        has_cause(threads, reorderings, home, placed) and has_cycle(threads, home, placed)
      }
    }
  }

  landmarks = parallel.map(threads, thread => Landmarks(thread.code))
  verdicts = parallel.filled_by(fences.size, home => {
    are_justified_in(threads, landmarks, reorderings, home, fences[home])
  })

  not verdicts.has(false)
}

spec fn are_true(landmarks: [Landmarks], threads: [Thread]) -> Bool {
  landmarks.size == threads.size
    and every at, thread in threads { landmarks[at].are_true_of(thread.code) }
}

fn are_justified_in(
  threads: [Thread],
  landmarks: [Landmarks],
  reorderings: Table,
  home: Size,
  fences: [Placed],
) -> Bool {
  proved require are_true(landmarks, threads)
  claim if result {
    every placed in fences {
      has_cause(threads, reorderings, home, placed) and has_cycle(threads, home, placed)
    }
  }

  var explorer = Explorer()
  for placed in fences {
    if not is_justified(threads, landmarks, reorderings, home, placed, edit explorer) {
      return false
    }
  }

  true
}

fn is_justified(
  threads: [Thread],
  landmarks: [Landmarks],
  reorderings: Table,
  home: Size,
  placed: Placed,
  edit explorer: Explorer,
) -> Bool {
  proved require are_true(landmarks, threads)
  claim if result { has_cause(threads, reorderings, home, placed) }
  claim if result { has_cycle(threads, home, placed) }

  :access(first) = threads[home].code[placed.pair.first].op else return false
  :access(second) = threads[home].code[placed.pair.second].op else return false
  if reorderings.fence_for(first.kind, second.kind) != placed.fence
      and reorderings.fence_for(:update, second.kind) != placed.fence {
    return false
  }

  pair = Stretch { thread: home, first: placed.pair.first, second: placed.pair.second }
  check_cycle(threads, landmarks, pair, placed.way_back, edit explorer)
    and (threads.size > max_exact_threads or has_distinct_threads(placed.way_back))
}

fn check_cycle(
  threads: [Thread],
  landmarks: [Landmarks],
  pair: Stretch,
  way: [Stretch],
  edit explorer: Explorer,
) -> Bool {
  proved require are_true(landmarks, threads)
  claim if result { is_cycle(threads, pair, way) }

  for at, stretch in way {
    invariant every done in 0..at {
      is_stretch(threads, way[done]) and way[done].thread != pair.thread
    }

    if stretch.thread == pair.thread { return false }
    if not check_stretch(threads, landmarks, stretch, edit explorer) { return false }
  }

  check_stretch(threads, landmarks, pair, edit explorer)
    and way.any(stretch => stretch.second is not none)
    and check_link(threads, pair, way[0])
    and (every at in 1..way.size { check_link(threads, way[at - 1], way[at]) })
    and check_link(threads, way[way.size - 1], pair)
}

fn check_stretch(
  threads: [Thread],
  landmarks: [Landmarks],
  stretch: Stretch,
  edit explorer: Explorer,
) -> Bool {
  proved require are_true(landmarks, threads)
  claim if result { is_stretch(threads, stretch) }

  code = threads[stretch.thread].code
  marks = landmarks[stretch.thread]
  :access(entry) = code[stretch.first].op else return false
  if not marks.show_live(code, stretch.first) { return false }

  second = stretch.second else return entry.kind != :load
  :access(exit) = code[second].op else return false
  not entry.has_cell_of(exit)
    and marks.show_live(code, second)
    and marks.show_order(code, stretch.first, second, edit explorer)
}

fn check_link(threads: [Thread], from: Stretch, to: Stretch) -> Bool {
  claim if result and is_stretch(threads, from) and is_stretch(threads, to) {
    is_link(threads, from, to)
  }

  from.thread != to.thread
    and threads[from.thread].code[from.exit()].op is :access(exit)
    and threads[to.thread].code[to.first].op is :access(entry)
    and sharing.may_conflict(exit, entry)
}

fn has_distinct_threads(way: [Stretch]) -> Bool {
  claim if result { repeats_no_thread(way) }

  every at, stretch in way { way[..at].all(earlier => earlier.thread != stretch.thread) }
}
