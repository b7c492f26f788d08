// The proof that the checks, taken together, leave no pair on a cycle without its fence. Nothing
// here is built into the program.
import ../input/bytecode { Stretch, Thread }
import ../input/reordering { Table }
import ../pass/cycles { Judgment }
import ../pass/sharing { Leg, Sharing }
import ../spec/class_cycles { can_cross, has_no_cycle, is_leg, is_way_back }
import ../spec/criticality {
  access_at, is_cycle, is_in_order, is_link, is_ordered, is_safe, is_stretch, repeats_no_thread,
}
import ./conflicts
import ./coverage
import ./orders

pub proof fn checks_suffice(
  threads: [Thread],
  reorderings: Table,
  sharing: Sharing,
  judgments: [Judgment],
) {
  require conflicts.describes(sharing, judgments, threads)
  require every home, judgment in judgments {
    cycles.misses_no_pair(sharing, reorderings, home, judgment.critical)
      and coverage.is_fenced(threads[home].code, reorderings, judgment)
  }

  claim is_safe(threads, reorderings)

  prove every pair: Stretch {
    every way_back: List<Stretch> {
      if is_cycle(threads, pair, way_back)
          and repeats_no_thread(way_back)
          and pair.second is some(second) {
        is_ordered(threads[pair.thread].code, reorderings, pair.first, second)
      }
    }
  } by {
    cycle_has_legs(threads, sharing, judgments, pair, way_back)
    pair_is_ordered(threads, reorderings, sharing, judgments, pair)
  }
}

spec fn class_at(threads: [Thread], judgments: [Judgment], thread: Size, at: Size) -> u32? {
  if thread >= min(min(threads.size, judgments.size), 1 << 32) { return none }
  judgments[thread].classes.get(try access_at(threads[thread].code, at))
}

spec fn has_classes(threads: [Thread], judgments: [Judgment], stretch: Stretch) -> Bool {
  class_at(threads, judgments, stretch.thread, stretch.first) is not none
    and class_at(threads, judgments, stretch.thread, stretch.exit()) is not none
}

// The zeros stand in for classes that a stretch on a cycle is proved to have.
spec fn leg_of(threads: [Thread], judgments: [Judgment], stretch: Stretch) -> Leg {
  Leg {
    thread: u32.of(stretch.thread) else 0,
    entry: class_at(threads, judgments, stretch.thread, stretch.first) else 0,
    exit: class_at(threads, judgments, stretch.thread, stretch.exit()) else 0,
  }
}

proof fn link_crosses(
  threads: [Thread],
  sharing: Sharing,
  judgments: [Judgment],
  from: Stretch,
  to: Stretch,
) {
  require conflicts.has_every_conflict(sharing, judgments, threads), is_link(threads, from, to)
  claim can_cross(sharing, leg_of(threads, judgments, from), leg_of(threads, judgments, to))
  claim class_at(threads, judgments, from.thread, from.exit()) is not none
  claim class_at(threads, judgments, to.thread, to.first) is not none
}

proof fn stretch_is_leg(
  threads: [Thread],
  sharing: Sharing,
  judgments: [Judgment],
  stretch: Stretch,
) {
  require conflicts.describes(sharing, judgments, threads)
  require is_stretch(threads, stretch), has_classes(threads, judgments, stretch)
  claim is_leg(sharing, leg_of(threads, judgments, stretch))
  claim if stretch.second is not none {
    sharing.can_change_cell(leg_of(threads, judgments, stretch))
  }
}

// A cycle of instructions gives one of classes, which the search can't have ruled out.
proof fn cycle_has_legs(
  threads: [Thread],
  sharing: Sharing,
  judgments: [Judgment],
  pair: Stretch,
  way_back: [Stretch],
) {
  require conflicts.describes(sharing, judgments, threads), way_back.size <= 1 << 48
  require is_cycle(threads, pair, way_back), repeats_no_thread(way_back)

  spec own = leg_of(threads, judgments, pair)
  claim has_classes(threads, judgments, pair)
  claim not has_no_cycle(sharing, pair.thread, own.entry, own.exit)

  legs = way_back.map(stretch => leg_of(threads, judgments, stretch))
  link_crosses(threads, sharing, judgments, pair, way_back[0])
  link_crosses(threads, sharing, judgments, way_back[way_back.size - 1], pair)
  prove every at in 0..legs.size {
    is_leg(sharing, legs[at])
      and legs[at].thread == way_back[at].thread
      and (way_back[at].second is none or sharing.can_change_cell(legs[at]))
      and (at == 0 or can_cross(sharing, legs[at - 1], legs[at]))
  } by {
    if at > 0 {
      link_crosses(threads, sharing, judgments, way_back[at - 1], way_back[at])
    }

    if at + 1 < legs.size {
      link_crosses(threads, sharing, judgments, way_back[at], way_back[at + 1])
    }

    stretch_is_leg(threads, sharing, judgments, way_back[at])
  }

  prove is_way_back(sharing, own, legs)
}

proof fn pair_is_ordered(
  threads: [Thread],
  reorderings: Table,
  sharing: Sharing,
  judgments: [Judgment],
  pair: Stretch,
) {
  spec home = pair.thread
  spec own = leg_of(threads, judgments, pair)

  require has_classes(threads, judgments, pair), home < sharing.threads.size
  require is_in_order(threads[home].code, pair.first, pair.exit())
  require orders.has_every_order(sharing.threads[home], judgments[home].classes, threads[home].code)
  require not has_no_cycle(sharing, home, own.entry, own.exit)
  require cycles.misses_no_pair(sharing, reorderings, home, judgments[home].critical)
  require coverage.is_fenced(threads[home].code, reorderings, judgments[home])

  claim is_ordered(threads[home].code, reorderings, pair.first, pair.exit())
}
