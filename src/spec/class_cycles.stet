// What the claims mean by a cycle among classes of access, which is all that the search sees.
// Nothing here is built into the program.
import ../pass/sharing { Leg, Member, Sharing }

pub spec fn group_of(sharing: Sharing, thread: Int, class: Int) -> u32? {
  if 0 <= thread < sharing.group_of.size { sharing.group_of[thread].get(class) } else { none }
}

// Whether a cycle can cross from the end of one leg to the start of another.
pub spec fn can_cross(sharing: Sharing, from: Leg, to: Leg) -> Bool {
  from.thread != to.thread
    and group_of(sharing, from.thread, from.exit) is some(left)
    and group_of(sharing, to.thread, to.entry) is some(entered)
    and left < sharing.conflicts.size
    and sharing.conflicts[left].has(entered)
    and entered < sharing.members.size
    and sharing.members[entered].has(Member { thread: to.thread, class: to.entry })
}

pub spec fn is_leg(sharing: Sharing, leg: Leg) -> Bool {
  if leg.thread >= sharing.threads.size { return false }
  classes = sharing.threads[leg.thread]
  sharing.can_change_cell(leg)
    or (leg.entry == leg.exit
      and leg.entry < classes.accesses.size
      and classes.accesses[leg.entry].kind != :load)
}

// This is `criticality.is_cycle`, for classes in place of instructions, with no thread repeated.
pub spec fn is_way_back(sharing: Sharing, pair: Leg, legs: [Leg]) -> Bool {
  (any leg in legs { sharing.can_change_cell(leg) })
    and (every leg in legs { is_leg(sharing, leg) and leg.thread != pair.thread })
    and can_cross(sharing, pair, legs[0])
    and (every at in 1..legs.size { can_cross(sharing, legs[at - 1], legs[at]) })
    and can_cross(sharing, legs[legs.size - 1], pair)
    and every later in 0..legs.size {
      every earlier in 0..later { legs[earlier].thread != legs[later].thread }
    }
}

pub spec fn has_no_cycle(sharing: Sharing, home: Int, first: Int, second: Int) -> Bool {
  opaque
  every pair: Leg {
    every legs: List<Leg> {
      if pair.thread == home and pair.entry == first and pair.exit == second {
        not is_way_back(sharing, pair, legs)
      }
    }
  }
}
