// The check that a search for cycles gave up only when there was nowhere left to go. It's proved,
// and it trusts nothing from the search.
import bitset { BitSet }
import ../pass/sharing { Leg, Member, Sharing }
import ../spec/class_cycles { can_cross, group_of, has_no_cycle, is_leg, is_way_back }

// Where a search has been, by the ways that belong to one layer.
pub data Covered {
  exits: List<BitSet>,     // by thread, the classes that it has left by
  opened: read BitSet,     // the groups that it has come to
  opened_by: [u32],        // by group, the thread that it came from
  exhausted: read BitSet,  // the groups that it has come to from a second thread too
}

// Whether a way can go on into a thread's class of this group.
fn Covered.admits(self, group: Size, thread: Size) -> Bool {
  @opened.has(group)
    and (@exhausted.has(group) or (group < @opened_by.size and @opened_by[group] != thread))
}

// Whether this group admits every thread but the visitor.
fn Covered.has_visit(self, group: Size, visitor: Size) -> Bool {
  @opened.has(group)
    and (@exhausted.has(group) or (group < @opened_by.size and @opened_by[group] == visitor))
}

// A finished round of a search from one class. A layer's number has `changed_cell` if its ways
// have left the cell that they began on, and then a bit for each tracked thread that they've
// visited.
pub data Round { home: Size, second: Size, tracked: [u32], layers: List<Covered> }

pub const changed_cell: u16 = 1

// The most threads that a round may track. Each doubles its layers, which a u16 has to number.
pub const max_tracked = 8
const max_layers = 2 << max_tracked

fn bit_of(tracked: [u32], thread: u32) -> u16 {
  if tracked.find(thread) is some(rank) and rank < max_tracked { u16(2) << rank } else { 0 }
}

// Whether the round shows that no cycle leads from its class back to any of `firsts`.
pub fn rules_out(sharing: Sharing, round: Round, firsts: BitSet) -> Bool {
  claim if result {
    every first: Int {
      if firsts.has(first) { has_no_cycle(sharing, round.home, first, round.second) }
    }
  }

  if not check_closed(sharing, round) { return false }
  for first in firsts.list() {
    group = sharing.group_of[round.home][first]
    if can_close(round, group) { return false }
    proof no_way_home(sharing, round, first, group)
  }

  true
}

// Whether a way that has changed cell can go on into the home thread's class of this group.
fn can_close(round: Round, group: u32) -> Bool {
  any visited, layer in round.layers {
    visited & changed_cell != 0 and layer.admits(group, round.home)
  }
}

// The round has its start, and whatever comes next after anything that it has.
spec fn is_closed(sharing: Sharing, round: Round) -> Bool {
  round.layers.size > 0
    and is_followed(sharing, round.layers[0], round.home, round.second)
    and (every layer in round.layers { follows_exits(sharing, layer) })
    and every visited in 0..round.layers.size {
      visited < max_layers and enters_groups(sharing, round, u16(visited))
    }
}

fn check_closed(sharing: Sharing, round: Round) -> Bool {
  claim if result { is_closed(sharing, round) }

  round.layers.size <= max_layers
    and check_followed(sharing, round.layers[0], round.home, round.second)
    and (round.layers.all(layer => check_exits(sharing, layer)))
    and every visited in 0..round.layers.size { check_groups(sharing, round, u16(visited)) }
}

spec fn is_followed(sharing: Sharing, layer: Covered, thread: Size, exit: Int) -> Bool {
  group_of(sharing, thread, exit) is some(left)
    and left < sharing.conflicts.size
    and every group in sharing.conflicts[left] { layer.has_visit(group, thread) }
}

fn check_followed(sharing: Sharing, layer: Covered, thread: Size, exit: Size) -> Bool {
  claim if result { is_followed(sharing, layer, thread, exit) }

  sharing.conflicts[sharing.group_of[thread][exit]].all(group => layer.has_visit(group, thread))
}

spec fn follows_exits(sharing: Sharing, layer: Covered) -> Bool {
  every thread, exits in layer.exits {
    every exit: u32 {
      if exits.has(exit) { is_followed(sharing, layer, thread, exit) }
    }
  }
}

fn check_exits(sharing: Sharing, layer: Covered) -> Bool {
  claim if result { follows_exits(sharing, layer) }

  every thread, exits in layer.exits {
    exits.list().all(exit => check_followed(sharing, layer, thread, exit))
  }
}

spec fn enters_groups(sharing: Sharing, round: Round, visited: u16) -> Bool {
  visited < round.layers.size and every group, members in sharing.members {
    every member in members {
      if round.layers[visited].admits(group, member.thread) {
        is_entered(sharing, round, visited, member)
      }
    }
  }
}

fn check_groups(sharing: Sharing, round: Round, visited: u16) -> Bool {
  claim if result { enters_groups(sharing, round, visited) }

  layer = round.layers[visited]
  layer.opened.list().all(group => {
    sharing.members[group].all(member => {
      not layer.admits(group, member.thread) or check_entered(sharing, round, visited, member)
    })
  })
}

// Unless the member's thread is barred, the round has the end of each leg that begins there.
spec fn is_entered(sharing: Sharing, round: Round, visited: u16, member: Member) -> Bool {
  bit = bit_of(round.tracked, member.thread)
  member.thread == round.home or visited & bit != 0 or every exit: u32 {
    leg = Leg { thread: member.thread, entry: member.class, exit }
    if is_leg(sharing, leg) {
      has_exit(round, visited | bits_of(sharing, round, leg), member.thread, exit)
    }
  }
}

// What a leg adds to the number of a way's layer.
spec fn bits_of(sharing: Sharing, round: Round, leg: Leg) -> u16 {
  bit = bit_of(round.tracked, leg.thread)
  if sharing.can_change_cell(leg) { bit | changed_cell } else { bit }
}

spec fn has_exit(round: Round, visited: u16, thread: u32, exit: u32) -> Bool {
  visited < round.layers.size
    and thread < round.layers[visited].exits.size
    and round.layers[visited].exits[thread].has(exit)
}

fn check_entered(sharing: Sharing, round: Round, visited: u16, member: Member) -> Bool {
  claim if result { is_entered(sharing, round, visited, member) }

  bit = bit_of(round.tracked, member.thread)
  if member.thread == round.home or visited & bit != 0 { return true }

  classes = sharing.threads[member.thread]
  staying = round.layers[visited | bit].exits[member.thread]
  changing = round.layers[visited | (bit | changed_cell)].exits[member.thread]
  changing.has_all(classes.later[member.class])
    and (staying.has(member.class) or classes.accesses[member.class].kind == :load)
}

// The layer of a way's first legs.
spec fn visited_by(sharing: Sharing, round: Round, legs: [Leg], count: Int) -> u16 {
  if not 0 < count <= legs.size { return 0 }
  visited_by(sharing, round, legs, count - 1) | bits_of(sharing, round, legs[count - 1])
}

proof fn bit_is_clear(sharing: Sharing, round: Round, legs: [Leg], count: Int, thread: u32) {
  require 0 <= count <= legs.size, every at in 0..count { legs[at].thread != thread }
  claim visited_by(sharing, round, legs, count) & bit_of(round.tracked, thread) == 0

  if count > 0 {
    bit_is_clear(sharing, round, legs, count - 1, thread)
    prove bits_of(sharing, round, legs[count - 1]) & bit_of(round.tracked, thread) == 0
  }
}

proof fn change_is_kept(sharing: Sharing, round: Round, legs: [Leg], count: Int) {
  require 0 <= count <= legs.size
  claim if (any at in 0..count { sharing.can_change_cell(legs[at]) }) {
    visited_by(sharing, round, legs, count) & changed_cell != 0
  }

  if count > 0 { change_is_kept(sharing, round, legs, count - 1) }
}

// A way back never leaves a closed round.
proof fn way_is_covered(sharing: Sharing, round: Round, pair: Leg, legs: [Leg], at: Int) {
  require is_closed(sharing, round), is_way_back(sharing, pair, legs), 0 <= at <= legs.size
  require pair.thread == round.home, pair.exit == round.second

  spec last = if at == 0 { pair } else { legs[at - 1] }
  spec visited = visited_by(sharing, round, legs, at)
  claim visited < round.layers.size
    and is_followed(sharing, round.layers[visited], last.thread, last.exit)

  if at > 0 {
    way_is_covered(sharing, round, pair, legs, at - 1)
    bit_is_clear(sharing, round, legs, at - 1, last.thread)
    before = visited_by(sharing, round, legs, at - 1)
    prove can_cross(sharing, if at == 1 { pair } else { legs[at - 2] }, last)
    prove enters_groups(sharing, round, before)
    prove has_exit(round, visited, last.thread, last.exit)
  }
}

proof fn no_way_home(sharing: Sharing, round: Round, first: Int, group: u32) {
  require is_closed(sharing, round), group_of(sharing, round.home, first) == group
  require not can_close(round, group)
  claim has_no_cycle(sharing, round.home, first, round.second)

  prove every pair: Leg {
    every legs: List<Leg> {
      if pair.thread == round.home and pair.entry == first and pair.exit == round.second {
        not is_way_back(sharing, pair, legs)
      }
    }
  } by {
    if is_way_back(sharing, pair, legs) {
      way_is_covered(sharing, round, pair, legs, legs.size)
      change_is_kept(sharing, round, legs, legs.size)
    }
  }
}
