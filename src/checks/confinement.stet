// The check that no cycle gets out of a region of groups. It's proved, and it trusts nothing from
// the search that found the region.
import bitset { BitSet }
import parallel
import ../pass/sharing { Leg, Member, Sharing }
import ../spec/class_cycles { can_cross, group_of, has_no_cycle, is_leg, is_way_back }

// How a leg that enters by one group can leave, in any thread: by one of the groups in `changing`,
// or as a single store.
pub data Exits { changing: BitSet = BitSet.new(), can_stay: Bool = false }

spec fn has_legs_of(sharing: Sharing, member: Member, exits: Exits) -> Bool {
  every exit: u32 {
    if is_leg(sharing, Leg { thread: member.thread, entry: member.class, exit }) {
      (exit == member.class and exits.can_stay)
        or (group_of(sharing, member.thread, exit) is some(left) and exits.changing.has(left))
    }
  }
}

pub spec fn has_every_leg(sharing: Sharing, exits: [Exits]) -> Bool {
  exits.size == sharing.members.size and every group, members in sharing.members {
    every member in members { has_legs_of(sharing, member, exits[group]) }
  }
}

pub fn exits_of(sharing: Sharing) -> List<Exits> {
  claim has_every_leg(sharing, result)

  parallel.map(sharing.members, members => exits_from(sharing, members))
}

fn exits_from(sharing: Sharing, members: [Member]) -> Exits {
  claim every member in members { has_legs_of(sharing, member, result) }

  var exits = Exits {}
  for member in members { exits.add_legs(sharing, member) }
  exits
}

fn Exits.add_legs(edit self, sharing: Sharing, member: Member) {
  claim has_legs_of(sharing, member, self)
  claim @changing.has_all(old @changing) and (@can_stay or not old @can_stay)

  classes = sharing.threads[member.thread]
  if classes.accesses[member.class].kind != :load { @can_stay = true }
  for exit in classes.later[member.class].list() {
    @changing.add(sharing.group_of[member.thread][exit])
  }
}

// The groups that some ways have entered threads by, and those that they've left by.
pub data Region { entered: BitSet = BitSet.new(), left: BitSet = BitSet.new() }

// In any thread, a pair whose second is in group `start` is on no cycle unless its first is in one
// of `groups`.
pub spec fn has_every_first(sharing: Sharing, start: Int, groups: BitSet) -> Bool {
  every home, its_groups in sharing.group_of {
    every second, left in its_groups {
      every first, entered in its_groups {
        if left == start and not groups.has(entered) { has_no_cycle(sharing, home, first, second) }
      }
    }
  }
}

pub fn confines(sharing: Sharing, exits: [Exits], region: Region, start: Size) -> Bool {
  proved require has_every_leg(sharing, exits)
  claim if result { has_every_first(sharing, start, region.entered) }

  if not region.left.has(start) or not check_closed(sharing, exits, region) { return false }
  proof no_way_out(sharing, exits, region, start)
  true
}

spec fn is_closed(sharing: Sharing, exits: [Exits], region: Region) -> Bool {
  (every left, rivals in sharing.conflicts {
    if region.left.has(left) {
      every group in rivals { region.entered.has(group) }
    }
  })
    and every group, its in exits {
      if region.entered.has(group) {
        region.left.has_all(its.changing) and (region.left.has(group) or not its.can_stay)
      }
    }
}

fn check_closed(sharing: Sharing, exits: [Exits], region: Region) -> Bool {
  claim if result { is_closed(sharing, exits, region) }

  region.left.list().all(left => sharing.conflicts[left].all(group => region.entered.has(group)))
    and region.entered.list().all(group => {
      region.left.has_all(exits[group].changing)
        and (region.left.has(group) or not exits[group].can_stay)
    })
}

spec fn leaves_within(sharing: Sharing, region: Region, leg: Leg) -> Bool {
  group_of(sharing, leg.thread, leg.exit) is some(left) and region.left.has(left)
}

proof fn way_stays_within(
  sharing: Sharing,
  exits: [Exits],
  region: Region,
  pair: Leg,
  legs: [Leg],
  at: Int,
) {
  require has_every_leg(sharing, exits), is_closed(sharing, exits, region)
  require is_way_back(sharing, pair, legs),
    leaves_within(sharing, region, pair),
    0 <= at < legs.size
  claim leaves_within(sharing, region, legs[at])

  if at > 0 { way_stays_within(sharing, exits, region, pair, legs, at - 1) }
  prove can_cross(sharing, if at == 0 { pair } else { legs[at - 1] }, legs[at])
}

proof fn no_way_out(sharing: Sharing, exits: [Exits], region: Region, start: Size) {
  require has_every_leg(sharing, exits), is_closed(sharing, exits, region), region.left.has(start)
  claim has_every_first(sharing, start, region.entered)

  prove every pair: Leg {
    every legs: List<Leg> {
      if is_way_back(sharing, pair, legs) and leaves_within(sharing, region, pair) {
        group_of(sharing, pair.thread, pair.entry) is some(entered) and region.entered.has(entered)
      }
    }
  } by {
    way_stays_within(sharing, exits, region, pair, legs, legs.size - 1)
  }
}
