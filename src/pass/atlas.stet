// Maps where all the threads lead, as if any of them could be visited any number of times.
//
// In code with a main loop, a search for cycles ends after a thread or two. In other code it may
// go through every class of every thread, and would do so again for each of them. The atlas is made
// just once, by groups, and its distances are never more than the real ones. So a group that's out
// of its reach needs no search, and a way that keeps to its distances is a shortest one.
import bitset { BitSet }
import parallel
import ../checks/confinement { Exits, Region }
import ../spec/class_cycles { has_no_cycle }
import ./sharing { Leg, Member, Sharing }

// Mapping takes about this many steps for each two shared groups.
const steps_per_group_pair = 4

// A thread is nearly a copy of another if that one has at least this much of its groups.
const near_copy_percent = 90

// For more classes than this, one search is usually quicker than following the atlas to each.
const max_followed = 32

// Its lists are by group.
pub type Atlas {
  pub readonly sharing: read Sharing,
  exits: List<Exits>,
  reaches: List<BitSet?>,  // the groups that each leads to, unless that's all the shared ones
  distances: List<List<Distance>>,  // to each shared group, from every group
}
  claim every start, reach in @reaches { is_reach(@sharing, start, reach) }

spec fn is_reach(sharing: Sharing, start: Int, reach: BitSet?) -> Bool {
  if reach is some(groups) { confinement.has_every_first(sharing, start, groups) } else { true }
}

// The fewest legs between leaving a thread by one group and entering a thread by another. A way
// that hasn't changed cell yet has to do so first.
type Distance { if_changed: u8 = far, if_unchanged: u8 = far }

// This far or further, or out of reach.
const far: u8 = 255

// An atlas pays where threads are nearly copies, since then a leg that one has, the rest have too.
// Judging such a thread takes at least one step for each two of its classes.
pub fn is_worth_mapping(sharing: Sharing) -> Bool {
  shared = sharing.members.count(members => not members.is_empty())
  cost = shared * max(steps_per_group_pair * shared, sharing.members.size)
  if sharing.group_of.sum(groups => groups.size.pow(2)) < cost { return false }

  var seen = List<BitSet>(), repeated_work = 0
  for groups in sharing.group_of {
    own = BitSet.of(groups.map(group => Size(group)))
    if seen.any(other => 100 * own.count_shared(other) >= near_copy_percent * groups.size) {
      repeated_work += groups.size.pow(2)
    } else {
      seen.push(own)
    }
  }

  repeated_work >= cost
}

pub fn Atlas.new(sharing: Sharing) -> Atlas {
  claim identical(result.sharing, sharing)

  exits = confinement.exits_of(sharing)
  surveys = parallel.filled_by(exits.size, start => Survey(sharing, exits, start))
  distances = parallel.filled_by(exits.size, goal => distances_to(surveys, goal))
  Atlas { sharing, exits, reaches: surveys.map(survey => survey.reach), distances }
}

// Where a way can go from one group, and how far that is. It's empty if the group isn't shared.
type Survey { reach: BitSet? = none, if_changed: List<u8> = [], if_unchanged: List<u8> = [] }

fn Survey.new(sharing: Sharing, exits: [Exits], start: Size) -> Survey {
  proved require confinement.has_every_leg(sharing, exits)
  claim is_reach(sharing, start, result.reach)

  if sharing.members[start].is_empty() { return Survey {} }
  (if_changed, region) = explore(sharing, exits, start, true)
  (if_unchanged, _) = explore(sharing, exits, start, false)
  if (every group, members in sharing.members { members.is_empty() or region.entered.has(group) }) {
    return Survey { if_changed, if_unchanged }
  }

  if not confinement.confines(sharing, exits, region, start) { panic("the atlas left out a way") }
  Survey { reach: region.entered, if_changed, if_unchanged }
}

// A breadth-first search. Returns the distances, and where it has been since it changed cell.
fn explore(sharing: Sharing, exits: [Exits], start: Size, has_changed: Bool) -> (List<u8>, Region) {
  var distances = List.filled(exits.size, far), regions = [Region {}, Region {}]
  var queue: List<(Size, Bool, u8)> = [(start, has_changed, 0)], done = 0
  regions[Int(has_changed)].left.add(start)
  while queue.get(done) is some((left, is_changed, legs)) {
    done += 1
    further = if legs == far { far } else { legs + 1 }
    for group in sharing.conflicts[left] {
      if not regions[Int(is_changed)].entered.add(group) { continue }
      if is_changed { distances[group] = legs }
      if exits[group].can_stay and regions[Int(is_changed)].left.add(group) {
        queue.push((group, is_changed, further))
      }

      if regions[1].left.has_all(exits[group].changing) { continue }
      for exit in exits[group].changing.iter() {
        if regions[1].left.add(exit) { queue.push((exit, true, further)) }
      }
    }
  }

  (distances, regions[1])
}

// A way is steered by the distances to one goal, so those are kept together.
fn distances_to(surveys: [Survey], goal: Size) -> List<Distance> {
  if surveys[goal].if_changed.is_empty() { return [] }
  surveys.map(from => {
    if from.if_changed.is_empty() { return Distance {} }
    Distance { if_changed: from.if_changed[goal], if_unchanged: from.if_unchanged[goal] }
  })
}

// Those of a thread's `firsts` that are out of reach from `second`.
pub fn Atlas.out_of_reach(self, home: Size, firsts: BitSet, second: Size) -> BitSet {
  claim every first: Int {
    if result.has(first) { has_no_cycle(@sharing, home, first, second) }
  }

  groups = @sharing.group_of[home]
  var ruled_out = BitSet.new()
  if @reaches[groups[second]] is some(reach) {
    for first in firsts.iter() {
      if not reach.has(groups[first]) { ruled_out.add(first) }
    }
  }

  ruled_out
}

// Whether it has a way from `second` to each of `firsts` that visits no thread twice. The way to
// one serves for all that its last leg could go on to.
pub fn Atlas.leads_to_all(self, home: Size, firsts: BitSet, second: Size) -> Bool {
  groups = @sharing.group_of[home]
  var last_exits = BitSet.new(), missed = List<Size>()
  for first in firsts.iter() {
    if @conflicts_with_any(groups[first], last_exits) { continue }
    course = @steer(home, first, second, _ => true) else {
      missed.push(first)
      continue
    }

    last = course.legs.last() else panic("a way has changed cell")
    its_groups = @sharing.group_of[last.thread]
    for exit in @sharing.threads[last.thread].later[last.entry].iter() {
      last_exits.add(its_groups[exit])
    }
  }

  missed.all(first => @conflicts_with_any(groups[first], last_exits))
}

fn Atlas.conflicts_with_any(self, group: Size, others: BitSet) -> Bool {
  @sharing.conflicts[group].any(rival => others.has(rival))
}

// The ways back that one round of a search would find, in the order that it would find them. It's
// none unless the atlas has the way to every one of `firsts`.
pub fn Atlas.ways_back(
  self,
  home: Size,
  firsts: BitSet,
  second: Size,
  tracked: [u32],
) -> List<Course>? {
  if firsts.count() > max_followed { return none }

  var courses = List<Course>()
  for first in firsts.iter() {
    courses.push(try @steer(home, first, second, thread => tracked.has(thread)))
  }

  courses.sort_by(course => (course.legs.size, course.ranks[..]))
  courses
}

// A way back to the class `first`. A search finds shorter ways first, and then goes by `ranks`.
pub type Course { pub readonly first: Size, pub readonly legs: List<Leg>, ranks: List<Rank> }

// Sorts the legs that can follow one exit as a search tries them. `conflict` is which of that
// exit's conflicts a leg enters by.
data Rank { conflict: Size, thread: u32, changes_cell: Bool, exit: Size }

Rank is Ordered

// The first of the shortest ways back that visit no tracked thread twice. It never turns back, so
// it's none if the atlas leads to a leg that no free thread has.
fn Atlas.steer(
  self,
  home: Size,
  first: Size,
  second: Size,
  is_tracked: fn(u32) -> Bool,
) -> Course? {
  distances = @distances[@sharing.group_of[home][first]]
  var left = @sharing.group_of[home][second], has_changed = false
  size = distances[left].if_unchanged
  if size == far { return none }

  var course = Course { first, legs: [], ranks: [] }
  course.legs.reserve(size)
  course.ranks.reserve(size)
  for rest in reverse 0..Int(size) {
    (leg, rank) = try @first_leg(
      left,
      thread => thread != home
        and thread != course.legs.last()?.thread
        and not (is_tracked(thread) and course.legs.any(each => each.thread == thread)),
      (exit, changes_cell) => {
        distance = distances[exit]
        rest
          == if has_changed or changes_cell { distance.if_changed } else { distance.if_unchanged }
      },
    )

    course.legs.push(leg)
    course.ranks.push(rank)
    left = @sharing.group_of[leg.thread][leg.exit]
    if rank.changes_cell { has_changed = true }
  }

  course
}

// The first leg after the group `left` that's in a free thread, and leaves by a group that's on
// course.
fn Atlas.first_leg(
  self,
  left: Size,
  is_free: fn(u32) -> Bool,
  is_on_course: fn(Size, Bool) -> Bool,
) -> (Leg, Rank)? {
  for conflict, group in @sharing.conflicts[left] {
    stays = @exits[group].can_stay and is_on_course(group, false)
    if not stays and not @exits[group].changing.iter().any(exit => is_on_course(exit, true)) {
      continue
    }

    for Member { thread, class: entry } in @sharing.members[group] {
      if not is_free(thread) { continue }
      if stays {
        rank = Rank { conflict, thread, changes_cell: false, exit: entry }
        return (Leg { thread, entry, exit: entry }, rank)
      }

      for exit in @sharing.threads[thread].later[entry].iter() {
        if not is_on_course(@sharing.group_of[thread][exit], true) { continue }
        rank = Rank { conflict, thread, changes_cell: true, exit }
        return (Leg { thread, entry, exit: u32(exit) }, rank)
      }
    }
  }

  none
}
