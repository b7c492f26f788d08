// Finds the memory that threads share, and reduces each thread to the order of its accesses to it.
//
// Whether a pair is on a cycle depends only on what its two accesses do, and not on where they are.
// So a thread's accesses of one kind to one cell are treated together, as a *class*. An access that
// conflicts with nothing in another thread gets no class, and later steps never see it.
import bitset { BitSet }
import graph { Graph }
import parallel
import ../input/bytecode { Access, Op }
import ../input/reordering { Kind }
import ./flow { Flow, Gathered }

// One thread's classes, which are numbered in the order that they first appear.
pub data Classes {
  accesses: List<Access>,

  // For each class, those that can run after it, and those that can run before it. Classes of the
  // very same cell are left out, since the processor keeps them in order.
  later: List<BitSet>,
  earlier: List<BitSet>,
}

pub fn Classes.numbers(self) -> Map<Access, u32> {
  var numbers = Map<Access, u32>()
  for class, access in @accesses { numbers[access] = u32(class) }
  numbers
}

// Where a thread's classes are in its flow graph.
pub data Occurrences {
  of_node: List<u32?>,
  nodes: List<List<u32>>,  // by class
}

pub fn Occurrences.new(flow: Flow, numbers: Map<Access, u32>) -> Occurrences {
  of_node = flow.ops.map(op => class_of(numbers, op))
  var nodes = List.filled(numbers.size, List<u32>())
  for node, mark in of_node {
    if mark is some(class) { nodes[class].push(u32(node)) }
  }

  Occurrences { of_node, nodes }
}

pub fn Occurrences.class_at(self, node: Size) -> Size {
  @of_node[node] else panic("the node is a shared access")
}

pub fn class_of(numbers: Map<Access, u32>, op: Op) -> u32? {
  if op is :access(access) { numbers.get(access) } else { none }
}

pub data Member { thread: u32, class: u32 }

// The part of a cycle that's in one thread, from the class that it enters by to the one it leaves
// by.
pub data Leg { thread: u32, entry: u32, exit: u32 }

// Whether a leg can be two accesses to different cells. If not, it's a single store.
pub fn Sharing.can_change_cell(self, leg: Leg) -> Bool {
  leg.thread < @threads.size
    and leg.entry < @threads[leg.thread].later.size
    and @threads[leg.thread].later[leg.entry].has(leg.exit)
}

// A *group* is the classes that have the same access, in whichever threads. Nothing here says where
// an access is, so adding fences to the code doesn't change it.
pub data Sharing {
  threads: List<Classes>,
  groups: List<Group>,
  group_of: List<List<u32>>,    // by thread and class
  members: List<List<Member>>,  // by group
  conflicts: List<List<u32>>,   // by group, the groups that it conflicts with
}

// Whether two accesses may be to the same cell, and at least one of them stores.
pub fn may_conflict(a: Access, b: Access) -> Bool {
  may_overlap =
    a.variable == b.variable and (a.index is none or b.index is none or a.index == b.index)
  may_overlap and (a.kind != :load or b.kind != :load)
}

// An access, and the threads that make it.
pub data Group { access: Access, threads: List<Size> }

pub fn Sharing.new(flows: [Flow]) -> Sharing {
  var numbers = Map<Access, Size>(), groups = List<Group>()
  for thread, flow in flows {
    for op in flow.ops {
      :access(access) = op else continue
      number = numbers.get_or_insert(access, groups.size)
      if number == groups.size { groups.push(Group { access, threads: [] }) }
      if groups[number].threads.last() != thread { groups[number].threads.push(thread) }
    }
  }

  conflicts = find_conflicts(groups, numbers)
  threads = parallel.map(List.filled_by(flows.size, thread => thread), thread => {
    Classes(flows[thread], access => {
      conflicts[numbers[access]].any(rival => {
        groups[rival].threads.any(other => other != thread)
      })
    })
  })

  group_of = threads.map(classes => classes.accesses.map(access => u32(numbers[access])))
  var members = List.filled(groups.size, List<Member>())
  for thread, its_groups in group_of {
    for class, group in its_groups {
      members[group].push(Member { thread: u32(thread), class: u32(class) })
    }
  }

  Sharing { threads, groups, group_of, members, conflicts }
}

fn find_conflicts(groups: [Group], numbers: Map<Access, Size>) -> List<List<u32>> {
  var by_variable = Map<Size, List<Size>>()
  for number, group in groups {
    by_variable.get_or_insert(group.access.variable, []).push(number)
  }

  groups.map(group => {
    var rivals = List<u32>()
    access = group.access
    if access.index is none {
      for rival in by_variable[access.variable] {
        if may_conflict(access, groups[rival].access) { rivals.push(u32(rival)) }
      }
    } else {
      // A fixed cell has only six possible rivals, so there's no need to scan a large array.
      for index in [access.index, none] {
        for kind in Kind.all {
          rival = Access { ..access, kind, index }
          if may_conflict(access, rival) and numbers.get(rival) is some(number) {
            rivals.push(u32(number))
          }
        }
      }
    }

    rivals
  })
}

fn Classes.new(flow: Flow, is_shared: fn(Access) -> Bool) -> Classes {
  var numbers = Map<Access, u32>(), of_node = List<u32?>.filled(flow.ops.size, none)
  for node, op in flow.ops {
    :access(access) = op else continue
    if not numbers.has(access) and is_shared(access) { numbers[access] = u32(numbers.size) }
    of_node[node] = numbers.get(access)
  }

  later = classes_ahead(flow.forward, of_node, numbers)
  earlier = classes_ahead(flow.backward, of_node, numbers)
  Classes { accesses: numbers.keys(), later, earlier }
}

// For each class, the classes that its nodes lead to, apart from those of the very same cell.
fn classes_ahead(edges: Graph, of_node: [u32?], numbers: Map<Access, u32>) -> List<BitSet> {
  gathered = Gathered(edges, of_node)
  var ahead = List.filled(numbers.size, BitSet.new())
  for node, mark in of_node {
    class = mark else continue
    for next in edges.successors(node) { ahead[class].add_all(gathered.at(next)) }
  }

  for access, class in numbers {
    if access.index is none { continue }
    for kind in Kind.all {
      if numbers.get(Access { ..access, kind }) is some(twin) { ahead[class].remove(twin) }
    }
  }

  ahead
}

// A Sharing with plain words in place of its sets. Equal BitSets may differ in the room they hold,
// so a proof can't swap one Sharing for an equal one. It can swap equal keys.
pub data SharingKey {
  threads: List<ClassesKey>,
  groups: List<Group>,
  group_of: List<List<u32>>,
  members: List<List<Member>>,
  conflicts: List<List<u32>>,
}

pub data ClassesKey { accesses: List<Access>, later: List<List<u64>>, earlier: List<List<u64>> }

pub fn key_of(flows: [Flow]) -> SharingKey {
  Sharing { threads, groups, group_of, members, conflicts } = Sharing(flows)
  var keys = List<ClassesKey>()
  for Classes { accesses, later, earlier } in take threads {
    keys.push(ClassesKey { accesses, later: words_of(later), earlier: words_of(earlier) })
  }

  SharingKey { threads: keys, groups, group_of, members, conflicts }
}

pub fn SharingKey.sharing(self) -> Sharing {
  threads = @threads.map(key => Classes {
    accesses: key.accesses,
    later: sets_of(key.later),
    earlier: sets_of(key.earlier),
  })

  Sharing {
    threads,
    groups: @groups,
    group_of: @group_of,
    members: @members,
    conflicts: @conflicts,
  }
}

fn words_of(sets: [BitSet]) -> List<List<u64>> { sets.map(set => copy set.key()) }

fn sets_of(keys: [List<u64>]) -> List<BitSet> { keys.map(words => BitSet.of_words(words)) }
