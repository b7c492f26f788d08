// The check that a Sharing has every conflict and every order that's in the code. The search only
// sees the Sharing, so this is what carries its answer over to the instructions.
import parallel
import ../input/bytecode { Access, Instruction, Thread }
import ../pass/cycles { Judgment }
import ../pass/flow { Flow }
import ../pass/sharing { Member, Sharing, may_conflict }
import ../spec/criticality { access_at, conflict }
import ../spec/paths { can_run }
import ./orders { has_every_order }

// The judgments supply just the number of each access's class.
pub spec fn describes(sharing: Sharing, judgments: [Judgment], threads: [Thread]) -> Bool {
  judgments.size == threads.size
    and sharing.threads.size == threads.size
    and (every home, thread in threads {
      has_every_order(sharing.threads[home], judgments[home].classes, thread.code)
    })
    and has_every_conflict(sharing, judgments, threads)
}

pub spec fn has_every_conflict(sharing: Sharing, judgments: [Judgment], threads: [Thread]) -> Bool {
  every one, thread in threads {
    every at in 0..thread.code.size {
      every other, rival in threads {
        every rival_at in 0..rival.code.size {
          if one != other
              and access_at(thread.code, at) is some(a)
              and access_at(rival.code, rival_at) is some(b)
              and conflict(a, b) {
            group_of(sharing, judgments, one, a) is some(group)
              and group_of(sharing, judgments, other, b) is some(rival_group)
              and has_conflict(sharing, group, rival_group)
          }
        }
      }
    }
  }
}

// The group of a thread's access, if the access has a class, and the group lists that class.
pub spec fn group_of(sharing: Sharing, judgments: [Judgment], thread: Int, access: Access) -> u32? {
  if not 0 <= thread < min(min(judgments.size, sharing.group_of.size), 1 << 32) { return none }
  class = try judgments[thread].classes.get(access)
  group = try sharing.group_of[thread].get(class)
  is_member = group < sharing.members.size
    and sharing.members[group].has(Member { thread: u32(thread), class })
  if is_member { group } else { none }
}

spec fn has_conflict(sharing: Sharing, group: u32, rival: u32) -> Bool {
  group < sharing.conflicts.size and sharing.conflicts[group].has(rival)
}

// `flows` only guide the check, which can't be made to pass by wrong ones.
pub fn is_complete(
  sharing: Sharing,
  judgments: [Judgment],
  threads: [Thread],
  flows: [Flow],
) -> Bool {
  claim if result { describes(sharing, judgments, threads) }

  if judgments.size != threads.size or sharing.threads.size != threads.size { return false }
  makers = makers_by_access(sharing)
  verdicts = parallel.filled_by(threads.size, home => {
    check_thread(sharing, judgments, makers, home, threads[home].code, flows[home])
  })

  if verdicts.has(false) or not check_rivals(sharing, judgments, makers) { return false }
  proof conflicts_are_listed(sharing, judgments, makers, threads)
  true
}

// An access's group, and the threads that make it. It's checked against the code.
data Makers { group: u32, threads: List<Size> }

fn makers_by_access(sharing: Sharing) -> Map<Access, Makers> {
  var makers = Map<Access, Makers>()
  for number, group in sharing.groups {
    makers[group.access] = Makers { group: u32(number), threads: group.threads }
  }

  makers
}

fn check_thread(
  sharing: Sharing,
  judgments: [Judgment],
  makers: Map<Access, Makers>,
  home: Size,
  code: [Instruction],
  flow: Flow,
) -> Bool {
  require home < judgments.size, home < sharing.threads.size
  claim if result {
    has_every_order(sharing.threads[home], judgments[home].classes, code)
      and has_every_access(makers, home, code)
      and has_groups(sharing, judgments, makers, home)
  }

  orders.are_complete(sharing.threads[home], judgments[home].classes, code, flow)
    and check_accesses(makers, home, code, flow)
    and check_groups(sharing, judgments, makers, home)
}

spec fn has_every_access(makers: Map<Access, Makers>, home: Size, code: [Instruction]) -> Bool {
  every at in 0..code.size {
    if access_at(code, at) is some(access) {
      makers.get(access) is some(its) and its.threads.has(home)
    }
  }
}

fn check_accesses(
  makers: Map<Access, Makers>,
  home: Size,
  code: [Instruction],
  flow: Flow,
) -> Bool {
  claim if result { has_every_access(makers, home, code) }

  is_live = live_positions(code, flow) else return false
  for at, instruction in code {
    if is_live[at] and instruction.op is :access(access) {
      its = makers.get(access) else return false
      if not its.threads.has(home) { return false }
    }
  }

  true
}

// Marks the instructions that the flow reaches. It's none if that leaves out any that can run.
pub fn live_positions(code: [Instruction], flow: Flow) -> List<Bool>? {
  claim if result is some(marks) {
    marks.size == code.size and every at in 0..code.size {
      if can_run(code, at) { marks[at] }
    }
  }

  var is_live = List.filled(code.size, false)
  for node in flow.order {
    if node < code.size { is_live[node] = true }
  }

  if is_live.first() == false { return none }
  for at, instruction in code {
    if is_live[at] and instruction.op.ways_out(at) is some((one_way, other_way)) {
      if is_live.get(one_way) == false or is_live.get(other_way) == false { return none }
    }
  }

  prove every at in 0..code.size {
    if can_run(code, at) { is_live[at] }
  } by {
    paths.stays_enclosed(code, is_live, 0, at, none)
  }

  is_live
}

spec fn has_groups(
  sharing: Sharing,
  judgments: [Judgment],
  makers: Map<Access, Makers>,
  home: Size,
) -> Bool {
  home < judgments.size and every access: Access {
    if judgments[home].classes.has(access) {
      makers.get(access) is some(its) and group_of(sharing, judgments, home, access) == its.group
    }
  }
}

fn check_groups(
  sharing: Sharing,
  judgments: [Judgment],
  makers: Map<Access, Makers>,
  home: Size,
) -> Bool {
  claim if result { has_groups(sharing, judgments, makers, home) }

  judgments[home].classes.all((access, class) => {
    makers.get(access) is some(its)
      and sharing.group_of[home][class] == its.group
      and sharing.members[its.group].has(Member { thread: u32(home), class })
  })
}

// If both accesses are made and they conflict, that's listed, and `access` has a class in each
// thread that makes it while another makes `rival`.
spec fn is_noted(
  sharing: Sharing,
  judgments: [Judgment],
  makers: Map<Access, Makers>,
  access: Access,
  rival: Access,
) -> Bool {
  ours = makers.get(access) else return true
  theirs = makers.get(rival) else return true
  if not conflict(access, rival) { return true }
  has_conflict(sharing, ours.group, theirs.group) and every thread in ours.threads {
    if (any other in theirs.threads { other != thread }) {
      thread < judgments.size and judgments[thread].classes.has(access)
    }
  }
}

fn check_noted(
  sharing: Sharing,
  judgments: [Judgment],
  makers: Map<Access, Makers>,
  access: Access,
  rival: Access,
) -> Bool {
  claim if result { is_noted(sharing, judgments, makers, access, rival) }

  if not may_conflict(access, rival) { return true }
  ours = makers.get(access) else return true
  theirs = makers.get(rival) else return true
  sharing.conflicts[ours.group].has(theirs.group) and ours.threads.all(thread => {
    judgments[thread].classes.has(access) or theirs.threads.all(other => other == thread)
  })
}

spec fn are_all_noted(
  sharing: Sharing,
  judgments: [Judgment],
  makers: Map<Access, Makers>,
) -> Bool {
  every access: Access {
    every rival: Access { is_noted(sharing, judgments, makers, access, rival) }
  }
}

// Of two accesses that conflict, one has the other's index or none. So six rivals for each access,
// tried both ways round, cover every conflict.
fn check_rivals(sharing: Sharing, judgments: [Judgment], makers: Map<Access, Makers>) -> Bool {
  claim if result { are_all_noted(sharing, judgments, makers) }

  makers.all((access, _) => check_rivals_of(sharing, judgments, makers, access))
}

fn check_rivals_of(
  sharing: Sharing,
  judgments: [Judgment],
  makers: Map<Access, Makers>,
  access: Access,
) -> Bool {
  claim if result {
    every rival: Access {
      if rival.variable == access.variable
          and (rival.index is none or rival.index == access.index) {
        is_noted(sharing, judgments, makers, access, rival)
          and is_noted(sharing, judgments, makers, rival, access)
      }
    }
  }

  rivals = [
    Access { ..access, kind: :load },
    Access { ..access, kind: :store },
    Access { ..access, kind: :update },
    Access { ..access, kind: :load, index: none },
    Access { ..access, kind: :store, index: none },
    Access { ..access, kind: :update, index: none },
  ]

  rivals.all(rival => {
    check_noted(sharing, judgments, makers, access, rival)
      and check_noted(sharing, judgments, makers, rival, access)
  })
}

proof fn conflicts_are_listed(
  sharing: Sharing,
  judgments: [Judgment],
  makers: Map<Access, Makers>,
  threads: [Thread],
) {
  require are_all_noted(sharing, judgments, makers)
  require every home, thread in threads {
    has_every_access(makers, home, thread.code) and has_groups(sharing, judgments, makers, home)
  }

  claim has_every_conflict(sharing, judgments, threads)
}
