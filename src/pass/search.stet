// A breadth-first search for the ways that lead from one class of a thread, through other threads,
// back to more of its classes. A way visits each *tracked* thread at most once, but may repeat any
// other. cycles.stet chooses which to track.
import bitset { BitSet }
import graph { Graph }
import ../checks/exhaustion { Covered, changed_cell }
import ./sharing { Leg, Member, Sharing }

// `visited` is the number of its layer, as in `exhaustion.Round`. `previous` is an earlier step.
type Step { leg: Leg, visited: u16, previous: u32 }

// What one round has covered, among the steps that have the same `visited`.
type Layer {
  exits: List<u64>,         // a bit for each class of each thread
  exit_counts: List<Size>,  // how many of those are set, by thread

  // A group's first visitor enters every thread but its own, and the first from any other thread
  // enters the one that's left. Nothing is gained by a third.
  opened: BitSet = BitSet.new(),
  opened_by: List<u32>,
  exhausted: BitSet = BitSet.new(),
}

// It serves one thread, `home`. Its buffers are kept from one round to the next.
pub type Search {
  sharing: read Sharing,
  pub readonly home: Size,
  first_words: List<Size>,  // where each thread begins in `exits`, and then where the last ends
  ways_home: Graph,         // from each group to the classes of this thread that it conflicts with
  tracked: List<u32> = [],
  layers: List<Layer> = [],
  steps: List<Step> = [],
  way: List<Leg> = [],
}
  claim every method { identical(@sharing, old @sharing) and @home == old @home }

pub fn Search.new(sharing: Sharing, home: Size) -> Search {
  require home < sharing.threads.size

  var first_words: List<Size> = [0]
  for thread, classes in sharing.threads {
    first_words.push(first_words[thread] + classes.accesses.size.ceil_div(64))
  }

  var home_classes = List<u32?>.filled(sharing.members.size, none)
  for class, group in sharing.group_of[home] { home_classes[group] = u32(class) }
  ways_home = Graph.filled_by(sharing.members.size, (edit edges, group) => {
    for rival in sharing.conflicts[group] {
      if home_classes[rival] is some(class) { edges.add(class) }
    }
  })

  Search { sharing, home, first_words, ways_home }
}

// Calls `arrive` for each wanted class that can be reached from `second`, with the shortest way
// there. Returns the rest. `atlas.Rank` has to sort legs in the order that they're tried here.
pub fn Search.run_round(
  edit self,
  take wanted: BitSet,
  second: Size,
  tracked: [u32],
  arrive: fn(Size, [Leg]),
) -> BitSet {
  @start_round(second, tracked)
  sharing = @sharing
  var remaining = wanted.count(), expanded = 0, checked = 1
  while expanded < @steps.size {
    Step { leg, visited, .. } = @steps[expanded]
    for group in sharing.conflicts[sharing.group_of[leg.thread][leg.exit]] {
      if not @layers[visited].open(group, leg.thread) { continue }
      for member in sharing.members[group] {
        if member.thread == leg.thread or member.thread == @home { continue }
        @enter(member, visited, expanded)

        // Checking steps as they're made lets most searches end after a thread or two.
        for at in checked..@steps.size {
          last = @steps[at]
          if last.visited & changed_cell == 0 { continue }
          for first in @ways_home.successors(sharing.group_of[last.leg.thread][last.leg.exit]) {
            if not wanted.remove(first) { continue }
            trace_back(@steps, at, edit @way)
            arrive(first, @way)
            remaining -= 1
            if remaining == 0 { return wanted }
          }
        }

        checked = @steps.size
      }
    }

    expanded += 1
  }

  wanted
}

// Where the last round has been, by layer.
pub fn Search.covered(self) -> List<Covered> {
  var layers = List<Covered>()
  for layer in @layers[..2 << @tracked.size] {
    var exits = List.filled(layer.exit_counts.size, BitSet.new())
    for thread, count in layer.exit_counts {
      if count == 0 { continue }
      exits[thread] = BitSet.of_words(layer.exits[@first_words[thread]..@first_words[thread + 1]])
    }

    layers.push(Covered {
      exits,
      opened: layer.opened,
      opened_by: layer.opened_by,
      exhausted: layer.exhausted,
    })
  }

  layers
}

fn Search.start_round(edit self, second: Size, tracked: [u32]) {
  @tracked = tracked
  layer_count = 2 << tracked.size
  while @layers.size < layer_count {
    @layers.push(Layer {
      exits: List.filled(@first_words[@sharing.threads.size], u64(0)),
      exit_counts: List.filled(@sharing.threads.size, Size(0)),
      opened_by: List.filled(@sharing.members.size, u32(0)),
    })
  }

  for edit layer in @layers[..layer_count] {
    layer.exits.fill(0)
    layer.exit_counts.fill(0)
    layer.opened.clear()
    layer.exhausted.clear()
  }

  @steps.clear()
  leg = Leg { thread: u32(@home), entry: u32(second), exit: u32(second) }
  @steps.push(Step { leg, visited: 0, previous: 0 })
}

// Notes a visit to a group from a thread, and returns whether it can lead anywhere new.
fn Layer.open(edit self, group: u32, visitor: u32) -> Bool {
  if @opened.add(group) {
    @opened_by[group] = visitor
    return true
  }

  @opened_by[group] != visitor and @exhausted.add(group)
}

// Adds a step for each new way to leave a thread that's entered at `member`.
fn Search.enter(edit self, member: Member, visited_before: u16, previous: Size) {
  Member { thread, class: entry } = member
  bit: u16 = if @tracked.find(thread) is some(rank) { u16(2) << rank } else { 0 }
  if visited_before & bit != 0 { return }
  visited = visited_before | bit

  classes = @sharing.threads[thread]
  if @layers[visited].exit_counts[thread] == classes.accesses.size { return }

  if classes.accesses[entry].kind != :load {
    @leave(member, visited, previous, entry / 64, u64(1) << (entry % 64))
  }

  for at, word in classes.later[entry].key() {
    @leave(member, visited | changed_cell, previous, at, word)
  }
}

// Adds a step for each new exit in `word`, which is word number `at` of a set of classes.
fn Search.leave(edit self, member: Member, visited: u16, previous: Size, at: Size, word: u64) {
  Member { thread, class: entry } = member
  edit layer = @layers[visited]
  var fresh = word & ~layer.exits[@first_words[thread] + at]
  while fresh != 0 {
    exit = u32(at * 64 + fresh.trailing_zeros())
    @steps.push(Step { leg: Leg { thread, entry, exit }, visited, previous: u32(previous) })
    layer.exit_counts[thread] += 1
    fresh &= fresh - 1
  }

  layer.exits[@first_words[thread] + at] |= word
}

// Puts the way to a step in `legs`.
fn trace_back(steps: [Step], last: Size, edit legs: List<Leg>) {
  legs.clear()
  var at = last
  while at != 0 {
    legs.push(steps[at].leg)
    at = steps[at].previous
  }

  legs.reverse()
}
