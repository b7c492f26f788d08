// Finds the critical pairs, after Shasha and Snir (1988).
//
// Two accesses of a thread are *critical* if the table lets the processor reorder them, and a cycle
// leads from the second back to the first through other threads, visiting each at most once. It
// crosses between threads by conflicting accesses. Within one, it goes forward in program order to
// another cell, or enters and leaves by the same store or atomic. It has to do the first at least
// once, or it would all be on one cell.
//
// "At most once" makes this NP-hard, but it seldom matters. So the search is a plain breadth-first
// one. If a cycle that it finds visits a thread twice, it's run again with that thread *tracked*,
// which doubles its states. An atlas only saves time, and changes no answer.
import bitset { BitSet }
import graph { Graph }
import parallel
import ./atlas { Atlas }
import ./bytecode { Access }
import ./criticality { fence_between }
import ./exhaustion { Covered, Round, changed_cell, has_no_cycle }
import ./reordering { Fence, Table }
import ./sharing { Leg, Member, Sharing }

// Once this many threads are tracked, a cycle that repeats another is accepted. That can only add
// fences, and it keeps the time polynomial.
const max_tracked = 8

// For each class of one thread, the classes that have to be ordered before it by each fence.
pub data Critical { light: List<BitSet>, full: List<BitSet> }

pub fn Critical.needing(self, fence: Fence) -> [BitSet] {
  match fence {
    :light => @light
    :full => @full
  }
}

// The classes that need this fence before any other.
pub fn Critical.firsts_needing(self, fence: Fence) -> BitSet {
  claim has_every_row(result, @needing(fence))

  var firsts = BitSet.new()
  for row in @needing(fence) { firsts.add_all(row) }
  firsts
}

pub spec fn has_every_row(firsts: BitSet, rows: [BitSet]) -> Bool {
  every row in rows {
    every class: Int {
      if row.has(class) { firsts.has(class) }
    }
  }
}

// The pairs of one thread that were judged critical. They're named by what their accesses do, so
// they still apply once fences have moved the instructions down.
pub data Judgment { classes: Map<Access, u32>, critical: Critical }

// Each class that can run before `second`, may be reordered with it and is on a cycle with it, is
// listed for the fence that the table asks for.
pub spec fn lists_every_first(
  sharing: Sharing,
  reorderings: Table,
  home: Int,
  second: Int,
  light: BitSet,
  full: BitSet,
) -> Bool {
  if not 0 <= home < sharing.threads.size { return false }
  classes = sharing.threads[home]
  0 <= second < min(classes.accesses.size, classes.earlier.size)
    and every first, access in classes.accesses {
      if classes.earlier[second].has(first)
          and fence_between(reorderings, access, classes.accesses[second]) is some(needed) {
        (if needed == :full { full.has(first) } else { light.has(first) })
          or has_no_cycle(sharing, home, first, second)
      }
    }
}

pub spec fn misses_no_pair(
  sharing: Sharing,
  reorderings: Table,
  home: Int,
  critical: Critical,
) -> Bool {
  0 <= home < sharing.threads.size
    and critical.light.size == sharing.threads[home].accesses.size
    and critical.full.size == critical.light.size
    and every second, light in critical.light {
      lists_every_first(sharing, reorderings, home, second, light, critical.full[second])
    }
}

pub fn judge(atlas: Atlas, reorderings: Table) -> List<Judgment> {
  claim result.size == atlas.sharing.threads.size
  claim every home, judgment in result {
    misses_no_pair(atlas.sharing, reorderings, home, judgment.critical)
  }

  parallel.filled_by(atlas.sharing.threads.size, home => judge_thread(atlas, reorderings, home))
}

fn judge_thread(atlas: Atlas, reorderings: Table, home: Size) -> Judgment {
  claim misses_no_pair(atlas.sharing, reorderings, home, result.critical)

  var search = Search(atlas, reorderings, home)
  Judgment { classes: atlas.sharing.threads[home].numbers(), critical: search.critical_pairs() }
}

// `visited` is the number of its layer, as in `exhaustion.Round`. `previous` is an earlier step.
type Step { leg: Leg, visited: u16, previous: u32 }

// What one round has covered, among the steps that have the same `visited`.
type Layer {
  exits: List<u64>,         // a bit for each class of each thread
  exit_counts: List<Size>,  // how many of those are set, by thread

  // A group's first visitor enters every thread but its own, and the first from any other thread
  // enters the one that's left. Nothing is gained by a third.
  opened: BitSet = BitSet.new(),
  opened_by: List<u32>,
  exhausted: BitSet = BitSet.new(),
}

// The search for the cycles of one thread's pairs. Its buffers are kept from one use to the next.
pub type Search {
  atlas: read Atlas,
  reorderings: Table,
  home: Size,
  first_words: List<Size>,  // where each thread begins in `exits`, and then where the last ends
  ways_home: Graph,         // from each group to the classes of this thread that it conflicts with
  tracking_limit: Size,
  tracked: List<u32> = [],
  layers: List<Layer> = [],
  steps: List<Step> = [],
  way: List<Leg> = [],
}
  claim every method {
    identical(@atlas, old @atlas) and @reorderings == old @reorderings and @home == old @home
  }

pub fn Search.new(
  atlas: Atlas,
  reorderings: Table,
  home: Size,
  tracking_limit: Size = max_tracked,
) -> Search {
  require home < atlas.sharing.threads.size, tracking_limit <= max_tracked

  sharing = atlas.sharing
  var first_words: List<Size> = [0]
  for thread, classes in sharing.threads {
    first_words.push(first_words[thread] + classes.accesses.size.ceil_div(64))
  }

  var home_classes = List<u32?>.filled(sharing.members.size, none)
  for class, group in sharing.group_of[home] { home_classes[group] = u32(class) }
  ways_home = Graph.filled_by(sharing.members.size, (edit edges, group) => {
    for rival in sharing.conflicts[group] {
      if home_classes[rival] is some(class) { edges.add(class) }
    }
  })

  Search { atlas, reorderings, home, first_words, ways_home, tracking_limit }
}

pub fn Search.critical_pairs(edit self) -> Critical {
  claim misses_no_pair(@atlas.sharing, @reorderings, @home, result)

  var critical = Critical { light: [], full: [] }
  for second in 0..@atlas.sharing.threads[@home].accesses.size {
    (light, full) = @critical_before(second)
    critical.light.push(light)
    critical.full.push(full)
  }

  critical
}

// The classes that need a light fence before `second`, and those that need a full one.
fn Search.critical_before(edit self, second: Size) -> (BitSet, BitSet) {
  claim lists_every_first(@atlas.sharing, @reorderings, @home, second, result.0, result.1)

  var light = @reorderable_with(second, :light), full = @reorderable_with(second, :full)
  ruled_out = @on_no_cycle(second, union(light, full))
  light.remove_all(ruled_out)
  full.remove_all(ruled_out)
  (light, full)
}

// Those of `firsts` that have no cycle with `second`.
fn Search.on_no_cycle(edit self, second: Size, take firsts: BitSet) -> BitSet {
  claim every first: Int {
    if result.has(first) { has_no_cycle(@atlas.sharing, @home, first, second) }
  }

  var ruled_out = @atlas.out_of_reach(@home, firsts, second)
  firsts.remove_all(ruled_out)
  if @atlas.is_blank() or not @atlas.leads_to_all(@home, firsts, second) {
    ruled_out.add_all(@close_cycles(second, firsts, (_, _) => {}))
  }

  ruled_out
}

fn union(take one: BitSet, other: BitSet) -> BitSet {
  one.add_all(other)
  one
}

// For each of `firsts`, which are critical before `second`, the legs that lead back to it.
pub fn Search.ways_back(edit self, second: Size, firsts: BitSet) -> Map<Size, List<Leg>> {
  var ways = Map<Size, List<Leg>>()
  _ = @close_cycles(second, firsts, (first, legs) => ways[first] = legs)

  // A narrower search tracks other threads, so it may rule out a pair that was accepted when no
  // more could be tracked. Repeating the original search finds that cycle again.
  if ways.size < firsts.count() {
    wanted = union(@reorderable_with(second, :light), @reorderable_with(second, :full))
    _ = @close_cycles(second, wanted, (first, legs) => {
      if firsts.has(first) and not ways.has(first) { ways[first] = legs }
    })
  }

  ways
}

// Puts the way to a step in `legs`.
fn trace_back(steps: [Step], last: Size, edit legs: List<Leg>) {
  legs.clear()
  var at = last
  while at != 0 {
    legs.push(steps[at].leg)
    at = steps[at].previous
  }

  legs.reverse()
}

// The classes that can run before `second`, and that it may pass unless it has this fence.
fn Search.reorderable_with(self, second: Size, fence: Fence) -> BitSet {
  require @home < @atlas.sharing.threads.size
  spec home = @atlas.sharing.threads[@home]
  claim second < min(home.accesses.size, home.earlier.size)
    and every first, access in home.accesses {
      if home.earlier[second].has(first)
          and fence_between(@reorderings, access, home.accesses[second]) == fence {
        result.has(first)
      }
    }

  classes = @atlas.sharing.threads[@home]
  kind = classes.accesses[second].kind
  var firsts = BitSet.new()
  earlier = classes.earlier[second].list()
  for at, first in earlier {
    invariant every done in earlier[..at] {
      if home.accesses.get(done) is some(access)
          and @reorderings.fence_for(access.kind, kind) == fence {
        firsts.has(done)
      }
    }

    if @reorderings.fence_for(classes.accesses[first].kind, kind) == fence { firsts.add(first) }
  }

  firsts
}

// Calls `found` once for each wanted class that's on a cycle with `second`, with its last step.
// Returns the rest.
fn Search.close_cycles(
  edit self,
  second: Size,
  take wanted: BitSet,
  found: fn(Size, [Leg]),
) -> BitSet {
  claim every first: Int {
    if result.has(first) { has_no_cycle(@atlas.sharing, @home, first, second) }
  }

  var ruled_out = BitSet.new(), seen = BitSet.new()
  @tracked.clear()
  while not wanted.is_empty() {
    var doubtful = BitSet.new(), next_to_track: u32? = none
    may_track = @tracked.size < @tracking_limit
    missed = @run_round(second, wanted, (first, legs) => {
      if may_track and repeated_thread(legs, edit seen) is some(repeated) {
        doubtful.add(first)
        if next_to_track is none { next_to_track = repeated }
      } else {
        found(first, legs)
      }
    })

    if not missed.is_empty() {
      if not exhaustion.rules_out(@atlas.sharing, @last_round(second), missed) {
        panic("a search for cycles gave up too soon")
      }

      ruled_out.add_all(missed)
    }

    if next_to_track is some(thread) { @tracked.push(thread) }
    wanted = doubtful
  }

  ruled_out
}

fn Search.last_round(self, second: Size) -> Round {
  var layers = List<Covered>()
  for layer in @layers[..2 << @tracked.size] {
    var exits = List.filled(layer.exit_counts.size, BitSet.new())
    for thread, count in layer.exit_counts {
      if count == 0 { continue }
      exits[thread] = BitSet.of_words(layer.exits[@first_words[thread]..@first_words[thread + 1]])
    }

    layers.push(Covered {
      exits,
      opened: layer.opened,
      opened_by: layer.opened_by,
      exhausted: layer.exhausted,
    })
  }

  Round { home: @home, second, tracked: @tracked, layers }
}

// Calls `arrive` for each wanted class that can be reached from `second`, with the shortest way
// there, and returns the rest. The order decides which thread is tracked next.
fn Search.run_round(
  edit self,
  second: Size,
  take wanted: BitSet,
  arrive: fn(Size, [Leg]),
) -> BitSet {
  if not @atlas.is_blank() and @atlas.ways_back(@home, wanted, second, @tracked) is some(courses) {
    for course in courses { arrive(course.first, course.legs) }
    return BitSet.new()
  }

  @search_once(second, wanted, arrive)
}

fn Search.search_once(
  edit self,
  second: Size,
  take wanted: BitSet,
  arrive: fn(Size, [Leg]),
) -> BitSet {
  @start_round(second)
  sharing = @atlas.sharing
  var remaining = wanted.count(), expanded = 0, checked = 1
  while expanded < @steps.size {
    Step { leg, visited, .. } = @steps[expanded]
    for group in sharing.conflicts[sharing.group_of[leg.thread][leg.exit]] {
      if not @layers[visited].open(group, leg.thread) { continue }
      for member in sharing.members[group] {
        if member.thread == leg.thread or member.thread == @home { continue }
        @enter(member, visited, expanded)

        // Checking steps as they're made lets most searches end after a thread or two.
        for at in checked..@steps.size {
          last = @steps[at]
          if last.visited & changed_cell == 0 { continue }
          for first in @ways_home.successors(sharing.group_of[last.leg.thread][last.leg.exit]) {
            if not wanted.remove(first) { continue }
            trace_back(@steps, at, edit @way)
            arrive(first, @way)
            remaining -= 1
            if remaining == 0 { return wanted }
          }
        }

        checked = @steps.size
      }
    }

    expanded += 1
  }

  wanted
}

fn Search.start_round(edit self, second: Size) {
  layer_count = 2 << @tracked.size
  while @layers.size < layer_count {
    @layers.push(Layer {
      exits: List.filled(@first_words[@atlas.sharing.threads.size], u64(0)),
      exit_counts: List.filled(@atlas.sharing.threads.size, Size(0)),
      opened_by: List.filled(@atlas.sharing.members.size, u32(0)),
    })
  }

  for edit layer in @layers[..layer_count] {
    layer.exits.fill(0)
    layer.exit_counts.fill(0)
    layer.opened.clear()
    layer.exhausted.clear()
  }

  @steps.clear()
  leg = Leg { thread: u32(@home), entry: u32(second), exit: u32(second) }
  @steps.push(Step { leg, visited: 0, previous: 0 })
}

// Notes a visit to a group from a thread, and returns whether it can lead anywhere new.
fn Layer.open(edit self, group: u32, visitor: u32) -> Bool {
  if @opened.add(group) {
    @opened_by[group] = visitor
    return true
  }

  @opened_by[group] != visitor and @exhausted.add(group)
}

// Adds a step for each new way to leave a thread that's entered at `member`.
fn Search.enter(edit self, member: Member, visited_before: u16, previous: Size) {
  Member { thread, class: entry } = member
  bit: u16 = if @tracked.find(thread) is some(rank) { u16(2) << rank } else { 0 }
  if visited_before & bit != 0 { return }
  visited = visited_before | bit

  classes = @atlas.sharing.threads[thread]
  if @layers[visited].exit_counts[thread] == classes.accesses.size { return }

  if classes.accesses[entry].kind != :load {
    @leave(member, visited, previous, entry / 64, u64(1) << (entry % 64))
  }

  for at, word in classes.later[entry].key() {
    @leave(member, visited | changed_cell, previous, at, word)
  }
}

// Adds a step for each new exit in `word`, which is word number `at` of a set of classes.
fn Search.leave(edit self, member: Member, visited: u16, previous: Size, at: Size, word: u64) {
  Member { thread, class: entry } = member
  edit layer = @layers[visited]
  var fresh = word & ~layer.exits[@first_words[thread] + at]
  while fresh != 0 {
    exit = u32(at * 64 + fresh.trailing_zeros())
    @steps.push(Step { leg: Leg { thread, entry, exit }, visited, previous: u32(previous) })
    layer.exit_counts[thread] += 1
    fresh &= fresh - 1
  }

  layer.exits[@first_words[thread] + at] |= word
}

// A thread that a way visits twice, looking from its end. `seen` is only scratch space.
fn repeated_thread(legs: [Leg], edit seen: BitSet) -> u32? {
  // Most ways are this short, and no leg is in the same thread as the next.
  if legs.size <= 2 { return none }

  seen.clear()
  for leg in reverse legs {
    if not seen.add(leg.thread) { return leg.thread }
  }

  none
}
