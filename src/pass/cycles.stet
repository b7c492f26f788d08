// Finds the critical pairs, after Shasha and Snir (1988).
//
// Two accesses of a thread are *critical* if the table lets the processor reorder them, and a cycle
// leads from the second back to the first through other threads, visiting each at most once. It
// crosses between threads by conflicting accesses. Within one, it goes forward in program order to
// another cell, or enters and leaves by the same store or atomic. It has to do the first at least
// once, or it would all be on one cell.
//
// "At most once" makes this NP-hard, but it seldom matters. So the search is a plain breadth-first
// one. If a cycle that it finds visits a thread twice, it's run again with that thread *tracked*,
// which doubles its states. An atlas only saves time, and changes no answer.
import bitset { BitSet }
import parallel
import ../checks/exhaustion { Round, max_tracked }
import ../input/bytecode { Access }
import ../input/reordering { Fence, Table }
import ../spec/class_cycles { has_no_cycle }
import ../spec/criticality { fence_between }
import ./atlas { Atlas, is_worth_mapping }
import ./search { Search }
import ./sharing { Leg, Sharing }

// For each class of one thread, the classes that have to be ordered before it by each fence.
pub data Critical { light: List<BitSet>, full: List<BitSet> }

pub fn Critical.needing(self, fence: Fence) -> [BitSet] {
  match fence {
    :light => @light
    :full => @full
  }
}

// The classes that need this fence before any other.
pub fn Critical.firsts_needing(self, fence: Fence) -> BitSet {
  claim has_every_row(result, @needing(fence))

  var firsts = BitSet.new()
  for row in @needing(fence) { firsts.add_all(row) }
  firsts
}

pub spec fn has_every_row(firsts: BitSet, rows: [BitSet]) -> Bool {
  every row in rows {
    every class: Int {
      if row.has(class) { firsts.has(class) }
    }
  }
}

// The pairs of one thread that were judged critical. They're named by what their accesses do, so
// they still apply once fences have moved the instructions down.
pub data Judgment { classes: Map<Access, u32>, critical: Critical }

// Each class that can run before `second`, may be reordered with it and is on a cycle with it, is
// listed for the fence that the table asks for.
pub spec fn lists_every_first(
  sharing: Sharing,
  reorderings: Table,
  home: Int,
  second: Int,
  light: BitSet,
  full: BitSet,
) -> Bool {
  if not 0 <= home < sharing.threads.size { return false }
  classes = sharing.threads[home]
  0 <= second < min(classes.accesses.size, classes.earlier.size)
    and every first, access in classes.accesses {
      if classes.earlier[second].has(first)
          and fence_between(reorderings, access, classes.accesses[second]) is some(needed) {
        (if needed == :full { full.has(first) } else { light.has(first) })
          or has_no_cycle(sharing, home, first, second)
      }
    }
}

pub spec fn misses_no_pair(
  sharing: Sharing,
  reorderings: Table,
  home: Int,
  critical: Critical,
) -> Bool {
  0 <= home < sharing.threads.size
    and critical.light.size == sharing.threads[home].accesses.size
    and critical.full.size == critical.light.size
    and every second, light in critical.light {
      lists_every_first(sharing, reorderings, home, second, light, critical.full[second])
    }
}

// The critical pairs of each thread. The pass is proved to judge just as this does.
pub fn judge(sharing: Sharing, reorderings: Table) -> List<Judgment> {
  claim result.size == sharing.threads.size
  claim every home, judgment in result {
    misses_no_pair(sharing, reorderings, home, judgment.critical)
  }

  Finder(sharing, reorderings).judgments()
}

// Judges pairs and finds their cycles. The pass keeps one, so that an atlas is made just once.
pub type Finder {
  pub readonly sharing: read Sharing,
  pub readonly reorderings: Table,
  atlas: Atlas?,

  // Once this many threads are tracked, a cycle that repeats another is accepted. That can only add
  // fences, and it keeps the time polynomial.
  tracking_limit: Size = max_tracked,
} where tracking_limit <= max_tracked
  claim if @atlas is some(atlas) { identical(atlas.sharing, @sharing) }

pub fn Finder.new(sharing: Sharing, reorderings: Table) -> Finder {
  claim identical(result.sharing, sharing) and result.reorderings == reorderings

  atlas: Atlas? = if is_worth_mapping(sharing) { Atlas(sharing) } else { none }
  Finder { sharing, reorderings, atlas }
}

pub fn Finder.judgments(self) -> List<Judgment> {
  claim result.size == @sharing.threads.size
  claim every home, judgment in result {
    misses_no_pair(@sharing, @reorderings, home, judgment.critical)
  }

  parallel.filled_by(@sharing.threads.size, home => {
    Judgment { classes: @sharing.threads[home].numbers(), critical: @critical_pairs(home) }
  })
}

fn Finder.critical_pairs(self, home: Size) -> Critical {
  claim misses_no_pair(@sharing, @reorderings, home, result)

  var search = Search(@sharing, home), critical = Critical { light: [], full: [] }
  for second in 0..@sharing.threads[home].accesses.size {
    (light, full) = @critical_before(edit search, second)
    critical.light.push(light)
    critical.full.push(full)
  }

  critical
}

// The classes that need a light fence before `second`, and those that need a full one.
fn Finder.critical_before(self, edit search: Search, second: Size) -> (BitSet, BitSet) {
  claim lists_every_first(@sharing, @reorderings, search.home, second, result.0, result.1)

  var light = @reorderable_with(search.home, second, :light)
  var full = @reorderable_with(search.home, second, :full)
  ruled_out = @on_no_cycle(edit search, union(light, full), second)
  light.remove_all(ruled_out)
  full.remove_all(ruled_out)
  (light, full)
}

// The classes that can run before `second`, and that it may pass unless it has this fence.
fn Finder.reorderable_with(self, home: Size, second: Size, fence: Fence) -> BitSet {
  require home < @sharing.threads.size
  spec own = @sharing.threads[home]
  claim second < min(own.accesses.size, own.earlier.size) and every first, access in own.accesses {
    if own.earlier[second].has(first)
        and fence_between(@reorderings, access, own.accesses[second]) == fence {
      result.has(first)
    }
  }

  classes = @sharing.threads[home]
  kind = classes.accesses[second].kind
  var firsts = BitSet.new()
  earlier = classes.earlier[second].list()
  for at, first in earlier {
    invariant every done in earlier[..at] {
      if own.accesses.get(done) is some(access)
          and @reorderings.fence_for(access.kind, kind) == fence {
        firsts.has(done)
      }
    }

    if @reorderings.fence_for(classes.accesses[first].kind, kind) == fence { firsts.add(first) }
  }

  firsts
}

// Those of `firsts` that have no cycle with `second`.
fn Finder.on_no_cycle(self, edit search: Search, take firsts: BitSet, second: Size) -> BitSet {
  claim every first: Int {
    if result.has(first) { has_no_cycle(@sharing, search.home, first, second) }
  }

  var ruled_out = BitSet.new()
  if @atlas is some(atlas) {
    ruled_out = atlas.out_of_reach(search.home, firsts, second)
    firsts.remove_all(ruled_out)
    if atlas.leads_to_all(search.home, firsts, second) { return ruled_out }
  }

  union(ruled_out, @close_cycles(edit search, firsts, second, (_, _) => {}))
}

fn union(take one: BitSet, other: BitSet) -> BitSet {
  one.add_all(other)
  one
}

// For each of `firsts`, which are critical before `second`, the legs that lead back to it.
pub fn Finder.ways_back(
  self,
  edit search: Search,
  firsts: BitSet,
  second: Size,
) -> Map<Size, List<Leg>> {
  var ways = Map<Size, List<Leg>>()
  _ = @close_cycles(edit search, firsts, second, (first, legs) => ways[first] = legs)

  // A narrower search tracks other threads, so it may rule out a pair that was accepted when no
  // more could be tracked. Repeating the original search finds that cycle again.
  if ways.size < firsts.count() {
    home = search.home
    wanted = union(@reorderable_with(home, second, :light), @reorderable_with(home, second, :full))
    _ = @close_cycles(edit search, wanted, second, (first, legs) => {
      if firsts.has(first) and not ways.has(first) { ways[first] = legs }
    })
  }

  ways
}

// Calls `found` once for each wanted class that's on a cycle with `second`, with its way back.
// Returns the rest.
fn Finder.close_cycles(
  self,
  edit search: Search,
  take wanted: BitSet,
  second: Size,
  found: fn(Size, [Leg]),
) -> BitSet {
  claim every first: Int {
    if result.has(first) { has_no_cycle(@sharing, search.home, first, second) }
  }

  var ruled_out = BitSet.new(), tracked = List<u32>(), seen = BitSet.new()
  while not wanted.is_empty() {
    var doubtful = BitSet.new(), next_to_track: u32? = none
    may_track = tracked.size < @tracking_limit
    missed = @run_round(edit search, wanted, second, tracked, (first, legs) => {
      if may_track and repeated_thread(legs, edit seen) is some(repeated) {
        doubtful.add(first)
        if next_to_track is none { next_to_track = repeated }
      } else {
        found(first, legs)
      }
    })

    if not missed.is_empty() {
      round = Round { home: search.home, second, tracked, layers: search.covered() }
      if not exhaustion.rules_out(@sharing, round, missed) {
        panic("a search for cycles gave up too soon")
      }

      ruled_out.add_all(missed)
    }

    if next_to_track is some(thread) { tracked.push(thread) }
    wanted = doubtful
  }

  ruled_out
}

// Does what `Search.run_round` does, with no search if the atlas has every way. They arrive in the
// same order, which decides the thread that's tracked next, and so the cycles that are printed.
fn Finder.run_round(
  self,
  edit search: Search,
  take wanted: BitSet,
  second: Size,
  tracked: [u32],
  arrive: fn(Size, [Leg]),
) -> BitSet {
  courses = @atlas?.ways_back(search.home, wanted, second, tracked)
    else return search.run_round(wanted, second, tracked, arrive)
  for course in courses { arrive(course.first, course.legs) }
  BitSet.new()
}

// A thread that a way visits twice, looking from its end. `seen` is only scratch space.
fn repeated_thread(legs: [Leg], edit seen: BitSet) -> u32? {
  // Most ways are this short, and no leg is in the same thread as the next.
  if legs.size <= 2 { return none }

  seen.clear()
  for leg in reverse legs {
    if not seen.add(leg.thread) { return leg.thread }
  }

  none
}
