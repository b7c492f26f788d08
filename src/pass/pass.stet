// The whole pass: from the threads' code to its fences, each with the cycle that justifies it.
import parallel
import ../input/bytecode { Pair, Site, Stretch, Thread }
import ../input/reordering { Fence, Table }
import ./cycles { Finder, Judgment }
import ./flow { Flow, flows_of }
import ./hoisting
import ./locating { Locator }
import ./loops { Heat }
import ./placement { Plan }
import ./pools { Pool, Span }
import ./reasons { Reason }
import ./sharing { SharingKey, key_of }
import ./tracing { Gap, tracers_for }

// A fence orders `pair`. From the pair's second access, `way_back` leads round to its first.
pub data Placed { site: Site, fence: Fence, heat: Heat, pair: Pair, way_back: List<Stretch> }

// For each thread, its fences in the order of the listing, and the pairs that were judged critical.
// `key` is what they were judged from. A pool's fence is listed just once, under the copy whose
// cycle justifies it.
pub data Outcome { fences: List<List<Placed>>, judgments: List<Judgment>, key: SharingKey }

// The fences that go in a thread's code, which are those of all the copies in its pool.
pub fn fences_in(threads: [Thread], fences: [List<Placed>], home: Size) -> List<Placed> {
  first = home - threads[home].number
  fences[first..first + threads[home].pool_size].flat_map(its_fences => its_fences)
}

// A fence, and the thread that it's listed under.
pub data Listed { home: Size, placed: read Placed }

pub fn in_listing_order(threads: [Thread], fences: [List<Placed>]) -> List<Listed> {
  var all = List<Listed>()
  for home, its_fences in fences {
    for placed in its_fences { all.push(Listed { home, placed }) }
  }

  all.sort_by(each => (each.home - threads[each.home].number, each.placed.site.listing_order()))
  all
}

pub fn place_fences(threads: [Thread], reorderings: Table) -> Outcome {
  claim result.key == key_of(flows_of(threads))
  claim identical(result.judgments, cycles.judge(result.key.sharing(), reorderings))
  claim every home, judgment in result.judgments {
    cycles.misses_no_pair(result.key.sharing(), reorderings, home, judgment.critical)
  }

  flows = flows_of(threads)
  key = key_of(flows)
  sharing = key.sharing()
  finder = Finder(sharing, reorderings)
  judgments = finder.judgments()
  fences = fences_for(threads, flows, finder, judgments)
  Outcome { fences, judgments, key }
}

fn fences_for(
  threads: [Thread],
  flows: [Flow],
  finder: Finder,
  judgments: [Judgment],
) -> List<List<Placed>> {
  locator = Locator(threads, flows, finder, judgments)
  by_pool = parallel.map(pools.spans_of(threads), (Span { first, end }) => {
    pool = Pool(flows[first..end], judgments[first..end], finder.reorderings)
    var by_copy = choose_fences(flows[first], pool)
    by_copy.parallel_each((number, edit fences) => {
      ways = locator.ways_back(first + number, fences.map(placed => placed.pair))
      for at, way_back in take ways { fences[at].way_back = way_back }
    })

    by_copy
  })

  var fences = List<List<Placed>>()
  for by_copy in take by_pool { fences.append(by_copy) }
  fences
}

// Chooses a pool's fences, and lists each under the lowest copy that needs it for its pair.
fn choose_fences(flow: Flow, pool: Pool) -> List<List<Placed>> {
  var plan = Plan(flow, pool), tracers = tracers_for(flow, pool)

  // A fence that has moved may do another's job as well, or the part of it that was in a loop.
  if hoisting.improve(edit plan, flow, edit tracers) { plan.settle(flow, pool) }

  var by_copy = List.filled(pool.size, List<Placed>())
  for node, added in plan.added {
    fence = added else continue
    Reason { pair, number } = reasons.choose(edit tracers, Gap { plan, site: u32(node), fence })
    by_copy[number].push(Placed {
      site: flow.sites[node],
      fence,
      heat: plan.heats[node],
      pair,
      way_back: [],
    })
  }

  for edit fences in by_copy { fences.sort_by_int(placed => placed.site.listing_order()) }
  by_copy
}
