// Chooses the given fences that a fenced listing can do without.
import bitset { BitSet }
import parallel
import ../checks/need { Need }
import ../fencing { Fenced }
import ../input/reordering { Fence, Table }
import ./flow { Flow, flows_of }
import ./placement { Plan }
import ./pools { Pool, Span }
import ./tracing { Gap, Tracer, tracers_for }

// `lines` are the spare fences' lines in the given listing. `needs` say why each of the others
// stays, by thread, and by position in the fenced code. A pool's fence is under one copy that needs
// it.
pub data Choice { lines: Set<Size>, needs: List<List<Need>> }

pub fn choose(fenced: Fenced, reorderings: Table) -> Choice {
  spans = pools.spans_of(fenced.threads)
  var choice = Choice { lines: Set(), needs: [] }
  for pool in parallel.map(spans, span => choose_in_pool(fenced, reorderings, span)) {
    choice.lines.add_all(pool.lines)
    choice.needs.extend(pool.needs)
  }

  choice
}

fn choose_in_pool(fenced: Fenced, reorderings: Table, span: Span) -> Choice {
  Span { first, end } = span
  given = fenced.threads[first]
  layout = fenced.layouts[first]
  flows = flows_of(fenced.written[first..end])
  pool = Pool(flows, fenced.outcome.judgments[first..end], reorderings)
  var bare = copy flows[0]
  var plan = Plan { heats: pool.heats, added: lift_fences(edit bare) }
  given_nodes = BitSet.of(List.filled_by(given.code.size, at => layout.position_of(at)))
  plan.trim(bare, pool, node => given_nodes.has(node))

  var lines = Set<Size>()
  for at, instruction in given.code {
    if instruction.op is :fence(_) and plan.added[layout.position_of(at)] is none {
      lines.add(instruction.line)
    }
  }

  var needs = List.filled(pool.size, List<Need>())
  var tracers = tracers_for(bare, pool)
  for node, kept in plan.added {
    fence = kept else continue
    gap = Gap { plan, site: u32(node), fence }
    (number, need) = find_need(edit tracers, gap)
      else find_need(edit tracers, Gap { ..gap, fence: :light })
      else panic("every fence that stays is needed")
    needs[number].push(need)
  }

  Choice { lines, needs }
}

// Also returns the number of a copy that has the need.
fn find_need(edit tracers: [Tracer], gap: Gap) -> (Size, Need)? {
  for edit tracer in tracers {
    pair = tracer.nearest_exposed(gap) else continue
    number = tracer.team.lowest_copy_with(pair) else panic("the pair is critical in some copy")
    return (number, Need { at: gap.site, fence: gap.fence, pair })
  }

  none
}

// Takes a flow's fences out of it, and returns them by node. It has none in unreachable code.
fn lift_fences(edit flow: Flow) -> List<Fence?> {
  var fences = List<Fence?>.filled(flow.ops.size, none)
  for node, edit op in flow.ops {
    :fence(fence) = op else continue
    fences[node] = fence
    op = :compute
  }

  fences
}
