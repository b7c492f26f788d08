// Chooses the given fences that a fenced listing can do without.
import bitset { BitSet }
import parallel
import ./demands { Demands, Runner, teams_of }
import ./fencing { Fenced }
import ./flow { Flow, flows_of }
import ./loops
import ./placement { Plan }
import ./reliance { Need }
import ./reordering { Fence, Table }
import ./sharing { Occurrences }
import ./tracing { Tracer }

// `lines` are the spare fences' lines in the given listing. `needs` say why each of the others
// stays, by thread, and by position in the fenced code. A pool's fence is under one copy that needs
// it.
pub data Choice { lines: Set<Size>, needs: List<List<Need>> }

pub fn choose(fenced: Fenced, reorderings: Table) -> Choice {
  first_copies = List
    .filled_by(fenced.threads.size, home => home)
    .filter(home => fenced.threads[home].number == 0)
  var choice = Choice { lines: Set(), needs: [] }
  for pool in parallel.map(first_copies, first => choose_in_pool(fenced, reorderings, first)) {
    choice.lines.add_all(pool.lines)
    choice.needs.extend(pool.needs)
  }

  choice
}

fn choose_in_pool(fenced: Fenced, reorderings: Table, first: Size) -> Choice {
  given = fenced.threads[first]
  layout = fenced.layouts[first]
  judgments = fenced.outcome.judgments[first..first + given.pool_size]
  flows = flows_of(fenced.written[first..first + given.pool_size])
  occurrences =
    parallel.filled_by(flows.size, number => Occurrences(flows[number], judgments[number].classes))
  runners = List.filled_by(flows.size, number => Runner {
    number,
    flow: flows[number],
    class_of: occurrences[number].of_node,
    critical: judgments[number].critical,
  })

  teams = teams_of(runners)
  demands = parallel.map(teams, team => Demands(team, reorderings))
  var bare = copy flows[0]
  var plan = Plan { heats: loops.busiest(runners), added: lift_fences(edit bare) }
  given_nodes = BitSet.of(List.filled_by(given.code.size, at => layout.position_of(at)))
  plan.trim(bare, demands, node => given_nodes.has(node))

  var lines = Set<Size>()
  for at, instruction in given.code {
    if instruction.op is :fence(_) and plan.added[layout.position_of(at)] is none {
      lines.add(instruction.line)
    }
  }

  var needs = List.filled(runners.size, List<Need>())
  var tracers = demands.map(its => Tracer(bare, its))
  for node, kept in plan.added {
    fence = kept else continue
    (number, need) = find_need(edit tracers, teams, plan, u32(node), fence)
      else find_need(edit tracers, teams, plan, u32(node), :light)
      else panic("every fence that stays is needed")
    needs[number].push(need)
  }

  Choice { lines, needs }
}

// Also returns the number of a copy that has the need.
fn find_need(
  edit tracers: [Tracer],
  teams: [List<Runner>],
  plan: Plan,
  node: u32,
  fence: Fence,
) -> (Size, Need)? {
  for at, team in teams {
    pair = tracers[at].pair_through(plan, node, fence) else continue
    runner = team.first_where(each => each.has_pair(pair.first, pair.second))
      else panic("the pair is critical in some copy")
    return (runner.number, Need { at: node, fence, pair })
  }

  none
}

// Takes a flow's fences out of it, and returns them by node. It has none in unreachable code.
fn lift_fences(edit flow: Flow) -> List<Fence?> {
  var fences = List<Fence?>.filled(flow.ops.size, none)
  for node, edit op in flow.ops {
    :fence(fence) = op else continue
    fences[node] = fence
    op = :compute
  }

  fences
}
