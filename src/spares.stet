// Chooses the given fences that a fenced listing can do without.
import bitset { BitSet }
import parallel
import ./demands { Demands, Runner, teams_of }
import ./fencing { Fenced }
import ./flow { Flow, flows_of }
import ./loops
import ./placement { Plan }
import ./reordering { Fence, Table }
import ./sharing { Occurrences }

// Returns their lines in the given listing.
pub fn choose(fenced: Fenced, reorderings: Table) -> Set<Size> {
  first_copies = List
    .filled_by(fenced.threads.size, home => home)
    .filter(home => fenced.threads[home].number == 0)
  var lines = Set<Size>()
  for pool in parallel.map(first_copies, first => choose_in_pool(fenced, reorderings, first)) {
    lines.add_all(pool)
  }

  lines
}

fn choose_in_pool(fenced: Fenced, reorderings: Table, first: Size) -> Set<Size> {
  given = fenced.threads[first]
  layout = fenced.layouts[first]
  judgments = fenced.outcome.judgments[first..first + given.pool_size]
  flows = flows_of(fenced.written[first..first + given.pool_size])
  occurrences =
    parallel.filled_by(flows.size, number => Occurrences(flows[number], judgments[number].classes))
  runners = List.filled_by(flows.size, number => Runner {
    number,
    flow: flows[number],
    class_of: occurrences[number].of_node,
    critical: judgments[number].critical,
  })

  teams = teams_of(runners)
  demands = parallel.map(teams, team => Demands(team, reorderings))
  var bare = copy flows[0]
  var plan = Plan { heats: loops.busiest(runners), added: lift_fences(edit bare) }
  given_nodes = BitSet.of(List.filled_by(given.code.size, at => layout.position_of(at)))
  plan.trim(bare, demands, node => given_nodes.has(node))

  var lines = Set<Size>()
  for at, instruction in given.code {
    if instruction.op is :fence(_) and plan.added[layout.position_of(at)] is none {
      lines.add(instruction.line)
    }
  }

  lines
}

// Takes a flow's fences out of it, and returns them by node. It has none in unreachable code.
fn lift_fences(edit flow: Flow) -> List<Fence?> {
  var fences = List<Fence?>.filled(flow.ops.size, none)
  for node, edit op in flow.ops {
    :fence(fence) = op else continue
    fences[node] = fence
    op = :compute
  }

  fences
}
