// Gathers what's needed to choose the fences of one piece of code, whether to add or to trim them.
// A fence serves all the copies that run the code. A plain thread is a pool of one.
import parallel
import ../input/bytecode { Access, Op, Pair, Thread }
import ../input/reordering { Table }
import ./cycles { Judgment }
import ./demands { Demands, Runner }
import ./flow { Flow }
import ./loops { Heat }

// Where a pool's copies are in the list of threads.
pub data Span { first: Size, end: Size }

pub fn spans_of(threads: [Thread]) -> List<Span> {
  var spans = List<Span>()
  for first, thread in threads {
    if thread.number == 0 { spans.push(Span { first, end: first + thread.pool_size }) }
  }

  spans
}

pub data Pool {
  size: Size,
  heats: List<Heat>,  // by node
  teams: List<Team>,
}

// Takes the flow and the judgment of each copy.
pub fn Pool.new(flows: [Flow], judgments: [Judgment], reorderings: Table) -> Pool {
  runners =
    parallel.filled_by(flows.size, number => Runner(number, flows[number], judgments[number]))
  heats = loops.busiest(runners)
  teams = parallel.map(split_into_teams(runners), members => {
    Team { runners: members, demands: Demands(members, reorderings) }
  })

  Pool { size: flows.size, heats, teams }
}

// The copies of a *team* agree on which accesses are to an atomic's cell, so their demands can be
// merged. A pool has only one, unless its code names such a cell both by `self` and by its number.
pub type Team { runners: List<Runner>, pub readonly demands: Demands }

// The number of the team's lowest copy in which the pair is critical.
pub fn Team.lowest_copy_with(self, pair: Pair) -> Size? {
  @runners.first_where(runner => runner.has_pair(pair))?.number
}

fn split_into_teams(take runners: List<Runner>) -> List<List<Runner>> {
  if runners.size == 1 { return [runners] }

  keys = parallel.map(runners, runner => atomics_on_same_cell(runner.flow.ops))
  var teams = Map<List<Size?>, List<Runner>>()
  for number, runner in take runners { teams.get_or_insert(keys[number], []).push(runner) }
  teams.values()
}

// For each access, the node of the first atomic that's surely to its cell.
fn atomics_on_same_cell(ops: [Op]) -> List<Size?> {
  var firsts = Map<Access, Size>()
  for node, op in ops {
    if op is :access(access) and access.kind == :update and access.index is not none {
      _ = firsts.get_or_insert(access, node)
    }
  }

  ops.map(op => if op is :access(access) {
    firsts.get(Access { ..access, kind: :update })
  } else {
    none
  })
}
