// The check that a path between a pair needs a fence just where it is, and that nothing else on the
// path orders the pair. It serves both the fences that are added and those that a trim leaves.
import ../input/bytecode { Instruction, Pair, has_atomics }
import ../input/reordering { Fence, Table }
import ../spec/debts { is_exposed_at }
import ./atomic_reach
import ./reach { Route }

// A path between `pair` needs `fence` at this position. The fence that's there may be stronger.
pub data Need { at: Size, fence: Fence, pair: Pair }

pub spec fn Need.has_path(self, code: [Instruction], reorderings: Table) -> Bool {
  is_exposed_at(code, reorderings, @pair.first, @at, @pair.second, @fence)
}

// Without atomics, a path doesn't depend on its pair, and so the needs can share their searches.
pub fn have_paths(code: [Instruction], reorderings: Table, needs: [Need]) -> Bool {
  claim if result {
    every need in needs { need.has_path(code, reorderings) }
  }

  if has_atomics(code) {
    return needs.all(need => {
      atomic_reach.finds_path_via(
        code, reorderings, need.pair.first, need.at, need.pair.second, need.fence,
      )
    })
  }

  var ways_in = List<Route>(), ways_out = List<Route>()
  for done, Need { at, fence, pair } in needs {
    invariant ways_in.size == done and ways_out.size == done
    invariant every each in 0..done {
      if ways_in[each].exists_in(code) and ways_out[each].exists_in(code) {
        needs[each].has_path(code, reorderings)
      }
    }

    (:access(a), :access(b)) = (code[pair.first].op, code[pair.second].op) else return false
    if at >= code.size or reorderings.fence_for(a.kind, b.kind) != fence { return false }

    proof debts.plain_paths_expose(code, reorderings, pair.first, at, pair.second, fence)
    ways_in.push(Route { from: pair.first, to: at, avoided: fence })
    ways_out.push(Route { from: at, to: pair.second, avoided: fence })
  }

  reach.all_exist(code, ways_in) and reach.all_exist(code, ways_out)
}
