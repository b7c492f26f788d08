// The check that a thread's classes have every order that's in its code.
import bitset { BitSet }
import ../input/bytecode { Access, Instruction }
import ../pass/flow { Flow }
import ../pass/sharing { Classes }
import ../spec/criticality { is_in_order, is_one_cell }
import ./coverage

pub spec fn has_every_order(
  classes: Classes,
  numbers: Map<Access, u32>,
  code: [Instruction],
) -> Bool {
  is_numbering(classes, numbers) and every first in 0..code.size {
    every second in 0..code.size {
      if is_in_order(code, first, second)
          and code[first].op is :access(a)
          and numbers.get(a) is some(earlier)
          and code[second].op is :access(b)
          and numbers.get(b) is some(later) {
        has_order(classes, earlier, later)
      }
    }
  }
}

spec fn is_numbering(classes: Classes, numbers: Map<Access, u32>) -> Bool {
  every access: Access {
    if numbers.get(access) is some(class) { classes.accesses.get(class) == access }
  }
}

spec fn has_order(classes: Classes, first: u32, second: u32) -> Bool {
  first < classes.later.size
    and classes.later[first].has(second)
    and second < classes.earlier.size
    and classes.earlier[second].has(first)
}

// It shows that no path joins two classes whose order isn't listed. `flow` only guides it.
pub fn are_complete(
  classes: Classes,
  numbers: Map<Access, u32>,
  code: [Instruction],
  flow: Flow,
) -> Bool {
  claim if result { has_every_order(classes, numbers, code) }

  if not numbers.all((access, class) => classes.accesses.get(class) == access) { return false }
  all = every_class(classes.accesses.size)
  var rows = List<BitSet>()
  for second in 0..classes.accesses.size {
    invariant rows.size == second
    invariant every done, row in rows { has_the_rest(classes, numbers, done, row) }

    rest = never_before(classes, numbers, all, u32(second)) else return false
    rows.push(rest)
  }

  coverage.keeps_apart(code, flow, numbers, rows, none)
}

fn every_class(count: Size) -> BitSet {
  claim every class in 0..count { result.has(class) }

  var all = BitSet.new()
  for class in 0..count { all.add(class) }

  all
}

// The row has each class of another cell that isn't listed as running before `second`.
spec fn has_the_rest(
  classes: Classes,
  numbers: Map<Access, u32>,
  second: Int,
  row: BitSet,
) -> Bool {
  0 <= second < min(classes.accesses.size, 1 << 32) and every access: Access {
    if numbers.get(access) is some(first) and not is_one_cell(access, classes.accesses[second]) {
      row.has(first) or has_order(classes, first, u32(second))
    }
  }
}

// The classes that are said never to run before `second`. It's none if the two lists disagree.
fn never_before(classes: Classes, numbers: Map<Access, u32>, all: BitSet, second: u32) -> BitSet? {
  proved require is_numbering(classes, numbers)
  proved require every class in 0..classes.accesses.size { all.has(class) }
  claim if result is some(row) { has_the_rest(classes, numbers, second, row) }

  earlier = classes.earlier[second]
  if not earlier.list().all(first => classes.later[first].has(second)) { return none }

  var rest = copy all
  rest.remove_all(earlier)
  own = classes.accesses[second]
  if own.index is not none {
    if numbers.get(Access { ..own, kind: :load }) is some(twin) { rest.remove(twin) }
    if numbers.get(Access { ..own, kind: :store }) is some(twin) { rest.remove(twin) }
    if numbers.get(Access { ..own, kind: :update }) is some(twin) { rest.remove(twin) }
  }

  rest
}
