// Follows one pair's debt through code with atomics. It's proved never to report a path that isn't
// there.
import ../input/bytecode { Access, Instruction, Op }
import ../input/reordering { Fence, Table }
import ../spec/debts { Debt, Stop, carries }

pub fn finds_path(
  code: [Instruction],
  reorderings: Table,
  first: Size,
  second: Size,
  needed: Fence,
) -> Bool {
  claim if result { debts.is_exposed(code, reorderings, first, second, needed) }

  (:access(a), :access(b)) = (code[first].op, code[second].op) else return false
  from = Stop { at: first, debt: Debt { first: a, needed } }
  debt_at(code, Quest { reorderings, from, second: b }, second) is not none
}

pub fn finds_path_via(
  code: [Instruction],
  reorderings: Table,
  first: Size,
  via: Size,
  second: Size,
  fence: Fence,
) -> Bool {
  claim if result {
    debts.is_exposed_at(code, reorderings, first, via, second, fence)
  }

  (:access(a), :access(b)) = (code[first].op, code[second].op) else return false
  needed = reorderings.fence_for(a.kind, b.kind) else return false
  quest = Quest {
    reorderings,
    from: Stop { at: first, debt: Debt { first: a, needed } },
    second: b,
  }

  var search = DebtSearch(code, quest)
  while search.next_at(code, quest, via) is some(debt) {
    onward = Quest { ..quest, from: Stop { at: via, debt } }
    if debt.needed == fence and debt_at(code, onward, second) is not none { return true }
  }

  false
}

fn debt_at(code: [Instruction], quest: Quest, at: Size) -> Debt? {
  claim if result is some(debt) { quest.reaches(code, Stop { at, debt }) }

  var search = DebtSearch(code, quest)
  search.next_at(code, quest, at)
}

// A breadth-first search. It keeps two stops for each position at most, one with the debt that it
// set out with, since it makes no difference later which atomic is standing in.
type DebtSearch { stops: List<Stop> = [], seen: Set<(Size, Bool)> = Set(), done: Size = 0 }

// The pair that's being followed.
data Quest { reorderings: Table, from: Stop, second: Access }

spec fn Quest.reaches(self, code: [Instruction], stop: Stop) -> Bool {
  carries(code, @reorderings, @second, @from, stop)
}

spec fn DebtSearch.is_true_of(self, code: [Instruction], quest: Quest) -> Bool {
  every stop in @stops { quest.reaches(code, stop) }
}

fn DebtSearch.new(code: [Instruction], quest: Quest) -> DebtSearch {
  claim result.is_true_of(code, quest)

  var search = DebtSearch {}
  search.leave(code, quest, quest.from, quest.from.debt)
  search
}

// Returns the next debt with which a path arrives at a position.
fn DebtSearch.next_at(edit self, code: [Instruction], quest: Quest, at: Size) -> Debt? {
  proved require @is_true_of(code, quest)
  claim @is_true_of(code, quest)
  claim if result is some(debt) { quest.reaches(code, Stop { at, debt }) }

  while @stops.get(@done) is some(stop) {
    @done += 1
    if quest.debt_after(stop.debt, code[stop.at].op) is some(debt) {
      @leave(code, quest, stop, debt)
    }

    if stop.at == at { return stop.debt }
  }

  none
}

fn DebtSearch.leave(edit self, code: [Instruction], quest: Quest, stop: Stop, debt: Debt) {
  proved require @is_true_of(code, quest)
  proved require (stop == quest.from and debt == stop.debt)
    or (quest.reaches(code, stop)
      and stop.at < code.size
      and debts.debt_after(quest.reorderings, quest.second, stop.debt, code[stop.at].op) == debt)
  claim @is_true_of(code, quest)

  (one_way, other_way) = code[stop.at].op.ways_out(stop.at) else return
  for at in [one_way, other_way] {
    if at >= code.size or not @seen.add((at, debt == quest.from.debt)) { continue }
    next = Stop { at, debt }
    proof debts.first_step(code, quest.reorderings, quest.second, quest.from, next)
    proof debts.next_step(code, quest.reorderings, quest.second, quest.from, stop, next)
    @stops.push(next)
  }
}

fn Quest.debt_after(self, debt: Debt, op: Op) -> Debt? {
  claim result == debts.debt_after(@reorderings, @second, debt, op)

  if op is :access(access) and access.can_stand_in_for(debt.first, @reorderings) {
    return access.fence_before(@second, @reorderings).map(needed => Debt { first: access, needed })
  }

  if op.orders(debt.needed) { none } else { debt }
}
