// What the tests of adding and of trimming both expect of a saved listing, judged by the model.
import ../input/bytecode { Instruction, Thread }
import ../input/listing
import ../input/reordering { Table }
import ./model

// The fences that have to be needed: the added ones, each at its strength, or all that a trim has
// left, which may be stronger than they have to be. `mark` is on the line of each.
pub table Fences | mark: Str {
  added          | "# keeps"
  left_by_trim   | "fence."
}

// Their positions in one thread of the output.
pub fn Fences.positions(self, output: Str, code: [Instruction]) -> List<Int> {
  lines = output.lines()
  List.filled_by(code.size, at => at).filter(at => lines[code[at].line - 1].contains(@mark))
}

// The code with one of them gone, or just made light if it's an added full one.
pub fn Fences.weakened(self, code: [Instruction], at: Int) -> List<Instruction> {
  var weaker = copy code
  is_made_light = self == :added and code[at].op == :fence(:full)
  weaker[at].op = if is_made_light { :fence(:light) } else { :compute }
  weaker
}

// Every critical pair is ordered in every copy, and each of these fences is needed by some copy.
pub fn expect_just_enough(output: Str, reorderings: Table, fences: Fences) {
  threads = listing.parse(output)
  var needed_lines = Set<Int>()
  for home, Thread { code, .. } in threads {
    pairs = model.critical_pairs(threads, reorderings, home)
    expect model.all_are_ordered(code, reorderings, pairs)
    for at in fences.positions(output, code) {
      if not model.all_are_ordered(fences.weakened(code, at), reorderings, pairs) {
        needed_lines.add(code[at].line)
      }
    }
  }

  expect needed_lines.size == output.count(fences.mark)
}
