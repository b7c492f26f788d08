// The check that the trimmed code is the fenced code less the reported fences, and nothing else.
import ../input/bytecode { Instruction }
import ./insertion { Layout, retargeted }

// Which instructions of a thread's fenced code should be gone. `starts` has the place where each
// one's labels lead in the trimmed code, and then the thread's end.
pub data Cuts { is_cut: List<Bool>, starts: List<Size> }

// What's cut is the given instructions on these lines, wherever the added fences have moved them.
pub spec fn Cuts.are_just(self, given: [Instruction], layout: Layout, lines: Set<Size>) -> Bool {
  layout.starts.size == given.size + 1
    and (every at, instruction in given {
      if lines.has(instruction.line) { @is_cut.get(layout.position_of(at)) == true }
    })
    and every position, is_cut in @is_cut {
      if is_cut {
        any at, instruction in given {
          lines.has(instruction.line) and layout.position_of(at) == position
        }
      }
    }
}

pub fn Cuts.new(given: [Instruction], layout: Layout, lines: Set<Size>) -> Cuts {
  require layout.starts.size == given.size + 1
  claim result.are_just(given, layout, lines)

  var is_cut = List.filled(layout.starts[given.size], false), starts: List<Size> = [0]
  for at, instruction in given {
    if lines.has(instruction.line) { is_cut[layout.position_of(at)] = true }
  }

  for at, is_gone in is_cut { starts.push(starts[at] + Int(not is_gone)) }
  Cuts { is_cut, starts }
}

pub spec fn is_remainder(written: [Instruction], cuts: Cuts, left: [Instruction]) -> Bool {
  cuts.is_cut.size == written.size
    and cuts.starts.size == written.size + 1
    and cuts.starts[0] == 0
    and cuts.starts[written.size] == left.size
    and every at in 0..written.size { is_cut_or_kept(written, cuts, left, at) }
}

pub fn check_remainder(written: [Instruction], cuts: Cuts, left: [Instruction]) -> Bool {
  claim if result { is_remainder(written, cuts, left) }

  cuts.is_cut.size == written.size
    and cuts.starts.size == written.size + 1
    and cuts.starts[0] == 0
    and cuts.starts[written.size] == left.size
    and every at in 0..written.size { is_cut_or_kept(written, cuts, left, at) }
}

// Only a fence may be cut. Any other instruction is next in what's left, and leads where it did.
fn is_cut_or_kept(written: [Instruction], cuts: Cuts, left: [Instruction], at: Size) -> Bool {
  require at < written.size, cuts.is_cut.size == written.size, cuts.starts.size == written.size + 1

  here = cuts.starts[at]
  if cuts.is_cut[at] {
    return written[at].op is :fence(_) and cuts.starts[at + 1] == here
  }

  here < left.size
    and left[here].op == retargeted(written[at].op, cuts.starts)
    and left[here].text == written[at].text
    and cuts.starts[at + 1] == here + 1
}
