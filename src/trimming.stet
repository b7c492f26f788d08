// Fences a listing, takes its spare fences out, and checks the result before anyone sees it.
import parallel
import ./checks/coverage
import ./checks/need { Need }
import ./checks/reliance
import ./checks/removal { Cuts }
import ./input/bytecode { Instruction, Pair, Thread }
import ./input/listing
import ./input/reordering { Table }
import ./output/rewrite
import ./pass/flow { flows_of }
import ./pass/sharing { key_of }
import ./pass/spares { Choice }
import ./spec/criticality
import ./fencing { Fenced, fence_listing }

// `spare_lines` are the removed fences' lines in the given listing. `left` is the code that's in
// `listing`, and `cuts` say where each instruction of the fenced code went.
pub data Trimmed {
  fenced: Fenced,
  spare_lines: Set<Size>,
  listing: Text,
  left: List<Thread>,
  cuts: List<Cuts>,
}

pub fn trim_listing(source: Str, reorderings: Table) -> Trimmed {
  // It adds the same fences as a run that doesn't trim, and refuses the same listings.
  claim if fence_listing(source, reorderings) returns fenced {
    succeeds and identical(result.fenced, fenced)
  } else {
    fails
  }

  claim if succeeds { listing.parse(result.listing) == result.left }
  claim if succeeds { result.has_every_thread() }

  // What's left is the fenced code less the given fences on the spare lines, and nothing else.
  claim if succeeds {
    fenced = result.fenced
    every home, thread in result.left {
      result.cuts[home].are_just(
        fenced.threads[home].code,
        fenced.layouts[home],
        result.spare_lines,
      ) and is_remainder(fenced.written[home], result.cuts[home], thread)
    }
  }

  // No pair that's on a cycle, or that was judged critical, has lost its fence.
  claim if succeeds { criticality.is_safe(result.left, reorderings) }
  claim if succeeds {
    every home, thread in result.left {
      coverage.is_fenced(thread.code, reorderings, result.fenced.outcome.judgments[home])
    }
  }

  // No fence that's left is spare, whether it was given or added.
  claim if succeeds {
    reliance.has_no_spare(result.left, reorderings, result.fenced.outcome.judgments)
  }

  // `run_after_trim_adds_nothing` rests on this.
  claim if succeeds { result.fenced.outcome.key == key_of(flows_of(result.left)) }

  fenced = fence_listing(source, reorderings)
  Choice { lines: spare_lines, needs } = spares.choose(fenced, reorderings)
  cuts = parallel.filled_by(fenced.threads.size, home => {
    Cuts(fenced.threads[home].code, fenced.layouts[home], spare_lines)
  })

  trimmed = rewrite.without_fences(fenced.listing, cut_fences(fenced.written, cuts))
  left = listing.parse(trimmed) catch _ { panic("the trimmed listing can't be read back") }
  check_remainders(fenced.written, cuts, left)
  fencing.check_safety(left, reorderings, fenced.outcome)

  needs_left =
    List.filled_by(left.size, home => needs[home].map(need => moved_up(need, cuts[home])))
  if not reliance.are_all_relied_on(left, reorderings, fenced.outcome.judgments, needs_left) {
    panic("a spare fence was left in")
  }

  Trimmed { fenced, spare_lines, listing: trimmed, left, cuts }
}

// Run on a trimmed listing, the pass puts no fence back and changes no byte.
pub proof fn run_after_trim_adds_nothing(source: Str, reorderings: Table) {
  claim if trim_listing(source, reorderings) returns once
      and fence_listing(once.listing, reorderings) returns twice {
    twice.has_no_fences() and twice.listing == once.listing
  }

  if trim_listing(source, reorderings) returns once {
    fencing.fenced_text_is_left_alone(once.listing, reorderings, once.left, once.fenced.outcome)
  }
}

spec fn Trimmed.has_every_thread(self) -> Bool {
  @fenced.has_every_thread() and @left.size == @fenced.threads.size and @cuts.size == @left.size
}

fn cut_fences(written: [Thread], cuts: [Cuts]) -> List<Instruction> {
  var fences = List<Instruction>()
  for home, thread in written {
    for at, instruction in thread.code {
      if cuts[home].is_cut[at] { fences.push(instruction) }
    }
  }

  fences
}

fn moved_up(need: Need, cuts: Cuts) -> Need {
  pair = Pair { first: cuts.starts[need.pair.first], second: cuts.starts[need.pair.second] }
  Need { ..need, at: cuts.starts[need.at], pair }
}

spec fn is_remainder(written: Thread, cuts: Cuts, left: Thread) -> Bool {
  left.name == written.name
    and left.number == written.number
    and left.pool_size == written.pool_size
    and removal.is_remainder(written.code, cuts, left.code)
}

fn check_remainders(written: [Thread], cuts: [Cuts], left: [Thread]) {
  require cuts.size == written.size
  claim left.size == written.size
  claim every home, thread in left { is_remainder(written[home], cuts[home], thread) }

  if left.size != written.size { panic("the trimmed listing has the wrong threads") }
  for home, thread in left {
    if thread.name != written[home].name
        or thread.number != written[home].number
        or thread.pool_size != written[home].pool_size
        or not removal.check_remainder(written[home].code, cuts[home], thread.code) {
      panic("the trimmed listing isn't the fenced one less its spare fences")
    }
  }
}
