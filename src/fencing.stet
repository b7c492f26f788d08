// Runs the pass on a listing, and checks the result before anyone sees it.
import parallel
import ./checks/conflicts
import ./checks/coverage
import ./checks/insertion { Layout }
import ./checks/justification
import ./checks/necessity
import ./checks/safety
import ./input/bytecode { Thread }
import ./input/listing
import ./input/reordering { Table }
import ./output/rewrite
import ./pass/cycles { Judgment }
import ./pass/flow { Flow, flows_of }
import ./pass/pass { Outcome, Placed, fences_in }
import ./pass/sharing { Sharing, key_of }
import ./spec/criticality

// `threads` is the code as it was given, which the outcome's positions refer to. `written` is the
// code that's in `listing`, and `layouts` say where each instruction went.
pub data Fenced {
  threads: List<Thread>,
  outcome: Outcome,
  listing: Text,
  written: List<Thread>,
  layouts: List<Layout>,
}

pub fn fence_listing(source: Str, reorderings: Table) -> Fenced {
  // It refuses only a listing that can't be read. The claims below are about the very text that was
  // given, and the very text that's returned.
  claim if listing.parse(source) returns threads {
    succeeds and result.threads == threads
  } else {
    fails
  }

  claim if succeeds { listing.parse(result.listing) == result.written }
  claim if succeeds { result.has_every_thread() }

  // The written code is the given code with the reported fences, and nothing else. Each copy of a
  // pool is a thread here, and below.
  claim if succeeds {
    every home, thread in result.threads {
      fences = fences_in(result.threads, result.outcome.fences, home)
      is_faithful(thread, fences, result.layouts[home], result.written[home])
    }
  }

  // No pair that's on a cycle is left without its fence.
  claim if succeeds { criticality.is_safe(result.written, reorderings) }

  // Every pair judged critical is fenced on every path.
  claim if succeeds {
    every home, thread in result.written {
      coverage.is_fenced(thread.code, reorderings, result.outcome.judgments[home])
    }
  }

  // No fence is for private memory, or is stronger than the table asks for its pair, and each has
  // a real cycle.
  claim if succeeds {
    every home, fences in result.outcome.fences {
      every placed in fences {
        justification.has_cause(result.threads, reorderings, home, placed)
          and justification.has_cycle(result.threads, home, placed)
      }
    }
  }

  // Each fence is on a path between its pair that would be unordered if it were any weaker.
  claim if succeeds {
    every home, fences in result.outcome.fences {
      every placed in fences {
        necessity.is_needed(result.written[home].code, reorderings, result.layouts[home], placed)
      }
    }
  }

  // `second_run_adds_nothing` rests on these. The written code would be judged just as the given
  // code was, and a fence is only added for a judged pair that lacks one.
  claim if succeeds {
    result.outcome.key == key_of(flows_of(result.threads))
      and result.outcome.key == key_of(flows_of(result.written))
      and identical(
        result.outcome.judgments,
        cycles.judge(result.outcome.key.sharing(), reorderings),
      )
  }

  claim if succeeds {
    every home, fences in result.outcome.fences {
      every placed in fences {
        necessity.was_missing(
          result.threads[home].code,
          reorderings,
          result.outcome.judgments[home],
          placed,
        )
      }
    }
  }

  claim if succeeds and result.has_no_fences() { result.listing == source }

  threads = listing.parse(source)
  outcome = pass.place_fences(threads, reorderings)
  if not justification.are_justified(threads, reorderings, outcome.fences) {
    panic("a fence has no cycle to justify it")
  }

  // The output is read back, so that a slip in writing it is caught as well as one in the
  // placement.
  fenced = rewrite.with_fences(source, threads, outcome.fences)
  written = listing.parse(fenced) catch _ { panic("the fenced listing can't be read back") }
  layouts = check_copies(threads, outcome.fences, written)
  check_necessity(threads, reorderings, outcome, written, layouts)
  check_safety(written, reorderings, outcome)
  Fenced { threads, outcome, listing: fenced, written, layouts }
}

// Run on its own output, the pass adds no fence and changes no byte.
pub proof fn second_run_adds_nothing(source: Str, reorderings: Table) {
  claim if fence_listing(source, reorderings) returns once
      and fence_listing(once.listing, reorderings) returns twice {
    twice.has_no_fences() and twice.listing == once.listing
  }

  if fence_listing(source, reorderings) returns once {
    fenced_text_is_left_alone(once.listing, reorderings, once.written, once.outcome)
  }
}

// A text gets no fence if its code has the key of an earlier outcome, and is fenced for the pairs
// that were judged from that key.
pub proof fn fenced_text_is_left_alone(
  text: Str,
  reorderings: Table,
  threads: [Thread],
  earlier: Outcome,
) {
  require listing.parse(text) == threads, earlier.key == key_of(flows_of(threads))
  require identical(earlier.judgments, cycles.judge(earlier.key.sharing(), reorderings))
  require earlier.judgments.size == threads.size
  require every home, thread in threads {
    coverage.is_fenced(thread.code, reorderings, earlier.judgments[home])
  }

  claim if fence_listing(text, reorderings) returns again {
    again.has_no_fences() and again.listing == text
  }

  if fence_listing(text, reorderings) returns again {
    // The run reads the same code, and so makes the same judgments.
    prove again.threads == threads
    prove again.outcome.key == earlier.key
    prove identical(again.outcome.judgments, earlier.judgments)
    prove every home, fences in again.outcome.fences { fences.size == 0 } by {
      if fences.first() is some(placed) {
        prove justification.has_cause(again.threads, reorderings, home, placed)
        necessity.fenced_code_lacks_nothing(
          again.threads[home].code,
          reorderings,
          earlier.judgments[home],
          placed,
        )
      }
    }
  }
}

pub spec fn Fenced.has_no_fences(self) -> Bool {
  every fences in @outcome.fences { fences.size == 0 }
}

pub spec fn Fenced.has_every_thread(self) -> Bool {
  count = @threads.size
  @written.size == count
    and @layouts.size == count
    and @outcome.fences.size == count
    and @outcome.judgments.size == count
}

spec fn is_faithful(given: Thread, fences: [Placed], layout: Layout, written: Thread) -> Bool {
  written.name == given.name
    and written.number == given.number
    and written.pool_size == given.pool_size
    and layout.has_just(fences)
    and insertion.is_copy(given.code, layout, written.code)
}

fn check_copies(threads: [Thread], fences: [List<Placed>], written: [Thread]) -> List<Layout> {
  claim written.size == threads.size and fences.size == threads.size and result.size == threads.size
  claim every home, thread in threads {
    is_faithful(thread, fences_in(threads, fences, home), result[home], written[home])
  }

  if written.size != threads.size or fences.size != threads.size {
    panic("the fenced listing has the wrong threads")
  }

  parallel.filled_by(
    threads.size,
    home => checked_layout(threads[home], fences_in(threads, fences, home), written[home]),
  )
}

fn checked_layout(given: Thread, fences: [Placed], written: Thread) -> Layout {
  claim is_faithful(given, fences, result, written)

  layout = Layout(given.code.size, fences)
  if written.name != given.name
      or written.number != given.number
      or written.pool_size != given.pool_size
      or not insertion.check_copy(given.code, layout, written.code) {
    panic("the fenced listing isn't the given one with its fences")
  }

  layout
}

pub spec fn misses_no_pair(outcome: Outcome, sharing: Sharing, reorderings: Table) -> Bool {
  every home, judgment in outcome.judgments {
    cycles.misses_no_pair(sharing, reorderings, home, judgment.critical)
  }
}

pub fn check_safety(written: [Thread], reorderings: Table, outcome: Outcome) {
  require written.size == outcome.judgments.size
  claim outcome.key == key_of(flows_of(written))
  claim every home, thread in written {
    coverage.is_fenced(thread.code, reorderings, outcome.judgments[home])
  }

  claim if misses_no_pair(outcome, outcome.key.sharing(), reorderings) {
    criticality.is_safe(written, reorderings)
  }

  flows = flows_of(written)
  check_coverage(written, flows, reorderings, outcome.judgments)
  if key_of(flows) != outcome.key { panic("the fences changed what the threads share") }
  sharing = outcome.key.sharing()
  if not conflicts.is_complete(sharing, outcome.judgments, written, flows) {
    panic("a conflict or an order in the code was overlooked")
  }

  prove if misses_no_pair(outcome, sharing, reorderings) {
    criticality.is_safe(written, reorderings)
  } by {
    safety.checks_suffice(written, reorderings, sharing, outcome.judgments)
  }
}

fn check_coverage(written: [Thread], flows: [Flow], reorderings: Table, judgments: [Judgment]) {
  require written.size == judgments.size
  claim every home, thread in written {
    coverage.is_fenced(thread.code, reorderings, judgments[home])
  }

  verdicts = parallel.filled_by(written.size, home => {
    coverage.has_every_fence(written[home].code, flows[home], reorderings, judgments[home])
  })

  if verdicts.has(false) { panic("a critical pair was left without its fence") }
}

fn check_necessity(
  threads: [Thread],
  reorderings: Table,
  outcome: Outcome,
  written: [Thread],
  layouts: [Layout],
) {
  require written.size == threads.size, layouts.size == threads.size
  require outcome.fences.size == threads.size, outcome.judgments.size == threads.size
  claim every home, fences in outcome.fences {
    every placed in fences {
      necessity.was_missing(threads[home].code, reorderings, outcome.judgments[home], placed)
        and necessity.is_needed(written[home].code, reorderings, layouts[home], placed)
    }
  }

  verdicts = parallel.filled_by(threads.size, home => {
    necessity.were_missing(
      threads[home].code,
      reorderings,
      outcome.judgments[home],
      outcome.fences[home],
    ) and necessity.are_needed(written[home].code, reorderings, layouts[home], outcome.fences[home])
  })

  if verdicts.has(false) { panic("a fence could be lighter, or left out") }
}
