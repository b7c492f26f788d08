// Runs the pass on a listing, and checks the result before anyone sees it.
import parallel
import ./bytecode { Thread }
import ./coverage
import ./justification
import ./listing
import ./pass { Outcome }
import ./reordering { Table }
import ./rewrite

// `threads` is the code as it was given, which the outcome's positions refer to.
pub data Fenced { threads: List<Thread>, outcome: Outcome, listing: Text }

pub fn fence_listing(source: Str, reorderings: Table) -> Fenced {
  // In the very text that's returned, every pair judged critical is fenced on every path.
  claim if succeeds and listing.parse(result.listing) returns written {
    written.size == result.outcome.judgments.size
      and every home, judgment in result.outcome.judgments {
        coverage.is_fenced(written[home].code, judgment)
      }
  }

  // No fence is for private memory, or is stronger than the table asks for its pair, and each has
  // a real cycle.
  claim if succeeds {
    every home, fences in result.outcome.fences {
      every placed in fences {
        justification.has_cause(result.threads, reorderings, home, placed)
          and justification.has_cycle(result.threads, home, placed)
      }
    }
  }

  threads = listing.parse(source)
  outcome = pass.place_fences(threads, reorderings)
  if not justification.are_justified(threads, reorderings, outcome.fences) {
    panic("a fence has no cycle to justify it")
  }

  fenced = rewrite.with_fences(source, threads, outcome.fences)
  check_listing(fenced, outcome.judgments)
  Fenced { threads, outcome, listing: fenced }
}

// Reads the output back, so that a slip in writing it is caught as well as one in the placement.
fn check_listing(fenced: Str, judgments: [coverage.Judgment]) {
  written = listing.parse(fenced) catch _ { panic("the fenced listing can't be read back") }
  if written.size != judgments.size { panic("the fenced listing has the wrong threads") }
  verdicts = parallel.map(List.filled_by(written.size, home => home), home => {
    coverage.has_every_fence(written[home].code, judgments[home])
  })

  if verdicts.has(false) { panic("a critical pair was left without its fence") }
}
