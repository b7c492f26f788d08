import random
import ../input/listing
import ../input/reordering { Table }
import ../testing/samples { weak }

fn fenced(source: Str, reorderings: Table = weak) -> Text {
  threads = listing.parse(source)
  with_fences(source, threads, pass.place_fences(threads, reorderings).fences)
}

const writer = "memory x, y\nthread writer\nstore x, 1\nfence.light\nstore y, 1\nthread reader\n"
const fence_line = "fence.light  # keeps 'load r0, y' before 'load r1, x'"

test "a fence before an instruction takes over its label" {
  expect fenced("{writer}\tload r0, y\n\tl: load r1, x # é")
    == "{writer}\tload r0, y\n\tl: {fence_line}\n\t   load r1, x # é"
}

test "a fence after an instruction stays above the next label" {
  expect fenced("{writer} load r0, y # why\nl:\n load r1, x\n jz r1, l\n")
    == "{writer} load r0, y # why\n {fence_line}\nl:\n load r1, x\n jz r1, l\n"
}

test "a fence on a taken branch turns the branch round" {
  before = "# past_fence_10\nw: load r0, y\n"
  after = " jump w\nl: load r1, x\n jz r1, l\n"
  expect fenced("{writer}{before} jnz r0, l # go\n{after}")
    == "{writer}{before} jz r0, past_fence__9 # go\n {fence_line}\n jump l\npast_fence__9:\n{after}"
}

test "new lines end as the others do" (seed: u64) {
  var rng = random.new(seed)
  source = samples.random_listing(edit rng, 3, 12)
  expect fenced(source.replace("\n", "\r\n")) == fenced(source).replace("\n", "\r\n")
}

fn unfenced(source: Str) -> Text {
  code = listing.parse(source).flat_map(thread => thread.code)
  without_fences(source, code.filter(instruction => instruction.op is :fence(_)))
}

test "a removed fence takes its comment and its line, but not its labels" {
  cases: List<(Str, Str)> = [
    ("# why\n\n\tfence.full # é: so\n\n nop # this\n", "# why\n\n\n nop # this\n"),
    ("fence.full\nfence.light\nnop", "nop"),
    (" a: b:\tfence.light  # why\n jump a\n", " a: b:\n jump a\n"),
    ("nop\n  fence.light", "nop\n"),
    ("jump end\nend: fence.light", "jump end\nend:"),
  ]

  newline = each("\n", "\r\n")
  for (before, after) in cases {
    expect unfenced("thread t * 2\n{before}".replace("\n", newline))
      == "thread t * 2\n{after}".replace("\n", newline)
  }
}

// Runs a thread, with r0 zero or not as `is_zero` says at each branch, and lists what it does.
fn run(thread: Thread, is_zero: [Bool]) -> List<Text> {
  var done = List<Text>(), at = 0, branches = 0, idle = 0
  while at < thread.code.size and done.size < 40 and branches < is_zero.size and idle < 500 {
    instruction = thread.code[at]
    at += 1
    idle += 1
    match instruction.op {
      :halt => at = thread.code.size
      :jump(target) => at = target
      :branch(target) => {
        if is_zero[branches] == instruction.text.starts_with("jz") { at = target }
        branches += 1
      }
      :fence(_) => {}
      :access(_) | :compute => {
        done.push(instruction.text)
        idle = 0
      }
    }
  }

  done
}

test "apart from fences, the code does what it did before" (seed: u64) {
  var rng = random.new(seed)
  source = samples.random_listing(edit rng, 3, 16)
  after = listing.parse(fenced(source, samples.random_table(edit rng)))
  for home, thread in listing.parse(source) {
    for _ in 0..20 {
      is_zero = List.filled_by(20, _ => rng.chance(0.5))
      expect run(after[home], is_zero) == run(thread, is_zero)
    }
  }
}

test "a second run adds nothing" (seed: u64) {
  var rng = random.new(seed)
  reorderings = samples.random_table(edit rng)
  once = fenced(samples.random_listing(edit rng, 12, 30), reorderings)
  expect fenced(once, reorderings) == once
}
