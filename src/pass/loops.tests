import random
import ../input/listing
import ../testing/samples

// The heat of each instruction, supposing that all memory is shared.
fn heats(code: Str) -> List<Heat> {
  thread = listing.parse("memory x\nthread a\n{code}")[0]
  flow = Flow(thread.code)
  shared: List<Kind?> = flow.ops.map(op => if op is :access(access) { access.kind } else { none })
  copy measure(flow, shared)[..thread.code.size]
}

fn levels(code: Str) -> List<Int> { heats(code).map(heat => heat.level()) }

test "a jump backward isn't always a loop" {
  expect levels("jump b\na: halt\nb: jump a") == [0, 0, 0]
}

test "nested loops" {
  expect levels("nop\nouter: nop\ninner: store x, 1\njz r0, inner\njz r1, outer\nnop")
    == [0, 2, 4, 4, 2, 0]
}

test "a wait is busier than the loop whose label it shares" {
  expect levels("top: load r0, x\njz r0, top\nstore x, 0\njump top") == [3, 3, 2, 2]
}

test "the later label's loop is the inner one, whichever jump comes first" {
  expect levels("a: b: c: store x, 1\njz r0, c\njz r0, b\njump a") == [6, 6, 4, 2]
  expect levels("a: b: store x, 1\njz r0, on\njump a\non: jump b") == [4, 4, 2, 4]
  expect levels("jump b\na: b: store x, 1\njz r0, b\njump a") == [0, 4, 4, 2]
}

test "only a jump back that can run makes a label's loop" {
  expect levels("a: b: store x, 1\njz r0, b\njump b\njump a") == [2, 2, 2, 0]
  expect levels("jump a\ntop: jz r0, b\nnop\na: b: store x, 1\njz r0, top") == [0, 2, 2, 2, 2]
}

test "a loop with two entrances" {
  expect levels("jz r0, b\na: store x, 1\nb: store x, 2\njz r0, a\nnop") == [0, 2, 2, 2, 0]
}

expect levels("self: jump self") == [3]

test "in a wait, work is counted on the idlest trip through each instruction" {
  code = "top: load r0, x\njz r0, next\nload r1, x\njz r1, next\nstore x, 1\nnext: jump top"
  expect heats(code).map(heat => heat.work) == [1, 1, 2, 2, 0, 1]
}

test "a spin on a lock is a wait, but a loop that counts with an atomic isn't" {
  expect levels("take: swap r0, x, 1\njnz r0, take\nswap r0, x, 0\njump take") == [3, 3, 2, 2]
  expect levels("top: fetch_add r0, x, 1\njump top") == [2, 2]
}

test "nested code is just as busy as it would be with a nop after each label" (seed: u64) {
  var rng = random.new(seed), label_count = 0
  block = samples.random_block(edit rng, 4, edit label_count)
  code = "memory y, z, w\ntop:\n{block}jump top"
  apart = samples.with_labels_apart(code)
  var expected = List<Int>()
  instructions = listing.parse("memory x\nthread a\n{apart}")[0].code
  for at, level in levels(apart) {
    if instructions[at].text != "nop" { expected.push(level) }
  }

  expect levels(code) == expected

  // A nop in an inner loop would count as work, so work is compared with just the outermost one.
  expect heats(code) == heats(code.replace("top:", "top: nop"))[1..]
}
