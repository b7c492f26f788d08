import ./listing

// The level of each instruction, supposing that every store is seen by another thread.
fn levels(code: Str) -> List<Int> {
  thread = listing.parse("memory x\nthread a\n{code}")[0]
  flow = Flow(thread.code)
  heats = measure(flow, node => flow.ops[node] is :access(access) and access.kind == :store)
  heats[..thread.code.size].map(heat => heat.level())
}

test "a jump backward isn't always a loop" {
  expect levels("jump b\na: halt\nb: jump a") == [0, 0, 0]
}

test "nested loops" {
  expect levels("nop\nouter: nop\ninner: store x, 1\njz r0, inner\njz r1, outer\nnop")
    == [0, 2, 4, 4, 2, 0]
}

test "a wait is busier than the loop whose label it shares" {
  expect levels("top: load r0, x\njz r0, top\nstore x, 0\njump top") == [3, 3, 2, 2]
}

test "a loop with two entrances" {
  expect levels("jz r0, b\na: store x, 1\nb: store x, 2\njz r0, a\nnop") == [0, 2, 2, 2, 0]
}

expect levels("self: jump self") == [3]
