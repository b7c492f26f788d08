import ../input/listing
import ../testing/samples

fn classes_of(first: Str, second: Str) -> Classes {
  threads = listing.parse("memory x, y, ring[4]\nthread a\n{first}\nthread b\n{second}")
  Sharing(threads.map(thread => Flow(thread.code))).threads[0]
}

fn is_shared(access: Str, other_thread: Str) -> Bool {
  not classes_of(access, other_thread).accesses.is_empty()
}

test "a conflict needs another thread, one cell and a store" {
  expect is_shared("load r0, x", "store x, 1") and is_shared("store x, 1", "load r0, x")
  expect is_shared("store x, 1", "store x, 1")
  expect not is_shared("load r0, x", "load r0, x")
  expect not is_shared("store x, 1", "store y, 1")
  expect not is_shared("store x, 1\nload r0, x\nstore x, 2", "nop")
  expect not is_shared("store x, 1", "halt\nload r0, x")
}

test "an array's cells are apart, unless an index is computed" {
  expect not is_shared("store ring[1], 1", "load r0, ring[2]")
  expect is_shared("store ring[1], 1", each("load r0, ring[1]", "load r0, ring[r1]"))
  expect is_shared("store ring[r1], 1", each("load r0, ring[1]", "load r0, ring[r1]"))
  expect not is_shared("store ring[r1], 1\nload r0, ring[1]", "store x, 1")
}

const stores_to_all = "store x, 1\nstore y, 1\nstore ring[r0], 1"

fn later_classes(code: Str) -> List<List<Size>> {
  classes_of(code, stores_to_all).later.map(set => set.list())
}

test "order follows the branches and loops" {
  expect later_classes("load r0, x\nload r0, y") == [[1], []]
  expect later_classes("top: load r0, x\nload r0, y\njump top") == [[1], [0]]
  expect later_classes("jz r0, b\nload r0, x\nhalt\nb: load r0, y") == [[], []]
  expect classes_of("load r0, x\nload r0, y", stores_to_all).earlier.map(set => set.list())
    == [[], [0]]
}

test "one cell is never out of order with itself, but a computed one may be" {
  expect later_classes("top: store x, 1\nload r0, x\njump top") == [[], []]
  expect later_classes("top: store ring[r0], 1\njump top") == [[0]]
}

test "where the accesses are makes no difference" {
  plain = samples.listing_of(["l: store x, 1; load r0, y; jz r0, l", "store y, 1; load r0, x"])
  padded = plain.replace("load", "fence.full\nload")
  expect Sharing(flow.flows_of(listing.parse(padded)))
    == Sharing(flow.flows_of(listing.parse(plain)))
}
