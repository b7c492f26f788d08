fn order_word(fence: Fence?) -> Text {
  if fence is some(needed) { "{needed.name}" } else { "kept" }
}

test "any table reads back, whatever the order of its rows" (expected: Table, rotation: u8) {
  rows = [
    "load load {order_word(expected.load_load)}",
    "load  store\t{order_word(expected.load_store)} # a comment",
    "store load {order_word(expected.store_load)}\r",
    "  store store {order_word(expected.store_store)}",
  ]

  var text = "# first second fence\n\n"
  for at in 0..4 { text.add("{rows[(at + rotation) % 4]}\n") }
  expect parse(text) == expected
}

test "a pair's fence comes from its own row" {
  rows = parse("load load kept\nload store light\nstore load full\nstore store kept")
  expect rows.fence_for(:load, :load) is none and rows.fence_for(:store, :store) is none
  expect rows.fence_for(:load, :store) == :light and rows.fence_for(:store, :load) == :full
}

test "an atomic takes the weakest row that fits" {
  rows = parse("load load light\nload store kept\nstore load full\nstore store full")
  expect rows.fence_for(:update, :load) == :light and rows.fence_for(:store, :update) == :full
  expect rows.fence_for(:update, each(:store, :update)) is none
  expect rows.fence_for(:load, :update) is none
}

test "only a light fence can be too weak" {
  expect Fence.full.is_enough_for(:full) and Fence.full.is_enough_for(:light)
  expect Fence.light.is_enough_for(:light) and not Fence.light.is_enough_for(:full)
}

fn mistake_in(text: Str) -> Text {
  _ = parse(text) catch e { return "{e.line else 0}: {e.message}" }
  "none"
}

expect mistake_in("") == "0: there's no row for 'load load'"

expect mistake_in("load load kept\nload store kept\nstore store kept")
  == "0: there's no row for 'store load'"

expect mistake_in("\nload load") == "2: expected a row such as 'store load full'"
expect mistake_in("read load full") == "1: expected load or store, not 'read'"
expect mistake_in("update load full") == "1: expected load or store, not 'update'"
expect mistake_in("load load yes") == "1: expected kept, light or full, not 'yes'"
expect mistake_in("load load full\nload load kept") == "2: 'load load' already has a row"
