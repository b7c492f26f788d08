// The table of the reorderings that the processor allows, and the fence that stops each one.

// An update is an atomic instruction's access, which loads and stores at one moment.
pub type Kind = load | store | update
pub type Fence = light | full

// Whether this fence orders a pair that needs the other.
pub fn Fence.is_enough_for(self, needed: Fence) -> Bool { self == :full or needed == :light }

// Each field is the weakest fence that orders that kind of pair, or none if it's never reordered.
pub data Table { load_load: Fence?, load_store: Fence?, store_load: Fence?, store_store: Fence? }

// An update is both a load and a store, so the weakest row that fits applies.
pub fn Table.fence_for(self, first: Kind, second: Kind) -> Fence? {
  match (first, second) {
    (:load, :load) => @load_load
    (:load, :store) => @load_store
    (:store, :load) => @store_load
    (:store, :store) => @store_store
    (:load, :update) => weaker(@load_load, @load_store)
    (:store, :update) => weaker(@store_load, @store_store)
    (:update, :load) => weaker(@load_load, @store_load)
    (:update, :store) => weaker(@load_store, @store_store)
    (:update, :update) => weaker(weaker(@load_load, @load_store), weaker(@store_load, @store_store))
  }
}

fn weaker(one: Fence?, other: Fence?) -> Fence? {
  if one is none or other == :full { one } else { other }
}

// A mistake in an input file. It has no line if something is missing from the file as a whole.
pub data Mistake { line: Int?, message: Text }

// Reads rows such as "store load full". All four are required, since a row that was forgotten
// would otherwise leave code without its fences.
pub fn parse(text: Str) -> Table {
  var rows = Map<(Kind, Kind), Fence?>()
  for index, row in text.lines() {
    line = index + 1
    words = row.cut('#').0.words().list()
    if words.is_empty() { continue }

    [first, second, order] = words
      else fail Mistake { line, message: "expected a row such as 'store load full'" }

    pair = (parse_kind(first, line), parse_kind(second, line))
    if rows.has(pair) {
      fail Mistake { line, message: "'{first} {second}' already has a row" }
    }

    rows[pair] = parse_order(order, line)
  }

  Table {
    load_load: required_row(rows, :load, :load),
    load_store: required_row(rows, :load, :store),
    store_load: required_row(rows, :store, :load),
    store_store: required_row(rows, :store, :store),
  }
}

fn parse_kind(word: Str, line: Int) -> Kind {
  if Kind.from_name(word) is some(kind) and kind != :update { return kind }
  fail Mistake { line, message: "expected load or store, not '{word}'" }
}

fn parse_order(word: Str, line: Int) -> Fence? {
  if word == "kept" { return none }
  if Fence.from_name(word) is some(fence) { return fence }
  fail Mistake { line, message: "expected kept, light or full, not '{word}'" }
}

fn required_row(rows: Map<(Kind, Kind), Fence?>, first: Kind, second: Kind) -> Fence? {
  if rows.get((first, second)) is some(row) { return row }
  fail Mistake { line: none, message: "there's no row for '{first.name} {second.name}'" }
}
