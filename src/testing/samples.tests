// Makes programs and tables for the other tests.
import random
import ../input/bytecode { Pair, Site }
import ../input/reordering { Fence, Table }
import ../pass/loops { Heat }
import ../pass/pass { Placed }

// Everything may be reordered, and only a store before a load needs a full fence.
pub const weak = Table {
  load_load: :light,
  load_store: :light,
  store_load: :full,
  store_store: :light,
}

// Only a store may be passed, by a later load, as on x86.
pub const buffered = Table {
  load_load: none,
  load_store: none,
  store_load: :full,
  store_store: none,
}

pub const declarations = "memory x, y, z, w, v, u, ring[2]\n"

// Beside this thread, loading y and then x is a critical pair, and the other way round isn't.
pub const writer = "store x, 1; store y, 1"

// Half of Dekker's lock. Beside it, storing x and then loading y is a critical pair.
pub const dekker = "store y, 1; load r0, x"

// Builds a listing from each thread's code, in which a semicolon ends a line.
pub fn listing_of(threads: [Str]) -> Text {
  var text = copy declarations
  for number, code in threads { text.add("thread t{number}\n{code.replace("; ", "\n")}\n") }
  text
}

// A fence that's made up, to try a checker on.
pub fn placed_at(site: Site, fence: Fence, first: Size, second: Size) -> Placed {
  heat = Heat { depth: 0, is_waiting: false, work: 0 }
  Placed { site, fence, heat, pair: Pair { first, second }, way_back: [] }
}

pub fn random_table(edit rng: random.Rng) -> Table {
  orders: List<Fence?> = [none, :light, :light, :full]
  Table {
    load_load: orders[rng.below(4)],
    load_store: orders[rng.below(4)],
    store_load: orders[rng.below(4)],
    store_store: orders[rng.below(4)],
  }
}

// Some programs have few cells and so many cycles, and some have no jumps, which gives long cycles.
pub fn random_listing(edit rng: random.Rng, max_threads: Int, max_size: Int) -> Text {
  cells = ["x", "y", "z", "w", "v", "u", "ring[0]", "ring[1]", "ring[r1]"]
  cell_count = rng.between(2, cells.size)
  first_cell = rng.below(cells.size - cell_count + 1)
  mix: Mix = if rng.chance(0.3) { :only_accesses } else { :everything }

  var text = copy declarations
  for thread in 0..rng.between(2, max_threads) {
    code = random_code(edit rng, cells[first_cell..first_cell + cell_count], max_size, mix)
    text.add("thread t{thread}\n{code}")
  }

  text
}

// Pools and plain threads, with this many copies in all. A cell that's indexed by `self` may also
// be named by its number, so the copies often differ.
pub fn random_pools(edit rng: random.Rng, copy_count: Int, max_size: Int) -> Text {
  var cells: List<Str> = ["x", "y", "z", "a[self]", "b[self]", "a[0]", "a[1]", "b[2]", "a[r1]"]
  rng.shuffle(edit cells)
  cells.truncate(rng.between(2, cells.size))
  mix: Mix = if rng.chance(0.3) { :only_accesses } else { :everything }

  size = max(copy_count, 3)
  var text = "memory x, y, z, a[{size}], b[{size}]\n", left = copy_count
  while left > 0 {
    count = rng.between(1, left)
    text.add("thread t{left} * {count}\n{random_code(edit rng, cells, max_size, mix)}")
    left -= count
  }

  text
}

// A pool with no main loop, whose cycles may go through many copies. Each runs one short handler.
pub fn random_handlers(edit rng: random.Rng, copy_count: Int) -> Text {
  cells = List.filled_by(rng.between(3, 16), at => "v[{at}]")
  var names: List<Str> = cells.map(cell => cell[..])
  if rng.chance(0.3) {
    names.push(if rng.chance(0.5) { "v[self]" } else { "v[r1]" })
  }

  var text = "memory v[64]\nthread worker * {copy_count}\n"
  for handler in 0..rng.between(2, 16) {
    code = random_code(edit rng, names, 4, :only_accesses).replace("at", "at{handler}_")
    text.add("jz r0, next{handler}\n{code}halt\nnext{handler}:\n")
  }

  text
}

// Turns some of a generated listing's accesses into atomics, and puts atomics on private memory
// after others.
pub fn with_atomics(edit rng: random.Rng, source: Str) -> Text {
  var memory = "", text = "", own = ""
  for number, line in source.lines() {
    (lead, loaded) = line.cut_text("load r0, ")
    if line.starts_with("thread") {
      own = "own{number}"
      memory.add("memory {own}[64]\n")
      text.add("{line}\n")
    } else if loaded is some(cell) and rng.chance(0.25) {
      text.add("{lead}cas r0, {cell}, 0, 1\n")
    } else if (loaded is not none or line.contains("store ")) and rng.chance(0.15) {
      text.add("{line}\nfetch_add r2, {own}[self], 1\n")
    } else if rng.chance(0.25) {
      text.add("{line.replace("store ", "swap r0, ")}\n")
    } else {
      text.add("{line}\n")
    }
  }

  memory + text
}

// A test that calls this runs twice: once with the listing as it is, and once with atomics.
pub fn with_and_without_atomics(edit rng: random.Rng, source: Str) -> Text {
  if each(false, true) { with_atomics(edit rng, source) } else { source }
}

pub fn sometimes_with_atomics(edit rng: random.Rng, source: Str, chance: F64) -> Text {
  if rng.chance(chance) { with_atomics(edit rng, source) } else { source }
}

// Scatters fences through a generated listing's code, some with labels or comments.
pub fn with_stray_fences(edit rng: random.Rng, source: Str) -> Text {
  density = [0.1, 0.3, 0.6][rng.below(3)]
  var text = "", is_in_thread = false
  for line in source.lines() {
    text.add("{line}\n")
    if line.starts_with("thread") { is_in_thread = true }
    while is_in_thread and rng.chance(density) {
      if rng.chance(0.2) { text.add("stray{text.size}:") }
      text.add(if rng.chance(0.5) { "  fence.light" } else { "  fence.full" })
      text.add(if rng.chance(0.5) { "\n" } else { "  # by hand\n" })
    }
  }

  text
}

// A pool on so few cells that its atomics often stand in by sharing one, in just some copies.
pub fn random_crowded_pool(edit rng: random.Rng, max_size: Int) -> Text {
  code =
    random_code(edit rng, ["a[self]", "a[self]", "a[0]", "a[1]", "x"], max_size, :with_branches)
  other = random_code(edit rng, ["a[0]", "a[1]", "a[r1]", "x", "x"], 4, :only_accesses)
  pool = with_atomics(edit rng, "thread pool * {rng.between(2, 3)}\n{code}")
  "memory x, a[3]\n{pool}thread other\n{other}"
}

// No row is kept, so an atomic can only stand in on its own cell.
pub fn random_loose_table(edit rng: random.Rng) -> Table {
  rows = random_table(edit rng)
  Table {
    load_load: rows.load_load else :full,
    load_store: rows.load_store else :full,
    store_load: rows.store_load else :full,
    store_store: rows.store_store else :full,
  }
}

// Writes each pool out by hand, as a plain thread for each copy.
pub fn pasted(source: Str) -> Text {
  parts = source.split_text("thread ").list()
  var text = "{parts[0]}"
  for part in parts[1..] {
    (heading, code) = part.cut('\n')
    (name, count) = heading.cut_text(" * ")
    for number in 0..(count?.to_int() else 1) {
      text.add("thread {name}_{number}\n{(code else "").replace("self", "{number}")}")
    }
  }

  text
}

// Gives each label an instruction of its own, so that the model can tell their loops apart.
pub fn with_labels_apart(source: Str) -> Text { source.replace(":", ": nop\n") }

// Every access is to one array, so its indexes alone decide which cycles there are.
pub fn random_array_listing(edit rng: random.Rng) -> Text {
  cells: List<Str> = ["ring[0]", "ring[1]", "ring[r1]", "ring[r2]"]
  var text = copy declarations
  for thread in 0..rng.between(2, 4) {
    text.add("thread t{thread}\n{random_code(edit rng, cells, 3, :with_branches)}")
  }

  text
}

// Each thread shares a cell with each neighbor, and a few reach across. So cycles are scarce, and
// may go through every thread.
pub fn random_circle(edit rng: random.Rng, thread_count: Int, max_size: Int) -> Text {
  mix: Mix = if rng.chance(0.5) { :only_accesses } else { :everything }
  var text = "memory link[{thread_count}]\n"
  for thread in 0..thread_count {
    (left, right) = ("link[{thread}]", "link[{(thread + 1) % thread_count}]")
    across = if rng.chance(0.1) { "link[r1]" } else { "link[{rng.below(thread_count)}]" }
    cells: List<Str> = if rng.chance(0.2) { [left, right, across] } else { [left, right] }
    code = random_code(edit rng, cells, max_size, mix)
    text.add("thread t{thread}\nload r0, {left}\n{code}store {right}, 1\n")
  }

  text
}

// Each thread is a main loop around nested loops and branches, as people write them.
pub fn random_nested_listing(edit rng: random.Rng) -> Text {
  var text = copy declarations, label_count = 0
  for thread in 0..rng.between(2, 3) {
    text.add("thread t{thread}\ntop:\n{random_block(edit rng, 3, edit label_count)}jump top\n")
  }

  text
}

// Code that's entered at its top and left at its bottom, and nests no deeper than `depth`.
pub fn random_block(edit rng: random.Rng, depth: Int, edit label_count: Int) -> Text {
  var text = ""
  for _ in 0..rng.between(1, 3) {
    if depth == 0 or rng.chance(0.5) {
      cell = ["x", "y", "z", "w"][rng.below(4)]
      text.add(if rng.chance(0.6) { "load r0, {cell}\n" } else { "store {cell}, 1\n" })
      continue
    }

    label_count += 1
    (start, end) = ("start{label_count}", "end{label_count}")
    body = random_block(edit rng, depth - 1, edit label_count)
    text.add(match rng.below(4) {
      0 => "jz r0, {end}\n{body}{end}:\n"
      1 => {
        other = random_block(edit rng, depth - 1, edit label_count)
        "jz r0, {start}\n{body}jump {end}\n{start}:\n{other}{end}:\n"
      }
      2 => "{start}: jz r0, {end}\n{body}jump {start}\n{end}:\n"
      else => "{start}:\n{body}jnz r0, {start}\n"
    })
  }

  text
}

// The first thread stores x and then y. Each of the others is a *decoy*: it offers a way back from
// y to x, but only by visiting it twice, so the search has to track it.
pub fn decoys(count: Int) -> Text {
  var text = "memory x, y, out[{count}], back[{count}]\nthread home\nstore x, 1\nstore y, 1\n"
  for own in 0..count {
    next = (own + 1) % count
    text.add("thread decoy{own}\njz r0, relay\n")
    text.add("load r0, back[{own}]\nload r0, x\nload r0, y\nstore out[{own}], 1\nhalt\n")
    text.add("relay: load r0, out[{next}]\nstore back[{next}], 1\n")
  }

  text
}

// The kinds of instruction that random code may have.
type Mix = only_accesses | with_branches | everything
type Mnemonic = load | store | jz | jnz | jump | fence | halt_or_nop

// Each is listed as often as it should be drawn.
fn Mix.mnemonics(self) -> List<Mnemonic> {
  others: List<Mnemonic> = match self {
    :only_accesses => []
    :with_branches => [:jz, :jz, :jnz]
    :everything => [:jz, :jz, :jnz, :jnz, :jump, :fence, :halt_or_nop]
  }

  List.filled(5, Mnemonic.load) + List.filled(5, Mnemonic.store) + others
}

fn random_code(edit rng: random.Rng, cells: [Str], max_size: Int, mix: Mix) -> Text {
  var text = ""
  size = rng.between(1, max_size)
  mnemonics = mix.mnemonics()
  for at in 0..size {
    cell = cells[rng.below(cells.size)]
    target = rng.below(size + 1)
    instruction = match mnemonics[rng.below(mnemonics.size)] {
      :load => "load r0, {cell}"
      :store => "store {cell}, {at}"
      :jz => "jz r0, at{target}"
      :jnz => "jnz r0, at{target}"
      :jump => "jump at{target}"
      :fence => if rng.chance(0.5) { "fence.light" } else { "fence.full" }
      :halt_or_nop => if rng.chance(0.3) { "halt" } else { "nop" }
    }

    text.add("at{at}:{if rng.chance(0.5) { "\n" } else { "" }}  {instruction}\n")
  }

  "{text}at{size}:\n"
}
