// Makes programs and tables for the other tests.
import random
import ./bytecode { Site }
import ./loops { Heat }
import ./pass { Placed }
import ./reordering { Fence, Table }
import ./tracing { Pair }

// Everything may be reordered, and only a store before a load needs a full fence.
pub const weak = Table {
  load_load: :light,
  load_store: :light,
  store_load: :full,
  store_store: :light,
}

// Only a store may be passed, by a later load, as on x86.
pub const buffered = Table {
  load_load: none,
  load_store: none,
  store_load: :full,
  store_store: none,
}

pub const declarations = "memory x, y, z, w, v, u, ring[2]\n"

// Builds a listing from each thread's code, in which a semicolon ends a line.
pub fn listing_of(threads: [Str]) -> Text {
  var text = copy declarations
  for number, code in threads { text.add("thread t{number}\n{code.replace("; ", "\n")}\n") }
  text
}

// A fence that's made up, to try a checker on.
pub fn placed_at(site: Site, fence: Fence, first: Size, second: Size) -> Placed {
  heat = Heat { depth: 0, is_waiting: false }
  Placed { site, fence, heat, pair: Pair { first, second }, way_back: [] }
}

pub fn random_table(edit rng: random.Rng) -> Table {
  orders: List<Fence?> = [none, :light, :light, :full]
  Table {
    load_load: orders[rng.below(4)],
    load_store: orders[rng.below(4)],
    store_load: orders[rng.below(4)],
    store_store: orders[rng.below(4)],
  }
}

// Some programs have few cells and so many cycles, and some have no jumps, which gives long cycles.
pub fn random_listing(edit rng: random.Rng, max_threads: Int, max_size: Int) -> Text {
  cells = ["x", "y", "z", "w", "v", "u", "ring[0]", "ring[1]", "ring[r1]"]
  cell_count = rng.between(2, cells.size)
  first_cell = rng.below(cells.size - cell_count + 1)
  choices = if rng.chance(0.3) { 10 } else { 17 }

  var text = copy declarations
  for thread in 0..rng.between(2, max_threads) {
    text.add("thread t{thread}\n")
    size = rng.between(1, max_size)
    for at in 0..size {
      cell = cells[first_cell + rng.below(cell_count)]
      target = rng.below(size + 1)
      instruction = match rng.below(choices) {
        0..=4 => "load r0, {cell}"
        5..=9 => "store {cell}, {at}"
        10 | 11 => "jz r0, at{target}"
        12 | 13 => "jnz r0, at{target}"
        14 => "jump at{target}"
        15 => if rng.chance(0.5) { "fence.light" } else { "fence.full" }
        else => if rng.chance(0.3) { "halt" } else { "nop" }
      }

      text.add("at{at}:{if rng.chance(0.5) { "\n" } else { "" }}  {instruction}\n")
    }

    text.add("at{size}:\n")
  }

  text
}
