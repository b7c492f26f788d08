// The threads' code, with just the detail that ordering depends on. Values are left out, so either
// way of a branch may be taken, and a computed index may name any cell of its array.
import ./reordering { Fence, Kind, Table }

// A load, a store or an atomic. Variables are numbered as they're declared, and a plain one is an
// array of one cell. There's no index if it's computed at run time.
pub data Access { kind: Kind, variable: Size, index: Int? }

// Whether the two are surely to one cell.
pub fn Access.has_cell_of(self, other: Access) -> Bool {
  @variable == other.variable and @index is not none and @index == other.index
}

// The weakest fence that keeps this access before a later one, unless the processor does so itself.
pub fn Access.fence_before(self, later: Access, reorderings: Table) -> Fence? {
  if @has_cell_of(later) { none } else { reorderings.fence_for(@kind, later.kind) }
}

pub fn Access.can_stand_in_for(self, first: Access, reorderings: Table) -> Bool {
  @kind == :update and first.fence_before(self, reorderings) is none
}

// A target is a position in the thread's code. The position just past the end stops the thread.
pub type Op = access(Access) | fence(Fence) | jump(Size) | branch(Size) | halt | compute

// Whether this is a fence that's enough for a pair that needs the given one.
pub fn Op.orders(self, needed: Fence?) -> Bool {
  self is :fence(fence) and needed is some(weakest) and fence.is_enough_for(weakest)
}

// The two positions that can follow this op when it's at `at`. They differ only for a branch.
pub fn Op.ways_out(self, at: Size) -> (Size, Size)? {
  match self {
    :halt => none
    :jump(target) => (target, target)
    :branch(target) => (target, at + 1)
    :access(_) | :fence(_) | :compute => (at + 1, at + 1)
  }
}

// `text` has no label or comment, and begins `column` bytes into its line. Lines count from 1.
pub data Instruction {
  op: Op,
  line: Size,
  column: Size,
  text: Text,

  // Each label that's jumped back to begins a loop, inside those of its instruction's earlier
  // labels. For a jump or a branch, this is which of its target's loops it goes to, outermost
  // first.
  loop_rank: Size = 0,
}

pub fn has_atomics(code: [Instruction]) -> Bool {
  code.any(instruction => instruction.op is :access(access) and access.kind == :update)
}

pub type PoolSize = Int where 1 <= it <= 64

// Each copy of a pool is a thread, with its own `number` in place of `self`. They have one name,
// and come one after another. A plain thread is a pool of one.
pub data Thread { name: Text, number: Size, pool_size: PoolSize, code: List<Instruction> }

pub fn Thread.access_at(self, position: Size) -> Access {
  :access(access) = @code[position].op else panic("the instruction is an access")
  access
}

// Two accesses of a thread, by their positions.
pub data Pair { first: Size, second: Size }

// The part of a cycle that's in one thread: two accesses in program order, or a single store.
pub data Stretch { thread: Size, first: Size, second: Size? }

pub fn Stretch.exit(self) -> Size { @second else @first }

// A place where a fence can go, named by an instruction's position.
pub type Site =
  | before(Size)  // after the instruction's labels, and so on every way into it
  | after(Size)   // only on the way from this instruction to the one below it
  | taken(Size)   // only on the way from this branch to its label

pub fn Site.position(self) -> Size {
  match self {
    :before(position) | :after(position) | :taken(position) => position
  }
}

// A key that sorts sites as their fences appear in a listing.
pub fn Site.listing_order(self) -> Int {
  3 * @position() + match self {
    :before(_) => 0
    :taken(_) => 1
    :after(_) => 2
  }
}
