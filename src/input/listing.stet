// Reads a listing of the threads' bytecode. README.md describes the format.
import ./bytecode { Access, Instruction, Op, PoolSize, Thread }
import ./reordering { Kind, Mistake }

const name_bytes = ascii_set_where(c => c is 'a'..='z' | 'A'..='Z' | '0'..='9' | '_')

type Variable { number: Size, cell_count: Int }

// A jump or a branch whose target is filled in when its thread ends.
type LabelUse { position: Size, label: Text }

type Reader {
  line: Size = 0,
  variables: Map<Text, Variable> = Map(),
  thread_names: Set<Text> = Set(),
  threads: List<Thread> = [],

  // These belong to the last thread.
  labels: Map<Text, Size> = Map(),
  label_uses: List<LabelUse> = [],
  self_indexes: List<Size> = [],  // the positions of the accesses whose index is `self`
}

pub fn parse(text: Str) -> List<Thread> {
  var reader = Reader {}
  for line in text.split('\n') {
    reader.line += 1

    // An editor may show what follows as a line of code, when here it would be part of a comment.
    if line.trim().has('\r') {
      fail reader.mistake("a line has to end with LF or CR LF, and not with CR alone")
    }

    reader.read_line(line.cut('#').0.trim_end())
  }

  reader.finish_thread()
  take reader.threads
}

fn Reader.mistake(self, message: Str) -> Mistake { Mistake { line: @line, message } }

fn Reader.read_line(edit self, line: Str) {
  var statement = line.trim_start()
  while statement.cut(':') is (label, some(rest)) {
    @add_label(label)
    statement = rest.trim_start()
  }

  if statement.is_empty() { return }
  word = statement.words().first() else panic("the statement isn't blank")
  rest = statement[word.size..].trim()
  operands: List<Str> = if rest.is_empty() { [] } else { rest.split(',').map(part => part.trim()) }
  match (word, operands[..]) {
    ("memory", [_, ..]) => for declaration in operands { @declare(declaration) }
    ("memory", _) => fail @mistake("expected 'memory NAME, NAME[SIZE], ...'")
    ("thread", [heading]) => @start_thread(heading)
    ("thread", _) => fail @mistake("expected 'thread NAME'")
    else => {
      op = @read_op(word, operands)
      column = line.size - statement.size
      instruction = Instruction { op, line: @line, column, text: statement }
      @current_thread().code.push(instruction)
    }
  }
}

fn Reader.current_thread(self) -> edit Thread fails Mistake {
  if @threads.is_empty() { fail @mistake("code has to come after a 'thread NAME' line") }
  @threads[@threads.size - 1]
}

// Names have to be declared, because a misspelled one would look private, and so get no fence.
fn Reader.declare(edit self, declaration: Str) {
  (name, size) = @split_subscript(declaration)
  if @variables.has(name) { fail @mistake("'{name}' is already declared") }
  cell_count = if size is some(digits) { number(digits) else 0 } else { 1 }
  if cell_count < 1 {
    fail @mistake("the size in '{declaration}' has to be a positive number")
  }

  @variables[name] = Variable { number: @variables.size, cell_count }
}

fn Reader.start_thread(edit self, heading: Str) {
  @finish_thread()
  (padded_name, count) = heading.cut('*')
  name = padded_name.trim_end()
  @check_name(name)
  if not @thread_names.add(name) { fail @mistake("there's already a thread '{name}'") }
  pool_size: PoolSize = if count is some(digits) { @read_pool_size(digits.trim()) } else { 1 }
  @threads.push(Thread { name, number: 0, pool_size, code: [] })
}

fn Reader.read_pool_size(self, digits: Str) -> PoolSize {
  if digits.parse_digits(10) is some(count) and PoolSize.of(count) is some(size) { return size }
  fail @mistake("expected a count from 1 to 64, not '{digits}'")
}

// A pool's code is read as its first copy's, and the others are made from that.
fn Reader.finish_thread(edit self) {
  if @threads.is_empty() { return }
  @resolve_labels()
  first = @threads.size - 1
  for own_number in 1..@threads[first].pool_size {
    var thread = Thread { ..@threads[first], number: own_number }
    for position in @self_indexes {
      :access(access) = thread.code[position].op else panic("only an access has an index")
      thread.code[position].op = :access(Access { ..access, index: own_number })
    }

    @threads.push(thread)
  }

  @self_indexes.clear()
}

fn Reader.add_label(edit self, label: Str) {
  @check_name(label)
  if @labels.has(label) { fail @mistake("this thread already has a label '{label}'") }
  position = @current_thread().code.size
  @labels[label] = position
}

fn Reader.resolve_labels(edit self) {
  ranks = @loop_ranks()
  for use in @label_uses {
    edit instruction = @threads[@threads.size - 1].code[use.position]
    target = @labels.get(use.label) else fail Mistake {
      line: instruction.line,
      message: "this thread has no label '{use.label}'",
    }

    instruction.op = if instruction.op is :jump(_) { :jump(target) } else { :branch(target) }
    instruction.loop_rank = ranks[use.label]
  }

  @labels = Map()
  @label_uses.clear()
}

// A label that nothing jumps back to has the rank of the one before it.
fn Reader.loop_ranks(self) -> Map<Text, Size> {
  var heads = Set<Text>(), ranks = Map<Text, Size>(), latest = Map<Size, Size>()
  for use in @label_uses {
    if @labels.get(use.label) is some(target) and target <= use.position { heads.add(use.label) }
  }

  for label, position in @labels {
    if heads.has(label) {
      latest[position] = latest.get(position).map(rank => rank + 1) else 0
    }

    ranks[label] = latest.get(position) else 0
  }

  ranks
}

fn Reader.read_op(edit self, word: Str, operands: [Str]) -> Op {
  match (word, operands) {
    ("load", [register, cell]) => {
      @check_register(register)
      :access(@read_access(:load, cell))
    }
    ("store", [cell, value]) => {
      @check_value(value)
      :access(@read_access(:store, cell))
    }
    ("swap" | "fetch_add", [register, cell, _]) | ("cas", [register, cell, _, _]) => {
      @check_register(register)
      for value in operands[2..] { @check_value(value) }
      :access(@read_access(:update, cell))
    }
    ("move", [register, value]) => {
      @check_register(register)
      @check_value(value)
      :compute
    }
    (_, [register, left, right]) if is_arithmetic(word) => {
      @check_register(register)
      @check_value(left)
      @check_value(right)
      :compute
    }
    ("jump", [label]) => {
      @use_label(label)
      :jump(0)
    }
    ("jz" | "jnz", [register, label]) => {
      @check_register(register)
      @use_label(label)
      :branch(0)
    }
    ("fence.light", []) => :fence(:light)
    ("fence.full", []) => :fence(:full)
    ("halt", []) => :halt
    ("nop", []) => :compute
    else => {
      shape = operand_shape(word) else fail @mistake("there's no instruction '{word}'")
      fail @mistake("{word} takes {shape}")
    }
  }
}

fn is_arithmetic(word: Str) -> Bool {
  word is "add" | "sub" | "mul" | "and" | "or" | "xor" | "shl" | "shr" | "eq" | "lt"
}

fn operand_shape(word: Str) -> Str? {
  match word {
    "load" => "REGISTER, CELL"
    "store" => "CELL, VALUE"
    "swap" | "fetch_add" => "REGISTER, CELL, VALUE"
    "cas" => "REGISTER, CELL, VALUE, VALUE"
    "move" => "REGISTER, VALUE"
    "jump" => "LABEL"
    "jz" | "jnz" => "REGISTER, LABEL"
    "fence.light" | "fence.full" | "halt" | "nop" => "no operands"
    _ if is_arithmetic(word) => "REGISTER, VALUE, VALUE"
    else => none
  }
}

fn Reader.use_label(edit self, label: Str) {
  position = @current_thread().code.size
  @label_uses.push(LabelUse { position, label })
}

fn Reader.read_access(edit self, kind: Kind, cell: Str) -> Access {
  (name, subscript) = @split_subscript(cell)
  variable = @variables.get(name) else fail @mistake("no earlier memory line declares '{name}'")
  written = subscript else {
    if variable.cell_count > 1 { fail @mistake("'{name}' is an array, so it needs an index") }
    return Access { kind, variable: variable.number, index: 0 }
  }

  if written == "self" {
    if @current_thread().pool_size > variable.cell_count {
      fail @mistake("'{cell}' is outside its array in copy {variable.cell_count}")
    }

    position = @current_thread().code.size
    @self_indexes.push(position)
    return Access { kind, variable: variable.number, index: 0 }
  }

  if is_register(written) {
    index: Int? = if variable.cell_count == 1 { 0 } else { none }
    return Access { kind, variable: variable.number, index }
  }

  index = number(written) else fail @mistake("expected a register or a number, not '{written}'")
  if not 0 <= index < variable.cell_count { fail @mistake("'{cell}' is outside its array") }
  Access { kind, variable: variable.number, index }
}

// Splits "ring[r1]" into "ring" and "r1".
fn Reader.split_subscript(self, text: Str) -> (Text, Text?) {
  (name, rest) = text.cut('[')
  @check_name(name)
  bracketed = rest else return (name, none)
  subscript = bracketed.strip_suffix("]") else fail @mistake("expected ']' to end '{text}'")
  (name, subscript.trim())
}

fn Reader.check_name(self, text: Str) {
  if text.is_empty() or text[0].is_digit() or text.skip(0, name_bytes) < text.size {
    fail @mistake("expected a name, not '{text}'")
  }
}

fn Reader.check_register(self, text: Str) {
  if not is_register(text) { fail @mistake("expected a register, not '{text}'") }
}

fn Reader.check_value(self, text: Str) {
  if not is_register(text) and number(text) is none and not is_mask(text) and text != "self" {
    fail @mistake("expected a register or a 64-bit number, not '{text}'")
  }
}

fn is_register(text: Str) -> Bool { text.strip_prefix("r")?.to_u64() is not none }

// A mask may have its top bit set, which is too large for an Int.
fn is_mask(text: Str) -> Bool {
  digits = text.strip_prefix("0x") else return false
  1 <= digits.size <= 16 and digits.bytes.all(digit => digit.to_digit(16) is not none)
}

fn number(text: Str) -> Int? {
  if text.strip_prefix("0x") is some(digits) { digits.parse_digits(16) } else { text.to_int() }
}
