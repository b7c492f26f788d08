fn ops(text: Str) -> List<Op> { parse(text)[0].code.map(instruction => instruction.op) }

fn access(kind: Kind, variable: Size, index: Int?) -> Op {
  :access(Access { kind, variable, index })
}

test "every kind of instruction" {
  text = """
    memory flag, ring[16]
    thread a
    top: load r0, flag
      store ring[r0], -1
      store ring[ 0x0f ], 0xffffffffffffffff
      move r1, 7
      add r1, r1, r0
      nop
      fence.light
      fence.full
      jz r0, top
      jnz r0, end
      jump last
    last:
      halt
    end:
    """

  expect ops(text) == [
    access(:load, 0, 0),
    access(:store, 1, none),
    access(:store, 1, 15),
    :compute,
    :compute,
    :compute,
    :fence(:light),
    :fence(:full),
    :branch(0),
    :branch(12),
    :jump(11),
    :halt,
  ]
}

test "a cell is the same however it's spelled" {
  expect ops("memory x\nthread a\nload r0, {each("x", "x[0]", "x[00]", "x[0x0]", "x[r3]")}")
    == [access(:load, 0, 0)]
}

test "an instruction knows where its text is" {
  expect parse("# é\r\nthread a\r\n one: two:\tnop  # why: not\r\n")[0].code
    == [Instruction { op: :compute, line: 3, column: 11, text: "nop" }]
}

test "each thread has its own labels" {
  threads = parse("thread a\nnop\nx: jump x\nthread b\nx: jump x\nthread empty")
  expect threads.map(thread => thread.name) == ["a", "b", "empty"]
  expect threads[0].code[1].op == :jump(1) and threads[1].code[0].op == :jump(0)
}

expect parse("").is_empty()

fn mistake_in(text: Str) -> Text {
  _ = parse(text) catch e { return "{e.line else 0}: {e.message}" }
  "none"
}

test "mistakes in declarations" {
  expect mistake_in("memory") == "1: expected 'memory NAME, NAME[SIZE], ...'"
  expect mistake_in("memory x, x") == "1: 'x' is already declared"
  expect mistake_in("memory x y") == "1: expected a name, not 'x y'"
  expect mistake_in("memory x[0]") == "1: the size in 'x[0]' has to be a positive number"
  expect mistake_in("memory x[n]") == "1: the size in 'x[n]' has to be a positive number"
  expect mistake_in("thread") == "1: expected 'thread NAME'"
  expect mistake_in("thread a\nthread a") == "2: there's already a thread 'a'"
  expect mistake_in(each("nop", "x:")) == "1: code has to come after a 'thread NAME' line"
}

fn mistake_in_code(code: Str) -> Text { mistake_in("memory x, ring[4]\nthread a\n{code}") }

test "mistakes in code" {
  expect mistake_in_code("load r0, y") == "3: no earlier memory line declares 'y'"
  expect mistake_in_code("load r0, ring") == "3: 'ring' is an array, so it needs an index"
  expect mistake_in_code("load r0, ring[4]") == "3: 'ring[4]' is outside its array"
  expect mistake_in_code("load r0, ring[x]") == "3: expected a register or a number, not 'x'"
  expect mistake_in_code("load r0, ring[1") == "3: expected ']' to end 'ring[1'"
  expect mistake_in_code("load x, r0") == "3: expected a register, not 'x'"
  expect mistake_in_code("store x, x") == "3: expected a register or a 64-bit number, not 'x'"
  expect mistake_in_code("load r0") == "3: load takes REGISTER, CELL"
  expect mistake_in_code("xor r0, r1") == "3: xor takes REGISTER, VALUE, VALUE"
  expect mistake_in_code("fence") == "3: there's no instruction 'fence'"
  expect mistake_in_code("a:\na:") == "4: this thread already has a label 'a'"
  expect mistake_in_code("jump b\nthread b\nb: nop") == "3: this thread has no label 'b'"
}

test "a pool is a thread for each copy, with its number for self" {
  heading = each("w * 3", "w*3", "w\t*  03")
  threads =
    parse("memory a[3]\nthread {heading}\nstore a[ self ], self\nthread b\nload r0, a[self]")
  expect threads.map(thread => "{thread.name} {thread.number} {thread.pool_size}")
    == ["w 0 3", "w 1 3", "w 2 3", "b 0 1"]
  expect threads.map(thread => thread.code[0].op)
    == [access(:store, 0, 0), access(:store, 0, 1), access(:store, 0, 2), access(:load, 0, 0)]
}

expect parse("thread a * 1\nnop") == parse("thread a\nnop")
expect parse("thread a * 64").size == 64

test "mistakes in pools" {
  count =
    each("", "0", "65", "-1", "+2", "0x2", "2.0", "1_0", "2 * 2", "self", "99999999999999999999")
  expect mistake_in("thread a * {count}") == "1: expected a count from 1 to 64, not '{count}'"
  expect mistake_in("thread * 2") == "1: expected a name, not ''"
  expect mistake_in("thread a * 2\nthread a") == "2: there's already a thread 'a'"
  expect mistake_in("memory sent[4]\nthread a * 5\nhalt\nload r0, sent[self]")
    == "4: 'sent[self]' is outside its array in copy 4"
  expect mistake_in_code("move self, 1") == "3: expected a register, not 'self'"
}

test "every atomic is an update" {
  atomic_line = each("swap r0, a[1], self", "fetch_add r0, a[1], -1", "cas r0, a[1], r1, 0xff")
  expect ops("memory a[2]\nthread a\n{atomic_line}") == [access(:update, 0, 1)]
}

test "mistakes in atomics" {
  word = each("swap", "fetch_add")
  expect mistake_in_code("{word} r0, x{each("", ", 1, 2")}")
    == "3: {word} takes REGISTER, CELL, VALUE"
  expect mistake_in_code("cas r0, x, 1") == "3: cas takes REGISTER, CELL, VALUE, VALUE"
  expect mistake_in_code("{word} 0, x, 1") == "3: expected a register, not '0'"
  expect mistake_in_code("{word} r0, ring, 1") == "3: 'ring' is an array, so it needs an index"
  expect mistake_in_code(each("swap r0, x, x", "cas r0, x, x, 1", "cas r0, x, 1, x"))
    == "3: expected a register or a 64-bit number, not 'x'"
}

test "the atomics' words are still good names" {
  word = each("swap", "fetch_add", "cas")
  expect ops("memory {word}\nthread {word}\n{word}: load r0, {word}\njump {word}")
    == [access(:load, 0, 0), :jump(0)]
}

test "self is still a good name" {
  expect parse("memory self\nthread self * 2\nself: store self, self\njump self")[1].code
      .map(instruction => instruction.op)
    == [access(:store, 0, 0), :jump(0)]
}

test "a carriage return can't hide code in a comment" {
  message = "a line has to end with LF or CR LF, and not with CR alone"
  expect mistake_in("# two threads\rthread a\rnop\rthread b\rnop\r") == "1: {message}"
  expect mistake_in_code("load r0, x  # poll\rstore x, 1\nnop") == "3: {message}"
}

test "damaged text is read or refused, and never crashes" (position: u16, new_byte: u8?) {
  var input = copy "memory x, q[4]\nthread a\nl: load r0, q[r1] # c\nstore x, 0x1\njz r0, l".bytes
  at = Int(position) % input.size
  if new_byte is some(byte) { input[at] = byte } else { input.truncate(at) }
  _ = mistake_in(input.utf8_lossy())
}

// Every claim takes the reader's word for what a listing says, so this tries it on any code.
test "any code reads back from its text" (programs: List<List<Op>>, padding: Bool) {
  gap = if padding { " \t" } else { "" }
  var text = "memory v0[4],{gap}v1[4]\nmemory v2[4]\n", expected = List<List<Op>>()
  for thread, program in programs {
    code = program.map(op => within_range(op, program.size))
    text.add("thread t{thread}\n")
    for at, op in code { text.add("{gap}l{at}:{gap}{spelled(op, gap)}{gap}# halt\n") }
    text.add("l{code.size}:\n")
    expected.push(code)
  }

  expect parse(text).map(thread => thread.code.map(instruction => instruction.op)) == expected
}

type Ending = lf | cr_lf | cr

// Each pair is how a line ends, and whether it has a comment.
test "however its lines end, a listing is read whole or refused" (lines: List<(Ending, Bool)>) {
  var text = "thread a\n"
  for (ending, has_comment) in lines {
    text.add(if has_comment { "nop # why" } else { "nop" })
    text.add(match ending {
      :lf => "\n"
      :cr_lf => "\r\n"
      :cr => "\r"
    })
  }

  code = ops(text) catch _ {
    expect lines.any(line => line.0 == :cr)
    return
  }

  expect code.size == lines.size
}

fn within_range(op: Op, code_size: Size) -> Op {
  match op {
    :access(its) => access(its.kind, its.variable % 3, its.index.map(index => index.floor_mod(4)))
    :jump(target) => :jump(target % (code_size + 1))
    :branch(target) => :branch(target % (code_size + 1))
    :fence(_) | :halt | :compute => op
  }
}

fn spelled(op: Op, gap: Str) -> Text {
  match op {
    :access(Access { kind, variable, index }) => {
      cell = "v{variable}[{gap}{if index is some(fixed) { "{fixed}" } else { "r1" }}]"
      match kind {
        :load => "load r0{gap},{gap}{cell}"
        :store => "store {cell}{gap},{gap}r0"
        :update => "swap r0,{gap}{cell}{gap},r1"
      }
    }
    :fence(fence) => "fence.{fence.name}"
    :jump(target) => "jump {gap}l{target}"
    :branch(target) => "jnz r0,{gap}l{target}"
    :halt => "halt"
    :compute => "add r0,{gap}r0,{gap}1"
  }
}
