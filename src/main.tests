// These tests run the real main on a simulated machine.
import server/scenarios { CommandResult, check_all_or_nothing, read_file, run_command, write_file }

const weak = "load load light\nload store light\nstore load full\nstore store light\n"

const buffered = "load load kept\nload store kept\nstore store kept\nstore load full\n"

const hand_over = """
  memory data, ready
  thread sender
    store data, 42
    store ready, 1
  thread receiver
  wait: load r0, ready  # spin
    jz r0, wait
    load r1, data
  """

const hand_over_report = """
  sender: fence.light before line 4
    sender    line 3  store data, 42  has to stay before
    sender    line 4  store ready, 1  may be seen by
    receiver  line 6  load r0, ready  comes before
    receiver  line 8  load r1, data   may miss line 3

  receiver: fence.light before line 8
    receiver  line 6  load r0, ready  has to stay before
    receiver  line 8  load r1, data   may miss
    sender    line 3  store data, 42  comes before
    sender    line 4  store ready, 1  may be seen by line 6

  2 fences to add: 2 light and 0 full, with 0 in loops.

  """

const hand_over_fenced = """
  memory data, ready
  thread sender
    store data, 42
    fence.light  # keeps 'store data, 42' before 'store ready, 1'
    store ready, 1
  thread receiver
  wait: load r0, ready  # spin
    jz r0, wait
    fence.light  # keeps 'load r0, ready' before 'load r1, data'
    load r1, data
  """

const route_fenced = """
  memory route, ready
  thread control
    store route, 42
    fence.light  # keeps 'store route, 42' before 'store ready, 1'
    store ready, 1
  thread forwarder
  wait: load r0, ready
    jz r0, wait
    fence.light
    load r1, route
  """

const batches = """
  memory slot, batches
  thread producer
  batch:
  item: jz r3, done
        store slot, r3
        sub r3, r3, 1
        jump item
  done: store batches, 1
        move r3, 1000
        jump batch
  thread monitor
        load r0, slot
        load r1, batches
  """

fn with_tool(scene: fn()) {
  scenarios.run(main, autostart: false, files: [("weak", weak), ("empty", "")], scene)
}

fn expect_report(code: Str, rows: Str, expected: Str, flags: Str = "") {
  with_tool(() => {
    write_file("code", code)
    write_file("table", rows)
    expect run_command("code --table table {flags}") == CommandResult { stdout: "{expected}\n" }
  })
}

fn refusal(message: Str) -> CommandResult {
  CommandResult { exit_code: 2, stderr: "fences: {message}\n" }
}

fn repeat_of(option: Str) -> CommandResult { refusal("{option} was given twice (see --help)") }

// The command line and the input files.

test "a mistake in the table is reported with its file and line" with scenarios {
  with_tool(() => {
    expect run_command("empty -t weak") == CommandResult { stdout: "No fences to add.\n" }
    expect run_command("empty -t lost") == refusal("lost: no such file or folder")

    write_file("short", "load load light\n")
    expect run_command("empty -t short") == refusal("short: there's no row for 'load store'")

    write_file("short", weak.replace("store load full\n", ""))
    expect run_command("empty -t short") == refusal("short: there's no row for 'store load'")

    write_file("wrong", "\nload load no\n")
    expect run_command("empty -t wrong")
      == refusal("wrong:2: expected kept, light or full, not 'no'")
  })
}

test "a mistake in the code is reported with its file and line" with scenarios {
  with_tool(() => {
    write_file("wrong", "thread a\n  leap\n")
    expect run_command("wrong -t weak") == refusal("wrong:2: there's no instruction 'leap'")
  })
}

test "self has to be inside its array in every copy" with scenarios {
  with_tool(() => {
    write_file("code", "memory sent[4]\nthread worker * 5\n      store sent[self], 1\n")
    expect run_command("code -t weak")
      == refusal("code:3: 'sent[self]' is outside its array in copy 4")
  })
}

test "a byte-order mark is ignored" with scenarios {
  with_tool(() => {
    write_file("code", "\u{feff}{hand_over}")
    write_file("marked", "\u{feff}{weak}")
    expect run_command("code -t marked") == CommandResult { stdout: hand_over_report }
  })
}

test "a second table is refused, and takes no fence away" with scenarios {
  with_tool(() => {
    write_file("code", route_fenced)
    write_file("buffered", buffered)
    for first in ["-t weak", "--table=weak"] {
      for second in ["--table buffered", "--table=buffered", "-tbuffered", "-t weak"] {
        expect run_command("code {first} {second} --trim --out code") == repeat_of("--table")
      }
    }

    expect read_file("code") == route_fenced
    expect run_command("code --table weak") == CommandResult { stdout: "No fences to add.\n" }
  })
}

test "a second output is refused, but a second --trim isn't" with scenarios {
  with_tool(() => {
    write_file("code", hand_over)
    for second in ["--out two", "--out=two", "-otwo", "-o one"] {
      expect run_command("-o one code -t weak {second}") == repeat_of("--out")
    }

    expect read_file("one") is none and read_file("two") is none
    expect run_command("empty -t weak --trim --trim")
      == CommandResult { stdout: "No fences to add.\nNo fences to remove.\n" }
  })
}

test "--trim is in the help, and has the same exit codes" with scenarios {
  with_tool(() => {
    expect run_command("--help").stdout.contains("--trim")
    write_file("wrong", "thread a\n  leap\n")
    expect run_command("wrong -t weak --trim") == refusal("wrong:2: there's no instruction 'leap'")
    expect run_command("empty -t weak --trim -o weak")
      == refusal("weak: the output would replace the table")
    expect run_command("empty -t weak --trim -o lost/out")
      == CommandResult { exit_code: 3, stderr: "fences: lost/out: no such file or folder\n" }
  })
}

// Saving the fenced code.

test "the fenced code is saved, and a second run leaves it alone" with scenarios {
  with_tool(() => {
    write_file("code", hand_over)
    expect run_command("code -t weak -o out") == CommandResult { stdout: hand_over_report }
    expect read_file("out") == hand_over_fenced and read_file("code") == hand_over
    expect run_command("out -t weak -o out") == CommandResult { stdout: "No fences to add.\n" }
    expect read_file("out") == hand_over_fenced
  })
}

test "a fence on a taken branch is saved with the branch turned round" with scenarios {
  code = """
    memory ready, total
    thread writer
          store total, 7
          store ready, 1
    thread reader
    wait: load r0, ready
          jnz r0, sum
          jump wait
    sum:  load r1, total
          jnz r1, sum
    """

  additions = """
    writer: fence.light before line 4
      writer  line 3  store total, 7  has to stay before
      writer  line 4  store ready, 1  may be seen by
      reader  line 6  load r0, ready  comes before
      reader  line 9  load r1, total  may miss line 3

    reader: fence.light when the branch on line 7 is taken
      reader  line 6  load r0, ready  has to stay before
      reader  line 9  load r1, total  may miss
      writer  line 3  store total, 7  comes before
      writer  line 4  store ready, 1  may be seen by line 6

    2 fences to add: 2 light and 0 full, with 0 in loops.

    """

  saved = """
    memory ready, total
    thread writer
          store total, 7
          fence.light  # keeps 'store total, 7' before 'store ready, 1'
          store ready, 1
    thread reader
    wait: load r0, ready
          jz r0, past_fence_7
          fence.light  # keeps 'load r0, ready' before 'load r1, total'
          jump sum
    past_fence_7:
          jump wait
    sum:  load r1, total
          jnz r1, sum
    """

  removals = """
    writer: fence.light on line 4 is spare
    reader: fence.light on line 9 is spare

    No fences to add.
    2 fences to remove.

    """

  with_tool(() => {
    write_file("code", code)
    write_file("buffered", buffered)
    expect run_command("code --table weak --out out") == CommandResult { stdout: additions }
    expect read_file("out") == saved
    expect run_command("out --table buffered --trim") == CommandResult { stdout: removals }
  })
}

test "output that would replace the table, or can't be saved, is reported" with scenarios {
  with_tool(() => {
    expect run_command("empty -t weak -o ./weak")
      == refusal("./weak: the output would replace the table")
    expect read_file("weak") == weak
    expect run_command("empty -t weak -o lost/out")
      == CommandResult { exit_code: 3, stderr: "fences: lost/out: no such file or folder\n" }
  })
}

test "whatever fails, code that's fenced in place is the old or the new" with scenarios {
  with_tool(() => {
    write_file("code", hand_over)
    check_all_or_nothing("code -t weak -o code")
  })
}

// The report.

test "the report has a cycle for each fence" with scenarios {
  with_tool(() => {
    write_file("code", hand_over)
    expect run_command("code -t weak") == CommandResult { stdout: hand_over_report }
  })
}

test "a cycle may go through threads that make just one store" with scenarios {
  code = """
    memory a, b
    thread set_a
      store a, 1
    thread set_b
      store b, 1
    thread one
      load r0, a
      load r1, b
    thread two
      load r0, b
      load r1, a
    """

  expected = """
    one: fence.light before line 8
      one    line 7   load r0, a  has to stay before
      one    line 8   load r1, b  may miss
      set_b  line 5   store b, 1  may be seen by
      two    line 10  load r0, b  comes before
      two    line 11  load r1, a  may miss
      set_a  line 3   store a, 1  may be seen by line 7

    two: fence.light before line 11
      two    line 10  load r0, b  has to stay before
      two    line 11  load r1, a  may miss
      set_a  line 3   store a, 1  may be seen by
      one    line 7   load r0, a  comes before
      one    line 8   load r1, b  may miss
      set_b  line 5   store b, 1  may be seen by line 10

    2 fences to add: 2 light and 0 full, with 0 in loops.
    """

  expect_report(code, weak, expected)
}

test "a fence on the way into a loop is reported as after the line above it" with scenarios {
  code = """
    memory ready, total
    thread writer
          store total, 7
          store ready, 1
    thread reader
          load r0, ready
    sum:  load r1, total
          jnz r1, sum
    """

  expected = """
    writer: fence.light before line 4
      writer  line 3  store total, 7  has to stay before
      writer  line 4  store ready, 1  may be seen by
      reader  line 6  load r0, ready  comes before
      reader  line 7  load r1, total  may miss line 3

    reader: fence.light after line 6
      reader  line 6  load r0, ready  has to stay before
      reader  line 7  load r1, total  may miss
      writer  line 3  store total, 7  comes before
      writer  line 4  store ready, 1  may be seen by line 6

    2 fences to add: 2 light and 0 full, with 0 in loops.
    """

  expect_report(code, weak, expected)
}

test "a thousand added fences are counted in plain digits" with scenarios {
  with_tool(() => {
    code = "store x, 1\nload r0, y\n".repeat(1086)
    write_file("code", "memory x, y\nthread a\n{code}thread b\nstore y, 1\nfence.full\nload r0, x")
    expect run_command("code -t weak").stdout.lines().last()
      == "1086 fences to add: 0 light and 1086 full, with 0 in loops."
  })
}

// Fences in loops.

test "the report says which fences are in loops" with scenarios {
  with_tool(() => {
    write_file(
      "code",
      """
        memory x, y
        thread a
        top: store x, 1
          store y, 1
          jump top
        thread b
        top: load r0, y
          load r1, x
          jnz r1, top
        """,
    )

    expect run_command("code -t weak").stdout.lines().filter(line => line.contains("fence")) == [
      "a: fence.light before line 4, in a loop",
      "a: fence.light before line 5, in a loop",
      "b: fence.light before line 8, in a loop that may spin",
      "b: fence.light before line 9, in a loop that may spin",
      "4 fences to add: 4 light and 0 full, with 4 in loops.",
    ]
  })
}

test "a fence between a poll's own loads is reported as in a loop that may spin" with scenarios {
  code = """
    memory ready, total
    thread writer
          store total, 7
          store ready, 1
    thread reader
    poll: load r0, ready
          load r1, total
          jz r0, poll
    """

  expected = """
    writer: fence.light before line 4
      writer  line 3  store total, 7  has to stay before
      writer  line 4  store ready, 1  may be seen by
      reader  line 6  load r0, ready  comes before
      reader  line 7  load r1, total  may miss line 3

    reader: fence.light before line 7, in a loop that may spin
      reader  line 6  load r0, ready  has to stay before
      reader  line 7  load r1, total  may miss
      writer  line 3  store total, 7  comes before
      writer  line 4  store ready, 1  may be seen by line 6

    2 fences to add: 2 light and 0 full, with 1 in loops.
    """

  expect_report(code, weak, expected)
}

test "a fence in a loop is shown with the pair that needs it there" with scenarios {
  code = """
    memory ring[256], head
    thread producer
    copy: store ring[r0], r7
          sub r0, r0, 1
          jnz r0, copy
          store head, 1
    thread consumer
          load r1, head
          load r2, ring[1]
          load r3, ring[2]
    """

  expected = """
    producer: fence.light before line 5, in a loop
      producer  line 3   store ring[r0], r7  has to stay before
      producer  line 3   store ring[r0], r7  may be seen by
      consumer  line 9   load r2, ring[1]    comes before
      consumer  line 10  load r3, ring[2]    may miss line 3

    consumer: fence.light before line 9
      consumer  line 8  load r1, head       has to stay before
      consumer  line 9  load r2, ring[1]    may miss
      producer  line 3  store ring[r0], r7  comes before
      producer  line 6  store head, 1       may be seen by line 8

    consumer: fence.light before line 10
      consumer  line 9   load r2, ring[1]    has to stay before
      consumer  line 10  load r3, ring[2]    may miss
      producer  line 3   store ring[r0], r7  comes before
      producer  line 3   store ring[r0], r7  may be seen by line 9

    3 fences to add: 3 light and 0 full, with 1 in loops.

    """

  fence = "fence.light  # keeps 'store ring[r0], r7' before 'store ring[r0], r7'"
  with_tool(() => {
    write_file("code", code)
    expect run_command("code -t weak -o out") == CommandResult { stdout: expected }
    expect read_file("out")?.contains("{fence}\n      jnz r0, copy") == true
  })
}

test "two labels of one instruction make two loops, and one label makes one" with scenarios {
  expected = """
    producer: fence.light before line 10, in a loop
      producer  line 8   store batches, 1  has to stay before
      producer  line 5   store slot, r3    may be seen by
      monitor   line 12  load r0, slot     comes before
      monitor   line 13  load r1, batches  may miss line 8

    monitor: fence.light before line 13
      monitor   line 12  load r0, slot     has to stay before
      monitor   line 13  load r1, batches  may miss
      producer  line 8   store batches, 1  comes before
      producer  line 5   store slot, r3    may be seen by line 12

    2 fences to add: 2 light and 0 full, with 1 in loops.
    """

  expect_report(batches, weak, expected)
  expect_report(
    batches.replace("jump batch", "jump item"),
    weak,
    expected.replace("before line 10", "before line 5"),
  )
}

test "two labels make two loops even if the code comes in by the later one" with scenarios {
  code = """
    memory slot, count
    thread producer
          jump item
    batch:
    item: store slot, r3
          store count, r3
          jnz r3, item
          jump batch
    thread monitor
          load r0, count
          load r1, slot
    """

  expected = """
    producer: fence.light before line 6, 2 loops deep
      producer  line 5   store slot, r3   has to stay before
      producer  line 6   store count, r3  may be seen by
      monitor   line 10  load r0, count   comes before
      monitor   line 11  load r1, slot    may miss line 5

    monitor: fence.light before line 11
      monitor   line 10  load r0, count   has to stay before
      monitor   line 11  load r1, slot    may miss
      producer  line 5   store slot, r3   comes before
      producer  line 6   store count, r3  may be seen by line 10

    2 fences to add: 2 light and 0 full, with 1 in loops.
    """

  expect_report(code, weak, expected)
}

// Pools.

test "a cycle through three copies needs a pool of three" with scenarios {
  code = """
    memory a, b, c
    thread worker * 3
           jz r0, two
           store a, 1
           load r1, b
           halt
    two:   jz r2, three
           store b, 1
           load r1, c
           halt
    three: store c, 1
           load r1, a
    """

  expected = """
    worker: fence.full before line 5
      worker.0  line 4   store a, 1  has to stay before
      worker.0  line 5   load r1, b  may miss
      worker.1  line 8   store b, 1  comes before
      worker.1  line 9   load r1, c  may miss
      worker.2  line 11  store c, 1  comes before
      worker.2  line 12  load r1, a  may miss line 4

    worker: fence.full before line 9
      worker.0  line 8   store b, 1  has to stay before
      worker.0  line 9   load r1, c  may miss
      worker.1  line 11  store c, 1  comes before
      worker.1  line 12  load r1, a  may miss
      worker.2  line 4   store a, 1  comes before
      worker.2  line 5   load r1, b  may miss line 8

    worker: fence.full before line 12
      worker.0  line 11  store c, 1  has to stay before
      worker.0  line 12  load r1, a  may miss
      worker.1  line 4   store a, 1  comes before
      worker.1  line 5   load r1, b  may miss
      worker.2  line 8   store b, 1  comes before
      worker.2  line 9   load r1, c  may miss line 11

    3 fences to add: 0 light and 3 full, with 0 in loops.
    """

  expect_report(code, buffered, expected)
  expect_report(code.replace("* 3", "* 2"), buffered, "No fences to add.")
}

test "a cycle names the one copy that it goes through" with scenarios {
  code = """
    memory job[4], go[4]
    thread control
          store job[2], 42
          store go[2], 1
    thread worker * 4
    wait: load r0, go[self]
          jz r0, wait
          load r1, job[self]
    """

  expected = """
    control: fence.light before line 4
      control   line 3  store job[2], 42    has to stay before
      control   line 4  store go[2], 1      may be seen by
      worker.2  line 6  load r0, go[self]   comes before
      worker.2  line 8  load r1, job[self]  may miss line 3

    worker: fence.light before line 8
      worker.2  line 6  load r0, go[self]   has to stay before
      worker.2  line 8  load r1, job[self]  may miss
      control   line 3  store job[2], 42    comes before
      control   line 4  store go[2], 1      may be seen by line 6

    2 fences to add: 2 light and 0 full, with 0 in loops.
    """

  expect_report(code, weak, expected)
}

test "workers that update counters in turn need no fence" with scenarios {
  code = List.filled_by(30, n => "load r1, count[{n}]\nadd r1, r1, 1\nstore count[{n}], r1\n")
  expect_report("memory count[30]\nthread worker * 64\n{code.join("")}", weak, "No fences to add.")
}

// Atomics.

test "a pool's lock gets a fence at each end of its work" with scenarios {
  code = """
    memory lock, owner, sent[2]
    thread worker * 2
    take: swap r0, lock, 1
          jnz r0, take
          store owner, self
          store lock, 0
          load r2, sent[self]
          add r2, r2, 1
          store sent[self], r2
    """

  expected = """
    worker: fence.light before line 5
      worker.0  line 3  swap r0, lock, 1   has to stay before
      worker.0  line 5  store owner, self  may be overwritten by
      worker.1  line 5  store owner, self  comes before
      worker.1  line 6  store lock, 0      may be seen by line 3

    worker: fence.light before line 6
      worker.0  line 5  store owner, self  has to stay before
      worker.0  line 6  store lock, 0      may be seen by
      worker.1  line 3  swap r0, lock, 1   comes before
      worker.1  line 5  store owner, self  may be overwritten by line 5

    2 fences to add: 2 light and 0 full, with 0 in loops.
    """

  expect_report(code, weak, expected)
}

test "an atomic needs only the weakest row that fits" with scenarios {
  code = """
    memory packet, users
    thread sender * 1
          load r0, packet
          fetch_add r1, users, -1
    thread recycler
    wait: load r0, users
          jnz r0, wait
          store packet, 0
    """

  rows = "load load kept\nload store light\nstore store light\nstore load full\n"
  expected = """
    recycler: fence.light before line 8
      recycler  line 6  load r0, users           has to stay before
      recycler  line 8  store packet, 0          may be seen by
      sender    line 3  load r0, packet          comes before
      sender    line 4  fetch_add r1, users, -1  may be seen by line 6

    1 fence to add: 1 light and 0 full, with 0 in loops.
    """

  expect_report(code, rows, expected)
}

test "a lock's atomic stands in for the stores of the trip before" with scenarios {
  code = """
    memory lock, flows, sent[64]
    thread worker * 64
    take: cas r0, lock, 0, 1
          jnz r0, take
          load r1, flows
          add r1, r1, 1
          store flows, r1
          store lock, 0
          load r2, sent[self]
          add r2, r2, 1
          store sent[self], r2
          jump take
    """

  expect_report(code, buffered, "No fences to add.")
  with_tool(() => {
    write_file("code", code)
    expect run_command("code -t weak").stdout.lines().filter(line => line.contains("fence")) == [
      "worker: fence.light before line 5, in a loop",
      "worker: fence.light before line 8, in a loop",
      "2 fences to add: 2 light and 0 full, with 2 in loops.",
    ]
  })
}

test "an atomic on private memory stands in too" with scenarios {
  code = """
    memory x, y, mine
    thread left
          store x, 1
          swap r0, mine, 1
          load r1, y
    thread right
          store y, 1
          load r1, x
    """

  rows = "load load light\nload store light\nstore store kept\nstore load full\n"
  expected = """
    left: fence.light before line 5
      left   line 3  store x, 1  has to stay before
      left   line 5  load r1, y  may miss
      right  line 7  store y, 1  comes before
      right  line 8  load r1, x  may miss line 3

    right: fence.full before line 8
      right  line 7  store y, 1  has to stay before
      right  line 8  load r1, x  may miss
      left   line 3  store x, 1  comes before
      left   line 5  load r1, y  may miss line 7

    2 fences to add: 1 light and 1 full, with 0 in loops.
    """

  expect_report(code, rows, expected)
}

// Trimming.

test "trimming removes the fences that a new processor doesn't need" with scenarios {
  removals = """
    control: fence.light on line 4 is spare
    forwarder: fence.light on line 9 is spare

    No fences to add.
    2 fences to remove.

    """

  trimmed = """
    memory route, ready
    thread control
      store route, 42
      store ready, 1
    thread forwarder
    wait: load r0, ready
      jz r0, wait
      load r1, route
    """

  additions = """
    control: fence.light before line 4
      control    line 3  store route, 42  has to stay before
      control    line 4  store ready, 1   may be seen by
      forwarder  line 6  load r0, ready   comes before
      forwarder  line 8  load r1, route   may miss line 3

    forwarder: fence.light before line 8
      forwarder  line 6  load r0, ready   has to stay before
      forwarder  line 8  load r1, route   may miss
      control    line 3  store route, 42  comes before
      control    line 4  store ready, 1   may be seen by line 6

    2 fences to add: 2 light and 0 full, with 0 in loops.

    """

  with_tool(() => {
    write_file("code", route_fenced)
    write_file("buffered", buffered)
    expect run_command("code -t buffered --trim") == CommandResult { stdout: removals }
    expect run_command("code -t buffered --trim --out out") == CommandResult { stdout: removals }
    expect read_file("out") == trimmed and read_file("code") == route_fenced
    expect run_command("out -t weak") == CommandResult { stdout: additions }
  })
}

test "without --trim, spare fences stay and aren't mentioned" with scenarios {
  with_tool(() => {
    write_file("code", route_fenced)
    write_file("buffered", buffered)
    expect run_command("code -t buffered -o out") == CommandResult { stdout: "No fences to add.\n" }
    expect read_file("out") == route_fenced
  })
}

test "a full fence stays where a light one would do" with scenarios {
  code = route_fenced.replace("fence.light  #", "fence.full  #")
  expect_report(code, weak, "No fences to add.\nNo fences to remove.", flags: "--trim")
}

test "spare fences are listed after the cycles" with scenarios {
  code = """
    memory a, b
    thread left
      store a, 1
      fence.light
      load r0, b
    thread right
      store b, 1
      fence.full
      load r0, a
    """

  expected = """
    left: fence.full before line 5
      left   line 3  store a, 1  has to stay before
      left   line 5  load r0, b  may miss
      right  line 7  store b, 1  comes before
      right  line 9  load r0, a  may miss line 3

    left: fence.light on line 4 is spare

    1 fence to add: 0 light and 1 full, with 0 in loops.
    1 fence to remove.
    """

  expect_report(code, weak, expected, flags: "--trim")
}

test "a pool's spare fence is listed once, even if it can't be reached" with scenarios {
  code = """
    memory sent[8], bytes[8]
    thread worker * 8
    next: store sent[self], r0
      fence.full
      load r1, bytes[self]
      jump next
      fence.light
    """

  expected = """
    worker: fence.full on line 4 is spare
    worker: fence.light on line 7 is spare

    No fences to add.
    2 fences to remove.
    """

  expect_report(code, weak, expected, flags: "--trim")
}

test "an atomic that stands in makes a fence spare" with scenarios {
  code = """
    memory a, b, mine
    thread left
      store a, 1
      swap r1, mine, 1
      fence.full
      load r0, b
    thread right
      store b, 1
      fence.full
      load r0, a
    """

  expected = "left: fence.full on line 5 is spare\n\nNo fences to add.\n1 fence to remove."
  expect_report(code, buffered, expected, flags: "--trim")
}

test "--trim takes the fence out of the inner of two loops that begin together" with scenarios {
  var code = copy batches
  for next in ["store slot", "move r3", "load r1"] {
    code = code.replace(next, "fence.light\n{next}")
  }

  expected = "producer: fence.light on line 5 is spare\n\nNo fences to add.\n1 fence to remove."
  expect_report(code, weak, expected, flags: "--trim")
}

test "a thousand spare fences are counted in plain digits" with scenarios {
  spares = List.filled_by(1000, at => "t: fence.full on line {at + 2} is spare\n").join("")
  expected = "{spares}\nNo fences to add.\n1000 fences to remove."
  expect_report("thread t\n{"fence.full\n".repeat(1000)}", weak, expected, flags: "--trim")
}
