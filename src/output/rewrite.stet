// Writes fences into a listing, or takes them out, keeping its comments and layout.
import ../input/bytecode { Instruction, Thread }
import ../pass/pass { Listed, Placed }

// `threads` has to be what `source` was read as.
pub fn with_fences(source: Str, threads: [Thread], fences: [List<Placed>]) -> Text {
  claim if (every its_fences in fences { its_fences.size == 0 }) { result == source }

  if fences.all(its_fences => its_fences.is_empty()) { return source }

  var writer = Writer {
    source,
    lines: source.split('\n').list(),
    newline: if source.contains("\r\n") { "\r\n" } else { "\n" },
    label_prefix: unused_prefix(source),
  }

  for Listed { home, placed } in pass.in_listing_order(threads, fences) {
    writer.add_fence(threads[home], placed)
  }

  writer.copy_to(source.size)
  take writer.output
}

// Each fence goes with its comment, and with its whole line unless that has labels. They have to be
// from `source`. A pool's may be given once for each copy.
pub fn without_fences(source: Str, fences: [Instruction]) -> Text {
  columns = Map.of(fences, fence => (fence.line, fence.column))
  var output = "", start = 0
  for index, line in source.split('\n') {
    end = min(start + line.size + 1, source.size)  // The last line has no LF.
    if columns.get(index + 1) is some(column) {
      labels = line[..column].trim_end()
      ending = source[start + line.trim_suffix("\r").size..end]
      if not labels.is_empty() { output.add("{labels}{ending}") }
    } else {
      output.add(source[start..end])
    }

    start = end
  }

  output
}

fn unused_prefix(source: Str) -> Text {
  var prefix = "past_fence_"
  while source.contains(prefix) { prefix.push('_') }
  prefix
}

type Writer {
  source: Str,
  lines: List<Str>,
  newline: Str,
  label_prefix: Text,
  output: Text = "",
  copied: Size = 0,  // how much of the source has been dealt with
  line: Size = 1,
  line_start: Size = 0,
}

fn Writer.copy_to(edit self, offset: Size) {
  @output.add(@source[@copied..offset])
  @copied = offset
}

fn Writer.add_fence(edit self, thread: Thread, placed: Placed) {
  instruction = thread.code[placed.site.position()]
  while @line < instruction.line {
    @line_start += @lines[@line - 1].size + 1
    @line += 1
  }

  line = @lines[@line - 1].trim_suffix("\r")
  start = @line_start + instruction.column
  line_end = @line_start + line.size
  next_line = "{@newline}{indentation(line[..instruction.column])}"
  first = thread.code[placed.pair.first].text
  second = thread.code[placed.pair.second].text
  fence = "fence.{placed.fence.name}  # keeps '{first}' before '{second}'"

  match placed.site {
    :before(_) => {
      @copy_to(start)
      @output.add("{fence}{next_line}")
    }
    :after(_) => {
      @copy_to(line_end)
      @output.add("{next_line}{fence}")
    }

    // No line is on just this way out. So the branch is turned round, to skip a fence and a jump.
    :taken(_) => {
      (opposite, target) = turned_round(instruction)
      skip = "{@label_prefix}{@line}"
      @copy_to(start)
      @output.add("{opposite}, {skip}")
      @copied += instruction.text.size
      @copy_to(line_end)
      @output.add("{next_line}{fence}{next_line}jump {target}{@newline}{skip}:")
    }
  }
}

// Blank space as wide as the labels and spaces before an instruction.
fn indentation(lead: Str) -> Text {
  var blank = ""
  for byte in lead.bytes {
    blank.push(if byte == '\t' { '\t' } else { ' ' })
  }

  blank
}

// Splits "jz r0, top" into "jnz r0" and "top".
fn turned_round(branch: Instruction) -> (Text, Text) {
  (condition, some(target)) = branch.text.cut(',') else panic("a branch has two operands")
  opposite = if condition.strip_prefix("jz") is some(register) {
    "jnz{register}"
  } else {
    "jz{condition.strip_prefix("jnz") else panic("a branch is jz or jnz")}"
  }

  (opposite, target.trim())
}
