// Words each added fence with the cycle that justifies it, and then each spare one.
import ../input/bytecode { Stretch, Thread }
import ../input/reordering { Kind }
import ../pass/loops { Heat }
import ../pass/pass { Listed, Placed }

// `spare_lines` is none unless the listing was trimmed.
pub fn text(threads: [Thread], fences: [List<Placed>], spare_lines: Set<Size>? = none) -> Text {
  names = threads.map(thread => row_name(thread))
  var report = "", light = 0, full = 0, in_loops = 0
  for Listed { home, placed } in pass.in_listing_order(threads, fences) {
    add_heading(edit report, threads[home], placed)
    add_cycle(edit report, threads, names, home, placed)
    report.push('\n')
    if placed.fence == :full { full += 1 } else { light += 1 }
    if placed.heat.depth > 0 { in_loops += 1 }
  }

  additions = additions_summary(light, full, in_loops)
  if spare_lines is some(lines) {
    count = add_spares(edit report, threads, lines)
    report.add("{additions}{fence_count(count)} to remove.\n")
  } else {
    report.add(additions)
  }

  report
}

fn fence_count(count: Int) -> Text {
  match count {
    0 => "No fences"
    1 => "1 fence"
    else => "{count} fences"
  }
}

fn additions_summary(light: Int, full: Int, in_loops: Int) -> Text {
  if light + full == 0 { return "No fences to add.\n" }
  "{fence_count(light + full)} to add: {light} light and {full} full, with {in_loops} in loops.\n"
}

// Returns how many it listed. A pool's first copy speaks for them all.
fn add_spares(edit report: Text, threads: [Thread], lines: Set<Size>) -> Int {
  var count = 0
  for thread in threads {
    if thread.number > 0 { continue }
    for instruction in thread.code {
      if not lines.has(instruction.line) { continue }
      report.add("{thread.name}: {instruction.text} on line {instruction.line} is spare\n")
      count += 1
    }
  }

  if count > 0 { report.push('\n') }
  count
}

fn row_name(thread: Thread) -> Text {
  if thread.pool_size == 1 { thread.name } else { "{thread.name}.{thread.number}" }
}

fn add_heading(edit report: Text, thread: Thread, placed: Placed) {
  line = thread.code[placed.site.position()].line
  site = match placed.site {
    :before(_) => "before line {line}"
    :after(_) => "after line {line}"
    :taken(_) => "when the branch on line {line} is taken"
  }

  report.add("{thread.name}: fence.{placed.fence.name} {site}{loop_note(placed.heat)}\n")
}

fn loop_note(heat: Heat) -> Text {
  if heat.is_waiting { return ", in a loop that may spin" }
  match heat.depth {
    0 => ""
    1 => ", in a loop"
    else => ", {heat.depth} loops deep"
  }
}

// Each row is an access, and what ties it to the next. The last leads back to the first.
fn add_cycle(edit report: Text, threads: [Thread], names: [Text], home: Size, placed: Placed) {
  var stops: List<(Size, Size)> = [(home, placed.pair.first), (home, placed.pair.second)]
  for Stretch { thread, first, second } in placed.way_back {
    stops.push((thread, first))
    if second is some(position) { stops.push((thread, position)) }
  }

  var name_width = 0, line_width = 0, text_width = 0
  for (thread, position) in stops {
    instruction = threads[thread].code[position]
    name_width = max(name_width, names[thread].size)
    line_width = max(line_width, "{instruction.line}".size)
    text_width = max(text_width, instruction.text.size)
  }

  for at, (thread, position) in stops {
    instruction = threads[thread].code[position]
    (next_thread, next_position) = stops[(at + 1) % stops.size]
    next = threads[next_thread].code[next_position]
    link = if at == 0 {
      "has to stay before"
    } else if next_thread == thread {
      "comes before"
    } else {
      conflict_words(
        threads[thread].access_at(position).kind,
        threads[next_thread].access_at(next_position).kind,
      )
    }

    report.add("  {names[thread].pad_end(name_width)}")
    report.add("  line {"{instruction.line}".pad_end(line_width)}")
    report.add("  {instruction.text.pad_end(text_width)}  {link}")
    if at == stops.size - 1 { report.add(" line {next.line}") }
    report.push('\n')
  }
}

// What would have to happen between two threads for the cycle to close.
table conflict_words(earlier: Kind, later: Kind) -> Str {
  :store or :update | :load or :update => "may be seen by"
  :store or :update | :store           => "may be overwritten by"
  :load             | _                => "may miss"
}
