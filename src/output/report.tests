import random
import ../fencing
import ../input/bytecode { Site }
import ../input/reordering { Fence }
import ../testing/samples
import ../trimming

// What a report says of one fence. Each stop of its cycle is a thread and a position.
data Entry { home: Size, fence: Fence, site: Site, stops: List<(Size, Size)> }

fn read_entry(threads: [Thread], paragraph: Str) -> Entry {
  lines = paragraph.lines()
  heading = lines[0]
  (home, at) = place_in(threads, heading)
  stops = lines[1..].map(row => place_in(threads, row))
  for row, (thread, position) in stops {
    expect lines[row + 1].contains("  {threads[thread].code[position].text}  ")
  }

  site: Site = match heading.words().list()[2] {
    "before" => :before(at)
    "after" => :after(at)
    "when" => :taken(at)
    else => panic("a heading names a site")
  }

  fence = Fence.from_name(heading.words().list()[1].trim_prefix("fence."))
    else panic("a heading names a fence")
  Entry { home, fence, site, stops }
}

// The thread that a line of the report begins with, and the instruction on the line that it names.
fn place_in(threads: [Thread], line: Str) -> (Size, Size) {
  words = line.words().map(word => word.trim_suffix(":").trim_suffix(","))
  thread = threads.find_where(each => each.name == words[0]) else panic("it names a thread")
  number = words.filter_map(word => word.to_int())[0]
  (
    thread,
    threads[thread].code.find_where(each => each.line == number) else panic("it names a line"),
  )
}

// The claims stop at the outcome, so this carries them over to what's printed.
test "the report reads back as the fences and cycles that were checked" (seed: u64) {
  var rng = random.new(seed)
  reorderings = samples.random_table(edit rng)
  fenced = fencing.fence_listing(samples.random_listing(edit rng, 6, 16), reorderings)

  var expected = List<Entry>()
  for home, fences in fenced.outcome.fences {
    for Placed { site, fence, pair, way_back, .. } in fences {
      var stops: List<(Size, Size)> = [(home, pair.first), (home, pair.second)]
      for stretch in way_back {
        stops.push((stretch.thread, stretch.first))
        if stretch.second is some(second) { stops.push((stretch.thread, second)) }
      }

      expected.push(Entry { home, fence, site, stops })
    }
  }

  var paragraphs =
    text(fenced.threads, fenced.outcome.fences).split_text("\n\n").map(part => "{part}")
  summary = paragraphs.pop() else panic("there's a summary")
  expect paragraphs.map(paragraph => read_entry(fenced.threads, paragraph)) == expected

  light = expected.count(entry => entry.fence == :light)
  if expected.is_empty() {
    expect summary == "No fences to add.\n"
  } else {
    expect summary.contains(": {light} light and {expected.size - light} full,")
  }
}

test "the report names exactly the fences that are gone from the saved text" (seed: u64) {
  var rng = random.new(seed)
  reorderings = samples.random_table(edit rng)
  plain = samples.random_pools(edit rng, 5, 12)
  strewn = samples.with_stray_fences(edit rng, plain)

  // Each fence's comment is what the report should say if it goes.
  var source = "", name = "", tags = List<Text>()
  for index, line in strewn.lines() {
    if line.words().list()[..] is ["thread", own, ..] { name = own }
    source.add(line)
    if line.words().first_where(word => word.starts_with("fence.")) is some(fence) {
      tag = "{name}: {fence} on line {index + 1} is spare\n"
      source.add(" # {tag}")
      tags.push(tag)
    } else {
      source.push('\n')
    }
  }

  trimmed = trimming.trim_listing(source, reorderings)
  gone = tags.filter(tag => not trimmed.listing.contains(tag))
  (threads, fences) = (trimmed.fenced.threads, trimmed.fenced.outcome.fences)
  usual = text(threads, fences)
  summary = usual.lines().last() else panic("there's a summary")
  cycles = usual.trim_suffix("{summary}\n")
  expect text(threads, fences, trimmed.spare_lines) == match gone.size {
    0 => "{usual}No fences to remove.\n"
    1 => "{cycles}{gone[0]}\n{summary}\n1 fence to remove.\n"
    else => "{cycles}{gone.join("")}\n{summary}\n{gone.size} fences to remove.\n"
  }
}

// As a script would read them.
fn numbers_in(line: Str) -> List<Int> { line.words().filter_map(word => word.parse_digits(10)) }

test "the summary's counts read back as plain digits, however large they are" (a: u32, b: u32) {
  (light, full) = (Int(a) + 1, Int(b))
  expect numbers_in(additions_summary(light, full, light)) == [light + full, light, full, light]
  expect numbers_in(fence_count(light)) == [light]
}
