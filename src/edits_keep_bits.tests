// Random programs with needless and too wide swaps, whose values are known. A variable that had
// room for its value has to have room after the edits too.
import random
import ./helpers { Analysis, analyze, in_routine, pick }
import ./helpers_reports { complaints, edited, edits_in, fully_edited }

// An expression, and its value with every field at its largest, on a machine that swaps nothing.
data Term { code: Text, value: i128 }

const leaves: List<(Text, Int)> = [
  ("h.byte", 0xff),
  ("h.byte", 0xff),
  ("h.n", 0xffff),
  ("3", 3),
  ("0x100", 0x100),
  ("0x10000", 0x10000),
  ("ntohl(h.be)", 0xffff),
]

const swaps: List<(Text, Int)> = [("ntohs", 16), ("htons", 16), ("htonl", 32), ("be64toh", 64)]

// Larger values are cut to this, which fits in no variable and keeps products in range.
const too_large = i128(1) << 62

type Writer { rng: random.Rng, variables: List<i128> = [], is_cut: Bool = false }

fn Writer.term(edit self, depth: Int) -> Term {
  choice = @rng.below(if depth > 0 { 7 } else { 2 })
  if choice == 0 and not @variables.is_empty() {
    at = @rng.below(@variables.size)
    return Term { code: "x{at}", value: @variables[at] }
  }

  if choice < 2 {
    (code, value) = pick(edit @rng, leaves)
    return Term { code, value }
  }

  left = @term(depth - 1)
  if choice < 4 {
    (swap, bits) = pick(edit @rng, swaps)
    if left.value >> bits != 0 { @is_cut = true }
    return Term { ..left, code: "{swap}({left.code})" }
  }

  right = @term(depth - 1)
  (operator, value) = match choice {
    4 => ("+", left.value + right.value)
    5 => ("*", left.value * right.value)
    else => ("|", left.value | right.value)
  }

  if value >= too_large { @is_cut = true }
  Term { code: "({left.code} {operator} {right.code})", value: min(value, too_large) }
}

// `values` are those of its assignments, in order.
data Sample { text: Text, values: List<i128> }

// Returns a program that's accepted as input, and loses no bits.
fn draw(edit rng: random.Rng) -> Sample {
  loop {
    var writer = Writer { rng: random.new(u64(rng.below(1 << 48))) }
    var statements = "", values = List<i128>()
    for _ in 0..=rng.below(3) {
      Term { code, value } = writer.term(2)
      at = if rng.chance(0.7) {
        writer.variables.size
      } else {
        rng.below(writer.variables.size + 1)
      }

      writer.variables.grow_to(at + 1, 0)
      writer.variables[at] = value
      values.push(value)
      statements.add("x{at} = {code}\nif x{at} > 9 \{}\n")
    }

    sample = Sample { text: in_routine(statements), values }
    if writer.is_cut or not (sample.has_room(sample.text) catch _ { false }) { continue }
    if not is_meant_to_be_narrower(sample.text) { return sample }
  }
}

// An edit that narrows a swap restores the width that was meant, for a mask or for a sum.
fn is_meant_to_be_narrower(text: Str) -> Bool {
  (text.contains("(h.be)") and text.contains("+"))
    or complaints(text).any(it => it.contains("changing its width") and not it.contains("`h.be`"))
}

fn Sample.has_room(self, text: Str) -> Bool {
  Analysis { source, graph, .. } = analyze(text)
  var labels = graph.labels.filter(label => source.at(label.name).starts_with("x"))
  labels.sort_by(label => label.name.start)

  // A variable that's a single byte is only listed where it's first assigned.
  var widths = Map<Text, Int>()
  for label in labels { widths[source.at(label.name)] = Int(label.width) }
  names = text.lines().filter(line => line.starts_with("x")).map(line => "{line[..2]}")
  List.filled_by(names.size, at => @values[at] >> widths[names[at]]).all(lost => lost == 0)
}

test "edits that are made one at a time leave each variable room for its values" (seed: u64) {
  var rng = random.new(seed)
  for _ in 0..20 {
    sample = draw(edit rng)
    text = sample.text
    mended = try fully_edited(text)
    if not sample.has_room(mended) { panic("{mended}\nloses bits that were kept in:\n{text}") }
  }
}

// An edit is left out if a later one has changed the code that it replaces.
test "so do all the edits of one report" (seed: u64) {
  var rng = random.new(seed)
  for _ in 0..20 {
    sample = draw(edit rng)
    text = sample.text
    var mended = copy text
    suggestions = edits_in(text)
    for suggestion in suggestions.sorted_by(it => it.position.offset_in(text)).reversed() {
      mended = edited(mended, suggestion) else mended
    }

    if not sample.has_room(mended) { panic("{mended}\nloses bits that were kept in:\n{text}") }
  }
}
