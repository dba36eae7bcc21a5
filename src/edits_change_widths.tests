// An edit to a swap can change the width of each variable that has no declaration and gets its
// width from that swap, by any run of copies and arithmetic. These programs are made of such runs.
import random
import ./findings
import ./helpers { Analysis, analyze, in_routine, pick }
import ./helpers_reports { edited, edits_in }
import ./source { InputError }

// Each of these is too wide, too narrow or needless.
const slips: List<Text> = [
  "ntohl(h.be)", "le64toh(h.le)", "be64toh(h.wide)", "ntohs(h.wide)", "htonl(h.n)", "htons(h.byte)",
  "htons(h.n32)", "htonl(5)",
]

const operands: List<Text> = ["h.byte", "h.n", "h.n32", "5", "0x300", "0x12345", "0x123456789"]
const foreign_fields: List<Text> = ["h.be", "h.le", "h.wide"]

// The variables so far are x0 up to the one before `count`.
type Writer { rng: random.Rng, count: Int = 1 }

fn Writer.variable(edit self) -> Text { "x{@rng.below(@count)}" }

fn Writer.operand(edit self) -> Text {
  if @rng.chance(0.6) { @variable() } else { pick(edit @rng, operands) }
}

fn Writer.term(edit self) -> Text {
  if @rng.chance(0.5) { @operand() } else { "{@operand()} * {@term()}" }
}

fn Writer.statement(edit self) -> Text {
  match @rng.below(6) {
    0 | 1 => {
      value = @term()
      @count += 1
      "x{@count - 1} = {value}"
    }
    2 => "{@variable()} = {@term()}"
    3 => "{@variable()} = {pick(edit @rng, foreign_fields)}"
    else => "if {@term()} == {@term()} \{}"
  }
}

// Returns a program that's accepted as input.
fn draw(edit rng: random.Rng) -> Text {
  loop {
    var writer = Writer { rng: random.new(u64(rng.below(1 << 48))) }
    var statements = "x0 = {pick(edit writer.rng, slips)}"
    if rng.chance(0.3) { statements.add(" + {pick(edit writer.rng, operands)}") }
    for _ in 0..=rng.below(4) { statements.add("\n{writer.statement()}") }
    text = in_routine(statements)
    _ = analyze(text) catch _ { continue }
    return text
  }
}

test "an edit leaves room for every number, however a variable gets its width" (seed: u64) {
  var rng = random.new(seed)
  for _ in 0..50 {
    text = draw(edit rng)
    for suggestion in edits_in(text) {
      _ = analyze(try edited(text, suggestion)) catch InputError(e) {
        panic("{e.message}, after {suggestion.text} in:\n{text}")
      }
    }
  }
}

// The lines that have a contradiction, even if it shares its finding with another line's.
fn wrong_lines(text: Str) -> List<Int> {
  Analysis { source, graph, inferred, .. } = analyze(text)
  findings.find_clashes(graph, inferred).map(clash => {
    source.line_label(graph.sites[clash.link].from)["in:".size..].to_int() else panic("it's a line")
  })
}

test "an edit that changes a width leaves the right lines right, or gives a warning" (seed: u64) {
  var rng = random.new(seed)
  for _ in 0..50 {
    text = draw(edit rng)
    were_wrong = wrong_lines(text)

    // If a foreign field is put in a variable of another width, an edit may only move that finding.
    is_misloaded = were_wrong.any(line => {
      foreign_fields.any(field => text.lines()[line - 1].ends_with("= {field}"))
    })

    if is_misloaded { continue }
    for suggestion in edits_in(text) {
      if suggestion.position.line != 2 or suggestion.is_warned { continue }
      if not wrong_lines(try edited(text, suggestion)).all(line => were_wrong.has(line)) {
        panic("{suggestion.text}\nbreaks what was right in:\n{text}")
      }
    }
  }
}
