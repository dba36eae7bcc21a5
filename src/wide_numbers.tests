// Equality tests with numbers that are wider than what they're tested against.
import random
import ./helpers { in_routine, pick, report_of }
import ./helpers_reports { edited, edits_in, fixes_in }
import ./source { InputError }

const operands: List<Text> = ["h.byte", "h.byte", "h.n", "h.u", "h.be", "x", "3", "0xff", "~0"]
const numbers: List<Text> = ["0x0800", "0xffff", "0x12345", "0x123456789"]
const masks: List<Text> = ["&", "|", "^"]
const arithmetic: List<Text> = ["+", "-", "*", "/", "%", "<<", ">>"]

fn operand(edit rng: random.Rng, depth: Int) -> Text {
  match rng.below(if depth > 0 { 4 } else { 2 }) {
    0 | 1 => pick(edit rng, operands)
    2 => "{pick(edit rng, ["ntohs", "htonl"])}({operand(edit rng, depth - 1)})"
    else => computed(edit rng, depth - 1)
  }
}

// Returns arithmetic, a mask or a `~`.
fn computed(edit rng: random.Rng, depth: Int) -> Text {
  if rng.chance(0.1) { return "~{operand(edit rng, depth)}" }
  operator = pick(edit rng, if rng.chance(0.5) { masks[..] } else { arithmetic[..] })
  "({operand(edit rng, depth)} {operator} {operand(edit rng, depth)})"
}

// A program whose test has COMPARED in place of its operator.
fn draw(edit rng: random.Rng) -> Text {
  (code, number) = (computed(edit rng, 2), pick(edit rng, numbers))
  test_code = if rng.chance(0.5) { "{code} COMPARED {number}" } else { "{number} COMPARED {code}" }
  in_routine("x = {pick(edit rng, ["h.n", "h.be", "ntohl(h.be)"])}; if {test_code} \{}")
}

fn report_if_accepted(text: Str) -> Text? {
  report_of(text) catch InputError(_) { return none }
}

test "what's computed can be tested for equality with any number that its size can" (seed: u64) {
  var rng = random.new(seed)
  for _ in 0..50 {
    text = draw(edit rng)
    if report_if_accepted(text.replace("COMPARED", ">=")) != "" { continue }
    expect report_if_accepted(text.replace("COMPARED", pick(edit rng, ["==", "!="]))) == ""
  }
}

test "an edit to such a test is accepted as input" (seed: u64) {
  var rng = random.new(seed)
  for _ in 0..50 {
    text = draw(edit rng).replace("COMPARED", "==")
    if report_if_accepted(text) is none { continue }
    for suggestion in edits_in(text) {
      if report_if_accepted(try edited(text, suggestion)) is none {
        panic("{suggestion.text}\nis refused in:\n{text}")
      }
    }
  }
}

test "a number still has to fit a single value, or a mask that's sure to be foreign" {
  code = each(
    "h.byte",
    "h.n",
    "y",
    "(h.n < 5)",
    "ntohs(h.n + 1)",
    "~h.be",
    "(h.be & h.be2)",
    "(h.be & htons(3) ^ 0xffff)",
  )
  expect report_of(in_routine("y = h.byte << 8; if {code} == 0x12345 \{}")) fails InputError { .. }
}

test "any other mask that's foreign gets a finding, which names the number" {
  expect fixes_in(in_routine("y = h.be; if (y & h.be2) == 0x12345 \{}"))
    == ["no one swap will do, since `0x12345` doesn't fit in 16 bits"]
}
