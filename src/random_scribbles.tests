// Short random programs, as text, for the tests of suggested edits. Unlike those of
// random_samples.tests, they have variables with no declared width, and numbers that don't fit
// everywhere.
import random
import ./helpers { analyze, pick }

pub const record = "record H \{ be: be16, le: le16, n: host16, u: u16, byte: u8, wide: be32, n32: host32, w: u32, huge: le64 }"

// The first few of each are 16 bits wide.
const fields: List<Text> = ["be", "be", "le", "n", "n", "u", "byte", "wide", "n32", "w", "huge"]
const swaps: List<Text> = ["ntohs", "htons", "le16toh", "bswap16", "ntohl", "htonl", "htole64"]
const numbers: List<Text> = ["5", "0x300", "(1 + 2)", "0x12345"]

const last_routine = 2

type Scribbler { rng: random.Rng, has_many_widths: Bool, routine: Int = 0 }

// Returns a program that's accepted as input. A routine only calls later ones, and returns only at
// its end. Each statement has a line of its own.
pub fn scribble(edit rng: random.Rng) -> Text {
  var scribbler = Scribbler {
    rng: random.new(u64(rng.below(1 << 48))),
    has_many_widths: rng.chance(0.5),
  }

  loop {
    text = scribbler.program()
    _ = analyze(text) catch _ { continue }
    return text
  }
}

fn Scribbler.program(edit self) -> Text {
  var text = "{record}\n"
  for routine in 0..=last_routine {
    @routine = routine
    text.add("routine r{routine}(h: H, a{routine}: u16, b{routine}: u16) -> u16 \{\n")
    text.add("c{routine} = {@term("ab")}\n{@block(@rng.below(3))}return {@term("abc")}\n}\n")
  }

  text
}

// If the program has only one width, this keeps to the first `narrow_count` choices.
fn Scribbler.sized(edit self, choices: [Text], narrow_count: Int) -> Text {
  pick(edit @rng, choices[..if @has_many_widths { choices.size } else { narrow_count }])
}

fn Scribbler.variable(edit self, letters: Str) -> Text {
  "{Char(pick(edit @rng, letters.bytes))}{@routine}"
}

fn Scribbler.block(edit self, depth: Int) -> Text {
  var text = ""
  for _ in 0..=@rng.below(depth + 1) {
    text.add(match @rng.below(if depth > 0 { 8 } else { 6 }) {
      0..=3 => "{@variable("abc")} = {@term("abc")}\n"
      4 | 5 => "h.{@sized(fields, 6)} = {@term("abc")}\n"
      6 => "while h.byte \{\n{@block(depth - 1)}}\n"
      else => "if h.byte \{\n{@block(depth - 1)}}\n"
    })
  }

  text
}

// `letters` are those of the variables that are in scope.
fn Scribbler.term(edit self, letters: Str) -> Text {
  match @rng.below(8) {
    0 => "{@operand(letters, 3)} + 1"
    1 => "{@operand(letters, 3)} == {@operand(letters, 3)}"
    else => @operand(letters, 3)
  }
}

fn Scribbler.operand(edit self, letters: Str, depth: Int) -> Text {
  match @rng.below(if depth > 0 { 24 } else { 14 }) {
    0..=6 => @variable(letters)
    7..=11 => "h.{@sized(fields, 6)}"
    12 | 13 => @sized(numbers, 3)
    14 | 15 if @routine < last_routine => {
      callee = last_routine - @rng.below(last_routine - @routine)
      "r{callee}(h, {@operand(letters, depth - 1)}, {@operand(letters, depth - 1)})"
    }
    21 | 22 => "({@operand(letters, depth - 1)} & {@operand(letters, depth - 1)})"
    23 => "~{@operand(letters, depth - 1)}"
    else => "{@sized(swaps, 4)}({@operand(letters, depth - 1)})"
  }
}
