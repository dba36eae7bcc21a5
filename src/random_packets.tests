// Random programs that convert fields in place, as text, with one statement or header on each line.
import random
import ./helpers { pick }

const prelude = """
  record Ip \{ len: inplace be16, off: inplace host16, be: be16, n: host16, wide: be32 }
  routine send(a: Ip) -> u8
  routine receive(a: any Ip) -> u8

  """

pub const routine_count = 3

// The model follows each path, which can take too long on a longer program.
const max_lines = 45

type Writer { rng: random.Rng, has_calls: Bool, routine: Int = 0 }

// Every routine has the records `a`, `b` and `own`, and the variable `x`. The first has no result,
// so it can end at its brace. Each has a path with no recursion, so every statement can be reached.
pub fn packet_program(edit rng: random.Rng, has_calls: Bool) -> Text {
  var writer = Writer { rng: random.new(u64(rng.below(1 << 48))), has_calls }
  loop {
    text = writer.program()
    if text.count("\n") <= max_lines { return text }
  }
}

fn Writer.program(edit self) -> Text {
  var text = "{prelude}"
  for routine in 0..routine_count {
    @routine = routine
    (a, b) = (pick(edit @rng, ["Ip", "any Ip"]), pick(edit @rng, ["Ip", "any Ip"]))
    text.add("routine r{routine}(a: {a}, b: {b}){if routine == 0 { "" } else { " -> u8" }} \{\n")
    text.add("own: Ip; x: u16\n{@block(2, may_recurse: false)}")
    text.add(if routine == 0 { "}\n" } else { "return 0\n}\n" })
  }

  text
}

fn Writer.record(edit self) -> Text { pick(edit @rng, ["a", "a", "a", "b", "own"]) }

fn Writer.field(edit self) -> Text {
  "{@record()}.{pick(edit @rng, ["len", "len", "len", "off"])}"
}

fn Writer.block(edit self, depth: Int, may_recurse: Bool) -> Text {
  var text = ""
  for _ in 0..=@rng.below(depth + 2) {
    text.add(match @rng.below(if depth > 0 { 13 } else { 10 }) {
      0..=2 => {
        field = @field()

        // With all four orders, recursion can give the model millions of cases.
        swap =
          pick(edit @rng, ["ntohs", "ntohs", "htons", if @has_calls { "htons" } else { "le16toh" }])
        "{field} = {swap}({field})\n"
      }
      3 | 4 => "{@field()} = {@value()}\n"
      5 => "{pick(edit @rng, ["x", "x", "a.be", "a.wide"])} = {@value()}\n"
      6 => "a.n = {@condition(may_recurse)}\n"
      7..=9 => "{@call(may_recurse, needs_result: false)}\n"
      10 => "while {@condition(may_recurse)} \{\n{@block(depth - 1, may_recurse: true)}}\n"
      else => @branch(depth, may_recurse)
    })
  }

  text
}

fn Writer.branch(edit self, depth: Int, may_recurse: Bool) -> Text {
  var text = "if {@condition(may_recurse)} \{\n{@block(depth - 1, may_recurse: true)}"
  if @rng.chance(0.3) { text.add("return{@returned()}\n") }

  text + match @rng.below(3) {
    0 => "}\n"
    1 => "} else \{\n{@block(depth - 1, may_recurse)}}\n"
    else => "} else {@branch(depth, may_recurse)}"
  }
}

fn Writer.returned(edit self) -> Text {
  if @routine > 0 { return " {@condition(true)}" }
  if @rng.chance(0.5) { " {@call(may_recurse: true, needs_result: false)}" } else { "" }
}

fn Writer.value(edit self) -> Text {
  match @rng.below(5) {
    0 => pick(edit @rng, ["0", "0xffff", "~0", "5"])
    4 => pick(edit @rng, [
      "~{@field()}",
      "{@field()} ^ 0xffff",
      "{@field()} | {@field()}",
      "{@field()} | a.be",
    ])
    1 => pick(edit @rng, ["x", "x", "a.be", "a.n"])
    2 => @field()
    else => "{pick(edit @rng, ["ntohs", "htons"])}({@field()})"
  }
}

fn Writer.condition(edit self, may_recurse: Bool) -> Text {
  match @rng.below(10) {
    0..=2 => "a.n != 0"
    3 | 4 => "{@field()} < 20"
    5 => "{@field()} == {@field()}"
    6 | 7 => @call(may_recurse, needs_result: true)
    8 => "{@call(may_recurse, needs_result: true)} < {@field()} + 1"
    else => "({@condition(may_recurse)}) {pick(edit @rng, ["&&", "||"])} ({@condition(true)})"
  }
}

fn Writer.call(edit self, may_recurse: Bool, needs_result: Bool) -> Text {
  first = if may_recurse and @rng.chance(0.3) { Int(needs_result) } else { @routine + 1 }
  if not @has_calls or first == routine_count or @rng.chance(0.3) {
    return "{pick(edit @rng, ["send", "send", "receive"])}({@record()})"
  }

  records = pick(edit @rng, ["a, b", "a, b", "b, a", "a, own", "own, b"])
  "r{first + @rng.below(routine_count - first)}({records})"
}
