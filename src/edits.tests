// Makes each edit that a report suggests, as the report words it, and looks at the outcome.
import random
import ./graph { LinkId }
import ./helpers { Analysis, analyze, in_routine, report_of }
import ./helpers_reports { complaints, edited, edits_in, fully_edited }
import ./random_scribbles { scribble }
import ./source { InputError }

test "every edit is accepted as input" (seed: u64) {
  var rng = random.new(seed)
  for _ in 0..20 {
    text = scribble(edit rng)
    for suggestion in edits_in(text) {
      mended = try edited(text, suggestion)
      expect mended != text
      _ = analyze(mended) catch InputError(e) {
        panic("{e.message}, after {suggestion.text} in:\n{text}")
      }
    }
  }
}

fn is_in_word(byte: u8) -> Bool { byte.is_letter() or byte.is_digit() }

// Drops every blank but those that keep two words apart.
fn squeezed(text: Str) -> Text {
  var tight = ""
  for word in text.words() {
    if tight.bytes.last() is some(last) and is_in_word(last) and is_in_word(word[0]) {
      tight.push(' ')
    }

    tight.add(word)
  }

  tight
}

fn squeezed_after_each_edit(text: Str) -> List<Text?> {
  edits_in(text).map(suggestion => edited(text, suggestion).map(mended => squeezed(mended)))
}

test "an edit has the same effect however tightly the code is written" (seed: u64) {
  var rng = random.new(seed)
  for _ in 0..10 {
    text = scribble(edit rng)
    expect squeezed_after_each_edit(squeezed(text)) == squeezed_after_each_edit(text)
  }
}

// How a value gets from one of several lines to the routine that uses it.
table Way | source: Str                         | ending: Str {
  caller  | "use(h, VALUE)"                     | ""
  relayed | "relay(h, VALUE)"                   | ""
  branch  | "if h.byte \{ x = VALUE }"          | "use(h, x)"
  lap     | "while h.byte \{ x = same(VALUE) }" | "use(h, same(x))"
}

type Field = be | le | n
type Fields = List<Field> where it.size <= 5

test "each wrong caller or branch gets an edit, and the right ones are left alone" (
  way: Way,
  needed: Field,
  sources: Fields,
  is_stored: Bool,
) {
  lines = sources.map(source => way.source.replace("VALUE", "h.{source.name}"))
  var text = in_routine(
    "x = h.{needed.name}; use(h, x); relay(h, x)\n{lines.join("\n")}\n{way.ending}"
  ) + """
    routine same(v: u16) -> u16 \{ return v }
    routine relay(h: H, v: u16) \{ use(h, v) }
    routine use(h: H, v: u16) \{ {if is_stored { "h.{needed.name} = v" } else { "if h.{needed.name} == v \{}" }} }
    """

  before = text.lines().map(line => "{line}")
  suggestions = edits_in(text)
  expect suggestions.size == sources.count(source => source != needed)
  for suggestion in suggestions { text = try edited(text, suggestion) }
  expect report_of(text) == ""
  for at, line in text.lines() {
    is_wrong = sources.get(at - 2) is some(source) and source != needed
    expect (line != before[at]) == is_wrong
  }
}

// How a value is swapped on only some of its ways to a store.
table Fork  | code: Str {
  branch    | "x = VALUE; if h.byte \{ x = SWAP(x) } PLACE = x"
  lap       | "x = VALUE; while h.byte \{ x = SWAP(x) } PLACE = x"
  callee    | "PLACE = g(h, VALUE) } routine g(h: H, x: TYPE) -> TYPE \{ if h.byte \{ x = SWAP(x) } return x"
  relayed   | "k(h, VALUE) } routine k(h: H, x: TYPE) \{ g(h, x) } routine g(h: H, x: TYPE) \{ if h.byte \{ x = SWAP(x) } PLACE = x"
  recursion | "g(h, VALUE) } routine g(h: H, x: TYPE) \{ PLACE = x; if h.byte \{ g(h, SWAP(x)) }"
}

fn Fork.text(self, type_name: Str, value: Str, swap: Str, place: Str) -> Text {
  in_routine(
    @code
      .replace("TYPE", type_name)
      .replace("VALUE", value)
      .replace("SWAP", swap)
      .replace("PLACE", place)
  )
}

test "an edit that only moves a finding to another path gives a warning" {
  (value, place) = (each("h.be", "h.le", "h.n", "h.u"), each("h.be2", "h.le", "h.n"))
  text = each(Fork.all).text("u16", value, each("ntohs", "htole16", "bswap16"), place)
  count = complaints(text).size
  for suggestion in edits_in(text) {
    expect suggestion.is_warned or complaints(try edited(text, suggestion)).size < count
  }
}

test "making one edit after another comes to an end" {
  (type_name, value) = each(
    ("u16", "h.be"),
    ("u16", "h.n"),
    ("u16", "h.u"),
    ("u32", "h.wide"),
    ("u32", "h.n32"),
    ("u32", "h.w"),
  )
  swap = each("ntohs", "bswap16", "htonl", "htole64")
  text = each(Fork.all).text(type_name, value, swap, each("h.be2", "h.n", "h.wide"))
  expect fully_edited(text, max_edits: 10) is not none
}

// The fields that one branch gives to the two sides of a test.
type Branches = List<(Field, Field)> where it.size <= 4

// The sides can be in either of two orders, so that no one edit at the test would do.
test "each branch that makes two sides differ gets an edit, and the right ones are left alone" (
  branches: Branches,
  are_exclusive: Bool,
  is_in_helper: Bool,
) {
  lines = ([(Field.be, Field.be)] + branches).map(
    ((x, y)) => "if h.byte \{ x = h.{x.name}; y = h.{y.name} }"
  )
  var text = in_routine(
    "x = h.n; y = h.n {lines.join(if are_exclusive { " else\n" } else { "\n" })}\n"
      + if is_in_helper { "equal(x, y)" } else { "if x == y \{}" }
  ) + "routine equal(a: u16, b: u16) \{ if a == b \{} }"

  before = text.lines().map(line => "{line}")
  suggestions = edits_in(text)
  expect suggestions.size == branches.count(((x, y)) => x != y)
  for suggestion in suggestions {
    expect not suggestion.is_warned
    text = try edited(text, suggestion)
  }

  expect report_of(text) == ""
  for at, line in text.lines() {
    expect (line != before[at]) == (branches.get(at - 2) is some((x, y)) and x != y)
  }
}

// Ways for a field's value to get to `x` through the right swap to host order.
const conversions: List<Text> = [
  "x = SWAP(FIELD)",
  "y = FIELD; x = SWAP(y)",
  "y = SWAP(FIELD); x = ~y",
  "x = SWAP(FIELD); if h.byte \{ x = 0 }",
  "x = SWAP(FIELD); if h.byte \{ x = FIELD }",
  "x = same(SWAP(FIELD))",
  "x = decode(FIELD)",
  "x = decode(FIELD); h.n = decode(FIELD)",
]

test "edits never give a swap to host order a value that's already in it" {
  (field, swap) = each(("h.be", "ntohs"), ("h.be", "be16toh"), ("h.le", "le16toh"))
  use = each("h.be2 = x", "h.le = x", "h.wide = x", "send(x)", "if x == h.be2 \{}", "y2 = h.le & x")
  text = (
    in_routine("{each(conversions)}; {use}") + """
      routine send(port: be16)
      routine same(v: u16) -> u16 \{ return v }
      routine decode(v: u16) -> u16 \{ return SWAP(v) }
      """
  )
    .replace("FIELD", field)
    .replace("SWAP", swap)

  Analysis { graph, inferred, .. } = analyze(try fully_edited(text))
  for id: LinkId, link in graph.links {
    if graph.sites[id].role is :swap(function, _) and function.is_to_host() {
      expect not inferred.solution.held(link.from).has_known(:host)
    }
  }
}
