// Programs that are right except for the size of one swap from host order. However the value gets
// to the swap, and wherever it goes from there, the report has to be about just that.
import random
import ./helpers { orders_in, pick, report_of }
import ./helpers_reports { advice_in, edited, edits_in, findings_in, mistakes_in }

// How the swap gets its operand, and the name under which that's listed.
table Operand | code: Str   | label: Str {
  field       | "h.n"       | "H.n"
  parameter   | "n"         | "n"
  copied      | "copied"    | "H.n"
  from_helper | "same(h.n)" | "H.n"
  external    | "fetch()"   | "the result of fetch"
}

// How the swap's result is kept, and what stands for it after that.
table Route | code: Str                        | result: Str {
  direct    | ""                               | "SWAP"
  kept      | "x = SWAP; y = x"                | "y"
  branched  | "x = SWAP; if h.flag \{ x = 0 }" | "x"
}

table Use      | code: Str {
  stored       | "h.wire = RESULT"
  declared     | "z: WIRE = RESULT"
  passed       | "send(RESULT)"
  passed_on    | "put(h, RESULT)"
  returned     | "return RESULT"
  on_the_left  | "if RESULT == h.wire \{}"
  on_the_right | "if h.wire != RESULT \{}"
  in_helper    | "equal(h.wire, RESULT)"
}

// What else the program does with the operand, all of it right.
table Others | code: Str {
  nothing    | ""
  counts     | "h.n = 80; h.n = h.n + 1; count = OPERAND + 1"
  swaps      | "h.other = RIGHT(OPERAND)"
}

data Slip {
  operand: Operand,
  route: Route,
  use: Use,
  others: Others,
  are_others_first: Bool,
  endian: Str,
  operand_bits: Int,
  swap_bits: Int,
  wire_bits: Int,
  is_wire_marked: Bool,
}

fn draw(edit rng: random.Rng) -> Slip {
  widths = [16, 32, 64]
  wire_bits = pick(edit rng, widths)
  Slip {
    operand: pick(edit rng, Operand.all),
    route: pick(edit rng, Route.all),
    use: pick(edit rng, Use.all),
    others: pick(edit rng, Others.all),
    are_others_first: rng.chance(0.5),
    endian: if rng.chance(0.5) { "be" } else { "le" },
    operand_bits: pick(edit rng, widths),
    swap_bits: pick(edit rng, widths.filter(bits => bits != wire_bits)),
    wire_bits,
    is_wire_marked: rng.chance(0.5),
  }
}

// `operand_type` is "u" or "host". The statements are all on the last line.
fn Slip.text(self, operand_type: Str) -> Text {
  slip = "{@route.code}; {@use.code}"
  body = if @are_others_first { "{@others.code}; {slip}" } else { "{slip}; {@others.code}" }
  @around(body, operand_type)
}

fn Slip.around(self, body: Str, operand_type: Str) -> Text {
  template = """
    record H \{ n: HOST, wire: WIRE, other: OTHER, flag: u8 }
    routine fetch() -> HOST
    routine send(w: WIRE)
    routine same(v: PLAIN) -> PLAIN \{ return v }
    routine put(h: H, w: WIDE) \{ h.wire = w }
    routine equal(a: WIDE, b: WIDE) -> u8 \{ return a == b }
    routine f(h: H, n: HOST) -> WIRE \{
    copied = h.n; {body}; return 0 }
    """

  template
    .replace("RESULT", @route.result)
    .replace("SWAP", "hto{@endian}{@swap_bits}(OPERAND)")
    .replace("RIGHT", "hto{@endian}{@wire_bits}")
    .replace("OPERAND", @operand.code)
    .replace("HOST", "{operand_type}{@operand_bits}")
    .replace("PLAIN", "u{@operand_bits}")
    .replace("WIRE", if @is_wire_marked { "OTHER" } else { "WIDE" })
    .replace("OTHER", "{@endian}{@wire_bits}")
    .replace("WIDE", "u{@wire_bits}")
}

// If nothing gives either end an order, the swap could be one to host order, and then it's right.
fn Slip.can_be_right(self) -> Bool {
  @operand_bits == @swap_bits and @others == :nothing and not @is_wire_marked
}

// A narrower swap would change what this equality test compares, so the swap's size isn't at fault.
fn Slip.needs_its_width(self) -> Bool {
  @use is :on_the_left | :on_the_right and min(@swap_bits, @operand_bits) > @wire_bits
}

test "one wrongly sized swap is one finding, with the same name and edit if it's marked" (
  seed: u64,
) {
  var rng = random.new(seed)
  for _ in 0..20 {
    slip = draw(edit rng)
    text = slip.text("u")
    expect report_of(text).is_empty() == slip.can_be_right()
    if slip.can_be_right() { continue }

    mistake = if slip.needs_its_width() { "missing swap" } else { "wrongly sized swap" }
    marked = slip.text("host")
    for either in [text, marked] { expect mistakes_in(either) == [mistake] }

    expect orders_in(text).contains(": {slip.operand.label} is in host order")
    fixes = edits_in(text)
    expect fixes == edits_in(marked)
    expect report_of(try edited(text, fixes[0])) == ""
  }
}

test "a swap that's too wide for an equality test is narrowed if its operand fits" {
  (wire_bits, swap_bits) = each((16, 32), (16, 64), (32, 64))
  endian = each("be", "le")
  wire_type = each("{endian}{wire_bits}", "u{wire_bits}")
  (operand, fits) = each(
    ("1", true),
    ("{(1 << wire_bits) - 1}", true),
    ("{1 << wire_bits}", false),
    ("1 << {wire_bits}", false),
    ("byte", true),
    ("narrow", true),
    ("narrow + 1", true),
    ("wide", false),
    ("narrow + wide", false),
  )

  comparison = each("wire == SWAP", "(SWAP) != wire")
  template = """
    routine f(wire: {wire_type}, byte: u8, narrow: u{wire_bits}, wide: host{swap_bits}) \{
    if {comparison} \{} }
    """
  text = template.replace("SWAP", "hto{endian}{swap_bits}({operand})")
  mistake = if fits { "wrongly sized swap" } else { "missing swap" }
  [finding] = findings_in(text) else panic("expected one finding")
  expect finding.mistake == mistake and finding.complaint.starts_with("`wire` is ")

  mended = try edited(text, edits_in(text)[0])
  expect (mended == template.replace("SWAP", "hto{endian}{wire_bits}({operand})")) == fits
  expect report_of(mended) == ""
}

test "too wide a swap of a number is wrongly sized in a test if it is in a store" {
  (wire_bits, swap_bits) = each((16, 32), (16, 64), (32, 64))
  endian = each("be", "le")
  (from_host, to_host) = ("hto{endian}{swap_bits}", "{endian}{swap_bits}toh")
  number = each(1, 0x0800, (1 << wire_bits) - 1)
  template = "routine f(wire: {endian}{wire_bits}) \{\nUSE }"

  use = each("wire = SWAP", "if wire == SWAP \{}", "if SWAP != wire \{}")
  text = template.replace("USE", use.replace("SWAP", "{each(from_host, to_host)}({number})"))
  kept = template.replace("USE", "x = {from_host}({number}); {use.replace("SWAP", "x")}")
  for program in [text, kept] { expect mistakes_in(program) == ["wrongly sized swap"] }

  [suggestion] = edits_in(text) else panic("expected one edit")
  expect suggestion.new_code == "hto{endian}{wire_bits}({number})" and not suggestion.is_warned
  expect report_of(try edited(text, suggestion)) == ""
}

// An operand of a mask, all of them right.
const mask_operands: List<Text> = ["h.wire", "SWAP(2)", "~SWAP(2)", "SWAP(h.n)", "~SWAP(h.n)"]

test "one wrongly sized swap among a mask's operands is one finding, whose edit mends it" (
  seed: u64,
) {
  var rng = random.new(seed)
  for _ in 0..20 {
    var slip = draw(edit rng)
    slip.operand_bits = min(slip.wire_bits, slip.swap_bits)
    right = "hto{slip.endian}{slip.wire_bits}"
    var operands =
      List.filled_by(rng.below(4), _ => pick(edit rng, mask_operands).replace("SWAP", right))
    wrong = pick(
      edit rng,
      if operands.is_empty() { ["~SLIP(1)", "~SLIP(h.n)"] } else { ["SLIP(1)", "~SLIP(h.n)"] },
    )
    operands.insert(rng.below(operands.size + 1), wrong)
    mask = operands[0] + operands[1..].map(it => " {pick(edit rng, ["&", "|", "^"])} {it}").join("")

    // With no mask between two swaps, it's the outer one that's edited.
    converted = "count = {slip.endian}{slip.wire_bits}toh(RESULT) + 1"
    use = if operands.size > 1 and rng.chance(0.2) { converted } else { slip.use.code }
    statements = if operands.size > 1 and rng.chance(0.3) {
      "x = {mask}; {use.replace("RESULT", "x")}"
    } else {
      use.replace("RESULT", mask)
    }

    template =
      Slip { ..slip, is_wire_marked: true }.around(statements, pick(edit rng, ["u", "host"]))
    text = template.replace("SLIP", "hto{slip.endian}{slip.swap_bits}")
    if mistakes_in(text) != ["wrongly sized swap"] {
      panic("{report_of(text)}\nisn't one wrongly sized swap in:\n{text}")
    }

    expect edited(text, edits_in(text)[0]) == template.replace("SLIP", right)
  }
}

test "a swap that leaves its variable too narrow for another value is one finding" {
  text = """
    record Ip \{ src: be32  dst: be32 }
    routine f(ip: Ip, fallback: host32, c: u8) \{
      addr = htons(fallback); if c \{ addr = ip.src }; ip.dst = addr
    }
    """
  expect advice_in(text)
    == ["wrongly sized swap: at in:3:10, replace `htons(fallback)` with `htobe32(fallback)`"]
}

// Ways to take a swap's result to `x`. In the last few, it shares a variable with OTHER.
const keepings: List<Text> = [
  "x = SWAP",
  "y = SWAP; x = y",
  "x = ~SWAP",
  "y = SWAP & ~0; x = ~y",
  "x = SWAP; if h.flag \{ x = 0 }",
  "x = SWAP; if h.flag \{ x = OTHER }",
  "x = SWAP; x = OTHER",
  "x = SWAP; while h.flag \{ y = x; y = OTHER; x = y }",
  "x = SWAP; if h.flag \{ x = x | OTHER }",
]

const other_values: List<Text> = ["h.wire", "RIGHT(h.n + 1)", "~RIGHT(1)", "h.wire & h.other"]

// Converting the variable where it meets a wider value would pass too, with half of that value
// lost.
test "if a swap's width cuts a variable's values short, the edit restores the program" (seed: u64) {
  var rng = random.new(seed)
  for _ in 0..20 {
    (swap_bits, wire_bits) = pick(edit rng, [(16, 32), (16, 64), (32, 64)])
    slip = Slip {
      ..draw(edit rng),
      operand_bits: wire_bits,
      swap_bits,
      wire_bits,
      is_wire_marked: true,
    }

    keeping = pick(edit rng, keepings)
    operands = [slip.operand.code, "h.flag << {swap_bits}", "0", "1", "h.flag"]
    operand = pick(edit rng, operands[..if keeping.contains("OTHER") { 5 } else { 2 }])
    uses = List.filled_by(1 + rng.below(2), _ => {
      if rng.chance(0.2) {
        pick(edit rng, ["h.n = {slip.endian}{wire_bits}toh(x)", "h.wire = h.other ^ x"])
      } else {
        "if h.flag \{ {pick(edit rng, Use.all).code.replace("RESULT", "x")} }"
      }
    })

    statements = "{keeping}; {uses.join("; ")}"
      .replace("SWAP", "SLIP({operand})")
      .replace("OTHER", pick(edit rng, other_values))
    template = slip.around(statements, pick(edit rng, ["u", "host"]))
    right = template.replace("SLIP", "hto{slip.endian}{wire_bits}")
    expect report_of(right) == ""

    text = template.replace("SLIP", "hto{slip.endian}{swap_bits}")
    if mistakes_in(text) != ["wrongly sized swap"] {
      panic("{report_of(text)}\nisn't one wrongly sized swap in:\n{text}")
    }

    expect edited(text, edits_in(text)[0]) == right
  }
}
