// Lines that swap an unmarked value from host order, and fail whatever order it has.
import random
import ./helpers { fully_edited, orders_in, report_of }

const record = "record H \{ be: be16, le: le16, n: host16, be32: be32, le32: le32, u: u16 }"

fn program(statements: Str) -> Text {
  "{record} routine f(h: H, p: u16, c: u8) \{\n{statements}\n}"
}

fn after_edits(statements: Str) -> Text? { (try fully_edited(program(statements))).lines()[1] }

test after_edits {
  "h.be = htons(p) | h.n" => "h.be = htons(p) | htobe16(h.n)"
  "h.le = htonl(p)"       => "h.le = htole16(p)"
}

test "a parameter is in host order if its swap fails either way" {
  statements = each("h.be = htons(p) | h.n", "h.le = htonl(p)")
  expect orders_in(program(statements)).contains(": p is in host order")
}

// How the unmarked value gets to the code, where it's VALUE.
const arrivals: List<(Text, Text)> = [
  ("CODE", "p"),
  ("CODE", "h.u"),
  ("q = p; if c \{ q = 0 } CODE", "q"),
  ("g(h, p, c) } routine g(h: H, q: u16, c: u8) \{ CODE", "q"),
]

// Each of these stores it in FIELD, through the swap SWAPPED.
const stores: List<Text> = [
  "FIELD = SWAPPED",
  "FIELD = ~SWAPPED",
  "FIELD = SWAPPED | h.n",
  "FIELD = h.n | SWAPPED",
  "FIELD = SWAPPED ^ h.n | h.n",
  "FIELD = SWAPPED | SWAPPED | h.n",
  "FIELD = SWAPPED | 0x4000",
  "FIELD = SWAPPED + 20",
  "x = SWAPPED; FIELD = x",
  "x = SWAPPED; FIELD = x | h.n",
  "x = SWAPPED; FIELD = x * 4",
  "x = SWAPPED | h.n; FIELD = x",
  "x = SWAPPED + 20; FIELD = x",
  "x: u16; if c \{ x = h.n } FIELD = x | SWAPPED",
]

fn with_marks(text: Str) -> Text {
  text.replace(" p: u16", " p: host16").replace(" u: u16", " u: host16")
}

test "following the edits gives a program that's right for a value in host order" (seed: u64) {
  var rng = random.new(seed)
  for _ in 0..20 {
    (arrival, value) = try rng.choice(arrivals)
    swap = try rng.choice(["htons", "htonl", "htole16", "htole32"])
    code = (try rng.choice(stores))
      .replace("FIELD", try rng.choice(["h.be", "h.le", "h.be32", "h.le32"]))
      .replace("SWAPPED", "{swap}({value})")
    text = program(arrival.replace("CODE", code))
    if report_of(text).is_empty() { continue }

    mended = try fully_edited(text)
    if report_of(with_marks(mended)) != "" { panic("{mended}\nis wrong, after editing:\n{text}") }
  }
}
