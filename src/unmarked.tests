// Lines that swap an unmarked value from host order, and fail whatever order it has.
import random
import ./helpers { orders_in, pick, report_of }
import ./helpers_reports { fully_edited }

const record = "record H \{ be: be16, le: le16, n: host16, be32: be32, le32: le32, u: u16 }"

fn program(statements: Str) -> Text {
  "{record} routine f(h: H, p: u16, c: u8) \{\n{statements}\n}"
}

fn after_edits(statements: Str) -> Text? { (try fully_edited(program(statements))).lines()[1] }

test after_edits {
  "h.be = htons(p) | h.n"              => "h.be = htobe16(p | h.n)"
  "h.be = h.n | htons(p)"              => "h.be = htobe16(h.n | p)"
  "h.be = htons(p) + 20"               => "h.be = htobe16(p + 20)"
  "h.le32 = ~htons(p + 1) & h.n"       => "h.le32 = htole32(~(p + 1) & h.n)"
  "h.be = (h.n * 8) ^ htons(p) | h.be" => "h.be = htobe16((h.n * 8) ^ p | be16toh(h.be))"
  "h.be = (htons(p)) | (h.n) | h.be"   => "h.be = htobe16((p) | (h.n)) | h.be"
  "h.n = htons(p) | h.be"              => "h.n = be16toh(htons(p) | h.be)"
  "x = htons(p); h.be = x | h.n"       => "x = htons(p); h.be = x | htobe16(h.n)"
  "h.le32 = htons(p)"                  => "h.le32 = htole32(p)"
  "h.le = htonl(p)"                    => "h.le = htole16(p)"
}

test "a parameter is in host order if its swap fails either way" {
  statements = each("h.be = htons(p) | h.n", "h.le = htonl(p)")
  expect orders_in(program(statements)).contains(": p is in host order")
}

// How the unmarked value gets to the code, where it's VALUE.
const arrivals: List<(Text, Text)> = [
  ("CODE", "p"),
  ("CODE", "h.u"),
  ("q = p; if c \{ q = 0 } CODE", "q"),
  ("g(h, p, c) } routine g(h: H, q: u16, c: u8) \{ CODE", "q"),
]

// Each of these stores it in FIELD, through the swap SWAPPED.
const stores: List<Text> = [
  "FIELD = SWAPPED",
  "FIELD = ~SWAPPED",
  "FIELD = SWAPPED | h.n",
  "FIELD = h.n | SWAPPED",
  "FIELD = SWAPPED ^ h.n | h.n",
  "FIELD = SWAPPED | SWAPPED | h.n",
  "FIELD = SWAPPED | 0x4000",
  "FIELD = SWAPPED + 20",
  "x = SWAPPED; FIELD = x",
  "x = SWAPPED; FIELD = x | h.n",
  "x = SWAPPED; FIELD = x * 4",
  "x = SWAPPED | h.n; FIELD = x",
  "x = SWAPPED + 20; FIELD = x",
  "x: u16; if c \{ x = h.n } FIELD = x | SWAPPED",
]

fn with_marks(text: Str) -> Text {
  text.replace(" p: u16", " p: host16").replace(" u: u16", " u: host16")
}

test "following the edits gives a program that's right for a value in host order" (seed: u64) {
  var rng = random.new(seed)
  for _ in 0..20 {
    (arrival, value) = pick(edit rng, arrivals)
    swap = pick(edit rng, ["htons", "htonl", "htole16", "htole32"])
    code = pick(edit rng, stores)
      .replace("FIELD", pick(edit rng, ["h.be", "h.le", "h.be32", "h.le32"]))
      .replace("SWAPPED", "{swap}({value})")
    text = program(arrival.replace("CODE", code))
    if report_of(text).is_empty() { continue }

    mended = try fully_edited(text)
    if report_of(with_marks(mended)) != "" { panic("{mended}\nis wrong, after editing:\n{text}") }
  }
}

test "it stays foreign if it's used as foreign elsewhere, or if its swap leads to no finding" {
  statements = each(
    "h.be = p; h.be = htons(p) | h.n",
    "x = ntohs(p); h.be = htons(p) | h.n",
    "x = htons(p) + 1; y = p + 1",
    "x = htons(p) + h.be",
  )

  expect orders_in(program(statements)).contains(": p is big-endian")
}

test "a mask's other operand isn't changed to suit such a swap if another caller is right" {
  text = program("h.be = g(h, htons(p)); h.n = g(h, h.n)")
    + "routine g(h: H, a: u16) -> u16 \{ return a & h.n }"
  expect not report_of(text).contains("replace `h.n`")
}
