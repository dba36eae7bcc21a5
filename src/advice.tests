import ./findings
import ./helpers { Analysis, analyze, in_routine, report_of }
import ./helpers_reports { complaints, fixes_in }
import ./random_samples

fn first_advice(text: Str) -> Advice? {
  Analysis { source, graph, hints, inferred } = analyze(text)
  clashes = findings.find_clashes(graph, inferred)
  evidence = Evidence.of(graph, (try clashes.first()).chain(graph, inferred))
  Advisor(source, graph, hints, inferred).advise(evidence)
}

fn with_fix(text: Str, fix: Fix) -> Text {
  "{text[..fix.span.start]}{fix.replacement}{text[fix.span.end..]}"
}

const routines = """
  routine next(x: u16) -> u16 \{ return x + 1 }
  routine decode(x: u16) -> u16 \{ return ntohs(x) }
  routine equal(a: u16, b: u16) -> u8 \{ return a == b }
  """

// Applies the first suggestion, which has to leave nothing to report. Returns the mistake, and the
// statements as they are then.
fn mended(statements: Str) -> Text {
  text = in_routine(statements) + routines
  some(Advice { mistake, fix: some(fix), .. }) = first_advice(text) else return "no fix"
  fixed = with_fix(text, fix)
  if complaints(fixed) is [first, ..] { return "still wrong: {first}" }
  "{mistake.name}: {fixed.lines()[1]}"
}

test mended {
  "x = h.be + 1"                                  => "missing: x = be16toh(h.be) + 1"
  "x = h.le; y = x; z = y + x"                    => "missing: x = le16toh(h.le); y = x; z = y + x"
  "x = h.be; h.be2 = x; y = x + 1"                => "missing: x = h.be; h.be2 = x; y = be16toh(x) + 1"
  "x = h.n; h.wide = x"                           => "missing: x = h.n; h.wide = htobe32(x)"
  "x = ntohs(h.be); h.le = x"                     => "missing: x = ntohs(h.be); h.le = htole16(x)"
  "x = 6 == h.be"                                 => "missing: x = 6 == be16toh(h.be)"
  "h.wide = h.be"                                 => "missing: h.wide = htobe32(be16toh(h.be))"
  "x: u32 = h.be; y = x + 1"                      => "missing: x: u32 = be16toh(h.be); y = x + 1"
  "x = h.n; if x \{ x = h.be } y = x == h.n"      => "missing: x = h.n; if x \{ x = be16toh(h.be) } y = x == h.n"
  "x = h.be; if x \{ x = 1 } h.be2 = x"           => "missing: x = h.be; if x \{ x = htobe16(1) } h.be2 = x"
  "next(h.n); x = h.be; h.be2 = x; next(x)"       => "missing: next(h.n); x = h.be; h.be2 = x; next(be16toh(x))"
  "equal(h.be, h.be2); equal(h.be, 5)"            => "missing: equal(h.be, h.be2); equal(h.be, htobe16(5))"
  "x = ntohs(h.be); y = ntohs(x) + x"             => "doubled: x = ntohs(h.be); y = x + x"
  "h.be = htons(htons(h.n + 1))"                  => "doubled: h.be = htons(h.n + 1)"
  "h.n = decode(h.be); h.n = decode(ntohs(h.be))" => "doubled: h.n = decode(h.be); h.n = decode(h.be)"
  "x = h.n; while x < 9 \{ x = htons(x) }"        => "doubled: x = h.n; while x < 9 \{ x = x }"
  "x = ntohs(h.byte) + 1"                         => "needless: x: u16 = h.byte + 1"
  "x = ntohs(h.byte >> 4 | h.byte & 15); h.n = x" => "needless: x = (h.byte >> 4 | h.byte & 15); h.n = x"
  "x = htons(h.byte); h.n = x; x = ~0"            => "needless: x: u16 = h.byte; h.n = x; x = ~0"
  "x = htons(h.byte); y = ~x; h.n = y"            => "needless: x: u16 = h.byte; y = ~x; h.n = y"
  "x = htons(htons(0x300)); h.be = x"             => "doubled: x = htons(0x300); h.be = x"
  "x = ntohl(h.be) << 16"                         => "wrong_size: x: u32 = be16toh(h.be) << 16"
  "x = ntohl(h.be); h.n32 = x << 16"              => "wrong_size: x = be16toh(h.be); h.n32 = x << 16"
  "x = htons(80); y = x + 1"                      => "needless: x: u16 = 80; y = x + 1"
  "x = htonl(h.n * 1000); y = x > 100000"         => "needless: x: u32 = (h.n * 1000); y = x > 100000"
  "x = 2 * (htons(80) + 1)"                       => "needless: x: u16 = 2 * (80 + 1)"
  "x = htons(80) + h.n"                           => "needless: x = 80 + h.n"
  "x = htonl(h.n); if x \{ x = h.n32 } y = x + 1" => "needless: x: u32 = h.n; if x \{ x = h.n32 } y = x + 1"
  "x = ntohl(h.be); y = x; z = y == 0x12345"      => "wrong_size: x: u32 = be16toh(h.be); y = x; z = y == 0x12345"
  "x = ntohl(h.be) + h.n32 == 0x12345"            => "wrong_size: x = be16toh(h.be) + h.n32 == 0x12345"
  "x = ntohl(h.be); y = x * x == 100000"          => "wrong_size: x: u32 = be16toh(h.be); y = x * x == 100000"
  "x = 0x12345 == ntohl(h.be) + 1"                => "wrong_size: x = 0x12345 == be16toh(h.be) + 1"
  "x = (h.be | ntohs(h.be2) << 16) == 0x12345"    => "missing: x = (be16toh(h.be) | ntohs(h.be2) << 16) == 0x12345"
  "h.be = htonl(0xffff)"                          => "wrong_size: h.be = htobe16(0xffff)"
  "x = ntohs(h.n + 1) * 2"                        => "needless: x = (h.n + 1) * 2"
  "h.be2 = ntohs(h.be)"                           => "needless: h.be2 = h.be"
  "x = bswap16(h.be) + 1"                         => "wrong_kind: x = be16toh(h.be) + 1"
  "x = ntohs(h.le); y = x + 1"                    => "wrong_kind: x = le16toh(h.le); y = x + 1"
  "x = h.be == htole16(5)"                        => "wrong_kind: x = h.be == htobe16(5)"
  "x = ntohs(h.wide) + 1"                         => "wrong_size: x = be32toh(h.wide) + 1"
  "x = h.be; y = ntohl(x) + 1"                    => "wrong_size: x = h.be; y = be16toh(x) + 1"
  "x = ntohs(h.w) + 1"                            => "wrong_size: x = be32toh(h.w) + 1"
  "h.wide = htons(h.n)"                           => "wrong_size: h.wide = htobe32(h.n)"
  "h.be = htonl(5)"                               => "wrong_size: h.be = htobe16(5)"
  "x = htons(5); h.wide = x"                      => "wrong_size: x = htons(5); h.wide = htobe32(be16toh(x))"
  "x = h.be == htole32(5)"                        => "wrong_size: x = h.be == htobe16(5)"
  "x = h.le == bswap32(h.be)"                     => "wrong_size: x = h.le == bswap16(h.be)"
  "x = htons(h.n) == htonl(5)"                    => "wrong_size: x = htons(h.n) == htobe16(5)"
  "x = htons(h.n32) == htonl(5)"                  => "wrong_size: x = htobe32(h.n32) == htonl(5)"
  "x = h.be == ntohl(5)"                          => "wrong_size: x = h.be == htobe16(5)"
  "x = h.le == be64toh(5)"                        => "wrong_size: x = h.le == htole16(5)"
  "x = h.be == ntohl(0x12345)"                    => "missing: x = htobe32(be16toh(h.be)) == ntohl(0x12345)"
  "x = h.be == ntohl(h.n + 1)"                    => "missing: x = htobe32(be16toh(h.be)) == ntohl(h.n + 1)"
  "x = htonl(h.u); y = h.be == x"                 => "wrong_size: x = htonl(h.u); y = htobe32(be16toh(h.be)) == x"
  "x = htonl(h.n); y = h.be == x"                 => "wrong_size: x = htonl(h.n); y = htobe32(be16toh(h.be)) == x"
}

test "a swap that changes the width of both sides of an equality test is one finding" {
  statement = each("x = h.le == bswap32(h.be)", "x = bswap32(h.be) == h.le")
  expect complaints(in_routine(statement)).size == 1
}

test "narrowing a swap leaves the callers that were right as they are" {
  text = in_routine("is_ip(h.le); is_ip(h.be)") + "routine is_ip(t: u16) \{ x = t == htonl(8) }"
  expect report_of(text).contains("replace `htonl(8)` with `htobe16(8)`")
  expect not report_of(text).contains("htole")
}

test "a fix that other code would notice says so" {
  expect report_of(in_routine("x = h.be; h.be2 = x; if x \{ x = 1 } y = x + 1"))
    .contains("replace `h.be` with `be16toh(h.be)`, and check the variable's other uses\n")
}

test "an edit that widens a variable says so if it's later given a foreign value" {
  expect fixes_with("", "x = ntohs(h.wide); x = htons(x + 1); h.be = x") == [
    "at in:2:5, replace `ntohs(h.wide)` with `be32toh(h.wide)`, and check the variable's other uses",
  ]
  expect fixes_with("", "x = ntohs(h.wide); x = ntohs(h.be); h.n = x")
    == ["at in:2:5, replace `ntohs(h.wide)` with `be32toh(h.wide)`"]
}

test "a swap that cuts a value short is widened, with a warning if its width is relied on" {
  statements = each(
    "x = htons(h.n32); h.be = x; h.wide = x",
    "x = htons(h.n32); if x \{ x = h.be } h.wide = x",
    "x = htons(h.n32); y = x == 0xffff; h.wide = x",
  )

  expect fixes_with("", statements) == [
    "at in:2:5, replace `htons(h.n32)` with `htobe32(h.n32)`, and check the variable's other uses",
  ]
}

test "a swap isn't widened if its variable is only used at its present width" {
  expect fixes_with("", "x = htons(h.n); if x \{ x = h.wide } h.be = x")
    == ["at in:2:28, replace `h.wide` with `htobe16(be32toh(h.wide))`"]
}

test "of two swaps of different widths, the one that cuts its operand short is blamed" {
  expect mended("h.wide = htonl(1) | (htons(h.n32) & ~0)")
    == "wrong_size: h.wide = htonl(1) | (htobe32(h.n32) & ~0)"
  expect mended("x = htons(h.n32); y = x == htonl(5)")
    == "wrong_size: x = htobe32(h.n32); y = x == htonl(5)"

  // Here the store shows that it's meant to.
  expect mended("x = htons(h.n32); h.be = x | htonl(5)")
    == "wrong_size: x = htons(h.n32); h.be = x | htobe16(5)"
}

test "a parameter from outside is swapped before the branch" {
  text = in_routine("") + "routine g(h: H, x: u16) \{ h.be = x; if h.n \{ x = 1 } y = x + 1 }"
  fixed = with_fix(text, try (try first_advice(text)).fix)
  expect fixed.contains("h.be = x; x = be16toh(x); if h.n \{") and complaints(fixed) == []
}

test "it says so when no one swap will do" {
  expect report_of(in_routine("") + "routine g(h: H, x: u16) \{ h.be = x; g(h, 1); y = x + 1 }")
    .contains("fix: no one swap will do")
}

test "a swap that has to leave a loop isn't just dropped" {
  expect fixes_in(in_routine("x = h.be; while x \{ x = ntohs(x); h.n = x }"))
    == ["no one swap will do, so move `ntohs(x)` out of the loop"]
}

test "an edit isn't made in a routine that both sides of a test go through" {
  expect mended("x = decode(h.n) == le16toh(decode(h.n))")
    == "needless: x = decode(h.n) == decode(h.n)"
}

fn fixes_with(callees: Str, statements: Str) -> List<Text> {
  fixes_in(in_routine(statements) + callees)
}

test "a routine isn't edited for one caller if another needs its result as it is" {
  routine = "routine g(h: H, x: u16) -> u16 \{ if x \{ x = h.n } return x }"
  expect fixes_with(routine, "h.n = g(h, 1); h.be = g(h, h.be)")
    == ["no one swap will do, so give the value the same order on every path"]
}

const sometimes_swaps = "routine g(h: H, x: u16) -> u16 \{ if h.byte \{ x = ntohs(x) } return x }"

test "an edit to an argument says so if another path needs it as it is" {
  expect fixes_with(sometimes_swaps, "h.n = g(h, h.be)")
    == ["at in:2:12, replace `h.be` with `be16toh(h.be)`, and check the variable's other uses"]
}

test "an edit to an argument gives no warning for what other calls need" {
  routine = "routine g(a: u16, b: u16) -> u16 \{ if a \{ return a } return b }"
  expect fixes_with(routine, "h.be = g(h.be, h.be); h.n = g(h.n, h.le)")
    == ["at in:2:36, replace `h.le` with `le16toh(h.le)`"]
}

test "an edit doesn't pile a swap on a swap to move a finding to another path" {
  no_edit = "no one swap will do, so give the value the same order on every path"
  expect fixes_with(sometimes_swaps, "h.wide = g(h, be16toh(h.be))") == [no_edit, no_edit]
}

test "a routine isn't edited because a loop calls it" {
  expect fixes_with(routines, "h.n = decode(h.be); x = h.n; while x < 9 \{ x = decode(x) }")
    == ["no one swap will do, so move `decode(x)` out of the loop"]
}

test "two calls of a routine aren't taken for a loop" {
  routine = "routine g(x: u16, y: u16) -> u16 \{ if x \{ x = htons(y) } return x }"
  expect fixes_with(routine, "h.n = g(h.n, h.be); h.n = g(0, g(h.n, 0))")
    == ["at in:2:27, replace `g(0, g(h.n, 0))` with `be16toh(g(0, g(h.n, 0)))`"]
}

test "a test whose sides both have several orders is mended in the caller that's wrong" {
  routine = "routine g(a: u16, b: u16) \{ if b \{ a = 5 } if a == b \{} }"
  expect fixes_with(routine, "g(h.n, h.n); g(h.be, h.be)")
    == ["at in:2:22, replace `h.be` with `be16toh(h.be)`"]

  relay = "{routines} routine relay(a: u16, b: u16) \{ equal(a, b) }"
  expect fixes_with(relay, "equal(h.le, h.le); relay(h.n, h.n); relay(h.n, h.be)")
    == ["at in:2:43, replace `h.n` with `htobe16(h.n)`"]
}

test "if two sides go together, the edit is to the one that no right path shares" {
  test_code = each("x == y", "y == x", "equal(x, y)", "equal(y, x)")
  branches = "if h.n \{ x = h.le; y = h.le } else if h.be \{ y = h.n }"
  [fix] = fixes_with(routines, "x = h.be; y = h.be; {branches} z = {test_code}")
    else panic("expected one finding")
  expect fix.ends_with("replace `h.n` with `htobe16(h.n)`")
}

test "dropping a swap from a loop gives a warning if a right test relies on it" {
  program = "x = h.n; y = h.n; while h.n \{ x = bswap16(x); y = NEXT } z = x == y; USE"
  expect fixes_with("", program.replace("NEXT", "bswap16(y)").replace("USE", "h.n = x"))
    == ["at in:2:35, replace `bswap16(x)` with `x`, and check the variable's other uses"]
  expect fixes_with("", program.replace("NEXT", "y + 1").replace("USE", ""))
    == ["at in:2:35, replace `bswap16(x)` with `x`"]
}

test "it says so when a number wouldn't fit" {
  statement = each(
    "h.be = htonl(0x12345)",
    "h.n = htonl(0x12345)",
    "x = h.n == htonl(0x12345)",
    "x = htonl(h.n) == 0x12345",
    "x = (ntohl(h.be) & h.n) == 0x12345",
  )

  expect fixes_in(in_routine(statement))
    == ["no one swap will do, since `0x12345` doesn't fit in 16 bits"]
}

test "an edit doesn't run into the word next to it" {
  expect mended("h.be2 = ntohs(h.be)x = h.n") == "needless: h.be2 = h.be x = h.n"
  expect mended("} routine g(h: H) -> be16 \{ return(h.n + 1) * 2")
    == "missing: } routine g(h: H) -> be16 \{ return htobe16((h.n + 1) * 2)"
}

test "every suggestion is valid code" (seed: u64) {
  var text = random_samples.generate(seed).text()
  for _ in 0..20 {
    some(Advice { fix: some(fix), .. }) = first_advice(text) else break
    expect fix.replacement != text[fix.span.start..fix.span.end]
    text = with_fix(text, fix)
  }
}
