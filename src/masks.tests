// Masks and `~` on values in any order.
import ./helpers { in_routine, listed_orders, orders_in, report_of, with_packets }
import ./helpers_reports { advice_in, complaints, findings_in, fully_edited }

fn complaints_in(statements: Str) -> List<Text> { complaints(in_routine(statements)) }

fn order_of_r(statements: Str) -> Text { listed_orders("r", in_routine(statements)) }

test "operands of one order are accepted, and the result has it" {
  (field, swap, order) = each(
    ("h.be", "htons", "big-endian"),
    ("h.le", "htole16", "little-endian"),
    ("bswap16(h.n)", "bswap16", "byte-reversed"),
  )

  statements = "r = {field} {each("&", "|", "^")} {swap}(5) {each("", "| {field} & {swap}(h.n)")}"
  expect complaints_in(statements) == []
  expect order_of_r(statements) == order
  expect complaints_in("{statements}; y = r + 1")
    == ["`r` is {order}, but arithmetic needs it in host order"]
}

test "an unmarked field gets its order from the other operand, or from the result's use" {
  statements = each("x = h.u & h.be", "x = h.be ^ h.u", "h.be = h.u | h.v", "h.be = h.v | h.u")
  expect orders_in(in_routine(statements)).contains("H.u is big-endian (inferred)")
}

test "an operand that may be zero leaves the order to the other one" {
  start = each(
    "z: u16",
    "z: u16; if h.n \{ z = 0 }",
    "z = same(0)",
    "z = same(0) & same(0)",
    "z = forever()",
    "p.len = 0xffff; z = p.len",
  )

  mask = each("z | p.be", "p.be | z", "z ^ z ^ p.be", "either(z, p.be)", "either(p.be, z)")
  text = with_packets("{start.replace("h.", "p.")}; x = {mask}; y = x + 1") + """
    routine same(a: u16) -> u16 \{ return a }
    routine forever() -> u16 \{ return forever() }
    routine either(a: u16, b: u16) -> u16 \{ return a | b }
    routine g() \{ x = same(0) | either(0, forever()) }
    """
  expect complaints(text) == ["`x` is big-endian, but arithmetic needs it in host order"]
}

test "flags that are gathered from zero have the order of each" {
  gather = "m: u16; if h.n \{ m = m | htons(1) } while h.n \{ m = m | FLAG }"
  expect complaints_in("{gather.replace("FLAG", "h.be")} h.be2 = m") == []
  expect complaints_in("m: u16; while h.n \{ m = m | h.be } h.le = m").size == 1
  expect complaints_in(gather.replace("FLAG", "h.le"))
    == ["`m` is big-endian, but it's combined with `h.le`, which is little-endian"]
}

test "operands that disagree leave the left one's order, or both if that may be zero" {
  expect order_of_r("r = h.be & h.le") == "big-endian"
  expect order_of_r("r = h.n & h.le") == "in host order"
  expect order_of_r("x: u16; if h.n \{ x = h.be } r = x & h.le") == "big-endian or little-endian"
  expect order_of_r("x: u16; if h.n \{ x = h.be } r = (x | h.be) & h.le") == "big-endian"
}

test complaints_in {
  "x = h.be & h.n + 1"                 => ["`h.be` is big-endian, but it's combined with `h.n + 1`, which is in host order"]
  "x = h.be & h.byte"                  => ["`h.be` is big-endian, but it's combined with `h.byte`, which is in host order"]
  "x = (h.be) & (h.be2) | h.le"        => ["`(h.be) & (h.be2)` is big-endian, but it's combined with `h.le`, which is little-endian"]
  "x = h.be | h.be2 & 1 << 14"         => ["`h.be` is big-endian, but it's combined with `h.be2 & 1 << 14`, which is in host order", "`h.be2` is big-endian, but arithmetic needs it in host order"]
  "x = h.be & h.wide"                  => ["`h.be` is big-endian, but changing its width to 32 bits needs it in host order"]
  "z: u32; x = h.be | z"               => ["`h.be` is big-endian, but changing its width to 32 bits needs it in host order"]
  "h.wide = h.be & h.be2"              => ["`h.be & h.be2` is big-endian, but changing its width to 32 bits needs it in host order"]
  "x = h.n & 0x12345 | h.n32 ^ h.byte" => []
}

test "a wider zero widens a mask's other operand, but not an equality test's" {
  (left, right) = each(("h.be", "ZERO"), ("ZERO", "h.be"))
  statements =
    "z: u32; n: u16; x = {left} OP {right}".replace("ZERO", each("z", "htonl(0)", "ntohl(n)"))
  expect complaints_in(statements.replace("OP", "==")) == []
  expect complaints_in(statements.replace("OP", each("&", "|", "^")))
    == ["`h.be` is big-endian, but changing its width to 32 bits needs it in host order"]
}

test "a plain number, or what's worked out from some, makes a mask arithmetic" {
  number = each(
    "0x4000",
    "0x1ffff",
    "~1",
    "~0xffff",
    "~~0",
    "1 << 14",
    "(0 | 0)",
    "!0",
    "(1 < 2)",
    "(!0 | 1 == 1)",
  )
  code = each("x = h.be OP ({number})", "x = h.be; y = ({number}) OP x", "h.be = h.n OP ({number})")
  operator = each("&", "|", "^")
  report = report_of(in_routine(code.replace("OP", "*")))
  expect report != ""
  expect report_of(in_routine(code.replace("OP", operator))) == report.replace("*", operator)
}

test "operands may change order together, but not by separate branches" {
  use = each("r = x & y", "r = (x | y) == y", "r = has(x, y)")
  helper = "} routine has(a: u16, b: u16) -> u8 \{ return (a & b) == b"
  expect complaints_in("x = h.n; y = h.n; if h.n \{ x = h.be; y = h.be } {use} {helper}") == []
  apart = "x = h.n; y = h.n; if h.n \{ x = h.be } if h.n \{ y = h.be } {use} {helper}"
  expect complaints_in(apart).any(complaint => complaint.contains("combined with"))
}

test "`~`, and a mask with a number that suits every order, keep the order" {
  (field, order) = each(("h.be", "big-endian"), ("h.le", "little-endian"), ("h.n", "in host order"))
  code = each("~X", "~~X", "X | 0", "0 ^ X", "X & 0xffff", "0x0f0f & X", "X ^ ~0", "-1 & X & X")
  statements = "r = {code.replace("X", field)}"
  expect complaints_in(statements) == []
  expect order_of_r(statements) == order
}

test "a number only suits every order at its own width, and where it's written" {
  expect complaints_in("x = h.wide & 0xffffffff | h.wide & 0xff0000ff") == []
  expect complaints_in("x = h.wide & 0xffff")
    == ["`h.wide` is big-endian, but arithmetic needs it in host order"]
  expect complaints_in("m: u16 = 0xffff; x = h.be & m")
    == ["`h.be` is big-endian, but it's combined with `m`, which is in host order"]
}

test "a zero that's turned into ones suits every order, but isn't zero and can't be widened" {
  start = each("z: u16", "z: u16; if h.n \{ z = 0 }", "z = htons(0)")
  flip = "{start}; r = {each("~z", "z ^ 0xffff", "~0 | z", "z | ~z", "~z | z", "ntohs(~z)")}"
  expect order_of_r(flip) == "a number that suits every order"
  expect complaints_in("{flip}; h.be = r; h.le = r & h.le; h.n32 = r") == []
  expect complaints_in("{flip}; h.wide = r")
    == ["`r` is in host order, but `h.wide` needs it big-endian"]
  expect complaints_in("{flip}; x = r < h.be").size == 1
}

test "widening what always has an order is just one finding" {
  value = each("~h.be", "h.be ^ 0xffff", "~z & h.be", "h.be & ~z", "~(z | h.be)")
  expect complaints_in("z: u16; h.wide = {value}")
    == ["`{value}` is big-endian, but changing its width to 32 bits needs it in host order"]
}

const callees = """
  routine both(a: u16, b: u16) -> u16 \{ return a & b }
  routine next(a: u16, b: u16) \{ x = (a & b) + 1 }
  """

fn advice_for(statements: Str) -> List<Text> { advice_in(in_routine(statements) + callees) }

test advice_for {
  "x = (h.be & htons(3)) * 8"                           => ["missing swap: at in:2:6, replace `h.be & htons(3)` with `be16toh(h.be & htons(3))`"]
  "x = h.be; y = (x ^ x) * 8"                           => ["missing swap: at in:2:16, replace `x ^ x` with `be16toh(x ^ x)`"]
  "x = (htons(3) & h.be) * 8"                           => ["missing swap: at in:2:6, replace `htons(3) & h.be` with `be16toh(htons(3) & h.be)`"]
  "h.be = ntohs(h.be) | h.n"                            => ["missing swap: at in:2:8, replace `ntohs(h.be) | h.n` with `htobe16(ntohs(h.be) | h.n)`"]
  "h.be = ~ntohs(h.be2)"                                => ["needless swap: at in:2:9, replace `ntohs(h.be2)` with `h.be2`"]
  "x = h.be | h.be2 & h.le"                             => ["missing swap: at in:2:12, replace `h.be2` with `bswap16(h.be2)`"]
  "h.le = both(htole16(ntohs(both(h.be, h.be))), h.le)" => []
  "h.le = both(htons(ntohs(both(h.be, h.be))), h.be)"   => ["missing swap: at in:2:8, replace `both(htons(ntohs(both(h.be, h.be))), h.be)` with `bswap16(both(htons(ntohs(both(h.be, h.be))), h.be))`"]
}

test "each caller that gives a mask's result a wrong order gets a finding, and no edit" {
  expect advice_for("next(h.n, h.n); next(h.be, h.be2); next(h.be2, h.be)") == List.filled(
    2,
    "missing swap: no one swap will do, so give the value the same order on every path",
  )
}

test "operands that disagree get an equality test's finding and edit, wherever the result goes" {
  operands = ["h.be", "h.n", "htons(5)", "htole16(h.n)", "ntohs(h.le)", "loaded", "forked"]
  (left, right) = (each(operands), each(operands))
  use = each(
    "r = LEFT OP RIGHT; PLACE = r",
    "r = mix(LEFT, RIGHT); PLACE = r } routine mix(a: u16, b: u16) -> u16 \{ return a OP b",
    "put(h, LEFT, RIGHT) } routine put(h: H, a: u16, b: u16) \{ r = a OP b; PLACE = r",
  )

  text = in_routine("loaded = h.be; forked = htons(1); if h.n \{ forked = 1 } {use}")
    .replace("LEFT", left)
    .replace("RIGHT", right)
    .replace("PLACE", each("h.be", "h.n"))
  expect findings_with(text.replace("OP", "& "), "combined")
    == findings_with(text.replace("OP", "=="), "compared")
}

// The name, the position and the edit of each finding that has this word.
fn findings_with(text: Str, word: Str) -> List<Text> {
  findings_in(text)
    .filter(finding => finding.text.contains(word))
    .map(finding => { "{finding.headline().replace(word, "")} {finding.fix}" })
}

test "a mask gets no order from its own result" {
  text = in_routine("x = endless(h.be) + 1")
    + "routine endless(a: u16) -> u16 \{ return endless(a) & a }"
  expect complaints(text)
    == ["`endless(h.be)` is big-endian, but arithmetic needs it in host order"]
}

test "a swap that's narrowed inside a mask keeps the order of the other operand" {
  expect advice_for("x = h.le == (h.be & htonl(5))").filter(it => it.starts_with("wrongly sized"))
    == ["wrongly sized swap: at in:2:21, replace `htonl(5)` with `htobe16(5)`"]
}

test "a swap under `~` isn't narrowed if its number wouldn't fit" {
  expect advice_for("h.be = ~htonl(0x12345)")
    == ["wrongly sized swap: no one swap will do, since `0x12345` doesn't fit in 16 bits"]
}

test "a mask gets the same edits whether or not its operands have the same source" {
  (left, same, other) = each(
    ("a.be", "b.be", "b.b2"),
    ("a.be", "a.be", "a.b2"),
    ("a.ip", "a.ip", "b.ip"),
    ("m", "m", "k"),
    ("x", "x", "y"),
    ("a.u1", "b.u1", "b.u2"),
  )

  use = each(
    "r = (LEFT OP RIGHT) % 256",
    "r = LEFT OP RIGHT; a.le = ~r",
    "r = LEFT OP RIGHT; if c \{ r = 1 } a.n = r",
    "r = next(LEFT OP RIGHT)",
    "r = mix(LEFT, RIGHT) + mix(LEFT, RIGHT) } routine mix(v: u16, w: u16) -> u16 \{ return v OP w",
  )

  template = """
    record R \{ be: be16, b2: be16, le: le16, n: host16, ip: inplace be16, u1: u16, u2: u16 }
    routine next(v: u16) -> u16 \{ return v + 1 }
    routine f(a: R, b: R, m: be16, k: be16, c: u8) \{ x = a.be; y = a.be; a.u1 = m; a.u2 = m
    {use.replace("OP", each("&", "|", "^")).replace("LEFT", left)} }
    """
  mended = try fully_edited(template.replace("RIGHT", same))
  expect report_of(mended) == ""

  by_other = try fully_edited(template.replace("RIGHT", other))
  expect mended.lines()[..3] == by_other.lines()[..3]
  expect mended.lines()[3] == by_other.lines()[3].replace(" {other}", " {same}")
}
