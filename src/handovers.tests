// The names and the edits for fields that go to outside code in a wrong order.
import ./helpers { report_of, with_packets }
import ./helpers_reports { advice_in, edited, findings_in }

const routines = """
  routine to_host(r: any Ip) -> u8 \{ r.len = ntohs(r.len); return 0 }
  routine to_wire(r: any Ip) \{ r.len = htons(r.len) }
  routine emit(r: any Ip) \{ send(r) }
  routine send_part(r: Ip, size: host16)
  routine next(x: u16) -> u16 \{ return x + 1 }
  routine same(x: u16) -> u16 \{ return x }
  """

// Returns the findings' advice in short. An only edit that gives no warning has to mend everything.
fn advice_for(statements: Str) -> Text {
  text = with_packets(statements) + routines
  if findings_in(text) is [only]
      and only.suggestion() is some(suggestion)
      and not suggestion.is_warned {
    mended = edited(text, suggestion) else return "no such code"
    if report_of(mended) != "" { return "still wrong" }
  }

  advice_in(text)
    .join("; ")
    .replace(" swap:", ":")
    .replace(" at in:", " ")
    .replace(", insert `p.len = htobe16(p.len)`", " converts")
    .replace(", and check the variable's other uses", ", warning")
    .replace("no one swap will do, so ", "")
    .replace("give the value the same order on every path", "no edit")
}

test "the conversion goes before the statement or the brace" {
  expect advice_for("p.len = 1; x = 1 + send(p)") == "missing: 2:12 converts"
  expect advice_for("p.len = 1; if send(p) \{}") == "missing: 2:12 converts"
  expect advice_for("p.len = 1; x = c && send(p)") == "missing: 2:12 converts"
  expect advice_for("p.len = 1; while send(p) \{}") == "missing: 2:12 converts"
  expect advice_for("p.len = 1; if c \{ p.len = 2 } else \{ p.len = ~0 } send(p)")
    == "missing: 2:51 converts"
  expect advice_for("to_host(ip)") == "missing: 3:1, insert `ip.len = htobe16(ip.len)`"
  expect advice_for("} routine g(p: Ip, n: host16) \{ p.len = n} routine k() \{")
    == "missing: 2:42, insert ` p.len = htobe16(p.len)`"
}

test "it warns if the statement needs the old order" {
  use = each(
    "send_part(p, p.len)",
    "send_part(p, next(p.len))",
    "send_part(p, same(p.len))",
    "x = p.len + send(p)",
    "x = p.n == p.len && send(p)",
  )
  expect advice_for("p.len = 1; {use}") == "missing: 2:12 converts, warning"
  expect advice_for("p.len = 1; x = c && send(p); y = p.len + 1")
    .starts_with("missing: 2:12 converts, warning")
  expect advice_for("p.len = 1; x = p.len + 1; y = p.len != 0 && send(p)")
    == "missing: 2:27 converts"
}

test "so it does for a return" {
  template = "} routine g(p: Ip) -> u16 \{ p.len = 1; x = p.len + 1; return VALUE } routine k() \{"
  expect advice_for(template.replace("VALUE", each("p.len", "p.len - 1")))
    == "missing: 2:55 converts, warning"
  expect advice_for(template.replace("VALUE", each("x", "p.len > 0"))) == "missing: 2:55 converts"
}

test "there's no edit where an insertion wouldn't mend every path" {
  statements = each(
    "if c \{ p.len = 1 } send(p)",
    "p.len = 1; while c \{ send(p) }",
    "p.len = 1; while send(p) \{ p.len = 1 }",
    "p.len = 1; if c \{} else if send(p) \{}",
    "send_part(p, to_host(p))",
    "ip.len = 1; if c \{ f(ip, p, q, c) }",
  )
  expect advice_for(statements) == "missing: no edit"
}

test "a recursive routine gets one where it doesn't come back" {
  expect advice_for("if c \{ ip.len = 1; return } f(ip, p, q, c); receive(ip)")
    == "missing: 2:20, insert `ip.len = htobe16(ip.len)`"
}

test "each wrong caller of a routine that's also called rightly gets a finding" {
  expect advice_for("emit(ip); p.len = 1; emit(p)") == "missing: no edit"
  expect advice_for("emit(ip); p.len = 1; emit(p); q.len = 1; emit(q)")
    == "missing: no edit; missing: no edit"
}

test advice_for {
  "p.len = ntohs(p.len); send(p)"                            => "missing: 2:23 converts"
  "to_host(p); to_wire(p); to_host(p); send(p)"              => "missing: 2:37 converts"
  "p.len = ntohs(htons(ntohs(p.len))); send(p)"              => "missing: 2:37 converts"
  "p.len = htole16(p.n); send(p)"                            => "missing: 2:23, insert `p.len = bswap16(p.len)`"
  "p.len = htons(p.n); p.len = htons(p.len); send(p)"        => "doubled: 2:29, replace `htons(p.len)` with `p.len`"
  "p.len = 1; to_wire(p); to_wire(p); send(p)"               => "doubled: drop the second conversion, 2:24"
  "while c \{ to_host(p) } send(p)"                          => "doubled: move `to_host(p)` out of the loop"
  "while c \{ p.len = ntohs(p.len) } send(p)"                => "doubled: 2:19, replace `ntohs(p.len)` with `p.len`"
  "p.len = ntohl(p.len); x = p.len + 1; to_wire(p); send(p)" => "wrongly sized: 2:9, replace `ntohl(p.len)` with `be16toh(p.len)`"
  "to_host(p); p.len = htonl(p.len); send(p)"                => "wrongly sized: 2:21, replace `htonl(p.len)` with `htobe16(p.len)`"
}

test "a wrongly sized swap only names the finding if another swap in its place would mend it" {
  expect advice_for("p.len = ntohl(p.len); send(p)")
    .ends_with("`be16toh(p.len)`; missing: 2:23 converts")
  expect advice_for("p.len = htole32(p.n); send(p)")
    .ends_with("; wrongly sized: 2:9, replace `htole32(p.n)` with `htobe16(p.n)`")
}

const add_inplace = "1:55, replace `be16` with `inplace be16`"

test "a marked field that's given its own value through one swap is declared inplace" {
  expect advice_for(each("p.be = ntohs(p.be)", "p . be = (bswap16((p.be)))"))
    == "needless: {add_inplace}"
  expect advice_for("x = ntohs(p.be); p.be = x") == "missing: {add_inplace}"
}

test "no other store gets that edit" {
  statements = each(
    "p.be = ntohs(q.be)",
    "p.be = ntohs(p.len)",
    "p.be = ntohl(p.be)",
    "p.be = ntohs(p.be) + 1",
    "p.be = bswap16(ntohs(p.be))",
    "p.u = ntohs(p.u)",
    "x = p.be; if c \{ x = ntohs(x) } p.be = x",
    "x = p.be; y: be16 = x; y = ntohs(y)",
    "g(q, p.be) } routine g(p: Ip, x: u16) \{ p.be = ntohs(x)",
  )
  advice = advice_in(with_packets(statements) + routines)
  expect advice.size > 0 and advice.all(line => not line.contains("inplace"))
}

test "neither does a record that's passed twice, since the edit would be refused" {
  template = "record H \{ be: be16 } routine g(a: H, b: H) \{ a.be = ntohs(a.be) } routine f(h: H, k: H) \{ g(h, SECOND) }"
  expect report_of(template.replace("SECOND", "k")).contains("with `inplace be16`")
  expect report_of(template.replace("SECOND", "h")).contains("with `a.be`")
}
