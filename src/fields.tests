// Which orders the fields that are converted in place have, and where those are wrong.
import ./helpers { orders_in, report_of, with_packets }
import ./helpers_reports { chain_of, complaints, findings_in }

const routines = """
  routine to_host(r: any Ip) -> u8 \{ r.len = ntohs(r.len); return 0 }
  routine to_wire(r: any Ip) \{ r.len = htons(r.len) }
  routine relay(r: any Ip) \{ to_host(r) }
  routine look(r: Ip, n: u8) -> u16 \{ return r.len }
  """

// The first line of each finding, without its position and its name.
fn wrong_in(statements: Str) -> Text {
  complaints(with_packets(statements) + routines).map(line => line.replace("`", "")).join("; ")
}

fn is_right(statements: Str) -> Bool { wrong_in(statements) == "" }

const in_arithmetic = "p.len is big-endian, but arithmetic needs it in host order"
const at_send = "p.len is in host order, but send needs it big-endian"

test "a field has the order of the last value stored in it, in its own record" {
  expect is_right("p.len = ntohs(p.len); x = p.len + 1; p.len = htons(x); p.be = p.len")
  expect wrong_in(each("q.len = ntohs(q.len)", "p.off = ntohs(p.off)") + "; x = p.len + 1")
    == in_arithmetic
  expect wrong_in(each("if", "while") + " c \{ p.len = 1 } x = p.len + 1") == in_arithmetic
  expect is_right("if c \{ p.len = 1 } else \{ p.len = ntohs(p.len) } x = p.len + 1")
  expect is_right("if c \{ p.len = ntohs(p.len); q.len = ntohs(q.len) } x = p.len == q.len")
}

test "it keeps its width" {
  expect wrong_in("p.len = p.wide")
    == "p.wide is big-endian, but changing its width to 16 bits needs it in host order"
}

test "zero suits every order, and a routine's own record starts with it" {
  expect is_right(
    each("r: Ip", "r: Ip; r.len = 1; r.len = 0") + "; x = r.len + 1; y = r.len < p.be; send(r)"
  )
  expect is_right("while c \{ r: Ip; send(r); r.len = 1 }")
}

test "a routine with no body needs the declared orders, unless it takes any" {
  expect wrong_in("p.len = 1; send(p)") == at_send
  expect wrong_in("while c \{ send(p); p.len = 1 }") == at_send
  expect wrong_in("p.off = 1; p.len = 1; send(p)") == "{at_send}; {at_send.replace("len", "off")}"
  expect is_right("p.len = 1; receive(p)")
}

test "a record comes back from one with its declared orders" {
  expect wrong_in(
    "p.len = 0; {each("send(p)", "receive(p)", "if c \{ receive(p) }")}; x = p.len + 1"
  ) == in_arithmetic
  expect is_right("ip.len = 1; receive(ip)")
}

test "an outside caller needs them at each return and at the closing brace" {
  findings = findings_in(with_packets("ip.len = 1; if c \{ return } if c \{ return }"))
  headline = "missing swap: `ip.len` is in host order, but the caller of `f` needs it big-endian"
  expect findings.map(it => it.headline())
    == ["2:20: {headline}", "2:36: {headline}", "3:1: {headline}"]
  expect is_right("return; ip.len = 1")
}

test "what goes to outside code gives an unmarked field its order" {
  expect orders_in(with_packets("ip . len = p.u")).contains("Ip.u is big-endian (inferred)")
  expect orders_in(with_packets("ip . len = p.u")).contains("in:2:1: ip . len is big-endian")
  expect report_of(with_packets("ip.len = p.u; x = p.u + 1"))
    .contains("# `ip.len` has to be big-endian")
}

test "a loop's condition runs before each lap, and on the way out" {
  expect is_right("ip.len = 1; while receive(ip) \{ p.be = ip.len; ip.len = 1 }")
  expect wrong_in("p.len = 1; while p.len < receive(p) \{}")
    == "p.len is big-endian, but comparing sizes needs it in host order"
}

test "a later condition doesn't run on the earlier paths" {
  expect is_right("ip.len = 1; if receive(ip) \{} else if c \{}")
  expect is_right(
    "p.len = 1; if c \{} else if receive(p) \{ return } else \{ return } x = p.len + 1"
  )
  expect is_right(
    "p.len = 1; q.len = 1; if c \{} else if receive(p) + receive(q) \{} x = p.len == q.len"
  )
  expect wrong_in("p.len = 1; if c \{} else if receive(p) \{} send(p)") == at_send
  expect wrong_in("p.len = 1; if c \{} else if receive(p) \{} x = p.len + 1") == in_arithmetic
}

test "the right side of && or || may or may not run" {
  operator = each("&&", "||")
  expect is_right("p.len = 1; x = receive(p) {operator} c; send(p)")
  expect wrong_in("p.len = 1; x = c {operator} receive(p); send(p)") == at_send
  expect wrong_in("p.len = 1; x = c {operator} receive(p); y = p.len + 1") == in_arithmetic
}

test "operands are evaluated from left to right" {
  expect is_right("p.len = 1; x = p.len + receive(p)")
  expect wrong_in("p.len = 1; x = receive(p) + p.len") == in_arithmetic
  expect is_right("p.len = receive(p); x = p.len + 1")
}

test "a routine sees its caller's orders, and the caller sees those that it leaves" {
  call = each("to_host", "relay")
  expect is_right("{call}(ip); x = ip.len + look(ip, 0); ip.be = ip.off; to_wire(ip)")
  expect wrong_in("{call}(p); send(p)") == at_send
}

test "that goes for one call and one record alone" {
  expect is_right("q.len = 1; to_host(p); to_host(q); x = p.len + 1; send(q)")
  expect wrong_in("to_host(q); x = p.len + 1") == in_arithmetic
}

test "a routine sees a record as it is after all the arguments" {
  expect is_right("x = look(p, to_host(p)) + 1")
}

test "only a field that a call stores to counts as coming back from it" {
  template = "if c \{ p.FIELD = 1; q.FIELD = 1 } to_host(p); to_host(q); x = p.FIELD == q.FIELD"
  expect is_right(template.replace("FIELD", "off"))
  expect not is_right(template.replace("FIELD", "len"))
}

test "two fields that go together can be tested in another routine" {
  template =
    "if c \{ p.len = 1; q.FIELD = 1 } same(p, q) } routine same(a: Ip, b: Ip) \{ x = a.len == b.len"
  expect is_right(template.replace("FIELD", "len"))
  expect not is_right(template.replace("FIELD", "off"))
}

test "a recursive routine only needs the declared orders when it returns to outside code" {
  template = "if c \{ ip.len = ntohs(ip.len); f(ip, p, q, c); BACK }"
  expect is_right(template.replace("BACK", "ip.len = htons(ip.len)"))
  expect wrong_in(template.replace("BACK", ""))
    == "ip.len is in host order, but the caller of f needs it big-endian"
}

test "a chain shows the return by which a field comes back" {
  text = with_packets("g(p, c); send(p)")
    + "routine g(r: Ip, c: u8) \{\nr.len = 1\nif c \{ return }\nto_wire(r) }"
  expect chain_of(text + routines) == [
    "in:1: len: inplace be16 # declared big-endian",
    "in:5: r.len = 1 # `r.len` is in host order",
    "in:6: return # `r.len` is in host order",
    "in:2: g(p, c) # `p.len` is in host order",
    "in:2: send(p) # wrong on little-endian machines",
  ]
}

test "a stored number whose bytes read the same both ways suits every order" {
  store = "p.len = {each("0xffff", "~0", "-1", "0x0101")}; {each("", "to_host(p);", "if c \{ p.len = 0 }")}"
  expect is_right(
    "{store} x = p.len + 1; p.be = p.len; p.n = look(p, 0); y = p.len == p.be; send(p)"
  )
  expect wrong_in("{store} x = p.len < p.be")
    == "p.be is big-endian, but comparing sizes needs it in host order"
  expect wrong_in("p.len = 0xff; send(p)") == at_send
}

test "such a number is in host order once it's widened" {
  store = "p.len = 0xffff; {each("", "to_host(p);", "if c \{ p.len = 0 }")}"
  expect is_right("{store} x: u32 = p.len; y = x + 1; p.wide = htonl(p.len); send(p)")
  expect wrong_in("{store} p.wide = p.len")
    == "p.len is in host order, but p.wide needs it big-endian"
  expect not is_right("{store} x = p.wide == look(p, 0)")
  expect is_right("{store} q.len = 0; x: u32 = look(p, 0); p.wide = look(q, 0)")
  expect report_of(with_packets("{store} p.wide = p.len") + routines)
    .contains("in:2: p.len = 0xffff")
}

test "--orders doesn't call such a number zero" {
  listed = orders_in(
    with_packets("")
      + "routine g(r: Ip, c: u8) -> u16 \{ r.len = ~0; if c \{ r.len = 0 } return r.len }"
  )
  expect listed.lines().filter_map(line => line.strip_prefix("in:4:")) == [
    "9: the result of g is a number that suits every order",
    "18: c is a single byte",
    "34: r.len is a number that suits every order",
    "53: r.len is zero, which suits every order",
  ]
}
