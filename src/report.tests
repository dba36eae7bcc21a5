import ./helpers { in_routine }
import ./helpers_reports { chain_of, fixes_in }

test "a chain leaves out the statements that don't matter" {
  expect chain_of(in_routine("a = h.be\nb = a\nc = ntohs(a)\nh.be2 = b\nd = a + c")) == [
    "in:1: be: be16 # declared big-endian",
    "in:2: a = h.be # `a` is big-endian",
    "in:6: d = a + c # wrong on little-endian machines",
  ]
}

test "a chain shows how an unmarked field got its order" {
  expect chain_of(in_routine("a = h.u\nb = le16toh(a)\nc = b * 2\nh.u = h.be")) == [
    "in:1: be: be16 # declared big-endian",
    "in:5: h.u = h.be # `h.u` has to be big-endian",
    "in:2: a = h.u # `a` is big-endian",
    "in:3: b = le16toh(a) # `b` is byte-reversed",
    "in:4: c = b * 2 # wrong on every machine",
  ]

  expect chain_of(in_routine("a = h.u\nb = le16toh(a)\nc = b * 2\nh.u = c")) == [
    "in:4: c = b * 2 # `b` has to be in host order",
    "in:3: b = le16toh(a) # `a` has to be little-endian",
    "in:2: a = h.u # `h.u` has to be little-endian",
    "in:4: c = b * 2 # `c` is in host order",
    "in:5: h.u = c # wrong on big-endian machines",
  ]
}

test "a chain with no mark in it says what it supposes" {
  expect chain_of(in_routine("a = h.u\nh.v = a\nb = bswap16(a)\nc = b == h.v")) == [
    "in:1: u: u16 # suppose that it's in host order; any other order fails too",
    "in:2: a = h.u # `a` is in host order",
    "in:4: b = bswap16(a) # `b` is byte-reversed",
    "in:5: c = b == h.v # `h.v` has to be byte-reversed",
    "in:3: h.v = a # wrong on every machine",
  ]
}

test "a field gets its order from what it's tested against on the same path" {
  expect chain_of(
    in_routine("x = h.be\ny = h.u\nif x \{\nx = h.be2\ny = h.v\n}\nz = x == y\nw = h.v + 1")
  )
    == [
      "in:1: be2: be16 # declared big-endian",
      "in:5: x = h.be2 # `x` is big-endian",
      "in:8: z = x == y # `y` has to be big-endian",
      "in:6: y = h.v # `h.v` has to be big-endian",
      "in:9: w = h.v + 1 # wrong on little-endian machines",
    ]
}

test "a chain can go around a loop" {
  expect chain_of(in_routine("x = h.n\nwhile x < 9 \{\nx = htons(x)\n}")) == [
    "in:1: n: host16 # declared in host order",
    "in:2: x = h.n # `x` is in host order",
    "in:4: x = htons(x) # `x` is big-endian",
    "in:3: while x < 9 # wrong on little-endian machines",
  ]
}

test "a chain shows the statements inside a call" {
  expect chain_of(
    in_routine("a = g(h.n)\nb = a + 1") + "routine g(x: u16) -> u16 \{\ny = htons(x)\nreturn y }"
  )
    == [
      "in:1: n: host16 # declared in host order",
      "in:2: a = g(h.n) # `x` is in host order",
      "in:6: y = htons(x) # `y` is big-endian",
      "in:7: return y # the result is big-endian",
      "in:2: a = g(h.n) # `a` is big-endian",
      "in:3: b = a + 1 # wrong on little-endian machines",
    ]
}

fn fixes_for(statements: Str) -> List<Text> {
  fixes_in(in_routine(statements) + "routine next(x: u16) -> u16 \{ return x + 1 }")
}

test "each caller or branch that brings a wrong order is reported" {
  expect fixes_for("next(h.be)\nnext(h.n)\nnext(h.be2)\nnext(h.le)").sorted() == [
    "at in:2:6, replace `h.be` with `be16toh(h.be)`",
    "at in:4:6, replace `h.be2` with `be16toh(h.be2)`",
    "at in:5:6, replace `h.le` with `le16toh(h.le)`",
  ]

  expect fixes_for("x = h.n\nif x \{ x = h.be }\nif x \{ x = h.be2 }\ny = h.n == x").sorted() == [
    "at in:3:12, replace `h.be` with `be16toh(h.be)`",
    "at in:4:12, replace `h.be2` with `be16toh(h.be2)`",
  ]
}
