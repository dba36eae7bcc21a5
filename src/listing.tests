import ./helpers { in_routine, listed_orders }

fn orders_of(name: Str, statements: Str) -> Text { listed_orders(name, in_routine(statements)) }

test "orders follow copies and swaps" {
  expect orders_of("x", "x = h.be; x = ntohs(x); x = htole16(x); x = ntohs(x)")
    == "big-endian; in host order; little-endian; byte-reversed"
  expect orders_of("x", "x = h.u + 1; x = 0") == "in host order; zero, which suits every order"
  expect orders_of("x", "x = h.byte") == "a single byte"
  expect orders_of("x", "x: le16 = 0") == "little-endian (declared)"
}

test "an unmarked field gets its order from how it's used" {
  expect orders_of("H.u", "x = h.u; y = ntohs(x) + 1") == "big-endian (inferred)"
  expect orders_of("H.u", "h.u = 7") == "in host order (inferred)"
  expect orders_of("H.u", "x = h.u == h.v; h.le = h.v") == "little-endian (inferred)"
  expect orders_of("x", "x = h.v; h.v = h.u; h.u = h.be") == "big-endian"
}

test "a field that nothing ties to a mark has an unknown order" {
  expect orders_of("H.u", "h.v = ntohs(h.u); x = h.u == 0") == "in an unknown order"
}

test "a swap counts for more than a use without one" {
  statements = each("x = h.u + 1; y = ntohs(h.u) + 1", "y = ntohs(h.u) + 1; x = h.u + 1")
  expect orders_of("H.u", statements) == "big-endian (inferred)"
}

test "a value can have a different order on each path" {
  expect orders_of("y", "x = h.be; if h.n \{ x = 1 } else if h.le \{ x = h.u } y = x")
    == "in host order or big-endian or in an unknown order"
}

test "a value that goes through a wrongly sized swap from host order is in host order" {
  statements = each(
    "h.be = htonl(h.u)",
    "h.v = htonl(h.u)",
    "x = h.v == htonl(h.u)",
    "x: u32 = htons(h.u); y = h.u + 1",
    "x: u16 = htonl(h.u); h.wide = x",
    "h.be = encode(h.u) } routine encode(n: u16) -> u32 \{ return htonl(n)",
    "put(h, htonl(h.u)) } routine put(h: H, n: u32) \{ h.be = n",
  )

  expect orders_of("H.u", statements) == "in host order (inferred)"
}

test "it's foreign if something else says so, or if that makes the program right" {
  statements = each(
    "h.u = h.be2; h.be = htonl(h.u)",
    "h.be = htonl(h.u); x = ntohs(h.u) + 1",
    "x = htonl(h.u) + 1",
    "h.v = htonl(h.u); x = h.v + 1",
    "x = h.v + 1; h.v = htonl(h.u)",
    "x = h.v + 1; y = h.v == htonl(h.u)",
    "h.be = htonl(h.n); x: u32 = ntohs(h.u); y = h.u + 1",
    "x: u32 = htons(h.u)",
  )

  expect orders_of("H.u", statements) == "big-endian (inferred)"
}
