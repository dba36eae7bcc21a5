// Values that two calls to one routine each swap.
import ./helpers { in_routine, with_packets }
import ./helpers_reports { advice_in }

const routines = """
  routine decode(x: u16) -> u16 \{ return ntohs(x) }
  routine either(x: u16, y: u16) -> u16 \{ if x \{ return ntohs(x) } return ntohs(y) }
  routine encode(x: u16) -> u16 \{ return htons(x) }
  """

const packet_routines = """
  routine to_host(r: any Ip) \{ r.len = ntohs(r.len) }
  routine to_wire(r: any Ip) \{ r.len = htons(r.len) }
  routine relay(r: any Ip) \{ to_host(r) }
  routine peek(r: any Ip) \{ r.len = ntohs(r.len); r.len = htons(r.len) }
  routine check(r: any Ip) \{ r.len = ntohs(r.len); x = r.len < 20 }
  """

const doubled = "doubled swap: no one swap will do, so drop the second conversion, at in:"

fn for_variables(statements: Str) -> Text {
  advice_in(in_routine(statements) + routines).join("; ").replace(doubled, "second at ")
}

test for_variables {
  "x = decode(h.be); y = decode(x); z = y + 1" => "second at 2:23"
  "h.n = decode(decode(h.be))"                 => "second at 2:7"
  "x: u32 = decode(decode(h.be))"              => "second at 2:10"
  "x = decode(h.be); h.be = htons(decode(x))"  => "second at 2:32"
  "x = ntohs(h.be2) == decode(decode(h.be))"   => "second at 2:21"
  "x = either(h.be, 0); h.n = either(0, x)"    => "second at 2:28"
  "x = decode(h.be); y = encode(x) + 1"        => "doubled swap: at in:6:40, replace `htons(x)` with `x`"
  "h.be = htonl(decode(decode(h.n)))"          => "wrongly sized swap: at in:2:8, replace `htonl(decode(decode(h.n)))` with `htobe16(decode(decode(h.n)))`"
}

fn for_fields(statements: Str) -> Text {
  advice_in(with_packets(statements) + packet_routines).join("; ").replace(doubled, "second at ")
}

test for_fields {
  "relay(p); relay(p); x = p.len + 1"              => "second at 2:11"
  "relay(p); to_host(p); x = p.len + 1"            => "second at 2:11"
  "to_host(p); relay(p); x = p.len + 1"            => "second at 6:28"
  "to_host(p); peek(p); to_host(p); x = p.len + 1" => "second at 2:22"
  "check(p); check(p)"                             => "second at 2:11"
  "check(p); check(p); check(q); check(q)"         => "second at 2:31; second at 2:11"
  "to_host(p); x = p.len + 1; f(ip, p, q, c)"      => "second at 2:1"
  "while c \{ to_host(p); x = p.len + 1 }"         => "doubled swap: no one swap will do, so move `to_host(p)` out of the loop"
}

test "a conversion back comes between two calls" {
  expect not for_fields("to_host(p); to_wire(p); to_host(p); p.be = p.len").contains("second")
}
