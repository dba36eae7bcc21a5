import random
import ./helpers { in_routine, pick, report_of }
import ./helpers_reports { complaints, findings_in }
import ./lockstep
import ./random_scribbles { scribble }

fn complaints_in(statements: Str) -> List<Text> { complaints(in_routine(statements)) }

test "every operator is flagged on every foreign order, on either side" {
  operator = each("+", "-", "*", "/", "%", "&", "|", "^", "<<", ">>", "<", "<=", ">", ">=")
  foreign = each("h.be", "h.le", "bswap16(h.n)")
  expression = each("{foreign} {operator} h.n", "1 {operator} {foreign}")
  [complaint] = complaints_in("x = {expression}") else panic("expected one finding")
  is_mask = operator is "&" | "|" | "^" and expression.ends_with(" h.n")
  ending = if is_mask {
    "combined with `h.n`, which is in host order"
  } else {
    "needs it in host order"
  }

  expect complaint.starts_with("`{foreign}` is") and complaint.ends_with(ending)
}

test "each use of a foreign value is flagged" {
  expect complaints_in("x = h.be; a = x + 0; b = -x; c = ~x + 1; d = x * x").size == 5
}

test "copies, comparisons with zero and equality in the same order are accepted" {
  statements = each(
    "x = h.be; y = x; h.be2 = y",
    "x = h.be == 0 || 0 != h.le || h.wide > 0 || 0 >= h.be || !h.be && h.le",
    "zero: u32 = 0; x = h.be > zero; h.le = zero; h.be = zero; y = zero + 1",
    "x = h.be == h.be2; y = h.be != htons(80); z = h.n == h.n32",
    "h.be = 0xffff; x = h.wide == 0x12343412",
    "x = h.be; x = ntohs(x); x = x + 1; x = htons(x); h.be = x",
    "h.le = bswap16(h.be); h.wide = htonl(h.n); h.n32 = ntohs(h.be)",
    "h.u = h.be; h.v = h.u; x = ntohs(h.v) + 1",
  )

  expect complaints_in(statements) == []
}

test complaints_in {
  "h.be = h.le"             => ["`h.le` is little-endian, but `h.be` needs it big-endian"]
  "h.be = 0x0800"           => ["`0x0800` is in host order, but `h.be` needs it big-endian"]
  "h.wide = 0xffff"         => ["`0xffff` is in host order, but `h.wide` needs it big-endian"]
  "x: host16 = h.be"        => ["`h.be` is big-endian, but `x` needs it in host order"]
  "x = h.be == 6"           => ["`h.be` is big-endian, but it's compared with `6`, which is in host order"]
  "x = ntohs(h.wide) + 1"   => ["`h.wide` is big-endian, but changing its width to 16 bits needs it in host order"]
  "x = ntohs(h.w) + 1"      => ["`h.w` is big-endian, but changing its width to 16 bits needs it in host order"]
  "h.u = h.be; x = h.u + 1" => ["`h.u` is big-endian, but arithmetic needs it in host order"]
  "h.u = ntohs(h.u)"        => ["`ntohs(h.u)` is big-endian, but `h.u` needs it in host order"]
}

test "all ones is checked alike however it's spelled, and other arithmetic is like any number" {
  (bits, ones) = each((16, "0xffff"), (32, "0xffffffff"), (64, "0xffffffffffffffff"))
  type_name = "{each("be", "le", "host", "u")}{bits}"
  use = each(
    "r.x = NUMBER",
    "y: TYPE = NUMBER; r.x = y",
    "y = r.x == NUMBER || NUMBER != r.x",
    "y = r.x < NUMBER || r.x & NUMBER",
    "r.x = bswap{bits}(NUMBER)",
    "send(NUMBER); send(r.x)",
    "equal(r.x, NUMBER)",
    "return NUMBER",
  )

  template = """
    record R \{ x: TYPE }
    routine send(a: TYPE)
    routine equal(a: u{bits}, b: u{bits}) \{ if a == b \{} }
    routine f(r: R) -> TYPE \{ {use}; return r.x }
    """.replace("TYPE", type_name)

  for (plain, spellings) in [(ones, ["~0", "-1", "~(0x0)"]), ("5", ["-2", "~1", "-1 + 0"])] {
    count = complaints(template.replace("NUMBER", plain)).size
    for spelling in spellings {
      expect complaints(template.replace("NUMBER", "({spelling})")).size == count
    }
  }
}

test "a foreign value is followed along every path" {
  statements = each(
    "x = h.be; if h.n \{ x = ntohs(x) } y = x + 1",
    "x = h.n; if h.n \{} else if h.le \{ if h.u \{ x = h.be } } else \{ x = 1 } y = x + 1",
    "x = h.be; if h.n \{ x = 1 } else \{ y = x + 1 }",
    "x = h.be; while h.n \{ x = 1 } y = x + 1",
    "x = h.n; a = h.n; while h.n \{ y = x + 1; x = a; a = h.be }",
    "x = h.n; while x + 1 \{ while h.n \{ x = h.be } }",
    "x: u16; while h.n \{ if h.n \{ y = x + 1 } else \{ x = h.be } }",
  )

  expect complaints_in(statements) == ["`x` is big-endian, but arithmetic needs it in host order"]
}

test "an order that can't reach a use isn't held against it" {
  statements = each(
    "x = h.be; if h.n \{ x = 1 } else \{ x = ntohs(x) } y = x + 1",
    "x = h.n; if h.n \{ x = h.be; return } y = x + 1",
    "x = h.n; if h.n \{ x = h.be; if x \{ return } else \{ return } } y = x + 1",
    "x = h.n; while h.n \{ y = x + 1; x = h.be; return }",
    "x: u16; if h.n \{ x = h.be } h.be2 = x",
    "x = h.n; if h.n \{ x = h.be } if x == 0 \{ y = x }",
    "x = h.be; while x \{ x = htons(ntohs(x) - 1) } h.be = x",
    "if h.n \{ x = h.be } x = h.n32; y = x + 1",
  )

  expect complaints_in(statements) == []
}

test "sides that have the same order on every path are accepted" {
  statements = each(
    "x = h.n; if h.n \{ x = h.be } y = x; z = x == y",
    "x = h.n; y = x; if h.n \{ x = h.be; y = x } else if h.le \{ y = h.le; x = y } z = x == y",
    "x = h.n; y = h.be; while h.n \{ z = x; x = y; y = z } w = x == ntohs(y)",
    "x: u16; y = h.n; if h.n \{ x = h.be; y = 0 } z = x == y",
    "x = h.n; y = h.u; if h.n \{ x = h.be; y = h.v } z = x == y; z = h.u < ntohs(h.v)",
  )

  expect complaints_in(statements) == []
}

test "two branches count as independent, even if their conditions are the same" {
  expect complaints_in(
    "x = h.n; y = h.n; if h.n \{ x = h.be } if h.n \{ y = h.be } z = x == y"
  ).size == 2
}

test "two sides that each have one order get one finding, however many paths they take" {
  expect complaints_in("x = h.be; y = h.n; if h.n \{ x = h.be2; y = 5 } z = x == y").size == 1
}

// Puts these routines after a routine with the statements.
fn complaints_with(routines: Str, statements: Str) -> List<Text> {
  complaints(in_routine(statements) + routines)
}

test "orders go into calls and come out of them" {
  big_x: List<Text> = ["`x` is big-endian, but arithmetic needs it in host order"]
  expect complaints_with("routine g(x: u16) \{ y = x + 1 }", "g(h.be)") == big_x
  expect complaints_with("routine g(x: u16) \{ y = x + 1 }", "g(ntohs(h.be)); g(0)") == []
  expect complaints_with("routine g(h: H) -> u16 \{ return h.be }", "x = g(h); y = x + 1") == big_x
  expect complaints_with("routine g(x: u16) \{ y = ntohs(x) + 1 }", "x = h.u; g(x); y = x + 1")
    == big_x
}

test "marks on parameters and results bind both sides" {
  expect complaints_with("routine g(port: be16)", "g(80); g(htons(80))")
    == ["`80` is in host order, but `port` needs it big-endian"]
  expect complaints_with("routine g(n: u16) -> le16 \{ return n + 1 }", "h.le = g(1)")
    == ["`n + 1` is in host order, but `g` needs it little-endian"]
}

test "a routine with no body takes one order" {
  expect complaints_with("routine g(x: u16)", "g(h.be); g(h.n)")
    == ["`h.n` is in host order, but `x` needs it big-endian"]
}

test "a routine that nothing calls has to make sense for some order" {
  routines = each(
    "routine g(h: H, x: u16) \{ h.be = x; y = x + 1 }",
    "routine g(h: H, x: u16) \{ h.be = x; k(h, x) } routine k(h: H, x: u16) \{ g(h, 0); y = x + 1 }",
  )

  expect complaints_with(routines, "")
    == ["`x` is big-endian, but arithmetic needs it in host order"]
}

test "a helper isn't called from outside because it comes before its recursive caller" {
  clear = "routine clear(h: H, x: u16) \{ h.be = x; h.n = x }"
  walk = "routine walk(h: H) \{ clear(h, 0); if h.n \{ walk(h) } }"
  expect complaints_with(each(clear + walk, walk + clear), "") == []
}

test "a mistake in routines that only call each other is found whichever comes first" {
  ping = "routine ping(h: H, x: u16) \{ h.be = x; y = x + 1; pong(h) }"
  pong = "routine pong(h: H) \{ ping(h, 0) }"
  expect complaints_with(each(ping + pong, pong + ping), "")
    == ["`x` is big-endian, but arithmetic needs it in host order"]
}

type Routine = u8 where it < 4

fn leads_to(calls: [(Routine, Routine)], from: Int, to: Int) -> Bool {
  var reached = Set.of([from])
  for _ in calls {
    for (caller, callee) in calls {
      if reached.has(caller) { reached.add(callee) }
    }
  }

  reached.has(to)
}

// Each routine is only right for a zero, which is all that the others pass it.
test "a routine is called from outside if it leads back to all its callers" (
  calls: List<(Routine, Routine)>,
) {
  routines = [0, 1, 2, 3]
  lines = routines.map(routine => {
    made = calls.filter(call => call.0 == routine).map(call => "r{call.1}(h, 0)")
    "routine r{routine}(h: H, x{routine}: u16) \{ {made.join("; ")} h.be = x{routine}; h.n = x{routine} }"
  })

  from_outside = routines.filter(routine => {
    routines.all(other => not leads_to(calls, other, routine) or leads_to(calls, routine, other))
  })

  expect complaints_with(lines.join("\n"), "")
    == from_outside.map(routine => "`x{routine}` is big-endian, but `h.n` needs it in host order")
}

test "a zero that's passed to a routine is just another argument" {
  expect complaints_with("routine g(a: u16, b: u32) -> u8 \{ return a == b }", "g(h.le, 0)")
    == ["`a` is little-endian, but changing its width to 32 bits needs it in host order"]
}

test "each wrong operand of arithmetic or a store is reported, and nothing that's right is" (
  seed: u64,
) {
  var rng = random.new(seed)
  for _ in 0..20 {
    text = scribble(edit rng)
    reported = findings_in(text).map(it => it.position.offset_in(text))
    wrong = lockstep.uses_across_edit(text, text).filter(use => not use.was_right)
    expect wrong.all(use => not use.is_strict or reported.has(use.at))
    expect reported.all(at => wrong.any(use => use.at == at))
  }
}

test "a zero that has passed a call or a branch makes no comparison with zero" {
  routine = "routine above(a: u16, b: u16) -> u8 \{ return a > b }"
  statements = each("above(h.be, 0)", "z: u16; if h.n \{ z = 0 } y = h.be > z")
  expect complaints_with(routine, statements).size == 1
}

test "code after a return counts as able to run" {
  expect complaints_with("routine g(h: H) -> u16 \{ return 1; return h.be }", "h.n = g(h)")
    == ["`g(h)` is big-endian, but `h.n` needs it in host order"]
}

test "a comment ends at a carriage return" {
  expect complaints_in("# a note\rx = h.be + 1")
    == ["`h.be` is big-endian, but arithmetic needs it in host order"]
}

test "comments and the kind of line break make no difference to a report" (seed: u64) {
  var rng = random.new(seed), annotated = ""
  text = scribble(edit rng)
  for line in text.lines() {
    comment = pick(edit rng, ["", " # x = y", "// }"])
    annotated.add("{line}{comment}{pick(edit rng, ["\n", "\r\n", "\r"])}")
  }

  expect report_of(annotated) == report_of(text)
}
