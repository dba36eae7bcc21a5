import ./helpers { in_routine, report_of }
import ./helpers_reports { complaints, findings_in }

const routines = """
  routine same(x: u16) -> u16 \{ y = x; return y }
  routine flip(x: u16) -> u16 \{ return same(ntohs(same(x))) }
  routine equal(a: u16, b: u16) -> u8 \{ return a == b }
  routine matches(wire: u16, n: u16) -> u8 \{ return equal(flip(wire), n) }
  routine last(n: u16, x: u16) -> u16 \{ if n \{ return last(n - 1, x) } return x }
  routine turn(n: u16, x: u16) -> u16 \{ if n \{ return turn(n - 1, ntohs(x)) } return x }
  routine inside() \{ last(0, 0); turn(0, 0) }  # These two aren't for outside callers.
  """

fn complaints_in(statements: Str) -> List<Text> { complaints(in_routine(statements) + routines) }

test "one helper can serve callers with different orders" {
  statements = each(
    "h.be2 = same(h.be); x = same(h.n) + 1; h.le = same(0)",
    "h.be = flip(h.n); x = flip(h.be) + 1",
    "x = equal(h.be, h.be2) + equal(h.n, 5) + equal(h.le, 0)",
    "x = matches(h.be, h.n) + matches(h.n, h.be)",
    "h.be = last(3, h.be); h.le = last(3, h.le)",
    "x = same(h.u) + 1; h.be = same(h.v); h.n = h.u; h.be2 = h.v",
  )

  expect complaints_in(statements) == []
}

test complaints_in {
  "x = same(h.be) + same(h.n)"                => ["`same(h.be)` is big-endian, but arithmetic needs it in host order"]
  "x = flip(h.n) + flip(h.be)"                => ["`flip(h.n)` is big-endian, but arithmetic needs it in host order"]
  "x = equal(h.be, h.be); y = equal(h.be, 5)" => ["`a` is big-endian, but it's compared with `b`, which is in host order"]
  "x = matches(h.le, h.n)"                    => ["`a` is byte-reversed, but it's compared with `b`, which is in host order"]
  "x = equal(h.u, h.be); y = h.u + 1"         => ["`h.u` is big-endian, but arithmetic needs it in host order"]
  "h.n = turn(3, h.n)"                        => ["`turn(3, h.n)` is big-endian, but `h.n` needs it in host order"]
}

test "a routine can contradict itself whatever it's given" {
  expect complaints("routine g(x: u16) -> u8 \{ return x == ntohs(x) }")
    == ["`x` is in host order, but it's compared with `ntohs(x)`, which is big-endian"]
}

test "a chain stays short when each routine calls the next one twice" {
  var text = in_routine("x = g0(h.be) + 1") + "routine g60(x: u16) -> u16 \{ return x }\n"
  for level in 0..60 {
    text.add("routine g{level}(x: u16) -> u16 \{ return g{level + 1}(g{level + 1}(x)) }\n")
  }

  expect report_of(text).lines().size < 130
}

test "a parameter can be on both sides of comparisons" {
  expect complaints("routine g(a: u16, b: u16) -> u8 \{ return a == b || b == a }") == []
}

test "a recursive call can pass a parameter on unchanged" {
  routine = "routine g(n: u16, x: u16) -> u16 \{ if n \{ y = g(n - 1, x) + 1 } return x }"
  expect complaints(in_routine("g(1, h.be)") + routine)
    == ["`g(n - 1, x)` is big-endian, but arithmetic needs it in host order"]
}

test "an argument with several orders can be compared with itself" {
  expect complaints_in("x = h.n; if x \{ x = h.be } y = equal(x, x)") == []
}

test "a value that comes back from a call counts as independent of all but its own copies" {
  together = "x = h.n; y = h.n; if x \{ x = h.be; y = h.be }"
  expect complaints_in("{together} z = same(x) == y") != []
  expect complaints_in("{together} z = same(x); w = z; v = z == w") == []
  expect complaints_in("{together} z = matches(x, ntohs(y))") == []
}

test "each wrong test of the same two parameters is reported" {
  routine = "routine g(a: u16, b: u16) \{ if a == b \{} c = b; if a != c \{} }"
  expect complaints(in_routine("g(h.be, h.n)") + routine) == [
    "`a` is big-endian, but it's compared with `b`, which is in host order",
    "`a` is big-endian, but it's compared with `c`, which is in host order",
  ]
}

type Parameter = a | b | c
type Level = u8 where it < 3

// A test in the routine at this level. If `is_swapped`, its right side goes through `ntohs`.
data Comparison { level: Level, left: Parameter, right: Parameter, is_swapped: Bool }

// Each routine passes its parameters on to the next, twice. `are_big` gives their orders.
test "every equality test that's wrong gets a finding, however deep it is in calls" (
  comparisons: List<Comparison>,
  are_big: [Bool; 3],
  is_recursive: Bool,
) {
  arguments = are_big.map(is_big => if is_big { "h.be" } else { "h.n" })
  var text = in_routine("g0({arguments.join(", ")})"), wrong_lines = List<Int>()
  for level in 0..3 {
    text.add("routine g{level}(a: u16, b: u16, c: u16) \{\n")
    for Comparison { left, right, is_swapped, .. } in comparisons.filter(it => it.level == level) {
      text.add("if {left.name} == {if is_swapped { "ntohs" } else { "" }}({right.name}) \{}\n")
      if (are_big[Int(left)] != are_big[Int(right)]) != is_swapped {
        wrong_lines.push(text.lines().size)
      }
    }

    if level < 2 or is_recursive { text.add("g{(level + 1) % 3}(a, b, c)\n".repeat(2)) }
    text.add("}\n")
  }

  expect findings_in(text).map(it => it.position.line) == wrong_lines
}

// What a branch does to two variables.
table Turn | code: Str                    | makes_differ: Bool {
  alike    | "x = ntohs(x); y = ntohs(y)" | false
  reloaded | "x = h.le; y = h.le"         | false
  apart    | "x = ntohs(x); y = y"        | true
}

type Turns = List<Turn> where it.size <= 4

test "tests that share a wrong path each get a finding, and those before it get none" (
  turns: Turns,
  is_passed_on: Bool,
  are_arguments_alike: Bool,
) {
  var text = in_routine(
    "x = h.n; y = h.n; if x \{ x = h.be; y = h.{if are_arguments_alike { "be" } else { "n" }} } g(h, x, y)"
  )
  var helpers = "", is_wrong = not are_arguments_alike, wrong = Set<Text>()
  text.add("routine g(h: H, x: u16, y: u16) \{\n")
  for at, turn in turns {
    if turn.makes_differ { is_wrong = true }
    text.add("if h.byte \{ {turn.code} }\n")
    for name in ["first{at}", "second{at}"] {
      if is_wrong { wrong.add(name) }
      if is_passed_on {
        text.add("test_{name}(x, y)\n")
        helpers.add("routine test_{name}({name}: u16, b: u16) \{ if {name} == b \{} }\n")
      } else {
        text.add("{name} = x; if {name} == y \{}\n")
      }
    }
  }

  names = complaints("{text}}\n{helpers}").map(complaint => "{complaint[1..].cut('`').0}")
  expect Set.of(names) == wrong
}
