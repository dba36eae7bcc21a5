// The unmarked result of a routine that's called from outside is checked as if it were marked.
import ./helpers { in_routine, listed_orders, orders_in, report_of }
import ./helpers_reports { complaints, findings_in }

// Statements that end in a return, and whether they can return a value in host order.
table Exit       | code: Str                                     | is_host: Bool {
  zero           | "RETURN 0"                                    | false
  ones           | "RETURN 0xffff"                               | false
  minus_one      | "RETURN -1"                                   | false
  big            | "RETURN h.be"                                 | false
  little         | "x = h.le; RETURN x"                          | false
  encoded        | "RETURN htons(h.n)"                           | false
  too_wide       | "RETURN h.wide"                               | false
  too_wide_swap  | "RETURN htole32(h.n)"                         | false
  stored_too     | "x = h.wide; h.wide = x; RETURN x"            | false
  either_foreign | "x = h.be; if h.n \{ x = h.le } RETURN x"     | false
  again          | "RETURN g(h, 0)"                              | false
  number         | "RETURN 5"                                    | true
  decoded        | "RETURN ntohs(h.be)"                          | true
  narrowed       | "RETURN h.n32"                                | true
  counted        | "h.v = h.v + 1; RETURN h.v"                   | true
  sometimes_host | "x = h.be; if h.n \{ x = ntohs(x) } RETURN x" | true
  many_wide      | "x = h.wide; if h.n \{ x = h.n32 } else if h.le \{ x = h.wide } RETURN x" | true
}

type Exits = List<Exit> where it.size <= 4

// The routine's last return is of a parameter, which can have any order.
fn routine_with(exits: [Exit], result_type: Str, ending: Str = "return") -> Text {
  lines = exits.map(exit => "if h.byte \{ {exit.code.replace("RETURN", ending)} }\n")
  in_routine("") + "routine g(h: H, p: u16) -> {result_type} \{\n{lines.join("")}return p }"
}

// The findings without their chains.
fn outline_of(text: Str) -> List<(Text, Text)> {
  findings_in(text).map(it => (it.headline(), it.fix))
}

test "a result gets the findings that its mark would, and host order wins" (exits: Exits) {
  stores = routine_with(exits.filter(exit => exit != :again), "u16", "h.u =")
  mark = if exits.any(exit => exit.is_host) {
    "host16"
  } else if orders_in(stores).contains("H.u is little-endian") {
    "le16"
  } else {
    "be16"
  }

  expect outline_of(routine_with(exits, "u16")) == outline_of(routine_with(exits, mark))
}

fn complaints_of(routine: Str) -> List<Text> { complaints(in_routine("") + routine) }

test "a return in host order wins, wherever it is and whatever gives it that order" {
  host = each("5", "n", "h.u", "g(h, 1) + 1")
  (first, last) = each((host, "h.be"), ("h.be", host))
  expect complaints_of(
    "routine g(h: H, n: u16) -> u16 \{ if n < h.u \{ return {first} } return {last} }"
  ) == ["`h.be` is big-endian, but `g` needs it in host order"]
}

test "a use in host order doesn't overrule a foreign return" {
  expect complaints_of("routine g(h: H) -> u16 \{ if h.n \{ h.n = g(h) } return h.be }")
    == ["`g(h)` is big-endian, but `h.n` needs it in host order"]
}

test "a mark overrules the returns" {
  expect complaints_of("routine g(h: H) -> be16 \{ if h.n \{ return 5 } return h.be }")
    == ["`5` is in host order, but `g` needs it big-endian"]
}

test "returns can disagree whatever order a parameter has" {
  routine = each(
    "routine g(x: u16) -> u16 \{ if x \{ return x } return ntohs(x) }",
    "routine g(x: u16) -> u16 \{ if x \{ return g(ntohs(x)) } return x }",
  )

  expect complaints_of(routine).size == 1
}

test "an edit can change the order of the only value that's returned" {
  routine = "routine g(h: H) -> u16 \{ x = h.be; if x < 8 \{ return OTHER } return x }"
  for (other, edit_text) in [
    ("0", "`h.be` with `be16toh(h.be)`"),
    ("h.be2", "`x` with `be16toh(x)`"),
  ] {
    expect report_of(in_routine("") + routine.replace("OTHER", other)).contains(edit_text)
  }
}

fn listed_result(body: Str) -> Text {
  text = in_routine("") + "routine g(h: H) -> u16 \{ {body} } routine zero() -> u16 \{ return 0 }"
  listed_orders("the result of g", text)
}

test listed_result {
  "if h.n \{ return h.be } return h.be2"  => "big-endian"
  "if h.n \{ return h.be } return 0xffff" => "big-endian"
  "if h.n \{ return h.be } return 5"      => "in host order"
  "if h.n \{ return h.u } return h.v"     => "in an unknown order"
  "return 0xffff"                         => "in host order"
  "return zero()"                         => "zero, which suits every order"
}
