// The unmarked result of a routine that's called from outside is checked as if it were marked.
import ./helpers { in_routine, lines_with, orders_in, report_of }

// Statements that end in a return, and whether they can return a value in host order.
table Exit       | code: Str                                     | is_host: Bool {
  zero           | "RETURN 0"                                    | false
  ones           | "RETURN 0xffff"                               | false
  minus_one      | "RETURN -1"                                   | false
  big            | "RETURN h.be"                                 | false
  little         | "x = h.le; RETURN x"                          | false
  encoded        | "RETURN htons(h.n)"                           | false
  too_wide       | "RETURN h.wide"                               | false
  too_wide_swap  | "RETURN htole32(h.n)"                         | false
  stored_too     | "x = h.wide; h.wide = x; RETURN x"            | false
  either_foreign | "x = h.be; if h.n \{ x = h.le } RETURN x"     | false
  again          | "RETURN g(h, 0)"                              | false
  number         | "RETURN 5"                                    | true
  decoded        | "RETURN ntohs(h.be)"                          | true
  narrowed       | "RETURN h.n32"                                | true
  counted        | "h.v = h.v + 1; RETURN h.v"                   | true
  sometimes_host | "x = h.be; if h.n \{ x = ntohs(x) } RETURN x" | true
  many_wide      | "x = h.wide; if h.n \{ x = h.n32 } else if h.le \{ x = h.wide } RETURN x" | true
}

type Exits = List<Exit> where it.size <= 4

// The routine's last return is of a parameter, which can have any order.
fn routine_with(exits: [Exit], result_type: Str, ending: Str = "return") -> Text {
  lines = exits.map(exit => "if h.byte \{ {exit.code.replace("RETURN", ending)} }\n")
  in_routine("") + "routine g(h: H, p: u16) -> {result_type} \{\n{lines.join("")}return p }"
}

// The findings without their chains.
fn findings_in(text: Str) -> List<Text> {
  lines_with(report_of(text), "in:") + lines_with(report_of(text), "  fix: ")
}

test "a result gets the findings that its mark would, and host order wins" (exits: Exits) {
  stores = routine_with(exits.filter(exit => exit != :again), "u16", "h.u =")
  mark = if exits.any(exit => exit.is_host) {
    "host16"
  } else if orders_in(stores).contains("H.u is little-endian") {
    "le16"
  } else {
    "be16"
  }

  expect findings_in(routine_with(exits, "u16")) == findings_in(routine_with(exits, mark))
}
