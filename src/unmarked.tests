// Lines that swap an unmarked value from host order, and fail whatever order it has.
import ./helpers { fully_edited, orders_in, report_of }

const record = "record H \{ be: be16, le: le16, n: host16, be32: be32, le32: le32, u: u16 }"

fn program(statements: Str) -> Text {
  "{record} routine f(h: H, p: u16, c: u8) \{\n{statements}\n}"
}

fn after_edits(statements: Str) -> Text? { (try fully_edited(program(statements))).lines()[1] }

test after_edits {
  "h.be = htons(p) | h.n" => "h.be = htons(p) | htobe16(h.n)"
  "h.le = htonl(p)"       => "h.le = htole16(p)"
}

test "a parameter is in host order if its swap fails either way" {
  statements = each("h.be = htons(p) | h.n", "h.le = htonl(p)")
  expect orders_in(program(statements)).contains(": p is in host order")
}
