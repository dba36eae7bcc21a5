import ./helpers { source_of }

fn error_in(text: Str) -> Text {
  input = source_of(text)
  _ = parse(input) catch e { return "{input.position_label(e.span)}: {e.message}" }
  "none"
}

// Writes an expression with its structure made plain.
fn outline(input: Source, expression: Expression) -> Text {
  match expression.form {
    :number(value) => "{value}"
    :all_ones => "ones"
    :variable | :load(_) => input.quote(expression.span)
    :call(name, operands) => outline_of(input, input.at(name), operands)
    :arithmetic(operands, _) => outline_of(input, "sum", operands)
    :mask(first, rest) => outline_of(input, "mask", [copy first] + rest.map(it => it.operand))
    :complement(operand) => "not({outline(input, operand)})"
    :logic(operands) => outline_of(input, "logic", operands)
    :equality(left, right) => "equal({outline(input, left)} {outline(input, right)})"
    :ordering(left, right) => "less({outline(input, left)} {outline(input, right)})"
  }
}

fn outline_of(input: Source, name: Str, operands: [Expression]) -> Text {
  "{name}({operands.map(operand => outline(input, operand)).join(" ")})"
}

fn parsed(expression: Str) -> Text {
  input = source_of("routine f() \{ x = {expression} }")
  program = parse(input)
  some([Statement { action: :assign(_, value), .. }]) = program.routines[0].body else return "other"
  outline(input, value)
}

test parsed {
  "a + h.b * 0x1F - -c"         => "sum(a h.b 31 sum(c))"
  "a & 1 == b && !c || (d < 2)" => "logic(equal(mask(a 1) b) logic(c) less(d 2))"
  "g(~0, -1, -0, ~1, a -1)"     => "g(ones ones sum(0) not(1) sum(a 1))"
  "a & b | c & ~d ^ e"          => "mask(a b mask(c not(d) e))"
  "a | b ^ c & d << 1 | e"      => "mask(a mask(b mask(c sum(d 1))) e)"
  "a + 1 & b & (c | d)"         => "mask(sum(a 1) b mask(c d))"
  "g(a, (b), k(),)"             => "g(a b k())"
  "0xffffffffffffffff"          => "18446744073709551615"
}

test "declarations and statements are read" {
  input = source_of("""
    record H \{ a: be16, b: u8; c: le32 }
    routine send(port: be16);
    routine f(h: H, n: u16) -> u16 \{
      x: u16
      y: u16 = 1; h.a = y
      if x \{ send(x) } else if n \{} else \{ x = 1 }
      while x < n \{ return x }
    }
    """)
  program = parse(input)
  expect program.records[0].fields.map(field => input.quote(field.span()))
    == ["a: be16", "b: u8", "c: le32"]
  expect program.routines[0].body is none
  expect input.quote(program.routines[1].header) == "routine f(h: H, n: u16) -> u16"
  body = try program.routines[1].body
  expect body.size == 5 and input.quote(body[2].span) == "h.a = y"
  expect body[3].action is :branch([_, second], [_]) and input.quote(second.header) == "if n"
}

test error_in {
  "x = 1"                          => "in:1:1: expected `record` or `routine`, but found `x`"
  "record H \{ a be16 }"           => "in:1:14: expected `:`, but found `be16`"
  "routine f(a: inplace be16)"     => "in:1:14: `inplace` is only for a field with a marked type"
  "routine f() -> any A"           => "in:1:20: expected `record` or `routine`, but found `A`"
  "routine f(a: u8 b: u8)"         => "in:1:17: expected `,` or `)`, but found `b`"
  "routine f() \{\n"               => "in:2:1: expected a statement or `}`, but found the end of the file"
  "routine f() \{ x += 1 }"        => "in:1:17: expected `=`, `:`, `.` or `(`, but found `+`"
  "routine f() -> u8 \{ return }"  => "in:1:28: expected a value, but found `}`"
  "routine f() \{ x = a < b < c }" => "in:1:25: expected a statement or `}`, but found `<`"
}

test "a number has to fit in 64 bits" {
  number = each("0x", "0xg", "1x", "18446744073709551616", "0x10000000000000000")
  expect error_in("routine f() \{ x = {number} }")
    == "in:1:19: expected a decimal or 0x number of at most 64 bits"
}

test "deep nesting is refused, and long runs aren't" {
  deep = each("x = {"(".repeat(300)}", "x = {"-".repeat(300)}", "if x \{".repeat(300))
  expect error_in("routine f() \{ {deep}").ends_with("nested more than 256 deep")
  long =
    each("x = 1{each(" + 1", " | 1 ^ 1 & 1").repeat(300)}", "{"if x \{} else ".repeat(300)}\{}")
  expect error_in("routine f() \{ {long} }") == "none"
}
