import ./helpers { analyze, in_routine, source_of }
import ./parser

// Lists a program's links as its code names them, or gives its error.
fn links_of(text: Str) -> Text {
  input = source_of(text)
  (lowered, _) = lower(input, parser.parse(input)) catch e { return e.message }
  var lines = List<Text>()
  for id: graph.LinkId, link in lowered.links {
    site = lowered.sites[id]
    to = if link.to == host_node { "host" } else { input.quote(site.to) }
    lines.push("{input.quote(site.from)} {if link.kind == :flow { "->" } else { "~" }} {to}")
  }

  lines.join(", ")
}

fn links_in(body: Str) -> Text {
  links_of("record H \{ a: be16, b: u32, c: u8 } routine f(h: H) \{ {body} }")
}

test links_in {
  "x = h.a; h.a = ntohs(x)"                       => "h.a -> x, x -> ntohs(x), ntohs(x) ~ h.a"
  "x = h.a + h.b * 2"                             => "h.a ~ host, h.b ~ host, h.a + h.b * 2 -> x"
  "h.b = h.a"                                     => "h.a -> h.a, h.a ~ host, h.a ~ h.b"
  "h.c = h.a"                                     => "h.a ~ h.c"
  "h.c = h.a < 5"                                 => "h.a ~ host, h.a < 5 ~ h.c"
  "_ = 5 == h.a"                                  => "5 ~ h.a, 5 == h.a ~ _"
  "z: u16; h.a = z; h.a = htons(0); h.a = 0xabab" => ""
}

// The paths that each link of a join stands for.
fn arms_in(body: Str) -> Text {
  lowered = analyze(in_routine("x = h.n; {body}")).graph
  lowered.sites.items
    .filter_map(site => {
      if site.role is :join(arms) { "{arms.first}-{arms.last}" } else { none }
    })
    .join(" ")
}

test arms_in {
  "if x \{ x = 1 }"                                       => "0-0 1-1"
  "if x \{ x = 0 }"                                       => "1-1"
  "if x \{} else if x \{} else if x \{ x = 1 } else if x \{}" => "2-2 0-1 3-4"
  "if x \{ return } else if x \{ x = 1 } else \{ x = 2 }" => "0-0 1-1"
  "while x \{ x = 1 }"                                    => "0-0 1-1"
}

test "mistakes in a routine are refused" {
  expect links_in("x = y") == "`y` isn't declared here"
  expect links_in("x: u16 = x") == "`x` isn't declared here"
  expect links_in("x = 1") == "`x` needs a width, as in `x: u32 = ...`"
  expect links_in("if h.a \{ x = h.a } h.a = x") == "`x` isn't declared here"
  expect links_in("x: u16; x: u32") == "`x` is already declared"
  expect links_in("x: int") == "`int` isn't a type"
  expect links_in("x = h.d") == "`d` isn't a field of `h`"
  expect links_in("x = h.a; x.a = 1") == "`x` isn't a record"
  expect links_in("x = h") == "`h` is a record, but a number is needed here"
  expect links_in("h = 1") == "`h` is a record, so it can't hold a number"
  expect links_in("h.a = 65536") == "`65536` doesn't fit in 16 bits"
  expect links_in("h.c = 256") == "`256` doesn't fit in 8 bits"
  expect links_in("x = ntohs(1, 2)") == "`ntohs` takes 1 argument"
}

test "mistakes in a record are refused" {
  expect links_of("record A \{} record A \{}") == "`A` is already declared"
  expect links_of("record be16 \{}") == "`be16` is already declared"
  expect links_of("record A \{ x: u8, x: u8 }") == "`x` is already declared"
  expect links_of("record A \{ x: A }") == "`A` is a record, but a field is a number"
}

test "mistakes in a call are refused" {
  expect links_in("g(1)") == "`g` isn't a routine or a swap"
  expect links_in("f()") == "`f` takes 1 argument"
  expect links_in("x = f(h)") == "`f` has no result"
  expect links_in(each("f(1)", "x: u8; f(x)")) == "expected a variable of type `H`"
  expect links_of("record A \{} record B \{} routine f(a: A, b: B) \{ f(b, b) }")
    == "expected a variable of type `A`"
  expect links_of("routine f() routine f()") == "`f` is already declared"
  expect links_of("routine f(a: u8) -> u8 \{ if a \{ return a } }")
    == "this routine can end without a result"
  expect links_of("routine htons()") == "`htons` is already declared"
  expect links_of("routine f(a: u8, a: u8)") == "`a` is already declared"
  expect links_of("record A \{} routine f() -> A") == "`A` is a record, but a result is a number"
}

test "`inplace` is only for a marked field" {
  expect links_of("record A \{ x: inplace {each("be16", "le32", "host64")} y: u8 }") == ""
  text = each(
    "record A \{ x: inplace {each("u8", "u16", "A")} }",
    "record A \{} routine f(x: inplace {each("be16", "A")})",
    "routine f() \{ x: inplace be16 }",
  )

  expect links_of(text) == "`inplace` is only for a field with a marked type"
}

test "`any` is only for a record parameter" {
  expect links_of("record A \{} routine f(a: any A, b: any A) {each("", "\{}")}") == ""
  text = each(
    "record A \{ x: any {each("be16", "A")} }",
    "routine f(x: any {each("be16", "u16")})",
    "record A \{} routine f() \{ a: any A }",
  )

  expect links_of(text) == "`any` is only for a parameter that's a record"
}

test "both words can still be names" {
  template = """
    record WORD \{ WORD: inplace be16 }
    routine WORD(WORD: WORD, b: any WORD)
    routine f(n: u16) \{ a: WORD n = 0  b: WORD c: WORD c.WORD = 0  d: WORD WORD(a, b) WORD: WORD }
    """
  _ = analyze(template.replace("WORD", each("any", "inplace")))
}
