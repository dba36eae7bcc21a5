import ./helpers { source_of }

fn kinds(text: Str) -> List<Kind> {
  input = source_of(text)
  var lexer = Lexer(input.text, input.files[0].span), found = List<Kind>()
  loop {
    token = lexer.next()
    if token.kind == :end { return found }
    found.push(token.kind)
  }
}

test kinds {
  ""                => []
  "if iffy 0x1f"    => [:if_word, :identifier, :number]
  "a # é\n/ b // c" => [:identifier, :shrinking, :identifier]
  "->-===!=!"       => [:arrow, :minus, :equality, :assign, :equality, :logical_not]
  "<<<=>>>"         => [:scaling, :ordering, :shrinking, :ordering]
  "&&&|||^"         => [:logical, :bit_and, :logical, :bit_or, :bit_xor]
}

test "a stray character is refused" {
  expect kinds(each("a $", "a é", "a \0")) fails InputError {
    span: Span { start: 2, end: 3 },
    message: "unexpected character",
  }
}
