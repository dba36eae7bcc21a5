// Splits a file into tokens, one at a time. Line breaks are just blanks.
import ./source { InputError, Span }

// Operators share a kind when they ask the same of their operands' byte order, bind alike and can
// make a result outgrow its operands by as much.
pub table Kind | description: Str {
  identifier   | "a name"
  number       | "a number"
  record_word  | "`record`"
  routine_word | "`routine`"
  if_word      | "`if`"
  else_word    | "`else`"
  while_word   | "`while`"
  return_word  | "`return`"
  open_paren   | "`(`"
  close_paren  | "`)`"
  open_brace   | "`\{`"
  close_brace  | "`}`"
  comma        | "`,`"
  semicolon    | "`;`"
  colon        | "`:`"
  dot          | "`.`"
  arrow        | "`->`"
  assign       | "`=`"
  equality     | "a comparison"
  ordering     | "a comparison"
  shrinking    | "an operator"
  plus         | "an operator"
  scaling      | "an operator"
  bit_and      | "`&`"
  bit_xor      | "`^`"
  bit_or       | "`|`"
  minus        | "`-`"
  tilde        | "`~`"
  logical      | "an operator"
  logical_not  | "`!`"
  end          | "the end of the file"
}

pub data Token { kind: Kind, span: Span }

// `text` ends where the file does, with a line break.
pub type Lexer { text: [u8], at: Size }

const blanks = ascii_set(" \t\n")
pub const word_bytes = ascii_set_where(c => c is 'a'..='z' | 'A'..='Z' | '0'..='9' | '_')

pub fn Lexer.new(text: Str, file: Span) -> Lexer {
  from text

  Lexer { text: text.bytes[..file.end], at: file.start }
}

pub fn Lexer.next(edit self) -> Token {
  @skip_blanks_and_comments()
  start = @at
  if start == @text.size { return Token { kind: :end, span: span_of(start - 1, start) } }

  first = @text[start]
  if word_bytes.has(first) {
    @at = @text.skip(start, word_bytes)
    kind = if first.is_digit() { Kind.number } else { word_kind(@text[start..@at]) }
    return Token { kind, span: span_of(start, @at) }
  }

  (kind, size) = symbol(first, @text[start + 1])
    else fail InputError { span: span_of(start, start + 1), message: "unexpected character" }

  @at += size
  Token { kind, span: span_of(start, @at) }
}

fn Lexer.skip_blanks_and_comments(edit self) {
  loop {
    @at = @text.skip(@at, blanks)
    if @text[@at..] is not ['#', ..] | ['/', '/', ..] { return }
    @at += @text[@at..].find_or_end('\n')
  }
}

fn span_of(start: Int, end: Int) -> Span { Span { start: u32(start), end: u32(end) } }

table word_kind(word: [u8]) -> Kind {
  "record"  => :record_word
  "routine" => :routine_word
  "if"      => :if_word
  "else"    => :else_word
  "while"   => :while_word
  "return"  => :return_word
  else      => :identifier
}

// Returns the kind and size of the symbol that starts with these bytes.
table symbol(first: u8, second: u8) -> (Kind, u8)? {
  '('        | _   => (:open_paren, 1)
  ')'        | _   => (:close_paren, 1)
  '{'        | _   => (:open_brace, 1)
  '}'        | _   => (:close_brace, 1)
  ','        | _   => (:comma, 1)
  ';'        | _   => (:semicolon, 1)
  ':'        | _   => (:colon, 1)
  '.'        | _   => (:dot, 1)
  '~'        | _   => (:tilde, 1)
  '-'        | '>' => (:arrow, 2)
  '-'        | _   => (:minus, 1)
  '=' or '!' | '=' => (:equality, 2)
  '='        | _   => (:assign, 1)
  '!'        | _   => (:logical_not, 1)
  '<'        | '<' => (:scaling, 2)
  '>'        | '>' => (:shrinking, 2)
  '<' or '>' | '=' => (:ordering, 2)
  '<' or '>' | _   => (:ordering, 1)
  '&'        | '&' => (:logical, 2)
  '|'        | '|' => (:logical, 2)
  '&'        | _   => (:bit_and, 1)
  '^'        | _   => (:bit_xor, 1)
  '|'        | _   => (:bit_or, 1)
  '+'        | _   => (:plus, 1)
  '*'        | _   => (:scaling, 1)
  '/' or '%' | _   => (:shrinking, 1)
  _          | _   => none
}
