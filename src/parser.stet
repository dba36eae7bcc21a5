// Parses the input language, which README.md describes.
import ./lexer { Kind, Lexer, Token }
import ./source { InputError, Source, Span }
import ./syntax {
  Access, Action, Arm, Declaration, Expression, Growth, Masking, Modifier, Program, Record, Routine,
  Statement,
}

// The parser and the passes after it recurse, so this keeps them within the stack.
const max_nesting = 256

type Parser {
  text: Str,
  lexer: Lexer,
  token: Token,
  previous: Span,
  nesting: Int = 0,
  returns_value: Bool = false,
}

pub fn parse(source: Source) -> Program {
  var program = Program {}
  for file in source.files {
    var lexer = Lexer(source.text, file.span)
    token = lexer.next()
    var parser = Parser { text: source.text, lexer, token, previous: token.span }
    while parser.token.kind != :end {
      match parser.token.kind {
        :record_word => program.records.push(parser.record())
        :routine_word => program.routines.push(parser.routine())
        :semicolon => _ = parser.advance()
        else => fail parser.expected("`record` or `routine`")
      }
    }
  }

  program
}

fn Parser.record(edit self) -> Record {
  _ = @advance()
  name = @consume(:identifier)
  _ = @consume(:open_brace)
  var fields = List<Declaration>()
  while not @eat(:close_brace) {
    fields.push(@declaration(:inplace))
    _ = @eat(:comma) or @eat(:semicolon)
  }

  Record { name, fields }
}

fn Parser.routine(edit self) -> Routine {
  start = @advance()
  name = @consume(:identifier)
  _ = @consume(:open_paren)
  var parameters = List<Declaration>()
  while not @eat(:close_paren) {
    parameters.push(@declaration(:any))
    @end_list_item()
  }

  result_type: Span? = if @eat(:arrow) { @consume(:identifier) } else { none }
  header = start.through(@previous)
  @returns_value = result_type is not none
  body: List<Statement>? = if @token.kind == :open_brace { @block() } else { none }
  Routine { name, header, parameters, result_type, body, end: @previous }
}

fn Parser.declaration(edit self, allowed: Modifier) -> Declaration {
  name = @consume(:identifier)
  _ = @consume(:colon)
  @type_of(name, allowed)
}

// Reads what follows a declaration's colon.
fn Parser.type_of(edit self, name: Span, allowed: Modifier?) -> Declaration {
  word = @consume(:identifier)
  modifier = @modifier(word) else return Declaration { name, type_name: word }
  if modifier != allowed { fail modifier.misplaced(word) }
  Declaration { name, type_name: @advance(), modifier }
}

// A modifier's word can also name a record, so it only counts if a type comes next. In
// `x: any y = 1`, what comes next is a statement.
fn Parser.modifier(self, word: Span) -> Modifier? {
  if @token.kind != :identifier { return none }
  modifier = try Modifier.from_name(@text[word.start..word.end])
  var ahead = copy @lexer
  if ahead.next().kind is :assign | :colon | :dot | :open_paren { none } else { modifier }
}

fn Parser.block(edit self) -> List<Statement> {
  @nest()
  _ = @consume(:open_brace)
  var statements = List<Statement>()
  while not @eat(:close_brace) {
    if @eat(:semicolon) { continue }
    start = @token.span
    action = @action()
    statements.push(Statement { span: start.through(@previous), action })
  }

  @nesting -= 1
  statements
}

fn Parser.action(edit self) -> Action {
  match @token.kind {
    :identifier => @action_on(@advance())
    :if_word => @branch()
    :while_word => :repeat(@arm())
    :return_word => {
      _ = @advance()
      :leave(@returned())
    }
    else => fail @expected("a statement or `}`")
  }
}

// As in C, a routine with no result can return a call. Anything else there is the next statement.
fn Parser.returned(edit self) -> Expression? {
  if @returns_value { return @expression() }
  var ahead = copy @lexer
  if @token.kind == :identifier and ahead.next().kind == :open_paren { @operand() } else { none }
}

fn Parser.action_on(edit self, name: Span) -> Action {
  if @eat(:assign) { return :assign(name, @expression()) }
  if @eat(:open_paren) { return :call(name, @arguments()) }
  if @eat(:colon) {
    declaration = @type_of(name, allowed: none)
    return :declare(declaration, if @eat(:assign) { @expression() } else { none })
  }

  if not @eat(:dot) { fail @expected("`=`, `:`, `.` or `(`") }
  access = Access { variable: name, field: @consume(:identifier) }
  _ = @consume(:assign)
  :store(access, @expression())
}

fn Parser.branch(edit self) -> Action {
  var arms = List<Arm>()
  loop {
    arms.push(@arm())
    if not @eat(:else_word) { return :branch(arms, []) }
    if @token.kind != :if_word { return :branch(arms, @block()) }
  }
}

fn Parser.arm(edit self) -> Arm {
  start = @advance()
  condition = @expression()
  header = start.through(@previous)
  Arm { header, condition, body: @block() }
}

fn Parser.expression(edit self) -> Expression {
  start = @token.span
  first = @comparison()
  if @token.kind != :logical { return first }
  var operands: List<Expression> = [first]
  while @eat(:logical) { operands.push(@comparison()) }
  Expression { span: start.through(@previous), form: :logic(operands) }
}

fn Parser.comparison(edit self) -> Expression {
  start = @token.span
  left = @mask()
  kind = @token.kind
  if kind is not :equality | :ordering { return left }
  _ = @advance()
  right = @mask()
  Expression {
    span: start.through(@previous),
    form: if kind == :equality { :equality(left, right) } else { :ordering(left, right) },
  }
}

// Masks bind as they do in C, so that an edit can go around a part of a run.
table tightness(operator: Kind) -> Int? {
  :bit_or  => 1
  :bit_xor => 2
  :bit_and => 3
  else     => none
}

// Reads the masks that bind more tightly than `outer`.
fn Parser.mask(edit self, outer: Int = 0) -> Expression {
  start = @token.span
  first = @arithmetic()
  var rest = List<Masking>()
  while tightness(@token.kind) is some(own) and own > outer {
    _ = @advance()
    operand = @mask(own)
    rest.push(Masking { operand, span: start.through(@previous) })
  }

  if rest.is_empty() { return first }
  Expression { span: start.through(@previous), form: :mask(first, rest) }
}

table growth_of(operator: Kind) -> Growth? {
  :shrinking      => :shrinks
  :plus or :minus => :carries
  :scaling        => :scales
  else            => none
}

fn Parser.arithmetic(edit self) -> Expression {
  start = @token.span
  first = @operand()
  var most = growth_of(@token.kind) else return first
  var operands: List<Expression> = [first]
  while growth_of(@token.kind) is some(growth) {
    if Int(growth) > Int(most) { most = growth }
    _ = @advance()
    operands.push(@operand())
  }

  Expression { span: start.through(@previous), form: :arithmetic(operands, most) }
}

fn Parser.operand(edit self) -> Expression {
  @nest()
  operand = if @eat(:open_paren) {
    inner = @expression()
    _ = @consume(:close_paren)
    inner
  } else {
    start = @token.span
    form = @operand_form()
    Expression { span: start.through(@previous), form }
  }

  @nesting -= 1
  operand
}

fn Parser.operand_form(edit self) -> syntax.Form {
  operator = @token.kind
  if @eat(:minus) or @eat(:tilde) {
    operand = @operand()
    if (operator, operand.form) is (:minus, :number(1)) | (:tilde, :number(0)) { return :all_ones }
    return if operator == :tilde { :complement(operand) } else { :arithmetic([operand], :carries) }
  }

  if @eat(:logical_not) { return :logic([@operand()]) }
  if @token.kind == :number { return :number(@number()) }
  if @token.kind != :identifier { fail @expected("a value") }
  name = @advance()
  if @eat(:open_paren) { return :call(name, @arguments()) }
  if @eat(:dot) {
    return :load(Access { variable: name, field: @consume(:identifier) })
  }

  :variable
}

fn Parser.number(edit self) -> u64 {
  span = @advance()
  parse_number(@text[span.start..span.end])
    else fail InputError { span, message: "expected a decimal or 0x number of at most 64 bits" }
}

fn parse_number(text: Str) -> u64? {
  digits = text.strip_prefix("0x") else return text.to_u64()
  if digits.is_empty() { return none }
  var number = u64(0)
  for digit in digits.bytes {
    number = (try number.checked_mul(16)) + u64(try digit.to_digit(16))
  }

  number
}

// The opening parenthesis has already been read.
fn Parser.arguments(edit self) -> List<Expression> {
  var arguments = List<Expression>()
  while not @eat(:close_paren) {
    arguments.push(@expression())
    @end_list_item()
  }

  arguments
}

fn Parser.end_list_item(edit self) {
  if not @eat(:comma) and @token.kind != :close_paren { fail @expected("`,` or `)`") }
}

fn Parser.nest(edit self) {
  if @nesting == max_nesting {
    fail InputError { span: @token.span, message: "nested more than {max_nesting} deep" }
  }

  @nesting += 1
}

// Moves to the next token, and returns the span of the one that it leaves.
fn Parser.advance(edit self) -> Span {
  @previous = @token.span
  @token = @lexer.next()
  @previous
}

fn Parser.eat(edit self, kind: Kind) -> Bool {
  if @token.kind != kind { return false }
  _ = @advance()
  true
}

fn Parser.consume(edit self, kind: Kind) -> Span {
  if @token.kind != kind { fail @expected(kind.description) }
  @advance()
}

fn Parser.expected(self, what: Str) -> InputError {
  span = @token.span
  found = if @token.kind == :end {
    "the end of the file"
  } else {
    "`{@text[span.start..span.end]}`"
  }

  InputError { span, message: "expected {what}, but found {found}" }
}
