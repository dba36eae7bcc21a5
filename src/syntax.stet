// The syntax tree. Names are spans of the source.
import ./source { InputError, Span }

pub data Program { records: List<Record> = [], routines: List<Routine> = [] }

// `name: type`, or `name: modifier type`
pub data Declaration { name: Span, type_name: Span, modifier: Modifier? = none }

pub table Modifier | subject: Str {
  inplace          | "a field with a marked type"
  any              | "a parameter that's a record"
}

pub fn Modifier.misplaced(self, span: Span) -> InputError {
  InputError { span, message: "`{@name}` is only for {@subject}" }
}

pub fn Declaration.span(self) -> Span { @name.through(@type_name) }

pub data Record { name: Span, fields: List<Declaration> }

pub data Routine {
  name: Span,
  header: Span,
  parameters: List<Declaration>,
  result_type: Span?,
  body: List<Statement>?,  // This is none for a routine that's defined elsewhere.
  end: Span,               // This is the closing brace of its body.
}

pub data Statement { span: Span, action: Action }

pub type Action =
  | declare(Declaration, Expression?)
  | assign(variable: Span, Expression)
  | store(Access, Expression)
  | call(name: Span, arguments: List<Expression>)
  | leave(Expression?)  // In a routine with no result, this can only hold a call.
  | branch(arms: List<Arm>, otherwise: List<Statement>)
  | repeat(Arm)

// An `if`, an `else if` or a `while`, with its block.
pub data Arm { header: Span, condition: Expression, body: List<Statement> }

// `variable.field`
pub data Access { variable: Span, field: Span }

pub data Expression { span: Span, form: Form }

// An operand that `&`, `|` or `^` combines with all that's before it. `span` covers them both.
pub data Masking { operand: Expression, span: Span }

// How far the result of some arithmetic can outgrow its operands, from the least up.
pub type Growth = shrinks | carries | scales

// Byte order doesn't depend on which operator of a kind is used, so a run of arithmetic, of masks
// or of logic is just the list of its operands.
pub type Form =
  | number(u64)
  | all_ones  // This is `~0` or `-1`, at whatever width it's used.
  | variable
  | load(Access)
  | call(name: Span, arguments: List<Expression>)
  | arithmetic(List<Expression>, Growth)
  | mask(Expression, List<Masking>)
  | complement(Expression)
  | equality(Expression, Expression)
  | ordering(Expression, Expression)
  | logic(List<Expression>)

// Visits each statement of a block, and of the blocks inside it.
pub fn each_statement(block: [Statement], visit: fn(Statement)) {
  for statement in block {
    visit(statement)
    match statement.action {
      :branch(arms, otherwise) => {
        for arm in arms { each_statement(arm.body, visit) }
        each_statement(otherwise, visit)
      }
      :repeat(arm) => each_statement(arm.body, visit)
      :declare(_, _) | :assign(_, _) | :store(_, _) | :call(_, _) | :leave(_) => {}
    }
  }
}

// Visits the name and the arguments of each call or swap, apart from those in blocks.
pub fn Statement.each_call(self, visit: fn(Span, [Expression])) {
  match @action {
    :declare(_, none) | :leave(none) => {}
    :declare(_, some(value)) | :assign(_, value) | :store(_, value) | :leave(some(value)) =>
      value.each_call(visit)
    :call(name, arguments) => {
      visit(name, arguments)
      for argument in arguments { argument.each_call(visit) }
    }
    :branch(arms, _) => for arm in arms { arm.condition.each_call(visit) }
    :repeat(arm) => arm.condition.each_call(visit)
  }
}

pub fn Expression.each_call(self, visit: fn(Span, [Expression])) {
  if @form is :call(name, arguments) { visit(name, arguments) }
  match @form {
    :number(_) | :all_ones | :variable | :load(_) => {}
    :call(_, operands) | :arithmetic(operands, _) | :logic(operands) => for operand in operands {
      operand.each_call(visit)
    }
    :mask(first, rest) => {
      first.each_call(visit)
      for masking in rest { masking.operand.each_call(visit) }
    }
    :complement(operand) => operand.each_call(visit)
    :equality(left, right) | :ordering(left, right) => {
      left.each_call(visit)
      right.each_call(visit)
    }
  }
}
