// The syntax tree. Names are spans of the source.
import ./source { InputError, Span }

pub data Program { records: List<Record> = [], routines: List<Routine> = [] }

// `name: type`, or `name: modifier type`
pub data Declaration { name: Span, type_name: Span, modifier: Modifier? = none }

pub table Modifier | subject: Str {
  inplace          | "a field with a marked type"
  any              | "a parameter that's a record"
}

pub fn Modifier.misplaced(self, span: Span) -> InputError {
  InputError { span, message: "`{@name}` is only for {@subject}" }
}

pub fn Declaration.span(self) -> Span { @name.through(@type_name) }

pub data Record { name: Span, fields: List<Declaration> }

pub data Routine {
  name: Span,
  header: Span,
  parameters: List<Declaration>,
  result_type: Span?,
  body: List<Statement>?,  // This is none for a routine that's defined elsewhere.
}

pub data Statement { span: Span, action: Action }

pub type Action =
  | declare(Declaration, Expression?)
  | assign(variable: Span, Expression)
  | store(Access, Expression)
  | call(name: Span, arguments: List<Expression>)
  | leave(Expression?)
  | branch(arms: List<Arm>, otherwise: List<Statement>)
  | repeat(Arm)

// An `if`, an `else if` or a `while`, with its block.
pub data Arm { header: Span, condition: Expression, body: List<Statement> }

// `variable.field`
pub data Access { variable: Span, field: Span }

pub data Expression { span: Span, form: Form }

// Byte order doesn't depend on which operator is used or how tightly it binds, so a run of
// arithmetic or of logic is just the list of its operands.
pub type Form =
  | number(u64)
  | all_ones  // This is `~0` or `-1`, at whatever width it's used.
  | variable
  | load(Access)
  | call(name: Span, arguments: List<Expression>)
  | arithmetic(List<Expression>)
  | equality(Expression, Expression)
  | ordering(Expression, Expression)
  | logic(List<Expression>)
