// Random programs, in a form of their own, for the tests that compare the command with a model.
import random
import ./helpers { pick }

// On which kinds of machine a value's bytes are back to front: bit 0 is for little-endian machines,
// and bit 1 for big-endian ones.
pub type Layout = Int where 0 <= it < 4

pub table Field | declaration: Str | width: Int | mark: Layout? {
  be            | "be: be16"       | 16         | 1
  le            | "le: le16"       | 16         | 2
  n             | "n: host16"      | 16         | 0
  u             | "u: u16"         | 16         | none
  v             | "v: u16"         | 16         | none
  wide          | "wide: be32"     | 32         | 1
}

pub table Function | width: Int | reverses: Layout {
  ntohs            | 16         | 1
  htons            | 16         | 1
  le16toh          | 16         | 2
  bswap16          | 16         | 3
  ntohl            | 32         | 1
  htonl            | 32         | 1
}

pub type Variable = a | b | c

pub table Operator | symbol: Str {
  both             | "&"
  either           | "|"
  differ           | "^"
}

pub type Term =
  | zero
  | five
  | ones
  | variable(Variable)
  | field(Field)
  | swap(Function, Term)
  | plus_one(Term)
  | below_five(Term)
  | above_zero(Term)
  | equal(Term, Term)
  | mask(Operator, Term, Term)
  | flipped(Term)
  | call(routine: Size, Term, Term)

pub type Kind =
  | assign(Variable)
  | store(Field)
  | branch(List<Line>, List<Line>)
  | repeat(List<Line>)
  | leave

// Each line has one term, which is its value or its condition.
pub data Line { id: Size, kind: Kind, term: Term }

// Routine 0 is called from outside with `a`, and the others take `a` and `b`. A line whose id isn't
// in `kept` has zero for its term.
pub data Sample { routines: List<List<Line>>, kept: Set<Size> }

pub const routine_count = 3

pub fn Sample.term(self, line: Line) -> Term {
  if @kept.has(line.id) { line.term } else { :zero }
}

type Generator { rng: random.Rng, line_count: Size = 0 }

pub fn generate(seed: u64) -> Sample {
  var generator = Generator { rng: random.new(seed) }, routines = List<List<Line>>()
  for _ in 0..routine_count {
    var lines = generator.block(2)
    lines.push(generator.line(:leave))
    routines.push(lines)
  }

  Sample { routines, kept: Set.of(List.filled_by(generator.line_count, id => Size(id))) }
}

fn Generator.block(edit self, depth: Int) -> List<Line> {
  var lines = List<Line>()
  for _ in 0..=@rng.below(depth + 2) {
    kind: Kind = match @rng.below(if depth > 0 { 9 } else { 7 }) {
      0..=4 => :assign(pick(edit @rng, Variable.all))
      5 | 6 => :store(pick(edit @rng, Field.all))
      7 => :repeat(@block(depth - 1))
      else => {
        var taken = @block(depth - 1)
        if @rng.chance(0.3) { taken.push(@line(:leave)) }
        :branch(taken, if @rng.chance(0.5) { @block(depth - 1) } else { [] })
      }
    }

    lines.push(@line(kind))
  }

  lines
}

fn Generator.line(edit self, take kind: Kind) -> Line { @line_with(kind, @term(2)) }

fn Generator.line_with(edit self, take kind: Kind, take term: Term) -> Line {
  @line_count += 1
  Line { id: @line_count - 1, kind, term }
}

fn Generator.term(edit self, depth: Int) -> Term {
  match @rng.below(if depth > 0 { 29 } else { 12 }) {
    0 => pick(edit @rng, [Term.zero, :five, :ones])
    1..=7 => :variable(pick(edit @rng, Variable.all))
    8..=11 => :field(pick(edit @rng, Field.all))
    12..=15 => :swap(pick(edit @rng, Function.all), @term(depth - 1))
    16 => :plus_one(@term(depth - 1))
    17 => if @rng.chance(0.5) {
      :below_five(@term(depth - 1))
    } else {
      :above_zero(@term(depth - 1))
    }
    18 | 19 => :equal(@term(depth - 1), @term(depth - 1))
    20..=22 => :mask(pick(edit @rng, Operator.all), @operand(depth - 1), @operand(depth - 1))
    23 | 24 => {
      operand = @term(depth - 1)
      if operand == :zero { :ones } else { :flipped(operand) }
    }
    else => :call(1 + @rng.below(routine_count - 1), @term(depth - 1), @term(depth - 1))
  }
}

fn Generator.operand(edit self, depth: Int) -> Term {
  if @rng.chance(0.15) { pick(edit @rng, [Term.zero, :five, :ones]) } else { @term(depth) }
}

// In these programs `a` and `b` are mostly treated alike, and are often tested against each other.
pub fn generate_twins(seed: u64) -> Sample {
  var generator = Generator { rng: random.new(seed) }, routines = List<List<Line>>()
  for routine in 0..routine_count {
    var lines = if routine == 0 { generator.twins() } else { [] }
    lines.append(generator.twin_block(routine, 2))
    lines.push(generator.line_with(:assign(:c), generator.twin_test(routine)))
    lines.push(generator.line_with(:leave, if routine == 0 { :zero } else { generator.source() }))
    routines.push(lines)
  }

  Sample { routines, kept: Set.of(List.filled_by(generator.line_count, id => Size(id))) }
}

fn Generator.twin_block(edit self, routine: Size, depth: Int) -> List<Line> {
  var lines = List<Line>()
  for _ in 0..=@rng.below(depth + 1) {
    lines.append(match @rng.below(if depth > 0 { 16 } else { 9 }) {
      0..=5 => @twins()
      6 => [@line_with(:assign(pick(edit @rng, Variable.all)), @source())]
      7 => [@line_with(:assign(pick(edit @rng, Variable.all)), @twin_test(routine))]
      8 => [
        @line_with(:store(pick(edit @rng, [Field.u, :v])), :field(pick(edit @rng, [Field.be, :n]))),
      ]
      9 | 10 => [@line_with(:repeat(@twin_block(routine, depth - 1)), :zero)]
      else => [@twin_branch(routine, depth)]
    })
  }

  lines
}

fn Generator.twin_branch(edit self, routine: Size, depth: Int) -> Line {
  var taken = @twin_block(routine, depth - 1)
  if @rng.chance(0.1) { taken.push(@line_with(:leave, :zero)) }
  otherwise: List<Line> = match @rng.below(3) {
    0 => []
    1 => @twin_block(routine, depth - 1)
    else => [@twin_branch(routine, depth)]
  }

  @line_with(:branch(taken, otherwise), :zero)
}

fn Generator.twins(edit self) -> List<Line> {
  term = @source()
  [@line_with(:assign(:a), term), @line_with(:assign(:b), twin_of(term))]
}

fn twin_of(term: Term) -> Term {
  match term {
    :variable(:a) => :variable(:b)
    :field(:u) => :field(:v)
    :swap(function, operand) => :swap(function, twin_of(operand))
    :flipped(operand) => :flipped(twin_of(operand))
    else => term
  }
}

fn Generator.source(edit self) -> Term {
  match @rng.below(12) {
    0 => :zero
    10 => :flipped(:variable(:a))
    11 => :mask(
      pick(edit @rng, Operator.all),
      :variable(pick(edit @rng, Variable.all)),
      :variable(:b),
    )
    1..=4 => :field(pick(edit @rng, [Field.be, :le, :n, :u]))
    5 | 6 => :variable(pick(edit @rng, Variable.all))
    else => :swap(pick(edit @rng, [Function.ntohs, :le16toh, :bswap16]), :variable(:a))
  }
}

fn Generator.twin_test(edit self, routine: Size) -> Term {
  (left, right): (Term, Term) = match @rng.below(6) {
    0 => (@source(), @source())
    1 => (:variable(:b), :variable(:a))
    else => (:variable(:a), :variable(:b))
  }

  if routine == routine_count - 1 or @rng.chance(0.5) {
    return if @rng.chance(0.3) {
      :mask(pick(edit @rng, Operator.all), left, right)
    } else {
      :equal(left, right)
    }
  }

  :call(1 + @rng.below(routine_count - 1), left, right)
}

// A program's lines of text, each with the id of its Line, if it has one.
pub type Listing = List<(Text, Size?)>

pub fn Sample.listing(self) -> Listing {
  fields = Field.all.map(field => field.declaration).join(", ")
  var listing: Listing = [("record H \{ {fields} }", none)]
  for index, lines in @routines {
    // The calls with zeros keep the other routines from being called from outside.
    header = if index == 0 {
      "routine r0(h: H, a: u16) -> u16 \{ b: u16; r1(h, 0, 0); r2(h, 0, 0)"
    } else {
      "routine r{index}(h: H, a: u16, b: u16) -> u16 \{"
    }

    listing.push(("{header} c: u16", none))
    @write(lines, edit listing)
    listing.push(("}", none))
  }

  listing
}

pub fn Sample.text(self) -> Text { @listing().map(((text, _)) => text).join("\n") }

fn Sample.write(self, lines: [Line], edit listing: Listing) {
  for line in lines {
    term = spell(@term(line))
    match line.kind {
      :assign(variable) => listing.push(("{variable.name} = {term}", line.id))
      :store(field) => listing.push(("h.{field.name} = {term}", line.id))
      :leave => listing.push(("return {term}", line.id))
      :repeat(body) => {
        listing.push(("while {term} \{", line.id))
        @write(body, edit listing)
        listing.push(("}", none))
      }
      :branch(taken, otherwise) => {
        listing.push(("if {term} \{", line.id))
        @write(taken, edit listing)
        is_else_if = otherwise is [Line { kind: :branch(_, _), .. }]
        listing.push((if is_else_if { "} else" } else { "} else \{" }, none))
        @write(otherwise, edit listing)
        if not is_else_if { listing.push(("}", none)) }
      }
    }
  }
}

fn spell(term: Term) -> Text {
  match term {
    :zero => "0"
    :five => "5"
    :ones => "~0"
    :variable(variable) => variable.name
    :field(field) => "h.{field.name}"
    :swap(function, operand) => "{function.name}({spell(operand)})"
    :plus_one(operand) => "({spell(operand)} + 1)"
    :below_five(operand) => "({spell(operand)} < 5)"
    :above_zero(operand) => "({spell(operand)} > 0)"
    :equal(left, right) => "({spell(left)} == {spell(right)})"
    :mask(operator, left, right) => "({spell(left)} {operator.symbol} {spell(right)})"
    :flipped(operand) => "~{spell(operand)}"
    :call(routine, a, b) => "r{routine}(h, {spell(a)}, {spell(b)})"
  }
}
