// Random programs, in a form of their own, for the tests that compare the command with a model.
import random

// On which kinds of machine a value's bytes are back to front: bit 0 is for little-endian machines,
// and bit 1 for big-endian ones.
pub type Layout = Int where 0 <= it < 4

pub table Field | declaration: Str | width: Int | mark: Layout? {
  be            | "be: be16"       | 16         | 1
  le            | "le: le16"       | 16         | 2
  n             | "n: host16"      | 16         | 0
  u             | "u: u16"         | 16         | none
  v             | "v: u16"         | 16         | none
  wide          | "wide: be32"     | 32         | 1
}

pub table Function | width: Int | reverses: Layout {
  ntohs            | 16         | 1
  htons            | 16         | 1
  le16toh          | 16         | 2
  bswap16          | 16         | 3
  ntohl            | 32         | 1
  htonl            | 32         | 1
}

pub type Variable = a | b | c

pub type Term =
  | zero
  | five
  | ones
  | variable(Variable)
  | field(Field)
  | swap(Function, Term)
  | plus_one(Term)
  | below_five(Term)
  | above_zero(Term)
  | equal(Term, Term)
  | call(routine: Size, Term, Term)

pub type Kind =
  | assign(Variable)
  | store(Field)
  | branch(List<Line>, List<Line>)
  | repeat(List<Line>)
  | leave

// Each line has one term, which is its value or its condition.
pub data Line { id: Size, kind: Kind, term: Term }

// Routine 0 is called from outside with `a`, and the others take `a` and `b`. A line whose id isn't
// in `kept` has zero for its term.
pub data Sample { routines: List<List<Line>>, kept: Set<Size> }

pub const routine_count = 3

pub fn Sample.term(self, line: Line) -> Term {
  if @kept.has(line.id) { line.term } else { :zero }
}

type Generator { rng: random.Rng, line_count: Size = 0 }

pub fn generate(seed: u64) -> Sample {
  var generator = Generator { rng: random.new(seed) }, routines = List<List<Line>>()
  for _ in 0..routine_count {
    var lines = generator.block(2)
    lines.push(generator.line(:leave))
    routines.push(lines)
  }

  Sample { routines, kept: Set.of(List.filled_by(generator.line_count, id => Size(id))) }
}

fn Generator.pick<T: Copy>(edit self, choices: [T]) -> T { choices[@rng.below(choices.size)] }

fn Generator.block(edit self, depth: Int) -> List<Line> {
  var lines = List<Line>()
  for _ in 0..=@rng.below(depth + 2) {
    kind: Kind = match @rng.below(if depth > 0 { 9 } else { 7 }) {
      0..=4 => :assign(@pick(Variable.all))
      5 | 6 => :store(@pick(Field.all))
      7 => :repeat(@block(depth - 1))
      else => {
        var taken = @block(depth - 1)
        if @rng.chance(0.3) { taken.push(@line(:leave)) }
        :branch(taken, if @rng.chance(0.5) { @block(depth - 1) } else { [] })
      }
    }

    lines.push(@line(kind))
  }

  lines
}

fn Generator.line(edit self, take kind: Kind) -> Line {
  @line_count += 1
  Line { id: @line_count - 1, kind, term: @term(2) }
}

fn Generator.term(edit self, depth: Int) -> Term {
  match @rng.below(if depth > 0 { 24 } else { 12 }) {
    0 => @pick([Term.zero, :five, :ones])
    1..=7 => :variable(@pick(Variable.all))
    8..=11 => :field(@pick(Field.all))
    12..=15 => :swap(@pick(Function.all), @term(depth - 1))
    16 => :plus_one(@term(depth - 1))
    17 => if @rng.chance(0.5) {
      :below_five(@term(depth - 1))
    } else {
      :above_zero(@term(depth - 1))
    }
    18 | 19 => :equal(@term(depth - 1), @term(depth - 1))
    else => :call(1 + @rng.below(routine_count - 1), @term(depth - 1), @term(depth - 1))
  }
}

// A program's lines of text, each with the id of its Line, if it has one.
pub type Listing = List<(Text, Size?)>

pub fn Sample.listing(self) -> Listing {
  fields = Field.all.map(field => field.declaration).join(", ")
  var listing: Listing = [("record H \{ {fields} }", none)]
  for index, lines in @routines {
    // The calls with zeros keep the other routines from being called from outside.
    header = if index == 0 {
      "routine r0(h: H, a: u16) -> u16 \{ b: u16; r1(h, 0, 0); r2(h, 0, 0)"
    } else {
      "routine r{index}(h: H, a: u16, b: u16) -> u16 \{"
    }

    listing.push(("{header} c: u16", none))
    @write(lines, edit listing)
    listing.push(("}", none))
  }

  listing
}

pub fn Sample.text(self) -> Text { @listing().map(((text, _)) => text).join("\n") }

fn Sample.write(self, lines: [Line], edit listing: Listing) {
  for line in lines {
    term = spell(@term(line))
    match line.kind {
      :assign(variable) => listing.push(("{variable.name} = {term}", line.id))
      :store(field) => listing.push(("h.{field.name} = {term}", line.id))
      :leave => listing.push(("return {term}", line.id))
      :repeat(body) => {
        listing.push(("while {term} \{", line.id))
        @write(body, edit listing)
        listing.push(("}", none))
      }
      :branch(taken, otherwise) => {
        listing.push(("if {term} \{", line.id))
        @write(taken, edit listing)
        listing.push(("} else \{", none))
        @write(otherwise, edit listing)
        listing.push(("}", none))
      }
    }
  }
}

fn spell(term: Term) -> Text {
  match term {
    :zero => "0"
    :five => "5"
    :ones => "~0"
    :variable(variable) => variable.name
    :field(field) => "h.{field.name}"
    :swap(function, operand) => "{function.name}({spell(operand)})"
    :plus_one(operand) => "({spell(operand)} + 1)"
    :below_five(operand) => "({spell(operand)} < 5)"
    :above_zero(operand) => "({spell(operand)} > 0)"
    :equal(left, right) => "({spell(left)} == {spell(right)})"
    :call(routine, a, b) => "r{routine}(h, {spell(a)}, {spell(b)})"
  }
}
