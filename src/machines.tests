// Runs the programs that pass, with real bytes, on a little-endian machine and a big-endian one.
import random
import ./helpers { Analysis, analyze, pick }
import ./model { reported_chains }
import ./order { Order }
import ./random_samples { Field, Layout, Line, Sample, Term, generate, generate_twins }

data Number { bits: u32, width: Int }

type Computer {
  sample: read Sample,
  is_big_endian: Bool,
  layouts: List<Layout>,  // These are for the fields, the outside argument and the result.
  fields: List<u32>,      // These are the numbers that the fields mean, whatever their layout.
  decisions: List<Bool> = [],
  fuel: Int = 40,
}

fn Computer.turn(self, number: Number, layout: Layout) -> Number {
  if (layout & if @is_big_endian { 2 } else { 1 }) == 0 { return number }
  Number { ..number, bits: number.bits.swap_bytes() >> (32 - number.width) }
}

fn resized(number: Number, width: Int) -> Number {
  Number { bits: u32(u64(number.bits) % (u64(1) << width)), width }
}

// Loops and recursion stop when the fuel runs out.
fn Computer.spend(edit self) -> Bool {
  @fuel -= 1
  @fuel > 0
}

fn Computer.decide(edit self, line: Line, variables: [Number; 3]) -> Bool {
  is_true = @evaluate(@sample.term(line), variables).bits != 0
  @decisions.push(is_true)
  is_true
}

// Returns the routine's result, if the block returns.
fn Computer.run(edit self, lines: [Line], edit variables: [Number; 3]) -> Number? {
  for line in lines {
    match line.kind {
      :assign(variable) =>
        variables[Int(variable)] = resized(@evaluate(@sample.term(line), variables), 16)
      :store(field) => {
        stored = resized(@evaluate(@sample.term(line), variables), field.width)
        @fields[Int(field)] = @turn(stored, @layouts[Int(field)]).bits
      }
      :leave => return resized(@evaluate(@sample.term(line), variables), 16)
      :branch(taken, otherwise) => {
        block = if @decide(line, variables) { taken[..] } else { otherwise[..] }
        if @run(block, edit variables) is some(result) { return result }
      }
      :repeat(body) => while @decide(line, variables) and @spend() {
        if @run(body, edit variables) is some(result) { return result }
      }
    }
  }

  none
}

fn truth(is_true: Bool) -> Number {
  Number { bits: if is_true { 1 } else { 0 }, width: 8 }
}

fn Computer.evaluate(edit self, term: Term, variables: [Number; 3]) -> Number {
  match term {
    :zero => Number { bits: 0, width: 16 }
    :five => Number { bits: 5, width: 16 }
    :ones => Number { bits: u32.max_value(), width: 8 }  // It's cut to the width where it's used.
    :variable(variable) => variables[Int(variable)]
    :field(field) =>
      @turn(Number { bits: @fields[Int(field)], width: field.width }, @layouts[Int(field)])
    :swap(function, operand) =>
      @turn(resized(@evaluate(operand, variables), function.width), function.reverses)
    :plus_one(operand) => {
      number = @evaluate(operand, variables)
      resized(Number { ..number, bits: number.bits +% 1 }, number.width)
    }
    :below_five(operand) => truth(@evaluate(operand, variables).bits < 5)
    :above_zero(operand) => truth(@evaluate(operand, variables).bits > 0)
    :equal(left, right) => {
      (first, second) = (@evaluate(left, variables), @evaluate(right, variables))
      width = max(first.width, second.width)
      truth(resized(first, width) == resized(second, width))
    }
    :mask(operator, left, right) => {
      (first, second) = (@evaluate(left, variables), @evaluate(right, variables))
      bits = match operator {
        :both => first.bits & second.bits
        :either => first.bits | second.bits
        :differ => first.bits ^ second.bits
      }

      resized(Number { bits, width: 32 }, max(first.width, second.width))
    }
    :flipped(operand) => {
      number = @evaluate(operand, variables)
      resized(Number { ..number, bits: ~number.bits }, number.width)
    }
    :call(routine, a, b) => @call(routine, @evaluate(a, variables), @evaluate(b, variables))
  }
}

fn Computer.call(edit self, routine: Size, a: Number, b: Number) -> Number {
  zero = Number { bits: 0, width: 16 }
  if not @spend() { return zero }
  var variables = [resized(a, 16), resized(b, 16), zero]
  @run(@sample.routines[routine], edit variables) else panic("a routine ends by returning")
}

table layout_of(order: Order) -> Layout {
  :host     => 0
  :big      => 1
  :little   => 2
  :reversed => 3
}

// Returns the layouts of the fields, the outside argument and the result that goes outside.
fn inferred_layouts(sample: Sample) -> List<Layout> {
  Analysis { graph, inferred, .. } = analyze(sample.text())
  result = graph.labels.first_where(label => label.kind == :result)?.node
    else panic("the first routine has a result")
  (graph.places.keys().filter(place => place != result) + [result]).map(node => {
    fact = inferred.solution.first_held(node) else return 0  // It's always zero.
    layout_of(inferred.solution.facts[fact].belief.order)
  })
}

fn compare_machines(take original: Sample, seed: u64) {
  var sample = original, rng = random.new(seed)
  while reported_chains(sample) is [first, ..] { sample.kept.swap_remove(first[first.size - 1]) }
  layouts = inferred_layouts(sample)
  expect layouts.size == Field.all.size + 2

  for _ in 0..8 {
    // Few numbers, so that some are equal, and each is another one back to front.
    numbers =
      List.filled_by(layouts.size, _ => pick(edit rng, [u32(0), 4, 5, 0x0400, 0x0500, 0xffff]))
    outcomes = [false, true].map(is_big_endian => {
      var computer = Computer { sample, is_big_endian, layouts, fields: numbers }
      argument = computer.turn(Number { bits: numbers[6], width: 16 }, layouts[6])
      result = computer.call(0, argument, Number { bits: 0, width: 16 })
      (computer.fields, computer.decisions, computer.turn(result, layouts[7]))
    })

    expect outcomes[0] == outcomes[1]
  }
}

test "a program that passes does the same on both kinds of machine" (seed: u64) {
  compare_machines(generate(seed), seed)
}

test "so does one whose values change order together" (seed: u64) {
  compare_machines(generate_twins(seed), seed)
}
