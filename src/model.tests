// Compares the command with a slow model that shares no code with it. The model tries every order
// for the unmarked fields and the outside argument, and runs each call again for its own arguments.
import ./helpers { report_of }
import ./samples { Field, Layout, Line, Sample, Term, generate, routine_count }

// Bit n is set if the value can have layout n. Zero has no bits.
type Layouts = Int

const only_host: Layouts = 1

data Value { layouts: Layouts, width: Int }

type Model {
  sample: read Sample,
  unmarked: [Layout; 2],
  // Two kinds of equality test are left open, so the command has to fall between the answers with
  // and without this. In one, both sides can have several orders, which may go together. In the
  // other, the wider side is always zero, which the command doesn't see after a join or a call.
  is_lenient: Bool,
  results: Map<(Size, Layouts, Layouts), Layouts> = Map(),
  is_outermost: Bool = false,  // The routine that's running was called from outside.
  is_wrong: Bool = false,
}

fn can_be_right(sample: Sample, is_lenient: Bool) -> Bool {
  for choice in 0..64 {
    var model = Model { sample, unmarked: [choice % 4, choice / 4 % 4], is_lenient }
    model.results[(0, 1 << (choice / 16), 0)] = 0
    for routine in 1..routine_count { model.results[(routine, 0, 0)] = 0 }
    while not model.is_wrong {
      before = copy model.results
      for (routine, a, b), _ in before {
        var variables = [a, b, 0], result = 0
        model.is_outermost = routine == 0
        _ = model.run(sample.routines[routine], edit variables, edit result)
        if model.is_outermost and result.count_ones() > 1 { model.is_wrong = true }
        model.results[(routine, a, b)] = result
      }

      if model.results == before and not model.is_wrong { return true }
    }
  }

  false
}

// Returns whether the block's end is reached.
fn Model.run(edit self, lines: [Line], edit variables: [Layouts; 3], edit result: Layouts) -> Bool {
  for line in lines {
    value = @evaluate(@sample.term(line), variables)
    match line.kind {
      :assign(variable) => variables[Int(variable)] = @resize(value, 16)
      :store(field) => if @sample.term(line) != :ones {
        @require_only(@resize(value, field.width), @layouts_of(field))
      }
      :leave => {
        if not (@is_outermost and @sample.term(line) == :ones) { result |= @resize(value, 16) }
        return false
      }
      :branch(taken, otherwise) => {
        var first = copy variables
        goes_on = @run(taken, edit first, edit result)
        _ = @run(otherwise, edit variables, edit result)
        if goes_on {
          for at in 0..3 { variables[at] |= first[at] }
        }
      }
      :repeat(body) => loop {
        var after = copy variables
        _ = @run(body, edit after, edit result)
        for at in 0..3 { after[at] |= variables[at] }
        if after == variables { break }
        variables = after
        _ = @evaluate(@sample.term(line), variables)
      }
    }
  }

  true
}

fn Model.evaluate(edit self, term: Term, variables: [Layouts; 3]) -> Value {
  truth = Value { layouts: only_host, width: 8 }
  match term {
    :zero => Value { layouts: 0, width: 8 }
    :five | :ones => Value { layouts: only_host, width: 8 }
    :variable(variable) => Value { layouts: variables[Int(variable)], width: 16 }
    :field(field) => Value { layouts: @layouts_of(field), width: field.width }
    :swap(function, operand) => {
      before = @resize(@evaluate(operand, variables), function.width)
      var layouts = 0
      for layout in 0..4 {
        layouts |= ((before >> layout) & 1) << (layout ^ function.reverses)
      }

      Value { layouts, width: function.width }
    }
    :plus_one(operand) => {
      value = @evaluate(operand, variables)
      @require_only(value.layouts, only_host)
      Value { layouts: only_host, width: value.width }
    }
    :below_five(operand) => {
      @require_only(@evaluate(operand, variables).layouts, only_host)
      truth
    }
    :above_zero(operand) => {
      _ = @evaluate(operand, variables)
      truth
    }
    :equal(left, right) => {
      (first, second) = (@evaluate(left, variables), @evaluate(right, variables))
      if left != :ones and right != :ones { @compare(first, second) }
      truth
    }
    :call(routine, a, b) => {
      key = (routine, @resize(@evaluate(a, variables), 16), @resize(@evaluate(b, variables), 16))
      Value { layouts: @results.get_or_insert(key, 0), width: 16 }
    }
  }
}

fn Model.compare(edit self, left: Value, right: Value) {
  width = max(left.width, right.width)
  has_zero = left.layouts == 0 or right.layouts == 0
  if has_zero and @is_lenient { return }
  (first, second) = (@resize(left, width), @resize(right, width))
  if has_zero { return }
  if first != second or not (@is_lenient or first.is_power_of_two()) { @is_wrong = true }
}

fn Model.resize(edit self, value: Value, width: Int) -> Layouts {
  if value.width != width { @require_only(value.layouts, only_host) }
  value.layouts
}

fn Model.require_only(edit self, layouts: Layouts, allowed: Layouts) {
  if (layouts & ~allowed) != 0 { @is_wrong = true }
}

fn Model.layouts_of(self, field: Field) -> Layouts {
  1 << (field.mark else @unmarked[if field == :u { 0 } else { 1 }])
}

// Returns the ids of each reported chain's lines, and checks that it quotes them truly.
pub fn reported_chains(sample: Sample) -> List<List<Size>> {
  listing = sample.listing()
  var chains = List<List<Size>>()
  for line in report_of(sample.text()).lines() {
    if line.starts_with("in:") { chains.push([]) }
    (number, some(rest)) = (line.strip_prefix("  in:") else continue).cut(':') else continue
    (text, id) = listing[(number.to_int() else panic("a row starts with its line")) - 1]
    if not text.contains(rest.cut('#').0.trim()) { panic("a row quotes its line") }
    if id is some(known) { chains[chains.size - 1].push(known) }
  }

  chains
}

// Most random programs are wrong, so this drops one faulty line at a time until the rest passes.
test "the verdict is the model's, and each chain is a contradiction by itself" (seed: u64) {
  var sample = generate(seed)
  loop {
    chains = reported_chains(sample)
    if chains.is_empty() { break }
    for ids in [chains[0], chains[chains.size - 1]] {
      expect not can_be_right(Sample { ..sample, kept: Set.of(ids) }, is_lenient: false)
    }

    expect not can_be_right(sample, is_lenient: false)
    expect sample.kept.swap_remove(chains[0][chains[0].size - 1])
  }

  expect can_be_right(sample, is_lenient: true)
}
