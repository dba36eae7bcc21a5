// Compares the command with a slow model that shares no code with it. The model tries every order
// for the unmarked fields and the outside argument. It follows each path by itself, and runs each
// call again for its own arguments.
import ./helpers { report_of }
import ./helpers_reports { findings_in }
import ./random_samples {
  Field, Layout, Line, Sample, Term, generate, generate_twins, routine_count,
}

// Bit n is set if the value can have layout n. Zero has no bits.
type Layouts = Int

const only_host: Layouts = 1

// This bit is for a number such as 0xffff that was made of zero. It has no layout at its own width.
const any_layout: Layouts = 16

data Value { layouts: Layouts, width: Int }

// The variables on one path, so each has at most one layout.
type Variables = [Layouts; 3]

// A routine and its arguments.
type Call = (Size, Layouts, Layouts)

type Model {
  sample: read Sample,
  unmarked: [Layout; 2],
  // Two kinds of equality test are left open, so the command has to fall between the answers with
  // and without this. In one, a side has come back from a call, and may count as independent of the
  // other. In the other, the wider side is zero, which the command doesn't see after a join or a
  // call.
  is_lenient: Bool,
  results: Map<Call, Layouts> = Map(),
  // What each call in the code gives on any path. It's known by its line and its place there.
  results_on_any_path: Map<(Call, Size, Int), Layouts> = Map(),
  running: Call = (0, 0, 0),
  line: Size = 0,
  calls_in_line: Int = 0,
  is_wrong: Bool = false,
}

fn can_be_right(sample: Sample, is_lenient: Bool) -> Bool {
  for choice in 0..64 {
    var model = Model { sample, unmarked: [choice % 4, choice / 4 % 4], is_lenient }
    model.results[(0, 1 << (choice / 16), 0)] = 0
    for routine in 1..routine_count { model.results[(routine, 0, 0)] = 0 }
    while not model.is_wrong {
      before = (copy model.results, copy model.results_on_any_path)
      for (routine, a, b), _ in before.0 {
        model.running = (routine, a, b)
        _ = model.run(sample.routines[routine], Set.of([[a, b, 0]]))

        // An outside caller needs one order.
        if routine == 0 and (model.results[model.running] & ~any_layout).count_ones() > 1 {
          model.is_wrong = true
        }
      }

      if (model.results, model.results_on_any_path) == before and not model.is_wrong { return true }
    }
  }

  false
}

// Each layout that a value can have, by itself.
fn each_layout(layouts: Layouts) -> List<Layouts> {
  if layouts == 0 { [0] } else { [1, 2, 4, 8, any_layout].filter(bit => (layouts & bit) != 0) }
}

// Takes the paths that reach the block, and returns those that reach its end.
fn Model.run(edit self, lines: [Line], start: Set<Variables>) -> Set<Variables> {
  var paths = copy start
  for line in lines {
    if @is_wrong { break }
    values = @evaluate_line(line, paths)
    match line.kind {
      :assign(variable) => {
        paths = Set()
        for (variables, value) in values {
          for layout in each_layout(@resize(value, 16)) {
            var after = copy variables
            after[Int(variable)] = layout
            paths.add(after)
          }
        }
      }
      :store(field) => for (_, value) in values {
        if @sample.term(line) == :ones { continue }
        @require_only(@resize(value, field.width), @layouts_of(field))
      }
      :leave => {
        if @running.0 == 0 and @sample.term(line) == :ones { return Set() }
        for (_, value) in values {
          layouts = @resize(value, 16)
          @results[@running] |= layouts
        }

        return Set()
      }
      :branch(taken, otherwise) => paths = @run(taken, paths).union(@run(otherwise, paths))
      :repeat(body) => loop {
        after = @run(body, paths).union(paths)
        if after.size == paths.size { break }
        paths = after
        _ = @evaluate_line(line, paths)
      }
    }
  }

  paths
}

fn Model.evaluate_line(edit self, line: Line, paths: Set<Variables>) -> List<(Variables, Value)> {
  var values = List<(Variables, Value)>()
  for variables in paths {
    @line = line.id
    @calls_in_line = 0
    values.push((variables, @evaluate(@sample.term(line), variables)))
  }

  values
}

fn Model.evaluate(edit self, term: Term, variables: Variables) -> Value {
  truth = Value { layouts: only_host, width: 8 }
  match term {
    :zero => Value { layouts: 0, width: 8 }
    :five | :ones => Value { layouts: only_host, width: 8 }
    :variable(variable) => Value { layouts: variables[Int(variable)], width: 16 }
    :field(field) => Value { layouts: @layouts_of(field), width: field.width }
    :swap(function, operand) => {
      before = @resize(@evaluate(operand, variables), function.width)
      var layouts = before & any_layout
      for layout in 0..4 {
        layouts |= ((before >> layout) & 1) << (layout ^ function.reverses)
      }

      Value { layouts, width: function.width }
    }
    :plus_one(operand) => {
      value = @evaluate(operand, variables)
      @require_only(value.layouts, only_host)
      Value { layouts: only_host, width: value.width }
    }
    :below_five(operand) => {
      @require_only(@evaluate(operand, variables).layouts, only_host)
      truth
    }
    :above_zero(operand) => {
      _ = @evaluate(operand, variables)
      truth
    }
    :equal(left, right) => {
      (first, second) = (@evaluate(left, variables), @evaluate(right, variables))
      if left != :ones and right != :ones { @compare(first, second) }
      truth
    }
    :mask(_, left, right) => @mask(left, right, variables)
    :flipped(operand) => if is_plain(operand) {
      truth
    } else {
      flipped(@evaluate(operand, variables))
    }
    :call(routine, a, b) => {
      (first, second) = (@evaluate(a, variables), @evaluate(b, variables))
      Value { layouts: @call(routine, @resize(first, 16), @resize(second, 16)), width: 16 }
    }
  }
}

fn is_plain(term: Term) -> Bool {
  match term {
    :zero | :five | :ones => true
    :variable(_) | :field(_) | :swap(_, _) | :call(_, _, _) => false
    :plus_one(operand) | :below_five(operand) | :above_zero(operand) | :flipped(operand) =>
      is_plain(operand)
    :equal(left, right) | :mask(_, left, right) => is_plain(left) and is_plain(right)
  }
}

fn flipped(value: Value) -> Value {
  if value.layouts == 0 { Value { ..value, layouts: any_layout } } else { value }
}

fn Model.mask(edit self, left: Term, right: Term, variables: Variables) -> Value {
  (first, second) = (@evaluate(left, variables), @evaluate(right, variables))
  width = max(first.width, second.width)
  for (number, other, value) in [(left, right, second), (right, left, first)] {
    if not is_plain(number) { continue }
    if number == :zero and not is_plain(other) { return value }
    if number == :ones and not is_plain(other) { return flipped(value) }
    @require_only(value.layouts, only_host)
    return Value { layouts: only_host, width }
  }

  layouts = [@resize(first, width), @resize(second, width)]
  @require_alike(layouts[0], layouts[1])

  // If one operand always has a layout, so has the result.
  is_ordered = layouts.any(it => it != 0 and (it & any_layout) == 0)
  all = layouts[0] | layouts[1]
  Value { layouts: if is_ordered { all & ~any_layout } else { all }, width }
}

fn Model.call(edit self, routine: Size, first: Layouts, second: Layouts) -> Layouts {
  var layouts = 0
  for a in each_layout(first) {
    for b in each_layout(second) { layouts |= @results.get_or_insert((routine, a, b), 0) }
  }

  if @is_lenient { return layouts }
  @calls_in_line += 1
  edit on_any_path = @results_on_any_path.get_or_insert((@running, @line, @calls_in_line), 0)
  on_any_path |= layouts
  on_any_path
}

fn Model.compare(edit self, left: Value, right: Value) {
  width = max(left.width, right.width)
  has_zero = left.layouts == 0 or right.layouts == 0
  if has_zero and @is_lenient { return }
  (first, second) = (@resize(left, width), @resize(right, width))
  @require_alike(first, second)
}

fn Model.require_alike(edit self, left: Layouts, right: Layouts) {
  (first, second) = (left & ~any_layout, right & ~any_layout)
  if first == 0 or second == 0 { return }
  if first != second or not first.is_power_of_two() { @is_wrong = true }
}

fn Model.resize(edit self, value: Value, width: Int) -> Layouts {
  if value.width == width { return value.layouts }
  @require_only(value.layouts, only_host)
  if value.layouts == 0 { 0 } else { only_host }
}

fn Model.require_only(edit self, layouts: Layouts, allowed: Layouts) {
  if (layouts & ~allowed & ~any_layout) != 0 { @is_wrong = true }
}

fn Model.layouts_of(self, field: Field) -> Layouts {
  1 << (field.mark else @unmarked[if field == :u { 0 } else { 1 }])
}

// Returns the ids of each reported chain's lines, and checks that it quotes them truly.
pub fn reported_chains(sample: Sample) -> List<List<Size>> {
  listing = sample.listing()
  findings_in(sample.text()).map(finding => finding.rows.filter_map(row => {
    (text, id) = listing[row.line - 1]
    if not text.contains(row.code) { panic("a row quotes its line") }
    id
  }))
}

// Most random programs are wrong, so this drops one faulty line at a time until the rest passes.
fn compare_with_model(take original: Sample) {
  var sample = original
  loop {
    chains = reported_chains(sample)
    if chains.is_empty() { break }
    for ids in [chains[0], chains[chains.size - 1]] {
      expect not can_be_right(Sample { ..sample, kept: Set.of(ids) }, is_lenient: false)
    }

    expect not can_be_right(sample, is_lenient: false)
    expect sample.kept.swap_remove(chains[0][chains[0].size - 1])
  }

  expect can_be_right(sample, is_lenient: true)
}

test "the verdict is the model's, and each chain is a contradiction by itself" (seed: u64) {
  compare_with_model(generate(seed))
}

test "so they are for values that change order together, with each chain on one path" (seed: u64) {
  compare_with_model(generate_twins(seed))
}

// Arithmetic asks what masks and `~` once did. Each sample is cut down until that passes.
test "a program that passes with arithmetic for its masks passes with the masks" (
  seed: u64,
  are_twins: Bool,
) {
  var sample = if are_twins { generate_twins(seed) } else { generate(seed) }
  loop {
    sums = sample.text()
      .replace("~0", "-1")
      .replace("~", "-")
      .replace("&", "+")
      .replace("|", "+")
      .replace("^", "+")
    [first, ..] = findings_in(sums) else break
    expect sample.kept.swap_remove(try sample.listing()[first.position.line - 1].1)
  }

  expect report_of(sample.text()) == ""
}
