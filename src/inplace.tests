// Compares the command with a slow model of fields that are converted in place, on the programs of
// random_packets.tests. It shares just the parser. It follows each path by itself, and runs each
// call again for the orders that its records have.
import random
import ./helpers { analyze, pick, report_of, source_of, with_packets }
import ./helpers_reports { Finding, Position, complaints, edited, findings_in }
import ./parser
import ./random_packets { packet_program, routine_count }
import ./source { Source, Span }
import ./syntax { Arm, Expression, Program, Statement }

// This is a layout, as in random_samples.tests, or else one of these two.
type Cell = u8
const zero: Cell = 4
const ones: Cell = 5

const cell_names: List<Text> = ["a.len", "a.off", "b.len", "b.off", "own.len", "own.off", "x"]
const declared: [Cell; 2] = [1, 0]

type State = [Cell; 7]
type Records = [Cell; 4]

// A value that's wrong somewhere. An insertion doesn't change how far that is from the line's end.
// An equality test or a mask has no name.
data Fault { line: Text, from_end: Int, name: Text }

type Model {
  source: Source,
  program: Program,
  kept_lines: Set<Text>?,  // The statements and conditions on other lines do nothing.
  // If a mask's operands disagree, its result has the left one's order. It may have the right one's
  // too, so the command has to fall between the answers with and without this.
  takes_both: Bool,
  exits: Map<(Int, Records), Set<Records>> = Map(),
  returns: List<(Span, State)> = [],
  faults: Set<Fault> = Set(),
}

fn faults_in(
  text: Str,
  takes_both: Bool = false,
  take kept_lines: Set<Text>? = none,
) -> Set<Fault> {
  input = source_of(text)
  var model = Model { program: parser.parse(input), source: input, kept_lines, takes_both }
  from_outside: Records = [declared[0], declared[1], declared[0], declared[1]]
  outer = List.filled_by(routine_count, routine => is_called_from_outside(text, routine))
  for routine in 0..routine_count {
    // A chain needn't show the calls that lead to its routine.
    if model.kept_lines is not none { model.exits[(routine, [zero; 4])] = Set() }
    if outer[routine] { model.exits[(routine, from_outside)] = Set() }
  }

  loop {
    before = copy model.exits
    for (routine, records), _ in before {
      model.run_routine(routine, records, is_outermost: outer[routine] and records == from_outside)
    }

    if model.exits == before { return take model.faults }
  }
}

// Whether it leads back to every routine that leads to it.
fn is_called_from_outside(text: Str, routine: Int) -> Bool {
  bodies = text.split_text("own: Ip")[1..].map(code => "{code.cut_text("routine").0}")
  leads = List.filled_by(routine_count, caller => {
    var reached = Set.of([caller])
    for _ in 0..routine_count {
      for callee in 0..routine_count {
        if reached.any(known => bodies[known].contains("r{callee}(")) { reached.add(callee) }
      }
    }

    reached
  })

  List
    .filled_by(routine_count, caller => caller)
    .all(caller => not leads[caller].has(routine) or leads[routine].has(caller))
}

fn Model.run_routine(edit self, index: Int, records: Records, is_outermost: Bool) {
  routine = copy @program.routines[index + 2]
  start: State = [records[0], records[1], records[2], records[3], zero, zero, zero]
  for state in @run(routine.body else [], Set.of([start])) { @returns.push((routine.end, state)) }
  for (span, state) in replace(edit @returns, []) {
    @exits[(index, records)].add([state[0], state[1], state[2], state[3]])
    for at, parameter in routine.parameters {
      if is_outermost and parameter.modifier is none { @hand_over(span, state, 2 * at) }
    }
  }
}

fn Model.hand_over(edit self, span: Span, state: State, first: Int) {
  for at in 0..2 {
    @need(span, cell_names[first + at], state[first + at], declared[at])
  }
}

fn Model.need(edit self, span: Span, name: Str, cell: Cell, layout: Cell) {
  if cell >= zero or cell == layout { return }
  from_end = @source.text[span.start..].find_or_end('\n')
  @faults.add(Fault { line: @source.line_label(span), from_end, name })
}

fn Model.is_kept(self, span: Span) -> Bool {
  @kept_lines is not some(lines) or lines.has(@source.line_label(span))
}

// Takes the paths that reach the block, and returns those that reach its end.
fn Model.run(edit self, block: [Statement], start: Set<State>) -> Set<State> {
  var paths = copy start
  for statement in block {
    match statement.action {
      :declare(_, _) => {}
      :assign(name, value) => paths = @put(name, value, paths)
      :store(access, value) => paths = @put(access.variable.through(access.field), value, paths)
      :call(name, arguments) =>
        paths = @after(Expression { span: statement.span, form: :call(name, arguments) }, paths)
      :leave(result) => {
        if result is some(value) { paths = @after(value, paths) }
        for state in paths { @returns.push((statement.span, state)) }
        return Set()
      }
      :branch(arms, otherwise) => {
        var ends = Set<State>()
        for arm in arms {
          paths = @after(arm.condition, paths)
          ends.add_all(@run(arm.body, paths))
        }

        paths = ends.union(@run(otherwise, paths))
      }
      :repeat(arm) => paths = @repeat(arm, paths)
    }
  }

  paths
}

fn Model.repeat(edit self, arm: Arm, start: Set<State>) -> Set<State> {
  var heads = copy start
  loop {
    tested = @after(arm.condition, heads)
    next = heads.union(@run(arm.body, tested))
    if next.size == heads.size { return tested }
    heads = next
  }
}

fn Model.after(edit self, expression: Expression, paths: Set<State>) -> Set<State> {
  if not @is_kept(expression.span) { return paths }
  var ends = Set<State>()
  for state in paths {
    ends.extend(@evaluate(expression, state).map(((end, _)) => end))
  }

  ends
}

fn Model.put(edit self, target: Span, value: Expression, paths: Set<State>) -> Set<State> {
  if not @is_kept(target) { return paths }
  (name, code) = (@source.quote(target), @source.quote(value.span))
  var ends = Set<State>()
  for start in paths {
    for (state, cell) in @evaluate(value, start) {
      var end = copy state
      match name {
        "a.n" => {}
        "a.be" => @need(value.span, code, cell, 1)
        // A foreign value can't be widened, and any other but zero is then in host order.
        "a.wide" => if cell != zero and value.form is not :all_ones {
          @need(value.span, code, 0, 1)
        }
        "x" => end[6] = if value.form is :number(0xffff) | :all_ones { 0 } else { cell }
        else => end[cell_names.find(name) else panic("it's a field")] = cell
      }

      ends.add(end)
    }
  }

  ends
}

// Returns each state that the expression can leave, with its value.
fn Model.evaluate(edit self, expression: Expression, state: State) -> List<(State, Cell)> {
  match expression.form {
    :number(0) => [(state, zero)]
    :number(0xffff) | :all_ones => [(state, ones)]
    :number(_) => [(state, 0)]
    :variable | :load(_) => {
      code = @source.at(expression.span)
      [(state, if cell_names.find(code) is some(at) { state[at] } else { Cell(code == "a.be") })]
    }
    :arithmetic(operands, _) => @in_host_order(operands, state)
    :complement(operand) => {
      cell = @evaluate(operand, state)[0].1
      [(state, if cell == zero { ones } else { cell })]
    }
    :mask(left, rest) => {
      (first, second) = (@evaluate(left, state)[0].1, @evaluate(rest[0].operand, state)[0].1)
      if second >= zero {
        return [(state, if first < zero { first } else { max(first, second) })]
      }

      @need(left.span, "", first, second)
      if first >= zero { return [(state, second)] }
      if @takes_both { [(state, first), (state, second)] } else { [(state, first)] }
    }
    :ordering(left, right) => @in_host_order([left, right], state)
    :equality(left, right) => {
      (first, second) = (@evaluate(left, state)[0].1, @evaluate(right, state)[0].1)
      if second < zero { @need(left.span, "", first, second) }
      [(state, 0)]
    }
    :logic(operands) => {
      var paths = @after(operands[0], Set.of([state]))
      for operand in operands[1..] { paths.add_all(@after(operand, copy paths)) }
      paths.map(end => (end, Cell(0)))
    }
    :call(name, arguments) => @call(@source.quote(name), arguments, state)
  }
}

fn Model.in_host_order(edit self, operands: [Expression], start: State) -> List<(State, Cell)> {
  var paths = Set.of([start])
  for operand in operands {
    for state in replace(edit paths, Set()) {
      for (end, cell) in @evaluate(operand, state) {
        @need(operand.span, @source.quote(operand.span), cell, 0)
        paths.add(end)
      }
    }
  }

  paths.map(end => (end, Cell(0)))
}

fn Model.call(edit self, name: Str, arguments: [Expression], state: State) -> List<(State, Cell)> {
  firsts = arguments.filter_map(argument => cell_names.find("{@source.at(argument.span)}.len"))
  if firsts.is_empty() {
    reverses: Cell = if name == "bswap16" { 3 } else if name.contains("le") { 2 } else { 1 }
    cell = @evaluate(arguments[0], state)[0].1
    is_written = arguments[0].form is :number(0xffff) | :all_ones
    return [
      (state, if cell < zero { cell ^ reverses } else if is_written { reverses } else { cell }),
    ]
  }

  var end = copy state
  if firsts is [first] {
    if name == "send" { @hand_over(arguments[0].span, state, first) }
    for at in 0..2 { end[first + at] = declared[at] }
    return [(end, 0)]
  }

  cells = [firsts[0], firsts[0] + 1, firsts[1], firsts[1] + 1]
  routine = name[1..].to_int() else panic("a routine has a number")
  given: Records = [state[cells[0]], state[cells[1]], state[cells[2]], state[cells[3]]]
  var ends = List<(State, Cell)>()
  for records in @exits.get_or_insert((routine, given), Set()) {
    for at in 0..4 { end[cells[at]] = records[at] }
    ends.push((end, 0))
  }

  ends
}

fn fault_of(finding: Finding, text: Str) -> Fault {
  Position { line, column } = finding.position
  has_two_sides = finding.complaint.contains(", but it's ")
  Fault {
    line: "in:{line}",
    from_end: text.lines()[line - 1].size - column + 1,
    name: if has_two_sides { "" } else { finding.complaint.split('`').list()[1] },
  }
}

// A field that comes back from a call may count as independent of the other side of a test.
test "the findings are the model's faults, and each chain has its fault by itself" (
  seed: u64,
  has_calls: Bool,
) {
  var rng = random.new(seed)
  text = packet_program(edit rng, has_calls)
  (faults, findings) = (faults_in(text), findings_in(text))
  for fault in faults {
    if not findings.any(finding => fault_of(finding, text) == fault) {
      panic("{fault} is missed in:\n{text}")
    }
  }

  allowed = faults_in(text, takes_both: true)
  for finding in findings {
    fault = fault_of(finding, text)
    lines = Set.of(finding.rows.map(row => "in:{row.line}"))
    if has_calls and fault.name == "" { continue }
    if not allowed.has(fault)
        or not faults_in(text, takes_both: true, kept_lines: lines).has(fault) {
      panic("{fault} isn't forced in:\n{text}")
    }
  }
}

test "an insertion mends every path, and breaks nothing unless it warns" (
  seed: u64,
  has_calls: Bool,
) {
  var rng = random.new(seed)
  text = packet_program(edit rng, has_calls)
  faults = faults_in(text)
  for finding in findings_in(text) {
    suggestion = finding.suggestion() else continue
    mended = try edited(text, suggestion)
    _ = analyze(mended)
    if not suggestion.old_code.is_empty() { continue }
    left = faults_in(mended)
    is_harmless = suggestion.is_warned or faults.has_all(left)
    if left.has(fault_of(finding, text)) or not is_harmless {
      panic("{suggestion.text} leaves {left.keys()} in:\n{text}")
    }
  }
}

// Writes each returned call as `write` does, given the call and a `return` that could follow it.
fn with_returned_calls(text: Str, write: fn(Str, Str) -> Text) -> Text {
  var written = ""
  for line in text.lines() {
    call = line.strip_prefix("return ") else ""
    bare = if written.contains("routine r1") { "return 0" } else { "return" }
    written.add(if call.ends_with(")") and call.count("(") == 1 { write(call, bare) } else { line })
    written.push('\n')
  }

  written
}

// The model can't be relied on for this, since it shares the parser.
test "what a call does to a record counts, whether or not the call is returned" (seed: u64) {
  var rng = random.new(seed)
  for _ in 0..10 {
    text = packet_program(edit rng, has_calls: true)
    blank = pick(edit rng, [" ", "\n", " # and then\n"])
    returned = with_returned_calls(text, (call, _) => "return{blank}{call}")
    called_first = with_returned_calls(text, (call, bare) => "{call}; {bare}")
    expect complaints(returned).sorted() == complaints(called_first).sorted()
  }
}

test "only a call runs before a `return` with no result, and only with no `;` between them" {
  after =
    each("; to_host(ip)", " ip.len = 1", " x = send(ip); to_host(ip)", " if c \{ to_host(ip) }")
  text =
    with_packets("return{after} return") + "routine to_host(ip: Ip) \{ ip.len = ntohs(ip.len) }"
  expect report_of(text).contains("caller of `f`")
  expect not report_of(text).contains("in:2:1: ")
}
