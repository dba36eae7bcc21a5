// A model that runs a program of random_scribbles.tests side by side with an edited copy, so that
// it knows what order each value had at each use, and what order it has now. The two differ only in
// swaps. It shares just the parser with the command, and takes the unmarked places' orders, and
// which of them are doubted, as given.
import ./helpers { analyze, source_of }
import ./parser
import ./random_samples { Layout }
import ./source { Source, Span }
import ./syntax { Expression, Program, Statement }

// Where a value was loaded or computed, after the positions of the calls that were under way.
pub type Origin = List<u32>

// Each pair is for the old program and then the edited one.
data Track { origin: Origin, layouts: [Layout; 2] }
data Value { tracks: Set<Track>, widths: [Int?; 2] }

// A value's arrival at something that needs an order. `at` is where the old program has the value.
// `is_strict` says that it's arithmetic or a store, rather than a test or a change of width.
pub data Use {
  at: u32,
  origin: Origin,
  was_right: Bool,
  is_right: Bool,
  is_changed: Bool,
  is_strict: Bool = false,
}

type Variables = Map<Text, Value>

type Lockstep {
  sources: [Source; 2],
  programs: [Program; 2],
  places: Map<Text, Value>,
  result: Layout? = none,  // This is what the outside caller needs, if the result is a place.
  calls: Origin = [],
  uses: Set<Use> = Set(),
}

// If `goes_by_names`, each place that only a swap from host order makes foreign is taken to be in
// host order, as that swap's name says.
pub fn uses_across_edit(text: Str, edited: Str, goes_by_names: Bool = false) -> Set<Use> {
  analysis = analyze(text)
  edited_source = source_of(edited)
  var places = Map<Text, Value>()
  for node, place in analysis.graph.places {
    fact = analysis.inferred.solution.first_held(node) else panic("every place has an order")
    is_overruled = goes_by_names and analysis.inferred.doubts.places.has(node)
    order = analysis.inferred.solution.facts[fact].belief.order
    layout = Layout(if is_overruled { 0 } else { Int(order) })
    places[analysis.source.at(place.declaration).cut(':').0] =
      fresh([place.declaration.start], layout, [Int(place.width), Int(place.width)])
  }

  programs = [parser.parse(analysis.source), parser.parse(edited_source)]
  var model = Lockstep { sources: [analysis.source, edited_source], programs, places }

  // The parameters of a routine that's called from outside are among the places.
  for routine in 0..programs[0].routines.size {
    if (places.get("a{routine}"), places.get("b{routine}")) is (some(a), some(b)) {
      model.result = places.get("r{routine}(h").map(place => place.tracks.keys()[0].layouts[0])
      _ = model.call(routine, a, b)
    }
  }

  take model.uses
}

fn fresh(take origin: Origin, layout: Layout, widths: [Int?; 2]) -> Value {
  Value { tracks: Set.of([Track { origin, layouts: [layout, layout] }]), widths }
}

fn Lockstep.code(self, side: Int, span: Span) -> Text { @sources[side].at(span) }

fn Lockstep.call(edit self, routine: Int, a: Value, b: Value) -> Value {
  var variables: Variables = Map.of_pairs([("a{routine}", a), ("b{routine}", b)])
  (some(before), some(after)) = (
    @programs[0].routines[routine].body,
    @programs[1].routines[routine].body,
  ) else panic("a routine has a body")
  @block(before, after, edit variables)
  variables["result"]
}

fn Lockstep.block(edit self, before: [Statement], after: [Statement], edit variables: Variables) {
  var added = 0
  for at, statement in before {
    // An edit may put `x = swap(x)` in front of a branch or a loop.
    if statement.action is :branch(_, _) | :repeat(_)
        and after[at + added].action is :assign(name, swap) {
      (_, swaps) = @peel(1, swap)
      edit variable = variables[@code(1, name)]
      variable.tracks = Set.of(variable.tracks.map(track => Track {
        ..track,
        layouts: [track.layouts[0], track.layouts[1] ^ swaps[0].reverses],
      }))

      added += 1
    }

    @statement(statement.action, after[at + added].action, edit variables)
  }
}

fn Lockstep.statement(
  edit self,
  before: syntax.Action,
  after: syntax.Action,
  edit variables: Variables,
) {
  match (before, after) {
    (:assign(name, old_code), :assign(_, new_code)) =>
      @assign(@code(0, name), old_code, new_code, none, edit variables)
    (:assign(name, old_code), :declare(declaration, some(new_code))) => {
      width = @code(1, declaration.type_name)[1..].to_int()
      @assign(@code(0, name), old_code, new_code, width, edit variables)
    }
    (:store(access, old_code), :store(_, new_code)) => {
      field = copy @places[@code(0, access.field)]
      value = @fit(@operand(old_code, new_code, variables), field.widths)
      @need(old_code, value, field.tracks.keys()[0].layouts[0])
    }
    (:leave(some(old_code)), :leave(some(new_code))) => {
      value = @fit(@operand(old_code, new_code, variables), [16, 16])
      if @calls.is_empty() and @result is some(layout) { @need(old_code, value, layout) }
      variables["result"] = value
    }
    (:branch([old_arm], _), :branch([new_arm], _)) =>
      _ = @maybe(old_arm.body, new_arm.body, edit variables)
    (:repeat(old_arm), :repeat(new_arm)) => while @maybe(
      old_arm.body,
      new_arm.body,
      edit variables,
    ) {}
    else => panic("an edit changed the kind of a statement")
  }
}

// Runs a block that may be skipped. Returns whether that gave a variable anything new.
fn Lockstep.maybe(
  edit self,
  before: [Statement],
  after: [Statement],
  edit variables: Variables,
) -> Bool {
  skipped = copy variables
  @block(before, after, edit variables)
  for name, value in skipped { variables[name].tracks.add_all(value.tracks) }
  variables != skipped
}

fn Lockstep.assign(
  edit self,
  name: Str,
  before: Expression,
  after: Expression,
  declared: Int?,
  edit variables: Variables,
) {
  operand = @operand(before, after, variables)
  widths = variables.get(name)?.widths else [operand.width(0), declared else operand.width(1)]
  var value = @fit(operand, widths)

  // A variable that's a single byte is a place in host order.
  if widths[0] == 8 {
    @need(before, value, 0)
    value = fresh(@calls + [before.span.start], 0, widths)
  }

  variables[name] = value
}

// A swap, or the bare value inside the swaps.
data Layer { span: Span, width: Int?, reverses: Layout = 0 }

// A value, and the layers of each program's code for it, from the inside out.
data Operand { core: Value, layers: [List<Layer>; 2] }

fn Operand.width(self, side: Int) -> Int? { @layers[side].last()?.width else none }

fn Operand.widths(self) -> [Int?; 2] { [@width(0), @width(1)] }

fn wider(left: Operand, right: Operand, side: Int) -> Int? {
  [left.width(side), right.width(side)].filter_map(width => width).max()
}

fn Lockstep.peel(self, side: Int, expression: Expression) -> (Expression, List<Layer>) {
  :call(name, [inner]) = expression.form else return (expression, [])
  swap = @code(side, name)
  width = if swap.ends_with("s") {
    16
  } else if swap.ends_with("l") {
    32
  } else {
    swap.trim_chars(letters).to_int()
  }

  reverses: Layout = if swap.starts_with("bswap") { 3 } else if swap.contains("le") { 2 } else { 1 }
  (core, swaps) = @peel(side, inner)
  (core, swaps + [Layer { span: expression.span, width, reverses }])
}

const letters = ascii_set_where(c => c is 'a'..='z')

fn Lockstep.operand(
  edit self,
  before: Expression,
  after: Expression,
  variables: Variables,
) -> Operand {
  (old_core, old_swaps) = @peel(0, before)
  (new_core, new_swaps) = @peel(1, after)
  core = @evaluate(old_core, new_core, variables)
  Operand {
    core,
    layers: [
      [Layer { span: old_core.span, width: core.widths[0] }] + old_swaps,
      [Layer { span: new_core.span, width: core.widths[1] }] + new_swaps,
    ],
  }
}

// Takes the value through its swaps and into these widths. A change of width counts as mended if
// the same code no longer has one in a foreign order.
fn Lockstep.fit(edit self, operand: Operand, widths: [Int?; 2]) -> Value {
  var value = Value { tracks: Set(), widths }
  for track in operand.core.tracks {
    (was, old_faults) = pass(track.layouts[0], operand.layers[0], widths[0])
    (now, new_faults) = pass(track.layouts[1], operand.layers[1], widths[1])
    for fault in old_faults {
      is_right = new_faults.all(other => @code(1, other) != @code(0, fault))
      @uses.add(Use {
        at: fault.start,
        origin: track.origin,
        was_right: false,
        is_right,
        is_changed: is_right,
      })
    }

    value.tracks.add(Track { ..track, layouts: [was, now] })
  }

  value
}

// Returns the last layout, and the layers whose width changes while they're in a foreign order.
fn pass(first: Layout, layers: [Layer], last_width: Int?) -> (Layout, List<Span>) {
  var layout = first, faults = List<Span>()
  for at, layer in layers {
    layout ^= layer.reverses
    next_width = if at + 1 < layers.size { layers[at + 1].width } else { last_width }
    if layout != 0 and layer.width != next_width { faults.push(layer.span) }
  }

  (layout, faults)
}

fn Lockstep.evaluate(
  edit self,
  before: Expression,
  after: Expression,
  variables: Variables,
) -> Value {
  origin = @calls + [before.span.start]
  match (before.form, after.form) {
    (:number(_), :number(_)) => fresh(origin, 0, [none, none])
    (:variable, :variable) => variables[@code(0, before.span)]
    (:load(access), :load(_)) => {
      field = @places[@code(0, access.field)]
      fresh(origin, field.tracks.keys()[0].layouts[0], field.widths)
    }
    (:arithmetic([old_code, _], _), :arithmetic([new_code, _], _)) => {
      operand = @operand(old_code, new_code, variables)
      @need(old_code, @fit(operand, operand.widths()), 0)
      fresh(origin, 0, operand.widths())
    }
    (:equality(old_left, old_right), :equality(new_left, new_right)) => {
      left = @operand(old_left, new_left, variables)
      _ = @match_sides(old_left, left, @operand(old_right, new_right, variables))
      fresh(origin, 0, [8, 8])
    }
    (:mask(old_left, [old_right]), :mask(new_left, [new_right])) => {
      left = @operand(old_left, new_left, variables)
      right = @operand(old_right.operand, new_right.operand, variables)
      if left.width(0) is none or right.width(0) is none {
        widths = [wider(left, right, 0), wider(left, right, 1)]
        @need(old_left, @fit(left, left.widths()), 0)
        @need(old_right.operand, @fit(right, right.widths()), 0)
        return fresh(origin, 0, widths)
      }

      @match_sides(old_left, left, right)
    }
    (:complement(old_code), :complement(new_code)) => {
      operand = @operand(old_code, new_code, variables)
      @fit(operand, operand.widths())
    }
    (:call(name, [_, old_a, old_b]), :call(_, [_, new_a, new_b])) => {
      a = @fit(@operand(old_a, new_a, variables), [16, 16])
      b = @fit(@operand(old_b, new_b, variables), [16, 16])
      @calls.push(before.span.start)
      result = @call(@code(0, name)[1..].to_int() else panic("a routine has a number"), a, b)
      _ = @calls.pop()
      result
    }
    else => panic("an edit changed more than swaps")
  }
}

// Returns the left side, at the width of the wider one.
fn Lockstep.match_sides(edit self, code: Expression, left: Operand, right: Operand) -> Value {
  widths = [wider(left, right, 0), wider(left, right, 1)]
  (first, second) = (@fit(left, widths), @fit(right, widths))
  are_linked = @code(0, left.layers[0][0].span) == @code(0, right.layers[0][0].span)
  for track in first.tracks { @meet(code, second, track, are_linked) }
  for track in second.tracks { @meet(code, first, track, are_linked) }
  first
}

// What's needed here comes from no other value, so it has no origin.
fn Lockstep.need(edit self, code: Expression, value: Value, layout: Layout) {
  @meet(code, value, Track { origin: [], layouts: [layout, layout] }, are_linked: false)
}

// `are_linked` says that the two come from the same variable. Then a value only really meets
// itself, so no other pair counts as changed.
fn Lockstep.meet(edit self, code: Expression, value: Value, other: Track, are_linked: Bool) {
  for Track { origin, layouts } in value.tracks {
    @uses.add(Use {
      at: code.span.start,
      origin,
      was_right: layouts[0] == other.layouts[0],
      is_right: layouts[1] == other.layouts[1],
      is_changed: layouts[0] != layouts[1] and not (are_linked and origin != other.origin),
      is_strict: other.origin.is_empty(),
    })
  }
}
