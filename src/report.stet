// Writes each contradiction with its chain of statements and a suggested fix.
import ./advice { Advice, Advisor, Fix, Obstacle }
import ./audit { inferred_world, is_misused }
import ./chain { are_contradictory }
import ./evidence { Evidence, Hop, Side }
import ./findings
import ./graph { Graph, LinkId }
import ./hints { Hints }
import ./inference { Inference }
import ./meaning { World, is_right, is_strictly_right }
import ./source { Source, Span }

// Notes line up after statements that are no longer than this.
const max_aligned_size = 64

// A statement of a chain, and what it shows.
data Row { statement: Span, note: Text }

type Reporter { source: read Source, graph: read Graph }

// Returns how many contradictions there are.
pub fn write_findings<E>(
  source: Source,
  graph: Graph,
  hints: Hints,
  inferred: Inference,
  add: fn([u8]) fails E,
) -> Int {
  // A program that's strictly right for some choice of orders gets no finding.
  claim every world: World {
    if succeeds and world.dropped.is_empty() and is_strictly_right(graph, world) { result == 0 }
  }

  claim if succeeds and result == 0 { is_right(graph, inferred_world(graph, inferred.solution)) }

  // Each misuse gets a finding of its own, though changes of width may share one.
  claim every id: LinkId {
    if succeeds and is_misused(graph, inferred.solution, id) {
      result > 0
        and (graph.sites[id].role == :resize_check
          or any Reporter.describe(_, evidence, _, _) returned _ { evidence.link == id })
    }
  }

  clashes = findings.find_clashes(graph, inferred)
  if clashes.is_empty() { return 0 }

  reporter = Reporter { source, graph }
  advisor = Advisor(source, graph, hints, inferred)

  // Two chains to one match are the same mistake if they have the same culprit. So are the changes
  // of width that one wrongly sized swap causes.
  var reported = Set<(LinkId, Span?)>(), size_fixes = Set<Fix>(), count = 0
  for at, clash in clashes {
    invariant count >= 0 and (count == 0) == (at == 0)
    invariant if count == 0 { reported.is_empty() and size_fixes.is_empty() }
    invariant every (id, _) in reported { is_dealt_with(graph, id) }
    invariant every i in 0..at { is_dealt_with(graph, clashes[i].link) }

    found = clash.as_if_marked(graph, inferred.solution).chain(graph, inferred)
    evidence = Evidence.of(graph, found)
    advice = advisor.advise(evidence)
    prove evidence.link == clash.link or is_dealt_with(graph, clash.link)
    if not reported.add((evidence.link, advice.culprit())) { continue }
    is_resize = graph.sites[evidence.link].role == :resize_check
    if is_resize
        and advice is Advice { mistake: :wrong_size, fix: some(fix), .. }
        and not size_fixes.add(fix) {
      continue
    }

    rows = reporter.rows(evidence)
    if not chain.is_shown_in_full(graph, found, rows.map(row => row.statement)) {
      panic("a chain's rows leave something out")
    }

    add(reporter.describe(evidence, rows, advice))
    count += 1
  }

  count
}

// A finding for a summary or a path is about the comparison inside it.
spec fn is_dealt_with(graph: Graph, id: LinkId) -> Bool {
  graph.sites.get(id)?.role is some(:resize_check | :summary(_) | :path(_))
    or any Reporter.describe(_, evidence, _, _) returned _ { evidence.link == id }
}

fn Reporter.describe(self, evidence: Evidence, rows: [Row], advice: Advice) -> Text {
  // The rows that are printed are wrong by themselves, with every other statement left out.
  proved require are_contradictory(@graph, rows.map(row => row.statement))

  site = @graph.sites[evidence.link]
  var text = "{@source.position_label(site.from)}: {advice.mistake.title}: {@headline(evidence)}\n"
  statements = rows.map(row => {
    "{@source.line_label(row.statement)}: {@source.quote(row.statement)}"
  })

  var width = 0
  for statement in statements {
    if statement.size <= max_aligned_size { width = max(width, statement.size) }
  }

  for at, row in rows {
    text.add("  {statements[at].pad_end(width)}  # {row.note}\n")
  }

  text.add("  fix: {@suggestion(advice)}\n\n")
  text
}

fn Reporter.suggestion(self, advice: Advice) -> Text {
  fix = advice.fix else return "no one swap will do, {@explanation(advice.obstacle)}"
  warning = if fix.is_shared { ", and check the variable's other uses" } else { "" }
  position = @source.position_label(fix.span)
  if fix.span.start == fix.span.end { return "at {position}, insert `{fix.replacement}`{warning}" }
  "at {position}, replace `{@source.quote(fix.span)}` with `{fix.replacement}`{warning}"
}

fn Reporter.explanation(self, obstacle: Obstacle) -> Text {
  match obstacle {
    :several_orders => "so give the value the same order on every path"
    :misfit(number, width) => "since `{@source.quote(number)}` doesn't fit in {width} bits"
    :in_loop(code) => "so move `{@source.quote(code)}` out of the loop"
    :second_call(call) => "so drop the second conversion, at {@source.position_label(call)}"
  }
}

fn Reporter.headline(self, evidence: Evidence) -> Text {
  site = @graph.sites[evidence.link]
  needed = evidence.right.order().description
  complaint = match site.role {
    :arithmetic => "arithmetic needs it {needed}"
    :ordering => "comparing sizes needs it {needed}"
    :resize_check => "changing its width to {site.width} bits needs it {needed}"
    :equality => "it's compared with `{@source.quote(site.to)}`, which is {needed}"
    :mask(_) => "it's combined with `{@source.quote(site.to)}`, which is {needed}"
    :store => "`{@source.quote(site.to)}` needs it {needed}"
    :handover(handover) => "{if handover.is_return { "the caller of " } else { "" }}`{@source.at(site.to)}` needs it {needed}"
    else => panic("only a match can fail")
  }

  name = @graph.name_of(@source, evidence.link, is_to: false)
  "`{name}` is {evidence.left.order().description}, but {complaint}"
}

fn Reporter.rows(self, evidence: Evidence) -> List<Row> {
  last = @graph.sites[evidence.link].statement
  var rows = List<Row>(), seen = Set<(Span, Text)>()

  // The value that the headline is about comes second, so that it leads into the last row.
  for row in @side_rows(evidence.right, last) + @side_rows(evidence.left, last) {
    if seen.add((row.statement, row.note)) { rows.push(row) }
  }

  rows.push(Row { statement: last, note: "wrong on {evidence.difference().backward_on}" })
  rows
}

// Returns a row for each statement on the way to the statement `last`.
fn Reporter.side_rows(self, side: Side, last: Span) -> List<Row> {
  var rows = List<Row>()
  hops =
    side.hops.filter(hop => @graph.sites[hop.step.link].role is not :join(_) | :outside_argument(_))
  for at, hop in hops {
    statement = @graph.sites[hop.step.link].statement
    next = hops.get(at + 1).map(later => @graph.sites[later.step.link].statement) else last
    if statement != next { rows.push(Row { statement, note: @hop_note(hop) }) }
  }

  // Numbers and computed values have no declaration.
  place = @graph.places.get(side.start) else return rows
  order = side.start_order.description
  note = if @graph.nodes[side.start].kind == :unmarked_place {
    "suppose that it's {order}; any other order fails too"
  } else if place.width == 8 {
    "a single byte counts as being {order}"
  } else {
    "declared {order}"
  }

  rows.insert(0, Row { statement: place.declaration, note })
  rows
}

fn Reporter.hop_note(self, hop: Hop) -> Text {
  site = @graph.sites[hop.step.link]
  if site.role == :returned and site.field is none and hop.step.is_forward {
    return "the result is {hop.order.description}"
  }

  name = @graph.name_of(@source, hop.step.link, hop.step.is_forward)
  is_need = @graph.links[hop.step.link].kind == :must_match or not hop.step.is_forward
  "`{name}` {if is_need { "has to be" } else { "is" }} {hop.order.description}"
}
