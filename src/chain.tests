import ./findings
import ./helpers { Analysis, analyze, in_routine }
import ./pairs { Pair }

fn step_of(step: (Int, Bool)) -> Step { Step { link: LinkId(step.0), is_forward: step.1 } }

fn trail(graph: Graph, order: Order, steps: [(Int, Bool)]) -> Trail {
  start = graph.links[steps[0].0].end(not steps[0].1)
  Trail { start, order, steps: steps.map(step_of) }
}

fn from_host() -> Trail { Trail { start: graph.host_node, order: :host, steps: [] } }

fn reaches_arithmetic(graph: Graph, take left: Trail, link: Int) -> Bool {
  forces_contradiction(graph, Chain { left, link: LinkId(link), right: from_host() })
}

test "a chain needs every step, in order, from a real mark" {
  // The links are numbered in the order of the statements.
  program = analyze(in_routine("x = h.be; y = x; z = y + 1")).graph
  expect reaches_arithmetic(program, trail(program, :big, [(0, true), (1, true)]), 2)
  expect not reaches_arithmetic(program, trail(program, :big, [(0, true)]), 2)
  expect not reaches_arithmetic(program, trail(program, :big, [(1, true)]), 2)
  expect not reaches_arithmetic(program, trail(program, :big, [(0, true), (0, true), (1, true)]), 2)
  expect not reaches_arithmetic(program, trail(program, :little, [(0, true), (1, true)]), 2)
}

test "orders that agree aren't a contradiction" {
  program = analyze(in_routine("z = ntohs(h.be) + 1")).graph
  expect not reaches_arithmetic(program, trail(program, :big, [(0, true)]), 1)
}

test "a guess about an unmarked field proves nothing against a mark" {
  program = analyze(in_routine("x = h.u; z = x + 1")).graph
  expect not reaches_arithmetic(program, trail(program, :big, [(0, true)]), 1)
}

test "a chain can pass through an unmarked field" {
  program = analyze(in_routine("x = h.u; h.be = x; z = h.u + 1")).graph
  expect reaches_arithmetic(program, trail(program, :big, [(1, false), (0, false)]), 2)
}

test "a chain can't go into one call and come out of another" {
  // Links 0 and 1 go in and out of the first call, 2 and 3 of the second, and 6 is the `return`.
  text = in_routine("g(h.be); z = g(h.n) < 1") + "routine g(x: u16) -> u16 \{ return x }"
  program = analyze(text).graph
  for (link, next) in [(0, 6), (6, 3), (3, 4)] {
    expect program.links[link].to == program.links[next].from
  }

  crossed = trail(program, :big, [(0, true), (6, true), (3, true)])
  expect not reaches_arithmetic(program, crossed, 4)
}

// Adds a summary to a program with two calls, and checks it. The arguments of the first call are
// links 0 and 1, and its result is link 2. Those of the second are 3, 4 and 5. In the routine, link
// 6 is the swap, 7 is the comparison and 8 is the `return`.
fn accepts_summary(entry: Int, body: [(Int, Bool)], exit: (Int, Bool), swap: Order) -> Bool {
  routine = "routine g(a: u16, b: u16) -> u16 \{ if ntohs(a) == b \{} return a }"
  var program = analyze(in_routine("g(h.be, h.n); g(h.u, h.v)") + routine).graph
  summary = Summary {
    entry: LinkId(entry),
    body: program.add_body(body.map(step_of)),
    exit: step_of(exit),
  }

  _ = program.add_summary(summary, swap)
  check_summaries(program)
}

test "a summary has to follow its steps, in and out of one call" {
  expect accepts_summary(0, [(8, true)], (2, true), :host)
  expect not accepts_summary(0, [(8, true)], (2, true), :big)
  expect not accepts_summary(0, [(8, true)], (5, true), :host)
  expect not accepts_summary(1, [(8, true)], (2, true), :host)

  expect accepts_summary(0, [(6, true), (7, true)], (1, false), :big)
  expect not accepts_summary(0, [(6, true), (7, true)], (1, false), :host)
  expect not accepts_summary(0, [(6, true), (7, true)], (4, false), :big)
  expect not accepts_summary(0, [(7, true)], (1, false), :host)
}

test "the statements that are shown have to include those inside calls, and the mark" {
  text = """
    record H \{ be: be16 }
    routine f(h: H) \{ x = g(h.be); y = x + 1 }
    routine g(a: u16) -> u16 \{ return k(k(a)) }
    routine k(b: u16) -> u16 \{ c = b; return c }
    """
  Analysis { graph: program, inferred, .. } = analyze(text)
  found = findings.find_clashes(program, inferred)[0].chain(program, inferred)
  needed = ["be: be16", "x = g(h.be)", "y = x + 1", "return k(k(a))", "c = b", "return c"]
  spans = needed.map(code => {
    start = text.find_bytes(code) else panic("it's in the text")
    Span { start: u32(start), end: u32(start + code.size) }
  })

  expect is_shown_in_full(program, found, spans)
  for left_out in spans {
    expect not is_shown_in_full(program, found, spans.filter(span => span != left_out))
  }
}

test "a path's match has to be between the ends of its steps" {
  // Links 0 and 1 are the loads, and 2 is the test.
  var program = analyze(in_routine("x = h.be; y = h.be2; z = x == y")).graph
  body = program.add_body([(0, true), (2, true), (1, false)].map(step_of))
  (left, right) = (program.links[0].from, program.links[1].from)
  pair = each(
    Pair { left, right, swap: :host },
    Pair { left, right, swap: :big },
    Pair { left, right: program.links[1].to, swap: :host },
  )
  _ = program.add_path(pair, Path { origin: LinkId(2), body })
  expect check_summaries(program) == (pair == Pair { left, right, swap: :host })
}
