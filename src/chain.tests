import ./helpers { analyze, in_routine }

fn trail(graph: Graph, order: Order, steps: [(Int, Bool)]) -> Trail {
  start = graph.links[steps[0].0].end(not steps[0].1)
  Trail {
    start,
    order,
    steps: steps.map(((link, is_forward)) => Step { link: LinkId(link), is_forward }),
  }
}

fn from_host() -> Trail { Trail { start: graph.host_node, order: :host, steps: [] } }

fn reaches_arithmetic(graph: Graph, take left: Trail, link: Int) -> Bool {
  forces_contradiction(graph, Chain { left, link: LinkId(link), right: from_host() })
}

test "a chain needs every step, in order, from a real mark" {
  // The links are numbered in the order of the statements.
  program = analyze(in_routine("x = h.be; y = x; z = y + 1")).graph
  expect reaches_arithmetic(program, trail(program, :big, [(0, true), (1, true)]), 2)
  expect not reaches_arithmetic(program, trail(program, :big, [(0, true)]), 2)
  expect not reaches_arithmetic(program, trail(program, :big, [(1, true)]), 2)
  expect not reaches_arithmetic(program, trail(program, :big, [(0, true), (0, true), (1, true)]), 2)
  expect not reaches_arithmetic(program, trail(program, :little, [(0, true), (1, true)]), 2)
}

test "orders that agree aren't a contradiction" {
  program = analyze(in_routine("z = ntohs(h.be) + 1")).graph
  expect not reaches_arithmetic(program, trail(program, :big, [(0, true)]), 1)
}

test "a guess about an unmarked field proves nothing against a mark" {
  program = analyze(in_routine("x = h.u; z = x + 1")).graph
  expect not reaches_arithmetic(program, trail(program, :big, [(0, true)]), 1)
}

test "a chain can pass through an unmarked field" {
  program = analyze(in_routine("x = h.u; h.be = x; z = h.u + 1")).graph
  expect reaches_arithmetic(program, trail(program, :big, [(1, false), (0, false)]), 2)
}

test "a chain can't go into one call and come out of another" {
  // Links 0 and 1 go in and out of the first call, 2 and 3 of the second, and 6 is the `return`.
  text = in_routine("g(h.be); z = g(h.n) < 1") + "routine g(x: u16) -> u16 \{ return x }"
  program = analyze(text).graph
  for (link, next) in [(0, 6), (6, 3), (3, 4)] {
    expect program.links[link].to == program.links[next].from
  }

  crossed = trail(program, :big, [(0, true), (6, true), (3, true)])
  expect not reaches_arithmetic(program, crossed, 4)
}
