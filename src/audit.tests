import ./helpers { analyze, in_routine }

test "the audit notices a missing finding, and an order that didn't spread" {
  // Link 1 is the arithmetic.
  big = analyze(in_routine("x = h.be; x = x + 1"))
  expect flags_every_misuse(big.graph, big.inferred.solution, [false, true, false])
  expect not flags_every_misuse(big.graph, big.inferred.solution, [false, false, false])

  host = analyze(in_routine("x = h.n; x = x + 1"))
  expect flags_every_misuse(host.graph, host.inferred.solution, [false, false, false])
  expect not flags_every_misuse(big.graph, host.inferred.solution, [false, false, false])
}

test "the audit covers an unmarked field and an outside caller" {
  // Link 2 is the arithmetic, and both have to be big-endian because of link 0.
  field = analyze(in_routine("h.be = h.u; x = h.u; y = x < 1"))
  outside = analyze(in_routine("") + "routine g(h: H, a: u16) \{ h.be = a; x = a; y = x < 1 }")
  for helpers.Analysis { graph, inferred, .. } in [field, outside] {
    is_flagged = List.filled_by(graph.links.size, at => at == 2)
    expect flags_every_misuse(graph, inferred.solution, is_flagged)
    expect not flags_every_misuse(graph, inferred.solution, List.filled(graph.links.size, false))
  }
}

test "the audit notices a way through a call that has no summary" {
  template = in_routine("x = g(h.be, h.n); y = x < 1")
    + "routine g(a: u16, b: u16) -> u16 \{ return RESULT }"
  var first = analyze(template.replace("RESULT", "a"))
  is_flagged = List.filled(first.graph.links.size, true)
  expect flags_every_misuse(first.graph, first.inferred.solution, is_flagged)

  // The nodes are the same, and it's as if `a` had never been followed through the routine.
  second = analyze(template.replace("RESULT", "b"))
  expect not flags_every_misuse(first.graph, second.inferred.solution, is_flagged)
  first.graph.parameter_sources = second.graph.parameter_sources
  expect not flags_every_misuse(first.graph, first.inferred.solution, is_flagged)
}

test "a program doesn't pass if two arguments disagree, with or without a summary for them" {
  template =
    in_routine("g(h.be, h.be2, h.n)") + "routine g(a: u16, b: u16, c: u16) \{ if a == OTHER \{} }"
  right = analyze(template.replace("OTHER", "b"))
  expect confirms_pass(right.graph, right.inferred.solution)

  var wrong = analyze(template.replace("OTHER", "c"))
  expect not confirms_pass(wrong.graph, wrong.inferred.solution)
  wrong.graph.parameter_matches = right.graph.parameter_matches
  expect not confirms_pass(wrong.graph, wrong.inferred.solution)
}

test "a program doesn't pass if a split match leaves out a wrong path" {
  template = in_routine("x = h.n; y = h.n; if x \{ x = h.be; y = h.be } z = x == y; g(x, OTHER)")
    + "routine g(a: u16, b: u16) \{ if a == b \{} }"
  right = analyze(template.replace("OTHER", "y"))
  expect confirms_pass(right.graph, right.inferred.solution)

  // Each match that fails is passed off as split, with no paths in its place.
  var wrong = analyze(template.replace("OTHER", each("h.n", "ntohs(y)")))
  for at in 0..wrong.graph.links.size {
    link = wrong.graph.links[at]
    if link.kind == :must_match
        and not is_settled(wrong.graph, wrong.inferred.solution, Pair.of(link)) {
      wrong.graph.split(LinkId(at))
    }
  }

  expect not confirms_pass(wrong.graph, wrong.inferred.solution)
}
