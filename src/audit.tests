import ./helpers { Analysis, analyze, in_routine }

fn passes_audit(program: Analysis, is_flagged: [Bool]) -> Bool {
  flags_every_misuse(program.graph, program.inferred.solution, program.inferred.ties, is_flagged)
}

fn is_confirmed(program: Analysis) -> Bool {
  confirms_pass(program.graph, program.inferred.solution, program.inferred.ties)
}

test "the audit notices a missing finding, and an order that didn't spread" {
  // Link 1 is the arithmetic.
  big = analyze(in_routine("x = h.be; x = x + 1"))
  expect passes_audit(big, [false, true, false])
  expect not passes_audit(big, [false, false, false])

  host = analyze(in_routine("x = h.n; x = x + 1"))
  expect passes_audit(host, [false, false, false])
  expect not passes_audit(Analysis { ..big, inferred: host.inferred }, [false, false, false])
}

test "the audit covers an unmarked field and an outside caller" {
  // Link 2 is the arithmetic, and both have to be big-endian because of link 0.
  field = analyze(in_routine("h.be = h.u; x = h.u; y = x < 1"))
  outside = analyze(in_routine("") + "routine g(h: H, a: u16) \{ h.be = a; x = a; y = x < 1 }")
  for program in [field, outside] {
    is_flagged = List.filled_by(program.graph.links.size, at => at == 2)
    expect passes_audit(program, is_flagged)
    expect not passes_audit(program, List.filled(program.graph.links.size, false))
  }
}

test "the audit notices a way through a call that has no summary" {
  template = in_routine("x = g(h.be, h.n); y = x < 1")
    + "routine g(a: u16, b: u16) -> u16 \{ return RESULT }"
  var first = analyze(template.replace("RESULT", "a"))
  is_flagged = List.filled(first.graph.links.size, true)
  expect passes_audit(first, is_flagged)

  // The nodes are the same, and it's as if `a` had never been followed through the routine.
  second = analyze(template.replace("RESULT", "b"))
  expect not flags_every_misuse(
    first.graph, second.inferred.solution, first.inferred.ties, is_flagged,
  )
  first.inferred.ties.sources = second.inferred.ties.sources
  expect not passes_audit(first, is_flagged)
}

test "a program doesn't pass if two arguments disagree, with or without a summary for them" {
  template =
    in_routine("g(h.be, h.be2, h.n)") + "routine g(a: u16, b: u16, c: u16) \{ if a == OTHER \{} }"
  right = analyze(template.replace("OTHER", "b"))
  expect is_confirmed(right)

  var wrong = analyze(template.replace("OTHER", "c"))
  expect not is_confirmed(wrong)
  wrong.inferred.ties.matches = right.inferred.ties.matches
  expect not is_confirmed(wrong)
}

test "a program doesn't pass if a split match leaves out a wrong path" {
  template = in_routine("x = h.n; y = h.n; if x \{ x = h.be; y = h.be } z = x == y; g(x, OTHER)")
    + "routine g(a: u16, b: u16) \{ if a == b \{} }"
  right = analyze(template.replace("OTHER", "y"))
  expect is_confirmed(right)

  // Each match that fails is passed off as split, with no paths in its place.
  var wrong = analyze(template.replace("OTHER", each("h.n", "ntohs(y)")))
  for at in 0..wrong.graph.links.size {
    link = wrong.graph.links[at]
    if link.kind == :must_match
        and not is_settled(
          wrong.graph,
          wrong.inferred.solution,
          wrong.inferred.ties,
          Pair.of(link),
        ) {
      wrong.graph.split(LinkId(at))
    }
  }

  expect not is_confirmed(wrong)
}
