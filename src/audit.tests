import ./helpers { analyze, in_routine }

test "the audit notices a missing finding, and an order that didn't spread" {
  // Link 1 is the arithmetic.
  big = analyze(in_routine("x = h.be; x = x + 1"))
  expect flags_all_arithmetic(big.graph, big.solution, [false, true, false])
  expect not flags_all_arithmetic(big.graph, big.solution, [false, false, false])

  host = analyze(in_routine("x = h.n; x = x + 1"))
  expect flags_all_arithmetic(host.graph, host.solution, [false, false, false])
  expect not flags_all_arithmetic(big.graph, host.solution, [false, false, false])
}
