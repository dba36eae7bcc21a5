// The passes that come between a program's graph and its report.
import ./doubts
import ./findings
import ./graph { Graph }
import ./pairs { Ways }
import ./solver { Solution }
import ./summaries

// Adds the summaries of the calls to the graph, and finds the orders of its nodes.
pub fn infer_orders(edit graph: Graph) -> Solution {
  search = summaries.summarize_calls(edit graph)
  var solution = solver.solve(graph)
  graph.doubts = doubts.find_doubts(graph, solution)
  if not graph.doubts.places.is_empty() { solution = solver.solve(graph) }
  var wrong_paths = Ways()
  _ = search.splitter.trace(graph, findings.failed_paths(graph, solution), edit wrong_paths)
  graph.wrong_paths = wrong_paths
  failed = findings.failed_summaries(graph, solution)

  // Operands that disagree get an equality test's edit, whatever their result is needed for.
  solution.drop_needs_along(graph, findings.flows_of_failed_masks(graph, solution, failed))
  search.add_hidden_tests(edit graph, failed)
  solution
}
