// The passes that come between a program's graph and its report.
import ./doubts { Doubts }
import ./failures
import ./graph { Graph }
import ./pairs { Splitter, Ways }
import ./solver { Solution }
import ./summaries
import ./ties { ParameterTies }

// What these passes find out.
pub data Inference {
  solution: Solution,
  ties: ParameterTies,
  doubts: Doubts,
  wrong_paths: Ways,  // The way from each split match that fails to a path on which it does.
}

// Adds the summaries of the calls to the graph, and finds the orders of its nodes.
pub fn infer_orders(edit graph: Graph) -> Inference {
  search = summaries.summarize_calls(edit graph)
  ties = search.ties()
  checks = doubts.doubted_checks(graph)
  var solution = solver.solve(graph, checks, doubted_places: Set())
  doubted = doubts.find_doubts(graph, solution)
  if not doubted.places.is_empty() { solution = solver.solve(graph, checks, doubted.places) }

  wrong_paths = trace_wrong_paths(graph, solution, search.splitter)
  failed = failures
    .find_failures(graph, solution, wrong_paths, role => role is :mask(_) | :summary(_))
    .map(failure => failure.link)

  // Operands that disagree get an equality test's edit, whatever their result is needed for.
  solution.drop_needs_along(graph, failures.flows_of_failed_masks(graph, failed))
  search.add_hidden_tests(edit graph, failed.filter(id => graph.sites[id].role is :summary(_)))
  Inference { solution, ties, doubts: doubted, wrong_paths }
}

// Finds the way from each split match that fails to a path on which it does. It prefers the paths
// with the shortest trails.
fn trace_wrong_paths(graph: Graph, solution: Solution, splitter: Splitter) -> Ways {
  var ways = Ways()
  paths = failures
    .find_failures(graph, solution, ways, role => role is :path(_))
    .sorted_by(failure => (failure.left, failure.right))
  _ = splitter.trace(graph, paths.map(failure => failure.link), edit ways)
  ways
}
