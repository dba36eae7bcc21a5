// Lists the byte order of every field, parameter and assignment.
import ./graph { Graph, Label, NodeId }
import ./order { Order }
import ./solver { Solution }
import ./source { Source }

pub fn write_orders<E>(source: Source, graph: Graph, solution: Solution, add: fn([u8]) fails E) {
  for label in graph.labels.sorted_by(label => label.name.start) {
    spelled = source.at(label.name)
    name = match label.kind {
      :variable => "{spelled}"
      :store => source.quote(label.name)
      :field(record) => "{source.at(record)}.{spelled}"
      :result => "the result of {spelled}"
    }

    add("{source.position_label(label.name)}: {name} is {describe(graph, solution, label)}\n")
  }
}

fn describe(graph: Graph, solution: Solution, label: Label) -> Text {
  if label.width == 8 { return "a single byte" }
  held = solution.held(label.node)
  node = graph.nodes[label.node]
  is_unset = node.is_outside_result
    and solution.first_held(label.node) is some(fact)
    and solution.facts[fact].cause is none
  if held.is_empty() or is_unset {
    return if may_be_number(graph, label.node) {
      "a number that suits every order"
    } else {
      "zero, which suits every order"
    }
  }

  var orders: List<Str> = []
  for order in Order.all {
    if held.has_known(order) { orders.push(order.description) }
  }

  if held.has_supposed() { orders.push("in an unknown order") }
  described = orders.join(" or ")
  match node.kind {
    :marked_place(_) => "{described} (declared)"
    :unmarked_place if not (held.has_supposed() or node.is_outside_result) =>
      "{described} (inferred)"
    :unmarked_place | :value => described
  }
}

// A result for outside callers is matched with its returns, so nothing flows to it.
fn may_be_number(graph: Graph, node: NodeId) -> Bool {
  var is_found = graph.number_holders.has(node)
  graph.each_step(node, step => {
    if graph.is_outside_return(step.link)
        and graph.number_holders.has(graph.links[step.link].from) {
      is_found = true
    }
  })

  is_found
}
