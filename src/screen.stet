// Rules out at once most pairs that aren't worth following back, since there can be as many pairs
// as the square of a routine's size.
import graph as graphs
import ./graph { Graph, LinkId, NodeId }
import ./order { Order }
import ./pairs { Pair }

// Both are lists by node.
pub type Screen { families: List<Size>, possible_orders: List<u8> }

pub fn Screen.new(graph: Graph) -> Screen {
  Screen { families: find_families(graph), possible_orders: find_possible_orders(graph) }
}

// Returns false if the two sides have no branch or value in common, or are sure to agree.
pub fn Screen.lets_through(self, pair: Pair) -> Bool {
  left = swap_all(@possible_orders[Int(pair.left)], pair.swap)
  right = @possible_orders[Int(pair.right)]
  @families[Int(pair.left)] == @families[Int(pair.right)]
    and left != 0
    and right != 0
    and (left | right).count_ones() > 1
}

// A node that has many sources is related to those that it flows to, and to those of the same join.
fn find_families(graph: Graph) -> List<Size> {
  var families = graphs.UnionFind()
  for id: NodeId, node in graph.nodes {
    if node.has_many_sources { _ = families.union(Int(id), Int(node.point)) }
  }

  for id: LinkId, link in graph.links {
    if link.kind != :flow or graph.sites[id].role is :summary(_) { continue }
    if graph.nodes[link.from].has_many_sources { _ = families.union(Int(link.from), Int(link.to)) }
  }

  families.labels(graph.nodes.size)
}

const any_order: u8 = 0b1111

// Gives each node a bit for each order that it could have, going by the marks in its own routine.
fn find_possible_orders(graph: Graph) -> List<u8> {
  var orders = graph.nodes.map(node => match node.kind {
    :marked_place(mark) => u8(1) << Int(mark)
    :unmarked_place => any_order
    :value => u8(0)
  })

  for link in graph.links {
    if link.kind is :enter | :leave { orders[Int(link.to)] = any_order }
  }

  var pending = List<NodeId>()
  for id: NodeId, _ in graph.nodes {
    if orders[Int(id)] != 0 { pending.push(id) }
  }

  while pending.pop() is some(node) {
    graph.each_step(node, step => {
      link = graph.links[step.link]
      if not step.is_forward or link.kind != :flow { return }
      merged = orders[Int(link.to)] | swap_all(orders[Int(node)], link.swap)
      if replace(edit orders[Int(link.to)], merged) != merged { pending.push(link.to) }
    })
  }

  orders
}

fn swap_all(orders: u8, swap: Order) -> u8 {
  var swapped = u8(0)
  for order in Order.all {
    swapped |= ((orders >> Int(order)) & 1) << Int(order.swapped(swap))
  }

  swapped
}
