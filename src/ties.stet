// A list of ties for each node, kept in one array so that it's small and quick to search.
import ./graph { NodeId }
import ./order { Order }

// One node's order is another's after a swap.
pub data Tie { node: NodeId, swap: Order }

fn Tie.key(self) -> Int { Int(@node) * 4 + Int(@swap) }

// A node's ties end where the next one's start.
pub type Ties { starts: List<u32> = [], items: List<Tie> = [] }

// What the search for summaries found, for the audit to check.
pub data ParameterTies {
  sources: Ties,  // These are the parameters of its own routine that flow to each node.
  matches: Ties,  // These are the parameters that each parameter meets at a match.
}

pub fn Ties.new(take pairs: List<(NodeId, Tie)>) -> Ties {
  pairs.sort_by_int(((_, tie)) => tie.key())
  pairs.sort_by_int(((node, _)) => Int(node))
  var ties = Ties { items: pairs.map(((_, tie)) => tie) }
  for at, (node, _) in pairs { ties.starts.grow_to(Int(node) + 1, u32(at)) }
  ties.starts.push(u32(pairs.size))
  ties
}

pub fn Ties.of_node(self, node: NodeId) -> [Tie] {
  (some(start), some(end)) = (@starts.get(Int(node)), @starts.get(Int(node) + 1)) else return []
  @items.slice(start, end) else []
}

pub fn Ties.has(self, node: NodeId, tie: Tie) -> Bool {
  claim if result { @of_node(node).has(tie) }

  ties = @of_node(node)
  ties.get(ties.partition_point(other => other.key() < tie.key())) == tie
}

type Few = u8 where it < 4

test "the ties are the ones that were given" (
  given: List<(Few, Few, Order)>,
  asked: (Few, Few, Order),
) {
  pairs = given.map(((node, other, swap)) => (NodeId(node), Tie { node: NodeId(other), swap }))
  (node, tie) = (NodeId(asked.0), Tie { node: NodeId(asked.1), swap: asked.2 })
  expect Ties(pairs).has(node, tie) == given.has(asked)
  expect Ties(pairs).of_node(node).size == pairs.count(pair => pair.0 == node)
}
