// Decides the order in which new records are inserted.

import graph { Graph }
import ./transplant { Problem, Record }

// Returns the records' positions in the bundle, each after the records that it links to.
pub fn insertion_order<Id: Key + Copy + Owned>(
  bundle: [Record<Id>],
  positions: Map<Id, Int>,
) -> List<Int> fails Problem<Id> {
  // A record is inserted along with its link to itself, as SQL allows.
  needs = Graph.of(bundle, (edges, record) => {
    for _, link in record.links {
      if link.target != record.id { edges.add(positions[link.target]) }
    }
  })

  order = needs.reverse_toposort() catch cycle {
    fail :required_loop(cycle.nodes.map(at => bundle[at].id))
  }

  order.map(at => Int(at))
}
