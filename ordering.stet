// Decides the order in which new records are inserted. A link whose target comes later has to be
// postponed, so this also decides where each loop is broken.

import graph { Graph }
import ./transplant { Link, Problem, Record }

// Returns the new records' positions in the bundle. Each comes after the targets of its required
// links, and of those optional links that aren't on a loop.
pub fn insertion_order<Id: Key + Copy + Owned>(
  bundle: [Record<Id>],
  positions: Map<Id, Int>,
  reused: Map<Id, Id>,
) -> List<Int> fails Problem<Id> {
  all_links = link_graph(bundle, positions, reused, _ => true)
  required_links = link_graph(bundle, positions, reused, link => not link.is_optional)
  _ = required_links.reverse_toposort() catch cycle {
    fail :required_loop(cycle.nodes.map(at => bundle[at].id))
  }

  // The last graph has the last word.
  var order = List.filled_by(bundle.size, at => at)
  for links in [all_links, required_links] { order = targets_first(links, order) }
  order.filter(at => not reused.has(bundle[at].id))
}

// A reused record's links are left out, since it waits for nothing, and so is a link from a record
// to itself, since no order helps or hinders that.
fn link_graph<Id: Key + Copy + Owned>(
  bundle: [Record<Id>],
  positions: Map<Id, Int>,
  reused: Map<Id, Id>,
  is_wanted: fn(Link<Id>) -> Bool,
) -> Graph {
  Graph.of(bundle, (edges, record) => {
    if reused.has(record.id) { return }
    for _, link in record.links {
      if link.target != record.id and is_wanted(link) { edges.add(positions[link.target]) }
    }
  })
}

// Rearranges `order` so that a link only points forward if it's on a loop. An order in which none
// points forward stays as it is.
//
// Records that share a loop end up side by side. A second call, with only some of the links, then
// moves them only among themselves, and so keeps what the first call achieved.
fn targets_first(links: Graph, order: [Int]) -> List<Int> {
  components = links.strongly_connected_components()
  var visited = links.postorder(order).map(node => Int(node))

  // A depth-first search finishes a component after all those that the component leads to.
  var finished_at = List.filled(components.count, 0)
  for step, node in visited { finished_at[components.labels[node]] = step }
  visited.sort_by_int(node => finished_at[components.labels[node]])
  visited
}
