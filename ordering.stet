// Decides the order in which new records are inserted. A link whose target comes later has to be
// postponed, so this also decides where each loop is broken.

import graph { Graph }
import ./transplant { NaturalKey, Problem, Record }

// How much it matters that a link goes in with its record. A link in a natural key can wait if it's
// optional, but until it's set the record has the wrong key, which the destination may refuse as a
// duplicate.
table Firmness | rank: Int {
  optional     | 0
  in_key       | 1
  required     | 2
}

data Need { target: Int, firmness: Firmness }

// Returns the new records' positions in the bundle. Each comes after the targets of its links,
// except for an optional link on a loop in which no other link is less firm.
pub fn insertion_order<Id: Key + Copy + Owned>(
  bundle: [Record<Id>],
  positions: Map<Id, Int>,
  keys: Map<Text, NaturalKey>,
  reused: Map<Id, Id>,
) -> List<Int> fails Problem<Id> {
  claim if succeeds {
    every at in result { 0 <= at < bundle.size and not reused.has(bundle[at].id) }
  }

  claim if succeeds {
    every at, record in bundle { reused.has(record.id) or result.has(at) }
  }

  // A reused record is already there, so no loop through it is an obstacle.
  needs =
    bundle.map(record => if reused.has(record.id) { [] } else { needs_of(record, positions, keys) })
  _ = graph_of(needs, :required).reverse_toposort() catch cycle {
    fail :required_loop(cycle.nodes.map(at => bundle[at].id))
  }

  // The firmest links come last, and so have the last word.
  var order = List.filled_by(bundle.size, at => at)
  for firmness in Firmness.all { order = targets_first(graph_of(needs, firmness), order) }
  order.filter(at => not reused.has(bundle[at].id))
}

// A link from a record to itself is left out, since no order helps or hinders it.
fn needs_of<Id: Key + Copy + Owned>(
  record: Record<Id>,
  positions: Map<Id, Int>,
  keys: Map<Text, NaturalKey>,
) -> List<Need> {
  record.links.filter_map((name, link) => {
    if link.target == record.id { return none }
    is_in_key = keys.get(record.kind) is some(key)
      and (key.parents.has(name) or key.optional_parents.has(name))
    firmness: Firmness = if not link.is_optional {
      :required
    } else if is_in_key {
      :in_key
    } else {
      :optional
    }

    Need { target: positions[link.target], firmness }
  })
}

fn graph_of(needs: [List<Need>], at_least: Firmness) -> Graph {
  Graph.of(needs, (edges, record_needs) => {
    for need in record_needs {
      if need.firmness.rank >= at_least.rank { edges.add(need.target) }
    }
  })
}

// Rearranges `order` so that a link only points forward if it's on a loop. An order in which none
// points forward stays as it is.
//
// Records that share a loop end up side by side. A second call, with only some of the links, then
// moves them only among themselves, and so keeps what the first call achieved.
fn targets_first(links: Graph, order: [Int]) -> List<Int> {
  claim every node in order { result.has(node) }

  components = links.strongly_connected_components()

  // allow(slow-guard): it's one pass over the order, like the search that it guards.
  var visited = links.postorder(order).map(node => Int(node))

  // A depth-first search finishes a component after all those that the component leads to.
  var finished_at = List.filled(components.count, 0)
  for step, node in visited { finished_at[components.labels[node]] = step }
  visited.sort_by_int(node => finished_at[components.labels[node]])
  visited
}
