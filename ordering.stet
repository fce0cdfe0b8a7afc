// Decides the order in which new records are inserted. A link whose target comes later has to be
// postponed, so this also decides where each loop is broken.

import graph { Graph }
import ./dependencies
import ./records { has_targets, is_index }
import ./rules { has_no_dangling_link, has_no_required_loop, is_required_loop, requires }
import ./transplant { NaturalKey, Problem, Record }

// How much it matters that a link goes in with its record. A link in a natural key can wait if it's
// optional, but until it's set the record has the wrong key, which the destination may refuse as a
// duplicate.
table Firmness | rank: Int {
  optional     | 0
  in_key       | 1
  required     | 2
}

data Need { target: Int, firmness: Firmness }

// Returns the new records' positions in the bundle. Each comes after the targets of its links,
// except for an optional link on a loop in which no other link is less firm.
internal fn insertion_order<Id: Key + Copy + Owned>(
  bundle: [Record<Id>],
  positions: Map<Id, Int>,
  keys: Map<Text, NaturalKey>,
  reused: Map<Id, Id>,
) -> List<Int> fails Problem<Id> {
  proved require is_index(positions, bundle) and has_no_dangling_link(bundle)
  claim succeeds == has_no_required_loop(bundle, reused)
  claim if succeeds { is_workable(result, bundle, reused) }
  claim if succeeds {
    every at, record in bundle { reused.has(record.id) or result.has(at) }
  }

  // A reused record is already there, so no loop through it is an obstacle.
  needs =
    bundle.map(record => if reused.has(record.id) { [] } else { needs_of(record, positions, keys) })
  required = required_needs(bundle, positions, reused)

  // Trying the bundle's own order first names a loop from the member that's listed first.
  var order = List.filled_by(bundle.size, at => at)
  _ = required_first(bundle, required, order, proof_only(reused))

  // The firmest links come last, and so have the last word.
  for firmness in [Firmness.optional, :in_key] {
    invariant every at in order { 0 <= at < bundle.size }

    order = targets_first(graph_of(needs, firmness), order)
  }

  order = required_first(bundle, required, order, proof_only(reused))
  new_only(order, bundle, reused, proof_only(required))
}

// For each new record, the positions of the others that it can't be inserted without.
fn required_needs<Id: Key + Copy + Owned>(
  bundle: [Record<Id>],
  positions: Map<Id, Int>,
  reused: Map<Id, Id>,
) -> List<List<Int>> {
  proved require is_index(positions, bundle) and has_no_dangling_link(bundle)
  claim never panics
  claim are_required_needs(result, bundle, reused)

  bundle.map(record => if reused.has(record.id) { [] } else { required_targets(record, positions) })
}

fn required_targets<Id: Key + Copy + Owned>(
  record: Record<Id>,
  positions: Map<Id, Int>,
) -> List<Int> {
  proved require has_targets(positions, record)
  claim every _, link in record.links {
    link.is_optional
      or link.target == record.id
      or (positions.get(link.target) is some(at) and result.has(at))
  }

  claim every at in result {
    any _, link in record.links {
      not link.is_optional and link.target != record.id and positions.get(link.target) == at
    }
  }

  var targets = List<Int>()
  for _, link in record.links {
    if not link.is_optional and link.target != record.id { targets.push(positions[link.target]) }
  }

  targets
}

fn required_first<Id: Key + Copy + Owned>(
  bundle: [Record<Id>],
  required: [List<Int>],
  order: [Int],
  reused: ProofOnly<Map<Id, Id>>,
) -> List<Int> fails Problem<Id> {
  proved require are_required_needs(required, bundle, reused)
  proved require (every at in order { 0 <= at < bundle.size })
    and every at in 0..bundle.size { order.has(at) }
  claim never panics
  claim succeeds == has_no_required_loop(bundle, reused)
  claim if succeeds {
    dependencies.is_sorted(result, required) and every at in 0..bundle.size { result.has(at) }
  }

  sorted = dependencies.sorted(required, order) catch found {
    fail :required_loop(found.members.map(at => bundle[at].id))
  }

  prove every members: List<Int> { not is_required_loop(members, bundle, reused) } by {
    dependencies.has_no_loop(sorted, required, members)
  }

  sorted
}

fn new_only<Id: Key + Copy + Owned>(
  order: [Int],
  bundle: [Record<Id>],
  reused: Map<Id, Id>,
  required: ProofOnly<List<List<Int>>>,
) -> List<Int> {
  proved require are_required_needs(required, bundle, reused)
    and dependencies.is_sorted(order, required)
    and has_no_dangling_link(bundle)
  claim never panics
  claim is_workable(result, bundle, reused)
  claim every at in order { reused.has(bundle[at].id) or result.has(at) }

  var new = List<Int>()
  for step, at in order {
    invariant every kept in new {
      any i in 0..step { order[i] == kept }
    }

    invariant every i in 0..step { reused.has(bundle[order[i]].id) or new.has(order[i]) }

    if reused.has(bundle[at].id) { continue }

    prove every other in bundle {
      if requires(bundle[at], other.id) {
        reused.has(other.id) or any kept in new { bundle[kept].id == other.id }
      }
    }

    new.push(at)
  }

  new
}

// A link from a record to itself is left out, since no order helps or hinders it.
fn needs_of<Id: Key + Copy + Owned>(
  record: Record<Id>,
  positions: Map<Id, Int>,
  keys: Map<Text, NaturalKey>,
) -> List<Need> {
  proved require has_targets(positions, record)
  claim never panics

  record.links.filter_map((name, link) => {
    if link.target == record.id { return none }
    is_in_key = keys.get(record.kind) is some(key)
      and (key.parents.has(name) or key.optional_parents.has(name))
    firmness: Firmness = if not link.is_optional {
      :required
    } else if is_in_key {
      :in_key
    } else {
      :optional
    }

    Need { target: positions[link.target], firmness }
  })
}

fn graph_of(needs: [List<Need>], at_least: Firmness) -> Graph {
  Graph.of(needs, (edges, record_needs) => {
    for need in record_needs {
      if need.firmness.rank >= at_least.rank { edges.add(need.target) }
    }
  })
}

// Rearranges `order` so that a link only points forward if it's on a loop. An order in which none
// points forward stays as it is.
//
// Records that share a loop end up side by side. A second call, with only some of the links, then
// moves them only among themselves, and so keeps what the first call achieved.
fn targets_first(links: Graph, order: [Int]) -> List<Int> {
  proved require every node in order { 0 <= node < links.node_count }
  claim every node in order { result.has(node) }
  claim every node in result { 0 <= node < links.node_count }

  components = links.strongly_connected_components()

  // allow(slow-guard): it's one pass over the order, like the search that it guards.
  var visited = links.postorder(order).map(node => Int(node))

  // A depth-first search finishes a component after all those that the component leads to.
  var finished_at = List.filled(components.count, 0)
  for step, node in visited { finished_at[components.labels[node]] = step }
  visited.sort_by_int(node => finished_at[components.labels[node]])
  visited
}

// Each position is a new record's, is listed once, and comes after what its record requires.
internal spec fn is_workable<Id: Key + Copy + Owned>(
  order: [Int],
  bundle: [Record<Id>],
  reused: Map<Id, Id>,
) -> Bool {
  (every at in order { 0 <= at < bundle.size and not reused.has(bundle[at].id) })
    and every i, at in order {
      (every j in 0..i { order[j] != at }) and every _, link in bundle[at].links {
        link.is_optional
          or reused.has(link.target)
          or any j in 0..i + 1 { bundle[order[j]].id == link.target }
      }
    }
}

spec fn are_required_needs<Id: Key + Copy + Owned>(
  needs: [List<Int>],
  bundle: [Record<Id>],
  reused: Map<Id, Id>,
) -> Bool {
  needs.size == bundle.size and dependencies.are_in_range(needs) and every at, record in bundle {
    every target, other in bundle {
      needs[at].has(target) == (not reused.has(record.id) and requires(record, other.id))
    }
  }
}

internal proof fn has_each_new_record_once<Id: Key + Copy + Owned>(
  order: [Int],
  bundle: [Record<Id>],
  reused: Map<Id, Id>,
) {
  require order.all_distinct(at => at)
  require every at in order { 0 <= at < bundle.size and not reused.has(bundle[at].id) }
  require every at, record in bundle { reused.has(record.id) or order.has(at) }
  claim order.size == rules.new_count(bundle, reused)

  is_counted(order, bundle.size)
}

proof fn is_counted(order: [Int], size: Int) {
  require order.all_distinct(at => at), every at in order { 0 <= at < size }
  claim range_list(0, size).count(at => order.has(at)) == order.size

  listed = range_list(0, size).filter(at => order.has(at))
  prove every at in order { range_list(0, size)[at] == at and listed.has(at) }
  pigeonhole(order, at => at, listed)
  pigeonhole(listed, at => at, order)
}
