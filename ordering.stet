// Decides the order in which new records are inserted. A link whose target comes later has to be
// postponed, so this also decides where each loop is broken.

import graph { Components, Graph }
import ./dependencies
import ./inputs { Inputs }
import ./records { is_index }
import ./rules { has_no_dangling_link, has_no_required_loop, is_required_loop, requires }
import ./transplant { Problem, Record }

// How much it matters that a link goes in with its record. A link in a natural key can wait if it's
// optional, but until it's set the record has the wrong key, which the destination may refuse as a
// duplicate.
table Firmness | rank: Int {
  optional     | 0
  in_key       | 1
  required     | 2
}

data Need { target: Int, firmness: Firmness }

// Returns the new records' positions in the bundle. Each comes after the targets of its links,
// except for an optional link on a loop in which no other link is less firm.
//
// A *group* is new records that all lead to each other. No group postpones more than it would in
// the bundle's own order, if that order would work.
internal fn insertion_order<Id: Key + Copy + Owned>(
  given: Inputs<Id>,
  reused: Map<Id, Id>,
) -> List<Int> fails Problem<Id> {
  proved require has_no_dangling_link(given.bundle, reused)
  claim succeeds == has_no_required_loop(given.bundle, reused)
  claim if succeeds { is_workable(result, given.bundle, reused) }
  claim if succeeds {
    every at, record in given.bundle { reused.has(record.id) or result.has(at) }
  }

  Inputs { bundle, positions, .. } = given

  // A reused record is already there, so no loop through it is an obstacle.
  needs = bundle.map(record => if reused.has(record.id) { [] } else { needs_of(record, given) })
  required = required_needs(bundle, positions, reused)

  // Trying the bundle's own order first names a loop from the member that's listed first.
  var order = List.filled_by(bundle.size, at => at)
  _ = required_first(bundle, required, order, proof_only(reused))

  // The firmest links come last, and so have the last word.
  links = graph_of(needs, :optional)
  groups = links.strongly_connected_components()
  order = targets_first(links, groups, order)
  firm_links = graph_of(needs, :in_key)
  firm_groups = firm_links.strongly_connected_components()
  order = targets_first(firm_links, firm_groups, order)
  order = required_first(bundle, required, order, proof_only(reused))

  // Where loops overlap, those searches can do much worse than the bundle's own order.
  order = as_listed_where_better(needs, groups, order)
  order = key_targets_first(firm_links, firm_groups, order)

  // This should move nothing. It makes the order workable whatever the last two steps did.
  order = required_first(bundle, required, order, proof_only(reused))
  new_only(order, bundle, reused, proof_only(required))
}

// For each new record, the positions of the others that it can't be inserted without.
fn required_needs<Id: Key + Copy + Owned>(
  bundle: [Record<Id>],
  positions: Map<Id, Int>,
  reused: Map<Id, Id>,
) -> List<List<Int>> {
  proved require is_index(positions, bundle)
  claim never panics
  claim are_required_needs(result, bundle, reused)

  bundle.map(record => if reused.has(record.id) { [] } else { required_targets(record, positions) })
}

fn required_targets<Id: Key + Copy + Owned>(
  record: Record<Id>,
  positions: Map<Id, Int>,
) -> List<Int> {
  claim every _, link in record.links {
    link.is_optional
      or link.target == record.id
      or if positions.get(link.target) is some(at) { result.has(at) }
  }

  claim every at in result {
    any _, link in record.links {
      not link.is_optional and link.target != record.id and positions.get(link.target) == at
    }
  }

  var targets = List<Int>()
  for _, link in record.links {
    if link.is_optional or link.target == record.id { continue }
    if positions.get(link.target) is some(at) { targets.push(at) }
  }

  targets
}

fn required_first<Id: Key + Copy + Owned>(
  bundle: [Record<Id>],
  required: [List<Int>],
  order: [Int],
  reused: ProofOnly<Map<Id, Id>>,
) -> List<Int> fails Problem<Id> {
  proved require are_required_needs(required, bundle, reused)
  proved require (every at in order { 0 <= at < bundle.size })
    and every at in 0..bundle.size { order.has(at) }
  claim never panics
  claim succeeds == has_no_required_loop(bundle, reused)
  claim if succeeds {
    dependencies.is_sorted(result, required) and every at in 0..bundle.size { result.has(at) }
  }

  sorted = dependencies.sorted(required, order) catch found {
    fail :required_loop(found.members.map(at => bundle[at].id))
  }

  prove every members: List<Int> { not is_required_loop(members, bundle, reused) } by {
    dependencies.has_no_loop(sorted, required, members)
  }

  sorted
}

fn new_only<Id: Key + Copy + Owned>(
  order: [Int],
  bundle: [Record<Id>],
  reused: Map<Id, Id>,
  required: ProofOnly<List<List<Int>>>,
) -> List<Int> {
  proved require are_required_needs(required, bundle, reused)
    and dependencies.is_sorted(order, required)
    and has_no_dangling_link(bundle, reused)
  claim never panics
  claim is_workable(result, bundle, reused)
  claim every at in order { reused.has(bundle[at].id) or result.has(at) }

  var new = List<Int>()
  for step, at in order {
    invariant every kept in new {
      any i in 0..step { order[i] == kept }
    }

    invariant every i in 0..step { reused.has(bundle[order[i]].id) or new.has(order[i]) }

    if reused.has(bundle[at].id) { continue }

    prove every other in bundle {
      if requires(bundle[at], other.id) {
        reused.has(other.id) or any kept in new { bundle[kept].id == other.id }
      }
    }

    new.push(at)
  }

  new
}

// A link from a record to itself, or out of the bundle, is left out, since no order helps or
// hinders it.
fn needs_of<Id: Key + Copy + Owned>(record: Record<Id>, given: Inputs<Id>) -> List<Need> {
  claim never panics

  record.links.filter_map((name, link) => {
    if link.target == record.id { return none }
    is_in_key = given.key_for(record) is some(key)
      and (key.parents.has(name) or key.optional_parents.has(name))
    firmness: Firmness = if not link.is_optional {
      :required
    } else if is_in_key {
      :in_key
    } else {
      :optional
    }

    Need { target: try given.positions.get(link.target), firmness }
  })
}

fn graph_of(needs: [List<Need>], at_least: Firmness) -> Graph {
  Graph.of(needs, (edges, record_needs) => {
    for need in record_needs {
      if need.firmness.rank >= at_least.rank { edges.add(need.target) }
    }
  })
}

// Rearranges `order` so that a link only points forward if it's on a loop. An order in which none
// points forward stays as it is.
//
// Records that share a loop end up side by side. A second call, with only some of the links, then
// moves them only among themselves, and so keeps what the first call achieved.
fn targets_first(links: Graph, components: Components, order: [Int]) -> List<Int> {
  proved require every node in order { 0 <= node < links.node_count }
  claim every node in order { result.has(node) }
  claim every node in result { 0 <= node < links.node_count }

  // allow(slow-guard): it's one pass over the order, like the search that it guards.
  var visited = links.postorder(order).map(node => Int(node))

  // A depth-first search finishes a component after all those that the component leads to.
  var finished_at = List.filled(components.count, 0)
  for step, node in visited { finished_at[components.labels[node]] = step }
  visited.sort_by_int(node => finished_at[components.labels[node]])
  visited
}

// Puts each group in the bundle's order, if that postpones less than `order` does. A group's
// members have to be side by side in `order`, and they keep that place as a whole.
fn as_listed_where_better(needs: [List<Need>], groups: Components, order: [Int]) -> List<Int> {
  claim every at in 0..needs.size { result.has(at) }
  claim every at in result { 0 <= at < needs.size }

  var listed = List.filled_by(needs.size, at => at)
  steps = steps_in(order)
  listed_costs = costs(needs, groups, listed)
  current_costs = costs(needs, groups, steps)

  // The sort is stable, so members that are given the same step stay as they're listed.
  listed.sort_by_int(at => {
    group = groups.labels[at]
    if listed_costs[group] < current_costs[group] { steps[groups.root_of(at)] } else { steps[at] }
  })

  listed
}

// How many of the links between a group's members point forward. The firmest are compared first,
// so an order that wouldn't work costs more than any that would.
data Cost { required: Int = 0, in_key: Int = 0, optional: Int = 0 }

Cost is Ordered

// Each group's cost, if each record is inserted at its step.
fn costs(needs: [List<Need>], groups: Components, steps: [Int]) -> List<Cost> {
  var totals = List.filled(groups.count, Cost {})
  for at, record_needs in needs {
    group = groups.labels[at]
    for need in record_needs {
      if groups.labels[need.target] != group or steps[need.target] < steps[at] { continue }
      match need.firmness {
        :required => totals[group].required += 1
        :in_key => totals[group].in_key += 1
        :optional => totals[group].optional += 1
      }
    }
  }

  totals
}

// The bundle's order may postpone a link in a key that's on no loop of firm links. This moves such
// a link's target ahead, and keeps each firm link that points backward. So it either changes
// nothing or postpones fewer links in keys, which `targets_first` wouldn't promise.
fn key_targets_first(firm_links: Graph, firm_groups: Components, order: [Int]) -> List<Int> {
  proved require every node in order { 0 <= node < firm_links.node_count }
  claim every node in order { result.has(node) }
  claim every node in result { 0 <= node < firm_links.node_count }

  steps = steps_in(order)
  kept = firm_links.filter_edges((from, edge) => {
    steps[edge.target] < steps[from] or firm_groups.labels[edge.target] != firm_groups.labels[from]
  })

  // allow(slow-guard): it's one pass over the order, like the search that it guards.
  kept.postorder(order).map(node => Int(node))
}

// Where each record comes in `order`, which lists them all.
fn steps_in(order: [Int]) -> List<Int> {
  var steps = List.filled(order.size, 0)
  for step, at in order { steps[at] = step }
  steps
}

// Each position is a new record's, is listed once, and comes after what its record requires.
internal spec fn is_workable<Id: Key + Copy + Owned>(
  order: [Int],
  bundle: [Record<Id>],
  reused: Map<Id, Id>,
) -> Bool {
  (every at in order { 0 <= at < bundle.size and not reused.has(bundle[at].id) })
    and every i, at in order {
      (every j in 0..i { order[j] != at }) and every _, link in bundle[at].links {
        link.is_optional
          or reused.has(link.target)
          or any j in 0..i + 1 { bundle[order[j]].id == link.target }
      }
    }
}

spec fn are_required_needs<Id: Key + Copy + Owned>(
  needs: [List<Int>],
  bundle: [Record<Id>],
  reused: Map<Id, Id>,
) -> Bool {
  needs.size == bundle.size and dependencies.are_in_range(needs) and every at, record in bundle {
    every target, other in bundle {
      needs[at].has(target) == (not reused.has(record.id) and requires(record, other.id))
    }
  }
}
