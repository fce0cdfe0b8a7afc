// Finds the bundle's records that the destination already has, parents before children.

part proofs/matching

import ./deciding { has_decision }
import ./dependencies
import ./inputs { Inputs }
import ./key_index { KeyIndex, OnUnclear, is_twin }
import ./rules {
  are_fresh, are_twins, has_key_of, has_record, is_decided, is_key_loop, is_match, is_matching,
  is_one_to_one, is_parent, reuses_by_key,
}
import ./transplant { Decisions, NaturalKey, Problem, Record }

internal data Matching<Id: Key + Owned> {
  // The destination's identifier for each one that's paired, or that's matched by its key.
  reused: Map<Id, Id>,
  // The matches of each record whose key is duplicate or ambiguous, unless it waits for a parent.
  unclear: Map<Id, List<Id>>,
}

// Planning and asking share this, so that they agree about which keys are unclear.
internal fn match_records<Id: Key + Copy + Owned>(
  given: Inputs<Id>,
  on_unclear: OnUnclear,
) -> Matching<Id> fails Problem<Id> {
  claim never panics

  spec can_match = rules.has_complete_keys(given.bundle, given.keys, given.decisions)
    and rules.has_no_key_loop(given.bundle, given.keys, given.decisions)

  claim if succeeds { can_match } else { on_unclear is :stop or not can_match }
  claim if succeeds and on_unclear is :stop { result.unclear.is_empty() }
  claim if succeeds {
    every id, _ in result.unclear { has_record(given.bundle, id) }
  }

  claim if succeeds and result.unclear.is_empty() {
    rules.has_distinct_keys(given.bundle, given.keys, given.decisions)
      and is_matching(result.reused, given.bundle, given.destination, given.keys, given.decisions)
      and is_one_to_one(result.reused)
  }

  // If there's any right answer, this finds it.
  claim every right: Map<Id, Id> {
    if is_matching(right, given.bundle, given.destination, given.keys, given.decisions)
        and rules.has_distinct_keys(given.bundle, given.keys, given.decisions)
        and rules.has_no_key_loop(given.bundle, given.keys, given.decisions) {
      succeeds
        and result.unclear.is_empty()
        and every id: Id { result.reused.get(id) == right.get(id) }
    }
  }

  twins = key_index.find_twins(given, on_unclear)
  lineage = parents_first(given)
  match_in_turn(given, lineage, twins, on_unclear)
}

// How the bundle's records depend on each other, by the links in their keys.
data Lineage {
  // For each record, the positions of its parents.
  parents: List<List<Int>>,
  // Each record's position, after those of its parents.
  order: List<Int>,
}

fn parents_first<Id: Key + Copy + Owned>(given: Inputs<Id>) -> Lineage fails Problem<Id> {
  claim succeeds == rules.has_no_key_loop(given.bundle, given.keys, given.decisions)
  claim if succeeds {
    result.parents.size == given.bundle.size and has_parents_first(result.order, given)
  }

  bundle = given.bundle
  parents = bundle.map(record => parent_positions(record, given))
  prove are_parents(parents, given)
  order = dependencies.sorted(parents, List.filled_by(bundle.size, at => at)) catch found {
    fail :key_loop(found.members.map(at => bundle[at].id))
  }

  prove every members: List<Int> {
    not is_key_loop(members, bundle, given.keys, given.decisions)
  } by {
    dependencies.has_no_loop(order, parents, members)
  }

  Lineage { parents, order }
}

fn parent_positions<Id: Key + Copy + Owned>(record: Record<Id>, given: Inputs<Id>) -> List<Int> {
  claim every id: Id {
    if is_parent(id, record, given.keys, given.decisions) and given.positions.get(id) is some(at) {
      result.has(at)
    }
  }

  claim every at in result {
    any _, link in record.links {
      is_parent(link.target, record, given.keys, given.decisions)
        and given.positions.get(link.target) == at
    }
  }

  if has_decision(given.decisions, record.id) { return [] }
  key = given.key_for(record) else return []
  (key.parents + key.optional_parents).filter_map(name => {
    link = try record.links.get(name)

    // A parent outside the bundle is paired, so there's nothing to wait for.
    if link.target == record.id { none } else { given.positions.get(link.target) }
  })
}

// Matches each record under whatever its parents became. `twins` are those that share a key.
fn match_in_turn<Id: Key + Copy + Owned>(
  given: Inputs<Id>,
  lineage: Lineage,
  twins: Set<Id>,
  on_unclear: OnUnclear,
) -> Matching<Id> fails Problem<Id> {
  spec is_solvable = twins.is_empty() and has_a_matching(given)
  proved require lineage.parents.size == given.bundle.size
    and has_parents_first(lineage.order, given)
  proved require rules.has_complete_keys(given.bundle, given.keys, given.decisions)
  proved require twins.is_empty()
    == rules.has_distinct_keys(given.bundle, given.keys, given.decisions)
  claim if fails { on_unclear is :stop and not is_solvable }
  claim if succeeds and (on_unclear is :stop or is_solvable) { result.unclear.is_empty() }
  claim if succeeds {
    every id, _ in result.unclear { has_record(given.bundle, id) }
  }

  claim if succeeds and result.unclear.is_empty() {
    (every record in given.bundle { not is_twin(record, twins, given) })
      and if twins.is_empty() { is_the_matching(result.reused, given) }
  }

  Lineage { parents, order } = lineage
  index = KeyIndex(given)
  var reused =
    deciding.ordered_pairings(given.taken, given.destination, proof_only(given.decisions.pairings))
  var unclear = Map<Id, List<Id>>()
  var open = Set<Int>()  // The positions of the records that are unclear or waiting.
  for step, at in order {
    invariant open.is_empty() == unclear.is_empty()
    invariant if on_unclear is :stop or is_solvable { unclear.is_empty() }
    invariant every id, _ in unclear { has_record(given.bundle, id) }
    invariant if unclear.is_empty() {
      (every i in 0..step { not is_twin(given.bundle[order[i]], twins, given) })
        and if twins.is_empty() { is_right_so_far(reused, step, order, given) }
    }

    source = given.bundle[at]
    proof can_skip(reused, step, order, given)
    if has_decision(given.decisions, source.id) { continue }
    key = given.key_for(source) else continue
    if parents[at].any(parent => open.has(parent)) {
      open.add(at)
      continue
    }

    found = index.find(source, key, reused, proof_only(given))
    proof finds_the_right_one(found, reused, step, order, given)
    spec before = reused
    if found.size > 1 or twins.has(source.id) {
      matches = found.map(other => given.destination[other].id)
      if on_unclear is :stop { fail :ambiguous_key(source.id, matches) }
      unclear[source.id] = matches
      open.add(at)
    } else if found is [only] {
      reused[source.id] = given.destination[only].id
    }

    proof if unclear.is_empty() and twins.is_empty() {
      stays_right(before, reused, found, step, order, given)
    }
  }

  proof ends_right(reused, order, given)
  Matching { reused, unclear }
}
