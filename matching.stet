// Finds the bundle's records that the destination already has, parents before children.

import ./deciding { has_decision }
import ./dependencies
import ./key_index { KeyIndex, OnUnclear }
import ./records { is_index }
import ./rules {
  are_fresh, are_twins, has_key_of, has_record, has_unique_ids, is_key_loop, is_matching,
  is_one_to_one, is_parent, reuses_by_key,
}
import ./transplant { Decisions, NaturalKey, Problem, Record }

internal fn keys_by_kind<Id: Owned>(keys: [NaturalKey]) -> Map<Text, NaturalKey> fails Problem<Id> {
  claim never panics
  claim succeeds == rules.has_one_key_for_each_kind(keys)
  claim if succeeds { is_by_kind(result, keys) }

  var by_kind = Map<Text, NaturalKey>()
  for key in keys {
    if by_kind.has(key.kind) { fail :several_keys(key.kind) }
    by_kind[key.kind] = key
  }

  by_kind
}

internal data Matching<Id: Key + Owned> {
  // The destination's identifier for each one that's paired, or that's matched by its key.
  reused: Map<Id, Id>,
  // The matches of each record whose key is duplicate or ambiguous, unless it waits for a parent.
  unclear: Map<Id, List<Id>>,
}

// Planning and asking share this, so that they agree about which keys are unclear.
// `listed` is the same keys as the caller gave them, which is how rules.stet takes them.
internal fn match_records<Id: Key + Copy + Owned>(
  bundle: [Record<Id>],
  positions: Map<Id, Int>,
  destination: [Record<Id>],
  keys: Map<Text, NaturalKey>,
  decisions: Decisions<Id>,
  taken: Map<Id, Id>,
  on_unclear: OnUnclear,
  listed: ProofOnly<[NaturalKey]>,
) -> Matching<Id> fails Problem<Id> {
  proved require is_index(positions, bundle) and has_unique_ids(destination)
  proved require is_by_kind(keys, listed)
  claim never panics
  claim if succeeds {
    rules.has_distinct_keys(bundle, listed) and rules.has_no_key_loop(bundle, listed)
  }

  claim if succeeds { is_matching(result.reused, bundle, destination, listed) }

  // If there's any right answer, this finds it.
  claim every right: Map<Id, Id> {
    if is_matching(right, bundle, destination, listed)
        and rules.has_distinct_keys(bundle, listed)
        and rules.has_no_key_loop(bundle, listed) {
      succeeds and every id: Id { result.reused.get(id) == right.get(id) }
    }
  }

  claim if succeeds { is_one_to_one(result.reused) }

  twins = key_index.find_twins(bundle, keys, decisions, on_unclear)
  index = KeyIndex.new(destination, keys, taken)
  parents = bundle.map(record => parent_positions(record, positions, keys, decisions, listed))
  order = parents_first(bundle, parents, listed)
  var reused = deciding.ordered_pairings(taken, destination), unclear = Map<Id, List<Id>>()
  var open = Set<Int>()  // The positions of the records that are unclear or waiting.
  for step, at in order {
    invariant every _, id in reused { has_record(destination, id) }
    invariant every id, _ in reused {
      any i in 0..step { bundle[order[i]].id == id }
    }

    invariant every i in 0..step { is_settled(bundle[order[i]], destination, keys, reused) }
    invariant is_one_to_one(reused)
    invariant every right: Map<Id, Id> {
      if is_matching(right, bundle, destination, listed) {
        every i in 0..step {
          reused.get(bundle[order[i]].id) == right.get(bundle[order[i]].id)
        }
      }
    }

    source = bundle[at]
    prove every right: Map<Id, Id> {
      if is_matching(right, bundle, destination, listed) {
        follows_from(reused, right, source, destination, keys)
      }
    } by {
      parents_decide(reused, right, at, bundle, destination, keys, listed)
    }

    if has_decision(decisions, source.id) { continue }
    key = keys.get(source.kind) else continue
    if parents[at].any(parent => open.has(parent)) {
      open.add(at)
      continue
    }

    found = index.find(source, key, reused, proof_only(destination), proof_only(keys))
    if found.size > 1 or twins.has(source.id) {
      matches = found.map(other => destination[other].id)
      if on_unclear is :stop { fail :ambiguous_key(source.id, matches) }
      unclear[source.id] = matches
      open.add(at)
    } else if found is [only] {
      prove every earlier in bundle {
        if reused.get(earlier.id) == destination[only].id { earlier.id == source.id }
      } by {
        prove is_settled(earlier, destination, keys, reused)
        prove has_key_of(destination[only], earlier, key, reused)
        matches_once(destination[only], source, earlier, key, reused)
      }

      reused[source.id] = destination[only].id
    }
  }

  Matching { reused, unclear }
}

fn parents_first<Id: Key + Copy + Owned>(
  bundle: [Record<Id>],
  parents: [List<Int>],
  listed: ProofOnly<[NaturalKey]>,
) -> List<Int> fails Problem<Id> {
  proved require are_parents(parents, bundle, listed)
  claim succeeds == rules.has_no_key_loop(bundle, listed)
  claim if succeeds {
    every i, at in result {
      0 <= at < bundle.size and every j in 0..i { result[j] != at }
    }
  }

  claim if succeeds {
    every at in 0..bundle.size {
      any i in 0..result.size { result[i] == at }
    }
  }

  claim if succeeds {
    every i, at in result {
      every id: Id {
        if is_parent(id, bundle[at], listed) {
          any j in 0..i { bundle[result[j]].id == id }
        }
      }
    }
  }

  order = dependencies.sorted(parents, List.filled_by(bundle.size, at => at)) catch found {
    proof loops_agree(found.members, parents, bundle, listed)
    fail :key_loop(found.members.map(at => bundle[at].id))
  }

  prove every at in 0..bundle.size { order.has(at) }
  prove every members: List<Int> { not is_key_loop(members, bundle, listed) } by {
    dependencies.has_no_loop(order, parents, members)
    loops_agree(members, parents, bundle, listed)
  }

  order
}

fn parent_positions<Id: Key + Copy + Owned>(
  record: Record<Id>,
  positions: Map<Id, Int>,
  keys: Map<Text, NaturalKey>,
  decisions: Decisions<Id>,
  listed: ProofOnly<[NaturalKey]>,
) -> List<Int> {
  proved require is_by_kind(keys, listed)
  claim every id: Id {
    if is_parent(id, record, listed) { positions.get(id) is some(at) and result.has(at) }
  }

  claim every at in result {
    any _, link in record.links {
      is_parent(link.target, record, listed) and positions.get(link.target) == at
    }
  }

  if has_decision(decisions, record.id) { return [] }
  key = keys.get(record.kind) else return []
  (key.parents + key.optional_parents).filter_map(name => {
    link = try record.links.get(name)

    // A parent outside the bundle is paired, so there's nothing to wait for.
    if link.target == record.id { none } else { positions.get(link.target) }
  })
}

proof fn loops_agree<Id: Key + Copy + Owned>(
  members: [Int],
  parents: [List<Int>],
  bundle: [Record<Id>],
  keys: [NaturalKey],
) {
  require are_parents(parents, bundle, keys)
  claim dependencies.is_loop(members, parents) == is_key_loop(members, bundle, keys)
}

// What a record matches depends only on what its parents matched.
proof fn parents_decide<Id: Key + Copy + Owned>(
  reused: Map<Id, Id>,
  right: Map<Id, Id>,
  at: Int,
  bundle: [Record<Id>],
  destination: [Record<Id>],
  keys: Map<Text, NaturalKey>,
  listed: [NaturalKey],
) {
  require 0 <= at < bundle.size
  require is_by_kind(keys, listed), is_matching(right, bundle, destination, listed)
  require every id: Id {
    if is_parent(id, bundle[at], listed) { reused.get(id) == right.get(id) }
  }

  claim follows_from(reused, right, bundle[at], destination, keys)
}

// Two records can only match the same one if they have the same key as each other.
internal proof fn matches_once<Id: Key + Copy + Owned>(
  other: Record<Id>,
  a: Record<Id>,
  b: Record<Id>,
  key: NaturalKey,
  reused: Map<Id, Id>,
) {
  require is_one_to_one(reused)
  claim if has_key_of(other, a, key, reused) and has_key_of(other, b, key, reused) {
    are_twins(a, b, key) and are_twins(b, a, key)
  }
}

// What was settled in terms of the reused records still holds once the new ones have identifiers.
internal proof fn fresh_ids_match_nothing<Id: Key + Copy + Owned>(
  bundle: [Record<Id>],
  destination: [Record<Id>],
  keys: [NaturalKey],
  reused: Map<Id, Id>,
  ids: Map<Id, Id>,
) {
  require is_matching(reused, bundle, destination, keys), is_one_to_one(reused)
  require are_fresh(ids, reused, destination)
  claim reuses_by_key(ids, bundle, destination, keys)
  claim is_one_to_one(ids)
}

// Whether `reused` pairs this record with just those of the destination that have its key.
spec fn is_settled<Id: Key + Copy + Owned>(
  source: Record<Id>,
  destination: [Record<Id>],
  keys: Map<Text, NaturalKey>,
  reused: Map<Id, Id>,
) -> Bool {
  every other in destination {
    (reused.get(source.id) == other.id)
      == (keys.get(source.kind) is some(key) and has_key_of(other, source, key, reused))
  }
}

// Whether `right` pairs this record with just those that have its key, going by `reused`.
spec fn follows_from<Id: Key + Copy + Owned>(
  reused: Map<Id, Id>,
  right: Map<Id, Id>,
  source: Record<Id>,
  destination: [Record<Id>],
  keys: Map<Text, NaturalKey>,
) -> Bool {
  every other in destination {
    (right.get(source.id) == other.id)
      == (keys.get(source.kind) is some(key) and has_key_of(other, source, key, reused))
  }
}

internal spec fn is_by_kind(by_kind: Map<Text, NaturalKey>, keys: [NaturalKey]) -> Bool {
  (every key in keys { by_kind.get(key.kind) == key })
    and every kind, key in by_kind { key.kind == kind and keys.has(key) }
}

spec fn are_parents<Id: Key + Copy + Owned>(
  parents: [List<Int>],
  bundle: [Record<Id>],
  keys: [NaturalKey],
) -> Bool {
  parents.size == bundle.size
    and dependencies.are_in_range(parents)
    and every at, record in bundle {
      every target, other in bundle { parents[at].has(target) == is_parent(other.id, record, keys) }
    }
}
