// Finds the bundle's records that the destination already has, parents before children.

import ./deciding { has_decision }
import ./dependencies
import ./inputs { Inputs }
import ./key_index { KeyIndex, OnUnclear }
import ./records { is_index }
import ./rules {
  are_fresh, are_twins, has_key_of, has_record, has_unique_ids, is_decided, is_key_loop,
  is_matching, is_one_to_one, is_parent, is_taken, reuses_by_key,
}
import ./transplant { Decisions, NaturalKey, Problem, Record }

internal fn keys_by_kind<Id: Owned>(keys: [NaturalKey]) -> Map<Text, NaturalKey> fails Problem<Id> {
  claim never panics
  claim succeeds == rules.has_one_key_for_each_kind(keys)
  claim if succeeds { is_by_kind(result, keys) }

  var by_kind = Map<Text, NaturalKey>()
  for key in keys {
    if by_kind.has(key.kind) { fail :several_keys(key.kind) }
    by_kind[key.kind] = key
  }

  by_kind
}

internal data Matching<Id: Key + Owned> {
  // The destination's identifier for each one that's paired, or that's matched by its key.
  reused: Map<Id, Id>,
  // The matches of each record whose key is duplicate or ambiguous, unless it waits for a parent.
  unclear: Map<Id, List<Id>>,
}

// Planning and asking share this, so that they agree about which keys are unclear.
internal fn match_records<Id: Key + Copy + Owned>(
  given: Inputs<Id>,
  on_unclear: OnUnclear,
) -> Matching<Id> fails Problem<Id> {
  claim never panics

  spec can_match = rules.has_complete_keys(given.bundle, given.keys, given.decisions)
    and rules.has_no_key_loop(given.bundle, given.keys, given.decisions)

  claim if succeeds { can_match } else { on_unclear is :stop or not can_match }
  claim if succeeds and on_unclear is :stop { result.unclear.is_empty() }
  claim if succeeds {
    every id, _ in result.unclear { has_record(given.bundle, id) }
  }

  claim if succeeds and result.unclear.is_empty() {
    rules.has_distinct_keys(given.bundle, given.keys, given.decisions)
      and is_matching(result.reused, given.bundle, given.destination, given.keys, given.decisions)
      and is_one_to_one(result.reused)
  }

  // If there's any right answer, this finds it.
  claim every right: Map<Id, Id> {
    if is_matching(right, given.bundle, given.destination, given.keys, given.decisions)
        and rules.has_distinct_keys(given.bundle, given.keys, given.decisions)
        and rules.has_no_key_loop(given.bundle, given.keys, given.decisions) {
      succeeds
        and result.unclear.is_empty()
        and every id: Id { result.reused.get(id) == right.get(id) }
    }
  }

  Inputs { bundle, destination, decisions, positions, taken, keys_by_kind: keys, .. } = given
  listed: ProofOnly<[NaturalKey]> = proof_only(given.keys)
  prove every id: Id { taken.has(id) == is_taken(decisions, id) }
  twins = key_index.find_twins(bundle, keys, decisions, on_unclear)
  prove twins.is_empty() == rules.has_distinct_keys(bundle, listed, decisions)
  index = KeyIndex.new(destination, keys, taken)
  parents = bundle.map(record => parent_positions(record, positions, keys, decisions, listed))
  prove are_parents(parents, bundle, listed, decisions)
  order = parents_first(bundle, parents, listed, proof_only(decisions))
  var reused = deciding.ordered_pairings(taken, destination, proof_only(decisions.pairings))
  var unclear = Map<Id, List<Id>>()
  var open = Set<Int>()  // The positions of the records that are unclear or waiting.
  for step, at in order {
    invariant open.is_empty() == unclear.is_empty() and (on_unclear is :ask or unclear.is_empty())
    invariant every id, _ in unclear { has_record(bundle, id) }
    invariant if unclear.is_empty() {
      every i in 0..step {
        record = bundle[order[i]]
        not (twins.has(record.id)
          and keys.has(record.kind)
          and not is_decided(decisions, record.id))
      }
    }

    invariant every _, id in reused { has_record(destination, id) }
    invariant every id: Id {
      if is_decided(decisions, id) { reused.get(id) == decisions.pairings.get(id) }
    }

    invariant every id, _ in reused {
      decisions.pairings.has(id) or any i in 0..step { bundle[order[i]].id == id }
    }

    invariant if unclear.is_empty() {
      every i in 0..step {
        is_settled(bundle[order[i]], destination, keys, reused, decisions)
      }
    }

    invariant if unclear.is_empty() and twins.is_empty() { is_one_to_one(reused) }
    invariant every right: Map<Id, Id> {
      if twins.is_empty() and is_matching(right, bundle, destination, listed, decisions) {
        unclear.is_empty() and every i in 0..step {
          reused.get(bundle[order[i]].id) == right.get(bundle[order[i]].id)
        }
      }
    }

    source = bundle[at]
    prove every right: Map<Id, Id> {
      if twins.is_empty() and is_matching(right, bundle, destination, listed, decisions) {
        follows_from(reused, right, source, destination, keys, decisions)
      }
    } by {
      parents_decide(reused, right, at, bundle, destination, keys, listed, decisions)
    }

    if has_decision(decisions, source.id) { continue }
    key = keys.get(source.kind) else continue
    if parents[at].any(parent => open.has(parent)) {
      open.add(at)
      continue
    }

    found =
      index.find(source, key, reused, proof_only(destination), proof_only(keys), proof_only(taken))
    prove every right: Map<Id, Id> {
      if twins.is_empty() and is_matching(right, bundle, destination, listed, decisions) {
        found.size <= 1
          and right.get(source.id)
            == if found is [only] { some(destination[only].id) } else { none }
      }
    } by {
      prove every other in destination {
        (right.get(source.id) == other.id)
          == (not taken.has(other.id) and has_key_of(other, source, key, reused))
      }

      finds_the_right_one(found, right, source.id, destination)
    }

    if found.size > 1 or twins.has(source.id) {
      matches = found.map(other => destination[other].id)
      if on_unclear is :stop { fail :ambiguous_key(source.id, matches) }
      unclear[source.id] = matches
      open.add(at)
    } else if found is [only] {
      proof if unclear.is_empty() and twins.is_empty() {
        is_not_reused_yet(only, at, key, bundle, destination, keys, reused, decisions)
      }

      spec earlier = reused
      reused[source.id] = destination[only].id
      prove every i in 0..step + 1 {
        has_same_matches(bundle[order[i]], destination, keys, earlier, reused, decisions)
      } by {
        prove not is_parent(source.id, bundle[order[i]], listed, decisions)
        only_parents_matter(bundle[order[i]], destination, keys, listed, earlier, reused, decisions)
      }
    }
  }

  prove if unclear.is_empty() { twins.is_empty() }
  proof if unclear.is_empty() {
    all_are_settled(bundle, destination, keys, listed, reused, decisions)
  }

  prove every right: Map<Id, Id> {
    if twins.is_empty() and is_matching(right, bundle, destination, listed, decisions) {
      every id: Id { reused.get(id) == right.get(id) }
    }
  } by {
    prove every source in bundle { reused.get(source.id) == right.get(source.id) }
    prove every id, target in right { reused.get(id) == target }
    prove every id, target in reused { right.get(id) == target }
  }

  Matching { reused, unclear }
}

fn parents_first<Id: Key + Copy + Owned>(
  bundle: [Record<Id>],
  parents: [List<Int>],
  listed: ProofOnly<[NaturalKey]>,
  decisions: ProofOnly<Decisions<Id>>,
) -> List<Int> fails Problem<Id> {
  proved require are_parents(parents, bundle, listed, decisions)
  claim succeeds == rules.has_no_key_loop(bundle, listed, decisions)
  claim if succeeds {
    every i, at in result {
      0 <= at < bundle.size and every j in 0..i { result[j] != at }
    }
  }

  claim if succeeds {
    every at in 0..bundle.size {
      any i in 0..result.size { result[i] == at }
    }
  }

  claim if succeeds {
    every i, at in result {
      every id: Id {
        if is_parent(id, bundle[at], listed, decisions) and has_record(bundle, id) {
          any j in 0..i { bundle[result[j]].id == id }
        }
      }
    }
  }

  order = dependencies.sorted(parents, List.filled_by(bundle.size, at => at)) catch found {
    fail :key_loop(found.members.map(at => bundle[at].id))
  }

  prove every members: List<Int> { not is_key_loop(members, bundle, listed, decisions) } by {
    dependencies.has_no_loop(order, parents, members)
  }

  order
}

fn parent_positions<Id: Key + Copy + Owned>(
  record: Record<Id>,
  positions: Map<Id, Int>,
  keys: Map<Text, NaturalKey>,
  decisions: Decisions<Id>,
  listed: ProofOnly<[NaturalKey]>,
) -> List<Int> {
  proved require is_by_kind(keys, listed)
  claim every id: Id {
    if is_parent(id, record, listed, decisions) and positions.get(id) is some(at) { result.has(at) }
  }

  claim every at in result {
    any _, link in record.links {
      is_parent(link.target, record, listed, decisions) and positions.get(link.target) == at
    }
  }

  if has_decision(decisions, record.id) { return [] }
  key = keys.get(record.kind) else return []
  (key.parents + key.optional_parents).filter_map(name => {
    link = try record.links.get(name)

    // A parent outside the bundle is paired, so there's nothing to wait for.
    if link.target == record.id { none } else { positions.get(link.target) }
  })
}

// What a record matches depends only on what its parents matched.
proof fn parents_decide<Id: Key + Copy + Owned>(
  reused: Map<Id, Id>,
  right: Map<Id, Id>,
  at: Int,
  bundle: [Record<Id>],
  destination: [Record<Id>],
  keys: Map<Text, NaturalKey>,
  listed: [NaturalKey],
  decisions: Decisions<Id>,
) {
  require 0 <= at < bundle.size
  require is_by_kind(keys, listed), is_matching(right, bundle, destination, listed, decisions)
  require every id: Id {
    if is_parent(id, bundle[at], listed, decisions) { reused.get(id) == right.get(id) }
  }

  claim follows_from(reused, right, bundle[at], destination, keys, decisions)
}

proof fn only_parents_matter<Id: Key + Copy + Owned>(
  source: Record<Id>,
  destination: [Record<Id>],
  keys: Map<Text, NaturalKey>,
  listed: [NaturalKey],
  a: Map<Id, Id>,
  b: Map<Id, Id>,
  decisions: Decisions<Id>,
) {
  require is_by_kind(keys, listed)
  require every id: Id {
    if is_parent(id, source, listed, decisions) { a.get(id) == b.get(id) }
  }

  claim has_same_matches(source, destination, keys, a, b, decisions)
}

// If `found` is just what `right` maps a record to, it has one position at most.
proof fn finds_the_right_one<Id: Key + Copy + Owned>(
  found: [Int],
  right: Map<Id, Id>,
  source: Id,
  destination: [Record<Id>],
) {
  require has_unique_ids(destination), every _, id in right { has_record(destination, id) }
  require every at in found {
    0 <= at < destination.size and right.get(source) == destination[at].id
  }

  require every at, other in destination {
    if right.get(source) == other.id { found.has(at) }
  }

  require found.size < 2 or found[0] != found[1]
  claim found.size <= 1
  claim right.get(source) == if found is [only] { some(destination[only].id) } else { none }
}

// Nothing else has become a record's match. A pairing would have taken it, and any other record
// that matched it would be a twin.
proof fn is_not_reused_yet<Id: Key + Copy + Owned>(
  only: Int,
  at: Int,
  key: NaturalKey,
  bundle: [Record<Id>],
  destination: [Record<Id>],
  keys: Map<Text, NaturalKey>,
  reused: Map<Id, Id>,
  decisions: Decisions<Id>,
) {
  require 0 <= only < destination.size, 0 <= at < bundle.size, keys.get(bundle[at].kind) == key
  require key_index.are_distinct(bundle, keys, decisions), is_one_to_one(reused)
  require not is_decided(decisions, bundle[at].id), not is_taken(decisions, destination[only].id)
  require has_key_of(destination[only], bundle[at], key, reused)
  require every source, id in reused {
    decisions.pairings.get(source) == id
      or (not is_decided(decisions, source) and any earlier in bundle {
        earlier.id == source and is_settled(earlier, destination, keys, reused, decisions)
      })
  }

  claim every source, id in reused { id != destination[only].id or source == bundle[at].id }

  prove every i, earlier in bundle {
    if not is_decided(decisions, earlier.id)
        and has_key_of(destination[only], earlier, key, reused) {
      i == at
    }
  } by {
    // This is why the two would be twins.
    matches_once(destination[only], bundle[at], earlier, key, reused)
  }
}

proof fn all_are_settled<Id: Key + Copy + Owned>(
  bundle: [Record<Id>],
  destination: [Record<Id>],
  keys: Map<Text, NaturalKey>,
  listed: [NaturalKey],
  reused: Map<Id, Id>,
  decisions: Decisions<Id>,
) {
  require is_by_kind(keys, listed)
  require every source in bundle { is_settled(source, destination, keys, reused, decisions) }
  claim reuses_by_key(reused, bundle, destination, listed, decisions)
}

// Two records can only match the same one if they have the same key as each other.
internal proof fn matches_once<Id: Key + Copy + Owned>(
  other: Record<Id>,
  a: Record<Id>,
  b: Record<Id>,
  key: NaturalKey,
  reused: Map<Id, Id>,
) {
  require is_one_to_one(reused)
  claim if has_key_of(other, a, key, reused) and has_key_of(other, b, key, reused) {
    are_twins(a, b, key) and are_twins(b, a, key)
  }
}

// What was settled in terms of the reused records still holds once the new ones have identifiers.
internal proof fn fresh_ids_match_nothing<Id: Key + Copy + Owned>(
  bundle: [Record<Id>],
  destination: [Record<Id>],
  keys: [NaturalKey],
  reused: Map<Id, Id>,
  ids: Map<Id, Id>,
  decisions: Decisions<Id>,
) {
  require is_matching(reused, bundle, destination, keys, decisions), is_one_to_one(reused)
  require are_fresh(ids, reused, destination)
  claim reuses_by_key(ids, bundle, destination, keys, decisions)
  claim is_one_to_one(ids)
}

// Unless this record is decided, `reused` maps it to just the untaken ones that have its key.
spec fn is_settled<Id: Key + Copy + Owned>(
  source: Record<Id>,
  destination: [Record<Id>],
  keys: Map<Text, NaturalKey>,
  reused: Map<Id, Id>,
  decisions: Decisions<Id>,
) -> Bool {
  is_decided(decisions, source.id) or every other in destination {
    (reused.get(source.id) == other.id)
      == (not is_taken(decisions, other.id)
        and keys.get(source.kind) is some(key)
        and has_key_of(other, source, key, reused))
  }
}

// The same of `right`, with the record's parents still going by `reused`.
spec fn follows_from<Id: Key + Copy + Owned>(
  reused: Map<Id, Id>,
  right: Map<Id, Id>,
  source: Record<Id>,
  destination: [Record<Id>],
  keys: Map<Text, NaturalKey>,
  decisions: Decisions<Id>,
) -> Bool {
  is_decided(decisions, source.id) or every other in destination {
    (right.get(source.id) == other.id)
      == (not is_taken(decisions, other.id)
        and keys.get(source.kind) is some(key)
        and has_key_of(other, source, key, reused))
  }
}

// Unless this record is decided, the same records have its key by either Map.
spec fn has_same_matches<Id: Key + Copy + Owned>(
  source: Record<Id>,
  destination: [Record<Id>],
  keys: Map<Text, NaturalKey>,
  a: Map<Id, Id>,
  b: Map<Id, Id>,
  decisions: Decisions<Id>,
) -> Bool {
  key = keys.get(source.kind) else return true
  is_decided(decisions, source.id) or every other in destination {
    has_key_of(other, source, key, a) == has_key_of(other, source, key, b)
  }
}

internal spec fn is_by_kind(by_kind: Map<Text, NaturalKey>, keys: [NaturalKey]) -> Bool {
  (every key in keys { by_kind.get(key.kind) == key })
    and every kind, key in by_kind { key.kind == kind and keys.has(key) }
}

spec fn are_parents<Id: Key + Copy + Owned>(
  parents: [List<Int>],
  bundle: [Record<Id>],
  keys: [NaturalKey],
  decisions: Decisions<Id>,
) -> Bool {
  parents.size == bundle.size
    and dependencies.are_in_range(parents)
    and every at, record in bundle {
      every target, other in bundle {
        parents[at].has(target) == is_parent(other.id, record, keys, decisions)
      }
    }
}
