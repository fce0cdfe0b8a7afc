// Proves that matching records one at a time, parents first, finds the only right matching.

part of matching

spec fn are_parents<Id: Key + Copy + Owned>(parents: [List<Int>], given: Inputs<Id>) -> Bool {
  parents.size == given.bundle.size
    and dependencies.are_in_range(parents)
    and every at, record in given.bundle {
      every target, other in given.bundle {
        parents[at].has(target) == is_parent(other.id, record, given.keys, given.decisions)
      }
    }
}

// Whether `order` has each of the bundle's positions once, after those of its record's parents.
spec fn has_parents_first<Id: Key + Copy + Owned>(order: [Int], given: Inputs<Id>) -> Bool {
  bundle = given.bundle
  (every i, at in order {
    0 <= at < bundle.size and every j in 0..i { order[j] != at }
  })
    and (every at in 0..bundle.size {
      any i in 0..order.size { order[i] == at }
    })
    and every i, at in order {
      every id: Id {
        if is_parent(id, bundle[at], given.keys, given.decisions) and has_record(bundle, id) {
          any j in 0..i { bundle[order[j]].id == id }
        }
      }
    }
}

// Whether `found` is the positions of this record's matches. One that's decided has none.
spec fn are_matches<Id: Key + Copy + Owned>(
  found: [Int],
  source: Record<Id>,
  reused: Map<Id, Id>,
  given: Inputs<Id>,
) -> Bool {
  (found.size < 2 or found[0] != found[1])
    and (every at in found { 0 <= at < given.destination.size })
    and if is_decided(given.decisions, source.id) {
      found.is_empty()
    } else {
      every at, other in given.destination {
        found.has(at) == is_match(other, source, reused, given.keys, given.decisions)
      }
    }
}

spec fn is_a_matching<Id: Key + Copy + Owned>(reused: Map<Id, Id>, given: Inputs<Id>) -> Bool {
  is_matching(reused, given.bundle, given.destination, given.keys, given.decisions)
}

spec fn has_a_matching<Id: Key + Copy + Owned>(given: Inputs<Id>) -> Bool {
  any right: Map<Id, Id> { is_a_matching(right, given) }
}

// Whether `reused` is a matching, and there's no other.
spec fn is_the_matching<Id: Key + Copy + Owned>(reused: Map<Id, Id>, given: Inputs<Id>) -> Bool {
  is_a_matching(reused, given) and is_one_to_one(reused) and every right: Map<Id, Id> {
    if is_a_matching(right, given) {
      every id: Id { reused.get(id) == right.get(id) }
    }
  }
}

// The same, of just the pairings and the first `count` records in `order`.
spec fn is_right_so_far<Id: Key + Copy + Owned>(
  reused: Map<Id, Id>,
  count: Int,
  order: [Int],
  given: Inputs<Id>,
) -> Bool {
  opaque
  (bundle, decisions) = (given.bundle, given.decisions)
  0 <= count <= order.size
    and (every at in order { 0 <= at < bundle.size })
    and is_one_to_one(reused)
    and (every _, id in reused { has_record(given.destination, id) })
    and (every id: Id {
      if is_decided(decisions, id) { reused.get(id) == decisions.pairings.get(id) }
    })
    and (every id, _ in reused {
      decisions.pairings.has(id) or any i in 0..count { bundle[order[i]].id == id }
    })
    and (every i in 0..count { is_settled(bundle[order[i]], reused, given) })
    and every right: Map<Id, Id> {
      if is_a_matching(right, given) {
        every i in 0..count {
          reused.get(bundle[order[i]].id) == right.get(bundle[order[i]].id)
        }
      }
    }
}

// Unless this record is decided, `reused` maps it to just the records that it matches.
spec fn is_settled<Id: Key + Copy + Owned>(
  source: Record<Id>,
  reused: Map<Id, Id>,
  given: Inputs<Id>,
) -> Bool {
  is_decided(given.decisions, source.id) or every other in given.destination {
    (reused.get(source.id) == other.id)
      == is_match(other, source, reused, given.keys, given.decisions)
  }
}

// Unless this record is decided, it has the same matches by either Map.
spec fn has_same_matches<Id: Key + Copy + Owned>(
  source: Record<Id>,
  a: Map<Id, Id>,
  b: Map<Id, Id>,
  given: Inputs<Id>,
) -> Bool {
  is_decided(given.decisions, source.id) or every other in given.destination {
    is_match(other, source, a, given.keys, given.decisions)
      == is_match(other, source, b, given.keys, given.decisions)
  }
}

// What a record matches depends only on what its parents became.
proof fn only_parents_matter<Id: Key + Copy + Owned>(
  source: Record<Id>,
  a: Map<Id, Id>,
  b: Map<Id, Id>,
  given: Inputs<Id>,
) {
  require every id: Id {
    if is_parent(id, source, given.keys, given.decisions) { a.get(id) == b.get(id) }
  }

  claim has_same_matches(source, a, b, given)
}

// If there's a right matching, the next record has no match but the one that it has there.
proof fn finds_the_right_one<Id: Key + Copy + Owned>(
  found: [Int],
  reused: Map<Id, Id>,
  step: Int,
  order: [Int],
  given: Inputs<Id>,
) {
  require has_parents_first(order, given), 0 <= step < order.size
  require are_matches(found, given.bundle[order[step]], reused, given)
  claim every right: Map<Id, Id> {
    source = given.bundle[order[step]]
    if is_right_so_far(reused, step, order, given)
        and is_a_matching(right, given)
        and not is_decided(given.decisions, source.id) {
      found.size <= 1
        and right.get(source.id)
          == if found is [only] { some(given.destination[only].id) } else { none }
    }
  } by {
    next = given.bundle[order[step]]
    only_parents_matter(next, reused, right, given)
    prove every at, other in given.destination { (right.get(next.id) == other.id) == found.has(at) }
    lists_one_at_most(found, right, next.id, given.destination)
  }
}

// If `found` is just what `right` maps a record to, it has one position at most.
proof fn lists_one_at_most<Id: Key + Copy + Owned>(
  found: [Int],
  right: Map<Id, Id>,
  source: Id,
  destination: [Record<Id>],
) {
  require rules.has_unique_ids(destination), every _, id in right { has_record(destination, id) }
  require every at in found {
    0 <= at < destination.size and right.get(source) == destination[at].id
  }

  require every at, other in destination {
    if right.get(source) == other.id { found.has(at) }
  }

  require found.size < 2 or found[0] != found[1]
  claim found.size <= 1
  claim right.get(source) == if found is [only] { some(destination[only].id) } else { none }
}

// Giving the next record its one match, if it has one, unsettles none before it.
proof fn stays_right<Id: Key + Copy + Owned>(
  before: Map<Id, Id>,
  after: Map<Id, Id>,
  found: [Int],
  step: Int,
  order: [Int],
  given: Inputs<Id>,
) {
  require has_parents_first(order, given), 0 <= step < order.size
  require rules.has_distinct_keys(given.bundle, given.keys, given.decisions)
  require is_right_so_far(before, step, order, given)
  require are_matches(found, given.bundle[order[step]], before, given), found.size <= 1
  require every id: Id {
    after.get(id)
      == if id == given.bundle[order[step]].id and found is [only] {
        some(given.destination[only].id)
      } else {
        before.get(id)
      }
  }

  claim is_right_so_far(after, step + 1, order, given)

  bundle = given.bundle
  source = bundle[order[step]]
  finds_the_right_one(found, before, step, order, given)
  if found is [only] { is_not_reused_yet(only, order[step], before, given) }
  prove every i in 0..step + 1 { has_same_matches(bundle[order[i]], before, after, given) } by {
    // Parents come first, so no record so far depends on what this one became.
    prove not is_parent(source.id, bundle[order[i]], given.keys, given.decisions)
    only_parents_matter(bundle[order[i]], before, after, given)
  }

  prove is_decided(given.decisions, source.id) or not before.has(source.id)
  prove is_settled(source, after, given)
  prove every i in 0..step { is_settled(bundle[order[i]], after, given) }
  prove is_one_to_one(after)
}

// There's nothing to do for a record that's decided or has no key.
proof fn can_skip<Id: Key + Copy + Owned>(
  reused: Map<Id, Id>,
  step: Int,
  order: [Int],
  given: Inputs<Id>,
) {
  spec source = given.bundle[order[step]]

  require has_parents_first(order, given), 0 <= step < order.size

  claim if (is_decided(given.decisions, source.id) or given.key_for(source) is none)
      and rules.has_distinct_keys(given.bundle, given.keys, given.decisions)
      and is_right_so_far(reused, step, order, given) {
    is_right_so_far(reused, step + 1, order, given)
  } by {
    stays_right(reused, reused, [], step, order, given)
  }
}

// Nothing else has become a record's match. A pairing would have taken it, and any other record
// that matched it would be a twin.
proof fn is_not_reused_yet<Id: Key + Copy + Owned>(
  only: Int,
  at: Int,
  reused: Map<Id, Id>,
  given: Inputs<Id>,
) {
  require 0 <= only < given.destination.size, 0 <= at < given.bundle.size
  require rules.has_distinct_keys(given.bundle, given.keys, given.decisions), is_one_to_one(reused)
  require not is_decided(given.decisions, given.bundle[at].id)
  require is_match(given.destination[only], given.bundle[at], reused, given.keys, given.decisions)
  require every source, id in reused {
    given.decisions.pairings.get(source) == id
      or (not is_decided(given.decisions, source) and any earlier in given.bundle {
        earlier.id == source and is_settled(earlier, reused, given)
      })
  }

  claim every source, id in reused {
    id != given.destination[only].id or source == given.bundle[at].id
  }

  (bundle, other) = (given.bundle, given.destination[only])
  prove every i, earlier in bundle {
    every key in given.keys {
      if key.kind == earlier.kind
          and not is_decided(given.decisions, earlier.id)
          and has_key_of(other, earlier, key, reused) {
        i == at
      }
    }
  } by {
    // This is why the two would be twins.
    matches_once(other, bundle[at], earlier, key, reused)
  }
}

proof fn ends_right<Id: Key + Copy + Owned>(reused: Map<Id, Id>, order: [Int], given: Inputs<Id>) {
  require has_parents_first(order, given)
  claim if is_right_so_far(reused, order.size, order, given) { is_the_matching(reused, given) } by {
    prove every source in given.bundle { is_settled(source, reused, given) }
    prove every right: Map<Id, Id> {
      if is_a_matching(right, given) {
        every id: Id { reused.get(id) == right.get(id) }
      }
    } by {
      prove every source in given.bundle { reused.get(source.id) == right.get(source.id) }
    }
  }
}

// Two records can only match the same one if they have the same key as each other.
internal proof fn matches_once<Id: Key + Copy + Owned>(
  other: Record<Id>,
  a: Record<Id>,
  b: Record<Id>,
  key: NaturalKey,
  reused: Map<Id, Id>,
) {
  require is_one_to_one(reused)
  claim if has_key_of(other, a, key, reused) and has_key_of(other, b, key, reused) {
    are_twins(a, b, key) and are_twins(b, a, key)
  }
}

// What was settled in terms of the reused records still holds once the new ones have identifiers.
internal proof fn fresh_ids_match_nothing<Id: Key + Copy + Owned>(
  bundle: [Record<Id>],
  destination: [Record<Id>],
  keys: [NaturalKey],
  reused: Map<Id, Id>,
  ids: Map<Id, Id>,
  decisions: Decisions<Id>,
) {
  require is_matching(reused, bundle, destination, keys, decisions), is_one_to_one(reused)
  require are_fresh(ids, reused, destination)
  claim reuses_by_key(ids, bundle, destination, keys, decisions)
  claim is_one_to_one(ids)
}
