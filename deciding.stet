// Checks what the caller has decided about which record is which.

import ./records { is_index }
import ./rules { are_good, has_record }
import ./transplant { Decisions, Problem, Record }

// Refuses bad decisions. Returns the destination's records that are taken, each with the source's
// identifier that's paired with it.
internal fn find_taken<Id: Key + Copy + Owned>(
  decisions: Decisions<Id>,
  bundle: [Record<Id>],
  positions: Map<Id, Int>,
  destination: [Record<Id>],
  destination_positions: Map<Id, Int>,
) -> Map<Id, Id> fails Problem<Id> {
  proved require is_index(positions, bundle) and is_index(destination_positions, destination)
  claim never panics
  claim succeeds == are_good(decisions, bundle, destination)
  claim if succeeds { is_inverse(result, decisions.pairings) }

  for id in decisions.new {
    if decisions.pairings.get(id) is some(target) { fail :paired_and_new(id, target) }
    if not positions.has(id) { fail :new_outside_bundle(id) }
  }

  var taken = Map<Id, Id>()
  for id, target in decisions.pairings {
    invariant every done, source in taken {
      decisions.pairings.get(source) == done and not _rest.has(source)
    }

    invariant every source, done in decisions.pairings {
      _rest.has(source)
        or (taken.get(done) == source and rules.can_pair(source, done, bundle, destination))
    }

    target_at = destination_positions.get(target) else fail :paired_with_missing(id, target)
    if positions.get(id) is some(at) and bundle[at].kind != destination[target_at].kind {
      fail :paired_across_kinds(id, target)
    }

    if taken.put(target, id) is some(first) { fail :paired_twice(first, id, target) }
  }

  taken
}

// Returns the pairings in the destination's order. A plan's map starts with these, and a loop over
// it would otherwise show the order in which the caller made them.
internal fn ordered_pairings<Id: Key + Copy + Owned>(
  taken: Map<Id, Id>,
  destination: [Record<Id>],
  given: ProofOnly<Map<Id, Id>>,
) -> Map<Id, Id> {
  proved require is_inverse(taken, given) and every _, id in given { has_record(destination, id) }
  claim every source: Id { result.get(source) == given.get(source) }

  var pairings = Map<Id, Id>()
  for at, record in destination {
    invariant every source, id in pairings { given.get(source) == id }
    invariant every i in 0..at {
      if taken.get(destination[i].id) is some(source) { pairings.has(source) }
    }

    if taken.get(record.id) is some(source) { pairings[source] = record.id }
  }

  pairings
}

internal fn has_decision<Id: Key + Copy + Owned>(decisions: Decisions<Id>, id: Id) -> Bool {
  decisions.pairings.has(id) or decisions.new.has(id)
}

internal spec fn is_inverse<Id: Key + Copy + Owned>(
  taken: Map<Id, Id>,
  pairings: Map<Id, Id>,
) -> Bool {
  (every source, id in pairings { taken.get(id) == source })
    and every id, source in taken { pairings.get(source) == id }
}
