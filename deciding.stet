// Checks what the caller has decided about which record is which.

import ./transplant { Decisions, Problem, Record }

// Refuses bad decisions. Returns the destination's records that are taken, each with the source's
// identifier that's paired with it.
internal fn find_taken<Id: Key + Copy + Owned>(
  decisions: Decisions<Id>,
  bundle: [Record<Id>],
  positions: Map<Id, Int>,
  destination: [Record<Id>],
  destination_positions: Map<Id, Int>,
) -> Map<Id, Id> fails Problem<Id> {
  for id in decisions.new {
    if decisions.pairings.get(id) is some(target) { fail :paired_and_new(id, target) }
    if not positions.has(id) { fail :new_outside_bundle(id) }
  }

  var taken = Map<Id, Id>()
  for id, target in decisions.pairings {
    target_at = destination_positions.get(target) else fail :paired_with_missing(id, target)
    if positions.get(id) is some(at) and bundle[at].kind != destination[target_at].kind {
      fail :paired_across_kinds(id, target)
    }

    if taken.put(target, id) is some(first) { fail :paired_twice(first, id, target) }
  }

  taken
}

// Returns the pairings in the destination's order. A plan's map starts with these, and a loop over
// it would otherwise show the order in which the caller made them.
internal fn ordered_pairings<Id: Key + Copy + Owned>(
  taken: Map<Id, Id>,
  destination: [Record<Id>],
) -> Map<Id, Id> {
  var pairings = Map<Id, Id>()
  for record in destination {
    if taken.get(record.id) is some(source) { pairings[source] = record.id }
  }

  pairings
}

internal fn has_decision<Id: Key + Copy + Owned>(decisions: Decisions<Id>, id: Id) -> Bool {
  decisions.pairings.has(id) or decisions.new.has(id)
}
