// Checks that the records that a caller gave make sense, and finds them by their identifiers.

import ./rules { has_no_dangling_link, has_unique_ids }
import ./transplant { Decisions, Problem, Record }

// Returns each record's position. A link has to stay inside the bundle unless its target is paired,
// even if the destination has that identifier, since that would be some other record.
internal fn index_bundle<Id: Key + Copy + Owned>(
  bundle: [Record<Id>],
  decisions: Decisions<Id>,
) -> Map<Id, Int> fails Problem<Id> {
  claim never panics
  claim if succeeds { is_index(result, bundle) }
  claim succeeds == (has_unique_ids(bundle) and has_no_dangling_link(bundle, decisions.pairings))

  var positions = Map<Id, Int>()
  for at, record in bundle {
    if positions.has(record.id) { fail :duplicate_in_bundle(record.id) }
    positions[record.id] = at
  }

  for record in bundle {
    for name, link in record.links {
      if not positions.has(link.target) and not decisions.pairings.has(link.target) {
        fail :dangling_link(record.id, name, link.target)
      }
    }
  }

  positions
}

// Returns each record's position. Links here may lead to records that the caller left out.
internal fn index_destination<Id: Key + Copy + Owned>(destination: [Record<Id>]) -> Map<Id, Int>
    fails Problem<Id> {
  claim never panics
  claim if succeeds { is_index(result, destination) }
  claim succeeds == has_unique_ids(destination)

  var positions = Map<Id, Int>()
  for at, record in destination {
    if positions.has(record.id) { fail :duplicate_in_destination(record.id) }
    positions[record.id] = at
  }

  positions
}

internal spec fn is_index<Id: Key + Copy + Owned>(
  positions: Map<Id, Int>,
  records: [Record<Id>],
) -> Bool {
  (every at, record in records { positions.get(record.id) == at })
    and every id, at in positions { 0 <= at < records.size and records[at].id == id }
}

// Whether `known` has the target of each of this record's links.
internal spec fn has_targets<Id: Key + Copy + Owned, T: Owned>(
  known: Map<Id, T>,
  record: Record<Id>,
) -> Bool {
  every _, link in record.links { known.has(link.target) }
}
