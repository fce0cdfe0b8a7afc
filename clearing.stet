// Finds the optional parents that paired records have at the destination and lack in the bundle.
//
// An absent optional parent is a value in a key, so a bundle that lacks one means it. Any other
// link may simply not have been exported. A record that's matched by its key can't differ in this
// way.

import ./inputs { Inputs }
import ./rules { is_cleared, is_extra_parent }
import ./transplant { Clear, NaturalKey, OnConflict, Problem, Record }

internal fn extra_parents<Id: Key + Copy + Owned>(
  given: Inputs<Id>,
  on_conflict: OnConflict,
) -> List<Clear<Id>> fails Problem<Id> {
  spec paired = given.decisions.pairings
  claim never panics
  claim succeeds
    == (on_conflict is :overwrite
      or rules.has_no_extra_parent(paired, given.bundle, given.destination, given.keys))
  claim if succeeds {
    are_extra(result, given.bundle, given.destination, given.keys, paired)
  }

  claim if succeeds { rules.clears_once(result) }
  claim if succeeds and on_conflict is :stop { result.is_empty() }

  Inputs { bundle, destination, destination_positions, decisions, .. } = given
  var clears = List<Clear<Id>>()
  for at, source in bundle {
    invariant every clear in clears {
      any i in 0..at { paired.get(bundle[i].id) == clear.id }
    }

    invariant rules.clears_only_extra_parents(clears, bundle, destination, given.keys, paired)

    id = decisions.pairings.get(source.id) else continue
    key = given.key_for(source) else continue
    if key.optional_parents.all(name => source.links.has(name)) { continue }

    existing = destination[destination_positions[id]]
    clears.append(parents_to_clear(source, existing, key, on_conflict))
  }

  clears
}

fn parents_to_clear<Id: Key + Copy + Owned>(
  source: Record<Id>,
  existing: Record<Id>,
  key: NaturalKey,
  on_conflict: OnConflict,
) -> List<Clear<Id>> fails Problem<Id> {
  claim fails
    == (on_conflict is :stop and any name, _ in existing.links { lacks_parent(source, name, key) })
  claim if succeeds { rules.clears_once(result) }
  claim if succeeds {
    every clear in result { clear.id == existing.id and clear.kind == existing.kind }
  }

  claim if succeeds {
    every name: Text {
      is_cleared(result, existing.id, name)
        == (existing.links.has(name) and lacks_parent(source, name, key))
    }
  }

  // Going by the record's links lists each once, even if the key names it twice.
  var clears = List<Clear<Id>>()
  for name, current in existing.links {
    invariant every clear in clears { not _rest.has(clear.name) }

    if not lacks_parent(source, name, key) { continue }
    if on_conflict is :stop { fail :link_conflict(source.id, name, current.target) }
    clears.push(Clear { kind: existing.kind, id: existing.id, name })
  }

  clears
}

fn lacks_parent<Id: Key + Copy + Owned>(source: Record<Id>, name: Text, key: NaturalKey) -> Bool {
  key.optional_parents.has(name) and not source.links.has(name)
}

// Whether `clears` is just the extra parents of the paired records.
internal spec fn are_extra<Id: Key + Copy + Owned>(
  clears: [Clear<Id>],
  bundle: [Record<Id>],
  destination: [Record<Id>],
  keys: [NaturalKey],
  paired: Map<Id, Id>,
) -> Bool {
  opaque
  rules.clears_only_extra_parents(clears, bundle, destination, keys, paired)
    and every source in bundle {
      every record in destination {
        every name, _ in record.links {
          if paired.get(source.id) == record.id and is_extra_parent(name, record, source, keys) {
            is_cleared(clears, record.id, name)
          }
        }
      }
    }
}
