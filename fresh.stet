// Gives new records their identifiers, without trusting the supply.

import ./rules { are_fresh, has_record, is_in_use }
import ./transplant { Problem, Record }

// Returns `reused`, along with a fresh identifier for each record in `order`.
pub fn assign<Id: Key + Copy + Owned, E>(
  bundle: [Record<Id>],
  order: [Int],
  reused: Map<Id, Id>,
  destination: [Record<Id>],
  next_id: fn(Str) -> Id? fails E,
) -> Map<Id, Id> fails Problem<Id> | E {
  proved require every at in order { 0 <= at < bundle.size and not reused.has(bundle[at].id) }
  claim if succeeds { are_fresh(result, reused, destination) }
  claim if succeeds {
    every source, _ in result { reused.has(source) or has_record(bundle, source) }
  }

  var in_use = ids_in_use(destination), ids = copy reused
  for at in order {
    invariant every id: Id {
      if is_in_use(destination, id) { in_use.has(id) }
    }

    invariant every source, id in ids { reused.has(source) or in_use.has(id) }

    record = bundle[at]
    id = next_id(record.kind) else fail Problem.out_of_ids(record.id)
    if not in_use.add(id) { fail Problem.id_in_use(id) }
    ids[record.id] = id
  }

  ids
}

// A link's target counts even if there's no such record, or a new one would inherit that link.
fn ids_in_use<Id: Key + Copy + Owned>(destination: [Record<Id>]) -> Set<Id> {
  claim every id: Id {
    if is_in_use(destination, id) { result.has(id) }
  }

  var in_use = Set<Id>()
  for record in destination {
    in_use.add(record.id)
    for _, link in record.links { in_use.add(link.target) }
  }

  in_use
}
