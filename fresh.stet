// Gives new records their identifiers, without trusting the supply.

import ./transplant { Problem, Record }

// Maps the identifier of each record in `order` to a fresh one.
pub fn assign<Id: Key + Copy + Owned, E>(
  bundle: [Record<Id>],
  order: [Int],
  destination: [Record<Id>],
  next_id: fn(Str) -> Id? fails E,
) -> Map<Id, Id> fails Problem<Id> | E {
  var in_use = ids_in_use(destination), ids = Map<Id, Id>()
  for at in order {
    record = bundle[at]
    id = next_id(record.kind) else fail Problem.out_of_ids(record.id)
    if not in_use.add(id) { fail Problem.id_in_use(id) }
    ids[record.id] = id
  }

  ids
}

// A link's target counts even if there's no such record, or a new one would inherit that link.
fn ids_in_use<Id: Key + Copy + Owned>(destination: [Record<Id>]) -> Set<Id> {
  var in_use = Set<Id>()
  for record in destination {
    in_use.add(record.id)
    for _, link in record.links { in_use.add(link.target) }
  }

  in_use
}
