// Puts the bundle's records and links in terms of the destination's identifiers.

import ./transplant { Insert, Link, OnConflict, Plan, Problem, Record, Update }

// Returns the links that reused records have in the bundle and lack at the destination. They're
// still in the bundle's identifiers, since they may lead to records that have no fresh one yet.
pub fn missing_links<Id: Key + Copy + Owned>(
  bundle: [Record<Id>],
  destination: [Record<Id>],
  destination_positions: Map<Id, Int>,
  reused: Map<Id, Id>,
  on_conflict: OnConflict,
) -> List<Update<Id>> fails Problem<Id> {
  var missing = List<Update<Id>>()
  for source in bundle {
    id = reused.get(source.id) else continue
    existing = destination[destination_positions[id]]
    for name, link in source.links {
      if existing.links.get(name) is some(current) {
        if reused.get(link.target) == current.target { continue }
        if on_conflict is :stop { fail :link_conflict(source.id, name, current.target) }
      }

      missing.push(Update { kind: source.kind, id: source.id, name, link })
    }
  }

  missing
}

// `order` has the new records' positions, and `missing` is from missing_links.
pub fn rewrite<Id: Key + Copy + Owned>(
  bundle: [Record<Id>],
  order: [Int],
  missing: [Update<Id>],
  reused: Map<Id, Id>,
  take ids: Map<Id, Id>,
) -> Plan<Id> {
  claim identical(result.ids, old ids)
  claim every i, insert in result.inserts {
    (old ids).get(insert.source) == insert.record.id
      and not reused.has(insert.source)
      and every j in 0..i { result.inserts[j].source != insert.source }
  }

  claim every i, insert in result.inserts {
    every _, link in insert.record.links {
      (any source, _ in reused { (old ids).get(source) == link.target })
        or any j in 0..i + 1 { result.inserts[j].record.id == link.target }
    }
  }

  var inserts = List<Insert<Id>>(), postponed = List<Update<Id>>(), arrived = Set.of(reused.keys())
  for at in order {
    invariant every source, _ in reused { arrived.has(source) }
    invariant every i, insert in inserts {
      ids.get(insert.source) == insert.record.id
        and not reused.has(insert.source)
        and arrived.has(insert.source)
        and every j in 0..i { inserts[j].source != insert.source }
    }

    invariant every source in arrived {
      reused.has(source) or any insert in inserts { insert.source == source }
    }

    invariant every i, insert in inserts {
      every _, link in insert.record.links {
        (any source, _ in reused { ids.get(source) == link.target })
          or any j in 0..i + 1 { inserts[j].record.id == link.target }
      }
    }

    source = bundle[at]
    if arrived.has(source.id) { panic("the order has each new record once") }

    record = new_record(source, ids, arrived, edit postponed)
    inserts.push(Insert { source: source.id, record })
    arrived.add(source.id)
  }

  updates = (postponed + missing).map(update => Update {
    ..update,
    id: ids[update.id],
    link: moved(update.link, ids),
  })

  Plan { ids, inserts, updates }
}

// Leaves out the links whose targets haven't arrived, and adds them to `postponed`.
fn new_record<Id: Key + Copy + Owned>(
  source: Record<Id>,
  ids: Map<Id, Id>,
  arrived: Set<Id>,
  edit postponed: List<Update<Id>>,
) -> Record<Id> {
  claim ids.get(source.id) == result.id
  claim every name, link in result.links {
    source.links.get(name) is some(original)
      and ids.get(original.target) == link.target
      and (arrived.has(original.target) or original.target == source.id)
  }

  var links = Map<Text, Link<Id>>()
  for name, link in source.links {
    // A required link to the record itself goes in with the record, as SQL allows.
    if arrived.has(link.target) or (link.target == source.id and not link.is_optional) {
      links[name] = moved(link, ids)
    } else if link.is_optional {
      postponed.push(Update { kind: source.kind, id: source.id, name, link })
    } else {
      panic("the order has each record after the targets of its required links")
    }
  }

  Record { ..source, id: ids[source.id], links }
}

fn moved<Id: Key + Copy + Owned>(link: Link<Id>, ids: Map<Id, Id>) -> Link<Id> {
  Link { ..link, target: ids[link.target] }
}
