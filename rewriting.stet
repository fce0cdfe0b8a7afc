// Puts the bundle's records and links in terms of the destination's identifiers.

import ./transplant { Insert, Link, OnConflict, Plan, Problem, Record, Update }

// Returns the links that reused records have in the bundle and lack at the destination. They're
// still in the bundle's identifiers, since they may lead to records that have no fresh one yet.
pub fn missing_links<Id: Key + Copy + Owned>(
  bundle: [Record<Id>],
  destination: [Record<Id>],
  destination_positions: Map<Id, Int>,
  reused: Map<Id, Id>,
  on_conflict: OnConflict,
) -> List<Update<Id>> fails Problem<Id> {
  var missing = List<Update<Id>>()
  for source in bundle {
    id = reused.get(source.id) else continue
    existing = destination[destination_positions[id]]
    for name, link in source.links {
      if existing.links.get(name) is some(current) {
        if reused.get(link.target) == current.target { continue }
        if on_conflict is :stop { fail :link_conflict(source.id, name, current.target) }
      }

      missing.push(Update { kind: source.kind, id: source.id, name, link })
    }
  }

  missing
}

// `order` has the new records' positions, and `missing` is from missing_links.
pub fn rewrite<Id: Key + Copy + Owned>(
  bundle: [Record<Id>],
  order: [Int],
  missing: [Update<Id>],
  reused: Map<Id, Id>,
  take ids: Map<Id, Id>,
) -> Plan<Id> {
  claim every i, insert in result.inserts {
    (old ids).get(insert.source) == insert.record.id
      and not reused.has(insert.source)
      and every j in 0..i { result.inserts[j].source != insert.source }
  }

  var inserts = List<Insert<Id>>(), postponed = List<Update<Id>>(), inserted = Set<Id>()
  for at in order {
    invariant every i, insert in inserts {
      ids.get(insert.source) == insert.record.id
        and not reused.has(insert.source)
        and inserted.has(insert.source)
        and every j in 0..i { inserts[j].source != insert.source }
    }

    source = bundle[at]
    if reused.has(source.id) or inserted.has(source.id) {
      panic("the order has each new record once")
    }

    var links = Map<Text, Link<Id>>()
    for name, link in source.links {
      if link.is_optional and not reused.has(link.target) and not inserted.has(link.target) {
        postponed.push(Update { kind: source.kind, id: source.id, name, link })
      } else {
        // A required link to the record itself goes in with the record, as SQL allows.
        links[name] = moved(link, ids)
      }
    }

    inserts.push(Insert {
      source: source.id,
      record: Record { ..source, id: ids[source.id], links },
    })

    inserted.add(source.id)
  }

  updates = (postponed + missing).map(update => Update {
    ..update,
    id: ids[update.id],
    link: moved(update.link, ids),
  })

  Plan { ids, inserts, updates }
}

fn moved<Id: Key + Copy + Owned>(link: Link<Id>, ids: Map<Id, Id>) -> Link<Id> {
  Link { ..link, target: ids[link.target] }
}
