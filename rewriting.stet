// Puts the bundle's records and links in terms of the destination's identifiers.

import ./transplant { Insert, Link, OnConflict, Plan, Problem, Record, Update }

// Returns the links that reused records have in the bundle and lack at the destination. They're
// still in the bundle's identifiers, since they may lead to records that have no fresh one yet.
pub fn missing_links<Id: Key + Copy + Owned>(
  bundle: [Record<Id>],
  destination: [Record<Id>],
  destination_positions: Map<Id, Int>,
  reused: Map<Id, Id>,
  on_conflict: OnConflict,
) -> List<Update<Id>> fails Problem<Id> {
  var missing = List<Update<Id>>()
  for source in bundle {
    id = reused.get(source.id) else continue
    existing = destination[destination_positions[id]]
    for name, link in source.links {
      if existing.links.get(name) is some(current) {
        if reused.get(link.target) == current.target { continue }
        if on_conflict is :stop { fail :link_conflict(source.id, name, current.target) }
      }

      missing.push(Update { kind: source.kind, id: source.id, name, link })
    }
  }

  missing
}

// `order` has the new records' positions, and `missing` is from missing_links.
pub fn rewrite<Id: Key + Copy + Owned>(
  bundle: [Record<Id>],
  order: [Int],
  missing: [Update<Id>],
  take reused: Map<Id, Id>,
  fresh: Map<Id, Id>,
) -> Plan<Id> {
  var arrived = Set.of(reused.keys()), ids = take reused
  for source, id in fresh { ids[source] = id }

  var inserts = List<Insert<Id>>(), updates = List<Update<Id>>()
  for at in order {
    source = bundle[at]
    var record = Record { kind: source.kind, id: ids[source.id], fields: source.fields }
    for name, link in source.links {
      moved = Link { ..link, target: ids[link.target] }
      if link.is_optional and not arrived.has(link.target) {
        updates.push(Update { kind: record.kind, id: record.id, name, link: moved })
      } else {
        // A required link to the record itself goes in with the record, as SQL allows.
        record.links[name] = moved
      }
    }

    inserts.push(Insert { source: source.id, record })
    arrived.add(source.id)
  }

  for update in missing {
    link = Link { ..update.link, target: ids[update.link.target] }
    updates.push(Update { ..update, id: ids[update.id], link })
  }

  Plan { ids, inserts, updates }
}
