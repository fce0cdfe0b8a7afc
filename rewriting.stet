// Puts the bundle's records and links in terms of the destination's identifiers.

import ./transplant { Insert, Link, Plan, Record, Update }

pub fn rewrite<Id: Key + Copy + Owned>(
  bundle: [Record<Id>],
  order: [Int],
  take ids: Map<Id, Id>,
) -> Plan<Id> {
  var inserts = List<Insert<Id>>(), updates = List<Update<Id>>(), arrived = Set<Id>()
  for at in order {
    source = bundle[at]
    var record = Record { kind: source.kind, id: ids[source.id], fields: source.fields }
    for name, link in source.links {
      moved = Link { ..link, target: ids[link.target] }
      if link.is_optional and not arrived.has(link.target) {
        updates.push(Update { kind: record.kind, id: record.id, name, link: moved })
      } else {
        // A required link to the record itself goes in with the record, as SQL allows.
        record.links[name] = moved
      }
    }

    inserts.push(Insert { source: source.id, record })
    arrived.add(source.id)
  }

  Plan { ids, inserts, updates }
}
