// Puts the bundle's records and links in terms of the destination's identifiers.

import ./transplant { Insert, Link, Record }

pub fn inserts<Id: Key + Copy + Owned>(
  bundle: [Record<Id>],
  order: [Int],
  ids: Map<Id, Id>,
) -> List<Insert<Id>> {
  order.map(at => {
    record = bundle[at]
    var links = Map<Text, Link<Id>>()
    for name, link in record.links { links[name] = Link { target: ids[link.target] } }
    Insert { source: record.id, record: Record { ..record, id: ids[record.id], links } }
  })
}
