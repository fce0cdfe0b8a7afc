// Puts the bundle's records and links in terms of the destination's identifiers.

import ./ordering { is_workable }
import ./records { has_targets }
import ./rules { has_link, has_unique_ids, is_insert_of, is_moved_link, is_one_to_one }
import ./transplant { Insert, Link, Record, Update }

// A link of the bundle that no insert carries. It's in the source's identifiers, and becomes an
// Update once every record has one at the destination.
internal data PendingLink<Id: Owned> { kind: Text, source: Id, name: Text, link: Link<Id> }

// Returns an insert for each position in `order`, and the links that had to be postponed.
internal fn new_records<Id: Key + Copy + Owned>(
  bundle: [Record<Id>],
  order: [Int],
  reused: Map<Id, Id>,
  ids: Map<Id, Id>,
) -> (List<Insert<Id>>, List<PendingLink<Id>>) {
  proved require has_unique_ids(bundle) and is_workable(order, bundle, reused)
  proved require every record in bundle { ids.has(record.id) and has_targets(ids, record) }
  claim are_new_and_in_order(result.0, reused, ids)
  claim rules.postpones_no_link_to(reused, result.0, bundle)
  claim every i, insert in result.0 { has_just_ready_links(insert, i, bundle, order, reused) }
  claim result.0.size == order.size and every i, at in order {
    0 <= at < bundle.size and carries(result.0[i], bundle[at], result.1, ids)
  }

  claim every entry in result.1 { is_from(entry, bundle) and is_left_out(entry, result.0) }

  var inserts = List<Insert<Id>>()
  var postponed = List<PendingLink<Id>>()
  var arrived = Set.of(reused.keys())
  for step, at in order {
    invariant every source, _ in reused { arrived.has(source) }
    invariant every insert in inserts { arrived.has(insert.source) }
    invariant every source in arrived {
      reused.has(source) or any insert in inserts { insert.source == source }
    }

    invariant are_new_and_in_order(inserts, reused, ids)
    invariant inserts.size == step and every i in 0..step {
      0 <= order[i] < bundle.size and carries(inserts[i], bundle[order[i]], postponed, ids)
    }

    source = bundle[at]
    prove not arrived.has(source.id)
    (insert, left_out) = new_record(source, ids, arrived)
    prove has_just_ready_links(insert, step, bundle, order, reused)
    inserts.push(insert)
    postponed.append(left_out)
    arrived.add(source.id)
  }

  (inserts, postponed)
}

// Leaves out the links whose targets haven't arrived, and returns them beside the insert.
fn new_record<Id: Key + Copy + Owned>(
  source: Record<Id>,
  ids: Map<Id, Id>,
  arrived: Set<Id>,
) -> (Insert<Id>, List<PendingLink<Id>>) {
  proved require ids.has(source.id) and has_targets(ids, source)
  proved require every _, link in source.links {
    link.is_optional or link.target == source.id or arrived.has(link.target)
  }

  claim carries(result.0, source, result.1, ids)
  claim every entry in result.1 {
    is_link_of(entry, source) and not result.0.record.links.has(entry.name)
  }

  claim every name, link in source.links {
    if arrived.has(link.target) { result.0.record.links.has(name) }
  }

  claim every name, link in result.0.record.links {
    source.links.get(name) is some(original)
      and ids.get(original.target) == link.target
      and (arrived.has(original.target)
        or (original.target == source.id and not original.is_optional))
  }

  var links = Map<Text, Link<Id>>(), postponed = List<PendingLink<Id>>()
  for name, link in source.links {
    invariant every done, _ in links { not _rest.has(done) }
    invariant every entry in postponed {
      is_link_of(entry, source) and not links.has(entry.name) and not _rest.has(entry.name)
    }

    // A required link to the record itself goes in with the record, as SQL allows.
    if arrived.has(link.target) or (link.target == source.id and not link.is_optional) {
      links[name] = moved(link, ids)
    } else {
      postponed.push(PendingLink { kind: source.kind, source: source.id, name, link })
    }
  }

  (Insert { source: source.id, record: Record { ..source, id: ids[source.id], links } }, postponed)
}

internal fn updates<Id: Key + Copy + Owned>(
  pending: [PendingLink<Id>],
  ids: Map<Id, Id>,
) -> List<Update<Id>> {
  proved require every entry in pending { ids.has(entry.source) and ids.has(entry.link.target) }
  claim are_moved(result, pending, ids)

  pending.map(entry => Update {
    kind: entry.kind,
    id: ids[entry.source],
    name: entry.name,
    link: moved(entry.link, ids),
  })
}

inline fn moved<Id: Key + Copy + Owned>(link: Link<Id>, ids: Map<Id, Id>) -> Link<Id> {
  Link { ..link, target: ids[link.target] }
}

// No update can undo a link of the bundle, since it would have to come from that same link.
internal proof fn updates_agree_with_bundle<Id: Key + Copy + Owned>(
  updates: [Update<Id>],
  pending: [PendingLink<Id>],
  bundle: [Record<Id>],
  ids: Map<Id, Id>,
) {
  require has_unique_ids(bundle), is_one_to_one(ids), are_moved(updates, pending, ids)
  require every entry in pending { is_from(entry, bundle) }
  claim every source in bundle {
    every update in updates {
      if ids.get(source.id) == update.id { is_moved_link(update.link, source, update.name, ids) }
    }
  }
}

internal proof fn updates_leave_none_out<Id: Key + Copy + Owned>(
  updates: [Update<Id>],
  postponed: [PendingLink<Id>],
  needed: [PendingLink<Id>],
  ids: Map<Id, Id>,
) {
  require are_moved(updates, postponed + needed, ids)
  claim every entry in postponed {
    ids.get(entry.source) is some(id) and has_update(updates, id, entry.name)
  }

  claim every entry in needed {
    ids.get(entry.source) is some(id) and has_update(updates, id, entry.name)
  }
}

// The claims above are written in terms of these definitions.

internal spec fn is_link_of<Id: Key + Copy + Owned>(
  entry: PendingLink<Id>,
  source: Record<Id>,
) -> Bool {
  entry.source == source.id
    and entry.kind == source.kind
    and source.links.get(entry.name) == entry.link
}

internal spec fn is_from<Id: Key + Copy + Owned>(
  entry: PendingLink<Id>,
  bundle: [Record<Id>],
) -> Bool {
  any source in bundle { is_link_of(entry, source) }
}

internal spec fn is_pending<Id: Key + Copy + Owned>(
  pending: [PendingLink<Id>],
  source: Id,
  name: Text,
) -> Bool {
  any entry in pending { entry.source == source and entry.name == name }
}

internal spec fn has_update<Id: Key + Copy + Owned>(
  updates: [Update<Id>],
  id: Id,
  name: Text,
) -> Bool {
  any update in updates { update.id == id and update.name == name }
}

// Whether `entry` is for a new record that's inserted without that link.
internal spec fn is_left_out<Id: Key + Copy + Owned>(
  entry: PendingLink<Id>,
  inserts: [Insert<Id>],
) -> Bool {
  any insert in inserts {
    insert.source == entry.source
      and insert.record.kind == entry.kind
      and not insert.record.links.has(entry.name)
  }
}

// Whether `insert` is the new form of `source`, with each of its links that isn't pending, and no
// others.
internal spec fn carries<Id: Key + Copy + Owned>(
  insert: Insert<Id>,
  source: Record<Id>,
  pending: [PendingLink<Id>],
  ids: Map<Id, Id>,
) -> Bool {
  is_insert_of(insert, source)
    and ids.get(source.id) == insert.record.id
    and (every name, link in insert.record.links { is_moved_link(link, source, name, ids) })
    and every name, link in source.links {
      is_pending(pending, source.id, name)
        or (ids.get(link.target) is some(target) and has_link(insert.record, name, target))
    }
}

internal spec fn are_new_and_in_order<Id: Key + Copy + Owned>(
  inserts: [Insert<Id>],
  reused: Map<Id, Id>,
  ids: Map<Id, Id>,
) -> Bool {
  every i, insert in inserts {
    ids.get(insert.source) == insert.record.id
      and not reused.has(insert.source)
      and (every j in 0..i { inserts[j].source != insert.source })
      and every _, link in insert.record.links {
        (any source, _ in reused { ids.get(source) == link.target })
          or any j in 0..i + 1 { inserts[j].record.id == link.target }
      }
  }
}

// The insert at this step has just the links that are required, or whose targets are already there.
internal spec fn has_just_ready_links<Id: Key + Copy + Owned>(
  insert: Insert<Id>,
  step: Int,
  bundle: [Record<Id>],
  order: [Int],
  reused: Map<Id, Id>,
) -> Bool {
  opaque
  0 <= step < order.size and (every at in order { 0 <= at < bundle.size }) and every name: Text {
    insert.record.links.has(name)
      == (bundle[order[step]].links.get(name) is some(link)
        and (not link.is_optional
          or reused.has(link.target)
          or any i in 0..step { bundle[order[i]].id == link.target }))
  }
}

internal spec fn are_moved<Id: Key + Copy + Owned>(
  updates: [Update<Id>],
  pending: [PendingLink<Id>],
  ids: Map<Id, Id>,
) -> Bool {
  updates.size == pending.size and every i, update in updates {
    ids.get(pending[i].source) == update.id
      and update.kind == pending[i].kind
      and update.name == pending[i].name
      and update.link.is_optional == pending[i].link.is_optional
      and ids.get(pending[i].link.target) == update.link.target
  }
}
