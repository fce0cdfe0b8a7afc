// Says what carrying out a plan leaves. The proofs about a second import and about a plan that's
// cut short both start from this.

import /rules { has_key_of, has_link, has_record, has_unique_ids, is_decided, is_right }
import /transplant { Clear, Decisions, NaturalKey, OnConflict, Plan, Record, Update }

// What a caller does with a plan: it makes the clears, the inserts, and then the updates.
internal fn carried_out<Id: Key + Copy + Owned>(
  made: Plan<Id>,
  destination: [Record<Id>],
) -> List<Record<Id>> {
  claim is_outcome(result, made, destination)

  destination.map(record => updated(record, made.clears, made.updates))
    + made.inserts.map(insert => updated(insert.record, [], made.updates))
}

fn updated<Id: Key + Copy + Owned>(
  record: Record<Id>,
  clears: [Clear<Id>],
  updates: [Update<Id>],
) -> Record<Id> {
  claim is_updated(result, record, clears, updates)

  var links = copy record.links
  for clear in clears {
    if clear.id == record.id { _ = links.swap_remove(clear.name) }
  }

  for update in updates {
    if update.id == record.id { links[update.name] = update.link }
  }

  Record { ..record, links }
}

internal spec fn is_outcome<Id: Key + Copy + Owned>(
  after: [Record<Id>],
  made: Plan<Id>,
  destination: [Record<Id>],
) -> Bool {
  after.size == destination.size + made.inserts.size
    and (every i, record in destination { is_updated(after[i], record, made.clears, made.updates) })
    and every i, insert in made.inserts {
      is_updated(after[destination.size + i], insert.record, [], made.updates)
    }
}

internal spec fn is_updated<Id: Key + Copy + Owned>(
  now: Record<Id>,
  before: Record<Id>,
  clears: [Clear<Id>],
  updates: [Update<Id>],
) -> Bool {
  now.id == before.id
    and now.kind == before.kind
    and identical(now.fields, before.fields)
    and every name: Text {
      if any update in updates { update.id == now.id and update.name == name } {
        any update in updates {
          update.id == now.id and update.name == name and now.links.get(name) == update.link
        }
      } else if rules.is_cleared(clears, now.id, name) {
        not now.links.has(name)
      } else {
        now.links.get(name) == before.links.get(name)
      }
    }
}

internal spec fn has_arrived<Id: Key + Copy + Owned>(
  record: Record<Id>,
  source: Record<Id>,
  keys: [NaturalKey],
  ids: Map<Id, Id>,
  decisions: Decisions<Id>,
) -> Bool {
  record.kind == source.kind
    and has_links_of(record, source, ids)
    and (every name, _ in record.links { not rules.is_extra_parent(name, record, source, keys) })
    and every key in keys {
      if key.kind == source.kind and not is_decided(decisions, source.id) {
        has_key_of(record, source, key, ids)
      }
    }
}

internal spec fn has_links_of<Id: Key + Copy + Owned>(
  record: Record<Id>,
  source: Record<Id>,
  ids: Map<Id, Id>,
) -> Bool {
  every name, link in source.links {
    ids.get(link.target) is some(target) and has_link(record, name, target)
  }
}

internal proof fn has_each_record_once<Id: Key + Copy + Owned>(
  first: Plan<Id>,
  bundle: [Record<Id>],
  destination: [Record<Id>],
  after: [Record<Id>],
) {
  require is_outcome(after, first, destination), has_unique_ids(destination)
  require rules.has_no_collision(first, destination),
    rules.keeps_records(first, bundle, destination)
  claim has_unique_ids(after)
  claim every source in bundle {
    first.ids.get(source.id) is some(id) and has_record(after, id)
  }
}

// A record of the bundle ends up with its links, and with its key too unless it was decided.
internal proof fn arrives<Id: Key + Copy + Owned>(
  first: Plan<Id>,
  bundle: [Record<Id>],
  destination: [Record<Id>],
  keys: [NaturalKey],
  after: [Record<Id>],
  i: Int,
  at: Int,
  on_conflict: OnConflict,
  decisions: Decisions<Id>,
) {
  require is_right(first, bundle, destination, keys, on_conflict, decisions),
    is_outcome(after, first, destination)
  require 0 <= i < bundle.size, 0 <= at < after.size, first.ids.get(bundle[i].id) == after[at].id
  claim has_arrived(after[at], bundle[i], keys, first.ids, decisions)

  source = bundle[i]
  before = if at < destination.size {
    destination[at]
  } else {
    first.inserts[at - destination.size].record
  }

  prove is_updated(after[at], before, first.clears, first.updates)
  prove every update in first.updates {
    if update.id == before.id { source.links.has(update.name) }
  }

  prove every record in destination {
    if record.id == before.id { identical(record, before) }
  }

  prove every insert in first.inserts {
    if insert.record.id == before.id { identical(insert.record, before) }
  }

  prove has_links_of(after[at], source, first.ids)
  if at < destination.size {
    prove is_decided(decisions, source.id) or any key in keys {
      key.kind == source.kind and has_key_of(before, source, key, first.ids)
    }
  } else {
    prove first.inserts[at - destination.size].source == source.id
    prove rules.is_insert_of(first.inserts[at - destination.size], source)
  }
}

// A record that isn't one of the bundle's is just as it was.
internal proof fn is_left_alone<Id: Key + Copy + Owned>(
  first: Plan<Id>,
  bundle: [Record<Id>],
  destination: [Record<Id>],
  keys: [NaturalKey],
  after: [Record<Id>],
  at: Int,
  decisions: Decisions<Id>,
) {
  require is_outcome(after, first, destination), rules.obeys(first, decisions)
  require rules.inserts_nothing_else(first, bundle), rules.sets_only_bundle_links(first, bundle)
  require rules.clears_only_extra_parents(
    first.clears, bundle, destination, keys, decisions.pairings,
  )
  require 0 <= at < after.size, every source in bundle { first.ids.get(source.id) != after[at].id }
  claim at < destination.size and is_updated(after[at], destination[at], [], [])
}
