// Proves that importing a bundle again changes nothing, if it's fully keyed or the first plan's map
// was kept. Only other proofs use this.

import ./matching
import ./rules { has_key_of, has_link, has_record, has_unique_ids, is_decided, is_right, is_taken }
import ./transplant {
  Clear, Decisions, NaturalKey, OnConflict, Plan, Problem, Record, SuitsAnyKind, Update, plan,
  plan_with,
}

// Carries out `first`, and returns the plan for a second import of the same bundle. The first was
// made with `on_conflict` and `decisions`, and the second is made with the arguments after those.
internal fn again_from_list<Id: SuitsAnyKind + Key + Copy + Owned>(
  first: Plan<Id>,
  bundle: [Record<Id>],
  destination: [Record<Id>],
  supply: [Id],
  keys: [NaturalKey],
  on_conflict: ProofOnly<OnConflict>,
  decisions: ProofOnly<Decisions<Id>>,
  on_conflict_again: OnConflict,
  again: Decisions<Id>,
  keep_ids: Bool,
) -> Plan<Id> fails Problem<Id> {
  proved require is_right(first, bundle, destination, keys, on_conflict, decisions)
  claim if has_only_pairings(again, first.ids) { succeeds and changes_nothing(result, first) }
  claim if is_fully_keyed(bundle, keys)
      and decisions.new.size == 0
      and identical(again, decisions) {
    succeeds and changes_nothing(result, first)
  }

  after = carried_out(first, destination)
  proof if finds_all(again, first, bundle, keys, decisions) {
    is_all_there(
      first, bundle, destination, keys, after, on_conflict, decisions, on_conflict_again, again,
    )
  }

  second = plan(bundle, after, supply, keys, on_conflict_again, again, keep_ids)
  proof if finds_all(again, first, bundle, keys, decisions) {
    has_nothing_to_do(second, first, bundle, after, keys, again)
  }

  second
}

// The same, by `plan_with`.
internal fn again_from_calls<Id: Key + Copy + Owned, E>(
  first: Plan<Id>,
  bundle: [Record<Id>],
  destination: [Record<Id>],
  next_id: fn(Str) -> Id? fails E,
  keys: [NaturalKey],
  on_conflict: ProofOnly<OnConflict>,
  decisions: ProofOnly<Decisions<Id>>,
  on_conflict_again: OnConflict,
  again: Decisions<Id>,
  keep_ids: Bool,
) -> Plan<Id> fails Problem<Id> | E {
  proved require is_right(first, bundle, destination, keys, on_conflict, decisions)
  claim if has_only_pairings(again, first.ids) { succeeds and changes_nothing(result, first) }
  claim if is_fully_keyed(bundle, keys)
      and decisions.new.size == 0
      and identical(again, decisions) {
    succeeds and changes_nothing(result, first)
  }

  after = carried_out(first, destination)
  proof if finds_all(again, first, bundle, keys, decisions) {
    is_all_there(
      first, bundle, destination, keys, after, on_conflict, decisions, on_conflict_again, again,
    )
  }

  second = plan_with(bundle, after, next_id, keys, on_conflict_again, again, keep_ids)
  proof if finds_all(again, first, bundle, keys, decisions) {
    has_nothing_to_do(second, first, bundle, after, keys, again)
  }

  second
}

spec fn is_fully_keyed<Id: Key + Copy + Owned>(bundle: [Record<Id>], keys: [NaturalKey]) -> Bool {
  every record in bundle {
    any key in keys { key.kind == record.kind }
  }
}

spec fn has_only_pairings<Id: Key + Copy + Owned>(
  decisions: Decisions<Id>,
  ids: Map<Id, Id>,
) -> Bool {
  decisions.new.size == 0 and every id: Id { decisions.pairings.get(id) == ids.get(id) }
}

// Whether `again` is a part of the first plan's map that has all that was decided or has no key.
spec fn finds_all<Id: Key + Copy + Owned>(
  again: Decisions<Id>,
  first: Plan<Id>,
  bundle: [Record<Id>],
  keys: [NaturalKey],
  decisions: Decisions<Id>,
) -> Bool {
  again.new.size == 0
    and (every source, id in again.pairings { first.ids.get(source) == id })
    and (every source: Id {
      if is_decided(decisions, source) { again.pairings.has(source) }
    })
    and every record in bundle {
      again.pairings.has(record.id) or any key in keys { key.kind == record.kind }
    }
}

spec fn changes_nothing<Id: Key + Copy + Owned>(second: Plan<Id>, first: Plan<Id>) -> Bool {
  second.clears.is_empty()
    and second.inserts.is_empty()
    and second.updates.is_empty()
    and every id: Id { second.ids.get(id) == first.ids.get(id) }
}

// What a caller does with a plan: it makes the clears, the inserts, and then the updates.
internal fn carried_out<Id: Key + Copy + Owned>(
  made: Plan<Id>,
  destination: [Record<Id>],
) -> List<Record<Id>> {
  claim is_outcome(result, made, destination)

  destination.map(record => updated(record, made.clears, made.updates))
    + made.inserts.map(insert => updated(insert.record, [], made.updates))
}

fn updated<Id: Key + Copy + Owned>(
  record: Record<Id>,
  clears: [Clear<Id>],
  updates: [Update<Id>],
) -> Record<Id> {
  claim is_updated(result, record, clears, updates)

  var links = copy record.links
  for clear in clears {
    if clear.id == record.id { _ = links.swap_remove(clear.name) }
  }

  for update in updates {
    if update.id == record.id { links[update.name] = update.link }
  }

  Record { ..record, links }
}

internal spec fn is_outcome<Id: Key + Copy + Owned>(
  after: [Record<Id>],
  made: Plan<Id>,
  destination: [Record<Id>],
) -> Bool {
  after.size == destination.size + made.inserts.size
    and (every i, record in destination { is_updated(after[i], record, made.clears, made.updates) })
    and every i, insert in made.inserts {
      is_updated(after[destination.size + i], insert.record, [], made.updates)
    }
}

internal spec fn is_updated<Id: Key + Copy + Owned>(
  now: Record<Id>,
  before: Record<Id>,
  clears: [Clear<Id>],
  updates: [Update<Id>],
) -> Bool {
  now.id == before.id
    and now.kind == before.kind
    and identical(now.fields, before.fields)
    and every name: Text {
      if any update in updates { update.id == now.id and update.name == name } {
        any update in updates {
          update.id == now.id and update.name == name and now.links.get(name) == update.link
        }
      } else if rules.is_cleared(clears, now.id, name) {
        not now.links.has(name)
      } else {
        now.links.get(name) == before.links.get(name)
      }
    }
}

// Whether each record of the bundle has all of its links in `after`.
spec fn has_bundle_links<Id: Key + Copy + Owned>(
  after: [Record<Id>],
  bundle: [Record<Id>],
  ids: Map<Id, Id>,
) -> Bool {
  every source in bundle {
    every record in after {
      if ids.get(source.id) == record.id { has_links_of(record, source, ids) }
    }
  }
}

spec fn has_links_of<Id: Key + Copy + Owned>(
  record: Record<Id>,
  source: Record<Id>,
  ids: Map<Id, Id>,
) -> Bool {
  every name, link in source.links {
    ids.get(link.target) is some(target) and has_link(record, name, target)
  }
}

// After the first import, its identifiers are a matching that leaves no record new.
proof fn is_all_there<Id: Key + Copy + Owned>(
  first: Plan<Id>,
  bundle: [Record<Id>],
  destination: [Record<Id>],
  keys: [NaturalKey],
  after: [Record<Id>],
  on_conflict: OnConflict,
  decisions: Decisions<Id>,
  on_conflict_again: OnConflict,
  again: Decisions<Id>,
) {
  require is_right(first, bundle, destination, keys, on_conflict, decisions),
    is_outcome(after, first, destination)
  require finds_all(again, first, bundle, keys, decisions)
  claim rules.can_import(first.ids, bundle, after, keys, on_conflict_again, again)
  claim every keep_ids: Bool { rules.needed_count(bundle, first.ids, after, keep_ids) == 0 }
  claim every source in bundle { first.ids.has(source.id) }
  claim has_bundle_links(after, bundle, first.ids)
  claim rules.has_no_extra_parent(again.pairings, bundle, after, keys)

  has_each_record_once(first, bundle, destination, after)
  prove every i, source in bundle {
    every at, record in after {
      if first.ids.get(source.id) == record.id {
        has_arrived(record, source, keys, first.ids, decisions)
      }
    }
  } by {
    arrives(first, bundle, destination, keys, after, i, at, on_conflict, decisions)
  }

  prove every i, source in bundle {
    every at, record in after {
      every key in keys {
        if key.kind == source.kind
            and has_key_of(record, source, key, first.ids)
            and not is_decided(again, source.id)
            and not is_taken(again, record.id) {
          first.ids.get(source.id) == record.id
        }
      }
    }
  } by {
    has_no_rival(first, bundle, destination, keys, after, i, at, key, on_conflict, decisions, again)
  }

  prove every members: List<Int> { not rules.is_key_loop(members, bundle, keys, again) } by {
    prove not rules.is_key_loop(members, bundle, keys, decisions)
  }

  prove rules.is_well_formed(bundle, keys, again)
  prove rules.are_good(again, bundle, after)
  prove rules.is_matching(first.ids, bundle, after, keys, again)
  prove rules.has_no_conflict(first.ids, bundle, after)
  prove every members: List<Int> { not rules.is_required_loop(members, bundle, first.ids) } by {
    prove first.ids.has(bundle[members[0]].id)
  }
}

internal spec fn has_arrived<Id: Key + Copy + Owned>(
  record: Record<Id>,
  source: Record<Id>,
  keys: [NaturalKey],
  ids: Map<Id, Id>,
  decisions: Decisions<Id>,
) -> Bool {
  record.kind == source.kind
    and has_links_of(record, source, ids)
    and (every name, _ in record.links { not rules.is_extra_parent(name, record, source, keys) })
    and every key in keys {
      if key.kind == source.kind and not is_decided(decisions, source.id) {
        has_key_of(record, source, key, ids)
      }
    }
}

internal proof fn has_each_record_once<Id: Key + Copy + Owned>(
  first: Plan<Id>,
  bundle: [Record<Id>],
  destination: [Record<Id>],
  after: [Record<Id>],
) {
  require is_outcome(after, first, destination), has_unique_ids(destination)
  require rules.has_no_collision(first, destination),
    rules.keeps_records(first, bundle, destination)
  claim has_unique_ids(after)
  claim every source in bundle {
    first.ids.get(source.id) is some(id) and has_record(after, id)
  }
}

// A record of the bundle ends up with its links, and with its key too unless it was decided.
internal proof fn arrives<Id: Key + Copy + Owned>(
  first: Plan<Id>,
  bundle: [Record<Id>],
  destination: [Record<Id>],
  keys: [NaturalKey],
  after: [Record<Id>],
  i: Int,
  at: Int,
  on_conflict: OnConflict,
  decisions: Decisions<Id>,
) {
  require is_right(first, bundle, destination, keys, on_conflict, decisions),
    is_outcome(after, first, destination)
  require 0 <= i < bundle.size, 0 <= at < after.size, first.ids.get(bundle[i].id) == after[at].id
  claim has_arrived(after[at], bundle[i], keys, first.ids, decisions)

  source = bundle[i]
  before = if at < destination.size {
    destination[at]
  } else {
    first.inserts[at - destination.size].record
  }

  prove is_updated(after[at], before, first.clears, first.updates)
  prove every update in first.updates {
    if update.id == before.id { source.links.has(update.name) }
  }

  prove every record in destination {
    if record.id == before.id { identical(record, before) }
  }

  prove every insert in first.inserts {
    if insert.record.id == before.id { identical(insert.record, before) }
  }

  prove has_links_of(after[at], source, first.ids)
  if at < destination.size {
    prove is_decided(decisions, source.id) or any key in keys {
      key.kind == source.kind and has_key_of(before, source, key, first.ids)
    }
  } else {
    prove first.inserts[at - destination.size].source == source.id
    prove rules.is_insert_of(first.inserts[at - destination.size], source)
  }
}

// No other untaken record has its key. One from the bundle would be its twin, and one that the plan
// left alone would have matched the first time.
proof fn has_no_rival<Id: Key + Copy + Owned>(
  first: Plan<Id>,
  bundle: [Record<Id>],
  destination: [Record<Id>],
  keys: [NaturalKey],
  after: [Record<Id>],
  i: Int,
  at: Int,
  key: NaturalKey,
  on_conflict: OnConflict,
  decisions: Decisions<Id>,
  again: Decisions<Id>,
) {
  require is_right(first, bundle, destination, keys, on_conflict, decisions),
    is_outcome(after, first, destination)
  require 0 <= i < bundle.size, 0 <= at < after.size, keys.has(key), key.kind == bundle[i].kind
  require has_key_of(after[at], bundle[i], key, first.ids)
  require finds_all(again, first, bundle, keys, decisions)
  require not is_decided(again, bundle[i].id), not is_taken(again, after[at].id)
  claim first.ids.get(bundle[i].id) == after[at].id

  if bundle.find_where(source => first.ids.get(source.id) == after[at].id) is some(j) {
    arrives(first, bundle, destination, keys, after, j, at, on_conflict, decisions)
    matching.matches_once(after[at], bundle[i], bundle[j], key, first.ids)
  } else {
    is_left_alone(first, bundle, destination, keys, after, at, decisions)
    prove has_key_of(destination[at], bundle[i], key, first.ids)
    prove not is_decided(decisions, bundle[i].id) and not is_taken(decisions, destination[at].id)
  }
}

// A record that isn't one of the bundle's is just as it was.
internal proof fn is_left_alone<Id: Key + Copy + Owned>(
  first: Plan<Id>,
  bundle: [Record<Id>],
  destination: [Record<Id>],
  keys: [NaturalKey],
  after: [Record<Id>],
  at: Int,
  decisions: Decisions<Id>,
) {
  require is_outcome(after, first, destination), rules.obeys(first, decisions)
  require rules.inserts_nothing_else(first, bundle), rules.sets_only_bundle_links(first, bundle)
  require rules.clears_only_extra_parents(
    first.clears, bundle, destination, keys, decisions.pairings,
  )
  require 0 <= at < after.size, every source in bundle { first.ids.get(source.id) != after[at].id }
  claim at < destination.size and is_updated(after[at], destination[at], [], [])
}

// A plan that reuses every record, each of which has its links, is empty.
proof fn has_nothing_to_do<Id: Key + Copy + Owned>(
  second: Plan<Id>,
  first: Plan<Id>,
  bundle: [Record<Id>],
  after: [Record<Id>],
  keys: [NaturalKey],
  again: Decisions<Id>,
) {
  require has_bundle_links(after, bundle, first.ids),
    every source in bundle { first.ids.has(source.id) }
  require rules.reuses_just(first.ids, second),
    rules.maps_nothing_else(second.ids, bundle, again.pairings)
  require every source, _ in again.pairings { first.ids.has(source) }
  require rules.inserts_nothing_else(second, bundle), rules.sets_only_bundle_links(second, bundle)
  require rules.updates_fit_their_records(second, after)
  require rules.has_no_extra_parent(again.pairings, bundle, after, keys)
  require rules.clears_only_extra_parents(second.clears, bundle, after, keys, again.pairings)
  claim changes_nothing(second, first)
}
