// The terms in which the package's claims are written. None of this is compiled, and none of it
// calls the code that it describes.

import ./transplant { Clear, Decisions, Insert, Link, NaturalKey, OnConflict, Plan, Record }

// What makes a plan right, wherever its new identifiers came from. Both planners claim this, and
// the proofs about several imports start from it.
pub spec fn is_right<Id: Key + Copy + Owned>(
  plan: Plan<Id>,
  bundle: [Record<Id>],
  destination: [Record<Id>],
  keys: [NaturalKey],
  on_conflict: OnConflict,
  decisions: Decisions<Id>,
) -> Bool {
  is_for_a_good_import(plan, bundle, destination, keys, on_conflict, decisions)
    // Which record is which.
    and obeys(plan, decisions)
    and reuses_by_key(plan.ids, bundle, destination, keys, decisions)
    and is_one_to_one(plan.ids)
    and maps_nothing_else(plan.ids, bundle, decisions.pairings)
    // The inserts.
    and keeps_records(plan, bundle, destination)
    and inserts_nothing_else(plan, bundle)
    and has_no_collision(plan, destination)
    and is_in_order(plan.inserts, destination)
    and postpones_no_link_to(decisions.pairings, plan.inserts, bundle)
    // The bundle's links.
    and keeps_bundle_links(plan, bundle, destination)
    and leaves_just_bundle_parents(plan, bundle, destination, keys)
    and sets_only_bundle_links(plan, bundle)
    and updates_fit_their_records(plan, destination)
    // The destination's links.
    and (on_conflict is :overwrite or keeps_destination_links(plan, destination))
    and keeps_unnamed_links(plan, bundle, destination, keys)
    and updates_no_outsider(plan, bundle, decisions.pairings)
    and clears_once(plan.clears)
    and clears_only_extra_parents(plan.clears, bundle, destination, keys, decisions.pairings)
}

// The import is one that has to be accepted, and the plan reuses the records that match.
pub spec fn is_for_a_good_import<Id: Key + Copy + Owned>(
  plan: Plan<Id>,
  bundle: [Record<Id>],
  destination: [Record<Id>],
  keys: [NaturalKey],
  on_conflict: OnConflict,
  decisions: Decisions<Id>,
) -> Bool {
  any reused: Map<Id, Id> {
    can_import(reused, bundle, destination, keys, on_conflict, decisions)
      and reuses_just(reused, plan)
  }
}

// Whether the destination has a record with this identifier, or a link to one.
pub spec fn is_in_use<Id: Key + Copy + Owned>(destination: [Record<Id>], id: Id) -> Bool {
  any record in destination {
    record.id == id or any _, link in record.links { link.target == id }
  }
}

// No new record has an identifier that's in use, or the same one as another new record.
pub spec fn has_no_collision<Id: Key + Copy + Owned>(
  plan: Plan<Id>,
  destination: [Record<Id>],
) -> Bool {
  every i, insert in plan.inserts {
    not is_in_use(destination, insert.record.id)
      and every j in 0..i { plan.inserts[j].record.id != insert.record.id }
  }
}

// Whether `ids` is `reused`, along with identifiers that aren't in use and are all different.
pub spec fn are_fresh<Id: Key + Copy + Owned>(
  ids: Map<Id, Id>,
  reused: Map<Id, Id>,
  destination: [Record<Id>],
) -> Bool {
  (every source, id in reused { ids.get(source) == id })
    and (every source, id in ids { reused.has(source) or not is_in_use(destination, id) })
    and every a, x in ids {
      every b, y in ids { a == b or reused.has(a) or reused.has(b) or x != y }
    }
}

// Whether a new record keeps `id`, which is its identifier in the bundle.
pub spec fn keeps_id<Id: Key + Copy + Owned>(
  id: Id,
  destination: [Record<Id>],
  keep_ids: Bool,
) -> Bool {
  keep_ids and not is_in_use(destination, id)
}

pub spec fn keeps_own_ids<Id: Key + Copy + Owned>(
  inserts: [Insert<Id>],
  destination: [Record<Id>],
  keep_ids: Bool,
) -> Bool {
  every insert in inserts {
    if keeps_id(insert.source, destination, keep_ids) { insert.record.id == insert.source }
  }
}

// The inserts whose identifiers have to come from the supply.
pub spec fn renumbered<Id: Key + Copy + Owned>(
  inserts: [Insert<Id>],
  destination: [Record<Id>],
  keep_ids: Bool,
) -> [Insert<Id>] {
  inserts.filter(insert => not keeps_id(insert.source, destination, keep_ids))
}

pub spec fn has_record<Id: Key + Copy + Owned>(records: [Record<Id>], id: Id) -> Bool {
  any record in records { record.id == id }
}

// Each insert's links lead to the destination's records, to earlier inserts or to itself.
pub spec fn is_in_order<Id: Key + Copy + Owned>(
  inserts: [Insert<Id>],
  destination: [Record<Id>],
) -> Bool {
  opaque
  every i, insert in inserts {
    every _, link in insert.record.links {
      has_record(destination, link.target)
        or any j in 0..i + 1 { inserts[j].record.id == link.target }
    }
  }
}

pub spec fn has_unique_ids<Id: Key + Copy + Owned>(records: [Record<Id>]) -> Bool {
  every i, a in records {
    every j, b in records { i == j or a.id != b.id }
  }
}

pub spec fn has_no_dangling_link<Id: Key + Copy + Owned>(
  bundle: [Record<Id>],
  paired: Map<Id, Id>,
) -> Bool {
  every record in bundle {
    every _, link in record.links { has_record(bundle, link.target) or paired.has(link.target) }
  }
}

// Whether `other` has the same kind and natural key as `source`, given where `ids` puts its
// parents. A link to its own record equals just another such link.
pub spec fn has_key_of<Id: Key + Copy + Owned>(
  other: Record<Id>,
  source: Record<Id>,
  key: NaturalKey,
  ids: Map<Id, Id>,
) -> Bool {
  other.kind == source.kind
    and (every name in key.fields { other.fields.get(name) == source.fields.get(name) })
    and every name in key.parents + key.optional_parents {
      if links_to_itself(source, name) or links_to_itself(other, name) {
        links_to_itself(source, name) and links_to_itself(other, name)
      } else if source.links.get(name) is some(link) {
        other.links.get(name) is some(found) and ids.get(link.target) == found.target
      } else {
        not other.links.has(name)
      }
    }
}

pub spec fn links_to_itself<Id: Key + Copy + Owned>(record: Record<Id>, name: Text) -> Bool {
  has_link(record, name, record.id)
}

pub spec fn is_decided<Id: Key + Copy + Owned>(decisions: Decisions<Id>, source: Id) -> Bool {
  decisions.pairings.has(source) or decisions.new.has(source)
}

pub spec fn is_taken<Id: Key + Copy + Owned>(decisions: Decisions<Id>, id: Id) -> Bool {
  any _, target in decisions.pairings { target == id }
}

// Each pairing is in the plan's map and isn't inserted, and each record that's called new is.
pub spec fn obeys<Id: Key + Copy + Owned>(plan: Plan<Id>, decisions: Decisions<Id>) -> Bool {
  opaque
  reuses_just(decisions.pairings, plan) and every source in decisions.new {
    any insert in plan.inserts { insert.source == source }
  }
}

// An undecided record becomes one of the destination's exactly when that's untaken and has its
// natural key. It can't become two, so this also says that no key matches several.
pub spec fn reuses_by_key<Id: Key + Copy + Owned>(
  ids: Map<Id, Id>,
  bundle: [Record<Id>],
  destination: [Record<Id>],
  keys: [NaturalKey],
  decisions: Decisions<Id>,
) -> Bool {
  every source in bundle {
    is_decided(decisions, source.id) or every other in destination {
      (ids.get(source.id) == other.id) == is_match(other, source, ids, keys, decisions)
    }
  }
}

pub spec fn is_match<Id: Key + Copy + Owned>(
  other: Record<Id>,
  source: Record<Id>,
  ids: Map<Id, Id>,
  keys: [NaturalKey],
  decisions: Decisions<Id>,
) -> Bool {
  not is_taken(decisions, other.id) and any key in keys {
    key.kind == source.kind and has_key_of(other, source, key, ids)
  }
}

pub spec fn is_one_to_one<Id: Key + Copy + Owned>(ids: Map<Id, Id>) -> Bool {
  every a, x in ids {
    every b, y in ids { a == b or x != y }
  }
}

pub spec fn has_link<Id: Key + Copy + Owned>(record: Record<Id>, name: Text, target: Id) -> Bool {
  record.links.get(name) is some(link) and link.target == target
}

pub spec fn is_cleared<Id: Key + Copy + Owned>(clears: [Clear<Id>], id: Id, name: Text) -> Bool {
  any clear in clears { clear.id == id and clear.name == name }
}

// Whether the record `id` is left linked to `target` once the plan has been carried out: that link
// stays or is set, and no update sets it to anything else.
pub spec fn ends_linked<Id: Key + Copy + Owned>(
  plan: Plan<Id>,
  destination: [Record<Id>],
  id: Id,
  name: Text,
  target: Id,
) -> Bool {
  was_there = any record in destination { record.id == id and has_link(record, name, target) }
  stays = was_there and not is_cleared(plan.clears, id, name)
  is_inserted = any insert in plan.inserts {
    insert.record.id == id and has_link(insert.record, name, target)
  }

  is_updated = any update in plan.updates { update.id == id and update.name == name }
  (stays or is_inserted or is_updated) and every update in plan.updates {
    if update.id == id and update.name == name { update.link.target == target }
  }
}

pub spec fn keeps_bundle_links<Id: Key + Copy + Owned>(
  plan: Plan<Id>,
  bundle: [Record<Id>],
  destination: [Record<Id>],
) -> Bool {
  opaque
  every source in bundle {
    every name, link in source.links {
      plan.ids.get(source.id) is some(id)
        and plan.ids.get(link.target) is some(target)
        and ends_linked(plan, destination, id, name, target)
    }
  }
}

pub spec fn is_optional_parent(name: Text, kind: Text, keys: [NaturalKey]) -> Bool {
  any key in keys { key.kind == kind and key.optional_parents.has(name) }
}

// Whether the record `id` is left with a link of this name, wherever that leads.
pub spec fn ends_with_link<Id: Key + Copy + Owned>(
  plan: Plan<Id>,
  destination: [Record<Id>],
  id: Id,
  name: Text,
) -> Bool {
  was_there = any record in destination { record.id == id and record.links.has(name) }
  (was_there and not is_cleared(plan.clears, id, name))
    or (any insert in plan.inserts { insert.record.id == id and insert.record.links.has(name) })
    or any update in plan.updates { update.id == id and update.name == name }
}

// Of the optional parents in its key, each record is left with just those that the bundle gives it.
pub spec fn leaves_just_bundle_parents<Id: Key + Copy + Owned>(
  plan: Plan<Id>,
  bundle: [Record<Id>],
  destination: [Record<Id>],
  keys: [NaturalKey],
) -> Bool {
  opaque
  every source in bundle {
    every name: Text {
      if is_optional_parent(name, source.kind, keys) {
        plan.ids.get(source.id) is some(id)
          and ends_with_link(plan, destination, id, name) == source.links.has(name)
      }
    }
  }
}

// Whether `record` has this optional parent of its key, and `source` lacks it.
pub spec fn is_extra_parent<Id: Key + Copy + Owned>(
  name: Text,
  record: Record<Id>,
  source: Record<Id>,
  keys: [NaturalKey],
) -> Bool {
  is_optional_parent(name, source.kind, keys)
    and record.links.has(name)
    and not source.links.has(name)
}

// Each clear has its record's kind, and removes an extra parent of a paired record of the bundle.
pub spec fn clears_only_extra_parents<Id: Key + Copy + Owned>(
  clears: [Clear<Id>],
  bundle: [Record<Id>],
  destination: [Record<Id>],
  keys: [NaturalKey],
  paired: Map<Id, Id>,
) -> Bool {
  opaque
  every clear in clears {
    any source in bundle {
      paired.get(source.id) == clear.id and any record in destination {
        record.id == clear.id
          and record.kind == clear.kind
          and is_extra_parent(clear.name, record, source, keys)
      }
    }
  }
}

pub spec fn clears_once<Id: Key + Copy + Owned>(clears: [Clear<Id>]) -> Bool {
  opaque
  every i, clear in clears {
    every j in 0..i { clears[j].id != clear.id or clears[j].name != clear.name }
  }
}

// No clear or update touches a link that the destination already has.
pub spec fn keeps_destination_links<Id: Key + Copy + Owned>(
  plan: Plan<Id>,
  destination: [Record<Id>],
) -> Bool {
  opaque
  plan.clears.is_empty() and every update in plan.updates {
    every record in destination { record.id != update.id or not record.links.has(update.name) }
  }
}

// Each record of the bundle is either one of the destination's, or inserted with its kind, its
// fields and its required links.
pub spec fn keeps_records<Id: Key + Copy + Owned>(
  plan: Plan<Id>,
  bundle: [Record<Id>],
  destination: [Record<Id>],
) -> Bool {
  opaque
  every source in bundle {
    plan.ids.get(source.id) is some(id)
      and (has_record(destination, id)
        or any insert in plan.inserts { insert.record.id == id and is_insert_of(insert, source) })
  }
}

// Each insert is a record of the bundle, under the identifier that `plan.ids` gives it.
pub spec fn inserts_nothing_else<Id: Key + Copy + Owned>(
  plan: Plan<Id>,
  bundle: [Record<Id>],
) -> Bool {
  opaque
  every insert in plan.inserts {
    plan.ids.get(insert.source) == insert.record.id
      and any source in bundle { is_insert_of(insert, source) }
  }
}

pub spec fn is_insert_of<Id: Key + Copy + Owned>(insert: Insert<Id>, source: Record<Id>) -> Bool {
  insert.source == source.id
    and insert.record.kind == source.kind
    and identical(insert.record.fields, source.fields)
    and every name, link in source.links { link.is_optional or insert.record.links.has(name) }
}

// Whether `link` is the one that `source` has by this name, with its target's new identifier.
pub spec fn is_moved_link<Id: Key + Copy + Owned>(
  link: Link<Id>,
  source: Record<Id>,
  name: Text,
  ids: Map<Id, Id>,
) -> Bool {
  source.links.get(name) is some(original)
    and ids.get(original.target) == link.target
    and link.is_optional == original.is_optional
}

// Each link that's inserted or updated is one that the same record has in the bundle.
pub spec fn sets_only_bundle_links<Id: Key + Copy + Owned>(
  plan: Plan<Id>,
  bundle: [Record<Id>],
) -> Bool {
  opaque
  (every insert in plan.inserts {
    any source in bundle {
      insert.source == source.id
        and every name, link in insert.record.links { is_moved_link(link, source, name, plan.ids) }
    }
  })
    and every update in plan.updates {
      any source in bundle {
        plan.ids.get(source.id) == update.id
          and update.kind == source.kind
          and is_moved_link(update.link, source, update.name, plan.ids)
      }
    }
}

// An update has the kind of the record that it changes, and does change it.
pub spec fn updates_fit_their_records<Id: Key + Copy + Owned>(
  plan: Plan<Id>,
  destination: [Record<Id>],
) -> Bool {
  opaque
  every update in plan.updates {
    (any record in destination {
      record.id == update.id
        and record.kind == update.kind
        and not has_link(record, update.name, update.link.target)
    })
      or any insert in plan.inserts {
        insert.record.id == update.id
          and insert.record.kind == update.kind
          and not insert.record.links.has(update.name)
      }
  }
}

// Even with `:overwrite`, a link at the destination is only lost if the bundle has its record, and
// either gives it a link of that name, or its key names that optional parent.
pub spec fn keeps_unnamed_links<Id: Key + Copy + Owned>(
  plan: Plan<Id>,
  bundle: [Record<Id>],
  destination: [Record<Id>],
  keys: [NaturalKey],
) -> Bool {
  opaque
  every record in destination {
    every name, link in record.links {
      ends_linked(plan, destination, record.id, name, link.target) or any source in bundle {
        plan.ids.get(source.id) == record.id
          and (source.links.has(name) or is_optional_parent(name, source.kind, keys))
      }
    }
  }
}

pub spec fn maps_nothing_else<Id: Key + Copy + Owned>(
  ids: Map<Id, Id>,
  bundle: [Record<Id>],
  paired: Map<Id, Id>,
) -> Bool {
  every source, _ in ids { has_record(bundle, source) or paired.has(source) }
}

// Of the records that are taken, only those whose pairs are in the bundle get updates.
pub spec fn updates_no_outsider<Id: Key + Copy + Owned>(
  plan: Plan<Id>,
  bundle: [Record<Id>],
  paired: Map<Id, Id>,
) -> Bool {
  opaque
  every update in plan.updates {
    every source, id in paired { update.id != id or has_record(bundle, source) }
  }
}

// A link to one of these identifiers goes in with its record.
pub spec fn postpones_no_link_to<Id: Key + Copy + Owned>(
  known: Map<Id, Id>,
  inserts: [Insert<Id>],
  bundle: [Record<Id>],
) -> Bool {
  opaque
  every insert in inserts {
    every source in bundle {
      insert.source != source.id or every name, link in source.links {
        if known.has(link.target) { insert.record.links.has(name) }
      }
    }
  }
}

// Whether two plans reuse the same records, insert the rest in the same order, and leave the same
// links out of those inserts.
pub spec fn have_the_same_steps<Id: Key + Copy + Owned>(
  a: Plan<Id>,
  b: Plan<Id>,
  destination: [Record<Id>],
) -> Bool {
  reuse_the_same(a.ids, b.ids, destination)
    and a.inserts.size == b.inserts.size
    and every i, insert in a.inserts {
      insert.source == b.inserts[i].source and every name: Text {
        insert.record.links.has(name) == b.inserts[i].record.links.has(name)
      }
    }
}

pub spec fn reuse_the_same<Id: Key + Copy + Owned>(
  a: Map<Id, Id>,
  b: Map<Id, Id>,
  destination: [Record<Id>],
) -> Bool {
  every record in destination {
    every source: Id { (a.get(source) == record.id) == (b.get(source) == record.id) }
  }
}

// The rest says which imports have to be accepted.

// Whether nothing but the supply can stop an import in which `reused` are the records that match.
pub spec fn can_import<Id: Key + Copy + Owned>(
  reused: Map<Id, Id>,
  bundle: [Record<Id>],
  destination: [Record<Id>],
  keys: [NaturalKey],
  on_conflict: OnConflict,
  decisions: Decisions<Id>,
) -> Bool {
  opaque
  is_well_formed(bundle, keys, decisions)
    and has_unique_ids(destination)
    and are_good(decisions, bundle, destination)
    and is_matching(reused, bundle, destination, keys, decisions)
    and (on_conflict is :overwrite
      or (has_no_conflict(reused, bundle, destination)
        and has_no_extra_parent(decisions.pairings, bundle, destination, keys)))
    and has_no_required_loop(bundle, reused)
}

pub spec fn is_well_formed<Id: Key + Copy + Owned>(
  bundle: [Record<Id>],
  keys: [NaturalKey],
  decisions: Decisions<Id>,
) -> Bool {
  has_unique_ids(bundle)
    and has_no_dangling_link(bundle, decisions.pairings)
    and has_one_key_for_each_kind(keys)
    and has_distinct_keys(bundle, keys, decisions)
    and has_no_key_loop(bundle, keys, decisions)
}

pub spec fn are_good<Id: Key + Copy + Owned>(
  decisions: Decisions<Id>,
  bundle: [Record<Id>],
  destination: [Record<Id>],
) -> Bool {
  is_one_to_one(decisions.pairings)
    and (every id in decisions.new { has_record(bundle, id) and not decisions.pairings.has(id) })
    and every source, id in decisions.pairings { can_pair(source, id, bundle, destination) }
}

// The destination has the record `id`, and it has the kind of `source`, if that's in the bundle.
pub spec fn can_pair<Id: Key + Copy + Owned>(
  source: Id,
  id: Id,
  bundle: [Record<Id>],
  destination: [Record<Id>],
) -> Bool {
  any other in destination {
    other.id == id and every record in bundle { record.id != source or record.kind == other.kind }
  }
}

pub spec fn has_one_key_for_each_kind(keys: [NaturalKey]) -> Bool {
  every i, key in keys {
    every j in 0..i { keys[j].kind != key.kind }
  }
}

// Each undecided record of a kind that has a key has all of its parts, and differs in them from the
// other undecided ones.
pub spec fn has_distinct_keys<Id: Key + Copy + Owned>(
  bundle: [Record<Id>],
  keys: [NaturalKey],
  decisions: Decisions<Id>,
) -> Bool {
  every at in 0..bundle.size { has_distinct_key(at, bundle, keys, decisions) }
}

// The same, of the record at this position and those before it.
pub spec fn has_distinct_key<Id: Key + Copy + Owned>(
  at: Int,
  bundle: [Record<Id>],
  keys: [NaturalKey],
  decisions: Decisions<Id>,
) -> Bool {
  record = bundle.get(at) else return false
  every key in keys {
    if key.kind == record.kind and not is_decided(decisions, record.id) {
      is_complete(record, key) and every j in 0..at {
        is_decided(decisions, bundle[j].id) or not are_twins(record, bundle[j], key)
      }
    }
  }
}

pub spec fn are_twins<Id: Key + Copy + Owned>(
  a: Record<Id>,
  b: Record<Id>,
  key: NaturalKey,
) -> Bool {
  a.kind == b.kind
    and (every name in key.fields { a.fields.get(name) == b.fields.get(name) })
    and every name in key.parents + key.optional_parents {
      if links_to_itself(a, name) or links_to_itself(b, name) {
        links_to_itself(a, name) and links_to_itself(b, name)
      } else {
        a.links.get(name)?.target == b.links.get(name)?.target
      }
    }
}

pub spec fn is_complete<Id: Key + Copy + Owned>(record: Record<Id>, key: NaturalKey) -> Bool {
  (every name in key.fields { record.fields.has(name) })
    and every name in key.parents { record.links.has(name) }
}

// Whether `reused` has the pairings, maps each undecided record to the untaken one that has its
// key, and has nothing else. There's no such Map if a key matches several.
pub spec fn is_matching<Id: Key + Copy + Owned>(
  reused: Map<Id, Id>,
  bundle: [Record<Id>],
  destination: [Record<Id>],
  keys: [NaturalKey],
  decisions: Decisions<Id>,
) -> Bool {
  reuses_by_key(reused, bundle, destination, keys, decisions)
    and (every source, id in decisions.pairings { reused.get(source) == id })
    and (every source in decisions.new { not reused.has(source) })
    and maps_nothing_else(reused, bundle, decisions.pairings)
    and every _, id in reused { has_record(destination, id) }
}

// Where a reused record has a link on both sides, they lead to the same record.
pub spec fn has_no_conflict<Id: Key + Copy + Owned>(
  reused: Map<Id, Id>,
  bundle: [Record<Id>],
  destination: [Record<Id>],
) -> Bool {
  every source in bundle {
    every record in destination {
      if reused.get(source.id) == record.id { links_agree(source, record, reused) }
    }
  }
}

pub spec fn links_agree<Id: Key + Copy + Owned>(
  source: Record<Id>,
  record: Record<Id>,
  reused: Map<Id, Id>,
) -> Bool {
  every name, link in source.links {
    if record.links.get(name) is some(current) { reused.get(link.target) == current.target }
  }
}

// A paired record has no optional parent of its key that the bundle doesn't give it.
pub spec fn has_no_extra_parent<Id: Key + Copy + Owned>(
  paired: Map<Id, Id>,
  bundle: [Record<Id>],
  destination: [Record<Id>],
  keys: [NaturalKey],
) -> Bool {
  every source in bundle {
    every record in destination {
      paired.get(source.id) != record.id
        or every name, _ in record.links { not is_extra_parent(name, record, source, keys) }
    }
  }
}

pub spec fn has_no_key_loop<Id: Key + Copy + Owned>(
  bundle: [Record<Id>],
  keys: [NaturalKey],
  decisions: Decisions<Id>,
) -> Bool {
  every members: List<Int> { not is_key_loop(members, bundle, keys, decisions) }
}

// Each of the records at these positions has another of them as a parent in its key.
pub spec fn is_key_loop<Id: Key + Copy + Owned>(
  members: [Int],
  bundle: [Record<Id>],
  keys: [NaturalKey],
  decisions: Decisions<Id>,
) -> Bool {
  members.size > 0 and (every at in members { 0 <= at < bundle.size }) and every at in members {
    any other in members { is_parent(bundle[other].id, bundle[at], keys, decisions) }
  }
}

// A record doesn't count as its own parent, since its key says "itself" whatever it becomes. One
// that's decided has no parents, since it isn't matched by its key.
pub spec fn is_parent<Id: Key + Copy + Owned>(
  id: Id,
  record: Record<Id>,
  keys: [NaturalKey],
  decisions: Decisions<Id>,
) -> Bool {
  id != record.id and not is_decided(decisions, record.id) and any key in keys {
    key.kind == record.kind
      and any name in key.parents + key.optional_parents { has_link(record, name, id) }
  }
}

pub spec fn has_no_required_loop<Id: Key + Copy + Owned>(
  bundle: [Record<Id>],
  reused: Map<Id, Id>,
) -> Bool {
  every members: List<Int> { not is_required_loop(members, bundle, reused) }
}

// Each of the records at these positions is new, and can't be inserted before another of them.
pub spec fn is_required_loop<Id: Key + Copy + Owned>(
  members: [Int],
  bundle: [Record<Id>],
  reused: Map<Id, Id>,
) -> Bool {
  members.size > 0 and (every at in members { 0 <= at < bundle.size }) and every at in members {
    not reused.has(bundle[at].id)
      and any other in members { requires(bundle[at], bundle[other].id) }
  }
}

// A link from a record to itself doesn't count, since that goes in with the record.
pub spec fn requires<Id: Key + Copy + Owned>(record: Record<Id>, id: Id) -> Bool {
  id != record.id and any _, link in record.links { link.target == id and not link.is_optional }
}

// The plan reuses these records, and inserts none of them.
pub spec fn reuses_just<Id: Key + Copy + Owned>(reused: Map<Id, Id>, plan: Plan<Id>) -> Bool {
  (every source, id in reused { plan.ids.get(source) == id })
    and every insert in plan.inserts { not reused.has(insert.source) }
}

// How many identifiers the supply has to give.
pub spec fn needed_count<Id: Key + Copy + Owned>(
  bundle: [Record<Id>],
  reused: Map<Id, Id>,
  destination: [Record<Id>],
  keep_ids: Bool,
) -> Int {
  range_list(0, bundle.size).count(
    at => not reused.has(bundle[at].id) and not keeps_id(bundle[at].id, destination, keep_ids)
  )
}

// Whether the supply may offer `id`: the destination doesn't use it, and no new record keeps it.
pub spec fn is_free<Id: Key + Copy + Owned>(
  id: Id,
  bundle: [Record<Id>],
  reused: Map<Id, Id>,
  destination: [Record<Id>],
  keep_ids: Bool,
) -> Bool {
  not is_in_use(destination, id)
    and not (keep_ids and has_record(bundle, id) and not reused.has(id))
}

// Whether the supply starts with as many different identifiers as are needed, and those are free.
pub spec fn is_enough<Id: Key + Copy + Owned>(
  supply: [Id],
  bundle: [Record<Id>],
  reused: Map<Id, Id>,
  destination: [Record<Id>],
  keep_ids: Bool,
) -> Bool {
  count = needed_count(bundle, reused, destination, keep_ids)
  count <= supply.size and every i in 0..count {
    is_free(supply[i], bundle, reused, destination, keep_ids)
      and every j in 0..i { supply[j] != supply[i] }
  }
}

// Whether the open questions can be listed.
pub spec fn can_ask<Id: Key + Copy + Owned>(
  bundle: [Record<Id>],
  destination: [Record<Id>],
  keys: [NaturalKey],
  decisions: Decisions<Id>,
) -> Bool {
  make_sense(bundle, destination, keys, decisions)
    and has_complete_keys(bundle, keys, decisions)
    and has_no_key_loop(bundle, keys, decisions)
}

// What has to be so before any records are matched.
pub spec fn make_sense<Id: Key + Copy + Owned>(
  bundle: [Record<Id>],
  destination: [Record<Id>],
  keys: [NaturalKey],
  decisions: Decisions<Id>,
) -> Bool {
  has_unique_ids(bundle)
    and has_unique_ids(destination)
    and are_good(decisions, bundle, destination)
    and has_no_dangling_link(bundle, decisions.pairings)
    and has_one_key_for_each_kind(keys)
}

pub spec fn has_complete_keys<Id: Key + Copy + Owned>(
  bundle: [Record<Id>],
  keys: [NaturalKey],
  decisions: Decisions<Id>,
) -> Bool {
  every record in bundle {
    every key in keys {
      if key.kind == record.kind { is_decided(decisions, record.id) or is_complete(record, key) }
    }
  }
}

// No key is duplicate or ambiguous.
pub spec fn has_clear_keys<Id: Key + Copy + Owned>(
  bundle: [Record<Id>],
  destination: [Record<Id>],
  keys: [NaturalKey],
  decisions: Decisions<Id>,
) -> Bool {
  has_distinct_keys(bundle, keys, decisions)
    and any reused: Map<Id, Id> { is_matching(reused, bundle, destination, keys, decisions) }
}
