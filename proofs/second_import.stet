// Proves that importing a bundle again changes nothing, if it's fully keyed or the first plan's map
// was kept.

import /matching
import /rules { has_key_of, is_decided, is_right, is_taken }
import /transplant {
  Decisions, NaturalKey, OnConflict, Plan, Problem, Record, SuitsAnyKind, plan, plan_with,
}
import ./any_import { Choices, Import }
import ./outcome {
  arrives, carried_out, has_arrived, has_each_record_once, has_links_of, is_left_alone, is_outcome,
}

// Plans an import, carries it out, and plans it again. Each time, it calls `plan` if it has a list,
// and `plan_with` if it doesn't.
pub fn import_twice<Id: SuitsAnyKind + Key + Copy + Owned, E>(
  first: Import<Id>,
  again: Choices<Id>,
  first_list: List<Id>?,
  second_list: List<Id>?,
  next_id: fn(Str) -> Id? fails E,
) -> Plan<Id> {
  claim terminates

  Import { bundle, destination, keys, choices } = first
  Choices { on_conflict, decisions, keep_ids } = choices
  made = if first_list is some(supply) {
    plan(bundle, destination, supply, keys, on_conflict, decisions, keep_ids)
  } else {
    plan_with(bundle, destination, next_id, keys, on_conflict, decisions, keep_ids)
  }

  if second_list is some(supply) {
    again_from_list(made, first, again, supply)
  } else {
    again_from_calls(made, first, again, next_id)
  }
}

// The same, for identifiers that only `plan_with` takes.
pub fn import_twice_from_calls<Id: Key + Copy + Owned, E>(
  first: Import<Id>,
  again: Choices<Id>,
  next_id: fn(Str) -> Id? fails E,
) -> Plan<Id> {
  claim terminates

  Import { bundle, destination, keys, choices } = first
  Choices { on_conflict, decisions, keep_ids } = choices
  made = plan_with(bundle, destination, next_id, keys, on_conflict, decisions, keep_ids)
  again_from_calls(made, first, again, next_id)
}

// Carries out `made`, which is the plan for `first`, and plans a second import of the same bundle.
fn again_from_list<Id: SuitsAnyKind + Key + Copy + Owned>(
  made: Plan<Id>,
  first: Import<Id>,
  again: Choices<Id>,
  supply: [Id],
) -> Plan<Id> fails Problem<Id> {
  proved require first.has_right_plan(made)
  claim if has_only_pairings(again.decisions, made.ids) {
    succeeds and changes_nothing(result, made)
  }

  claim if is_fully_keyed(first.bundle, first.keys)
      and first.choices.decisions.new.size == 0
      and identical(again.decisions, first.choices.decisions) {
    succeeds and changes_nothing(result, made)
  }

  Import { bundle, destination, keys, choices } = first
  after = carried_out(made, destination)
  proof if finds_all(again.decisions, made, bundle, keys, choices.decisions) {
    is_all_there(
      made, bundle, destination, keys, after, choices.on_conflict, choices.decisions,
      again.on_conflict, again.decisions,
    )
  }

  second = plan(bundle, after, supply, keys, again.on_conflict, again.decisions, again.keep_ids)
  proof if finds_all(again.decisions, made, bundle, keys, choices.decisions) {
    has_nothing_to_do(second, made, bundle, after, keys, again.decisions)
  }

  second
}

// The same, by `plan_with`.
fn again_from_calls<Id: Key + Copy + Owned, E>(
  made: Plan<Id>,
  first: Import<Id>,
  again: Choices<Id>,
  next_id: fn(Str) -> Id? fails E,
) -> Plan<Id> fails Problem<Id> | E {
  proved require first.has_right_plan(made)
  claim if has_only_pairings(again.decisions, made.ids) {
    succeeds and changes_nothing(result, made)
  }

  claim if is_fully_keyed(first.bundle, first.keys)
      and first.choices.decisions.new.size == 0
      and identical(again.decisions, first.choices.decisions) {
    succeeds and changes_nothing(result, made)
  }

  Import { bundle, destination, keys, choices } = first
  after = carried_out(made, destination)
  proof if finds_all(again.decisions, made, bundle, keys, choices.decisions) {
    is_all_there(
      made, bundle, destination, keys, after, choices.on_conflict, choices.decisions,
      again.on_conflict, again.decisions,
    )
  }

  second =
    plan_with(bundle, after, next_id, keys, again.on_conflict, again.decisions, again.keep_ids)
  proof if finds_all(again.decisions, made, bundle, keys, choices.decisions) {
    has_nothing_to_do(second, made, bundle, after, keys, again.decisions)
  }

  second
}

spec fn is_fully_keyed<Id: Key + Copy + Owned>(bundle: [Record<Id>], keys: [NaturalKey]) -> Bool {
  every record in bundle {
    any key in keys { key.kind == record.kind }
  }
}

spec fn has_only_pairings<Id: Key + Copy + Owned>(
  decisions: Decisions<Id>,
  ids: Map<Id, Id>,
) -> Bool {
  decisions.new.size == 0 and every id: Id { decisions.pairings.get(id) == ids.get(id) }
}

// Whether `again` is a part of the first plan's map that has all that was decided or has no key.
spec fn finds_all<Id: Key + Copy + Owned>(
  again: Decisions<Id>,
  first: Plan<Id>,
  bundle: [Record<Id>],
  keys: [NaturalKey],
  decisions: Decisions<Id>,
) -> Bool {
  again.new.size == 0
    and (every source, id in again.pairings { first.ids.get(source) == id })
    and (every source: Id {
      if is_decided(decisions, source) { again.pairings.has(source) }
    })
    and every record in bundle {
      again.pairings.has(record.id) or any key in keys { key.kind == record.kind }
    }
}

spec fn changes_nothing<Id: Key + Copy + Owned>(second: Plan<Id>, first: Plan<Id>) -> Bool {
  second.clears.is_empty()
    and second.inserts.is_empty()
    and second.updates.is_empty()
    and every id: Id { second.ids.get(id) == first.ids.get(id) }
}

// Whether each record of the bundle has all of its links in `after`.
spec fn has_bundle_links<Id: Key + Copy + Owned>(
  after: [Record<Id>],
  bundle: [Record<Id>],
  ids: Map<Id, Id>,
) -> Bool {
  every source in bundle {
    every record in after {
      if ids.get(source.id) == record.id { has_links_of(record, source, ids) }
    }
  }
}

// After the first import, its identifiers are a matching that leaves no record new.
proof fn is_all_there<Id: Key + Copy + Owned>(
  first: Plan<Id>,
  bundle: [Record<Id>],
  destination: [Record<Id>],
  keys: [NaturalKey],
  after: [Record<Id>],
  on_conflict: OnConflict,
  decisions: Decisions<Id>,
  on_conflict_again: OnConflict,
  again: Decisions<Id>,
) {
  require is_right(first, bundle, destination, keys, on_conflict, decisions),
    is_outcome(after, first, destination)
  require finds_all(again, first, bundle, keys, decisions)
  claim rules.can_import(first.ids, bundle, after, keys, on_conflict_again, again)
  claim every keep_ids: Bool { rules.needed_count(bundle, first.ids, after, keep_ids) == 0 }
  claim every source in bundle { first.ids.has(source.id) }
  claim has_bundle_links(after, bundle, first.ids)
  claim rules.has_no_extra_parent(again.pairings, bundle, after, keys)

  has_each_record_once(first, bundle, destination, after)
  prove every i, source in bundle {
    every at, record in after {
      if first.ids.get(source.id) == record.id {
        has_arrived(record, source, keys, first.ids, decisions)
      }
    }
  } by {
    arrives(first, bundle, destination, keys, after, i, at, on_conflict, decisions)
  }

  prove every i, source in bundle {
    every at, record in after {
      every key in keys {
        if key.kind == source.kind
            and has_key_of(record, source, key, first.ids)
            and not is_decided(again, source.id)
            and not is_taken(again, record.id) {
          first.ids.get(source.id) == record.id
        }
      }
    }
  } by {
    has_no_rival(first, bundle, destination, keys, after, i, at, key, on_conflict, decisions, again)
  }

  prove every members: List<Int> { not rules.is_key_loop(members, bundle, keys, again) } by {
    prove not rules.is_key_loop(members, bundle, keys, decisions)
  }

  prove rules.is_well_formed(bundle, keys, again)
  prove rules.are_good(again, bundle, after)
  prove rules.is_matching(first.ids, bundle, after, keys, again)
  prove rules.has_no_conflict(first.ids, bundle, after)
  prove every members: List<Int> { not rules.is_required_loop(members, bundle, first.ids) } by {
    prove first.ids.has(bundle[members[0]].id)
  }
}

// No other untaken record has its key. One from the bundle would be its twin, and one that the plan
// left alone would have matched the first time.
proof fn has_no_rival<Id: Key + Copy + Owned>(
  first: Plan<Id>,
  bundle: [Record<Id>],
  destination: [Record<Id>],
  keys: [NaturalKey],
  after: [Record<Id>],
  i: Int,
  at: Int,
  key: NaturalKey,
  on_conflict: OnConflict,
  decisions: Decisions<Id>,
  again: Decisions<Id>,
) {
  require is_right(first, bundle, destination, keys, on_conflict, decisions),
    is_outcome(after, first, destination)
  require 0 <= i < bundle.size, 0 <= at < after.size, keys.has(key), key.kind == bundle[i].kind
  require has_key_of(after[at], bundle[i], key, first.ids)
  require finds_all(again, first, bundle, keys, decisions)
  require not is_decided(again, bundle[i].id), not is_taken(again, after[at].id)
  claim first.ids.get(bundle[i].id) == after[at].id

  if bundle.find_where(source => first.ids.get(source.id) == after[at].id) is some(j) {
    arrives(first, bundle, destination, keys, after, j, at, on_conflict, decisions)
    matching.matches_once(after[at], bundle[i], bundle[j], key, first.ids)
  } else {
    is_left_alone(first, bundle, destination, keys, after, at, decisions)
    prove has_key_of(destination[at], bundle[i], key, first.ids)
    prove not is_decided(decisions, bundle[i].id) and not is_taken(decisions, destination[at].id)
  }
}

// A plan that reuses every record, each of which has its links, is empty.
proof fn has_nothing_to_do<Id: Key + Copy + Owned>(
  second: Plan<Id>,
  first: Plan<Id>,
  bundle: [Record<Id>],
  after: [Record<Id>],
  keys: [NaturalKey],
  again: Decisions<Id>,
) {
  require has_bundle_links(after, bundle, first.ids),
    every source in bundle { first.ids.has(source.id) }
  require rules.reuses_just(first.ids, second),
    rules.maps_nothing_else(second.ids, bundle, again.pairings)
  require every source, _ in again.pairings { first.ids.has(source) }
  require rules.inserts_nothing_else(second, bundle), rules.sets_only_bundle_links(second, bundle)
  require rules.updates_fit_their_records(second, after)
  require rules.has_no_extra_parent(again.pairings, bundle, after, keys)
  require rules.clears_only_extra_parents(second.clears, bundle, after, keys, again.pairings)
  claim changes_nothing(second, first)
}
