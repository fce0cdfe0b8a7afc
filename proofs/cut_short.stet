// Proves that a plan that's cut short can be finished as README.md says.

import /rules { has_link, has_record, has_unique_ids, is_in_use, is_moved_link, is_right }
import /transplant {
  Decisions, NaturalKey, OnConflict, Plan, Record, SuitsAnyKind, plan, plan_with,
}
import ./any_import { Choices, Import }
import ./outcome { carried_out, is_outcome, is_updated }

// Cuts an import short after `count` steps, and finishes it from `later_supply`. The claims about
// that are on `cut_short` and `Interruption.finished`.
pub fn finish_from_lists<Id: SuitsAnyKind + Key + Copy + Owned>(
  first: Import<Id>,
  count: Size,
  supply: [Id],
  later_supply: [Id],
) -> List<Record<Id>> {
  Import { bundle, destination, keys, choices } = first
  Choices { on_conflict, decisions, keep_ids } = choices
  made = plan(bundle, destination, supply, keys, on_conflict, decisions, keep_ids)
  cut = cut_short(made, count, first)
  rest = plan(bundle, cut.partial, later_supply, keys, on_conflict, cut.rest, keep_ids)
  cut.finished(rest, proof_only(made.ids), proof_only(first))
}

// The same, by `plan_with`.
pub fn finish_from_calls<Id: Key + Copy + Owned, E>(
  first: Import<Id>,
  count: Size,
  next_id: fn(Str) -> Id? fails E,
) -> List<Record<Id>> {
  Import { bundle, destination, keys, choices } = first
  Choices { on_conflict, decisions, keep_ids } = choices
  made = plan_with(bundle, destination, next_id, keys, on_conflict, decisions, keep_ids)
  cut = cut_short(made, count, first)
  rest = plan_with(bundle, cut.partial, next_id, keys, on_conflict, cut.rest, keep_ids)
  cut.finished(rest, proof_only(made.ids), proof_only(first))
}

data Interruption<Id: Key + Owned> {
  // What the whole plan would have left.
  whole: List<Record<Id>>,
  // What it did leave.
  partial: List<Record<Id>>,
  // The decisions to finish it with.
  rest: Decisions<Id>,
}

// Carries out no more than `count` steps of `made`, which is the plan for `first`.
fn cut_short<Id: Key + Copy + Owned>(
  made: Plan<Id>,
  count: Size,
  first: Import<Id>,
) -> Interruption<Id> {
  proved require first.has_right_plan(made)

  // Nothing but the supply can stop the import that finishes it.
  claim rules.can_import(
    result.rest.pairings, first.bundle, result.partial, first.keys, first.choices.on_conflict,
    result.rest,
  )
  claim is_outcome(result.whole, made, first.destination)
  claim result.fits(made.ids, first.bundle, first.destination, first.keys)

  whole = carried_out(made, first.destination)
  done = first_steps(made, count)
  partial = carried_out(done, first.destination)
  rest = finishing_decisions(made.ids, partial)
  proof {
    Import { bundle, destination, keys, choices } = first
    Choices { on_conflict, decisions, .. } = choices
    is_imported_by(made, whole, bundle, destination, keys, on_conflict, decisions)
    stops_partway(done, made, partial, whole, bundle, destination, keys, decisions)
    links_to_nothing_unmade(done, made, partial, whole, bundle, destination, keys)
    prove every reused: Map<Id, Id> {
      if rules.can_import(reused, bundle, destination, keys, on_conflict, decisions)
          and rules.reuses_just(reused, made) {
        rules.can_import(rest.pairings, bundle, partial, keys, on_conflict, rest)
      }
    } by {
      can_finish(
        made.ids, reused, partial, whole, rest, bundle, destination, keys, on_conflict, decisions,
      )
    }
  }

  Interruption { whole, partial, rest }
}

// Carries out the plan that finishes `first`, whose own map was `ids`. Returns the records that it
// leaves.
fn Interruption.finished<Id: Key + Copy + Owned>(
  self,
  second: Plan<Id>,
  ids: ProofOnly<Map<Id, Id>>,
  first: ProofOnly<Import<Id>>,
) -> List<Record<Id>> {
  proved require @fits(ids, first.bundle, first.destination, first.keys)
  proved require is_right(
    second, first.bundle, @partial, first.keys, first.choices.on_conflict, @rest,
  )
  claim are_alike(@whole, result, ids, second.ids, first.destination)

  after = carried_out(second, @partial)
  proof {
    Import { bundle, destination, keys, choices } = first
    is_imported_by(second, after, bundle, @partial, keys, choices.on_conflict, @rest)
    keeps_made_ids(second, ids, @partial, @rest, bundle)
    ends_alike(@whole, after, ids, second.ids, @partial, bundle, destination, keys)
  }

  after
}

fn first_steps<Id: Key + Copy + Owned>(made: Plan<Id>, count: Size) -> Plan<Id> {
  claim is_start_of(result, made)

  clears = made.clears.first_items(count)
  inserts = made.inserts.first_items(count - clears.size)
  updates = made.updates.first_items(count - clears.size - inserts.size)
  Plan { ids: made.ids, clears, inserts, updates }
}

fn finishing_decisions<Id: Key + Copy + Owned>(
  ids: Map<Id, Id>,
  partial: [Record<Id>],
) -> Decisions<Id> {
  claim pairs_what_is_there(result, ids, partial)

  var decisions = Decisions<Id> {}
  for source, id in ids {
    invariant every done, made in decisions.pairings {
      ids.get(done) == made and has_record(partial, made)
    }

    invariant every done in decisions.new {
      ids.get(done) is some(unmade) and not has_record(partial, unmade)
    }

    invariant every done, _ in ids { _rest.has(done) or rules.is_decided(decisions, done) }

    if partial.any(record => record.id == id) {
      decisions.pairings[source] = id
    } else {
      decisions.new.add(source)
    }
  }

  decisions
}

// Whether two imports into `destination`, whose maps are `ids` and `other_ids`, left the same
// records, apart from the new ones' identifiers.
spec fn are_alike<Id: Key + Copy + Owned>(
  records: [Record<Id>],
  others: [Record<Id>],
  ids: Map<Id, Id>,
  other_ids: Map<Id, Id>,
  destination: [Record<Id>],
) -> Bool {
  opaque
  has_unique_ids(records)
    and has_unique_ids(others)
    and (every record in records {
      any other in others { is_alike(record, other, ids, other_ids, destination) }
    })
    and every other in others {
      any record in records { is_alike(record, other, ids, other_ids, destination) }
    }
}

spec fn is_alike<Id: Key + Copy + Owned>(
  record: Record<Id>,
  other: Record<Id>,
  ids: Map<Id, Id>,
  other_ids: Map<Id, Id>,
  destination: [Record<Id>],
) -> Bool {
  opaque
  corresponds(record.id, other.id, ids, other_ids, destination)
    and record.kind == other.kind
    and identical(record.fields, other.fields)
    and every name: Text {
      if record.links.get(name) is some(link) {
        other.links.get(name) is some(same)
          and link.is_optional == same.is_optional
          and corresponds(link.target, same.target, ids, other_ids, destination)
      } else {
        not other.links.has(name)
      }
    }
}

// An identifier that the destination used stands for itself, and a new one for its source.
spec fn corresponds<Id: Key + Copy + Owned>(
  id: Id,
  other: Id,
  ids: Map<Id, Id>,
  other_ids: Map<Id, Id>,
  destination: [Record<Id>],
) -> Bool {
  if is_in_use(destination, id) {
    id == other
  } else {
    any source, mapped in ids { mapped == id and other_ids.get(source) == other }
  }
}

// The rest is the proof.

spec fn Interruption.fits<Id: Key + Copy + Owned>(
  self,
  ids: Map<Id, Id>,
  bundle: [Record<Id>],
  destination: [Record<Id>],
  keys: [NaturalKey],
) -> Bool {
  is_imported(@whole, ids, bundle, destination, keys)
    and is_partway(@partial, @whole, destination)
    and pairs_what_is_there(@rest, ids, @partial)
    and has_no_stray_link(@partial, ids)
}

spec fn is_start_of<Id: Key + Copy + Owned>(done: Plan<Id>, made: Plan<Id>) -> Bool {
  (every clear in done.clears { made.clears.has(clear) })
    and (every update in done.updates { made.updates.has(update) })
    and done.inserts.size <= made.inserts.size
    and (every i, insert in done.inserts { identical(insert, made.inserts[i]) })
    and (done.updates.is_empty() or done.inserts.size == made.inserts.size)
}

spec fn pairs_what_is_there<Id: Key + Copy + Owned>(
  rest: Decisions<Id>,
  ids: Map<Id, Id>,
  partial: [Record<Id>],
) -> Bool {
  (every source, id in rest.pairings { ids.get(source) == id and has_record(partial, id) })
    and (every source in rest.new { ids.get(source) is some(id) and not has_record(partial, id) })
    and every source, _ in ids { rules.is_decided(rest, source) }
}

// Nothing links to an identifier in this map unless its record is there.
spec fn has_no_stray_link<Id: Key + Copy + Owned>(records: [Record<Id>], ids: Map<Id, Id>) -> Bool {
  every _, id in ids { has_record(records, id) or not is_in_use(records, id) }
}

// Says what an import leaves from its map alone, without its steps.
spec fn is_imported<Id: Key + Copy + Owned>(
  after: [Record<Id>],
  ids: Map<Id, Id>,
  bundle: [Record<Id>],
  destination: [Record<Id>],
  keys: [NaturalKey],
) -> Bool {
  opaque
  has_unique_ids(after)
    and has_unique_ids(bundle)
    and rules.is_one_to_one(ids)
    and has_no_stray_link(destination, ids)
    and (every source in bundle { ids.has(source.id) })
    and (every source, id in ids {
      has_record(after, id) and (has_record(bundle, source) or has_record(destination, id))
    })
    and destination.size <= after.size
    and (every at, before in destination { is_revised(after[at], before, ids, bundle, keys) })
    and every at in destination.size..after.size {
      any source in bundle { is_copy(after[at], source, ids) }
    }
}

spec fn is_revised<Id: Key + Copy + Owned>(
  now: Record<Id>,
  before: Record<Id>,
  ids: Map<Id, Id>,
  bundle: [Record<Id>],
  keys: [NaturalKey],
) -> Bool {
  is_same_but_for_links(now, before)
    and (every source in bundle {
      if ids.get(source.id) == before.id { is_merged(now, before, source, ids, keys) }
    })
    and ((any source in bundle { ids.get(source.id) == before.id })
      or every name: Text { now.links.get(name) == before.links.get(name) })
}

spec fn is_same_but_for_links<Id: Key + Copy + Owned>(a: Record<Id>, b: Record<Id>) -> Bool {
  a.id == b.id and a.kind == b.kind and identical(a.fields, b.fields)
}

// Whether `now` is what the destination's record `before` becomes, when it's reused for `source`.
spec fn is_merged<Id: Key + Copy + Owned>(
  now: Record<Id>,
  before: Record<Id>,
  source: Record<Id>,
  ids: Map<Id, Id>,
  keys: [NaturalKey],
) -> Bool {
  opaque
  now.kind == source.kind and every name: Text {
    if source.links.get(name) is some(link) {
      ids.get(link.target) is some(target)
        and if has_link(before, name, target) {
          now.links.get(name) == before.links.get(name)
        } else {
          now.links.get(name) is some(moved) and is_moved_link(moved, source, name, ids)
        }
    } else if rules.is_optional_parent(name, source.kind, keys) {
      not now.links.has(name)
    } else {
      now.links.get(name) == before.links.get(name)
    }
  }
}

spec fn is_copy<Id: Key + Copy + Owned>(
  now: Record<Id>,
  source: Record<Id>,
  ids: Map<Id, Id>,
) -> Bool {
  ids.get(source.id) == now.id
    and now.kind == source.kind
    and identical(now.fields, source.fields)
    and (every name, link in now.links { is_moved_link(link, source, name, ids) })
    and every name, _ in source.links { now.links.has(name) }
}

// Whether `partial` has the first records of `whole`, with each link as it was or as it will be.
spec fn is_partway<Id: Key + Copy + Owned>(
  partial: [Record<Id>],
  whole: [Record<Id>],
  destination: [Record<Id>],
) -> Bool {
  opaque
  destination.size <= partial.size <= whole.size and every at, record in partial {
    is_same_but_for_links(record, whole[at]) and every name: Text {
      record.links.get(name) == whole[at].links.get(name)
        or if at < destination.size {
          record.links.get(name) == destination[at].links.get(name)
        } else {
          not record.links.has(name)
        }
    }
  }
}

spec fn has_only_final_links<Id: Key + Copy + Owned>(
  partial: [Record<Id>],
  whole: [Record<Id>],
) -> Bool {
  partial.size <= whole.size and every at, record in partial {
    every name, link in record.links { whole[at].links.get(name) == link }
  }
}

// The second map is the first for each record that's there, and has unused identifiers for the
// rest.
spec fn continues<Id: Key + Copy + Owned>(
  second_ids: Map<Id, Id>,
  ids: Map<Id, Id>,
  partial: [Record<Id>],
) -> Bool {
  every source, id in ids {
    second_ids.get(source) is some(other)
      and if has_record(partial, id) { other == id } else { not is_in_use(partial, other) }
  }
}

proof fn is_imported_by<Id: Key + Copy + Owned>(
  made: Plan<Id>,
  after: [Record<Id>],
  bundle: [Record<Id>],
  destination: [Record<Id>],
  keys: [NaturalKey],
  on_conflict: OnConflict,
  decisions: Decisions<Id>,
) {
  require is_right(made, bundle, destination, keys, on_conflict, decisions)
  require is_outcome(after, made, destination)
  claim is_imported(after, made.ids, bundle, destination, keys)

  outcome.has_each_record_once(made, bundle, destination, after)
  prove every source, id in made.ids {
    has_record(after, id) and (has_record(bundle, source) or has_record(destination, id))
  }

  prove every at, before in destination {
    is_revised(after[at], before, made.ids, bundle, keys)
  } by {
    if bundle.find_where(source => made.ids.get(source.id) == before.id) is some(i) {
      merges(made, after, i, at, bundle, destination, keys, on_conflict, decisions)
    } else {
      outcome.is_left_alone(made, bundle, destination, keys, after, at, decisions)
    }
  }

  prove every at in destination.size..after.size {
    any source in bundle { is_copy(after[at], source, made.ids) }
  } by {
    copies(made, after, at, bundle, destination, keys, on_conflict, decisions)
  }
}

proof fn merges<Id: Key + Copy + Owned>(
  made: Plan<Id>,
  after: [Record<Id>],
  i: Int,
  at: Int,
  bundle: [Record<Id>],
  destination: [Record<Id>],
  keys: [NaturalKey],
  on_conflict: OnConflict,
  decisions: Decisions<Id>,
) {
  require is_right(made, bundle, destination, keys, on_conflict, decisions)
  require is_outcome(after, made, destination)
  require 0 <= i < bundle.size, 0 <= at < destination.size
  require made.ids.get(bundle[i].id) == destination[at].id
  claim is_merged(after[at], destination[at], bundle[i], made.ids, keys)

  (source, before) = (bundle[i], destination[at])
  prove is_updated(after[at], before, made.clears, made.updates)
  outcome.arrives(made, bundle, destination, keys, after, i, at, on_conflict, decisions)
  prove every update in made.updates {
    if update.id == before.id { is_moved_link(update.link, source, update.name, made.ids) }
  }

  prove every update in made.updates {
    if update.id == before.id { not has_link(before, update.name, update.link.target) }
  }

  prove every clear in made.clears {
    if clear.id == before.id { rules.is_extra_parent(clear.name, before, source, keys) }
  }
}

proof fn copies<Id: Key + Copy + Owned>(
  made: Plan<Id>,
  after: [Record<Id>],
  at: Int,
  bundle: [Record<Id>],
  destination: [Record<Id>],
  keys: [NaturalKey],
  on_conflict: OnConflict,
  decisions: Decisions<Id>,
) {
  require is_right(made, bundle, destination, keys, on_conflict, decisions)
  require is_outcome(after, made, destination), destination.size <= at < after.size
  claim any source in bundle { is_copy(after[at], source, made.ids) }

  insert = made.inserts[at - destination.size]
  prove is_updated(after[at], insert.record, [], made.updates)
  prove has_record(bundle, insert.source)
  if bundle.find_where(source => source.id == insert.source) is some(i) {
    prove made.ids.get(bundle[i].id) == after[at].id and rules.is_insert_of(insert, bundle[i])
    outcome.arrives(made, bundle, destination, keys, after, i, at, on_conflict, decisions)
    prove every update in made.updates {
      if update.id == after[at].id { is_moved_link(update.link, bundle[i], update.name, made.ids) }
    }

    prove is_copy(after[at], bundle[i], made.ids)
  }
}

// No two steps disagree about a link, so each link is either untouched or finished.
proof fn stops_partway<Id: Key + Copy + Owned>(
  done: Plan<Id>,
  first: Plan<Id>,
  partial: [Record<Id>],
  whole: [Record<Id>],
  bundle: [Record<Id>],
  destination: [Record<Id>],
  keys: [NaturalKey],
  decisions: Decisions<Id>,
) {
  require has_unique_ids(bundle), rules.is_one_to_one(first.ids), rules.obeys(first, decisions)
  require rules.sets_only_bundle_links(first, bundle), is_start_of(done, first)
  require rules.inserts_nothing_else(first, bundle)
  require rules.clears_only_extra_parents(
    first.clears, bundle, destination, keys, decisions.pairings,
  )
  require is_outcome(partial, done, destination), is_outcome(whole, first, destination)
  claim is_partway(partial, whole, destination)

  prove every a in first.updates {
    every b in first.updates { a.id != b.id or a.name != b.name or a.link == b.link }
  }

  prove every insert in first.inserts {
    every update in first.updates {
      if update.id == insert.record.id and insert.record.links.get(update.name) is some(link) {
        link == update.link
      }
    }
  }

  prove every update in first.updates { not rules.is_cleared(first.clears, update.id, update.name) }
  prove every at in destination.size..partial.size {
    inserted = first.inserts[at - destination.size].record
    is_updated(partial[at], inserted, [], done.updates)
      and is_updated(whole[at], inserted, [], first.updates)
  } by {
    prove identical(done.inserts[at - destination.size], first.inserts[at - destination.size])
  }
}

// An insert only links to what's already there, and updates wait for all the inserts.
proof fn links_to_nothing_unmade<Id: Key + Copy + Owned>(
  done: Plan<Id>,
  first: Plan<Id>,
  partial: [Record<Id>],
  whole: [Record<Id>],
  bundle: [Record<Id>],
  destination: [Record<Id>],
  keys: [NaturalKey],
) {
  require is_start_of(done, first), rules.is_in_order(first.inserts, destination)
  require is_outcome(partial, done, destination),
    whole.size == destination.size + first.inserts.size
  require is_imported(whole, first.ids, bundle, destination, keys),
    is_partway(partial, whole, destination)
  claim has_no_stray_link(partial, first.ids)

  if done.updates.is_empty() {
    prove every i in 0..done.inserts.size { has_record(partial, first.inserts[i].record.id) }

    prove every at, record in partial {
      every name, link in record.links {
        is_in_use(destination, link.target) or has_record(partial, link.target)
      }
    }
  }
}

// Every record is decided, so no key matters, and fewer are new, so there's no new loop.
proof fn can_finish<Id: Key + Copy + Owned>(
  ids: Map<Id, Id>,
  reused: Map<Id, Id>,
  partial: [Record<Id>],
  whole: [Record<Id>],
  rest: Decisions<Id>,
  bundle: [Record<Id>],
  destination: [Record<Id>],
  keys: [NaturalKey],
  on_conflict: OnConflict,
  decisions: Decisions<Id>,
) {
  require rules.can_import(reused, bundle, destination, keys, on_conflict, decisions)
  require every source, id in reused { ids.get(source) == id }
  require is_imported(whole, ids, bundle, destination, keys),
    is_partway(partial, whole, destination)
  require pairs_what_is_there(rest, ids, partial), has_no_stray_link(partial, ids)
  require on_conflict is :overwrite or has_only_final_links(partial, whole)
  claim rules.can_import(rest.pairings, bundle, partial, keys, on_conflict, rest)

  prove every at, record in destination { partial[at].id == record.id }
  prove every source, _ in reused { rest.pairings.has(source) }
  prove every source in bundle { rules.is_decided(rest, source.id) }
  prove every source in bundle {
    every at, record in whole {
      if ids.get(source.id) == record.id { outcome.has_arrived(record, source, keys, ids, rest) }
    }
  } by {
    prove if at < destination.size {
      is_merged(record, destination[at], source, ids, keys)
    } else {
      is_copy(record, source, ids)
    }
  }

  prove every members: List<Int> { not rules.is_key_loop(members, bundle, keys, rest) } by {
    prove rules.is_decided(rest, bundle[members[0]].id)
  }

  prove every members: List<Int> { not rules.is_required_loop(members, bundle, rest.pairings) } by {
    prove not rules.is_required_loop(members, bundle, reused)
  }

  prove rules.is_well_formed(bundle, keys, rest)
  prove has_unique_ids(partial)
  prove rules.are_good(rest, bundle, partial)
  prove rules.is_matching(rest.pairings, bundle, partial, keys, rest)

  if on_conflict is :stop {
    prove rules.has_no_conflict(rest.pairings, bundle, partial)
    prove rules.has_no_extra_parent(rest.pairings, bundle, partial, keys)
  }
}

proof fn keeps_made_ids<Id: Key + Copy + Owned>(
  second: Plan<Id>,
  ids: Map<Id, Id>,
  partial: [Record<Id>],
  rest: Decisions<Id>,
  bundle: [Record<Id>],
) {
  require pairs_what_is_there(rest, ids, partial), rules.obeys(second, rest)
  require rules.inserts_nothing_else(second, bundle), rules.has_no_collision(second, partial)
  claim continues(second.ids, ids, partial)
}

proof fn ends_alike<Id: Key + Copy + Owned>(
  whole: [Record<Id>],
  after: [Record<Id>],
  ids: Map<Id, Id>,
  second_ids: Map<Id, Id>,
  partial: [Record<Id>],
  bundle: [Record<Id>],
  destination: [Record<Id>],
  keys: [NaturalKey],
) {
  require is_imported(whole, ids, bundle, destination, keys),
    is_partway(partial, whole, destination)
  require is_imported(after, second_ids, bundle, partial, keys)
  require has_no_stray_link(partial, ids), continues(second_ids, ids, partial)
  claim are_alike(whole, after, ids, second_ids, destination)

  prove every at, record in destination { partial[at].id == record.id }
  prove every at in 0..partial.size {
    is_alike(whole[at], after[at], ids, second_ids, destination)
  } by {
    made_ends_alike(whole, after, at, ids, second_ids, partial, bundle, destination, keys)
  }

  prove every at in partial.size..whole.size {
    any other in after { is_alike(whole[at], other, ids, second_ids, destination) }
  } by {
    prove not has_record(partial, whole[at].id)
    if bundle.find_where(source => is_copy(whole[at], source, ids)) is some(i) {
      has_copy(after, i, second_ids, bundle, partial, keys)
      if after.first_where(record => is_copy(record, bundle[i], second_ids)) is some(found) {
        copies_are_alike(whole[at], found, bundle[i], ids, second_ids, destination)
      }
    }
  }

  prove every at in partial.size..after.size {
    any record in whole { is_alike(record, after[at], ids, second_ids, destination) }
  } by {
    if bundle.find_where(source => is_copy(after[at], source, second_ids)) is some(i) {
      has_copy(whole, i, ids, bundle, destination, keys)
      if whole.first_where(other => is_copy(other, bundle[i], ids)) is some(found) {
        copies_are_alike(found, after[at], bundle[i], ids, second_ids, destination)
      }
    }
  }
}

spec fn maps_correspond<Id: Key + Copy + Owned>(
  ids: Map<Id, Id>,
  second_ids: Map<Id, Id>,
  destination: [Record<Id>],
) -> Bool {
  every source, id in ids {
    second_ids.get(source) is some(other) and corresponds(id, other, ids, second_ids, destination)
  }
}

proof fn has_copy<Id: Key + Copy + Owned>(
  after: [Record<Id>],
  i: Int,
  ids: Map<Id, Id>,
  bundle: [Record<Id>],
  destination: [Record<Id>],
  keys: [NaturalKey],
) {
  require is_imported(after, ids, bundle, destination, keys), 0 <= i < bundle.size
  require every record in destination { ids.get(bundle[i].id) != record.id }
  claim any record in after { is_copy(record, bundle[i], ids) }
}

proof fn copies_are_alike<Id: Key + Copy + Owned>(
  record: Record<Id>,
  other: Record<Id>,
  source: Record<Id>,
  ids: Map<Id, Id>,
  second_ids: Map<Id, Id>,
  destination: [Record<Id>],
) {
  require is_copy(record, source, ids), is_copy(other, source, second_ids)
  require maps_correspond(ids, second_ids, destination)
  claim is_alike(record, other, ids, second_ids, destination)
}

// A record that's there when the plan is cut short ends as it would have.
proof fn made_ends_alike<Id: Key + Copy + Owned>(
  whole: [Record<Id>],
  after: [Record<Id>],
  at: Int,
  ids: Map<Id, Id>,
  second_ids: Map<Id, Id>,
  partial: [Record<Id>],
  bundle: [Record<Id>],
  destination: [Record<Id>],
  keys: [NaturalKey],
) {
  require is_imported(whole, ids, bundle, destination, keys),
    is_partway(partial, whole, destination)
  require is_imported(after, second_ids, bundle, partial, keys)
  require has_no_stray_link(partial, ids), continues(second_ids, ids, partial)
  require maps_correspond(ids, second_ids, destination), 0 <= at < partial.size
  claim is_alike(whole[at], after[at], ids, second_ids, destination)

  record = partial[at]
  prove is_revised(after[at], record, second_ids, bundle, keys)
  prove every source in bundle {
    (ids.get(source.id) == record.id) == (second_ids.get(source.id) == record.id)
  }

  prove every source, id in ids {
    every _, link in record.links {
      (link.target == id) == (second_ids.get(source) == link.target)
    }
  }

  if at < destination.size {
    prove is_revised(whole[at], destination[at], ids, bundle, keys)
    prove is_in_use(destination, record.id)
    prove every _, link in destination[at].links { is_in_use(destination, link.target) }
  } else {
    prove any source in bundle { is_copy(whole[at], source, ids) }
  }
}
