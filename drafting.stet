// Decides all that doesn't depend on the supply, and finishes the plan once that has been drawn on.

import ./fresh
import ./inputs { Inputs }
import ./matching
import ./ordering
import ./relinking { LinkChanges }
import ./rewriting
import ./rules { can_import }
import ./transplant { Decisions, NaturalKey, OnConflict, Plan, Problem, Record }

internal type Draft<Id: Key + Owned> {
  // The destination's identifier for each record that it already has, in the bundle or not.
  pub readonly reused: Map<Id, Id>,
  // The positions of the new records in the bundle, in the order to insert them.
  pub readonly order: List<Int>,
  changes: LinkChanges<Id>,
}

internal fn Draft.new<Id: Key + Copy + Owned>(
  bundle: [Record<Id>],
  destination: [Record<Id>],
  keys: [NaturalKey],
  on_conflict: OnConflict,
  decisions: Decisions<Id>,
) -> Draft<Id> fails Problem<Id> {
  claim if succeeds {
    result.fits(bundle, destination, keys, on_conflict, decisions)
  }

  claim every reused: Map<Id, Id> {
    if can_import(reused, bundle, destination, keys, on_conflict, decisions) {
      succeeds and every id: Id { result.reused.get(id) == reused.get(id) }
    }
  }

  // If an import has several problems, the first of these steps to meet one reports it.
  given = Inputs(bundle, destination, keys, decisions)
  reused = matching.match_records(given, :stop).reused
  prove every right: Map<Id, Id> {
    if can_import(right, bundle, destination, keys, on_conflict, decisions) {
      can_import(reused, bundle, destination, keys, on_conflict, decisions)
    }
  } by {
    can_import_either(right, reused, bundle, destination, keys, on_conflict, decisions)
  }

  changes = relinking.link_changes(given, reused, on_conflict)
  order = ordering.insertion_order(given, reused)
  Draft { reused, order, changes }
}

// `ids` has an identifier for each of the bundle's records, and each pairing.
internal fn Draft.finished<Id: Key + Copy + Owned>(
  take self,
  bundle: [Record<Id>],
  take ids: Map<Id, Id>,
  destination: ProofOnly<[Record<Id>]>,
  keys: ProofOnly<[NaturalKey]>,
  on_conflict: ProofOnly<OnConflict>,
  decisions: ProofOnly<Decisions<Id>>,
) -> Plan<Id> {
  proved require @fits(bundle, destination, keys, on_conflict, decisions)
  proved require rules.are_fresh(ids, @reused, destination)
    and rules.maps_nothing_else(ids, bundle, decisions.pairings)
  proved require every at in @order { 0 <= at < bundle.size and ids.has(bundle[at].id) }
  claim never panics
  claim identical(result.ids, old ids)
  claim (old self).shapes(result, bundle, destination)
  claim rules.reuses_just(old @reused, result)
  claim rules.is_right(result, bundle, destination, keys, on_conflict, decisions)
  claim result.inserts.size == (old @order).size and every i, at in old @order {
    0 <= at < bundle.size and rules.is_insert_of(result.inserts[i], bundle[at])
  }

  claim every keep_ids: Bool {
    fresh.draw_in_turn(result.inserts, bundle, old @order, destination, keep_ids)
  } by {
    fresh.inserts_draw_in_turn(result.inserts, bundle, old @order, destination, keep_ids)
  }

  proof matching.fresh_ids_match_nothing(bundle, destination, keys, @reused, ids, decisions)
  (inserts, postponed) = rewriting.new_records(bundle, @order, @reused, ids)
  spec (left_out, needed) = (postponed, @changes.to_set)
  pending = postponed + @changes.to_set
  updates = rewriting.updates(pending, ids)
  proof rewriting.updates_agree_with_bundle(updates, pending, bundle, ids)
  proof rewriting.updates_leave_none_out(updates, left_out, needed, ids)
  plan = Plan { clears: @changes.clears, inserts, updates, ids }
  prove rules.keeps_bundle_links(plan, bundle, destination)
  prove rules.leaves_just_bundle_parents(plan, bundle, destination, keys)
  prove rules.keeps_unnamed_links(plan, bundle, destination, keys)
  plan
}

// Whether this is the draft for these inputs.
internal spec fn Draft.fits<Id: Key + Copy + Owned>(
  self,
  bundle: [Record<Id>],
  destination: [Record<Id>],
  keys: [NaturalKey],
  on_conflict: OnConflict,
  decisions: Decisions<Id>,
) -> Bool {
  can_import(@reused, bundle, destination, keys, on_conflict, decisions)
    and rules.make_sense(bundle, destination, keys, decisions)
    and rules.is_matching(@reused, bundle, destination, keys, decisions)
    and rules.is_one_to_one(@reused)
    and ordering.is_workable(@order, bundle, @reused)
    and (every at, record in bundle { @reused.has(record.id) or @order.has(at) })
    and @changes.fit(bundle, destination, keys, on_conflict, decisions.pairings, @reused)
}

// Whether this draft settles which records the plan reuses, its order and what it postpones.
internal spec fn Draft.shapes<Id: Key + Copy + Owned>(
  self,
  plan: Plan<Id>,
  bundle: [Record<Id>],
  destination: [Record<Id>],
) -> Bool {
  opaque
  fresh.follow(plan.inserts, @order, bundle)
    and rules.reuse_the_same(plan.ids, @reused, destination)
    and every i, insert in plan.inserts {
      rewriting.has_just_ready_links(insert, i, bundle, @order, @reused)
    }
}

internal proof fn shapes_alike<Id: Key + Copy + Owned>(
  draft: Draft<Id>,
  a: Plan<Id>,
  b: Plan<Id>,
  bundle: [Record<Id>],
  destination: [Record<Id>],
) {
  require draft.shapes(a, bundle, destination), draft.shapes(b, bundle, destination)
  claim rules.have_the_same_steps(a, b, destination)
}

// It makes no difference what order a Map of the reused records is in.
proof fn can_import_either<Id: Key + Copy + Owned>(
  a: Map<Id, Id>,
  b: Map<Id, Id>,
  bundle: [Record<Id>],
  destination: [Record<Id>],
  keys: [NaturalKey],
  on_conflict: OnConflict,
  decisions: Decisions<Id>,
) {
  require can_import(a, bundle, destination, keys, on_conflict, decisions)
  require rules.is_matching(b, bundle, destination, keys, decisions),
    every id: Id { a.get(id) == b.get(id) }
  claim can_import(b, bundle, destination, keys, on_conflict, decisions)
}
