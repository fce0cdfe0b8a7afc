// Gives new records their identifiers, without trusting the supply.

import ./ordering { is_workable }
import ./rules {
  are_fresh, has_record, has_unique_ids, is_enough, is_free, is_in_use, keeps_id, needed_count,
}
import ./transplant { Insert, Problem, Record }

// Returns `reused`, along with an identifier for each record in `order`, which is its own or fresh.
internal fn from_list<Id: Key + Copy + Owned>(
  bundle: [Record<Id>],
  order: [Int],
  reused: Map<Id, Id>,
  destination: [Record<Id>],
  supply: [Id],
  keep_ids: Bool,
) -> Map<Id, Id> fails Problem<Id> {
  proved require lists_new_records(order, bundle, reused)
  claim never panics
  claim succeeds == is_enough(supply, bundle, reused, destination, keep_ids)
  claim if succeeds { are_assigned(result, bundle, reused, destination, keep_ids) }
  claim if succeeds {
    every i, at in in_need(order, bundle, destination, keep_ids) {
      i < supply.size and result.get(bundle[at].id) == supply[i]
    }
  }

  var (ids, in_use, waiting) = without_supply(bundle, order, reused, destination, keep_ids)
  for step, at in waiting {
    invariant are_assigned(ids, bundle, reused, destination, keep_ids)
      and covers(in_use, ids, reused, destination)
    invariant step <= supply.size and every i in 0..step {
      is_free(supply[i], bundle, reused, destination, keep_ids)
        and every j in 0..i { supply[j] != supply[i] }
    }

    invariant every i in 0..step {
      ids.get(bundle[waiting[i]].id) == supply[i] and in_use.has(supply[i])
    }

    invariant every id in in_use {
      not is_free(id, bundle, reused, destination, keep_ids) or any i in 0..step { supply[i] == id }
    }

    ids[bundle[at].id] = checked(supply.get(step), bundle[at], edit in_use)
  }

  ids
}

// Like `from_list`, but asks `next_id` for each identifier, and stops at the first that's no good.
internal fn from_calls<Id: Key + Copy + Owned, E>(
  bundle: [Record<Id>],
  order: [Int],
  reused: Map<Id, Id>,
  destination: [Record<Id>],
  next_id: fn(Str) -> Id? fails E,
  keep_ids: Bool,
) -> Map<Id, Id> fails Problem<Id> | E {
  proved require lists_new_records(order, bundle, reused)
  claim never panics
  claim if succeeds {
    draw.calls.size == in_need(order, bundle, destination, keep_ids).size
  }

  claim if fails {
    supply_fell_short(bundle, reused, destination, keep_ids)
      and 0 < draw.calls.size <= needed_count(bundle, reused, destination, keep_ids)
  }

  claim if succeeds { are_assigned(result, bundle, reused, destination, keep_ids) }
  claim if succeeds {
    every at in order {
      keeps_id(bundle[at].id, destination, keep_ids)
        or (result.get(bundle[at].id) is some(id) and was_drawn_for(bundle[at].kind, id))
    }
  }

  // These follow from the claims above, but name no calls. That lets the proofs that an import
  // ends, and that a second one changes nothing, use them without assuming that any claim returns.
  claim succeeds or needed_count(bundle, reused, destination, keep_ids) > 0
  claim if succeeds {
    every at in order { result.has(bundle[at].id) }
  }

  var (ids, in_use, waiting) = without_supply(bundle, order, reused, destination, keep_ids)
  for step, at in waiting {
    invariant are_assigned(ids, bundle, reused, destination, keep_ids)
      and covers(in_use, ids, reused, destination)
    invariant every i in 0..step { ids.has(bundle[waiting[i]].id) }
    invariant draw.calls.size == step and draw<Id>.calls.size == step
    invariant every id in in_use {
      not is_free(id, bundle, reused, destination, keep_ids)
        or any call in draw<Id>.calls { call.result is some(answer) and answer == id }
    }

    invariant every i in 0..step {
      ids.get(bundle[waiting[i]].id) is some(id) and was_drawn_for(bundle[waiting[i]].kind, id)
    }

    record = bundle[at]
    ids[record.id] = checked(draw(record.kind, next_id), record, edit in_use)
  }

  ids
}

// Settles the records that are reused or keep their identifiers. That comes first, or the supply
// could give away one that a later record keeps. Returns their map, the identifiers that are then
// in use, and the positions of the records that are still waiting.
fn without_supply<Id: Key + Copy + Owned>(
  bundle: [Record<Id>],
  order: [Int],
  reused: Map<Id, Id>,
  destination: [Record<Id>],
  keep_ids: Bool,
) -> (Map<Id, Id>, Set<Id>, List<Int>) {
  proved require lists_new_records(order, bundle, reused)
  claim never panics
  claim are_assigned(result.0, bundle, reused, destination, keep_ids)
  claim covers(result.1, result.0, reused, destination)
  claim every id: Id {
    result.1.has(id) != is_free(id, bundle, reused, destination, keep_ids)
  }

  claim result.2 == in_need(order, bundle, destination, keep_ids)
  claim result.2.size == needed_count(bundle, reused, destination, keep_ids)
  claim result.2.all_distinct(at => at)

  var in_use = ids_in_use(destination), ids = copy reused, waiting = List<Int>()
  for step, at in order {
    invariant waiting == in_need(order[..step], bundle, destination, keep_ids)
    invariant waiting.all_distinct(other => other)
    invariant every other in waiting {
      any i in 0..step { order[i] == other }
    }

    invariant every source, id in reused { ids.get(source) == id }
    invariant every source, id in ids {
      reused.has(source)
        or (id == source and has_record(bundle, id) and keeps_id(id, destination, keep_ids))
    }

    invariant every id: Id {
      in_use.has(id) == (is_in_use(destination, id) or (ids.has(id) and not reused.has(id)))
    }

    invariant every i, other in order {
      ids.has(bundle[other].id) == (i < step and keeps_id(bundle[other].id, destination, keep_ids))
    }

    own = bundle[at].id
    if keep_ids and in_use.add(own) { ids[own] = own } else { waiting.push(at) }
  }

  proof is_counted(waiting, bundle.size)
  prove every at, record in bundle {
    waiting.has(at)
      == (not reused.has(record.id) and not keeps_id(record.id, destination, keep_ids))
  }

  (ids, in_use, waiting)
}

// Returns what the supply offered for this record, and marks it as in use.
fn checked<Id: Key + Copy + Owned>(
  take offered: Id?,
  record: Record<Id>,
  edit in_use: Set<Id>,
) -> Id fails Problem<Id> {
  id = offered else fail :out_of_ids(record.id)
  if not in_use.add(id) { fail :id_in_use(id) }
  id
}

// A claim can't ask about a closure's calls, so they all go through here.
fn draw<Id: Owned, E>(kind: Str, next_id: fn(Str) -> Id? fails E) -> Id? fails E { next_id(kind) }

// Whether the supply gave `id` when it was asked for one of this kind.
internal spec fn was_drawn_for<Id: Key + Copy + Owned>(kind: Text, id: Id) -> Bool {
  any draw<Id>(asked, _) returned answer { asked == kind and answer == id }
}

// Whether the supply failed, ran out, offered an identifier that isn't free, or repeated itself.
internal spec fn supply_fell_short<Id: Key + Copy + Owned>(
  bundle: [Record<Id>],
  reused: Map<Id, Id>,
  destination: [Record<Id>],
  keep_ids: Bool,
) -> Bool {
  calls = draw<Id>.calls
  draw failed _
    or (any draw<Id>(_, _) returned answer { answer is none })
    or (any draw<Id>(_, _) returned answer {
      answer is some(id) and not is_free(id, bundle, reused, destination, keep_ids)
    })
    or any i, call in calls {
      any j in 0..i { calls[j].result == call.result }
    }
}

// A link's target counts even if there's no such record, or a new one would inherit that link.
fn ids_in_use<Id: Key + Copy + Owned>(destination: [Record<Id>]) -> Set<Id> {
  claim every id: Id { result.has(id) == is_in_use(destination, id) }

  var in_use = Set<Id>()
  for record in destination {
    in_use.add(record.id)
    for _, link in record.links { in_use.add(link.target) }
  }

  in_use
}

internal spec fn are_assigned<Id: Key + Copy + Owned>(
  ids: Map<Id, Id>,
  bundle: [Record<Id>],
  reused: Map<Id, Id>,
  destination: [Record<Id>],
  keep_ids: Bool,
) -> Bool {
  are_fresh(ids, reused, destination)
    and (every source, _ in ids { reused.has(source) or has_record(bundle, source) })
    and every record in bundle {
      if keeps_id(record.id, destination, keep_ids) {
        reused.has(record.id) or ids.get(record.id) == record.id
      }
    }
}

// Whether `in_use` has each identifier that the destination uses or that has been handed out.
spec fn covers<Id: Key + Copy + Owned>(
  in_use: Set<Id>,
  ids: Map<Id, Id>,
  reused: Map<Id, Id>,
  destination: [Record<Id>],
) -> Bool {
  (every id: Id {
    if is_in_use(destination, id) { in_use.has(id) }
  }) and every source, id in ids { reused.has(source) or in_use.has(id) }
}

spec fn lists_new_records<Id: Key + Copy + Owned>(
  order: [Int],
  bundle: [Record<Id>],
  reused: Map<Id, Id>,
) -> Bool {
  has_unique_ids(bundle)
    and is_workable(order, bundle, reused)
    and every at, record in bundle { reused.has(record.id) or order.has(at) }
}

// The positions in `order` whose records don't keep their identifiers.
internal spec fn in_need<Id: Key + Copy + Owned>(
  order: [Int],
  bundle: [Record<Id>],
  destination: [Record<Id>],
  keep_ids: Bool,
) -> [Int] {
  order.filter(at => 0 <= at < bundle.size and not keeps_id(bundle[at].id, destination, keep_ids))
}

// Whether the inserts that are renumbered follow the part of `order` that's in need.
internal spec fn draw_in_turn<Id: Key + Copy + Owned>(
  inserts: [Insert<Id>],
  bundle: [Record<Id>],
  order: [Int],
  destination: [Record<Id>],
  keep_ids: Bool,
) -> Bool {
  waiting = in_need(order, bundle, destination, keep_ids)
  follow(rules.renumbered(inserts, destination, keep_ids), waiting, bundle)
}

internal proof fn inserts_draw_in_turn<Id: Key + Copy + Owned>(
  inserts: [Insert<Id>],
  bundle: [Record<Id>],
  order: [Int],
  destination: [Record<Id>],
  keep_ids: Bool,
) {
  require follow(inserts, order, bundle)
  claim draw_in_turn(inserts, bundle, order, destination, keep_ids)

  if order.size > 0 {
    last = order.size - 1
    inserts_draw_in_turn(inserts[..last], bundle, order[..last], destination, keep_ids)
  }
}

internal spec fn follow<Id: Key + Copy + Owned>(
  inserts: [Insert<Id>],
  order: [Int],
  bundle: [Record<Id>],
) -> Bool {
  inserts.size == order.size
    and every i, at in order { 0 <= at < bundle.size and inserts[i].source == bundle[at].id }
}

proof fn is_counted(order: [Int], size: Int) {
  require order.all_distinct(at => at), every at in order { 0 <= at < size }
  claim range_list(0, size).count(at => order.has(at)) == order.size

  listed = range_list(0, size).filter(at => order.has(at))
  prove every at in order { range_list(0, size)[at] == at and listed.has(at) }
  pigeonhole(order, at => at, listed)
  pigeonhole(listed, at => at, order)
}
