// Gives new records their identifiers, without trusting the supply.

import ./ordering { is_workable }
import ./rules { are_fresh, has_record, has_unique_ids, is_enough, is_in_use }
import ./transplant { Problem, Record }

// Returns `reused`, along with an identifier for each record in `order`, which is its own or fresh.
internal fn from_list<Id: Key + Copy + Owned>(
  bundle: [Record<Id>],
  order: [Int],
  reused: Map<Id, Id>,
  destination: [Record<Id>],
  supply: [Id],
  keep_ids: Bool,
) -> Map<Id, Id> fails Problem<Id> {
  proved require has_unique_ids(bundle) and is_workable(order, bundle, reused)
  claim never panics
  claim succeeds == is_enough(supply, order.size, destination)
  claim if succeeds { are_assigned(result, bundle, reused, destination) }
  claim if succeeds {
    every i, at in order { result.get(bundle[at].id) == supply[i] }
  }

  var in_use = ids_in_use(destination), ids = copy reused
  renumbered = if keep_ids { keep_own_ids(bundle, order, edit ids, edit in_use) } else { order }
  for step, at in renumbered {
    invariant are_assigned(ids, bundle, reused, destination)
      and covers(in_use, ids, reused, destination)
    invariant is_enough(supply, step, destination)
    invariant every i in 0..step {
      ids.get(bundle[renumbered[i]].id) == supply[i] and in_use.has(supply[i])
    }

    invariant every id in in_use {
      is_in_use(destination, id) or any i in 0..step { supply[i] == id }
    }

    ids[bundle[at].id] = checked(supply.get(step), bundle[at], edit in_use)
  }

  ids
}

// Like `from_list`, but asks `next_id` for each identifier, and stops at the first that's no good.
internal fn from_calls<Id: Key + Copy + Owned, E>(
  bundle: [Record<Id>],
  order: [Int],
  reused: Map<Id, Id>,
  destination: [Record<Id>],
  next_id: fn(Str) -> Id? fails E,
  keep_ids: Bool,
) -> Map<Id, Id> fails Problem<Id> | E {
  proved require has_unique_ids(bundle) and is_workable(order, bundle, reused)
  claim never panics
  claim if succeeds { draw.calls.size == order.size }
  claim if fails {
    supply_fell_short(destination) and 0 < draw.calls.size <= order.size
  }

  // This follows from the last claim, but names no calls. Without it, the proof of a second import
  // has to assume that its claims return.
  claim succeeds or order.size > 0

  claim if succeeds { are_assigned(result, bundle, reused, destination) }
  claim if succeeds {
    every at in order {
      result.get(bundle[at].id) is some(id) and was_drawn_for(bundle[at].kind, id)
    }
  }

  var in_use = ids_in_use(destination), ids = copy reused
  renumbered = if keep_ids { keep_own_ids(bundle, order, edit ids, edit in_use) } else { order }
  for step, at in renumbered {
    invariant are_assigned(ids, bundle, reused, destination)
      and covers(in_use, ids, reused, destination)
    invariant draw.calls.size == step and draw<Id>.calls.size == step
    invariant every id in in_use {
      is_in_use(destination, id)
        or any call in draw<Id>.calls { call.result is some(answer) and answer == id }
    }

    invariant every i in 0..step {
      ids.get(bundle[renumbered[i]].id) is some(id)
        and was_drawn_for(bundle[renumbered[i]].kind, id)
    }

    record = bundle[at]
    ids[record.id] = checked(draw(record.kind, next_id), record, edit in_use)
  }

  ids
}

// Gives each record its own identifier if that's free, and returns the others' positions. It comes
// before the supply is asked, so that can't give away an identifier that a later record keeps.
fn keep_own_ids<Id: Key + Copy + Owned>(
  bundle: [Record<Id>],
  order: [Int],
  edit ids: Map<Id, Id>,
  edit in_use: Set<Id>,
) -> List<Int> {
  var renumbered = List<Int>()
  for at in order {
    id = bundle[at].id
    if in_use.add(id) { ids[id] = id } else { renumbered.push(at) }
  }

  renumbered
}

// Returns what the supply offered for this record, and marks it as in use.
fn checked<Id: Key + Copy + Owned>(
  take offered: Id?,
  record: Record<Id>,
  edit in_use: Set<Id>,
) -> Id fails Problem<Id> {
  id = offered else fail :out_of_ids(record.id)
  if not in_use.add(id) { fail :id_in_use(id) }
  id
}

// A claim can't ask about a closure's calls, so they all go through here.
fn draw<Id: Owned, E>(kind: Str, next_id: fn(Str) -> Id? fails E) -> Id? fails E { next_id(kind) }

// Whether the supply gave `id` when it was asked for one of this kind.
internal spec fn was_drawn_for<Id: Key + Copy + Owned>(kind: Text, id: Id) -> Bool {
  any draw<Id>(asked, _) returned answer { asked == kind and answer == id }
}

// Whether the supply failed, ran out, offered an identifier that's in use, or repeated itself.
internal spec fn supply_fell_short<Id: Key + Copy + Owned>(destination: [Record<Id>]) -> Bool {
  calls = draw<Id>.calls
  draw failed _
    or (any draw<Id>(_, _) returned answer { answer is none })
    or (any draw<Id>(_, _) returned answer { answer is some(id) and is_in_use(destination, id) })
    or any i, call in calls {
      any j in 0..i { calls[j].result == call.result }
    }
}

// A link's target counts even if there's no such record, or a new one would inherit that link.
fn ids_in_use<Id: Key + Copy + Owned>(destination: [Record<Id>]) -> Set<Id> {
  claim every id: Id { result.has(id) == is_in_use(destination, id) }

  var in_use = Set<Id>()
  for record in destination {
    in_use.add(record.id)
    for _, link in record.links { in_use.add(link.target) }
  }

  in_use
}

internal spec fn are_assigned<Id: Key + Copy + Owned>(
  ids: Map<Id, Id>,
  bundle: [Record<Id>],
  reused: Map<Id, Id>,
  destination: [Record<Id>],
) -> Bool {
  are_fresh(ids, reused, destination)
    and every source, _ in ids { reused.has(source) or has_record(bundle, source) }
}

// Whether `in_use` has each identifier that the destination uses or that has been handed out.
spec fn covers<Id: Key + Copy + Owned>(
  in_use: Set<Id>,
  ids: Map<Id, Id>,
  reused: Map<Id, Id>,
  destination: [Record<Id>],
) -> Bool {
  (every id: Id {
    if is_in_use(destination, id) { in_use.has(id) }
  }) and every source, id in ids { reused.has(source) or in_use.has(id) }
}
