// Gives new records their identifiers, without trusting the supply.

import ./rules { are_fresh, has_record, has_unique_ids, is_in_use }
import ./transplant { Problem, Record }

// Returns `reused`, along with a fresh identifier for each record in `order`.
pub fn assign<Id: Key + Copy + Owned, E>(
  bundle: [Record<Id>],
  order: [Int],
  reused: Map<Id, Id>,
  destination: [Record<Id>],
  next_id: fn(Str) -> Id? fails E,
) -> Map<Id, Id> fails Problem<Id> | E {
  proved require every at in order { 0 <= at < bundle.size and not reused.has(bundle[at].id) }
  proved require has_unique_ids(bundle)
  claim if succeeds { are_fresh(result, reused, destination) }
  claim if succeeds {
    every source, _ in result { reused.has(source) or has_record(bundle, source) }
  }

  claim if succeeds {
    every at in order {
      result.get(bundle[at].id) is some(id) and was_drawn_for(bundle[at].kind, id)
    }
  }

  claim if succeeds { draw.calls.size == order.size } else { supply_fell_short(destination) }

  var in_use = ids_in_use(destination), ids = copy reused
  for step, at in order {
    invariant draw.calls.size == step and draw<Id>.calls.size == step
    invariant every id in in_use {
      is_in_use(destination, id)
        or any call in draw<Id>.calls { call.result is some(answer) and answer == id }
    }

    invariant every i in 0..step {
      ids.get(bundle[order[i]].id) is some(id) and was_drawn_for(bundle[order[i]].kind, id)
    }

    invariant every id: Id {
      if is_in_use(destination, id) { in_use.has(id) }
    }

    invariant every source, id in ids { reused.has(source) or in_use.has(id) }

    record = bundle[at]
    id = draw(record.kind, next_id) else fail Problem.out_of_ids(record.id)
    if not in_use.add(id) { fail Problem.id_in_use(id) }
    ids[record.id] = id
  }

  ids
}

// A claim can't ask about a closure's calls, so they all go through here.
fn draw<Id: Owned, E>(kind: Str, next_id: fn(Str) -> Id? fails E) -> Id? fails E { next_id(kind) }

// Whether the supply gave `id` when it was asked for one of this kind.
pub spec fn was_drawn_for<Id: Key + Copy + Owned>(kind: Text, id: Id) -> Bool {
  any draw<Id>(asked, _) returned answer { asked == kind and answer == id }
}

// Whether the supply failed, ran out, offered an identifier that's in use, or repeated itself.
pub spec fn supply_fell_short<Id: Key + Copy + Owned>(destination: [Record<Id>]) -> Bool {
  calls = draw<Id>.calls
  draw failed _
    or (any draw<Id>(_, _) returned answer { answer is none })
    or (any draw<Id>(_, _) returned answer { answer is some(id) and is_in_use(destination, id) })
    or any i, call in calls {
      any j in 0..i { calls[j].result == call.result }
    }
}

// A link's target counts even if there's no such record, or a new one would inherit that link.
fn ids_in_use<Id: Key + Copy + Owned>(destination: [Record<Id>]) -> Set<Id> {
  claim every id: Id { result.has(id) == is_in_use(destination, id) }

  var in_use = Set<Id>()
  for record in destination {
    in_use.add(record.id)
    for _, link in record.links { in_use.add(link.target) }
  }

  in_use
}
