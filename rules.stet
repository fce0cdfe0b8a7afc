// The terms in which the package's claims are written. None of this is compiled, and none of it
// calls the code that it describes.

import ./transplant { Insert, Plan, Record }

// Whether the destination has a record with this identifier, or a link to one.
pub spec fn is_in_use<Id: Key + Copy + Owned>(destination: [Record<Id>], id: Id) -> Bool {
  any record in destination {
    record.id == id or any _, link in record.links { link.target == id }
  }
}

// No new record has an identifier that's in use, or the same one as another new record.
pub spec fn has_no_collision<Id: Key + Copy + Owned>(
  plan: Plan<Id>,
  destination: [Record<Id>],
) -> Bool {
  every i, insert in plan.inserts {
    not is_in_use(destination, insert.record.id)
      and every j in 0..i { plan.inserts[j].record.id != insert.record.id }
  }
}

// Whether `ids` is `reused`, along with identifiers that aren't in use and are all different.
pub spec fn are_fresh<Id: Key + Copy + Owned>(
  ids: Map<Id, Id>,
  reused: Map<Id, Id>,
  destination: [Record<Id>],
) -> Bool {
  (every source, id in reused { ids.get(source) == id })
    and (every source, id in ids { reused.has(source) or not is_in_use(destination, id) })
    and every a, x in ids {
      every b, y in ids { a == b or reused.has(a) or reused.has(b) or x != y }
    }
}

pub spec fn has_record<Id: Key + Copy + Owned>(records: [Record<Id>], id: Id) -> Bool {
  any record in records { record.id == id }
}

// Each insert's links lead to the destination's records, to earlier inserts or to itself.
pub spec fn is_in_order<Id: Key + Copy + Owned>(
  inserts: [Insert<Id>],
  destination: [Record<Id>],
) -> Bool {
  every i, insert in inserts {
    every _, link in insert.record.links {
      has_record(destination, link.target)
        or any j in 0..i + 1 { inserts[j].record.id == link.target }
    }
  }
}
