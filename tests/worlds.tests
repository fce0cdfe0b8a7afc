// Makes small, crowded imports, in which names and identifiers overlap all the time.

import random { Rng }
import transplant { Link, NaturalKey, OnConflict, Record }

pub data World {
  bundle: List<Record<Int>>,
  destination: List<Record<Int>>,
  supply: List<Int>,
  keys: List<NaturalKey>,
  on_conflict: OnConflict,
}

// A note has no key.
const keys: List<NaturalKey> = [
  NaturalKey { kind: "project", fields: ["name"] },
  NaturalKey { kind: "task", fields: ["name"], parents: ["in"] },
  NaturalKey { kind: "folder", fields: ["name"], optional_parents: ["in"] },
  NaturalKey { kind: "join", parents: ["in", "see"] },
]

const kinds: List<Text> = ["project", "task", "folder", "folder", "join", "note"]

pub fn world(seed: u32) -> World {
  var rng = random.new(u64(seed))
  bundle = some_records(edit rng)
  destination = if rng.below(4) == 0 { some_records(edit rng) } else { damaged(bundle, edit rng) }
  var supply = List.filled_by(12, n => if rng.below(40) == 0 { rng.below(24) } else { 20 + n })
  if rng.below(20) == 0 { supply.truncate(2) }
  World { bundle, destination, supply, keys, on_conflict: OnConflict.all[rng.below(2)] }
}

fn some_records(edit rng: Rng) -> List<Record<Int>> {
  count = rng.below(8)
  var records = List.filled_by(count, id => some_record(id, count, edit rng))
  rng.shuffle(edit records)
  records
}

// Links mostly lead to lower identifiers, or nearly every world would have a loop that's refused.
fn some_record(id: Int, count: Int, edit rng: Rng) -> Record<Int> {
  kind = if id == 0 { "project" } else { kinds[rng.below(kinds.size)] }
  var record = Record(kind, if rng.below(200) == 0 { 0 } else { id })
  if rng.below(200) > 0 { record.fields["name"] = "name {rng.below(5)}" }
  for name in ["in", "see", "also"] {
    is_needed = kind == "join" and name != "also" or kind == "task" and name == "in"
    if not is_needed and rng.below(2) == 0 { continue }
    is_optional = rng.below(3) > 0
    is_free = id == 0 or (name == "also" and is_optional) or rng.below(12) == 0
    target = if rng.below(300) == 0 {
      count
    } else {
      rng.below(if is_free { count } else { id })
    }

    record.links[name] = Link { target, is_optional }
  }

  record
}

// A renumbered copy of the bundle, with some records and links dropped, changed or doubled.
fn damaged(bundle: [Record<Int>], edit rng: Rng) -> List<Record<Int>> {
  var ids = List.filled_by(9, n => n), records = List<Record<Int>>()
  rng.shuffle(edit ids)
  for source in bundle {
    if rng.below(5) == 0 { continue }
    var record = Record { kind: source.kind, id: ids[source.id], fields: source.fields }
    if rng.below(30) == 0 { record.fields.clear() }
    for name, link in source.links {
      if rng.below(10) == 0 { continue }
      target = if rng.below(10) == 0 { rng.below(24) } else { ids[link.target] }
      record.links[name] = Link { ..link, target }
    }

    if rng.below(25) == 0 {
      records.push(Record { ..record, id: record.id + 10 * rng.below(2) })
    }

    records.push(record)
  }

  records
}
