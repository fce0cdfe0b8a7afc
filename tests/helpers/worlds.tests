// Makes crowded imports, in which names and identifiers overlap all the time. Most are small, and
// most have natural keys of their own.

import random { Rng }
import transplant { Decisions, Link, NaturalKey, OnConflict, Record }

pub data World {
  bundle: List<Record<Int>>,
  destination: List<Record<Int>>,
  supply: List<Int>,
  keys: List<NaturalKey>,
  on_conflict: OnConflict,
  decisions: Decisions<Int> = Decisions {},
  keep_ids: Bool = false,
}

// A note has no key.
const usual_keys: List<NaturalKey> = [
  NaturalKey { kind: "project", fields: ["name"] },
  NaturalKey { kind: "task", fields: ["name"], parents: ["in"] },
  NaturalKey { kind: "folder", fields: ["name"], optional_parents: ["in"] },
  NaturalKey { kind: "join", parents: ["in", "see"] },
]

const kinds: List<Text> = ["project", "task", "folder", "folder", "join", "note"]

const field_names: List<Text> = ["name", "code"]

// Run together, two of these can spell the same text as two others.
const field_values: List<Text> = ["", "a", "ab", "b", "ba"]

pub fn world(seed: u32) -> World {
  var rng = random.new(u64(seed))
  keys = if rng.below(3) == 0 { usual_keys } else { some_keys(edit rng) }
  bundle = some_records(keys, edit rng)
  destination = if rng.below(4) == 0 {
    some_records(keys, edit rng)
  } else {
    damaged(bundle, edit rng)
  }

  // Identifiers below `unused` may be the destination's.
  unused = 2 * (max(bundle.size, destination.size) + 2)
  var supply = List.filled_by(bundle.size + 2, n => if is_slip(bundle.size, edit rng) {
    rng.below(unused + 4)
  } else {
    unused + n
  })

  if rng.below(20) == 0 { supply.truncate(2) }
  World { bundle, destination, supply, keys, on_conflict: OnConflict.all[rng.below(2)] }
}

const tangle_keys: List<NaturalKey> = [
  NaturalKey { kind: "folder", fields: ["name"], optional_parents: ["in", "at"] },
]

// A good import whose loops overlap. Its records are in clusters that mostly link among themselves.
// It's listed much as it was made, each record after those that it requires, but a few are moved.
pub fn tangle(seed: u32) -> World {
  var rng = random.new(u64(seed))
  count = 2 + rng.below(20)
  clusters = 1 + rng.below(3)

  // A link in a key leads to a record that's no deeper, so that keys form no loop.
  var depths = List.filled_by(count, n => n)
  for _ in 0..rng.below(count) { depths.swap(rng.below(count), rng.below(count)) }

  var bundle = List<Record<Int>>(), destination = List<Record<Int>>()
  for id in 0..count {
    var record = Record("folder", id).with_field("name", "{id}")

    // If this is reused, it may split a group.
    if rng.below(8) == 0 { destination.push(record) }
    for name in ["in", "at", "see", "also"] {
      // Most links lead to earlier records, or the listed order would seldom be hard to beat.
      var targets = List.filled_by(if rng.below(3) == 0 { count } else { id }, n => n)
      targets.retain(other => other % clusters == id % clusters or rng.below(16) == 0)
      if name is "in" | "at" { targets.retain(other => depths[other] <= depths[id]) }
      target = rng.choice(targets) else continue
      record.links[name] = Link { target, is_optional: target > id or rng.below(2) == 0 }
    }

    bundle.push(record)
  }

  for _ in 0..rng.below(3) { bundle.swap(rng.below(count), rng.below(count)) }
  supply = List.filled_by(count, n => count + n)
  World { bundle, destination, supply, keys: tangle_keys, on_conflict: :stop }
}

// An import with namesakes on both sides, and decisions about none, some or most of its records.
pub fn decided_world(seed: u32) -> World {
  var w = world(seed), rng = random.new(u64(seed) + 1)
  if rng.below(3) == 0 { add_namesakes(edit w.bundle, edit rng) }
  if rng.below(3) == 0 { add_namesakes(edit w.destination, edit rng) }

  eagerness = rng.below(5)
  for source in copy w.bundle {
    if rng.below(5) < eagerness { decide(edit w, source, edit rng) }
  }

  // These are made blindly, so they're often bad.
  if rng.below(8) == 0 {
    w.decisions.pairings[rng.below(w.bundle.size + 2)] = rng.below(w.destination.size + 2)
  }

  if rng.below(16) == 0 { w.decisions.new.add(rng.below(w.bundle.size + 2)) }
  w
}

// A tangle in which some records are called new, and so may have any parent, even on a key loop.
pub fn decided_tangle(seed: u32) -> World {
  var w = tangle(seed), rng = random.new(u64(seed) + 1)
  count = w.bundle.size
  for edit record in w.bundle {
    if rng.below(3) > 0 { continue }
    w.decisions.new.add(record.id)
    record.links["in"] = Link { target: rng.below(count + 1), is_optional: true }
  }

  // The last of those parents is outside the bundle.
  w.destination.push(Record("folder", -1))
  w.decisions.pairings[count] = -1
  w
}

// A tangle that was mostly imported before, with the kept map. Since then, its links have been
// added, moved and removed. A few paired records are left out of the bundle.
pub fn moved_tangle(seed: u32) -> World {
  var w = tangle(seed), rng = random.new(u64(seed) + 1)
  count = w.bundle.size
  w.destination.clear()
  for source in copy w.bundle {
    if rng.below(4) == 0 { continue }
    var record = Record { ..source, id: count - 1 - source.id }
    for _, edit link in record.links { link.target = count - 1 - link.target }
    for name in ["in", "at", "see", "also"] {
      if rng.below(2 * count) > 0 { continue }
      record.links[name] = Link { target: rng.below(count), is_optional: rng.below(4) > 0 }
    }

    record.links.retain((_, _) => rng.below(10) > 0)
    w.decisions.pairings[source.id] = record.id
    w.destination.push(record)
    if rng.below(8) == 0 { w.bundle.retain(other => other.id != source.id) }
  }

  for edit source in w.bundle {
    if rng.below(3 * count) == 0 { source.links.clear() }
  }

  if rng.below(4) == 0 { w.keys[0].optional_parents.push("in") }
  World { ..w, on_conflict: OnConflict.all[rng.below(2)] }
}

// Asks to keep identifiers. The destination's are moved down, so that all, some or none of them
// overlap with the bundle's. The supply is often short, or offers one of the bundle's.
pub fn keeping(take w: World, seed: u32) -> World {
  var rng = random.new(u64(seed) + 2)
  shift = rng.below(w.bundle.size + 3)
  for edit record in w.destination {
    record.id -= shift
    for _, edit link in record.links { link.target -= shift }
  }

  for _, edit target in w.decisions.pairings { target -= shift }
  if rng.below(4) == 0 { w.supply.truncate(rng.below(4)) }
  if rng.below(4) == 0 and rng.choice(w.bundle) is some(record) { w.supply.insert(0, record.id) }
  World { ..w, keep_ids: true }
}

pub fn each_sort_of_world(seed: u32) -> List<World> {
  worlds = [world(seed), decided_world(seed), decided_tangle(seed), moved_tangle(seed)]
  worlds + worlds.map(w => keeping(w, seed))
}

fn add_namesakes(edit records: List<Record<Int>>, edit rng: Rng) {
  for n in 1..=1 + rng.below(3) {
    original = rng.choice(records) else return
    records.insert(rng.below(records.size + 1), Record { ..original, id: -n })
  }
}

// Makes a good decision about this record. One that's paired may then be left out of the bundle.
fn decide(edit w: World, source: Record<Int>, edit rng: Rng) {
  taken = w.decisions.pairings.values()
  var others = w.destination.filter(other => other.kind == source.kind and not taken.has(other.id))

  // Its own copy is the likeliest to have its links and its children.
  if rng.below(4) > 0 { others.retain(other => other.fields == source.fields) }
  if rng.below(4) > 0 and rng.choice(others) is some(other) {
    w.decisions.pairings[source.id] = other.id
    if rng.below(3) == 0 { w.bundle.retain(record => record.id != source.id) }
  } else {
    w.decisions.new.add(source.id)
  }
}

// Whether to put a mistake in one of `count` places. A large import gets no more of them than a
// small one, or it would always be refused.
fn is_slip(count: Int, edit rng: Rng) -> Bool { rng.below(10 * max(count, 1)) == 0 }

fn is_rare_slip(count: Int, edit rng: Rng) -> Bool { is_slip(6 * count, edit rng) }

fn some_keys(edit rng: Rng) -> List<NaturalKey> {
  var keys = List<NaturalKey>()
  for kind in Set.of(kinds) {
    if rng.below(8) > 0 { keys.push(some_key(kind, edit rng)) }
  }

  if rng.below(60) == 0 { keys.push(some_key("task", edit rng)) }
  rng.shuffle(edit keys)
  keys
}

// A link may be listed as both sorts of parent. A project needs none, so that it can be a root.
fn some_key(kind: Str, edit rng: Rng) -> NaturalKey {
  var key = NaturalKey { kind, fields: field_names.filter(_ => rng.below(3) > 0) }
  for name in ["in", "see"] {
    if kind != "project" and rng.below(3) == 0 { key.parents.push(name) }
    if rng.below(3) == 0 { key.optional_parents.push(name) }
  }

  key
}

fn some_records(keys: [NaturalKey], edit rng: Rng) -> List<Record<Int>> {
  count = rng.below(if rng.below(6) == 0 { 48 } else { 8 })
  var records = List<Record<Int>>(), seen = Set<Text>()
  for id in 0..count {
    // A record whose key is taken is usually made again.
    var record = some_record(id, count, keys, edit rng)
    while not seen.add(key_text(record, keys)) and not is_slip(count, edit rng) {
      record = some_record(id, count, keys, edit rng)
    }

    records.push(record)
  }

  if rng.below(4) > 0 { rng.shuffle(edit records) }
  records
}

fn key_text(record: Record<Int>, keys: [NaturalKey]) -> Text {
  key = keys.first_where(key => key.kind == record.kind) else return "{record.id}"
  fields = key.fields.map(name => record.fields.get(name) else "?")
  parents = (key.parents + key.optional_parents).map(name => {
    link = record.links.get(name) else return "?"
    if link.target == record.id { "itself" } else { "{link.target}" }
  })

  "{record.kind} {fields} {parents}"
}

// Links mostly lead to lower identifiers, or nearly every world would have a loop that's refused.
// Some lead to the record itself.
fn some_record(id: Int, count: Int, keys: [NaturalKey], edit rng: Rng) -> Record<Int> {
  kind = if id == 0 { "project" } else { kinds[rng.below(kinds.size)] }
  var record = Record(kind, if is_rare_slip(count, edit rng) { 0 } else { id })
  for name in field_names {
    if is_rare_slip(count, edit rng) { continue }
    record.fields[name] = field_values[rng.below(field_values.size)]
  }

  for name in ["in", "see", "also"] {
    is_needed = keys.any(key => key.kind == kind and key.parents.has(name))
    is_left_out = if is_needed { is_rare_slip(count, edit rng) } else { rng.below(2) == 0 }
    is_optional = rng.below(3) > 0
    is_free = (name == "also" and is_optional) or rng.below(3 * count) == 0
    is_to_itself = rng.below(8) == 0
    if is_left_out or (id == 0 and not is_free and not is_to_itself) { continue }
    target = if is_rare_slip(2 * count, edit rng) {
      count
    } else if is_to_itself {
      id
    } else {
      rng.below(if is_free { count } else { id })
    }

    record.links[name] = Link { target, is_optional }
  }

  record
}

// A renumbered copy of the bundle, with some records and links dropped, changed or doubled.
fn damaged(bundle: [Record<Int>], edit rng: Rng) -> List<Record<Int>> {
  var ids = List.filled_by(bundle.size + 2, n => n), records = List<Record<Int>>()
  rng.shuffle(edit ids)
  for source in bundle {
    if rng.below(5) == 0 { continue }
    var record = Record { kind: source.kind, id: ids[source.id], fields: source.fields }
    if rng.below(30) == 0 { record.fields.clear() }
    if rng.below(10) == 0 {
      record.fields["code"] = field_values[rng.below(field_values.size)]
    }

    for name, link in source.links {
      if rng.below(10) == 0 { continue }
      target = match rng.below(30) {
        0..=2 => rng.below(2 * ids.size + 4)
        3 => record.id
        else => ids[link.target]
      }

      record.links[name] = Link { target, is_optional: link.is_optional != (rng.below(10) == 0) }
    }

    // The bundle may not have this link, and it may even be a part of the key.
    if rng.below(10) == 0 {
      record.links[["see", "local"][rng.below(2)]] = Link { target: rng.below(ids.size) }
    }

    if is_slip(bundle.size / 2, edit rng) {
      records.push(Record { ..record, id: record.id + ids.size * rng.below(2) })
    }

    records.push(record)
  }

  records
}
