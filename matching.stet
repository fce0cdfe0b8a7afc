// Finds the bundle's records that the destination already has, by their natural keys.

import graph { Graph }
import ./rules { has_record }
import ./transplant { NaturalKey, Problem, Record }

// What one record has for its kind's natural key. Its parts are kept apart, so that "ab" and "c"
// can't be mistaken for "a" and "bc". A parent is none if it's optional and the record has none.
data KeyValue<Id: Owned> { kind: Text, fields: List<Text>, parents: List<Id?> }

pub fn keys_by_kind<Id: Owned>(keys: [NaturalKey]) -> Map<Text, NaturalKey> fails Problem<Id> {
  var by_kind = Map<Text, NaturalKey>()
  for key in keys {
    if by_kind.has(key.kind) { fail :several_keys(key.kind) }
    by_kind[key.kind] = key
  }

  by_kind
}

// Maps the identifier of each record that can be reused to the one that it has at the destination.
pub fn find_reused<Id: Key + Copy + Owned>(
  bundle: [Record<Id>],
  positions: Map<Id, Int>,
  destination: [Record<Id>],
  keys: Map<Text, NaturalKey>,
) -> Map<Id, Id> fails Problem<Id> {
  claim if succeeds {
    every _, id in result { has_record(destination, id) }
  }

  values = bundle_values(bundle, keys)
  owners = destination_owners(destination, keys)
  var reused = Map<Id, Id>()
  for at in parents_first(bundle, positions, values) {
    value = values[at] else continue
    wanted = at_destination(value, reused) else continue
    candidates = owners.get(wanted) else continue
    [only] = candidates else fail :ambiguous_key(bundle[at].id, candidates)
    reused[bundle[at].id] = only
  }

  reused
}

// Returns each record's value, or none if its kind has no key.
fn bundle_values<Id: Key + Copy + Owned>(
  bundle: [Record<Id>],
  keys: Map<Text, NaturalKey>,
) -> List<KeyValue<Id>?> fails Problem<Id> {
  var owners = Map<KeyValue<Id>, Id>()
  bundle.map(record => {
    key = try keys.get(record.kind)

    // Carrying on would let a misspelled key, or a partial export, duplicate records unnoticed.
    if missing_part(record, key) is some(name) { fail Problem.incomplete_key(record.id, name) }
    value = key_value(record, key)

    // Reusing one record for both would lose one, and creating both would spoil the next import.
    if owners.put(value, record.id) is some(first) { fail Problem.duplicate_key(first, record.id) }
    value
  })
}

// Lists the records that have each value. One that lacks a part of its key matches nothing.
fn destination_owners<Id: Key + Copy + Owned>(
  destination: [Record<Id>],
  keys: Map<Text, NaturalKey>,
) -> Map<KeyValue<Id>, List<Id>> {
  claim every _, ids in result {
    every id in ids { has_record(destination, id) }
  }

  var owners = Map<KeyValue<Id>, List<Id>>()
  for record in destination {
    key = keys.get(record.kind) else continue
    if missing_part(record, key) is none {
      owners.get_or_insert(key_value(record, key), []).push(record.id)
    }
  }

  owners
}

fn missing_part<Id: Owned>(record: Record<Id>, key: NaturalKey) -> Text? {
  key.fields.first_where(name => not record.fields.has(name))
    else key.parents.first_where(name => not record.links.has(name))
}

fn key_value<Id: Copy + Owned>(record: Record<Id>, key: NaturalKey) -> KeyValue<Id> {
  KeyValue {
    kind: record.kind,
    fields: key.fields.map(name => record.fields[name]),
    parents: (key.parents + key.optional_parents).map(name => record.links.get(name)?.target),
  }
}

fn parents_first<Id: Key + Copy + Owned>(
  bundle: [Record<Id>],
  positions: Map<Id, Int>,
  values: [KeyValue<Id>?],
) -> List<u32> fails Problem<Id> {
  parents = Graph.of(values, (edges, keyed) => {
    value = keyed else return
    for parent in value.parents {
      if parent is some(id) { edges.add(positions[id]) }
    }
  })

  parents.reverse_toposort() catch cycle { fail :key_loop(cycle.nodes.map(at => bundle[at].id)) }
}

// Returns none if a parent is new, since nothing at the destination can be within that yet.
fn at_destination<Id: Key + Copy + Owned>(
  value: KeyValue<Id>,
  reused: Map<Id, Id>,
) -> KeyValue<Id>? {
  var moved = copy value
  for edit parent in moved.parents {
    if parent is some(id) { parent = try reused.get(id) }
  }

  moved
}
