// Looks records up by their natural keys.

import ./deciding { has_decision }
import ./inputs { Inputs }
import ./rules {
  are_twins, has_complete_keys, has_distinct_key, has_distinct_keys, has_key_of, is_complete,
  is_decided,
}
import ./transplant { NaturalKey, Problem, Record }

// What one record has for its kind's natural key. Its parts are kept apart, so that "ab" and "c"
// can't be mistaken for "a" and "bc".
data KeyValue<Id: Owned> { kind: Text, fields: List<Text>, parents: List<Parent<Id>> }

// Where a link in a key leads. A root's is `itself`, so that its key doesn't depend on its own
// identifier, and differs from that of a child with the same name.
type Parent<Id: Owned> = absent | itself | other(Id)

// What to do about a key that's duplicate or ambiguous: fail, or carry on and find the others.
internal type OnUnclear = stop | ask

// The positions of the destination's records that have each value.
internal type KeyIndex<Id: Key + Owned> { owners: Map<KeyValue<Id>, List<Int>> }

// A record that's taken, or lacks a part of its key, is left out, and so matches nothing.
internal fn KeyIndex.new<Id: Key + Copy + Owned>(given: Inputs<Id>) -> KeyIndex<Id> {
  claim result.covers(given)

  Inputs { destination: records, taken, .. } = given
  var owners = Map<KeyValue<Id>, List<Int>>()
  for at, record in records {
    invariant every value, found in owners {
      every i in found {
        0 <= i < at
          and not taken.has(records[i].id)
          and given.key_for(records[i]) is some(key)
          and describes(value, records[i], key)
      }
    }

    invariant every _, found in owners { found.size < 2 or found[0] != found[1] }
    invariant every i in 0..at {
      if given.key_for(records[i]) is some(key)
          and is_complete(records[i], key)
          and not taken.has(records[i].id) {
        any value, found in owners { describes(value, records[i], key) and found.has(i) }
      }
    }

    key = given.key_for(record) else continue
    if not taken.has(record.id) and missing_part(record, key) is none {
      owners.get_or_insert(key_value(record, key), []).push(at)
    }
  }

  KeyIndex { owners }
}

// Returns the positions of the untaken records that have the key of `source`, whose parents `ids`
// translates.
internal fn KeyIndex.find<Id: Key + Copy + Owned>(
  self,
  source: Record<Id>,
  key: NaturalKey,
  ids: Map<Id, Id>,
  given: ProofOnly<Inputs<Id>>,
) -> List<Int> {
  spec records = given.destination
  spec taken = given.taken
  proved require @covers(given) and given.key_for(source) == key and is_complete(source, key)
  claim every at in result {
    0 <= at < records.size
      and not taken.has(records[at].id)
      and has_key_of(records[at], source, key, ids)
  }

  claim every at, other in records {
    if has_key_of(other, source, key, ids) and not taken.has(other.id) { result.has(at) }
  }

  claim result.size < 2 or result[0] != result[1]

  wanted = translated(key_value(source, key), ids) else return []
  prove every other in records {
    describes(wanted, other, key) == has_key_of(other, source, key, ids)
  }

  prove every value, _ in @owners {
    every other in records {
      if describes(value, other, key) and describes(wanted, other, key) { value == wanted }
    }
  }

  @owners.get(wanted) else []
}

// Returns the undecided records that share a key, and refuses one whose key is incomplete.
internal fn find_twins<Id: Key + Copy + Owned>(given: Inputs<Id>, on_unclear: OnUnclear) -> Set<Id>
    fails Problem<Id> {
  spec are_complete = has_complete_keys(given.bundle, given.keys, given.decisions)
  claim if succeeds { are_complete }
  claim if on_unclear is :ask and are_complete { succeeds }
  claim (succeeds and result.is_empty())
    == has_distinct_keys(given.bundle, given.keys, given.decisions)
  claim if succeeds and on_unclear is :stop { result.is_empty() }
  claim if succeeds {
    result.is_empty() or any record in given.bundle { is_twin(record, result, given) }
  }

  Inputs { bundle, decisions, .. } = given
  var owners = Map<KeyValue<Id>, Id>(), twins = Set<Id>()
  for at, record in bundle {
    invariant every i in 0..at {
      if given.key_for(bundle[i]) is some(key) and not is_decided(decisions, bundle[i].id) {
        is_complete(bundle[i], key) and any value, _ in owners { describes(value, bundle[i], key) }
      }
    }

    invariant every value, _ in owners {
      any i in 0..at {
        given.key_for(bundle[i]) is some(key)
          and not is_decided(decisions, bundle[i].id)
          and describes(value, bundle[i], key)
      }
    }

    invariant twins.is_empty() or any twin in bundle { is_twin(twin, twins, given) }

    invariant twins.is_empty()
      == every i in 0..at { has_distinct_key(i, bundle, given.keys, decisions) }

    if has_decision(decisions, record.id) { continue }
    key = given.key_for(record) else continue

    // Carrying on would let a misspelled key, or a partial export, duplicate records unnoticed.
    if missing_part(record, key) is some(name) { fail :incomplete_key(record.id, name) }

    // Reusing one record for both would lose one, and creating both would spoil the next import.
    value = key_value(record, key)
    prove every other in bundle {
      describes(value, other, key) == are_twins(record, other, key)
    }

    prove every known, _ in owners {
      every other in bundle {
        if describes(known, other, key) and describes(value, other, key) { known == value }
      }
    }

    prove owners.has(value) != has_distinct_key(at, bundle, given.keys, decisions)
    if owners.put(value, record.id) is some(earlier) {
      if on_unclear is :stop { fail :duplicate_key(earlier, record.id) }
      twins.add(earlier)
      twins.add(record.id)
    }
  }

  twins
}

fn missing_part<Id: Key + Copy + Owned>(record: Record<Id>, key: NaturalKey) -> Text? {
  claim (result is none) == is_complete(record, key)

  key.fields.first_where(name => not record.fields.has(name))
    else key.parents.first_where(name => not record.links.has(name))
}

fn key_value<Id: Key + Copy + Owned>(record: Record<Id>, key: NaturalKey) -> KeyValue<Id> {
  proved require is_complete(record, key)
  claim describes(result, record, key)

  KeyValue {
    kind: record.kind,
    fields: key.fields.map(name => record.fields[name]),
    parents: (key.parents + key.optional_parents).map(name => parent_of(record, name)),
  }
}

fn parent_of<Id: Key + Copy + Owned>(record: Record<Id>, name: Text) -> Parent<Id> {
  link = record.links.get(name) else return :absent
  if link.target == record.id { :itself } else { :other(link.target) }
}

// Returns none if a parent is new, since nothing at the destination can be within that yet.
fn translated<Id: Key + Copy + Owned>(take value: KeyValue<Id>, ids: Map<Id, Id>) -> KeyValue<Id>? {
  if value.parents.any(parent => parent is :other(id) and not ids.has(id)) { return none }
  parents =
    value.parents.map(parent => if parent is :other(id) { Parent.other(ids[id]) } else { parent })
  KeyValue { ..value, parents }
}

internal spec fn KeyIndex.covers<Id: Key + Copy + Owned>(self, given: Inputs<Id>) -> Bool {
  (records, taken) = (given.destination, given.taken)
  (every value, found in @owners {
    every i in found {
      0 <= i < records.size
        and not taken.has(records[i].id)
        and given.key_for(records[i]) is some(key)
        and describes(value, records[i], key)
    }
  })
    and (every _, found in @owners { found.size < 2 or found[0] != found[1] })
    and every i, record in records {
      if given.key_for(record) is some(key)
          and is_complete(record, key)
          and not taken.has(record.id) {
        any value, found in @owners { describes(value, record, key) and found.has(i) }
      }
    }
}

// Whether `twins` has this record, which is one that's matched by its key.
internal spec fn is_twin<Id: Key + Copy + Owned>(
  record: Record<Id>,
  twins: Set<Id>,
  given: Inputs<Id>,
) -> Bool {
  twins.has(record.id)
    and given.key_for(record) is not none
    and not is_decided(given.decisions, record.id)
}

spec fn describes<Id: Key + Copy + Owned>(
  value: KeyValue<Id>,
  record: Record<Id>,
  key: NaturalKey,
) -> Bool {
  names = key.parents + key.optional_parents
  value.kind == record.kind
    and value.fields.size == key.fields.size
    and value.parents.size == names.size
    and (every i, name in key.fields { record.fields.get(name) == value.fields[i] })
    and every i, name in names { parent_of(record, name) == value.parents[i] }
}
