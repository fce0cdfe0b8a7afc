// Makes the checks that planning and asking both start with.

import ./deciding
import ./records { is_index }
import ./rules
import ./transplant { Decisions, NaturalKey, Problem, Record }

// What the caller gave, once it's known to make sense, along with the indexes that showed that.
internal type Inputs<Id: Key + Copy + Owned> {
  pub readonly bundle: [Record<Id>],
  pub readonly destination: [Record<Id>],
  pub readonly keys: [NaturalKey],
  pub readonly decisions: read Decisions<Id>,
  // Where each record is, in the bundle and in the destination.
  pub readonly positions: Map<Id, Int>,
  pub readonly destination_positions: Map<Id, Int>,
  // The destination's records that are paired, each with the source's identifier for it.
  pub readonly taken: Map<Id, Id>,
  keys_by_kind: Map<Text, NaturalKey>,
}
  claim rules.make_sense(@bundle, @destination, @keys, @decisions)
  claim is_index(@positions, @bundle) and is_index(@destination_positions, @destination)
  claim deciding.is_inverse(@taken, @decisions.pairings)
  claim is_by_kind(@keys_by_kind, @keys)

internal fn Inputs.new(
  bundle: [Record<Id>],
  destination: [Record<Id>],
  keys: [NaturalKey],
  decisions: Decisions<Id>,
) -> Inputs<Id> fails Problem<Id> {
  claim never panics
  claim succeeds == rules.make_sense(bundle, destination, keys, decisions)
  claim if succeeds {
    identical(result.bundle, bundle)
      and identical(result.destination, destination)
      and identical(result.keys, keys)
      and identical(result.decisions, decisions)
  }

  // If there are several problems, this order decides which is reported.
  positions = records.index_bundle(bundle, decisions)
  destination_positions = records.index_destination(destination)
  taken = deciding.find_taken(decisions, bundle, positions, destination, destination_positions)
  keys_by_kind = index_keys<Id>(keys)
  Inputs {
    bundle,
    destination,
    keys,
    decisions,
    positions,
    destination_positions,
    taken,
    keys_by_kind,
  }
}

internal inline fn Inputs.key_for(self, record: Record<Id>) -> read NaturalKey? {
  from self

  @keys_by_kind.get(record.kind)
}

fn index_keys<Id: Owned>(keys: [NaturalKey]) -> Map<Text, NaturalKey> fails Problem<Id> {
  claim never panics
  claim succeeds == rules.has_one_key_for_each_kind(keys)
  claim if succeeds { is_by_kind(result, keys) }

  var by_kind = Map<Text, NaturalKey>()
  for key in keys {
    if by_kind.has(key.kind) { fail :several_keys(key.kind) }
    by_kind[key.kind] = key
  }

  by_kind
}

spec fn is_by_kind(by_kind: Map<Text, NaturalKey>, keys: [NaturalKey]) -> Bool {
  (every key in keys { by_kind.get(key.kind) == key })
    and every kind, key in by_kind { key.kind == kind and keys.has(key) }
}
