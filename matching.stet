// Finds the bundle's records that the destination already has, parents before children.

import graph { Graph }
import ./key_index { KeyIndex, are_twins }
import ./records { is_index }
import ./rules { are_fresh, has_key_of, has_record, has_unique_ids, is_one_to_one, reuses_by_key }
import ./transplant { NaturalKey, Problem, Record }

pub fn keys_by_kind<Id: Owned>(keys: [NaturalKey]) -> Map<Text, NaturalKey> fails Problem<Id> {
  claim if succeeds {
    every key in keys { result.get(key.kind) == key }
  }

  claim if succeeds {
    every kind, key in result { key.kind == kind and keys.has(key) }
  }

  var by_kind = Map<Text, NaturalKey>()
  for key in keys {
    if by_kind.has(key.kind) { fail :several_keys(key.kind) }
    by_kind[key.kind] = key
  }

  by_kind
}

// Maps the identifier of each record that can be reused to the one that it has at the destination.
pub fn find_reused<Id: Key + Copy + Owned>(
  bundle: [Record<Id>],
  positions: Map<Id, Int>,
  destination: [Record<Id>],
  keys: Map<Text, NaturalKey>,
) -> Map<Id, Id> fails Problem<Id> {
  proved require is_index(positions, bundle) and has_unique_ids(destination)
  claim if succeeds {
    every source, id in result { has_record(bundle, source) and has_record(destination, id) }
  }

  claim if succeeds {
    every source in bundle { is_settled(source, destination, keys, result) }
  }

  claim if succeeds { is_one_to_one(result) }

  key_index.check_bundle(bundle, keys)
  index = KeyIndex.new(destination, keys)
  order = parents_first(bundle, positions, keys)
  var reused = Map<Id, Id>()
  for step, at in order {
    invariant every _, id in reused { has_record(destination, id) }
    invariant every id, _ in reused {
      any i in 0..step { bundle[order[i]].id == id }
    }

    invariant every i in 0..step { is_settled(bundle[order[i]], destination, keys, reused) }
    invariant is_one_to_one(reused)

    source = bundle[at]
    key = keys.get(source.kind) else continue
    match index.find(source, key, reused, proof_only(destination), proof_only(keys)) {
      [] => {}
      [only] => {
        prove every earlier in bundle {
          if reused.get(earlier.id) == destination[only].id { earlier.id == source.id }
        } by {
          prove is_settled(earlier, destination, keys, reused)
          prove has_key_of(destination[only], earlier, key, reused)
          matches_once(destination[only], source, earlier, key, reused)
        }

        reused[source.id] = destination[only].id
      }
      several => fail :ambiguous_key(source.id, several.map(other => destination[other].id))
    }
  }

  reused
}

fn parents_first<Id: Key + Copy + Owned>(
  bundle: [Record<Id>],
  positions: Map<Id, Int>,
  keys: Map<Text, NaturalKey>,
) -> List<u32> fails Problem<Id> {
  proved require is_index(positions, bundle)
  claim if succeeds {
    every at in result { at < bundle.size }
  }

  claim if succeeds {
    every at in 0..bundle.size {
      any i in 0..result.size { result[i] == at }
    }
  }

  claim if succeeds {
    every i, at in result {
      every id: Id {
        if is_parent(id, bundle[at], keys) {
          any j in 0..i { bundle[result[j]].id == id }
        }
      }
    }
  }

  var edges = List<(Int, Int)>()
  for at, record in bundle {
    invariant every i in 0..at {
      every id: Id {
        if is_parent(id, bundle[i], keys) { positions.get(id) is some(to) and edges.has((i, to)) }
      }
    }

    key = keys.get(record.kind) else continue
    edges.append(parent_positions(record, key, positions).map(parent => (at, parent)))
  }

  parents =
    Graph.from_edges(bundle.size, edges) else panic("a graph has at most 2^30 nodes and edges")
  parents.reverse_toposort() catch cycle { fail :key_loop(cycle.nodes.map(at => bundle[at].id)) }
}

fn parent_positions<Id: Key + Copy + Owned>(
  record: Record<Id>,
  key: NaturalKey,
  positions: Map<Id, Int>,
) -> List<Int> {
  claim every name in key.parents + key.optional_parents {
    if record.links.get(name) is some(link) {
      positions.get(link.target) is some(at) and result.has(at)
    }
  }

  (key.parents + key.optional_parents).filter_map(
    name => record.links.get(name).map(link => positions[link.target])
  )
}

// Two records can only match the same one if they have the same key as each other.
proof fn matches_once<Id: Key + Copy + Owned>(
  other: Record<Id>,
  a: Record<Id>,
  b: Record<Id>,
  key: NaturalKey,
  reused: Map<Id, Id>,
) {
  require is_one_to_one(reused)
  claim if has_key_of(other, a, key, reused) and has_key_of(other, b, key, reused) {
    are_twins(a, b, key) and are_twins(b, a, key)
  }
}

// What was settled in terms of the reused records still holds once the new ones have identifiers.
pub proof fn fresh_ids_match_nothing<Id: Key + Copy + Owned>(
  bundle: [Record<Id>],
  destination: [Record<Id>],
  keys: [NaturalKey],
  by_kind: Map<Text, NaturalKey>,
  reused: Map<Id, Id>,
  ids: Map<Id, Id>,
) {
  require every key in keys { by_kind.get(key.kind) == key }
  require every kind, key in by_kind { key.kind == kind and keys.has(key) }
  require every source in bundle { is_settled(source, destination, by_kind, reused) }
  require are_fresh(ids, reused, destination)
  claim reuses_by_key(ids, bundle, destination, keys)
}

// Whether `reused` pairs this record with just those of the destination that have its key.
pub spec fn is_settled<Id: Key + Copy + Owned>(
  source: Record<Id>,
  destination: [Record<Id>],
  keys: Map<Text, NaturalKey>,
  reused: Map<Id, Id>,
) -> Bool {
  every other in destination {
    (reused.get(source.id) == other.id)
      == (keys.get(source.kind) is some(key) and has_key_of(other, source, key, reused))
  }
}

spec fn is_parent<Id: Key + Copy + Owned>(
  id: Id,
  record: Record<Id>,
  keys: Map<Text, NaturalKey>,
) -> Bool {
  keys.get(record.kind) is some(key)
    and any name in key.parents + key.optional_parents { record.links.get(name)?.target == id }
}
