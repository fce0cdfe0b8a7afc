// Rewrites a bundle of linked records for a new destination, whose identifiers may overlap with the
// bundle's. It only works out a plan, and the caller carries that out.

pub module

import uuid { Uuid }
import ./drafting { Draft }
import ./fresh
import ./inputs { Inputs }
import ./matching
import ./rules

// An Id tells a record from all the others on its side, whatever their kinds. Where each table has
// its own numbers, use a pair such as ("task", 7), and call `plan_with`.
pub data Record<Id: Owned> {
  kind: Text,
  id: Id,
  fields: Map<Text, Text> = Map(),
  links: Map<Text, Link<Id>> = Map(),
}

pub data Link<Id: Owned> { target: Id, is_optional: Bool = false }

pub fn Record.new(take kind: Text, take id: Id) -> Record<Id> { Record { kind, id } }

pub fn Record.with_field(take self, name: Str, take value: Text) -> Record<Id> {
  @fields[name] = value
  self
}

// Sets a link that the record can't be inserted without. It replaces any link of the same name.
pub fn Record.with_link(take self, name: Str, take target: Id) -> Record<Id> {
  @links[name] = Link { target }
  self
}

// Sets a link that can be filled in after the record is inserted, like a column that allows null.
pub fn Record.with_optional_link(take self, name: Str, take target: Id) -> Record<Id> {
  @links[name] = Link { target, is_optional: true }
  self
}

// Says when two records of a kind are the same thing: they have equal values in these fields, and
// these links lead to the same records. A link to its own record, as a root may have, equals just
// another such link. A record whose kind has no key is only reused if it's paired.
pub data NaturalKey {
  kind: Text,
  fields: List<Text> = [],
  parents: List<Text> = [],
  // Links that a record may lack, as a top-level folder does. It then matches those that lack it
  // too, and pairing it with one that has the link is a conflict.
  optional_parents: List<Text> = [],
}

// What to do when a reused record's link leads to one record in the bundle, and to another at the
// destination, or when a paired record has an optional parent of its key only at the destination.
// Overwriting it unlinks the two records that the destination had linked.
pub type OnConflict = stop | overwrite

// Says which record is which, whatever the keys say. A record that's decided needs no key.
pub data Decisions<Id: Key + Owned> {
  // The destination's record for an identifier of the source, which the bundle needn't have. That
  // record is *taken*, so no key matches it. An earlier plan's `ids` can be used as they are.
  pairings: Map<Id, Id> = Map(),
  // The bundle's records to insert, even if their keys match.
  new: Set<Id> = Set(),
}

// To carry out a plan, make its clears, then its inserts in order, and then its updates.
pub data Plan<Id: Key + Owned> {
  // For each identifier in the bundle or in a pairing, the one that its record has at the
  // destination.
  ids: Map<Id, Id>,
  // This is empty unless the caller asked to overwrite.
  clears: List<Clear<Id>> = [],
  inserts: List<Insert<Id>>,
  updates: List<Update<Id>>,
}

// Removes the link called `name` from the destination's record `id`.
pub data Clear<Id: Owned> { kind: Text, id: Id, name: Text }

// A new record, which is ready for the destination. `source` was its identifier in the bundle.
pub data Insert<Id: Owned> { source: Id, record: Record<Id> }

// Sets the link called `name` on the destination's record `id`.
pub data Update<Id: Owned> { kind: Text, id: Id, name: Text, link: Link<Id> }

// An undecided record of the bundle whose key is ambiguous, or is another undecided record's too.
// `matches` are the destination's untaken records that have that key, in the destination's order.
pub data Question<Id: Owned> { record: Id, matches: List<Id> }

// Why an import can't go ahead. Identifiers are the source's, unless a comment says otherwise.
pub type Problem<Id: Owned> =
  | duplicate_in_bundle(Id)
  | duplicate_in_destination(Id)  // The destination's.
  | dangling_link(record: Id, name: Text, target: Id)
  | several_keys(kind: Text)
  | incomplete_key(record: Id, missing: Text)
  | duplicate_key(first: Id, second: Id)
  | key_loop(List<Id>)
  | ambiguous_key(record: Id, candidates: List<Id>)     // The candidates are the destination's.
  | link_conflict(record: Id, name: Text, current: Id)  // The current target is the destination's.
  | required_loop(List<Id>)
  | out_of_ids(record: Id)
  | id_in_use(Id)  // The supply's.
  // The rest are bad decisions. A pairing's target is the destination's.
  | paired_with_missing(source: Id, target: Id)
  | paired_across_kinds(source: Id, target: Id)
  | paired_twice(first: Id, second: Id, target: Id)
  | paired_and_new(source: Id, target: Id)
  | new_outside_bundle(Id)

Problem<Id: Shown + Owned> is Shown {
  fn text(self) -> Text {
    match self {
      :duplicate_in_bundle(id) => "the bundle has several records with the identifier {id}"
      :duplicate_in_destination(id) =>
        "the destination has several records with the identifier {id}"
      :dangling_link(record, name, target) =>
        "the {name} of record {record} is {target}, which isn't in the bundle"
      :several_keys(kind) => "the kind {kind} has several natural keys"
      :incomplete_key(record, missing) =>
        "record {record} has no {missing}, which its natural key needs"
      :duplicate_key(first, second) => "records {first} and {second} have the same natural key"
      :key_loop(members) => "the natural keys of records {members} depend on each other in a loop"
      :ambiguous_key(record, candidates) =>
        "record {record} matches several at the destination: {candidates}"
      :link_conflict(record, name, current) =>
        "record {record} is already at the destination, with a different {name}: {current}"
      :required_loop(members) => "the required links of records {members} form a loop"
      :out_of_ids(record) => "the supply has no identifier left for record {record}"
      :id_in_use(id) => "the supply offered the identifier {id}, which the destination uses or a new record already has"
      :paired_with_missing(source, target) =>
        "record {source} is paired with {target}, which isn't at the destination"
      :paired_across_kinds(source, target) =>
        "record {source} is paired with {target}, which is of another kind"
      :paired_twice(first, second, target) =>
        "records {first} and {second} are both paired with {target}"
      :paired_and_new(source, target) =>
        "record {source} is both paired with {target} and called new"
      :new_outside_bundle(id) => "record {id} is called new, but isn't in the bundle"
    }
  }
}

// A type of identifier whose values are all as good for one kind of record as for another. A pair
// such as ("task", 7) isn't, so call `plan_with` for those. If a type of yours is, write
// `MyId is transplant.SuitsAnyKind`.
pub trait SuitsAnyKind {
  else "If an identifier can name its table, call `plan_with`, which asks for each by its kind."
}

Int is SuitsAnyKind
i8 is SuitsAnyKind
i16 is SuitsAnyKind
i32 is SuitsAnyKind
i128 is SuitsAnyKind
u8 is SuitsAnyKind
u16 is SuitsAnyKind
u32 is SuitsAnyKind
u64 is SuitsAnyKind
Text is SuitsAnyKind
Uuid is SuitsAnyKind
every wrapper of SuitsAnyKind is SuitsAnyKind {}

// Plans an import. New records take identifiers from the front of `supply`, one for each insert,
// whatever their kinds. So if an identifier names its table, as "task-7" does, use `plan_with`.
//
// With `keep_ids`, a new record keeps its own identifier and takes none, unless the destination has
// that one or links to it. The supply mustn't offer one that's kept.
pub fn plan<Id: SuitsAnyKind + Key + Copy + Owned>(
  bundle: [Record<Id>],
  destination: [Record<Id>],
  supply: [Id],
  keys: [NaturalKey] = [],
  on_conflict: OnConflict = :stop,
  decisions: Decisions<Id> = Decisions {},
  keep_ids: Bool = false,
) -> Plan<Id> fails Problem<Id> {
  claim if succeeds {
    rules.is_right(result, bundle, destination, keys, on_conflict, decisions)
  }

  claim if succeeds { rules.keeps_own_ids(result.inserts, destination, keep_ids) }

  // Its steps depend on neither the supply nor `keep_ids`.
  claim if succeeds and Draft(bundle, destination, keys, on_conflict, decisions) returns drafted {
    drafted.shapes(result, bundle, destination)
  }

  // The list is handed out from the front.
  claim if succeeds {
    every i, insert in rules.renumbered(result.inserts, destination, keep_ids) {
      supply.get(i) == insert.record.id
    }
  }

  // It accepts every good import that has enough identifiers.
  claim every reused: Map<Id, Id> {
    if rules.can_import(reused, bundle, destination, keys, on_conflict, decisions) {
      succeeds == rules.is_enough(supply, bundle, reused, destination, keep_ids)
        and (fails or rules.reuses_just(reused, result))
    }
  }

  draft = Draft(bundle, destination, keys, on_conflict, decisions)
  ids = fresh.from_list(bundle, draft.order, draft.reused, destination, supply, keep_ids)
  draft.finished(
    bundle,
    ids,
    proof_only(destination),
    proof_only(keys),
    proof_only(on_conflict),
    proof_only(decisions),
  )
}

// Like `plan`, for a supply that's a sequence or a generator. `next_id` is given the kind of each
// new record that doesn't keep its identifier, in the order of the inserts, and returns none if it
// has run out. It's called only after all else has been checked, so an import that's refused for
// another reason uses up no identifiers.
pub fn plan_with<Id: Key + Copy + Owned, E>(
  bundle: [Record<Id>],
  destination: [Record<Id>],
  next_id: fn(Str) -> Id? fails E,
  keys: [NaturalKey] = [],
  on_conflict: OnConflict = :stop,
  decisions: Decisions<Id> = Decisions {},
  keep_ids: Bool = false,
) -> Plan<Id> fails Problem<Id> | E {
  claim if succeeds {
    rules.is_right(result, bundle, destination, keys, on_conflict, decisions)
  }

  claim if succeeds { rules.keeps_own_ids(result.inserts, destination, keep_ids) }

  // Its steps depend on neither the supply nor `keep_ids`.
  claim if succeeds and Draft(bundle, destination, keys, on_conflict, decisions) returns drafted {
    drafted.shapes(result, bundle, destination)
  }

  // It accepts every good import unless the supply falls short.
  claim every reused: Map<Id, Id> {
    if rules.can_import(reused, bundle, destination, keys, on_conflict, decisions) {
      if succeeds {
        rules.reuses_just(reused, result)
      } else {
        rules.needed_count(bundle, reused, destination, keep_ids) > 0
      }
    }
  }

  // This is apart from the last claim, which proofs/second_import.stet can only rely on if it
  // names no calls.
  claim every reused: Map<Id, Id> {
    if fails and rules.can_import(reused, bundle, destination, keys, on_conflict, decisions) {
      fresh.supply_fell_short(bundle, reused, destination, keep_ids)
        and 0 < fresh.draw.calls.size <= rules.needed_count(bundle, reused, destination, keep_ids)
    }
  }

  // The supply is asked once for each insert that doesn't keep its identifier, by its kind, and
  // never for an import that's no good.
  claim fresh.draw never called or any reused: Map<Id, Id> {
    rules.can_import(reused, bundle, destination, keys, on_conflict, decisions)
  }

  claim if succeeds {
    fresh.draw.calls.size == rules.renumbered(result.inserts, destination, keep_ids).size
  }

  claim if succeeds {
    every insert in result.inserts {
      rules.keeps_id(insert.source, destination, keep_ids)
        or fresh.was_drawn_for(insert.record.kind, insert.record.id)
    }
  }

  draft = Draft(bundle, destination, keys, on_conflict, decisions)
  ids = fresh.from_calls(bundle, draft.order, draft.reused, destination, next_id, keep_ids)
  draft.finished(
    bundle,
    ids,
    proof_only(destination),
    proof_only(keys),
    proof_only(on_conflict),
    proof_only(decisions),
  )
}

// Lists the records that need a decision, in the bundle's order. A record waits, unlisted, while a
// parent in its key is listed or waiting, so ask again after deciding. Once the list is empty, no
// key is duplicate or ambiguous, but a link conflict or a required loop may still stop the import.
pub fn questions<Id: Key + Copy + Owned>(
  bundle: [Record<Id>],
  destination: [Record<Id>],
  keys: [NaturalKey],
  decisions: Decisions<Id> = Decisions {},
) -> List<Question<Id>> fails Problem<Id> {
  claim never panics
  claim succeeds == rules.can_ask(bundle, destination, keys, decisions)
  claim if succeeds {
    result.is_empty() == rules.has_clear_keys(bundle, destination, keys, decisions)
  }

  found = matching.match_records(Inputs(bundle, destination, keys, decisions), :ask)
  bundle.filter_map(record => Question {
    record: record.id,
    matches: try found.unclear.get(record.id),
  })
}
