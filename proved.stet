// This file is only here for its proofs. A generic function's claims are proved for the types that
// it's called with, so this plans and asks with the usual kinds of identifier.

import ./drafting { Draft }
import ./finishing
import ./fresh
import ./repeating
import ./rules
import ./transplant {
  Decisions, NaturalKey, OnConflict, Plan, Question, Record, SuitsAnyKind, plan, plan_with,
  questions,
}

pub type Row = (Text, Int)

pub data SupplyDown {}

// A supply about which nothing is known. It may give any answer to each call, or fail.
pub port AnySupply {
  number(kind: Str) -> Int? fails SupplyDown
  text(kind: Str) -> Text? fails SupplyDown
  row(kind: Str) -> Row? fails SupplyDown
}

// Two imports of one bundle, which may each be made in any way.
pub data Imports<Id: Key + Owned> {
  bundle: List<Record<Id>>,
  destination: List<Record<Id>>,
  keys: List<NaturalKey>,
  first: Choices<Id>,
  second: Choices<Id>,
}

// With no list, the import calls `plan_with`.
pub data Choices<Id: Key + Owned> {
  supply: List<Id>?,
  on_conflict: OnConflict,
  decisions: Decisions<Id>,
  keep_ids: Bool,
}

pub fn by_number(imports: Imports<Int>) -> Plan<Int> {
  twice(imports, kind => AnySupply.number(kind))
}

pub fn by_text(imports: Imports<Text>) -> Plan<Text> {
  twice(imports, kind => AnySupply.text(kind))
}

// Only `plan_with` takes pairs.
pub fn by_table_and_number(
  bundle: [Record<Row>],
  destination: [Record<Row>],
  keys: [NaturalKey],
  first: OnConflict,
  second: OnConflict,
  decisions: Decisions<Row>,
  again: Decisions<Row>,
  keep_ids: Bool,
  keep_ids_again: Bool,
) -> Plan<Row> {
  claim terminates

  made =
    plan_with(bundle, destination, kind => AnySupply.row(kind), keys, first, decisions, keep_ids)
  repeating.again_from_calls(
    made,
    bundle,
    destination,
    kind => AnySupply.row(kind),
    keys,
    proof_only(first),
    proof_only(decisions),
    second,
    again,
    keep_ids_again,
  )
}

pub fn ask_by_number(imports: Imports<Int>) -> List<Question<Int>> { ask(imports) }
pub fn ask_by_text(imports: Imports<Text>) -> List<Question<Text>> { ask(imports) }
pub fn ask_by_table_and_number(imports: Imports<Row>) -> List<Question<Row>> { ask(imports) }

fn ask<Id: Key + Copy + Owned>(imports: Imports<Id>) -> List<Question<Id>> {
  claim terminates

  questions(imports.bundle, imports.destination, imports.keys, imports.first.decisions)
}

// The claims about the second import are in repeating.stet.
fn twice<Id: SuitsAnyKind + Key + Copy + Owned, E>(
  imports: Imports<Id>,
  next_id: fn(Str) -> Id? fails E,
) -> Plan<Id> {
  claim terminates

  Imports { bundle, destination, keys, first, second } = imports
  made = if first.supply is some(supply) {
    plan(bundle, destination, supply, keys, first.on_conflict, first.decisions, first.keep_ids)
  } else {
    plan_with(
      bundle, destination, next_id, keys, first.on_conflict, first.decisions, first.keep_ids,
    )
  }

  if second.supply is some(supply) {
    repeating.again_from_list(
      made,
      bundle,
      destination,
      supply,
      keys,
      proof_only(first.on_conflict),
      proof_only(first.decisions),
      second.on_conflict,
      second.decisions,
      second.keep_ids,
    )
  } else {
    repeating.again_from_calls(
      made,
      bundle,
      destination,
      next_id,
      keys,
      proof_only(first.on_conflict),
      proof_only(first.decisions),
      second.on_conflict,
      second.decisions,
      second.keep_ids,
    )
  }
}

pub fn finish_by_number(imports: Imports<Int>, count: Size) {
  _ = finish_from_lists(imports, count)
  _ = finish_from_calls(imports, count, kind => AnySupply.number(kind))
}

pub fn finish_by_text(imports: Imports<Text>, count: Size) {
  _ = finish_from_lists(imports, count)
  _ = finish_from_calls(imports, count, kind => AnySupply.text(kind))
}

pub fn finish_by_table_and_number(imports: Imports<Row>, count: Size) {
  _ = finish_from_calls(imports, count, kind => AnySupply.row(kind))
}

// Cuts the first import short after `count` steps, and finishes it from the second one's supply.
// The claims about that are in finishing.stet.
fn finish_from_lists<Id: SuitsAnyKind + Key + Copy + Owned>(
  imports: Imports<Id>,
  count: Size,
) -> List<Record<Id>>? {
  Imports { bundle, destination, keys, first, second } = imports
  Choices { on_conflict, decisions, keep_ids, .. } = first
  made = plan(bundle, destination, try first.supply, keys, on_conflict, decisions, keep_ids)
  cut = finishing.cut_short(
    made,
    count,
    proof_only(bundle),
    destination,
    proof_only(keys),
    proof_only(on_conflict),
    proof_only(decisions),
  )
  rest = plan(bundle, cut.partial, try second.supply, keys, on_conflict, cut.rest, keep_ids)
  cut.finished(
    rest,
    proof_only(made.ids),
    proof_only(bundle),
    proof_only(destination),
    proof_only(keys),
    proof_only(on_conflict),
  )
}

// The same, by `plan_with`.
fn finish_from_calls<Id: Key + Copy + Owned, E>(
  imports: Imports<Id>,
  count: Size,
  next_id: fn(Str) -> Id? fails E,
) -> List<Record<Id>> {
  Imports { bundle, destination, keys, first, .. } = imports
  Choices { on_conflict, decisions, keep_ids, .. } = first
  made = plan_with(bundle, destination, next_id, keys, on_conflict, decisions, keep_ids)
  cut = finishing.cut_short(
    made,
    count,
    proof_only(bundle),
    destination,
    proof_only(keys),
    proof_only(on_conflict),
    proof_only(decisions),
  )
  rest = plan_with(bundle, cut.partial, next_id, keys, on_conflict, cut.rest, keep_ids)
  cut.finished(
    rest,
    proof_only(made.ids),
    proof_only(bundle),
    proof_only(destination),
    proof_only(keys),
    proof_only(on_conflict),
  )
}

pub fn compare_by_number(imports: Imports<Int>) {
  _ = compare_from_lists(imports)
  _ = compare_from_calls(imports, kind => AnySupply.number(kind))
}

pub fn compare_by_text(imports: Imports<Text>) {
  _ = compare_from_lists(imports)
  _ = compare_from_calls(imports, kind => AnySupply.text(kind))
}

pub fn compare_by_table_and_number(imports: Imports<Row>) {
  _ = compare_from_calls(imports, kind => AnySupply.row(kind))
}

// Plans the first import without `keep_ids`, and then with it, from the second one's supply. Both
// plans start by making this same draft, which is made here so that the proof can name it.
fn compare_from_lists<Id: SuitsAnyKind + Key + Copy + Owned>(
  imports: Imports<Id>,
) -> (Plan<Id>, Plan<Id>)? {
  claim if succeeds and result is some(plans) {
    rules.have_the_same_steps(plans.0, plans.1, imports.destination)
  }

  Imports { bundle, destination, keys, first, second } = imports
  Choices { on_conflict, decisions, .. } = first
  _draft = Draft(bundle, destination, keys, on_conflict, decisions)
  usual = plan(bundle, destination, try first.supply, keys, on_conflict, decisions)
  kept = plan(bundle, destination, try second.supply, keys, on_conflict, decisions, keep_ids: true)
  proof drafting.shapes_alike(_draft, usual, kept, bundle, destination)
  (usual, kept)
}

// The same, by `plan_with`.
fn compare_from_calls<Id: Key + Copy + Owned, E>(
  imports: Imports<Id>,
  next_id: fn(Str) -> Id? fails E,
) -> (Plan<Id>, Plan<Id>) {
  claim if succeeds {
    rules.have_the_same_steps(result.0, result.1, imports.destination)
  }

  Imports { bundle, destination, keys, first, .. } = imports
  Choices { on_conflict, decisions, .. } = first
  _draft = Draft(bundle, destination, keys, on_conflict, decisions)
  usual = plan_with(bundle, destination, next_id, keys, on_conflict, decisions)
  kept = plan_with(bundle, destination, next_id, keys, on_conflict, decisions, keep_ids: true)
  proof drafting.shapes_alike(_draft, usual, kept, bundle, destination)
  (usual, kept)
}

pub fn by_each_tables_numbers(
  bundle: [Record<Row>],
  destination: [Record<Row>],
  keys: [NaturalKey],
  on_conflict: OnConflict,
  decisions: Decisions<Row>,
  keep_ids: Bool,
) -> Plan<Row> {
  // `plan_with` can only claim these of `fresh.draw`. Here they're about the supply itself.
  claim if succeeds {
    AnySupply.row.calls.size == rules.renumbered(result.inserts, destination, keep_ids).size
  }

  claim AnySupply.row never called or any reused: Map<Row, Row> {
    rules.can_import(reused, bundle, destination, keys, on_conflict, decisions)
  }

  // If each pair starts with its record's kind, no table gets a number that it has, or gets one
  // twice.
  claim if succeeds
      and supply_kept_to_kinds()
      and (not keep_ids or every record in bundle { record.id.0 == record.kind })
      and (every record in destination { record.id.0 == record.kind }) {
    every i, insert in result.inserts {
      (every record in destination { not is_same_row(record, insert.record) })
        and every j in 0..i { not is_same_row(result.inserts[j].record, insert.record) }
    }
  }

  plan_with(
    bundle,
    destination,
    kind => AnySupply.row(kind),
    keys,
    on_conflict,
    decisions,
    keep_ids,
  )
}

spec fn supply_kept_to_kinds() -> Bool {
  every fresh.draw<Row>(kind, _) returned answer {
    if answer is some(id) { id.0 == kind }
  }
}

spec fn is_same_row(a: Record<Row>, b: Record<Row>) -> Bool {
  a.kind == b.kind and a.id.1 == b.id.1
}
