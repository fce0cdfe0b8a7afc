// Stet proves a package from the file of this name. Nothing here or in proofs/ runs in a program.
//
// A generic function's claims are proved for the types that it's called with. So this plans, asks
// and starts each of the proofs in proofs/ with the usual kinds of identifier.

import ./fresh
import ./proofs/any_import { Imports }
import ./proofs/cut_short { finish_from_calls, finish_from_lists }
import ./proofs/keeping_ids { compare_from_calls, compare_from_lists }
import ./proofs/second_import { twice }
import ./rules
import ./transplant {
  Decisions, NaturalKey, OnConflict, Plan, Question, Record, plan_with, questions,
}

pub type Row = (Text, Int)

pub data SupplyDown {}

// A supply about which nothing is known. It may give any answer to each call, or fail.
pub port AnySupply {
  number(kind: Str) -> Int? fails SupplyDown
  text(kind: Str) -> Text? fails SupplyDown
  row(kind: Str) -> Row? fails SupplyDown
}

pub fn by_number(imports: Imports<Int>) -> Plan<Int> {
  twice(imports, kind => AnySupply.number(kind))
}

pub fn by_text(imports: Imports<Text>) -> Plan<Text> {
  twice(imports, kind => AnySupply.text(kind))
}

// Only `plan_with` takes pairs.
pub fn by_table_and_number(
  bundle: [Record<Row>],
  destination: [Record<Row>],
  keys: [NaturalKey],
  first: OnConflict,
  second: OnConflict,
  decisions: Decisions<Row>,
  again: Decisions<Row>,
  keep_ids: Bool,
  keep_ids_again: Bool,
) -> Plan<Row> {
  claim terminates

  made =
    plan_with(bundle, destination, kind => AnySupply.row(kind), keys, first, decisions, keep_ids)
  second_import.again_from_calls(
    made,
    bundle,
    destination,
    kind => AnySupply.row(kind),
    keys,
    proof_only(first),
    proof_only(decisions),
    second,
    again,
    keep_ids_again,
  )
}

pub fn ask_by_number(imports: Imports<Int>) -> List<Question<Int>> { ask(imports) }
pub fn ask_by_text(imports: Imports<Text>) -> List<Question<Text>> { ask(imports) }
pub fn ask_by_table_and_number(imports: Imports<Row>) -> List<Question<Row>> { ask(imports) }

fn ask<Id: Key + Copy + Owned>(imports: Imports<Id>) -> List<Question<Id>> {
  claim terminates

  questions(imports.bundle, imports.destination, imports.keys, imports.first.decisions)
}

pub fn finish_by_number(imports: Imports<Int>, count: Size) {
  _ = finish_from_lists(imports, count)
  _ = finish_from_calls(imports, count, kind => AnySupply.number(kind))
}

pub fn finish_by_text(imports: Imports<Text>, count: Size) {
  _ = finish_from_lists(imports, count)
  _ = finish_from_calls(imports, count, kind => AnySupply.text(kind))
}

pub fn finish_by_table_and_number(imports: Imports<Row>, count: Size) {
  _ = finish_from_calls(imports, count, kind => AnySupply.row(kind))
}

pub fn compare_by_number(imports: Imports<Int>) {
  _ = compare_from_lists(imports)
  _ = compare_from_calls(imports, kind => AnySupply.number(kind))
}

pub fn compare_by_text(imports: Imports<Text>) {
  _ = compare_from_lists(imports)
  _ = compare_from_calls(imports, kind => AnySupply.text(kind))
}

pub fn compare_by_table_and_number(imports: Imports<Row>) {
  _ = compare_from_calls(imports, kind => AnySupply.row(kind))
}

pub fn by_each_tables_numbers(
  bundle: [Record<Row>],
  destination: [Record<Row>],
  keys: [NaturalKey],
  on_conflict: OnConflict,
  decisions: Decisions<Row>,
  keep_ids: Bool,
) -> Plan<Row> {
  // `plan_with` can only claim these of `fresh.draw`. Here they're about the supply itself.
  claim if succeeds {
    AnySupply.row.calls.size == rules.renumbered(result.inserts, destination, keep_ids).size
  }

  claim AnySupply.row never called or any reused: Map<Row, Row> {
    rules.can_import(reused, bundle, destination, keys, on_conflict, decisions)
  }

  // If each pair starts with its record's kind, no table gets a number that it has, or gets one
  // twice.
  claim if succeeds
      and supply_kept_to_kinds()
      and (not keep_ids or every record in bundle { record.id.0 == record.kind })
      and (every record in destination { record.id.0 == record.kind }) {
    every i, insert in result.inserts {
      (every record in destination { not is_same_row(record, insert.record) })
        and every j in 0..i { not is_same_row(result.inserts[j].record, insert.record) }
    }
  }

  plan_with(
    bundle,
    destination,
    kind => AnySupply.row(kind),
    keys,
    on_conflict,
    decisions,
    keep_ids,
  )
}

spec fn supply_kept_to_kinds() -> Bool {
  every fresh.draw<Row>(kind, _) returned answer {
    if answer is some(id) { id.0 == kind }
  }
}

spec fn is_same_row(a: Record<Row>, b: Record<Row>) -> Bool {
  a.kind == b.kind and a.id.1 == b.id.1
}
