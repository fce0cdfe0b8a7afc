// This file is only here for its proofs. A generic function's claims are proved for the types that
// it's called with, so this calls `plan` and `plan_with` with the usual kinds of identifier.

import ./fresh
import ./transplant { NaturalKey, OnConflict, Plan, Record, plan, plan_with }

pub fn by_number(
  bundle: [Record<Int>],
  destination: [Record<Int>],
  supply: [Int],
  keys: [NaturalKey],
  on_conflict: OnConflict,
) -> Plan<Int> {
  plan(bundle, destination, supply, keys, on_conflict)
}

pub fn by_text(
  bundle: [Record<Text>],
  destination: [Record<Text>],
  supply: [Text],
  keys: [NaturalKey],
  on_conflict: OnConflict,
) -> Plan<Text> {
  plan(bundle, destination, supply, keys, on_conflict)
}

pub type Row = (Text, Int)

pub fn by_table_and_number(
  bundle: [Record<Row>],
  destination: [Record<Row>],
  supply: [Row],
  keys: [NaturalKey],
  on_conflict: OnConflict,
) -> Plan<Row> {
  plan(bundle, destination, supply, keys, on_conflict)
}

pub data SupplyDown {}

// A supply about which nothing is known. It may give any answer to each call, or fail.
pub port AnySupply {
  number(kind: Str) -> Int? fails SupplyDown
  text(kind: Str) -> Text? fails SupplyDown
  row(kind: Str) -> Row? fails SupplyDown
}

pub fn by_any_numbers(
  bundle: [Record<Int>],
  destination: [Record<Int>],
  keys: [NaturalKey],
  on_conflict: OnConflict,
) -> Plan<Int> {
  plan_with(bundle, destination, kind => AnySupply.number(kind), keys, on_conflict)
}

pub fn by_any_texts(
  bundle: [Record<Text>],
  destination: [Record<Text>],
  keys: [NaturalKey],
  on_conflict: OnConflict,
) -> Plan<Text> {
  plan_with(bundle, destination, kind => AnySupply.text(kind), keys, on_conflict)
}

pub fn by_any_rows(
  bundle: [Record<Row>],
  destination: [Record<Row>],
  keys: [NaturalKey],
  on_conflict: OnConflict,
) -> Plan<Row> {
  // If each pair starts with its record's kind, no table gets a number that it has, or gets one
  // twice.
  claim if succeeds
      and supply_kept_to_kinds()
      and (every record in destination { record.id.0 == record.kind }) {
    every i, insert in result.inserts {
      (every record in destination { not is_same_row(record, insert.record) })
        and every j in 0..i { not is_same_row(result.inserts[j].record, insert.record) }
    }
  }

  plan_with(bundle, destination, kind => AnySupply.row(kind), keys, on_conflict)
}

spec fn supply_kept_to_kinds() -> Bool {
  every fresh.draw<Row>(kind, _) returned answer {
    if answer is some(id) { id.0 == kind }
  }
}

spec fn is_same_row(a: Record<Row>, b: Record<Row>) -> Bool {
  a.kind == b.kind and a.id.1 == b.id.1
}
