// This file is only here for its proofs. A generic function's claims are proved for the types that
// it's called with, so this calls `plan` with the usual kinds of identifier.

import ./transplant { NaturalKey, OnConflict, Plan, Record, plan }

pub fn by_number(
  bundle: [Record<Int>],
  destination: [Record<Int>],
  supply: [Int],
  keys: [NaturalKey],
  on_conflict: OnConflict,
) -> Plan<Int> {
  plan(bundle, destination, supply, keys, on_conflict)
}

pub fn by_text(
  bundle: [Record<Text>],
  destination: [Record<Text>],
  supply: [Text],
  keys: [NaturalKey],
  on_conflict: OnConflict,
) -> Plan<Text> {
  plan(bundle, destination, supply, keys, on_conflict)
}

pub type Row = (Text, Int)

pub fn by_table_and_number(
  bundle: [Record<Row>],
  destination: [Record<Row>],
  supply: [Row],
  keys: [NaturalKey],
  on_conflict: OnConflict,
) -> Plan<Row> {
  plan(bundle, destination, supply, keys, on_conflict)
}
