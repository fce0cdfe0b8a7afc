// Stet proves a package from the file of this name. Nothing here or in proofs/ runs in a program.
//
// A generic function's claims are proved for the types that it's called with. So this plans, asks
// and starts each of the proofs in proofs/ with the usual kinds of identifier.

import ./fresh
import ./proofs/any_import { Choices, Import }
import ./proofs/cut_short { finish_from_calls, finish_from_lists }
import ./proofs/keeping_ids { compare_from_calls, compare_from_lists }
import ./proofs/second_import { import_twice, import_twice_from_calls }
import ./rules
import ./transplant {
  Decisions, NaturalKey, OnConflict, Plan, Question, Record, plan_with, questions,
}

// Only `plan_with` takes these.
pub type Row = (Text, Int)

pub data SupplyDown {}

// A supply about which nothing is known. It may give any answer to each call, or fail.
pub port AnySupply {
  number(kind: Str) -> Int? fails SupplyDown
  text(kind: Str) -> Text? fails SupplyDown
  row(kind: Str) -> Row? fails SupplyDown
}

// A second import changes nothing.

pub fn import_twice_by_number(
  first: Import<Int>,
  again: Choices<Int>,
  first_list: List<Int>?,
  second_list: List<Int>?,
) -> Plan<Int> {
  import_twice(first, again, first_list, second_list, kind => AnySupply.number(kind))
}

pub fn import_twice_by_text(
  first: Import<Text>,
  again: Choices<Text>,
  first_list: List<Text>?,
  second_list: List<Text>?,
) -> Plan<Text> {
  import_twice(first, again, first_list, second_list, kind => AnySupply.text(kind))
}

pub fn import_twice_by_table_and_number(first: Import<Row>, again: Choices<Row>) -> Plan<Row> {
  import_twice_from_calls(first, again, kind => AnySupply.row(kind))
}

// A plan that's cut short can be finished.

pub fn finish_by_number(first: Import<Int>, count: Size, supply: [Int], later_supply: [Int]) {
  _ = finish_from_lists(first, count, supply, later_supply)
  _ = finish_from_calls(first, count, kind => AnySupply.number(kind))
}

pub fn finish_by_text(first: Import<Text>, count: Size, supply: [Text], later_supply: [Text]) {
  _ = finish_from_lists(first, count, supply, later_supply)
  _ = finish_from_calls(first, count, kind => AnySupply.text(kind))
}

pub fn finish_by_table_and_number(first: Import<Row>, count: Size) {
  _ = finish_from_calls(first, count, kind => AnySupply.row(kind))
}

// Keeping identifiers changes only the numbering.

pub fn compare_keeping_by_number(given: Import<Int>, supply: [Int], other_supply: [Int]) {
  _ = compare_from_lists(given, supply, other_supply)
  _ = compare_from_calls(given, kind => AnySupply.number(kind))
}

pub fn compare_keeping_by_text(given: Import<Text>, supply: [Text], other_supply: [Text]) {
  _ = compare_from_lists(given, supply, other_supply)
  _ = compare_from_calls(given, kind => AnySupply.text(kind))
}

pub fn compare_keeping_by_table_and_number(given: Import<Row>) {
  _ = compare_from_calls(given, kind => AnySupply.row(kind))
}

// The claims of `questions` hold, and it ends.

pub fn ask_by_number(given: Import<Int>) -> List<Question<Int>> { ask(given) }
pub fn ask_by_text(given: Import<Text>) -> List<Question<Text>> { ask(given) }
pub fn ask_by_table_and_number(given: Import<Row>) -> List<Question<Row>> { ask(given) }

fn ask<Id: Key + Copy + Owned>(given: Import<Id>) -> List<Question<Id>> {
  claim terminates

  questions(given.bundle, given.destination, given.keys, given.choices.decisions)
}

// `plan_with` asks its supply just as it says, and gives no table a number twice.

pub fn plan_by_table_and_number(
  bundle: [Record<Row>],
  destination: [Record<Row>],
  keys: [NaturalKey],
  on_conflict: OnConflict,
  decisions: Decisions<Row>,
  keep_ids: Bool,
) -> Plan<Row> {
  // `plan_with` can only claim these of `fresh.draw`. Here they're about the supply itself.
  claim if succeeds {
    AnySupply.row.calls.size == rules.renumbered(result.inserts, destination, keep_ids).size
  }

  claim AnySupply.row never called or any reused: Map<Row, Row> {
    rules.can_import(reused, bundle, destination, keys, on_conflict, decisions)
  }

  // If each pair starts with its record's kind, no table gets a number that it has, or gets one
  // twice.
  claim if succeeds
      and supply_kept_to_kinds()
      and (not keep_ids or every record in bundle { record.id.0 == record.kind })
      and (every record in destination { record.id.0 == record.kind }) {
    every i, insert in result.inserts {
      (every record in destination { not is_same_row(record, insert.record) })
        and every j in 0..i { not is_same_row(result.inserts[j].record, insert.record) }
    }
  }

  plan_with(
    bundle,
    destination,
    kind => AnySupply.row(kind),
    keys,
    on_conflict,
    decisions,
    keep_ids,
  )
}

spec fn supply_kept_to_kinds() -> Bool {
  every fresh.draw<Row>(kind, _) returned answer {
    if answer is some(id) { id.0 == kind }
  }
}

spec fn is_same_row(a: Record<Row>, b: Record<Row>) -> Bool {
  a.kind == b.kind and a.id.1 == b.id.1
}
