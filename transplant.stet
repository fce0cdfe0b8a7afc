// Rewrites a bundle of linked records for a new destination, whose identifiers may overlap with the
// bundle's. It only works out a plan, and the caller carries that out.

pub module

import ./fresh
import ./ordering
import ./records
import ./rewriting

// An Id tells a record from all the others on its side, whatever their kinds. Where each table has
// its own numbers, use a pair such as ("task", 7).
pub data Record<Id: Owned> {
  kind: Text,
  id: Id,
  fields: Map<Text, Text> = Map(),
  links: Map<Text, Link<Id>> = Map(),
}

pub data Link<Id: Owned> { target: Id, is_optional: Bool = false }

pub fn Record.new(take kind: Text, take id: Id) -> Record<Id> { Record { kind, id } }

pub fn Record.with_field(take self, name: Str, take value: Text) -> Record<Id> {
  @fields[name] = value
  self
}

// Adds a link that the record can't be inserted without.
pub fn Record.with_link(take self, name: Str, take target: Id) -> Record<Id> {
  @links[name] = Link { target }
  self
}

// Adds a link that can be filled in after the record is inserted, like a column that allows null.
pub fn Record.with_optional_link(take self, name: Str, take target: Id) -> Record<Id> {
  @links[name] = Link { target, is_optional: true }
  self
}

// To carry out a plan, make its inserts in order, and then its updates.
pub data Plan<Id: Key + Owned> {
  // For each identifier in the bundle, the one that its record has at the destination.
  ids: Map<Id, Id>,
  inserts: List<Insert<Id>>,
  updates: List<Update<Id>>,
}

// A new record, which is ready for the destination. `source` was its identifier in the bundle.
pub data Insert<Id: Owned> { source: Id, record: Record<Id> }

// Sets the link called `name` on the destination's record `id`.
pub data Update<Id: Owned> { kind: Text, id: Id, name: Text, link: Link<Id> }

// Why an import can't go ahead. `record` and the members of a loop are the bundle's identifiers.
pub type Problem<Id: Owned> =
  | duplicate_in_bundle(Id)
  | duplicate_in_destination(Id)
  | dangling_link(record: Id, name: Text, target: Id)
  | required_loop(List<Id>)
  | out_of_ids(record: Id)
  | id_in_use(Id)

Problem<Id: Shown + Owned> is Shown {
  fn text(self) -> Text {
    match self {
      :duplicate_in_bundle(id) => "the bundle has several records with the identifier {id}"
      :duplicate_in_destination(id) =>
        "the destination has several records with the identifier {id}"
      :dangling_link(record, name, target) =>
        "the {name} of record {record} is {target}, which isn't in the bundle"
      :required_loop(members) => "the required links of records {members} form a loop"
      :out_of_ids(record) => "the supply has no identifier left for record {record}"
      :id_in_use(id) => "the supply offered the identifier {id}, which is in use"
    }
  }
}

// Plans an import. New records take identifiers from the front of `supply`, one for each insert.
pub fn plan<Id: Key + Copy + Owned>(
  bundle: [Record<Id>],
  destination: [Record<Id>],
  supply: [Id],
) -> Plan<Id> fails Problem<Id> {
  positions = records.index_bundle(bundle)
  _ = records.index_destination(destination)
  order = ordering.insertion_order(bundle, positions)
  ids = fresh.assign(bundle, order, destination, supply)
  rewriting.rewrite(bundle, order, ids)
}
