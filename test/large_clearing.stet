// Moves every folder of a large chain to the top level, by a kept map, which would show up any
// quadratic work in listing the links to clear.

import transplant { Decisions, NaturalKey, Plan, Record }

const count = 500_000

fn main() -> u8 {
  keys = [NaturalKey { kind: "folder", fields: ["name"], optional_parents: ["in"] }]
  bundle = List.filled_by(count, id => Record("folder", id).with_field("name", "{id}"))
  var destination = bundle.map(record => record.with_optional_link("in", record.id - 1))
  kept = Decisions { pairings: Map.of(bundle, record => (record.id, record.id)) }
  first = transplant.plan(bundle, destination, [], keys, :overwrite, kept)

  // Each folder's identifier is its position.
  for clear in first.clears { _ = destination[clear.id].links.swap_remove(clear.name) }
  second = transplant.plan_with(bundle, destination, _ => none, keys, :stop, kept)

  Console.print("{first.clears.size} clears, and then {second.clears.size}")
  is_first_right = first.clears.size == count and destination == bundle
  if is_first_right and second == Plan { ids: first.ids, inserts: [], updates: [] } { 0 } else { 1 }
}
