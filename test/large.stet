// Imports a large bundle twice. Its folders are nested as deeply as they can be, listed children
// first, and all on one loop, which would show up any recursion or quadratic work.

import transplant { NaturalKey, Record }

const count = 500_000

fn folder(id: Int) -> Record<Int> {
  var record = Record("folder", id).with_field("name", "folder {id % 10}")
  if id > 0 { record = record.with_optional_link("inside", id - 1) }
  record.with_optional_link("next", (id + 1) % count)
}

fn main() -> u8 {
  keys = [NaturalKey { kind: "folder", fields: ["name"], optional_parents: ["inside"] }]
  bundle = List.filled_by(count, n => folder(count - 1 - n))
  first = transplant.plan(bundle, [], List.filled_by(count, n => n), keys)

  // Each folder gets its position in the order as its identifier.
  var destination = first.inserts.map(insert => insert.record)
  for update in first.updates { destination[update.id].links[update.name] = update.link }
  second = transplant.plan(bundle, destination, [], keys)

  Console.print("first: {first.inserts.size} inserts, {first.updates.size} updates")
  Console.print("second: {second.inserts.size} inserts, {second.updates.size} updates")
  is_first_right = first.inserts.size == count and first.updates.size == count - 1
  is_second_right = second.ids == first.ids and second.updates.is_empty()
  if is_first_right and is_second_right { 0 } else { 1 }
}
