// Imports a large chain of records into a destination that has every other one of their
// identifiers, which would show up any quadratic work in keeping the rest.

import transplant { Record }

const count = 500_000

fn main() -> u8 {
  bundle = List.filled_by(count, id => Record("comment", id).with_link("after", max(id - 1, 0)))
  destination = List.filled_by(count / 2, n => Record("user", 2 * n))
  supply = List.filled_by(count, n => count + n)
  from_list = transplant.plan(bundle, destination, supply, keep_ids: true)

  var unused = supply.reversed()
  from_calls = transplant.plan_with(bundle, destination, _ => unused.pop(), keep_ids: true)

  asked = supply.size - unused.size
  kept = from_list.ids.count((source, id) => source == id)
  Console.print("{kept} kept, {asked} drawn")
  if kept == count / 2 and asked == count / 2 and from_calls == from_list { 0 } else { 1 }
}
