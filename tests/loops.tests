import transplant { Link, NaturalKey, Plan, Record, Update, plan }
import ./helpers/tracker { inserted, supply }

fn long_supply() -> List<Int> { List.filled_by(200, n => 1000 + n) }

fn order_of(result: Plan<Int>) -> List<Int> { result.inserts.map(insert => insert.source) }

fn postponed(result: Plan<Int>) -> List<Text> { result.updates.map(update => update.name) }

test "a loop of required links stops the import, and names only its members" {
  bundle = [
    Record("note", 1).with_link("about", 2),
    Record("hen", 2).with_link("egg", 3),
    Record("egg", 3).with_link("hen", 2),
  ]

  expect plan(bundle, [], [7, 8, 9]) fails :required_loop([2, 3])
}

test "a required link to the record itself is inserted with it" {
  result = plan([Record("user", 1).with_link("creator", 1)], [], [7])
  expect result.inserts[0].record == Record("user", 7).with_link("creator", 7)
}

test "a loop is broken at its optional link, whichever record is listed first" {
  var bundle = [
    Record("project", 1).with_optional_link("pinned", 2),
    Record("task", 2).with_link("project", 1),
  ]

  if each(false, true) { bundle.reverse() }
  result = plan(bundle, [], supply)
  expect inserted(result) == [Record("project", 50), Record("task", 51).with_link("project", 50)]

  link = Link { target: 51, is_optional: true }
  expect result.updates == [Update { kind: "project", id: 50, name: "pinned", link }]
}

test "an optional link that's on no loop goes in with its record" {
  result = plan([Record("task", 1).with_optional_link("owner", 2), Record("user", 2)], [], supply)
  expect result.inserts[1].record == Record("task", 51).with_optional_link("owner", 50)
  expect result.updates.is_empty()
}

test "links into a loop and out of it aren't postponed" {
  bundle = [
    Record("note", 1).with_optional_link("about", 2),
    Record("project", 2).with_optional_link("pinned", 3).with_optional_link("owner", 4),
    Record("task", 3).with_link("project", 2),
    Record("user", 4),
  ]

  result = plan(bundle, [], long_supply())
  expect order_of(result) == [4, 2, 3, 1] and postponed(result) == ["pinned"]
}

test "a ring needs only one link postponed" {
  ring = List.filled_by(5, n => Record("seat", n).with_optional_link("left", (n + 1) % 5))
  expect postponed(plan(ring, [], long_supply())) == ["left"]
}

test "an optional link to the record itself is postponed" {
  result = plan([Record("user", 1).with_optional_link("boss", 1)], [], supply)
  expect result.inserts[0].record == Record("user", 50) and postponed(result) == ["boss"]
}

test "a bundle that lists each record after those that it links to keeps its order" {
  bundle = [Record("user", 3), Record("project", 1), Record("task", 2).with_link("owner", 3)]
  expect order_of(plan(bundle, [], supply)) == [3, 1, 2]
}

test "a lone loop is broken at a link in a natural key only if nothing else on it can wait" {
  keys = [NaturalKey { kind: "page", optional_parents: ["book"] }]
  page = Record("page", 1).with_optional_link("book", 2)
  var bundle = [page, Record("book", 2).with_optional_link("cover", 1)]
  if each(false, true) { bundle.reverse() }
  expect postponed(plan(bundle, [], supply, keys)) == ["cover"]

  expect postponed(plan([page, Record("book", 2).with_link("cover", 1)], [], supply, keys))
    == ["book"]
}

// Project 0 links to its last task. Each of 100 tasks links to the project and the task before.
fn project_with_tasks() -> List<Record<Int>> {
  var bundle: List<Record<Int>> = [Record("project", 0).with_optional_link("last", 100)]
  for id in 1..=100 {
    task = Record("task", id).with_optional_link("project", 0)
    bundle.push(if id == 1 { task } else { task.with_optional_link("after", id - 1) })
  }

  bundle
}

test "a chain of tasks needs one update, in the order that it was made or in reverse" {
  var bundle = project_with_tasks()
  if each(false, true) { bundle.reverse() }
  result = plan(bundle, [], long_supply())
  expect result.inserts.size == 101 and postponed(result) == ["last"]
}

test "a group's order counts even if it requires a record that's listed after it" {
  var bundle = project_with_tasks()
  for id in 1..=100 { bundle[id].links["owner"] = Link { target: 101 } }
  bundle.push(Record("user", 101))
  result = plan(bundle, [], long_supply())
  expect result.inserts.size == 102 and postponed(result) == ["last"]
}

fn named_page(id: Int) -> Record<Int> { Record("page", id).with_field("name", "page {id}") }

const page_keys: List<NaturalKey> = [
  NaturalKey { kind: "page", fields: ["name"], optional_parents: ["in"] },
]

test "no more links in keys are postponed than the bundle's order would" {
  bundle = [
    named_page(2).with_optional_link("in", 1),
    named_page(0).with_link("needs", 2),
    named_page(1).with_link("needs", 2).with_optional_link("in", 0),
  ]

  result = plan(bundle, [], supply, page_keys)
  expect order_of(result) == [2, 0, 1]

  link = Link { target: 52, is_optional: true }
  expect result.updates == [Update { kind: "page", id: 50, name: "in", link }]
}

test "each group takes the better order, whether or not that's the listed one" {
  var bundle = project_with_tasks()
  for n in 0..5 {
    bundle.push(Record("seat", 200 + n).with_optional_link("left", 200 + (n + 1) % 5))
  }

  expect postponed(plan(bundle, [], long_supply())) == ["last", "left"]
}

test "a group's listed order gives way to a link in a key that needn't be postponed" {
  // Page 3 is listed before the page that it's in, and only an optional link leads back to it.
  bundle = [
    named_page(3).with_optional_link("in", 2),
    named_page(2).with_optional_link("in", 1).with_optional_link("see", 3),
    named_page(0).with_link("needs", 2),
    named_page(1).with_link("needs", 2).with_optional_link("in", 0),
  ]

  result = plan(bundle, [], long_supply(), page_keys)
  expect order_of(result) == [2, 3, 0, 1] and postponed(result) == ["in", "see"]
}
