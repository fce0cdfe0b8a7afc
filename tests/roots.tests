// A root is a record whose key has a link to the record itself.

import transplant { Link, NaturalKey, Plan, Record, Update, plan }

const supply: List<Int> = [50, 51]

const by_parent: List<NaturalKey> = [
  NaturalKey { kind: "folder", fields: ["name"], parents: ["parent"] },
]

const by_optional_parent: List<NaturalKey> = [
  NaturalKey { kind: "folder", fields: ["name"], optional_parents: ["parent"] },
]

fn orphan(id: Int, name: Str) -> Record<Int> { Record("folder", id).with_field("name", name) }

fn folder(id: Int, name: Str, parent: Int) -> Record<Int> {
  orphan(id, name).with_link("parent", parent)
}

fn tree() -> List<Record<Int>> { [folder(1, "/", 1), folder(2, "docs", 1)] }

fn inserted(result: Plan<Int>) -> List<Record<Int>> { result.inserts.map(insert => insert.record) }

// `first` is a plan for an empty destination.
fn check_second_import(first: Plan<Int>, bundle: [Record<Int>], keys: [NaturalKey]) {
  var stored = Map.of(inserted(first), record => (record.id, record))
  for update in first.updates { stored[update.id].links[update.name] = update.link }
  expect plan(bundle, stored.values(), [], keys)
    == Plan { ids: first.ids, inserts: [], updates: [] }
}

test "a root is reused if the destination has a root of that name" {
  result = plan(tree(), [folder(7, "/", 7)], supply, by_parent)
  expect result.ids == Map.of_pairs([(1, 7), (2, 50)])
  expect inserted(result) == [folder(50, "docs", 7)] and result.updates.is_empty()
}

test "a new root goes in with its required link, and is found again" {
  result = plan(tree(), [], supply, by_parent)
  expect inserted(result) == [folder(50, "/", 50), folder(51, "docs", 50)]
  expect result.updates.is_empty()
  check_second_import(result, tree(), by_parent)
}

test "a new root's optional link is postponed, and the root is found again" {
  bundle = [
    orphan(1, "/").with_optional_link("parent", 1),
    orphan(2, "docs").with_optional_link("parent", 1),
  ]

  result = plan(bundle, [], supply, by_optional_parent)
  expect inserted(result) == [orphan(50, "/"), orphan(51, "docs").with_optional_link("parent", 50)]

  link = Link { target: 50, is_optional: true }
  expect result.updates == [Update { kind: "folder", id: 50, name: "parent", link }]
  check_second_import(result, bundle, by_optional_parent)
}

test "a root doesn't match a record with another parent, or with none" {
  destination = [folder(6, "top", 6), folder(7, "/", 6), orphan(8, "/")]
  result = plan(tree(), destination, supply, each(by_parent, by_optional_parent))
  expect result.ids == Map.of_pairs([(1, 50), (2, 51)])
}

test "two roots with one name have the same key, on either side" {
  roots = [folder(7, "/", 7), folder(8, "/", 8)]
  expect plan(tree(), roots, supply, by_parent) fails :ambiguous_key(1, [7, 8])

  bundle = [folder(1, "/", 1), folder(2, "/", 2)]
  expect plan(bundle, [], supply, by_parent) fails :duplicate_key(1, 2)
}

test "two records that are each other's parent aren't roots" {
  expect plan([folder(1, "a", 2), folder(2, "b", 1)], [], supply, by_parent) fails :key_loop([1, 2])
}

test "a root and its child of the same name have different keys" {
  bundle = [folder(1, "/", 1), folder(2, "/", 1)]
  root_only = plan(bundle, [folder(7, "/", 7)], supply, by_parent)
  expect root_only.ids == Map.of_pairs([(1, 7), (2, 50)])
  expect inserted(root_only) == [folder(50, "/", 7)]

  expect plan(bundle, [folder(7, "/", 7), folder(8, "/", 7)], supply, by_parent)
    == Plan { ids: Map.of_pairs([(1, 7), (2, 8)]), inserts: [], updates: [] }
}
