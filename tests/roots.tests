// A root is a record whose key has a link to the record itself.

import transplant { Link, NaturalKey, Plan, Record, Update, plan }
import ./helpers/tracker { carried_out, folder, inserted, keys, section, supply, top_folder }

fn tree() -> List<Record<Int>> { [section(1, "/", 1), section(2, "docs", 1)] }

// `first` is a plan for an empty destination.
fn check_second_import(first: Plan<Int>, bundle: [Record<Int>]) {
  expect plan(bundle, carried_out(first, []), [], keys)
    == Plan { ids: first.ids, inserts: [], updates: [] }
}

test "a root is reused if the destination has a root of that name" {
  result = plan(tree(), [section(7, "/", 7)], supply, keys)
  expect result.ids == Map.of_pairs([(1, 7), (2, 50)])
  expect inserted(result) == [section(50, "docs", 7)] and result.updates.is_empty()
}

test "a new root goes in with its required link, and is found again" {
  result = plan(tree(), [], supply, keys)
  expect inserted(result) == [section(50, "/", 50), section(51, "docs", 50)]
  expect result.updates.is_empty()
  check_second_import(result, tree())
}

test "a new root's optional link is postponed, and the root is found again" {
  bundle = [folder(1, "/", 1), folder(2, "docs", 1)]
  result = plan(bundle, [], supply, keys)
  expect inserted(result) == [top_folder(50, "/"), folder(51, "docs", 50)]

  link = Link { target: 50, is_optional: true }
  expect result.updates == [Update { kind: "folder", id: 50, name: "in", link }]
  check_second_import(result, bundle)
}

test "a root doesn't match a record with another parent, or with none" {
  orphan = Record("section", 8).with_field("name", "/")
  by_optional_parent: List<NaturalKey> = [
    NaturalKey { kind: "section", fields: ["name"], optional_parents: ["in"] },
  ]
  destination = [section(6, "top", 6), section(7, "/", 6), orphan]
  result = plan(tree(), destination, supply, each(keys, by_optional_parent))
  expect result.ids == Map.of_pairs([(1, 50), (2, 51)])
}

test "two roots with one name have the same key, on either side" {
  roots = [section(7, "/", 7), section(8, "/", 8)]
  expect plan(tree(), roots, supply, keys) fails :ambiguous_key(1, [7, 8])

  bundle = [section(1, "/", 1), section(2, "/", 2)]
  expect plan(bundle, [], supply, keys) fails :duplicate_key(1, 2)
}

test "two records that are each other's parent aren't roots" {
  expect plan([section(1, "a", 2), section(2, "b", 1)], [], supply, keys) fails :key_loop([1, 2])
}

test "a root and its child of the same name have different keys" {
  bundle = [section(1, "/", 1), section(2, "/", 1)]
  root_only = plan(bundle, [section(7, "/", 7)], supply, keys)
  expect root_only.ids == Map.of_pairs([(1, 7), (2, 50)])
  expect inserted(root_only) == [section(50, "/", 7)]

  expect plan(bundle, [section(7, "/", 7), section(8, "/", 7)], supply, keys)
    == Plan { ids: Map.of_pairs([(1, 7), (2, 8)]), inserts: [], updates: [] }
}
