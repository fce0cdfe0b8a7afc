// The proof is about calls that return, so this shows that they do.
test "a plan is carried out, and the second import is empty" {
  keys = [NaturalKey { kind: "project" }, NaturalKey { kind: "task", parents: ["project"] }]
  project = Record("project", 1).with_optional_link("pinned", 2)
  bundle = [project, Record("task", 2).with_link("project", 1)]
  destination = [Record("project", 7)]
  first = Import { bundle, destination, keys, choices: Choices {} }
  made = plan(bundle, destination, [8], keys)
  expect carried_out(made, destination) == [
    Record("project", 7).with_optional_link("pinned", 8),
    Record("task", 8).with_link("project", 7),
  ]

  again = Choices<Int> { keep_ids: each(false, true) }
  empty = Plan { ids: made.ids, inserts: [], updates: [] }
  expect again_from_list(made, first, again, []) == empty
  expect again_from_calls(made, first, again, _ => 9) == empty

  // With the kept map, it needs no keys.
  unkeyed = plan(bundle, destination, [8, 9])
  kept = Choices { ..again, decisions: Decisions { pairings: unkeyed.ids } }
  expect again_from_list(unkeyed, Import { ..first, keys: [] }, kept, [])
    == Plan { ids: unkeyed.ids, inserts: [], updates: [] }
}
