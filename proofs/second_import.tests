// The proof is about calls that return, so this shows that they do.
test "a plan is carried out, and the second import is empty" {
  keys = [NaturalKey { kind: "project" }, NaturalKey { kind: "task", parents: ["project"] }]
  project = Record("project", 1).with_optional_link("pinned", 2)
  bundle = [project, Record("task", 2).with_link("project", 1)]
  destination = [Record("project", 7)]
  first = plan(bundle, destination, [8], keys)
  expect carried_out(first, destination) == [
    Record("project", 7).with_optional_link("pinned", 8),
    Record("task", 8).with_link("project", 7),
  ]

  keep_ids = each(false, true)
  empty = Plan { ids: first.ids, inserts: [], updates: [] }
  expect again_from_list(
    first,
    bundle,
    destination,
    [],
    keys,
    proof_only(OnConflict.stop),
    proof_only(Decisions {}),
    :stop,
    Decisions {},
    keep_ids,
  ) == empty
  expect again_from_calls(
    first,
    bundle,
    destination,
    _ => 9,
    keys,
    proof_only(OnConflict.stop),
    proof_only(Decisions {}),
    :stop,
    Decisions {},
    keep_ids,
  ) == empty

  // With the kept map, it needs no keys.
  unkeyed = plan(bundle, destination, [8, 9])
  kept = Decisions { pairings: unkeyed.ids }
  expect again_from_list(
    unkeyed,
    bundle,
    destination,
    [],
    [],
    proof_only(OnConflict.stop),
    proof_only(Decisions {}),
    :stop,
    kept,
    keep_ids,
  ) == Plan { ids: unkeyed.ids, inserts: [], updates: [] }
}
