import transplant { Link, NaturalKey, Record, Update, plan }
import ./helpers/tracker {
  folder, inserted, keys, loose_task, only_maps, project, supply, task, top_folder, user,
}

fn person(id: Int, name: Str, surname: Str) -> Record<Int> {
  Record("person", id).with_field("name", name).with_field("surname", surname)
}

test "a name is matched within the parent's match, and not within the parent's old number" {
  bundle = [task(3, "Fuel", 1), task(4, "Launch", 1), project(1, "Apollo")]
  destination = [project(1, "Gemini"), project(2, "Apollo"), task(3, "Fuel", 1), task(5, "Fuel", 2)]
  result = plan(bundle, destination, supply, keys)
  expect result.ids == Map.of_pairs([(1, 2), (3, 5), (4, 50)])
  expect inserted(result) == [task(50, "Launch", 2)]
  expect result.updates.is_empty()
}

test "the children of a new parent are new" {
  destination = [project(1, "Gemini"), task(2, "Fuel", 1)]
  result = plan([project(1, "Apollo"), task(2, "Fuel", 1)], destination, supply, keys)
  expect result.ids == Map.of_pairs([(1, 50), (2, 51)])
}

test "a record with no parent matches only one with no parent" {
  folders = [top_folder(1, "docs"), folder(2, "docs", 1)]
  expect plan([top_folder(2, "docs")], folders, supply, keys).ids[2] == 1
  expect plan(folders, [top_folder(7, "docs")], supply, keys).ids[2] == 50
}

test "records don't match across kinds, without a key, or by running their fields together" {
  bundle = [project(1, "Apollo"), Record("note", 2).with_field("name", "Hi"), person(3, "ab", "c")]

  destination = [
    top_folder(1, "Apollo"),
    Record("note", 2).with_field("name", "Hi"),
    person(3, "a", "bc"),
  ]

  by_full_name = NaturalKey { kind: "person", fields: ["name", "surname"] }
  expect plan(bundle, destination, supply, keys + [by_full_name]).inserts.size == 3
}

test "a key that matches several destination records stops the import" {
  destination = [project(7, "Apollo"), project(8, "Gemini"), project(9, "Apollo")]
  expect plan([project(1, "Apollo")], destination, supply, keys) fails :ambiguous_key(1, [7, 9])
  expect plan([project(1, "Gemini")], destination, supply, keys).ids[1] == 8
}

test "two records of the bundle can't have the same key" {
  bundle = [project(1, "Apollo"), task(2, "Fuel", 1), task(3, "Fuel", 1)]
  expect plan(bundle, [], supply, keys) fails :duplicate_key(2, 3)
}

test "an incomplete key is refused in the bundle, and matches nothing at the destination" {
  expect plan([Record("project", 1)], [], supply, keys) fails :incomplete_key(1, "name")
  expect plan([loose_task(1, "Fuel")], [], supply, keys) fails :incomplete_key(1, "project")
  expect plan([project(1, "")], [Record("project", 7)], supply, keys).ids[1] == 50
}

test "a destination record whose field is spelled differently matches nothing" {
  destination = [Record("project", 7).with_field("Name", "Apollo")]
  expect plan([project(1, "Apollo")], destination, supply, keys).ids[1] == 50
}

test "a key with no parts matches any record of its kind" {
  no_parts = [NaturalKey { kind: "user" }]
  expect plan([user(1, "Ann")], [user(7, "Bob")], supply, no_parts) == only_maps([(1, 7)])

  others = [user(7, "Bob"), user(8, "Cy")]
  expect plan([user(1, "Ann")], others, supply, no_parts) fails :ambiguous_key(1, [7, 8])
}

test "a kind has at most one key" {
  twice = [NaturalKey { kind: "project", fields: ["name"] }, NaturalKey { kind: "project" }]
  expect plan([project(1, "Apollo")], [], supply, twice) fails :several_keys("project")
}

test "two records can't be each other's ancestor" {
  expect plan([folder(1, "a", 2), folder(2, "b", 1)], [], supply, keys) fails :key_loop([1, 2])
}

test "a reused record gains the links that it lacks" {
  bundle = [project(1, "Apollo").with_optional_link("pinned", 2), task(2, "Fuel", 1)]
  result = plan(bundle, [project(7, "Apollo")], supply, keys)
  link = Link { target: 50, is_optional: true }
  expect result.updates == [Update { kind: "project", id: 7, name: "pinned", link }]
}

test "a reused record that links somewhere else stops the import, unless it may be overwritten" {
  bundle = [project(1, "Apollo").with_optional_link("pinned", 2), task(2, "Fuel", 1)]
  destination = [project(7, "Apollo").with_optional_link("pinned", 2), task(2, "Launch", 7)]
  expect plan(bundle, destination, supply, keys) fails :link_conflict(1, "pinned", 2)

  link = Link { target: 50, is_optional: true }
  result = plan(bundle, destination, supply, keys, on_conflict: :overwrite)
  expect result.updates == [Update { kind: "project", id: 7, name: "pinned", link }]
}

test "a loop of required links is no obstacle if it passes through a reused record" {
  bundle = [project(1, "Apollo").with_link("first", 2), task(2, "Fuel", 1)]
  expect plan(bundle, [], supply, keys) fails :required_loop([1, 2])
  expect plan(bundle, [project(7, "Apollo")], supply, keys).inserts[0].record == task(50, "Fuel", 7)
}

test "a key may name a kind or an optional parent that no record has" {
  unused = [
    NaturalKey { kind: "porject", fields: ["name"] },
    NaturalKey { kind: "task", fields: ["title"], optional_parents: ["porject"] },
  ]

  bundle = [project(1, "Apollo"), task(2, "Fuel", 1)]
  destination = [project(7, "Apollo"), loose_task(8, "Fuel")]
  expect plan(bundle, destination, supply, unused).ids == Map.of_pairs([(1, 50), (2, 8)])
}

test "links from the two sides may form a loop together" {
  bundle = [project(1, "Apollo"), project(2, "Gemini").with_optional_link("after", 1)]
  destination = [project(7, "Apollo").with_optional_link("after", 8), project(8, "Gemini")]
  link = Link { target: 7, is_optional: true }
  expect plan(bundle, destination, supply, keys).updates
    == [Update { kind: "project", id: 8, name: "after", link }]
}
