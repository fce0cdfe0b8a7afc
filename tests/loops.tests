import transplant { Record, plan }

test "a loop of required links stops the import, and names only its members" {
  bundle = [
    Record("note", 1).with_link("about", 2),
    Record("hen", 2).with_link("egg", 3),
    Record("egg", 3).with_link("hen", 2),
  ]

  expect plan(bundle, [], [7, 8, 9]) fails :required_loop([2, 3])
}

test "a required link to the record itself is inserted with it" {
  result = plan([Record("user", 1).with_link("creator", 1)], [], [7])
  expect result.inserts[0].record == Record("user", 7).with_link("creator", 7)
}
