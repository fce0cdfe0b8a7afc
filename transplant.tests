fn message(problem: Problem<Int>) -> Text { "{problem}" }

test "each problem names the records that cause it" {
  expect message(:duplicate_in_bundle(1)) == "the bundle has several records with the identifier 1"
  expect message(:duplicate_in_destination(1))
    == "the destination has several records with the identifier 1"
  expect message(:dangling_link(1, "owner", 2))
    == "the owner of record 1 is 2, which isn't in the bundle"
  expect message(:several_keys("task")) == "the kind task has several natural keys"
  expect message(:incomplete_key(1, "title"))
    == "record 1 has no title, which its natural key needs"
  expect message(:duplicate_key(1, 2)) == "records 1 and 2 have the same natural key"
  expect message(:key_loop([1, 2]))
    == "the natural keys of records [1, 2] depend on each other in a loop"
  expect message(:ambiguous_key(1, [7, 9])) == "record 1 matches several at the destination: [7, 9]"
  expect message(:link_conflict(1, "owner", 7))
    == "record 1 is already at the destination, with a different owner: 7"
  expect message(:required_loop([1, 2])) == "the required links of records [1, 2] form a loop"
  expect message(:out_of_ids(1)) == "the supply has no identifier left for record 1"
  expect message(:id_in_use(7))
    == "the supply offered the identifier 7, which the destination uses or a new record already has"
  expect message(:paired_with_missing(1, 7))
    == "record 1 is paired with 7, which isn't at the destination"
  expect message(:paired_across_kinds(1, 7))
    == "record 1 is paired with 7, which is of another kind"
  expect message(:paired_twice(1, 2, 7)) == "records 1 and 2 are both paired with 7"
  expect message(:paired_and_new(1, 7)) == "record 1 is both paired with 7 and called new"
  expect message(:new_outside_bundle(5)) == "record 5 is called new, but isn't in the bundle"
}

test "a second link of one name replaces the first" {
  record = Record("task", 1).with_link("owner", 2).with_link("owner", 3)
  expect record.links == Map.of_pairs([("owner", Link { target: 3 })])
}
