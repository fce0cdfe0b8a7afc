import transplant { Decisions, Question, Record, questions }
import ./helpers/tracker { comment, decide, inserted, keys, planned, project, section, task, user }

// Each question's record, and its matches.
fn asked(
  bundle: [Record<Int>],
  destination: [Record<Int>],
  decisions: Decisions<Int> = Decisions {},
) -> List<(Int, List<Int>)> {
  questions(bundle, destination, keys, decisions)
    .map(question => (question.record, question.matches))
}

test "namesakes are asked about until a decision tells them apart" {
  anns = [user(7, "Ann"), user(8, "Ann")]
  expect questions([user(1, "Ann")], anns, keys) == [Question { record: 1, matches: [7, 8] }]
  expect asked([user(1, "Ann")], anns, each(decide([(1, 8)]), decide(new: [1]))).is_empty()

  both = [user(1, "Ann"), user(2, "Ann")]
  expect asked(both, anns) == [(1, [7, 8]), (2, [7, 8])]
  expect asked(both, anns, decide([(5, 7)])) == [(1, [8]), (2, [8])]
  expect asked(both, anns, decide([(1, 8)])).is_empty()
}

test "questions come in rounds, in the orders of the bundle and the destination" {
  bundle = [
    task(2, "Fuel", 1),
    project(1, "Apollo"),
    user(3, "Ann"),
    user(4, "Bob"),
    user(5, "Bob"),
  ]
  destination = [
    project(11, "Apollo"),
    project(10, "Apollo"),
    task(12, "Fuel", 10),
    task(13, "Fuel", 10),
    user(14, "Ann"),
    user(15, "Ann"),
  ]

  expect asked(bundle, destination) == [(1, [11, 10]), (3, [14, 15]), (4, []), (5, [])]
  expect asked(bundle, destination, decide([(1, 10), (3, 15)], new: [4])) == [(2, [12, 13])]

  in_ten = decide([(1, 10), (3, 15), (2, 13)], new: [4])
  expect asked(bundle, destination, in_ten).is_empty()
  expect planned(bundle, destination, in_ten).inserts
      .map(insert => (insert.source, insert.record.id))
    == [(4, 50), (5, 51)]

  in_eleven = decide([(1, 11), (3, 15)], new: [4])
  expect asked(bundle, destination, in_eleven).is_empty()
  expect inserted(planned(bundle, destination, in_eleven))
    == [task(50, "Fuel", 11), user(51, "Bob"), user(52, "Bob")]
}

test "twins wait for a grandparent, and a root doesn't wait for itself" {
  bundle = [section(4, "b", 2), section(3, "b", 2), section(2, "a", 1), section(1, "/", 1)]
  roots = [section(7, "/", 7), section(8, "/", 8)]
  expect asked(bundle, roots) == [(1, [7, 8])]
  expect asked(bundle, roots, each(decide([(1, 7)]), decide(new: [1]))) == [(4, []), (3, [])]

  // A decided record doesn't wait, so neither do its children.
  expect asked(bundle, roots, decide(new: [2])) == [(4, []), (3, []), (1, [7, 8])]
}

test "a record doesn't wait for a link that's not in its key" {
  bundle = [user(1, "Ann").with_link("boss", 2), user(2, "Ann").with_link("boss", 1)]
  expect asked(bundle, []) == [(1, []), (2, [])]
}

test "asking ignores link conflicts and required loops" {
  moved = [project(1, "Gemini"), task(2, "Fuel", 1)]
  expect asked(moved, [project(7, "Apollo"), task(8, "Fuel", 7)], decide([(2, 8)])).is_empty()

  looped = [section(1, "a", 2), section(2, "b", 1)]
  expect asked(looped, [section(7, "a", 8), section(8, "b", 7)], decide(new: [1])).is_empty()
}

test "asking is refused as planning is, even if there are questions too" {
  looped = [section(1, "a", 2), section(2, "b", 1)]
  expect asked(looped, [section(7, "a", 8), section(8, "b", 7)]) fails :key_loop([1, 2])

  twins: List<Record<Int>> = [project(3, "Apollo"), project(4, "Apollo")]
  expect asked(twins + looped, []) fails :key_loop([1, 2])
  expect asked(twins + [user(3, "Ann")], []) fails :duplicate_in_bundle(3)
  expect asked(twins, [user(7, "Ann"), user(7, "Bob")]) fails :duplicate_in_destination(7)
  expect asked(twins + [comment(5, 9)], []) fails :dangling_link(5, "task", 9)
  expect questions(twins, [], keys + keys) fails :several_keys("user")

  waiting = Record("task", 5).with_link("project", 3)
  expect asked(twins + [waiting], []) fails :incomplete_key(5, "title")
}

test "planning stops at twins, and asking looks past them to an incomplete key" {
  untitled = Record("task", 3).with_link("project", 4)
  bundle = [user(1, "Ann"), user(2, "Ann"), untitled, project(4, "Apollo")]
  expect planned(bundle, [], decide()) fails :duplicate_key(1, 2)
  expect asked(bundle, []) fails :incomplete_key(3, "title")
}
