import transplant { Decisions, Link, Problem, Record, Update, plan, plan_with, questions }
import ./helpers/tracker {
  comment, decide, inserted, keys, only_maps, planned, project, section, supply, task, user,
}

test "a decision says which namesake I mean, or that it's neither" {
  anns = [user(7, "Ann"), user(8, "Ann")]
  expect planned([user(1, "Ann")], anns, decide([(1, 8)])) == only_maps([(1, 8)])
  expect inserted(planned([user(1, "Ann")], anns, decide(new: [1]))) == [user(50, "Ann")]
}

test "an undecided record is compared only with those that aren't taken or decided" {
  bundle = [user(1, "Ann"), user(2, "Ann")]
  anns = [user(7, "Ann"), user(8, "Ann"), user(9, "Ann")]
  expect planned(bundle, anns[1..2], decide([(1, 8)])).ids == Map.of_pairs([(1, 8), (2, 50)])
  expect planned(bundle, anns[..2], decide([(1, 8)])) == only_maps([(1, 8), (2, 7)])
  expect planned(bundle, anns, decide([(1, 8)])) fails :ambiguous_key(2, [7, 9])
}

test "a renamed project's tasks are matched under its pair, even if it has no name" {
  renamed = each(project(1, "Artemis"), Record("project", 1))
  bundle: List<Record<Int>> = [renamed, task(2, "Fuel", 1), task(3, "Launch", 1)]
  destination = [project(7, "Apollo"), task(8, "Fuel", 7)]
  result = planned(bundle, destination, decide([(1, 7)]))
  expect result.ids == Map.of_pairs([(1, 7), (2, 8), (3, 50)])
  expect inserted(result) == [task(50, "Launch", 7)] and result.updates.is_empty()

  with_namesake = planned(bundle + [project(4, "Apollo")], destination, decide([(1, 7)]))
  expect inserted(with_namesake) == [task(50, "Launch", 7), project(51, "Apollo")]
}

test "the kept map finds records that have no key" {
  bundle = [project(1, "Apollo"), task(2, "Fuel", 1), comment(3, 2)]
  first = plan(bundle, [], supply, keys)
  expect first.ids == Map.of_pairs([(1, 50), (2, 51), (3, 52)]) and first.updates.is_empty()
  expect plan(bundle, inserted(first), [], keys, decisions: Decisions { pairings: first.ids })
    == only_maps([(1, 50), (2, 51), (3, 52)])

  later =
    plan([comment(4, 2)], inserted(first), [60], keys, :stop, Decisions { pairings: first.ids })
  expect inserted(later) == [comment(60, 51)] and later.updates.is_empty()
  expect later.ids == Map.of_pairs([(1, 50), (2, 51), (3, 52), (4, 60)])
}

test "a pairing is obeyed until I drop it, even if its identifier has been used again" {
  bundle = [project(1, "Payroll"), task(2, "Salaries", 1)]
  destination = [project(7, "Apollo")]
  expect inserted(planned(bundle, destination, decide([(1, 7)]))) == [task(50, "Salaries", 7)]
  expect inserted(planned(bundle, destination, decide()))
    == [project(50, "Payroll"), task(51, "Salaries", 50)]
}

test "links lead to paired records outside the bundle, in keys too, and aren't postponed" {
  bundle =
    [task(2, "Fuel", 1), task(3, "Launch", 1)].map(record => record.with_optional_link("owner", 9))
  destination = [user(6, "Ann"), project(7, "Apollo"), task(8, "Fuel", 7)]
  result = planned(bundle, destination, decide([(1, 7), (9, 6)]))
  expect result.ids == Map.of_pairs([(1, 7), (9, 6), (2, 8), (3, 50)])
  expect inserted(result) == [task(50, "Launch", 7).with_optional_link("owner", 6)]

  link = Link { target: 6, is_optional: true }
  expect result.updates == [Update { kind: "task", id: 8, name: "owner", link }]
  expect planned(bundle, destination, decide([(1, 7)])) fails :dangling_link(2, "owner", 9)
}

test "a pairing outside the bundle takes its record, even if nothing links to it" {
  destination = [user(7, "Ann").with_link("boss", 99), project(8, "Apollo")]
  result = planned([user(1, "Ann"), user(2, "Bob")], destination, decide([(5, 7)]))
  expect result.ids == Map.of_pairs([(1, 50), (2, 51), (5, 7)]) and result.updates.is_empty()
}

test "a pairing outside the bundle has no kind, so it isn't refused for the wrong one" {
  result = planned([task(2, "Fuel", 1)], [user(7, "Ann")], decide([(1, 7)]))
  expect inserted(result) == [task(50, "Fuel", 7)]
}

test "a paired task that has moved is a link conflict" {
  bundle = [project(1, "Gemini"), task(2, "Fuel", 1)]
  destination = [project(7, "Apollo"), task(8, "Fuel", 7)]
  expect planned(bundle, destination, decide([(2, 8)])) fails :link_conflict(2, "project", 7)

  result = plan(bundle, destination, supply, keys, :overwrite, decide([(2, 8)]))
  expect inserted(result) == [project(50, "Gemini")]
  expect result.updates
    == [Update { kind: "task", id: 8, name: "project", link: Link { target: 50 } }]
}

test "a new task shares its key with a paired one until the update that moves that away" {
  bundle = [project(1, "Apollo"), project(2, "Gemini"), task(3, "Fuel", 2), task(4, "Fuel", 1)]
  destination = [project(7, "Apollo"), task(8, "Fuel", 7)]
  result = plan(bundle, destination, supply, keys, :overwrite, decide([(3, 8)]))
  expect inserted(result) == [project(50, "Gemini"), task(51, "Fuel", 7)]
  expect result.clears.is_empty()
  expect result.updates
    == [Update { kind: "task", id: 8, name: "project", link: Link { target: 50 } }]
}

test "a decision breaks a key loop" {
  bundle = [section(1, "a", 2), section(2, "b", 1)]
  destination = [section(7, "a", 8), section(8, "b", 7)]
  expect planned(bundle, destination, decide()) fails :key_loop([1, 2])
  expect planned(bundle, destination, decide([(1, 7)])) == only_maps([(1, 7), (2, 8)])
  expect planned(bundle, destination, decide(new: [1])) fails :required_loop([1, 2])
}

test "a bad decision is refused by asking and by planning, before the supply is asked" {
  bundle = [user(1, "Ann"), user(2, "Bob")]
  destination = [user(7, "Ann").with_link("boss", 99), project(8, "Apollo")]
  (decisions, expected) = each(
    (decide([(1, 99)]), Problem.paired_with_missing(1, 99)),
    (decide([(5, 99)]), Problem.paired_with_missing(5, 99)),
    (decide([(1, 8)]), Problem.paired_across_kinds(1, 8)),
    (decide([(1, 7), (2, 7)]), Problem.paired_twice(1, 2, 7)),
    (decide([(1, 7), (5, 7)]), Problem.paired_twice(1, 5, 7)),
    (decide(new: [5]), Problem.new_outside_bundle(5)),
    (decide([(1, 7)], new: [1]), Problem.paired_and_new(1, 7)),
  )

  expect refusal(() => questions(bundle, destination, keys, decisions)) == expected
  expect refusal(() => planned(bundle, destination, decisions)) == expected
  expect refusal(() => plan_with(bundle, destination, never_asked, keys, :stop, decisions))
    == expected
}

fn refusal<T: Owned>(call: fn() -> T fails Problem<Int>) -> Problem<Int>? {
  _ = call() catch problem { return problem }
  none
}

fn never_asked(kind: Str) -> Int? { panic("the supply was asked for a {kind}") }

test "the order of my pairings doesn't show in the plan's map" {
  bundle = [user(1, "Ann"), user(2, "Bob")]
  destination = [user(7, "Ann"), user(8, "Bob"), user(9, "Cy")]
  forward = planned(bundle, destination, decide([(1, 8), (5, 9), (6, 7)]))
  backward = planned(bundle, destination, decide([(6, 7), (5, 9), (1, 8)]))
  expect forward == backward and forward.ids.keys() == backward.ids.keys()
}
