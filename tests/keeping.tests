import transplant { Decisions, Link, Plan, Problem, Record, Update, plan, plan_with }
import ./helpers/tracker { comment, decide, inserted, keys, only_maps, project, supply, task, user }

const apollo: List<Record<Int>> = [project(1, "Apollo"), task(2, "Fuel", 1), comment(3, 2)]

fn keeping(
  bundle: [Record<Int>],
  destination: [Record<Int>],
  offered: [Int] = supply,
  decisions: Decisions<Int> = Decisions {},
) -> Plan<Int> {
  plan(bundle, destination, offered, keys, decisions: decisions, keep_ids: true)
}

test "in an empty destination every record keeps its identifier, but only if I ask" {
  result = keeping(apollo, [], [])
  expect result.ids == Map.of_pairs([(1, 1), (2, 2), (3, 3)])
  expect inserted(result) == apollo and result.updates.is_empty()
  expect plan(apollo, [], supply, keys).ids == Map.of_pairs([(1, 50), (2, 51), (3, 52)])
}

test "only a record whose identifier is at the destination draws on the supply" {
  destination = [user(2, "Ann")]
  result = keeping(apollo, destination)
  expect result.ids == Map.of_pairs([(1, 1), (2, 50), (3, 3)])
  expect inserted(result) == [project(1, "Apollo"), task(50, "Fuel", 1), comment(3, 50)]

  var asked = List<Text>()
  same = plan_with(apollo, destination, kind => {
    asked.push(kind)
    50
  }, keys, keep_ids: true)

  expect same == result and asked == ["task"]
}

test "the supply runs out at the first record that needed an identifier and got none" {
  expect keeping(apollo, [user(2, "Ann")], []) fails :out_of_ids(2)
  expect keeping(apollo.reversed(), [user(1, "Ann"), user(3, "Bob")], [50]) fails :out_of_ids(3)
}

test "reuse comes before keeping an identifier" {
  result = keeping(apollo, [project(7, "Apollo")])
  expect result.ids == Map.of_pairs([(1, 7), (2, 2), (3, 3)])
  expect inserted(result) == [task(2, "Fuel", 7), comment(3, 2)]
  expect keeping(apollo, [project(3, "Apollo")]).ids == Map.of_pairs([(1, 3), (2, 2), (3, 50)])
}

test "a record that I call new keeps its identifier while that's free" {
  bundle = [user(1, "Ann")]
  destination: List<Record<Int>> = [user(7, "Ann")]
  first = keeping(bundle, destination, decisions: decide(new: [1]))
  expect inserted(first) == [user(1, "Ann")]

  second = keeping(bundle, destination + inserted(first), decisions: decide(new: [1]))
  expect inserted(second) == [user(50, "Ann")]
}

test "a loop may join a kept identifier and a fresh one" {
  var bundle = apollo
  bundle[0] = bundle[0].with_optional_link("pinned", 2)
  result = keeping(bundle, [user(1, "Ann")])
  expect result.ids == Map.of_pairs([(1, 50), (2, 2), (3, 3)])
  expect inserted(result) == [project(50, "Apollo"), task(2, "Fuel", 50), comment(3, 2)]

  link = Link { target: 2, is_optional: true }
  expect result.updates == [Update { kind: "project", id: 50, name: "pinned", link }]
}

fn project_row(number: Int, name: Str) -> Record<(Text, Int)> {
  Record<(Text, Int)>("project", ("project", number)).with_field("name", name)
}

test "a number is kept if it's only in use in another table" {
  fuel = Record<(Text, Int)>("task", ("task", 1)).with_field("title", "Fuel")
  bundle = [project_row(1, "Apollo"), fuel.with_link("project", ("project", 1))]
  var asked = List<Text>()
  result = plan_with(bundle, [project_row(1, "Gemini")], kind => {
    asked.push(kind)
    (kind, 2)
  }, keys, keep_ids: true)

  expect asked == ["project"]
  expect result.inserts.map(insert => insert.record)
    == [project_row(2, "Apollo"), fuel.with_link("project", ("project", 2))]
}

test "a second import finds a record by its key or its pairing, and never by its identifier" {
  first = keeping(apollo, [], [])
  expect keeping(apollo, inserted(first), [], Decisions { pairings: first.ids })
    == only_maps([(1, 1), (2, 2), (3, 3)])

  unpaired = keeping(apollo, inserted(first))
  expect unpaired.ids == Map.of_pairs([(1, 1), (2, 2), (3, 50)])
  expect inserted(unpaired) == [comment(50, 2)] and unpaired.updates.is_empty()
}

test "the supply can't offer an identifier that an earlier or a later record keeps" {
  kept = each(1, 3)
  destination = [user(2, "Ann")]
  expect keeping(apollo, destination, [kept, 50]) fails Problem.id_in_use(kept)
  expect plan_with(apollo, destination, _ => kept, keep_ids: true) fails Problem.id_in_use(kept)
}

test "that refusal doesn't just blame the destination" {
  bundle = [Record("comment", 1), Record("comment", 2)]
  expect keeping(bundle, bundle[..1], [2, 3]) fails :id_in_use(2)
  expect "{Problem.id_in_use(2)}"
    == "the supply offered the identifier 2, which the destination uses or a new record already has"
}

test "the supply may offer the identifier that a reused record left behind" {
  expect keeping(apollo, [project(3, "Apollo")], [1]).ids == Map.of_pairs([(1, 3), (2, 2), (3, 1)])
}

// As project 1, Apollo would gain the stray task, and its own Fuel would then match two.
test "an identifier that the destination only links to isn't kept" {
  destination: List<Record<Int>> = [task(9, "Fuel", 1)]
  first = keeping(apollo[..2], destination)
  expect inserted(first) == [project(50, "Apollo"), task(2, "Fuel", 50)]
  expect keeping(apollo[..2], destination + inserted(first), []) == only_maps([(1, 50), (2, 2)])
}
