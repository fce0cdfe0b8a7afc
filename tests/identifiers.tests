import transplant { Problem, Record, SuitsAnyKind, plan, plan_with }
import uuid { Uuid }

test "records get fresh identifiers, and their links follow" {
  bundle = [
    Record("task", 2).with_field("title", "Fuel").with_link("project", 1),
    Record("project", 1),
  ]

  result = plan(bundle, [Record("project", 1), Record("user", 2)], [10, 11, 12])
  expect result.ids == Map.of_pairs([(1, 10), (2, 11)])
  expect result.inserts.map(insert => insert.source) == [1, 2]
  expect result.inserts.map(insert => insert.record) == [
    Record("project", 10),
    Record("task", 11).with_field("title", "Fuel").with_link("project", 10),
  ]
}

test "a fresh identifier may be one that the bundle used for another record" {
  result = plan([Record("project", 1), Record("task", 2).with_link("project", 1)], [], [2, 1])
  expect result.inserts[1].record == Record("task", 1).with_link("project", 2)
}

test "an empty bundle needs no identifiers" {
  expect plan([], [Record("project", 1)], []).inserts.is_empty()
}

test "a supply that's short, or that offers an identifier in use, stops the import" {
  bundle = [Record("task", 1), Record("task", 2)]
  destination = [Record("user", 5).with_link("team", 6)]
  expect plan(bundle, destination, [7]) fails :out_of_ids(2)
  expect plan(bundle, destination, [7, 5]) fails :id_in_use(5)
  expect plan(bundle, destination, [7, 6]) fails :id_in_use(6)
  expect plan(bundle, destination, [7, 7]) fails :id_in_use(7)
}

test "an identifier can't stand for two records" {
  twins = [Record("project", 1), Record("task", 1)]
  expect plan(twins, [], [8, 9]) fails :duplicate_in_bundle(1)
  expect plan([], twins, []) fails :duplicate_in_destination(1)
}

test "a link out of the bundle doesn't attach to a stranger with that identifier" {
  bundle = [Record("task", 2).with_link("project", 1)]
  expect plan(bundle, [Record("project", 1)], [9]) fails :dangling_link(2, "project", 1)
}

fn row(kind: Str, number: Int) -> Record<(Text, Int)> { Record(kind, (kind, number)) }

test "each table can number its own records" {
  bundle = [row("project", 1), row("task", 1).with_link("project", ("project", 1)), row("task", 2)]
  var last_used = Map<Text, Int>.of_pairs([("project", 1), ("task", 0)])
  result = plan_with(bundle, [row("project", 1)], kind => {
    last_used.increment(kind)
    (kind, last_used[kind])
  })

  expect result.inserts.map(insert => insert.record)
    == [row("project", 2), row("task", 1).with_link("project", ("project", 2)), row("task", 2)]
}

// test/misuse.sh shows that `plan` can't be given pairs.
test "a table's number goes to that table" {
  bundle = [row("project", 1), row("task", 1).with_link("project", ("project", 1))]
  destination = [row("project", 5)]
  numbers = Map<Text, Int>.of_pairs([("task", 5), ("project", 6)])
  by_kind = plan_with(bundle, destination, kind => (kind, numbers[kind]))
  expect by_kind.inserts.map(insert => insert.record)
    == [row("project", 6), row("task", 5).with_link("project", ("project", 6))]

  expect plan_with(bundle, destination, kind => (kind, 5)) fails Problem.id_in_use(("project", 5))
}

type Serial = distinct Int
type Positive = Int where it > 0

data SiteId { site: Text, number: Int }
SiteId is SuitsAnyKind

fn new_id<Id: SuitsAnyKind + Key + Copy + Owned>(source: Id, offered: Id) -> Id {
  plan([Record("task", source)], [], [offered]).ids[source] catch _ { panic("it was refused") }
}

test "a list can hold numbers, texts, UUIDs, and a caller's type that suits any kind" {
  expect new_id<u64>(1, 2) == 2 and new_id<i32>(1, 2) == 2 and new_id<Positive>(1, 2) == 2
  expect new_id<Text>("a", "b") == "b"
  expect new_id(Uuid { high: 0, low: 1 }, Uuid { high: 0, low: 2 }).low == 2
  expect new_id(Serial(1), Serial(2)) == Serial(2)
  expect new_id(SiteId { site: "a", number: 1 }, SiteId { site: "b", number: 1 }).site == "b"
}

data SequenceDown {}

fn broken_sequence(_kind: Str) -> Int? { fail SequenceDown {} }

test "the supply's own failure reaches the caller" {
  expect plan_with([Record("task", 1)], [], broken_sequence) fails SequenceDown {}
}

test "an import that's refused doesn't touch the supply" {
  bundle = [
    Record("user", 1),
    Record("hen", 2).with_link("egg", 3),
    Record("egg", 3).with_link("hen", 2),
  ]
  expect plan_with(bundle, [], broken_sequence) fails Problem.required_loop([2, 3])
}
