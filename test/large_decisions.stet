// Asks about a large bundle, decides, imports it, and imports it again with the kept map. Its
// users all have one name, and its folders all wait for one root, which would show up any work that
// grows with the pairs of namesakes, with the records that are taken or with a record's depth.

import transplant { Decisions, NaturalKey, Question, Record }

// There are this many folders, and then this many users.
const count = 250_000

const keys: List<NaturalKey> = [
  NaturalKey { kind: "folder", fields: ["name"], parents: ["in"] },
  NaturalKey { kind: "user", fields: ["name"] },
]

fn folder(id: Int, within: Int) -> Record<Int> {
  Record("folder", id).with_field("name", "docs").with_link("in", within)
}

fn users() -> List<Record<Int>> {
  List.filled_by(count, n => Record("user", count + n).with_field("name", "Ann"))
}

fn check(step: Str, is_right: Bool) {
  if not is_right { panic("{step}: wrong") }
  Console.print("{step}: right")
}

fn main() {
  bundle = List.filled_by(count, id => folder(id, max(id - 1, 0))).reversed() + users()
  var destination: List<Record<Int>> = [folder(1, 1), folder(2, 2)]
  check("every twin is listed", transplant.questions(bundle, destination, keys).size == count + 1)

  // Each user but the first is paired, which leaves one for the first to match.
  destination += users()
  var decisions = Decisions<Int> {}
  for id in count + 1..2 * count { decisions.pairings[id] = id }
  listed = transplant.questions(bundle, destination, keys, decisions)
  check("only the root is listed", listed == [Question { record: 0, matches: [1, 2] }])

  decisions.new.add(0)
  supply = List.filled_by(count, n => 2 * count + n)
  first = transplant.plan(bundle, destination, supply, keys, :stop, decisions)
  check("only the folders are new", first.inserts.size == count and first.ids[count] == count)

  destination += first.inserts.map(insert => insert.record)
  kept = Decisions { pairings: first.ids }
  second = transplant.plan_with(bundle, destination, _ => none, keys, :stop, kept)
  check("nothing changes", second.ids == first.ids and second.updates.is_empty())

  third = transplant.plan([folder(-1, count - 1)], destination, [-1], keys, :stop, kept)
  check("the map is kept without its bundle", third.ids.size == first.ids.size + 1)
}
