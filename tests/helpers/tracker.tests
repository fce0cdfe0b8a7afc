// The records of a small project tracker, which the tests of examples share.

import transplant { Decisions, NaturalKey, Plan, Record, plan }

pub const supply: List<Int> = [50, 51, 52]

// A comment has no key.
pub const keys: List<NaturalKey> = [
  NaturalKey { kind: "user", fields: ["name"] },
  NaturalKey { kind: "project", fields: ["name"] },
  NaturalKey { kind: "task", fields: ["title"], parents: ["project"] },
  NaturalKey { kind: "folder", fields: ["name"], optional_parents: ["in"] },
  NaturalKey { kind: "section", fields: ["name"], parents: ["in"] },
]

pub fn user(id: Int, name: Str) -> Record<Int> { Record("user", id).with_field("name", name) }

pub fn project(id: Int, name: Str) -> Record<Int> { Record("project", id).with_field("name", name) }

pub fn loose_task(id: Int, title: Str) -> Record<Int> {
  Record("task", id).with_field("title", title)
}

pub fn task(id: Int, title: Str, within: Int) -> Record<Int> {
  loose_task(id, title).with_link("project", within)
}

pub fn comment(id: Int, on: Int) -> Record<Int> { Record("comment", id).with_link("task", on) }

pub fn top_folder(id: Int, name: Str) -> Record<Int> {
  Record("folder", id).with_field("name", name)
}

pub fn folder(id: Int, name: Str, within: Int) -> Record<Int> {
  top_folder(id, name).with_optional_link("in", within)
}

// Unlike a folder, a section requires its parent, so one at the top is in itself.
pub fn section(id: Int, name: Str, within: Int) -> Record<Int> {
  Record("section", id).with_field("name", name).with_link("in", within)
}

pub fn decide(pairings: List<(Int, Int)> = [], new: [Int] = []) -> Decisions<Int> {
  Decisions { pairings: Map.of_pairs(pairings), new: Set.of(new) }
}

pub fn planned(
  bundle: [Record<Int>],
  destination: [Record<Int>],
  decisions: Decisions<Int>,
) -> Plan<Int> {
  plan(bundle, destination, supply, keys, decisions: decisions)
}

pub fn inserted(result: Plan<Int>) -> List<Record<Int>> {
  result.inserts.map(insert => insert.record)
}

pub fn carried_out(result: Plan<Int>, destination: [Record<Int>]) -> List<Record<Int>> {
  var stored = Map.of(destination, record => (record.id, record))
  for clear in result.clears { _ = stored[clear.id].links.swap_remove(clear.name) }
  for insert in result.inserts { stored[insert.record.id] = insert.record }
  for update in result.updates { stored[update.id].links[update.name] = update.link }
  stored.values()
}

// A plan with this map, and nothing to clear, insert or update.
pub fn only_maps(ids: List<(Int, Int)>) -> Plan<Int> {
  Plan { ids: Map.of_pairs(ids), inserts: [], updates: [] }
}
