// The project tracker again, with folders that may be at the top level.

import transplant { NaturalKey, Plan, Record }
import ./tracker

pub const keys: List<NaturalKey> = tracker.keys.filter(key => key.kind != "folder")
  + [NaturalKey { kind: "folder", fields: ["name"], optional_parents: ["in"] }]

pub fn top_folder(id: Int, name: Str) -> Record<Int> {
  Record("folder", id).with_field("name", name)
}

pub fn folder(id: Int, name: Str, within: Int) -> Record<Int> {
  top_folder(id, name).with_optional_link("in", within)
}

pub fn carried_out(result: Plan<Int>, destination: [Record<Int>]) -> List<Record<Int>> {
  var stored = Map.of(destination, record => (record.id, record))
  for clear in result.clears { _ = stored[clear.id].links.swap_remove(clear.name) }
  for insert in result.inserts { stored[insert.record.id] = insert.record }
  for update in result.updates { stored[update.id].links[update.name] = update.link }
  stored.values()
}
