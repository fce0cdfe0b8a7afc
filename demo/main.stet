// Copies a project to another installation, whose identifiers overlap with its own, and then
// imports it a second time.

import transplant { NaturalKey, Plan, Record }

const keys: List<NaturalKey> = [
  NaturalKey { kind: "user", fields: ["email"] },
  NaturalKey { kind: "project", fields: ["name"] },
  NaturalKey { kind: "task", fields: ["title"], parents: ["project"] },
]

// A real program would run these as statements, in the transaction in which it read the records.
fn carry_out(plan: Plan<Int>, edit database: Map<Int, Record<Int>>) {
  Console.print("{plan.ids.size - plan.inserts.size} reused, {plan.inserts.size} new")
  for clear in plan.clears {
    Console.print("  clear {clear.kind} {clear.id}, {clear.name}")
    _ = database[clear.id].links.swap_remove(clear.name)
  }

  for insert in plan.inserts {
    record = insert.record
    var line = "  insert {record.kind} {record.id} (was {insert.source})"
    for name, link in record.links { line.add(", {name} = {link.target}") }
    Console.print(line)
    database[record.id] = record
  }

  for update in plan.updates {
    Console.print("  update {update.kind} {update.id}, {update.name} = {update.link.target}")
    database[update.id].links[update.name] = update.link
  }
}

fn main() {
  bundle = [
    Record("task", 1).with_field("title", "Fuel").with_link("project", 2).with_link("owner", 3),
    Record("project", 2).with_field("name", "Apollo").with_optional_link("pinned", 1),
    Record("user", 3).with_field("email", "ann@example.com"),
  ]

  existing = [
    Record("user", 1).with_field("email", "ann@example.com"),
    Record("project", 2).with_field("name", "Gemini"),
    Record("task", 3).with_field("title", "Fuel").with_link("project", 2).with_link("owner", 1),
  ]

  var database = Map.of(existing, record => (record.id, record))
  carry_out(transplant.plan(bundle, database.values(), [4, 5, 6], keys), edit database)
  carry_out(transplant.plan(bundle, database.values(), [6], keys), edit database)
}
