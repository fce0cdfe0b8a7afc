// Asks which records are unclear, decides, imports, and then imports again with the kept map.

import transplant { Decisions, NaturalKey, Record }

fn main() {
  keys = [NaturalKey { kind: "user", fields: ["name"] }]
  bundle = [Record("user", 1).with_field("name", "Ann"), Record("comment", 2).with_link("by", 1)]
  anns = [Record("user", 7).with_field("name", "Ann"), Record("user", 8).with_field("name", "Ann")]
  var database = Map.of(anns, record => (record.id, record))

  // An answer can raise questions about the record's children, so ask until there are none.
  var decisions = Decisions<Int> {}, taken = Set<Int>()
  loop {
    questions = transplant.questions(bundle, database.values(), keys, decisions)
    if questions.is_empty() { break }
    for question in questions {
      // A real program would let a person choose. Two records can't be given the same match.
      Console.print("is {question.record} one of {question.matches}?")
      if question.matches.last_where(id => not taken.has(id)) is some(chosen) {
        decisions.pairings[question.record] = chosen
        taken.add(chosen)
      } else {
        decisions.new.add(question.record)
      }
    }
  }

  plan = transplant.plan(bundle, database.values(), [50, 51], keys, decisions: decisions)
  for clear in plan.clears { _ = database[clear.id].links.swap_remove(clear.name) }
  for insert in plan.inserts { database[insert.record.id] = insert.record }
  for update in plan.updates { database[update.id].links[update.name] = update.link }
  Console.print("Ann is {plan.ids[1]}, and her comment is {plan.ids[2]}")

  // The comment has no key, so without the map it would be inserted again.
  kept = Decisions { pairings: plan.ids }
  again = transplant.plan(bundle, database.values(), [], keys, decisions: kept)
  Console.print("{again.inserts.size} inserts and {again.updates.size} updates")
}
