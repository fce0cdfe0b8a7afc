// Plans an import, and checks the answer against the slow model.

import transplant { Decisions, Plan, Problem, Question, Record, plan, plan_with, questions }
import ./model {
  count_links, find, firmness, groups, has, is_about_unclear_key, is_fully_keyed, is_mentioned,
  is_new, is_real, is_unclear, is_waiting, keeps_id, leads_to_later, matches, optional_parents,
  reached, stops_asking, target, would_work,
}
import ./worlds { World }

pub fn planned(w: World) -> Plan<Int> {
  plan(w.bundle, w.destination, w.supply, w.keys, w.on_conflict, w.decisions, w.keep_ids)
}

// Checks that an import follows the rules, or is refused for a problem that it has.
pub fn check(w: World) {
  result = planned(w) catch problem {
    expect is_real(w, problem)
    if problem is :id_in_use(id) { check_refused_offer(w, id) }
    check_questions(w, problem)
    return
  }

  check_questions(w, none)
  after = carried_out(w, result)
  check_records(w, result, after)
  check_destination_is_kept(w, result, after)
  check_postponed_links(w, result)
  check_no_worse_than_listed(w, result)
  check_order_is_kept(w, result)
  check_requests(w, result)
  check_order_of_decisions(w, result)
  check_second_import(w, result, after, Decisions { pairings: result.ids })
  if is_fully_keyed(w) and w.decisions.new.is_empty() {
    check_second_import(w, result, after, w.decisions)
  }
}

pub fn check_accepted(w: World) {
  expect planned(w) succeeds
  check(w)
}

// The plan for the same import, with an ample supply and without keeping identifiers.
pub fn usual_plan(w: World) -> Plan<Int> {
  planned(World { ..w, supply: ample_supply(w), keep_ids: false })
}

fn ample_supply(w: World) -> List<Int> { List.filled_by(w.bundle.size, n => 1000 + n) }

// The source's identifiers of the inserts that can't keep them.
pub fn in_need(w: World, result: Plan<Int>) -> List<Int> {
  result.inserts.map(insert => insert.source).filter(id => not keeps_id(w, id))
}

// Checks an import that keeps identifiers, and compares it with one that doesn't.
pub fn check_keeping(w: World) {
  check(w)
  usual = usual_plan(w) catch problem {
    expect planned(w) fails problem
    return
  }

  result = planned(w) catch problem {
    expect problem is :id_in_use(_) or problem == :out_of_ids(in_need(w, usual)[w.supply.size])
    return
  }

  expect steps(result) == steps(usual)
  expect usual.ids.all((source, id) => not has(w.destination, id) or result.ids[source] == id)
}

// Cuts a plan short at each of its steps, and finishes it. Returns the plan, if there is one.
pub fn check_finishing(w: World) -> Plan<Int>? {
  first = planned(w) catch _ { return none }
  whole = outcome(w, first, first.ids)
  for count in 0..=step_count(first) {
    again = finishing(w, first_steps(first, count))
    expect outcome(again, planned(again), first.ids) == whole
  }

  first
}

// Carries out a plan as a database would that checks each statement's identifiers and links.
fn carried_out(w: World, result: Plan<Int>) -> List<Record<Int>> {
  var stored = Map.of(w.destination, record => (record.id, record))
  for clear in result.clears {
    expect stored[clear.id].kind == clear.kind and stored[clear.id].links.has(clear.name)
    _ = stored[clear.id].links.swap_remove(clear.name)
  }

  for insert in result.inserts {
    record = insert.record
    expect not stored.has(record.id) and not is_mentioned(w, record.id)
    stored[record.id] = record
    expect record.links.all((_, link) => stored.has(link.target))
    expect find(w.bundle, insert.source).links
      .all((name, link) => link.is_optional or record.links.has(name))
  }

  for update in result.updates {
    expect stored.has(update.link.target) and stored[update.id].kind == update.kind
    expect target(stored[update.id], update.name) != update.link.target
    stored[update.id].links[update.name] = update.link
  }

  stored.values()
}

// The inserted records that should have identifiers from the supply.
fn renumbered(w: World, result: Plan<Int>) -> List<Record<Int>> {
  result.inserts.filter(insert => not keeps_id(w, insert.source)).map(insert => insert.record)
}

fn check_records(w: World, result: Plan<Int>, after: [Record<Int>]) {
  count = w.bundle.size + w.decisions.pairings.count((id, _) => not has(w.bundle, id))
  expect result.ids.size == count and Set.of(result.ids.values()).size == count
  expect w.decisions.pairings.all((id, to) => result.ids[id] == to)
  expect result.inserts.size == w.bundle.count(record => is_new(w, record))

  drawn = renumbered(w, result).map(record => record.id)
  expect drawn == w.supply[..drawn.size]
  for source in w.bundle {
    arrived = find(after, result.ids[source.id])
    if keeps_id(w, source.id) { expect arrived.id == source.id }
    expect source.links.all((name, link) => target(arrived, name) == result.ids[link.target])
    for name in optional_parents(w, source) {
      expect arrived.links.has(name) == source.links.has(name)
    }

    if is_new(w, source) {
      expect arrived.kind == source.kind and arrived.fields == source.fields
      expect arrived.links.size == source.links.size
      expect source.links.all((name, link) => arrived.links[name].is_optional == link.is_optional)
    } else {
      expect matches(w, source.id) == [arrived.id]
    }
  }
}

fn check_destination_is_kept(w: World, result: Plan<Int>, after: [Record<Int>]) {
  for before in w.destination {
    now = find(after, before.id)
    expect now.kind == before.kind and now.fields == before.fields
    for name, link in now.links {
      if before.links.get(name) == link { continue }
      expect w.bundle.any(source => result.ids[source.id] == before.id and source.links.has(name))
      expect w.on_conflict is :overwrite or not before.links.has(name)
    }

    for name, _ in before.links {
      if now.links.has(name) { continue }
      expect w.on_conflict is :overwrite
      expect w.bundle.any(source => {
        w.decisions.pairings.get(source.id) == before.id and optional_parents(w, source).has(name)
      })
    }
  }
}

fn check_postponed_links(w: World, result: Plan<Int>) {
  for insert in result.inserts {
    source = find(w.bundle, insert.source)
    for name, link in source.links {
      if insert.record.links.has(name) { continue }
      least = firmness(w, source, name)
      expect reached(
        w,
        link.target,
        (record, other) => is_new(w, record) and firmness(w, record, other) >= least,
      ).has(source.id)
    }
  }
}

fn check_no_worse_than_listed(w: World, result: Plan<Int>) {
  for group in groups(w) {
    if not would_work(w, group) { continue }
    listed = count_links(w, group, (record, name) => leads_to_later(group, record, name))
    planned = count_links(w, group, (record, name) => {
      result.updates.any(update => update.id == result.ids[record.id] and update.name == name)
    })

    expect planned.0 < listed.0 or (planned.0 == listed.0 and planned.1 <= listed.1)
  }
}

fn check_order_is_kept(w: World, result: Plan<Int>) {
  for at, record in w.bundle {
    earlier = w.bundle[..at].map(other => other.id)
    if not record.links.all((_, link) => earlier.has(link.target)) { return }
  }

  expect result.inserts.map(insert => insert.source)
    == w.bundle.filter(record => is_new(w, record)).map(record => record.id)
}

// `plan_with` gives the same plan, and asks once for each insert that needs an identifier, by kind.
fn check_requests(w: World, result: Plan<Int>) {
  var asked = List<Text>()
  same = plan_with(
    w.bundle,
    w.destination,
    kind => {
      asked.push(kind)
      w.supply.get(asked.size - 1)
    },
    w.keys,
    w.on_conflict,
    w.decisions,
    w.keep_ids,
  )

  expect same == result and asked == renumbered(w, result).map(record => record.kind)
}

fn reversed(decisions: Decisions<Int>) -> Decisions<Int> {
  Decisions {
    pairings: Map.of_pairs(decisions.pairings.map((id, to) => (id, to)).reversed()),
    new: Set.of(decisions.new.keys().reversed()),
  }
}

fn check_order_of_decisions(w: World, result: Plan<Int>) {
  same = planned(World { ..w, decisions: reversed(w.decisions) })
  expect same == result and same.ids.keys() == result.ids.keys()
}

fn check_second_import(
  w: World,
  first: Plan<Int>,
  after: [Record<Int>],
  decisions: Decisions<Int>,
) {
  again = plan(w.bundle, after, [], w.keys, :stop, decisions, w.keep_ids)
  expect again == Plan { ids: first.ids, clears: [], inserts: [], updates: [] }
}

// `refusal` is why planning stopped, if it did.
fn check_questions(w: World, refusal: Problem<Int>?) {
  listed = questions(w.bundle, w.destination, w.keys, w.decisions) catch problem {
    expect is_real(w, problem) and stops_asking(problem)

    // Planning may have met a duplicate key first.
    expect refusal == problem or refusal is some(:duplicate_key(_, _))
    return
  }

  expect not (refusal is some(problem) and stops_asking(problem))
  expect (listed.size > 0) == (refusal is some(problem) and is_about_unclear_key(problem))

  due = w.bundle.filter(record => is_unclear(w, record) and not is_waiting(w, record))
  expect listed == due.map(record => Question { record: record.id, matches: matches(w, record.id) })
  expect listed == questions(w.bundle, w.destination, w.keys, reversed(w.decisions))
}

// The message has to send the user to where the identifier really is.
fn check_refused_offer(w: World, id: Int) {
  holder = if is_mentioned(w, id) { "the destination" } else { "a new record" }
  expect "{Problem.id_in_use(id)}".contains(holder)
}

// A plan's steps in the source's identifiers, which leaves out how new records are numbered.
fn steps(result: Plan<Int>) -> List<Text> {
  sources = Map.of_pairs(result.ids.map((source, id) => (id, source)))
  result.clears.map(clear => "clear {clear.name} of {sources[clear.id]}")
    + result.inserts.map(insert => "insert {insert.source} with {insert.record.links.keys()}")
    + result.updates.map(update => "set {update.name} of {sources[update.id]}")
}

fn step_count(result: Plan<Int>) -> Int {
  result.clears.size + result.inserts.size + result.updates.size
}

fn first_steps(take result: Plan<Int>, count: Int) -> Plan<Int> {
  result.clears.truncate(count)
  result.inserts.truncate(count - result.clears.size)
  result.updates.truncate(count - result.clears.size - result.inserts.size)
  result
}

// The import that README.md says to make, once `done` is all that was carried out of a plan.
fn finishing(w: World, done: Plan<Int>) -> World {
  destination = carried_out(w, done)
  var decisions = Decisions<Int> {}
  for source, id in done.ids {
    if has(destination, id) { decisions.pairings[source] = id } else { decisions.new.add(source) }
  }

  World { ..w, destination, decisions, supply: ample_supply(w) }
}

// What a plan leaves, with each record of the bundle under the identifier that `ids` gives it.
fn outcome(w: World, result: Plan<Int>, ids: Map<Int, Int>) -> Map<Int, Record<Int>> {
  renamed = Map.of_pairs(result.ids.map((source, id) => (id, ids[source])))
  var records = carried_out(w, result)
  for edit record in records {
    record.id = renamed.get(record.id) else record.id
    for _, edit link in record.links { link.target = renamed.get(link.target) else link.target }
  }

  by_id = Map.of(records, record => (record.id, record))
  expect by_id.size == records.size
  by_id
}
