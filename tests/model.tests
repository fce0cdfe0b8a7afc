// Compares the package with a slow reading of the spec, which shares none of its code.

import transplant {
  Decisions, NaturalKey, Plan, Problem, Question, Record, plan, plan_with, questions,
}
import ./helpers/worlds {
  World, decided_tangle, decided_world, keeping, moved_tangle, tangle, world,
}

fn planned(w: World) -> Plan<Int> {
  plan(w.bundle, w.destination, w.supply, w.keys, w.on_conflict, w.decisions, w.keep_ids)
}

fn find(records: [Record<Int>], id: Int) -> Record<Int> {
  records.first_where(record => record.id == id) else panic("there's no record {id}")
}

fn has(records: [Record<Int>], id: Int) -> Bool { records.any(record => record.id == id) }

fn target(record: Record<Int>, name: Str) -> Int? { record.links.get(name)?.target }

fn links_to_itself(record: Record<Int>, name: Str) -> Bool { target(record, name) == record.id }

fn key_of(w: World, record: Record<Int>) -> NaturalKey? {
  w.keys.first_where(key => key.kind == record.kind)
}

fn key_links(w: World, record: Record<Int>) -> List<Text> {
  key = key_of(w, record) else return []
  key.parents + key.optional_parents
}

fn optional_parents(w: World, record: Record<Int>) -> List<Text> {
  key = key_of(w, record) else return []
  key.optional_parents
}

fn has_same_fields(w: World, a: Record<Int>, b: Record<Int>) -> Bool {
  key = key_of(w, a) else return false
  a.kind == b.kind and key.fields.all(name => a.fields.get(name) == b.fields.get(name))
}

fn is_decided(w: World, id: Int) -> Bool { w.decisions.pairings.has(id) or w.decisions.new.has(id) }

// The destination's records that this identifier may become. Unless it's decided, those are the
// untaken ones that have its natural key. Its parents mustn't form a loop.
fn matches(w: World, source: Int) -> List<Int> {
  if w.decisions.pairings.get(source) is some(id) { return [id] }
  if w.decisions.new.has(source) { return [] }

  record = find(w.bundle, source)
  var found = w.destination.filter(other => has_same_fields(w, record, other))
  found.retain(other => w.decisions.pairings.all((_, taken) => taken != other.id))
  for name in key_links(w, record) {
    found.retain(other => links_to_itself(other, name) == links_to_itself(record, name))
    if links_to_itself(record, name) { continue }
    if target(record, name) is some(parent) {
      parents = matches(w, parent)
      found.retain(other => target(other, name) is some(id) and parents.has(id))
    } else {
      found.retain(other => target(other, name) is none)
    }
  }

  found.map(other => other.id)
}

fn is_new(w: World, record: Record<Int>) -> Bool { matches(w, record.id).is_empty() }

// The identifiers that a record leads to, by one or more links that pass `follows`.
fn reached(w: World, start: Int, follows: fn(Record<Int>, Str) -> Bool) -> Set<Int> {
  var found = Set<Int>(), pending: List<Int> = [start]
  while pending.pop() is some(id) {
    record = w.bundle.first_where(other => other.id == id) else continue
    for name, link in record.links {
      if follows(record, name) and found.add(link.target) { pending.push(link.target) }
    }
  }

  found
}

fn firmness(w: World, record: Record<Int>, name: Str) -> Int {
  if not record.links[name].is_optional {
    2
  } else if key_links(w, record).has(name) {
    1
  } else {
    0
  }
}

fn is_mentioned(w: World, id: Int) -> Bool {
  w.destination.any(record => record.id == id or record.links.any((_, link) => link.target == id))
}

fn keeps_id(w: World, id: Int) -> Bool {
  w.keep_ids and has(w.bundle, id) and is_new(w, find(w.bundle, id)) and not is_mentioned(w, id)
}

fn needs_id(w: World, record: Record<Int>) -> Bool {
  is_new(w, record) and not keeps_id(w, record.id)
}

fn is_loop(w: World, members: [Int], follows: fn(Record<Int>, Str) -> Bool) -> Bool {
  for at, id in members {
    record = find(w.bundle, id)
    next = members[(at + 1) % members.size]
    if not record.links.any((name, link) => link.target == next and follows(record, name)) {
      return false
    }
  }

  not members.is_empty()
}

// Whether the problem that was reported is really there.
fn is_real(w: World, problem: Problem<Int>) -> Bool {
  match problem {
    :duplicate_in_bundle(id) => w.bundle.count(record => record.id == id) > 1
    :duplicate_in_destination(id) => w.destination.count(record => record.id == id) > 1
    :dangling_link(id, name, to) => target(find(w.bundle, id), name) == to
      and not has(w.bundle, to)
      and not w.decisions.pairings.has(to)
    :several_keys(kind) => w.keys.count(key => key.kind == kind) > 1
    :incomplete_key(id, name) => {
      record = find(w.bundle, id)
      key = key_of(w, record) else return false
      if is_decided(w, id) { return false }
      (key.fields.has(name) and not record.fields.has(name))
        or (key.parents.has(name) and not record.links.has(name))
    }
    :duplicate_key(first, second) => are_twins(w, find(w.bundle, first), find(w.bundle, second))
    :key_loop(members) => Set.of(members).size > 1
      and is_loop(w, members, (record, name) => is_matched_by(w, record, name))
    :ambiguous_key(id, candidates) => candidates.size > 1 and candidates == matches(w, id)
    :link_conflict(id, name, current) => {
      record = find(w.bundle, id)
      w.on_conflict is :stop
        and target(find(w.destination, matches(w, record.id)[0]), name) == current
        and if target(record, name) is some(to) {
          matches(w, to) != [current]
        } else {
          w.decisions.pairings.has(id) and optional_parents(w, record).has(name)
        }
    }
    :required_loop(members) => members.size > 1
      and is_loop(
        w,
        members,
        (record, name) => is_new(w, record) and not record.links[name].is_optional,
      )
    :out_of_ids(id) => needs_id(w, find(w.bundle, id))
      and w.bundle.count(record => needs_id(w, record)) > w.supply.size
    :id_in_use(id) => {
      drawn = w.supply.first_items(w.bundle.count(record => needs_id(w, record)))
      drawn.count(other => other == id) > if is_mentioned(w, id) or keeps_id(w, id) { 0 } else { 1 }
    }
    :paired_with_missing(id, to) =>
      w.decisions.pairings.get(id) == to and not has(w.destination, to)
    :paired_across_kinds(id, to) =>
      w.decisions.pairings.get(id) == to and find(w.bundle, id).kind != find(w.destination, to).kind
    :paired_twice(first, second, to) =>
      first != second and [first, second].all(id => w.decisions.pairings.get(id) == to)
    :paired_and_new(id, to) => w.decisions.pairings.get(id) == to and w.decisions.new.has(id)
    :new_outside_bundle(id) => w.decisions.new.has(id) and not has(w.bundle, id)
  }
}

// Whether this record's match depends on that of another, to which this link leads.
fn is_matched_by(w: World, record: Record<Int>, name: Str) -> Bool {
  key_links(w, record).has(name)
    and not links_to_itself(record, name)
    and not is_decided(w, record.id)
}

fn are_twins(w: World, a: Record<Int>, b: Record<Int>) -> Bool {
  if is_decided(w, a.id) or is_decided(w, b.id) { return false }
  a.id != b.id and has_same_fields(w, a, b) and key_links(w, a).all(name => {
    if links_to_itself(a, name) { return links_to_itself(b, name) }
    not links_to_itself(b, name) and target(a, name) == target(b, name)
  })
}

// Carries out a plan as a database would that checks each statement's identifiers and links.
fn carried_out(w: World, result: Plan<Int>) -> List<Record<Int>> {
  var stored = Map.of(w.destination, record => (record.id, record))
  for clear in result.clears {
    expect stored[clear.id].kind == clear.kind and stored[clear.id].links.has(clear.name)
    _ = stored[clear.id].links.swap_remove(clear.name)
  }

  for insert in result.inserts {
    record = insert.record
    expect not stored.has(record.id) and not is_mentioned(w, record.id)
    stored[record.id] = record
    expect record.links.all((_, link) => stored.has(link.target))
    expect find(w.bundle, insert.source).links
      .all((name, link) => link.is_optional or record.links.has(name))
  }

  for update in result.updates {
    expect stored.has(update.link.target) and stored[update.id].kind == update.kind
    expect target(stored[update.id], update.name) != update.link.target
    stored[update.id].links[update.name] = update.link
  }

  stored.values()
}

// The inserted records that should have identifiers from the supply.
fn renumbered(w: World, result: Plan<Int>) -> List<Record<Int>> {
  result.inserts.filter(insert => not keeps_id(w, insert.source)).map(insert => insert.record)
}

fn check_records(w: World, result: Plan<Int>, after: [Record<Int>]) {
  count = w.bundle.size + w.decisions.pairings.count((id, _) => not has(w.bundle, id))
  expect result.ids.size == count and Set.of(result.ids.values()).size == count
  expect w.decisions.pairings.all((id, to) => result.ids[id] == to)
  expect result.inserts.size == w.bundle.count(record => is_new(w, record))

  drawn = renumbered(w, result).map(record => record.id)
  expect drawn == w.supply[..drawn.size]
  for source in w.bundle {
    arrived = find(after, result.ids[source.id])
    if keeps_id(w, source.id) { expect arrived.id == source.id }
    expect source.links.all((name, link) => target(arrived, name) == result.ids[link.target])
    for name in optional_parents(w, source) {
      expect arrived.links.has(name) == source.links.has(name)
    }

    if is_new(w, source) {
      expect arrived.kind == source.kind and arrived.fields == source.fields
      expect arrived.links.size == source.links.size
      expect source.links.all((name, link) => arrived.links[name].is_optional == link.is_optional)
    } else {
      expect matches(w, source.id) == [arrived.id]
    }
  }
}

fn check_destination_is_kept(w: World, result: Plan<Int>, after: [Record<Int>]) {
  for before in w.destination {
    now = find(after, before.id)
    expect now.kind == before.kind and now.fields == before.fields
    for name, link in now.links {
      if before.links.get(name) == link { continue }
      expect w.bundle.any(source => result.ids[source.id] == before.id and source.links.has(name))
      expect w.on_conflict is :overwrite or not before.links.has(name)
    }

    for name, _ in before.links {
      if now.links.has(name) { continue }
      expect w.on_conflict is :overwrite
      expect w.bundle.any(source => {
        w.decisions.pairings.get(source.id) == before.id and optional_parents(w, source).has(name)
      })
    }
  }
}

fn check_postponed_links(w: World, result: Plan<Int>) {
  for insert in result.inserts {
    source = find(w.bundle, insert.source)
    for name, link in source.links {
      if insert.record.links.has(name) { continue }
      least = firmness(w, source, name)
      expect reached(
        w,
        link.target,
        (record, other) => is_new(w, record) and firmness(w, record, other) >= least,
      ).has(source.id)
    }
  }
}

// The sets of new records in which each leads to every other, each in the bundle's order.
fn groups(w: World) -> Set<List<Int>> {
  new = w.bundle.filter(record => is_new(w, record)).map(record => record.id)
  leads_to = Map.of(new, id => (id, reached(w, id, (record, _) => new.has(record.id))))
  Set.of(new.map(a => new.filter(b => a == b or (leads_to[a].has(b) and leads_to[b].has(a)))))
}

// Counts the links from one member to another that pass `is_counted`: those in keys, and all.
fn count_links(w: World, group: [Int], is_counted: fn(Record<Int>, Str) -> Bool) -> (Int, Int) {
  var in_keys = 0, in_all = 0
  for id in group {
    record = find(w.bundle, id)
    for name, link in record.links {
      if link.target == id or not group.has(link.target) or not is_counted(record, name) {
        continue
      }

      if key_links(w, record).has(name) { in_keys += 1 }
      in_all += 1
    }
  }

  (in_keys, in_all)
}

fn leads_to_later(group: [Int], record: Record<Int>, name: Str) -> Bool {
  group.find(record.links[name].target) is some(to)
    and group.find(record.id) is some(from)
    and to > from
}

fn would_work(w: World, group: [Int]) -> Bool {
  count_links(w, group, (record, name) => {
    not record.links[name].is_optional and leads_to_later(group, record, name)
  }) == (0, 0)
}

fn check_no_worse_than_listed(w: World, result: Plan<Int>) {
  for group in groups(w) {
    if not would_work(w, group) { continue }
    listed = count_links(w, group, (record, name) => leads_to_later(group, record, name))
    planned = count_links(w, group, (record, name) => {
      result.updates.any(update => update.id == result.ids[record.id] and update.name == name)
    })

    expect planned.0 < listed.0 or (planned.0 == listed.0 and planned.1 <= listed.1)
  }
}

fn check_order_is_kept(w: World, result: Plan<Int>) {
  for at, record in w.bundle {
    earlier = w.bundle[..at].map(other => other.id)
    if not record.links.all((_, link) => earlier.has(link.target)) { return }
  }

  expect result.inserts.map(insert => insert.source)
    == w.bundle.filter(record => is_new(w, record)).map(record => record.id)
}

// `plan_with` gives the same plan, and asks once for each insert that needs an identifier, by kind.
fn check_requests(w: World, result: Plan<Int>) {
  var asked = List<Text>()
  same = plan_with(
    w.bundle,
    w.destination,
    kind => {
      asked.push(kind)
      w.supply.get(asked.size - 1)
    },
    w.keys,
    w.on_conflict,
    w.decisions,
    w.keep_ids,
  )

  expect same == result and asked == renumbered(w, result).map(record => record.kind)
}

fn reversed(decisions: Decisions<Int>) -> Decisions<Int> {
  Decisions {
    pairings: Map.of_pairs(decisions.pairings.map((id, to) => (id, to)).reversed()),
    new: Set.of(decisions.new.keys().reversed()),
  }
}

fn check_order_of_decisions(w: World, result: Plan<Int>) {
  same = planned(World { ..w, decisions: reversed(w.decisions) })
  expect same == result and same.ids.keys() == result.ids.keys()
}

fn check_second_import(
  w: World,
  first: Plan<Int>,
  after: [Record<Int>],
  decisions: Decisions<Int>,
) {
  again = plan(w.bundle, after, [], w.keys, :stop, decisions, w.keep_ids)
  expect again == Plan { ids: first.ids, clears: [], inserts: [], updates: [] }
}

fn is_unclear(w: World, record: Record<Int>) -> Bool {
  matches(w, record.id).size > 1 or w.bundle.any(other => are_twins(w, record, other))
}

fn is_waiting(w: World, record: Record<Int>) -> Bool {
  record.links.any((name, link) => {
    if not is_matched_by(w, record, name) or is_decided(w, link.target) { return false }
    parent = find(w.bundle, link.target)
    is_waiting(w, parent) or is_unclear(w, parent)
  })
}

fn stops_asking(problem: Problem<Int>) -> Bool {
  not is_about_unclear_key(problem)
    and problem is not (:link_conflict(_, _, _)
      | :required_loop(_)
      | :out_of_ids(_)
      | :id_in_use(_))
}

fn is_about_unclear_key(problem: Problem<Int>) -> Bool {
  problem is :duplicate_key(_, _) | :ambiguous_key(_, _)
}

// `refusal` is why planning stopped, if it did.
fn check_questions(w: World, refusal: Problem<Int>?) {
  listed = questions(w.bundle, w.destination, w.keys, w.decisions) catch problem {
    expect is_real(w, problem) and stops_asking(problem)

    // Planning may have met a duplicate key first.
    expect refusal == problem or refusal is some(:duplicate_key(_, _))
    return
  }

  expect not (refusal is some(problem) and stops_asking(problem))
  expect (listed.size > 0) == (refusal is some(problem) and is_about_unclear_key(problem))

  due = w.bundle.filter(record => is_unclear(w, record) and not is_waiting(w, record))
  expect listed == due.map(record => Question { record: record.id, matches: matches(w, record.id) })
  expect listed == questions(w.bundle, w.destination, w.keys, reversed(w.decisions))
}

// The message has to send the user to where the identifier really is.
fn check_refused_offer(w: World, id: Int) {
  holder = if is_mentioned(w, id) { "the destination" } else { "a new record" }
  expect "{Problem.id_in_use(id)}".contains(holder)
}

// Returns the sorts of case that this import was an example of.
fn check(w: World) -> List<Text> {
  result = planned(w) catch problem {
    expect is_real(w, problem)
    if problem is :id_in_use(id) { check_refused_offer(w, id) }
    check_questions(w, problem)
    return ["refused", name_of(problem)]
  }

  check_questions(w, none)
  after = carried_out(w, result)
  check_records(w, result, after)
  check_destination_is_kept(w, result, after)
  check_postponed_links(w, result)
  check_no_worse_than_listed(w, result)
  check_order_is_kept(w, result)
  check_requests(w, result)
  check_order_of_decisions(w, result)
  check_second_import(w, result, after, Decisions { pairings: result.ids })
  if w.bundle.any(record => key_of(w, record) is none) { return ["partly keyed"] }

  if w.decisions.new.is_empty() { check_second_import(w, result, after, w.decisions) }
  cases_reused(w) + [if result.updates.is_empty() { "fully keyed" } else { "with updates" }]
}

fn name_of(problem: Problem<Int>) -> Text {
  match problem {
    :duplicate_in_bundle(_) => "duplicate_in_bundle"
    :duplicate_in_destination(_) => "duplicate_in_destination"
    :dangling_link(_, _, _) => "dangling_link"
    :several_keys(_) => "several_keys"
    :incomplete_key(_, _) => "incomplete_key"
    :duplicate_key(_, _) => "duplicate_key"
    :key_loop(_) => "key_loop"
    :ambiguous_key(_, _) => "ambiguous_key"
    :link_conflict(_, _, _) => "link_conflict"
    :required_loop(_) => "required_loop"
    :out_of_ids(_) => "out_of_ids"
    :id_in_use(_) => "id_in_use"
    :paired_with_missing(_, _) => "paired_with_missing"
    :paired_across_kinds(_, _) => "paired_across_kinds"
    :paired_twice(_, _, _) => "paired_twice"
    :paired_and_new(_, _) => "paired_and_new"
    :new_outside_bundle(_) => "new_outside_bundle"
  }
}

// The sorts of key by which a record was reused, and whether that was in a large bundle.
fn cases_reused(w: World) -> List<Text> {
  var cases = Set<Text>()
  for record in w.bundle {
    key = key_of(w, record) else continue
    if is_new(w, record) { continue }
    if w.bundle.size >= 20 { cases.add("large") }
    if key_links(w, record).any(name => links_to_itself(record, name)) { cases.add("root") }
    if key.fields.size == 2 { cases.add("two fields") }
    if key.fields.is_empty() and key_links(w, record).is_empty() { cases.add("no parts") }
    if key.parents.size > 0 and key.optional_parents.any(name => not key.parents.has(name)) {
      cases.add("both sorts of parent")
    }
  }

  cases.keys()
}

test "an import follows the rules, or is refused for a reason that's real" (seed: u32) {
  _ = check(world(seed))
}

test "so do thousands of fixed imports, which have every outcome and every sort of key" {
  set_time_limit(120s)
  var counts = Map<Text, Int>()
  for seed in 0..20_000 {
    for case in check(world(u32(seed))) { counts.increment(case) }
  }

  outcomes = ["refused", "partly keyed", "fully keyed", "with updates"]
  expect outcomes.all(outcome => counts[outcome] >= 500)

  // Beside those, there are twelve problems and the five cases of `cases_reused`.
  expect counts.size == outcomes.size + 12 + 5 and counts.all((_, count) => count >= 50)
}

test "so does an import whose loops overlap" (seed: u32) {
  expect not check(tangle(seed)).has("refused")
}

test "so do thousands of fixed ones, whose groups are listed both well and badly" {
  set_time_limit(120s)
  var counts = Map<Text, Int>()
  for seed in 0..3000 {
    w = tangle(u32(seed))
    expect not check(w).has("refused")
    large = groups(w).keys().filter(group => group.size > 2)
    for group in large {
      counts.increment(if would_work(w, group) { "works" } else { "fails" })
    }

    if large.size > 1 { counts.increment("several") }
  }

  expect ["works", "fails", "several"].all(case => counts[case] >= 200)
}

test "so does an import with decisions" (seed: u32) {
  _ = check(decided_world(seed))
  expect not check(decided_tangle(seed)).has("refused")
}

// The ways in which decisions mattered to an import that was accepted.
fn cases_decided(w: World) -> List<Text> {
  var cases = Set<Text>()
  for record in w.bundle {
    if w.decisions.pairings.has(record.id) and key_of(w, record) is none { cases.add("no key") }
    for name, link in record.links {
      if not is_matched_by(w, record, name) { continue }
      if w.decisions.new.has(link.target) { cases.add("new parent") }
      if w.decisions.pairings.has(link.target) and not is_new(w, record) {
        cases.add(if has(w.bundle, link.target) { "paired parent" } else { "outside parent" })
      }
    }
  }

  cases.keys()
}

fn cases_asked(w: World) -> List<Text> {
  listed = questions(w.bundle, w.destination, w.keys, w.decisions) catch _ { return [] }
  var cases = Set.of(listed.map(question => "asked with {question.matches.size}"))
  if w.bundle.any(record => is_unclear(w, record) and is_waiting(w, record)) {
    cases.add("waiting")
  }

  cases.keys()
}

test "so do thousands of fixed ones, with every sort of decision and question" {
  set_time_limit(120s)
  var counts = Map<Text, Int>()
  for seed in 0..20_000 {
    w = decided_world(u32(seed))
    var cases = check(w) + cases_asked(w)
    if not cases.has("refused") { cases += cases_decided(w) }
    for case in cases { counts.increment(case) }
  }

  good = ["no key", "new parent", "paired parent", "outside parent"]
  bad = [
    "paired_with_missing", "paired_across_kinds", "paired_twice", "paired_and_new",
    "new_outside_bundle",
  ]
  expect good.all(case => counts[case] >= 100) and bad.all(case => counts[case] >= 50)

  asked = ["asked with 0", "asked with 1", "asked with 2", "waiting"]
  expect asked.all(case => counts[case] >= 100)
}

test "so do fixed tangles whose new records are on key loops" {
  set_time_limit(120s)
  for seed in 0..1000 { expect not check(decided_tangle(u32(seed))).has("refused") }
}

test "so does an import by a kept map, after links have moved" (seed: u32) {
  _ = check(moved_tangle(seed))
  _ = check_keeping(keeping(moved_tangle(seed), seed))
}

// What became of the parents that paired records have lost.
fn cases_cleared(w: World) -> List<Text> {
  result = planned(w) catch problem {
    is_lost = problem is :link_conflict(id, name, _) and not find(w.bundle, id).links.has(name)
    return if is_lost { ["stopped"] } else { [] }
  }

  var cases = List<Text>()
  for clear in result.clears {
    parent = find(w.destination, clear.id).links[clear.name].target
    if parent == clear.id { cases.push("itself") }
    cases.push(if has(w.destination, parent) { "present" } else { "missing" })
    if result.clears.count(other => other.id == clear.id) > 1 { cases.push("both parents") }
  }

  cases
}

test "so do thousands of fixed ones, which lose every sort of parent" {
  set_time_limit(120s)
  var counts = Map<Text, Int>()
  for seed in 0..3000 {
    w = moved_tangle(u32(seed))
    for case in check(w) + cases_cleared(w) { counts.increment(case) }
  }

  cases = ["stopped", "itself", "present", "missing", "both parents"]
  for case in cases { expect counts[case] >= 50 }
}

// A plan's steps in the source's identifiers, which leaves out how new records are numbered.
fn steps(result: Plan<Int>) -> List<Text> {
  sources = Map.of_pairs(result.ids.map((source, id) => (id, source)))
  result.clears.map(clear => "clear {clear.name} of {sources[clear.id]}")
    + result.inserts.map(insert => "insert {insert.source} with {insert.record.links.keys()}")
    + result.updates.map(update => "set {update.name} of {sources[update.id]}")
}

// Checks an import that keeps identifiers, and compares it with one that doesn't and has an ample
// supply. Returns the sort of case that it was an example of.
fn check_keeping(w: World) -> Text {
  _ = check(w)
  ample = List.filled_by(w.bundle.size, n => 1000 + n)
  usual = planned(World { ..w, supply: ample, keep_ids: false }) catch problem {
    expect planned(w) fails problem
    return "refused either way"
  }

  in_need = usual.inserts.map(insert => insert.source).filter(id => not keeps_id(w, id))
  result = planned(w) catch problem {
    if problem is :id_in_use(id) {
      return if keeps_id(w, id) { "offered kept" } else { "in use" }
    }

    expect problem == :out_of_ids(in_need[w.supply.size])
    return "ran out"
  }

  expect steps(result) == steps(usual)
  expect usual.ids.all((source, id) => not has(w.destination, id) or result.ids[source] == id)
  if result.inserts.is_empty() { return "none new" }
  if in_need.is_empty() { return "all kept" }
  if in_need.any(id => not has(w.destination, id)) { return "only linked to" }
  if in_need.size < result.inserts.size { "some kept" } else { "none kept" }
}

test "keeping identifiers follows the rules, and changes nothing else" (seed: u32) {
  for w in [world(seed), decided_world(seed), decided_tangle(seed)] {
    _ = check_keeping(keeping(w, seed))
  }
}

test "so it does in thousands of fixed imports, with every sort of overlap and supply" {
  set_time_limit(120s)
  var counts = Map<Text, Int>()
  for n in 0..3000 {
    seed = u32(n)
    for w in [world(seed), decided_world(seed), decided_tangle(seed)] {
      counts.increment(check_keeping(keeping(w, seed)))
    }
  }

  // `check_keeping` tells nine sorts apart.
  expect counts.size == 9 and counts.all((_, count) => count >= 50)
}

fn step_count(result: Plan<Int>) -> Int {
  result.clears.size + result.inserts.size + result.updates.size
}

fn first_steps(take result: Plan<Int>, count: Int) -> Plan<Int> {
  result.clears.truncate(count)
  result.inserts.truncate(count - result.clears.size)
  result.updates.truncate(count - result.clears.size - result.inserts.size)
  result
}

// The import that README.md says to make, once `done` is all that was carried out of a plan.
fn finishing(w: World, done: Plan<Int>) -> World {
  destination = carried_out(w, done)
  var decisions = Decisions<Int> {}
  for source, id in done.ids {
    if has(destination, id) { decisions.pairings[source] = id } else { decisions.new.add(source) }
  }

  World { ..w, destination, decisions, supply: List.filled_by(w.bundle.size, n => 1000 + n) }
}

// What a plan leaves, with each record of the bundle under the identifier that `ids` gives it.
fn outcome(w: World, result: Plan<Int>, ids: Map<Int, Int>) -> Map<Int, Record<Int>> {
  renamed = Map.of_pairs(result.ids.map((source, id) => (id, ids[source])))
  var records = carried_out(w, result)
  for edit record in records {
    record.id = renamed.get(record.id) else record.id
    for _, edit link in record.links { link.target = renamed.get(link.target) else link.target }
  }

  by_id = Map.of(records, record => (record.id, record))
  expect by_id.size == records.size
  by_id
}

// Cuts a plan short at each of its steps, and finishes it. Returns the plan, if there is one.
fn check_finishing(w: World) -> Plan<Int>? {
  first = planned(w) catch _ { return none }
  whole = outcome(w, first, first.ids)
  for count in 0..=step_count(first) {
    again = finishing(w, first_steps(first, count))
    expect outcome(again, planned(again), first.ids) == whole
  }

  first
}

fn each_sort_of_world(seed: u32) -> List<World> {
  worlds = [world(seed), decided_world(seed), decided_tangle(seed), moved_tangle(seed)]
  worlds + worlds.map(w => keeping(w, seed))
}

test "a plan that's cut short anywhere and finished leaves what it would have" (seed: u32) {
  set_time_limit(120s)
  for w in each_sort_of_world(seed) { _ = check_finishing(w) }
}

test "so do thousands of fixed ones, cut among their clears, inserts and updates" {
  set_time_limit(120s)
  plans =
    List.filled_by(400, seed => u32(seed)).flat_map(each_sort_of_world).filter_map(check_finishing)
  expect plans.size >= 2000
  expect plans.count(result => result.clears.size > 1) >= 20
  expect plans.count(result => result.inserts.size > 1 and result.updates.size > 1) >= 500
}
