// Names the cases that an import is an example of, so that a test can tell if the generators have
// stopped making one.

import transplant { Problem, questions }
import ./checks { in_need, planned, usual_plan }
import ./model {
  find, groups, has, is_fully_keyed, is_matched_by, is_new, is_unclear, is_waiting, keeps_id,
  key_links, key_of, links_to_itself, would_work,
}
import ./worlds { World }

// The cases that were met fewer than `least` times.
pub fn rarer_than(least: Int, cases: [Text], counts: Map<Text, Int>) -> List<Text> {
  cases.filter(case => (counts.get(case) else 0) < least)
}

// The cases that were met, and aren't among these.
pub fn other_than(cases: [Text], counts: Map<Text, Int>) -> List<Text> {
  counts.keys().filter(case => not cases.has(case))
}

// How an import ended, and with which problem or which sorts of key.
pub fn cases_planned(w: World) -> List<Text> {
  result = planned(w) catch problem { return ["refused", name_of(problem)] }
  if not is_fully_keyed(w) { return ["partly keyed"] }
  cases_reused(w) + [if result.updates.is_empty() { "fully keyed" } else { "with updates" }]
}

fn name_of(problem: Problem<Int>) -> Text {
  match problem {
    :duplicate_in_bundle(_) => "duplicate_in_bundle"
    :duplicate_in_destination(_) => "duplicate_in_destination"
    :dangling_link(_, _, _) => "dangling_link"
    :several_keys(_) => "several_keys"
    :incomplete_key(_, _) => "incomplete_key"
    :duplicate_key(_, _) => "duplicate_key"
    :key_loop(_) => "key_loop"
    :ambiguous_key(_, _) => "ambiguous_key"
    :link_conflict(_, _, _) => "link_conflict"
    :required_loop(_) => "required_loop"
    :out_of_ids(_) => "out_of_ids"
    :id_in_use(_) => "id_in_use"
    :paired_with_missing(_, _) => "paired_with_missing"
    :paired_across_kinds(_, _) => "paired_across_kinds"
    :paired_twice(_, _, _) => "paired_twice"
    :paired_and_new(_, _) => "paired_and_new"
    :new_outside_bundle(_) => "new_outside_bundle"
  }
}

// The sorts of key by which a record was reused, and whether that was in a large bundle.
fn cases_reused(w: World) -> List<Text> {
  var cases = Set<Text>()
  for record in w.bundle {
    key = key_of(w, record) else continue
    if is_new(w, record) { continue }
    if w.bundle.size >= 20 { cases.add("large") }
    if key_links(w, record).any(name => links_to_itself(record, name)) { cases.add("root") }
    if key.fields.size == 2 { cases.add("two fields") }
    if key.fields.is_empty() and key_links(w, record).is_empty() { cases.add("no parts") }
    if key.parents.size > 0 and key.optional_parents.any(name => not key.parents.has(name)) {
      cases.add("both sorts of parent")
    }
  }

  cases.keys()
}

// The ways in which decisions mattered to an import that was accepted.
pub fn cases_decided(w: World) -> List<Text> {
  var cases = Set<Text>()
  for record in w.bundle {
    if w.decisions.pairings.has(record.id) and key_of(w, record) is none { cases.add("no key") }
    for name, link in record.links {
      if not is_matched_by(w, record, name) { continue }
      if w.decisions.new.has(link.target) { cases.add("new parent") }
      if w.decisions.pairings.has(link.target) and not is_new(w, record) {
        cases.add(if has(w.bundle, link.target) { "paired parent" } else { "outside parent" })
      }
    }
  }

  cases.keys()
}

pub fn cases_asked(w: World) -> List<Text> {
  listed = questions(w.bundle, w.destination, w.keys, w.decisions) catch _ { return [] }
  var cases = Set.of(listed.map(question => "asked with {question.matches.size}"))
  if w.bundle.any(record => is_unclear(w, record) and is_waiting(w, record)) {
    cases.add("waiting")
  }

  cases.keys()
}

// What became of the parents that paired records have lost.
pub fn cases_cleared(w: World) -> List<Text> {
  result = planned(w) catch problem {
    is_lost = problem is :link_conflict(id, name, _) and not find(w.bundle, id).links.has(name)
    return if is_lost { ["stopped"] } else { [] }
  }

  var cases = List<Text>()
  for clear in result.clears {
    parent = find(w.destination, clear.id).links[clear.name].target
    if parent == clear.id { cases.push("itself") }
    cases.push(if has(w.destination, parent) { "present" } else { "missing" })
    if result.clears.count(other => other.id == clear.id) > 1 { cases.push("both parents") }
  }

  cases
}

// What came of asking to keep identifiers.
pub fn case_kept(w: World) -> Text {
  usual = usual_plan(w) catch _ { return "refused either way" }
  result = planned(w) catch problem {
    :id_in_use(id) = problem else return "ran out"
    return if keeps_id(w, id) { "offered kept" } else { "in use" }
  }

  renumbered = in_need(w, usual)
  if result.inserts.is_empty() { return "none new" }
  if renumbered.is_empty() { return "all kept" }
  if renumbered.any(id => not has(w.destination, id)) { return "only linked to" }
  if renumbered.size < result.inserts.size { "some kept" } else { "none kept" }
}

// Whether the bundle's order of each group of three or more would work, and if it has several.
pub fn cases_grouped(w: World) -> List<Text> {
  large = groups(w).keys().filter(group => group.size > 2)
  var cases = List<Text>()
  for group in large {
    cases.push(if would_work(w, group) { "works" } else { "fails" })
  }

  if large.size > 1 { cases.push("several") }
  cases
}
