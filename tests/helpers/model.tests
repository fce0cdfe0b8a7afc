// A slow reading of the spec, which shares none of the package's code.

import transplant { NaturalKey, Problem, Record }
import ./worlds { World }

pub fn find(records: [Record<Int>], id: Int) -> Record<Int> {
  records.first_where(record => record.id == id) else panic("there's no record {id}")
}

pub fn has(records: [Record<Int>], id: Int) -> Bool { records.any(record => record.id == id) }

pub fn target(record: Record<Int>, name: Str) -> Int? { record.links.get(name)?.target }

pub fn links_to_itself(record: Record<Int>, name: Str) -> Bool { target(record, name) == record.id }

pub fn key_of(w: World, record: Record<Int>) -> NaturalKey? {
  w.keys.first_where(key => key.kind == record.kind)
}

pub fn is_fully_keyed(w: World) -> Bool { w.bundle.all(record => key_of(w, record) is not none) }

pub fn key_links(w: World, record: Record<Int>) -> List<Text> {
  key = key_of(w, record) else return []
  key.parents + key.optional_parents
}

pub fn optional_parents(w: World, record: Record<Int>) -> List<Text> {
  key = key_of(w, record) else return []
  key.optional_parents
}

fn has_same_fields(w: World, a: Record<Int>, b: Record<Int>) -> Bool {
  key = key_of(w, a) else return false
  a.kind == b.kind and key.fields.all(name => a.fields.get(name) == b.fields.get(name))
}

fn is_decided(w: World, id: Int) -> Bool { w.decisions.pairings.has(id) or w.decisions.new.has(id) }

// The destination's records that this identifier may become. Unless it's decided, those are the
// untaken ones that have its natural key. Its parents mustn't form a loop.
pub fn matches(w: World, source: Int) -> List<Int> {
  if w.decisions.pairings.get(source) is some(id) { return [id] }
  if w.decisions.new.has(source) { return [] }

  record = find(w.bundle, source)
  var found = w.destination.filter(other => has_same_fields(w, record, other))
  found.retain(other => w.decisions.pairings.all((_, taken) => taken != other.id))
  for name in key_links(w, record) {
    found.retain(other => links_to_itself(other, name) == links_to_itself(record, name))
    if links_to_itself(record, name) { continue }
    if target(record, name) is some(parent) {
      parents = matches(w, parent)
      found.retain(other => target(other, name) is some(id) and parents.has(id))
    } else {
      found.retain(other => target(other, name) is none)
    }
  }

  found.map(other => other.id)
}

pub fn is_new(w: World, record: Record<Int>) -> Bool { matches(w, record.id).is_empty() }

// The identifiers that a record leads to, by one or more links that pass `follows`.
pub fn reached(w: World, start: Int, follows: fn(Record<Int>, Str) -> Bool) -> Set<Int> {
  var found = Set<Int>(), pending: List<Int> = [start]
  while pending.pop() is some(id) {
    record = w.bundle.first_where(other => other.id == id) else continue
    for name, link in record.links {
      if follows(record, name) and found.add(link.target) { pending.push(link.target) }
    }
  }

  found
}

pub fn firmness(w: World, record: Record<Int>, name: Str) -> Int {
  if not record.links[name].is_optional {
    2
  } else if key_links(w, record).has(name) {
    1
  } else {
    0
  }
}

pub fn is_mentioned(w: World, id: Int) -> Bool {
  w.destination.any(record => record.id == id or record.links.any((_, link) => link.target == id))
}

pub fn keeps_id(w: World, id: Int) -> Bool {
  w.keep_ids and has(w.bundle, id) and is_new(w, find(w.bundle, id)) and not is_mentioned(w, id)
}

fn needs_id(w: World, record: Record<Int>) -> Bool {
  is_new(w, record) and not keeps_id(w, record.id)
}

fn is_loop(w: World, members: [Int], follows: fn(Record<Int>, Str) -> Bool) -> Bool {
  for at, id in members {
    record = find(w.bundle, id)
    next = members[(at + 1) % members.size]
    if not record.links.any((name, link) => link.target == next and follows(record, name)) {
      return false
    }
  }

  not members.is_empty()
}

// Whether the problem that was reported is really there.
pub fn is_real(w: World, problem: Problem<Int>) -> Bool {
  match problem {
    :duplicate_in_bundle(id) => w.bundle.count(record => record.id == id) > 1
    :duplicate_in_destination(id) => w.destination.count(record => record.id == id) > 1
    :dangling_link(id, name, to) => target(find(w.bundle, id), name) == to
      and not has(w.bundle, to)
      and not w.decisions.pairings.has(to)
    :several_keys(kind) => w.keys.count(key => key.kind == kind) > 1
    :incomplete_key(id, name) => {
      record = find(w.bundle, id)
      key = key_of(w, record) else return false
      if is_decided(w, id) { return false }
      (key.fields.has(name) and not record.fields.has(name))
        or (key.parents.has(name) and not record.links.has(name))
    }
    :duplicate_key(first, second) => are_twins(w, find(w.bundle, first), find(w.bundle, second))
    :key_loop(members) => Set.of(members).size > 1
      and is_loop(w, members, (record, name) => is_matched_by(w, record, name))
    :ambiguous_key(id, candidates) => candidates.size > 1 and candidates == matches(w, id)
    :link_conflict(id, name, current) => {
      record = find(w.bundle, id)
      w.on_conflict is :stop
        and target(find(w.destination, matches(w, record.id)[0]), name) == current
        and if target(record, name) is some(to) {
          matches(w, to) != [current]
        } else {
          w.decisions.pairings.has(id) and optional_parents(w, record).has(name)
        }
    }
    :required_loop(members) => members.size > 1
      and is_loop(
        w,
        members,
        (record, name) => is_new(w, record) and not record.links[name].is_optional,
      )
    :out_of_ids(id) => needs_id(w, find(w.bundle, id))
      and w.bundle.count(record => needs_id(w, record)) > w.supply.size
    :id_in_use(id) => {
      drawn = w.supply.first_items(w.bundle.count(record => needs_id(w, record)))
      drawn.count(other => other == id) > if is_mentioned(w, id) or keeps_id(w, id) { 0 } else { 1 }
    }
    :paired_with_missing(id, to) =>
      w.decisions.pairings.get(id) == to and not has(w.destination, to)
    :paired_across_kinds(id, to) =>
      w.decisions.pairings.get(id) == to and find(w.bundle, id).kind != find(w.destination, to).kind
    :paired_twice(first, second, to) =>
      first != second and [first, second].all(id => w.decisions.pairings.get(id) == to)
    :paired_and_new(id, to) => w.decisions.pairings.get(id) == to and w.decisions.new.has(id)
    :new_outside_bundle(id) => w.decisions.new.has(id) and not has(w.bundle, id)
  }
}

// Whether this record's match depends on that of another, to which this link leads.
pub fn is_matched_by(w: World, record: Record<Int>, name: Str) -> Bool {
  key_links(w, record).has(name)
    and not links_to_itself(record, name)
    and not is_decided(w, record.id)
}

fn are_twins(w: World, a: Record<Int>, b: Record<Int>) -> Bool {
  if is_decided(w, a.id) or is_decided(w, b.id) { return false }
  a.id != b.id and has_same_fields(w, a, b) and key_links(w, a).all(name => {
    if links_to_itself(a, name) { return links_to_itself(b, name) }
    not links_to_itself(b, name) and target(a, name) == target(b, name)
  })
}

// The sets of new records in which each leads to every other, each in the bundle's order.
pub fn groups(w: World) -> Set<List<Int>> {
  new = w.bundle.filter(record => is_new(w, record)).map(record => record.id)
  leads_to = Map.of(new, id => (id, reached(w, id, (record, _) => new.has(record.id))))
  Set.of(new.map(a => new.filter(b => a == b or (leads_to[a].has(b) and leads_to[b].has(a)))))
}

// Counts the links from one member to another that pass `is_counted`: those in keys, and all.
pub fn count_links(w: World, group: [Int], is_counted: fn(Record<Int>, Str) -> Bool) -> (Int, Int) {
  var in_keys = 0, in_all = 0
  for id in group {
    record = find(w.bundle, id)
    for name, link in record.links {
      if link.target == id or not group.has(link.target) or not is_counted(record, name) {
        continue
      }

      if key_links(w, record).has(name) { in_keys += 1 }
      in_all += 1
    }
  }

  (in_keys, in_all)
}

pub fn leads_to_later(group: [Int], record: Record<Int>, name: Str) -> Bool {
  group.find(record.links[name].target) is some(to)
    and group.find(record.id) is some(from)
    and to > from
}

pub fn would_work(w: World, group: [Int]) -> Bool {
  count_links(w, group, (record, name) => {
    not record.links[name].is_optional and leads_to_later(group, record, name)
  }) == (0, 0)
}

pub fn is_unclear(w: World, record: Record<Int>) -> Bool {
  matches(w, record.id).size > 1 or w.bundle.any(other => are_twins(w, record, other))
}

pub fn is_waiting(w: World, record: Record<Int>) -> Bool {
  record.links.any((name, link) => {
    if not is_matched_by(w, record, name) or is_decided(w, link.target) { return false }
    parent = find(w.bundle, link.target)
    is_waiting(w, parent) or is_unclear(w, parent)
  })
}

pub fn stops_asking(problem: Problem<Int>) -> Bool {
  not is_about_unclear_key(problem)
    and problem is not (:link_conflict(_, _, _)
      | :required_loop(_)
      | :out_of_ids(_)
      | :id_in_use(_))
}

pub fn is_about_unclear_key(problem: Problem<Int>) -> Bool {
  problem is :duplicate_key(_, _) | :ambiguous_key(_, _)
}
