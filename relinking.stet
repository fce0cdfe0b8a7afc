// Finds how the links of reused records have to change. All link conflicts are found here.

import ./inputs { Inputs }
import ./rewriting { PendingLink, is_from, is_link_of, is_pending }
import ./rules { has_link, has_no_conflict, has_no_extra_parent, is_cleared, is_extra_parent }
import ./transplant { Clear, Link, NaturalKey, OnConflict, Problem, Record }

internal data LinkChanges<Id: Owned> { to_set: List<PendingLink<Id>>, clears: List<Clear<Id>> }

internal fn link_changes<Id: Key + Copy + Owned>(
  given: Inputs<Id>,
  reused: Map<Id, Id>,
  on_conflict: OnConflict,
) -> LinkChanges<Id> fails Problem<Id> {
  spec paired = given.decisions.pairings
  proved require every _, id in reused { rules.has_record(given.destination, id) }
  claim never panics
  claim succeeds
    == (on_conflict is :overwrite
      or (has_no_conflict(reused, given.bundle, given.destination)
        and has_no_extra_parent(paired, given.bundle, given.destination, given.keys)))
  claim if succeeds {
    result.fit(given.bundle, given.destination, given.keys, on_conflict, paired, reused)
  }

  // Each of these stops at the bundle's first conflict of its sort. So it's this order that reports
  // a link that leads elsewhere before a lost parent, wherever their records are listed.
  to_set = links_to_set(given, reused, on_conflict)
  clears = parents_to_clear(given, on_conflict)
  LinkChanges { to_set, clears }
}

// `current` is a link at the destination that the import would have to change or remove.
fn check_may_overwrite<Id: Key + Copy + Owned>(
  source: Record<Id>,
  name: Text,
  current: Link<Id>,
  on_conflict: OnConflict,
) fails Problem<Id> {
  if on_conflict is :stop { fail :link_conflict(source.id, name, current.target) }
}

// Returns the bundle's links that reused records lack at the destination, or that lead elsewhere
// there.
fn links_to_set<Id: Key + Copy + Owned>(
  given: Inputs<Id>,
  reused: Map<Id, Id>,
  on_conflict: OnConflict,
) -> List<PendingLink<Id>> fails Problem<Id> {
  proved require every _, id in reused { rules.has_record(given.destination, id) }
  claim if succeeds {
    are_needed(result, given.bundle, given.destination, reused, on_conflict)
  }

  claim succeeds
    == (on_conflict is :overwrite or has_no_conflict(reused, given.bundle, given.destination))

  var pending = List<PendingLink<Id>>()
  for source in given.bundle {
    id = reused.get(source.id) else continue
    existing = given.destination[given.destination_positions[id]]
    pending.append(links_to_set_on(source, existing, reused, on_conflict))
  }

  pending
}

fn links_to_set_on<Id: Key + Copy + Owned>(
  source: Record<Id>,
  existing: Record<Id>,
  reused: Map<Id, Id>,
  on_conflict: OnConflict,
) -> List<PendingLink<Id>> fails Problem<Id> {
  claim succeeds == (on_conflict is :overwrite or rules.links_agree(source, existing, reused))
  claim if succeeds {
    every name, link in source.links {
      is_pending(result, source.id, name)
        or (reused.get(link.target) is some(target) and has_link(existing, name, target))
    }
  }

  claim if succeeds {
    every entry in result {
      is_link_of(entry, source)
        and not (reused.get(entry.link.target) is some(target)
          and has_link(existing, entry.name, target))
        and (on_conflict is :overwrite or not existing.links.has(entry.name))
    }
  }

  var pending = List<PendingLink<Id>>()
  for name, link in source.links {
    if existing.links.get(name) is some(current) {
      if reused.get(link.target) == current.target { continue }
      check_may_overwrite(source, name, current, on_conflict)
    }

    pending.push(PendingLink { kind: source.kind, source: source.id, name, link })
  }

  pending
}

// Returns the optional parents that paired records have at the destination and lack in the bundle.
//
// An absent optional parent is a value in a key, so a bundle that lacks one means it. Any other
// link may simply not have been exported. A record that's matched by its key can't differ in this
// way.
fn parents_to_clear<Id: Key + Copy + Owned>(
  given: Inputs<Id>,
  on_conflict: OnConflict,
) -> List<Clear<Id>> fails Problem<Id> {
  spec paired = given.decisions.pairings
  claim succeeds
    == (on_conflict is :overwrite
      or has_no_extra_parent(paired, given.bundle, given.destination, given.keys))
  claim if succeeds {
    are_extra(result, given.bundle, given.destination, given.keys, paired)
  }

  claim if succeeds { rules.clears_once(result) }
  claim if succeeds and on_conflict is :stop { result.is_empty() }

  Inputs { bundle, destination, destination_positions, decisions, .. } = given
  var clears = List<Clear<Id>>()
  for at, source in bundle {
    invariant every clear in clears {
      any i in 0..at { paired.get(bundle[i].id) == clear.id }
    }

    invariant rules.clears_only_extra_parents(clears, bundle, destination, given.keys, paired)
    invariant every i in 0..at {
      has_its_clears(bundle[i], clears, destination, given.keys, paired)
    }

    id = decisions.pairings.get(source.id) else continue
    key = given.key_for(source) else continue
    if key.optional_parents.all(name => source.links.has(name)) { continue }

    existing = destination[destination_positions[id]]
    extra = parents_to_clear_on(source, existing, key, on_conflict)
    prove every clear in extra { is_extra_parent(clear.name, existing, source, given.keys) }
    prove rules.clears_only_extra_parents(extra, bundle, destination, given.keys, paired)
    clears.append(extra)
  }

  clears
}

fn parents_to_clear_on<Id: Key + Copy + Owned>(
  source: Record<Id>,
  existing: Record<Id>,
  key: NaturalKey,
  on_conflict: OnConflict,
) -> List<Clear<Id>> fails Problem<Id> {
  claim fails
    == (on_conflict is :stop and any name, _ in existing.links { lacks_parent(source, name, key) })
  claim if succeeds { rules.clears_once(result) }
  claim if succeeds {
    every clear in result { clear.id == existing.id and clear.kind == existing.kind }
  }

  claim if succeeds {
    every name: Text {
      is_cleared(result, existing.id, name)
        == (existing.links.has(name) and lacks_parent(source, name, key))
    }
  }

  // Going by the record's links lists each once, even if the key names it twice.
  var clears = List<Clear<Id>>()
  for name, current in existing.links {
    invariant every clear in clears { not _rest.has(clear.name) }

    if not lacks_parent(source, name, key) { continue }
    check_may_overwrite(source, name, current, on_conflict)
    clears.push(Clear { kind: existing.kind, id: existing.id, name })
  }

  clears
}

fn lacks_parent<Id: Key + Copy + Owned>(source: Record<Id>, name: Text, key: NaturalKey) -> Bool {
  key.optional_parents.has(name) and not source.links.has(name)
}

// Whether these are just the changes that the reused records need.
internal spec fn LinkChanges.fit<Id: Key + Copy + Owned>(
  self,
  bundle: [Record<Id>],
  destination: [Record<Id>],
  keys: [NaturalKey],
  on_conflict: OnConflict,
  paired: Map<Id, Id>,
  reused: Map<Id, Id>,
) -> Bool {
  are_needed(@to_set, bundle, destination, reused, on_conflict)
    and are_extra(@clears, bundle, destination, keys, paired)
    and rules.clears_once(@clears)
    and (on_conflict is :overwrite or @clears.is_empty())
}

// Whether `pending` is just the links that the reused records need.
spec fn are_needed<Id: Key + Copy + Owned>(
  pending: [PendingLink<Id>],
  bundle: [Record<Id>],
  destination: [Record<Id>],
  reused: Map<Id, Id>,
  on_conflict: OnConflict,
) -> Bool {
  opaque
  (every source in bundle {
    every name, link in source.links {
      is_kept_if_reused(source, name, link, pending, destination, reused)
    }
  })
    and every entry in pending {
      is_from(entry, bundle)
        and changes_existing(entry, destination, reused)
        and (on_conflict is :overwrite or is_unset(entry, destination, reused))
    }
}

// Whether `entry` is for a reused record that doesn't have that link yet.
spec fn changes_existing<Id: Key + Copy + Owned>(
  entry: PendingLink<Id>,
  destination: [Record<Id>],
  reused: Map<Id, Id>,
) -> Bool {
  any record in destination {
    reused.get(entry.source) == record.id
      and not (reused.get(entry.link.target) is some(target)
        and has_link(record, entry.name, target))
  }
}

spec fn is_unset<Id: Key + Copy + Owned>(
  entry: PendingLink<Id>,
  destination: [Record<Id>],
  reused: Map<Id, Id>,
) -> Bool {
  every record in destination {
    reused.get(entry.source) != record.id or not record.links.has(entry.name)
  }
}

spec fn is_kept_if_reused<Id: Key + Copy + Owned>(
  source: Record<Id>,
  name: Text,
  link: Link<Id>,
  pending: [PendingLink<Id>],
  destination: [Record<Id>],
  reused: Map<Id, Id>,
) -> Bool {
  id = reused.get(source.id) else return true
  is_pending(pending, source.id, name)
    or (reused.get(link.target) is some(target)
      and any record in destination { record.id == id and has_link(record, name, target) })
}

// Whether `clears` is just the extra parents of the paired records.
spec fn are_extra<Id: Key + Copy + Owned>(
  clears: [Clear<Id>],
  bundle: [Record<Id>],
  destination: [Record<Id>],
  keys: [NaturalKey],
  paired: Map<Id, Id>,
) -> Bool {
  opaque
  rules.clears_only_extra_parents(clears, bundle, destination, keys, paired)
    and every source in bundle { has_its_clears(source, clears, destination, keys, paired) }
}

spec fn has_its_clears<Id: Key + Copy + Owned>(
  source: Record<Id>,
  clears: [Clear<Id>],
  destination: [Record<Id>],
  keys: [NaturalKey],
  paired: Map<Id, Id>,
) -> Bool {
  every record in destination {
    every name, _ in record.links {
      if paired.get(source.id) == record.id and is_extra_parent(name, record, source, keys) {
        is_cleared(clears, record.id, name)
      }
    }
  }
}
