// Compares the package with the slow model. A generated import comes from any seed, and fixed ones
// come from the same thousands of seeds each time, so that their cases can be counted.

import ./helpers/cases {
  case_kept, cases_asked, cases_cleared, cases_decided, cases_grouped, cases_planned, other_than,
  rarer_than,
}
import ./helpers/checks { check, check_accepted, check_finishing, check_keeping }
import ./helpers/worlds {
  decided_tangle, decided_world, each_sort_of_world, keeping, moved_tangle, tangle, world,
}

test "a generated import follows the rules, or is refused for a reason that's real" (seed: u32) {
  check(world(seed))
}

test "fixed imports with every outcome and every sort of key follow the rules" {
  set_time_limit(120s)
  var counts = Map<Text, Int>()
  for seed in 0..20_000 {
    w = world(u32(seed))
    check(w)
    for case in cases_planned(w) { counts.increment(case) }
  }

  outcomes: List<Text> = ["refused", "partly keyed", "fully keyed", "with updates"]
  problems: List<Text> = [
    "duplicate_in_bundle", "duplicate_in_destination", "dangling_link", "several_keys",
    "incomplete_key", "duplicate_key", "key_loop", "ambiguous_key", "link_conflict",
    "required_loop", "out_of_ids", "id_in_use",
  ]
  reuses: List<Text> = ["large", "root", "two fields", "no parts", "both sorts of parent"]
  expect rarer_than(500, outcomes, counts) == []
  expect rarer_than(50, problems + reuses, counts) == []
  expect other_than(outcomes + problems + reuses, counts) == []
}

test "a generated import whose loops overlap is accepted, and follows the rules" (seed: u32) {
  check_accepted(tangle(seed))
}

test "fixed imports whose groups are listed both well and badly follow the rules" {
  set_time_limit(120s)
  var counts = Map<Text, Int>()
  for seed in 0..3000 {
    w = tangle(u32(seed))
    check_accepted(w)
    for case in cases_grouped(w) { counts.increment(case) }
  }

  expect rarer_than(200, ["works", "fails", "several"], counts) == []
}

test "a generated import with decisions follows the rules" (seed: u32) {
  check(decided_world(seed))
  check_accepted(decided_tangle(seed))
}

test "fixed imports with every sort of decision and question follow the rules" {
  set_time_limit(120s)
  var counts = Map<Text, Int>()
  for seed in 0..20_000 {
    w = decided_world(u32(seed))
    check(w)
    var cases = cases_planned(w) + cases_asked(w)
    if not cases.has("refused") { cases += cases_decided(w) }
    for case in cases { counts.increment(case) }
  }

  good: List<Text> = ["no key", "new parent", "paired parent", "outside parent"]
  bad: List<Text> = [
    "paired_with_missing", "paired_across_kinds", "paired_twice", "paired_and_new",
    "new_outside_bundle",
  ]
  asked: List<Text> = ["asked with 0", "asked with 1", "asked with 2", "waiting"]
  expect rarer_than(100, good + asked, counts) == []
  expect rarer_than(50, bad, counts) == []
}

test "fixed imports whose new records are on key loops are accepted, and follow the rules" {
  set_time_limit(120s)
  for seed in 0..1000 { check_accepted(decided_tangle(u32(seed))) }
}

test "a generated import by a kept map follows the rules after links have moved" (seed: u32) {
  check(moved_tangle(seed))
  check_keeping(keeping(moved_tangle(seed), seed))
}

test "fixed imports by kept maps, which lose every sort of parent, follow the rules" {
  set_time_limit(120s)
  var counts = Map<Text, Int>()
  for seed in 0..3000 {
    w = moved_tangle(u32(seed))
    check(w)
    for case in cases_cleared(w) { counts.increment(case) }
  }

  expect rarer_than(50, ["stopped", "itself", "present", "missing", "both parents"], counts) == []
}

test "keeping identifiers in a generated import changes only the numbering" (seed: u32) {
  for w in [world(seed), decided_world(seed), decided_tangle(seed)] {
    check_keeping(keeping(w, seed))
  }
}

test "keeping identifiers changes only the numbering, with every sort of overlap and supply" {
  set_time_limit(120s)
  var counts = Map<Text, Int>()
  for n in 0..3000 {
    seed = u32(n)
    for usual in [world(seed), decided_world(seed), decided_tangle(seed)] {
      w = keeping(usual, seed)
      check_keeping(w)
      counts.increment(case_kept(w))
    }
  }

  cases: List<Text> = [
    "refused either way", "offered kept", "in use", "ran out", "none new", "all kept",
    "only linked to", "some kept", "none kept",
  ]
  expect rarer_than(50, cases, counts) == []
  expect other_than(cases, counts) == []
}

test "a generated plan that's cut short and finished leaves what it would have" (seed: u32) {
  set_time_limit(120s)
  for w in each_sort_of_world(seed) { _ = check_finishing(w) }
}

test "fixed plans are finished after cuts among their clears, inserts and updates" {
  set_time_limit(120s)
  plans =
    List.filled_by(400, seed => u32(seed)).flat_map(each_sort_of_world).filter_map(check_finishing)
  expect plans.size >= 2000
  expect plans.count(result => result.clears.size > 1) >= 20
  expect plans.count(result => result.inserts.size > 1 and result.updates.size > 1) >= 500
}
