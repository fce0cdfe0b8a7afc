// Proves that asking to keep identifiers changes only the numbering.

import /drafting { Draft }
import /rules
import /transplant { Plan, SuitsAnyKind, plan, plan_with }
import ./any_import { Choices, Imports }

// Plans the first import without `keep_ids`, and then with it, from the second one's supply. Both
// plans start by making this same draft, which is made here so that the proof can name it.
pub fn compare_from_lists<Id: SuitsAnyKind + Key + Copy + Owned>(
  imports: Imports<Id>,
) -> (Plan<Id>, Plan<Id>)? {
  claim if succeeds and result is some(plans) {
    rules.have_the_same_steps(plans.0, plans.1, imports.destination)
  }

  Imports { bundle, destination, keys, first, second } = imports
  Choices { on_conflict, decisions, .. } = first
  _draft = Draft(bundle, destination, keys, on_conflict, decisions)
  usual = plan(bundle, destination, try first.supply, keys, on_conflict, decisions)
  kept = plan(bundle, destination, try second.supply, keys, on_conflict, decisions, keep_ids: true)
  proof drafting.shapes_alike(_draft, usual, kept, bundle, destination)
  (usual, kept)
}

// The same, by `plan_with`.
pub fn compare_from_calls<Id: Key + Copy + Owned, E>(
  imports: Imports<Id>,
  next_id: fn(Str) -> Id? fails E,
) -> (Plan<Id>, Plan<Id>) {
  claim if succeeds {
    rules.have_the_same_steps(result.0, result.1, imports.destination)
  }

  Imports { bundle, destination, keys, first, .. } = imports
  Choices { on_conflict, decisions, .. } = first
  _draft = Draft(bundle, destination, keys, on_conflict, decisions)
  usual = plan_with(bundle, destination, next_id, keys, on_conflict, decisions)
  kept = plan_with(bundle, destination, next_id, keys, on_conflict, decisions, keep_ids: true)
  proof drafting.shapes_alike(_draft, usual, kept, bundle, destination)
  (usual, kept)
}
