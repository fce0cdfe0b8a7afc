// Proves that asking to keep identifiers changes only the numbering.

import /drafting { Draft }
import /rules
import /transplant { Plan, SuitsAnyKind, plan, plan_with }
import ./any_import { Choices, Import }

// Plans an import without `keep_ids`, and then with it, from `other_supply`. Both plans start by
// making this same draft, which is made here so that the proof can name it.
pub fn compare_from_lists<Id: SuitsAnyKind + Key + Copy + Owned>(
  given: Import<Id>,
  supply: [Id],
  other_supply: [Id],
) -> (Plan<Id>, Plan<Id>) {
  claim if succeeds {
    rules.have_the_same_steps(result.0, result.1, given.destination)
  }

  Import { bundle, destination, keys, choices } = given
  Choices { on_conflict, decisions, .. } = choices
  _draft = Draft(bundle, destination, keys, on_conflict, decisions)
  usual = plan(bundle, destination, supply, keys, on_conflict, decisions)
  kept = plan(bundle, destination, other_supply, keys, on_conflict, decisions, keep_ids: true)
  proof drafting.shapes_alike(_draft, usual, kept, bundle, destination)
  (usual, kept)
}

// The same, by `plan_with`.
pub fn compare_from_calls<Id: Key + Copy + Owned, E>(
  given: Import<Id>,
  next_id: fn(Str) -> Id? fails E,
) -> (Plan<Id>, Plan<Id>) {
  claim if succeeds {
    rules.have_the_same_steps(result.0, result.1, given.destination)
  }

  Import { bundle, destination, keys, choices } = given
  Choices { on_conflict, decisions, .. } = choices
  _draft = Draft(bundle, destination, keys, on_conflict, decisions)
  usual = plan_with(bundle, destination, next_id, keys, on_conflict, decisions)
  kept = plan_with(bundle, destination, next_id, keys, on_conflict, decisions, keep_ids: true)
  proof drafting.shapes_alike(_draft, usual, kept, bundle, destination)
  (usual, kept)
}
