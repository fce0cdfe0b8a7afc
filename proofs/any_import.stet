// The inputs that the proofs hold for, whatever their values.

import /rules
import /transplant { Decisions, NaturalKey, OnConflict, Plan, Record }

// The arguments of `plan` or `plan_with`, apart from the supply.
pub data Import<Id: Key + Owned> {
  bundle: List<Record<Id>>,
  destination: List<Record<Id>>,
  keys: List<NaturalKey>,
  choices: Choices<Id>,
}

// What a caller may choose differently when it imports the same bundle again.
pub data Choices<Id: Key + Owned> {
  on_conflict: OnConflict = :stop,
  decisions: Decisions<Id> = Decisions {},
  keep_ids: Bool = false,
}

internal spec fn Import.has_right_plan<Id: Key + Copy + Owned>(self, plan: Plan<Id>) -> Bool {
  rules.is_right(plan, @bundle, @destination, @keys, @choices.on_conflict, @choices.decisions)
}
