// The inputs that the proofs hold for, whatever their values.

import /transplant { Decisions, NaturalKey, OnConflict, Record }

// Two imports of one bundle, which may each be made in any way.
pub data Imports<Id: Key + Owned> {
  bundle: List<Record<Id>>,
  destination: List<Record<Id>>,
  keys: List<NaturalKey>,
  first: Choices<Id>,
  second: Choices<Id>,
}

// With no list, the import calls `plan_with`.
pub data Choices<Id: Key + Owned> {
  supply: List<Id>?,
  on_conflict: OnConflict,
  decisions: Decisions<Id>,
  keep_ids: Bool,
}
