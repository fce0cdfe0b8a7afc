// The proof is about calls that return, so this shows that they do, and that each step is a cut.
test "a plan is cut short after each of its steps, and finished" {
  keys = [NaturalKey { kind: "folder", optional_parents: ["in"] }]
  bundle = [Record("folder", 1), Record("folder", 2).with_optional_link("in", 2)]
  destination: List<Record<Int>> = [Record("folder", 7).with_optional_link("in", 99)]
  decisions = Decisions { pairings: Map.of_pairs([(1, 7)]) }
  first = Import {
    bundle,
    destination,
    keys,
    choices: Choices { on_conflict: :overwrite, decisions },
  }

  made = plan(bundle, destination, [8], keys, :overwrite, decisions)

  states: List<List<Record<Int>>> = [
    destination,
    [Record("folder", 7)],
    [Record("folder", 7), Record("folder", 8)],
    [Record("folder", 7), Record("folder", 8).with_optional_link("in", 8)],
  ]

  for count, state in states {
    cut = cut_short(made, count, first)
    expect cut.partial == state and cut.whole == states[3]

    rest = plan(bundle, cut.partial, [8], keys, :overwrite, cut.rest)
    expect cut.finished(rest, proof_only(made.ids), proof_only(first)) == cut.whole
  }
}
