// Finishes plans that were cut short, in the way that README.md gives.

import transplant { Link, Record, Update, plan }
import ./helpers/tracker { decide, folder, inserted, keys, supply, top_folder }

const tree: List<Record<Int>> = [folder(1, "/", 1), folder(2, "docs", 1)]

const root_update: Update<Int> = Update {
  kind: "folder",
  id: 50,
  name: "in",
  link: Link { target: 50, is_optional: true },
}

test "a plan that was cut short between its inserts is finished" {
  made = inserted(plan(tree, [], supply, keys))[..1]
  expect made == [top_folder(50, "/")]

  rest = plan(tree, made, [60], keys, decisions: decide([(1, 50)], new: [2]))
  expect inserted(rest) == [folder(60, "docs", 50)]
  expect rest.clears.is_empty() and rest.updates == [root_update]
}

test "one that was cut short after its inserts needs only its update" {
  made = inserted(plan(tree, [], supply, keys))
  rest = plan(tree, made, [60], keys, decisions: decide([(1, 50), (2, 51)]))
  expect rest.clears.is_empty() and rest.inserts.is_empty() and rest.updates == [root_update]
}
