// Imports large bundles in the order that they were made: projects that link to their last tasks,
// each followed by its chain of tasks. One huge group, or a great many small ones, would show up
// any quadratic work in choosing their orders.

import transplant { Record }

const count = 500_000

fn record(id: Int, group_size: Int) -> Record<Int> {
  project = id - id % group_size
  if id == project {
    return Record("project", id).with_optional_link("last", id + group_size - 1)
  }

  task = Record("task", id).with_optional_link("project", project)
  if id == project + 1 { task } else { task.with_optional_link("after", id - 1) }
}

fn main() -> u8 {
  for group_size in [count, 4] {
    bundle = List.filled_by(count, id => record(id, group_size))
    result = transplant.plan(bundle, [], List.filled_by(count, n => n))
    Console.print(
      "groups of {group_size}: {result.inserts.size} inserts, {result.updates.size} updates"
    )
    if result.inserts.size != count or result.updates.size != count / group_size { return 1 }
  }

  0
}
