// A paired record may lack an optional parent of its key that it has at the destination.

import transplant {
  Clear, Insert, Link, NaturalKey, OnConflict, Plan, Record, Update, plan, plan_with, questions,
}
import ./helpers/tracker {
  carried_out, decide, folder, inserted, keys, loose_task, only_maps, project, supply, task,
  top_folder, user,
}

const side_by_side: List<Record<Int>> = [top_folder(1, "trash"), top_folder(2, "docs")]
const in_trash: List<Record<Int>> = [top_folder(7, "trash"), folder(8, "docs", 7)]
const kept: List<(Int, Int)> = [(1, 7), (2, 8)]

fn by_kept_map(
  bundle: [Record<Int>],
  destination: [Record<Int>],
  on_conflict: OnConflict,
) -> Plan<Int> {
  plan(bundle, destination, supply, keys, on_conflict, decide(kept))
}

fn parent_of(id: Int) -> Clear<Int> { Clear { kind: "folder", id, name: "in" } }

test "a move to the top level is a link conflict, which asking ignores" {
  expect questions(side_by_side, in_trash, keys, decide(kept)).is_empty()
  expect by_kept_map(side_by_side, in_trash, :stop) fails :link_conflict(2, "in", 7)
}

test "that conflict stops the import before the supply is asked" {
  bundle = side_by_side + [top_folder(3, "notes")]
  expect plan_with(bundle, in_trash, _ => none, keys, :stop, decide(kept)) fails :link_conflict(
    2,
    "in",
    7,
  )
}

test "overwriting takes a folder out of the trash" {
  result = by_kept_map(side_by_side, in_trash, :overwrite)
  expect result == Plan { ..only_maps(kept), clears: [parent_of(8)] }

  after = carried_out(result, in_trash)
  expect after == [top_folder(7, "trash"), top_folder(8, "docs")]
  expect by_kept_map(side_by_side, after, :stop) == only_maps(kept)
}

test "two folders that are turned inside out don't end up in each other" {
  bundle = [folder(1, "trash", 2), top_folder(2, "docs")]
  result = by_kept_map(bundle, in_trash, :overwrite)
  update = Update { kind: "folder", id: 7, name: "in", link: Link { target: 8, is_optional: true } }
  expect result == Plan { ..only_maps(kept), clears: [parent_of(8)], updates: [update] }
  expect carried_out(result, in_trash) == [folder(7, "trash", 8), top_folder(8, "docs")]
  expect by_kept_map(bundle, in_trash, :stop) fails :link_conflict(2, "in", 7)
}

test "a link that leads elsewhere is reported before a lost parent that's listed earlier" {
  bundle = [top_folder(2, "docs"), folder(1, "trash", 2)]
  destination = [folder(7, "trash", 7), folder(8, "docs", 7)]
  expect by_kept_map(bundle, destination, :stop) fails :link_conflict(1, "in", 7)
}

test "the clears come in the bundle's order" {
  bundle = [top_folder(2, "docs"), top_folder(1, "trash")]
  destination = [folder(7, "trash", 7), folder(8, "docs", 7)]
  expect by_kept_map(bundle, destination, :overwrite)
    == Plan { ..only_maps(kept), clears: [parent_of(8), parent_of(7)] }
}

test "one plan may clear, insert and update, with or without keeping identifiers" {
  (keep_ids, offered, archive) = each((false, supply, 50), (true, List<Int>(), 3))
  bundle = [folder(1, "trash", 3), top_folder(2, "docs"), folder(3, "archive", 2)]
  link = Link { target: archive, is_optional: true }
  expect plan(bundle, in_trash, offered, keys, :overwrite, decide(kept), keep_ids) == Plan {
    ids: Map.of_pairs(kept + [(3, archive)]),
    clears: [parent_of(8)],
    inserts: [Insert { source: 3, record: folder(archive, "archive", 8) }],
    updates: [Update { kind: "folder", id: 7, name: "in", link }],
  }
}

test "postponed links are set before those of reused records" {
  bundle = [user(1, "Ann"), project(2, "Apollo").with_optional_link("owner", 1), folder(3, "/", 3)]
  result = plan(bundle, [user(7, "Ann"), project(8, "Apollo")], supply, keys)
  expect inserted(result) == [top_folder(50, "/")] and result.clears.is_empty()
  expect result.updates == [
    Update { kind: "folder", id: 50, name: "in", link: Link { target: 50, is_optional: true } },
    Update { kind: "project", id: 8, name: "owner", link: Link { target: 7, is_optional: true } },
  ]
}

test "a parent is cleared wherever it leads" {
  destination = [folder(7, "trash", 7), folder(8, "docs", 99)]
  expect by_kept_map(side_by_side, destination, :overwrite)
    == Plan { ..only_maps(kept), clears: [parent_of(7), parent_of(8)] }
}

test "a parent is cleared even if the destination doesn't call its link optional" {
  destination = [top_folder(7, "trash"), top_folder(8, "docs").with_link("in", 7)]
  expect by_kept_map(side_by_side, destination, :overwrite).clears == [parent_of(8)]
}

test "a parent is cleared once, however often its key names it" {
  key = each(
    NaturalKey { kind: "folder", optional_parents: ["in", "in"] },
    NaturalKey { kind: "folder", parents: ["in"], optional_parents: ["in"] },
  )

  expect plan(side_by_side, in_trash, supply, [key], :overwrite, decide(kept)).clears
    == [parent_of(8)]
}

test "a link stays if it's outside the key, or is a parent that the key needs" {
  bundle = [project(1, "Apollo"), loose_task(2, "Fuel")]
  destination = [
    user(6, "Ann"),
    project(7, "Apollo").with_optional_link("owner", 6),
    task(8, "Fuel", 7),
  ]
  expect by_kept_map(bundle, destination, each(OnConflict.all)) == only_maps(kept)
}

test "a paired record that's left out of the bundle keeps its parent" {
  result = by_kept_map([folder(3, "notes", 2)], in_trash, :overwrite)
  expect inserted(result) == [folder(50, "notes", 8)]
  expect result.clears.is_empty() and result.updates.is_empty()
}

test "a folder that has moved and isn't paired is another folder" {
  result = plan(side_by_side, in_trash, supply, keys, :overwrite)
  expect result.ids == Map.of_pairs([(1, 7), (2, 50)])
  expect result.clears.is_empty() and result.updates.is_empty()
}
