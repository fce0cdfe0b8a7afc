// A paired record may lack an optional parent of its key that it has at the destination.

import transplant { OnConflict, Plan, Record, plan, questions }
import ./folders { carried_out, folder, keys, top_folder }
import ./tracker { decide, supply }

const side_by_side: List<Record<Int>> = [top_folder(1, "trash"), top_folder(2, "docs")]
const in_trash: List<Record<Int>> = [top_folder(7, "trash"), folder(8, "docs", 7)]
const kept: List<(Int, Int)> = [(1, 7), (2, 8)]

fn by_kept_map(
  bundle: [Record<Int>],
  destination: [Record<Int>],
  on_conflict: OnConflict,
) -> Plan<Int> {
  plan(bundle, destination, supply, keys, on_conflict, decide(kept))
}

test "a move to the top level is a link conflict, which asking ignores" {
  expect questions(side_by_side, in_trash, keys, decide(kept)).is_empty()
  expect by_kept_map(side_by_side, in_trash, :stop) fails :link_conflict(2, "in", 7)
}

test "overwriting takes a folder out of the trash" {
  result = by_kept_map(side_by_side, in_trash, :overwrite)
  after = carried_out(result, in_trash)
  expect after == [top_folder(7, "trash"), top_folder(8, "docs")]
}

test "two folders that are turned inside out don't end up in each other" {
  bundle = [folder(1, "trash", 2), top_folder(2, "docs")]
  result = by_kept_map(bundle, in_trash, :overwrite)
  expect carried_out(result, in_trash) == [folder(7, "trash", 8), top_folder(8, "docs")]
  expect by_kept_map(bundle, in_trash, :stop) fails :link_conflict(2, "in", 7)
}
