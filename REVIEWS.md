# Reviews
The owner has ruled on gaps 1 to 14. Gap 9 is fixed, README.md now has advice for 1, 3, 8, 11, 13 and 14, and all the other behavior stays.

## 2027-01-08, at 9135d8e
**No bug found.** I tried these from programs that add the package with `stet add`:
- 40,000 generated imports of up to 70 records, with and without `keep_ids`, against a model written apart from the project's. They had Text identifiers, odd text, namesakes, roots, overlapping loops, decisions, outside pairings and bad supplies. The plans, refusals, questions and calls of the supply all agreed with it, and README.md's promises about order and postponing held.
- Chains, rings, random links, join tables, one record with a link to every other, a kind for each record, and identifiers that differ only in their high bits, at 125,000 and 500,000 records. Each was imported again by key and by its map. Time grew about in proportion, and no call took 5 s, nor did asking about 20,000 namesakes on each side.
- Identifiers that are the extreme Ints, u8, u64, i128, empty Text, UUIDs, and distinct, ranged and own types, and also an empty bundle, a supply that fails, a caller's `stet release`, and README.md's two programs.

### For the owner to decide
Each of these is as README.md or NOTES.md says, but could hurt a user. I ran them all, and left out the gaps that you've already ruled on. Users and projects are keyed by name, and tasks by name within their project.

1. **`keep_ids` can bring back a deleted record's identifier, and an old map then leads to a stranger.** Import project 1, "Apollo", as 50, keep the map, and delete project 50. From another source, import project 50, "Payroll", with `keep_ids`. Now import Apollo and its task "Fuel" with the old map. Apollo becomes Payroll and Fuel goes into it, with no warning. Had Payroll been renumbered, that would stop with `paired_with_missing`. README.md says to drop the pairings of deleted records, but looking for 50 no longer finds this one. Should a caller be able to name identifiers that mustn't be kept?
2. **A pairing outside the bundle can be of the wrong kind.** The bundle is task 2, in project 1, and 1 is paired with user 7. The task is inserted with a user as its project. Refusing it would need the pairing's kind.
3. **A kept map duplicates a record that the source has deleted and made again.** The map has 1→7 for "Ann", who is now user 2 at the source. Since 7 is still taken, a second Ann is inserted. README.md warns of taken matches, but its advice on what to drop from a map leaves this case out.
4. **With `keep_ids`, the destination's own sequence can be refused.** The destination has 1 to 2051, the bundle 2000 to 2800, and the supply starts at 2052. The import stops with `id_in_use(2052)`, though it works without `keep_ids`, or from 2801. This is open in NOTES.md.
5. **An identifier that the destination only links to isn't kept,** though the ticket's words say that it is. The destination has just task 9, in a missing project 1. The bundle's project 1 becomes 50, or with an empty supply gets `out_of_ids`. This is open in NOTES.md too.
6. **Two records can share a key while a plan is carried out, though they don't at its end.** Pair a task with the destination's "Fuel" in Apollo, move it to Gemini with `:overwrite`, and add a new "Fuel" to Apollo. The insert comes before the move, so a unique index would refuse it.
7. **One record out of place can cost a group its good order.** A project links to the last of 100 tasks, and each links back, all optionally. Each task requires the one before. Listed in order, that has one update. With the first two tasks swapped it has 100.

## 2027-01-08, at 7e5d918
**No bug found.** This review looked where the one above didn't, also from programs that add the package:
- All 16,777,216 ways to link four records to each other, with each link absent, optional, in a key or required. Then 1,500 bundles of 100 to 200,000 records with overlapping loops, some with paired records. The promises about order and postponing all held, and each `required_loop` named a real loop, in order.
- Long Texts, pairs, UUIDs, byte lists, records and variants as identifiers, with long keys, at 100,000 and 400,000 records. Four times the records took about five times as long. The slowest was 17 s for two imports, with 200-byte Texts.
- README.md's loop of asking and deciding, on 30,000 trees full of namesakes, half of them imported into themselves. Each then had a plan, and importing the result back with the map reversed changed nothing.
- Four imports at once from one slow sequence, a supply that itself plans an import, a kept map saved as JSON, and problems printed with other identifiers than Ints.
- Imports repeated after one side had been edited, which gave most of the gaps below.

### For the owner to decide
These too are as README.md or NOTES.md says, and I ran them all. Folders are keyed by name and the optional parent `in`. Only 14 stops the import, and the rest give no warning.

8. **If the source uses an identifier again, a kept map loses the new record.** Import project 1, "Apollo", as 50. The source deletes it, and gives 1 to a new project, "Payroll", as SQLite may. Import Payroll and its task "Salaries" with the kept map. Payroll is never created, and Salaries goes into Apollo. The package can't tell this from a renaming, but README.md only says to drop the pairings of records deleted at the *destination*.
9. **A link that the source removed stays, even with `:overwrite`.** Import "docs", which is `in` "trash". Move it to the top level at the source, and import again with the kept map. There's no update and no conflict, so it stays in the trash, though a move to another folder would be noticed. If the source then puts "trash" in "docs", each ends up inside the other. You've accepted loops that the two sides make together, but here nobody edited the destination.
10. **A link that the destination cleared comes back, even with `:stop`.** Import Apollo, whose optional `owner` is Ann, and remove her as its owner at the destination. Importing the same bundle again makes her the owner again.
11. **A destination record that lacks a part of its key is duplicated.** If the destination's Ann was read with the field `Name`, and the key says `name`, a second Ann is inserted. The same slip in the bundle would be an `incomplete_key`.
12. **A key with nothing in it merges strangers.** With `NaturalKey { kind: "user" }`, where `fields` was forgotten, the bundle's one user, Ann, becomes the destination's one user, Bob.
13. **Trying again after a plan was cut short can duplicate a fully keyed bundle.** Folder "/" is optionally `in` itself, and has "docs". Make the inserts but not the update, and import again. Both folders are inserted again, since the root had the wrong key. README.md asks for one transaction, which not every destination has.
14. **A link conflict can't be settled in the destination's favor.** After an import, someone moves "Fuel" to Gemini at the destination. Importing a new comment along with the rest, by the kept map, now stops, and `:overwrite` is the only other choice. Leaving the paired task out of the bundle works, but README.md doesn't suggest it.
