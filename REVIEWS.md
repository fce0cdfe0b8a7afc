# Reviews

## 2027-01-08, at 9135d8e
**No bug found.** I tried these from programs that add the package with `stet add`:
- 40,000 generated imports of up to 70 records, with and without `keep_ids`, against a model written apart from the project's. They had Text identifiers, odd text, namesakes, roots, overlapping loops, decisions, outside pairings and bad supplies. The plans, refusals, questions and calls of the supply all agreed with it, and README.md's promises about order and postponing held.
- Chains, rings, random links, join tables, one record with a link to every other, a kind for each record, and identifiers that differ only in their high bits, at 125,000 and 500,000 records. Each was imported again by key and by its map. Time grew about in proportion, and no call took 5 s, nor did asking about 20,000 namesakes on each side.
- Identifiers that are the extreme Ints, u8, u64, i128, empty Text, UUIDs, and distinct, ranged and own types, and also an empty bundle, a supply that fails, a caller's `stet release`, and README.md's two programs.

### For the owner to decide
Each of these is as README.md or NOTES.md says, but could hurt a user. I ran them all, and left out the gaps that you've already ruled on. Users and projects are keyed by name, and tasks by name within their project.

1. **`keep_ids` can bring back a deleted record's identifier, and an old map then leads to a stranger.** Import project 1, "Apollo", as 50, keep the map, and delete project 50. From another source, import project 50, "Payroll", with `keep_ids`. Now import Apollo and its task "Fuel" with the old map. Apollo becomes Payroll and Fuel goes into it, with no warning. Had Payroll been renumbered, that would stop with `paired_with_missing`. README.md says to drop the pairings of deleted records, but looking for 50 no longer finds this one. Should a caller be able to name identifiers that mustn't be kept?
2. **A pairing outside the bundle can be of the wrong kind.** The bundle is task 2, in project 1, and 1 is paired with user 7. The task is inserted with a user as its project. Refusing it would need the pairing's kind.
3. **A kept map duplicates a record that the source has deleted and made again.** The map has 1→7 for "Ann", who is now user 2 at the source. Since 7 is still taken, a second Ann is inserted. README.md warns of taken matches, but its advice on what to drop from a map leaves this case out.
4. **With `keep_ids`, the destination's own sequence can be refused.** The destination has 1 to 2051, the bundle 2000 to 2800, and the supply starts at 2052. The import stops with `id_in_use(2052)`, though it works without `keep_ids`, or from 2801. This is open in NOTES.md.
5. **An identifier that the destination only links to isn't kept,** though the ticket's words say that it is. The destination has just task 9, in a missing project 1. The bundle's project 1 becomes 50, or with an empty supply gets `out_of_ids`. This is open in NOTES.md too.
6. **Two records can share a key while a plan is carried out, though they don't at its end.** Pair a task with the destination's "Fuel" in Apollo, move it to Gemini with `:overwrite`, and add a new "Fuel" to Apollo. The insert comes before the move, so a unique index would refuse it.
7. **One record out of place can cost a group its good order.** A project links to the last of 100 tasks, and each links back, all optionally. Each task requires the one before. Listed in order, that has one update. With the first two tasks swapped it has 100.
