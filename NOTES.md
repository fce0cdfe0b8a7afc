# Notes

## Open questions
- **A reused record already links somewhere else.** The destination's link and the bundle's can't both survive. The import stops, unless the caller asks for the bundle's link to win.
- **Two records in the bundle have the same natural key.** The import stops. Merging them would lose one, and creating both would make the next import ambiguous.
- **The supply offers an identifier that's in use.** The import stops, and doesn't skip it, since a supply that's wrong once may also be wrong about records that the package wasn't shown.
- **A Text identifier names its table, as `"task-5"` does.** `plan` can't tell that its list has given that to a project, and doesn't refuse it, so such a caller has to use `plan_with`. To refuse it, `plan` would have to stop taking Texts, or take a list for each kind.
- **A reused record's other fields differ from the bundle's.** The destination's are kept.
- **A key names a kind or an optional parent that no record has.** It's accepted, since a small bundle may have none. So a misspelled kind is created anew by each import, and a misspelled optional parent lets a name match under another parent.
- **Links from the two sides form a loop together.** If Ann's boss is Bob at the destination, and Bob's is Ann in the bundle, both links are kept. The package doesn't know which links have to form a tree.
- **`with_link` is called twice with one name.** The second link replaces the first, as in a Map. The alternative is to panic.

## Rules that must always hold
1. Records that were linked before are linked afterward.
2. No fresh identifier collides with an existing one, or with another fresh one.
3. I can insert the records in the order given, and no link ever points at a record that isn't there yet.
4. A link is postponed only if it's optional and part of a loop.
5. A record is reused exactly when one destination record has its natural key, roots included, and no two records become one. If several have the key, the import stops.
6. Importing the same fully keyed bundle again changes nothing, roots included.
7. The destination's records keep their fields, and their links too unless I ask to overwrite them and the bundle names them.
8. The plan sets no link that the bundle doesn't have, and each update has its record's kind.
9. An import is refused only for a problem that it has.
10. Where my order of a group would work, the plan postpones no worse than it. README.md defines those terms.

## Other rules
- A required link from a record to itself is inserted with the record, as SQL allows. An optional one is postponed, even if it's in a key.
- An optional link that's part of a natural key is postponed only if it's on a loop of required links and key links.
- A loop that passes through a reused record needs nothing postponed, even if all its links are required.
- A bundle that lists each record after those that it links to is inserted in that order.
- A destination record that lacks a part of its key matches nothing. Destination records that share a key are only a problem if the bundle has that key.
- A key with no fields and no parents matches any record of its kind, which suits a kind that has just one.
- A reused record's link that already leads to the right record is left alone, even if only one side calls it optional.
