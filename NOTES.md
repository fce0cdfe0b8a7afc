# Notes

## Open questions
None.

## Rules that must always hold
1. Records that were linked before are linked afterward.
2. No fresh identifier collides with an existing one, or with another fresh one.
3. I can insert the records in the order given, and no link ever points at a record that isn't there yet.
4. A link is postponed only if it's optional and part of a loop.
5. A record is reused exactly when one destination record has its natural key, roots included, and no two records become one. If several have the key, the import stops.
6. Importing the same fully keyed bundle again changes nothing, roots included.
7. The destination's records keep their fields, and their links too unless I ask to overwrite them and the bundle names them.
8. The plan sets no link that the bundle doesn't have, and each update has its record's kind.
9. An import is refused only for a problem that it has.
10. Where my order of a group would work, the plan postpones no worse than it. README.md defines those terms.

## Other rules
- A required link from a record to itself is inserted with the record, as SQL allows. An optional one is postponed, even if it's in a key.
- An optional link that's part of a natural key is postponed only if it's on a loop of required links and key links.
- A loop that passes through a reused record needs nothing postponed, even if all its links are required.
- A bundle that lists each record after those that it links to is inserted in that order.
- A destination record that lacks a part of its key matches nothing. Destination records that share a key are only a problem if the bundle has that key.
- A key with no fields and no parents matches any record of its kind, which suits a kind that has just one.
- A reused record's link that already leads to the right record is left alone, even if only one side calls it optional.
