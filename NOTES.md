# Notes
README.md explains the terms that are used here.

## Rules that must always hold
1. Records that were linked before are linked afterward. Each record of the bundle ends with exactly the optional parents in its key that the bundle gives it.
2. No new record's identifier, fresh or kept, collides with an existing one or with another new record's.
3. I can insert the records in the order given, and no link ever points at a record that isn't there yet.
4. A link is postponed only if it's optional and part of a loop. Where my order of a group would work, the plan postpones no worse than it.
5. An undecided record is reused exactly when one untaken destination record has its natural key, roots included. If several have the key, the import stops. No two identifiers of the source become one record.
6. Once a plan is carried out, importing the same bundle again gives the same map, and clears, inserts and updates nothing. That holds for any bundle if that plan's map is the only decisions. It holds for a fully keyed bundle, roots included, if both imports have the same pairings and call nothing new.
7. The destination's records keep their fields. One loses a link only if I ask to overwrite, and the bundle has that record, and either gives it a link of that name or its key names that optional parent. The plan sets no link that the bundle doesn't have, and each update has its record's kind.
8. An import is refused only for a problem that it has.
9. Every decision is obeyed or the import stops, and a bad one stops it before the supply is asked. The order of my decisions never changes a plan or a list, not even the order of the plan's map.
10. A paired record outside the bundle is in the plan's map and gets no clear or update. Links to it are kept, and never postponed.
11. The list of questions is empty exactly when no key is duplicate or ambiguous.
12. The supply is asked once for each new record that doesn't keep its identifier, and for no other. Asking to keep identifiers never changes which records are reused, the order of the inserts, or which links are postponed.
13. A plan that's cut short anywhere, and finished as README.md says, leaves what the whole plan would have, apart from the new records' identifiers.

## Other rules
- A required link from a record to itself is inserted with the record, as SQL allows. An optional one is postponed, whether or not it's in a key.
- A link in the key of a record that I call new is postponed as reluctantly as any other link in a key.
- A loop that passes through a reused record needs nothing postponed, even if all its links are required.
- Destination records that share a key are only a problem if they're untaken and an undecided record has that key.
- A key with no fields and no parents matches any record of its kind, which suits a kind that has just one.
- A reused record's link that already leads to the right record is left alone, even if only one side calls it optional.
- A link in `optional_parents` can be cleared even if the destination doesn't call it optional, or the key lists it in `parents` too.
- If an import has both sorts of link conflict, a link that leads elsewhere is reported before a parent that the bundle lacks.
- If several decisions are bad, their order may decide which is reported. `paired_twice` names its two identifiers in the order of the pairings.
- A pattern that takes a plan apart has to name `clears`, or say with `..` that it leaves fields out.
