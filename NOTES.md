# Notes

## Open questions
- Does a program that takes a plan apart by `Plan { ids, inserts, updates }` have to compile as it is? Stet refuses a pattern that leaves out any field, even a private one, so it has to add `clears` or `..`. Programs that read a plan's fields, compare plans or build them need no change.

## Rules that must always hold
1. Records that were linked before are linked afterward, paired ones outside the bundle included.
2. No new record's identifier, fresh or kept, collides with an existing one or with another new record's.
3. I can insert the records in the order given, and no link ever points at a record that isn't there yet.
4. A link is postponed only if it's optional and part of a loop.
5. An undecided record is reused exactly when one untaken destination record has its natural key, roots included. If several have the key, the import stops.
6. Importing the same fully keyed bundle again changes nothing, roots included, if both imports have the same pairings and call nothing new.
7. The destination's records keep their fields. One loses a link only if I ask to overwrite, and the bundle has that record, and either gives it a link of that name or its key names that optional parent.
8. The plan sets no link that the bundle doesn't have, and each update has its record's kind.
9. An import is refused only for a problem that it has.
10. Where my order of a group would work, the plan postpones no worse than it. README.md defines those terms.
11. Every decision is obeyed or the import stops, and no two identifiers of the source become one record.
12. Once a plan is carried out, importing the same bundle with that plan's map as the only decisions gives the same map and changes and clears nothing, keyed or not.
13. A paired record outside the bundle is in the plan's map and gets no clear or update, and links to it are never postponed.
14. A bad decision stops the import before the supply is asked.
15. The list of questions is empty exactly when no key is duplicate or ambiguous.
16. The order of my decisions never changes a plan or a list, not even the order of the plan's map.
17. Asking to keep identifiers never changes which records are reused, the order of the inserts, or which links are postponed.
18. The supply is asked once for each new record that doesn't keep its identifier, and for no other.
19. Once a plan is carried out, each record of the bundle has exactly the optional parents in its key that the bundle gives it.
20. A plan that's cut short anywhere, and finished as README.md says, leaves what the whole plan would have, apart from the new records' identifiers.

## Other rules
- A required link from a record to itself is inserted with the record, as SQL allows. An optional one is postponed, even if it's in a key.
- An optional link that's part of a natural key is postponed only if it's on a loop of required links and key links. That goes for a record that I call new too.
- A loop that passes through a reused record needs nothing postponed, even if all its links are required.
- A bundle that lists each record after those that it links to is inserted in that order.
- Destination records that share a key are only a problem if they're untaken and an undecided record has that key.
- A key with no fields and no parents matches any record of its kind, which suits a kind that has just one.
- A reused record's link that already leads to the right record is left alone, even if only one side calls it optional.
- A link in `optional_parents` can be cleared even if the destination doesn't call it optional, or the key lists it in `parents` too.
- If an import has both sorts of link conflict, a link that leads elsewhere is reported before a parent that the bundle lacks.
- If several decisions are bad, their order may decide which is reported. `paired_twice` names its two identifiers in the order of the pairings.
