# Notes

## Open questions
- **A reused record already links somewhere else.** The destination's link and the bundle's can't both survive. The import stops, unless the caller asks for the bundle's link to win.
- **Two records in the bundle have the same natural key.** The import stops. Merging them would lose one, and creating both would make the next import ambiguous.
- **The supply offers an identifier that's in use.** The import stops, and doesn't skip it, since a supply that's wrong once may also be wrong about records that the package wasn't shown.
- **A reused record's other fields differ from the bundle's.** The destination's are kept.

## Rules that must always hold
1. Records that were linked before are linked afterward.
2. No fresh identifier collides with an existing one, or with another fresh one.
3. I can insert the records in the order given, and no link ever points at a record that isn't there yet.
4. A link is postponed only if it's optional and part of a loop.
5. A record is reused exactly when one destination record has its natural key. If several have, the import stops.
6. Importing the same fully keyed bundle again creates nothing new.
7. What the destination already has is left alone, unless I ask for its links to be overwritten.
