# transplant
Rewrites a bundle of linked records for a new destination, reusing the records that already exist there and giving the rest fresh identifiers.
