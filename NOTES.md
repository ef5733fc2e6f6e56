# Notes

## Open questions about the spec
SPEC.md is a short brief. These are the choices made where it's silent that the owner should look at.

- **Does an agreement count on someone else's parcel?** The script decides. `parcels - agreements` looks only at the ground, and `parcels - agreements matching owner` counts an agreement only on its signer's land.
- **How is a repeated station written on purpose?** With the number of its leg, as in `41+00@2`. The bare station is refused even if only one reading would make sense in its record.
- **How are amounts rounded?** Only where the script says so. A report refuses an amount with a fraction of a cent.

## Rules that must always hold
1. A length is the true distance on the ground, in whole units, whatever the markers do on the way.
2. A station that could mean two places, or none, is refused. A station that's printed means just one place.
3. The covered and uncovered parts of a parcel add up to its full length.
4. Ground that lacks permission is never shown as covered, and covered ground is never shown as a gap.
5. Ground where records overlap is measured and priced once.
6. Amounts are exact, and a report's totals are the sums of the rows that it prints.
7. Every figure in a report names the records behind it, and a script with a mistake prints no report at all.
