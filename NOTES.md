# Notes

## Open questions about the spec
- **Should `a - if p then q else b matching owner - c` be refused?** It is, and so is `&` or `+` in place of the last `-`. Without `matching`, `- c` is part of the `else`, so accepting it would break rule 16, and could hide a gap. Parentheses around the `if` make it clear.
- **Should the cells `$0` and `0%` be the same label?** They aren't, for `matching`, `by`, `values` and `a.label`, though `==` and `group` call them equal.

## Rules that must always hold
1. A length is the true distance on the ground, in whole units, whatever the markers do on the way.
2. A station that could mean two places, or none, is refused. A station that's printed means just one place.
3. The covered and uncovered parts of a parcel add up to its full length.
4. Ground that lacks permission is never shown as covered, and covered ground is never shown as a gap.
5. Ground where records overlap is measured and priced once.
6. Amounts are exact, and a report's totals are the sums of the rows that it prints.
7. Every figure in a report names the records behind it, and a script with a mistake prints no report at all.
8. Dates whose day, month and year are set apart are put in calendar order or refused.
9. A blank cell is never read as another record's value.
10. A reroute never moves a record or lends it new ground. Its parts on the line and its abandoned parts are together just the ground that it was listed on.
11. Abandoned ground never meets the line's, and what different reroutes abandoned is never joined.
12. A record that a reroute has cut counts once, except in what `&`, `-` and `flatten` give.
13. A script with no reroute and no `after_reroute` column prints what it would if the language had no reroutes, and as quickly. So it may use `reroute` and `abandoned` as names of its own.
14. An export is well-formed CSV that a later run on the same line accepts as a table, whatever its labels hold. Each row is read on just the ground that it was exported from, even if more reroutes have been made since.
15. A script with no `export` statement prints what it would if the language had none. So it may use `export` as a name of its own.
16. Adding `matching` never changes which operator is applied first: the run keeps its order, or is refused.
17. A later run reads each exported label as just the value that it had.

## Other rules that a user would notice
- The script chooses whether to use `matching`. `parcels - agreements` looks only at the ground, and `parcels - agreements matching owner` counts an agreement only on its signer's land.
- Without `matching`, one co-owner's signature covers the ground for both, even if it was picked out with `matching` earlier. `price` pays for their shared ground once, and a report by owner pays each.
- A `#` doesn't begin a comment in a CSV file, so a row that begins with one is still a record.
- Ground that no parcel lies on is reported only if the script asks, by `line - parcels`. A report by owner says nothing of it.
- A repeated station is written with `@` and its leg, as in `41+00@2`. The bare station is refused even if only one reading would make sense in its record.
- A figure doesn't name what `-`, `where` or `a.parcels` left out. So `price(land - wetlands, $1)` names no wetland, and an owner's "Gaps none" names no record at all.
- Nothing is rounded unless the script says so. A report refuses an amount with a fraction of a cent. Other numbers print exactly, so a total of unrounded shares can be a fraction with thousands of digits.
- Markers count up within a leg, and are never negative. A line can be at most 2^56 units long, counting its abandoned ground and one unit for each reroute.
- A record has to have some length. A point, or a record that spans nothing but a jump, is refused.
- An id is used once in its table. A parcel that the line crosses twice needs two ids.
- Labels match exactly, apart from spaces around them, so "Ames" and "AMES" are different owners. So are two names that look the same but are made of different characters.
- `matching` needs its label on each stretch that shares ground with the other side, and on all that are on its left.
- A run of `&`, `+` and `-` whose `matching` is unclear is refused as the script is read, even in a function that's never called. A call's argument, a list's item and each part of an `if` are runs of their own.
- A table and a column can't share a name, and a script's top-level names can't replace a built-in function. A `let` in a function or a report may hide an earlier name.
- A label keeps only the ASCII letters, digits and underscores of its heading, so `Dueño` is `due_o`, and a column headed `#` has no name and must be empty.
- Where two legs meet, a stretch prints the station on its own side. A station by itself prints as the one ahead, or at the end of the line as the one behind.
- A tie-in point keeps every station that it had, even on a leg that's otherwise wholly abandoned, until a later reroute abandons the ground on both sides of it.
- A reroute's name is a top-level name, and has to be spelled exactly, with the same capitals, after `@` and in `after_reroute`. Its leg has no number. `after_reroute` is also a label like any other.
- A cut record comes where its first part does, for `map` and `group`. `widen` extends each of its parts, even onto new ground, and `runs` puts each part in the run that it lies in.
- `agreements + agreements` has each record twice, cut or not. `R1` is one item even when a later reroute has cut it in two.
- `abandoned` has no table that's further down the script, so `let gone = abandoned` belongs after the last of them.
- `widen`, `start`, `end` and `runs` refuse stretches if any one of them is abandoned.
- A station in a function or a branch is looked up when that's evaluated. Those in tables are all looked up at once.
- A number in a script has no commas, and `1,250` is refused. In a cell, commas may set off thousands, and `$12,50` or `$0,125` is text.
- `+` joins texts. If both hold numbers, joining them is refused, and so is ordering them where the numbers would go another way.
- Digits of any writing system count toward a text's runs of digits, but the form 2027-01-08 has only 0 to 9. `min` and `max` compare each item with the best so far, so a list of one is never refused.
- A plain 0 also counts as money, since that's what a sum of no payments gives.
- `round` takes halves away from zero. `round_up` goes to the greater value and `round_down` to the lesser, even below zero.
- Two quotes in a row stand for one inside a text.
- A report's rows are in the order in which they first appear along the line. Records are named in the order in which they were listed.
- A total adds up its rows, so ground that's listed under two owners counts for each. With `matching`, such ground can be covered for one and a gap for the other.
- A figure's records are those of the stretches that were measured or counted, the labels that were read, and the conditions of the `if`s that chose it. That includes an `if` that chose stretches, a list or a function, the test by which `where` or `group` picked a stretch, and the records behind its stations or the distance that it was widened by. A constant has none, and a measure of nothing has only those that chose or placed it.
- A label is read only from the records that lie on a stretch, and `print` names only those.
- An export refuses a label that no table has, even if there are no stretches.
- The column `after_reroute` that an export adds is filled in for just the rows that need it. If it was asked for as a label, it's written as the records have it, and refused if a row would be misread by it.
- A later run refuses an export beside a table named `records`, since a table and a column can't share a name. That table has to be renamed.
- An exported label isn't guarded from what shows it. A spreadsheet may run one that begins with `=` as a formula, and a terminal gets its control characters as they are. In `print`, reports and the column `records`, those are written as `�`.
- Each row of an export is a record of its own in a later run, even if several came from one record. So a cut record's bonus is in each of its rows.
- Expressions nest 200 deep as written, and 1,000 deep as evaluated, which allows a few hundred levels of recursion. A list is printed only if it nests at most 200 deep.
