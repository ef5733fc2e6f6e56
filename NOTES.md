# Notes

## Rules that must always hold
1. A length is the true distance on the ground, in whole units, whatever the markers do on the way. Ground where records overlap is measured and priced once.
2. A station that could mean two places, or none, is refused. A station that's printed means just one place.
3. The covered and uncovered parts of a parcel add up to its full length. Ground that lacks permission is never shown as covered, and covered ground is never shown as a gap.
4. Adding `matching` never changes which operator is applied first: a run of `&`, `+` and `-` keeps its order, or is refused.
5. Amounts are exact, and a report's totals are the sums of the rows that it prints.
6. Every figure in a report names the records behind it.
7. A script with a mistake prints no results at all.
8. Dates whose day, month and year are set apart are put in calendar order or refused.
9. A blank cell is never read as another record's value.
10. A reroute never moves a record or lends it new ground. Its parts on the line and its abandoned parts are together just the ground that it was listed on.
11. Abandoned ground never meets the line's, and what different reroutes abandoned is never joined.
12. A record that a reroute has cut counts once, except in what `&`, `-` and `flatten` give.
13. An export is well-formed CSV that a later run on the same line accepts as a table, whatever its labels hold. Each label is read as just the value that it had, and each row on just the ground that it was exported from, even if more reroutes have been made since.

## Other rules that a user would notice

### Scripts and names
- `export` is free as a name, and so are `reroute` and `abandoned` in a script with no reroute.
- A script's top-level names, which include its reroutes', can't replace a built-in function. A `let` in a function or a report may hide an earlier name.
- A run of `&`, `+` and `-` whose `matching` is unclear is refused as the script is read, even in a function that's never called. A call's argument, a list's item and each part of an `if` are runs of their own.
- Expressions nest 200 deep as written, and 1,000 deep as evaluated, which allows a few hundred levels of recursion. A list is printed only if it nests at most 200 deep.

### Stations
- Markers count up within a leg, and are never negative. A line can be at most 2^56 units long, counting its abandoned ground and one unit for each reroute.
- A bare station that could mean two places is refused even if only one reading would make sense in its record.
- Where two legs meet, a stretch prints the station on its own side. A station by itself prints as the one ahead, or at the end of the line as the one behind.
- A station in a function or a branch is looked up when that's evaluated. Those in tables are all looked up at once.

### Tables and labels
- A record has to have some length. A point, or a record that spans nothing but a jump, is refused.
- An id is used once in its table. A parcel that the line crosses twice needs two ids.
- A `#` doesn't begin a comment in a CSV file, so a row that begins with one is still a record.
- A CSV file whose lines end in a lone carriage return is refused, though a script's may end that way. Excel's "CSV (Macintosh)" is such a file.
- A table and a column can't share a name. So a later run refuses an export beside a table named `records`, until that table is renamed.
- A label keeps only the ASCII letters, digits and underscores of its heading, so `Dueño` is `due_o`, and a column headed `#` has no name and must be empty.
- Labels match exactly, apart from spaces around them, so "Ames" and "AMES" are different owners. So are two names that look the same but are made of different characters.
- The cells `$0` and `0%` are different labels for `matching`, `by`, `values` and `a.label`, though `==` and `group` call them equal.
- `sum(values(agreements, "bonus"))` counts equal amounts once, so two bonuses of $500 give $500. `sum(agreements, a => a.bonus)` counts each.
- A label is read only from the records that lie on a stretch, and `print` names only those.
- `matching` needs its label on each stretch that shares ground with the other side, and on all that are on its left.

### Numbers and texts
- A number in a script has no commas, and `1,250` is refused. In a cell, commas may set off thousands, and `$12,50` or `$0,125` is text.
- A plain 0 also counts as money, since that's what a sum of no payments gives.
- Nothing is rounded unless the script says so, and a total of unrounded shares can be a fraction with thousands of digits. `round` takes halves away from zero. `round_up` goes to the greater value and `round_down` to the lesser, even below zero.
- Two quotes in a row stand for one inside a text.
- `+` joins texts. If both hold numbers, joining them is refused, and so is ordering them where the numbers would go another way.
- A size with its unit is a text, and is ordered by its spelling. So "100 ft" comes before "50 ft", and `a.width >= "50 ft"` leaves out an agreement of 100 ft.
- Digits of any writing system count toward a text's runs of digits, but the form 2027-01-08 has only 0 to 9. `min` and `max` compare each item with the best so far, so a list of one is never refused.

### Reports
- A report's rows are in the order in which they first appear along the line. Records are named in the order in which they were listed.
- Ground that no parcel lies on is reported only if the script asks, by `line - parcels`. A report by owner says nothing of it.
- Ground that co-owners share counts in each one's row, so a report by owner measures and pays it for each, though one `price` of it all pays once. With `matching`, it can be covered for one and a gap for the other. Without `matching`, one's signature covers it for both, even if that was picked out with `matching` earlier.
- A figure's records are those of the stretches that were measured or counted, the labels that were read, and the conditions of the `if`s that chose it. That includes an `if` that chose stretches, a list or a function, the test by which `where` or `group` picked a stretch, and the records behind its stations or the distance that it was widened by. A constant has none, and a measure of nothing has only those that chose or placed it. What `-`, `where` or `a.parcels` left out isn't named, so `price(land - wetlands, $1)` names no wetland, and an owner's "Gaps none" names no record at all.

### Reroutes
- A reroute's name has to be spelled exactly, with the same capitals, after `@` and in `after_reroute`. Its leg has no number. `after_reroute` is also a label like any other.
- A tie-in point keeps every station that it had, even on a leg that's otherwise wholly abandoned, until a later reroute abandons the ground on both sides of it.
- A cut record comes where its first part does, for `map` and `group`. `widen` extends each of its parts, even onto new ground, and `runs` puts each part in the run that it lies in. `agreements + agreements` has each record twice, cut or not. `R1` is one item even when a later reroute has cut it in two.
- `abandoned` has no table that's further down the script, so `let gone = abandoned` belongs after the last of them.
- `widen`, `start`, `end` and `runs` refuse stretches if any one of them is abandoned.

### Exports
- An export refuses a label that no table has, even if there are no stretches.
- The column `after_reroute` that an export adds is filled in for just the rows that need it. If it was asked for as a label, it's written as the records have it, and refused if a row would be misread by it.
- An exported label isn't guarded from what shows it. A spreadsheet may run one that begins with `=` as a formula, and a terminal gets its control characters as they are. In `print`, reports and the column `records`, those are written as `�`.
- Each row of an export is a record of its own in a later run, even if several came from one record. So a cut record's bonus is in each of its rows.
