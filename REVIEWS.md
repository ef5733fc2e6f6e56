# Reviews

## 2027-01-08, after `export` was added

Tried on the built program:
- About 60,000 random jobs with up to six reroutes, exported and read back, some after further reroutes. Every row lay on just the ground that an independent unit-by-unit model gave.
- Awkward labels, damaged CSV files, a file given twice, an export piped back in through a link, and a full disk.
- Tie-in points, cut records, rounding, empty reports, and an export of 600,000 rows (2 s).

### Bugs, worst first

**1. Unsigned ground is shown as signed if its owner's name holds a line break.** Use README.md's `gaps.stretch` and `signed.stretch`, with `line 0+00 to 20+00`, an `agreements.csv` that has only the heading `id,from,to,owner`, and this `parcels.csv`, as a spreadsheet saves a cell of two lines:

    id,from,to,owner
    P-1,0+00,10+00,"John Ames
    and Mary Ames"

Save the export as `last_week.csv`, change nothing, and run `signed.stretch`.
- Right answer: `Signed since: nothing`, or a refusal. There are no agreements, and NOTES.md's rule 4 says that ground that lacks permission is never shown as covered.
- It printed `Signed since: 0+00 to 10+00 (last_week 1)`, and exited with 0. The ticket's `export last_week & gaps matching owner with owner` printed only its heading, so the gap drops off the agents' list.
- The same happens for a name with a tab or an invisible direction mark (U+200E, U+202A), and for `40%` as the matched label.
- NOTES.md says that such labels don't match when read back, but not that this is the result. The ticket asks for labels as `print` writes them, and also for a line break to be quoted, so the owner may need to choose.

**2. README.md's way to pay a bonus takes minutes in a large report.** Give each of N owners one parcel of 1,000 units, and one agreement on its first 600 with a `bonus` of $500. Then run:

    report "Bonus" for land in parcels by owner {
      total "Bonus" = sum(agreements.where(a => length(a & land matching owner) > 0), a => a.bonus)
    }

- Right answer: the same totals in about a second. README.md gives two seconds for 50,000 owners, and this work can't go in a `let` before the report.
- It took 17 s for 5,000 owners, 71 s for 10,000, and 6 minutes for 20,000, the last while other work was running. The totals were right.
- `sum(group((land & agreements matching owner).agreements, a => a.id), a => a.bonus)` gave the same total for 10,000 owners in 0.1 s.

### For the owner to decide

Each of these follows the documented rules, but could hurt a user. All but the last give no warning.
- **A sale looks like a signature.** If P-1 passes from Ames to Boyd between the two runs, README.md's `signed.stretch` lists its gap under "Signed since", though nobody has signed. So does a `last_week.csv` that's cut short in its last owner's name.
- **A row on new ground that lacks `after_reroute` lands on the old ground.** After README.md's R1, a parcel from `11+00` to `13+00`, under a heading misspelled as `after reroutes`, went wholly into `abandoned` and out of the report. In a script, those stations would be refused.
- **An export can count a bonus twice.** An agreement with a $500 bonus that a reroute has cut is exported as two rows, and a later run's `sum` gives $1,000.
- **An export's rows join `abandoned`.** If a reroute has been made since, `abandoned` lists the same ground for both `parcels` and `last_week`.
- **Some dates are ordered wrongly.** `"Mar-26" >= "Jan-27"`, `"12312026" > "01082027"` and `"2026-31-01" > "2026-06-01"` are all true, so an expired agreement can pass for a live one.
- **A label such as `=1+1` is exported as it is,** and the field agents' spreadsheet may run it as a formula.
- **An export is refused beside a `records.csv`,** though the ticket says that a later run accepts it as a table.
