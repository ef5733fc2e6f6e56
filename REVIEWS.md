# Reviews

## 2027-01-08, after `export` was added

Tried on the built program:
- About 60,000 random jobs with up to six reroutes, exported and read back, some after further reroutes. Every row lay on just the ground that an independent unit-by-unit model gave.
- Awkward labels, damaged CSV files, a file given twice, an export piped back in through a link, and a full disk.
- Tie-in points, cut records, rounding, empty reports, and an export of 600,000 rows (2 s).

### Bugs, worst first

**1. Unsigned ground is shown as signed if its owner's name holds a line break.** Use README.md's `gaps.stretch` and `signed.stretch`, with `line 0+00 to 20+00`, an `agreements.csv` that has only the heading `id,from,to,owner`, and this `parcels.csv`, as a spreadsheet saves a cell of two lines:

    id,from,to,owner
    P-1,0+00,10+00,"John Ames
    and Mary Ames"

Save the export as `last_week.csv`, change nothing, and run `signed.stretch`.
- Right answer: `Signed since: nothing`, or a refusal. There are no agreements, and NOTES.md's rule 4 says that ground that lacks permission is never shown as covered.
- It printed `Signed since: 0+00 to 10+00 (last_week 1)`, and exited with 0. The ticket's `export last_week & gaps matching owner with owner` printed only its heading, so the gap drops off the agents' list.
- The same happens for a name with a tab or an invisible direction mark (U+200E, U+202A), and for `40%` as the matched label.
- NOTES.md says that such labels don't match when read back, but not that this is the result. The ticket asks for labels as `print` writes them, and also for a line break to be quoted, so the owner may need to choose.

**2. README.md's way to pay a bonus takes minutes in a large report.** Give each of N owners one parcel of 1,000 units, and one agreement on its first 600 with a `bonus` of $500. Then run:

    report "Bonus" for land in parcels by owner {
      total "Bonus" = sum(agreements.where(a => length(a & land matching owner) > 0), a => a.bonus)
    }

- Right answer: the same totals in about a second. README.md gives two seconds for 50,000 owners, and this work can't go in a `let` before the report.
- It took 17 s for 5,000 owners, 71 s for 10,000, and 6 minutes for 20,000, the last while other work was running. The totals were right.
- `sum(group((land & agreements matching owner).agreements, a => a.id), a => a.bonus)` gave the same total for 10,000 owners in 0.1 s.

### For the owner to decide

Each of these follows the documented rules, but could hurt a user. All but the last give no warning.
- **A sale looks like a signature.** If P-1 passes from Ames to Boyd between the two runs, README.md's `signed.stretch` lists its gap under "Signed since", though nobody has signed. So does a `last_week.csv` that's cut short in its last owner's name.
- **A row on new ground that lacks `after_reroute` lands on the old ground.** After README.md's R1, a parcel from `11+00` to `13+00`, under a heading misspelled as `after reroutes`, went wholly into `abandoned` and out of the report. In a script, those stations would be refused.
- **An export can count a bonus twice.** An agreement with a $500 bonus that a reroute has cut is exported as two rows, and a later run's `sum` gives $1,000.
- **An export's rows join `abandoned`.** If a reroute has been made since, `abandoned` lists the same ground for both `parcels` and `last_week`.
- **Some dates are ordered wrongly.** `"Mar-26" >= "Jan-27"`, `"12312026" > "01082027"` and `"2026-31-01" > "2026-06-01"` are all true, so an expired agreement can pass for a live one.
- **A label such as `=1+1` is exported as it is,** and the field agents' spreadsheet may run it as a formula.
- **An export is refused beside a `records.csv`,** though the ticket says that a later run accepts it as a table.

## 2027-01-08, a second look, at the language itself

The code hasn't changed since the review above, so its findings stand. Tried on the built program:
- 400,000 random nested expressions, on lines with up to three reroutes: `+`, `-`, `&`, `matching`, `widen`, `flatten`, `where` and `a.parcels`, measured by `length`, `count`, `sum`, `group`, `runs`, `values` and `price`. Every figure, stretch and record agreed with a separate unit-by-unit model. These had full parentheses, and chains without them were tried by hand.
- Some three dozen scripts at 5,000 and 20,000 owners. The slow ones were all of kinds that README.md warns of.
- 1,000 reroutes, 5,000 legs, 520 tables, 16,384 columns, the longest line, and chains of 300,000 terms. None crashed or took over 4 s.
- Odd line ends, encodings, quotes, stations and report titles, and rounding below zero.

### Bugs, worst first

**1. A gap disappears when `&` follows `- … matching owner`.** Ground needs both an agreement and a consent here, and Ames's consent stops at 4+00:

    line 0+00 to 20+00
    table parcels
      | id  | from | to    | owner
      | P-1 | 0+00 | 10+00 | Ames
    table agreements
      | id  | from | to    | owner
      | A-1 | 0+00 | 10+00 | Ames
    table consents
      | id  | from | to    | owner
      | C-1 | 0+00 | 4+00  | Ames

    print parcels - agreements & consents
    print parcels - agreements matching owner & consents matching owner

- Right answer: `4+00 to 10+00 (parcels P-1)` twice, or a refusal of the second. README.md says that `&` binds more tightly than `-`, and that `matching` is "the same, but" for one owner. Every record is Ames's, so it should change nothing.
- The first printed that gap. The second printed `nothing`, and exited with 0. In a report, Ames has `Gaps none`. It's the same without the last `matching owner`.
- The program's own advice leads here. `parcels - agreements & consents matching owner` is refused, with "an earlier `-` here has none: give that its own", and doing so gives the second line.
- `parcels - (agreements & consents matching owner) matching owner` gives the right gap.
- The owner may need to choose. Someone who writes `parcels - agreements matching owner & wetlands` may want the gaps in wetlands, which is what they get today, and the ticket on chains said that all other forms keep their meaning. Neither README.md nor NOTES.md gives that reading.

**2. `group` splits equal amounts, if one is a sum of no payments.** This is minor. Let P-1 have an agreement whose `bonus` is `$0`, and P-2 have no agreement:

    fn due(p) = sum(agreements & p, a => a.bonus)
    print map(parcels, p => due(p) == $0), count(group(parcels, due))

- Right answer: `[true, true] 1`. NOTES.md says that a plain 0 also counts as money.
- It printed `[true, true] 2`.

### For the owner to decide

Each of these follows the documented rules, but could hurt a user. All but the last give no warning.
- **One co-owner's signature can pass for both.** Ames and Boyd each have a parcel on the same 1,000 units, and only Ames has signed. After `let signed = parcels & agreements matching owner`, `parcels - signed` is `nothing`. A report by county shows Land, Signed and Gaps as 1,000 each.
- **Co-owners' pay depends on how it's added up.** If both sign at $2, a report by owner totals $4,000, but `price(parcels & agreements matching owner, s => s.rate)` is $2,000.
- **A row that's "commented out" still counts.** A withdrawn agreement, written `# A-2,10+00,20+00,Boyd` in a CSV file, is a record with the id `# A-2`, and still hides Boyd's gap.
- **A stretch that's written in a script takes in new ground.** After README.md's R1, `R1 - (0+00 to 30+00)` is `nothing`, though a table's row with those stations covers none of R1. Likewise the abandoned 600 units print as `10+00@1 to 16+00@1`, which in a script means the 900 new ones. README.md's proved "A reroute never moves a stretch or lends it new ground" is true of records, and not of these.
- **A widened agreement covers new ground.** In README.md's reroute, `R1 - widen(agreements, 50)` loses 50 units at each tie-in point, in the middle of the old agreement.
- **Sizes with units are ordered by their spelling.** `a.width >= "50 ft"` leaves out an agreement of `100 ft`. And `"50" == "50.0"` is false.
- **`sum(values(agreements, "bonus"))` pays equal bonuses once.** Two of $500 give $500.
- **Names that look the same may not match.** If `Muñoz` has its `ñ` as one character in `parcels` and as two in `agreements`, the signed ground is shown as a gap.
- **A CSV file whose lines end in a lone carriage return is refused,** with "a CR isn't followed by an LF", though scripts may have such line ends. Excel's "CSV (Macintosh)" is such a file.
