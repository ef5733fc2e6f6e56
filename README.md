# stretch

`stretch` is a command for land agents, who have to know which parts of a planned pipeline still lack a landowner's permission, and what each owner is due. You list the parcels, signed agreements and wetlands by station, which is a distance marker such as `12+50`. A short script then overlays, subtracts, widens and groups them, and `stretch` prints each owner's gaps, lengths and amounts, with the records behind them. Lengths are true distances, even where the markers jump or repeat.

This page shows [a first report](#a-first-report), and then describes [the language](#the-language), [reroutes](#reroutes), [exports](#exports) and [what's proved](#whats-proved-and-whats-tested). [NOTES.md](NOTES.md) has the finer rules.

## A first report

Build the command in the project's top folder, and put it on your path:

    stet build -o tmp/stretch
    export PATH="$PWD/tmp:$PATH"

Save this as `survey.stretch`. It declares the line's markers, and lists two tables of records. `41+00@2` is marker 41+00 on the line's second leg.

```stretch survey.stretch
# Markers 40+00 to 42+00 come twice, and 80+00 jumps to 85+00.
line 0+00 to 42+00, 40+00 to 80+00, 85+00 to 120+00

table parcels
  | id  | from    | to      | owner
  | P-1 | 30+00   | 41+00@2 | Ames
  | P-2 | 41+00@2 | 90+00   | Boyd

table agreements
  | id  | from  | to    | owner | rate  | bonus
  | A-1 | 34+00 | 50+00 | Ames  | $2.00 | $500
  | A-2 | 60+00 | 90+00 | Boyd  | $3.50 | $750
```

Save this as `permission.stretch`. For each owner, it finds the land that the owner hasn't signed for, and prices the rest, at no less than $2,500.

```stretch permission.stretch
fn payment(signed) = max(price(signed, s => s.rate), $2500)

report "Permission" for land in parcels by owner {
  total "Gaps" = land - agreements matching owner
  total "Due" = payment(land & agreements matching owner)
}
```

Run the two together:

    stretch survey.stretch permission.stretch

That prints a summary, and then each owner's details:

```text permission.txt
Permission

owner   Gaps         Due
Ames     400   $2,500.00
Boyd   1,900   $8,750.00
Total  2,300  $11,250.00

Ames
  Gaps  30+00 to 34+00          400  parcels P-1
  Due                     $2,500.00  parcels P-1; agreements A-1

Boyd
  Gaps  41+00@2 to 60+00      1,900  parcels P-2
  Due                     $8,750.00  parcels P-2; agreements A-2
```

Ames's agreement runs on over Boyd's parcel, but `matching owner` counts an agreement only on its signer's land, so that ground is still one of Boyd's gaps. Without `matching`, `&` and `-` look only at the ground.

Scripts run in the order given, as if they were one, so payment terms can have a file of their own. Tables can also come from a spreadsheet. Each `.csv` file becomes a table named for the file, as soon as the line and its reroutes are declared. This larger example uses both, and prints [this report](examples/cedar-creek/report.txt):

    cd examples/cedar-creek
    stretch terms.stretch owners.stretch parcels.csv agreements.csv

The exit code is 1 for a mistake in a script or a record, 2 for a wrong command line or an unreadable file, and 3 if output was lost. A mistake is reported with its file and line, and nothing else is printed.

## The language

A script is a list of statements.

| Statement | What it does |
|-|-|
| `line A to B, C to D` | Declares the legs of the line, in order. The ground runs straight on from B to C. After this, `line` is the whole line as a stretch. |
| `reroute NAME replaces A to B with C to D` | Abandons the ground from A to B, for new ground whose markers run from C to D. |
| `table NAME`, then rows that begin with `\|` | Lists records. The columns `id`, `from` and `to` are required, and any others are labels. `after_reroute` also says which line a row is read on. |
| `let NAME = VALUE` | Names a value, once. |
| `fn NAME(a, b) = VALUE` | Defines a function. Its body can also be `{ let x = … return … }`. |
| `print A, B` | Prints values on one line. |
| `export STRETCHES with LABEL, LABEL` | Prints stretches as CSV. `with` and its labels are optional. |
| `report "TITLE" for x in STRETCHES by LABEL { … }` | Prints a row for each value of the label, with `x` standing for the stretches that have it. Inside come any `let`s, and then columns: `show "TITLE" = VALUE`, or `total "TITLE" = VALUE` to add it up as well. A column of stretches shows their length, and lists them below. |

A `#` starts a comment, except in a text or a table's row. A statement may run over several lines.

### Values

**Stations.** `12+50` is marker 1,250. A line in meters can use three digits, as in `1+250`. A station that the markers skip is refused, and so is one that could mean two places, until it's given its leg: `41+00@2`. One station minus another is a true distance, and `79+00 + 200` is the station 200 units further on. A sum needs spaces, as in `12 + 50`.

**Numbers and money** are exact: `16.5`, `25%`, `1 / 3`, `$12.50`. They have `+ - * /` and `== != < <= > >=`, and they don't mix by accident, so `$1 + 1` is refused. There are also `"texts"`, `[lists]`, `true`, `false`, `and`, `or`, `not`, `if … then … else …` and functions such as `s => s.rate`. `x.f(y)` is another way to write `f(x, y)`.

**Dates** are texts, and texts are ordered by their spelling. So write dates like `2027-01-08`, as in `agreements.where(a => a.expires >= "2027-01-08")`. `<`, `<=`, `>`, `>=`, `min` and `max` refuse two texts if either has two or more separate runs of digits, as `3/1/2026` does, unless both are in that form or both hold numbers. A date with one run of digits isn't noticed: "March 2026" is still ordered by its spelling, and comes after "January 2027". Only a date's shape is checked, so `2026-31-01`, with the day before the month, is ordered as if its month were 31.

### Stretches and labels

A table is a value that has a stretch for each record, and its other columns are their labels. Of the operators, `to` binds most tightly, then `&`, and then `+` and `-`.

| Write | For |
|-|-|
| `10+00 to 20+00` | A stretch with no record behind it. |
| `a & b` | The parts of `a` that `b` lies on, with the records of both. |
| `a - b` | The parts of `a` that `b` doesn't lie on. |
| `a & b matching owner`, `a - b matching owner` | The same, but each stretch of `a` meets only those of `b` with the same `owner`. It applies to one operator, and is refused if an earlier `&` or `-` in the same run of `&`, `+` and `-` has no `matching` of its own. Parentheses begin a new run, so write `a - (b + c) matching owner` to match both tables, or `(a - b) - c matching owner` to match `c` alone. |
| `a + b` | The stretches of both. |
| `a.owner` | A label. It's refused if the records behind `a` disagree, one of them has a blank in that column, or one of its stretches has none. A record whose table has no such column is passed over. The same goes for `matching` and `by`. |
| `a.parcels` | What `a` has from that table alone, as in `a.parcels.owner`. |

`matching` never changes which operator is applied first. So an `&` that comes straight after the `matching` of a `-` is refused, whether or not it has its own. Write `parcels - (agreements & consents matching owner) matching owner` for the ground that lacks either, or `(parcels - agreements matching owner) & wetlands` for the gaps in wetlands. Likewise, an `if` needs parentheses if a `matching` and then `&`, `+` or `-` follow it.

In a table, `$1,250.00` is money and `40%` is a number. Every other cell is text, so write `number(s.width)` to calculate with it. A heading such as `Owner name` is the label `owner_name`.

A blank cell is never read as another record's value. `values` passes over blanks, so `agreements.where(a => count(values(a, "rate")) == 0)` picks out the records with a blank rate, and `> 0` picks the rest.

### Functions

| Function | Gives |
|-|-|
| `length(a)` | The true length, with overlapping ground counted once. |
| `start(a)`, `end(a)` | The first and last station. |
| `widen(a, n)`, `widen(a, back, ahead)` | Each stretch extended, as far as the ends of the line allow. |
| `price(a, rate)` | The length times an amount, or times `rate(part)` for each part. Overlapping ground is paid for once. |
| `flatten(a)` | The same ground with no overlaps. Each part has all the records that lie on it. |
| `group(a, f)`, `runs(a)` | A list of groups: by what `f` gives, or by unbroken ground. Values that `==` calls equal are in one group. |
| `values(a, "rate")` | A list of the different values that the records have for a label. It's refused if no table has that label. |
| `where(x, f)`, `map(x, f)`, `count(x)`, `sum(x, f)`, `sum(list)` | These go through a list, or through stretches one at a time, overlapping or not. The parts of a record that a reroute has cut go together. |
| `min(x, y)`, `max(x, y)`, `min(list)`, `max(list)` | The least or the greatest. |
| `round(x)`, `round_up(x)`, `round_down(x)` | A whole number or a whole cent, or with a second argument a multiple of that. |
| `number(text)`, `refuse("why")` | The number in a text, and a way to stop with your own message. |

### Paying a bonus

After `&`, `-` or `flatten`, one record may be in several parts, and `count` and `sum` go through each. To pay a bonus once for each agreement that lies on its signer's land, group the parts by agreement. This is `bonus.stretch`:

```stretch bonus.stretch
report "Bonuses" for land in parcels by owner {
  let signed = agreements & land matching owner
  total "Bonus" = sum(group(signed, s => s.agreements.id), s => s.agreements.bonus)
}
```

`stretch survey.stretch bonus.stretch` prints:

```text bonus.txt
Bonuses

owner      Bonus
Ames     $500.00
Boyd     $750.00
Total  $1,250.00

Ames
  Bonus    $500.00  parcels P-1; agreements A-1

Boyd
  Bonus    $750.00  parcels P-2; agreements A-2
```

Keep `agreements` on the left of the `&`, so that each part has just one, even where two overlap.

## Reroutes

When the route changes, leave `line` and the old rows as they are, and add a `reroute`. Here R1 abandons the 600 feet from 10+00 to 16+00, and goes around by 900 feet of new ground. P-1 and A-1 were listed before it. P-2 has been found on the new ground since, and says so in `after_reroute`.

```stretch reroute.stretch
line 0+00 to 42+00, 40+00 to 80+00
reroute R1 replaces 10+00 to 16+00 with 10+00 to 19+00

table parcels
  | id  | from  | to       | owner | after_reroute
  | P-1 | 0+00  | 18+40    | Ames  |
  | P-2 | 10+00 | 13+00@R1 | Ames  | R1

table agreements
  | id  | from | to    | owner | rate
  | A-1 | 0+00 | 18+40 | Ames  | $2.00

print agreements
print "No owner yet:", R1 - parcels

report "Permission" for land in parcels by owner {
  total "Gaps" = land - agreements matching owner
}

report "Releases" for gone in abandoned.agreements by owner {
  total "Ground" = gone
  total "Paid" = price(gone, s => s.rate)
}
```

It prints:

```text reroute.txt
0+00 to 10+00 (agreements A-1), 16+00@1 to 18+40@1 (agreements A-1)
No owner yet: 13+00@R1 to 19+00@R1

Permission

owner  Gaps
Ames    300
Total   300

Ames
  Gaps  10+00 to 13+00@R1  300  parcels P-2

Releases

owner  Ground       Paid
Ames      600  $1,200.00
Total     600  $1,200.00

Ames
  Ground  10+00@1 to 16+00@1        600  agreements A-1
  Paid                        $1,200.00  agreements A-1
```

Ames's agreement keeps its own ground, and doesn't cover the new. `R1 - parcels` is the new ground that has no owner yet, which a report by owner can't show.

- **The statement.** The first two stations are the tie-in points, which stay on the line with their stations. The last two are the new ground's markers. Reroutes come straight after `line`, in the order made, and can have a file of their own. Each is read on the line as the earlier ones left it, and may abandon their ground too. Both pairs have to run forward, and the name has to be free. Afterwards `line` is the rerouted line, and `R1` is as much of its new ground as is still on it.
- **Stations.** Legs keep their numbers, and new ground is a leg that goes by its reroute's name, as in `12+00@R1`. A bare station is refused if it could mean two places, counting abandoned ground. A station on abandoned ground is refused.
- **Records.** A row is read on the line as first declared, unless its `after_reroute` names a reroute. Then it's read on the line as that reroute left it. Any other name there is refused. Later reroutes take ground from a record, even all of it, and never give it any.
- **`abandoned`** holds the abandoned parts of every record that's been listed so far, with their labels. This ground never meets the line's, and what different reroutes abandoned is never joined. It's listed after the line's, reroute by reroute, and its stations always have their leg. `widen`, `start`, `end` and `runs` refuse it.
- **A cut record counts once.** `where`, `map`, `count`, `sum` and `group` take its parts together as one item, so `count(agreements)` above is 1. So is `count(agreements + abandoned.agreements)`.

## Exports

`export` prints stretches as CSV, which a later run can read as a table. This is `gaps.stretch`:

```stretch gaps.stretch
export parcels - agreements matching owner with owner
```
`stretch survey.stretch gaps.stretch > last_week.csv` saves:
```csv last_week.csv
id,from,to,length,records,owner
1,30+00,34+00,400,parcels P-1,Ames
2,41+00@2,60+00,1900,parcels P-2,Boyd
```
A week later Ames has signed for 30+00 to 34+00, and that's been added to `agreements`. Boyd has sold P-2, so its `owner` is now Chen. This is `signed.stretch`:
```stretch signed.stretch
let still_owned = last_week & parcels matching owner
let signed = still_owned & agreements matching owner
print "Signed since:", signed.last_week
print "No longer theirs:", last_week - parcels matching owner
```
`stretch survey.stretch signed.stretch last_week.csv` prints:
```text signed.txt
Signed since: 30+00 to 34+00 (last_week 1)
No longer theirs: 41+00@2 to 60+00 (last_week 2)
```

Ground is listed as signed only where last week's owner still owns it and has an agreement on it, so a co-owner's or a buyer's signature doesn't count. The second line has last week's gaps that their owner no longer owns. Neither lists ground that a reroute has abandoned since.

- **Rows.** There's one for each stretch that `print` would list, in the same order, after a heading. An export goes where a `print` would, so a run that's saved as a table should print nothing else.
- **Columns.** `id` counts from 1, `from` and `to` are the stations, `length` is the true length with no commas, and `records` is what `print` puts in parentheses. The labels after `with` come next. Each is read as `s.owner` is. A label that's asked for twice, or is named like one of the five, is refused.
- **Labels** come back in a later run as just the values that they had. A text is written exactly as its record holds it, a number as an exact percentage such as `12.5%` or `-1250%`, and money as `print` writes it.
- **Quotes.** A cell is in double quotes only if it holds a comma, a carriage return, a line feed or a double quote, which is doubled.
- **After a reroute,** an export ends with a column `after_reroute` if any row needs one to be read on the same ground. Rows on abandoned ground come back in `abandoned.last_week`. If a reroute has been made since the export, `last_week` loses ground to it like any other table.

## What's proved, and what's tested

The proofs are about the operations, for every line and all stretches, whenever the calculation finishes. Reading your files, handing the right values to each operation, and writing its answer are only tested.

### What's proved

- **Distances.** A station's place is its true distance along the line, across any jumps and reroutes. One station minus another is the true distance between them.
- **Stations.** A station is accepted if it can mean just one place, counting abandoned ground, and that place is on the line. Otherwise it's refused. In a table's row, this is judged on the line as first declared, or as the row's `after_reroute` left it, so a row that lacks that label may be read on the old ground.
- **Printed stations.** The marker and leg that are chosen for a place on the line mean that place and no other. Abandoned ground keeps those that it was laid with.
- **Reroutes.** A reroute never moves a record or lends it new ground. Its parts, on the line and abandoned, are just the ground that it was listed on, and their lengths add up to its own. This isn't so of a stretch that a script writes with `to` or widens, which is on the rerouted line, and may take in new ground.
- **Lengths.** `length` is the number of units that lie under at least one stretch. `start` and `end` are the ends of all that ground.
- **Covered parts and gaps.** `a & b` lies on just the ground that both do, and `a - b` on just the rest of `a`. Their lengths add up to the length of `a`. The same holds for each parcel of `a` by itself, even where it overlaps others, unless it's in `b` too.
- **Their records.** A gap has just the records of the stretch that it came from. A covered part has those, and the records that cover it there. Without `matching`, no part is repeated.
- **Matching.** With `matching owner`, a parcel is covered just where an agreement with the same owner lies, and has a gap everywhere else. Its lengths add up, and its parts have their records, as above. It's always refused if a stretch on the left has no single owner, and never if every stretch on both sides has one.
- **Labels.** A label that's read is the value of some record behind each stretch. No record behind them has another value, or a blank in that column.
- **Widening** reaches just the ground within the distances given, and each stretch keeps its records.
- **`flatten`** keeps the same ground and leaves no overlaps. Each part has just the records that lie on it, and the parts' lengths add up to the true length.
- **Arithmetic.** `+ - * /` and `sum` are exact on numbers and money.
- **`price`** is the exact sum of each flattened part's length times its rate. At one rate, that's the rate times the true length.
- **Reports.** The figure for stretches is their true length, and a total is the exact sum of its column's figures. Each amount in a row is checked on every run, and refused if it has a fraction of a cent.
- **Exports.** Only the list of column names is proved: the labels follow the fixed columns in the order asked, and a label that would repeat a column is refused.
- **Mistakes.** The command prints no results until the whole run has ended without a refusal.

### What's only tested

- **Reading and running a script** is only tested. That includes reading tables and the text of stations, finding a script's mistakes, which rate a function gives for each part, and which stretches go in which row.
- **Writing stations, numbers and reports** is compared, line by line, with a model that walks the pipeline a unit at a time. The jobs are generated, with up to 60 records in each table and a rate for each.
- **Rerouted jobs** are generated with up to six reroutes, and compared with a model that lists every unit of ground. That checks which line a row is read on, how its parts are sorted into its table and `abandoned`, that abandoned ground touches nothing else, which reroute a refusal names, and that a cut record counts once.
- **The rest of an export** is only tested: its five fixed columns, its rows, its quotes, its `after_reroute` and its other refusals. Generated jobs, texts, percentages and amounts are exported, to see that a later run reads each row on the same ground, with the same labels.
- **This page's scripts** are run by the tests just as they're written here. `signed.stretch` and `bonus.stretch` are also run on generated surveys.
- **The records that a figure names** are followed through every pair of some three dozen forms of expression, and through longer generated chains.
- **The other operations** are only tested. They are comparing, rounding, moving a station by a distance, `a + b`, `a.parcels`, `where`, `map`, `count`, `min`, `max`, `group`, `runs` and `values`. Tests also check that `matching` repeats no part, which kinds of value may be mixed, and what kind they give.
- **Runs with `matching`** are generated, to see that an unclear one is refused and any other keeps its order.
- **Dates** are generated, to see that they're put in calendar order or refused, with the exceptions under [Values](#values).
- **Damaged and deeply nested scripts** are run, to see that they don't crash the program.

The program checks indexes and overflow as it runs, and that reducing a fraction leaves no remainder. A failed check stops it, with no report.

`stet prove` checks the proofs, and `stet test --scripts` runs the tests.

## Large jobs

Speed is only tested. A report on 300,000 records and 50,000 owners takes about two seconds and 600 MB, and a hundred reroutes add about a third to the time. Exporting them all takes about a second. But a large report is slow in these cases:

- Work that's the same for every row, such as widening all the wetlands or adding two tables, is done again in each. Put it in a `let` before the report.
- `where` on a whole table in each row takes about a minute, with 10,000 rows and as many agreements. Use `&` first, as `bonus.stretch` does, which takes a fifth of a second for 20,000 owners.
- `a & land matching owner` checks all of `a` for each row, unless `a` is a table, a table's abandoned parts, or what `where` picked from one. That takes seconds at 10,000 rows and minutes at 100,000, so put any other `a` on the right of the `&`.
- A value may have a whole table behind it, as `start(parcels) to end(parcels)` does. Each row that uses it then names that whole table.
- A record that runs the whole line slows every row. With one of them, 100,000 rows take 8 seconds, and with one for each owner, 10,000 rows take 26.
