import csv
import unicode
import ./scalar { Scalar }
import ./scripts { outcome, run, surveyed, three_legs, with_sheet }

const parcels = """
  id,from,to,owner,use
  P-1,30+00,41+00@2,Ames,crop
  P-2,41+00@2,90+00,"Chen, Mei",timber
  """

const agreements = """
  id,from,to,owner
  A-1,34+00,41+00@1,Ames
  A-2,45+00,70+00,"Chen, Mei"
  """

const last_week = """
  id,from,to,length,records,owner,use
  1,30+00,34+00,400,parcels P-1,Ames,crop
  2,41+00@1,41+00@2,200,parcels P-1,Ames,crop
  3,41+00@2,45+00,400,parcels P-2,"Chen, Mei",timber
  4,70+00,90+00,1500,parcels P-2,"Chen, Mei",timber
  """

test "the gaps are exported with their labels" {
  job = """
    {three_legs}
    export parcels - agreements matching owner with owner, use
    """

  expect run([("s", job), ("parcels.csv", parcels), ("agreements.csv", agreements)]) == last_week
}

test "a later run reads an export as a table" {
  job = """
    {three_legs}
    let gaps = parcels - agreements matching owner
    print "No longer a gap:", last_week - gaps
    print length(last_week), length(gaps)
    export last_week & gaps matching owner with owner
    """
  signed = """
    {agreements}
    A-3,30+00,34+00,Ames
    A-4,70+00,86+00,"Chen, Mei"
    """
  expected = """
    No longer a gap: 30+00 to 34+00 (last_week 1), 70+00 to 86+00 (last_week 4)
    2,500 1,000
    id,from,to,length,records,owner
    1,41+00@1,41+00@2,200,parcels P-1; last_week 2,Ames
    2,41+00@2,45+00,400,parcels P-2; last_week 3,"Chen, Mei"
    3,86+00,90+00,400,parcels P-2; last_week 4,"Chen, Mei"
    """

  expect run([
    ("s", job),
    ("parcels.csv", parcels),
    ("agreements.csv", signed),
    ("last_week.csv", "{last_week}\n"),
  ]) == expected
}

test "commas and quotes are quoted, and each export counts from 1" {
  job = """
    line 0+000 to 3+000
    table agreements
      | id  | from  | to    | owner          | bonus
      | A-1 | 0+100 | 1+500 | Ray "Bud" Dunn | $1,250.00
      | A-2 | 1+200 | 2+000 | Ray "Bud" Dunn | $500
    export agreements with bonus, owner
    export flatten(agreements)
    """
  expected = """
    id,from,to,length,records,bonus,owner
    1,0+100,1+500,1400,agreements A-1,"$1,250.00","Ray ""Bud"" Dunn"
    2,1+200,2+000,800,agreements A-2,$500.00,"Ray ""Bud"" Dunn"
    id,from,to,length,records
    1,0+100,1+200,1100,agreements A-1
    2,1+200,1+500,300,"agreements A-1, A-2"
    3,1+500,2+000,500,agreements A-2
    """

  expect outcome(job) == expected
}

// A spreadsheet with one record, whose id and note are both this text.
fn sheet_with(text: Str) -> Text {
  var sheet = "id,from,to,note\n"
  csv.add_exact_row(edit sheet, ["{text}", "1+00", "2+00", "{text}"], ',')
  sheet
}

test "a cell is exact, and is quoted only for a comma, a double quote or a line break" {
  (note, cell) = each(
    ("a b; 'c'", "a b; 'c'"),
    ("=1+1", "=1+1"),
    ("\u{feff}a", "\u{feff}a"),
    ("a\r\nb\tc", "\"a\r\nb\tc\""),
    ("a\rb", "\"a\rb\""),
    ("a\nb", "\"a\nb\""),
    ("a\tb\u{2028}c\u{200e}", "a\tb\u{2028}c\u{200e}"),
    ("0.40", "0.40"),
    ("\"", "\"\"\"\""),
    (",", "\",\""),
    ("40%", "40%"),
    ("-0.0%", "0%"),
    ("007.0010%", "7.001%"),
    ("1,000,000%", "1000000%"),
    ("-$1000", "\"-$1,000.00\""),
  )
  expect with_sheet(sheet_with(note), "export t with note").ends_with(",{cell}")
}

const awkward_parcels = """
  id,from,to,owner,share,fee
  P-1,0+00,5+00,"John Ames\nand Mary Ames",40%,$500
  P-2,5+00,10+00,Boyd\tTrust,12.50%,"$1,250"
  P-3,10+00,15+00,Chen\u{202a} Mei,100%,$2.125
  P-4,15+00,20+00,"Dunn\r\nRanch","-1,250%",$0
  """

const awkward_gaps = """
  id,from,to,length,records,owner,share,fee
  1,0+00,5+00,500,parcels P-1,"John Ames\nand Mary Ames",40%,$500.00
  2,5+00,10+00,500,parcels P-2,Boyd\tTrust,12.5%,"$1,250.00"
  3,10+00,15+00,500,parcels P-3,Chen\u{202a} Mei,100%,$2.125
  4,15+00,20+00,500,parcels P-4,"Dunn\r\nRanch",-1250%,$0.00
  """

test "a text is exported as its record holds it, and a number as a percentage" {
  job = "line 0+00 to 20+00 export parcels - agreements matching owner with owner, share, fee"
  expect run([("s", job), ("parcels.csv", awkward_parcels), ("agreements.csv", "id,from,to,owner")])
    == awkward_gaps
}

test "exported labels match and multiply in a later run, and print as they did" {
  job = """
    line 0+00 to 20+00
    let gaps = parcels - agreements matching owner
    print last_week - gaps matching owner, last_week - gaps matching share, last_week - gaps matching fee
    print map(last_week, r => r.share * $100)
    let first = last_week.where(r => r.id == "1")
    print first.owner, first.share
    export first with owner, share
    """
  expected = """
    nothing nothing nothing
    [$40.00, $12.50, $100.00, -$1,250.00]
    John Ames\u{fffd}and Mary Ames 0.4
    id,from,to,length,records,owner,share
    1,0+00,5+00,500,last_week 1,"John Ames\nand Mary Ames",40%
    """

  expect run([
    ("s", job),
    ("parcels.csv", awkward_parcels),
    ("agreements.csv", "id,from,to,owner"),
    ("last_week.csv", awkward_gaps),
  ]) == expected
}

const awkward: List<Text> = [
  ",",
  "\"",
  "\n",
  "\r",
  " ",
  "\u{feff}",
  "\u{2028}",
  "$",
  "%",
  "1000",
  "\t",
  "\u{200e}",
  "\u{0}",
]

fn awkward_text(pieces: [(u8, Char?)]) -> Text {
  pieces
    .map(((pick, other)) => other.map(c => "{c}") else awkward[Int(pick) % awkward.size])
    .join("")
}

test "a later run accepts an export, whatever its labels hold" (pieces: List<(u8, Char?)>) {
  text = awkward_text(pieces)
  if unicode.trim(text).is_empty() { return }  // No record can have a blank id.

  sheet = sheet_with(text)
  note = with_sheet(sheet, "print t.note")
  records = with_sheet(sheet, "print t").trim_prefix("1+00 to 2+00 (").trim_suffix(")")
  cell = match Scalar.of_cell(unicode.trim(text)) {
    :text(held) => held
    :number(_) => with_sheet(sheet, "print t.note * 100").replace(",", "") + "%"
    else => note
  }

  exported = with_sheet(sheet, "export t with note") + "\n"
  expect csv.rows(exported, ',') == [
    ["id", "from", "to", "length", "records", "note"],
    ["1", "1+00", "2+00", "100", records, cell],
  ]
  expect with_sheet(exported, "print t, t.records, t.note") == "1+00 to 2+00 (t 1) {records} {note}"
}

// Exports a record with this note, and has a later run compare the two.
fn check_round_trip(note: Str) {
  sheet = sheet_with(note)
  later = "{three_legs} print saved.note == t.note, saved - t matching note"
  saved = with_sheet(sheet, "export t with note") + "\n"
  expect run([("t.csv", sheet), ("saved.csv", saved), ("s", later)]) == "true nothing"
}

test "a later run reads an exported text as the value that it had" (pieces: List<(u8, Char?)>) {
  text = awkward_text(pieces)
  check_round_trip("a{text}z")
  if not unicode.trim(text).is_empty() { check_round_trip(text) }
}

test "a later run reads an exported figure as the value that it had" (
  whole: u64,
  zeros: u8,
  rest: u64,
) {
  for digits in ["{whole}", "{whole}.{"0".repeat(Int(zeros) % 30)}{rest}".with_commas()] {
    for sign in ["", "-"] {
      check_round_trip("{sign}{digits}%")
      check_round_trip("{sign}${digits}")
    }
  }
}

test "a blank label is refused" {
  blank = """
    id,from,to,owner,use
    P-1,0+00,10+00,Ames,crop
    P-2,10+00,20+00,Boyd,
    """

  expect run([
    ("s", "{three_legs}\nexport parcels\nexport parcels with use"),
    ("parcels.csv", blank),
  ]) == "s:3: there's no `use` in parcels P-2"
}

test "a repeated column is refused, and so is anything but stretches" {
  (statement, message) = each(
    ("export parcels with owner, id", "the column `id` is in every export"),
    ("export parcels with owner, use, owner", "the column `owner` is asked for twice"),
    ("export length(parcels)", "expected stretches, but found the number 5,700"),
  )
  expect run([("s", "{three_legs}\n{statement}"), ("parcels.csv", parcels)]) == "s:2: {message}"
}

test "a label is refused just as it is after a dot" {
  (subject, label) = each(
    ("10+00 to 12+00 & parcels & agreements", "owner"),
    ("0+00 to 1+00 & parcels", "rate"),
    ("line", "owner"),
    ("parcels", "Owner"),
    ("parcels - line", "onwer"),
  )
  refusal = surveyed("print ({subject}).{label}")
  expect refusal.contains("`{label}`")
  expect surveyed("export {subject} with {label}") == refusal
}

test "no label has the name of one of the five columns, or of a table" {
  sheet = "id,from,to,length,records\n1,1+00,2+00,100,none\n"
  label = each("id", "from", "to", "length", "records")
  expect with_sheet(sheet, "export t with {label}")
    == "s:1: the column `{label}` is in every export"
  expect with_sheet(sheet, "export t with t") == "s:1: no table has a label named `t`"
}

test "a label is refused on its own line" {
  expect surveyed("export parcels with owner,\nrate") == "s:2: there's no `rate` in parcels P-1"
  expect surveyed("export parcels with") == "s:1: expected a label, but found the end of the file"
}

test "a list of stretches isn't stretches" {
  expect surveyed("export runs(parcels)") == "s:1: expected stretches, but found a list"
}

test "`export` can be a name, and an export may have no records or no rows" {
  job = """
    {three_legs}
    let export = line - parcels
    print "No owner:", length(export)
    export export
    print "Nothing left:"
    export parcels - line with owner
    """
  expected = """
    No owner: 6,000
    id,from,to,length,records
    1,0+00,30+00,3000,
    2,90+00,120+00,3000,
    Nothing left:
    id,from,to,length,records,owner
    """

  expect run([("s", job), ("parcels.csv", parcels)]) == expected
}

test "`export` and `with` are free to be names" {
  expect outcome("fn export(with) = with + 1 print export(1), 2.export()") == "2 3"
  expect outcome(
    "{three_legs} table export\n| id | from | to | with\n| a | 1+00 | 2+00 | b\n"
      + "let with = export export with with with"
  ) == "id,from,to,length,records,with\n1,1+00,2+00,100,export a,b"
}

const after_two_reroutes = """
  line 0+00 to 42+00, 40+00 to 80+00
  reroute R1 replaces 10+00 to 16+00 with 10+00 to 19+00
  reroute R2 replaces 18+00@R1 to 20+00 with 90+00 to 95+00
  table parcels
    | id  | from     | to       | owner | after_reroute
    | P-1 | 0+00     | 18+40    | Ames  |
    | P-2 | 13+00@R1 | 19+00@R1 | Boyd  | R1
  let boyd = parcels.where(p => p.owner == "Boyd")
  """

fn rerouted_rows(script: Str) -> List<Text> {
  outcome("{after_two_reroutes} {script}").lines().map(line => copy line)
}

test "a row names a reroute only if its stations would be refused or misread without one" {
  expect rerouted_rows("export parcels - boyd + abandoned.parcels.where(p => p.id == \"P-1\")") == [
    "id,from,to,length,records",
    "1,0+00,10+00,1000,parcels P-1",
    "2,10+00@1,16+00@1,600,parcels P-1",
    "3,16+00@1,18+40@1,240,parcels P-1",
  ]
  expect rerouted_rows("export parcels + abandoned.where(p => p.id == \"P-2\") with owner") == [
    "id,from,to,length,records,owner,after_reroute",
    "1,0+00,10+00,1000,parcels P-1,Ames,",
    "2,13+00@R1,18+00@R1,500,parcels P-2,Boyd,R2",
    "3,18+00@R1,19+00@R1,100,parcels P-2,Boyd,R1",
  ]

  // Both stations are on the line as declared, but the ground between them isn't the same.
  expect rerouted_rows("export 5+00 to 30+00")
    == ["id,from,to,length,records,after_reroute", "1,5+00,30+00,2800,,R2"]
}

test "rows on the line, on new ground and on abandoned ground are exported together" {
  job = """
    line 0+00 to 40+00
    reroute R1 replaces 10+00 to 16+00 with 10+00 to 19+00
    export parcels + abandoned.parcels with owner
    export parcels.where(p => p.id == "P-2") with after_reroute, owner
    """
  sheet = "id,from,to,owner,after_reroute\nP-1,0+00,20+00,Ames,\nP-2,11+00@R1,13+00@R1,Boyd,R1\n"
  expect run([("s", job), ("parcels.csv", sheet)]) == """
    id,from,to,length,records,owner,after_reroute
    1,0+00,10+00,1000,parcels P-1,Ames,
    2,11+00@R1,13+00@R1,200,parcels P-2,Boyd,R1
    3,16+00@1,20+00,400,parcels P-1,Ames,
    4,10+00@1,16+00@1,600,parcels P-1,Ames,
    id,from,to,length,records,after_reroute,owner
    1,11+00@R1,13+00@R1,200,parcels P-2,R1,Boyd
    """
}

test "`after_reroute` is exported as a label, unless a later run would be misled by it" {
  expect rerouted_rows("export boyd with after_reroute, owner") == [
    "id,from,to,length,records,after_reroute,owner",
    "1,13+00@R1,18+00@R1,500,parcels P-2,R1,Boyd",
  ]

  (ahead, end) = each((100, "91+00"), (1000, "25+00"))
  expect rerouted_rows("export widen(boyd, 0, {ahead}) with after_reroute") == [
    "s:8: `after_reroute` is `R1` for 13+00@R1 to {end}, so a later run couldn't read that row: "
      + "leave out this label, and the export will fill in the column itself",
  ]
}
