// Users copy README.md's scripts, so these tests run them just as they're written there. They
// find each by the name on its opening fence, such as "```stretch bonus.stretch".
import csv
import random
import ./scripts { outcome, run }

const readme: [u8] = embed "../README.md"

fn block(name: Str) -> Text {
  text = readme.utf8() else panic("README.md is text")
  for fenced in text.split_text("\n```") {
    (opening, some(body)) = fenced.cut('\n') else continue
    if opening.words().get(1) == name { return body }
  }

  panic("README.md has a block with this name")
}

// Runs one of README.md's scripts after a survey.
fn after(survey: Str, name: Str) -> Text { run([("survey.stretch", survey), (name, block(name))]) }

fn exported_gaps(survey: Str) -> Text { after(survey, "gaps.stretch") }

fn signed_since(last_week: Str, survey: Str) -> Text {
  run([
    ("survey.stretch", survey),
    ("signed.stretch", block("signed.stretch")),
    ("last_week.csv", "{last_week}\n"),
  ])
}

test "the reports print what README.md shows" {
  survey = block("survey.stretch")
  expect after(survey, "permission.stretch") == block("permission.txt")
  expect after(survey, "bonus.stretch") == block("bonus.txt")
  expect outcome(block("reroute.stretch")) == block("reroute.txt")
}

test "the export and its later run print what README.md shows" {
  survey = block("survey.stretch")
  last_week = exported_gaps(survey)
  expect last_week == block("last_week.csv")

  sold = survey.replace("90+00   | Boyd", "90+00   | Chen")
  later = "{sold}\n| A-3 | 30+00 | 34+00 | Ames | $2.00 | $500"
  expect signed_since(last_week, later) == block("signed.txt")
}

test "a sale isn't a signature" {
  before = """
    line 0+00 to 20+00
    table parcels
      | id  | from | to    | owner
      | P-1 | 0+00 | 10+00 | Ames
    table agreements
      | id  | from | to    | owner
    """
  expect signed_since(exported_gaps(before), before.replace("Ames", "Boyd"))
    == "Signed since: nothing\nNo longer theirs: 0+00 to 10+00 (last_week 1)"
}

test "nor is a seller's or a co-owner's signature" {
  survey = """
    line 0+00 to 20+00
    table parcels
      | id  | from  | to    | owner
      | P-1 | 0+00  | 10+00 | Boyd
      | P-2 | 10+00 | 20+00 | Chen
      | P-3 | 10+00 | 20+00 | Dunn
    table agreements
      | id  | from  | to    | owner
      | A-1 | 0+00  | 10+00 | Ames
      | A-2 | 10+00 | 16+00 | Chen
    """
  last_week = """
    id,from,to,length,records,owner
    1,0+00,10+00,1000,parcels P-1,Ames
    2,10+00,20+00,1000,parcels P-2,Chen
    3,10+00,20+00,1000,parcels P-3,Dunn
    """
  expect signed_since(last_week, survey)
    == "Signed since: 10+00 to 16+00 (last_week 2)\nNo longer theirs: 0+00 to 10+00 (last_week 1)"
}

// A record, in whole stations on a line of 20.
data Listed { from: Int, to: Int, owner: Text }

const owners: List<Text> = ["Ames", "Boyd", "Chen"]

fn draw_records(edit rng: random.Rng) -> List<Listed> {
  var records = List<Listed>()
  for _ in 0..rng.below(8) {
    from = rng.below(20)
    records.push(Listed { from, to: from + 1 + rng.below(20 - from), owner: owners[rng.below(3)] })
  }

  records
}

fn table_of(name: Str, records: [Listed]) -> Text {
  var text = "table {name}\n| id | from | to | owner | bonus\n"
  for id, record in records {
    text.add("| {id} | {record.from}+00 | {record.to}+00 | {record.owner} | $5\n")
  }

  text
}

fn survey_of(parcels: [Listed], agreements: [Listed]) -> Text {
  "line 0+00 to 20+00\n{table_of("parcels", parcels)}{table_of("agreements", agreements)}"
}

// Whether one of the owner's records lies on the ground from this station to the next.
fn has_ground(records: [Listed], owner: Str, station: Int) -> Bool {
  records.any(record => record.owner == owner and record.from <= station < record.to)
}

fn number_in(digits: Str) -> Int { digits.to_int() else panic("it's a number") }

// Reads a line such as "Signed since: 1+00 to 2+00 (last_week 1)", with the owners of those rows.
fn listed_in(line: Str, last_week: Str) -> List<Listed> {
  rows = csv.rows(last_week, ',')
  list = line.cut_text(": ").1 else panic("the line has a title")
  if list == "nothing" { return [] }
  list.split_text(", ").map(stretch => {
    [from, "to", to, "(last_week", id] = stretch.words().list() else panic("it's one row's stretch")
    Listed {
      from: number_in(from.trim_suffix("+00")),
      to: number_in(to.trim_suffix("+00")),
      owner: rows[number_in(id.trim_suffix(")"))][5],
    }
  })
}

test "a gap is listed as signed just where its owner still owns it and has signed" (seed: u64) {
  var rng = random.new(seed)
  (old_parcels, old_agreements) = (draw_records(edit rng), draw_records(edit rng))
  (parcels, agreements) = (draw_records(edit rng), draw_records(edit rng))
  last_week = exported_gaps(survey_of(old_parcels, old_agreements))
  output = signed_since(last_week, survey_of(parcels, agreements))
  lists = output.lines().map(line => listed_in(line, last_week))

  for owner in owners {
    for at in 0..20 {
      was_gap = has_ground(old_parcels, owner, at) and not has_ground(old_agreements, owner, at)
      is_owned = has_ground(parcels, owner, at)
      expect lists.map(list => has_ground(list, owner, at))
        == [was_gap and is_owned and has_ground(agreements, owner, at), was_gap and not is_owned]
    }
  }
}

test "a bonus is paid once for each agreement that meets its signer's land" (seed: u64) {
  var rng = random.new(seed)
  (parcels, agreements) = (draw_records(edit rng), draw_records(edit rng))
  survey = "line 0+00 to 20+00 reroute R1 replaces 12+00 to 15+00 with 50+00 to 51+00\n"
    + table_of("parcels", parcels)
    + table_of("agreements", agreements)
  summary = after(survey, "bonus.stretch").split_text("\n\n").get(1) else panic("it's a report")
  rows = summary.lines().map(line => line.words().list())

  for owner in owners {
    var paid = Set<Int>()
    for at in 0..20 {
      if 12 <= at < 15 or not has_ground(parcels, owner, at) { continue }
      for id, agreement in agreements {
        if has_ground([agreement], owner, at) { paid.add(id) }
      }
    }

    // An owner with no land has no row, and a column with no payments at all has a plain 0.
    due = rows.first_where(row => row[0] == owner).map(row => row[1]) else "0"
    expect due == "${5 * paid.size}.00" or (due == "0" and paid.is_empty())
  }
}
