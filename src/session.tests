// Whole runs, compared with a model that walks the line one unit at a time. The model is written
// from the spec, and calls nothing of the program's.
import random
import ./scripts { outcome }

type FirstMarker = Int where 90 <= it <= 110
type Extent = Int where 1 <= it <= 12
data DrawnLeg { first: FirstMarker, length: Extent }

type Owner = ames | boyd | cruz
type Start = Int where 0 <= it < 48
data Drawn { start: Start, length: Extent, owner: Owner }

// One step along the ground, from a marker on some leg to the next marker.
data Step { leg: Int, marker: Int }

fn walk(legs: [DrawnLeg]) -> List<Step> {
  var steps = List<Step>()
  for at, leg in legs {
    for marker in leg.first..leg.first + leg.length { steps.push(Step { leg: at + 1, marker }) }
  }

  steps
}

fn bare(marker: Int) -> Text { "{marker / 100}+{(marker % 100).zero_pad(2)}" }

fn line_of(legs: [DrawnLeg]) -> Text {
  "line " + legs.map(leg => "{bare(leg.first)} to {bare(leg.first + leg.length)}").join(", ")
}

// Every distance at which someone walking the line would see this marker.
fn sightings(steps: [Step], marker: Int) -> List<Int> {
  var distances = List<Int>()
  for at, step in steps {
    if step.marker == marker { distances.push_unique(at) }
    if step.marker + 1 == marker { distances.push_unique(at + 1) }
  }

  distances
}

fn station(steps: [Step], leg: Int, marker: Int) -> Text {
  if sightings(steps, marker).size == 1 { bare(marker) } else { "{bare(marker)}@{leg}" }
}

// The stations before the first of these steps and after the last.
fn ends(steps: [Step], first: Int, last: Int) -> (Text, Text) {
  from = station(steps, steps[first].leg, steps[first].marker)
  (from, station(steps, steps[last].leg, steps[last].marker + 1))
}

test "a station is accepted just when it's seen at one place" (
  one: DrawnLeg,
  more: List<DrawnLeg>,
) {
  legs = [one] + more.first_items(3)
  steps = walk(legs)
  for marker in 89..=123 {
    answer = outcome("{line_of(legs)} print {bare(marker)} - start(line)")
    match sightings(steps, marker) {
      [] => expect answer.contains("isn't on the line")
      [distance] => expect answer == "{distance}"
      else => expect answer.contains("could mean more than one place")
    }
  }
}

// A record that lies on the steps from `first` to `last`, including both.
data Listed { id: Text, first: Int, last: Int, owner: Owner, cents: Int = 0 }

fn Listed.has(self, step: Int) -> Bool { @first <= step <= @last }

fn fit(drawn: [Drawn], prefix: Str, line_length: Int) -> List<Listed> {
  var listed = List<Listed>()
  for at, one in drawn.first_items(6) {
    first = one.start % line_length
    last = min(first + one.length, line_length) - 1
    listed.push(Listed { id: "{prefix}{at}", first, last, owner: one.owner })
  }

  listed
}

fn dollars(cents: Int) -> Text { "${(cents / 100).with_commas()}.{(cents % 100).zero_pad(2)}" }

// Each table has its own name for the column of amounts, as in agreements_rate.
fn table_of(name: Str, records: [Listed], steps: [Step]) -> Text {
  rows = records.map(record => {
    (from, to) = ends(steps, record.first, record.last)
    "| {record.id} | {from} | {to} | {record.owner.name} | {dollars(record.cents)}\n"
  })

  "table {name}\n| id | from | to | owner | {name}_rate\n{rows.join("")}"
}

// Lists the unbroken runs of a parcel's steps that its owner hasn't signed for.
fn gaps_of(parcel: Listed, agreements: [Listed], steps: [Step]) -> Text {
  var runs = List<(Int, Int)>()
  for step in parcel.first..=parcel.last {
    if agreements.any(one => one.owner == parcel.owner and one.has(step)) { continue }
    if runs.last() is some((_, last)) and last == step - 1 {
      runs[runs.size - 1].1 = step
    } else {
      runs.push((step, step))
    }
  }

  if runs.is_empty() { return "nothing" }
  runs
    .map(((first, last)) => {
      (from, to) = ends(steps, first, last)
      "{from} to {to} (parcels {parcel.id})"
    })
    .join(", ")
}

const owners_report = """
  report "Owners" for land in parcels by owner \{
    let signed = land & agreements matching owner
    total "Land" = land
    total "Signed" = signed
    total "Gaps" = land - agreements matching owner
    total "Due" = price(signed, $3) + price(signed & widen(wetlands, 1, 2), $2)
  }
  """

data Figures { land: Int = 0, signed: Int = 0, gaps: Int = 0, due: Int = 0 }

fn Figures.row(self, name: Str) -> Text { "{name} {@land} {@signed} {@gaps} ${@due}.00" }

test "gaps, lengths and amounts match the model" (
  one: DrawnLeg,
  more: List<DrawnLeg>,
  drawn_parcels: List<Drawn>,
  drawn_agreements: List<Drawn>,
  drawn_wetlands: List<Drawn>,
) {
  legs = [one] + more.first_items(3)
  steps = walk(legs)
  parcels = fit(drawn_parcels, "P", steps.size)
  agreements = fit(drawn_agreements, "A", steps.size)
  wetlands = fit(drawn_wetlands, "W", steps.size)
  survey = [
    line_of(legs),
    table_of("parcels", parcels, steps),
    table_of("agreements", agreements, steps),
    table_of("wetlands", wetlands, steps),
  ].join("\n")

  for parcel in parcels {
    gaps = "print where(parcels - agreements matching owner, s => s.id == \"{parcel.id}\")"
    expect outcome(survey + gaps) == gaps_of(parcel, agreements, steps)
  }

  var owners = List<Owner>(), rows = List<Text>(), total = Figures {}
  for parcel in parcels.sorted_by(parcel => parcel.first) { owners.push_unique(parcel.owner) }
  for owner in owners {
    var own = Figures {}
    for step in 0..steps.size {
      if not parcels.any(parcel => parcel.owner == owner and parcel.has(step)) { continue }
      is_signed = agreements.any(agreement => agreement.owner == owner and agreement.has(step))
      is_wet = wetlands.any(wetland => wetland.first - 1 <= step <= wetland.last + 2)
      own.count(is_signed, is_wet)
      total.count(is_signed, is_wet)
    }

    rows.push(own.row(owner.name))
  }

  rows.push(if owners.is_empty() { "Total 0 0 0 0" } else { total.row("Total") })
  summary = outcome(survey + owners_report).lines()[3..3 + rows.size]
  expect summary.map(line => line.words().list().join(" ")) == rows
}

fn Figures.count(edit self, is_signed: Bool, is_wet: Bool) {
  @land += 1
  if is_signed {
    @signed += 1
    @due += if is_wet { 5 } else { 3 }
  } else {
    @gaps += 1
  }
}

// A job that's larger than generated lists tend to be: up to 20 legs, and 60 records in each table.
data Job {
  legs: List<DrawnLeg>,
  steps: List<Step>,
  parcels: List<Listed>,
  agreements: List<Listed>,
  wetlands: List<Listed>,
}

fn Job.drawn(seed: u64) -> Job {
  var rng = random.new(seed), legs = List<DrawnLeg>()
  for _ in 0..=rng.below(20) {
    legs.push(DrawnLeg { first: 90 + rng.below(21), length: 1 + rng.below(12) })
  }

  steps = walk(legs)
  parcels = draw_table("P", steps.size, edit rng)
  agreements = draw_table("A", steps.size, edit rng)
  Job { legs, steps, parcels, agreements, wetlands: draw_table("W", steps.size, edit rng) }
}

// Some tables are sparse and some crowded, and a few long records lie over many short ones.
fn draw_table(prefix: Str, line_length: Int, edit rng: random.Rng) -> List<Listed> {
  var listed = List<Listed>()
  most = [4, 20, 60][rng.below(3)]
  for at in 0..rng.below(most + 1) {
    first = rng.below(line_length)
    longest = [3, 3, 12, 60][rng.below(4)]
    listed.push(Listed {
      id: "{prefix}{at}",
      first,
      last: min(first + rng.below(longest), line_length - 1),
      owner: Owner.all[rng.below(3)],
      cents: [1, 250, 333, 99_999][rng.below(4)],
    })
  }

  listed
}

fn Job.run(self, script: Str) -> Text {
  outcome(
    [
      line_of(@legs),
      table_of("parcels", @parcels, @steps),
      table_of("agreements", @agreements, @steps),
      table_of("wetlands", @wetlands, @steps),
      script,
    ].join("\n")
  )
}

fn on_any(records: [Listed], steps: [Int]) -> List<Listed> {
  records.filter(record => steps.any(step => record.has(step)))
}

fn citation(parcels: [Listed], agreements: [Listed] = [], wetlands: [Listed] = []) -> Text {
  var groups = List<Text>()
  for (name, records) in [
    ("parcels", parcels),
    ("agreements", agreements),
    ("wetlands", wetlands),
  ] {
    if not records.is_empty() {
      groups.push("{name} {records.map(one => copy one.id).join(", ")}")
    }
  }

  groups.join("; ")
}

// The lines under a column of stretches: one for each run of steps that have the same records.
fn Job.listing(self, title: Str, steps: [Int], cite: fn(Int) -> Text) -> List<Text> {
  var runs = List<(Int, Int)>()
  for step in steps {
    if runs.last() is some((_, last)) and last == step - 1 and cite(last) == cite(step) {
      runs[runs.size - 1].1 = step
    } else {
      runs.push((step, step))
    }
  }

  var lines = runs.map(((first, last)) => {
    (from, to) = ends(@steps, first, last)
    "{from} to {to} {last - first + 1} {cite(first)}"
  })

  if lines.is_empty() { lines.push("none 0") }
  lines[0] = "{title} {lines[0]}"
  lines
}

const detailed_report = """
  report "Owners" for land in parcels by owner \{
    let signed = land & agreements matching owner
    total "Signed" = signed
    total "Gaps" = land - agreements matching owner
    total "Reach" = start(land) to end(land)
    total "Due" = round(price(signed, s => max(values(s, "agreements_rate"))) / 3)
    total "Fee" = price(if length(land & wetlands) > 0 then land else signed, $0.07)
    total "Wet" = count(land.where(p => length(p & wetlands) > 0))
  }
  """

// `figures` has a number for each column of that report, with amounts in cents.
data ModelRow { figures: [Int; 6], details: List<Text> }

fn summary_line(name: Str, figures: [Int; 6]) -> Text {
  [signed, gaps, reach, due, fee, wet] = figures
  "{name} {signed} {gaps} {reach} {dollars(due)} {dollars(fee)} {wet}"
}

fn Job.row(self, owner: Owner) -> ModelRow {
  parcels = @parcels.filter(one => one.owner == owner)
  agreements = @agreements.filter(one => one.owner == owner)
  var land = List<Int>(), signed = List<Int>(), gaps = List<Int>(), owed = 0
  for step in 0..@steps.size {
    if on_any(parcels, [step]).is_empty() { continue }
    land.push(step)
    if on_any(agreements, [step]).map(one => one.cents).max() is some(best_rate) {
      signed.push(step)
      owed += best_rate
    } else {
      gaps.push(step)
    }
  }

  var reach = List<Int>()
  for step in land[0]..=land[land.size - 1] { reach.push(step) }

  due = (owed + 1) / 3  // Thirds of a cent go to the nearest one.
  behind_signed = citation(on_any(parcels, signed), on_any(agreements, signed))
  wetlands = on_any(@wetlands, land)
  fee = 7 * if wetlands.is_empty() { signed.size } else { land.size }
  behind_fee = if wetlands.is_empty() {
    copy behind_signed
  } else {
    citation(parcels, [], wetlands)
  }

  wet = parcels.filter(
    one => wetlands.any(other => other.first <= one.last and one.first <= other.last)
  )

  details = @listing(
    "Signed",
    signed,
    step => citation(on_any(parcels, [step]), on_any(agreements, [step])),
  )
    + @listing("Gaps", gaps, step => citation(on_any(parcels, [step])))
    + @listing("Reach", reach, _ => citation(parcels))
    + [
      "Due {dollars(due)} {behind_signed}",
      "Fee {dollars(fee)} {behind_fee}",
      "Wet {wet.size} {citation(wet, [], wetlands)}",
    ]
  ModelRow { figures: [signed.size, gaps.size, reach.size, due, fee, wet.size], details }
}

fn unpadded(lines: [Str]) -> List<Text> { lines.map(line => line.words().list().join(" ")) }

test "every line of a report matches the model" (seed: u64) {
  job = Job.drawn(seed)
  var owners = List<Owner>()
  for parcel in job.parcels.sorted_by(parcel => parcel.first) { owners.push_unique(parcel.owner) }

  var summary: List<Text> = ["Owners", "", "owner Signed Gaps Reach Due Fee Wet"]
  var details = List<Text>(), totals = [0; 6]
  for owner in owners {
    row = job.row(owner)
    summary.push(summary_line(owner.name, row.figures))
    details += ["", owner.name] + row.details
    for at, figure in row.figures { totals[at] += figure }
  }

  summary.push(if owners.is_empty() { "Total 0 0 0 0 0 0" } else { summary_line("Total", totals) })
  expect unpadded(job.run(detailed_report).lines())
    == unpadded((summary + details).join("\n").lines())
}

test "each step is paid at its own rate, and refused if it has two" (seed: u64) {
  job = Job.drawn(seed)
  var owed = 0, is_disputed = false
  for step in 0..job.steps.size {
    rates = on_any(job.agreements, [step]).map(one => one.cents)
    if rates.min() != rates.max() { is_disputed = true }
    owed += rates.first() else 0
  }

  answer = job.run("print price(agreements, s => s.agreements_rate)")
  if is_disputed {
    expect answer.contains("`agreements_rate` is the amount")
  } else {
    expect answer == dollars(owed)
  }
}
