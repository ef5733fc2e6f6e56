// Rerouted jobs, compared with a model that keeps a list of every unit of ground and every point
// between two. The model follows README.md's rules for reroutes, and calls nothing of the
// program's.
import random
import ./scripts { outcome, run }

// A marker on a leg. It also stands for the unit of ground from there to the next marker.
data Post { leg: Text, marker: Int }

fn Post.bare(self) -> Text { "{@marker / 100}+{(@marker % 100).zero_pad(2)}" }

fn Post.full(self) -> Text { "{@bare()}@{@leg}" }

fn Post.next(self) -> Post { Post { ..self, marker: @marker + 1 } }

// What one reroute abandoned. The points are those strictly between its tie-ins.
data Loss { name: Text, units: List<Post>, points: List<List<Post>> }

// There's a point before each unit, and one after the last. A point has a post for each of its
// legs.
data Land { units: List<Post> = [], points: List<List<Post>> = [[]], losses: List<Loss> = [] }

// Lays a short leg at the end. Its markers often repeat other legs'. Returns them as they're
// written.
fn Land.lay(edit self, leg: Str, edit rng: random.Rng) -> Text {
  first = Post { leg, marker: 90 + rng.below(21) }
  var post = copy first
  @points[@units.size].push(post)
  for _ in 0..=rng.below(9) {
    @units.push(post)
    post = post.next()
    @points.push([post])
  }

  "{first.bare()} to {post.bare()}"
}

// Makes a reroute, and returns its statement.
fn Land.reroute(edit self, name: Str, edit rng: random.Rng) -> Text {
  (from, to) = @draw_points(edit rng)
  replaced = "{@spell(from, edit rng)} to {@spell(to, edit rng)}"
  before = copy self
  @losses.push(Loss { name, units: before.units[from..to], points: before.points[from + 1..to] })
  @units.truncate(from)
  @points.truncate(from + 1)
  markers = @lay(name, edit rng)
  @points[@units.size].extend(before.points[to])
  @units.extend(before.units[to..])
  @points.extend(before.points[to + 1..])
  "reroute {name} replaces {replaced} with {markers}\n"
}

fn Land.draw_points(self, edit rng: random.Rng) -> (Int, Int) {
  from = rng.below(@units.size)
  longest = [2, 6, 40][rng.below(3)]
  (from, min(from + 1 + rng.below(longest), @units.size))
}

fn Land.is_unclear(self, marker: Int) -> Bool {
  all = @points + @losses.flat_map(loss => copy loss.points)
  all.count(point => point.any(post => post.marker == marker)) > 1
}

fn Land.printed(self, post: Post) -> Text {
  if @is_unclear(post.marker) { post.full() } else { post.bare() }
}

// Any of the ways to write a point.
fn Land.spell(self, point: Int, edit rng: random.Rng) -> Text {
  post = @points[point][rng.below(@points[point].size)]
  if rng.below(2) == 0 { post.full() } else { @printed(post) }
}

// `ground` is the units that it was listed on.
data Listed { id: Text, owner: Text, ground: List<Post> }

data Job { land: Land, script: Text, parcels: List<Listed>, agreements: List<Listed> }

fn Job.drawn(seed: u64) -> Job {
  var rng = random.new(seed), land = Land {}, legs = List<Text>()
  for leg in 0..=rng.below(4) { legs.push(land.lay("{leg + 1}", edit rng)) }

  var script = "line {legs.join(", ")}\n", stages: List<Land> = [land]
  for number in 0..=rng.below(6) {
    script.add(land.reroute("R{number + 1}", edit rng))
    stages.push(land)
  }

  parcels = draw_table("parcels", stages, edit script, edit rng)
  agreements = draw_table("agreements", stages, edit script, edit rng)
  Job { land, script, parcels, agreements }
}

fn draw_table(name: Str, stages: [Land], edit script: Text, edit rng: random.Rng) -> List<Listed> {
  var listed = List<Listed>()
  script.add("table {name}\n| id | from | to | owner | after_reroute\n")
  for id in 0..rng.below(9) {
    land = stages[rng.below(2) * rng.below(stages.size)]
    (from, to) = land.draw_points(edit rng)
    owner = ["Ames", "Boyd"][rng.below(2)]
    stations = "{land.spell(from, edit rng)} | {land.spell(to, edit rng)}"
    after = land.losses.last()?.name else ""
    script.add("| {id} | {stations} | {owner} | {after}\n")
    listed.push(Listed { id: "{name} {id}", owner, ground: land.units[from..to] })
  }

  listed
}

fn Job.print(self, expression: Str) -> Text { outcome("{@script}print {expression}") }

// Writes each record's unbroken runs among these units, in the order in which they start.
fn runs(units: [Post], records: [Listed], write: fn(Post) -> Text) -> List<Text> {
  var found = List<Text>()
  for first, unit in units {
    for record in records {
      if not record.ground.has(unit) { continue }
      if first > 0 and record.ground.has(units[first - 1]) { continue }

      var last = first
      while last + 1 < units.size and record.ground.has(units[last + 1]) { last += 1 }
      cited = if record.id.is_empty() { "" } else { " ({record.id})" }
      found.push("{write(unit)} to {write(units[last].next())}{cited}")
    }
  }

  found
}

fn Land.kept(self, records: [Listed]) -> List<Text> {
  runs(@units, records, post => @printed(post))
}

fn Land.lost(self, records: [Listed]) -> List<Text> {
  @losses.flat_map(loss => runs(loss.units, records, post => post.full()))
}

fn Land.lost_units(self) -> List<Post> { @losses.flat_map(loss => copy loss.units) }

fn listing(parts: [Text]) -> Text {
  if parts.is_empty() { "nothing" } else { parts.join(", ") }
}

test "every station is read as the model reads it" (seed: u64) {
  job = Job.drawn(seed)
  var wanted = List<Text>(), distances = List<Text>()
  for distance, point in job.land.points {
    for post in point {
      wanted += ["{post.full()} - start(line)", "{job.land.printed(post)} - start(line)"]
      distances += ["{distance}", "{distance}"]
    }
  }

  expect job.print(wanted.join(", ")) == distances.join(" ")
  for marker in 90..120 {
    if job.land.is_unclear(marker) {
      expect job.print(Post { leg: "", marker }.bare()).contains(": station ")
    }
  }

  for loss in job.land.losses {
    for post in loss.points.flat_map(point => copy point) {
      expect job.print(job.land.printed(post)).ends_with("on ground that {loss.name} abandoned")
    }
  }
}

test "a record lies on just the ground that it was listed on" (seed: u64) {
  job = Job.drawn(seed)
  land = job.land
  expect job.print("parcels") == listing(land.kept(job.parcels))
  expect job.print("abandoned") == listing(land.lost(job.parcels + job.agreements))
  expect job.print("abandoned.agreements + agreements")
    == listing(land.kept(job.agreements) + land.lost(job.agreements))

  for loss in land.losses {
    ground = land.units.filter(unit => unit.leg == loss.name)
    expect job.print(loss.name) == listing(land.kept([Listed { id: "", owner: "", ground }]))
  }
}

test "gaps match the model's, on the line and on abandoned ground" (seed: u64) {
  job = Job.drawn(seed)
  for id, parcel in job.parcels {
    ground = parcel.ground.filter(
      unit => not job.agreements.any(one => one.owner == parcel.owner and one.ground.has(unit))
    )
    gaps = [Listed { ..parcel, ground }]
    own = "(parcels + abandoned.parcels).where(p => p.id == \"{id}\")"
    expect job.print("{own} - (agreements + abandoned.agreements) matching owner")
      == listing(job.land.kept(gaps) + job.land.lost(gaps))
  }
}

// How many of these units each record has, in the order in which the records first appear.
fn lengths(units: [Post], records: [Listed]) -> List<Int> {
  var seen = List<Listed>()
  for unit in units {
    for record in records {
      if record.ground.has(unit) { seen.push_unique(record) }
    }
  }

  seen.map(record => units.count(unit => record.ground.has(unit)))
}

test "each record is one item, however it's cut" (seed: u64) {
  job = Job.drawn(seed)
  (kept, lost) = (job.land.units, job.land.lost_units())
  records = job.parcels + job.agreements
  for (items, units) in [
    ("parcels + agreements", kept),
    ("abandoned", lost),
    ("parcels + agreements + abandoned", kept + lost),
  ] {
    expected = lengths(units, records)
    expect job.print("map({items}, length)") == "{expected}"
    expect job.print("map(where({items}, s => length(s) > 3), length)")
      == "{expected.filter(length => length > 3)}"
    expect job.print("count({items} + {items})") == "{2 * expected.size}"
    expect job.print("sum(group({items}, length), count)") == "{expected.size}"
  }
}

// The units of each row that exporting these records gives: those on the line, then the abandoned.
fn Land.rows(self, records: [Listed]) -> List<Listed> {
  var rows = List<Listed>()
  for units in [@units] + @losses.map(loss => copy loss.units) {
    for first, unit in units {
      for record in records {
        if not record.ground.has(unit) { continue }
        if first > 0 and record.ground.has(units[first - 1]) { continue }

        size =
          units[first..].find_where(next => not record.ground.has(next)) else units.size - first
        rows.push(Listed {
          ..record,
          id: "saved {rows.size + 1}",
          ground: units[first..first + size],
        })
      }
    }
  }

  rows
}

test "a later run reads each exported row on its own ground, even after more reroutes" (seed: u64) {
  job = Job.drawn(seed)
  whole_line = Listed { id: "", owner: "", ground: job.land.units }
  rows = job.land.rows(job.parcels + [whole_line])
  saved = outcome("{job.script}export parcels + line + abandoned.parcels")

  var rng = random.new(seed +% 1), land = copy job.land, later = job.script.cut_text("table").0 + ""
  for number in 0..rng.below(3) { later.add(land.reroute("Later{number}", edit rng)) }
  later.add("print saved print abandoned")
  expect run([("s", later), ("saved.csv", "{saved}\n")])
    == "{listing(land.kept(rows))}\n{listing(land.lost(rows))}"
}
