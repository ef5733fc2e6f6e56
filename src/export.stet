// Writes stretches as CSV, which a later run can read as a table.
import ./catalog { Catalog }
import ./ground { Span }
import ./labels { check_name, value_of }
import ./pipeline { Pipeline }
import ./problem { Mistake, Problem }
import ./stretches { Stretch }
import ./syntax { Label }

const fixed_columns: List<Text> = ["id", "from", "to", "length", "records"]

pub fn to_csv(items: [Stretch], labels: [Label], pipeline: Pipeline, catalog: Catalog) -> Text {
  var heading = heading_of(labels)
  for label in labels {
    check_name(catalog, label.name) catch e { fail e.on(label.at) }
  }

  // After a reroute, stations alone may be refused by a later run, or be read as other ground.
  reroutes = items.map(item => pipeline.reroute_to_name(item.span))
  adds_column = not heading.has("after_reroute") and reroutes.any(name => name is not none)
  if adds_column { heading.push("after_reroute") }

  var text = line_of(heading)
  for at, item in items {
    var cells = row_of(at + 1, item, labels, pipeline, catalog)
    if adds_column { cells.push(reroutes[at] else "") }
    text.add(line_of(cells))
  }

  text
}

fn heading_of(labels: [Label]) -> List<Text> {
  claim if succeeds { result == fixed_columns + labels.map(label => label.name) }

  // A later run would refuse a table with two columns of one name, and nothing else is refused
  // here.
  claim succeeds == every at, label in labels {
    not fixed_columns.has(label.name) and labels[..at].all(earlier => earlier.name != label.name)
  }

  var columns = copy fixed_columns
  for label in labels {
    if columns.has(label.name) {
      reason = if fixed_columns.has(label.name) {
        "is in every export"
      } else {
        "is asked for twice"
      }

      fail Problem { at: label.at, message: "the column `{label.name}` {reason}" }
    }

    columns.push(label.name)
  }

  columns
}

fn row_of(
  id: Int,
  item: Stretch,
  labels: [Label],
  pipeline: Pipeline,
  catalog: Catalog,
) -> List<Text> {
  (from, to) = pipeline.ends_of(item.span)
  var cells: List<Text> = ["{id}", from, to, "{item.span.length()}", catalog.cite(item.records)]
  alone = [item]
  for label in labels {
    value = value_of(catalog, alone, label.name) catch e { fail e.on(label.at) }
    cell = value.to_cell(pipeline)
    if label.name == "after_reroute" {
      check_reroute(item.span, cell, pipeline) catch e { fail e.on(label.at) }
    }

    cells.push(cell)
  }

  cells
}

// A later run reads a row by this label, but a stretch that's been widened may have outgrown it.
fn check_reroute(span: Span, name: Str, pipeline: Pipeline) {
  stage = pipeline.stage_after(name) else panic("its record was read at that stage")
  if pipeline.reads_back(span, stage) { return }
  fail Mistake {
    message: "`after_reroute` is `{name}` for {pipeline.written(span)}, so a later run couldn't "
      + "read that row: leave out this label, and the export will fill in the column itself",
  }
}

fn line_of(cells: [Text]) -> Text { cells.map(cell => quoted(cell)).join(",") + "\n" }

// The csv library would also quote a cell that begins with a byte-order mark.
fn quoted(cell: Str) -> Text {
  if not cell.bytes.any(byte => byte is ',' | '"' | '\r' | '\n') { return cell }
  "\"" + cell.replace("\"", "\"\"") + "\""
}
