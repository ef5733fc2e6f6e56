// Writes stretches as CSV, which a later run can read as a table.
import ./catalog { Catalog }
import ./pipeline { Pipeline }
import ./problem { Mistake, Problem }
import ./stretches { Stretch }
import ./syntax { Label }

const fixed_columns: List<Text> = ["id", "from", "to", "length", "records"]

pub fn to_csv(items: [Stretch], labels: [Label], pipeline: Pipeline, catalog: Catalog) -> Text {
  var text = line_of(heading_of(labels))
  for label in labels {
    catalog.check_label(label.name) catch e { fail e.on(label.at) }
  }

  for at, item in items {
    text.add(line_of(row_of(at + 1, item, labels, pipeline, catalog)))
  }

  text
}

fn heading_of(labels: [Label]) -> List<Text> {
  var columns = copy fixed_columns
  for label in labels {
    if columns.has(label.name) {
      reason = if fixed_columns.has(label.name) {
        "is in every export"
      } else {
        "is asked for twice"
      }

      fail Problem { at: label.at, message: "the column `{label.name}` {reason}" }
    }

    columns.push(label.name)
  }

  columns
}

fn row_of(
  id: Int,
  item: Stretch,
  labels: [Label],
  pipeline: Pipeline,
  catalog: Catalog,
) -> List<Text> {
  (from, to) = pipeline.ends_of(item.span)
  var cells: List<Text> = ["{id}", from, to, "{item.span.length()}", catalog.cite(item.records)]
  alone = [item]
  for label in labels {
    value = catalog.label(alone, label.name) catch e { fail e.on(label.at) }
    cells.push(value.written(pipeline))
  }

  cells
}

fn line_of(cells: [Text]) -> Text { cells.map(cell => quoted(cell)).join(",") + "\n" }

// The csv library would also quote a cell that begins with a byte-order mark.
fn quoted(cell: Str) -> Text {
  if not cell.bytes.any(byte => byte is ',' | '"' | '\r' | '\n') { return cell }
  "\"" + cell.replace("\"", "\"\"") + "\""
}
