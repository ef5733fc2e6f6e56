// Works out a report, and lays it out as a summary followed by each row's details.
import printf
import unicode { Align, format_table }
import ./arithmetic
import ./interpreter { Interpreter }
import ./pipeline { Pipeline }
import ./problem { Mistake, Problem }
import ./ratio { Ratio, exact, integer, sum_of }
import ./scalar { Scalar, has_size, size_of }
import ./stretches { units_under }
import ./syntax { Column, Report }
import ./value { Scope, Value }

// `figure` is what the summary shows. For stretches, it's their length.
data Cell { title: Text, value: Value, figure: Scalar }

data Row { heading: Text, cells: List<Cell> }

pub fn render(report: Report, interpreter: Interpreter) -> Text {
  subject = interpreter.evaluate(report.subject, :empty)
  keys = subject.as_stretches().items.map(item => {
    scope = Scope.empty.binding(report.variable, Value.of_stretch(item))
    interpreter.evaluate(report.key, scope).as_scalar()
  })

  var rows = subject.as_stretches().group(keys).map((key, members) => {
    heading = key.written(interpreter.pipeline)
    own = Value.of_stretches(members).citing(subject)
    cells = work_out_row(report, own, interpreter) catch Problem(problem) {
      fail Problem { ..problem, message: "{problem.message} (in the row for {heading})" }
    }

    Row { heading, cells }
  })

  for at in 0..report.columns.size { show_zeros_as_money(edit rows, at) }

  title = printf.replace_control_chars(report.title)
  "{title}\n\n{summary(report, rows, interpreter)}{details(rows, interpreter)}"
}

fn work_out_row(report: Report, members: Value, interpreter: Interpreter) -> List<Cell> {
  scope = interpreter.bind_all(report.bindings, Scope.empty.binding(report.variable, members))
  report.columns.map(column => {
    value = interpreter.evaluate(column.value, scope)
    Cell {
      title: column.title,
      value,
      figure: figure_of(value, column) catch e { fail e.on(column.at) },
    }
  })
}

fn figure_of(value: Value, column: Column) -> Scalar {
  claim if value is :stretches(stretches, _) {
    succeeds and result is :number(_) and size_of(result) == integer(units_under(stretches.items))
  }

  claim if succeeds and value is :simple(scalar, _) { result == scalar }

  // An amount that's printed can be paid: it's a whole number of cents.
  claim if succeeds and result is :money(amount) {
    exact(amount).top * 100 % exact(amount).bottom == 0
  }

  if value is :stretches(stretches, _) { return :number(Ratio.whole(stretches.length())) }

  figure = value.as_scalar()
  if column.is_totaled and figure is not :number(_) | :money(_) {
    fail Mistake { message: "{figure.described()} can't be totaled, so use `show` for it" }
  }

  if figure is :money(amount) and not amount.times(Ratio.whole(100)).is_whole() {
    fail Mistake { message: "{figure.described()} has a fraction of a cent, so `round` it" }
  }

  figure
}

fn show_zeros_as_money(edit rows: [Row], column: Size) {
  payment = rows.find_where(row => row.cells[column].figure is :money(_)) else return
  money = copy rows[payment].cells[column].figure
  for edit row in rows {
    row.cells[column].figure = row.cells[column].figure.beside(money)
  }
}

fn summary(report: Report, rows: [Row], interpreter: Interpreter) -> Text {
  pipeline = interpreter.pipeline
  var lines: List<List<Text>> = [
    [report.key_name] + report.columns.map(column => copy column.title),
  ]
  for row in rows {
    lines.push([row.heading] + row.cells.map(cell => cell.figure.written(pipeline)))
  }

  var totals: List<Text> = ["Total"], alignments: List<Align> = [:left]
  for at, column in report.columns {
    totals.push(
      if column.is_totaled {
        (total_of(rows, at, pipeline) catch e { fail e.on(column.at) }).written(pipeline)
      } else {
        ""
      }
    )

    is_text = rows.any(row => row.cells[at].figure is :text(_))
    alignments.push(if is_text { :left } else { :right })
  }

  if report.columns.any(column => column.is_totaled) { lines.push(totals) }
  format_table(lines, alignments)
}

fn total_of(rows: [Row], column: Size, pipeline: Pipeline) -> Scalar {
  require rows.all(row => column < row.cells.size)
  claim if succeeds {
    has_size(result, sum_of(rows.map(row => size_of(row.cells[column].figure))))
  }

  figures = rows.map(row => row.cells[column].figure)
  prove figures.map(figure => size_of(figure)) == rows.map(row => size_of(row.cells[column].figure))
  arithmetic.sum(figures, pipeline)
}

fn details(rows: [Row], interpreter: Interpreter) -> Text {
  blocks = rows.map(row => row.cells.flat_map(cell => detail_lines(cell, interpreter)))

  // The blocks are laid out as one table, so that their columns line up down the page.
  laid_out = format_table(blocks.flat_map(block => copy block), [:left, :left, :right, :left])
  lines = laid_out.lines()
  var text = "", next = 0
  for at, row in rows {
    text.add("\n{row.heading}\n")
    for line in lines[next..next + blocks[at].size] { text.add("  {line}\n") }
    next += blocks[at].size
  }

  text
}

// Each line has a title, stations, a figure and records.
fn detail_lines(cell: Cell, interpreter: Interpreter) -> List<List<Text>> {
  :stretches(stretches, reasons) = cell.value else {
    records = interpreter.catalog.cite(cell.value.records().joined())
    return [[cell.title, "", cell.figure.written(interpreter.pipeline), records]]
  }

  if stretches.items.is_empty() {
    return [[cell.title, "none", "0", interpreter.catalog.cite(reasons.joined())]]
  }

  // With overlaps flattened, the lengths here add up to the one in the summary.
  var lines = List<List<Text>>()
  for at, part in stretches.flatten() {
    lines.push([
      if at == 0 { cell.title } else { "" },
      interpreter.pipeline.written(part.span),
      part.span.length().with_commas(),
      interpreter.catalog.cite(part.records.union(part.reasons.union(reasons).joined())),
    ])
  }

  lines
}
