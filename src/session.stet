// One run of the command, from the text of its files to the text that it prints.
import ./interpreter { Interpreter }
import ./parser
import ./problem { Problem }
import ./spreadsheet
import ./syntax { Statement }

pub data File { name: Text, text: Text }

// A problem, worded for the user, with its file and line.
pub data Refusal { message: Text }

// Runs the scripts in order, as if they were one. It returns all of the output or none.
pub fn run(files: [File]) -> Text {
  run_files(files) catch problem {
    fail Refusal { message: "{files[problem.at.file].name}:{problem.at.number}: {problem.message}" }
  }
}

fn run_files(files: [File]) -> Text {
  var statements = List<Statement>(), sheets = List<Statement>()
  for index, file in files {
    text = file.text.trim_prefix("\u{feff}")  // Some editors begin a file with this mark.
    if spreadsheet.is_spreadsheet(file.name) {
      sheets.push(spreadsheet.read(file.name, text, index))
    } else {
      for statement in parser.parse(text, index) { add(edit statements, statement) }
    }
  }

  var interpreter = Interpreter()
  for statement in statements {
    interpreter.run(statement)

    // A spreadsheet's stations mean nothing until there's a line, so it can be named in any order.
    if statement.action is :line(_, _) {
      for sheet in sheets { interpreter.run(sheet) }
    }
  }

  if sheets is [sheet, ..] and not interpreter.pipeline.is_declared() {
    fail Problem { at: sheet.at, message: "no script declares the `line` that this table is on" }
  }

  interpreter.output
}

// The reroutes that come straight after `line` become part of it, even from another file.
fn add(edit statements: List<Statement>, take statement: Statement) {
  if statement.action is :reroute(reroute) and edit statements.last() is some(last) {
    if edit last.action is :line(_, reroutes) {
      reroutes.push(reroute)
      return
    }
  }

  statements.push(statement)
}
