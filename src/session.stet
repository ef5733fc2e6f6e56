// One run of the command, from the text of its files to the text that it prints.
import ./interpreter { Interpreter }
import ./parser

pub data File { name: Text, text: Text }

// A problem, worded for the user, with its file and line.
pub data Refusal { message: Text }

// Runs the files in order, as one script. It returns all of the output or none.
pub fn run(files: [File]) -> Text {
  run_files(files) catch problem {
    fail Refusal { message: "{files[problem.at.file].name}:{problem.at.number}: {problem.message}" }
  }
}

fn run_files(files: [File]) -> Text {
  var interpreter = Interpreter()
  for index, file in files {
    text = file.text.trim_prefix("\u{feff}")  // Some editors begin a file with this mark.
    for statement in parser.parse(text, index) { interpreter.run(statement) }
  }

  interpreter.output
}
