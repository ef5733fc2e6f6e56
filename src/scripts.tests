// Helpers for the tests that are written as scripts. Those that run one all answer as `run` does.
import ./parser
import ./session { File }
import ./syntax { Expression }

// Takes each file's name and text. Returns what they print, without the line break that has to end
// it, or else why they're refused, with the file and the line.
pub fn run(files: [(Str, Str)]) -> Text {
  output = session.run(files.map(((name, text)) => File { name, text })) catch refusal {
    return refusal.message
  }

  if output.is_empty() { return "" }
  output.strip_suffix("\n") else panic("the output ends with a line break")
}

// Runs one script, in a file named s.
pub fn outcome(script: Str) -> Text { run([("s", script)]) }

// Markers 40+00 to 42+00 come twice, and those between 80+00 and 85+00 are skipped.
pub const three_legs = "line 0+00 to 42+00, 40+00 to 80+00, 85+00 to 120+00"

// Runs a script on that line, which shares the script's first line number.
pub fn on_line(script: Str) -> Text { outcome("{three_legs} {script}") }

// Runs a script on that line, with a spreadsheet.
pub fn with_sheet(sheet: Str, script: Str = "", name: Str = "t.csv") -> Text {
  run([(name, sheet), ("s", "{three_legs} {script}")])
}

// Agreement A-1 runs on past its signer's land, and A-2 and A-3 overlap.
const survey = """
  table parcels
    | id  | from  | to    | owner
    | P-1 | 0+00  | 10+00 | Ames
    | P-2 | 10+00 | 50+00 | Boyd
    | P-3 | 70+00 | 90+00 | Ames
  table agreements
    | id  | from  | to    | owner | rate
    | A-1 | 4+00  | 12+00 | Ames  | $2.00
    | A-2 | 20+00 | 45+00 | Boyd  | $3.00
    | A-3 | 44+00 | 50+00 | Boyd  | $3.00
  """

// Runs a script after that line and those tables, which are in a file of their own.
pub fn surveyed(script: Str) -> Text { run([("survey", "{three_legs}\n{survey}"), ("s", script)]) }

pub const two_legs = "line 0+00 to 42+00, 40+00 to 80+00"
pub const r1 = "reroute R1 replaces 10+00 to 16+00 with 10+00 to 19+00"
pub const r2 = "reroute R2 replaces 15+00@R1 to 25+00 with 100+00 to 103+00"

// Runs a script after the first reroute, so that it begins on line 3.
pub fn after_r1(script: Str) -> Text { outcome("{two_legs}\n{r1}\n{script}") }

// R1 abandons all of A-2 and some of A-1. R2 abandons the ground next to that.
pub const cut_records = """
  table parcels
    | id  | from | to    | owner
    | P-1 | 0+00 | 30+00 | Ames
  table agreements
    | id  | from  | to    | owner | bonus
    | A-1 | 0+00  | 20+00 | Ames  | $500
    | A-2 | 11+00 | 12+00 | Ames  | $70
    | A-3 | 25+00 | 30+00 | Ames  | $4

  """

// Runs a script after both reroutes and those tables, so that it begins on line 11.
pub fn after_r2(script: Str) -> Text { after_r1("{r2} {cut_records}{script}") }

// Parses an expression, and shows the order in which its operators are applied.
pub fn grouping(source: Str) -> Text {
  :define(binding) = parser.parse("let x = {source}", 0)[0].action else panic("that's a `let`")
  bracketed(binding.value)
}

// Writes an expression of names and operators with all of its parentheses, and no `matching`.
fn bracketed(expression: Expression) -> Text {
  match expression.form {
    :name(name) => name
    :negation(inner) => "(-{bracketed(inner)})"
    :denial(inner) => "(not {bracketed(inner)})"
    :operation(operator, left, right) | :matching(operator, left, right, _) =>
      "({bracketed(left)} {operator.symbol} {bracketed(right)})"
    :choice(condition, then, otherwise) =>
      "(if {bracketed(condition)} then {bracketed(then)} else {bracketed(otherwise)})"
    else => panic("the tests use no other forms")
  }
}
