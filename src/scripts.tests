// Helpers for the tests that are written as scripts.
import ./session

// Returns what the script prints, without the last line break, or else why it's refused.
pub fn outcome(script: Str) -> Text {
  output = session.run([session.File { name: "s", text: script }]) catch refusal {
    return refusal.message
  }

  output.trim_suffix("\n")
}

// Markers 40+00 to 42+00 come twice, and those between 80+00 and 85+00 are skipped.
pub const rerouted = "line 0+00 to 42+00, 40+00 to 80+00, 85+00 to 120+00"

// Runs a script on that line, which shares the script's first line number.
pub fn on_line(script: Str) -> Text { outcome("{rerouted} {script}") }

// Agreement A-1 runs on past its signer's land, and A-2 and A-3 overlap.
const survey = """
  table parcels
    | id  | from  | to    | owner
    | P-1 | 0+00  | 10+00 | Ames
    | P-2 | 10+00 | 50+00 | Boyd
    | P-3 | 70+00 | 90+00 | Ames
  table agreements
    | id  | from  | to    | owner | rate
    | A-1 | 4+00  | 12+00 | Ames  | $2.00
    | A-2 | 20+00 | 45+00 | Boyd  | $3.00
    | A-3 | 44+00 | 50+00 | Boyd  | $3.00
  """

// Runs a script after those tables. A refusal comes without its place.
pub fn surveyed(script: Str) -> Text {
  files = [
    session.File { name: "survey", text: "{rerouted}\n{survey}" },
    session.File { name: "s", text: script },
  ]
  output = session.run(files) catch refusal { return refusal.message.trim_prefix("s:1: ") }
  output.trim_suffix("\n")
}
