// Helpers for the tests that are written as scripts.
import ./session

// Returns what the script prints, without the last line break, or else why it's refused.
pub fn outcome(script: Str) -> Text {
  output = session.run([session.File { name: "s", text: script }]) catch refusal {
    return refusal.message
  }

  output.trim_suffix("\n")
}

// Markers 40+00 to 42+00 come twice, and those between 80+00 and 85+00 are skipped.
pub const rerouted = "line 0+00 to 42+00, 40+00 to 80+00, 85+00 to 120+00"

// Runs a script on that line, which shares the script's first line number.
pub fn on_line(script: Str) -> Text { outcome("{rerouted} {script}") }
