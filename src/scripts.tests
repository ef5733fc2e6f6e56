// Helpers for the tests that are written as scripts.
import ./session

// Returns what the script prints, without the last line break, or else why it's refused.
pub fn outcome(script: Str) -> Text {
  output = session.run([session.File { name: "s", text: script }]) catch refusal {
    return refusal.message
  }

  output.trim_suffix("\n")
}
