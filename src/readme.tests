// Users copy README.md's scripts, so these tests run them just as they're written there.
import ./session { File }

const readme: [u8] = embed "../README.md"

// Returns the first block of code after these words.
fn block_after(words: Str) -> Text {
  text = readme.utf8() else panic("README.md is text")
  rest = text.cut_text(words).1 else panic("README.md has these words")
  block = rest.cut_text("```\n").1 else panic("a block follows them")
  block.cut_text("```").0
}

// Exports the gaps of one survey, and runs signed.stretch on a later one.
fn signed_since(before: Str, now: Str) -> Text {
  last_week = session.run([
    File { name: "survey.stretch", text: before },
    File { name: "gaps.stretch", text: block_after("is `gaps.stretch`:") },
  ])
  session.run([
    File { name: "survey.stretch", text: now },
    File { name: "signed.stretch", text: block_after("is `signed.stretch`:") },
    File { name: "last_week.csv", text: last_week },
  ])
}

test "a sale isn't a signature" {
  before = """
    line 0+00 to 20+00
    table parcels
      | id  | from | to    | owner
      | P-1 | 0+00 | 10+00 | Ames
    table agreements
      | id  | from | to    | owner
    """
  expect signed_since(before, before.replace("Ames", "Boyd"))
    == "Signed since: nothing\nNo longer theirs: 0+00 to 10+00 (last_week 1)\n"
}
