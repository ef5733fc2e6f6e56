fn described(script: Str) -> Text {
  read(script, 0).map(token => "{token.kind.name}:{token.text}").join(" ")
}

test "a plus sign with no spaces makes a station" {
  expect described("12+50 41+00@2") == "station:12+50 station:41+00@2 end:"
  expect described("12 + 50") == "number:12 symbol:+ number:50 end:"
  expect described("$12+50") == "money:$12 symbol:+ number:50 end:"
}

test "figures, words and symbols" {
  expect described("x<=2.5% 5.round")
    == "word:x symbol:<= number:2.5% number:5 symbol:. word:round end:"
}

test "a comment ends the line, except in a text or a row" {
  expect described(`"a ""#1""" # gone`) == `text:a "#1" end:`
  expect described("| Lot #4 | x\r\n# gone") == "row: Lot #4 | x end:"
}

test "a mistake is reported on its line" {
  expect read("\n" + each("\"open", "$", "é", "min(1,250)", "$1,250.00"), 3) fails Problem {
    at: SourceLine { file: 3, number: 2 },
    ..,
  }
}

test "a comment doesn't hide the row after a lone carriage return" {
  expect described("# signed in May\r| A-2 | 1+00 | 2+00\n") == "row: A-2 | 1+00 | 2+00 end:"
}

type LineEnd = lf | crlf | cr

test "a script has the same tokens on the same lines, however they end" (
  lines: List<(u8, LineEnd)>,
) {
  samples = ["# note", "| a | 1+00", `print "a" # note`, "let x = 1", " "]
  var plain = "", mixed = ""
  for (choice, ending) in lines {
    line = samples[Int(choice) % samples.size]
    plain.add("{line}\n")
    mixed.add(line + ["\n", "\r\n", "\r"][Int(ending)])
  }

  expect read(mixed, 0) == read(plain, 0)
}
