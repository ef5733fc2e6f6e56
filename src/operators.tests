import ./scripts { on_line, outcome }

test "stations are a true distance apart" {
  expect on_line("print 43+00 - 39+00, 86+00 - 79+00, 41+00@2 - 41+00@1") == "600 200 200"
  expect on_line("print 80+00 == 85+00, 42+00@1 < 41+00@2") == "true true"
}

test "where two legs meet, a station by itself prints as the one ahead" {
  expect on_line("print 80+00, end(1+00 to 80+00), 1+00 to 85+00") == "85+00 85+00 1+00 to 80+00"
}

test "a station moves by a true distance" {
  expect on_line("print 79+00 + 200, 43+00 - 400, 39+00 + 50") == "86+00 41+00@1 39+50"
  expect on_line("print {each("0+00 - 1", "120+00 + 1", "0+00 + 99999999999999999999")}")
    == "s:1: this goes past an end of the line"
  expect on_line("print 0+00 + 0.5") == "s:1: a distance is in whole units, unlike 0.5"
}

test "a station that means two places, or none, is refused" {
  expect on_line("print 41+00")
    == "s:1: station 41+00 could mean more than one place: add its leg, as in 41+00@1 or 41+00@2"
  expect on_line("print 82+00")
    == "s:1: station 82+00 isn't on the line: it's past an end, or the markers jump over it"
  expect on_line("print 41+00@3") == "s:1: station 41+00@3 isn't on leg 3 of the line"
}

test "stretches are overlaid, subtracted and put together" {
  expect on_line("print line") == "0+00 to 120+00"
  expect on_line("print 10+00 to 90+00 & 70+00 to 99+00") == "70+00 to 90+00"
  expect on_line("print 10+00 to 90+00 - 20+00 to 80+00") == "10+00 to 20+00, 85+00 to 90+00"
  expect on_line("print 5+00 to 9+00 + 1+00 to 6+00") == "1+00 to 6+00, 5+00 to 9+00"
  expect on_line("print 1+00 to 2+00 & 2+00 to 3+00") == "nothing"
}

test "a stretch runs forward" {
  expect on_line("print 41+00@2 to 41+50@1")
    == "s:1: a stretch has to end after it starts, but this is 41+00@2 to 41+50@1"
  expect on_line("print line + 1") == "s:1: `+` doesn't work on stretches and the number 1"
}

test "the line is declared once, before any station" {
  expect outcome("print 1+00") == "s:1: 1+00 is a station, but no `line` has been declared yet"
  expect on_line("line 0+00 to 1+00") == "s:1: the line is already declared"
  expect outcome("line 0+00 to 1+00,\n3+00 to 2+00")
    == "s:2: a leg's markers have to count up, but it runs from 3+00 to 2+00"
}
