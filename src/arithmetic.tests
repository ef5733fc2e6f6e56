import ./scripts { outcome }

test "numbers and money are exact" {
  expect outcome("print 0.1 + 0.2, 1 / 3, 1 / 3 * 3, -2 - 3, 40% * 5") == "0.3 1/3 1 -5 2"
  expect outcome("print $1.10 * 3, 2 * $4, $1 / 8, $9 / $2, -$1 + $3 - $1")
    == "$3.30 $8.00 $0.125 4.5 $1.00"
}

test "values of one kind compare" {
  expect outcome("print 1 < 2, 2 < 2, 2 <= 2, 3 <= 2, 3 > 2, 2 > 2, 2 >= 2, 1 >= 2")
    == "true false true false true false true false"
  expect outcome(`print $1 == $1.00, "a" + "b" != "ab", "2026-12-31" < "2027-01-01", true == false`)
    == "true false true false"
}

test "kinds don't mix" {
  expect outcome("print $1 + 1") == "s:1: `+` doesn't work on the amount $1.00 and the number 1"
  expect outcome("print $1 + -1") == "s:1: `+` doesn't work on the amount $1.00 and the number -1"
  expect outcome("print $1 * $1")
    == "s:1: `*` doesn't work on the amount $1.00 and the amount $1.00"
  expect outcome(`print "7" == 7`) == "s:1: `==` doesn't work on the text \"7\" and the number 7"
  expect outcome("print if 1 then 2 else 3")
    == "s:1: expected true or false, but found the number 1"
}
