import ./scripts { on_line, outcome, surveyed, with_sheet }

test "lengths are true distances, and count overlapping ground once" {
  expect surveyed("print length(line), length(parcels), length(agreements), length(line - line)")
    == "11,700 6,700 4,000 0"
  expect surveyed("print start(agreements), end(agreements + 21+00 to 22+00)") == "4+00 50+00"
  expect surveyed("print end(line - line)")
    == "s:1: there are no stretches here, so they have no ends"
}

test "the ends are those of all the ground, even if one stretch lies inside another" {
  nested = each("1+00 to 9+00 + 2+00 to 3+00", "1+00 to 9+00 + 1+00 to 3+00")
  expect on_line("let a = {nested} print start(a), end(a)") == "1+00 9+00"
}

test "widening goes by true distance, as far as the ends of the line" {
  expect on_line("print widen(43+00 to 79+00, 400)") == "41+00@1 to 88+00"
  expect on_line("print widen(1+00 to 2+00, 0, 50)") == "1+00 to 2+50"
  expect on_line("print widen(1+00 to 2+00, 99999999999999999999)") == "0+00 to 120+00"
  expect on_line("print widen(line, {each("-1", "0.5")})").starts_with("s:1: expected a distance")
}

test "flattening leaves no overlaps" {
  expect surveyed("print flatten(agreements & 43+00 to 46+00)")
    == "43+00 to 44+00 (agreements A-2), 44+00 to 45+00 (agreements A-2, A-3), "
      + "45+00 to 46+00 (agreements A-3)"
}

test "rounding is to a unit or a cent, or to a step" {
  expect outcome("print round(2.5), round(-2.5), round($1 / 8), round($1 / 3), round($12, $5)")
    == "3 -3 $0.13 $0.33 $10.00"
  expect outcome("print round_up(17, 16.5), round_down($0.999), round_up(-1.5)") == "33 $0.99 -1"
  expect outcome("print round_down(-1.5), round_down(-$0.001)") == "-2 -$0.01"
  expect outcome("print round(1, {each("0", "-1")})")
    == "s:1: the step to round to has to be more than zero"
  expect outcome("print round($1, 2)") == "s:1: expected an amount of money, but found the number 2"
}

test "a text becomes a number only when the script says so" {
  expect outcome(`print number("1,250.5") * 2, number(3)`) == "2,501 3"
  expect outcome(`print number("-12.5"), number("-5%")`) == "-12.5 -0.05"
  expect outcome(`print number("12A")`) == `s:1: expected a number, but found the text "12A"`
}

test "a script can refuse its own data" {
  expect outcome(`print refuse("no rate for " + "orchards")`) == "s:1: no rate for orchards"
}

test "a built-in function isn't misused or replaced" {
  expect outcome("print length()") == "s:1: `length` is used as length(stretches)"
  expect outcome("let length = 1") == "s:1: `length` is a built-in function, so choose another name"
}

test "buffers that overlap across a repeat and a jump are flattened and measured once" {
  wetlands = "id,from,to\nW-1,43+00,79+00\nW-2,90+00,91+00\nW-3,100+00,101+00\n"
  script = """
    let buffers = widen(wetlands, 400)
    print buffers
    print flatten(buffers)
    print length(buffers), map(runs(buffers), length), start(buffers), end(buffers)
    """
  expect with_sheet(wetlands, script, name: "wetlands.csv") == """
    41+00@1 to 88+00 (wetlands W-1), 86+00 to 95+00 (wetlands W-2), 96+00 to 105+00 (wetlands W-3)
    41+00@1 to 86+00 (wetlands W-1), 86+00 to 88+00 (wetlands W-1, W-2), 88+00 to 95+00 (wetlands W-2), 96+00 to 105+00 (wetlands W-3)
    6,000 [5,100, 900] 41+00@1 105+00
    """
}
