import ./scripts { after_r1, after_r2, cut_records, outcome, two_legs }

test "`abandoned` has each record's abandoned parts, and never joins two reroutes'" {
  expect after_r2("print abandoned.agreements")
    == "10+00@1 to 16+00@1 (agreements A-1), 11+00@1 to 12+00@1 (agreements A-2), "
      + "16+00@1 to 20+00@1 (agreements A-1)"
  expect after_r2("print flatten(abandoned.parcels)")
    == "10+00@1 to 16+00@1 (parcels P-1), 16+00@1 to 25+00@1 (parcels P-1)"
  expect after_r2("print (abandoned + R2).agreements") == after_r2("print abandoned.agreements")
}

test "abandoned ground is overlaid and priced like the line's, but never meets it" {
  expect after_r2("print abandoned.parcels - abandoned.agreements matching owner")
    == "20+00@1 to 25+00@1 (parcels P-1)"
  expect after_r2("print price(abandoned.agreements, $2), line & abandoned") == "$2,000.00 nothing"
  expect after_r2("print length(widen(line, 99999) & abandoned), length(abandoned - line)")
    == "0 1,500"
}

test "`widen`, `start`, `end` and `runs` refuse abandoned ground" {
  (name, rest) = each(("widen", ", 0"), ("start", ""), ("end", ""), ("runs", ""))
  expect after_r2("print {name}({each("abandoned", "line + abandoned.parcels")}{rest})")
    == "s:11: `{name}` doesn't work on abandoned ground"
}

test "`abandoned` has the tables listed so far, and only in a script with a reroute" {
  expect after_r1("print abandoned {cut_records} print length(abandoned)") == "nothing\n600"
  expect outcome("{two_legs} print abandoned") == "s:1: `abandoned` isn't defined"
  expect after_r1("table abandoned\n| id | from | to") == "s:3: `abandoned` is already defined"
}

test "abandoned easements are reported by owner and priced" {
  job = """
    line 0+00 to 42+00, 40+00 to 80+00
    reroute R1 replaces 38+00 to 45+00 with 38+00 to 39+50

    table agreements
      | id  | from    | to      | owner | rate
      | A-1 | 30+00   | 39+00   | Ames  | $2.00
      | A-2 | 39+00   | 41+00@2 | Boyd  | $3.50
      | A-3 | 41+00@2 | 60+00   | Cruz  | $1.25
      | A-4 | 60+00   | 80+00   | Dunn  | $5.00

    report "Releases" for gone in abandoned.agreements by owner \{
      total "Ground" = gone
      total "Paid" = price(gone, s => s.rate)
    }
    """

  expect outcome(job) == """
    Releases

    owner  Ground       Paid
    Ames      100    $200.00
    Boyd      400  $1,400.00
    Cruz      400    $500.00
    Total     900  $2,100.00

    Ames
      Ground  38+00@1 to 39+00@1        100  agreements A-1
      Paid                          $200.00  agreements A-1

    Boyd
      Ground  39+00@1 to 41+00@2        400  agreements A-2
      Paid                        $1,400.00  agreements A-2

    Cruz
      Ground  41+00@2 to 45+00@2        400  agreements A-3
      Paid                          $500.00  agreements A-3
    """
}
