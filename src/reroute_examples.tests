// The owner's examples of reroutes, as whole runs.
import ./scripts { run }

test "reroutes can have a file of their own, and spreadsheets need no editing" {
  line = "line 0+00 to 42+00, 40+00 to 80+00"
  reroutes = "reroute R1 replaces 10+00 to 16+00 with 10+00 to 19+00"
  job = """
    print length(line)
    print parcels
    print R1 - parcels
    print abandoned.agreements
    print 17+00@1 - 17+00@R1
    print 41+00@2 - 0+00
    """
  parcels = """
    id,from,to,owner
    P-1,0+00,18+40,Ames
    P-2,18+40,41+00@2,Boyd
    P-3,41+00@2,80+00,Cruz
    """
  agreements = """
    id,from,to,owner
    A-1,0+00,18+40,Ames
    A-2,41+00@2,80+00,Cruz
    """

  expect run([
    ("line.stretch", line),
    ("reroutes.stretch", reroutes),
    ("job.stretch", job),
    ("parcels.csv", parcels),
    ("agreements.csv", agreements),
  ]) == """
    8,500
    0+00 to 10+00 (parcels P-1), 16+00@1 to 18+40@1 (parcels P-1), 18+40@1 to 41+00@2 (parcels P-2), 41+00@2 to 80+00 (parcels P-3)
    10+00 to 19+00@R1
    10+00@1 to 16+00@1 (agreements A-1)
    300
    4,600
    """
}

test "a report covers old rows and rows on new ground" {
  job = """
    line 0+00 to 42+00, 40+00 to 80+00
    reroute R1 replaces 10+00 to 16+00 with 10+00 to 19+00

    table parcels
      | id  | from     | to       | owner | after_reroute
      | P-1 | 0+00     | 18+40    | Ames  |
      | P-2 | 18+40    | 41+00@2  | Boyd  |
      | P-4 | 10+00    | 13+00@R1 | Ames  | R1
      | P-5 | 13+00@R1 | 19+00@R1 | Dunn  | R1

    table agreements
      | id  | from     | to      | owner | rate  | after_reroute
      | A-1 | 0+00     | 18+40   | Ames  | $2.00 |
      | A-3 | 15+00@R1 | 16+00@1 | Dunn  | $4.00 | R1

    report "Permission" for land in parcels by owner \{
      total "Land" = length(land)
      total "Gaps" = land - agreements matching owner
      total "Due" = price(land & agreements matching owner, s => s.rate)
    }
    """

  expect run([("job.stretch", job)]) == """
    Permission

    owner   Land   Gaps        Due
    Ames   1,540    300  $2,480.00
    Dunn     600    200  $1,600.00
    Boyd   2,460  2,460      $0.00
    Total  4,600  2,960  $4,080.00

    Ames
      Land                            1,540  parcels P-1, P-4
      Gaps  10+00 to 13+00@R1           300  parcels P-4
      Due                         $2,480.00  parcels P-1; agreements A-1

    Dunn
      Land                              600  parcels P-5
      Gaps  13+00@R1 to 15+00@R1        200  parcels P-5
      Due                         $1,600.00  parcels P-5; agreements A-3

    Boyd
      Land                            2,460  parcels P-2
      Gaps  18+40@1 to 41+00@2        2,460  parcels P-2
      Due                             $0.00
    """
}

test "a second reroute abandons some of the first's ground" {
  job = """
    line 0+00 to 42+00, 40+00 to 80+00
    reroute R1 replaces 10+00 to 16+00 with 10+00 to 19+00
    reroute R2 replaces 15+00@R1 to 25+00 with 100+00 to 103+00

    table agreements
      | id  | from | to    | owner | after_reroute
      | A-1 | 5+00 | 30+00 | Ames  |

    table easements
      | id  | from     | to    | owner | after_reroute
      | E-1 | 12+00@R1 | 22+00 | Boyd  | R1

    print length(line)
    print R1, R2
    print agreements
    print abandoned.agreements
    print easements
    print abandoned.easements
    print length(agreements + abandoned.agreements), count(abandoned.agreements), line & abandoned
    """

  expect run([("job.stretch", job)]) == """
    7,500
    10+00 to 15+00@R1 100+00 to 103+00
    5+00 to 10+00 (agreements A-1), 25+00 to 30+00 (agreements A-1)
    10+00@1 to 16+00@1 (agreements A-1), 16+00@1 to 25+00@1 (agreements A-1)
    12+00@R1 to 15+00@R1 (easements E-1)
    15+00@R1 to 22+00@1 (easements E-1)
    2,500 1 nothing
    """
}

test "a bare station on both new and abandoned ground is refused" {
  job = """
    line 0+00 to 42+00, 40+00 to 80+00
    reroute R1 replaces 10+00 to 16+00 with 10+00 to 19+00
    print 12+00 - 0+00
    """

  expect run([("job.stretch", job)])
    == "job.stretch:3: station 12+00 could mean more than one place, counting ground that R1 abandoned: add its leg, as in 12+00@R1"
}

test "a station on abandoned ground is refused" {
  job = """
    line 0+00 to 42+00, 40+00 to 80+00
    reroute creek replaces 10+00 to 16+00 with 10+00 to 13+00
    print 15+00 - 0+00
    """

  expect run([("job.stretch", job)])
    == "job.stretch:3: station 15+00 is on ground that creek abandoned"
}

test "a spreadsheet can't name a reroute that wasn't made" {
  job = """
    line 0+00 to 42+00, 40+00 to 80+00
    reroute R1 replaces 10+00 to 16+00 with 10+00 to 19+00
    print parcels
    """
  parcels = """
    id,from,to,owner,After reroute
    P-1,0+00,5+00,Ames,R1
    P-2,5+00,9+00,Boyd,R2
    """

  expect run([("job.stretch", job), ("parcels.csv", parcels)])
    == "parcels.csv:3: `after_reroute` is `R2`, but no reroute has that name"
}
