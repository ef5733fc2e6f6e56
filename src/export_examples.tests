// The owner's examples of exports, as whole runs.
import ./scripts { run, three_legs }

const parcels = """
  id,from,to,owner,use
  P-1,30+00,41+00@2,Ames,crop
  P-2,41+00@2,90+00,"Chen, Mei",timber
  """

const agreements = """
  id,from,to,owner
  A-1,34+00,41+00@1,Ames
  A-2,45+00,70+00,"Chen, Mei"
  """

const last_week = """
  id,from,to,length,records,owner,use
  1,30+00,34+00,400,parcels P-1,Ames,crop
  2,41+00@1,41+00@2,200,parcels P-1,Ames,crop
  3,41+00@2,45+00,400,parcels P-2,"Chen, Mei",timber
  4,70+00,90+00,1500,parcels P-2,"Chen, Mei",timber
  """

test "the gaps are exported with their labels" {
  job = """
    {three_legs}
    export parcels - agreements matching owner with owner, use
    """

  expect run([("s", job), ("parcels.csv", parcels), ("agreements.csv", agreements)]) == last_week
}

test "a later run reads an export as a table" {
  job = """
    {three_legs}
    let gaps = parcels - agreements matching owner
    print "No longer a gap:", last_week - gaps
    print length(last_week), length(gaps)
    export last_week & gaps matching owner with owner
    """
  signed = """
    {agreements}
    A-3,30+00,34+00,Ames
    A-4,70+00,86+00,"Chen, Mei"
    """
  expected = """
    No longer a gap: 30+00 to 34+00 (last_week 1), 70+00 to 86+00 (last_week 4)
    2,500 1,000
    id,from,to,length,records,owner
    1,41+00@1,41+00@2,200,parcels P-1; last_week 2,Ames
    2,41+00@2,45+00,400,parcels P-2; last_week 3,"Chen, Mei"
    3,86+00,90+00,400,parcels P-2; last_week 4,"Chen, Mei"
    """

  expect run([
    ("s", job),
    ("parcels.csv", parcels),
    ("agreements.csv", signed),
    ("last_week.csv", "{last_week}\n"),
  ]) == expected
}

test "commas and quotes are quoted, and each export counts from 1" {
  job = """
    line 0+000 to 3+000
    table agreements
      | id  | from  | to    | owner          | bonus
      | A-1 | 0+100 | 1+500 | Ray "Bud" Dunn | $1,250.00
      | A-2 | 1+200 | 2+000 | Ray "Bud" Dunn | $500
    export agreements with bonus, owner
    export flatten(agreements)
    """
  expected = """
    id,from,to,length,records,bonus,owner
    1,0+100,1+500,1400,agreements A-1,"$1,250.00","Ray ""Bud"" Dunn"
    2,1+200,2+000,800,agreements A-2,$500.00,"Ray ""Bud"" Dunn"
    id,from,to,length,records
    1,0+100,1+200,1100,agreements A-1
    2,1+200,1+500,300,"agreements A-1, A-2"
    3,1+500,2+000,500,agreements A-2
    """

  expect run([("s", job)]) == expected
}

test "`export` can be a name, and an export may have no records or no rows" {
  job = """
    {three_legs}
    let export = line - parcels
    print "No owner:", length(export)
    export export
    print "Nothing left:"
    export parcels - line with owner
    """
  expected = """
    No owner: 6,000
    id,from,to,length,records
    1,0+00,30+00,3000,
    2,90+00,120+00,3000,
    Nothing left:
    id,from,to,length,records,owner
    """

  expect run([("s", job), ("parcels.csv", parcels)]) == expected
}

test "a blank label is refused" {
  blank = """
    id,from,to,owner,use
    P-1,0+00,10+00,Ames,crop
    P-2,10+00,20+00,Boyd,
    """

  expect run([
    ("s", "{three_legs}\nexport parcels\nexport parcels with use"),
    ("parcels.csv", blank),
  ]) == "s:3: there's no `use` in parcels P-2"
}

test "a repeated column is refused, and so is anything but stretches" {
  (statement, message) = each(
    ("export parcels with owner, id", "the column `id` is in every export"),
    ("export parcels with owner, use, owner", "the column `owner` is asked for twice"),
    ("export length(parcels)", "expected stretches, but found the number 5,700"),
  )
  expect run([("s", "{three_legs}\n{statement}"), ("parcels.csv", parcels)]) == "s:2: {message}"
}

const awkward_parcels = """
  id,from,to,owner,share,fee
  P-1,0+00,5+00,"John Ames\nand Mary Ames",40%,$500
  P-2,5+00,10+00,Boyd\tTrust,12.50%,"$1,250"
  P-3,10+00,15+00,Chen\u{202a} Mei,100%,$2.125
  P-4,15+00,20+00,"Dunn\r\nRanch","-1,250%",$0
  """

const awkward_gaps = """
  id,from,to,length,records,owner,share,fee
  1,0+00,5+00,500,parcels P-1,"John Ames\nand Mary Ames",40%,$500.00
  2,5+00,10+00,500,parcels P-2,Boyd\tTrust,12.5%,"$1,250.00"
  3,10+00,15+00,500,parcels P-3,Chen\u{202a} Mei,100%,$2.125
  4,15+00,20+00,500,parcels P-4,"Dunn\r\nRanch",-1250%,$0.00
  """

test "a text is exported as its record holds it, and a number as a percentage" {
  job = "line 0+00 to 20+00 export parcels - agreements matching owner with owner, share, fee"
  expect run([("s", job), ("parcels.csv", awkward_parcels), ("agreements.csv", "id,from,to,owner")])
    == awkward_gaps
}

test "exported labels match and multiply in a later run, and print as they did" {
  job = """
    line 0+00 to 20+00
    let gaps = parcels - agreements matching owner
    print last_week - gaps matching owner, last_week - gaps matching share, last_week - gaps matching fee
    print map(last_week, r => r.share * $100)
    let first = last_week.where(r => r.id == "1")
    print first.owner, first.share
    export first with owner, share
    """
  expected = """
    nothing nothing nothing
    [$40.00, $12.50, $100.00, -$1,250.00]
    John Ames\u{fffd}and Mary Ames 0.4
    id,from,to,length,records,owner,share
    1,0+00,5+00,500,last_week 1,"John Ames\nand Mary Ames",40%
    """

  expect run([
    ("s", job),
    ("parcels.csv", awkward_parcels),
    ("agreements.csv", "id,from,to,owner"),
    ("last_week.csv", awkward_gaps),
  ]) == expected
}
