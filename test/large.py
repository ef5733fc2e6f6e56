#!/usr/bin/env python3
# Runs the built program, $PROGRAM, on far more records than a real pipeline has, and on scripts
# that are nested deeply enough to overflow a stack. Each test_ function is a job of its own. One
# whose work grows faster than it should runs out of time.
import os
import pathlib
import subprocess

PARCELS, OWNERS, LEGS = 100_000, 50_000, 100
PARCEL_LENGTH, REPEAT = 1000, 300
LEG_LENGTH = PARCELS // LEGS * PARCEL_LENGTH


def marker(leg, distance):
    reading = leg * (LEG_LENGTH - REPEAT) + distance
    return f"{reading // 100}+{reading % 100:02}"


LINE = "line " + ", ".join(f"{marker(leg, 0)} to {marker(leg, LEG_LENGTH)}" for leg in range(LEGS))

# Each leg's reroute abandons 200 parcels' worth, from the middle of one to the middle of another.
REROUTED_LINE = LINE + "".join(
    f"\nreroute R{leg} replaces {marker(leg, 1500)}@{leg + 1} to {marker(leg, 201_500)}@{leg + 1} "
    "with 0+00 to 5+00"
    for leg in range(LEGS)
)

OWNERS_REPORT = """
    let buffers = widen(wetlands, 50)
    report "Owners" for land in parcels by owner {
      let signed = land & agreements matching owner
      total "Land" = land
      total "Gaps" = land - agreements matching owner
      total "Due" = price(signed, s => s.rate) + price(signed & buffers, $1)
    }"""


def write_table(name, start, end):
    """Writes a record for each parcel, from `start` to `end` within it."""
    with open(f"{name}.csv", "w") as file:
        file.write("id,from,to,owner,rate\n")
        for n in range(PARCELS):
            leg, base = divmod(n * PARCEL_LENGTH, LEG_LENGTH)
            stations = ",".join(f"{marker(leg, base + at)}@{leg + 1}" for at in (start, end))
            file.write(f"{n},{stations},Owner {n % OWNERS},$2.50\n")


def run(script, *tables, seconds=120):
    with open("job", "w") as file:
        file.write(script)
    command = [os.environ["PROGRAM"], "job", *(f"{table}.csv" for table in tables)]
    return subprocess.run(command, capture_output=True, text=True, timeout=seconds)


def output_of(script, *tables, seconds=120):
    result = run(script, *tables, seconds=seconds)
    assert result.returncode == 0, result.stderr
    return result.stdout


def expect_equal(found, expected):
    assert found == expected, f"expected {expected!r}, but found {found!r}"


def expect_totals(report, expected, rows=OWNERS):
    """The totals follow a title, a blank line, a heading and the rows."""
    expect_equal(report.splitlines()[3 + rows].split(), ["Total", *expected])


def all_totals(reports):
    return [line.split()[1:] for line in reports.splitlines() if line.startswith("Total")]


def bonus_report():
    readme = (pathlib.Path(__file__).parent.parent / "README.md").read_text(encoding="utf-8")
    return readme.split("```stretch bonus.stretch\n")[1].split("```")[0]


def test_report_by_owner():
    report = output_of(f"{LINE} {OWNERS_REPORT}", "parcels", "agreements", "wetlands")
    expect_totals(report, ["100,000,000", "20,000,000", "$210,000,000.00"])


def test_reports_after_reroutes():
    """A row's work mustn't grow with all that was abandoned."""
    script = f"""{REROUTED_LINE} {OWNERS_REPORT}
    report "Releases" for gone in abandoned.parcels by owner {{
      total "Paid" = price(abandoned.agreements & gone matching owner, s => s.rate)
    }}
    print count(agreements), count(agreements + abandoned.agreements), length(line - parcels)"""
    output = output_of(script, "parcels", "agreements", "wetlands", seconds=60)
    expect_equal(
        all_totals(output), [["80,000,000", "16,000,000", "$168,000,000.00"], ["$40,000,000.00"]]
    )
    expect_equal(output.splitlines()[-1], "80,100 100,000 50,000")


def test_export_is_read_back():
    """The gaps are exported with the new and the abandoned ground."""
    wanted = "(parcels - agreements matching owner) + (line - parcels) + abandoned.parcels"
    with open("saved.csv", "w") as file:
        file.write(output_of(f"{REROUTED_LINE} export {wanted}", "parcels", "agreements", seconds=60))
    later = f"""{REROUTED_LINE}
    let back = saved + abandoned.saved
    print count(back), length(back), length(back & ({wanted}))"""
    output = output_of(later, "parcels", "agreements", "saved", seconds=60)
    expect_equal(output, "180,200 36,050,000 36,050,000\n")


def test_where_shares_the_records_behind_its_test():
    """Every parcel's test has all the parcels behind it, and they mustn't each get a copy."""
    script = f"""{LINE}
    let average = length(parcels) / count(parcels)
    print count(parcels.where(p => length(p) >= average))"""
    expect_equal(output_of(script, "parcels"), "100,000\n")


def test_table_on_the_left_of_overlay():
    """A row's work mustn't grow with the whole table."""
    script = f"""{LINE}
    report "Owners" for land in parcels by owner {{
      total "Signed" = agreements & land matching owner
    }}"""
    expect_totals(output_of(script, "parcels", "agreements"), ["80,000,000"])


def test_where_on_the_left_of_overlay():
    """Nor with what `where` has picked out from a table in which every other owner is blank."""
    with open("agreements.csv") as file, open("drafts.csv", "w") as drafts:
        drafts.write(next(file))
        for row in file:
            drafts.write(row)
            drafts.write("draft " + row.split("Owner")[0] + ",\n")
    script = f"""{LINE}
    let owned = drafts.where(a => count(values(a, "owner")) > 0)
    table later
      | id | from | to | owner
    report "Owners" for land in parcels by owner {{
      total "Signed" = owned & land matching owner
    }}"""
    expect_totals(output_of(script, "parcels", "drafts", seconds=60), ["80,000,000"])


def test_one_parcel_against_a_table():
    """A parcel's work mustn't grow with the table, whichever side that's on."""
    for parts, each_length in [
        ("p & agreements", 800),
        ("agreements & p", 800),
        ("p - agreements", 200),
    ]:
        for label in ["", "matching owner"]:
            script = f"{LINE} print sum(parcels, p => length({parts} {label}))"
            output = output_of(script, "parcels", "agreements", seconds=60)
            assert output == f"{PARCELS * each_length:,}\n", (parts, label, output)


def test_readme_bonus():
    """README.md's way to pay a bonus takes well under a second for 20,000 owners."""
    os.mkdir("bonus")
    for name, end in [("parcels", 10), ("agreements", 6)]:
        with open(f"bonus/{name}.csv", "w") as file:
            file.write("id,from,to,owner,bonus\n")
            for n in range(20_000):
                file.write(f"{n},{10 * n}+00,{10 * n + end}+00,Owner {n},$500\n")
    script = f"line 0+00 to 200000+00\n{bonus_report()}"
    report = output_of(script, "bonus/parcels", "bonus/agreements", seconds=10)
    expect_totals(report, ["$10,000,000.00"], rows=20_000)


def test_readme_bonus_after_reroutes():
    """Here owners have two parcels, and records are cut."""
    script = f"{REROUTED_LINE}\n{bonus_report().replace('.bonus', '.rate')}"
    report = output_of(script, "parcels", "agreements", seconds=60)
    expect_equal(all_totals(report), [["$200,250.00"]])


def test_deep_nesting_is_refused():
    for script in [
        "print " + "(" * 100_000,
        "print " + "-" * 100_000 + "1",
        "print " + " + ".join(["1"] * 100_000),
        "line 0+00 to 1+00 fn f(x) = sum([1], y => price(line, s => f(x))) print f(1)",
        "fn wrap(n, x) = if n == 0 then [x] else wrap(n - 1, wrap(n - 1, x)) print wrap(16, 1)",
    ]:
        result = run(script)
        assert result.returncode == 1 and "nested too deeply" in result.stderr, result.stderr


def main():
    write_table("parcels", 0, 1000)
    write_table("agreements", 100, 900)
    write_table("wetlands", 850, 950)
    for name, test in list(globals().items()):
        if name.startswith("test_"):
            print(name, flush=True)
            test()


main()
