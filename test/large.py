#!/usr/bin/env python3
# Runs the built program, $PROGRAM, on far more records than a real pipeline has, and on scripts
# that are nested deeply enough to overflow a stack.
import os
import pathlib
import subprocess

PARCELS, OWNERS, LEGS = 100_000, 50_000, 100
PARCEL_LENGTH, REPEAT = 1000, 300
LEG_LENGTH = PARCELS // LEGS * PARCEL_LENGTH


def marker(leg, distance):
    reading = leg * (LEG_LENGTH - REPEAT) + distance
    return f"{reading // 100}+{reading % 100:02}"


def write_table(name, start, end):
    """Writes a record for each parcel, from `start` to `end` within it."""
    with open(f"{name}.csv", "w") as file:
        file.write("id,from,to,owner,rate\n")
        for n in range(PARCELS):
            leg, base = divmod(n * PARCEL_LENGTH, LEG_LENGTH)
            stations = ",".join(f"{marker(leg, base + at)}@{leg + 1}" for at in (start, end))
            file.write(f"{n},{stations},Owner {n % OWNERS},$2.50\n")


def run(script, *tables, seconds=120):
    with open("job", "w") as file:
        file.write(script)
    command = [os.environ["PROGRAM"], "job", *tables]
    return subprocess.run(command, capture_output=True, text=True, timeout=seconds)


write_table("parcels", 0, 1000)
write_table("agreements", 100, 900)
write_table("wetlands", 850, 950)
legs = ", ".join(f"{marker(leg, 0)} to {marker(leg, LEG_LENGTH)}" for leg in range(LEGS))
job = """
    let buffers = widen(wetlands, 50)
    report "Owners" for land in parcels by owner {
      let signed = land & agreements matching owner
      total "Land" = land
      total "Gaps" = land - agreements matching owner
      total "Due" = price(signed, s => s.rate) + price(signed & buffers, $1)
    }"""
result = run(f"line {legs} {job}", "parcels.csv", "agreements.csv", "wetlands.csv")
assert result.returncode == 0, result.stderr
totals = result.stdout.splitlines()[3 + OWNERS].split()
assert totals == ["Total", "100,000,000", "20,000,000", "$210,000,000.00"], totals

# The same job after a reroute in each leg, which abandons 200 parcels' worth from the middle of one
# to the middle of another. A row's work mustn't grow with all that was abandoned.
reroutes = "\n".join(
    f"reroute R{leg} replaces {marker(leg, 1500)}@{leg + 1} to {marker(leg, 201_500)}@{leg + 1} "
    "with 0+00 to 5+00"
    for leg in range(LEGS)
)
result = run(
    f"""line {legs} {reroutes} {job}
    report "Releases" for gone in abandoned.parcels by owner {{
      total "Paid" = price(abandoned.agreements & gone matching owner, s => s.rate)
    }}
    print count(agreements), count(agreements + abandoned.agreements), length(line - parcels)""",
    "parcels.csv", "agreements.csv", "wetlands.csv", seconds=60,
)
assert result.returncode == 0, result.stderr
lines = result.stdout.splitlines()
assert [line.split() for line in lines if line.startswith("Total")] == [
    ["Total", "80,000,000", "16,000,000", "$168,000,000.00"],
    ["Total", "$40,000,000.00"],
]
assert lines[-1] == "80,100 100,000 50,000", lines[-1]

# Its gaps are exported, with the new and the abandoned ground, and read back by a later run.
wanted = "(parcels - agreements matching owner) + (line - parcels) + abandoned.parcels"
tables = ["parcels.csv", "agreements.csv"]
result = run(f"line {legs} {reroutes} export {wanted}", *tables, seconds=60)
assert result.returncode == 0, result.stderr
with open("saved.csv", "w") as file:
    file.write(result.stdout)
result = run(
    f"""line {legs} {reroutes}
    let back = saved + abandoned.saved
    print count(back), length(back), length(back & ({wanted}))""",
    *tables, "saved.csv", seconds=60,
)
assert result.stdout == "180,200 36,050,000 36,050,000\n", (result.stdout, result.stderr)

# Every parcel's test has all the parcels behind it, and they mustn't each get a copy of that list.
result = run(
    f"""line {legs}
    let average = length(parcels) / count(parcels)
    print count(parcels.where(p => length(p) >= average))""",
    "parcels.csv",
)
assert result.stdout == "100,000\n", result.stderr

# A row's work mustn't grow with the whole table when that's on the left of `&`.
result = run(
    f"""line {legs}
    report "Owners" for land in parcels by owner {{
      total "Signed" = agreements & land matching owner
    }}""",
    "parcels.csv", "agreements.csv",
)
assert result.stdout.splitlines()[3 + OWNERS].split() == ["Total", "80,000,000"], result.stderr

# Nor when `where` has picked it out from a table in which every other owner is blank.
with open("agreements.csv") as file, open("drafts.csv", "w") as drafts:
    drafts.write(next(file))
    for row in file:
        drafts.write(row)
        drafts.write("draft " + row.split("Owner")[0] + ",\n")
result = run(
    f"""line {legs}
    let owned = drafts.where(a => count(values(a, "owner")) > 0)
    table later
      | id | from | to | owner
    report "Owners" for land in parcels by owner {{
      total "Signed" = owned & land matching owner
    }}""",
    "parcels.csv", "drafts.csv", seconds=60,
)
assert result.stdout.splitlines()[3 + OWNERS].split() == ["Total", "80,000,000"], result.stderr

# The same goes for any way of setting one parcel against a table, with the table on either side.
for parts, each_length in [
    ("p & agreements", 800),
    ("agreements & p", 800),
    ("p - agreements", 200),
]:
    for label in ["", "matching owner"]:
        script = f"line {legs} print sum(parcels, p => length({parts} {label}))"
        result = run(script, "parcels.csv", "agreements.csv", seconds=60)
        assert result.stdout == f"{PARCELS * each_length:,}\n", (parts, label, result.stderr)

# README.md's way to pay a bonus takes well under a second for 20,000 owners.
readme = (pathlib.Path(__file__).parent.parent / "README.md").read_text(encoding="utf-8")
bonus = readme.split("To pay a bonus")[1].split("`")[1]
bonuses = f'report "Bonus" for land in parcels by owner {{ total "Bonus" = {bonus} }}'
os.mkdir("bonus")
for name, end in [("parcels", 10), ("agreements", 6)]:
    with open(f"bonus/{name}.csv", "w") as file:
        file.write("id,from,to,owner,bonus\n")
        for n in range(20_000):
            file.write(f"{n},{10 * n}+00,{10 * n + end}+00,Owner {n},$500\n")
tables = ["bonus/parcels.csv", "bonus/agreements.csv"]
result = run(f"line 0+00 to 200000+00 {bonuses}", *tables, seconds=10)
assert result.stdout.splitlines()[3 + 20_000].split() == ["Total", "$10,000,000.00"], result.stderr

# Nor does a row's work grow with the large job, where owners have two parcels and records are cut.
script = f"line {legs} {reroutes} {bonuses.replace('.bonus', '.rate')}"
result = run(script, "parcels.csv", "agreements.csv", seconds=60)
totals = [line.split() for line in result.stdout.splitlines() if line.startswith("Total")]
assert totals == [["Total", "$200,250.00"]], (totals, result.stderr)

for script in [
    "print " + "(" * 100_000,
    "print " + "-" * 100_000 + "1",
    "print " + " + ".join(["1"] * 100_000),
    "line 0+00 to 1+00 fn f(x) = sum([1], y => price(line, s => f(x))) print f(1)",
    "fn wrap(n, x) = if n == 0 then [x] else wrap(n - 1, wrap(n - 1, x)) print wrap(16, 1)",
]:
    result = run(script)
    assert result.returncode == 1 and "nested too deeply" in result.stderr, result.stderr
