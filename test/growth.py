#!/usr/bin/env python3
# Runs $PROGRAM on files that would take minutes if its work grew much faster than its input. Each
# takes about a second at most.
import datetime, os, subprocess


def day(number):
    return datetime.date(1900, 1, 1) + datetime.timedelta(days=number)


def report(sales, forecasts, *options):
    with open("sales.csv", "w") as file:
        file.writelines(["product,group,date,units\n", *sales])
    with open("forecasts.csv", "w") as file:
        file.writelines(["method,product,issued,date,units,override\n", *forecasts])
    command = [os.environ["PROGRAM"], "sales.csv", "forecasts.csv", *options]
    return subprocess.run(command, check=True, capture_output=True, text=True, timeout=20).stdout


# Each row has a method and a lead time of its own.
dates = [day(16 * i + 1) for i in range(3000)]
found = report(
    [f"p,g,{date},1\n" for date in dates],
    [f"run-{i},p,{day(0)},{date},1,2\n" for i, date in enumerate(dates)],
)
assert "3,000 not matched by every method" in found and "3,000 of 3,000 made matters worse" in found

# Each day of issue has a method of its own.
days = range(100_000)
found = report(
    [f"p,g,{day(i + 1)},1\n" for i in days],
    [f"run-{i},p,{day(i)},{day(i + 1)},1,\n" for i in days],
)
assert "100,000 not matched by every method" in found

# None of those methods has anything to score.
found = report(
    [f"p,g,{day(0)},1\n"],
    [f"run-{i},p,{day(i)},{day(i + 1)},1,\n" for i in days],
)
names = ", ".join(sorted(f"run-{i}" for i in days))
assert f"100,000 for dates after the last sales\nNo predictions to score from {names}.\n" in found

# Each prediction is in the last of nearly as many horizons as an argument can hold.
horizons = ",".join(str(lead) for lead in range(1, 20_001))
found = report(
    [f"p,g,{day(i + 20_000)},1\n" for i in days],
    [f"m,p,{day(i)},{day(i + 20_000)},1,\n" for i in days],
    f"--horizons={horizons}",
)
assert found.count("no predictions to score") == 19_999 and "for g, at lead 20000\n" in found

# The search for a job's part of the file keeps landing among the same blank lines.
found = report([f"p,g,{day(0)},1\n"], ["\n" * 60_000_000, f"m,p,{day(0)},{day(0)},1,\n"])
assert "(first on line 60000002)" in found
