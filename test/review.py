#!/usr/bin/env python3
# Runs $PROGRAM on a yearly review: a file for each method, in order of issue, product and date. Those
# are scored as they're read. It checks the totals against Python's exact integers, and that the report
# is the same when the files are kept whole. Then it prefers each method in turn, and last it scores in
# three horizons, with a vendor who forecasts only 4 weeks. An argument sets the number of products.
import collections, csv, datetime, decimal, os, random, subprocess, sys

PRODUCTS = int(sys.argv[1]) if len(sys.argv) > 1 else 600
METHODS = ["arima", "ets", "gradient-boost", "vendor"]
WEEKS = 156
ISSUES = range(103, 155)
LEADS = range(1, 14)

random.seed(1)
monday = [datetime.date(2024, 1, 1) + datetime.timedelta(weeks=week) for week in range(WEEKS + 13)]
start = [str(day) for day in monday]
launch = [random.randrange(95, 150) if random.random() < 0.1 else 0 for _ in range(PRODUCTS)]
level = [random.choice([3, 40, 500, 30_000]) for _ in range(PRODUCTS)]
sold = [[random.randrange(most) for _ in range(WEEKS)] for most in level]

with open("sales.csv", "w") as sales:
    sales.write("product,group,date,units\n")
    for p in range(PRODUCTS):
        weeks = range(launch[p], WEEKS)
        sales.writelines(f"SKU-{p:06},group-{p % 40},{start[w]},{sold[p][w]}\n" for w in weeks)

# The errors are in hundredths.
expected = collections.defaultdict(lambda: [0, 0, 0, 0])
worse = better = overrides = 0


def count(group, lead, method, error):
    totals = expected[f"group-{group}", str(lead), method]
    totals[0] += 1
    totals[1] += abs(error)
    totals[2] += error * error
    totals[3] += error


short = open("short.csv", "w")
short.write("method,product,issued,date,units\n")
for m, method in enumerate(METHODS):
    with open(f"{method}.csv", "w") as forecasts:
        forecasts.write(f"method,product,issued,date,units{',override' if m == 1 else ''}\n")
        for issue in ISSUES:
            friday = monday[issue] + datetime.timedelta(days=4)
            for p in (p for p in range(PRODUCTS) if launch[p] <= issue):
                head = f"{method},SKU-{p:06},{friday},"
                for lead in LEADS:
                    week = issue + lead
                    figure = int(random.random() * level[p] * 100)
                    if m % 2:
                        figure -= figure % 100
                    cells = f"{figure // 100}" if m % 2 else f"{figure // 100}.{figure % 100:02}"
                    final = figure
                    if m == 1 and random.random() < 0.1:
                        final = random.randrange(level[p]) * 100
                        cells += f",{final // 100}"
                    elif m == 1:
                        cells += ","
                    forecasts.write(f"{head}{start[week]},{cells}\n")
                    if method == "vendor" and lead <= 4:
                        short.write(f"{head}{start[week]},{cells}\n")
                    if week >= WEEKS:
                        continue

                    actual = sold[p][week] * 100
                    overrides += final != figure
                    worse += abs(final - actual) > abs(figure - actual)
                    better += abs(final - actual) < abs(figure - actual)
                    if week - 52 >= launch[p]:
                        count(p % 40, lead, method, figure - actual)
                        if m == 0:
                            count(p % 40, lead, "last-season", sold[p][week - 52] * 100 - actual)
short.close()


def run(arguments, **environment):
    command = ["bash", "-c", f'"$PROGRAM" {arguments} --period week']
    environment = {**os.environ, **environment}
    return subprocess.run(command, check=True, capture_output=True, text=True, env=environment).stdout


def totals(arguments):
    rows = [row for row in list(csv.reader(run(f"{arguments} --csv").splitlines()))[1:] if row[1] != "all"]
    scales = [1, 100, 10_000, 100]
    return {tuple(row[:3]): [decimal.Decimal(n) * s for n, s in zip(row[3:7], scales)] for row in rows}


# Pipes can't be searched, so these go through the other readers.
def piped(files):
    return " ".join(f"<(cat {name})" for name in files.split())


files = " ".join(f"{name}.csv" for name in ["sales", *METHODS])
assert totals(files) == expected

report = run(files)
assert f"{worse:,} of {overrides:,} made matters worse, and {better:,} better." in report
assert run(files, STET_CORES="1") == report
assert run(files, STET_CORES="3") == report
assert run(piped(files)) == report


# Every method has every case, so its own cases are the shared ones.
def advised(group, prefer):
    absolute, squared = (
        {name: sum(expected[group, str(lead), name][i] for lead in LEADS) for name in ["last-season", *METHODS]}
        for i in (1, 2)
    )
    safe = [m for m in METHODS if absolute[m] <= absolute["last-season"] and squared[m] <= squared["last-season"]]
    best = min(safe, key=lambda m: (absolute[m], squared[m]), default="last-season")
    if absolute[best] == absolute["last-season"]:
        return "last-season"
    return prefer if prefer in safe and 100 * absolute[prefer] <= 105 * absolute[best] else best


kept = 0
for method in METHODS:
    counts, advice, tables = run(f"{files} --prefer {method}").split("\n\n", 2)
    assert [counts, tables] == report.split("\n\n", 2)[::2]
    uses = dict(row.split()[:2] for row in advice.splitlines()[2:])
    assert uses == {group: advised(group, method) for group in {key[0] for key in expected}}
    kept += advice.count("preferred to")
assert kept > 0

files = files.replace("vendor", "short")
horizons = "--horizons 1-2,4,7-"
assert totals(f"{files} {horizons}") == {
    (group, lead, method): sums
    for (group, lead, method), sums in expected.items()
    if int(lead) in (1, 2, 4) or (int(lead) >= 7 and method != "vendor")
}

report = run(f"{files} {horizons}")
assert "not matched" not in report
assert run(f"{files} {horizons}", STET_CORES="1") == report
assert run(f"{piped(files)} {horizons}") == report
