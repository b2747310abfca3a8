#!/usr/bin/env python3
# Runs $PROGRAM on thousands of products, and checks every total against Python's exact integers.
# An argument sets the number of products.
import collections, csv, datetime, os, random, subprocess, sys

PRODUCTS = int(sys.argv[1]) if len(sys.argv) > 1 else 5000
METHODS = ["arima", "ets", "vendor"]
LEADS = range(1, 5)
WEEKS = range(52, 78)
MOST = 999_999_999

random.seed(1)
monday = [datetime.date(2024, 1, 1) + datetime.timedelta(weeks=week) for week in range(WEEKS.stop)]
start = [str(day) for day in monday]
friday = [str(day + datetime.timedelta(days=4)) for day in monday]
expected = collections.defaultdict(lambda: [0, 0, 0, 0])
excess = collections.defaultdict(lambda: [0, 0])  # over each method's own cases


def count(group, lead, method, error):
    for key in (group, str(lead), method), (group, "all", method):
        totals = expected[key]
        totals[0] += 1
        totals[1] += abs(error)
        totals[2] += error * error
        totals[3] += error


with open("sales.csv", "w") as sales, open("forecasts.csv", "w") as forecasts:
    sales.write("product,group,date,units\n")
    forecasts.write("method,product,issued,date,units\n")
    for number in range(PRODUCTS):
        # One group's squared errors are far past 64 bits, and its products' names need quotes.
        is_bulk = number % 10 == 0
        product = f'"bulk,\n{number}"' if is_bulk else f"item{number}"
        group, low, high = ("bulk", -MOST, MOST) if is_bulk else (f"group{number % 7}", 0, 500)
        sold = [random.randint(low, high) for _ in start]
        sales.writelines(f"{product},{group},{day},{units}\n" for day, units in zip(start, sold))
        for week in WEEKS:
            for lead in LEADS:
                figures = {m: random.randint(low, high) for m in METHODS if random.random() < 0.98}
                for method, units in figures.items():
                    forecasts.write(f"{method},{product},{friday[week - lead]},{start[week]},{units}\n")
                    error, baseline = units - sold[week], sold[week - 52] - sold[week]
                    excess[group, method][0] += abs(error) - abs(baseline)
                    excess[group, method][1] += error * error - baseline * baseline
                if len(figures) == len(METHODS):
                    for method, units in [*figures.items(), ("last-season", sold[week - 52])]:
                        count(group, lead, method, units - sold[week])

command = [os.environ["PROGRAM"], "sales.csv", "forecasts.csv", "--period", "week", "--csv"]
output = subprocess.run(command, check=True, stdout=subprocess.PIPE, text=True).stdout
rows = list(csv.reader(output.splitlines()))[1:]
assert len(rows) == len(expected)
assert {tuple(row[:3]): [int(cell) for cell in row[3:7]] for row in rows} == expected

for group in {row[0] for row in rows}:
    _, absolute, squared, _ = expected[group, "all", "last-season"]
    ranked = sorted((*expected[group, "all", method][1:3], method) for method in METHODS)
    winners = [method for a, s, method in ranked if a < absolute and s <= squared]
    winners = [method for method in winners if max(excess[group, method]) <= 0]
    assert [row[2] for row in rows if row[0] == group and row[7] == "yes"] == winners[:1]

# Cores take the file's pieces in no fixed order, which mustn't show.
alone = subprocess.run(
    command, check=True, stdout=subprocess.PIPE, text=True, env={**os.environ, "STET_CORES": "1"}
)
assert alone.stdout == output
