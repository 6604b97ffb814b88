#!/usr/bin/env python3
"""Plans a large, oversold network with the built program, and audits what it prints."""
import csv
import itertools
import os
import random
import subprocess
from collections import Counter, defaultdict, namedtuple

SHOWS = [f"Show {n}" for n in range(100)]
COUNTRIES = [f"C{n}" for n in range(20)]
WEEKS = [f"2027-W{n:02}" for n in range(1, 14)]
BREAKS = {"new": 3, "old": 1}
Order = namedtuple("Order", "id priority plays shows countries weeks")


def write(name, header, rows):
    with open(name, "w", newline="") as file:
        csv.writer(file).writerows([header.split(), *rows])


def run(*arguments):
    return subprocess.check_output([os.environ["PROGRAM"], *arguments], text=True)


def report(command):
    return csv.DictReader(run(command, ".").splitlines())


def random_order(rng, number):
    shows = rng.sample(SHOWS, rng.choice([0, 0, 5, 20]))
    countries = rng.sample(COUNTRIES, rng.choice([0, 1, 3]))
    first = rng.randrange(len(WEEKS))
    weeks = WEEKS[first : first + rng.randint(1, 6)]
    return Order(f"o{number}", rng.randint(1, 5), rng.randrange(120_000), shows, countries, weeks)


def slices_of(order):
    return itertools.product(order.shows or SHOWS, order.countries or COUNTRIES, order.weeks)


rng = random.Random(1)
downloads = [
    (show, episode, country, week, rng.randrange(1000))
    for show, episode, country, week in itertools.product(SHOWS, BREAKS, COUNTRIES, WEEKS)
]
orders = {order.id: order for order in (random_order(rng, n) for n in range(1000))}
write("episodes.csv", "show episode breaks", [(s, *item) for s in SHOWS for item in BREAKS.items()])
write("forecast.csv", "show episode country week downloads", downloads)
write("orders.csv", "order advertiser priority plays shows countries weeks", [
    (o.id, "A", o.priority, o.plays, ";".join(o.shows), ";".join(o.countries),
     f"{o.weeks[0]}..{o.weeks[-1]}")
    for o in orders.values()
])

spare, planned, holders = Counter(), Counter(), defaultdict(list)
for show, episode, country, week, count in downloads:
    spare[show, country, week] += count * BREAKS[episode]

for row in report("plan"):
    order, plays = orders[row["order"]], int(row["plays"])
    show, country, week = key = row["show"], row["country"], row["week"]
    assert plays > 0 and week in order.weeks, row
    assert show in (order.shows or SHOWS) and country in (order.countries or COUNTRIES), row
    spare[key] -= plays
    planned[order.id] += plays
    holders[key].append(order)

assert min(spare.values()) >= 0, "a slice is assigned more than its forecast"

missing = {o.id: o.plays - planned[o.id] for o in orders.values() if planned[o.id] != o.plays}
assert missing and min(missing.values()) > 0
assert missing == {row["order"]: int(row["missing"]) for row in report("shortfalls")}
assert int(run("sellable", ".")) == sum(spare.values()) > 0

# A short order could be helped if a chain of moves led to a spare play, or to a play of a lower
# priority. What's ruled out for one priority is ruled out for those below it, so `seen` is kept.
seen = set()
for short in sorted((orders[name] for name in missing), key=lambda order: order.priority):
    waiting = [short]
    while waiting:
        order = waiting.pop()
        assert order.priority <= short.priority, f"{order.id} should give way to {short.id}"
        if order.id not in seen:
            seen.add(order.id)
            for key in slices_of(order):
                assert spare[key] == 0, f"a spare play in {key} could help {short.id}"
                waiting.extend(holders[key])
