#!/usr/bin/env python3
"""Plans a large, oversold network with the built program, and audits what it prints."""
import itertools
import random
from collections import Counter

from audit import audit, quota, rows_of
from networks import Network, Order, save
from program import run

SHOWS = [f"Show {n}" for n in range(100)]
COUNTRIES = [f"C{n}" for n in range(20)]
WEEKS = [f"2027-W{n:02}" for n in range(1, 14)]
BREAKS = {"new": 3, "old": 1}


def random_order(rng, number):
    shows = rng.sample(SHOWS, rng.choice([0, 0, 5, 20]))
    countries = rng.sample(COUNTRIES, rng.choice([0, 1, 3]))
    first = rng.randrange(len(WEEKS))
    weeks = WEEKS[first : first + rng.randint(1, 6)]
    return Order(f"o{number}", rng.randint(1, 5), rng.randrange(120_000), shows, countries, weeks)


rng = random.Random(1)
downloads = [
    (show, episode, country, week, rng.randrange(1000))
    for show, episode, country, week in itertools.product(SHOWS, BREAKS, COUNTRIES, WEEKS)
]
network = Network(SHOWS, COUNTRIES, BREAKS, downloads, [random_order(rng, n) for n in range(1000)])
save(network)

plan = run("plan")
missing, spare = audit(network, plan)
assert missing == {row["order"]: int(row["missing"]) for row in rows_of(run("shortfalls"))}
assert int(run("sellable")) == spare > 0

rng.shuffle(network.downloads)
save(network)
assert run("plan") == plan, "the order of the forecast's rows changed the plan"

# A last order for one play more than is sellable lacks just that play, and costs nobody else any.
sellable = int(run("sellable", "--show", "Show 0", "--weeks", f"{WEEKS[0]}..{WEEKS[3]}"))
assert 0 < sellable < spare
network.orders.append(Order("newcomer", 5, sellable + 1, ["Show 0"], [], WEEKS[:4]))
save(network)
assert audit(network, run("plan")) == ({**missing, "newcomer": 1}, spare - sellable)

# The same network, with most of its orders paced.
network.orders[:] = [
    order._replace(leeway=rng.choice([None, 0, 25, 25, 1000])) for order in network.orders[:-1]
]
save(network)
plan = run("plan")
missing, spare = audit(network, plan)
assert missing == {row["order"]: int(row["missing"]) for row in rows_of(run("shortfalls"))}
assert int(run("sellable")) == spare > 0

weekly = Counter()
for row in rows_of(plan):
    weekly[row["order"], row["week"]] += int(row["plays"])

paces = [
    (order.id, week, quota(order, week)[0], weekly[order.id, week])
    for order in sorted(network.orders, key=lambda order: order.priority)
    for week in order.weeks if order.leeway is not None
]
assert any(planned > goal for _, _, goal, planned in paces), "nobody had to catch up"
assert run("pacing").splitlines()[1:] == [
    f"{name},{week},{goal},{planned},{max(goal - planned, 0)}" for name, week, goal, planned in paces
]

# The weekly sheet has each week's own answer. These weeks compete, so its total is below their sum.
sheet = {row["week"]: int(row["sellable"]) for row in rows_of(run("sellable", "--by-week"))}
assert list(sheet) == [*WEEKS, "total"]
assert all(sheet[week] == int(run("sellable", "--weeks", week)) for week in WEEKS)
assert sheet["total"] == spare < sum(sheet[week] for week in WEEKS)

# What's sellable evenly is filled, one play more isn't, and neither costs anyone else a play.
even = int(run("sellable", "--even", "--show", "Show 0", "--weeks", f"{WEEKS[0]}..{WEEKS[1]}"))
assert even > 2
behind = [row["behind"] for row in rows_of(run("pacing"))]
for plays, lacking in [(even, {}), (even + 1, {"newcomer": 1})]:
    newcomer = Order("newcomer", 5, plays, ["Show 0"], [], WEEKS[:2], leeway=0)
    signed = network._replace(orders=[*network.orders, newcomer])
    save(signed)
    assert audit(signed, run("plan")) == ({**missing, **lacking}, spare - even)
    assert [row["behind"] for row in rows_of(run("pacing"))][:-2] == behind
