"""Runs the built program, $PROGRAM, on a network in the current folder, and audits its answers."""
import csv
import itertools
import os
import subprocess
from collections import Counter, defaultdict, namedtuple

# `breaks` is by episode, for every show, and `downloads` holds the rows of forecast.csv.
Network = namedtuple("Network", "shows countries breaks downloads orders")
Order = namedtuple("Order", "id priority plays shows countries weeks")


def write(name, header, rows):
    with open(name, "w", newline="") as file:
        csv.writer(file).writerows([header.split(), *rows])


def save(network):
    write("episodes.csv", "show episode breaks",
          [(show, *episode) for show in network.shows for episode in network.breaks.items()])
    write("forecast.csv", "show episode country week downloads", network.downloads)
    write("orders.csv", "order advertiser priority plays shows countries weeks", [
        (o.id, "A", o.priority, o.plays, ";".join(o.shows), ";".join(o.countries),
         f"{o.weeks[0]}..{o.weeks[-1]}")
        for o in network.orders
    ])


def run(command, *options):
    return subprocess.check_output([os.environ["PROGRAM"], command, ".", *options], text=True)


def rows_of(report):
    return csv.DictReader(report.splitlines())


def slices_of(order, network):
    return itertools.product(
        order.weeks, order.shows or network.shows, order.countries or network.countries)


def audit(network, plan):
    """Checks a printed plan. Returns each short order's missing plays, and all the spare plays."""
    orders = {order.id: order for order in network.orders}
    rank = {order.id: (order.priority, at) for at, order in enumerate(network.orders)}
    spare, planned, holders, latest = Counter(), Counter(), defaultdict(list), {}
    for show, episode, country, week, count in network.downloads:
        spare[week, show, country] += count * network.breaks[episode]

    previous = ()
    for row in rows_of(plan):
        order, plays = orders[row["order"]], int(row["plays"])
        week, show, country = key = row["week"], row["show"], row["country"]
        assert plays > 0 and week in order.weeks, row
        assert show in (order.shows or network.shows), row
        assert country in (order.countries or network.countries), row
        assert previous < (key, rank[order.id]), f"{row} is out of order"
        previous = key, rank[order.id]
        spare[key] -= plays
        planned[order.id] += plays
        holders[key].append(order)
        latest[order.id] = key

    assert min(spare.values()) >= 0, "a slice is assigned more than its forecast"
    missing = {o.id: o.plays - planned[o.id] for o in network.orders if planned[o.id] != o.plays}
    assert missing and min(missing.values()) > 0

    for name, last in latest.items():
        for key in slices_of(orders[name], network):
            assert key >= last or spare[key] == 0, f"{name} passed over a spare play in {key}"

    # A short order could be helped if a chain of moves led to a spare play, or to a play of an
    # order that ranks below it. What's ruled out for one order is ruled out for those below it, so
    # `seen` is kept.
    seen = set()
    for short in sorted(missing, key=rank.get):
        waiting = [orders[short]]
        while waiting:
            order = waiting.pop()
            assert rank[order.id] <= rank[short], f"{order.id} should give way to {short}"
            if order.id not in seen:
                seen.add(order.id)
                for key in slices_of(order, network):
                    assert spare[key] == 0, f"a spare play in {key} could help {short}"
                    waiting.extend(holders[key])

    return missing, sum(spare.values())
