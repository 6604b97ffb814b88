#!/usr/bin/env python3
"""Checks that orders which list many names are planned about as quickly as those that list few."""
import itertools
import math
import random

from networks import WEEKS, Network, Order, save
from program import run_within


def network_of(shows, countries, orders):
    slices = itertools.product(shows, countries, WEEKS)
    downloads = [(show, "1", country, week, 1000) for show, country, week in slices]
    return Network(shows, countries, {"1": 1}, downloads, orders)


def time_allowed(network):
    """Saves the network, and allows it 25 times as long as if each list had only two names."""
    save(network._replace(orders=[
        order._replace(shows=order.shows[:2], countries=order.countries[:2], plays=1)
        for order in network.orders
    ]))
    _, seconds = run_within(60, "shortfalls")
    save(network)
    return 25 * seconds


def earliest_first(network):
    """The plan, if each order takes ten whole slices and nobody has to move."""
    spare = sorted(itertools.product(WEEKS, network.shows, network.countries))
    rows = []
    for order in network.orders:
        shows = set(order.shows)
        for key in list(itertools.islice((key for key in spare if key[1] in shows), 10)):
            spare.remove(key)
            rows.append((*key, order.id, "1000"))
    return ["week,show,country,order,plays", *map(",".join, sorted(rows))]


rng, shows = random.Random(1), [f"Show {n}" for n in range(2000)]
network = network_of(shows, ["US", "GB"], [
    Order(f"o{n}", 1, 10_000, rng.sample(shows, 1995), [], WEEKS) for n in range(1000)
])
seconds = time_allowed(network)
assert run_within(seconds, "shortfalls")[0] == "order,advertiser,ordered,planned,missing\n"
assert run_within(seconds, "plan")[0].splitlines() == earliest_first(network)

# Either list may be the long one, in an order that's paced or not.
for (show_count, country_count), leeway in itertools.product([(1500, 1), (1, 1500)], [None, 25]):
    shows = [f"Show {n}" for n in range(show_count)]
    countries = [f"Country {n}" for n in range(country_count)]
    network = network_of(shows, countries, [
        Order(f"o{n}", 1, 10_000, rng.sample(shows, math.ceil(show_count * rng.uniform(0.5, 1))),
              rng.sample(countries, math.ceil(country_count * rng.uniform(0.5, 1))), WEEKS, leeway)
        for n in range(200)
    ])
    unsold = 1000 * len(network.downloads) - 10_000 * len(network.orders)
    assert run_within(time_allowed(network), "sellable")[0] == f"{unsold}\n"
