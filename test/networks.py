"""Makes networks of shows and orders, and saves them as the program's three files."""
import csv
import itertools
import random
from collections import namedtuple

# `breaks` is by episode, for every show, and `downloads` holds the rows of forecast.csv.
Network = namedtuple("Network", "shows countries breaks downloads orders")

# An unpaced order's `leeway` is None.
Order = namedtuple("Order", "id priority plays shows countries weeks leeway", defaults=[None])

WEEKS = [f"2027-W{n:02}" for n in range(1, 27)]


def write(name, header, rows):
    with open(name, "w", newline="") as file:
        csv.writer(file).writerows([header.split(), *rows])


def save(network):
    write("episodes.csv", "show episode breaks",
          [(show, *episode) for show in network.shows for episode in network.breaks.items()])
    write("forecast.csv", "show episode country week downloads", network.downloads)
    write("orders.csv", "order advertiser priority plays shows countries weeks pacing", [
        (o.id, "A", o.priority, o.plays, ";".join(o.shows), ";".join(o.countries),
         f"{o.weeks[0]}..{o.weeks[-1]}", "" if o.leeway is None else f"even+{o.leeway}%")
        for o in network.orders
    ])


def pick(rng, weights, counts, favors_large):
    chances = list(weights.values()) if favors_large else None
    return sorted(set(rng.choices(list(weights), chances, k=rng.choice(counts))))


def skewed_network(favors_large, share_sold, has_long_orders=False,
                   show_count=200, order_count=3000):
    """A few large shows and countries, and many small ones. The same arguments give the same one."""
    # A weight is the size of a show's or a country's audience beside the largest one's.
    show_weights = {f"Show {n}": 1 / (n + 1) for n in range(show_count)}
    country_weights = {f"C{n}": 1 / (n + 1) ** 1.3 for n in range(20)}
    breaks = 3
    rng = random.Random(1)
    downloads = [
        (show, "1", country, week,
         int(200_000 * show_weights[show] * country_weights[country] * rng.uniform(0.8, 1.2)))
        for show, country, week in itertools.product(show_weights, country_weights, WEEKS)
    ]

    sizes = [rng.uniform(0.2, 1.8) for _ in range(order_count)]
    scale = share_sold * breaks * sum(row[-1] for row in downloads) / sum(sizes)
    orders = []
    for number, size in enumerate(sizes):
        shows = pick(rng, show_weights, [0, 0, 1, 3, 10], favors_large)
        countries = pick(rng, country_weights, [0, 1, 1, 3], favors_large)
        length = rng.randint(4, 26) if has_long_orders else rng.randint(2, 8)
        first = rng.randrange(len(WEEKS) - length + 1)
        weeks = WEEKS[first : first + length]
        priority = rng.randint(1, 5)
        orders.append(Order(f"o{number}", priority, int(size * scale), shows, countries, weeks))

    return Network(show_weights, country_weights, {"1": breaks}, downloads, orders)


def half_paced(network):
    orders = [o._replace(leeway=25) if n % 2 else o for n, o in enumerate(network.orders)]
    return network._replace(orders=orders)
