#!/usr/bin/env python3
"""Times and audits the plan of a network with a few large shows and countries, and many small ones.

README.md's times come from here. After `stet build`, run `slow/skewed.py [SHOWS [ORDERS]]`.
"""
import itertools
import os
import random
import sys
import tempfile
import time
from pathlib import Path

ROOT = Path(__file__).resolve().parent.parent
sys.path.insert(0, str(ROOT / "test"))
from audit import Network, Order, audit, run, save

SHOW_COUNT = int(sys.argv[1]) if len(sys.argv) > 1 else 200
ORDER_COUNT = int(sys.argv[2]) if len(sys.argv) > 2 else 3000

# Each show and country has a weight, which is the size of its audience beside the largest one's.
SHOWS = {f"Show {n}": 1 / (n + 1) for n in range(SHOW_COUNT)}
COUNTRIES = {f"C{n}": 1 / (n + 1) ** 1.3 for n in range(20)}
WEEKS = [f"2027-W{n:02}" for n in range(1, 27)]
BREAKS = 3
SALES = [
    f"{audience} {way}".strip()
    for audience in ["--weeks 2027-W01..2027-W26", "--weeks 2027-W01..2027-W26 --country C0"]
    for way in ["", "--even", "--by-week"]
]


def pick(rng, weights, counts, favors_large):
    chances = list(weights.values()) if favors_large else None
    return sorted(set(rng.choices(list(weights), chances, k=rng.choice(counts))))


def random_network(favors_large, share_sold, has_long_orders=False):
    rng = random.Random(1)
    downloads = [
        (show, "1", country, week,
         int(200_000 * SHOWS[show] * COUNTRIES[country] * rng.uniform(0.8, 1.2)))
        for show, country, week in itertools.product(SHOWS, COUNTRIES, WEEKS)
    ]

    sizes = [rng.uniform(0.2, 1.8) for _ in range(ORDER_COUNT)]
    scale = share_sold * BREAKS * sum(row[-1] for row in downloads) / sum(sizes)
    orders = []
    for number, size in enumerate(sizes):
        shows = pick(rng, SHOWS, [0, 0, 1, 3, 10], favors_large)
        countries = pick(rng, COUNTRIES, [0, 1, 1, 3], favors_large)
        length = rng.randint(4, 26) if has_long_orders else rng.randint(2, 8)
        first = rng.randrange(len(WEEKS) - length + 1)
        weeks = WEEKS[first : first + length]
        priority = rng.randint(1, 5)
        orders.append(Order(f"o{number}", priority, int(size * scale), shows, countries, weeks))

    return Network(SHOWS, COUNTRIES, {"1": BREAKS}, downloads, orders)


def half_paced(network):
    orders = [o._replace(leeway=25) if n % 2 else o for n, o in enumerate(network.orders)]
    return network._replace(orders=orders)


def timed(*command):
    start = time.monotonic()
    return run(*command), time.monotonic() - start


def time_plan(label, network):
    save(network)
    plan, seconds = timed("plan")
    missing, _ = audit(network, plan)
    print(f"  {label}: {seconds:.1f} s, with {len(missing)} orders short", flush=True)
    for sale in SALES:
        _, seconds = timed("sellable", *sale.split())
        print(f"    sellable {sale}: {seconds:.1f} s", flush=True)


def main():
    os.environ["PROGRAM"] = os.path.abspath(os.environ.get("PROGRAM", ROOT / "tmp" / "main"))
    with tempfile.TemporaryDirectory() as folder:
        os.chdir(folder)
        for favors_large, share_sold in [(False, 1.05), (True, 0.7), (True, 1.05)]:
            network = random_network(favors_large, share_sold)
            print(f"{len(network.downloads):,} slices, {ORDER_COUNT:,} orders for {share_sold:.0%}",
                  f"of the forecast, naming {'mostly large' if favors_large else 'any'} audiences")
            time_plan("unpaced", network)
            paced = [order._replace(leeway=25) for order in network.orders]
            time_plan("even+25%", network._replace(orders=paced))

        print("Orders of 4 to 26 weeks for 80% of the forecast, naming mostly large audiences")
        time_plan("half at even+25%", half_paced(random_network(True, 0.8, has_long_orders=True)))


if __name__ == "__main__":
    main()
