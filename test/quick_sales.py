#!/usr/bin/env python3
"""Checks that saying what's sellable never takes much longer than making the plan."""
import random

from networks import WEEKS, half_paced, save, skewed_network
from program import run_within

ALL_WEEKS = "--weeks 2027-W01..2027-W26"


def seller_of(network):
    """Gives each sale ten times as long as the plan takes on this machine."""
    save(network)
    _, planning = run_within(60, "shortfalls")
    return lambda options: run_within(10 * planning, "sellable", *options.split())[0]


def check_drawn_network(rng):
    """Orders of any mix, and an audience of any size, asked for in each of the three ways."""
    network = skewed_network(
        favors_large=rng.random() < 0.5, share_sold=rng.uniform(0.5, 0.9),
        has_long_orders=rng.random() < 0.5, show_count=50, order_count=1500)
    share_paced = rng.choice([0, 0, 0.5, 1])
    sellable = seller_of(network._replace(
        orders=[
            order._replace(leeway=rng.choice([0, 25, 100]) if rng.random() < share_paced else None)
            for order in network.orders
        ],
    ))
    countries = rng.sample(list(network.countries), rng.choice([0, 1, 10]))
    audience = " ".join(f"--country {country}" for country in rng.choice([countries, ["C0"]]))
    audience += f" --weeks {rng.choice(WEEKS[:6])}..{rng.choice(WEEKS[12:])}"
    most = int(sellable(audience))
    assert sellable(f"{audience} --by-week").endswith(f"total,{most}\n")
    assert int(sellable(f"{audience} --even")) <= most


sellable = seller_of(half_paced(skewed_network(True, 0.8, has_long_orders=True)))
assert sellable("--country C0") == "50630874\n"
assert sellable(f"--country C0 --even {ALL_WEEKS}") == "50630874\n"
weekly = [
    3346847, 3272647, 3243403, 2953951, 2893639, 2771878, 2607803, 2578021, 2289056, 2284652,
    2488142, 2341638, 2426363, 2286220, 2454833, 2526922, 2531645, 2658479, 2765918, 2553461,
    2565739, 2757868, 2980584, 3064026, 3138910, 3362379,
]
assert sellable("--country C0 --by-week").split() == [
    "week,sellable", *(f"{week},{plays}" for week, plays in zip(WEEKS, weekly)), "total,50630874",
]

sellable = seller_of(skewed_network(True, 0.7))
assert sellable(f"--even {ALL_WEEKS}") == "79007075\n"
assert sellable("--even --weeks 2027-W01..2027-W13") == "56893338\n"

for seed in range(8):
    check_drawn_network(random.Random(seed))
