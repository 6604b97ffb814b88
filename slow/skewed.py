#!/usr/bin/env python3
"""Times and audits the plan of a network with a few large shows and countries, and many small ones.

README.md's times come from here. After `stet build`, run `slow/skewed.py [SHOWS [ORDERS]]`.
"""
import os
import sys
import tempfile
import time
from pathlib import Path

ROOT = Path(__file__).resolve().parent.parent
sys.path.insert(0, str(ROOT / "test"))
from audit import audit
from networks import half_paced, save, skewed_network
from program import run

SALES = [
    f"{audience} {way}".strip()
    for audience in ["--weeks 2027-W01..2027-W26", "--weeks 2027-W01..2027-W26 --country C0"]
    for way in ["", "--even", "--by-week"]
]


def timed(*command):
    start = time.monotonic()
    return run(*command), time.monotonic() - start


def time_plan(label, network):
    save(network)
    plan, seconds = timed("plan")
    missing, _ = audit(network, plan)
    print(f"  {label}: {seconds:.1f} s, with {len(missing)} orders short", flush=True)
    for sale in SALES:
        _, seconds = timed("sellable", *sale.split())
        print(f"    sellable {sale}: {seconds:.1f} s", flush=True)


def main():
    sizes = dict(zip(["show_count", "order_count"], map(int, sys.argv[1:])))
    os.environ["PROGRAM"] = os.path.abspath(os.environ.get("PROGRAM", ROOT / "tmp" / "main"))
    with tempfile.TemporaryDirectory() as folder:
        os.chdir(folder)
        for favors_large, share_sold in [(False, 1.05), (True, 0.7), (True, 1.05)]:
            network = skewed_network(favors_large, share_sold, **sizes)
            print(f"{len(network.downloads):,} slices, {len(network.orders):,} orders for",
                  f"{share_sold:.0%} of the forecast,",
                  f"naming {'mostly large' if favors_large else 'any'} audiences")
            time_plan("unpaced", network)
            paced = [order._replace(leeway=25) for order in network.orders]
            time_plan("even+25%", network._replace(orders=paced))

        print("Orders of 4 to 26 weeks for 80% of the forecast, naming mostly large audiences")
        network = skewed_network(True, 0.8, has_long_orders=True, **sizes)
        time_plan("half at even+25%", half_paced(network))


if __name__ == "__main__":
    main()
