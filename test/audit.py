"""Checks a plan that the program printed against the network that it was made for."""
import csv
import itertools
import math
from collections import Counter, defaultdict


def rows_of(report):
    return csv.DictReader(report.splitlines())


def slices_of(order, weeks, network):
    return itertools.product(
        weeks, order.shows or network.shows, order.countries or network.countries)


def quota(order, week):
    """The goal and the ceiling of a week. An unpaced order is free to have any number in it."""
    if order.leeway is None:
        return 0, math.inf
    goal = len(range(order.weeks.index(week), order.plays, len(order.weeks)))
    return goal, goal * (100 + order.leeway) // 100


def audit(network, plan):
    """Checks a printed plan. Returns each short order's missing plays, and all the spare plays."""
    orders = {order.id: order for order in network.orders}
    rank = {order.id: (order.priority, at) for at, order in enumerate(network.orders)}
    spare, planned, weekly = Counter(), Counter(), Counter()
    holders, latest = defaultdict(list), {}
    for show, episode, country, week, count in network.downloads:
        spare[week, show, country] += count * network.breaks[episode]

    previous = ()
    for row in rows_of(plan):
        order, plays = orders[row["order"]], int(row["plays"])
        week, show, country = key = row["week"], row["show"], row["country"]
        assert plays > 0 and week in order.weeks, row
        assert show in (order.shows or network.shows), row
        assert country in (order.countries or network.countries), row
        assert previous < (key, rank[order.id]), f"{row} is out of order"
        previous = key, rank[order.id]
        spare[key] -= plays
        planned[order.id] += plays
        weekly[order.id, week] += plays
        assert weekly[order.id, week] <= quota(order, week)[1], f"{row} is over its ceiling"
        holders[key].append(order)
        latest[order.id, week] = key

    assert min(spare.values()) >= 0, "a slice is assigned more than its forecast"
    missing = {o.id: o.plays - planned[o.id] for o in network.orders if planned[o.id] != o.plays}
    assert missing and min(missing.values()) > 0

    def is_over_goal(order, week):
        return weekly[order.id, week] > quota(order, week)[0]

    def weeks_with_room(order):
        return [week for week in order.weeks if weekly[order.id, week] < quota(order, week)[1]]

    def other_places(order, week):
        """The weeks that one of the order's plays in this week may move to."""
        return {week, *(weeks_with_room(order) if is_over_goal(order, week) else [])}

    first_spare = {
        (o.id, week): min((key for key in slices_of(o, [week], network) if spare[key]), default=None)
        for o in network.orders for week in o.weeks
    }
    for (name, week), last in latest.items():
        for other in other_places(orders[name], week):
            key = first_spare[name, other]
            assert key is None or key >= last, f"{name} passed over a spare play in {key}"

    # A short order or a week that's behind could be helped if a chain of moves led to a spare play,
    # or to one that was won later: by an order that ranks below it, or for a later goal of its own
    # or its catching up. What's ruled out for one need is ruled out for later ones, so `seen` is
    # kept.
    seen = set()

    def rule_out_help(needy, weeks, is_goal):
        waiting = [(needy, week) for week in weeks]
        while waiting:
            order, week = waiting.pop()
            if (order.id, week) in seen:
                continue
            seen.add((order.id, week))
            for key in slices_of(order, [week], network):
                if key in seen:
                    continue
                seen.add(key)
                assert spare[key] == 0, f"a spare play in {key} could help {needy.id}"
                for holder in holders[key]:
                    problem = f"{holder.id} should give way to {needy.id} in {key}"
                    assert rank[holder.id] <= rank[needy.id], problem
                    if is_goal and holder is needy:
                        assert week <= weeks[0] and not is_over_goal(holder, week), problem
                    waiting.extend((holder, other) for other in other_places(holder, week))

    for order in sorted(network.orders, key=lambda order: rank[order.id]):
        for week in order.weeks:
            if weekly[order.id, week] < quota(order, week)[0]:
                rule_out_help(order, [week], is_goal=True)
        if order.id in missing:
            rule_out_help(order, weeks_with_room(order), is_goal=False)

    return missing, sum(spare.values())
