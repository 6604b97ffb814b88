#!/usr/bin/env python3
"""Makes each input a chain of links, and checks that it's read only if it stays in its folder.

Only the built program shows what the runtime itself prints about a link.
"""
import itertools
import os
import subprocess
from pathlib import Path

TOP = Path.cwd().resolve()
FILES = {
    "episodes.csv": "show,episode,breaks\nS,1,1\n",
    "forecast.csv": "show,episode,country,week,downloads\nS,1,US,2027-W01,440\n",
    "orders.csv": "order,advertiser,priority,plays,shows,countries,weeks\n",
}

# Ways to begin a path from in/, which stay there, or else leave it, if only for a moment.
STAYING = ["", "./", "a/b/../..//", "down/../../", "a/up/", f"{TOP}/in/", f"{TOP}/in/a/../"]
LEAVING = ["../in2/", "a/../../in2/", "away/", "a/up/../in2/", "../in/", "away/../in/", "/",
           f"{TOP}/in2/", f"{TOP}/in/../in2/", "../nowhere/"]

for folder in ["in/a/b", "in2"]:
    os.makedirs(folder)
for link, target in [("in/down", "a/b"), ("in/a/up", ".."), ("in/away", "../in2"), ("alias", "in")]:
    os.symlink(target, link)


def link(path, target):
    Path(path).unlink(missing_ok=True)
    os.symlink(target, path)


def outcome(*arguments):
    ran = subprocess.run([os.environ["PROGRAM"], *arguments], capture_output=True, text=True)
    return ran.returncode, ran.stdout, ran.stderr


def sellable(folder):
    return outcome("sellable", folder)


def refused(folder, name, reason):
    return 2, "", f"commitments: {folder}/{name}: {reason}\n"


for name, text in FILES.items():
    for folder in ["in", "in2"]:
        Path(folder, f"good-{name}").write_text(text)
    link(f"in/{name}", f"good-{name}")

Path("good-orders.csv").write_text(FILES["orders.csv"])
link("in/orders.csv", "../good-orders.csv")
for command in ["plan", "shortfalls", "pacing", "sellable"]:
    assert outcome(command, "in") == refused("in", "orders.csv", "it's a link to outside the folder")

link("in/orders.csv", "good-orders.csv")
assert sellable("in") == (0, "440\n", "")

for name, folder in zip(FILES, ["in", "alias", f"{TOP}/in"]):
    for first, second in itertools.product(STAYING + LEAVING, repeat=2):
        link(f"in/{name}", f"{first}next")
        link("in/next", f"{second}good-{name}")
        if first in STAYING and second in STAYING:
            expected = 0, "440\n", ""
        else:
            expected = refused(folder, name, "it's a link to outside the folder")
        assert sellable(folder) == expected, (folder, name, first, second, sellable(folder))

    # A link that's broken within the folder is refused for what's wrong with it.
    for target, reason in [
        ("nowhere", "no such file or folder"),
        ("nowhere/../..", "no such file or folder"),
        (f"good-{name}/../..", "it isn't a folder"),
        ("a", "it's a folder"),
        (name, "the path or the operation is invalid"),
    ]:
        link(f"in/{name}", target)
        assert sellable(folder) == refused(folder, name, reason), (target, sellable(folder))

    link(f"in/{name}", f"good-{name}")

link("in/orders.csv", f"{TOP}/alias/good-orders.csv")
assert sellable("alias") == (0, "440\n", ""), "a link may spell its folder as the command does"

for folder, target in [("alias", "alias/orders.csv"), ("in", "in/good-orders.csv"), (".", "x")]:
    link("in/orders.csv", f"{TOP}/in2/{target}")
    os.chdir("in" if folder == "." else ".")
    assert sellable(folder) == refused(folder, "orders.csv", "it's a link to outside the folder")

# The command can't tell this link from one to current/good.csv, so it's the runtime that refuses it.
os.chdir(TOP)
os.makedirs("other/current")
os.symlink("in", "current")
for folder in ["in", "other/current"]:
    Path(folder, "good.csv").write_text(FILES["orders.csv"])
link("in/orders.csv", f"{TOP}/other/current/good.csv")
code, output, errors = sellable("current")
assert (code, output) == (2, "") and "orders.csv" in errors.splitlines()[-1], (code, output, errors)
