# Reviews

All five bugs below have since been mended, and ditto marks are now refused. The owner has left the other points as they are.

## 2027-01-08, at e8ec84a

I found no wrong count and no crash. There's one bug of speed, and two small ones in refusals.

**Tried**
- About 39,000 random small networks, paced and unpaced, against a maximum flow of my own: `plan`, `shortfalls`, `pacing`, and `sellable` plain, `--even` and `--by-week`. They had ties, gaps in the forecast, a 53rd week and counts up to 10^15. I also signed each sellable count at a random priority, and it cost nobody anything.
- About 150 odd files and options: spellings of `pacing`, byte-order marks, line endings, quotes, repeated, empty and cut files, links, a pipe, a plan fed back as orders, and the limits of 104 weeks and 2^63 - 1 plays.
- 15 networks of 104,000 or 208,000 slices, with other lengths of order and mixes of pacing than README.md's.

### Bugs

**1. `sellable` takes four minutes for one country, on a network that's planned in 2.5 s.** The input is slow/skewed.py's network of 104,000 slices and 3,000 orders, 80% sold, with orders of 4 to 26 weeks, and every second one at `even+25%`. Run this with `python3 -B` from the project's top:

    import os
    __file__ = os.path.abspath("slow/skewed.py")
    source = open(__file__).read().split("\ndef timed")[0]
    exec(source.replace("randint(2, 8)", "randint(4, 26)"))
    net = random_network(True, 0.8)
    orders = [o._replace(leeway=25) if n % 2 else o for n, o in enumerate(net.orders)]
    os.makedirs("tmp/net", exist_ok=True)
    os.chdir("tmp/net")
    save(net._replace(orders=orders))

| Command, on tmp/net | Time |
|-|-:|
| `shortfalls` | 2.5 s |
| `sellable --country C0` | **252 s** |
| `sellable --country C0 --even --weeks 2027-W01..2027-W26` | **250 s** |
| `sellable --country C0 --by-week` | **121 s** |
| `sellable --country C0 --weeks 2027-W01..2027-W13` | 67 s |

These should take seconds. The first three `sellable` commands rightly come to 50630874, but a textbook maximum flow in C++ reads the same files, serves every order and gives that number in 5 s. README.md does warn that large audiences are slow, but the times that NOTES.md accepts for this size stop at 74 s. What's open in the largest country is an everyday question. Each time is from one run, with up to four running on four cores.

Similar networks took 194 s, and 119 s with only 1,000 orders over 52 weeks. Pacing every order doesn't avoid it: with orders of 13 to 26 weeks at `even+100%`, it took 65 s, beside a plan of 3 s.

**2. Two unknown columns with the same heading are refused.** Give orders.csv the heading `order,advertiser,priority,plays,shows,countries,weeks,notes,notes` and the row `a,A,1,90,,,2027-W01..2027-W03,even,even`. It should be planned, since README.md and NOTES.md say that unknown columns are ignored. It exits with 2, saying "two columns have the same name, on line 1", and doesn't say which.

**3. The refusal of a link takes two lines.** Make orders.csv a link to a file outside its folder. NOTES.md says that a refusal is always one line. Before "access is denied", there's another, which tells the host to edit package.stet or use `Path.any_links`.

### For the owner to decide

Each of these is as documented or not ruled out, and exits with 0 and no warning.

- **`total` isn't the sum that the ticket asked for.** With 100 plays in each of three weeks, and an order for 230 in any of them, the sheet has 70, 70, 70 and `total,70`. That's the safe number, but someone who's handed the sheet and adds up its column would oversell by 140. This is NOTES.md's open question.
- **Some names that look the same still sell the same listeners twice.** A row of 100 downloads that's repeated under a second spelling makes 200 sellable. I saw it for `US` and `USA`, for `Dan's Show` and `Dan’s Show` or episodes `1` and `01` (with both in episodes.csv), and for `US` with an invisible left-to-right mark (U+200E) or soft hyphen (U+00AD).
- **Other slips in the `pacing` heading still leave every order unpaced.** Under `pace`, `paceing`, a blank heading or `pacing` with U+200E, an even order for 90 over three weeks gets all 90 in the first.
- **A mistyped year at one end of a range isn't noticed.** With 200, 40 and 200 plays in 2027-W01 to W03, an even order for 300 over `2027-W01..2028-W03` gets 18, and is reported as 282 short.
- **A file that's cut short in its last cell is accepted.** `200` downloads become `20`, an order loses its `even`, or `2027-W01..2027-W13` becomes one week, as `2027-W01..2027-W1`.

## 2027-01-08, a second review, at 707bb8f

I found no wrong count and no crash. There are two more bugs of speed. The code hasn't changed since the review above, so its bugs stand too.

**Tried**
- Where plays land, and not only how many. I planned about 5,800 random networks of up to 40 orders again after each order, which is 130,000 plans. An order that fitted in the spare plays took exactly the earliest, catch-up plays included, and moved nobody. No play could have moved to an earlier spare one. `pacing` agreed with the plan, and the weekly sheet with `sellable`.
- About 120 odd inputs: numbers as spreadsheets write them, empty, doubled and misspelled options, headings that differ only in padding, other encodings and separators, formulas, and names with joiners or line separators.
- The library from a caller of my own, with empty names, an empty forecast, the year 9999 and 2^63 - 1 plays.
- About 20 large networks of other shapes: up to 5,000 shows, 200 countries, 104 weeks, 20,000 orders or 2.6 million rows of downloads, and with one huge order served first or last.

### Bugs

Each time is from one run. Unless it says otherwise, nothing else was running.

**1. Every command takes over two minutes if orders list many shows, even when nothing competes.** An order can only leave out a few shows by listing all the rest. Here 1,000 orders each leave out 5 of 2,000 shows. There are 104,000 slices, only 10% of the forecast is sold, and nobody has to move aside. Run this with `python3` from the project's top:

    import os, random
    os.makedirs("tmp/wide", exist_ok=True)
    rng, shows = random.Random(1), [f"Show {n}" for n in range(2000)]
    def save(name, heading, rows):
        open(f"tmp/wide/{name}.csv", "w").write("\n".join([heading, *rows]) + "\n")
    save("episodes", "show,episode,breaks", [f"{s},1,1" for s in shows])
    save("forecast", "show,episode,country,week,downloads",
         [f"{s},1,{c},2027-W{w:02},1000" for s in shows for c in ["US", "GB"] for w in range(1, 27)])
    save("orders", "order,advertiser,priority,plays,shows,countries,weeks",
         [f"o{n},A,1,10000,{';'.join(rng.sample(shows, 1995))},," for n in range(1000)])

`tmp/main shortfalls tmp/wide` takes **143 s** and 1.3 GB, to say rightly that nobody is short. It should take seconds: with the `shows` cells emptied it takes 0.2 s, and a dozen lines of Python print the same plan in 27 s. README.md warns of the memory for long lists. But it says that time depends on the slices, the orders and how they overlap, and gives 0.5 s for as many slices, three times the orders and 70% sold.

**2. `sellable --even` for everyone takes over two minutes, on README.md's quickest network.** That's the first row of its first table, unchanged: 104,000 slices and 3,000 unpaced orders, 70% sold. Run this with `python3 -B` from the project's top:

    import os
    __file__ = os.path.abspath("slow/skewed.py")
    exec(open(__file__).read().split("\ndef timed")[0])
    os.makedirs("tmp/net", exist_ok=True)
    os.chdir("tmp/net")
    save(random_network(True, 0.7))

| Command, on tmp/net | Time |
|-|-:|
| `sellable --weeks 2027-W01..2027-W26` | 0.9 s |
| `sellable --weeks 2027-W01..2027-W26 --by-week` | 7 s |
| `sellable --weeks 2027-W01..2027-W26 --even` | **137 s** |
| `sellable --weeks 2027-W01..2027-W13 --even` | **140 s** |

It should take seconds. The answer for 26 weeks, 79007075, is right, but a textbook maximum flow in C++ gives it in 7 s, from the same files and the shortfalls. README.md's 0.5 to 1 s for this question holds only once every order is paced, and in its one unpaced example `--even` doubles the wait. Here it's 150 times as long.

This may have the same cause as the first review's bug 1, but it needs no `--country` and no long orders, and plain `sellable` is quick. So check a cure against both.

### For the owner to decide

Each of these is as documented or not ruled out, and exits with 0 and no warning.

- **Two ditto marks make a signed order vanish.** In a hand-typed orders.csv, the rows `b,",1,100,,,,` and `c,",1,100,,,,` are valid CSV for one order, `b`, whose advertiser has a line break in it. `c` gets no plays and isn't listed as short, and its 100 plays are called sellable.
- **An order that's entered twice under alike ids is booked twice.** `IO-1` and `io-1`, for 90 plays each, lower what's sellable by 180.
- **With no frequency cap, one order fills every break.** 200 downloads of an episode with 3 breaks fill an order for 600, so each of those listeners hears the same ad three times in one episode.
