# Podcast Audience Commitments

A podcast host sells guaranteed numbers of ad plays, some to any listener and some to one show, country or week. Those audiences overlap, so it's hard to tell which promises can be kept. This program takes the host's forecast of downloads and the signed orders, and works out where each order's plays should run, which orders will fall short, and how much is left to sell. It fills orders by priority, and moves broadly targeted ones aside to make room for narrow ones.

It's a library with a small command. Its main rules are [proved](#whats-proved), and it has some [limits](#limits) that you should know before you rely on it.

## Making a plan

Build the command from the top of this project, which writes it to tmp/main:

    stet build

The command reads a folder of three CSV files, and example/ is such a folder. The first file says how many ad breaks each episode has, and the second forecasts the downloads:

    $ cat example/episodes.csv
    show,episode,breaks
    Morning Brief,211,2
    Morning Brief,212,1
    Cold Cases,40,3

    $ cat example/forecast.csv
    show,episode,country,week,downloads
    Morning Brief,211,US,2027-W02,20000
    Morning Brief,211,GB,2027-W02,5000
    Morning Brief,211,US,2027-W03,2000
    Morning Brief,212,US,2027-W03,21000
    Morning Brief,212,GB,2027-W03,6000
    Cold Cases,40,US,2027-W02,10000
    Cold Cases,40,GB,2027-W02,4000

A *slice* is the listeners of one show in one country during one week. Each download carries one play in each break, so the slice for Cold Cases in GB in 2027-W02 has 4,000 times 3, or 12,000 plays.

The third file has the signed orders:

    $ cat example/orders.csv
    order,advertiser,priority,plays,shows,countries,weeks
    sleep,Drift Mattresses,1,60000,,,
    tea,Kettle & Co,2,25000,,GB,
    locks,Bolt Security,2,20000,Cold Cases,US;GB,2027-W02..2027-W03
    rail,Northern Rail Pass,3,8000,,GB,2027-W03

An order's `shows`, `countries` and `weeks` are its *target*, and an empty cell allows any. So `sleep` wants 60,000 plays to anyone, and `rail` wants 8,000 in GB in one week. Priority 1 is filled before priority 2, and orders of equal priority are filled as they're listed.

`plan` prints the plays that each order gets in each slice:

    $ tmp/main plan example
    week,show,country,order,plays
    2027-W02,Cold Cases,GB,tea,12000
    2027-W02,Cold Cases,US,sleep,10000
    2027-W02,Cold Cases,US,locks,20000
    2027-W02,Morning Brief,GB,tea,10000
    2027-W02,Morning Brief,US,sleep,40000
    2027-W03,Morning Brief,GB,tea,3000
    2027-W03,Morning Brief,GB,rail,3000
    2027-W03,Morning Brief,US,sleep,10000

Each order takes the earliest spare plays in its target. `sleep` goes first and takes some in GB, but it can run anywhere, so it's moved to the US when the other orders need them.

`shortfalls` lists the orders that can't be filled. GB has 28,000 plays in all, and `tea` comes before `rail` and needs 25,000 of them:

    $ tmp/main shortfalls example
    order,advertiser,ordered,planned,missing
    rail,Northern Rail Pass,8000,3000,5000

The exit code is 0 even if orders are short, 2 for bad input, and 3 if the output couldn't be written.

## Finding what's left to sell

`sellable` prints the most plays that a new order could get without costing a signed order any:

    $ tmp/main sellable example --show 'Cold Cases' --country US --weeks 2027-W02
    10000

That slice is full in the plan above, but `sleep` can move its 10,000 plays there to the next week, so they can still be sold. Audiences compete for the same spare plays, so don't add up their answers. `--show` and `--country` can be repeated, but a second `--weeks` is refused. With no option, the answer is for everyone.

### Week by week

`sellable --by-week` lists what's open in each week, earliest first. It takes `--show`, `--country` and `--weeks`, but not `--even`. A week is listed if the forecast has any row in it, for any show or country, and its number is what `sellable` prints for that week alone.

    $ tmp/main sellable example --by-week --show 'Cold Cases'
    week,sellable
    2027-W02,10000
    2027-W03,0
    total,10000

`total` is what you can quote for the whole run, and is what `sellable` prints without `--by-week`. It's the sum of the weeks whenever that much can be sold. **It's less than their sum when they compete for the same room.** Here `sleep` can move out of either week, but only into the other, so 15,000 can be sold in one or the other, and not in both:

    $ tmp/main sellable example --by-week
    week,sellable
    2027-W02,15000
    2027-W03,15000
    total,15000

## Pacing an order

To spread an order over its weeks, give orders.csv a `pacing` column and put `even` in the order's cell, or add a *leeway* of a whole percentage from 0 to 1000, as in `even+25%`. An empty cell means unpaced, and any other text is refused.

- A paced order's *flight* is every calendar week in its `weeks`, forecast or not. It has to have from 1 to 104.
- A week's *goal* is the order's plays divided by the number of weeks, with the odd plays going one each to the earliest weeks.
- A week's *ceiling* is its goal plus the leeway's percentage of it, rounded down. So a week with a goal of 0 gets nothing.

In its turn, a paced order gets as much as it can of each goal, earliest week first. Then it makes up what it lacks with *catch-up* plays, up to the ceilings, taking the earliest spare plays first. In both steps it moves other orders aside. It's short only if its total is.

In example/paced/, three weeks have 200, 40 and 200 plays, and `tea` wants 300 at `even+50%`. `behind` is what a week lacks of its goal:

    $ tmp/main pacing example/paced
    order,week,goal,planned,behind
    tea,2027-W01,100,150,0
    tea,2027-W02,100,40,60
    tea,2027-W03,100,110,0

Once served, a paced order keeps its total, and what it got toward each goal. It still moves between shows and countries within a week, and its catch-up plays move between weeks too. So the first week has 50 spare plays, and 40 more that `tea` could move to the third:

    $ tmp/main sellable example/paced --weeks 2027-W01
    90

With `--even`, the answer is the largest order with plain `even` over `--weeks` that would be filled completely if it were served last. One week that's sold out, or not forecast, holds it below the number of weeks. Here a second play would be the second week's goal:

    $ tmp/main sellable example/paced --even --weeks 2027-W01..2027-W03
    1

## The library

The library is src/commitments/, and does no input or output. example/demo.stet is a whole program to start from, which `stet build example/demo.stet -o tmp/demo` builds.

| Call | Gives |
|-|-|
| `Forecast(episodes, downloads)` | the plays of each slice, or fails with a `ForecastError` |
| `Plan(forecast, orders)` | the plan, or fails with `RepeatedOrder` or `UnpaceableOrder` |
| `plan.deliveries()` | each slice, with the orders that get its plays |
| `plan.shortfalls()` | the orders that are short, and by how much |
| `plan.paces()` | for each order, the weeks of its flight against their goals |
| `plan.sellable(target)` | the most that a new order could get at no signed order's cost |
| `plan.sellable_by_week(target)` | its `weeks`, each with what's sellable in it alone, and the `total` that's sellable in them together |
| `plan.sellable_evenly(target)` | the largest even order that could be filled at no such cost, or fails with `UnpaceableTarget` |
| `forecast.unknown_names(targets)` | the shows, countries and weeks that may be mistyped |

To pace an `Order`, give it `pacing: Pacing { leeway: 25 }`. An order or a target is *unpaceable* if it has no weeks, or more than 104.

## What's proved

The compiler proves these for all inputs, when you run `stet prove`. All but the last are about the library.

**It always answers.** Each call in the table above ends and doesn't crash, given enough memory. The proof doesn't say how soon.
- A forecast is refused exactly if it repeats an episode, repeats an episode's row for a slice, names an episode that isn't listed, or comes to more than 2^63 - 1 plays.
- Orders are refused exactly if two have the same id, or a paced one is unpaceable. `sellable_evenly` refuses exactly the targets that are.
- A refusal's reason is true of the input, and of the episode, row or id that it names.

**The forecast is added up correctly.**
- A slice's forecast is its downloads times their episodes' breaks, and no slice is left out, made up or counted twice.
- Slices come by week, then show, then country. Shuffling the episodes or the rows gives the same forecast.
- `unknown_names` lists exactly the shows and countries that a target names and no slice has, and each target's week or range that no slice is in. It lists each once.

**The plan keeps its promises.** Some of these rules compare the plan with every other way of delivering that stays within the forecast, the targets and the ceilings. Such a way *costs* an order if it lowers that order's total, or its plays toward any week's goal. Moving its plays to another show or country, or its catch-up plays to another week, isn't a cost.
- No slice is assigned more plays than its forecast.
- Nobody receives plays outside their target, or more than they ordered. Counts are whole and never negative, by their type.
- Orders are served by priority, and those of equal priority as they're listed.
- A paced order's flight, goals and ceilings are as described above, and no week gets more than its ceiling.
- If an order is short, every other way of delivering that gives it more costs an order that was served before it.
- If a week is behind, every other way that gives it more costs such an order, or takes from the same order's earlier goals.
- An order's total, and its plays toward each goal, depend only on the forecast, the order itself and those served before it. So a later one never costs it anything.
- An unpaced order, or a week's goal, takes the earliest slices that have spare plays. When it's moved aside, it goes to the earliest spare plays that are out of the way. This is proved of each step, and only tested of the finished plan.
- A slice's shares come in the order of serving, and none is empty.
- The shortfalls are exactly the orders whose deliveries add up to less than they ordered, each with the difference.
- `paces` has every week of every flight, in order, with its goal, the plays that the deliveries give it, and what it lacks.

**What's called sellable can be sold.** Each number holds for one new order. Selling one audience or week can lower what's left of another.
- What's called sellable can be delivered at no signed order's cost, and no more can. The same holds of what's sellable evenly, with each week getting exactly its goal.
- `sellable_by_week` lists each forecast week that was asked for once, earliest first, and no other.
- A week's number is what `sellable` gives for that week alone. The total is what `sellable` gives for all of those weeks together, which can be less than their sum.

**The command** compares names by their *likeness*, which is what's left without the differences of case, spaces and encoding [described below](#alike-names). It never makes a forecast if two spellings of a show, a country or a show's episode have the same likeness, among its episodes or among its rows of downloads. Working out a likeness, and reading the files, are only tested.

## What's only tested

These have no proof, and `stet test --scripts` tests them.

- Catch-up plays take the earliest spare plays first, and in the finished plan, nobody has a play that could move to an earlier slice with some spare.
- The right years have a 53rd week.
- What's sellable, even or not, can be signed at any priority, and costs nobody anything in the new plan.
- The weekly sheet's total is never more than the sum of its weeks, and so is that sum whenever the sum can be sold.
- Refusals and warnings have the right words, and come in the right order.
- Names have the same likeness exactly if they're the same or [alike](#alike-names), and a file with no alike names is accepted.

The library's proofs stop at the records that it's given and returns, so the rest of the command is only tested too. That covers reading and writing CSV, weeks and pacing as text, line numbers, warnings and exit codes. It also covers refusing ditto marks, a repeated column, a misspelled `pacing` heading or a link to outside the folder. In the command, indexes and sums that aren't proved safe are checked at run time.

The tests also compare the library with three independent models on small inputs. test/large.py audits the built command's plan, shortfalls, pace, sellable counts and weekly sheet for 26,000 slices and 1,000 orders, unpaced and then mostly paced. test/quick_sales.py checks on ten networks that a sale takes at most ten times as long as the plan, and test/long_lists.py times orders that list many names.

## The files in detail

| File | Columns |
|-|-|
| episodes.csv | `show`, `episode`, `breaks` |
| forecast.csv | `show`, `episode`, `country`, `week`, `downloads` |
| orders.csv | `order`, `advertiser`, `priority`, `plays`, `shows`, `countries`, `weeks`, and optionally `pacing` |

The columns may come in any order, and each may be there only once. Others are ignored, however often their headings repeat. The heading `pacing` has to be spelled exactly, and one that's [alike](#alike-names), such as `Pacing`, is refused.

Weeks are ISO weeks, such as `2027-W02`. An order's `weeks` may be a range, such as `2027-W02..2027-W05`, and its `shows` and `countries` are lists, such as `US;GB`.

A file may be a link within the folder. A link to outside it is refused, and never read.

NOTES.md has the smaller rules.

### Ditto marks

Don't type `"` for "the same as above". In CSV, two ditto marks quote everything between them, so one row would vanish into another. In any column of any file, even an ignored one, a cell is refused if it has a line break in it and begins or ends with a comma, leaving aside spaces and tabs at its ends. The refusal gives the line on which that cell's row starts.

### Alike names

A name that's spelled two ways could sell the same listeners twice. So every command refuses a folder whose episodes.csv or forecast.csv has *alike* names for two shows, two countries or two episodes of one show, even if no row is repeated:

    commitments: example/forecast.csv: the country "US" on line 2 is also spelled "us" on line 9

Names are alike if they differ only in case, in whether an accented letter is one character or two, in the kind or number of spaces between words, or in zero-width spaces. Accents count, so `Café` and `Cafe` are two shows.

Names are never merged or respelled, and those in orders.csv aren't checked this way. A target that names `us` where the forecast has only `US` gets a warning, and no plays there.

### Weeks with no forecast

Mistyped weeks would look sold out. So if an order or `--weeks` gives weeks, and the forecast has no row in any of them, you get a warning, and then the usual answer:

    $ tmp/main sellable example --weeks 2072-W02
    commitments: warning: there's no forecast for the week 2072-W02
    0

A row for any show or country counts, even with 0 downloads.

## Limits

**A plan may bunch an order's plays together.**
- Unless an order is [paced](#pacing-an-order), all of its plays may land in the first week of its range. Paced or not, they may all land in one show or country.
- There's no frequency cap, so one order may fill every break of a download, and a listener may hear it again in every episode. The plan and the sellable counts are plays, not people. If you cap ads as you serve them, you may deliver fewer than they say.

**These slips get no warning.**
- A file that's cut short in its last cell is read as it stands, so 200 downloads may be read as 20.
- An order that's entered under two ids, such as `IO-1` and `io-1`, is booked twice.
- A heading such as `paceing`, which isn't alike to `pacing`, leaves every order unpaced.
- A mistyped year at one end of a range, as in `2027-W01..2028-W03`, is taken at its word. Weeks only get a warning if none of them is forecast.
- Two names that aren't alike, such as `US` and `USA`, are two audiences, even if you meant the same listeners.
- Stray quotes can still lose a row. Only the cells [described above](#ditto-marks) are refused for ditto marks. A `"` that ends one line and another that starts a later one make a different kind of cell. The file is then nearly always refused for its number of cells, but not if the first `"` is the last heading, or if more quotes make the number come out right.

**A rare link gets a poor message.** The command can't see its working folder. So if you name the folder through a link or a `..`, as `current`, it can't tell a link to /here/current/good.csv from one to /elsewhere/current/good.csv. If the folder has a good.csv of its own, the link to /elsewhere is still refused unread, but in two lines, of which the first is advice for programmers. If it hasn't, the link to /here is only broken, but is called a link to outside.

**Only the command looks for alike names.** The library compares names exactly, so a program that calls it has to keep to one spelling itself.

**Sizes have limits too.** A paced order may run for at most 104 weeks, and the whole forecast may come to at most 2^63 - 1 plays. A large network can take minutes or gigabytes, as the next section shows.

## How long it takes

Time grows at least with the slices times the orders, and beyond that it depends on how the orders overlap. It's slowest when many of them compete for the same nearly sold-out audiences, since each then needs many searches for room. Every command plans afresh, so `shortfalls`, `pacing` and `sellable` have the same work to do.

These networks have 20 countries and 26 weeks, with a few large shows and countries and many small ones. Each order is unpaced, and runs for 2 to 8 weeks.

| Slices | Orders | Forecast sold | Orders name | `plan` | Memory |
|-:|-:|-:|-|-:|-:|
| 104,000 | 3,000 | 70% | mostly the large shows and countries | 0.7 s | 90 MB |
| 104,000 | 3,000 | 105% | large and small ones alike | 2 s | 90 MB |
| 104,000 | 3,000 | 105% | mostly the large ones | 35 s | 90 MB |
| 104,000 | 5,000 | 105% | mostly the large ones | 2.5 min | 100 MB |
| 520,000 | 3,000 | 105% | mostly the large ones | 80 s | 410 MB |

Paced orders have fewer places to move to, so the searches are shorter. With every order at `even+25%`, each of the first four rows takes under 2 s and at most 110 MB. With only half of its orders paced, the third still takes 35 s.

Selling has added only a few seconds to the plan, and no memory to speak of. `--even` is the slowest, since it takes several tries. These networks have 104,000 slices and 3,000 orders. Each time includes the plan, and is the longer of two sales over all 26 weeks, to everyone and to the largest country.

| Forecast sold | Orders | `plan` | `sellable` | `--by-week` | `--even` | Memory |
|-:|-|-:|-:|-:|-:|-:|
| 70% | the first row above | 0.7 s | 0.8 s | 0.8 s | 2.1 s | 90 MB |
| 105% | the second row | 2.2 s | 2.2 s | 2.4 s | 4.4 s | 90 MB |
| 105% | the third row | 35 s | 37 s | 37 s | 39 s | 90 MB |
| 70% or 105% | any of those, all at `even+25%` | 1.1 s | 1.1 s | 1.1 s | 1.2 s | 90 MB |
| 80% | mostly large audiences for 4 to 26 weeks, with every second one at `even+25%` | 2.3 s | 2.4 s | 2.7 s | 4 s | 155 MB |

slow/skewed.py makes such networks, times them and audits their plans. The gate doesn't run it.

Long lists of shows or countries add little time, but **memory can grow with the slices times the orders**, since each different target keeps a list of its slices, at 8 to 16 bytes each. So does each paced order that has to catch up, and a paced order keeps its names once for each week. These networks have 104,000 slices too:

| Orders | Forecast sold | Each order names | `plan` | Memory |
|-:|-:|-|-:|-:|
| 1,000 | 10% | a different 1,995 of 2,000 shows, in both of 2 countries | 2.6 s | 1.4 GB |
| 1,000 | 10% | the same, and is `even` over the 26 weeks | 6.5 s | 3.5 GB |
| 3,000 | 105% | a different 195 of 200 shows, in any of 20 countries, for 20 to 26 weeks | 9 s | 3.1 GB |

All of these are measurements and not limits, so another network of the same size may take longer.
