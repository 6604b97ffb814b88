# Podcast Audience Commitments

A library, with a small command, that shares a podcast host's forecast ad plays among signed orders. It fills orders by priority, and moves broadly targeted ones aside to make room for narrow ones. You get a delivery plan, the expected shortfalls, and how much of any audience can still be sold.

A *slice* is the listeners of one show in one country during one week. Its forecast of plays is each episode's downloads times that episode's breaks, added up. NOTES.md has the smaller rules.

There's no pacing, so all of an order's plays may land in the first week of its range, or in one show or country. To spread them out, enter an order for each week or audience. There's no frequency cap either, so one order may fill every break of a download, and a listener may hear it again in every episode. The plan and the sellable counts are plays, not people. If you cap ads as you serve them, you may deliver fewer than they say.

## The command

`stet build` writes the command to tmp/main. It reads a folder of three CSV files, such as example/.

| File | Columns |
|-|-|
| episodes.csv | `show`, `episode`, `breaks` |
| forecast.csv | `show`, `episode`, `country`, `week`, `downloads` |
| orders.csv | `order`, `advertiser`, `priority`, `plays`, `shows`, `countries`, `weeks` |

Weeks are ISO weeks, such as `2027-W02`. An order's `weeks` may be a range, such as `2027-W02..2027-W05`, and its `shows` and `countries` are lists, such as `US;GB`. An empty cell allows any. Priority 1 is filled before priority 2, and orders of equal priority are filled as they're listed.

    $ tmp/main plan example
    week,show,country,order,plays
    2027-W02,Cold Cases,GB,tea,12000
    2027-W02,Cold Cases,US,sleep,10000
    2027-W02,Cold Cases,US,locks,20000
    2027-W02,Morning Brief,GB,tea,10000
    2027-W02,Morning Brief,US,sleep,40000
    2027-W03,Morning Brief,GB,tea,3000
    2027-W03,Morning Brief,GB,rail,3000
    2027-W03,Morning Brief,US,sleep,10000

    $ tmp/main shortfalls example
    order,advertiser,ordered,planned,missing
    rail,Northern Rail Pass,8000,3000,5000

    $ tmp/main sellable example --show 'Cold Cases' --country US --weeks 2027-W02
    10000

That last slice is full in the plan, but `sleep` can move elsewhere, so 10,000 of it can still be sold. Audiences compete for the same spare plays, so don't add up their answers. `--show` and `--country` can be repeated, but a second `--weeks` is refused. With no option, the answer is for everyone.

The exit code is 0 even if orders are short, 2 for bad input, and 3 if the output couldn't be written.

### Slips of the keyboard

A name that's spelled two ways could sell the same listeners twice. So every command refuses a folder whose episodes.csv or forecast.csv has *alike* names for two shows, two countries or two episodes of one show, even if no row is repeated:

    commitments: example/forecast.csv: the country "US" on line 2 is also spelled "us" on line 9

Names are alike if they differ only in case, in whether an accented letter is one character or two, in the kind or number of spaces between words, or in zero-width spaces. **Other pairs, such as `US` and `USA`, aren't noticed.** Accents count, so `Café` and `Cafe` are two shows.

Names are never merged or respelled, and those in orders.csv aren't checked this way. A target that names `us` where the forecast has only `US` gets a warning, and no plays there.

This check is the command's. The library compares names exactly, so a program that calls it has to keep to one spelling itself.

Mistyped weeks would look sold out. So if an order or `--weeks` gives weeks, and the forecast has no row in any of them, you get a warning, and then the usual answer:

    $ tmp/main sellable example --weeks 2072-W02
    commitments: warning: there's no forecast for the week 2072-W02
    0

A row for any show or country counts, even with 0 downloads. Weeks that are only partly forecast get no warning.

## The library

The library is src/commitments/, and does no input or output. example/demo.stet is a whole program to start from, which `stet build example/demo.stet -o tmp/demo` builds.

| Call | Gives |
|-|-|
| `Forecast(episodes, downloads)` | the plays of each slice, or fails with a `ForecastError` |
| `Plan(forecast, orders)` | the plan, or fails with `RepeatedOrder` |
| `plan.deliveries()` | each slice, with the orders that get its plays |
| `plan.shortfalls()` | the orders that are short, and by how much |
| `plan.sellable(target)` | the most that a new order could get at no signed order's cost |
| `forecast.unknown_names(targets)` | the shows, countries and weeks that may be mistyped |

## What's proved

These hold for all inputs. All but the last are about the library.

**It always answers.** Each call in the table above ends and doesn't crash, given enough memory. The proof doesn't say how soon.
- A forecast is refused exactly if it repeats an episode, repeats an episode's row for a slice, names an episode that isn't listed, or comes to more than 2^63 - 1 plays.
- Orders are refused exactly if two have the same id.
- A refusal's reason is true of the input, and of the episode, row or id that it names.

**The forecast.**
- A slice's forecast is its downloads times their episodes' breaks, and no slice is left out, made up or counted twice.
- Slices come by week, then show, then country. Shuffling the episodes or the rows gives the same forecast.
- `unknown_names` lists exactly the shows and countries that a target names and no slice has, and each target's week or range that no slice is in. It lists each once.

**The plan.**
- No slice is assigned more plays than its forecast.
- Nobody receives plays outside their target, or more than they ordered. Counts are whole and never negative, by their type.
- Orders are served by priority, and those of equal priority as they're listed.
- If an order is short, every other way of delivering that gives it more gives fewer plays to an order that was served before it.
- An order's total depends only on the forecast, the order itself and those served before it. So a later one never costs it a play.
- When an order is served, it takes the spare plays of its target in the order of the slices. So it does each time that it's moved aside, among the slices outside the target that it's making room for.
- A slice's shares come in the order of serving, and none is empty.
- The shortfalls are exactly the orders whose deliveries add up to less than they ordered, each with the difference.
- What's called sellable can be delivered while every signed order keeps its planned total, and no more can.

**The command** compares names by a key, their *likeness*. It never makes a forecast from episodes, or from rows of downloads, among which two spellings of a show, a country or a show's episode have the same likeness. Reading those from the files is only tested.

## What's only tested

- That in the finished plan, nobody has plays past a slice of their target that has some spare. The proofs are about each move, and would allow freeing more plays than are then used.
- That what's sellable can be signed at any priority, and costs nobody a play in the new plan.
- The wording of a refusal or a warning, and the order of the warnings.
- That names have the same likeness exactly if they're the same or alike, as described above, and that a file with no alike names is accepted.
- The rest of the command: reading and writing CSV, weeks as text, line numbers, warnings and exit codes. The library's proofs stop at the records that the library is given and returns. In the command, indexes and sums that aren't proved safe are checked at run time.

The tests also compare the library with two independent models on small inputs. test/large.py audits the built command's plan, shortfalls and sellable counts for 26,000 slices and 1,000 orders.

## How long it takes

Time grows at least with the slices times the orders, and beyond that it depends on how the orders overlap. It's slowest when many of them compete for the same nearly sold-out audiences, since each then needs many searches for room. Every command plans afresh, so `shortfalls` and `sellable` have the same work to do.

These networks have 20 countries and 26 weeks, with a few large shows and countries and many small ones. Each order runs for 2 to 8 weeks.

| Slices | Orders | Forecast sold | Orders name | Time | Memory |
|-:|-:|-:|-|-:|-:|
| 104,000 | 3,000 | 70% | mostly the large shows and countries | 2 s | 90 MB |
| 104,000 | 3,000 | 105% | large and small ones alike | 3 to 9 s | 90 MB |
| 104,000 | 3,000 | 105% | mostly the large ones | 30 to 60 s | 90 MB |
| 104,000 | 5,000 | 105% | mostly the large ones | 2 min | 100 MB |
| 520,000 | 3,000 | 105% | mostly the large ones | 75 s | 420 MB |

They're measurements and not limits, so another network of the same size may take longer. slow/skewed.py makes such networks, times them and audits their plans. The gate doesn't run it.

Memory can grow with the slices times the orders too, since each different target keeps a list of its slices, at 8 to 16 bytes each. If the third row's orders each name a different 195 of the 200 shows, in any country and for 20 to 26 weeks, planning takes about 50 s and **3.1 GB**.
