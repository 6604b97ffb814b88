# Podcast Audience Commitments

A library, with a small command, that shares a podcast host's forecast ad plays among signed orders. It fills orders by priority, and moves broadly targeted ones aside to make room for narrow ones. You get a delivery plan, the expected shortfalls, and how much of any audience can still be sold.

A *slice* is the listeners of one show in one country during one week. Its forecast of plays is each episode's downloads times that episode's breaks, added up. NOTES.md has the open questions and the smaller rules.

## The command

`stet build` writes the command to tmp/main. It reads a folder of three CSV files, such as example/.

| File | Columns |
|-|-|
| episodes.csv | `show`, `episode`, `breaks` |
| forecast.csv | `show`, `episode`, `country`, `week`, `downloads` |
| orders.csv | `order`, `advertiser`, `priority`, `plays`, `shows`, `countries`, `weeks` |

Weeks are ISO weeks, such as `2027-W02`. An order's `weeks` may be a range, such as `2027-W02..2027-W05`, and its `shows` and `countries` are lists, such as `US;GB`. An empty cell allows any. Priority 1 is filled before priority 2, and orders of equal priority are filled as they're listed.

    $ tmp/main plan example
    week,show,country,order,plays
    2027-W02,Cold Cases,GB,tea,12000
    2027-W02,Cold Cases,US,sleep,10000
    2027-W02,Cold Cases,US,locks,20000
    2027-W02,Morning Brief,GB,tea,10000
    2027-W02,Morning Brief,US,sleep,40000
    2027-W03,Morning Brief,GB,tea,3000
    2027-W03,Morning Brief,GB,rail,3000
    2027-W03,Morning Brief,US,sleep,10000

    $ tmp/main shortfalls example
    order,advertiser,ordered,planned,missing
    rail,Northern Rail Pass,8000,3000,5000

    $ tmp/main sellable example --show 'Cold Cases' --country US --weeks 2027-W02
    10000

That last slice is full in the plan, but `sleep` can move elsewhere, so 10,000 of it can still be sold. Audiences compete for the same spare plays, so don't add up their answers. `--show` and `--country` can be repeated, and with no option the answer is for everyone.

The exit code is 0 even if orders are short, 2 for bad input, and 3 if the output couldn't be written.

## The library

The library is src/commitments/, and does no input or output. example/demo.stet is a whole program to start from, which `stet build example/demo.stet -o tmp/demo` builds.

| Call | Gives |
|-|-|
| `Forecast(episodes, downloads)` | the plays of each slice, or fails with a `ForecastError` |
| `Plan(forecast, orders)` | the plan, or fails with `RepeatedOrder` |
| `plan.deliveries()` | each slice, with the orders that get its plays |
| `plan.shortfalls()` | the orders that are short, and by how much |
| `plan.sellable(target)` | the most that a new order could get at no signed order's cost |
| `forecast.unknown_names(targets)` | the shows and countries that may be misspelled |

## What's proved

For all inputs, whenever the library gives an answer:
- A slice's forecast is its downloads times their episodes' breaks, and no slice is left out or counted twice.
- No slice is assigned more plays than its forecast.
- Nobody receives plays outside their target, or more than they ordered. Counts are whole and never negative, by their type.
- If an order is short, every other way of delivering that gives it more gives fewer plays to an order of equal or higher priority.
- The shortfalls are exactly the orders whose deliveries add up to less than they ordered, each with the difference.
- What's called sellable can be delivered while every signed order keeps its planned total. No more can, unless the answer is 2^63 - 1.

## What's only tested

- That planning finishes and doesn't crash. Indexes and sums that aren't proved safe are checked at run time.
- The refusal of repeated, unknown or oversized forecast rows, and that other forecasts are accepted.
- That ties go to the order that's listed first.
- The whole command: reading and writing CSV, weeks as text, warnings and exit codes.

The tests also compare the library with two independent models on small inputs, and audit the built command's plan for 26,000 slices and 1,000 orders.

Time grows at least with the slices times the orders. Measured by hand on a sold-out network with 5,000 orders, 104,000 slices took about 4 seconds and 100 MB, and 520,000 slices about a minute and 500 MB.
