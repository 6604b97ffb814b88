# Notes

## Rules that must always hold
1. No slice is assigned more plays than its forecast.
2. Nobody receives plays outside their target.
3. Every count is whole and never negative, and nobody receives more plays than they ordered.
4. An order is short, or a paced order's week is behind, only when no rearrangement under the ceilings could help without costing an order served before it some of its total or of its plays toward a goal. A week also yields to its own order's earlier goals.
5. Every order that is short is reported, with exactly the plays that it lacks.
6. What is called sellable, even or not, can be sold at no such cost to any signed order, and no more than that can. That includes the `total` of `sellable --by-week`.
7. No answer of the command comes from a forecast that has alike names for a show, a country or a show's episode. README.md says which names are alike.
8. The host is warned of a target's weeks exactly when none of them is forecast.
9. No paced order gets more in a week than that week's ceiling.
10. Nothing is paced over no weeks or more than 104, by the command or the library.
11. Each week's row of `sellable --by-week` agrees with `sellable` for that week alone.
12. `sellable --by-week` lists every forecast week that was asked for once, in order, and no other week.
13. A file is refused if any cell has a line break in it and begins or ends with a comma, which is how ditto marks hide one row in another. No other cell is refused for ditto marks, so other stray quotes can still lose a row.
14. A link to outside the folder is never read, and every refusal is one line, with one exception. If an absolute link to outside passes for one within the folder, as README.md describes, the runtime prints a line of its own before the refusal. The command doesn't get to see its working folder, which would tell the two apart.

## Other rules
- One download carries one play in each break, so 1,000 downloads of an episode with 3 breaks are a forecast of 3,000 plays.
- Orders of equal priority are filled as they're listed, and not pro rata.
- For now there's no frequency cap.
- Catch-up plays take all the spare plays that their ceilings allow, earliest first, before they move anyone aside.
- `pacing` is read exactly, apart from the spaces and tabs around it, so `Even` and `even + 25%` are refused. A leeway may have leading zeros.
- `sellable --by-week` makes one plan for the whole sheet. It's refused together with `--even`, before any file is read.
- The times and memory in README.md are acceptable for networks of those sizes. Checks of the input mustn't add noticeably to them.
- An order takes spare plays from the earliest week first, and within a week by the names of shows and then countries. So does one that is moved aside. The order of the forecast's rows makes no difference.
- A plan lists its slices in that same order. A slice's orders, and the shortfalls, come by priority and then as they were listed.
- A plan ignores today's date. To plan again partway through, remove the past weeks and lower each order by what it has had.
- Names are compared exactly, case included, once the spaces around them are dropped. That covers line breaks and every Unicode space, in a cell, a list or an option.
- In telling whether names are alike, case is folded in full, so `Straße` and `STRASSE` are alike, and Turkish `Işık` and `IŞIK` aren't. A tab or a line break is a kind of space. The zero-width spaces are U+200B, U+2060 and U+FEFF, and one of them alone doesn't make a gap.
- A refusal of alike names gives the line on which each one's first row starts. If there are several faults, it reports just one.
- A target may name a show or a country that has no forecast. It gets no plays there, and the command warns of the name.
- Each different name, week or range gets one warning, with the first target that gives it: its shows, then its countries, then its weeks. Orders come as they're listed, and then the options. A range of one week, such as `2027-W09..2027-W09`, is that week.
- Input is refused if it repeats an episode, an order's id, or an episode's forecast for a slice, or forecasts an episode whose breaks aren't listed.
- The command refuses a show or a country whose name is blank or has a semicolon, in a file or an option, since no order could list it.
- It also refuses a name, an id or an advertiser with a control character in it, other than a tab or a line break. A warning is always one line.
- A file has to have all of its columns but `pacing`, in any order. One that's used, `pacing` included, is refused by its heading if it's there twice, leaving aside the spaces and tabs around it, and even if there are no rows. Other columns are ignored however often their headings repeat, but orders.csv is refused if a heading is the same as `pacing` or alike to it, by the rules for names, and isn't `pacing` with only spaces and tabs around it. That holds even beside a real `pacing` column, or with no orders. The refusal gives the first such heading.
- In looking for ditto marks, a line break is LF or CR LF, and headings are cells too. Dittos are reported ahead of a file's bad cells and missing columns.
- A file that's a link to somewhere outside its folder is refused unread, by its name and as such a link. So is one that leaves the folder on its way, even if it comes back, as `../in/good.csv` does from in/.
- The whole forecast may come to at most 2^63 - 1 plays.
- In the output, a name that a spreadsheet would run as a formula gets a ' before it.
