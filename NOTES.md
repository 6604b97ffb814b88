# Notes

## Rules that must always hold
1. No slice is assigned more plays than its forecast.
2. Nobody receives plays outside their target.
3. Every count is whole and never negative, and nobody receives more plays than they ordered.
4. An order is short, or a paced order's week is behind, only when no rearrangement under the ceilings could help without costing an order served before it some of its total or of its plays toward a goal. A week also yields to its own order's earlier goals.
5. Every order that is short is reported, with exactly the plays that it lacks.
6. What is called sellable, even or not, can be sold at no such cost to any signed order, and no more than that can. That includes the `total` of `sellable --by-week`.
7. No answer of the command comes from a forecast that has alike names for a show, a country or a show's episode. README.md says which names are alike.
8. The host is warned of a target's weeks exactly when none of them is forecast.
9. No paced order gets more in a week than that week's ceiling.
10. Nothing is paced over no weeks or more than 104, by the command or the library.
11. Each week's row of `sellable --by-week` agrees with `sellable` for that week alone.
12. `sellable --by-week` lists every forecast week that was asked for once, in order, and no other week.
13. A file is refused if any cell has a line break in it and begins or ends with a comma, which is how ditto marks hide one row in another. No other cell is refused for ditto marks, so other stray quotes can still lose a row.
14. A link to outside the folder is never read, and every refusal is one line, with one exception. If an absolute link to outside passes for one within the folder, as README.md's limits describe, the runtime prints a line of its own before the refusal. The command doesn't get to see its working folder, which would tell the two apart.

## Other rules

### Plans and reports
- Catch-up plays take all the spare plays that their ceilings allow before they move anyone aside.
- A plan ignores today's date. To plan again partway through, remove the past weeks and lower each order by what it has had.
- The shortfalls come by priority, and then as the orders were listed.
- In the output, a name that a spreadsheet would run as a formula gets a ' before it.
- The times and memory in README.md are acceptable for networks of those sizes. Checks of the input mustn't add noticeably to them, and `sellable --by-week` makes one plan for the whole sheet.

### Names
- The spaces around a name are dropped, in a cell, a list or an option, and what's left is compared exactly. Tabs, line breaks and every Unicode space count as spaces.
- In telling whether names are alike, case is folded in full, so `Straße` and `STRASSE` are alike, and Turkish `Işık` and `IŞIK` aren't. The zero-width spaces are U+200B, U+2060 and U+FEFF, and one of them alone doesn't make a gap.
- The command refuses a name, an id or an advertiser with a control character in it, other than a tab or a line break. It also refuses a show or a country that's blank or has a semicolon, in a file or an option, since no order could list it.

### Cells and headings
- A `pacing` cell and the headings are read exactly, apart from the spaces and tabs around them. So `Even` and `even + 25%` are refused, and so is the heading `pacing` with any other kind of space around it. A leeway may have leading zeros.
- A file has to have all of its columns but `pacing`. Its headings are checked even if it has no rows, and a misspelled `pacing` is refused even beside the real one, though only in orders.csv.
- In looking for ditto marks, a line break is LF or CR LF, and headings are cells too.

### Refusals and warnings
- Only one fault is reported. `--by-week` with `--even` is refused before any file is read. Within a file, the first misspelled `pacing` heading comes first, then ditto marks, a used heading that's there twice, a missing column or a bad cell, and alike names.
- A refusal gives the heading that's misspelled or repeated, the line on which each alike name's first row starts, or the file that's a link to outside.
- A link is to outside the folder if it leaves on its way, even if it comes back, as `../in/good.csv` does from in/.
- Each different name, week or range that has no forecast gets one warning of one line, with the first target that gives it: its shows, then its countries, then its weeks. Orders come as they're listed, and then the options. A range of one week, such as `2027-W09..2027-W09`, is that week.
