# Notes

## Rules that must always hold
1. I'm never offered a right that we don't own, that's held back or that's granted exclusively,
   even for a day.
2. A right with a nonexclusive grant is offered for more nonexclusive sales, and never for an
   exclusive one.
3. Nothing that I could sell is missing from the report. With `--min-days N`, I can sell a license of
   N days or more, or a perpetual one, that falls within `--from` and `--to`. `--by group` leaves
   out the countries that are in none of the groups shown.
4. A group never looks wholly available when one of its countries isn't.
5. The report names every contract that's in my way, and no other.
6. A misspelled name or a missing file never frees a right: it stops the report.
7. Contracts that contradict each other are flagged, and each still blocks what it covers.
8. I'm never offered an exclusive sale of a right that we don't own exclusively, alone or in a
   group, even for a day. It's still offered nonexclusively, unless something blocks it.
9. A title has no conflict if, and only if, its contracts can all be honored. A grant gives way to
   its own contract's holdback.
10. Every row with anything in it counts, or stops the report, apart from the limits in README.md on
    stray quotes and on rows that run into the header.
11. A title gets `YES` if, and only if, adding the deal to the grants under a new contract name would
    bring no conflict that names it. Without `--buyer`, its buyer is new too.
12. Every counteroffer gets `YES` when I ask for it, and there's none with more countries, a longer
    run or an earlier start.
13. A `NO` shows every right of the deal that can't be sold, with every reason, and nothing else as
    in the way.
14. Every window that's shown with `--min-days` has the same dates, status and reasons as without it.
15. `--min-days N` never leaves out a window of N days or more, and `--min-days 1` changes nothing.
16. Each of these stops the report, whichever titles I ask about: text under a blank heading, an
    ignored `nonexclusive` in an owned.csv with no type column, and a date in a heading of a file of
    contracts.
17. An answer never mixes the files of two folders, and nothing outside the folder is read.

Rules 1, 2 and 7 have one exception: with `--buyer`, that buyer's own grants aren't in a deal's way.
Holdbacks still are, even in that buyer's contracts.

## Other rules
- Without `--from`, past windows are shown too. The report never depends on today's date.
- A title's conflicts are all shown, even if the options leave out the rights that they're about.
  Those of titles that `--title` leaves out aren't, but every row is still checked for mistakes.
- `--by group` shows only the groups that lie wholly within `--territories`. It's an error if there
  are none.
- With `--by group`, `--min-days` counts the days on which the whole group can be sold. So a short
  window goes even if it's next to one that's `in part only`. The report by country still has it for
  the countries that can be sold for longer.
- `--sell` is an error if names.csv has no country, no language or no medium, since the deal would
  cover nothing.
- An end of 9999-12-31 means perpetual, in a deal too. `Later:` is left out if it would end after that.
- A perpetual run is always the longest, so `Shorter:` prefers it to any that ends.
- Each part of a deal that isn't owned repeats its `not owned` line.
- A grant has to be owned even on the days that its own contract holds it back. Giving way excuses
  it from that one holdback, and from nothing else.
- A holdback of something that isn't owned is no conflict.
- `not owned exclusively` is a window's last reason, and `grants what isn't owned exclusively` comes
  after the title's other conflicts. Neither is said of a right that isn't owned at all.
- How a right is owned doesn't split or add to the flags for what isn't owned.
- An empty cell in a required column is an error, and so is a list that covers nothing. A row of
  empty cells is skipped.
- Every row needs as many cells as the header, even if they're empty. No two columns may have the
  same name, even if they're ignored. A blank heading is no name.
- A date in a heading is known by its form, so `2030-02-30` is refused there too.
- A line break in a cell counts as a space, so it doesn't separate the names of a list.
- A file that's a link to somewhere outside the folder is refused. So is a folder that I'm not
  allowed to list.
- A cell or a heading with a line break is refused if it has as many commas as a row needs: one in
  names.csv and groups.csv, six in owned.csv and holdbacks.csv, and eight in grants.csv. Two stray
  quotes could otherwise hide a row. A real note like that has to be put on one line.
- Each name after `except` has to take away something that's still left. `Europe except France;
  Canada` and `all except Europe; France` are refused, since the last name was probably to be added.
- A group has one row, and can't contain itself or share a country's name. Only a title may be
  named `all` or `all listed`, or have a semicolon or the word `except` in it.
- Mistakes are reported for the first file that has any. Those in groups.csv may come one at a time.
