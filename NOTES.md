# Notes

## Rules that must always hold
1. I'm never offered a right that we don't own, that's held back or that's granted exclusively,
   even for a day.
2. I'm never offered an exclusive sale of a right that has a nonexclusive grant, or that we don't own
   exclusively, even for a day. It's still offered nonexclusively, unless something blocks it.
3. A group never looks wholly available when one of its countries isn't.
4. Nothing that I could sell is missing from the report, though `--by group` leaves out the countries
   that are in none of the groups shown. With `--min-days N`, I can sell a license of N days or more,
   or a perpetual one, that falls within `--from` and `--to`. Each window that could be part of one
   is shown whole, with its status and reasons.
5. The report names every contract that's in my way, and no other. A `NO` shows every right of the
   deal that can't be sold, with every reason, and nothing else as in the way.
6. A title has no conflict if, and only if, its contracts can all be honored, where a grant gives way
   to its own contract's holdback. Those that contradict each other are flagged, and each still blocks
   what it covers.
7. A title gets `YES` if, and only if, adding the deal to the grants under a new contract name would
   bring no conflict that names it. Without `--buyer`, its buyer is new too.
8. Every counteroffer gets `YES` when I ask for it, and there's none with more countries, a longer
   run or an earlier start.
9. Every row with anything in it counts, or stops the report, apart from the limits in README.md on
   stray quotes and on rows that run into the header. These never free a right, but stop the report,
   whichever titles I ask about: a missing file, a misspelled name, text under a blank heading, an
   ignored `nonexclusive` in an owned.csv with no type column, and a date in a heading of a file of
   contracts.
10. An answer never mixes the files of two folders, and nothing outside the folder is read.

Rules 1, 2 and 6 have one exception: with `--buyer`, that buyer's own grants aren't in a deal's way.
Holdbacks still are, even in that buyer's contracts.

## Other rules
The report:
- Without `--from`, past windows are shown too. The report never depends on today's date.
- `--by group` shows only the groups that lie wholly within `--territories`. It's an error if there
  are none.
- With `--by group`, `--min-days` counts the days on which the whole group can be sold. So a short
  window goes even if it's next to one that's `in part only`. The report by country still has it for
  the countries that can be sold for longer.
- `not owned exclusively` is a window's last reason.

Conflicts:
- A title's conflicts are all shown, even if the options leave out the rights that they're about.
  Those of titles that `--title` leaves out aren't, but every row is still checked for mistakes.
- A grant has to be owned even on the days that its own contract holds it back. Giving way excuses
  it from that one holdback, and from nothing else.
- A holdback of something that isn't owned is no conflict.
- `grants what isn't owned exclusively` comes after the title's other conflicts.
- Countries that lack the same rights may get separate lines, depending on how their owned rows
  divide the languages and media. Whether those rows are exclusive never splits a line for what
  isn't owned.

Deals:
- `--sell` is an error if names.csv has no country, no language or no medium, since the deal would
  cover nothing.
- An end of 9999-12-31 means perpetual, in a file or a deal. `Later:` is left out if it would end
  after that.
- A perpetual run is always the longest, so `Shorter:` prefers it to any that ends.
- Each part of a deal that isn't owned repeats its `not owned` line, and is never also called
  `not owned exclusively`.

The files:
- An empty cell in a required column is an error, and so is a list that covers nothing. A row of
  empty cells is skipped.
- Every row needs as many cells as the header, even if they're empty. No two columns may have the
  same name, even if they're ignored. A heading that's empty or only spaces is blank, and is no name.
- A date in a heading is known by its form, so `2030-02-30` is refused there too.
- A line break in a cell counts as a space, so it doesn't separate the names of a list.
- A cell or a heading with a line break is refused if it has as many commas as a row needs: one in
  names.csv and groups.csv, six in owned.csv and holdbacks.csv, and eight in grants.csv. Two stray
  quotes could otherwise hide a row. A real note like that has to be put on one line.
- Each name after `except` has to take away something that's still left. `Europe except France;
  Canada` and `all except Europe; France` are refused, since the last name was probably to be added.
- A group has one row, and can't contain itself or share a country's name. Only a title may be
  named `all` or `all listed`, or have a semicolon or the word `except` in it.
- A file that's a link to somewhere outside the folder is refused. So is a folder that I'm not
  allowed to list.
- Mistakes are reported for the first file that has any. Those in groups.csv may come one at a time.
