# avails

`avails` is a terminal command that tells a film distributor's sales team what it can still sell. It
starts from the rights that the distributor owns, takes away the grants and the holdbacks, and reports
what remains by territory, language, medium and date. It names the contracts that block the rest, and
it can also say which titles could be sold in a proposed deal.

- A **right** is the use of a title in one country, in one language and in one medium, such as
  television or streaming, on one day.
- A **grant** is a sale of rights that has already been made to a buyer. An **exclusive** grant shuts
  out all other buyers. A **nonexclusive** grant leaves room for more nonexclusive sales, but rules
  out an exclusive one.
- A **holdback** is a promise to keep rights off the market for a time.
- A **window** is a run of days on which the answer stays the same.

## A first report
You keep your catalog in a folder of five CSV files, which any spreadsheet can save. The files below
are in [example/](example), so you can run these commands from the top of this project, and then copy
that folder to start your own.

names.csv declares every title, country, language and medium that the other files may use.

    $ cat example/names.csv
    kind,name
    title,Night Ferry
    title,Salt Orchard
    country,Austria
    country,Belgium
    country,France
    country,Germany
    country,Luxembourg
    country,Netherlands
    country,Switzerland
    country,Canada
    language,Dutch
    language,French
    language,German
    medium,theatrical
    medium,television
    medium,streaming

groups.csv gives names to groups of countries.

    $ cat example/groups.csv
    group,members
    Benelux,Belgium; Netherlands; Luxembourg
    DACH,Germany; Austria; Switzerland
    Francophone,France; Belgium; Luxembourg; Switzerland; Canada
    Europe,Benelux; DACH; France

owned.csv lists the rights that you own, and the contracts by which you got them.

    $ cat example/owned.csv
    contract,title,territories,languages,media,start,end
    A-1,Night Ferry,Europe,all,all,2027-01-01,2033-12-31
    A-2,Salt Orchard,all except France,French,television; streaming,2026-06-01,perpetual

grants.csv lists what you have sold, and to whom.

    $ cat example/grants.csv
    contract,buyer,type,title,territories,languages,media,start,end
    G-1,Polder Play,exclusive,Night Ferry,Belgium,all,streaming,2027-07-01,2029-06-30
    G-2,Alpen TV,nonexclusive,Night Ferry,DACH,German,television,2028-01-01,2028-12-31
    G-3,Maple Screen,exclusive,Salt Orchard,Canada,French,television; streaming,2027-01-01,2031-12-31

holdbacks.csv lists what you have promised to keep off the market.

    $ cat example/holdbacks.csv
    contract,title,territories,languages,media,start,end
    H-1,Night Ferry,Europe,all,streaming,2027-01-01,2027-06-30

Build the program once, with `stet build -o tmp/avails`. Then `tmp/avails example` prints the whole
report. This command asks only about streaming Night Ferry in the Benelux countries:

    $ tmp/avails example --title "Night Ferry" --territories Benelux --media streaming
    == Night Ferry ==

      Countries: Belgium
        Languages: Dutch; French; German | Media: streaming
          2027-01-01 to 2027-06-30  blocked            H-1 (holdback)
          2027-07-01 to 2029-06-30  blocked            G-1 (exclusive to Polder Play)
          2029-07-01 to 2033-12-31  available

      Countries: Luxembourg; Netherlands
        Languages: Dutch; French; German | Media: streaming
          2027-01-01 to 2027-06-30  blocked            H-1 (holdback)
          2027-07-01 to 2033-12-31  available

The holdback H-1 blocks all three countries for the first half of 2027. Polder Play then has Belgium
to itself for two years. The rest can be sold until the end of 2033, when contract A-1 runs out.

## Reading the report
| A window that's | Means |
|-|-|
| available | It can be sold, exclusively or not. |
| nonexclusive only | A nonexclusive grant rules out an exclusive sale, or it isn't owned exclusively. |
| in part only | Some of the group's countries can be sold, but not the whole group. |
| blocked | It's granted exclusively, or held back. |
| not shown | It isn't owned. |

Whatever its status, a window says `not owned exclusively` if any of its countries is owned, but only
nonexclusively.

These options narrow the report: `--title` (which can be repeated), `--territories`, `--languages`,
`--media`, `--from` and `--to`. Their lists and dates are written as they are in the files.

`--by group` says when each group can be sold as a whole:

    $ tmp/avails example --title "Night Ferry" --territories Benelux --media streaming --by group
    == Night Ferry ==

      Groups: Benelux
        Languages: Dutch; French; German | Media: streaming
          2027-01-01 to 2027-06-30  blocked            H-1 (holdback)
          2027-07-01 to 2029-06-30  in part only       G-1 (exclusive to Polder Play)
          2029-07-01 to 2033-12-31  available

It leaves out the countries that are in none of the groups shown, even if they can be sold. The report
by country has them.

## Writing the files
The files are comma-separated UTF-8. All five must be there, even if only with their header row.
Columns may be in any order, and others that have a heading are ignored.

| File | Columns |
|-|-|
| names.csv | kind (`title`, `country`, `language` or `medium`), name |
| groups.csv | group, members |
| holdbacks.csv | contract, title, territories, languages, media, start, end |
| grants.csv | the same, and buyer, type (`exclusive` or `nonexclusive`) |
| owned.csv | the same as holdbacks.csv, and optionally type |

- Every title, country, language and medium has to be in names.csv, so that a misspelled holdback
  can't go unnoticed. Case and extra spaces don't matter.
- Territories, languages, media and a group's members are lists, such as `Benelux; Canada`, `all` or
  `Europe except France; DACH`. Everything after `except` is left out. `all` means all those in
  names.csv, which the report writes as `all listed`. Groups may nest and overlap.
- Dates are written `2027-01-31`, and include both ends. An end may be `perpetual`.
- A row covers every combination of its lists. A contract may have several rows.
- In all five files, anything but blanks under a blank heading is a mistake. So a group's members go
  in one cell. Wholly blank columns are fine, however many.
- In the three files of contracts, a heading with a date written like `2030-01-01` anywhere in it is a
  mistake, since a row may have run into the header. A file with only a header is fine, with or
  without a line break.
- If owned.csv has a type column, every row needs a type. Without it, every row is exclusive. A right
  is owned exclusively on a day if any exclusive row covers it.
- If owned.csv has no type column, an ignored cell that would mean nonexclusive in that column is a
  mistake: head its column `type`. A longer note that has the word in it is still ignored, and so is
  such a cell when there is a type column.

## Contradictions
Lines marked `CONFLICT` under a title give the file, line and rights of each grant that overlaps
another buyer's exclusive grant, overlaps another contract's holdback, goes beyond what's owned, or
is exclusive where the right is owned only nonexclusively. Those contracts still block all that they
cover.

A grant gives way to a holdback with the same contract name, ignoring case and extra spaces. That's
no conflict, but both block, and both are named.

## Leaving out windows that are too short to sell
`--min-days N` gives the fewest days that can be sold, from 1 to 100000. The report then leaves out
each `available` or `nonexclusive only` window of fewer than N days, unless it's part of an unbroken
run of such windows that has N days or more. One license could span that run, though perhaps only a
nonexclusive one.

- Both ends count, and days outside `--from` and `--to` don't. What ends in `perpetual` is always long
  enough.
- `blocked` and `in part only` windows stay, and so do conflicts. `--min-days 1` leaves out nothing.
- The headings are the same, but one with no window left goes. A title with none left says
  `No owned rights to show.`

## Checking a deal
`--sell exclusive` or `--sell nonexclusive` gives each title a yes or no, in place of its windows. The
deal is every combination of `--territories`, `--languages` and `--media`, on every day from `--from`
to `--to`. A list that's left out means all, and without `--to` the deal is perpetual. It needs
`--from`, and can't be used with `--by group` or `--min-days`.

    $ tmp/avails example --sell exclusive --territories Benelux --languages French \
        --media streaming --from 2028-01-01 --to 2029-12-31
    == Night Ferry ==

      NO
        G-1 (exclusive to Polder Play) at grants.csv:2
          in Belgium | French | streaming | 2028-01-01 to 2029-06-30
        Only in: Luxembourg; Netherlands
        Shorter: 2029-07-01 to 2029-12-31
        Later: 2029-07-01 to 2031-07-01

    == Salt Orchard ==

      YES

    Can be sold: 1 of 2
      Salt Orchard

These stand in a deal's way: any holdback, an exclusive grant, and what's `not owned`. For an exclusive
deal, so do a nonexclusive grant and what's `not owned exclusively`. Each is shown with the rights that
it takes from the deal. Then come the counteroffers that there are, each of which changes one thing:

| Counteroffer | Is |
|-|-|
| Only in | All of the deal's countries in which the rest of it can be sold. |
| Shorter | The longest run of the deal's days on which it can be sold. The earliest wins a tie. |
| Later | The earliest later start for the same number of days. A perpetual deal stays perpetual. |

To ask for a counteroffer that ends in `perpetual`, leave out `--to`.

For a renewal, add `--buyer NAME`. That buyer's own grants aren't in the way, and those that share a
right with the deal are shown as `Already sold`. Holdbacks still are in the way, even in that buyer's
contracts. Case and extra spaces don't matter, and the name may be new.

Conflicts are shown as in the report, and a `NO` doesn't change the exit code.

## Publishing a new catalog
To publish a new catalog, make the folder a link, and switch it from one whole copy to another. A run
that's under way gives the answer of one of the copies, or exits with 2 and no report. Nothing outside
the folder is read.

## Exit codes
The exit code is 0 for a report, 1 for a report with conflicts, and 2 if a file or an option is
wrong or the report couldn't be written. A closed pipe, as after `| head`, ends it quietly with 141.

## Limits
- The windows show an exclusive grant as blocked, even for its own buyer. Two grants to one buyer
  never contradict each other, and `--buyer` gets past them all. So each stand-in for a buyer or a
  contract needs its own name, such as `TBD 1` and `TBD 2`.
- Cells may have line breaks, so stray quotes are found by counting commas. That can miss a row when
  both quotes fall in rows that also lack cells, or when one falls in a row that's too short to have
  all the required cells.
- Other columns with headings are ignored, whatever they say. So members under a heading such as
  `member 2` aren't in the group, and `shared` under `exclusivity` leaves an owned row exclusive.
- A row that ran into the header is found only by a date written like `2030-01-01`. One with no such
  date can be missed, and so can the only row of names.csv or groups.csv.
- Files that are edited during a run may be read half old and half new. So may files that are
  themselves links, if they're switched back and forth between places inside the folder.
- A file that was cut short is accepted if what's left is valid, such as a group with fewer members.
- A group after `except` is accepted if it takes anything away, even if it's partly outside the list.
- An invisible character can make a name a different one, and the Turkish `İ` doesn't match `i`.
- A group's window names every contract in its way, however many there are.

## What's proved, and what's tested
When something is *proved*, the compiler has checked that it holds for every possible catalog. When
it's *tested*, it has been tried on many examples, and a case that nobody tried could still go wrong.

The working out of the answers is proved. Once your contracts have been read, the program never offers
a right that you don't own, that's held back or that's granted exclusively, and it loses nothing that
you could sell. It finds every contradiction between contracts. Its yes or no to a deal is right, and
each counteroffer can be sold.

Reading your files and your command is proved only in part, and printing the answers is only tested.
The tests compare the printed answers for hundreds of random catalogs with a separate calculation. No
proof can tell whether the files match your signed contracts, and [Limits](#limits) lists the mistakes
in them that can go unnoticed.

### In detail
The proofs cover each run that finishes. They take as given the cells, names and dates that were read
from the files and the command line.

**The subtraction.** For a title's rows, and every country or group, language, medium and day that's
asked about:
- Nothing unowned, held back or granted exclusively is offered, and nothing that's under a
  nonexclusive grant or owned only nonexclusively is offered exclusively.
- Everything that can be sold is offered, and exclusively if it can be.
- A group is offered only in a way that each of its countries can be sold.
- A window has exactly the grants and holdbacks that cover it, and knows whether all of its
  countries are owned, and whether any is owned only nonexclusively.

**Scraps,** the windows that are picked for `--min-days N` to leave out:
- An `available` or `nonexclusive only` window is a scrap if, and only if, no license that's long
  enough could include any of its days. The license has to fall within `--from` and `--to`, and be
  sellable in all of the window's countries. A nonexclusive one counts, so an `available` window that
  stays may still be too short for an exclusive sale.
- A window is never a scrap if it's `blocked`, `in part only` or perpetual, or has N days or more.
  With `--min-days 1` there are no scraps.

**Conflicts.**
- Every pair of a title's rows that contradict each other is found, and no other pair. The rights
  that two rows share are worked out exactly.
- The rights found to be granted without being owned are exactly those, and so are the rights found
  to be granted exclusively while owned only nonexclusively.
- A title has no conflict if, and only if, all of its contracts can be honored. Grants with the same
  buyer's name never contradict each other. A grant gives way to a holdback with the same contract
  name, but still has to be owned on those days.

**Deals.** For a title's rows:
- A deal is found sellable if, and only if, adding it to the grants under a new contract name would
  bring no conflict that names it. Without a buyer, that's just when the subtraction offers all of
  it for that type of sale.
- The rights found to be in the way are exactly those that can't be sold, each with every reason and
  no other. Those found to be already sold are exactly what the buyer's grants share with the deal.
- Each counteroffer can be sold, is found whenever there is one, and is the best of its kind: the most
  countries for `Only in`, the longest and then earliest run for `Shorter`, and the earliest start for
  `Later`.

**Names.**
- A list stands for just what its names cover, less what comes after `except`. It's refused if it
  has an undeclared name, an exception that takes nothing away or nothing left, and otherwise it's
  accepted once it has been split into names.
- The names chosen to print for a set stand for exactly that set, by the same rule. So a group
  that's only partly in it is never named without its exceptions.
- Options that are accepted ask about just the titles, countries or whole groups, languages, media
  and days that they name. A deal has just those rights, and the type and buyer that were given.
- `--min-days` is taken as given, is 1 if it's left out, and is never accepted with `--sell`.

**Reading.** That every row of your files counts is only proved in part, as follows. Stray quotes or
a missing line break can still hide a row: see Limits.
- None of the three files of contracts is left unread.
- A file that's accepted was read to its end, and each row that was found in it was looked at, unless
  all of its cells are blank. If looking at a row ends in a mistake, the file isn't accepted.
- A grant or an owned row is taken as exclusive or nonexclusive only if its type says so. But if
  owned.csv has no column headed `type`, every row that's accepted is exclusive.
- A contract's row that's accepted is added to its own title, with its line and the contract,
  countries, languages, media and dates in its cells, and disturbs no other row.
- If reading a file fails, or a row or an option is refused, no report is printed.
- The folder is opened at most once. That all five files then come from it is only tested.

**Only tested:**
- Reading the command line, splitting files into cells and lists into names, finding a cell by its
  heading, reading dates, and deciding that two spellings are the same name, contract or buyer. The
  proofs take those as given.
- The check for stray quotes, that a row that's looked at is either added or refused, and that an
  empty required cell is refused.
- The checks for text under a blank heading, a type under another heading and a date in a heading, and
  that emptying the headings of spaces changes nothing else in a file.
- That an answer is one copy's, and that links out of the folder are refused. Simulated runs have a
  new copy published before each file operation in turn, and a script switches a real link nonstop.
- Reading a row's buyer, and which file's rows are owned, granted or held back.
- Declaring the names and groups from their files, with nested groups in the right order.
- That good files and options are accepted, and that bad ones are refused for reasons other than a
  list's names.
- Passing each title's rows to the subtraction or the check of a deal, laying out its answers and
  conflicts in order and under the right headings, writing names and dates, and the exit code.
- That the report leaves out just the scraps for that N and their empty headings, and changes no other
  line.
- How what a deal or a grant lacks is split into lines, and that the shortcuts for speed change none of
  those lines.
- The list of titles that can be sold.

For most of those, a test reads the printed report back and compares it, right by right and day by day, with
a separate model. Its 416 random catalogs have three titles, nested groups, perpetual ends and up to
250 countries, 130 languages or 70 media, and half have types in owned.csv. They're run with and
without random options. Another 218 are asked 1,036 random deals, for which the model tries every
counteroffer. For one title of each deal, the test also asks for the printed counteroffers, and adds
the deal to grants.csv to see its conflicts. And 150 are run with `--min-days`, for which the model
tries every license. Each window that's left is also looked for in the report without it.

**Checked as it runs:** a row or a conflict always covers some right, and a printed list of countries,
languages or media is never empty. Only a bug could break that, and the program would stop.

## Speed
A catalog of 2,000 titles with 100,000 grants over 250 countries, 40 languages and 8 media takes
about 3 seconds and 65 MB, or 16 seconds and 270 MB with `--by group`, when each title's later years
are owned only nonexclusively.

Memory goes by the largest title, which there has 2,000 grants and prints over 100 MB
by group. Each window names every contract in its way, so twice as many grants on one title take four
times the output, time and memory. Checking a deal against all 2,000 titles takes 1 or 2 seconds and
40 MB. `--min-days` makes little difference to the time or the memory.

With an owned row for each of the 250 countries and 50 worldwide grants on each title, a small deal
takes about 2 seconds, or 5 if every grant has a conflict.
