# avails

Reports what a film distributor can still sell. It subtracts grants and holdbacks from the rights
owned, by territory, language, medium and date, and names the contracts that block the rest.

    stet build -o tmp/avails
    tmp/avails example

Options narrow the report: `--title` (which can be repeated), `--territories`, `--languages`,
`--media`, `--from` and `--to`.

    $ tmp/avails example --title "Night Ferry" --territories Benelux --media streaming
    == Night Ferry ==

      Countries: Belgium
        Languages: Dutch; French; German | Media: streaming
          2027-01-01 to 2027-06-30  blocked            H-1 (holdback)
          2027-07-01 to 2029-06-30  blocked            G-1 (exclusive to Polder Play)
          2029-07-01 to 2033-12-31  available

      Countries: Luxembourg; Netherlands
        Languages: Dutch; French; German | Media: streaming
          2027-01-01 to 2027-06-30  blocked            H-1 (holdback)
          2027-07-01 to 2033-12-31  available

`--by group` says when each group can be sold as a whole:

    $ tmp/avails example --title "Night Ferry" --territories Benelux --media streaming --by group
    == Night Ferry ==

      Groups: Benelux
        Languages: Dutch; French; German | Media: streaming
          2027-01-01 to 2027-06-30  blocked            H-1 (holdback)
          2027-07-01 to 2029-06-30  in part only       G-1 (exclusive to Polder Play)
          2029-07-01 to 2033-12-31  available

| A window that's | Means |
|-|-|
| available | It can be sold, exclusively or not. |
| nonexclusive only | A nonexclusive grant rules out an exclusive sale. |
| in part only | Some of the group's countries can be sold, but not the whole group. |
| blocked | It's granted exclusively, or held back. |
| not shown | It isn't owned. |

## The files
The folder holds five comma-separated UTF-8 files, as [example/](example) does. All five must be
there, even if only with their header row. Columns may be in any order, and others are ignored.

| File | Columns |
|-|-|
| names.csv | kind (`title`, `country`, `language` or `medium`), name |
| groups.csv | group, members |
| owned.csv, holdbacks.csv | contract, title, territories, languages, media, start, end |
| grants.csv | the same, and buyer, type (`exclusive` or `nonexclusive`) |

- Every title, country, language and medium has to be in names.csv, so that a misspelled holdback
  can't go unnoticed. Case and extra spaces don't matter.
- Territories, languages, media and a group's members are lists, such as `Benelux; Canada`, `all` or
  `Europe except France; DACH`. Everything after `except` is left out. `all` means all those in
  names.csv, which the report writes as `all listed`. Groups may nest and overlap.
- Dates are written `2027-01-31`, and include both ends. An end may be `perpetual`.
- A row covers every combination of its lists. A contract may have several rows.

## Contradictions
Lines marked `CONFLICT` under a title give the file, line and rights of each grant that overlaps
another buyer's exclusive grant, overlaps a holdback, or goes beyond what's owned. Those contracts
still block all that they cover.

The exit code is 0 for a report, 1 for a report with conflicts, and 2 if a file or an option is
wrong or the report couldn't be written.

## What's proved, and what's tested
Given a title's rows as they were read, the subtraction is proved for every country or group,
language, medium and day that it's asked about:
- Nothing unowned, held back or granted exclusively is offered, and nothing under a nonexclusive
  grant is offered exclusively.
- Everything that can be sold is offered, and exclusively if it can be.
- A group is offered only in a way that each of its countries can be sold.
- A window has exactly the grants and holdbacks that cover it.

Reading the files and options, expanding groups, flagging conflicts and wording the report
(including its note "not owned in every country") are only tested. One test reads the printed
report back, and compares it day by day with a separate model, on 150 random sets of contracts.

2,000 titles with 100,000 grants over 250 countries, 40 languages and 8 media take about 2 seconds
and 100 MB, or 11 seconds with `--by group`.
