// Runs the whole command with --min-days, on a simulated machine.
import server/scenarios { CommandResult }
import ./fixtures { Files, columns, grant_columns, nested_groups, refusal }

test "a gap between two sales is left out" with scenarios {
  grants = """
    {grant_columns}
    G-1,Night Ferry,all,all,all,2027-01-01,2028-06-30,Kino,exclusive
    G-2,Night Ferry,all,all,all,2028-07-15,2030-12-31,Alpen TV,exclusive
    """
  stdout = """
    == Night Ferry ==

      Countries: Lowlands; France
        Languages: Dutch; French | Media: television; streaming
          2027-01-01 to 2028-06-30  blocked            G-1 (exclusive to Kino)
          2028-07-15 to 2030-12-31  blocked            G-2 (exclusive to Alpen TV)
          2031-01-01 to 2035-12-31  available

    """
  options = "--title 'Night Ferry' --min-days 90"
  expect Files { grants }.run(options) == CommandResult { stdout }
}

test "both ends of a window count, and so does a leap day" with scenarios {
  owned = """
    {columns}
    A-1,Night Ferry,all,all,all,2028-02-01,2029-02-28
    """
  grants = "{grant_columns}\nG-1,Night Ferry,all,all,all,2028-03-01,2029-01-31,Kino,exclusive"
  stdout = """
    == Night Ferry ==

      Countries: Lowlands; France
        Languages: Dutch; French | Media: television; streaming
          2028-02-01 to 2028-02-29  available
          2028-03-01 to 2029-01-31  blocked            G-1 (exclusive to Kino)

    """
  options = "--title 'Night Ferry' --min-days 29"
  expect Files { owned, grants }.run(options) == CommandResult { stdout }
}

test "a perpetual window stays, and so does a blocked day" with scenarios {
  owned = """
    {columns},type
    A-1,Night Ferry,all,all,all,2027-01-01,perpetual,nonexclusive
    """
  holdbacks = "{columns}\nH-1,Night Ferry,all,all,all,2027-03-01,2027-03-01"
  stdout = """
    == Night Ferry ==

      Countries: Lowlands; France
        Languages: Dutch; French | Media: television; streaming
          2027-03-01 to 2027-03-01  blocked            H-1 (holdback); not owned exclusively
          2027-03-02 to perpetual   nonexclusive only  not owned exclusively

    """
  options = "--title 'Night Ferry' --min-days 100000"
  expect Files { owned, holdbacks }.run(options) == CommandResult { stdout }
}

test "a heading or a title with no window left goes, and conflicts stay" with scenarios {
  owned = """
    {columns}
    A-1,Night Ferry,Belgium,all,streaming,2027-01-01,2027-12-31
    A-1,Night Ferry,Belgium,all,television,2027-01-01,2027-01-31
    A-1,Night Ferry,France,French,all,2027-05-01,2027-05-14
    A-2,Salt Orchard,Lowlands,all,all,2027-01-01,2027-01-31
    """
  grants = """
    {grant_columns}
    G-1,Salt Orchard,France,French,streaming,2027-01-01,2027-01-10,Kino,exclusive
    """
  stdout = """
    == Night Ferry ==

      Countries: Belgium
        Languages: Dutch; French | Media: streaming
          2027-01-01 to 2027-12-31  available

    == Salt Orchard ==

      CONFLICT: G-1 (exclusive to Kino) at grants.csv:2 grants what isn't owned
        in France | French | streaming | 2027-01-01 to 2027-01-10

      No owned rights to show.

    """
  stderr = "avails: the contracts have 1 contradiction, marked CONFLICT in the report\n"
  options = "--min-days 60"
  expect Files { owned, grants }.run(options) == CommandResult { exit_code: 1, stdout, stderr }
}

test "days before --from don't count" with scenarios {
  grants = "{grant_columns}\nG-1,Night Ferry,all,all,all,2028-01-01,2030-12-31,Kino,exclusive"
  stdout = """
    == Night Ferry ==

      Countries: Lowlands; France
        Languages: Dutch; French | Media: television; streaming
          2028-01-01 to 2030-12-31  blocked            G-1 (exclusive to Kino)
          2031-01-01 to 2035-12-31  available

    """
  options = "--title 'Night Ferry' --from 2027-12-01 --min-days 90"
  expect Files { grants }.run(options) == CommandResult { stdout }
}

test "a group's scraps are left out, and what's in part only stays" with scenarios {
  grants = "{grant_columns}\nG-1,Night Ferry,Lowlands,all,all,2027-02-01,2028-12-31,Kino,exclusive"
  holdbacks = "{columns}\nH-1,Night Ferry,Belgium,all,all,2029-01-01,2029-01-10"
  stdout = """
    == Night Ferry ==

      Groups: Lowlands
        Languages: Dutch; French | Media: television; streaming
          2027-02-01 to 2028-12-31  blocked            G-1 (exclusive to Kino)
          2029-01-01 to 2029-01-10  in part only       H-1 (holdback)
          2029-01-11 to 2035-12-31  available

    """
  options = "--title 'Night Ferry' --by group --min-days 90"
  expect Files { grants, holdbacks }.run(options) == CommandResult { stdout }
}

test "days after --to don't count, even of a perpetual right" with scenarios {
  owned = "{columns}\nA-1,Night Ferry,all,all,all,2027-01-01,perpetual"
  stdout = "== Night Ferry ==\n\n  No owned rights to show.\n"
  options = "--title 'Night Ferry' --to 2027-01-31 --min-days 32"
  expect Files { owned }.run(options) == CommandResult { stdout }
}

test "headings that differ only in their scraps stay apart" with scenarios {
  owned = """
    {columns}
    A-1,Night Ferry,all,all,all,2028-01-01,2028-12-31
    A-2,Night Ferry,France,all,streaming,2027-01-01,2027-01-31
    """
  stdout = """
    == Night Ferry ==

      Countries: Lowlands
        Languages: Dutch; French | Media: television; streaming
          2028-01-01 to 2028-12-31  available

      Countries: France
        Languages: Dutch; French | Media: television
          2028-01-01 to 2028-12-31  available
        Languages: Dutch; French | Media: streaming
          2028-01-01 to 2028-12-31  available

    """
  expect Files { owned }.run("--title 'Night Ferry' --min-days 90") == CommandResult { stdout }
}

test "short windows stay if a long enough license can be sold across them" with scenarios {
  grants = "{grant_columns}\nG-1,Night Ferry,all,all,all,2027-03-02,2028-12-31,Kino,nonexclusive"
  scope = "--title 'Night Ferry' --from 2027-01-01 --to 2027-04-30"
  answer = "== Night Ferry ==\n\n  YES\n\nCan be sold: 1 of 1\n  Night Ferry\n"
  expect Files { grants }.run("{scope} --sell nonexclusive") == CommandResult { stdout: answer }

  stdout = """
    == Night Ferry ==

      Countries: Lowlands; France
        Languages: Dutch; French | Media: television; streaming
          2027-01-01 to 2027-03-01  available
          2027-03-02 to 2027-04-30  nonexclusive only  G-1 (nonexclusive to Kino)

    """
  expect Files { grants }.run("{scope} --min-days 120") == CommandResult { stdout }

  nothing = "== Night Ferry ==\n\n  No owned rights to show.\n"
  expect Files { grants }.run("{scope} --min-days 121") == CommandResult { stdout: nothing }
}

test "--min-days has to be a whole number from 1 to 100000" with scenarios {
  (days, complaint) = each(
    ("0", "must be 1 to 100000"),
    ("-5", "must be 1 to 100000"),
    ("100001", "must be 1 to 100000"),
    ("99999999999999999999", "is out of range"),
    ("1.5", "has to be an integer"),
    ("''", "has to be an integer"),
  )
  expect Files {}.run("--title 'Night Ferry' --min-days {days}")
    == refusal("--min-days {complaint} (see --help)")
}

test "--min-days can't be used with --sell, whatever else is wrong with the deal" with scenarios {
  options = each("--from 2031-01-01 --to 2031-12-31 --min-days 90", "--min-days 1")
  expect Files {}.run("--sell exclusive {options}")
    == refusal("--sell can't be used with --min-days, since a deal has its own dates")
}

test "a run of just N days stays, and one that --to cuts short goes" with scenarios {
  grants = """
    {grant_columns}
    G-1,Night Ferry,France,all,all,2027-02-01,2027-02-28,Kino,nonexclusive
    G-2,Night Ferry,France,all,all,2027-06-01,2027-12-31,Kino,nonexclusive
    """
  holdbacks = """
    {columns}
    H-1,Night Ferry,France,all,all,2027-03-01,2027-05-03
    """
  stdout = """
    == Night Ferry ==

      Countries: France
        Languages: French | Media: streaming
          2027-01-01 to 2027-01-31  available
          2027-02-01 to 2027-02-28  nonexclusive only  G-1 (nonexclusive to Kino)
          2027-03-01 to 2027-05-03  blocked            H-1 (holdback)

    """
  options =
    "--territories France --languages French --media streaming --to 2027-06-30 --min-days 59"
  expect Files { ..nested_groups, grants, holdbacks }.run(options) == CommandResult { stdout }
}
