// Checks deals with the whole command, on a simulated machine.
import server/scenarios { CommandResult }
import ./fixtures { Files, columns, grant_columns, nested_groups, refusal, two_titles }

const owned_outright = """
  {columns}
  A-1,Night Ferry,all,all,all,2027-01-01,2035-12-31
  A-2,Salt Orchard,all,all,all,2027-01-01,perpetual
  """

const owned_by_type = """
  {columns},type
  A-1,Night Ferry,all,all,all,2027-01-01,2035-12-31,exclusive
  A-2,Salt Orchard,all,all,all,2027-01-01,perpetual,nonexclusive
  A-3,Salt Orchard,all,all,all,2029-04-01,2030-03-30,exclusive
  """

test "each title gets its own answer, and a NO gets counteroffers" with scenarios {
  grants = """
    {grant_columns}
    G-1,Night Ferry,Belgium,all,streaming,2027-07-01,2028-06-30,Kino,exclusive
    G-2,Salt Orchard,Lowlands,all,streaming,2027-01-01,2027-12-31,Kino,exclusive
    G-3,Salt Orchard,all,all,television,2028-01-01,2028-12-31,Alpen TV,exclusive
    """
  stdout = """
    == Night Ferry ==

      NO
        G-1 (exclusive to Kino) at grants.csv:2
          in Belgium | Dutch; French | streaming | 2028-01-01 to 2028-06-30
        Only in: Netherlands
        Shorter: 2028-07-01 to 2028-12-31
        Later: 2028-07-01 to 2029-07-01

    == Salt Orchard ==

      YES

    Can be sold: 1 of 2
      Salt Orchard

    """
  scope = "--territories Lowlands --media streaming --from 2028-01-01 --to 2028-12-31"
  expect Files { owned: owned_outright, grants }.run("--sell exclusive {scope}")
    == CommandResult { stdout }
}

const french_television = "--languages French --media television --from 2029-01-01 --to 2029-12-31"

const shared_in_france = """
  {grant_columns}
  G-1,Night Ferry,France,French,all,2029-12-31,2030-05-31,Kino,nonexclusive
  """

test "a nonexclusive deal can share a right with others" with scenarios {
  stdout = """
    == Night Ferry ==

      YES

    == Salt Orchard ==

      YES

    Can be sold: 2 of 2
      Night Ferry
      Salt Orchard

    """
  files = Files { owned: owned_by_type, grants: shared_in_france }
  expect files.run("--sell nonexclusive {french_television}") == CommandResult { stdout }
}

test "an exclusive deal can't, even for a day" with scenarios {
  stdout = """
    == Night Ferry ==

      NO
        G-1 (nonexclusive to Kino) at grants.csv:2
          in France | French | television | 2029-12-31 to 2029-12-31
        Only in: Lowlands
        Shorter: 2029-01-01 to 2029-12-30
        Later: 2030-06-01 to 2031-05-31

    == Salt Orchard ==

      NO
        not owned exclusively
          in Lowlands; France | French | television | 2029-01-01 to 2029-03-31
        Shorter: 2029-04-01 to 2029-12-31

    Can be sold: 0 of 2

    """
  files = Files { owned: owned_by_type, grants: shared_in_france }
  expect files.run("--sell exclusive {french_television}") == CommandResult { stdout }
}

test "each part that isn't owned has its own line, as its conflict would" with scenarios {
  owned = """
    {columns},type
    A-1,Night Ferry,Belgium,all,all,2027-01-01,2029-06-30,nonexclusive
    A-2,Night Ferry,Netherlands,all,all,2029-03-01,perpetual,nonexclusive
    """
  stdout = """
    == Night Ferry ==

      NO
        not owned
          in Belgium | French | television | 2029-07-01 to 2029-12-31
        not owned
          in Netherlands | French | television | 2029-01-01 to 2029-02-28
        not owned exclusively
          in Belgium | French | television | 2029-01-01 to 2029-06-30
        not owned exclusively
          in Netherlands | French | television | 2029-03-01 to 2029-12-31

    Can be sold: 0 of 1

    """
  options = "--sell exclusive --title 'Night Ferry' --territories Lowlands {french_television}"
  expect Files { owned }.run(options) == CommandResult { stdout }
}

test "a renewal gets past its buyer's grants, but not its buyer's holdbacks" with scenarios {
  grants = """
    {grant_columns}
    G-1,Night Ferry,Belgium,all,streaming,2027-01-01,2029-06-30,Polder Play,exclusive
    G-2,Salt Orchard,Belgium,all,all,2029-01-01,2033-12-31,Polder Play,exclusive
    """
  stdout = """
    == Night Ferry ==

      YES
        Already sold: G-1 (exclusive to Polder Play) at grants.csv:2
          in Belgium | Dutch; French | streaming | 2029-01-01 to 2029-06-30

    == Salt Orchard ==

      NO
        G-2 (holdback) at holdbacks.csv:2
          in Belgium | French | streaming | 2029-01-01 to 2029-02-28
        Already sold: G-2 (exclusive to Polder Play) at grants.csv:3
          in Belgium | Dutch; French | streaming | 2029-01-01 to 2030-12-31
        Shorter: 2029-03-01 to 2030-12-31
        Later: 2029-03-01 to 2031-02-28

    Can be sold: 1 of 2
      Night Ferry

    """
  scope = "--territories Belgium --media streaming --from 2029-01-01 --to 2030-12-31"
  holdbacks = "{columns}\nG-2,Salt Orchard,Belgium,French,streaming,2029-01-01,2029-02-28"
  files = Files { owned: owned_outright, grants, holdbacks }
  expect files.run("--sell exclusive --buyer 'polder  PLAY' {scope}") == CommandResult { stdout }
}

test "a deal with only a start is for everything, and for good" with scenarios {
  stdout = """
    == Night Ferry ==

      NO
        not owned
          in Lowlands; France | Dutch; French | television; streaming | 2036-01-01 to perpetual
        Shorter: 2028-01-01 to 2035-12-31

    == Salt Orchard ==

      NO
        H-1 (holdback) at holdbacks.csv:2
          in France | Dutch; French | streaming | 2031-01-01 to 2031-12-31
        Only in: Lowlands
        Shorter: 2032-01-01 to perpetual
        Later: 2032-01-01 to perpetual

    Can be sold: 0 of 2

    """
  holdbacks = "{columns}\nH-1,Salt Orchard,France,all,streaming,2031-01-01,2031-12-31"
  files = Files { owned: owned_outright, holdbacks }
  expect files.run("--sell nonexclusive --from 2028-01-01") == CommandResult { stdout }
}

test "contradictory contracts are flagged as ever, and both are in the way" with scenarios {
  grants = """
    {grant_columns}
    G-1,Night Ferry,France,French,streaming,2029-04-11,2029-04-20,Kino,exclusive
    G-2,Night Ferry,France,French,streaming,2029-05-20,2029-05-31,Alpen TV,exclusive
    """
  stdout = """
    == Night Ferry ==

      CONFLICT: G-1 (exclusive to Kino) at grants.csv:2 overlaps H-1 (holdback) at holdbacks.csv:2
        in France | French | streaming | 2029-04-15 to 2029-04-16

      NO
        H-1 (holdback) at holdbacks.csv:2
          in France | French | streaming | 2029-04-15 to 2029-04-16
        G-1 (exclusive to Kino) at grants.csv:2
          in France | French | streaming | 2029-04-11 to 2029-04-20
        Shorter: 2029-04-01 to 2029-04-10
        Later: 2029-06-01 to 2029-06-30

    Can be sold: 0 of 1

    """
  stderr = "avails: the contracts have 1 contradiction, marked CONFLICT in the report\n"
  scope = "--title 'Night Ferry' --territories France --languages French --media streaming"
  holdbacks = "{columns}\nH-1,Night Ferry,France,all,streaming,2029-04-15,2029-04-16"
  files = Files { owned: owned_outright, grants, holdbacks }
  expect files.run("--sell nonexclusive {scope} --from 2029-04-01 --to 2029-04-30")
    == CommandResult { exit_code: 1, stdout, stderr }
}

test "a deal with a wrong option gets no answer" with scenarios {
  (options, message) = each(
    ("--sell exclusive --to 2028-12-31", "--sell needs --from"),
    ("--sell exclusive --from 2028-01-01 --by group", "--sell can't be used with --by group"),
    ("--sell exclusive --from 2028-01-02 --to 2028-01-01", "--to is before --from"),
    ("--buyer Kino --from 2028-01-01", "--buyer needs --sell"),
    ("--sell exclusive --from 2028-01-01 --buyer ''", "--buyer is blank"),
    ("--sell exclusive --from 2028-01-01 --buyer ' \u{a0}'", "--buyer is blank"),
  )
  expect Files { owned: owned_outright }.run(options) == refusal(message)
}

test "a deal that covers nothing gets no answer" with scenarios {
  kind = each("language", "medium")
  names = two_titles.replace(kind, "title")
  expect Files { names, owned: columns }.run("--sell exclusive --from 2028-01-01")
    == refusal("the deal covers nothing, since names.csv has no {kind}")
}

test "what a deal lacks in each country narrows its counteroffers" with scenarios {
  owned = """
    {columns},type
    A-1,Night Ferry,Belgium,all,all,2027-01-01,2029-09-30,exclusive
    A-2,Night Ferry,Netherlands,all,all,2029-03-01,perpetual,nonexclusive
    A-3,Night Ferry,Netherlands,all,all,2029-05-01,2035-12-31,exclusive
    A-4,Night Ferry,Luxembourg,all,all,2027-01-01,perpetual,exclusive
    """
  stdout = """
    == Night Ferry ==

      NO
        not owned
          in Belgium | French | streaming | 2029-10-01 to 2029-12-31
        not owned
          in Netherlands | French | streaming | 2029-01-01 to 2029-02-28
        not owned exclusively
          in Netherlands | French | streaming | 2029-03-01 to 2029-04-30
        Only in: Luxembourg
        Shorter: 2029-05-01 to 2029-09-30

    Can be sold: 0 of 1

    """
  options = "--sell exclusive --territories Benelux --languages French --media streaming --from 2029-01-01 --to 2029-12-31"
  expect Files { ..nested_groups, owned }.run(options) == CommandResult { stdout }
}
