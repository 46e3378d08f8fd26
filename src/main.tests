// Runs the whole command on a simulated machine, with the files in example/ or with smaller ones.
import server/scenarios { CommandResult, read_file, run_command, write_file }
import ./fixtures { Files, columns, grant_columns, nested_groups, refusal }

const example: [(Str, [u8])] = embed "../example/"

fn with_example(scene: fn(), without: Str = "") {
  files = example.filter(((name, _)) => name != without)
  scenarios.run(main, autostart: false, files: files, scene)
}

fn add_row(file: Str, row: Str) {
  text = read_file(file) else panic("the example has every file")
  write_file(file, "{text}{row}\n")
}

test "the report has every title, and leaves out what isn't owned" with scenarios {
  with_example(() => {
    add_row("names.csv", "title,Not Ours")
    outcome = run_command(".")
    expect outcome.exit_code == 0 and outcome.stderr == ""
    expect outcome.stdout.starts_with("== Night Ferry ==\n\n  Countries: DACH\n")
    expect outcome.stdout.cut_text("== Salt Orchard ==\n\n").1 == """
        Countries: Benelux; DACH
          Languages: French | Media: television; streaming
            2026-06-01 to perpetual   available

        Countries: Canada
          Languages: French | Media: television; streaming
            2026-06-01 to 2026-12-31  available
            2027-01-01 to 2031-12-31  blocked            G-3 (exclusive to Maple Screen)
            2032-01-01 to perpetual   available

      == Not Ours ==

        No owned rights to show.

      """
  })
}

test "a missing or empty file stops the report" with scenarios {
  file = each(sheet.File.all).file_name
  with_example(() => {
    expect run_command(".") == refusal("./{file}: no such file or folder")
    write_file(file, "")
    outcome = run_command(".")
    expect outcome.exit_code == 2 and outcome.stdout == ""
    expect outcome.stderr.starts_with("avails: {file}:1: the column ")
  }, without: file)
}

test "a misspelled holdback stops the report" with scenarios {
  with_example(() => {
    add_row("holdbacks.csv", "H-2,Night Fery,all,all,all,2030-01-01,2030-12-31")
    add_row("holdbacks.csv", "H-3,Night Ferry,Frnace,all,all,2030-01-01,2030-12-31")
    stderr = """
      avails: holdbacks.csv:3: "Night Fery" isn't a title in names.csv
      avails: holdbacks.csv:4: "Frnace" isn't a country in names.csv or a group in groups.csv

      """
    expect run_command(".") == CommandResult { exit_code: 2, stderr }
  })
}

test "a country that seems to be added back after except stops the report" with scenarios {
  with_example(() => {
    add_row(
      "holdbacks.csv",
      "H-2,Night Ferry,all except Europe; France,all,all,2030-01-01,2030-12-31",
    )
    message = "holdbacks.csv:3: \"France\" comes after \"except\", but takes nothing away"
    expect run_command(".") == refusal(message)
  })
}

test "two stray quotes in a column of notes can't hide a holdback" with scenarios {
  with_example(() => {
    write_file(
      "holdbacks.csv",
      """
        {columns},note
        H-1,Night Ferry,Belgium,all,all,2027-01-01,2027-06-30,see letter
        H-2,Night Ferry,DACH,all,all,2027-01-01,2027-06-30,"
        H-3,Night Ferry,France,all,all,2027-01-01,2027-06-30,"

        """,
    )
    message = "holdbacks.csv:3: a quoted cell takes in what looks like a later row"
    expect run_command(".") == refusal(message)
  })
}

test "stray quotes can't hide a holdback behind a note with a comma, or in the header"
    with scenarios {
  first = "H-1,Night Ferry,DACH,all,all,2027-01-01,2027-06-30"
  second = "H-2,Night Ferry,France,all,all,2027-01-01,2027-06-30"
  (line, text) = each(
    (2, "{columns},note\n{first},\"see letter, page 2\n{second},\"\n"),
    (1, "{columns},\"note\n{first},see letter\n{second},\"\n"),
  )
  with_example(() => {
    write_file("holdbacks.csv", text)
    message = "holdbacks.csv:{line}: a quoted cell takes in what looks like a later row"
    expect run_command(".") == refusal(message)
  })
}

test "stray quotes can't hide a country, so that a group of all countries looks whole"
    with scenarios {
  with_example(() => {
    listed = read_file("names.csv") else panic("the example has every file")
    write_file("names.csv", listed.replace("\n", ",\n") + "medium,airline,\"\ncountry,Japan,\"\n")
    add_row("groups.csv", "World,all")
    add_row("owned.csv", "A-3,Night Ferry,Canada,all,all,2027-01-01,2033-12-31")
    message = "names.csv:18: a quoted cell takes in what looks like a later row"
    expect run_command(". --by group") == refusal(message)
  })
}

test "a name can't add a line to the report, or control the terminal" with scenarios {
  with_example(() => {
    add_row("holdbacks.csv", "\"H\n2\u{1b}[2K\",Night Ferry,all,all,all,2030-01-01,2030-12-31")
    expect run_command(".").stdout.contains("H 2\u{fffd}[2K (holdback)")
  })
}

test "a mistake's text can't add a line to the messages, or control the terminal" with scenarios {
  with_example(() => {
    expect run_command(". --title 'x\u{1b}[8m'").stderr
      == "avails: \"x\u{fffd}[8m\" isn't a title in names.csv\n"
    add_row(
      "grants.csv",
      "G-4,Lumen,\"a\nb\u{1b}[8m\",Night Ferry,all,all,all,2030-01-01,perpetual",
    )
    expect run_command(".").stderr
      == "avails: grants.csv:5: the type \"a\u{fffd}b\u{fffd}[8m\" isn't exclusive or nonexclusive\n"
  })
}

test "the options narrow the report" with scenarios {
  with_example(() => {
    stdout = """
      == Night Ferry ==

        Countries: Germany; Switzerland
          Languages: German | Media: television
            2028-12-31 to 2028-12-31  nonexclusive only  G-2 (nonexclusive to Alpen TV)
            2029-01-01 to 2029-01-31  available

      """
    scope = "--territories 'DACH except Austria' --languages german --media television"
    expect run_command(". --title 'night ferry' {scope} --from 2028-12-31 --to 2029-01-31")
      == CommandResult { stdout }
  })
}

test "an exclusive grant in one country takes every group that has it" with scenarios {
  with_example(() => {
    stdout = """
      == Night Ferry ==

        Groups: Benelux; Europe
          Languages: French | Media: streaming
            2028-01-01 to 2029-06-30  in part only       G-1 (exclusive to Polder Play)
            2029-07-01 to 2033-12-31  available

        Groups: DACH
          Languages: French | Media: streaming
            2028-01-01 to 2033-12-31  available

        Groups: Francophone
          Languages: French | Media: streaming
            2028-01-01 to 2029-06-30  in part only       G-1 (exclusive to Polder Play); not owned in every country
            2029-07-01 to 2033-12-31  in part only       not owned in every country

      """
    scope = "--languages French --media streaming --from 2028-01-01"
    expect run_command(". --by group --title 'Night Ferry' {scope}") == CommandResult { stdout }
  })
}

test "a wrong option stops the report" with scenarios {
  (option, complaint) = each(
    ("--title Nope", "isn't a title"),
    ("--territories Asia", "isn't a country"),
    ("--languages ''", "isn't a list"),
    ("--media streaming --media television", "--media"),
    ("--from 2027-02-30", "--from"),
    ("--from 2027-02-02 --to 2027-02-01", "--to is before --from"),
    ("--by group --territories Belgium", "no group"),
  )
  with_example(() => {
    outcome = run_command(". {option}")
    expect outcome.exit_code == 2 and outcome.stdout == ""
    expect outcome.stderr.contains(complaint)
  })
}

test "contradictory contracts are flagged, and still block" with scenarios {
  with_example(() => {
    add_row(
      "grants.csv",
      "G-4,Lumen,nonexclusive,Night Ferry,Francophone,French,streaming,2029-06-30,2029-12-31",
    )
    stdout = """
      == Night Ferry ==

        CONFLICT: G-1 (exclusive to Polder Play) at grants.csv:2 overlaps G-4 (nonexclusive to Lumen) at grants.csv:5
          in Belgium | French | streaming | 2029-06-30 to 2029-06-30

        CONFLICT: G-4 (nonexclusive to Lumen) at grants.csv:5 grants what isn't owned
          in Canada | French | streaming | 2029-06-30 to 2029-12-31

        Countries: Belgium
          Languages: French | Media: streaming
            2029-06-30 to 2029-06-30  blocked            G-1 (exclusive to Polder Play); G-4 (nonexclusive to Lumen)
            2029-07-01 to 2029-12-31  nonexclusive only  G-4 (nonexclusive to Lumen)
            2030-01-01 to 2033-12-31  available

      """
    stderr = "avails: the contracts have 2 contradictions, marked CONFLICT in the report\n"
    scope = "--territories Belgium --languages French --media streaming --from 2029-06-30"
    expect run_command(". --title 'Night Ferry' {scope}")
      == CommandResult { exit_code: 1, stdout, stderr }
  })
}

// One title in two countries, which is owned in just one of them unless a test says otherwise.
const one_title = Files {
  names: """
    kind,name
    title,Night Ferry
    country,Belgium
    country,Netherlands
    language,French
    medium,streaming
    """,
  owned: "{columns}\nA-1,Night Ferry,Belgium,French,streaming,2027-01-01,2030-12-31",
}

test "a right that's owned only nonexclusively is offered only nonexclusively" with scenarios {
  owned = """
    {columns},type
    A-1,Night Ferry,Belgium,French,streaming,2027-01-01,2030-12-31,nonexclusive
    A-2,Night Ferry,Belgium,French,streaming,2029-01-01,2031-12-31,Exclusive
    """
  grants = """
    {grant_columns}
    G-1,Night Ferry,Belgium,French,streaming,2028-07-01,2029-06-30,Kino,nonexclusive
    """
  holdbacks = "{columns}\nH-1,Night Ferry,Belgium,French,streaming,2027-01-01,2027-03-31"
  stdout = """
    == Night Ferry ==

      Countries: Belgium
        Languages: French | Media: streaming
          2027-01-01 to 2027-03-31  blocked            H-1 (holdback); not owned exclusively
          2027-04-01 to 2028-06-30  nonexclusive only  not owned exclusively
          2028-07-01 to 2028-12-31  nonexclusive only  G-1 (nonexclusive to Kino); not owned exclusively
          2029-01-01 to 2029-06-30  nonexclusive only  G-1 (nonexclusive to Kino)
          2029-07-01 to 2031-12-31  available

    """
  expect Files { ..one_title, owned, grants, holdbacks }.run() == CommandResult { stdout }
}

test "an empty or unknown type in owned.csv stops the report" with scenarios {
  word = each("", "sole")
  owned = """
    {columns},type
    A-1,Night Ferry,Belgium,French,streaming,2027-01-01,2030-12-31,exclusive
    A-2,Night Ferry,Netherlands,French,streaming,2027-01-01,2030-12-31,{word}
    """
  message = "owned.csv:3: the type \"{word}\" isn't exclusive or nonexclusive"
  expect Files { ..one_title, owned }.run() == refusal(message)
}

test "an exclusive grant of a right that's owned only nonexclusively is flagged" with scenarios {
  owned = """
    {columns},type
    A-1,Night Ferry,Belgium,French,streaming,2027-01-01,2028-12-31,exclusive
    A-2,Night Ferry,Netherlands,French,streaming,2027-01-01,2029-12-31,non-exclusive
    """
  grants = """
    {grant_columns}
    G-1,Night Ferry,Lowlands,French,streaming,2028-01-01,2028-06-30,Kino,exclusive
    """
  stdout = """
    == Night Ferry ==

      CONFLICT: G-1 (exclusive to Kino) at grants.csv:2 grants what isn't owned exclusively
        in Netherlands | French | streaming | 2028-01-01 to 2028-06-30

      Groups: Lowlands
        Languages: French | Media: streaming
          2027-01-01 to 2027-12-31  nonexclusive only  not owned exclusively
          2028-01-01 to 2028-06-30  blocked            G-1 (exclusive to Kino); not owned exclusively
          2028-07-01 to 2028-12-31  nonexclusive only  not owned exclusively
          2029-01-01 to 2029-12-31  in part only       not owned in every country; not owned exclusively

    """
  stderr = "avails: the contracts have 1 contradiction, marked CONFLICT in the report\n"
  expect Files { ..one_title, owned, grants }.run("--by group")
    == CommandResult { exit_code: 1, stdout, stderr }
}

test "a contract's own holdback is no conflict, and both are named" with scenarios {
  grants = """
    {grant_columns}
    G-1,Night Ferry,Belgium,French,streaming,2027-01-01,2028-12-31,Kino,exclusive
    """
  holdbacks = "{columns}\nG-1,Night Ferry,Belgium,French,streaming,2027-01-01,2027-06-30"
  stdout = """
    == Night Ferry ==

      Countries: Belgium
        Languages: French | Media: streaming
          2027-01-01 to 2027-06-30  blocked            G-1 (holdback); G-1 (exclusive to Kino)
          2027-07-01 to 2028-12-31  blocked            G-1 (exclusive to Kino)
          2029-01-01 to 2030-12-31  available

    """
  expect Files { ..one_title, grants, holdbacks }.run() == CommandResult { stdout }
}

test "a holdback contradicts another contract's grant, even to the same buyer" with scenarios {
  grants = """
    {grant_columns}
    G-1,Night Ferry,Belgium,French,streaming,2027-01-01,2028-12-31,Kino,nonexclusive
    G-2,Night Ferry,Belgium,French,streaming,2027-06-30,2028-12-31,Kino,nonexclusive
    """
  holdbacks = "{columns}\ng-1,Night Ferry,Belgium,French,streaming,2027-01-01,2027-06-30"
  stdout = """
    == Night Ferry ==

      CONFLICT: G-2 (nonexclusive to Kino) at grants.csv:3 overlaps g-1 (holdback) at holdbacks.csv:2
        in Belgium | French | streaming | 2027-06-30 to 2027-06-30

      Countries: Belgium
        Languages: French | Media: streaming
          2027-07-01 to 2028-12-31  nonexclusive only  G-1 (nonexclusive to Kino); G-2 (nonexclusive to Kino)
          2029-01-01 to 2030-12-31  available

    """
  stderr = "avails: the contracts have 1 contradiction, marked CONFLICT in the report\n"
  expect Files { ..one_title, grants, holdbacks }.run("--from 2027-07-01")
    == CommandResult { exit_code: 1, stdout, stderr }
}

test "a holdback below a spacer row still blocks" with scenarios {
  holdbacks = """
    {columns}
    H-1,Night Ferry,Belgium,French,streaming,2027-01-01,2027-06-30
    ,,,,,,
    H-2,Night Ferry,Belgium,French,streaming,2030-01-01,2030-12-31
    """
  stdout = """
    == Night Ferry ==

      Countries: Belgium
        Languages: French | Media: streaming
          2027-01-01 to 2027-06-30  blocked            H-1 (holdback)
          2027-07-01 to 2029-12-31  available
          2030-01-01 to 2030-12-31  blocked            H-2 (holdback)

    """
  expect Files { ..one_title, holdbacks }.run() == CommandResult { stdout }
}

test "a row whose title or contract was merged into the one above stops the report" with scenarios {
  (cells, column) = each(("H-2,", "title"), (",Night Ferry", "contract"))
  holdbacks = """
    {columns}
    H-1,Night Ferry,Belgium,French,streaming,2027-01-01,2027-06-30
    {cells},Belgium,French,streaming,2030-01-01,2030-12-31
    """
  message = "holdbacks.csv:3: the cell for \"{column}\" is empty"
  expect Files { ..one_title, holdbacks }.run() == refusal(message)
}

test "a grant with an empty type stops the report" with scenarios {
  grants = "{grant_columns}\nG-1,Night Ferry,Belgium,French,streaming,2027-01-01,2028-12-31,Kino,"
  message = "grants.csv:2: the type \"\" isn't exclusive or nonexclusive"
  expect Files { ..one_title, grants }.run() == refusal(message)
}

test "a set of countries or languages is written with except, if that's shorter" with scenarios {
  names = "{nested_groups.names}\nlanguage,German\nlanguage,English\nlanguage,Italian"
  owned = """
    {columns}
    A-1,Night Ferry,all except Canada,all,all,2027-01-01,2035-12-31
    """
  grants = """
    {grant_columns}
    G-1,Night Ferry,Belgium,Dutch,all,2027-01-01,2028-12-31,Kino,exclusive
    """
  stdout = """
    == Night Ferry ==

      Countries: Belgium
        Languages: Dutch | Media: television; streaming
          2027-01-01 to 2028-12-31  blocked            G-1 (exclusive to Kino)
          2029-01-01 to 2035-12-31  available
        Languages: all listed except Dutch | Media: television; streaming
          2027-01-01 to 2035-12-31  available

      Countries: Europe except Belgium
        Languages: all listed | Media: television; streaming
          2027-01-01 to 2035-12-31  available

    """
  expect Files { ..nested_groups, names, owned, grants }.run() == CommandResult { stdout }
}

test "only the groups that lie wholly within --territories are shown" with scenarios {
  groups = "{nested_groups.groups}\nFrancophone,France; Belgium; Canada"
  owned = """
    {columns}
    A-1,Night Ferry,Europe,all,all,2027-01-01,2035-12-31
    """
  grants = """
    {grant_columns}
    G-1,Night Ferry,Belgium,all,all,2027-01-01,2027-12-31,Kino,exclusive
    """
  stdout = """
    == Night Ferry ==

      Groups: Benelux
        Languages: French | Media: streaming
          2027-01-01 to 2027-12-31  in part only       G-1 (exclusive to Kino)
          2028-01-01 to 2035-12-31  available

      Groups: Francophone
        Languages: French | Media: streaming
          2027-01-01 to 2027-12-31  in part only       G-1 (exclusive to Kino); not owned in every country
          2028-01-01 to 2035-12-31  in part only       not owned in every country

    """
  options = "--by group --territories 'all except Austria' --languages French --media streaming"
  expect Files { ..nested_groups, groups, owned, grants }.run(options) == CommandResult { stdout }
}

test "countries that lack the same part of a grant share a line, whenever they were acquired"
    with scenarios {
  owned = """
    {columns}
    A-1,Night Ferry,Belgium,all,all,2027-01-01,2030-06-30
    A-2,Night Ferry,Netherlands,all,all,2027-02-01,2030-06-30
    A-3,Night Ferry,Luxembourg,all,all,2027-03-01,2030-06-30
    A-4,Night Ferry,France,all,all,2027-01-01,perpetual
    A-5,Night Ferry,Germany,French,all,2027-01-01,perpetual
    A-6,Night Ferry,Austria,all,all,2027-01-01,2030-03-31
    A-7,Night Ferry,Austria,all,all,2030-04-01,perpetual
    """
  grants = """
    {grant_columns}
    G-1,Night Ferry,all,all,streaming,2030-01-01,2030-12-31,Kino,nonexclusive
    """
  stdout = """
    == Night Ferry ==

      CONFLICT: G-1 (nonexclusive to Kino) at grants.csv:2 grants what isn't owned
        in Benelux | Dutch; French | streaming | 2030-07-01 to 2030-12-31

      CONFLICT: G-1 (nonexclusive to Kino) at grants.csv:2 grants what isn't owned
        in Germany | Dutch | streaming | 2030-01-01 to 2030-12-31

      CONFLICT: G-1 (nonexclusive to Kino) at grants.csv:2 grants what isn't owned
        in Canada | Dutch; French | streaming | 2030-01-01 to 2030-12-31

      Countries: France
        Languages: French | Media: streaming
          2027-01-01 to 2029-12-31  available
          2030-01-01 to 2030-12-31  nonexclusive only  G-1 (nonexclusive to Kino)
          2031-01-01 to perpetual   available

    """
  stderr = "avails: the contracts have 3 contradictions, marked CONFLICT in the report\n"
  options = "--territories France --languages French --media streaming"
  expect Files { ..nested_groups, owned, grants }.run(options)
    == CommandResult { exit_code: 1, stdout, stderr }
}

test "a buyer's grants may overlap, but not another buyer's, even for a day" with scenarios {
  grants = """
    {grant_columns}
    G-1,Night Ferry,France,all,all,2027-01-01,2028-12-31,Kino,exclusive
    G-2,Night Ferry,France,all,all,2028-07-01,2030-12-31,KINO,exclusive
    G-3,Night Ferry,Europe,French,streaming,2030-12-31,2031-12-31,Alpen TV,exclusive
    """
  stdout = """
    == Night Ferry ==

      CONFLICT: G-2 (exclusive to KINO) at grants.csv:3 overlaps G-3 (exclusive to Alpen TV) at grants.csv:4
        in France | French | streaming | 2030-12-31 to 2030-12-31

      Countries: France
        Languages: French | Media: streaming
          2027-01-01 to 2028-06-30  blocked            G-1 (exclusive to Kino)
          2028-07-01 to 2028-12-31  blocked            G-1 (exclusive to Kino); G-2 (exclusive to KINO)
          2029-01-01 to 2030-12-30  blocked            G-2 (exclusive to KINO)
          2030-12-31 to 2030-12-31  blocked            G-2 (exclusive to KINO); G-3 (exclusive to Alpen TV)
          2031-01-01 to 2031-12-31  blocked            G-3 (exclusive to Alpen TV)
          2032-01-01 to 2035-12-31  available

    """
  stderr = "avails: the contracts have 1 contradiction, marked CONFLICT in the report\n"
  options = "--territories France --languages French --media streaming"
  expect Files { ..nested_groups, grants }.run(options)
    == CommandResult { exit_code: 1, stdout, stderr }
}

test "a country after except that was never in the list stops the report" with scenarios {
  holdbacks = """
    {columns}
    H-1,Night Ferry,Europe except France; Canada,all,all,2027-01-01,2027-06-30
    """
  message = `holdbacks.csv:2: "Canada" comes after "except", but takes nothing away`
  expect Files { ..nested_groups, holdbacks }.run() == refusal(message)
}
