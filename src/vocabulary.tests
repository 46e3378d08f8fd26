const three_countries = "kind,name\ncountry,BE\ncountry,NL\ncountry,FR\n"

fn refusal(names_text: Str, group_rows: Str = "") -> List<Text> {
  _ = parse(names_text, "group,members\n{group_rows}") catch e { return e.messages }
  []
}

test "groups nest and overlap, and may be defined in any order" {
  known = parse(
    three_countries,
    "group,members\nRest,Europe except French\nEurope,Low; French\nLow,BE; NL\nFrench,BE; FR\n",
  )
  expect known.countries.select("Europe").list() == [0, 1, 2]
  expect known.countries.select("Rest").list() == [1]
}

test "a spreadsheet's export is read" {
  known = parse("\u{feff}Name ,Note,KIND\r\n\"Paris, Again\",x, Title\r\n,,\r\n", "group,members")
  expect known.titles.singles == ["Paris, Again"]
}

test "a group can't contain itself, repeat a name or have an unknown member" {
  expect refusal(three_countries, "A,B; FR\nB,all except A")
    == ["groups.csv:2: a group is defined by itself: A > B > A"]
  expect refusal(three_countries, "A,BE\nfr,NL") == [`groups.csv:3: "fr" is already defined`]
  expect refusal(three_countries, "A,DE")
    == [`groups.csv:2: "DE" isn't a country in names.csv or a group in groups.csv`]
}

test "each bad row is reported with its line" {
  expect refusal("kind,name\nplanet,Mars\nmedium,TV\nmedium,tv\nmedium,\"x") == [
    `names.csv:2: "planet" isn't title, country, language or medium`,
    `names.csv:4: "tv" is already defined`,
    "names.csv:5: a quote isn't closed",
  ]
  expect refusal("") == [`names.csv:1: the column "kind" is missing`]
}
