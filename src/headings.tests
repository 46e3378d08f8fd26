// Asks the whole command for a deal, with files whose headings could hide something.
import server/scenarios { CommandResult }
import ./fixtures { Files, columns, nested_groups, refusal, two_titles }

const owned_row = "A-1,Night Ferry,all,all,all,2027-01-01,2035-12-31"
const names = "{two_titles}\ncountry,Luxembourg"

// Night Ferry can be sold in any country for 2030, until a test's files say otherwise.
fn deal_in(country: Str) -> Text {
  scope = "--languages French --media streaming --from 2030-01-01 --to 2030-12-31"
  "--title 'Night Ferry' --sell exclusive --territories {country} {scope}"
}

const benelux_held_back = "{columns}\nH-2,Night Ferry,Benelux,all,all,2030-01-01,2030-12-31\n"

test "members that were typed across columns stop the report" with scenarios {
  groups = "group,members,,\nBenelux,Belgium,Netherlands,Luxembourg\n"
  files = Files { names, groups, holdbacks: benelux_held_back }
  expect files.run(deal_in("Netherlands"))
    == refusal(`groups.csv:2: "Netherlands" is in column 3, which has no heading`)
}

const yes = CommandResult {
  stdout: "== Night Ferry ==\n\n  YES\n\nCan be sold: 1 of 1\n  Night Ferry\n",
}

fn lost_type(line: Size, word: Str) -> CommandResult {
  refusal("owned.csv:{line}: \"{word}\" in column 8 would be ignored, so head the column \"type\"")
}

test "a type under another heading stops the report" with scenarios {
  heading = each("exclusivity", "types", "Type:", "")
  owned = "{columns},{heading}\n{owned_row},nonexclusive\n"
  expect Files { owned }.run(deal_in("France")) == lost_type(2, "nonexclusive")
}

test "another title's type under another heading stops the report" with scenarios {
  owned = """
    {columns},Type:
    {owned_row},exclusive
    A-2,Salt Orchard,all,all,all,2027-01-01,perpetual, Non-Exclusive\u{20}
    """
  expect Files { owned }.run(deal_in("France")) == lost_type(3, "Non-Exclusive")
}

test "a note that mentions a type is ignored, and a heading may have a year" with scenarios {
  owned = "{columns},notes\n{owned_row},was nonexclusive until 2026-12-31\n"
  holdbacks = "{columns},notes for 2027"
  expect Files { owned, holdbacks }.run(deal_in("France")) == yes
}

test "blank columns are ignored, and so is a type beside the type column" with scenarios {
  groups = "group,members,,\nBenelux,Belgium; Netherlands; Luxembourg, ,\n"
  owned = "{columns},type,type before renewal\n{owned_row},exclusive,nonexclusive\n"
  stdout = """
    == Night Ferry ==

      NO
        H-2 (holdback) at holdbacks.csv:2
          in Netherlands | French | streaming | 2030-01-01 to 2030-12-31
        Later: 2031-01-01 to 2031-12-31

    Can be sold: 0 of 1

    """
  files = Files { names, groups, owned, holdbacks: benelux_held_back }
  expect files.run(deal_in("Netherlands")) == CommandResult { stdout }
}

test "a file's only row stops the report if it ran into the header" with scenarios {
  scope = "Night Ferry,France,French,all"
  dates_first = "start,end,contract,title,territories,languages,media,buyer,type,notes"
  year = "2030-01-01,2030-12-31"
  grants = "{dates_first}2030-01-01,perpetual,G-1,{scope},Kino,exclusive,signed\n"
  (file, files) = each(
    ("holdbacks.csv", Files { holdbacks: "{columns},notesH-2,{scope},{year},\n" }),
    ("holdbacks.csv", Files { holdbacks: "{columns},\"notes\nH-2\",{scope},{year},\n" }),
    ("grants.csv", Files { grants }),
  )
  message = "{file}:1: a heading has the date 2030-01-01, so a row may have run into the header"
  expect files.run(deal_in("France")) == refusal(message)
}

test "a spreadsheet's export is read, with its own order of columns and blank ones" with scenarios {
  holdbacks = "\u{feff}Start,End, ,Title,Contract,Territories,Languages,Media,Notes, \r\n"
    + "2027-01-01,2027-06-30,,night  ferry,H-1,EUROPE,all,all,\"See letter,\r\npage 2\", \r\n"
  stdout = """
    == Night Ferry ==

      Countries: France
        Languages: French | Media: streaming
          2027-01-01 to 2027-06-30  blocked            H-1 (holdback)
          2027-07-01 to 2035-12-31  available

    """
  options = "--territories France --languages French --media streaming"
  expect Files { ..nested_groups, holdbacks }.run(options) == CommandResult { stdout }
}
