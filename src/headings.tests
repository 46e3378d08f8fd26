// Asks the whole command for a deal, with files whose headings could hide something.
import server/scenarios { CommandResult, run_command, write_file }
import ./main

const columns = "contract,title,territories,languages,media,start,end"
const owned_row = "A-1,Night Ferry,all,all,all,2027-01-01,2035-12-31"

const names = """
  kind,name
  title,Night Ferry
  title,Salt Orchard
  country,Belgium
  country,Netherlands
  country,Luxembourg
  country,France
  language,Dutch
  language,French
  medium,television
  medium,streaming
  """

// Night Ferry can be sold in any country for 2030, until the `changed` files say otherwise.
fn expect_answer(country: Str, changed: [(Str, Str)], expected: CommandResult) {
  files: [(Str, [u8])] = [
    ("names.csv", names),
    ("groups.csv", "group,members\nBenelux,Belgium; Netherlands; Luxembourg\n"),
    ("owned.csv", "{columns}\n{owned_row}\n"),
    ("grants.csv", "{columns},buyer,type\n"),
    ("holdbacks.csv", "{columns}\n"),
  ]

  scope = "--languages French --media streaming --from 2030-01-01 --to 2030-12-31"
  scenarios.run(main.main, autostart: false, files: files, () => {
    for (name, text) in changed { write_file(name, text) }
    expect run_command(". --title 'Night Ferry' --sell exclusive --territories {country} {scope}")
      == expected
  })
}

fn refusal(message: Str) -> CommandResult {
  CommandResult { exit_code: 2, stderr: "avails: {message}\n" }
}

const benelux_held_back = "{columns}\nH-2,Night Ferry,Benelux,all,all,2030-01-01,2030-12-31\n"

test "members that were typed across columns stop the report" with scenarios {
  groups = "group,members,,\nBenelux,Belgium,Netherlands,Luxembourg\n"
  expect_answer(
    "Netherlands",
    [("groups.csv", groups), ("holdbacks.csv", benelux_held_back)],
    refusal(`groups.csv:2: "Netherlands" is in column 3, which has no heading`),
  )
}
