// Sets up the five files for the other tests, and runs the whole command on a simulated machine.
import server/scenarios { CommandResult, run_command }
import ./main

pub const columns = "contract,title,territories,languages,media,start,end"
pub const grant_columns = "{columns},buyer,type"

pub const two_titles = """
  kind,name
  title,Night Ferry
  title,Salt Orchard
  country,Belgium
  country,Netherlands
  country,France
  language,Dutch
  language,French
  medium,television
  medium,streaming
  """

// The whole text of each file. Unless a test says otherwise, all of Night Ferry can be sold from
// 2027 to 2035.
pub data Files {
  names: Text = two_titles,
  groups: Text = "group,members\nLowlands,Belgium; Netherlands\n",
  owned: Text = "{columns}\nA-1,Night Ferry,all,all,all,2027-01-01,2035-12-31\n",
  grants: Text = "{grant_columns}\n",
  holdbacks: Text = "{columns}\n",
}

// One title, with enough countries for a group inside a group.
pub const nested_groups = Files {
  names: """
    kind,name
    title,Night Ferry
    country,Belgium
    country,Netherlands
    country,Luxembourg
    country,France
    country,Germany
    country,Austria
    country,Canada
    language,Dutch
    language,French
    medium,television
    medium,streaming
    """,
  groups: """
    group,members
    Europe,Benelux; France; Germany; Austria
    Benelux,Belgium; Netherlands; Luxembourg
    """,
}

pub fn Files.run(self, options: Str = "") -> CommandResult {
  files: [(Str, [u8])] = [
    ("names.csv", @names),
    ("groups.csv", @groups),
    ("owned.csv", @owned),
    ("grants.csv", @grants),
    ("holdbacks.csv", @holdbacks),
  ]

  var outcome: CommandResult? = none
  scenarios.run(main.main, autostart: false, files: files, () => {
    outcome = run_command(". {options}")
  })

  outcome else panic("the command was run")
}

pub fn refusal(message: Str) -> CommandResult {
  CommandResult { exit_code: 2, stderr: "avails: {message}\n" }
}
