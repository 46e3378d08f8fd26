// Runs the whole command on a folder that's a link to one of two copies of a catalog.
import file_details
import io
import sim
import server/scenarios { CommandResult, run_command, write_file }
import ./main

const columns = "contract,title,territories,languages,media,start,end"

// The copy a/ holds back France for 2030, and b/ grants it instead. The link `rights` leads to a/.
fn write_copies() {
  france = "Night Ferry,France,all,all,2030-01-01,2030-12-31"
  names = "kind,name\ntitle,Night Ferry\ncountry,France\nlanguage,French\nmedium,streaming\n"
  for (folder, grant, holdback) in [
    ("a", "", "H-2,{france}"),
    ("b", "G-1,{france},Kino,exclusive", ""),
  ] {
    write_file("{folder}/names.csv", names)
    write_file("{folder}/groups.csv", "group,members\n")
    write_file("{folder}/owned.csv", "{columns}\nA-1,{france}")
    write_file("{folder}/grants.csv", "{columns},buyer,type\n{grant}")
    write_file("{folder}/holdbacks.csv", "{columns}\n{holdback}")
  }

  link("rights", "a")
}

// Replaces whatever is there, in one step.
fn link(at: Path, target: Path) {
  file_details.make_symlink(target, "new link")
  io.rename("new link", at)
}

fn ask(folder: Str = "rights") -> CommandResult {
  run_command("{folder} --sell exclusive --from 2030-01-01 --to 2030-12-31")
}

test "switching the link during a run doesn't free a right" with scenarios {
  scenarios.run(main.main, autostart: false, () => {
    write_copies()
    (outcome, _) =
      sim.pause_at_file_operation(each(1..=20), 1m, () => ask(), _ => link("rights", "b"))
    expect not outcome.stdout.contains("YES")
  })
}
