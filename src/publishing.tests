// Runs the whole command on a folder that's a link to one of two copies of a catalog.
import file_details
import io
import sim
import server/scenarios { CommandResult, run_command, write_file }
import ./fixtures { columns, grant_columns }
import ./main

// The copy a/ holds back France for 2030, and b/ grants it instead. The link `rights` leads to a/.
fn write_copies() {
  france = "Night Ferry,France,all,all,2030-01-01,2030-12-31"
  names = "kind,name\ntitle,Night Ferry\ncountry,France\nlanguage,French\nmedium,streaming\n"
  for (folder, grant, holdback) in [
    ("a", "", "H-2,{france}"),
    ("b", "G-1,{france},Kino,exclusive", ""),
  ] {
    write_file("{folder}/names.csv", names)
    write_file("{folder}/groups.csv", "group,members\n")
    write_file("{folder}/owned.csv", "{columns}\nA-1,{france}")
    write_file("{folder}/grants.csv", "{grant_columns}\n{grant}")
    write_file("{folder}/holdbacks.csv", "{columns}\n{holdback}")
  }

  link("rights", "a")
}

// Replaces whatever is there, in one step.
fn link(at: Path, target: Path) {
  file_details.make_symlink(target, "new link")
  io.rename("new link", at)
}

fn ask(folder: Str = "rights") -> CommandResult {
  run_command("{folder} --sell exclusive --from 2030-01-01 --to 2030-12-31")
}

test "switching the link during a run doesn't free a right" with scenarios {
  scenarios.run(main.main, autostart: false, () => {
    write_copies()
    (outcome, _) =
      sim.pause_at_file_operation(each(1..=20), 1m, () => ask(), _ => link("rights", "b"))
    expect not outcome.stdout.contains("YES")
  })
}

// What a copy's holdbacks.csv is.
type Layout = plain | relative_link | link_from_above | link_through_the_folders_link

fn lay_out(layout: Layout) {
  if layout is :plain { return }
  io.rename("a/holdbacks.csv", "a/first.csv")
  io.rename("b/holdbacks.csv", "b/second.csv")

  // These drafts are what one copy's link would find in the other copy.
  write_file("a/second.csv", columns)
  write_file("b/first.csv", columns)

  (in_a, in_b): (Path, Path) = match layout {
    :link_from_above => ("../a", "../b")
    :link_through_the_folders_link => ("/here/rights", "/here/rights")
    else => (".", ".")
  }

  link("a/holdbacks.csv", "{in_a}/first.csv")
  link("b/holdbacks.csv", "{in_b}/second.csv")
}

// Publishes just before each of a run's file operations in turn.
fn expect_one_copys_answer<E>(folder: Str, publish: concurrent fn() fails E) {
  before = ask(folder)
  operation = each(1..=120)
  (during, published) = sim.pause_at_file_operation(
    operation,
    1m,
    () => ask(folder),
    _ => {
      publish() catch _ { panic("couldn't publish") }
    },
  )

  if published is none { return }
  expect operation < 120  // So no operation was left out.

  after = ask(folder)
  expect before.stdout.contains("H-2 (holdback)") and after.stdout.contains("G-1 (exclusive")
  expect during == before or during == after or (during.exit_code == 2 and during.stdout == "")
}

test "whenever the link is switched, the answer is one copy's or there's none" with scenarios {
  scenarios.run(main.main, autostart: false, () => {
    write_copies()
    lay_out(each(Layout.all))
    removes_old_copy = each(false, true)
    expect_one_copys_answer("rights", () => {
      link("rights", "b")
      if removes_old_copy { io.remove_tree("a") }
    })
  })
}

test "so it is if the folder is replaced by renaming" with scenarios {
  scenarios.run(main.main, autostart: false, () => {
    write_copies()
    lay_out(each(:plain, :relative_link))
    expect_one_copys_answer("a", () => {
      io.rename("a", "old")
      io.rename("b", "a")
    })
  })
}

test "so it is if the new copy is inside the old one" with scenarios {
  scenarios.run(main.main, autostart: false, () => {
    write_copies()
    lay_out(each(:plain, :relative_link))
    io.rename("b", "a/next")
    expect_one_copys_answer("rights", () => link("rights", "a/next"))
  })
}

test "so it is if the link is inside the folder, and each file leads through it" with scenarios {
  scenarios.run(main.main, autostart: false, () => {
    write_copies()
    link("names.csv", "rights/names.csv")
    link("groups.csv", "rights/groups.csv")
    link("owned.csv", "rights/owned.csv")
    link("grants.csv", "rights/grants.csv")
    link("holdbacks.csv", "rights/holdbacks.csv")
    expect_one_copys_answer(".", () => link("rights", "b"))
  })
}

test "a file that leads out of the folder is refused" with scenarios {
  scenarios.run(main.main, autostart: false, () => {
    write_copies()
    io.rename("b", "a2")
    link("a/holdbacks.csv", each<Path>("../a2/holdbacks.csv", "/here/a2/holdbacks.csv"))
    outcome = ask()
    expect outcome.exit_code == 2 and outcome.stdout == ""
    expect outcome.stderr.ends_with("avails: rights/holdbacks.csv: access is denied\n")
  })
}
