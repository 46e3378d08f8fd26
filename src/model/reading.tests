// Reads the printed output back into the model's terms, and expects it to be well formed.
import ./terms { Answer, Entry, Findings, World }

// A window's line begins with its period, which is padded to this width, and then two spaces.
const period_width = "2028-02-27 to 2028-03-02".size

pub fn read_report(world: World, report: Str) -> List<Findings> {
  sections = report.split_text("== ").list()
  expect sections[0] == ""
  sections[1..].map(section => world.read_section(section))
}

fn World.read_section(self, section: Str) -> Findings {
  (title, some(body)) = section.cut_text(" ==\n") else panic("a section begins with its title")
  var findings = Findings { title }
  var places = List<Text>()
  var scope = List<Str>()
  var parties = List<Text>()
  for line in body.lines().map(each => each.trim()) {
    if line.strip_prefix("Countries: ") is some(list) {
      places = @countries.expand(list)
    } else if line.strip_prefix("Groups: ") is some(list) {
      places = list.split_text("; ").map(name => "{name}")
    } else if line.strip_prefix("Languages: ") is some(lists) {
      scope = lists.split_text(" | Media: ").list()
    } else if line.strip_prefix("CONFLICT: ") is some(summary) {
      // Grants of what isn't owned exclusively come last.
      if parties.any(party => party.ends_with("owned exclusively")) {
        expect summary.ends_with("owned exclusively")
      }

      parties = summary.split_text(" overlaps ").map(party => "{party}")
    } else if line.strip_prefix("in ") is some(extent) {
      lists = extent.split_text(" | ").list()
      for right in @rights(@countries.expand(lists[0]), lists[1], lists[2], lists[3]) {
        is_new = findings.conflicts.add("{parties.sorted().join(", ")}: {right}")
        expect is_new
      }
    } else if line is not "" | "No owned rights to show." {
      (status, rest) = line[period_width + "  ".size..].cut_text("  ")
      var said: List<Text> = [status]
      if rest is some(reasons) {
        // Only the last reason's place is laid down.
        listed = reasons.trim().split_text("; ").map(each => "{each}")
        unordered = listed.size - if reasons.ends_with("not owned exclusively") { 1 } else { 0 }
        said += listed[..unordered].sorted() + listed[unordered..]
      }

      for right in @rights(places, scope[0], scope[1], line[..period_width].trim()) {
        expect not findings.verdicts.has(right)
        findings.verdicts[right] = said
      }
    }
  }

  findings
}

// Returns each window's line, after those of the title and the two headings that it's under. A
// heading mustn't be empty, and a title has to say so if it has no window.
pub fn headed_windows(report: Str) -> List<Text> {
  var windows = List<Text>()
  for section in report.split_text("== ").list()[1..] {
    parts = section.split_text("\n\n").list()
    headed =
      parts.filter(part => part.starts_with("  Countries: ") or part.starts_with("  Groups: "))
    expect headed.is_empty() == section.contains("No owned rights to show.")
    for part in headed {
      scopes = part.trim().split_text("\n    Languages: ").list()
      expect scopes.size > 1
      for scope in scopes[1..] {
        lines = scope.lines()
        expect lines.size > 1
        for line in lines[1..] { windows.push("{parts[0]} {scopes[0]} {lines[0]} {line}") }
      }
    }
  }

  windows
}

pub fn read_answer(world: World, section: Str) -> Answer {
  verdict = if section.contains("\n  YES\n") { "YES" } else { "NO" }
  (before, some(body)) = section.cut_text("\n  {verdict}\n") else panic("a title has a verdict")
  var answer = Answer { findings: world.read_section(before), verdict }
  for line in body.trim().lines().map(each => each.trim()) {
    if line.strip_prefix("Only in: ") is some(list) {
      answer.offers.push("Only in: {world.countries.expand(list).join("; ")}")
    } else if line.starts_with("Shorter: ") or line.starts_with("Later: ") {
      answer.offers.push(line)
    } else if line.strip_prefix("in ") is some(extent) {
      lists = extent.split_text(" | ").list()
      for right in world.rights(world.countries.expand(lists[0]), lists[1], lists[2], lists[3]) {
        is_new = answer.entries[answer.entries.size - 1].rights.add(right)
        expect is_new
      }
    } else if answer.entries.last()?.summary != line {
      expect answer.offers.is_empty()
      answer.entries.push(Entry { summary: line, rights: Set() })
    }
  }

  answer
}

// Returns the rights under each line that ends with these words.
pub fn rights_under(output: Str, words: Str) -> List<Text> {
  output.split_text("{words}\n").list()[1..].map(rest => "{rest.cut('\n').0.trim()}")
}
