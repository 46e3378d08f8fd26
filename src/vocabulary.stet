// Reads names.csv and groups.csv, which declare every name that the contracts may use.

import graph
import ./names { Mistake, NameKind, Names }
import ./sheet { File, cell }

pub data Vocabulary { titles: Names, countries: Names, languages: Names, media: Names }

pub fn parse(names_text: Str, groups_text: Str) -> Vocabulary {
  var known = Vocabulary {
    titles: Names(:title),
    countries: Names(:country),
    languages: Names(:language),
    media: Names(:medium),
  }

  sheet.each_row(:names, names_text, ["kind", "name"], row => {
    word = cell(row, "kind")
    name = cell(row, "name")
    match NameKind.from_name(names.key(word)) {
      some(:title) => known.titles.add(name)
      some(:country) => known.countries.add(name)
      some(:language) => known.languages.add(name)
      some(:medium) => known.media.add(name)
      none => fail Mistake { message: "\"{word}\" isn't title, country, language or medium" }
    }
  })

  add_groups(edit known.countries, groups_text)
  known
}

// `mentions` has the keys of the names in `members`.
type Definition { line: Size, name: Text, members: Text, mentions: List<Text> }

fn add_groups(edit countries: Names, text: Str) {
  claim if succeeds { Names.select never failed and Names.add_group never failed }

  var definitions = List<Definition>()
  sheet.each_row(:groups, text, ["group", "members"], row => {
    members = cell(row, "members")
    list = names.parse_list(members)
    mentions = (list.included + list.excepted).map(name => names.key(name))
    definitions.push(Definition { line: row.line, name: cell(row, "group"), members, mentions })
  })

  for at in innermost_first(definitions) {
    group = definitions[at]
    countries.add_group(group.name, countries.select(group.members)) catch e {
      fail File.groups.refuse(group.line, e.message)
    }
  }
}

// Orders the groups so that each comes after those that it mentions.
fn innermost_first(definitions: [Definition]) -> List<u32> {
  var positions = Map<Text, Int>()
  for at, group in definitions { positions[names.key(group.name)] = at }

  nesting = graph.Graph.of(definitions, (edges, group) => {
    for name in group.mentions {
      if positions.get(name) is some(at) { edges.add(at) }
    }
  })

  nesting.reverse_toposort() catch cycle {
    first = definitions[cycle.nodes[0]]
    path = cycle.nodes.map(at => "{definitions[at].name} > ").join("")
    fail File.groups.refuse(first.line, "a group is defined by itself: {path}{first.name}")
  }
}
