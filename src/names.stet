// The names that the user has declared, and lists of them such as "Europe except FR; Benelux".

import bitset { BitSet }
import unicode
import ./rights { Id }

// Something wrong in what the user wrote. The caller knows where it is.
pub data Mistake { message: Text }

pub table NameKind | unknown: Str {
  title            | "a title in names.csv"
  country          | "a country in names.csv or a group in groups.csv"
  language         | "a language in names.csv"
  medium           | "a medium in names.csv"
}

pub data Group { name: Text, members: BitSet }

type Meaning = single(Id) | group(Size)

// All the names of one kind, in the order that they were declared.
pub type Names {
  kind: NameKind,
  pub readonly singles: List<Text> = [],
  pub readonly groups: List<Group> = [],
  meanings: Map<Text, Meaning> = Map(),
}

pub fn Names.new(kind: NameKind) -> Names { Names { kind } }

pub fn Names.add(edit self, name: Str) {
  @define(name, :single(@singles.size))
  @singles.push(tidy(name))
}

pub fn Names.add_group(edit self, name: Str, take members: BitSet) {
  @define(name, :group(@groups.size))
  @groups.push(Group { name: tidy(name), members })
}

fn Names.define(edit self, name: Str, meaning: Meaning) {
  name_key = key(name)
  if name_key.is_empty() { fail Mistake { message: "the name is empty" } }

  // A title is never in a list, so it can be anything.
  if @kind is not :title and is_reserved(name_key) {
    fail Mistake {
      message: "\"{name}\" can't be a name, as lists use \";\", \"all\" and \"except\"",
    }
  }

  if @meanings.has(name_key) { fail Mistake { message: "\"{name}\" is already defined" } }
  @meanings[name_key] = meaning
}

fn is_reserved(name_key: Str) -> Bool {
  means_all(name_key) or name_key.has(';') or name_key.words().has("except")
}

fn means_all(name_key: Str) -> Bool { name_key is "all" | "all listed" }

pub fn Names.id(self, name: Str) -> Id {
  some(:single(id)) = @meanings.get(key(name)) else fail @unknown(name)
  id
}

fn Names.unknown(self, name: Str) -> Mistake {
  Mistake { message: "\"{name}\" isn't {@kind.unknown}" }
}

pub fn Names.everything(self) -> BitSet { BitSet.new().complement(@singles.size) }

fn Names.members(self, name: Str) -> BitSet {
  name_key = key(name)
  if means_all(name_key) { return @everything() }
  match @meanings.get(name_key) {
    some(:single(id)) => BitSet.of([id])
    some(:group(at)) => @groups[at].members
    none => fail @unknown(name)
  }
}

// Returns what a list stands for, which is never nothing.
pub fn Names.select(self, text: Str) -> BitSet {
  list = parse_list(text)
  var included = BitSet.new()
  for name in list.included { included.add_all(@members(name)) }

  var left = included
  for name in list.excepted {
    members = @members(name)

    // Whoever writes "Europe except FR; US" probably meant to add the US, so don't guess.
    if not included.has_any(members) {
      fail Mistake { message: "\"{name}\" comes after \"except\", but isn't in what comes before" }
    }

    left.remove_all(members)
  }

  if left.is_empty() { fail Mistake { message: "\"{text}\" covers nothing" } }
  left
}

pub data NameList { included: List<Text>, excepted: List<Text> }

pub fn parse_list(text: Str) -> NameList {
  spaced = tidy(text.replace(";", " ; "))
  words = spaced.words().list()
  sides = words
    .split_where(word => word.equals_no_case_ascii("except"))
    .map(side => split_names(side.join(" ")))

  match sides {
    [included] if included.size > 0 => NameList { included, excepted: [] }
    [included, excepted] if included.size > 0 and excepted.size > 0 => NameList {
      included,
      excepted,
    }
    else => fail Mistake {
      message: "\"{text}\" isn't a list like \"A; B\" or \"A; B except C; D\"",
    }
  }
}

fn split_names(text: Str) -> List<Text> {
  text.split(';').map(name => tidy(name)).filter(name => not name.is_empty())
}

// Leaves one plain space between words, and none at the ends.
pub fn tidy(text: Str) -> Text {
  var spaced = ""
  for char in text.chars {
    spaced.push_char(if char.is_space() { ' ' } else { char })
  }

  spaced.words().list().join(" ")
}

// Two spellings of a name have the same key if they differ only in case or spacing.
pub fn key(name: Str) -> Text { unicode.name_key(tidy(name)) }
