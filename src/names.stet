// The names that the user has declared, and lists of them such as "Europe except FR; Benelux".

import bitset { BitSet }
import unicode
import ./rights { Id }

// Something wrong in what the user wrote. The caller knows where it is.
pub data Mistake { message: Text }

pub table NameKind | unknown: Str {
  title            | "a title in names.csv"
  country          | "a country in names.csv or a group in groups.csv"
  language         | "a language in names.csv"
  medium           | "a medium in names.csv"
}

pub data Group { name: Text, members: BitSet }

type Meaning = single(Id) | group(Size)

// All the names of one kind, in the order that they were declared.
pub type Names {
  pub readonly kind: NameKind,
  pub readonly singles: List<Text> = [],
  pub readonly groups: List<Group> = [],
  meanings: Map<Text, Meaning> = Map(),
}
  // Each name is found by its key, so no two have the same one.
  claim every id, name in @singles {
    @meanings.get(key(name)) is some(:single(found)) and found == id
  }
  claim every at, group in @groups {
    @meanings.get(key(group.name)) is some(:group(found)) and found == at
  }
  claim every name_key, meaning in @meanings {
    match meaning {
      :single(id) => id < @singles.size and key(@singles[id]) == name_key
      :group(at) => at < @groups.size and key(@groups[at].name) == name_key
    }
  }
  claim @kind is :title or every name_key, _ in @meanings { not means_all(name_key) }

// The name is "all", or has been declared.
pub spec fn Names.knows(self, name: Str) -> Bool {
  means_all(key(name))
    or (any single in @singles { key(single) == key(name) })
    or any group in @groups { key(group.name) == key(name) }
}

// The name is that of `id`, or of a group that has it, or is "all".
pub spec fn Names.includes(self, name: Str, id: Id) -> Bool {
  opaque
  if means_all(key(name)) { return id < @singles.size }
  (id < @singles.size and key(@singles[id]) == key(name))
    or any group in @groups { key(group.name) == key(name) and group.members.has(id) }
}

pub spec fn Names.any_includes(self, names: [Text], id: Id) -> Bool {
  any name in names { @includes(name, id) }
}

pub spec fn Names.is_listed(self, list: NameList, id: Id) -> Bool {
  @any_includes(list.included, id) and not @any_includes(list.excepted, id)
}

// The exception at this position leaves out something that the earlier ones had left in.
pub spec fn Names.takes_away(self, list: NameList, at: Size) -> Bool {
  at < list.excepted.size and any id: Id {
    @includes(list.excepted[at], id)
      and @any_includes(list.included, id)
      and not @any_includes(list.excepted[..at], id)
  }
}

// Its names are known, each exception takes something away, and something is left.
pub spec fn Names.accepts(self, list: NameList) -> Bool {
  (every name in list.included { @knows(name) })
    and (every at, name in list.excepted { @knows(name) and @takes_away(list, at) })
    and any id: Id { @is_listed(list, id) }
}

pub fn Names.new(kind: NameKind) -> Names { Names { kind } }

pub fn Names.add(edit self, name: Str) {
  claim if succeeds { @singles == old @singles + [tidy(name)] }
  claim identical(@groups, old @groups)

  spelling = tidy(name)
  @meanings[@unused_key(spelling)] = :single(@singles.size)
  @singles.push(spelling)
}

pub fn Names.add_group(edit self, name: Str, take members: BitSet) {
  claim if succeeds {
    identical(@groups, old @groups + [Group { name: tidy(name), members: old members }])
  }

  claim @singles == old @singles

  spelling = tidy(name)
  @meanings[@unused_key(spelling)] = :group(@groups.size)
  @groups.push(Group { name: spelling, members })
}

fn Names.unused_key(self, name: Str) -> Text {
  name_key = key(name)
  if name_key.is_empty() { fail Mistake { message: "the name is empty" } }

  // A title is never in a list, so it can be anything.
  if @kind is not :title and is_reserved(name_key) {
    fail Mistake {
      message: "\"{name}\" can't be a name, as lists use \";\", \"all\" and \"except\"",
    }
  }

  if @meanings.has(name_key) { fail Mistake { message: "\"{name}\" is already defined" } }
  name_key
}

fn is_reserved(name_key: Str) -> Bool {
  means_all(name_key) or name_key.has(';') or name_key.words().has("except")
}

// How the report writes "all", which would seem to offer names that names.csv doesn't have.
pub const all_listed = "all listed"

fn means_all(name_key: Str) -> Bool { name_key == "all" or name_key == key(all_listed) }

pub fn Names.id(self, name: Str) -> Id {
  claim succeeds == any single in @singles { key(single) == key(name) }
  claim if succeeds {
    result < @singles.size and key(@singles[result]) == key(name)
  }

  some(:single(id)) = @meanings.get(key(name)) else fail @unknown(name)
  id
}

fn Names.unknown(self, name: Str) -> Mistake {
  Mistake { message: "\"{name}\" isn't {@kind.unknown}" }
}

pub fn Names.everything(self) -> BitSet { BitSet.new().complement(@singles.size) }

fn Names.members(self, name: Str) -> BitSet {
  claim succeeds == @knows(name)
  claim if succeeds {
    every id: Id { result.has(id) == @includes(name, id) }
  }

  name_key = key(name)
  if means_all(name_key) { return @everything() }
  match @meanings.get(name_key) {
    some(:single(id)) => BitSet.of([id])
    some(:group(at)) => @groups[at].members
    none => fail @unknown(name)
  }
}

// Returns what a list stands for, which is never nothing.
pub fn Names.select(self, text: Str) -> BitSet {
  claim if parse_list(text) returns list {
    succeeds == @accepts(list)
      and if succeeds {
        every id: Id { result.has(id) == @is_listed(list, id) }
      }
  } else {
    fails
  }

  list = parse_list(text)
  var left = BitSet.new()
  for done, name in list.included {
    invariant every earlier in list.included[..done] { @knows(earlier) }

    // So far, it has just what the earlier names cover.
    invariant every id: Id { left.has(id) == @any_includes(list.included[..done], id) }

    left.add_all(@members(name))
  }

  for done, name in list.excepted {
    invariant every at in 0..done { @knows(list.excepted[at]) and @takes_away(list, at) }
    invariant every id: Id {
      left.has(id)
        == (@any_includes(list.included, id) and not @any_includes(list.excepted[..done], id))
    }

    members = @members(name)

    // Naming the test below in the claim's terms keeps the proof quick.
    prove left.has_any(members) == @takes_away(list, done)

    // Whoever writes "Europe except FR; US" or "all except Europe; FR" probably meant to add the
    // last name, so don't guess.
    if not left.has_any(members) {
      fail Mistake { message: "\"{name}\" comes after \"except\", but takes nothing away" }
    }

    left.remove_all(members)
  }

  // Naming what's left keeps the proof quick.
  prove every id: Id { left.has(id) == @is_listed(list, id) }
  if left.is_empty() { fail Mistake { message: "\"{text}\" covers nothing" } }
  left
}

pub data NameList { included: List<Text>, excepted: List<Text> }

pub fn NameList.text(self) -> Text {
  if @excepted.is_empty() { return @included.join("; ") }
  "{@included.join("; ")} except {@excepted.join("; ")}"
}

pub fn parse_list(text: Str) -> NameList {
  spaced = tidy(text.replace(";", " ; "))
  words = spaced.words().list()
  sides = words
    .split_where(word => word.equals_no_case_ascii("except"))
    .map(side => split_names(side.join(" ")))

  match sides {
    [included] if included.size > 0 => NameList { included, excepted: [] }
    [included, excepted] if included.size > 0 and excepted.size > 0 => NameList {
      included,
      excepted,
    }
    else => fail Mistake {
      message: "\"{text}\" isn't a list like \"A; B\" or \"A; B except C; D\"",
    }
  }
}

fn split_names(text: Str) -> List<Text> {
  text.split(';').map(name => tidy(name)).filter(name => not name.is_empty())
}

// Leaves one plain space between words, and none at the ends.
pub fn tidy(text: Str) -> Text {
  var spaced = ""
  for char in text.chars {
    spaced.push_char(if char.is_space() { ' ' } else { char })
  }

  spaced.words().list().join(" ")
}

// Two spellings of a name have the same key if they differ only in case or spacing.
pub fn key(name: Str) -> Text { unicode.name_key(tidy(name)) }

// In a list, each declared name stands for what it was declared as, and for nothing else.
pub proof fn names_are_unambiguous(known: Names) {
  require known.kind is not :title
  claim every at, single in known.singles {
    every id: Id { known.includes(single, id) == (id == at) }
  }

  claim every group in known.groups {
    every id: Id { known.includes(group.name, id) == group.members.has(id) }
  }

  claim every id: Id { known.includes(all_listed, id) == (id < known.singles.size) }
}
