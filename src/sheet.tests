// Returns how many rows were read, or none if the file was refused.
fn rows_read(text: Str, columns: [Str]) -> Int? {
  var count = 0
  each_row(:holdbacks, text, columns, _ => { count += 1 }) catch Refused(_) { return none }
  count
}

test "wherever two stray quotes fall, every row is read or the file is refused" {
  needed = each("a,b", "a,b,c,d,e,f,g")
  columns = needed.split(',').list()

  // Other columns may come first or last. A row may have a comma too many, or leave off a cell.
  start = each("", ",") + needed
  ends = each(
    ["", "", "", ""],
    [",", ",", ",", ","],
    [",", ",x,y", ",", ","],
    [",", ",", ",x,y", ","],
    [",,", ",", ",,", ",,"],
    [",,", ",,", ",", ",,"],
  )
  text = ends.map(end => start + end).join(each("\n", "\r\n", "\r"))
  for first in 0..=text.size {
    for second in first..=text.size {
      damaged = "{text[..first]}\"{text[first..second]}\"{text[second..]}"
      if rows_read(damaged, columns) is some(count) {
        expect "{count} rows in {damaged}" == "3 rows in {damaged}"
      }
    }
  }
}

test "a note may have line breaks, or any number of commas" {
  note = each("one\ntwo\r\nthree", "Kino, Ltd\nGhent", "1,2,3,4,5")
  expect rows_read("a,b,c,\"our\nnote\"\n1,2,3,\"{note}\"\n4,5,6,\n", ["a", "b", "c"]) == 2
}

test "a mistake in the header is reported with the header's line" {
  expect each_row(:groups, "\n\na,c\n", ["a", "b"], _ => {}) fails Refused {
    messages: [`groups.csv:3: the column "b" is missing`],
  }
}

test "wherever spacer rows fall, every row with anything in it is read" {
  // The last column isn't a needed one.
  filled = ["1,2,3", "1,,", ",2,", ",,3"]
  rows = List<Text>.filled_by(3, _ => each("1,2,3", "1,,", ",2,", ",,3", ",,", " ,\t,\"\"", ""))
  var seen = List<Text>()
  each_row(:holdbacks, "a,b,note\n" + rows.join("\n"), ["a", "b"], row => {
    seen.push(row.row.join(","))
  })

  expect seen == rows.filter(row => filled.has(row))
}

test "any number of blank columns are fine, even with spaces for headings" {
  blanks = each(",", ", ", ",\" \"", ",\u{200b}").repeat(each(1, 2, 300))
  header = each("", "\u{feff}") + "\r\na,b{blanks}"
  expect rows_read("{header}\r\n1,2{blanks}\r\n", ["a", "b"]) == 1
  expect each_row(:groups, "{header},\n\n1,2{blanks},x", ["a", "b"], _ => {}) fails Refused {
    messages: ["groups.csv:4: \"x\" is in column {blanks.count(",") + 3}, which has no heading"],
  }
}
