pub fn key(record: Str, key_field: Field, format: Format = :plain(',')) -> Text {
  var found: List<u8> = ['?']
  Layout { format, key_fields: [key_field] }.read_key(record, edit found)
  found.utf8_lossy()
}

test "the key is the chosen field" {
  expect key("a,b,c", 1) == "a" and key("a,b,c", 2) == "b" and key("a,b,c", 3) == "c"
  expect key("a, b ,c", 2) == " b "
}

test "an empty or missing field is the empty key" {
  expect key("a,,c", 2) == "" and key("a", 2) == "" and key("", 1) == ""
}

test "a carriage return at the end isn't part of a key" {
  expect key("a,b\r", 2) == "b" and key("b\r,1", 1) == "b"
}

test "blanks separate fields as they do in the output of uniq -c" {
  expect key("     12 ann", 2, :blanks) == "ann" and key("a \t b", 3, :blanks) == ""
}

test "other white space is part of a field, as it is in awk" {
  odd = each("\u{b}", "\u{c}", "\r")
  expect key("a{odd}b c", 1, :blanks) == "a{odd}b" and key("a{odd}b c", 2, :blanks) == "c"
}

table Blank | text: Str {
  space     | " "
  tab       | "\t"
}

table NonBlank   | text: Str {
  letter         | "a"
  quote          | "\""
  comma          | ","
  cr             | "\r"
  form_feed      | "\u{c}"
  vertical_tab   | "\u{b}"
  nul            | "\u{0}"
  no_break_space | "\u{a0}"
}

type Gap = List<Blank> where it.size > 0
type Word = List<NonBlank> where it.size > 0

test "words between runs of spaces and tabs are the fields" (
  indent: List<Blank>,
  words: List<(Word, Gap)>,
  ends_in_blanks: Bool,
) {
  var record = indent.map(blank => blank.text).join(""), fields = List<Text>()
  for at, (word, gap) in words {
    field = word.map(piece => piece.text).join("")
    fields.push(field)
    record.add(field)
    if at < words.size - 1 or ends_in_blanks { record.add(gap.map(blank => blank.text).join("")) }
  }

  for at, field in fields {
    expect key(record, at + 1, :blanks) == field.trim_suffix("\r")
  }

  expect key(record, fields.size + 1, :blanks) == ""
}

test "a CSV key is the same with or without quotes" {
  expect key(`"a,b",ann`, 2, :csv(',')) == "ann" and key(`1,"ann"` + "\r", 2, :csv(',')) == "ann"
  expect key(`"5"" disk",1`, 1, :csv(',')) == `5" disk`
  expect key(`5" disk,1`, 1, :csv(',')) == `5" disk`
}

test "a carriage return inside CSV quotes is part of the key, in any column" {
  expect key("\"ann\r\",1\r", 1, :csv(',')) == "ann\r"
  expect key("1,\"ann\r\"\r", 2, :csv(',')) == "ann\r"
  expect key("1,\"ann\r\"", 2, :csv(',')) == "ann\r"
}

fn whole_key(record: [u8], key_fields: Fields, format: Format) -> List<u8> {
  var found: List<u8> = ['?']
  Layout { format, key_fields }.read_key(record, edit found)
  found
}

test "a key's fields are in the order listed, and each is read as a key of its own is" {
  found = whole_key("\"a,b\"\r,x,c\r", [3, 9, 1, 3], :csv(','))
  expect keys.unpack(found, 4).map(field => field.utf8_lossy()) == ["c", "", "a,b", "c"]
}

test "keys differ if their fields are cut in different places, whatever bytes they hold" {
  format = each(Format.plain(','), :csv(','), :blanks)
  gap = if format is :blanks { " " } else { "," }
  odd = each("", "\u{0}", "\u{1f}", "\u{1}" + "\u{0}".repeat(7))
  expect whole_key("a{odd}b{gap}c", [1, 2], format) != whole_key("a{gap}b{odd}c", [1, 2], format)
}

fn as_csv(cells: [[u8]]) -> List<u8> {
  cells.map(cell => concat(["\"", cell.replace("\"", "\"\""), "\""])).join(",")
}

test "a key gives back its fields, whatever bytes they hold" (
  a: List<u8>,
  b: List<u8>,
  c: List<u8>,
) {
  found = whole_key(as_csv([a, b, c]), [2, 3, 1], :csv(','))
  expect keys.unpack(found, 3) == [b[..], c[..], a[..]]
}

fn names(header: Str, format: Format) -> List<Text> {
  format.names(header).map(name => name.utf8_lossy())
}

test "a header's names are read as keys are" {
  expect names("\"a,\n\"\"b\", C,,\"d\"\r", :csv(',')) == ["a,\n\"b", " C", "", "d"]
  expect names("\"a\"\tb\r\t", :plain('\t')) == ["\"a\"", "b", ""]
}

test "blanks around a header, and its line ending, aren't names" {
  expect names("  a \tb{each("", " ", "\r", " \r")}", :blanks) == ["a", "b"]
}
