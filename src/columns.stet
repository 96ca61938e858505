// The columns that the user chooses as the key, and how a header turns their names into numbers.
import ./records { Field, Format, Layout }

pub type Column = number(Field) | name(List<u8>)
pub type Columns = List<Column> where it.size > 0

pub table BadList | message: LogLine {
  empty_item      | "has an empty item"
  zero            | "must be at least 1"
  too_large       | "is out of range"
}

// Reads a list such as "customer,3".
pub fn parse(list: [u8]) -> Columns { list.split(',').map(item => parse_item(item)) }

fn parse_item(item: [u8]) -> Column {
  if item.is_empty() { fail BadList.empty_item }
  if not item.all(byte => byte.is_digit()) { return :name(item) }
  number = item.parse_digits(10) else fail BadList.too_large
  :number(Field.of(number) else fail BadList.zero)
}

// A header lacks a chosen name, or has it more than once.
pub data BadName { name: List<u8>, is_repeated: Bool }

// Whether this field is the column, under a header with these names.
spec fn Column.is_at(self, names: [[u8]], field: Int) -> Bool {
  match self {
    :number(number) => field == number
    :name(name) => 1 <= field <= names.size
      and every at in 0..names.size { (names[at] == name) == (at == field - 1) }
  }
}

fn Column.field(self, names: [List<u8>]) -> Field {
  claim if succeeds { @is_at(names, result) }
  claim if fails {
    every field: Int { not @is_at(names, field) }
  }

  match self {
    :number(number) => number
    :name(name) => {
      at = names.find(name) else fail BadName { name, is_repeated: false }
      if names[at + 1..].has(name) { fail BadName { name, is_repeated: true } }
      at + 1
    }
  }
}

// A Layout whose fields may still be names.
pub data Choice { format: Format, columns: Columns }

// Whether this layout has the chosen columns, in their order, under a header with these names.
pub spec fn Choice.is_met(self, names: [[u8]], layout: Layout) -> Bool {
  layout.format == @format
    and layout.key_fields.size == @columns.size
    and every at in 0..@columns.size { @columns[at].is_at(names, layout.key_fields[at]) }
}

pub fn Choice.layout(self, names: [List<u8>]) -> Layout {
  claim if succeeds { @is_met(names, result) }
  claim if fails {
    every layout: Layout { not @is_met(names, layout) }
  }

  Layout { format: @format, key_fields: @columns.map(column => column.field(names)) }
}

// Where the keys are in the input, or in what a command prints.
pub type Keying =
  | fixed(Layout)
  | from_header(Choice)  // The first line is a header, and no key can be read until it has come.

pub fn Keying.format(self) -> Format {
  match self {
    :fixed(layout) => layout.format
    :from_header(choice) => choice.format
  }
}

// How many fields each key has.
pub fn Keying.width(self) -> Size {
  match self {
    :fixed(layout) => layout.key_fields.size
    :from_header(choice) => choice.columns.size
  }
}
