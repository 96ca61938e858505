// Reads a record's key, and a header's names, from their fields. A line that one of the user's
// commands prints is read in the same way.
import ./keys
import ./quoting { add_unquoted, csv_field, csv_fields, split_csv, unquoted }

// A field's number, counting from 1.
pub type Field = Int where it >= 1
pub type Fields = List<Field> where it.size > 0

pub type Format =
  | plain(u8)  // This byte separates fields.
  | csv(u8)    // The same, but a field in double quotes may hold it, or a line break.
  | blanks     // Runs of spaces and tabs separate fields, as in awk.

pub data Layout { format: Format, key_fields: Fields }

// The fields as they're written, with any quotes and carriage returns.
spec fn Format.written_fields(self, record: [u8]) -> List<List<u8>> {
  match self {
    :plain(delimiter) => record.parts(delimiter)
    :csv(delimiter) => csv_fields(record, delimiter)
    :blanks => blanks_fields(record)
  }
}

spec fn Format.value_of(self, field: [u8]) -> [u8] {
  written = if field.last() == '\r' { field[..field.size - 1] } else { field }
  if self is :csv(delimiter) { unquoted(written, delimiter) } else { written }
}

// A field that the record lacks is empty, as it would be in awk.
spec fn Format.field_of(self, record: [u8], wanted: Int) -> [u8] {
  claim result.size <= record.size

  @value_of(@written_fields(record).get(wanted - 1) else [])
}

pub spec fn Layout.fields_of(self, record: [u8]) -> [[u8]] {
  @key_fields.map(field => @format.field_of(record, field))
}

pub spec fn Layout.key_of(self, record: [u8]) -> [u8] { keys.packed(@fields_of(record)) }

// Two keys are the same just if they match field by field, even if one is a record's and the other
// a result's.
pub proof fn keys_match_by_field(one: Layout, a: [u8], other: Layout, b: [u8]) {
  require one.key_fields.size == other.key_fields.size
  require a.size < 1 << 64, b.size < 1 << 64
  claim (one.key_of(a) == other.key_of(b)) == (one.fields_of(a) == other.fields_of(b))

  keys.packed_apart(one.fields_of(a), other.fields_of(b))
}

// Puts a record's key in `key`. Everything that a key of one field needs is inline, and the loop
// over later fields is apart, since such a run would otherwise be about 5% slower.
pub inline fn Layout.read_key(self, record: [u8], edit key: List<u8>) {
  // The key depends on this record alone, and not on what `key` held.
  claim key == @key_of(record)

  key.clear()
  @format.add_field(record, @key_fields[0], edit key)
  if @key_fields.size > 1 { @add_later_fields(record, edit key) }
}

fn Layout.add_later_fields(self, record: [u8], edit key: List<u8>) {
  proved require key == @fields_of(record)[0]
  claim key == @key_of(record)

  for at in 1..@key_fields.size {
    start = key.size
    @format.add_field(record, @key_fields[at], edit key)
    keys.end_field(edit key, start)
  }
}

inline fn Format.add_field(self, record: [u8], wanted: Field, edit key: List<u8>) {
  claim key == old key + @field_of(record, wanted)

  field = match self {
    :plain(delimiter) => plain_field(record, delimiter, wanted)
    :csv(delimiter) => csv_field(record, delimiter, wanted)
    :blanks => blanks_field(record, wanted)
  }

  @add_value(field, edit key)
}

inline fn Format.add_value(self, field: [u8], edit key: List<u8>) {
  claim key == old key + @value_of(field)

  // A command may keep the CR of a CR LF or drop it, so it can't be what tells two keys apart.
  // One inside quotes is no line ending, and stays, since the quotes are still on.
  written = field.strip_suffix("\r") else field
  match self {
    :csv(delimiter) => add_unquoted(written, delimiter, edit key)
    :plain(_) | :blanks => key.extend(written)
  }
}

// Each name is read as a key's field is. After blanks, the CR of a CR LF would be a name of its
// own.
pub spec fn Format.names_of(self, header: [u8]) -> [[u8]] {
  fields = @written_fields(header)
  count = fields.size - Int(self is :blanks and fields.last() == ['\r'])
  range_list(0, count).map(at => @field_of(header, at + 1))
}

// Reads the header just once, since it may have very many names.
pub fn Format.names(self, header: [u8]) -> List<List<u8>> {
  claim result == @names_of(header)

  var fields = match self {
    :plain(delimiter) => header.split(delimiter).list()
    :csv(delimiter) => split_csv(header, delimiter)
    :blanks => header.split_where(byte => spaces_and_tabs.has(byte)).filter(part => part.size > 0)
  }

  if self is :blanks and fields.last() == "\r".bytes { _ = fields.pop() }
  fields.map(field => {
    var name = List<u8>()
    @add_value(field, edit name)
    name
  })
}

fn plain_field(record: [u8], delimiter: u8, wanted: Field) -> [u8] {
  record.split(delimiter).get(wanted - 1) else []
}

const spaces_and_tabs = ascii_set(" \t")

spec fn blanks_fields(record: [u8]) -> List<List<u8>> {
  record.split_where(byte => byte is ' ' | '\t').filter(part => not part.is_empty())
}

proof fn first_word(record: [u8]) {
  spec rest = record[record.skip(0, spaces_and_tabs)..]
  claim blanks_fields(record)
    == if rest.find_in(spaces_and_tabs) is some(end) {
      [rest[..end]] + blanks_fields(rest[end + 1..])
    } else if rest.is_empty() {
      []
    } else {
      [rest]
    }
}

// `words` won't do, since it also splits at form feeds and carriage returns.
fn blanks_field(record: [u8], wanted: Field) -> [u8] {
  claim result == (blanks_fields(record).get(wanted - 1) else [])

  var rest = record, field = 1
  loop {
    invariant blanks_fields(record).get(wanted - 1) == blanks_fields(rest).get(wanted - field)

    proof first_word(rest)
    rest = rest[rest.skip(0, spaces_and_tabs)..]
    end = rest.find_in(spaces_and_tabs) else return if field == wanted { rest } else { [] }
    if field == wanted { return rest[..end] }
    rest = rest[end + 1..]
    field += 1
  }
}
