// Cuts a stream of bytes into records, and finds each record's key. The input and the output of
// the user's commands are both read this way.

// Which field is the key, counting from 1.
pub type Field = Int where it >= 1

pub type Format =
  | plain(u8)  // This byte separates fields.
  | csv(u8)    // The same, but a field in double quotes may hold it, or a line break.
  | blanks     // Runs of spaces and tabs separate fields, as in awk.

pub data Layout { format: Format, key_field: Field }

// Puts a record's key in `key`. A record with too few fields has the empty key, as it would in awk.
pub fn Layout.read_key(self, record: [u8], edit key: List<u8>) {
  key.clear()
  match @format {
    :plain(delimiter) => key.extend(plain_field(record, delimiter, @key_field))
    :csv(delimiter) => add_csv_field(record, delimiter, @key_field, edit key)
    :blanks => key.extend(blanks_field(record, @key_field))
  }

  // A command may keep the CR of a CR LF or drop it, so it can't be what tells two keys apart.
  if key.last() == '\r' { _ = key.pop() }
}

fn plain_field(record: [u8], delimiter: u8, wanted: Field) -> [u8] {
  record.split(delimiter).get(wanted - 1) else []
}

const spaces_and_tabs = ascii_set(" \t")

// `words` won't do, since it also splits at form feeds and carriage returns.
fn blanks_field(record: [u8], wanted: Field) -> [u8] {
  var rest = record, field = 1
  loop {
    rest = rest[rest.skip(0, spaces_and_tabs)..]
    end = rest.find_in(spaces_and_tabs) else return if field == wanted { rest } else { [] }
    if field == wanted { return rest[..end] }
    rest = rest[end + 1..]
    field += 1
  }
}

// Where a reader is in a line of CSV. A quote is special only if its field begins with one.
type Place = field_start | bare | in_quotes | after_quote
type Symbol = quote | delimiter | other

table next_place(place: Place, symbol: Symbol) -> Place {
  :in_quotes                   | :quote     => :after_quote
  :in_quotes                   | _          => :in_quotes
  :field_start or :after_quote | :quote     => :in_quotes
  _                            | :delimiter => :field_start
  _                            | _          => :bare
}

fn symbol_of(byte: u8, delimiter: u8) -> Symbol {
  if byte == '"' { :quote } else if byte == delimiter { :delimiter } else { :other }
}

// Adds the field without its quotes, so that "ann" and ann are one key.
fn add_csv_field(record: [u8], delimiter: u8, wanted: Field, edit key: List<u8>) {
  var place = Place.field_start, field = 1
  for byte in record {
    next = next_place(place, symbol_of(byte, delimiter))
    is_content = next is :bare or (next is :in_quotes and place is not :field_start)
    if next is :field_start {
      if field == wanted { return }
      field += 1
    } else if field == wanted and is_content {
      key.push(byte)
    }

    place = next
  }
}

pub data UnclosedQuote {}

// Holds the start of a record until the chunk with its end arrives.
pub type Splitter { format: Format, unfinished: List<u8> = [], place: Place = :field_start }

pub fn Splitter.new(format: Format) -> Splitter { Splitter { format } }

// Passes each record that ends in this chunk to `handle`, without its line feed.
pub fn Splitter.add<E>(edit self, chunk: [u8], handle: fn([u8]) fails E) fails E {
  var rest = chunk
  while @find_end(rest) is some(end) {
    if @unfinished.is_empty() {
      handle(rest[..end])
    } else {
      @unfinished.extend(rest[..end])
      handle(@unfinished)
      @unfinished.clear()
    }

    rest = rest[end + 1..]
  }

  @unfinished.extend(rest)
}

// Reads on to the line feed that ends the current record.
fn Splitter.find_end(edit self, bytes: [u8]) -> Int? {
  :csv(delimiter) = @format else return bytes.find('\n')
  for at, byte in bytes {
    if byte == '\n' and @place is not :in_quotes {
      @place = :field_start
      return at
    }

    @place = next_place(@place, symbol_of(byte, delimiter))
  }

  none
}

// Returns the last record, if no line feed followed it.
pub fn Splitter.finish(edit self) -> List<u8>? {
  if @place is :in_quotes { fail UnclosedQuote {} }
  if @unfinished.is_empty() { none } else { replace(edit @unfinished, []) }
}
