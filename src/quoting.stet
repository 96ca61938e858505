// CSV's quotes: where they open and close, and how they decide what a record's fields are.

// Where a reader is in a line of CSV. A quote is special only if its field begins with one.
pub type Place = field_start | bare | in_quotes | after_quote
pub type Symbol = quote | delimiter | other

pub table next_place(place: Place, symbol: Symbol) -> Place {
  :in_quotes                   | :quote     => :after_quote
  :in_quotes                   | _          => :in_quotes
  :field_start or :after_quote | :quote     => :in_quotes
  _                            | :delimiter => :field_start
  _                            | _          => :bare
}

pub fn symbol_of(byte: u8, delimiter: u8) -> Symbol {
  if byte == '"' { :quote } else if byte == delimiter { :delimiter } else { :other }
}

// Where a reader is after these bytes.
pub spec fn place_after(delimiter: u8, start: Place, bytes: [u8]) -> Place {
  last = bytes.last() else return start
  next_place(place_after(delimiter, start, bytes[..bytes.size - 1]), symbol_of(last, delimiter))
}

// The fields as they're written, with their quotes.
pub spec fn csv_fields(record: [u8], delimiter: u8) -> List<List<u8>> {
  claim result.size > 0 and every field in result { field.size <= record.size }

  byte = record.last() else return [[]]
  earlier = record[..record.size - 1]
  fields = csv_fields(earlier, delimiter)
  place = place_after(delimiter, :field_start, earlier)
  if byte == delimiter and byte != '"' and place is not :in_quotes { return fields + [[]] }
  fields.with_item_at(fields.size - 1, fields[fields.size - 1] + [byte])
}

// A field's own quotes aren't part of it, and two quotes inside them stand for one.
pub spec fn unquoted(field: [u8], delimiter: u8) -> [u8] {
  claim result.size <= field.size

  byte = field.last() else return []
  earlier = field[..field.size - 1]
  place = place_after(delimiter, :field_start, earlier)
  if byte == '"' and place is :field_start | :in_quotes { return unquoted(earlier, delimiter) }
  unquoted(earlier, delimiter) + [byte]
}

// The code and its claims both use `next_place`, so this says something of it that they don't:
// with no quotes in it, CSV is cut at every delimiter.
pub proof fn unquoted_csv_is_plain(bytes: [u8], delimiter: u8) {
  require not bytes.has('"')
  claim csv_fields(bytes, delimiter).size == bytes.count_of(delimiter) + 1
  claim csv_fields(bytes, delimiter).join([delimiter]) == bytes
  claim unquoted(bytes, delimiter) == bytes

  if bytes.size > 0 {
    unquoted_csv_is_plain(bytes[..bytes.size - 1], delimiter)
    count_of_last(bytes, delimiter)
    prove place_after(delimiter, :field_start, bytes[..bytes.size - 1]) is not :in_quotes
  }
}

proof fn ended_fields_stay(record: [u8], delimiter: u8, size: Int, index: Int) {
  require 0 <= size <= record.size

  spec fields = csv_fields(record[..size], delimiter)
  claim csv_fields(record, delimiter).size >= fields.size
  claim if 0 <= index < fields.size - 1 { csv_fields(record, delimiter)[index] == fields[index] }
}

// This is `split_csv` for just one field. It's kept apart for speed: it runs for every record, and
// it makes no list and reads no further than that field. With `split_csv`, a run took 25% longer.
pub fn csv_field(record: [u8], delimiter: u8, wanted: Int) -> [u8] {
  proved require wanted >= 1
  claim result == (csv_fields(record, delimiter).get(wanted - 1) else [])

  var place = Place.field_start, field = 1, start = 0
  for at, byte in record {
    spec fields = csv_fields(record[..at], delimiter)

    invariant place == place_after(delimiter, :field_start, record[..at])
    invariant field == fields.size and field <= wanted
    invariant 0 <= start <= at and fields[field - 1] == record[start..at]

    proof ended_fields_stay(record, delimiter, at + 1, wanted - 1)
    place = next_place(place, symbol_of(byte, delimiter))
    if place is :field_start {
      if field == wanted { return record[start..at] }
      field += 1
      start = at + 1
    }
  }

  if field == wanted { record[start..] } else { [] }
}

pub fn split_csv(record: [u8], delimiter: u8) -> List<[u8]> {
  claim result == csv_fields(record, delimiter)

  var fields = List<[u8]>(), place = Place.field_start, start = 0
  for at, byte in record {
    invariant place == place_after(delimiter, :field_start, record[..at])

    place = next_place(place, symbol_of(byte, delimiter))
    if place is :field_start {
      fields.push(record[start..at])
      start = at + 1
    }
  }

  fields.push(record[start..])
  fields
}

// Adds the field without its quotes, so that "ann" and ann are one key.
pub fn add_unquoted(field: [u8], delimiter: u8, edit key: List<u8>) {
  claim key == old key + unquoted(field, delimiter)

  if not field.has('"') {
    key.extend(field)
    return
  }

  var place = Place.field_start
  for at, byte in field {
    invariant place == place_after(delimiter, :field_start, field[..at])

    if byte != '"' or place is :bare | :after_quote { key.push(byte) }
    place = next_place(place, symbol_of(byte, delimiter))
  }
}
