// Cuts a stream of bytes into records. The input and the output of the user's commands are both cut
// this way.
import ./quoting { Place, next_place, symbol_of }
import ./records { Format }

// The records one after another, each followed by a line feed.
pub spec fn joined(records: [[u8]]) -> [u8] { records.flat_map(record => record + ['\n']) }

// Where a reader is after these bytes. Only CSV has quotes to keep track of.
spec fn place_after(format: Format, start: Place, bytes: [u8]) -> Place {
  if format is :csv(delimiter) { quoting.place_after(delimiter, start, bytes) } else { start }
}

// Whether every line feed in these bytes is inside quotes.
spec fn has_no_end(format: Format, start: Place, bytes: [u8]) -> Bool {
  every at in 0..bytes.size {
    bytes[at] != '\n' or place_after(format, start, bytes[..at]) is :in_quotes
  }
}

// Whether these bytes are neither a part of a record nor several records.
pub spec fn is_one_record(format: Format, bytes: [u8]) -> Bool {
  has_no_end(format, :field_start, bytes)
    and place_after(format, :field_start, bytes) is not :in_quotes
}

// The code and its claims both use `next_place`, so this says something of it that they don't:
// with no quotes in it, CSV is cut at every line feed.
pub proof fn unquoted_csv_is_lines(bytes: [u8], delimiter: u8) {
  require not bytes.has('"')
  claim is_one_record(:csv(delimiter), bytes) == not bytes.has('\n')

  if bytes.size > 0 { unquoted_csv_is_lines(bytes[..bytes.size - 1], delimiter) }
}

proof fn reads_on(format: Format, start: Place, first: [u8], second: [u8]) {
  spec middle = place_after(format, start, first)
  claim place_after(format, start, first + second) == place_after(format, middle, second)
  claim has_no_end(format, start, first + second)
    == (has_no_end(format, start, first) and has_no_end(format, middle, second))
}

// The records that end in one chunk, without their line feeds. Only the first is a copy, since it
// may have begun in an earlier chunk.
pub type Cut { first: List<u8>? = none, others: List<[u8]> = [] }

pub fn Cut.records(self) -> List<[u8]> {
  claim result == @listed()

  first = @first else return []
  var all: List<[u8]> = [first]
  all.extend(@others)
  all
}

pub spec fn Cut.listed(self) -> [[u8]] {
  if @first is some(first) { [first[..]] + @others } else { [] }
}

// Holds the start of a record until the chunk with its end arrives.
pub type Splitter {
  pub readonly format: Format,
  pub readonly unfinished: List<u8> = [],
  place: Place = :field_start,
  has_cut_record: Bool = false,
}
  claim @place == place_after(@format, :field_start, @unfinished)
  claim has_no_end(@format, :field_start, @unfinished)

pub fn Splitter.new(format: Format) -> Splitter { Splitter { format } }

pub fn Splitter.add(edit self, chunk: [u8]) -> Cut {
  // No byte is lost, doubled or moved, wherever the chunks end.
  claim joined(result.listed()) + @unfinished == old @unfinished + chunk
  claim every record in result.listed() { is_one_record(@format, record) }
  claim @format == old @format

  proof reads_on(@format, :field_start, @unfinished, chunk)
  first_end = find_end(@format, chunk, edit @place) else {
    @unfinished.extend(chunk)
    return Cut {}
  }

  proof reads_on(@format, :field_start, @unfinished, chunk[..first_end])
  @unfinished.extend(chunk[..first_end])
  first = replace(edit @unfinished, [])
  @has_cut_record = true

  var others = List<[u8]>(), rest = chunk[first_end + 1..]
  while find_end(@format, rest, edit @place) is some(end) {
    // What has been cut off and what remains make up the whole.
    invariant joined([first[..]] + others) + rest == old @unfinished + chunk

    others.push(rest[..end])
    rest = rest[end + 1..]
  }

  @unfinished.extend(rest)
  Cut { first, others }
}

// Reads on to the line feed that ends the current record.
fn find_end(format: Format, bytes: [u8], edit place: Place) -> Int? {
  proved require format is :csv(_) or place is :field_start
  claim if result is some(end) {
    0 <= end < bytes.size
      and bytes[end] == '\n'
      and has_no_end(format, old place, bytes[..end])
      and place_after(format, old place, bytes[..end]) is not :in_quotes
      and place is :field_start
  } else {
    has_no_end(format, old place, bytes) and place == place_after(format, old place, bytes)
  }

  :csv(delimiter) = format else return bytes.find('\n')
  for at, byte in bytes {
    if byte == '\n' and place is not :in_quotes {
      place = :field_start
      return at
    }

    place = next_place(place, symbol_of(byte, delimiter))
  }

  none
}

// Whether the stream's lines seem to end in a carriage return alone, once all of it has been added.
// That's so if it's a single record with no final line feed, and has a carriage return that's
// outside quotes and isn't its last byte.
pub fn Splitter.has_return_endings(self) -> Bool {
  if @has_cut_record { return false }
  last = @unfinished.last() else return false
  if last == '\n' { return false }
  var place = Place.field_start
  for byte in @unfinished[..@unfinished.size - 1] {
    if byte == '\r' and place is not :in_quotes { return true }
    if @format is :csv(delimiter) { place = next_place(place, symbol_of(byte, delimiter)) }
  }

  false
}

// Whether the stream would end inside quotes, if it ended here.
pub fn Splitter.is_in_quotes(self) -> Bool {
  claim result == not is_one_record(@format, @unfinished)

  @place is :in_quotes
}

// Returns the last record, if no line feed followed it.
pub fn Splitter.finish(take self) -> List<u8>? {
  proved require is_one_record(@format, @unfinished)
  claim (result else []) == @unfinished and (result is none) == @unfinished.is_empty()

  if @unfinished.is_empty() { none } else { @unfinished }
}
