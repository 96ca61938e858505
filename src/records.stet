// Cuts a stream of bytes into records, and finds each record's key. The input and the output of
// the user's commands are both read this way.

// Which field is the key, counting from 1.
pub type Field = Int where it >= 1

pub data Layout { delimiter: u8, key_field: Field }

// A record that has too few fields has the empty key, as it would in awk.
pub fn Layout.key_of(self, record: [u8]) -> [u8] {
  field = record.split(@delimiter).get(@key_field - 1) else return []

  // A command may keep the CR of a CR LF or drop it, so it can't be what tells two keys apart.
  field.strip_suffix("\r") else field
}

// Holds the start of a record until the chunk with its end arrives.
pub type Splitter { unfinished: List<u8> = [] }

pub fn Splitter.new() -> Splitter { Splitter {} }

// Passes each record that ends in this chunk to `handle`, without its line feed.
pub fn Splitter.add<E>(edit self, chunk: [u8], handle: fn([u8]) fails E) fails E {
  var rest = chunk
  while rest.find('\n') is some(end) {
    if @unfinished.is_empty() {
      handle(rest[..end])
    } else {
      @unfinished.extend(rest[..end])
      handle(@unfinished)
      @unfinished.clear()
    }

    rest = rest[end + 1..]
  }

  @unfinished.extend(rest)
}

// Returns the last record, if no line feed followed it.
pub fn Splitter.finish(edit self) -> List<u8>? {
  if @unfinished.is_empty() { none } else { replace(edit @unfinished, []) }
}
