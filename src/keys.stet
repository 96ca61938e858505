// Packs a key's fields into one string of bytes, which is quick to hash and small to keep.

const size_bytes = 8

// A field may hold any byte, so none could separate them. Instead, each after the first is followed
// by its size. A key of one field is just that field.
pub spec fn packed(fields: [[u8]]) -> [u8] {
  last = fields.last() else return []
  if fields.size == 1 { return last }
  packed(fields[..fields.size - 1]) + last + u64.wrap(last.size).le_bytes()
}

// Packing loses nothing: keys of one width are the same only if their fields are.
pub proof fn packed_apart(a: [[u8]], b: [[u8]]) {
  require a.size == b.size
  require every field in a { field.size < 1 << 64 }, every field in b { field.size < 1 << 64 }
  claim if packed(a) == packed(b) { a == b }

  if a.size > 1 { packed_apart(a[..a.size - 1], b[..b.size - 1]) }
}

// Ends a field other than the first, which has been added to the key from `start` on.
pub fn end_field(edit key: List<u8>, start: Size) {
  require start <= key.size

  key.put_le64(u64(key.size - start))
}

// Returns the fields of a key that was packed from `width` of them.
pub fn unpack(key: [u8], width: Size) -> List<[u8]> {
  var fields = List<[u8]>(), rest = key
  for _ in 1..width {
    end = rest.size - size_bytes
    start = end - Int(rest.le64(end) else panic("each later field is followed by its size"))
    fields.push(rest[start..end])
    rest = rest[..start]
  }

  fields.push(rest)
  fields.reverse()
  fields
}
