fn key(record: Str, key_field: Field) -> Text {
  Layout { delimiter: ',', key_field }.key_of(record).utf8_lossy()
}

test "the key is the chosen field" {
  expect key("a,b,c", 1) == "a" and key("a,b,c", 2) == "b" and key("a,b,c", 3) == "c"
  expect key("a, b ,c", 2) == " b "
}

test "an empty or missing field is the empty key" {
  expect key("a,,c", 2) == "" and key("a", 2) == "" and key("", 1) == ""
}

test "a carriage return at the end isn't part of a key" {
  expect key("a,b\r", 2) == "b" and key("b\r,1", 1) == "b"
}

fn split(input: [u8], chunk_size: Size) -> List<List<u8>> {
  var splitter = Splitter.new(), found = List<List<u8>>()
  for chunk in input.chunks(chunk_size) { splitter.add(chunk, record => found.push(record)) }
  if splitter.finish() is some(last) { found.push(last) }
  found
}

table Piece | text: Str {
  letter    | "a"
  comma     | ","
  line_feed | "\n"
  cr        | "\r"
}

type ChunkSize = Int where 1 <= it <= 9

test "the records are the lines, wherever the chunks end" (pieces: List<Piece>, size: ChunkSize) {
  input = pieces.map(piece => piece.text).join("")
  var lines: List<List<u8>> = input.bytes.split('\n').map(line => copy line)
  if lines[lines.size - 1].is_empty() { _ = lines.pop() }
  expect split(input, size) == lines
}
