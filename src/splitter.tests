import csv
import ./records { key }

data UnclosedQuote {}

fn split(input: [u8], chunk_size: Size, format: Format = :plain(',')) -> List<List<u8>> {
  var splitter = Splitter.new(format), found = List<List<u8>>()
  for chunk in input.chunks(chunk_size) {
    for record in splitter.add(chunk).records() { found.push(record) }
  }

  if splitter.is_in_quotes() { fail UnclosedQuote {} }
  if splitter.finish() is some(last) { found.push(last) }
  found
}

table Piece | text: Str {
  letter    | "a"
  quote     | "\""
  comma     | ","
  line_feed | "\n"
  cr        | "\r"
}

type ChunkSize = Int where 1 <= it <= 9

test "the records are the lines, wherever the chunks end" (pieces: List<Piece>, size: ChunkSize) {
  input = pieces.map(piece => piece.text).join("")
  var lines: List<List<u8>> = input.bytes.split('\n').map(line => copy line)
  if lines[lines.size - 1].is_empty() { _ = lines.pop() }
  expect split(input, size) == lines
}

test "a quote in the middle of a field doesn't swallow the next record" {
  expect split("5\" disk,1\n3\" disk,2\n", 99, :csv(',')).size == 2
}

test "a quote that's never closed is refused" {
  expect split("a,\"b\nc,d\n", 99, :csv(',')) fails UnclosedQuote {}
}

fn text_of(pieces: [Piece]) -> Text { pieces.map(piece => piece.text).join("") }

test "CSV from another writer gives back its rows, and any of their cells as the key" (
  rows: List<(List<Piece>, List<Piece>)>,
  size: ChunkSize,
  line_ending: csv.LineEnding,
) {
  cells = rows.map(((first, second)) => (text_of(first), text_of(second)))
  var writer = csv.Writer.for_programs(',', line_ending)
  for (first, second) in cells { writer.write_row([first, second]) }

  found = split(writer.take_text(), size, :csv(',')).map(record => record.utf8_lossy())
  expect found.map(record => (key(record, 1, :csv(',')), key(record, 2, :csv(',')))) == cells
}

fn has_return_endings(input: Str) -> Bool {
  var splitter = Splitter.new(:csv(','))
  for chunk in input.bytes.chunks(each(1, 99)) { _ = splitter.add(chunk) }
  splitter.has_return_endings()
}

test has_return_endings {
  "a\rb"       => true
  "\"a\n\"\rb" => true
  "a\r"        => false
  "\"a\rb\""   => false
  "a\nb\rc"    => false
}
