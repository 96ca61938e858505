// The files that the user named. All are looked at before the run, but each is opened only when
// its turn comes, since there may be more of them than can be open at once.
import cli
import io
import system { FileTime, Stat }
import unix
import ./headers { Fault }

// The system makes up the files in these folders, and may give one a new time at each opening.
const made_up_folders: List<Text> = ["/proc/", "/sys/"]

// Spreadsheets put this at the start of a file. It would otherwise be part of the first key.
const byte_order_mark = "\u{feff}"

// A file has changed if this has.
pub data Stamp { size: Int, modified: FileTime }

// Standard input stands for `-`, and for an empty list of files.
pub type Origin = standard_input | named(cli.File)

// `stamp` is what a regular file had at the start of the run. Without one, no change is looked for.
pub data Input { origin: Origin, stamp: Stamp? }

// An input whose turn has come.
pub type Source { reader: io.Reader, handle: Handle, stamp: Stamp? }
  claim every method { @stamp == old @stamp }

// What a Source reads from. A named file is kept open, since its name may become another's.
type Handle = standard_input | opened(io.File)

pub data OutIsInput {}

// What can be wrong with what an input holds.
pub type Flaw =
  | unclosed_quote
  | carriage_returns  // Its lines seem to end in a carriage return alone.
  | bad_header(Fault)

pub data BadInput { name: Text, flaw: Flaw }

// Refuses a file that the results would replace, that's missing, or that plainly can't be read.
pub fn check(origins: [Origin], out: cli.File?) -> List<Input> {
  claim if succeeds {
    result.size == origins.size
      and every at in 0..origins.size { identical(result[at].origin, origins[at]) }
  }

  if out is some(saved) and origins.any(origin => origin.is_same_file(saved.path())) {
    fail OutIsInput {}
  }

  origins.map(origin => Input { origin, stamp: origin.first_stamp() })
}

fn Origin.is_same_file(self, other: Path) -> Bool {
  match self {
    :standard_input => is_redirected_from(other)
    :named(file) => io.is_same_file(file.path(), other)
  }
}

fn Origin.first_stamp(self) -> Stamp? {
  match self {
    :standard_input => redirected_stamp()
    :named(file) => named_stamp(file.path())
  }
}

fn Handle.stamp(self) -> Stamp? {
  match self {
    :standard_input => redirected_stamp()
    :opened(file) => stamp_of(file.stat())
  }
}

fn stamp_of(stat: Stat) -> Stamp { Stamp { size: stat.size, modified: stat.modified } }

// The regular file that standard input is redirected from, even if it has lost its name.
// `io.open_stdin` won't do, since it doesn't see a file that's been read from, or can be written.
fn redirected_file() -> Stat? {
  stat = try io.stat("/dev/stdin")
  if stat.kind is :file { stat } else { none }
}

fn is_redirected_from(path: Path) -> Bool {
  redirected = redirected_file() else return false
  io.stat(path) is some(existing) and existing.is_same_file(redirected)
}

// This needn't ask `is_made_up`. Such a file keeps its time for as long as it's open, and unlike a
// named one, standard input stays open from its first stamp to its last.
fn redirected_stamp() -> Stamp? { stamp_of(try redirected_file()) }

fn named_stamp(path: Path) -> Stamp? {
  match io.stat(path)?.kind {
    // Opening it shows whether it can be read, or why it isn't there.
    some(:file) | none => {
      file = io.open(path)
      if is_made_up(file) { none } else { stamp_of(file.stat()) }
    }
    some(:folder) => fail io.error(path, :is_folder)
    // To open a pipe and close it again would cut its writer off.
    some(_) => none
  }
}

fn is_made_up(file: io.File) -> Bool {
  FileInfo.real_path_of(file.handle) is :ok(path)
    and made_up_folders.any(folder => path.starts_with(folder))
}

// Whether the source has all of this input before it, and holds it to the same stamp.
pub spec fn Input.is_at_start(self, source: Source) -> Bool {
  source.reader.position() == 0
    and source.reader.end == system.no_limit
    and source.stamp == @stamp
    and if @origin is :named(file) { source.reader.name == file.path().display() }
}

pub fn Input.open(self) -> Source {
  claim if succeeds { @is_at_start(result) }

  match @origin {
    :standard_input => Source { reader: io.stdin(), handle: :standard_input, stamp: @stamp }
    :named(named) => {
      file = io.open(named.path())
      Source { reader: file.reader(), handle: :opened(file), stamp: @stamp }
    }
  }
}

// What a message calls it.
pub fn Source.name(self) -> Str { @reader.name }

// What's left to read, if its file or stream holds `contents`.
pub spec fn Source.unread(self, contents: [u8]) -> [u8] {
  end = min(contents.size, @reader.end)
  contents[min(@reader.position(), end)..end]
}

spec fn Stamp.is_of(self, stat: Stat) -> Bool { stat.size == @size and stat.modified == @modified }

// Like `io.Reader.fill`, but what it reads is from the file as it was at the start of the run.
pub fn Source.fill(edit self, size: Int) -> Int {
  // Whatever was read, the system was asked afterward, and gave the size and time of the start.
  claim if succeeds and old @stamp is some(at_start) {
    after io.Reader.fill(_, _) returned _ {
      (any io.File.stat(_) returned now { at_start.is_of(now) })
        or (any io.stat(_) returned some(now) { at_start.is_of(now) })
    }
  }

  filled = @reader.fill(size) catch failure {
    // A file that has shrunk can't be read on, and the change is the better explanation.
    @check_unchanged()
    fail failure
  }

  @check_unchanged()
  filled
}

fn Source.check_unchanged(self) {
  at_start = @stamp else return
  if @handle.stamp() != at_start { fail io.Error { path: @reader.name, reason: :changed } }
}

// What `fill` has read, and hasn't been skipped yet.
pub fn Source.buffered(self) -> [u8] { @reader.buffered() }

pub fn Source.skip_buffered(edit self) { @reader.skip(@buffered().size) }

pub spec fn without_mark(bytes: [u8]) -> [u8] {
  if bytes.starts_with(byte_order_mark) { bytes[byte_order_mark.size..] } else { bytes }
}

pub fn Source.skip_byte_order_mark(edit self) {
  claim @name() == (old self).name()
  claim if succeeds { Source.fill never failed }
  claim every contents: List<u8> {
    if succeeds and io.holds(@name(), contents) {
      @unread(contents) == without_mark((old self).unread(contents))
    }
  }

  // Waiting for more bytes than it takes to tell would hold back a short first record.
  for size in 1..=byte_order_mark.size {
    if @fill(size) < size or @buffered()[size - 1] != byte_order_mark[size - 1] { return }
  }

  @reader.skip(byte_order_mark.size)
}
