// The files that the user named. All are looked at before the run, but each is opened only when
// its turn comes, since there may be more of them than can be open at once.
import cli
import io
import system { FileTime, Stat }
import unix

// The system makes up the files in these folders, and their times, as they're looked at.
const made_up_folders: List<Text> = ["/proc/", "/sys/"]

// A file has changed if this has.
pub data Stamp { size: Int, modified: FileTime }

// `file` is none for standard input. `stamp` is what a regular file had at the start of the run.
pub data Input { file: cli.File?, stamp: Stamp? }

// An input whose turn has come.
pub type Source { pub readonly reader: io.Reader, file: io.File?, pub readonly stamp: Stamp? }
  claim every method { @stamp == old @stamp }

pub data OutIsInput {}

// Refuses a file that the results would replace, that's missing, or that plainly can't be read.
pub fn check(files: [cli.File?], out: cli.File?) -> List<Input> {
  claim if succeeds {
    result.size == files.size
      and every at in 0..files.size { identical(result[at].file, files[at]) }
  }

  if out is some(saved) and files.any(file => is_input(saved.path(), file?.path())) {
    fail OutIsInput {}
  }

  files.map(file => Input {
    file,
    stamp: if file is some(named) { first_stamp(named.path()) } else { stdin_stamp() },
  })
}

// The regular file that standard input is redirected from, even if it has lost its name.
// `io.open_stdin` won't do, since it doesn't see a file that's been read from, or can be written.
fn redirected_file() -> Stat? {
  stat = try io.stat("/dev/stdin")
  if stat.kind is :file { stat } else { none }
}

fn is_input(out: Path, file: Path?) -> Bool {
  if file is some(path) { return io.is_same_file(path, out) }
  redirected = redirected_file() else return false
  io.stat(out) is some(existing) and existing.is_same_file(redirected)
}

fn stamp_of(stat: Stat) -> Stamp { Stamp { size: stat.size, modified: stat.modified } }

fn stdin_stamp() -> Stamp? { stamp_of(try redirected_file()) }

fn first_stamp(path: Path) -> Stamp? {
  match io.stat(path)?.kind {
    // Opening it shows whether it can be read, or why it isn't there.
    some(:file) | none => {
      file = io.open(path)
      if is_made_up(file) { none } else { stamp_of(file.stat()) }
    }
    some(:folder) => fail io.error(path, :is_folder)
    // To open a pipe and close it again would cut its writer off.
    some(_) => none
  }
}

fn is_made_up(file: io.File) -> Bool {
  FileInfo.real_path_of(file.handle) is :ok(path)
    and made_up_folders.any(folder => path.starts_with(folder))
}

// Whether the source has all of this input before it, and holds it to the same stamp.
pub spec fn Input.is_at_start(self, source: Source) -> Bool {
  source.reader.position() == 0
    and source.reader.end == system.no_limit
    and source.stamp == @stamp
    and if @file is some(named) { source.reader.name == named.path().display() }
}

pub fn Input.open(self) -> Source {
  claim if succeeds { @is_at_start(result) }

  named = @file else return Source { reader: io.stdin(), file: none, stamp: @stamp }
  file = io.open(named.path())
  Source { reader: file.reader(), file, stamp: @stamp }
}

spec fn Stamp.is_of(self, stat: Stat) -> Bool { stat.size == @size and stat.modified == @modified }

// Like `io.Reader.fill`, but what it reads is from the file as it was at the start of the run.
pub fn Source.fill(edit self, size: Int) -> Int {
  // Whatever was read, the system was asked afterward, and gave the size and time of the start.
  claim if succeeds and old @stamp is some(at_start) {
    after io.Reader.fill(_, _) returned _ {
      (any io.File.stat(_) returned now { at_start.is_of(now) })
        or (any io.stat(_) returned some(now) { at_start.is_of(now) })
    }
  }

  filled = @reader.fill(size) catch failure {
    // A file that has shrunk can't be read on, and the change is the better explanation.
    @check_unchanged()
    fail failure
  }

  @check_unchanged()
  filled
}

pub fn Source.skip(edit self, size: Int) {
  require 0 <= size <= @reader.buffered().size

  @reader.skip(size)
}

// This asks the open file, since its name may be another's by now.
fn Source.check_unchanged(self) {
  at_start = @stamp else return
  now = if @file is some(file) { stamp_of(file.stat()) } else { stdin_stamp() }
  if now != at_start { fail io.Error { path: @reader.name, reason: :changed } }
}
