// The files that the user named. All are looked at before the run, but each is opened only when
// its turn comes, since there may be more of them than can be open at once.
import cli
import io
import system

// `file` is none for standard input. `size` is what a regular file had at the start of the run.
pub data Input { file: cli.File?, size: Size? }

pub data OutIsInput {}

// Refuses a file that the results would replace, that's missing, or that plainly can't be read.
pub fn check(files: [cli.File?], out: cli.File?) -> List<Input> {
  claim if succeeds {
    result.size == files.size
      and every at in 0..files.size { identical(result[at].file, files[at]) }
  }

  if out is some(saved) and files.any(file => is_input(saved.path(), file?.path())) {
    fail OutIsInput {}
  }

  files.map(file => Input {
    file,
    size: if file is some(named) { size_of(named.path()) } else { none },
  })
}

// `io.open_stdin` won't do, since it doesn't see a file that's been read from, or can be written.
fn is_input(out: Path, file: Path?) -> Bool {
  if file is some(path) { return io.is_same_file(path, out) }
  redirected = io.stat("/dev/stdin") else return false
  redirected.kind is :file and io.stat(out) is some(existing) and existing.is_same_file(redirected)
}

fn size_of(path: Path) -> Size? {
  match io.stat(path)?.kind {
    // Opening it shows whether it can be read, or why it isn't there.
    some(:file) | none => io.reader(path).size()
    some(:folder) => fail io.error(path, :is_folder)
    // To open a pipe and close it again would cut its writer off.
    some(_) => none
  }
}

// Whether the reader has all of this input before it.
pub spec fn Input.is_at_start(self, reader: io.Reader) -> Bool {
  reader.position() == 0
    and reader.end == system.no_limit
    and if @file is some(named) { reader.name == named.path().display() }
}

pub fn Input.open(self) -> io.Reader {
  claim if succeeds { @is_at_start(result) }

  file = @file else return io.stdin()
  reader = io.reader(file.path())
  if @size is some(at_start) and reader.size() is some(now) and now < at_start {
    fail io.error(file.path(), :changed)
  }

  reader
}
