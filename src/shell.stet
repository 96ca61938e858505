// Runs one of the user's command lines, feeding it and draining it at the same time.
// stopping.stet says what trackers, stragglers and orphans are.
import exec
import net
import tasks
import ./stopping { Orphans, grace, stop_command, stop_orphans, straggling_time }

pub type Trouble =
  | not_started(Text)
  | exited(Int)
  | killed(Int)
  | needs_terminal
  | left_stragglers
  | unread_input
  | interrupted

// Runs the command to its end, and succeeds only if it read all of its input and exited with 0.
// Its input begins with `header`, which may be empty.
// `next_input` waits for more input, and returns none at the end of it, or if it's canceled.
// Returns the CPU time of the command's processes, if the system reports it.
pub fn run<E>(
  line: Str,
  variables: [exec.Variable],
  header: [u8],
  next_input: concurrent fn() -> List<u8>?,
  handle_output: fn([u8]) fails E,
) -> Duration? {
  claim if succeeds {
    Exec.wait returned :exited(0)
      and Exec.killed_leftovers returned false
      and feed returned true
      and is_used_up returned true
  }

  // A command that was started is seen to end well, or else it's stopped.
  claim after start returned _ { Exec.wait returned :exited(0) or exec.stop called }
  claim before exec.start(_, options) { options.group is :tree(_) }

  // If its tracker may have been killed, any orphans have come to this program, and are stopped.
  claim before exec.start(_, _) { Orphans.adopt returned _ }
  claim after exec.stop(_, _, _) returned :killed(9) { stop_orphans called }

  // The child gets a copy of the read end. Ours shows afterward whether it left any input in the
  // pipe, which a successful write doesn't.
  (read_end, write_end) = match Exec.pipe() {
    :ok(read_end, write_end) => (read_end, write_end)
    :failed(cause) => fail Trouble.not_started("{cause}")
  }

  // A start that's canceled kills the child at once, though it may already have work to clean up.
  if tasks.is_canceled() { fail Trouble.interrupted }
  child = as_cleanup(() => start(line, variables, read_end))
  output = Exec.stream(child, :output) else panic("the output is a pipe")
  _ = tasks.all(
    () => drain(output, handle_output),
    () => {
      wrote_everything = feed_until_end(child, write_end, header, next_input)
      if not (wrote_everything and is_used_up(read_end)) { fail Trouble.unread_input }
    },
  ) catch failure {
    // We haven't closed an unfinished input, so the child can't take a part of it for the whole.
    stop_command(child)
    fail failure
  }

  :ok(user_micros, system_micros, _) = Exec.resource_usage(child) else return none
  1us * (user_micros + system_micros)
}

fn start(line: Str, variables: [exec.Variable], input: net.Conn) -> exec.Child {
  options = exec.Start {
    input: :conn(input.id()),
    output: :pipe,
    error: :inherit,
    env: variables,
    // This gives the command its tracker.
    group: :tree(straggling_time),
    // `exec.stop` comes too late for a straggler, so the tracker gives it its grace.
    ends_group: :after(grace),
  }

  Orphans.adopt() catch cause { fail Trouble.not_started("{cause}") }
  match exec.start(exec.any_program("sh", ["-c", line]), options) {
    :started(child) => child
    :not_runnable => fail Trouble.not_started("sh isn't a program")
    :failed(cause) => {
      // The command may be running, if its tracker was killed before it could say so. With too many
      // files open it never got that far, and there'd be no way to look.
      if cause is not :too_many { stop_orphans() }
      fail Trouble.not_started("{cause}")
    }
  }
}

// Fails unless the command ends well. Returns whether all of its input had been written by then.
fn feed_until_end(
  child: exec.Child,
  pipe: net.Conn,
  header: [u8],
  next_input: concurrent fn() -> List<u8>?,
) -> Bool {
  (trouble, wrote_everything) = tasks.all(
    () => {
      ending = wait_for_end(child)
      tasks.cancel_siblings()  // Nobody is left to read the rest.
      ending
    },
    () => {
      is_whole = feed(pipe, header, next_input)
      if not is_whole { tasks.cancel_siblings() }  // The command would wait for the rest.
      is_whole
    },
  )

  if trouble is some(cause) { fail cause }
  wrote_everything
}

// Writes all of the input and closes the pipe. Returns false, and leaves it open, if it's stopped.
fn feed(pipe: net.Conn, header: [u8], next_input: concurrent fn() -> List<u8>?) -> Bool {
  // The read end is open, so only a cancel can stop a write.
  if not header.is_empty() and Net.write(pipe, header) is not :sent { return false }
  while next_input() is some(bytes) {
    if Net.write(pipe, bytes) is not :sent { return false }
  }

  if tasks.is_canceled() { return false }
  Net.close(pipe)
  true
}

fn drain<E>(pipe: net.ConnId, handle_output: fn([u8]) fails E) {
  while (pipe.next() catch _ { fail Trouble.interrupted }) is some(chunk) { handle_output(chunk) }
}

fn is_used_up(pipe: net.Conn) -> Bool {
  var unread = List<u8>()
  Net.read_some(pipe, edit unread, 1) is :closed
}

// Returns none if the command ended well.
fn wait_for_end(child: exec.Child) -> Trouble? {
  // This keeps the child around to be asked about. It also makes `wait` report a stop only
  // if that was for using the terminal.
  Exec.defer_reaping(child, true)
  match Exec.wait(child) {
    :exited(0) => if Exec.killed_leftovers(child) { :left_stragglers } else { none }
    :exited(code) => :exited(code)
    :killed(signal) => :killed(signal)
    :stopped(_) => :needs_terminal
    :closed | :timed_out | :canceled | :malformed => :interrupted
  }
}
