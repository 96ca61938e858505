// Stops a command, and every process that it started.
//
// Each command's shell runs under a *tracker*, a child of this program that stops all of the
// command's processes when the shell ends, or when this program does. `exec` gives it one if its
// group is a `:tree`. Three kinds of process can be there once a shell has gone:
// - A *straggler* has outlasted its shell, and still has its tracker, which stops it. `exec` calls
//   that a leftover.
// - An *orphan* has lost its tracker to SIGKILL. It becomes a child of this program, and is stopped
//   here.
// - A *bystander* is no command's. This program had it as a child from the start, as from bash's
//   `2> >(tee log)`, and leaves it alone.
import exec
import io
import system
import tasks
import unix

// How long a process may outlast its shell before it's a straggler.
pub const straggling_time = 1s

// How long a process has to clean up, between SIGTERM and SIGKILL.
pub const grace = 2s

// How long `exec.stop` waits to see that SIGKILL has worked.
const kill_time = 1s

// How long to wait for an orphan that SIGKILL doesn't end, as under sudo.
const patience = 5s

// How long this program goes on after a signal tells it to stop. That's enough to stop a command,
// and then to give any orphans their grace. It leaves out `patience`, so the user isn't kept
// waiting for a process that can't be killed.
pub const time_after_signal = grace + kill_time + grace

const look_every = 10ms

const stopping_ended = tasks.Notify.new()

pub shared port Orphans = State { adopt, list, begin_stopping, end_stopping, is_stopping }

default Orphans = State {}

pub data Listing { running: List<Int>, ended: List<Int> }

type State {
  // `exec.stop_adopted` won't do, since it would stop these too.
  bystanders: List<Int>? = none,
  has_stopper: Bool = false,
}

// This has to come before a command starts.
fn State.adopt(edit self) fails system.FsError {
  if @bystanders is not none { return }
  if Exec.adopt_orphans() is :failed(cause) { fail cause }
  @bystanders = match Exec.adopted() {
    :ok(pids) => pids
    :failed(cause) => fail cause
  }
}

// The orphans' process ids, or none if they can't be listed.
fn State.list(self) -> Listing? {
  bystanders = @bystanders else panic("orphans are adopted before a command starts")

  // In this order, one that ends meanwhile is in one list or the other.
  :ok(running) = Exec.adopted() else return none
  :ok(ended) = Exec.unreaped() else return none
  Listing {
    running: running.filter(pid => not bystanders.has(pid)),
    ended: ended.filter(pid => not bystanders.has(pid)),
  }
}

// Returns false if another task has begun already.
fn State.begin_stopping(edit self) -> Bool { not replace(edit @has_stopper, true) }

fn State.end_stopping(edit self) {
  @has_stopper = false
  stopping_ended.wake_all()
}

fn State.is_stopping(self) -> Bool { @has_stopper }

// Returns once the command and its processes are gone, even in a canceled task.
pub fn stop_command(child: exec.Child) {
  if not is_tracked_to_end(exec.stop(child, :term, grace)) { stop_orphans() }
}

// Only SIGKILL ends a tracker early, and that looks the same as its ending the shell.
fn is_tracked_to_end(end: exec.StopResult) -> Bool {
  end is :exited(_) or (end is :killed(signal) and signal != unix.SignalKind.kill.number)
}

// Returns once they're all gone, even in a canceled task. Whose they were can't be told, so one
// task stops them for all.
pub fn stop_orphans() {
  tasks.uncanceled(grace + patience, () => {
    if Orphans.begin_stopping() {
      if not signal_until_gone() {
        io.print_error("samekey: some of a command's processes may still be running")
      }

      Orphans.end_stopping()
    } else {
      _ = stopping_ended.wait_until(forever, () => not Orphans.is_stopping())
    }
  })
}

// A process can be reached only once its parent has ended, so each gets its SIGTERM then.
// Returns false if it runs out of time.
fn signal_until_gone() -> Bool {
  kill_at = Clock.monotonic() + grace
  var warned = Set<Int>()

  // Sleeping first lets tasks that failed together share one look, which is slow with many
  // children.
  while tasks.sleep(look_every) is :woke {
    orphans = Orphans.list() else continue
    if orphans.running.is_empty() and orphans.ended.is_empty() { return true }
    for pid in orphans.running {
      if Clock.monotonic() >= kill_at {
        _ = Exec.signal_adopted(pid, :kill)
      } else if warned.add(pid) {
        _ = Exec.signal_adopted(pid, :term)
        _ = Exec.signal_adopted(pid, :cont)
      }
    }

    // Until it's been waited for, `ps` still lists one that has ended.
    for pid in orphans.ended {
      if Exec.take_adopted(pid) is :ok(child) { _ = Exec.wait(child) }
    }
  }

  false
}
