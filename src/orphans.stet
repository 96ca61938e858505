// Each command has a tracker, a process that stops all that the command started. If a tracker is
// killed, those become children of this program, and are stopped here.
import exec
import io
import system
import tasks

const look_every = 10ms

// How long to wait for a process that SIGKILL doesn't end, as under sudo.
const patience = 5s

const stopping_ended = tasks.Notify.new()

pub shared port Orphans = State { adopt, strays, begin_stopping, end_stopping, is_stopping }

default Orphans = State {}

pub data Strays { running: List<Int>, ended: List<Int> }

type State {
  // The children that this program had before any command, as from bash's `2> >(tee log)`.
  // `exec.stop_adopted` won't do, since it would stop them too.
  bystanders: List<Int>? = none,
  has_stopper: Bool = false,
}

// This has to come before a command starts.
fn State.adopt(edit self) fails system.FsError {
  if @bystanders is not none { return }
  if Exec.adopt_orphans() is :failed(cause) { fail cause }
  @bystanders = match Exec.adopted() {
    :ok(pids) => pids
    :failed(cause) => fail cause
  }
}

// The commands' processes that have come to this program, or none if they can't be listed.
fn State.strays(self) -> Strays? {
  bystanders = @bystanders else panic("orphans are adopted before a command starts")

  // In this order, one that ends meanwhile is in one list or the other.
  :ok(running) = Exec.adopted() else return none
  :ok(ended) = Exec.unreaped() else return none
  Strays {
    running: running.filter(pid => not bystanders.has(pid)),
    ended: ended.filter(pid => not bystanders.has(pid)),
  }
}

// Returns false if another task has begun already.
fn State.begin_stopping(edit self) -> Bool { not replace(edit @has_stopper, true) }

fn State.end_stopping(edit self) {
  @has_stopper = false
  stopping_ended.wake_all()
}

fn State.is_stopping(self) -> Bool { @has_stopper }

// Returns once they're all gone, even in a canceled task. Whose they were can't be told, so one
// task stops them for all.
pub fn stop(grace: Duration) {
  tasks.uncanceled(grace + patience, () => {
    if Orphans.begin_stopping() {
      if not signal_until_gone(grace) {
        io.print_error("samekey: some of a command's processes may still be running")
      }

      Orphans.end_stopping()
    } else {
      _ = stopping_ended.wait_until(forever, () => not Orphans.is_stopping())
    }
  })
}

// A process can be reached only once its parent has ended, so each gets its SIGTERM then.
// Returns false if it runs out of time.
fn signal_until_gone(grace: Duration) -> Bool {
  kill_at = Clock.monotonic() + grace
  var warned = Set<Int>()

  // Sleeping first lets tasks that failed together share one look, which is slow with many
  // children.
  while tasks.sleep(look_every) is :woke {
    strays = Orphans.strays() else continue
    if strays.running.is_empty() and strays.ended.is_empty() { return true }
    for pid in strays.running {
      if Clock.monotonic() >= kill_at {
        _ = Exec.signal_adopted(pid, :kill)
      } else if warned.add(pid) {
        _ = Exec.signal_adopted(pid, :term)
        _ = Exec.signal_adopted(pid, :cont)
      }
    }

    // Until it's been waited for, `ps` still lists one that has ended.
    for pid in strays.ended {
      if Exec.take_adopted(pid) is :ok(child) { _ = Exec.wait(child) }
    }
  }

  false
}
