// Each command has a tracker, a process that stops all that the command started. If a tracker is
// killed, those become children of this program, and are stopped here.
import exec
import io
import system
import tasks

const look_every = 10ms

// How long to wait for a process that SIGKILL doesn't end, as under sudo.
const patience = 5s

const stopping_ended = tasks.Notify.new()

pub shared port Orphans = State { adopt, strays, begin_stopping, end_stopping, is_stopping }

default Orphans = State {}

type State {
  // The children that this program had before any command, as from bash's `2> >(tee log)`.
  // `exec.stop_adopted` won't do, since it would stop them too.
  bystanders: List<Int>? = none,
  has_stopper: Bool = false,
}

// This has to come before a command starts.
fn State.adopt(edit self) fails system.FsError {
  if @bystanders is not none { return }
  if Exec.adopt_orphans() is :failed(cause) { fail cause }
  @bystanders = match Exec.adopted() {
    :ok(pids) => pids
    :failed(cause) => fail cause
  }
}

// The commands' processes that are running with no parent of their own, or none if it's unknown.
fn State.strays(self) -> List<Int>? {
  bystanders = @bystanders else panic("orphans are adopted before a command starts")
  :ok(ended) = Exec.unreaped() else return none
  :ok(running) = Exec.adopted() else return none
  pids = running.filter(pid => not bystanders.has(pid))
  if not pids.is_empty() { return pids }

  // One that ended during the listing may have left others that aren't in it.
  if Exec.unreaped() is :ok(ended_now) and ended_now.size == ended.size { pids } else { none }
}

// Returns false if another task has begun already.
fn State.begin_stopping(edit self) -> Bool { not replace(edit @has_stopper, true) }

fn State.end_stopping(edit self) {
  @has_stopper = false
  stopping_ended.wake_all()
}

fn State.is_stopping(self) -> Bool { @has_stopper }

// Returns once they're all gone, even in a canceled task. Whose they were can't be told, so one
// task stops them for all.
pub fn stop(grace: Duration) {
  tasks.uncanceled(grace + patience, () => {
    if Orphans.begin_stopping() {
      if not signal_until_gone(grace) {
        io.print_error("samekey: some of a command's processes may still be running")
      }

      Orphans.end_stopping()
    } else {
      _ = stopping_ended.wait_until(forever, () => not Orphans.is_stopping())
    }
  })
}

// A process can be reached only once its parent has ended, so each gets its SIGTERM then.
// Returns false if it runs out of time.
fn signal_until_gone(grace: Duration) -> Bool {
  kill_at = Clock.monotonic() + grace
  var warned = Set<Int>()

  // Sleeping first lets tasks that failed together share one look, which is slow with many
  // children.
  while tasks.sleep(look_every) is :woke {
    pids = Orphans.strays() else continue
    if pids.is_empty() { return true }
    for pid in pids {
      if Clock.monotonic() >= kill_at {
        _ = Exec.signal_adopted(pid, :kill)
      } else if warned.add(pid) {
        _ = Exec.signal_adopted(pid, :term)
        _ = Exec.signal_adopted(pid, :cont)
      }
    }
  }

  false
}
