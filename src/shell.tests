import exec { FakeExec, FakeStreams, Script, Scripts }

shared port Input = Chunks { next }

type Chunks { left: Deque<Text> = Deque() }

fn Chunks.next(edit self) -> List<u8>? { (try @left.pop_front()).into_bytes() }

with Exec, Scripts = FakeExec.new(), Net = FakeStreams.new()

// Returns what a command that plays this script prints.
fn play(script: Script, input: [Text]) -> Text {
  Exec.register("sh", script)
  var chunks = Chunks {}, printed = ""
  for chunk in input { chunks.left.push_back(chunk) }
  with Input = take chunks {
    _ = run("total", [], [], () => Input.next(), chunk => printed.add(chunk.utf8_lossy()))
  }

  printed
}

test "a command is run by the shell, and gets all of its input" {
  expect play(Script { steps: [:stdout("x"), :read_to_end, :stdout("y")] }, ["a", "b"]) == "xy"
  expect Exec.calls == [["sh", "-c", "total"]]
}

test "an exit code other than 0 is a failure" {
  expect play(Script { steps: [:read_to_end], code: 3 }, ["a"]) fails Trouble.exited(3)
}

// A fake child empties its pipe even if it doesn't read. So input that fits in the pipe is tried
// with a real one, in test/processes.sh.
test "a command that leaves input unread has failed" {
  input = "a".repeat(200_000)
  expect play(Script { steps: [:sleep(1s)] }, [input]) fails Trouble.unread_input
}

// The child is running for a second before its start returns, as it may be on a busy machine.
type SlowStarts {}

SlowStarts is Exec {
  fn spawn(self, command: Command, options: exec.Start) -> Exec.spawn {
    :started(child) = exec.start(command, options) else return :not_runnable
    if tasks.sleep(1s) is :woke { :started(child) } else { :failed(:busy) }
  }

  fn find(self, _command: Command, _options: exec.Start) -> Exec.find { :found }
  fn replace(self, _command: Command, _options: exec.Start) -> Exec.replace { :failed(:invalid) }

  forward adopt_orphans, adopted, attach_to_task, control_line, defer_reaping, foreground
  forward from_file, from_file_at_end, has_ended, inherited, killed_leftovers, line_status, modes
  forward open_stream, open_terminal, pid, pipe, reap, reclaim_foreground, report_invalid
  forward resize, resource_usage, sandbox_replacement, set_foreground, set_modes, signal
  forward signal_adopted, standard_stream, stream, take_adopted, terminal_name, unreaped, wait
  forward wait_for_any, wait_without_reaping, window_size
}

test "a command that's interrupted as it starts gets its time to clean up" {
  Exec.register("sh", Script { steps: [:sleep(1h)], ignores_signals: true })
  began = Clock.monotonic()
  with Exec = SlowStarts {}, Input = Chunks {} {
    expect tasks.limit_waits(
      500ms,
      () => run("total", [], [], () => Input.next(), _ => {}),
    ) fails Trouble.interrupted
  }

  expect Exec.signals == [:term, :cont, :kill] and Clock.monotonic() - began >= grace
}
