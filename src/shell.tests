import exec { FakeExec, FakeStreams, Script, Scripts }

shared port Input = Chunks { next }

type Chunks { left: Deque<Text> = Deque() }

fn Chunks.next(edit self) -> List<u8>? { (try @left.pop_front()).into_bytes() }

with Exec, Scripts = FakeExec.new(), Net = FakeStreams.new()

// Returns what a command that plays this script prints.
fn play(script: Script, input: [Text]) -> Text {
  Exec.register("sh", script)
  var chunks = Chunks {}, printed = ""
  for chunk in input { chunks.left.push_back(chunk) }
  with Input = take chunks {
    _ = run("total", [], () => Input.next(), chunk => printed.add(chunk.utf8_lossy()))
  }

  printed
}

test "a command is run by the shell, and gets all of its input" {
  expect play(Script { steps: [:stdout("x"), :read_to_end, :stdout("y")] }, ["a", "b"]) == "xy"
  expect Exec.calls == [["sh", "-c", "total"]]
}

test "an exit code other than 0 is a failure" {
  expect play(Script { steps: [:read_to_end], code: 3 }, ["a"]) fails Trouble.exited(3)
}

// A fake child empties its pipe even if it doesn't read. So input that fits in the pipe is tried
// with a real one, in test/processes.sh.
test "a command that leaves input unread has failed" {
  input = "a".repeat(200_000)
  expect play(Script { steps: [:sleep(1s)] }, [input]) fails Trouble.unread_input
}
