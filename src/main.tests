// These tests run the real main on a simulated machine, with a stand-in for the shell.
import server/scenarios { CommandResult, run_command }

// The stand-in reads lines such as "ann,3", and prints each key's values in the order that it got
// them, as in "ann,3+1". A few command lines make it misbehave.
fn fake_shell() -> u8 {
  [_, command] = Env.args() else panic("sh gets -c and a command line")
  input = io.read_stdin() catch _ { return 1 }
  if command == "fail" { return 3 }

  var values = Map<Text, List<Text>>()
  for line in input.utf8_lossy().lines() {
    (key, value) = line.cut(',')
    values.get_or_insert(key, []).push(value else "")
  }

  if command == "forget" { values.swap_remove("bob") }
  if command == "invent" { values.put("zed", ["0"]) }
  for key, list in values { Console.print("{key},{list.join("+")}") }
  if command == "repeat" { Console.print("ann,0") }
  0
}

fn with_tool(scene: fn()) {
  files: [(Str, [u8])] = [("in", "ann,1\nbob,2\nann,3\ncy,4\nbob,5")]
  scenarios.run(main, autostart: false, files: files, other_programs: _ => fake_shell(), scene)
}

fn refusal(exit_code: u8, message: Str) -> CommandResult {
  CommandResult { exit_code, stderr: "samekey: {message}\n" }
}

test "each key gets one result, from its records in their order" with scenarios {
  with_tool(() => {
    expect run_command("in -d, -r join -j {each(1, 2, 5)}")
      == CommandResult { stdout: "ann,1+3\nbob,2+5\ncy,4\n" }
  })
}

test "no input gives no results, and starts nothing" with scenarios {
  with_tool(() => { expect run_command("-r fail") == CommandResult {} })
}

test "a summarizer that goes wrong leaves an error and no results" with scenarios {
  with_tool(() => {
    expect run_command("in -d, -j1 -r fail") == refusal(1, "summarizer 1 failed with exit code 3")
    expect run_command("in -d, -j2 -r forget")
      == refusal(1, "summarizer 2 printed no result for the key \"bob\"")
    expect run_command("in -d, -j1 -r repeat")
      == refusal(1, "summarizer 1 printed a second result for the key \"ann\"")
    expect run_command("in -d, -j1 -r invent")
      == refusal(1, "summarizer 1 printed a result for the key \"zed\", which it wasn't given")
  })
}

test "a missing file or a bad option exits with 2" with scenarios {
  with_tool(() => {
    expect run_command("gone -r join") == refusal(2, "\"gone\": no such file or folder")
    for option in ["-j 0", "-k 0", "-d ab"] {
      expect run_command("in -r join {option}").exit_code == 2
    }
  })
}
