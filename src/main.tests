// These tests run the real main on a simulated machine, with a stand-in for the shell. They try the
// options and the output. Those in end_to_end/ try the rest in the same way, one topic to a file.
import server/scenarios {
  CommandResult, check_all_or_nothing, read_file, run_command, start_command, write_file,
}
import ./end_to_end/fake_shell { fake_shell }

pub fn with_tool(scene: fn()) {
  files: [(Str, [u8])] = [("in", "ann,1\nbob,2\nann,3\ncy,4\nbob,5")]
  scenarios.run(main, autostart: false, files: files, other_programs: _ => fake_shell(), scene)
}

pub fn refusal(exit_code: u8, message: Str) -> CommandResult {
  CommandResult { exit_code, stderr: "samekey: {message}\n" }
}

pub fn bad_option(message: Str) -> CommandResult { refusal(2, "{message} (see --help)") }

pub const skewed = "bob,1\nbob,2\nann,3\nbob,4\nbob,5\n"

test "each key gets one result, from its records in their order" with scenarios {
  with_tool(() => {
    expect run_command("in -q -d, -r join -j {each(1, 2, 5)}")
      == CommandResult { stdout: "ann,1+3\nbob,2+5\ncy,4\n" }
  })
}

test "the report goes to standard error" with scenarios {
  with_tool(() => {
    expect run_command("in -d, -j4 -r join").stderr == """
      child  records  share  keys    cpu
          1        2  40.0%     1  0.00s
          2        2  40.0%     1  0.00s
          3        1  20.0%     1  0.00s
          4        0   0.0%     0      -
      5 records, 3 keys; the busiest child had 1.60 times its fair share

      """
  })
}

test "no input gives no results, and starts nothing" with scenarios {
  with_tool(() => {
    expect run_command("-r fail") == CommandResult { stderr: "no records\n" }
  })
}

test "a missing file or a bad option exits with 2" with scenarios {
  with_tool(() => {
    expect run_command("gone -r join") == refusal(2, "\"gone\": no such file or folder")
    for option in ["-j 0", "-k 0", "-d ab"] {
      expect run_command("in -r join {option}").exit_code == 2
    }
  })
}

test "--header can't go with --skip-header" with scenarios {
  with_tool(() => {
    expect run_command("in -r fail --header --skip-header")
      == bad_option("--header and --skip-header can't be used together")
  })
}

test "--out is replaced only by a run that succeeds" with scenarios {
  with_tool(() => {
    write_file("out", "old")
    expect run_command("in -d, -r 'join --without bob' -o out").exit_code == 1
      and read_file("out") == "old"
    expect run_command("in -q -d, -r join -o out") == CommandResult {}
    expect read_file("out") == "ann,1+3\nbob,2+5\ncy,4\n"
  })
}

test "--out is all or nothing, whatever fails" with scenarios {
  with_tool(() => check_all_or_nothing("in -q -d, -j2 -r join -o out"))
}

test "--out is all or nothing with several files too" with scenarios {
  with_tool(() => check_all_or_nothing("in in -q -d, -j2 -r join -o out"))
}

test "--out can't be the input" with scenarios {
  with_tool(() => {
    expect run_command("in -r join -o ./in") == refusal(2, "--out is the input")
  })
}

test "a reader that goes away ends the run quietly" with scenarios {
  with_tool(() => {
    process = start_command("in -d, -r join")
    process.close_output()
    expect process.wait_for_exit(1m) == 141
  })
}
