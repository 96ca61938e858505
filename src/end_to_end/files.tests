// Reading several files, and files that change.
import sim
import server/scenarios { CommandResult, read_file, run_command, write_file }
import /src/main { bad_option, refusal, with_tool }

test "files are read in the order given, as one input" with scenarios {
  with_tool(() => {
    write_file("a", "ann,1\nbob,2\n")
    write_file("b", "cy,3\nann,4\n")
    write_file("empty", "")
    expect run_command("b a -q -d, -j2 -r join", input: "unread,0\n")
      == CommandResult { stdout: "cy,3\nann,4+1\nbob,2\n" }
    expect run_command("empty a - empty -q -d, -j2 -r join b a", input: "dee,5\nann,6\n")
      == CommandResult { stdout: "ann,1+6+4+1\nbob,2+2\ndee,5\ncy,3\n" }
  })
}

test "each file may have a byte-order mark, and lack its last line feed" with scenarios {
  with_tool(() => {
    write_file("a", "\u{feff}ann,1")
    write_file("mark", "\u{feff}")
    expect run_command("a mark - a -q --csv -r join", input: "\u{feff}ann,2")
      == CommandResult { stdout: "ann,1+2+1\n" }
  })
}

test "a quote can't be closed by the next file" with scenarios {
  with_tool(() => {
    write_file("a", "ann,\"1\n")
    write_file("b", "bob,2\"\n")
    expect run_command("{each("", "in")} a b --csv -r join")
      == refusal(2, `"a" has a quote that's never closed`)
  })
}

test "a bad list of files is refused before any command starts" with scenarios {
  with_tool(() => {
    write_file("out", "old")
    expect run_command("in gone in -r fail") == refusal(2, `"gone": no such file or folder`)
    expect run_command("in . -r fail") == refusal(2, `".": it's a folder`)
    expect run_command("- in - -r fail") == bad_option("- can't be given twice")
    expect run_command("in out in -r fail -o ./out") == refusal(2, "--out is the input")
    expect read_file("out") == "old"
  })
}

test "whenever a file is rewritten, the results are those of one version, or it's said to have changed"
    with scenarios {
  // It takes several reads, and it's named twice.
  export = "ann,1\n".repeat(1000)
  rewritten = each("", "ann,2\n".repeat(800), "ann,2\n".repeat(1000), export + "ann,2\n")
  operation = each(1..=40)
  with_tool(() => {
    command = "day day -q -d, -j1 -r join"
    write_file("day", export)
    before = run_command(command)
    (during, change) = sim.pause_at_file_operation(
      operation,
      1m,
      () => run_command(command),
      _ => write_file("day", rewritten),
    )

    if operation == 40 { expect change is none }  // So no operation was left out.
    if during.exit_code == 0 {
      expect during == before or during == run_command(command)
    } else {
      expect during == refusal(2, `"day": it has changed since it was read`)
    }
  })
}
