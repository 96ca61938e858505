// Which commands are run, and what happens when one goes wrong.
import server/scenarios { CommandResult, run_command }
import /src/main { refusal, skewed, with_tool }

test "a summarizer that goes wrong leaves an error and no results" with scenarios {
  with_tool(() => {
    expect run_command("in -d, -j1 -r fail") == refusal(1, "summarizer 1 failed with exit code 3")
    expect run_command("in -d, -j2 -r 'join --without bob'")
      == refusal(1, "summarizer 2 printed no result for the key \"bob\"")
    expect run_command("in -d, -j1 -r 'join --extra ann,0'")
      == refusal(1, "summarizer 1 printed a second result for the key \"ann\"")
    expect run_command("in -d, -j1 -r 'join --extra zed,0'")
      == refusal(1, "summarizer 1 printed a result for the key \"zed\", which it wasn't given")
  })
}

test "a command's last line counts without a line feed" with scenarios {
  with_tool(() => {
    expect run_command("in -q -d, -j1 -r 'join --unended'")
      == CommandResult { stdout: "ann,1+3\nbob,2+5\ncy,4\n" }
  })
}

test "a quote that's never closed is blamed on the input or the command that has it"
    with scenarios {
  with_tool(() => {
    expect run_command("--csv -r join", input: "ann,\"1\n")
      == refusal(2, "the input has a quote that's never closed")
    expect run_command(`in --csv -j1 -r 'join --extra "'`)
      == refusal(1, "summarizer 1 printed a quote that it never closed")
  })
}

test "only a split key passes through the combiner" with scenarios {
  with_tool(() => {
    expect run_command("-d, -j2 --hot-after 2 -r join -c 'join --brackets'", input: skewed).stdout
      == "bob,(1+2+5+4)\nann,3\n"
  })
}

test "a hot key stays whole without a combiner" with scenarios {
  with_tool(() => {
    expect run_command("-d, -j2 --hot-after 2 -r join", input: skewed).stdout
      == "bob,1+2+4+5\nann,3\n"
  })
}

test "the combiner isn't started if no key was split" with scenarios {
  with_tool(() => {
    expect run_command("in -d, -j2 -r join -c fail").exit_code == 0
  })
}

test "a combiner that goes wrong leaves an error and no results" with scenarios {
  with_tool(() => {
    options = "-d, -j2 --hot-after 2 -r join"
    expect run_command("{options} -c fail", input: skewed)
      == refusal(1, "the combiner failed with exit code 3")
    expect run_command("{options} -c 'join --without bob'", input: skewed)
      == refusal(1, "the combiner printed no result for the key \"bob\"")
  })
}
