// Choosing the key, by number or by name.
import server/scenarios { CommandResult, run_command }
import /src/main { bad_option, refusal, with_tool }

test "a blank line is a record with the empty key" with scenarios {
  with_tool(() => {
    expect run_command("-d, -r join", input: "\nann,1\n").stdout == ",\nann,1\n"
  })
}

test "a bad list of fields exits with 2" with scenarios {
  with_tool(() => {
    for list in ["''", "1,", ",1", "1,,2"] {
      expect run_command("in -r fail -k {list}") == bad_option("--key has an empty item")
      expect run_command("in -r fail --result-key {list}")
        == bad_option("--result-key has an empty item")
    }

    expect run_command("in -r fail -k 1,0") == bad_option("--key must be at least 1")
    expect run_command("in -r fail -k 99999999999999999999") == bad_option("--key is out of range")
    for options in ["-k 1,2 --result-key 1", "--result-key 1,2"] {
      expect run_command("in -r fail {options}")
        == bad_option("--key and --result-key have to list the same number of fields")
    }
  })
}

test "a result's key is in its first fields, unless others are chosen" with scenarios {
  with_tool(() => {
    input = "jan,acme\nfeb,acme\n"
    expect run_command("-q -d, -j2 -r join -k 1,2", input) == CommandResult { stdout: input }
    expect run_command("-q -d, -j2 -r join -k 2,1 --result-key 2,1", input)
      == CommandResult { stdout: input }
    expect run_command("-d, -j1 -r join -k 2,1", input) == refusal(
      1,
      `summarizer 1 printed a result for the key "jan", "acme", which it wasn't given`,
    )
  })
}

test "--skip-header lets the key be chosen by name" with scenarios {
  with_tool(() => {
    input = "\u{feff}n,\"name\"\r\n1,ann\n2,bob\n"
    expect run_command("-q --csv --skip-header -k name --result-key 2 -r join", input)
      == CommandResult { stdout: "1,ann\n2,bob\n" }
  })
}

test "a name needs a header" with scenarios {
  with_tool(() => {
    expect run_command("-r fail -k 1,name")
      == bad_option("a name in --key needs --header or --skip-header")
    expect run_command("-r fail --result-key name {each("", "--skip-header")}")
      == bad_option("a name in --result-key needs --header")
  })
}

test "a name that the input's header lacks or repeats exits with 2, even with no records"
    with scenarios {
  with_tool(() => {
    options = "--csv {each("--header", "--skip-header")} -k month,Customer -r fail"
    rest = each("", "\n", "\njan,1,acme\n")
    expect run_command(options, input: "month,amount,customer{rest}")
      == refusal(2, `the input's header has no column named "Customer"`)
    expect run_command(options, input: "month,Customer,month{rest}")
      == refusal(2, `the input's header has more than one column named "month"`)
  })
}
