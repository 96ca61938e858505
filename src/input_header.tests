import ./columns { Choice, parse }

// Each line begins a file.
fn after_headers(lines: [Str]) -> InputHeader {
  var header = InputHeader.new(:from_header(Choice { format: :csv(','), columns: parse("name") }))
  for line in lines {
    header.start_file()
    expect header.layout is none
    header.add(line)
  }

  header
}

test "each file owes a header, and the first stands for them all" {
  header = after_headers(["n,name", "\"n\",name\r"])
  expect header.first?.line == "n,name".bytes
  expect header.layout == Layout { format: :csv(','), key_fields: [2] }
}

test "a later header's missing name is reported ahead of its difference" {
  expect after_headers(["n,name", "N,name"]) fails Flaw.bad_header(:differs(_, _))
  expect after_headers(["n,name", "N,who"]) fails Flaw.bad_header(:bad_name(_))
}
