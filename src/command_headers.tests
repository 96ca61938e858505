import ./columns { Choice, parse }

fn agreed(printed: [(Role, Str)]) -> CommandHeaders {
  var all = CommandHeaders.new(:from_header(Choice { format: :csv(','), columns: parse("name") }))
  for (role, line) in printed { all.add(role, line) }
  all
}

test "the heading is summarizer 1's as it was printed, whoever printed first" {
  all = agreed([(:summarizer(1), "n,name"), (:summarizer(0), "\"n\",name\r")])
  expect all.heading() == "\"n\",name\r\n".bytes
}

test "each command owes a header of its own" {
  all = agreed([(:summarizer(0), "n,name")])
  expect all.layout_for(:summarizer(0)) == Layout { format: :csv(','), key_fields: [2] }
  expect all.layout_for(each(Role.summarizer(1), :combiner)) is none
}

test "a header with other names, more, fewer or another order is refused" {
  line = each("N,name", "n ,name", "n,name,", "n,name,x", "name", "name,n", "\"n\r\",name")
  expect agreed([(:summarizer(1), "n,name"), (:combiner, line)]) fails BadHeader {
    role: :combiner,
    fault: :differs(_, Header { author: :command(:summarizer(1)), .. }),
  }
}
