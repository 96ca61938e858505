// The one rule for every header, whether it begins a file or a command's output: it has the chosen
// columns, and it agrees with those that came before it.
import ./columns { BadName, Choice }
import ./ledger { Role }
import ./records { Layout }

pub type Author = input | command(Role)

pub data Header { author: Author, line: List<u8>, layout: Layout }

pub type Fault =
  | bad_name(BadName)
  | differs(line: List<u8>, earlier: Header)  // It has other names, or another order.

pub fn accept(choice: Choice, author: Author, line: [u8], earlier: read Header?) -> Header
    fails Fault {
  spec own = choice.format.names_of(line)
  spec agrees = if earlier is some(other) {
    choice.format.names_of(other.line) == own
  } else {
    true
  }

  claim if succeeds {
    result.line == line and choice.is_met(own, result.layout) and agrees
  }

  claim if fails {
    not agrees or every layout: Layout { not choice.is_met(own, layout) }
  }

  // A later header that lacks a chosen name also differs. The name is reported first, since it's
  // what the user asked for, and the first column that differs may be some other one.
  names = choice.format.names(line)
  layout = choice.layout(names) catch bad { fail Fault.bad_name(bad) }
  if earlier is some(other) and choice.format.names(other.line) != names {
    fail Fault.differs(line, other)
  }

  Header { author, line, layout }
}
