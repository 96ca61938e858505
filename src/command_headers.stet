// Holds the header that each of the user's commands printed, and checks that they agree.
import ./columns { Keying }
import ./headers { Fault, Header }
import ./ledger { Role }
import ./records { Layout }

pub data BadHeader { role: Role, fault: Fault }

pub type CommandHeaders { pub readonly keying: Keying, pub readonly printed: Map<Role, Header> }
  claim if @keying is :fixed(_) { @printed.is_empty() }

  // They all have the same names, in the same order.
  claim every _, one in @printed {
    every _, other in @printed {
      @keying.format().names_of(one.line) == @keying.format().names_of(other.line)
    }
  }

  // A command's results are read by the columns that were chosen, in its own header.
  claim every _, header in @printed {
    @keying is :from_header(choice)
      and choice.is_met(choice.format.names_of(header.line), header.layout)
  }

pub fn CommandHeaders.new(keying: Keying) -> CommandHeaders {
  claim result.keying == keying and result.printed.is_empty()

  CommandHeaders { keying, printed: Map() }
}

// Where the keys are in this command's results. It's none while the command still owes its header.
pub fn CommandHeaders.layout_for(self, role: Role) -> read Layout? {
  claim if @keying is :fixed(layout) { result == layout }
  claim if @keying is :from_header(_) { result == @printed.get(role)?.layout }

  match @keying {
    :fixed(layout) => layout
    :from_header(_) => (try @printed.get(role)).layout
  }
}

// Files the first line that a command printed.
pub fn CommandHeaders.add(edit self, role: Role, line: [u8]) fails BadHeader {
  require @layout_for(role) is none

  // It's accepted just if it has the chosen columns, and the names of all that came before it.
  spec names = (old @keying).format().names_of(line)
  claim if succeeds { @printed.get(role) is some(header) and header.line == line }
  claim if fails {
    identical(self, old self)
      and (@printed.any((_, other) => @keying.format().names_of(other.line) != names)
        or (@keying is :from_header(choice)
          and every layout: Layout { not choice.is_met(names, layout) }))
  }

  claim @keying == old @keying
  claim every other: Role {
    other == role or @printed.get(other) == (old @printed).get(other)
  }

  :from_header(choice) = @keying else panic("a command owes a header only if there are headers")
  header = headers.accept(choice, :command(role), line, @example()) catch fault {
    fail BadHeader { role, fault }
  }

  @printed.put(role, header)
}

// The header to compare a new one with. Any would do, since they agree, but summarizer 1's is the
// one that the user would have seen.
fn CommandHeaders.example(self) -> read Header? {
  if @printed.is_empty() { return none }
  @printed.value_at(@printed.position(:summarizer(0)) else 0)
}

// What goes before the subtotals, and before the results: summarizer 1's header as it was printed,
// and a line feed. It's empty if there are no headers, or if no summarizer ran.
pub fn CommandHeaders.heading(self) -> List<u8> {
  claim result == if @printed.get(:summarizer(0)) is some(first) { first.line + ['\n'] } else { [] }

  first = @printed.get(:summarizer(0)) else return []
  concat([first.line, "\n"])
}
