// Follows the input's header from file to file, and knows where the keys of its records are.
import ./columns { Keying }
import ./headers { Header }
import ./inputs { Flaw }
import ./records { Layout }

pub type InputHeader {
  pub readonly keying: Keying,
  // The first header in the input, which stands for those of all the files.
  pub readonly first: Header? = none,
  // Where the keys are. It's none while the file that's being read still owes its header.
  pub readonly layout: Layout?,
}
  // Without headers, none is ever owed.
  claim if @keying is :fixed(layout) { @layout == layout }

  // With them, no key can be read before the first, and every file's keys are in the columns where
  // that one has them.
  claim if @keying is :from_header(choice) {
    if @first is some(first) {
      (@layout is none or @layout == first.layout)
        and choice.is_met(choice.format.names_of(first.line), first.layout)
    } else {
      @layout is none
    }
  }

pub fn InputHeader.new(keying: Keying) -> InputHeader {
  claim result.keying == keying and result.first is none

  InputHeader { keying, layout: if keying is :fixed(layout) { layout } else { none } }
}

pub fn InputHeader.start_file(edit self) {
  claim @keying == old @keying and @first == old @first
  claim (@layout is none) == (@keying is :from_header(_))

  if @keying is :from_header(_) { @layout = none }
}

// Whether all that happened between these two is that this line was accepted or refused as a
// header.
pub spec fn is_judged(before: InputHeader, after: InputHeader, line: [u8], accepted: Bool) -> Bool {
  :from_header(choice) = before.keying else return false
  names = choice.format.names_of(line)

  // The first header is refused only if it doesn't have the chosen columns. A later one is accepted
  // just if it has the first's names, in the same order, whatever the key and the other options.
  is_fair = if before.first is some(first) {
    accepted == (names == choice.format.names_of(first.line))
  } else {
    accepted or every layout: Layout { not choice.is_met(names, layout) }
  }

  // Only the first header is kept, unchanged.
  keeps_first = if accepted and before.first is none {
    after.first is some(kept) and kept.line == line
  } else {
    after.first == before.first
  }

  // The header says where the keys are.
  finds_keys = not accepted or (after.layout is some(layout) and choice.is_met(names, layout))
  is_fair and keeps_first and finds_keys and after.keying == before.keying
}

// Takes the first record of a file.
pub fn InputHeader.add(edit self, line: [u8]) fails Flaw {
  require @layout is none
  claim is_judged(old self, self, line, succeeds)

  :from_header(choice) = @keying else panic("a file owes a header only if there are headers")
  header = headers.accept(choice, :input, line, @first) catch fault { fail Flaw.bad_header(fault) }
  @layout = header.layout
  if @first is none { @first = header }
}
