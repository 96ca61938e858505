// Words the reasons why a run failed. People count children from 1.
import codec
import ./columns { BadName }
import ./command_headers { BadHeader }
import ./commands { CommandFailed, OutputCutShort }
import ./headers { Fault, Header }
import ./inputs { BadInput }
import ./keys
import ./ledger { Mistake, Role }
import ./state { NoHeader }

const max_shown_bytes = 100

// `width` is how many fields each key has.
pub fn quoted_key(key: [u8], width: Size) -> Text {
  keys.unpack(key, width).map(field => quoted(field)).join(", ")
}

// A field may be any bytes, and may even be a whole line if the delimiter is wrong.
fn quoted(bytes: [u8]) -> Text {
  if bytes.size <= max_shown_bytes { return "\"{printable(bytes)}\"" }
  "\"{printable(bytes[..max_shown_bytes].trim_partial_char())}\"..."
}

fn printable(bytes: [u8]) -> Text {
  if bytes.utf8() is some(text) and not text.chars.any(c => c.is_unsafe_to_print()) { return text }
  codec.escape_bytes(bytes)
}

fn name_of(role: Role) -> Text {
  match role {
    :summarizer(child) => "summarizer {child + 1}"
    :combiner => "the combiner"
  }
}

pub fn for_mistake(mistake: Mistake, key_width: Size) -> Text {
  key = quoted_key(mistake.key, key_width)
  what = match mistake.slip {
    :unknown_key => "printed a result for the key {key}, which it wasn't given"
    :second_result => "printed a second result for the key {key}"
    :no_result => "printed no result for the key {key}"
  }

  "{name_of(mistake.role)} {what}"
}

// The name is the user's own, so it's shown whole.
fn for_name(whose: Str, bad: BadName) -> Text {
  problem = if bad.is_repeated { "more than one column" } else { "no column" }
  "{whose}'s header has {problem} named \"{printable(bad.name)}\""
}

// Shows both headers, and where they first differ. Those names are whole, or they too could look
// the same.
fn for_difference(whose: Str, line: [u8], earlier: Header) -> Text {
  (verb, before) = match earlier.author {
    :input => ("has", "the first header was")
    :command(role) => ("printed", "{name_of(role)} printed")
  }

  format = earlier.layout.format
  (names, others) = (format.names(line), format.names(earlier.line))
  var at = 0
  while at < names.size and names.get(at) == others.get(at) { at += 1 }
  "{whose} {verb} the header {quoted(line)}, but {before} {quoted(earlier.line)}; column {at + 1}"
    + " is {name_at(names, at)} in the former and {name_at(others, at)} in the latter"
}

fn name_at(names: [List<u8>], at: Int) -> Text {
  if names.get(at) is some(name) { "\"{printable(name)}\"" } else { "missing" }
}

fn for_fault(whose: Str, fault: Fault) -> Text {
  match fault {
    :bad_name(bad) => for_name(whose, bad)
    :differs(line, earlier) => for_difference(whose, line, earlier)
  }
}

pub fn for_input(bad: BadInput, is_one_of_several: Bool) -> Text {
  whose = if is_one_of_several { "\"{printable(bad.name)}\"" } else { "the input" }
  match bad.flaw {
    :unclosed_quote => "{whose} has a quote that's never closed"
    :carriage_returns =>
      "{whose} has a carriage return in its only record, but lines have to end in a line feed"
    :bad_header(fault) => for_fault(whose, fault)
  }
}

pub fn for_header(bad: BadHeader) -> Text { for_fault(name_of(bad.role), bad.fault) }

pub fn for_no_header(missing: NoHeader) -> Text { "{name_of(missing.role)} printed no header" }

pub fn for_output(cut_short: OutputCutShort) -> Text {
  "{name_of(cut_short.role)} printed a quote that it never closed"
}

pub fn for_command(failed: CommandFailed) -> Text {
  what = match failed.trouble {
    :not_started(cause) => "couldn't be started: {cause}"
    :exited(code) => "failed with exit code {code}"
    :killed(signal) => "was killed by signal {signal}"
    :needs_terminal => "tried to use the terminal"
    :left_stragglers => "left processes running, which may have had more to print"
    :unread_input => "exited before it had read all of its input"
    :interrupted => "was interrupted"
  }

  "{name_of(failed.role)} {what}"
}
