// The task that reads the files in their order, cuts them into records and hands those to the Job.
import io
import ./inputs { BadInput, Flaw, Input, Source, without_mark }
import ./records { Format }
import ./splitter { Splitter, is_one_record, joined }
import ./state { Job, wait_for_room }

spec fn with_last_line_feed(bytes: [u8]) -> [u8] {
  if bytes.is_empty() or bytes.last() == '\n' { bytes } else { bytes + ['\n'] }
}

// The records that have been dealt so far, in order, along with any header.
spec fn dealt() -> [u8] {
  Job.add_record.calls.flat_map(call => call.args.record + ['\n'])
}

// Deals `source`, and then each of `later`.
pub fn deal_inputs(edit source: Source, later: [Input], format: Format) {
  // Each file is opened in its turn, once all those before it have been dealt to their ends.
  claim before Input.open(next) {
    turn = Input.open.calls.size
    turn < later.size and identical(next, later[turn]) and deal_input.calls.size == turn + 1
  }

  // They're dealt in the order given, each from its start, and none is left out.
  claim before deal_input(opened, _) {
    turn = deal_input.calls.size
    turn == Input.open.calls.size
      and if turn == 0 {
        identical(opened, old source)
      } else {
        later[turn - 1].is_at_start(opened)
      }
  }

  claim if succeeds {
    deal_input.calls.size == later.size + 1 and deal_input never failed
  }

  claim never uses files except [files.read]

  claim before Job.add_record(_) { Job.end_input never called }
  claim if succeeds { Job.end_input called }

  {
    deal_input(edit source, format)
    for next in later {
      source = next.open()
      deal_input(edit source, format)
    }
  } catch Flaw(flaw) {
    fail BadInput { name: source.name(), flaw }
  }

  Job.end_input()
}

// Each file is complete in itself, so no record runs on from one into the next.
fn deal_input(edit source: Source, format: Format) {
  // The records add up to the input, with a line feed at the end if it had none.
  claim never uses files except [files.read]
  claim every contents: List<u8> {
    if succeeds and io.holds(source.name(), contents) {
      dealt() == with_last_line_feed(without_mark((old source).unread(contents)))
    }
  }

  claim before Job.add_record(record) { is_one_record(format, record) }

  // Neither a header that's refused nor a change to the file is ever passed over.
  claim if succeeds { Job.add_record never failed and Source.fill never failed }
  claim never uses io.Reader.fill except [Source.fill]

  // Any header is looked for in the file's first record, and in no other.
  claim before Job.add_record(_) { Job.start_file called }
  claim before Job.start_file { Job.add_record never called }

  Job.start_file()
  source.skip_byte_order_mark()
  var splitter = Splitter.new(format)
  while source.fill(1) > 0 {
    invariant source.name() == (old source).name() and splitter.format == format
    invariant every contents: List<u8> {
      if io.holds(source.name(), contents) {
        dealt() + splitter.unfinished + source.unread(contents)
          == without_mark((old source).unread(contents))
      }
    }

    deal_all(splitter.add(source.buffered()).records())
    source.skip_buffered()
    wait_for_room()
  }

  // Carriage returns come first, since they can make a quote seem unclosed, or a header seem bad.
  if splitter.has_return_endings() { fail Flaw.carriage_returns }
  if splitter.is_in_quotes() { fail Flaw.unclosed_quote }
  if splitter.finish() is some(record) { Job.add_record(record) }
}

fn deal_all(records: [[u8]]) {
  claim if succeeds { dealt() == joined(records) and Job.add_record never failed }

  for record in records { Job.add_record(record) }
}
