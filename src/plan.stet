// What the user asked for, once the options have been read.
import ./columns { Keying }
import ./router { ChildCount, RecordCount }

pub data Plan {
  children: ChildCount,
  summarizer: Text,
  combiner: Text?,
  hot_after: RecordCount,
  records: Keying,
  results: Keying,
  // Whether the summarizers get the input's header, as with --header but not --skip-header.
  passes_header_on: Bool,
}
  // The commands print headers just if they're given them.
  where passes_header_on == (results is :from_header(_))
