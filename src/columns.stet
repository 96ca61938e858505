// The columns that the user chooses as the key.
import ./records { Field, Fields }

pub table BadList | message: LogLine {
  empty_item      | "has an empty item"
  not_a_number    | "has to be a list of numbers"
  zero            | "must be at least 1"
  too_large       | "is out of range"
}

// Reads a list such as "1,3".
pub fn parse(list: [u8]) -> Fields { list.split(',').map(item => parse_item(item)) }

fn parse_item(item: [u8]) -> Field {
  if item.is_empty() { fail BadList.empty_item }
  if not item.all(byte => byte.is_digit()) { fail BadList.not_a_number }
  number = item.parse_digits(10) else fail BadList.too_large
  Field.of(number) else fail BadList.zero
}
