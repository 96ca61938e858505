fn fields(list: Str, header: Str) -> List<Field> {
  format = Format.csv(',')
  Choice { format, columns: parse(list) }.layout(format.names(header)).key_fields
}

test "a list may mix names and numbers, and repeat them" {
  expect fields("month,7,customer,month", "customer,amount,month") == [3, 7, 1, 3]
}

test "whatever is all digits is a number, and anything else is a name" {
  expect fields("2027,01", "a,b,2027,01") == [2027, 1]
  expect fields("+1,-1,1st, 1", " 1,1st,-1,+1") == [4, 3, 2, 1]
}

test "case and spaces count in a name" {
  expect fields("name", each("Name", " name", "name ", "")) fails BadName { is_repeated: false, .. }
}

test "a chosen name has to be there just once, but the others needn't" {
  expect fields("a", "a,b,\"a\"\r") fails BadName { name: ['a'], is_repeated: true }
  expect fields("b,1", "a,b,a") == [2, 1]
}
