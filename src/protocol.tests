test "a line that isn't a command is told apart from a command with a bad argument" {
  expect parse(each("", " ", "open a b,c 100=d", "GET / HTTP/1.1")) fails :unknown_command
  expect parse([0xff]) fails :unknown_command
  expect parse(each("OPEN", "OPEN a b,c", "OPEN a b,c 100=d e")) fails :bad_argument
}

test "malformed names and codes are refused" {
  expect parse("OPEN {each("Crisps", "é", "a".repeat(33))} b,c 100=d") fails :bad_argument
  expect parse("OPEN a {each("b,", "b,,c", "b+c,d")} 100=d") fails :bad_argument
  expect parse("OPEN a b,c {each("100", "100=", "10=d", "1000000=d", "abc=d")}") fails :bad_argument
}

test "a time is whole milliseconds, up to an hour" {
  expect parse("STOP 3600000") == :booth(:stop(3_600_000))
  expect parse("STOP {each("3600001", "-1", "+1", "1.5", "9".repeat(30))}") fails :bad_argument
}
