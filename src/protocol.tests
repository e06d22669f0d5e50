// MEMBERS refuses a token that has whitespace around it, and takes any other.
test "HELLO passes on the whole of any token" (words: List<Text>) {
  token = words.join(each(" ", "  ", "\t")).trim()
  line = "{each("HELLO ", "hello\t", " Hello  ")}{token}{each("", " ")}"
  expect parse_hello(line) == if token.is_empty() { none } else { some("{token}") }
}

expect parse_hello(each("", "HELLO", "HELLOtoken", "HELLOS token", "SAY HELLO token")) is none

test "a time is a whole number of seconds or minutes, from a second to a day" {
  expect parse_time("1s") == 1_000
  expect parse_time(each("2m", "120s", "002m")) == 120_000
  expect parse_time(each("1440m", "86400s")) == 86_400_000
  expect parse_time(each("0s", "0m", "1441m", "86401s", "9223372036854775807m")) fails :bad_argument
  expect parse_time(each("", "5", "s", "5S", "1h", "5ms", "1.5m", "+5s", "-5s")) fails :bad_argument
}
