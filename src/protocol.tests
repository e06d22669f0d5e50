// MEMBERS refuses a token that has whitespace around it, and takes any other.
test "HELLO passes on the whole of any token" (words: List<Text>) {
  token = words.join(each(" ", "  ", "\t")).trim()
  line = "{each("HELLO ", "hello\t", " Hello  ")}{token}{each("", " ")}"
  expect parse_hello(line) == if token.is_empty() { none } else { some("{token}") }
}

expect parse_hello(each("", "HELLO", "HELLOtoken", "HELLOS token", "SAY HELLO token")) is none
