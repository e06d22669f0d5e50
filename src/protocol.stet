// The lines that go over the wire. README.md describes them.
import ./events { Event, TopicId }
import ./floor { Action }
import ./refusal { Refusal }
import ./words { Title, Words }

// Returns the token from a connection's first line.
pub fn parse_hello(line: [u8]) -> Text? {
  [verb, token] = (try line.utf8()).words().list() else return none
  if verb.equals_no_case_ascii("HELLO") { token } else { none }
}

// A command that names no topic is about the `current` one.
pub fn parse_command(line: [u8], current: TopicId) -> Action fails Refusal {
  text = line.utf8() else fail Refusal.bad_text
  (verb, rest) = first_word(text)
  match verb.upper_ascii() {
    "ORDER" => without_arguments(rest, :ask(:point_of_order))
    "QUESTION" => :ask(:question(parse_topic(rest, current)))
    "REPLY" => :ask(:reply(parse_topic(rest, current)))
    "TOPIC" => {
      (under, title) = if rest.starts_with("#") { first_word(rest) } else { ("", rest) }
      :ask(:new_topic(parse_topic(under, current), Title.of(title) else fail Refusal.bad_text))
    }
    "WITHDRAW" => :withdraw(parse_number(rest))
    "SAY" => :say(Words.of(rest) else fail Refusal.bad_text)
    "DONE" => without_arguments(rest, :finish)
    else => fail Refusal.unknown_command
  }
}

fn first_word(text: Str) -> (Str, Str) {
  (word, rest) = text.trim().cut(' ')
  (word, (rest else "").trim())
}

fn parse_topic(text: Str, current: TopicId) -> TopicId {
  if text.is_empty() { return current }
  parse_number(text.strip_prefix("#") else fail Refusal.bad_argument)
}

fn without_arguments(rest: Str, take action: Action) -> Action {
  if not rest.is_empty() { fail Refusal.bad_argument }
  action
}

fn parse_number(text: Str) -> Int {
  digits = text.parse_digits(10) else fail Refusal.bad_argument
  Int.of(digits) else fail Refusal.bad_argument
}

pub fn announce(event: Event) -> Text {
  match event {
    :joined(member) => "JOINED {member}"
    :left(member) => "LEFT {member}"
    :opened(topic) => "OPENED #{topic.id} #{topic.parent} {topic.raised_by} {topic.title}"
    :granted(turn) => "FLOOR {turn.member} {turn.kind.name} #{turn.topic} {turn.ms_left}"
    :said(turn, words) => "SAID {turn.member} {words}"
    :paused(turn) => "PAUSED {turn.member} {turn.ms_left}"
    :resumed(turn) => "RESUMED {turn.member} {turn.ms_left}"
    :ended(turn, ending) => "ENDED {turn.member} {ending.name}"
  }
}
