// The lines that go over the wire. README.md describes them.
import ./events { Event }
import ./floor { Action }
import ./refusal { Refusal }
import ./words { Words }

// Returns the token from a connection's first line.
pub fn parse_hello(line: [u8]) -> Text? {
  [verb, token] = (try line.utf8()).words().list() else return none
  if verb.equals_no_case_ascii("HELLO") { token } else { none }
}

pub fn parse_command(line: [u8]) -> Action fails Refusal {
  text = line.utf8() else fail Refusal.bad_text
  (verb, after_verb) = text.trim().cut(' ')
  rest = (after_verb else "").trim()
  match verb.upper_ascii() {
    "ORDER" => without_arguments(rest, :ask(:point_of_order))
    "QUESTION" => without_arguments(rest, :ask(:question))
    "REPLY" => without_arguments(rest, :ask(:reply))
    "WITHDRAW" => :withdraw(parse_number(rest))
    "SAY" => :say(Words.of(rest) else fail Refusal.bad_text)
    "DONE" => without_arguments(rest, :finish)
    else => fail Refusal.unknown_command
  }
}

fn without_arguments(rest: Str, take action: Action) -> Action {
  if not rest.is_empty() { fail Refusal.bad_argument }
  action
}

fn parse_number(text: Str) -> Int {
  digits = text.parse_digits(10) else fail Refusal.bad_argument
  Int.of(digits) else fail Refusal.bad_argument
}

pub fn announce(event: Event) -> Text {
  match event {
    :joined(member) => "JOINED {member}"
    :left(member) => "LEFT {member}"
    :granted(turn) => "FLOOR {turn.member} {turn.kind.name} {turn.ms_left}"
    :said(turn, words) => "SAID {turn.member} {words}"
    :paused(turn) => "PAUSED {turn.member} {turn.ms_left}"
    :resumed(turn) => "RESUMED {turn.member} {turn.ms_left}"
    :ended(turn, ending) => "ENDED {turn.member} {ending.name}"
  }
}
