// The lines that go over the wire. README.md describes them.
import ./events { Event }

// Returns the token from a connection's first line.
pub fn parse_hello(line: [u8]) -> Text? {
  [verb, token] = (try line.utf8()).words().list() else return none
  if verb.equals_no_case_ascii("HELLO") { token } else { none }
}

pub fn announce(event: Event) -> Text {
  match event {
    :joined(member) => "JOINED {member}"
    :left(member) => "LEFT {member}"
    :granted(turn) => "FLOOR {turn.member} {turn.kind.name}"
    :said(turn, words) => "SAID {turn.member} {words}"
    :ended(turn, ending) => "ENDED {turn.member} {ending.name}"
  }
}
