// The lines that go over the wire. README.md describes them.
import ./events { Event, TopicId }
import ./floor { Action }
import ./member { Member }
import ./refusal { Refusal }
import ./words { Title, Words }

pub type Command = act(Action) | status | minutes

// Returns the token from a connection's first line, which is all that follows HELLO.
pub fn parse_hello(line: [u8]) -> Text? {
  text = (try line.utf8()).trim()
  [verb, _, ..] = text.words().list() else return none
  if verb.equals_no_case_ascii("HELLO") { text.trim_prefix(verb).trim() } else { none }
}

// A command that names no topic is about the `current` one.
pub fn parse_command(line: [u8], current: TopicId) -> Command fails Refusal {
  text = line.utf8() else fail Refusal.bad_text
  (verb, rest) = first_word(text)
  match verb.upper_ascii() {
    "STATUS" => without_arguments(rest, Command.status)
    "MINUTES" => without_arguments(rest, Command.minutes)
    other => :act(parse_action(other, rest, current))
  }
}

fn parse_action(verb: Str, rest: Str, current: TopicId) -> Action {
  match verb {
    "ORDER" => without_arguments(rest, Action.ask(:point_of_order))
    "QUESTION" => :ask(:question(parse_topic_or(rest, current)))
    "REPLY" => :ask(:reply(parse_topic_or(rest, current)))
    "TOPIC" => {
      (under, title) = if rest.starts_with("#") { first_word(rest) } else { ("", rest) }
      :ask(:new_topic(parse_topic_or(under, current), Title.of(title) else fail Refusal.bad_text))
    }
    "WITHDRAW" => :withdraw(parse_number(rest))
    "SAY" => :say(Words.of(rest) else fail Refusal.bad_text)
    "DONE" => without_arguments(rest, Action.finish)
    // These two have no default, since the meeting may move on while the chair is typing.
    "CUT" => :cut(parse_member(rest))
    "CLOSE" => :close(parse_topic(rest))
    "BAR" => :bar(parse_member(rest))
    "UNBAR" => :unbar(parse_member(rest))
    "ITEM" => {
      (time, title) = first_word(rest)
      :list(parse_time(time), Title.of(title) else fail Refusal.bad_text)
    }
    "STRIKE" => :strike(parse_number(rest))
    "BEGIN" => :begin(parse_number(rest))
    "EXTEND" => {
      (number, time) = first_word(rest)
      :extend(parse_number(number), parse_time(time))
    }
    "LIMIT" => if rest == "off" { :lift_limit } else { :limit(parse_time(rest)) }
    else => fail Refusal.unknown_command
  }
}

fn first_word(text: Str) -> (Str, Str) {
  (word, rest) = text.trim().cut(' ')
  (word, (rest else "").trim())
}

fn parse_member(text: Str) -> Member { Member.parse(text) else fail Refusal.bad_argument }

fn parse_topic_or(text: Str, current: TopicId) -> TopicId {
  if text.is_empty() { current } else { parse_topic(text) }
}

fn parse_topic(text: Str) -> TopicId {
  parse_number(text.strip_prefix("#") else fail Refusal.bad_argument)
}

fn without_arguments<T: Owned>(rest: Str, take command: T) -> T {
  if not rest.is_empty() { fail Refusal.bad_argument }
  command
}

fn parse_number(text: Str) -> Int {
  digits = text.parse_digits(10) else fail Refusal.bad_argument
  Int.of(digits) else fail Refusal.bad_argument
}

// The time that ITEM, EXTEND or LIMIT gives, which is from a second to a day.
type TimeMs = Int where 1_000 <= it <= 86_400_000

// Reads a time such as 90s or 10m.
fn parse_time(text: Str) -> TimeMs {
  (unit, unit_ms) = if text.ends_with("m") { ("m", 60_000) } else { ("s", 1_000) }
  count = parse_number(text.strip_suffix(unit) else fail Refusal.bad_argument)
  ms = count.checked_mul(unit_ms) else fail Refusal.bad_argument
  TimeMs.of(ms) else fail Refusal.bad_argument
}

// Returns none if the event isn't for this listener.
pub fn announce(event: Event, listener: Member) -> Text? {
  // Everyone is told of everything, apart from a notice that's for another member.
  claim (result is none) == (event is :dropped(member, _, _) and member != listener)

  // Words go out whole, under their speaker's name.
  claim if event is :said(turn, words) { result == "SAID {turn.member} {words}" }

  // The time that the room is told is the time that the turn has.
  claim if event is :paused(turn) { result == "PAUSED {turn.member} {turn.ms_left}" }
  claim if event is :resumed(turn) { result == "RESUMED {turn.member} {turn.ms_left}" }
  claim if event is :shortened(turn) { result == "SHORTENED {turn.member} {turn.ms_left}" }
  claim if event is :granted(turn) { result is some(line) and line.ends_with(" {turn.ms_left}") }

  match event {
    :joined(member) => "JOINED {member}"
    :left(member) => "LEFT {member}"
    :opened(topic) => "OPENED #{topic.id} #{topic.parent} {topic.raised_by} {topic.title}"
    :closed(id, some(chair)) => "CLOSED #{id} {chair}"
    :closed(id, none) => "CLOSED #{id} time"
    :dropped(member, ticket, id) => if member == listener { "DROPPED {ticket} #{id}" } else { none }
    :granted(turn) => "FLOOR {turn.member} {turn.kind.name} #{turn.topic} {turn.ms_left}"
    :said(turn, words) => "SAID {turn.member} {words}"
    :paused(turn) => "PAUSED {turn.member} {turn.ms_left}"
    :resumed(turn) => "RESUMED {turn.member} {turn.ms_left}"
    :ended(turn, ending) => "ENDED {turn.member} {ending.name}"
    :barred(member, chair, _) => "BARRED {member} {chair}"
    :unbarred(member, chair, _) => "UNBARRED {member} {chair}"
    :listed(item) => "LISTED {item.number} {item.ms} {item.title}"
    :struck(number, chair) => "STRUCK {number} {chair}"
    :begun(item) => "BEGUN {item.number} #{item.topic} {item.ms_left}"
    :expired(number) => "EXPIRED {number}"
    :extended(item, chair, _) => "EXTENDED {item.number} {item.ms_left} {chair}"
    :limited(ms, chair, _) => "LIMITED {ms} {chair}"
    :unlimited(chair, _) => "UNLIMITED {chair}"
    :shortened(turn) => "SHORTENED {turn.member} {turn.ms_left}"
  }
}

// The mark keeps a listing's lines from being taken for replies or events.
pub fn listing(lines: [Text]) -> Text { lines.map(line => "| {line}\n").join("") }
