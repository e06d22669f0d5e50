// Who takes part in a meeting.
import bytes { Bytes }

// A member is written as in `ann@acme`.
pub data Member { name: Label, organization: Label }
pub Member is Ordered, Bytes

// Labels are plain and in one case, so that no two look alike and none can pass for other text.
pub type Label = Text where is_label(it)

fn is_label(text: Str) -> Bool {
  1 <= text.size <= 32 and text.bytes.all(c => c is 'a'..='z' | '0'..='9' | '-' | '.' | '_')
}

pub Member is Shown {
  fn text(self) -> Text { "{@name}@{@organization}" }
}

pub fn Member.parse(text: Str) -> Member? {
  (name, organization) = text.cut('@')
  Member { name: try Label.of(name), organization: try Label.of(try organization) }
}

expect Member.parse("ann@acme") == Member { name: "ann", organization: "acme" }
expect Member.parse(each("ann", "@acme", "ann@", "ann@Acme", "a n@acme", "a@b@c")) is none
