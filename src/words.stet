// Text that a member wrote and that others will read.

pub type Words = Text where it.size <= 1_000 and is_printable(it)
pub type Title = Text where it.size <= 200 and is_printable(it)

// With a control character, such as CR, one member's text could pass for another's.
fn is_printable(text: Str) -> Bool {
  not text.is_blank() and not text.chars.any(c => c.is_unsafe_to_print())
}

expect Words.of(each("so…", "a".repeat(1_000))) is not none
expect Words.of(each("", " ", "a\rb", "a\u{1b}[2K", "a\u{2028}b", "a".repeat(1_001))) is none
