// Reads a listing of the minutes as a person would, going only by how its lines are indented.

data Heading { indent: Int, topic: Text }

// Each speech is like "#1 ann@acme: words", with the innermost topic that it's listed under. A
// topic's lines go on until one is indented no further than its heading.
pub fn speeches_minuted(minutes: Str) -> List<Text> {
  var speeches = List<Text>(), headings = List<Heading>()
  for line in minutes.lines() {
    text = line.strip_prefix("| ") else continue
    indent = text.size - text.trim_start().size
    headings.retain(heading => heading.indent < indent)
    match text.words().list() {
      [topic, ..] if topic.starts_with("#") => headings.push(Heading { indent, topic })
      [member, words] if member.ends_with(":") =>
        speeches.push("{headings.last()?.topic else "?"} {member} {words}")
      else => {}
    }
  }

  speeches
}
