// Writes the record out as minutes, with each topic nested at the point where it was raised.
import time
import ./events { agenda, Ending, Kind, TopicId }
import ./member { Label, Member }
import ./state { Entry, next_on_topic, Position, Record, State }

// A topic whose entries have been written up to `next`. While `ends_in_nested` is set, its latest
// lines are those of a topic that's nested in it.
data Section { topic: TopicId, next: Position = 0, ends_in_nested: Bool = false }

// The minutes can be long, so they're written a page at a time. They stop at `end`, and entries
// never change, so the pages fit together even though the meeting goes on.
pub type Minutes { end: Position, open_sections: List<Section> }

pub fn Minutes.new(end: Position) -> Minutes {
  Minutes { end, open_sections: [Section { topic: agenda }] }
}

pub fn Minutes.is_finished(self) -> Bool { @open_sections.is_empty() }

// The lines that come before the first page.
pub fn heading(state: State, now_ms: Int) -> List<Text> {
  floor = state.floor_at(now_ms)
  attendance(state.attendees.all().keys(), floor.ms_by_organization) + ["#{agenda} Agenda"]
}

// The lines that come after the last page.
pub fn footer(state: State) -> List<Text> {
  titles = state.floor().upcoming.map(item => "  {item.title}")
  if titles.is_empty() { [] } else { ["Not reached"] + titles }
}

fn attendance(members: [Member], ms_by_organization: Map<Label, Int>) -> List<Text> {
  var lines: List<Text> = ["Attendance"]
  by_organization = members.group_by(member => member.organization)
  for organization in by_organization.keys().sorted() {
    names = by_organization[organization].map(member => member.name).join(", ")
    seconds = (ms_by_organization.get(organization) else 0) / 1_000
    lines.push(
      "  {organization}, {seconds / 60}m{(seconds % 60).zero_pad(2)}s on the floor: {names}"
    )
  }

  lines
}

// This gets only the record, so it can't give away a title that's still waiting.
pub fn Minutes.next_page(edit self, record: Record, max_entries: Size) -> List<Text> {
  var lines = List<Text>()
  for _ in 0..max_entries {
    var section = @open_sections.pop() else break
    (position, entry) = next_on_topic(record, section.topic, section.next, @end) else continue
    section.next = position + 1
    indent = "  ".repeat(@open_sections.size + 1)

    // Speech is indented as a nested topic's own lines are, so it would pass for one of those.
    if section.ends_in_nested and entry.event is :said(turn, _) {
      lines.push("{indent}{to_the_second(entry.at)} {turn.member} continued")
    }

    if describe(entry) is some(line) {
      lines.push(indent + line)
      section.ends_in_nested = entry.event is :opened(_)
    }

    @open_sections.push(section)
    if entry.event is :opened(topic) { @open_sections.push(Section { topic: topic.id }) }
  }

  lines
}

// Returns none for what goes without saying.
fn describe(entry: Entry) -> Text? {
  at = to_the_second(entry.at)
  match entry.event {
    :opened(topic) => "#{topic.id} {topic.title}"
    :granted(turn) => "{at} {turn.member} {introduction(turn.kind)}"
    :said(turn, words) => "  {turn.member}: {words}"
    :paused(turn) => "{at} {turn.member} was interrupted"
    :resumed(turn) => "{at} {turn.member} resumed"
    :ended(turn, ending) => "{at} {turn.member} {try conclusion(ending)}"
    :closed(_, some(chair)) => "{at} {chair} closed the topic"
    :closed(_, none) => "{at} the topic was closed for lack of time"
    :dropped(member, _, _) => "  {member} was still waiting"
    :barred(member, chair, _) => "{at} {chair} barred {member} from points of order"
    :unbarred(member, chair, _) => "{at} {chair} lifted the bar on {member}"
    :begun(item) => "{at} item {item.number} began"
    :extended(item, chair, _) => "{at} {chair} extended item {item.number}"
    :limited(ms, chair, _) => "{at} {chair} limited turns to {ms / 1_000}s"
    :unlimited(chair, _) => "{at} {chair} lifted the limit on turns"
    :joined(_) | :left(_) | :listed(_) | :struck(_, _) | :expired(_) | :shortened(_) => none
  }
}

fn to_the_second(at: Moment) -> Text { "{time.format(at).cut('.').0}Z" }

expect to_the_second(Moment.from_ms(each(60_000, 60_999))) == "1970-01-01T00:01:00Z"

table introduction(kind: Kind) -> Str {
  :point_of_order => "raised a point of order"
  :question       => "asked a clarifying question"
  :reply          => "replied"
  :new_topic      => "raised the topic"
}

fn conclusion(ending: Ending) -> Text? {
  match ending {
    :done => none
    :time => "ran out of time"
    :left => "was disconnected"
    :cut | :closed => "was stopped by the chair"
  }
}
