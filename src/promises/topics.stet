// Which topics open and close.
import ../events { Event, Topic, TopicId }
import ../floor { Action, Floor }
import ../member { Member }
import ./clearing { closings }
import ./items { is_begun_item, runs_out }

pub spec fn top_of(stack: [Topic]) -> TopicId {
  if stack.size == 0 { 0 } else { stack[stack.size - 1].id }
}

pub spec fn topic_news(events: [Event]) -> [Event] {
  events.filter(event => event is :opened(_) | :closed(_, _))
}

// The topics that an accepted action leaves open, before any clearing of the stack.
pub spec fn open_after(floor: Floor, action: Action) -> [Topic] {
  if action is :close(id) { floor.stack.filter(it => it.id != id) } else { floor.stack }
}

pub spec fn closed_by(member: Member, action: Action) -> [Event] {
  if action is :close(id) { [Event.closed(id, member)] } else { [] }
}

// The topics that are `kept` stay open, and in their places. At most one opens, on top, with a new
// number, and the room is told of just that and what `closed`.
pub spec fn keeps_topics(
  before: Floor,
  kept: [Topic],
  closed: [Event],
  after: Floor,
  events: [Event],
) -> Bool {
  news = topic_news(events)
  if after.topics_opened() == before.topics_opened() {
    return after.stack == kept and news == closed
  }

  after.stack.last() is some(topic)
    and after.stack == kept + [topic]
    and news == closed + [:opened(topic)]
    and topic.id == after.topics_opened() == before.topics_opened() + 1
    and topic.parent == top_of(kept)
    and topic.depth == 1 + if kept.size == 0 { 0 } else { kept[kept.size - 1].depth }
    and (is_begun_item(topic, after, events)
      or (after.holder is some(turn)
        and turn.kind is :new_topic
        and turn.topic == topic.id
        and events.has(:granted(turn))))
}

// The same, unless time runs out, which closes all that were still `open`.
pub spec fn keeps_topics_in_time(
  before: Floor,
  open: [Topic],
  closed: [Event],
  after: Floor,
  events: [Event],
) -> Bool {
  if runs_out(events) {
    keeps_topics(before, [], closed + closings(open, none), after, events)
  } else {
    keeps_topics(before, open, closed, after, events)
  }
}
