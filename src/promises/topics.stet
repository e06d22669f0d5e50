// Which topics open and close.
import ../events { Event, Topic, TopicId }
import ../floor { Action, Floor }
import ../member { Member }
import ./changes { Act }
import ./clearing { closings }
import ./items { is_begun_item, is_expired, runs_out }

// ## Rules

pub spec fn obeys_topic_rules(act: Act) -> Bool {
  closes_topics_only_for_cause(act) and tells_of_each_topic(act)
}

// A topic stays open until a chair closes it, or its item runs out of time.
spec fn closes_topics_only_for_cause(act: Act) -> Bool {
  every topic in act.before.stack {
    act.after.stack.has(topic)
      or (act.is_by_chair() and (act.action == :close(topic.id) or act.action is :begin(_)))
      or (runs_out(act.events) and is_expired(act.before.under_way))
  }
}

// The room hears of just the topics that close and open. BEGIN closes them all in the chair's name.
spec fn tells_of_each_topic(act: Act) -> Bool {
  Act { before, member, action, after, events } = act
  if action is :begin(_) {
    keeps_topics(before, [], closings(before.stack, member), after, events)
  } else {
    open = open_after(before, action)
    keeps_topics_in_time(before, open, closed_by(member, action), after, events)
  }
}

// ## Terms

pub spec fn top_of(stack: [Topic]) -> TopicId {
  if stack.size == 0 { 0 } else { stack[stack.size - 1].id }
}

pub spec fn topic_news(events: [Event]) -> [Event] {
  events.filter(event => event is :opened(_) | :closed(_, _))
}

// The topics that an accepted action leaves open, before any clearing of the stack.
pub spec fn open_after(floor: Floor, action: Action) -> [Topic] {
  if action is :close(id) { floor.stack.filter(it => it.id != id) } else { floor.stack }
}

pub spec fn closed_by(member: Member, action: Action) -> [Event] {
  if action is :close(id) { [Event.closed(id, member)] } else { [] }
}

// The topics that are `kept` stay open, and in their places. At most one opens, on top, with a new
// number, and the room is told of just that and what `closed`.
pub spec fn keeps_topics(
  before: Floor,
  kept: [Topic],
  closed: [Event],
  after: Floor,
  events: [Event],
) -> Bool {
  news = topic_news(events)
  if after.topics_opened() == before.topics_opened() {
    return after.stack == kept and news == closed
  }

  after.stack.last() is some(topic)
    and after.stack == kept + [topic]
    and news == closed + [:opened(topic)]
    and topic.id == after.topics_opened() == before.topics_opened() + 1
    and topic.parent == top_of(kept)
    and topic.depth == 1 + if kept.size == 0 { 0 } else { kept[kept.size - 1].depth }
    and (is_begun_item(topic, after, events)
      or (after.holder is some(turn)
        and turn.kind is :new_topic
        and turn.topic == topic.id
        and events.has(:granted(turn))))
}

// The same, unless time runs out, which closes all that were still `open`.
pub spec fn keeps_topics_in_time(
  before: Floor,
  open: [Topic],
  closed: [Event],
  after: Floor,
  events: [Event],
) -> Bool {
  if runs_out(events) {
    keeps_topics(before, [], closed + closings(open, none), after, events)
  } else {
    keeps_topics(before, open, closed, after, events)
  }
}
