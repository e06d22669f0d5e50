// The terms in which floor.stet's claims state the spec's rules. They're written from the spec, and
// call none of the code that they judge.
part promises_items

import ./events {
  Event, Item, ItemNumber, Kind, LimitMs, OpenItem, Purpose, Request, Ticket, Topic, TopicId, Turn,
}
import ./floor { Action, Floor, TurnLengths }
import ./member { Member }

// ## What every change has in common

// Nothing happens to the requests in `line`, the topics or the items but what the meeting does by
// itself: an item that's over ends, the next one opens, and the first in line is called. `item` is
// the one that was under way, with the time that it now has.
pub spec fn only_moves_on(
  before: Floor,
  line: [Request],
  item: OpenItem?,
  after: Floor,
  events: [Event],
) -> Bool {
  keeps_queues(line, [], closed_for_time(before.stack, events), after, events)
    and keeps_topics_in_time(before, before.stack, [], after, events)
    and keeps_items(before.upcoming, item, before.stack, after, events)
}

// No item is left overdue, and no turn begins that the item's clock or the limit rules out.
pub spec fn keeps_time(after: Floor, events: [Event]) -> Bool {
  is_on_schedule(after) and calls_in_time(events, after) and calls_within_limit(events, after)
}

// The bars and the limit are as they were, and no ticket or item's number is used up.
pub spec fn keeps_rulings_and_numbers(before: Floor, after: Floor) -> Bool {
  (after.barred, after.limit) == (before.barred, before.limit)
    and (after.last_ticket, after.last_item) == (before.last_ticket, before.last_item)
}

// ## Who is heard

pub spec fn holds(floor: Floor, member: Member) -> Bool {
  floor.holder is some(turn) and turn.member == member
}

// No words are relayed, apart from the title of an item, or of a topic whose proposer now has the
// floor.
pub spec fn is_wordless(events: [Event], after: Floor) -> Bool {
  every event in events {
    event is not :said(_, _)
      and if event is :opened(topic) {
        holds(after, topic.raised_by) or is_begun_item(topic, after, events)
      }
  }
}

// ## What's allowed

pub spec fn is_allowed(floor: Floor, member: Member, action: Action) -> Bool {
  is_chair = floor.setup.chairs.has(member)
  match action {
    :ask(purpose) => may_ask(floor, member, purpose)
    :withdraw(ticket) => floor.waiting.any(it => it.ticket == ticket and it.member == member)
    :say(_) | :finish => holds(floor, member)
    :cut(speaker) => is_chair and holds(floor, speaker)
    :close(id) => is_chair and id != 0 and floor.stack.any(topic => topic.id == id)
    :bar(target) => is_chair
      and floor.setup.members.has(target)
      and not floor.setup.chairs.has(target)
      and not floor.barred.has(target)
    :unbar(target) => is_chair and floor.barred.has(target)
    :limit(_) => is_chair
    :lift_limit => is_chair and floor.limit is not none
    :list(_, _) => is_chair and floor.upcoming.size < 50
    :extend(number, ms) => is_chair
      and floor.under_way is some(item)
      and item.number == number
      and item.ms_left + ms <= 24 * 60 * 60 * 1_000
    :strike(number) | :begin(number) =>
      is_chair and floor.upcoming.any(item => item.number == number)
  }
}

// Only the member's own requests count, so nobody can be crowded out of a queue.
spec fn may_ask(floor: Floor, member: Member, purpose: Purpose) -> Bool {
  is_repeat = floor.waiting.any(it => it.member == member and it.purpose == purpose)
  has_quota = floor.waiting.count(it => it.member == member) < 20
  not is_repeat and match purpose {
    :point_of_order => not holds(floor, member) and not floor.barred.has(member)
    :question(id) | :reply(id) => has_quota
      and (id == 0 or floor.stack.any(it => it.id == id))
      and not has_turn_on(floor, member, id)
    :new_topic(id, _) => has_quota
      and (id == 0
        or floor.stack.first_where(it => it.id == id) is some(parent) and parent.depth < 32)
  }
}

// A point of order is about procedure, whichever topic was current when it began.
pub spec fn is_about(turn: Turn, id: TopicId) -> Bool {
  turn.topic == id and turn.kind is :question | :reply | :new_topic
}

// The turn may be running or paused.
pub spec fn has_turn_on(floor: Floor, member: Member, id: TopicId) -> Bool {
  (floor.holder is some(turn) and turn.member == member and is_about(turn, id))
    or (floor.paused is some(turn) and turn.member == member and is_about(turn, id))
}

// ## Who goes next

pub spec fn waits_on(request: Request, id: TopicId) -> Bool {
  match request.purpose {
    :point_of_order => false
    :question(topic) | :reply(topic) | :new_topic(topic, _) => topic == id
  }
}

pub spec fn can_be_called(floor: Floor, request: Request) -> Bool {
  request.purpose is :point_of_order or waits_on(request, top_of(floor.stack))
}

spec fn urgency(purpose: Purpose) -> Int {
  match purpose {
    :point_of_order => 4
    :question(_) => 3
    :reply(_) => 2
    :new_topic(_, _) => 1
  }
}

pub spec fn time_used(floor: Floor, member: Member) -> Int {
  floor.ms_by_organization.get(member.organization) else 0
}

// Only the holder's organization is charged, and only for time that they had the floor.
pub spec fn charges_holder(before: Floor, ms: Size, after: Floor) -> Bool {
  every member: Member {
    charge = if before.holder is some(turn) and turn.member.organization == member.organization {
      min(ms, turn.ms_left)
    } else {
      0
    }

    time_used(after, member) == time_used(before, member) + charge
  }
}

spec fn goes_before(floor: Floor, a: Request, b: Request) -> Bool {
  if urgency(a.purpose) != urgency(b.purpose) {
    urgency(a.purpose) > urgency(b.purpose)
  } else if time_used(floor, a.member) != time_used(floor, b.member) {
    time_used(floor, a.member) < time_used(floor, b.member)
  } else {
    a.ticket < b.ticket
  }
}

pub spec fn is_next(floor: Floor, request: Request) -> Bool {
  can_be_called(floor, request) and every other in floor.waiting {
    not (can_be_called(floor, other) and goes_before(floor, other, request))
  }
}

spec fn is_waiting_or_called(floor: Floor, request: Request, events: [Event]) -> Bool {
  floor.waiting.has(request)
    or (floor.holder is some(turn) and events.has(:granted(turn)) and is_for(floor, turn, request))
}

spec fn is_for(floor: Floor, turn: Turn, request: Request) -> Bool {
  turn.member == request.member and match request.purpose {
    :point_of_order => turn.kind is :point_of_order
    :question(id) => turn.kind is :question and turn.topic == id
    :reply(id) => turn.kind is :reply and turn.topic == id
    :new_topic(under, title) => {
      turn.kind is :new_topic
        and floor.stack.last() is some(topic)
        and topic.id == turn.topic
        and topic.parent == under
        and topic.title == title
    }
  }
}

pub spec fn is_point_of_order(turn: Turn?) -> Bool {
  turn is some(it) and it.kind is :point_of_order
}

// A point of order only ever waits for another, and the floor is only empty if nobody could have
// it.
pub spec fn is_settled(floor: Floor) -> Bool {
  (is_point_of_order(floor.holder)
      or every request in floor.waiting { request.purpose is not :point_of_order })
    and (floor.paused is none or is_point_of_order(floor.holder))
    and (floor.holder is not none
      or every request in floor.waiting { not can_be_called(floor, request) })
}

// ## The queues

// Each request has a ticket of its own, and a later one has a higher number. This is true from the
// moment that a sitting opens, since nobody is waiting then.
pub spec fn has_distinct_tickets(floor: Floor) -> Bool {
  every i in 0..floor.waiting.size {
    floor.waiting[i].ticket <= floor.last_ticket
      and every earlier in 0..i { floor.waiting[earlier].ticket < floor.waiting[i].ticket }
  }
}

// The requests that an accepted action leaves in line, before anyone is called.
pub spec fn in_line_after(floor: Floor, member: Member, action: Action) -> [Request] {
  match action {
    :ask(purpose) => floor.waiting + [Request { ticket: floor.last_ticket + 1, member, purpose }]
    :withdraw(ticket) => {
      index = floor.waiting.find_where(it => it.ticket == ticket and it.member == member)
      if index is some(i) { floor.waiting.without(i) } else { floor.waiting }
    }
    :close(id) => floor.waiting.filter(request => not waits_on(request, id))
    :bar(target) => floor.waiting.filter(request => not is_objection_by(request, target))
    :say(_) | :finish | :cut(_) | :unbar(_) | :limit(_) | :lift_limit => floor.waiting
    :list(_, _) | :strike(_) | :begin(_) | :extend(_, _) => floor.waiting
  }
}

// Those in `line` are still waiting, in the same order, apart from the one that a new turn is for.
// That one was first in its queue.
pub spec fn calls_from(line: [Request], after: Floor, events: [Event]) -> Bool {
  match events.count(event => event is :granted(_)) {
    0 => after.waiting == line
    1 => after.holder is some(turn) and any i in 0..line.size {
      is_for(after, turn, line[i])
        and after.waiting == line.without(i)
        and jumps_nobody(after, line[i])
    }
    else => false
  }
}

// No point of order, and nobody in the same queue, is still waiting who should have gone first.
spec fn jumps_nobody(floor: Floor, called: Request) -> Bool {
  every other in floor.waiting {
    is_rival = match other.purpose {
      :point_of_order => true
      :question(id) | :reply(id) | :new_topic(id, _) => waits_on(called, id)
    }

    not (is_rival and goes_before(floor, other, called))
  }
}

pub spec fn notices(events: [Event]) -> [Event] {
  events.filter(event => event is :dropped(_, _, _))
}

pub spec fn notices_for(waiting: [Request], id: TopicId) -> [Event] {
  waiting
    .filter(request => waits_on(request, id))
    .map(request => Event.dropped(request.member, request.ticket, id))
}

pub spec fn notices_by(floor: Floor, action: Action) -> [Event] {
  if action is :close(id) { notices_for(floor.waiting, id) } else { [] }
}

// The request's topic closed, and its member was told.
pub spec fn was_dropped(request: Request, events: [Event]) -> Bool {
  request.purpose is :question(id) | :reply(id) | :new_topic(id, _)
    and events.has(:dropped(request.member, request.ticket, id))
}

// The request is still waiting, has been given the floor, or was dropped with a notice.
pub spec fn is_accounted_for(request: Request, after: Floor, events: [Event]) -> Bool {
  is_waiting_or_called(after, request, events) or was_dropped(request, events)
}

// Those in `line` keep their places, unless their topic is one of those `cleared` from the stack.
// Each of those gets a notice, and the only other notices are the `earlier` ones.
pub spec fn keeps_queues(
  line: [Request],
  earlier: [Event],
  cleared: [Topic],
  after: Floor,
  events: [Event],
) -> Bool {
  calls_from(left_in_line(line, cleared), after, events)
    and notices(events) == earlier + notices_for_all(line, cleared)
}

// ## Topics

spec fn top_of(stack: [Topic]) -> TopicId {
  if stack.size == 0 { 0 } else { stack[stack.size - 1].id }
}

pub spec fn topic_news(events: [Event]) -> [Event] {
  events.filter(event => event is :opened(_) | :closed(_, _))
}

// The topics that an accepted action leaves open, before any clearing of the stack.
pub spec fn open_after(floor: Floor, action: Action) -> [Topic] {
  if action is :close(id) { floor.stack.filter(it => it.id != id) } else { floor.stack }
}

pub spec fn closed_by(member: Member, action: Action) -> [Event] {
  if action is :close(id) { [Event.closed(id, member)] } else { [] }
}

// The topics that are `kept` stay open, and in their places. At most one opens, on top, with a new
// number, and the room is told of just that and what `closed`.
pub spec fn keeps_topics(
  before: Floor,
  kept: [Topic],
  closed: [Event],
  after: Floor,
  events: [Event],
) -> Bool {
  news = topic_news(events)
  if after.topics_opened() == before.topics_opened() {
    return after.stack == kept and news == closed
  }

  after.stack.last() is some(topic)
    and after.stack == kept + [topic]
    and news == closed + [:opened(topic)]
    and topic.id == after.topics_opened() == before.topics_opened() + 1
    and topic.parent == top_of(kept)
    and topic.depth == 1 + if kept.size == 0 { 0 } else { kept[kept.size - 1].depth }
    and (is_begun_item(topic, after, events)
      or (after.holder is some(turn)
        and turn.kind is :new_topic
        and turn.topic == topic.id
        and events.has(:granted(turn))))
}

// The same, unless time runs out, which closes all that were still `open`.
pub spec fn keeps_topics_in_time(
  before: Floor,
  open: [Topic],
  closed: [Event],
  after: Floor,
  events: [Event],
) -> Bool {
  if runs_out(events) {
    keeps_topics(before, [], closed + closings(open, none), after, events)
  } else {
    keeps_topics(before, open, closed, after, events)
  }
}

// ## Interruptions

// This very turn, with the same time left, is either running or paused.
pub spec fn has_turn(floor: Floor, turn: Turn) -> Bool {
  floor.holder == turn or floor.paused == turn
}

// The holder's turn once this much time has passed. One that has run out is left as it was.
pub spec fn after_time(holder: Turn?, ms: Size) -> Turn? {
  if holder is some(turn) and ms < turn.ms_left {
    Turn { ..turn, ms_left: turn.ms_left - ms }
  } else {
    holder
  }
}

// ## What the room is told

// The events are true to the turns, and leave out no change to them. `holder` and `paused` are the
// turns from before. Whole turns are compared, so each time in an event is the one on the floor.
pub spec fn tells_of_turns(holder: Turn?, paused: Turn?, after: Floor, events: [Event]) -> Bool {
  (every event in events { is_true_of_turns(event, holder, paused, after) })
    and (every event in events {
      // An ended turn is over, though the same member may begin another just like it.
      if event is :ended(turn, _) and has_turn(after, turn) { events.has(:granted(turn)) }
    })
    and (if after.holder is some(turn) and holder != turn {
      events.has(:granted(turn)) or events.has(:resumed(turn))
    })
    and (if after.paused is some(turn) and paused != turn { events.has(:paused(turn)) })
    and (if holder is some(turn) and not has_turn(after, turn) { tells_of_end(events, turn) })
    and (if paused is some(turn) and not has_turn(after, turn) { tells_of_end(events, turn) })
}

spec fn is_true_of_turns(event: Event, holder: Turn?, paused: Turn?, after: Floor) -> Bool {
  match event {
    :granted(turn) => after.holder == turn
      and turn.topic == top_of(after.stack)
      and turn.ms_left == starting_length(after, turn.kind)
    :said(turn, _) | :shortened(turn) => holder == turn
    :paused(turn) => holder == turn and after.paused == turn
    :resumed(turn) => paused == turn and after.holder == turn
    :ended(turn, _) => holder == turn or paused == turn
    :joined(_) | :left(_) => false
    :opened(_) | :closed(_, _) | :dropped(_, _, _) | :barred(_, _, _) | :unbarred(_, _, _) => true
    :listed(_) | :struck(_, _) | :begun(_) | :expired(_) | :extended(_, _, _) => true
    :limited(_, _, _) | :unlimited(_, _) => true
  }
}

spec fn tells_of_end(events: [Event], turn: Turn) -> Bool {
  any event in events { event is :ended(ended, _) and ended == turn }
}

spec fn whole_length(lengths: TurnLengths, kind: Kind) -> Int {
  match kind {
    :point_of_order => lengths.point_of_order
    :question => lengths.question
    :reply => lengths.reply
    :new_topic => lengths.new_topic
  }
}

// ## The limit on turns

spec fn starting_length(floor: Floor, kind: Kind) -> Int {
  usual = whole_length(floor.setup.lengths, kind)
  match floor.limit {
    some(limit) if kind is :question | :reply | :new_topic and limit < usual => limit
    else => usual
  }
}

// No question, reply or new topic begins with more time than the limit.
pub spec fn calls_within_limit(events: [Event], after: Floor) -> Bool {
  every event in events {
    if event is :granted(turn) and after.limit is some(limit) {
      turn.ms_left <= limit or turn.kind is :point_of_order
    }
  }
}

pub spec fn limit_after(floor: Floor, action: Action) -> LimitMs? {
  match action {
    :limit(ms) => ms
    :lift_limit => none
    else => floor.limit
  }
}

// The holder's turn once an accepted action has cut it down, if it does.
pub spec fn after_limit(holder: Turn?, action: Action) -> Turn? {
  if action is :limit(ms) and holder is some(turn) and not is_point_of_order(holder) {
    Turn { ..turn, ms_left: min(turn.ms_left, ms) }
  } else {
    holder
  }
}

// All that the room is told of an accepted LIMIT.
pub spec fn limit_news(floor: Floor, chair: Member, action: Action) -> [Event] {
  topic = top_of(floor.stack)
  :limit(ms) = action else return [Event.unlimited(chair, topic)]
  if after_limit(floor.holder, action) is some(turn) and floor.holder != turn {
    [Event.limited(ms, chair, topic), :shortened(turn)]
  } else {
    [Event.limited(ms, chair, topic)]
  }
}

// Nobody loses their turn or their place in line, and nobody gains time.
pub spec fn keeps_everyone(before: Floor, after: Floor) -> Bool {
  after.waiting == before.waiting and after.paused == before.paused and match before.holder {
    some(was) => after.holder is some(turn)
      and (turn.member, turn.kind, turn.topic) == (was.member, was.kind, was.topic)
      and turn.ms_left <= was.ms_left
    none => after.holder is none
  }
}

// ## Bars

pub spec fn is_objection_by(request: Request, member: Member) -> Bool {
  request.member == member and request.purpose is :point_of_order
}

// An accepted action sets or lifts just the bar that it names, and that's its first event.
pub spec fn keeps_bars(
  before: Floor,
  member: Member,
  action: Action,
  after: Floor,
  events: [Event],
) -> Bool {
  topic = top_of(before.stack)
  match action {
    :bar(target) => after.barred == before.barred + [target]
      and events.first() == Event.barred(target, member, topic)
    :unbar(target) => after.barred == before.barred.filter(other => other != target)
      and events.first() == Event.unbarred(target, member, topic)
    else => after.barred == before.barred
  }
}

// ## What's hidden

// Which request's title is the secret.
pub data Proposal { ticket: Ticket, proposer: Member }

spec fn requests_look_alike(a: Request, b: Request, secret: Proposal) -> Bool {
  a == b
    or (a.ticket == b.ticket == secret.ticket
      and a.member == b.member == secret.proposer
      and a.purpose is :new_topic(under, _)
      and b.purpose is :new_topic(also_under, _)
      and under == also_under)
}

pub spec fn queues_look_alike(a: [Request], b: [Request], secret: Proposal) -> Bool {
  a.size == b.size and every i in 0..a.size { requests_look_alike(a[i], b[i], secret) }
}

// The two are the same, except perhaps for that title.
pub spec fn floors_look_alike(a: Floor, b: Floor, secret: Proposal) -> Bool {
  queues_look_alike(a.waiting, b.waiting, secret)
    and (a.setup, a.holder, a.paused, a.stack) == (b.setup, b.holder, b.paused, b.stack)
    and (a.barred, a.limit) == (b.barred, b.limit)
    and (a.upcoming, a.under_way, a.last_item) == (b.upcoming, b.under_way, b.last_item)
    and (a.topics_opened(), a.last_ticket) == (b.topics_opened(), b.last_ticket)
    and identical(a.ms_by_organization, b.ms_by_organization)
}
