// Who is waiting, and who goes next.
import ../events { Event, Purpose, Request, Topic, TopicId, Turn }
import ../floor { Action, Floor }
import ../member { Member }
import ./bars { is_objection_by }
import ./changes { Act }
import ./clearing { left_in_line, notices_for_all }
import ./items { closed_for_time }
import ./topics { open_after, top_of }
import ./turns { has_turn_on, time_used }

// ## Rules

pub spec fn obeys_queue_rules(act: Act) -> Bool {
  takes_new_request(act)
    and loses_no_request(act)
    and keeps_places(act)
    and queues_nobody_behind_own_turn(act)
    and numbers_requests(act)
}

// A request that's accepted joins its queue, and leaves it only as any other would.
spec fn takes_new_request(act: Act) -> Bool {
  :ask(purpose) = act.action else return true
  request = Request { ticket: act.after.last_ticket, member: act.member, purpose }
  is_accounted_for(request, act.after, act.events)
}

// A request never vanishes. It waits until it's called, withdrawn or barred, or until its topic
// closes and its member is told.
spec fn loses_no_request(act: Act) -> Bool {
  every request in act.before.waiting {
    if act.action is :close(id) and waits_on(request, id) {
      act.events.has(:dropped(request.member, request.ticket, id))
        and not act.after.waiting.has(request)
    } else {
      is_accounted_for(request, act.after, act.events)
        or (act.action == :withdraw(request.ticket) and act.member == request.member)
        or (act.action is :bar(target) and is_objection_by(request, target))
    }
  }
}

// No request appears unasked or changes its place, and one that's called leaves its queue. There's
// one notice for each request that was waiting on a topic as it closed, and no other.
spec fn keeps_places(act: Act) -> Bool {
  Act { before, member, action, after, events } = act
  open = open_after(before, action)
  cleared = if action is :begin(_) { open } else { closed_for_time(open, events) }
  line = in_line_after(before, member, action)
  keeps_queues(line, notices_by(before, action), cleared, after, events)
}

// Nobody joins the queue for a question or a reply behind their own turn on that topic.
spec fn queues_nobody_behind_own_turn(act: Act) -> Bool {
  every request in act.after.waiting {
    if request.purpose is :question(id) | :reply(id)
        and has_turn_on(act.before, request.member, id) {
      act.before.waiting.has(request)
    }
  }
}

// Each request takes the next ticket, so no two share one.
spec fn numbers_requests(act: Act) -> Bool {
  act.after.last_ticket == act.before.last_ticket + (if act.action is :ask(_) { 1 } else { 0 })
    and if has_distinct_tickets(act.before) { has_distinct_tickets(act.after) }
}

// ## Waiting

pub spec fn waits_on(request: Request, id: TopicId) -> Bool {
  match request.purpose {
    :point_of_order => false
    :question(topic) | :reply(topic) | :new_topic(topic, _) => topic == id
  }
}

// Each request has a ticket of its own, and a later one has a higher number. This is true from the
// moment that a sitting opens, since nobody is waiting then.
pub spec fn has_distinct_tickets(floor: Floor) -> Bool {
  every i in 0..floor.waiting.size {
    floor.waiting[i].ticket <= floor.last_ticket
      and every earlier in 0..i { floor.waiting[earlier].ticket < floor.waiting[i].ticket }
  }
}

// The requests that an accepted action leaves in line, before anyone is called.
pub spec fn in_line_after(floor: Floor, member: Member, action: Action) -> [Request] {
  match action {
    :ask(purpose) => floor.waiting + [Request { ticket: floor.last_ticket + 1, member, purpose }]
    :withdraw(ticket) => {
      index = floor.waiting.find_where(it => it.ticket == ticket and it.member == member)
      if index is some(i) { floor.waiting.without(i) } else { floor.waiting }
    }
    :close(id) => floor.waiting.filter(request => not waits_on(request, id))
    :bar(target) => floor.waiting.filter(request => not is_objection_by(request, target))
    :say(_) | :finish | :cut(_) | :unbar(_) | :limit(_) | :lift_limit => floor.waiting
    :list(_, _) | :strike(_) | :begin(_) | :extend(_, _) => floor.waiting
  }
}

// Those in `line` keep their places, unless their topic is one of those `cleared` from the stack.
// Each of those gets a notice, and the only other notices are the `earlier` ones.
pub spec fn keeps_queues(
  line: [Request],
  earlier: [Event],
  cleared: [Topic],
  after: Floor,
  events: [Event],
) -> Bool {
  calls_from(left_in_line(line, cleared), after, events)
    and notices(events) == earlier + notices_for_all(line, cleared)
}

// The request is still waiting, has been given the floor, or was dropped with a notice.
pub spec fn is_accounted_for(request: Request, after: Floor, events: [Event]) -> Bool {
  is_waiting_or_called(after, request, events) or was_dropped(request, events)
}

// ## Who goes next

pub spec fn can_be_called(floor: Floor, request: Request) -> Bool {
  request.purpose is :point_of_order or waits_on(request, top_of(floor.stack))
}

pub spec fn is_next(floor: Floor, request: Request) -> Bool {
  can_be_called(floor, request) and every other in floor.waiting {
    not (can_be_called(floor, other) and goes_before(floor, other, request))
  }
}

spec fn goes_before(floor: Floor, a: Request, b: Request) -> Bool {
  if urgency(a.purpose) != urgency(b.purpose) {
    urgency(a.purpose) > urgency(b.purpose)
  } else if time_used(floor, a.member) != time_used(floor, b.member) {
    time_used(floor, a.member) < time_used(floor, b.member)
  } else {
    a.ticket < b.ticket
  }
}

spec fn urgency(purpose: Purpose) -> Int {
  match purpose {
    :point_of_order => 4
    :question(_) => 3
    :reply(_) => 2
    :new_topic(_, _) => 1
  }
}

// Those in `line` are still waiting, in the same order, apart from the one that a new turn is for.
// That one was first in its queue.
pub spec fn calls_from(line: [Request], after: Floor, events: [Event]) -> Bool {
  match events.count(event => event is :granted(_)) {
    0 => after.waiting == line
    1 => after.holder is some(turn) and any i in 0..line.size {
      is_for(after, turn, line[i])
        and after.waiting == line.without(i)
        and jumps_nobody(after, line[i])
    }
    else => false
  }
}

// No point of order, and nobody in the same queue, is still waiting who should have gone first.
spec fn jumps_nobody(floor: Floor, called: Request) -> Bool {
  every other in floor.waiting {
    is_rival = match other.purpose {
      :point_of_order => true
      :question(id) | :reply(id) | :new_topic(id, _) => waits_on(called, id)
    }

    not (is_rival and goes_before(floor, other, called))
  }
}

spec fn is_waiting_or_called(floor: Floor, request: Request, events: [Event]) -> Bool {
  floor.waiting.has(request)
    or (floor.holder is some(turn) and events.has(:granted(turn)) and is_for(floor, turn, request))
}

spec fn is_for(floor: Floor, turn: Turn, request: Request) -> Bool {
  turn.member == request.member and match request.purpose {
    :point_of_order => turn.kind is :point_of_order
    :question(id) => turn.kind is :question and turn.topic == id
    :reply(id) => turn.kind is :reply and turn.topic == id
    :new_topic(under, title) => {
      turn.kind is :new_topic
        and floor.stack.last() is some(topic)
        and topic.id == turn.topic
        and topic.parent == under
        and topic.title == title
    }
  }
}

// ## Notices

pub spec fn notices(events: [Event]) -> [Event] {
  events.filter(event => event is :dropped(_, _, _))
}

pub spec fn notices_for(waiting: [Request], id: TopicId) -> [Event] {
  waiting
    .filter(request => waits_on(request, id))
    .map(request => Event.dropped(request.member, request.ticket, id))
}

pub spec fn notices_by(floor: Floor, action: Action) -> [Event] {
  if action is :close(id) { notices_for(floor.waiting, id) } else { [] }
}

// The request's topic closed, and its member was told.
pub spec fn was_dropped(request: Request, events: [Event]) -> Bool {
  request.purpose is :question(id) | :reply(id) | :new_topic(id, _)
    and events.has(:dropped(request.member, request.ticket, id))
}
