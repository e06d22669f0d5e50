// Who is waiting, and who goes next.
import ../events { Event, Purpose, Request, Topic, TopicId, Turn }
import ../floor { Action, Floor }
import ../member { Member }
import ./bars { is_objection_by }
import ./clearing { left_in_line, notices_for_all }
import ./topics { top_of }
import ./turns { time_used }

pub spec fn waits_on(request: Request, id: TopicId) -> Bool {
  match request.purpose {
    :point_of_order => false
    :question(topic) | :reply(topic) | :new_topic(topic, _) => topic == id
  }
}

// Each request has a ticket of its own, and a later one has a higher number. This is true from the
// moment that a sitting opens, since nobody is waiting then.
pub spec fn has_distinct_tickets(floor: Floor) -> Bool {
  every i in 0..floor.waiting.size {
    floor.waiting[i].ticket <= floor.last_ticket
      and every earlier in 0..i { floor.waiting[earlier].ticket < floor.waiting[i].ticket }
  }
}

// The requests that an accepted action leaves in line, before anyone is called.
pub spec fn in_line_after(floor: Floor, member: Member, action: Action) -> [Request] {
  match action {
    :ask(purpose) => floor.waiting + [Request { ticket: floor.last_ticket + 1, member, purpose }]
    :withdraw(ticket) => {
      index = floor.waiting.find_where(it => it.ticket == ticket and it.member == member)
      if index is some(i) { floor.waiting.without(i) } else { floor.waiting }
    }
    :close(id) => floor.waiting.filter(request => not waits_on(request, id))
    :bar(target) => floor.waiting.filter(request => not is_objection_by(request, target))
    :say(_) | :finish | :cut(_) | :unbar(_) | :limit(_) | :lift_limit => floor.waiting
    :list(_, _) | :strike(_) | :begin(_) | :extend(_, _) => floor.waiting
  }
}

// Those in `line` keep their places, unless their topic is one of those `cleared` from the stack.
// Each of those gets a notice, and the only other notices are the `earlier` ones.
pub spec fn keeps_queues(
  line: [Request],
  earlier: [Event],
  cleared: [Topic],
  after: Floor,
  events: [Event],
) -> Bool {
  calls_from(left_in_line(line, cleared), after, events)
    and notices(events) == earlier + notices_for_all(line, cleared)
}

// The request is still waiting, has been given the floor, or was dropped with a notice.
pub spec fn is_accounted_for(request: Request, after: Floor, events: [Event]) -> Bool {
  is_waiting_or_called(after, request, events) or was_dropped(request, events)
}

// ## Who goes next

pub spec fn can_be_called(floor: Floor, request: Request) -> Bool {
  request.purpose is :point_of_order or waits_on(request, top_of(floor.stack))
}

pub spec fn is_next(floor: Floor, request: Request) -> Bool {
  can_be_called(floor, request) and every other in floor.waiting {
    not (can_be_called(floor, other) and goes_before(floor, other, request))
  }
}

spec fn goes_before(floor: Floor, a: Request, b: Request) -> Bool {
  if urgency(a.purpose) != urgency(b.purpose) {
    urgency(a.purpose) > urgency(b.purpose)
  } else if time_used(floor, a.member) != time_used(floor, b.member) {
    time_used(floor, a.member) < time_used(floor, b.member)
  } else {
    a.ticket < b.ticket
  }
}

spec fn urgency(purpose: Purpose) -> Int {
  match purpose {
    :point_of_order => 4
    :question(_) => 3
    :reply(_) => 2
    :new_topic(_, _) => 1
  }
}

// Those in `line` are still waiting, in the same order, apart from the one that a new turn is for.
// That one was first in its queue.
pub spec fn calls_from(line: [Request], after: Floor, events: [Event]) -> Bool {
  match events.count(event => event is :granted(_)) {
    0 => after.waiting == line
    1 => after.holder is some(turn) and any i in 0..line.size {
      is_for(after, turn, line[i])
        and after.waiting == line.without(i)
        and jumps_nobody(after, line[i])
    }
    else => false
  }
}

// No point of order, and nobody in the same queue, is still waiting who should have gone first.
spec fn jumps_nobody(floor: Floor, called: Request) -> Bool {
  every other in floor.waiting {
    is_rival = match other.purpose {
      :point_of_order => true
      :question(id) | :reply(id) | :new_topic(id, _) => waits_on(called, id)
    }

    not (is_rival and goes_before(floor, other, called))
  }
}

spec fn is_waiting_or_called(floor: Floor, request: Request, events: [Event]) -> Bool {
  floor.waiting.has(request)
    or (floor.holder is some(turn) and events.has(:granted(turn)) and is_for(floor, turn, request))
}

spec fn is_for(floor: Floor, turn: Turn, request: Request) -> Bool {
  turn.member == request.member and match request.purpose {
    :point_of_order => turn.kind is :point_of_order
    :question(id) => turn.kind is :question and turn.topic == id
    :reply(id) => turn.kind is :reply and turn.topic == id
    :new_topic(under, title) => {
      turn.kind is :new_topic
        and floor.stack.last() is some(topic)
        and topic.id == turn.topic
        and topic.parent == under
        and topic.title == title
    }
  }
}

// ## Notices

pub spec fn notices(events: [Event]) -> [Event] {
  events.filter(event => event is :dropped(_, _, _))
}

pub spec fn notices_for(waiting: [Request], id: TopicId) -> [Event] {
  waiting
    .filter(request => waits_on(request, id))
    .map(request => Event.dropped(request.member, request.ticket, id))
}

pub spec fn notices_by(floor: Floor, action: Action) -> [Event] {
  if action is :close(id) { notices_for(floor.waiting, id) } else { [] }
}

// The request's topic closed, and its member was told.
pub spec fn was_dropped(request: Request, events: [Event]) -> Bool {
  request.purpose is :question(id) | :reply(id) | :new_topic(id, _)
    and events.has(:dropped(request.member, request.ticket, id))
}
