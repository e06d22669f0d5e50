// The terms in which floor.stet's claims state the spec's rules. They're written from the spec, and
// call none of the code that they judge.
import ./events { Event, Kind, Purpose, Request, TopicId, Turn }
import ./floor { Floor }
import ./member { Member }

// ## Who is heard

pub spec fn holds(floor: Floor, member: Member) -> Bool {
  floor.holder is some(turn) and turn.member == member
}

// No words are relayed, apart from the title of a topic whose proposer now has the floor.
pub spec fn is_wordless(events: [Event], after: Floor) -> Bool {
  every event in events {
    event is not :said(_, _) and if event is :opened(topic) { holds(after, topic.raised_by) }
  }
}

// ## Who goes next

pub spec fn waits_on(request: Request, id: TopicId) -> Bool {
  match request.purpose {
    :point_of_order => false
    :question(topic) | :reply(topic) | :new_topic(topic, _) => topic == id
  }
}

pub spec fn can_be_called(floor: Floor, request: Request) -> Bool {
  top = if floor.stack.size == 0 { 0 } else { floor.stack[floor.stack.size - 1].id }
  request.purpose is :point_of_order or waits_on(request, top)
}

spec fn urgency(purpose: Purpose) -> Int {
  match purpose {
    :point_of_order => 4
    :question(_) => 3
    :reply(_) => 2
    :new_topic(_, _) => 1
  }
}

pub spec fn time_used(floor: Floor, member: Member) -> Int {
  floor.ms_by_organization.get(member.organization) else 0
}

spec fn goes_before(floor: Floor, a: Request, b: Request) -> Bool {
  if urgency(a.purpose) != urgency(b.purpose) {
    urgency(a.purpose) > urgency(b.purpose)
  } else if time_used(floor, a.member) != time_used(floor, b.member) {
    time_used(floor, a.member) < time_used(floor, b.member)
  } else {
    a.ticket < b.ticket
  }
}

pub spec fn is_next(floor: Floor, request: Request) -> Bool {
  can_be_called(floor, request) and every other in floor.waiting {
    not (can_be_called(floor, other) and goes_before(floor, other, request))
  }
}

pub spec fn is_waiting_or_called(floor: Floor, request: Request, events: [Event]) -> Bool {
  floor.waiting.has(request)
    or (floor.holder is some(turn) and events.has(:granted(turn)) and is_for(floor, turn, request))
}

spec fn is_for(floor: Floor, turn: Turn, request: Request) -> Bool {
  turn.member == request.member and match request.purpose {
    :point_of_order => turn.kind is :point_of_order
    :question(id) => turn.kind is :question and turn.topic == id
    :reply(id) => turn.kind is :reply and turn.topic == id
    :new_topic(under, title) => {
      turn.kind is :new_topic
        and floor.stack.last() is some(topic)
        and topic.id == turn.topic
        and topic.parent == under
        and topic.title == title
    }
  }
}

pub spec fn is_point_of_order(turn: Turn?) -> Bool {
  turn is some(it) and it.kind is :point_of_order
}

// A point of order only ever waits for another, and the floor is only empty if nobody could have
// it.
pub spec fn is_settled(floor: Floor) -> Bool {
  (is_point_of_order(floor.holder)
      or every request in floor.waiting { request.purpose is not :point_of_order })
    and (floor.paused is none or is_point_of_order(floor.holder))
    and (floor.holder is not none
      or every request in floor.waiting { not can_be_called(floor, request) })
}

// ## Interruptions

// This very turn, with the same time left, is either running or paused.
pub spec fn has_turn(floor: Floor, turn: Turn) -> Bool {
  floor.holder == turn or floor.paused == turn
}
