// What closing a topic does, and what clearing the stack does by closing each in turn. `cleared`
// has the topics that close, in the stack's order, so its first is the last to close.
import ../events { Event, Request, Topic, TopicId, Turn }
import ../member { Member }
import ./queues { notices_for, waits_on }
import ./turns { is_about, is_about_any }

// What's left of a turn once this topic has closed.
pub spec fn turn_left(turn: Turn?, id: TopicId) -> Turn? {
  if turn is some(it) and is_about(it, id) { none } else { turn }
}

pub spec fn turn_left_by_all(turn: Turn?, cleared: [Topic]) -> Turn? {
  claim result == if turn is some(it) and is_about_any(it, cleared) { none } else { turn }

  if cleared.size == 0 { return turn }
  turn_left(turn_left_by_all(turn, cleared[1..]), cleared[0].id)
}

pub spec fn left_in_line(line: [Request], cleared: [Topic]) -> [Request] {
  claim every request in result { line.has(request) }

  if cleared.size == 0 { return line }
  left_in_line(line, cleared[1..]).filter(request => not waits_on(request, cleared[0].id))
}

pub spec fn notices_for_all(line: [Request], cleared: [Topic]) -> [Event] {
  claim if line == [] { result == [] }

  if cleared.size == 0 { return [] }
  notices_for_all(line, cleared[1..]) + notices_for(left_in_line(line, cleared[1..]), cleared[0].id)
}

pub spec fn closings(cleared: [Topic], chair: Member?) -> [Event] {
  if cleared.size == 0 { return [] }
  closings(cleared[1..], chair) + [Event.closed(cleared[0].id, chair)]
}

spec fn ending(turn: Turn?, id: TopicId) -> [Event] {
  if turn is some(it) and turn_left(turn, id) is none { [Event.ended(it, :closed)] } else { [] }
}

// All that's told of one topic's closing.
pub spec fn closing(
  holder: Turn?,
  paused: Turn?,
  line: [Request],
  id: TopicId,
  chair: Member?,
) -> [Event] {
  ending(paused, id) + ending(holder, id) + [:closed(id, chair)] + notices_for(line, id)
}

// The same for each topic in turn.
pub spec fn clearing(
  holder: Turn?,
  paused: Turn?,
  line: [Request],
  cleared: [Topic],
  chair: Member?,
) -> [Event] {
  if cleared.size == 0 { return [] }
  above = cleared[1..]
  clearing(holder, paused, line, above, chair) + closing(
    turn_left_by_all(holder, above),
    turn_left_by_all(paused, above),
    left_in_line(line, above),
    cleared[0].id,
    chair,
  )
}
