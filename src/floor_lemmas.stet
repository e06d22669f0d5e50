// A change does what was asked, with the events `first`, and then goes on from `halfway`, with the
// `rest`. These lemmas carry what's known of each half over to the whole.
part of floor

import ./events { Event, ItemNumber, Request, Turn }
import ./member { Member }
import ./promises/changes { only_moves_on }
import ./promises/clearing { left_in_line, notices_for_all, turn_left_by_all }
import ./promises/items { begins, closed_for_time, is_fresh, keeps_items, opens_item, runs_out }
import ./promises/queues { is_accounted_for, keeps_queues, notices, was_dropped }
import ./promises/topics { keeps_topics_in_time, topic_news }
import ./promises/turns { tells_of_turns }

// BEGIN has cleared the stack and opened its item, and nobody has been called yet.
spec fn has_just_begun(
  before: Floor,
  chair: Member,
  number: ItemNumber,
  after: Floor,
  events: [Event],
) -> Bool {
  begins(before, chair, number, after, events)
    and after.waiting == left_in_line(before.waiting, before.stack)
    and notices(events) == notices_for_all(before.waiting, before.stack)
    and is_fresh(after)
    and after.holder == turn_left_by_all(before.holder, before.stack)
    and after.paused == turn_left_by_all(before.paused, before.stack)
    and tells_of_turns(before.holder, before.paused, after, events)
    and every request in before.waiting {
      after.waiting.has(request) or was_dropped(request, events)
    }
}

// `holder` and `paused` are the turns from before the change.
proof fn halves_add_up(
  holder: Turn?,
  paused: Turn?,
  halfway: Floor,
  first: [Event],
  after: Floor,
  rest: [Event],
) {
  require tells_of_turns(holder, paused, halfway, first), not runs_out(first)
  require every event in first { event is not :granted(_) | :paused(_) | :resumed(_) }
  require tells_of_turns(halfway.holder, halfway.paused, after, rest)
  require only_moves_on(halfway, halfway.waiting, halfway.under_way, after, rest)
  require every request in halfway.waiting { is_accounted_for(request, after, rest) }

  spec events = first + rest
  claim tells_of_turns(holder, paused, after, events)
  claim runs_out(events) == runs_out(rest)
  claim topic_news(events) == topic_news(first) + topic_news(rest)
  claim notices(events) == notices(first) + notices(rest)
  claim keeps_topics_in_time(halfway, halfway.stack, topic_news(first), after, events)
  claim keeps_items(halfway.upcoming, halfway.under_way, halfway.stack, after, events)
  claim every item in halfway.upcoming {
    after.upcoming.has(item) or opens_item(item, after, events)
  }

  spec cleared = closed_for_time(halfway.stack, rest)
  claim keeps_queues(halfway.waiting, notices(first), cleared, after, events)
  claim every request in halfway.waiting { is_accounted_for(request, after, events) }
  claim every request: Request {
    if was_dropped(request, first) { was_dropped(request, events) }
  }
}
