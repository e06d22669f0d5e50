// What every change to the floor has in common.
//
// The modules in this folder hold the terms in which floor.stet's claims state the spec's rules.
// They're written from the spec, and call none of the code that they judge.
import ../events { Event, OpenItem, Request }
import ../floor { Floor }
import ./items { calls_in_time, closed_for_time, is_on_schedule, keeps_items }
import ./limit { calls_within_limit }
import ./queues { can_be_called, keeps_queues }
import ./topics { keeps_topics_in_time }
import ./turns { is_point_of_order }

// Nothing happens to the requests in `line`, the topics or the items but what the meeting does by
// itself: an item that's over ends, the next one opens, and the first in line is called. `item` is
// the one that was under way, with the time that it now has.
pub spec fn only_moves_on(
  before: Floor,
  line: [Request],
  item: OpenItem?,
  after: Floor,
  events: [Event],
) -> Bool {
  keeps_queues(line, [], closed_for_time(before.stack, events), after, events)
    and keeps_topics_in_time(before, before.stack, [], after, events)
    and keeps_items(before.upcoming, item, before.stack, after, events)
}

// No item is left overdue, and no turn begins that the item's clock or the limit rules out.
pub spec fn keeps_time(after: Floor, events: [Event]) -> Bool {
  is_on_schedule(after) and calls_in_time(events, after) and calls_within_limit(events, after)
}

// The bars and the limit are as they were, and no ticket or item's number is used up.
pub spec fn keeps_rulings_and_numbers(before: Floor, after: Floor) -> Bool {
  (after.barred, after.limit) == (before.barred, before.limit)
    and (after.last_ticket, after.last_item) == (before.last_ticket, before.last_item)
}

// A point of order only ever waits for another, and the floor is only empty if nobody could have
// it.
pub spec fn is_settled(floor: Floor) -> Bool {
  (is_point_of_order(floor.holder)
      or every request in floor.waiting { request.purpose is not :point_of_order })
    and (floor.paused is none or is_point_of_order(floor.holder))
    and (floor.holder is not none
      or every request in floor.waiting { not can_be_called(floor, request) })
}

// Nobody is speaking or waiting, and no item is due to end.
pub spec fn is_idle(floor: Floor) -> Bool {
  floor.holder is none and floor.paused is none and floor.waiting == [] and is_on_schedule(floor)
}
