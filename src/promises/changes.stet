// What every change to the floor has in common.
//
// This folder states the rules that floor.stet claims, with a module for each subject. A module's
// rules for a command come first, and then its terms. They're written from the spec, and call none
// of the code that they judge.
import ../events { Event, OpenItem, Request }
import ../floor { Action, Floor }
import ../member { Member }
import ./items { calls_in_time, closed_for_time, is_on_schedule, keeps_items }
import ./limit { calls_within_limit }
import ./queues { can_be_called, keeps_queues }
import ./topics { keeps_topics_in_time }
import ./turns { is_point_of_order }

// An action that a member asked for and the floor accepted, with all that came of it.
pub spec data Act { before: Floor, member: Member, action: Action, after: Floor, events: [Event] }

pub spec fn Act.new(
  before: Floor,
  member: Member,
  action: Action,
  after: Floor,
  events: [Event],
) -> Act {
  Act { before, member, action, after, events }
}

pub spec fn Act.is_by_chair(self) -> Bool { @before.setup.chairs.has(@member) }

// Nothing happens to the requests in `line`, the topics or the items but what the meeting does by
// itself: an item that's over ends, the next one opens, and the first in line is called. `item` is
// the one that was under way, with the time that it now has.
pub spec fn only_moves_on(
  before: Floor,
  line: [Request],
  item: OpenItem?,
  after: Floor,
  events: [Event],
) -> Bool {
  keeps_queues(line, [], closed_for_time(before.stack, events), after, events)
    and keeps_topics_in_time(before, before.stack, [], after, events)
    and keeps_items(before.upcoming, item, before.stack, after, events)
}

// No item is left overdue, and no turn begins that the item's clock or the limit rules out.
pub spec fn keeps_time(after: Floor, events: [Event]) -> Bool {
  is_on_schedule(after) and calls_in_time(events, after) and calls_within_limit(events, after)
}

// The bars and the limit are as they were, and no ticket or item's number is used up.
pub spec fn keeps_rulings_and_numbers(before: Floor, after: Floor) -> Bool {
  (after.barred, after.limit) == (before.barred, before.limit)
    and (after.last_ticket, after.last_item) == (before.last_ticket, before.last_item)
}

// A point of order only ever waits for another, and the floor is only empty if nobody could have
// it.
pub spec fn is_settled(floor: Floor) -> Bool {
  (is_point_of_order(floor.holder)
      or every request in floor.waiting { request.purpose is not :point_of_order })
    and (floor.paused is none or is_point_of_order(floor.holder))
    and (floor.holder is not none
      or every request in floor.waiting { not can_be_called(floor, request) })
}

// Nobody is speaking or waiting, and no item is due to end.
pub spec fn is_idle(floor: Floor) -> Bool {
  floor.holder is none and floor.paused is none and floor.waiting == [] and is_on_schedule(floor)
}
